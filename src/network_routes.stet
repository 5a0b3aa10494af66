// The routes that load the map.
import json { Json }
import server/http { Request, Response }
import server/verbs { Verbs }
import ./access { Supervisor }
import ./api { Loaded }
import ./network { AssetId, Manhole, Remark }
import ./state { database }

pub fn add_routes(edit router: http.Router<Text>) {
  router.with(api.bulk, group => group.write("POST /manholes", load_manholes))
}

data ManholeRow is Json { id: AssetId, location: Remark? }
type ManholeRows = List<ManholeRow> where it.size <= api.max_batch
data ManholeBatch is Json { manholes: ManholeRows }

fn load_manholes(caller: Supervisor, request: Request, batch: ManholeBatch) -> Response {
  api.check_distinct("manholes", batch.manholes.map(row => row.id))
  database.write(request, caller, (state, _) => {
    for row in batch.manholes {
      state.network.manholes.put(row.id, Manhole { location: row.location })
    }

    http.json_of(200, Loaded { loaded: batch.manholes.size })
  })
}
