// The routes by which crews find work.
import json { Json }
import server/http { Request, SignedIn }
import server/verbs { Verbs }
import ./api { PageSize }
import ./dispatch
import ./footage { Feet }
import ./season { AsOf }
import ./state { database, State }

pub fn add_routes(edit router: http.Router<Text>) {
  router.read("GET /jobs/cleaning", list_cleaning_jobs)
}

data JobView is Json { pipe: Text, upstream: Text, downstream: Text, length_ft: Feet }

fn job_view(state: State, as_of: AsOf, id: Str) -> JobView {
  target = state.target(as_of, id)
  JobView {
    pipe: id,
    upstream: target.pipe.upstream,
    downstream: target.pipe.downstream,
    length_ft: target.pipe.length,
  }
}

data Window is http.Query { offset: Size = 0, limit: PageSize = 100 }
data Offers is Json { total: Int, jobs: List<JobView> }

fn offers_view(state: State, as_of: AsOf, offers: [Text], window: Window) -> Offers {
  shown = offers[min(window.offset, offers.size)..].first_items(window.limit)
  Offers { total: offers.size, jobs: shown.map(id => job_view(state, as_of, id)) }
}

fn list_cleaning_jobs(_: SignedIn<Text>, request: Request, window: Window) -> Offers {
  now = Clock.now()
  database.read(request, state => {
    as_of = state.as_of(now)
    offers_view(state, as_of, dispatch.cleaning_offers(state, as_of), window)
  })
}
