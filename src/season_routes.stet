// The routes by which a supervisor plans a season.
import error
import json { Json }
import server/http { Created, Reply, Request, Response, SignedIn }
import server/verbs { Verbs }
import ./access { Supervisor }
import ./api { Listing, Loaded, Paging }
import ./network { AssetId, Remark }
import ./season { Season, ValidDays }
import ./state { database }
import ./target { Target }

pub fn add_routes(edit router: http.Router<Text>) {
  router.read("GET /seasons", list_seasons)
  router.write("POST /seasons", start_season)
  router.with(api.takes_batch, group => group.write("POST /targets", load_targets))
  router.write("DELETE /targets/:id", remove_target)
  router.write("PUT /targets/:id/waiver", waive)
  router.write("DELETE /targets/:id/waiver", reinstate)
}

data NewSeason is Json { name: Remark, cleaning_valid_days: ValidDays? }

data SeasonView is Json {
  season: Int,
  name: Text,
  started: Moment,
  ended: Moment?,
  cleaning_valid_days: Int?,
}

fn season_view(number: Int, season: Season) -> SeasonView {
  SeasonView {
    season: number,
    name: season.name,
    started: season.started,
    ended: season.ended,
    cleaning_valid_days: season.cleaning_valid_days,
  }
}

fn start_season(caller: Supervisor, request: Request, new: NewSeason) -> Response {
  database.write(request, caller, (state, tx) => {
    as_of = state.as_of_or_empty(tx.now)
    last = as_of.season
    if state.targets.all_by(it => it.claims).under(last).any(row => row.value().is_held(as_of)) {
      fail error.conflict("crews still hold pipes, so release their claims first", code: "held")
    }

    _ = state.seasons.update(last, season => { season.ended = tx.now })
    season = Season {
      name: new.name,
      started: tx.now,
      cleaning_valid_days: new.cleaning_valid_days,
    }

    state.seasons.insert(last + 1, season)
    Created(season_view(last + 1, season)).respond()
  })
}

fn list_seasons(_: SignedIn<Text>, request: Request, paging: Paging) -> Listing<SeasonView> {
  database.read(request, state => {
    api.listing(state.seasons.all()
      .page(paging.from, paging.limit, (number, season) => { season_view(number, season) }))
  })
}

type PipeIds = List<AssetId> where it.size <= api.max_batch
data TargetBatch is Json { pipes: PipeIds }

// A pipe that's already a target keeps its work and its waiver.
fn load_targets(caller: Supervisor, request: Request, batch: TargetBatch) -> Response {
  database.write(request, caller, (state, tx) => {
    season = state.as_of_or_refuse(tx.now).season
    for index, id in batch.pipes {
      pipe = state.network.pipes.get(id) else {
        refusal = error.conflict("isn't on the map", code: "unknown_pipe")
        fail error.with_field(refusal, "pipes[{index}]")
      }

      if not state.targets.has((season, id)) { state.targets.insert((season, id), Target { pipe }) }
    }

    http.json_of(200, Loaded { loaded: batch.pipes.size })
  })
}

fn remove_target(caller: Supervisor, request: Request, id: Str) -> Response {
  database.write(request, caller, (state, tx) => {
    as_of = state.as_of_or_refuse(tx.now)
    if state.target(as_of, id).is_begun() {
      fail error.conflict("work on this pipe has begun, so it can only be waived", code: "begun")
    }

    state.targets.remove((as_of.season, id))
    http.empty(204)
  })
}

data Waiver is Json { reason: Remark }

fn waive(caller: Supervisor, request: Request, id: Str, waiver: Waiver) -> Response {
  database.write(request, caller, (state, tx) => {
    as_of = state.as_of_or_refuse(tx.now)
    var target = state.target(as_of, id)

    // The crew may be washing it now, and a waiver would let others start on the pipes below.
    if target.is_held(as_of) {
      fail error.conflict("a crew holds this pipe, so release its claim first", code: "held")
    }

    target.waiver = waiver.reason
    state.targets.put((as_of.season, id), target)
    http.empty(204)
  })
}

fn reinstate(caller: Supervisor, request: Request, id: Str) -> Response {
  database.write(request, caller, (state, tx) => {
    as_of = state.as_of_or_refuse(tx.now)
    var target = state.target(as_of, id)
    target.waiver = none
    state.targets.put((as_of.season, id), target)
    http.empty(204)
  })
}
