// The routes that load and show the map.
import error
import json { Json }
import server/http { Request, Response, SignedIn }
import server/verbs { Verbs }
import ./access { Supervisor }
import ./api { Listing, Loaded, Paging }
import ./footage { Length }
import ./network { AssetId, Loop, Manhole, Pipe, Remark }
import ./state { database, State }
import ./target { Target }

// A batch of pipes is as large as any other, but it also saves the target of each that it corrects.
const pipe_batch_limits = http.Options {
  ..api.saves_every_target,
  max_body: api.takes_batch.max_body,
}

pub fn add_routes(edit router: http.Router<Text>) {
  router.read("GET /manholes", list_manholes)
  router.read("GET /pipes", list_pipes)
  router.write("DELETE /manholes/:id", remove_manhole)
  router.write("DELETE /pipes/:id", remove_pipe)
  router.with(api.takes_batch, group => group.write("POST /manholes", load_manholes))
  router.with(pipe_batch_limits, group => group.write("POST /pipes", load_pipes))
}

data ManholeRow is Json { id: AssetId, location: Remark? }
type ManholeRows = List<ManholeRow> where it.size <= api.max_batch
data ManholeBatch is Json { manholes: ManholeRows }

fn load_manholes(caller: Supervisor, request: Request, batch: ManholeBatch) -> Response {
  api.check_distinct("manholes", batch.manholes.map(row => row.id))
  database.write(request, caller, (state, _) => {
    for row in batch.manholes {
      state.network.manholes.put(row.id, Manhole { location: row.location })
    }

    http.json_of(200, Loaded { loaded: batch.manholes.size })
  })
}

data ManholeView is Json { id: Text, location: Text?, pipes_in: List<Text>, pipes_out: List<Text> }

fn list_manholes(_: SignedIn<Text>, request: Request, paging: Paging) -> Listing<ManholeView> {
  database.read(request, state => {
    page = state.network.manholes.all().page(paging.from, paging.limit, (id, manhole) => {
      pipes_in = state.network.pipes_entering(id).map(((pipe_id, _)) => pipe_id)
      pipes_out = state.network.pipes_leaving(id).map(((pipe_id, _)) => pipe_id)
      ManholeView { id, location: manhole.location, pipes_in, pipes_out }
    })

    api.listing(page)
  })
}

fn remove_manhole(caller: Supervisor, request: Request, id: Str) -> Response {
  database.write(request, caller, (state, _) => {
    _ = error.found(state.network.manholes.get(id))
    if state.network.has_pipes_at(id) {
      fail error.conflict("a pipe ends at this manhole", code: "in_use")
    }

    state.network.manholes.remove(id)
    http.empty(204)
  })
}

data PipeRow is Json { id: AssetId, upstream: AssetId, downstream: AssetId, length_ft: Length }
type PipeRows = List<PipeRow> where it.size <= api.max_batch
data PipeBatch is Json { pipes: PipeRows }

fn load_pipes(caller: Supervisor, request: Request, batch: PipeBatch) -> Response {
  api.check_distinct("pipes", batch.pipes.map(row => row.id))
  database.write(request, caller, (state, _) => {
    put_pipes(edit state, batch.pipes)
    http.json_of(200, Loaded { loaded: batch.pipes.size })
  })
}

fn put_pipes(edit state: State, rows: [PipeRow]) {
  claim if succeeds and (old state).network.has_no_loops() { state.network.has_no_loops() }

  spec older = state.network
  starts = rows.map<Text>(row => row.upstream)
  for index, row in rows {
    invariant state.network.is_new_only_at(older, starts)
    invariant every key: (Int, Text) {
      if (old state).targets.row(key) is some(was) and was.is_begun() {
        state.targets.row(key) is some(target)
          and target == Target { ..was, pipe: Pipe { ..was.pipe, length: target.pipe.length } }
      }
    }

    check_manhole(state, row.upstream, "pipes[{index}].upstream")
    check_manhole(state, row.downstream, "pipes[{index}].downstream")
    pipe = Pipe { upstream: row.upstream, downstream: row.downstream, length: row.length_ft }
    _ = state.targets.update(
      (state.current_season(), row.id),
      target => correct(edit target, pipe, "pipes[{index}]"),
    )
    state.network.pipes.put(row.id, pipe)
  }

  // The map had no loop before, so any loop now runs through one of these pipes.
  _order = state.network.in_flow_order(starts) catch Loop(found) {
    refusal = error.conflict("is on a loop, so nothing there could be cleaned first", code: "loop")
    fail error.with_field(refusal, found.manhole)
  }

  proof network.gains_no_loop(older, state.network, _order)
}

fn correct(edit target: Target, pipe: Pipe, field: Str) {
  spec was = old target

  // A correction changes no crew's readings, and a measurement never stands in its way.
  claim if succeeds { target == Target { ..was, pipe } }
  claim succeeds
    == ((not was.is_begun() or pipe == Pipe { ..was.pipe, length: pipe.length })
      and every survey in was.surveys {
        survey.measurement is not none or survey.reached <= pipe.length
      })

  is_moved = (pipe.upstream, pipe.downstream) != (target.pipe.upstream, target.pipe.downstream)
  if is_moved and target.is_begun() {
    refusal =
      error.conflict("can't be moved once this season's work on it has begun", code: "begun")
    fail error.with_field(refusal, field)
  }

  if target.surveys.any(survey => survey.measurement is none and survey.reached > pipe.length) {
    fail error.with_field(
      error.conflict("is shorter than a survey of it", code: "too_short"),
      field,
    )
  }

  target.pipe = pipe
}

fn check_manhole(state: State, id: Str, field: Str) {
  if not state.network.manholes.has(id) {
    fail error.with_field(error.conflict("isn't on the map", code: "unknown_manhole"), field)
  }
}

data PipeView is Json { id: Text, upstream: Text, downstream: Text, length_ft: Length }

fn list_pipes(_: SignedIn<Text>, request: Request, paging: Paging) -> Listing<PipeView> {
  database.read(request, state => {
    page = state.network.pipes.all().page(paging.from, paging.limit, (id, pipe) => {
      PipeView { id, upstream: pipe.upstream, downstream: pipe.downstream, length_ft: pipe.length }
    })

    api.listing(page)
  })
}

fn remove_pipe(caller: Supervisor, request: Request, id: Str) -> Response {
  database.write(request, caller, (state, _) => {
    _ = error.found(state.network.pipes.get(id))
    if state.targets.has((state.current_season(), id)) {
      fail error.conflict("this pipe is one of the season's targets", code: "in_use")
    }

    state.network.pipes.remove(id)
    http.empty(204)
  })
}
