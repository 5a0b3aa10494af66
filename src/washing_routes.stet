// The routes that report a cleaning or any other wash, and that strike a cleaning.
import json { Json }
import server/http { Request, Response, SignedIn }
import server/verbs { Verbs }
import ./access { Supervisor }
import ./api
import ./cleaning_body { CleaningReport }
import ./state { database }
import ./wash_record
import ./washing

pub fn add_routes(edit router: http.Router<Text>) {
  router.with(api.saves_every_target, group => {
    group.write("POST /targets/:id/cleaning", report_cleaning)
    group.write("POST /pipes/:id/washes", report_other_wash)
  })

  router.write("DELETE /targets/:id/cleaning", strike_cleaning)
}

data WashResult is Json { spoiled: List<Text> }

// A report needs no body, and only `raw` shows whether it has one. The library won't read an empty
// body as JSON, and `Request.has_body` counts an empty one that's sent in chunks.
fn report_cleaning(
  caller: SignedIn<Text>,
  request: Request,
  id: Str,
  raw: http.Body,
  report: http.Later<CleaningReport>,
) -> Response {
  stated = if raw.bytes.is_empty() { none } else { cleaning_body.stated_time(report) }
  database.write(request, caller, (state, tx) => {
    claim if succeeds {
      any washing.spoil_below(_, when, washed) returned _ {
        washed == id and when == state.as_of_or_empty(tx.now)
      }
    }

    claim if succeeds and (old state).is_valid() {
      washing.is_saved_as_reported(old state, state, id, stated, tx.now)
    }

    spoiled = washing.accept_cleaning(edit state, tx.now, tx.user_id, id, stated)
    http.json_of(200, WashResult { spoiled })
  })
}

// A wash that wasn't a whole cleaning job, such as clearing a backup or a job that was given up
// halfway. It pushes debris down, and doesn't count as the pipe's cleaning.
fn report_other_wash(caller: SignedIn<Text>, request: Request, id: Str) -> Response {
  database.write(request, caller, (state, tx) => {
    claim if succeeds {
      any washing.spoil_below(_, when, washed) returned _ {
        washed == id and when == state.as_of_or_empty(tx.now)
      }
    }

    claim if succeeds {
      state.network.pipes.row(id) is some(pipe) and state.has_wash(id, tx.now, pipe.downstream)
    }

    access.check_may_wash(state, tx.user_id, tx.role)
    as_of = state.as_of_or_refuse(tx.now)
    wash_record.add(edit state, as_of, id, tx.now)
    http.json_of(200, WashResult { spoiled: washing.spoil_below(edit state, as_of, id) })
  })
}

// For a cleaning that was reported wrongly.
fn strike_cleaning(caller: Supervisor, request: Request, id: Str) -> Response {
  database.write(request, caller, (state, tx) => {
    washing.remove_cleaning(edit state, state.as_of_or_empty(tx.now), id)
    http.empty(204)
  })
}
