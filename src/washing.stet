// Washing a pipe, and what that does to the pipes below it.
import error
import json { Json }
import server/http { Request, Response, SignedIn }
import server/verbs { Verbs }
import ./access { Supervisor }
import ./api
import ./dispatch
import ./season { AsOf }
import ./state { database, State }
import ./target { Cleaned, Spoiled, Target }
import ./wash_record { WashKey }

pub fn add_routes(edit router: http.Router<Text>) {
  router.with(api.sweeping, group => {
    group.write("POST /targets/:id/cleaning", report_cleaning)
    group.write("POST /pipes/:id/washes", report_other_wash)
  })

  router.write("DELETE /targets/:id/cleaning", strike_cleaning)
}

// Whether the pipe has a cleaning this season that a wash of `washed` would spoil.
spec fn is_exposed(state: State, as_of: AsOf, washed: Text, id: Text) -> Bool {
  state.network.is_above(washed, id)
    and state.targets.row((as_of.season, id)) is some(target)
    and target.cleaning is :done(_)
}

// Whether the targets are as they were, except that these have been spoiled by the wash.
spec fn spoils_just(before: State, after: State, as_of: AsOf, washed: Text, pipes: [Text]) -> Bool {
  every season: Int {
    every id: Text {
      was = before.targets.row((season, id))
      after.targets.row((season, id))
        == if season == as_of.season and pipes.has(id) and was is some(target) {
          some(Target {
            ..target,
            cleaning: :spoiled(Spoiled { reported_at: as_of.now, by: washed }),
          })
        } else {
          was
        }
    }
  }
}

// Spoils every cleaning below the pipe that was washed, and returns the pipes that it spoiled.
fn spoil_below(edit state: State, as_of: AsOf, washed: Str) -> List<Text> {
  claim succeeds == (old state).network.pipes.has(washed)

  // No cleaning is left standing below the wash, however far down.
  claim if succeeds and (old state).network.pipes.row(washed) is some(source) {
    every id: Text {
      if state.network.pipes.row(id) is some(pipe)
          and state.network.drains_to(source.downstream, pipe.upstream)
          and state.targets.row((as_of.season, id)) is some(target) {
        target.cleaning is not :done(_)
      }
    }
  }

  // It names just those cleanings, and changes nothing else.
  claim if succeeds {
    every id: Text { result.has(id) == is_exposed(old state, as_of, washed, id) }
  }

  claim if succeeds { spoils_just(old state, state, as_of, washed, result) }
  claim identical(state, State { ..old state, targets: state.targets })

  outlet = error.found(state.network.pipes.get(washed)).downstream
  var spoiled = List<Text>()
  for id in state.network.pipes_below(outlet) {
    invariant spoils_just(old state, state, as_of, washed, spoiled)

    var target = state.targets.get((as_of.season, id)) else continue
    if target.cleaning is not :done(_) { continue }
    target.cleaning = :spoiled(Spoiled { reported_at: as_of.now, by: washed })
    state.targets.put((as_of.season, id), target)
    spoiled.push(id)
  }

  spoiled
}

data WashResult is Json { spoiled: List<Text> }
data CleaningReport is Json { cleaned_at: Moment? }

fn bad_time(reason: error.Sentence) -> error.Error {
  error.with_field(error.bad_request(reason), "cleaned_at")
}

// A report needs no body. But any that it has may be meant to give a time, so it's read strictly.
fn stated_time(body: http.Body, as_json: http.Later<CleaningReport>) -> Moment? {
  if body.bytes.is_empty() { return none }
  report = as_json.read() catch e {
    if e.status != 400 or e.client_code() == "unknown_name" { fail e }
    fail bad_time("must be a time in a JSON body, such as 2027-03-01T04:00:00-05:00")
  }

  // The server's clock counts whole milliseconds, so a finer time could seem to be ahead of it.
  (try report.cleaned_at).round_down(1ms)
}

// Returns when a cleaning that's reported now counts as done.
fn time_done(state: State, as_of: AsOf, stated: Moment?) -> Moment {
  claim if succeeds { result == (stated else as_of.now) }
  claim if state.seasons.row(as_of.season) is some(season) {
    succeeds == (stated is none or (stated is some(at) and season.started <= at <= as_of.now))
  }

  at = stated else return as_of.now
  season = state.seasons.get(as_of.season) else panic("a target has a season")
  if at < season.started { fail bad_time("is before the season's start") }
  if at > as_of.now { fail bad_time("is later than the server's clock") }
  at
}

// This is accepted even if a target above has come up since the claim. The crew has washed the
// pipe by now, and refusing would hide the debris that it pushed down.
fn report_cleaning(
  caller: SignedIn<Text>,
  request: Request,
  id: Str,
  body: http.Body,
  as_json: http.Later<CleaningReport>,
) -> Response {
  stated = stated_time(body, as_json)
  database.write(request, caller, (state, tx) => {
    claim if succeeds {
      any spoil_below(_, when, washed) returned _ {
        washed == id and when == state.as_of_or_empty(tx.now)
      }
    }

    // It's saved as done at the stated time, unless another pipe's later wash has spoiled it.
    claim if succeeds and (old state).is_valid() {
      state.targets.row((state.current_season(), id)) is some(saved)
        and if stated is some(time) and any key: WashKey {
          (old state).is_later_wash(key, id, saved.pipe.upstream, time)
        } {
          saved.cleaning is :spoiled(_)
        } else {
          saved.cleaning is :done(done) and done.done_at == (stated else tx.now)
        }
    }

    as_of = state.as_of_or_refuse(tx.now)
    var target = state.target(as_of, id)
    hold = access.hold_to_report(target, tx.user_id, :cleaning)
    if dispatch.left_in_claim(state, as_of.season, hold.claim_id)[0].1 != id {
      fail error.conflict("the stretch has to be cleaned from the top down", code: "out_of_order")
    }

    at = time_done(state, as_of, stated)
    cleaned = Cleaned { done_at: at, crew: access.crew(state, tx.user_id).name }
    later = if stated is none {
      none
    } else {
      wash_record.first_wash_after(state, id, target.pipe.upstream, at)
    }

    target.cleaning = if later is some(wash) {
      :spoiled(Spoiled { reported_at: wash.reported_at, by: wash.pipe })
    } else {
      :done(cleaned)
    }

    target.hold = none
    state.targets.put((as_of.season, id), target)
    wash_record.add(edit state, as_of, id, at)
    http.json_of(200, WashResult { spoiled: spoil_below(edit state, as_of, id) })
  })
}

// A wash that wasn't a whole cleaning job, such as clearing a backup or a job that was given up
// halfway. It pushes debris down, and doesn't count as the pipe's cleaning.
fn report_other_wash(caller: SignedIn<Text>, request: Request, id: Str) -> Response {
  database.write(request, caller, (state, tx) => {
    claim if succeeds {
      any spoil_below(_, when, washed) returned _ {
        washed == id and when == state.as_of_or_empty(tx.now)
      }
    }

    claim if succeeds {
      state.network.pipes.row(id) is some(pipe) and state.has_wash(id, tx.now, pipe.downstream)
    }

    access.check_may_wash(state, tx.user_id, tx.role)
    as_of = state.as_of_or_refuse(tx.now)
    wash_record.add(edit state, as_of, id, tx.now)
    http.json_of(200, WashResult { spoiled: spoil_below(edit state, as_of, id) })
  })
}

// For a cleaning that was reported wrongly.
fn strike_cleaning(caller: Supervisor, request: Request, id: Str) -> Response {
  database.write(request, caller, (state, tx) => {
    remove_cleaning(edit state, state.as_of_or_empty(tx.now), id)
    http.empty(204)
  })
}

// What the cleaning spoiled stays spoiled, since the debris may really have moved.
fn remove_cleaning(edit state: State, as_of: AsOf, id: Str) {
  spec was = (old state).targets.row((as_of.season, id))
  claim succeeds
    == (was is some(target)
      and target.cleaning is :done(_) | :spoiled(_)
      and target.hold?.trade is not some(:cleaning))

  // The cleaning goes, and nothing else changes.
  claim if succeeds and was is some(target) {
    state.targets.row((as_of.season, id)) == some(Target { ..target, cleaning: :not_done })
  }

  claim state.targets.differs_only_at((old state).targets, (as_of.season, id))
  claim identical(state, State { ..old state, targets: state.targets })

  // No camera is sent into the pipe, and unless it's waived, no crew is sent to clean below it.
  claim if succeeds { not dispatch.may_take(state, as_of, :camera, id, []) }
  claim if succeeds and (old state).is_under_way(as_of) and was?.waiver is none {
    every lower: Text {
      if state.network.is_above(id, lower) {
        not dispatch.may_take(state, as_of, :cleaning, lower, [])
      }
    }
  }

  var target = state.target(as_of, id)
  if target.cleaning is :not_done {
    fail error.conflict("this pipe has no cleaning to strike", code: "not_cleaned")
  }

  if target.hold is some(hold) and hold.trade is :cleaning {
    fail error.conflict("a cleaning crew holds this pipe, so release its claim first", code: "held")
  }

  target.cleaning = :not_done
  state.targets.put((as_of.season, id), target)
}
