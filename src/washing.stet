// Washing a pipe, and what that does to the pipes below it.
import error
import ./access
import ./cleaning_body { bad_time }
import ./dispatch
import ./season { AsOf }
import ./state { State }
import ./target { Cleaned, Spoiled, Target }
import ./wash_record { WashKey }

// Whether the pipe has a cleaning this season that a wash of `washed` would spoil.
spec fn is_exposed(state: State, as_of: AsOf, washed: Text, id: Text) -> Bool {
  state.network.is_above(washed, id)
    and state.targets.row((as_of.season, id)) is some(target)
    and target.cleaning is :done(_)
}

// Whether the targets are as they were, except that these have been spoiled by the wash.
spec fn spoils_just(before: State, after: State, as_of: AsOf, washed: Text, pipes: [Text]) -> Bool {
  every season: Int {
    every id: Text {
      was = before.targets.row((season, id))
      after.targets.row((season, id))
        == if season == as_of.season and pipes.has(id) and was is some(target) {
          some(Target {
            ..target,
            cleaning: :spoiled(Spoiled { reported_at: as_of.now, by: washed }),
          })
        } else {
          was
        }
    }
  }
}

// Spoils every cleaning below the pipe that was washed, and returns the pipes that it spoiled.
pub fn spoil_below(edit state: State, as_of: AsOf, washed: Str) -> List<Text> {
  claim succeeds == (old state).network.pipes.has(washed)

  // No cleaning is left standing below the wash, however far down.
  claim if succeeds and (old state).network.pipes.row(washed) is some(source) {
    every id: Text {
      if state.network.pipes.row(id) is some(pipe)
          and state.network.drains_to(source.downstream, pipe.upstream)
          and state.targets.row((as_of.season, id)) is some(target) {
        target.cleaning is not :done(_)
      }
    }
  }

  // It names just those cleanings, and changes nothing else.
  claim if succeeds {
    every id: Text { result.has(id) == is_exposed(old state, as_of, washed, id) }
  }

  claim if succeeds { spoils_just(old state, state, as_of, washed, result) }
  claim identical(state, State { ..old state, targets: state.targets })

  outlet = error.found(state.network.pipes.get(washed)).downstream
  var spoiled = List<Text>()
  for id in state.network.pipes_below(outlet) {
    invariant spoils_just(old state, state, as_of, washed, spoiled)

    var target = state.targets.get((as_of.season, id)) else continue
    if target.cleaning is not :done(_) { continue }
    target.cleaning = :spoiled(Spoiled { reported_at: as_of.now, by: washed })
    state.targets.put((as_of.season, id), target)
    spoiled.push(id)
  }

  spoiled
}

// Returns when a cleaning that's reported now counts as done.
fn time_done(state: State, as_of: AsOf, stated: Moment?) -> Moment {
  claim if succeeds { result == (stated else as_of.now) }
  claim if state.seasons.row(as_of.season) is some(season) {
    succeeds == (stated is none or (stated is some(at) and season.started <= at <= as_of.now))
  }

  at = stated else return as_of.now
  season = state.seasons.get(as_of.season) else panic("a target has a season")
  if at < season.started { fail bad_time("is before the season's start") }
  if at > as_of.now { fail bad_time("is later than the server's clock") }
  at
}

// Whether the cleaning is saved as done at the stated time, unless another pipe's later wash has
// spoiled it.
pub spec fn is_saved_as_reported(
  before: State,
  after: State,
  id: Str,
  stated: Moment?,
  now: Moment,
) -> Bool {
  after.targets.row((after.current_season(), id)) is some(saved)
    and if stated is some(time)
        and any key: WashKey { before.is_later_wash(key, id, saved.pipe.upstream, time) } {
          saved.cleaning is :spoiled(_)
        } else {
          saved.cleaning is :done(done) and done.done_at == (stated else now)
        }
}

// Saves a crew's report of its cleaning job, and returns the pipes that the wash spoiled. It's
// accepted even if a target above has come up since the claim. The crew has washed the pipe by now,
// and refusing would hide the debris that it pushed down.
pub fn accept_cleaning(
  edit state: State,
  now: Moment,
  user_id: Str,
  id: Str,
  stated: Moment?,
) -> List<Text> {
  as_of = state.as_of_or_refuse(now)
  var target = state.target(as_of, id)
  hold = access.hold_to_report(target, user_id, :cleaning)
  (_, first_left) = dispatch.left_in_claim(state, as_of.season, hold.claim_id)[0]
  if first_left != id {
    fail error.conflict("the stretch has to be cleaned from the top down", code: "out_of_order")
  }

  done_at = time_done(state, as_of, stated)
  target.cleaning = :done(Cleaned { done_at, crew: access.crew(state, user_id).name })

  // A report with no time is of work that has just been done, after every wash on record. One of
  // those could only seem later if the clock had been set back, so they aren't searched.
  if stated is not none
      and wash_record.first_wash_after(state, id, target.pipe.upstream, done_at) is some(wash) {
    target.cleaning = :spoiled(Spoiled { reported_at: wash.reported_at, by: wash.pipe })
  }

  target.hold = none
  state.targets.put((as_of.season, id), target)
  wash_record.add(edit state, as_of, id, done_at)
  spoil_below(edit state, as_of, id)
}

// What the cleaning spoiled stays spoiled, since the debris may really have moved.
pub fn remove_cleaning(edit state: State, as_of: AsOf, id: Str) {
  spec was = (old state).targets.row((as_of.season, id))
  claim succeeds
    == (was is some(target)
      and target.cleaning is :done(_) | :spoiled(_)
      and target.hold?.trade is not some(:cleaning))

  // The cleaning goes, and nothing else changes.
  claim if succeeds and was is some(target) {
    state.targets.row((as_of.season, id)) == some(Target { ..target, cleaning: :not_done })
  }

  claim state.targets.differs_only_at((old state).targets, (as_of.season, id))
  claim identical(state, State { ..old state, targets: state.targets })

  // No camera is sent into the pipe, and unless it's waived, no crew is sent to clean below it.
  claim if succeeds { not dispatch.may_take(state, as_of, :camera, id, []) }
  claim if succeeds and (old state).is_under_way(as_of) and was?.waiver is none {
    every lower: Text {
      if state.network.is_above(id, lower) {
        not dispatch.may_take(state, as_of, :cleaning, lower, [])
      }
    }
  }

  var target = state.target(as_of, id)
  if target.cleaning is :not_done {
    fail error.conflict("this pipe has no cleaning to strike", code: "not_cleaned")
  }

  if target.hold is some(hold) and hold.trade is :cleaning {
    fail error.conflict("a cleaning crew holds this pipe, so release its claim first", code: "held")
  }

  target.cleaning = :not_done
  state.targets.put((as_of.season, id), target)
}
