// Which jobs are offered, and who holds them. Offers are worked out from the targets each time, and
// are never stored.
import error
import ./crew { Trade }
import ./network
import ./season { AsOf }
import ./state { State }
import ./target { Hold, Target }

// Whether no target that drains to this manhole is due for cleaning, apart from those in `except`.
// A cleaning that has to be repeated counts, whether it's spoiled or stale.
pub spec fn is_clear_above(state: State, as_of: AsOf, manhole: Str, except: [Text]) -> Bool {
  every id: Text {
    if state.targets.row((as_of.season, id)) is some(above)
        and state.network.drains_to(above.pipe.downstream, manhole) {
      not above.is_due_cleaning(as_of) or except.has(id)
    }
  }
}

// Whether a crew of this trade may have the pipe, once it has worked through those in `earlier`.
pub spec fn may_take(state: State, as_of: AsOf, trade: Trade, id: Text, earlier: [Text]) -> Bool {
  state.targets.row((as_of.season, id)) is some(target)
    and target.is_open_to(trade, as_of)
    and (trade is :camera or is_clear_above(state, as_of, target.pipe.upstream, earlier))
}

// Returns the manholes that will get debris from a target that's still to be cleaned, leaving the
// pipes in `except` out of account.
pub fn awaiting_debris(state: State, as_of: AsOf, except: [Text] = []) -> Set<Text> {
  claim every manhole: Text {
    result.has(manhole) == not is_clear_above(state, as_of, manhole, except)
  }

  var outlets = List<Text>()
  for row in state.targets.all().under(as_of.season) {
    invariant every id: Text {
      if state.targets.row((as_of.season, id)) is some(above)
          and above.is_due_cleaning(as_of)
          and not except.has(id) {
        _rest.rows_left().get((as_of.season, id)) is not none or outlets.has(above.pipe.downstream)
      }
    }

    invariant every outlet in outlets {
      any id: Text {
        state.targets.row((as_of.season, id)) is some(above)
          and above.is_due_cleaning(as_of)
          and not except.has(id)
          and above.pipe.downstream == outlet
      }
    }

    target = row.value()
    if target.stage(as_of) is :to_clean and not except.has(row.key().1) {
      outlets.push(target.pipe.downstream)
    }
  }

  state.network.at_or_below(outlets)
}

// Returns the targets that hold up this one's cleaning, nearest first.
pub fn waits_for(state: State, as_of: AsOf, target: Target) -> List<Text> {
  // Nothing waits in an ended season, and the map may have changed since.
  if as_of.season != state.current_season() or not target.needs(:cleaning, as_of) { return [] }
  state.network.pipes_above(target.pipe.upstream).filter(id => {
    state.targets.get((as_of.season, id)) is some(above) and above.needs(:cleaning, as_of)
  })
}

// Returns the pipes that can be cleaned now. None of them is above another.
fn cleaning_offers(state: State, as_of: AsOf) -> List<Text> {
  claim every id: Text { result.has(id) == may_take(state, as_of, :cleaning, id, []) }

  waiting = awaiting_debris(state, as_of)
  var offers = List<Text>()
  for row in state.targets.all().under(as_of.season) {
    invariant every id in offers { may_take(state, as_of, :cleaning, id, []) }
    invariant every id: Text {
      if may_take(state, as_of, :cleaning, id, []) {
        _rest.rows_left().get((as_of.season, id)) is not none or offers.has(id)
      }
    }

    target = row.value()
    if target.is_open_to(:cleaning, as_of) and not waiting.has(target.pipe.upstream) {
      offers.push(row.key().1)
    }
  }

  offers
}

// Returns the pipes that can be filmed now, each before those below it.
fn camera_offers(state: State, as_of: AsOf) -> List<Text> {
  claim every id in result { may_take(state, as_of, :camera, id, []) }
  claim every id: Text {
    if may_take(state, as_of, :camera, id, []) { result.has(id) }
  }

  var open = Map<Text, List<Text>>()  // by upstream manhole
  for row in state.targets.all().under(as_of.season) {
    invariant every _, ids in open {
      every id in ids {
        state.targets.row((as_of.season, id)) is some(target) and target.is_open_to(:camera, as_of)
      }
    }

    invariant every id: Text {
      if state.targets.row((as_of.season, id)) is some(target)
          and target.is_open_to(:camera, as_of) {
        _rest.rows_left().get((as_of.season, id)) is not none
          or (open.get(target.pipe.upstream) is some(ids) and ids.has(id))
      }
    }

    target = row.value()
    if target.is_open_to(:camera, as_of) {
      open.get_or_insert(target.pipe.upstream, []).push(row.key().1)
    }
  }

  manholes = state.network.in_flow_order(open.keys()) catch _ { panic("the map has no loops") }
  manholes.flat_map(manhole => open.get(manhole) else [])
}

pub fn offers(state: State, as_of: AsOf, trade: Trade) -> List<Text> {
  claim every id: Text { result.has(id) == may_take(state, as_of, trade, id, []) }

  // No camera is offered a pipe whose length is in dispute.
  claim every id in result {
    if trade is :camera and state.targets.row((as_of.season, id)) is some(target) {
      not target.has_length_in_dispute()
    }
  }

  match trade {
    :cleaning => cleaning_offers(state, as_of)
    :camera => camera_offers(state, as_of)
  }
}

pub type StretchSize = Int where 1 <= it <= 100

// Returns the pipes that a crew would get by claiming from `start`, in the order of the flow.
pub fn stretch(
  state: State,
  as_of: AsOf,
  trade: Trade,
  start: Str,
  size: StretchSize,
) -> List<Text> {
  claim if succeeds { 1 <= result.size <= size and result[0] == start }
  claim if succeeds {
    every id in result {
      state.targets.row((as_of.season, id)) is some(target) and target.is_open_to(trade, as_of)
    }
  }

  // A pipe is handed out only if all that's to be cleaned above it comes earlier in the stretch.
  claim if succeeds and state.is_under_way(as_of) {
    state.network.is_stretch(result)
      and every i, id in result { may_take(state, as_of, trade, id, result[..i]) }
  }

  // Every offer can be claimed, and a stretch ends early only if no pipe can be added to it.
  claim if may_take(state, as_of, trade, start, []) { succeeds }
  claim if succeeds and state.is_under_way(as_of) and result.size < size {
    every id: Text {
      if state.network.leads_to(result[result.size - 1], id) {
        not may_take(state, as_of, trade, id, result)
      }
    }
  }

  first = state.target(as_of, start)
  if first.is_held(as_of) {
    fail error.conflict("a crew already holds this pipe", code: "held")
  }

  if not first.is_open_to(trade, as_of) {
    fail error.conflict("this pipe's stage is {first.stage(as_of)}", code: "not_offered")
  }

  var pipes = open_run(state, as_of, trade, start, first, size)
  if trade is :cleaning {
    pipes = ready_to_clean(state, as_of, pipes)
    if pipes.is_empty() {
      fail error.conflict(
        "a target above this pipe has to be cleaned or waived first",
        code: "waiting",
      )
    }
  }

  pipes
}

// Returns the pipes of a run that come before the first to wait for a target outside it. The crew
// works down the stretch, so its own pipes don't hold each other up.
fn ready_to_clean(state: State, as_of: AsOf, run: [Text]) -> List<Text> {
  proved require every id in run {
    state.targets.row((as_of.season, id)) is some(target) and target.is_open_to(:cleaning, as_of)
  }

  claim result.is_prefix_of(run)
  claim if result.size < run.size {
    not may_take(state, as_of, :cleaning, run[result.size], result)
  }

  claim if state.is_under_way(as_of) and state.network.is_stretch(run) {
    every i, id in result { may_take(state, as_of, :cleaning, id, result[..i]) }
  }

  waiting = awaiting_debris(state, as_of, except: run)
  held_up = run.find_where(id => {
    target = state.targets.get((as_of.season, id)) else panic("a run has only targets")
    waiting.has(target.pipe.upstream)
  })

  ready = run[..held_up else run.size]
  prove every id in ready { may_take(state, as_of, :cleaning, id, run) }
  prove every i, id in ready {
    if state.is_under_way(as_of) and state.network.is_stretch(run) {
      may_take(state, as_of, :cleaning, id, ready[..i])
    }
  } by {
    waits_only_for_earlier(state, as_of, run, i)
    prove ready[..i] == run[..i]
  }

  ready
}

// Leaving a whole run out of account is safe, since no later pipe is above an earlier one.
proof fn waits_only_for_earlier(state: State, as_of: AsOf, pipes: [Text], i: Int) {
  require state.is_under_way(as_of), state.network.is_stretch(pipes), 0 <= i < pipes.size
  claim if may_take(state, as_of, :cleaning, pipes[i], pipes) {
    may_take(state, as_of, :cleaning, pipes[i], pipes[..i])
  }

  prove every j in i..pipes.size { not state.network.is_above(pipes[j], pipes[i]) } by {
    network.stretch_runs_down(state.network, pipes, i, j)
  }
}

// Follows the flow from `start`, whose target is `first`, for as long as the pipes are open.
fn open_run(
  state: State,
  as_of: AsOf,
  trade: Trade,
  start: Str,
  first: Target,
  size: StretchSize,
) -> List<Text> {
  proved require state.targets.row((as_of.season, start)) == some(first)
    and first.is_open_to(trade, as_of)
  claim 1 <= result.size <= size and result[0] == start
  claim every id in result {
    state.targets.row((as_of.season, id)) is some(target) and target.is_open_to(trade, as_of)
  }

  claim if state.is_under_way(as_of) { state.network.is_stretch(result) }
  claim if state.is_under_way(as_of) and result.size < size {
    every id: Text {
      if state.network.leads_to(result[result.size - 1], id)
          and state.targets.row((as_of.season, id)) is some(target) {
        not target.is_open_to(trade, as_of)
      }
    }
  }

  var pipes: List<Text> = [start], outlet = first.pipe.downstream
  while pipes.size < size {
    invariant state.targets.row((as_of.season, pipes[pipes.size - 1])) is some(last)
      and last.pipe.downstream == outlet

    (id, target) = next_open(state, as_of, trade, outlet) else break
    pipes.push(id)
    outlet = target.pipe.downstream
  }

  pipes
}

// Where the sewer splits, this takes the open pipe with the first id.
fn next_open(state: State, as_of: AsOf, trade: Trade, manhole: Str) -> (Text, Target)? {
  claim if result is some((id, target)) {
    state.network.pipes.row(id) is some(pipe)
      and pipe.upstream == manhole
      and state.targets.row((as_of.season, id)) == some(target)
      and target.is_open_to(trade, as_of)
  }

  claim if result is none {
    every id: Text {
      if state.network.pipes.row(id) is some(pipe)
          and pipe.upstream == manhole
          and state.targets.row((as_of.season, id)) is some(target) {
        not target.is_open_to(trade, as_of)
      }
    }
  }

  for (id, _) in state.network.pipes_leaving(manhole) {
    target = state.targets.get((as_of.season, id)) else continue
    if target.is_open_to(trade, as_of) { return (id, target) }
  }

  none
}

// Whether the targets are as they were, except that the crew holds these, each at its position.
pub spec fn holds_just(
  before: State,
  after: State,
  season: Int,
  pipes: [Text],
  claim_id: Str,
  crew: Str,
  trade: Trade,
) -> Bool {
  every key: (Int, Text) {
    if key.0 == season and pipes.has(key.1) {
      before.targets.row(key) is some(was)
        and after.targets.row(key) is some(target)
        and target == Target { ..was, hold: target.hold }
        and target.hold is some(hold)
        and hold.claim_id == claim_id
        and hold.crew == crew
        and hold.trade == trade
        and 0 <= hold.position < pipes.size
        and pipes[hold.position] == key.1
    } else {
      after.targets.row(key) == before.targets.row(key)
    }
  }
}

pub fn hold(edit state: State, as_of: AsOf, pipes: [Text], claim_id: Str, crew: Str, trade: Trade) {
  claim if succeeds {
    holds_just(old state, state, as_of.season, pipes, claim_id, crew, trade)
  }

  for position, id in pipes {
    invariant holds_just(old state, state, as_of.season, pipes[..position], claim_id, crew, trade)

    var target = state.target(as_of, id)
    target.hold = Hold { claim_id, position, crew, trade }
    state.targets.put((as_of.season, id), target)
  }
}

pub proof fn claim_is_in_order(
  before: State,
  after: State,
  as_of: AsOf,
  pipes: [Text],
  claim_id: Str,
  crew: Str,
  trade: Trade,
) {
  require holds_just(before, after, as_of.season, pipes, claim_id, crew, trade)
  require if before.is_under_way(as_of) {
    before.network.is_stretch(pipes)
      and every i, id in pipes { may_take(before, as_of, trade, id, pipes[..i]) }
  }

  claim if before.is_under_way(as_of) { state.claims_in_order(before, after, as_of) }

  if before.is_under_way(as_of) {
    prove every i in 0..pipes.size {
      every j in i..pipes.size { not before.network.is_above(pipes[j], pipes[i]) }
    } by {
      network.stretch_runs_down(before.network, pipes, i, j)
    }
  }
}

// Returns the keys of the targets that are left in a claim, from the top down.
pub fn left_in_claim(state: State, season: Int, claim_id: Str) -> List<(Int, Text)> {
  state.targets.all_by(it => it.claims).under((season, claim_id)).keys()
}

pub fn held_by(state: State, season: Int, crew: Str) -> List<(Int, Text)> {
  state.targets.all_by(it => it.crews).under((season, crew)).keys()
}

pub fn release(edit state: State, keys: [(Int, Text)]) {
  claim every key: (Int, Text) {
    was = (old state).targets.row(key)
    state.targets.row(key)
      == if keys.has(key) and was is some(target) {
        some(Target { ..target, hold: none })
      } else {
        was
      }
  }

  for key in keys {
    _ = state.targets.update(key, target => { target.hold = none })
  }
}
