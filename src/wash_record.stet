// The record of every wash, whether or not it was a cleaning job. It's kept to judge the cleanings
// that were done before a wash, and are reported after it.
import error
import server/store
import ./season { AsOf }
import ./state { State }

// This is `(done_at, outlet, tie)`: when the wash was done, the manhole that it ran into, and how
// many earlier reports share both. It's a tuple so that the store can walk it by its first parts.
pub type WashKey = (Moment, Text, Int)

pub data Wash { reported_at: Moment, pipe: Text }

// The fields are saved under the names that they first had.
pub Wash is store.Row {
  reported_at as "at"
  pipe as "by"
}

pub fn add(edit state: State, as_of: AsOf, washed: Str, done_at: Moment) {
  claim if succeeds {
    state.network.pipes.row(washed) is some(pipe) and any tie: Int {
      key = (done_at, pipe.downstream, tie)
      state.washes.differs_only_at((old state).washes, key)
        and (old state).washes.row(key) is none
        and state.washes.row(key) == some(Wash { reported_at: as_of.now, pipe: washed })
    }
  }

  claim identical(state, State { ..old state, washes: state.washes })

  outlet = error.found(state.network.pipes.get(washed)).downstream
  tie = state.washes.count_under((done_at, outlet))
  state.washes.insert((done_at, outlet, tie), Wash { reported_at: as_of.now, pipe: washed })
}

// Returns the first wash to have sent debris to the manhole where the pipe starts, after that time.
// Its own don't count, though they ran into that manhole if the pipe was mapped backward then.
pub fn first_wash_after(state: State, pipe: Str, start: Str, time: Moment) -> Wash? {
  claim if result is none {
    every key: WashKey { not state.is_later_wash(key, pipe, start, time) }
  }

  claim if result is some(wash) {
    any key: WashKey {
      state.is_later_wash(key, pipe, start, time) and state.washes.row(key) == some(wash)
    }
  }

  above = state.network.at_or_above(start)
  later = state.washes.all().after(time)
  prove every key: WashKey {
    if state.washes.row(key) is not none and is_done_after(key, time) {
      later.rows_left().get(key) is not none
    }
  } by {
    time_comes_first(time, key)
  }

  for row in later {
    invariant every key: WashKey {
      if state.is_later_wash(key, pipe, start, time) { _rest.rows_left().get(key) is not none }
    }

    proof time_comes_first(time, row.key())
    (_, outlet, _) = row.key()
    if above.has(outlet) and row.value().pipe != pipe { return row.value() }
  }

  none
}

spec fn is_done_after(key: WashKey, time: Moment) -> Bool {
  (done_at, _, _) = key
  done_at > time
}

spec fn is_past(bound: store.Prefix<WashKey>, key: WashKey) -> Bool {
  not bound.follows(key) and not bound.covers(key)
}

// A walk of the washes from after a time has just the later ones.
proof fn time_comes_first(time: Moment, key: WashKey) {
  claim is_past(time, key) == is_done_after(key, time)
}
