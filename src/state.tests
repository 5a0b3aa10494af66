// These break each rule in `State.rules` on purpose. The routes never do, so nothing else would
// notice if a rule were weakened.
import ./network { Manhole }

data Actor { id: Text, role: Int = 0 }

const supervisor = Actor { id: "supervisor", role: 1 }
const washers = Actor { id: "washers" }

fn is_allowed(before: State, actor: Actor, make_edit: fn(edit State)) -> Bool {
  var after = copy before, tx = saved_state.fake_tx(actor.id, Moment.epoch(), role: actor.role)
  make_edit(edit after)
  saved_state.run_rules(before, after, edit tx)
  tx.broken_rule is none
}

fn add_manholes(edit state: State, count: Int) {
  for i in 0..count {
    state.network.manholes.put("M{i}", Manhole { location: none })
  }
}

test "only a supervisor changes the map" {
  expect is_allowed(State {}, supervisor, state => add_manholes(edit state, 1))
  expect not is_allowed(State {}, washers, state => add_manholes(edit state, 1))
}

test "the map holds 100,000 manholes" {
  expect is_allowed(State {}, supervisor, state => add_manholes(edit state, 100_000))
  expect not is_allowed(State {}, supervisor, state => add_manholes(edit state, 100_001))
}
