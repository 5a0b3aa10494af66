// These break each rule in state/rules/ on purpose. The routes never do, so nothing else would
// notice if a rule were weakened.
import ./crew { Trade }
import ./footage { Survey }
import ./network { Manhole, Pipe }
import ./target { Cleaned, Hold }

data Actor { id: Text, role: Int = 0 }

const supervisor = Actor { id: "supervisor", role: 1 }
const washers = Actor { id: "washers" }

// Returns the first rule that the edit breaks.
fn broken_rule(before: State, actor: Actor, make_edit: fn(edit State)) -> Text? {
  var after = copy before, tx = saved_state.fake_tx(actor.id, Moment.epoch(), role: actor.role)
  make_edit(edit after)
  saved_state.run_rules(before, after, edit tx)
  tx.broken_rule.map<Text>(name => "{name}")
}

fn is_allowed(before: State, actor: Actor, make_edit: fn(edit State)) -> Bool {
  broken_rule(before, actor, make_edit) is none
}

// This names the rule, so that one rule can't cover for another that was weakened.
fn breaks(rule: Str, before: State, actor: Actor, make_edit: fn(edit State)) -> Bool {
  broken_rule(before, actor, make_edit) is some(name) and name == rule
}

fn add_manholes(edit state: State, count: Int) {
  for i in 0..count {
    state.network.manholes.put("M{i}", Manhole { location: none })
  }
}

fn add_pipes(edit state: State, count: Int) {
  for i in 0..count {
    state.network.pipes.put("P{i}", Pipe { upstream: "M0", downstream: "M1", length: 300 })
  }
}

fn with_one_pipe() -> State {
  var state = State {}
  add_manholes(edit state, 2)
  add_pipes(edit state, 1)
  state
}

test "only a supervisor changes the map" {
  rule = "only a supervisor changes the map"
  expect is_allowed(with_one_pipe(), supervisor, state => add_pipes(edit state, 2))
  expect breaks(rule, with_one_pipe(), washers, state => add_pipes(edit state, 2))
  expect is_allowed(State {}, supervisor, state => add_manholes(edit state, 1))
  expect breaks(rule, State {}, washers, state => add_manholes(edit state, 1))
}

test "only a supervisor changes the crews" {
  rule = "only a supervisor changes the crews"
  crew = Crew { name: "jet1", trade: :camera }
  expect is_allowed(State {}, supervisor, state => state.crews.put("washers", crew))
  expect breaks(rule, State {}, washers, state => state.crews.put("washers", crew))
}

test "a pipe has a manhole at each end" {
  rule = "a pipe has a manhole at each end"
  expect breaks(rule, State {}, supervisor, state => add_pipes(edit state, 1))
  expect breaks(rule, with_one_pipe(), supervisor, state => state.network.manholes.remove("M1"))
}

test "the map holds 100,000 manholes and 100,000 pipes" {
  set_time_limit(120s)
  rule = "The map can hold 100,000 manholes and 100,000 pipes."  // A rule goes by its message.
  expect is_allowed(with_one_pipe(), supervisor, state => add_pipes(edit state, 100_000))
  expect breaks(rule, with_one_pipe(), supervisor, state => add_pipes(edit state, 100_001))
  expect is_allowed(State {}, supervisor, state => add_manholes(edit state, 100_000))
  expect breaks(rule, State {}, supervisor, state => add_manholes(edit state, 100_001))
}

fn start_season(edit state: State) {
  _ = state.seasons.update(state.current_season(), season => { season.ended = Moment.epoch() })
  state.seasons.insert(state.current_season() + 1, Season {
    name: "Spring",
    started: Moment.epoch(),
  })
}

fn with_one_target() -> State {
  var state = with_one_pipe()
  start_season(edit state)
  state.targets.put((1, "P0"), Target {
    pipe: Pipe { upstream: "M0", downstream: "M1", length: 300 },
  })

  state
}

fn edit_target(edit state: State, change: fn(edit Target)) {
  expect state.targets.update((1, "P0"), change)
}

fn waive(edit state: State) {
  edit_target(edit state, target => { target.waiver = "buried" })
}

test "only a supervisor sets targets and waives them" {
  rule = "only a supervisor sets targets and waives them"
  expect is_allowed(with_one_target(), supervisor, state => waive(edit state))
  expect breaks(rule, with_one_target(), washers, state => waive(edit state))
  expect breaks(rule, with_one_target(), washers, state => state.targets.remove((1, "P0")))
  expect breaks(rule, with_one_target(), washers, state => start_season(edit state))
}

test "an ended season never changes" {
  rule = "an ended season never changes"
  var later = with_one_target()
  start_season(edit later)
  expect breaks(rule, later, supervisor, state => waive(edit state))
  expect breaks(rule, later, supervisor, state => {
    _ = state.seasons.update(1, season => { season.ended = none })
  })
}

test "this season's targets match the map" {
  rule = "this season's targets match the map"
  expect breaks(rule, with_one_target(), supervisor, state => state.network.pipes.remove("P0"))
  expect breaks(rule, with_one_target(), supervisor, state => {
    edit_target(edit state, target => { target.pipe.length = 10 })
  })
}

fn set_hold(edit state: State, crew: Str?, trade: Trade = :cleaning) {
  hold = crew.map(id => Hold { claim_id: id, position: 0, crew: id, trade })
  edit_target(edit state, target => { target.hold = hold })
}

test "only its crew or a supervisor ends a hold, and nobody takes it over" {
  rule = "only its crew or a supervisor ends a hold, and nobody takes it over"
  var held = with_one_target()
  set_hold(edit held, "washers")
  rivals = Actor { id: "rivals" }
  expect is_allowed(held, each(washers, supervisor), state => set_hold(edit state, none))
  expect breaks(rule, held, rivals, state => set_hold(edit state, none))
  expect breaks(rule, held, each(rivals, supervisor), state => set_hold(edit state, "rivals"))
}

fn mark_clean(edit state: State, done_at: Moment = Moment.epoch()) {
  cleaned = Cleaned { done_at, crew: "jet1" }
  edit_target(edit state, target => { target.cleaning = :done(cleaned) })
}

test "a cleaning comes from the cleaning crew that held the pipe" {
  rule = "a cleaning comes from the cleaning crew that held the pipe"
  var held = with_one_target()
  expect breaks(rule, held, washers, state => mark_clean(edit state))
  set_hold(edit held, "washers")
  expect is_allowed(held, washers, state => mark_clean(edit state))
  expect breaks(rule, held, supervisor, state => mark_clean(edit state))
}

test "a cleaning is never dated later than its report" {
  rule = "a cleaning is never dated later than its report"
  var held = with_one_target()
  set_hold(edit held, "washers")
  expect is_allowed(held, washers, state => mark_clean(edit state, Moment.epoch() - each(0ms, 1h)))
  expect breaks(rule, held, washers, state => mark_clean(edit state, Moment.epoch() + 1ms))
}

fn add_survey(edit state: State) {
  survey = Survey { id: "s", crew: "cam1", at: Moment.epoch(), from: :upstream, reached: 10 }
  edit_target(edit state, target => target.surveys.push(survey))
}

test "a survey comes from the camera crew that held a clean pipe" {
  rule = "a survey comes from the camera crew that held a clean pipe"
  filmers = Actor { id: "filmers" }
  var held = with_one_target()
  set_hold(edit held, "filmers", :camera)
  expect breaks(rule, held, filmers, state => add_survey(edit state))
  mark_clean(edit held)
  expect is_allowed(held, filmers, state => add_survey(edit state))
  expect breaks(rule, held, each(washers, supervisor), state => add_survey(edit state))
}

test "a survey's defects never change, unless a supervisor strikes it" {
  rule = "a survey's defects never change, unless a supervisor strikes it"
  crack = Observation { distance_ft: 1, code: "CL", grade: 2, note: none }
  var filmed = State {}
  filmed.findings.put("s", Findings { observations: [crack] })
  expect is_allowed(filmed, supervisor, state => state.findings.remove("s"))
  expect breaks(rule, filmed, washers, state => state.findings.remove("s"))
  expect breaks(rule, filmed, supervisor, state => {
    state.findings.put("s", Findings { observations: [] })
  })
}

fn shorten_survey(edit state: State) {
  edit_target(edit state, target => { target.surveys[0].reached = 5 })
}

test "only a supervisor amends a survey" {
  rule = "only a supervisor amends a survey"
  var filmed = with_one_target()
  add_survey(edit filmed)
  expect is_allowed(filmed, supervisor, state => shorten_survey(edit state))
  expect breaks(rule, filmed, washers, state => shorten_survey(edit state))
  expect breaks(rule, filmed, washers, state => edit_target(edit state, it => it.surveys.clear()))
}

test "a crew claims only for itself, and only what's open to its trade" {
  rule = "a crew claims only for itself, and only what's open to its trade"
  filmers = Actor { id: "filmers" }
  var open = with_one_target()
  open.crews.put("washers", Crew { name: "jet1", trade: :cleaning })
  open.crews.put("filmers", Crew { name: "cam1", trade: :camera })
  expect is_allowed(open, washers, state => set_hold(edit state, "washers"))
  expect breaks(rule, open, supervisor, state => set_hold(edit state, "washers"))
  expect breaks(rule, open, filmers, state => set_hold(edit state, "filmers", each(Trade.all)))

  mark_clean(edit open)
  expect is_allowed(open, filmers, state => set_hold(edit state, "filmers", :camera))
  expect breaks(rule, open, washers, state => set_hold(edit state, "washers"))
}

fn turn_around(edit state: State) {
  pipe = Pipe { upstream: "M1", downstream: "M0", length: 300 }
  state.network.pipes.put("P0", pipe)
  edit_target(edit state, target => { target.pipe = pipe })
}

test "a claimed, cleaned or filmed target stays where it is" {
  rule = "a claimed, cleaned or filmed target stays where it is"
  var begun = with_one_target()
  expect is_allowed(begun, supervisor, state => turn_around(edit state))
  expect is_allowed(begun, supervisor, state => state.targets.remove((1, "P0")))

  match each(0..3) {
    0 => set_hold(edit begun, "washers")
    1 => mark_clean(edit begun)
    else => add_survey(edit begun)
  }

  expect breaks(rule, begun, supervisor, state => turn_around(edit state))
  expect breaks(rule, begun, supervisor, state => state.targets.remove((1, "P0")))
}

fn strike_cleaning(edit state: State) {
  edit_target(edit state, target => { target.cleaning = :not_done })
}

test "only a supervisor strikes a cleaning, and the target keeps all else" {
  rule = "only a supervisor strikes a cleaning, and the target keeps all else"
  var filmed = with_one_target()
  mark_clean(edit filmed)
  add_survey(edit filmed)
  expect is_allowed(filmed, supervisor, state => strike_cleaning(edit state))
  expect breaks(rule, filmed, washers, state => strike_cleaning(edit state))
  expect breaks(rule, filmed, supervisor, state => {
    strike_cleaning(edit state)
    edit_target(edit state, target => target.surveys.clear())
  })
}

test "a wash can't be taken back" {
  rule = "a wash can't be taken back"
  key: WashKey = (Moment.epoch(), "M1", 0)
  wash = Wash { reported_at: Moment.epoch(), pipe: "P0" }
  var washed = with_one_target()
  expect is_allowed(washed, washers, state => state.washes.put(key, wash))
  washed.washes.put(key, wash)
  expect breaks(rule, washed, supervisor, state => state.washes.remove(key))
  expect breaks(rule, washed, washers, state => state.washes.put(key, Wash { ..wash, pipe: "P1" }))
}
