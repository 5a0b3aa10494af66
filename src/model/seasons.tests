// Runs generated seasons on the whole server and on a plain model, and compares them after each
// action. The other files here hold the actions, the model's rules, the requests and the
// comparisons.
import server/scenarios { TestClient }
import /src/scenes { load_map, supervisor, with_server }
import ./actions { Action, Actions, NextSeason, PipeFeet }
import ./comparisons { compare_details, compare_jobs, compare_offers, compare_reports }
import ./requests { Run }
import ./rules { Model, ModelPipe }

fn play(edit run: Run, actions: [Action]) {
  for step, action in actions {
    run.act(action)
    compare_offers(run.model, run.boss)
    compare_jobs(run.model, run.boss)
    compare_reports(run.model, run.boss)
    if step % 10 == 9 { compare_details(run.model, run.boss) }
  }
}

fn first_season_reports(boss: TestClient) -> List<Text> {
  paths = "targets reports/defects reports/unseen reports/repeats reports/lengths reports/summary"
  paths.words().map(path => boss.get("/{path}?season=1").body)
}

fn run_seasons(map: [ModelPipe], is_target: [Bool], actions: Actions, next: NextSeason) {
  unloaded = map.map(pipe => ModelPipe { ..pipe, is_on_map: false })
  var run = Run { model: Model { pipes: unloaded, valid_days: 2 }, boss: supervisor() }
  load_map(run.boss, "")
  expect run.post_season(run.model.valid_days).status() == 201
  for number, pipe in map {
    run.load(pipe)
    if is_target[number] { run.add_target(number) }
  }

  run.hire_crews()
  play(edit run, actions)
  run.wind_up_season(next)

  // Nothing that happens in the next season changes the record of this one.
  record = first_season_reports(run.boss)
  run.start_season(next)
  play(edit run, next.actions)
  expect first_season_reports(run.boss) == record
}

test "the server agrees with a plain model of a season" (
  is_target: [Bool; 7],
  actions: Actions,
  next: NextSeason,
) with scenarios {
  set_time_limit(5m)

  // A trunk that splits, rejoins and takes a side branch.
  var map = List<ModelPipe>()
  for i, ends in "AB BC BD CE DE EG FC".words().list() {
    map.push(ModelPipe { id: "P{i}", upstream: ends[..1], downstream: ends[1..], feet: 4 })
  }

  with_server(() => run_seasons(map, is_target, actions, next))
}

// A pipe starts at a level, and drops by up to three.
type Level = Int where 0 <= it < 5
type Drop = Int where 1 <= it <= 3

test "the server agrees with a plain model on any map" (
  courses: [(Level, Drop, PipeFeet); 7],
  actions: Actions,
  next: NextSeason,
) with scenarios {
  set_time_limit(5m)

  // The manholes' names don't follow the flow.
  by_level = "DAGBHCFE"
  var map = List<ModelPipe>()
  for i, (level, drop, feet) in courses {
    (upstream, downstream) = (by_level[level..level + 1], by_level[level + drop..level + drop + 1])
    map.push(ModelPipe { id: "P{i}", upstream, downstream, feet })
  }

  with_server(() => run_seasons(map, [true; 7], actions, next))
}
