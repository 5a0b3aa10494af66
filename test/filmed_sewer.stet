// Builds a sewer on the built server, in which one pipe drains into many runs of targets. Each of
// those is cleaned, and then blocked from both ends.
import json
import tasks
import web
import ./built_server { hire_team, Team }
import ./requests {
  add_targets, claim_from, load_manholes, load_pipes, Pipe, post, report_cleaning, report_survey,
}

pub const run_size = 100

// Every id has 36 characters.
pub const top: Text = "TOP".pad_end(36, '-')

pub fn pipe_id(run: Int, i: Int) -> Text { "P{run}.{i}.".pad_end(36, '-') }

// The runs all start at the manhole that `top` runs into.
fn manhole_id(run: Int, i: Int) -> Text {
  (if i == 0 { "HEAD" } else { "M{run}.{i}." }).pad_end(36, '-')
}

pub fn pipes_of(run: Int) -> List<Pipe> {
  List.filled_by(run_size, i => Pipe {
    id: pipe_id(run, i),
    upstream: manhole_id(run, i),
    downstream: manhole_id(run, i + 1),
  })
}

fn load(boss: web.Client, pipes: [Pipe]) {
  load_manholes(boss, Set.of(pipes.flat_map<Text>(pipe => [pipe.upstream, pipe.downstream])).keys())
  load_pipes(boss, pipes)
}

pub fn claim_run(crew: web.Client, run: Int) { _ = claim_from(crew, pipe_id(run, 0), run_size) }

// Only the last survey is from downstream, since no camera is sent once both ends are blocked.
fn film(camera: web.Client, run: Int, surveys: Int, remark: Str) {
  for number in 1..=surveys {
    claim_run(camera, run)
    for pipe in pipes_of(run) {
      from = if number < surveys { pipe.upstream } else { pipe.downstream }
      survey = json.object().put("from", from).put("reached_ft", 100).put("obstruction", remark)
      report_survey(camera, pipe.id, survey)
    }
  }
}

// Each target gets this many surveys, and each survey has the remark as its obstruction.
pub fn build(runs: Int, surveys: Int, remark: Str) -> Team {
  Team { boss, jetter, camera } = hire_team()
  post(boss, "seasons", `{"name":"Spring"}`)
  load(boss, [Pipe { id: top, upstream: "SOURCE".pad_end(36, '-'), downstream: manhole_id(0, 0) }])
  tasks.each_index(runs, max_tasks: 32, run => {
    pipes = pipes_of(run)
    load(boss, pipes)
    add_targets(boss, pipes.map(pipe => pipe.id))
    claim_run(jetter, run)
    for pipe in pipes { _ = report_cleaning(jetter, pipe.id) }
  })

  tasks.each_index(runs, max_tasks: 32, run => film(camera, run, surveys, remark))
  Team { boss, jetter, camera }
}

// Whether these are all the pipes of that many runs, once each.
pub fn are_all_targets(ids: [Text], runs: Int) -> Bool {
  expected = List.filled_by(runs, run => pipes_of(run).map(pipe => pipe.id)).flat_map(run => run)
  ids.sorted() == expected.sorted()
}
