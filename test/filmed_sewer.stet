// Builds a sewer on the built server, in which one pipe drains into many runs of targets. Each of
// those is cleaned, and then blocked from both ends.
import json { Json }
import tasks
import web
import ./built_server { log_in, new_crew }

pub const run_size = 100

// Every id has 36 characters.
pub const top: Text = "TOP".pad_end(36, '-')

pub fn pipe_id(run: Int, i: Int) -> Text { "P{run}.{i}.".pad_end(36, '-') }

// The runs all start at the manhole that `top` runs into.
fn manhole_id(run: Int, i: Int) -> Text {
  (if i == 0 { "HEAD" } else { "M{run}.{i}." }).pad_end(36, '-')
}

data Manhole is Json { id: Text }
pub data Pipe is Json { id: Text, upstream: Text, downstream: Text, length_ft: Int = 300 }

pub fn pipes_of(run: Int) -> List<Pipe> {
  List.filled_by(run_size, i => Pipe {
    id: pipe_id(run, i),
    upstream: manhole_id(run, i),
    downstream: manhole_id(run, i + 1),
  })
}

pub fn post(client: web.Client, path: Str, body: Str = `{}`) {
  _ = client.post_json<json.Tree>("/{path}", body)
}

pub fn post_to_target(client: web.Client, pipe: Str, what: Str, body: Str = `{}`) {
  _ = client.post_json<json.Tree>("/targets/{pipe}/{what}", body)
}

fn load(boss: web.Client, pipes: [Pipe]) {
  ends = Set.of(pipes.flat_map<Text>(pipe => [pipe.upstream, pipe.downstream])).keys()
  post(boss, "manholes", json.object().put("manholes", ends.map(id => Manhole { id })).finish())
  post(boss, "pipes", json.object().put("pipes", pipes).finish())
}

pub fn add_targets(boss: web.Client, ids: [Text]) {
  post(boss, "targets", json.object().put("pipes", ids).finish())
}

pub fn claim_from(crew: web.Client, start: Str, max_pipes: Int = run_size) {
  post(crew, "claims", json.object().put("start", start).put("max_pipes", max_pipes).finish())
}

// Only the last survey is from downstream, since no camera is sent once both ends are blocked.
fn film(camera: web.Client, run: Int, surveys: Int, remark: Str) {
  for number in 1..=surveys {
    claim_from(camera, pipe_id(run, 0))
    for pipe in pipes_of(run) {
      from = if number < surveys { pipe.upstream } else { pipe.downstream }
      survey = json.object().put("from", from).put("reached_ft", 100).put("obstruction", remark)
      post_to_target(camera, pipe.id, "surveys", survey.finish())
    }
  }
}

pub data Team { boss: web.Client, jetter: web.Client, camera: web.Client }

// Each target gets this many surveys, and each survey has the remark as its obstruction.
pub fn build(runs: Int, surveys: Int, remark: Str) -> Team {
  boss = log_in("boss")
  (jetter, camera) = (new_crew(boss, "cleaning"), new_crew(boss, "camera"))
  post(boss, "seasons", `{"name":"Spring"}`)
  load(boss, [Pipe { id: top, upstream: "SOURCE".pad_end(36, '-'), downstream: manhole_id(0, 0) }])
  tasks.each_index(runs, max_tasks: 32, run => {
    pipes = pipes_of(run)
    load(boss, pipes)
    add_targets(boss, pipes.map(pipe => pipe.id))
    claim_from(jetter, pipes[0].id)
    for pipe in pipes { post_to_target(jetter, pipe.id, "cleaning") }
  })

  tasks.each_index(runs, max_tasks: 32, run => film(camera, run, surveys, remark))
  Team { boss, jetter, camera }
}

pub data Washed is Json { spoiled: List<Text> }
data Summary is Json { repeats: Int }
data Job is Json { pipe: Text }
data Offers is Json { jobs: List<Job> }

pub fn repeat_count(client: web.Client) -> Int {
  client.get_json<Summary>("/reports/summary").repeats
}

pub fn camera_offers(client: web.Client) -> List<Text> {
  client.get_json<Offers>("/jobs/camera").jobs.map(job => job.pipe)
}

// Whether it names every pipe of these runs, once.
pub fn Washed.lists_all(self, runs: Int) -> Bool {
  expected = List.filled_by(runs, run => pipes_of(run).map(pipe => pipe.id)).flat_map(ids => ids)
  @spoiled.sorted() == expected.sorted()
}
