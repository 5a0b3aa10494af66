// The requests that the scripts send to the built server, and the replies that they read. Each
// fails if it's refused.
import json { Json }
import web

pub fn post(client: web.Client, path: Str, body: Str = `{}`) {
  _ = client.post_json<json.Tree>("/{path}", body)
}

pub const deletion = web.Request { method: "DELETE" }

data Manhole is Json { id: Text }
pub data Pipe is Json { id: Text, upstream: Text, downstream: Text, length_ft: Int = 300 }

pub fn load_manholes(boss: web.Client, ids: [Text]) {
  post(boss, "manholes", json.object().put("manholes", ids.map(id => Manhole { id })).finish())
}

pub fn load_pipes(boss: web.Client, pipes: [Pipe]) {
  post(boss, "pipes", json.object().put("pipes", pipes).finish())
}

pub fn add_targets(boss: web.Client, ids: [Text]) {
  post(boss, "targets", json.object().put("pipes", ids).finish())
}

data Job is Json { pipe: Text }
data Jobs is Json { jobs: List<Job> }

// Returns the pipes that the crew got.
pub fn claim_from(crew: web.Client, start: Str, max_pipes: Int = 1) -> List<Text> {
  body = json.object().put("start", start).put("max_pipes", max_pipes).finish()
  crew.post_json<Jobs>("/claims", body).jobs.map(job => job.pipe)
}

// Returns the first pipes on offer to a "cleaning" or a "camera" crew.
pub fn offers(client: web.Client, trade: Str) -> List<Text> {
  client.get_json<Jobs>("/jobs/{trade}").jobs.map(job => job.pipe)
}

pub fn report_survey(camera: web.Client, pipe: Str, take survey: json.Writer) {
  _ = camera.post_json<json.Tree>("/targets/{pipe}/surveys", survey.finish())
}

data Washed is Json { spoiled: List<Text> }

// These return the pipes that were spoiled.
pub fn report_cleaning(crew: web.Client, pipe: Str, body: Str = `{}`) -> List<Text> {
  crew.post_json<Washed>("/targets/{pipe}/cleaning", body).spoiled
}

pub fn report_wash(client: web.Client, pipe: Str) -> List<Text> {
  client.post_json<Washed>("/pipes/{pipe}/washes", `{}`).spoiled
}

pub data Page is Json { items: List<json.Tree>, next: Text? }

pub type Feet = Decimal(1)
pub data Summary is Json { repeats: Int, length_ft: Feet, seen_ft: Feet }

pub fn summary(client: web.Client) -> Summary { client.get_json<Summary>("/reports/summary") }
