// Helpers for the tests that run the real server on a simulated network, disk and clock.
import json { Json }
import server/scenarios { Reply, StoredRow, TestClient, anonymous, as_user }
import ./main

pub fn with_server(scene: fn()) {
  settings = ["SUPERVISOR_NAME=boss", "SUPERVISOR_PASSWORD=boss password"]
  scenarios.run(main.main, settings: settings, scene)
}

pub fn log_in(name: Str) -> TestClient {
  as_user(name)
    .with_login(anonymous().post("/login", "name={name}&password={name}+password", :form))
}

pub fn supervisor() -> TestClient { log_in("boss") }

// Runs the rest of the test twice: as it is, and after the server is killed and started again.
pub fn with_and_without_restart() {
  if each(false, true) {
    scenarios.kill()
    scenarios.start([])
  }
}

pub fn restart_with_supervisor(name: Str) {
  scenarios.start(["SUPERVISOR_NAME={name}", "SUPERVISOR_PASSWORD={name} password"])
}

pub fn new_supervisor(name: Str) -> TestClient {
  restart_with_supervisor(name)
  log_in(name)
}

pub fn add_crew(boss: TestClient, name: Str, trade: Str) -> Reply {
  body = json.object().put("name", name).put("password", "{name} password").put("trade", trade)
  boss.post("/crews", body.finish())
}

pub fn new_crew(boss: TestClient, name: Str, trade: Str) -> TestClient {
  expect add_crew(boss, name, trade).status() == 201
  log_in(name)
}

// Whether this is a refusal with that code.
pub fn is_refused(reply: Reply, code: Str) -> Bool {
  400 <= reply.status() < 500 and reply.text_at("error") == code
}

// Whether this is a 400 that names that field.
pub fn is_bad_field(reply: Reply, field: Str) -> Bool {
  reply.status() == 400 and reply.text_at("field") == field
}

// Returns every stored row but the library's own, such as sessions.
pub fn saved_work() -> List<StoredRow> {
  scenarios.stored_rows().filter(row => not row.table.starts_with("kit_"))
}

// Returns one field of each item in a list.
pub fn column(reply: Reply, list: Str, field: Str) -> List<Text> {
  List.filled_by(reply.int_at("{list}.size"), i => reply.text_at("{list}.{i}.{field}"))
}

// Returns the id of the account with this name, from "/crews" or "/supervisors".
pub fn account_id(boss: TestClient, path: Str, name: Str) -> Text {
  listed = boss.get(path)
  row = column(listed, "items", "name").find(name) else panic("every account is listed")
  listed.text_at("items.{row}.id")
}

pub data PipeRow is Json { id: Text, upstream: Text, downstream: Text, length_ft: Int }

pub fn post_pipe_rows(boss: TestClient, rows: [PipeRow]) -> Reply {
  boss.post("/pipes", json.object().put("pipes", rows).finish())
}

// A pipe in these tests is named for its manholes, so "AB" flows from A to B.
pub fn post_pipes(boss: TestClient, names: Str, length_ft: Int = 300) -> Reply {
  rows = names.words().map(id => PipeRow { id, upstream: id[..1], downstream: id[1..2], length_ft })
  post_pipe_rows(boss, rows)
}

// Loads the pipe the other way around, so that "AB" flows from B to A.
pub fn post_turned_pipe(boss: TestClient, id: Str, length_ft: Int = 300) -> Reply {
  post_pipe_rows(boss, [PipeRow { id, upstream: id[1..2], downstream: id[..1], length_ft }])
}

// Loads the manholes A to H, and these pipes.
pub fn load_map(boss: TestClient, pipes: Str) {
  rows = "A B C D E F G H".words().map(id => json.object().put("id", id).finish())
  expect boss.post("/manholes", `{"manholes":[` + rows.join(",") + "]}").status() == 200
  expect post_pipes(boss, pipes).status() == 200
}

pub fn post_targets(boss: TestClient, pipes: Str) -> Reply {
  boss.post("/targets", json.object().put("pipes", pipes.words().map<Text>(id => id)).finish())
}

// In the first, only a wash ends a cleaning. In the second, a cleaning also lasts for just a week.
pub const open_season = `{"name":"Spring"}`
pub const week_season = `{"name":"Spring","cleaning_valid_days":7}`

// Loads a map, starts a season with these targets, and returns the supervisor.
pub fn plan(map: Str, targets: Str, season: Str = open_season) -> TestClient {
  boss = supervisor()
  load_map(boss, map)
  expect boss.post("/seasons", season).status() == 201
  expect post_targets(boss, targets).status() == 200
  boss
}

pub fn put_waiver(boss: TestClient, pipe: Str, reason: Str = "buried manhole") -> Reply {
  boss.put("/targets/{pipe}/waiver", json.object().put("reason", reason).finish())
}

// Returns the pipes in a list, as in "AB BC".
pub fn pipes_in(reply: Reply, list: Str = "items") -> Text { column(reply, list, "pipe").join(" ") }

// Returns the pipes on offer to a "cleaning" or a "camera" crew.
pub fn offered(client: TestClient, trade: Str) -> Text {
  pipes_in(client.get("/jobs/{trade}"), "jobs")
}

pub fn post_claim(crew: TestClient, start: Str, max_pipes: Int = 1) -> Reply {
  crew.post("/claims", json.object().put("start", start).put("max_pipes", max_pipes).finish())
}

// Claims a stretch, and returns its pipes.
pub fn claimed(crew: TestClient, start: Str, max_pipes: Int = 1) -> Text {
  pipes_in(post_claim(crew, start, max_pipes), "jobs")
}

pub fn post_cleaning(crew: TestClient, pipe: Str) -> Reply {
  crew.post("/targets/{pipe}/cleaning", "")
}

pub fn post_cleaning_at(crew: TestClient, pipe: Str, cleaned_at: Str) -> Reply {
  crew.post("/targets/{pipe}/cleaning", json.object().put("cleaned_at", cleaned_at).finish())
}

pub fn delete_cleaning(client: TestClient, pipe: Str) -> Reply {
  client.delete("/targets/{pipe}/cleaning")
}

// Claims and cleans each of these pipes in turn.
pub fn clean(crew: TestClient, pipes: Str) {
  for pipe in pipes.words() {
    expect claimed(crew, pipe) == pipe
    expect post_cleaning(crew, pipe).status() == 200
  }
}

pub data Team { boss: TestClient, jetter: TestClient, camera: TestClient }

// Adds the crews jet1 and cam1.
pub fn hire_team(boss: TestClient) -> Team {
  jetter = new_crew(boss, "jet1", "cleaning")
  Team { boss, jetter, camera: new_crew(boss, "cam1", "camera") }
}

// Plans a season in which every pipe is a target, and cleans them in the order given.
pub fn all_cleaned(pipes: Str, season: Str = open_season) -> Team {
  team = hire_team(plan(pipes, targets: pipes, season: season))
  clean(team.jetter, pipes)
  team
}

// AB, BC and CD have been cleaned, and are 300, 250 and 100 ft long.
pub fn cleaned_trunk(season: Str = open_season) -> Team {
  team = all_cleaned("AB BC CD", season)
  expect post_pipes(team.boss, "BC", length_ft: 250).status() == 200
  expect post_pipes(team.boss, "CD", length_ft: 100).status() == 200
  team
}

// These types are the tests' own, so that a slip in the server's can't hide in both.
pub type Tenths = Decimal(1)

pub fn whole_feet(feet: Int) -> Tenths { Tenths.units(feet * 10) }

pub data MeetingBody { survey: Text, at_ft: Tenths }
pub data DefectBody { distance_ft: Tenths, code: Text, grade: Int, note: Text? = none }

// A survey as a crew sends it, such as `survey_from("A", 120).blocked_by("roots")`.
pub data SurveyBody is Json {
  from: Text,
  reached_ft: Tenths,
  through: Bool? = none,
  met: MeetingBody? = none,
  obstruction: Text? = none,
  defects: List<DefectBody>? = none,
}

pub fn survey_from(manhole: Str, reached_ft: Tenths) -> SurveyBody {
  SurveyBody { from: manhole, reached_ft }
}

pub fn SurveyBody.got_through(self, is_through: Bool = true) -> SurveyBody {
  SurveyBody { ..self, through: is_through }
}

// `filmed` is the reply to the other survey's report.
pub fn SurveyBody.meeting(self, filmed: Reply, at_ft: Tenths) -> SurveyBody {
  SurveyBody { ..self, met: MeetingBody { survey: filmed.text_at("id"), at_ft } }
}

pub fn SurveyBody.blocked_by(self, obstruction: Str) -> SurveyBody {
  SurveyBody { ..self, obstruction }
}

pub fn SurveyBody.seeing(
  self,
  code: Str,
  at_ft: Tenths,
  grade: Int,
  note: Text? = none,
) -> SurveyBody {
  defect = DefectBody { distance_ft: at_ft, code, grade, note }
  SurveyBody { ..self, defects: (@defects else []) + [defect] }
}

pub fn post_survey(crew: TestClient, pipe: Str, survey: SurveyBody) -> Reply {
  crew.post("/targets/{pipe}/surveys", json.encode(survey))
}

// Claims a pipe, and reports this survey of it.
pub fn film(crew: TestClient, pipe: Str, survey: SurveyBody) -> Reply {
  expect claimed(crew, pipe) == pipe
  post_survey(crew, pipe, survey)
}

// `filmed` is the reply to the survey's report.
pub fn delete_survey(client: TestClient, pipe: Str, filmed: Reply) -> Reply {
  client.delete("/targets/{pipe}/surveys/{filmed.text_at("id")}")
}
