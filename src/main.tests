// Tests of the whole server: who may call what, races, crashes and generated requests.
import tasks
import server/access_test { Customer }
import server/request_search
import server/scenarios { Reply, TestClient }
import ./scenes {
  account_id, all_cleaned, claimed, clean, delete_cleaning, delete_survey, film, log_in, new_crew,
  new_supervisor, pipes_in, plan, post_claim, post_cleaning, post_survey, post_targets, put_waiver,
  supervisor, survey_from, Team, with_server,
}

with scenarios

test "a session ends at logout" {
  with_server(() => {
    boss = supervisor()
    expect boss.post("/logout", "").status() == 204
    expect boss.post("/manholes", `{"manholes":[]}`).status() == 401
  })
}

const survey = survey_from("B", 100).seeing("CL", at_ft: 5, grade: 1)

test "when a wash races a survey below it, the survey is either kept whole or refused" {
  with_server(() => {
    Team { boss, jetter, camera } = all_cleaned("AB BC")
    _ = claimed(camera, "BC")
    statuses = simulate(only: [], () => tasks.map_index(2, i => {
      if i == 0 {
        post_survey(camera, "BC", survey).status()
      } else {
        jetter.post("/pipes/AB/washes", "").status()
      }
    }))

    record = boss.get("/targets/BC")
    outcome = (statuses[0], record.json_at("unseen_ft"), record.int_at("defects.size"))
    expect outcome == (201, "200.0", 1) or outcome == (409, "300.0", 0)
    expect statuses[1] == 200 and record.text_at("stage") == "to_clean"
  })
}

test "when a strike races a survey, the survey is either kept whole or refused" {
  with_server(() => {
    Team { boss, camera, .. } = all_cleaned("BC")
    _ = claimed(camera, "BC")
    statuses = simulate(only: [], () => tasks.map_index(2, i => {
      if i == 0 {
        post_survey(camera, "BC", survey).status()
      } else {
        delete_cleaning(boss, "BC").status()
      }
    }))

    record = boss.get("/targets/BC")
    outcome = (statuses[0], record.json_at("unseen_ft"), record.int_at("defects.size"))
    expect outcome == (201, "200.0", 1) or outcome == (409, "300.0", 0)
    expect statuses[1] == 204 and record.text_at("stage") == "to_clean"
  })
}

// Reports a cleaning or a survey, under a key that makes it safe to send again.
fn report(team: Team, i: Int) -> Reply {
  if i == 0 {
    post_cleaning(team.jetter.with_header("idempotency-key", "wash"), "DE")
  } else {
    post_survey(team.camera.with_header("idempotency-key", "survey"), "BC", survey)
  }
}

test "whatever fails, an acknowledged report is kept whole, and a retry doesn't count twice" {
  with_server(() => {
    team = all_cleaned("BC EF")
    _ = scenes.post_pipes(team.boss, "DE")
    _ = post_targets(team.boss, "DE")
    _ = (claimed(team.jetter, "DE"), claimed(team.camera, "BC"))
    replies = simulate(() => tasks.map_index(2, i => report(team, i)))

    // A cleaning is never saved without the spoiling that it caused.
    is_cleaned = team.boss.get("/targets/DE").text_at("stage") == "to_film"
    expect pipes_in(team.boss.get("/reports/repeats")) == if is_cleaned { "EF" } else { "" }
    if replies[0].end is :status(200) { expect is_cleaned }
    if replies[1].end is :status(201) {
      expect team.boss.get("/targets/BC").int_at("defects.size") == 1
    }

    expect tasks.map_index(2, i => report(team, i).status()) == [200, 201]
    record = team.boss.get("/targets/BC")
    expect record.int_at("surveys.size") == 1 and record.int_at("defects.size") == 1
  })
}

fn with_season(scene: fn()) {
  with_server(() => {
    _ = plan("AB", targets: "AB", season: `{"name":"Spring","cleaning_valid_days":2}`)
    scene()
  })
}

// Adds two crews, and takes a sewer of their own through every kind of work. The next two tests
// find the routes by themselves, and start from these requests.
fn set_up_crews(name: Str) -> Customer {
  boss = supervisor()
  (jetter, camera) =
    (new_crew(boss, "{name}jet", "cleaning"), new_crew(boss, "{name}cam", "camera"))
  _ = boss.post(
    "/manholes",
    `{"manholes":[{"id":"$1"},{"id":"$2"},{"id":"$3"},{"id":"$4"}]}`.replace("$", name),
  )
  pipes = `{"pipes":[{"id":"$top","upstream":"$1","downstream":"$2","length_ft":4},{"id":"$low","upstream":"$2","downstream":"$3","length_ft":4}]}`
  _ = boss.post("/pipes", pipes.replace("$", name))
  (top, low) = ("{name}top", "{name}low")
  _ = boss.delete("/pipes/{low}")
  _ = boss.post("/pipes", pipes.replace("$", name))
  _ = post_targets(boss, "{top} {low}")
  _ = boss.delete("/targets/{low}")
  _ = post_targets(boss, low)
  _ = put_waiver(boss, low)
  _ = boss.delete("/targets/{low}/waiver")
  _ = jetter.delete("/claims/{post_claim(jetter, top, 2).text_at("id")}")
  clean(jetter, top)
  _ = delete_cleaning(boss, top)
  clean(jetter, "{top} {low}")

  _ = delete_survey(boss, top, film(camera, top, survey_from("{name}1", 20).got_through()))
  blocked = survey_from("{name}2", 2)
    .got_through(false)
    .blocked_by("roots")
    .seeing("CL", at_ft: 1, grade: 1, note: "wet")
  _ = film(camera, low, survey_from("{name}3", 2).meeting(film(camera, low, blocked), at_ft: 2))
  _ = boss.delete("/targets/{low}/obstructions")
  _ = jetter.post("/pipes/{top}/washes", "")
  _ = (claimed(jetter, low), claimed(camera, top))

  _ = new_supervisor("{name}spare")  // for generated requests to remove

  Customer {
    people: [jetter, camera],
    staff: [boss],
    refused: [
      (jetter, supervisor_routes),
      (camera, supervisor_routes),
      (jetter, "DELETE /targets/:id/cleaning"),
      (camera, "DELETE /targets/:id/cleaning"),
      (jetter, "GET /supervisors"),
      (camera, "GET /supervisors"),
    ],
  }
}

// Also adds a crew that has changed its password, and people who have left. The search does without
// them, as they slow it down.
fn set_up_for_access(name: Str) -> Customer {
  var customer = set_up_crews(name)
  change = `{"password":"$new password","new_password":"$new password"}`.replace("$", name)
  expect new_crew(supervisor(), "{name}new", "camera").post("/password", change).status() == 200
  customer.people.push(log_in("{name}new"))

  // Three who have left, and still have their tokens.
  boss = supervisor()
  (logged_out, removed) = (log_in("{name}jet"), new_crew(boss, "{name}old", "cleaning"))
  expect logged_out.post("/logout", "").status() == 204
  expect boss.delete("/crews/{account_id(boss, "/crews", "{name}old")}").status() == 204
  retired = new_supervisor("{name}boss")
  retired_id = account_id(boss, "/supervisors", "{name}boss")
  expect boss.delete("/supervisors/{retired_id}").status() == 204
  for gone in [logged_out, removed, retired] { customer.refused.push((gone, signed_in_routes)) }
  customer
}

const signed_in_routes = "/* except /login /healthz"
const supervisor_routes = "POST PUT DELETE /* except /login /logout /password /claims/* /pipes/:id/washes /targets/:id/cleaning /targets/:id/surveys"

test "only those who are signed in get anything, and crews can't do a supervisor's work" {
  set_time_limit(5m)
  access_test.run(with_season, set_up_for_access, [:shared("/*")])
}

test "no sequence of requests breaks a rule" (seed: request_search.Seed) {
  set_time_limit(5m)
  request_search.run(with_season, seed, set_up_crews)
}
