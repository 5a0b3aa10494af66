import server/scenarios { day, wait }
import ./scenes {
  all_cleaned, claimed, clean, cleaned_trunk, column, delete_cleaning, film, is_refused, new_crew,
  offered, pipes_in, plan, post_claim, post_cleaning, post_pipes, post_survey, post_targets,
  post_turned_pipe, put_waiver, supervisor, survey_from, Team, with_and_without_restart,
  with_server,
}

with scenarios

test "a stretch is reported from the top down, once, by the crew that holds it" {
  with_server(() => {
    boss = plan("AB BC CD", targets: "AB BC CD")
    (one, two) = (new_crew(boss, "jet1", "cleaning"), new_crew(boss, "jet2", "cleaning"))
    _ = claimed(one, "AB", 2)
    expect is_refused(post_cleaning(each(two, boss), "AB"), "not_held")
    expect is_refused(post_cleaning(one, "BC"), "out_of_order")
    expect post_cleaning(one, "AB").json_at("spoiled") == "[]"
    expect is_refused(post_cleaning(one, "AB"), "not_held")
    expect offered(two, "cleaning") == ""

    expect post_cleaning(one, "BC").status() == 200
    expect offered(two, "cleaning") == "CD"
    expect column(boss.get("/targets?stage=to_film"), "items", "cleaned_by") == ["jet1", "jet1"]
    expect one.get("/claims").int_at("items.size") == 0
  })
}

test "a target that's added late spoils what's below it, and nothing beside it" {
  with_server(() => {
    boss = plan("AB BC CD DE DF GD", targets: "CD DE DF GD")
    crew = new_crew(boss, "jet1", "cleaning")
    clean(crew, "CD GD DE DF")
    _ = post_targets(boss, "AB")
    _ = claimed(crew, "AB")
    expect post_cleaning(crew, "AB").json_at("spoiled") == `["CD","DE","DF"]`

    repeats = boss.get("/reports/repeats")
    expect pipes_in(repeats) == "CD DE DF" and repeats.text_at("items.2.spoiled_by") == "AB"
    expect offered(crew, "cleaning") == "CD"
    clean(crew, "CD DE")
    expect pipes_in(boss.get("/reports/repeats")) == "DF"
  })
}

test "an emergency wash spoils what's below, and isn't the pipe's own cleaning" {
  with_server(() => {
    boss = plan("AB BC CD", targets: "AB BC CD")
    crew = new_crew(boss, "jet1", "cleaning")
    _ = put_waiver(boss, "AB")
    clean(crew, "BC CD")
    expect new_crew(boss, "cam1", "camera").post("/pipes/BC/washes", "").status() == 403
    expect crew.post("/pipes/BC/washes", "").json_at("spoiled") == `["CD"]`
    expect boss.post("/pipes/AB/washes", "").json_at("spoiled") == `["BC"]`
    _ = boss.delete("/targets/AB/waiver")
    expect offered(crew, "cleaning") == "AB"
  })
}

test "a waiver doesn't shelter a cleaning from a wash" {
  with_server(() => {
    boss = plan("AB BC", targets: "BC")
    clean(new_crew(boss, "jet1", "cleaning"), "BC")
    _ = put_waiver(boss, "BC")
    _ = boss.post("/pipes/AB/washes", "")
    expect pipes_in(boss.get("/reports/repeats")) == ""
    _ = boss.delete("/targets/BC/waiver")
    expect pipes_in(boss.get("/reports/repeats")) == "BC"
  })
}

test "a job that's overtaken by a new target above it waits, but its wash is still recorded" {
  with_server(() => {
    boss = plan("AB BC CD", targets: "CD")
    crew = new_crew(boss, "jet1", "cleaning")
    clean(crew, "CD")
    _ = post_targets(boss, "BC")
    _ = claimed(crew, "BC")
    _ = post_targets(boss, "AB")
    expect crew.get("/claims").text_at("items.0.status") == "waiting"
    expect post_cleaning(crew, "BC").json_at("spoiled") == `["CD"]`
  })
}

test "a struck cleaning is to be done afresh, and those below it stand until then" {
  with_server(() => {
    Team { boss, jetter, camera } = cleaned_trunk()
    expect delete_cleaning(boss, "AB").status() == 204
    with_and_without_restart()
    record = boss.get("/targets/AB")
    expect record.text_at("stage") == "to_clean" and not record.contains("cleaned_at")
    expect offered(jetter, "cleaning") == "AB" and offered(camera, "camera") == "BC CD"
    expect pipes_in(boss.get("/reports/repeats")) == ""
    expect claimed(jetter, "AB") == "AB"
    expect post_cleaning(jetter, "AB").json_at("spoiled") == `["BC","CD"]`
  })
}

test "striking a cleaning withdraws the camera's job, which keeps the pipe until it's released" {
  with_server(() => {
    Team { boss, jetter, camera } = cleaned_trunk()
    claim_id = post_claim(camera, "BC").text_at("id")
    expect delete_cleaning(boss, "BC").status() == 204
    expect column(camera.get("/claims"), "items", "status") == ["withdrawn"]
    survey = survey_from("B", 250)
    expect is_refused(post_survey(camera, "BC", survey), "withdrawn")
    expect offered(jetter, "cleaning") == "BC"

    expect is_refused(boss.delete("/targets/BC"), "begun")
    expect camera.delete("/claims/{claim_id}").status() == 204
    expect boss.delete("/targets/BC").status() == 204
  })
}

test "what a struck cleaning spoiled stays spoiled, and a struck repeat is no longer one" {
  with_server(() => {
    Team { boss, jetter, .. } = all_cleaned("BC CD")
    _ = (post_pipes(boss, "AB"), post_targets(boss, "AB"))
    clean(jetter, "AB")
    expect delete_cleaning(boss, "AB").status() == 204
    repeats = boss.get("/reports/repeats")
    expect pipes_in(repeats) == "BC CD" and column(repeats, "items", "spoiled_by") == ["AB", "AB"]
    expect offered(jetter, "cleaning") == "AB"

    expect delete_cleaning(boss, "CD").status() == 204
    expect pipes_in(boss.get("/reports/repeats")) == "BC"
    record = boss.get("/targets/CD")
    expect record.text_at("stage") == "to_clean" and record.json_at("waits_for") == `["BC","AB"]`
  })
}

test "a pipe that was mapped backward can be turned once its cleaning is struck" {
  with_server(() => {
    Team { boss, jetter, .. } = cleaned_trunk()
    expect is_refused(post_turned_pipe(boss, "CD", length_ft: 100), "begun")
    expect delete_cleaning(boss, "CD").status() == 204
    expect post_turned_pipe(boss, "CD", length_ft: 100).status() == 200
    offers = jetter.get("/jobs/cleaning")
    expect pipes_in(offers, "jobs") == "CD" and offers.text_at("jobs.0.upstream") == "D"
  })
}

test "a filmed pipe whose cleaning is struck keeps its findings, its manholes and its reversal" {
  with_server(() => {
    Team { boss, jetter, camera } = cleaned_trunk()
    expect post_pipes(boss, "CD", length_ft: 200).status() == 200
    survey = survey_from("C", 120).blocked_by("roots").seeing("CL", at_ft: 118, grade: 2)
    filmed = film(camera, "CD", survey)
    expect filmed.status() == 201
    expect delete_cleaning(boss, "CD").status() == 204
    expect boss.get("/reports/defects").json_at("items.0.defects.0.position_ft") == "118.0"
    expect boss.get("/targets/CD").json_at("unseen") == `{"from_ft":120.0,"to_ft":200.0}`
    expect offered(camera, "camera") == "AB BC"
    expect is_refused(post_turned_pipe(boss, "CD", length_ft: 200), "begun")
    expect is_refused(boss.delete("/targets/CD"), "begun")

    clean(jetter, "CD")
    offers = camera.get("/jobs/camera")
    expect pipes_in(offers, "jobs") == "AB BC CD"
    expect offers.json_at("jobs.2.filming")
      == `{"from":"D","is_reversal":true,"reach_ft":80.0,"meet":"` + filmed.text_at("id") + `"}`
  })
}

test "a strike needs a supervisor, a target, a cleaning, and no cleaning crew on the pipe" {
  with_server(() => {
    Team { boss, jetter, camera } = cleaned_trunk()
    expect delete_cleaning(jetter, "AB").status() == 403
      and delete_cleaning(camera, "AB").status() == 403
    expect delete_cleaning(boss, "ZZ").status() == 404
    expect boss.post("/pipes/AB/washes", "").json_at("spoiled") == `["BC","CD"]`
    expect claimed(jetter, "BC") == "BC"
    held = delete_cleaning(boss, "BC")
    expect held.status() == 409 and is_refused(held, "held")
    expect delete_cleaning(boss, "CD").status() == 204
    again = delete_cleaning(boss, "CD")
    expect again.status() == 409 and is_refused(again, "not_cleaned")
  })
}

test "the rest of a stretch waits for a pipe of its own whose cleaning is struck" {
  with_server(() => {
    boss = plan("AB BC", targets: "AB BC")
    crew = new_crew(boss, "jet1", "cleaning")
    _ = claimed(crew, "AB", 2)
    _ = post_cleaning(crew, "AB")
    expect is_refused(delete_cleaning(boss, "BC"), "not_cleaned")
    expect delete_cleaning(boss, "AB").status() == 204
    expect column(crew.get("/claims"), "items", "status") == ["waiting"]
    clean(crew, "AB")
    expect column(crew.get("/claims"), "items", "status") == ["ready"]
  })
}

test "a stale cleaning can be struck, and so can a waived pipe's, which stays waived" {
  with_server(() => {
    boss = all_cleaned("AB CD", `{"name":"Spring","cleaning_valid_days":1}`).boss
    _ = put_waiver(boss, "CD")
    wait(day)
    expect pipes_in(boss.get("/reports/repeats")) == "AB"
    expect delete_cleaning(boss, "AB").status() == 204
      and delete_cleaning(boss, "CD").status() == 204
    expect column(boss.get("/targets"), "items", "stage") == ["to_clean", "waived"]
    _ = boss.delete("/targets/CD/waiver")
    expect offered(boss, "cleaning") == "AB CD" and pipes_in(boss.get("/reports/repeats")) == ""
  })
}

test "only a target of the season under way can have its cleaning struck" {
  with_server(() => {
    expect delete_cleaning(supervisor(), "AB").status() == 404
    boss = all_cleaned("AB").boss
    _ = boss.post("/seasons", `{"name":"Fall"}`)
    expect delete_cleaning(boss, "AB").status() == 404
    expect boss.get("/targets/AB?season=1").text_at("cleaned_by") == "jet1"
  })
}
