import json
import server/scenarios { day, wait }
import ./scenes {
  all_cleaned, claimed, clean, column, delete_survey, film, is_refused, new_crew, offered, pipes_in,
  post_claim, post_pipes, post_survey, survey_from, Team, week_season, with_server,
}

with scenarios

test "clean pipes are offered to cameras along the flow, and claimed in stretches" {
  with_server(() => {
    Team { camera, .. } = all_cleaned("DC CB BA")
    expect offered(camera, "camera") == "DC CB BA"
    expect claimed(camera, "CB", max_pipes: 5) == "CB BA"
    expect claimed(camera, "DC", max_pipes: 5) == "DC"
    expect offered(camera, "camera") == ""
    expect camera.get("/jobs/painting").status() == 404
  })
}

test "an obstruction makes a job from the opposite manhole, which any camera crew can finish" {
  with_server(() => {
    Team { boss, camera, .. } = all_cleaned("AB")
    expect camera.get("/jobs/camera").json_at("jobs.0.filming")
      == `{"from":"A","is_reversal":false,"reach_ft":300.0}`

    first = film(camera, "AB", survey_from("A", 120.5).blocked_by("roots"))
    expect first.text_at("stage") == "to_film" and first.json_at("unseen_ft") == "179.5"
    expect camera.get("/jobs/camera").json_at("jobs.0.filming")
      == `{"from":"B","is_reversal":true,"reach_ft":179.5,"meet":"` + first.text_at("id") + `"}`

    second = film(new_crew(boss, "cam2", "camera"), "AB", survey_from("B", 185))
    expect second.text_at("stage") == "done" and second.json_at("unseen_ft") == "0.0"
    expect offered(camera, "camera") == ""
  })
}

test "a pipe that's blocked from both ends isn't offered again" {
  with_server(() => {
    Team { camera, .. } = all_cleaned("AB")
    _ = film(camera, "AB", survey_from("A", 120).blocked_by("roots"))
    second = film(camera, "AB", survey_from("B", 100).blocked_by("collapse"))
    expect second.text_at("stage") == "blocked" and second.json_at("unseen_ft") == "80.0"
    expect offered(camera, "camera") == "" and offered(camera, "cleaning") == ""
  })
}

test "a wash above withdraws a camera's job, and the reversal waits for a new cleaning" {
  with_server(() => {
    Team { boss, jetter, camera } = all_cleaned("AB BC")
    _ = film(camera, "BC", survey_from("B", 120).blocked_by("roots"))
    _ = claimed(camera, "BC")
    _ = boss.post("/pipes/AB/washes", "")

    expect column(camera.get("/claims"), "items", "status") == ["withdrawn"]
    expect is_refused(post_survey(camera, "BC", survey_from("C", 9)), "withdrawn")
    expect offered(camera, "camera") == "AB" and is_refused(post_claim(camera, "BC"), "not_offered")

    clean(jetter, "BC")
    expect camera.get("/jobs/camera").text_at("jobs.1.filming.from") == "C"
  })
}

test "a survey has to fit its pipe, and come from the crew that holds it" {
  with_server(() => {
    Team { boss, jetter, camera } = all_cleaned("AB")
    _ = claimed(camera, "AB")
    expect is_refused(post_survey(jetter, "AB", survey_from("A", 1)), "not_held")
    expect post_survey(camera, "AB", survey_from("C", 1)).text_at("field") == "from"
    for reached in ["-1", "1.25", "300.1", "1e30"] {
      body = json.object().put("from", "A").raw("reached_ft", reached).finish()
      expect camera.post("/targets/AB/surveys", body).status() == 400
    }

    // The map was wrong, so the supervisor corrects it while the crew waits.
    expect post_pipes(boss, "AB", length_ft: 303).status() == 200
    expect post_survey(camera, "AB", survey_from("A", 303)).text_at("stage") == "done"
    expect is_refused(post_pipes(boss, "AB", length_ft: 302), "too_short")
  })
}

test "no crew is sent to a pipe that has had its 50 surveys, until one is struck" {
  with_server(() => {
    Team { boss, jetter, camera } = all_cleaned("AB", week_season)
    surveys = List.filled_by(50, _ => film(camera, "AB", survey_from("A", 1)))
    expect surveys.all(reply => reply.status() == 201)
    expect offered(camera, "camera") == "" and is_refused(post_claim(camera, "AB"), "not_offered")
    expect pipes_in(boss.get("/targets?stage=blocked")) == "AB"

    // Nor is it washed again for a camera that can't come.
    wait(day * 7)
    expect offered(jetter, "cleaning") == "" and pipes_in(boss.get("/reports/repeats")) == ""

    expect delete_survey(boss, "AB", surveys[0]).status() == 204
    clean(jetter, "AB")
    expect film(camera, "AB", survey_from("A", 300)).text_at("stage") == "done"
  })
}

test "once its obstructions are cleared, a blocked pipe is offered again for just what's unseen" {
  with_server(() => {
    Team { boss, camera, .. } = all_cleaned("AB")
    _ = film(camera, "AB", survey_from("A", 120).blocked_by("roots"))
    second = film(camera, "AB", survey_from("B", 100).blocked_by("roots"))
    expect camera.delete("/targets/AB/obstructions").status() == 403
    expect boss.delete("/targets/AB/obstructions").status() == 204
    expect camera.get("/jobs/camera").json_at("jobs.0.filming")
      == `{"from":"A","is_reversal":false,"reach_ft":200.0,"meet":"` + second.text_at("id") + `"}`
    expect film(camera, "AB", survey_from("A", 200)).text_at("stage") == "done"
  })
}

test "a new obstruction stands, though an earlier one from that end was cleared" {
  with_server(() => {
    Team { boss, camera, .. } = all_cleaned("AB")
    first = film(camera, "AB", survey_from("A", 100).blocked_by("roots"))
    _ = film(camera, "AB", survey_from("B", 50))
    expect boss.delete("/targets/AB/obstructions").status() == 204
    job = camera.get("/jobs/camera")
    expect job.text_at("jobs.0.filming.from") == "A"
    expect job.json_at("jobs.0.filming.reach_ft") == "250.0"

    _ = film(camera, "AB", survey_from("A", 90).blocked_by("grease"))
    record = boss.get("/targets/AB")
    expect record.json_at("surveys.0.obstruction")
      == `{"position_ft":100.0,"what":"roots","is_cleared":true}`
    expect record.json_at("surveys.2.obstruction")
      == `{"position_ft":90.0,"what":"grease","is_cleared":false}`
    expect record.json_at("unseen") == `{"from_ft":100.0,"to_ft":250.0}`
    expect camera.get("/jobs/camera").json_at("jobs.0.filming")
      == `{"from":"B","is_reversal":true,"reach_ft":200.0,"meet":"` + first.text_at("id") + `"}`
  })
}

test "a survey that's struck leaves its footage unseen, and takes its defects with it" {
  with_server(() => {
    Team { boss, camera, .. } = all_cleaned("AB BC")
    wrong = survey_from("A", 300).seeing("CL", at_ft: 5, grade: 1)
    _ = film(camera, "AB", survey_from("B", 100))
    filmed = film(camera, "AB", wrong)
    expect delete_survey(camera, "AB", filmed).status() == 403
    expect delete_survey(boss, "BC", filmed).status() == 404
    expect delete_survey(boss, "AB", filmed).status() == 204

    record = boss.get("/targets/AB")
    expect record.json_at("unseen_ft") == "200.0" and record.int_at("defects.size") == 0
    expect offered(camera, "camera") == "AB BC"
  })
}

test "a stale cleaning is repeated only where there's more to film" {
  with_server(() => {
    Team { boss, jetter, camera } = all_cleaned("AB BC CD", week_season)
    _ = film(camera, "AB", survey_from("A", 300))
    _ = film(camera, "CD", survey_from("C", 300))
    expect camera.get("/jobs/camera").is_time_near("jobs.0.filming.valid_until", day * 7)
    wait(day * 7 - 1m)
    expect claimed(camera, "BC") == "BC"
    wait(1m)

    expect is_refused(post_survey(camera, "BC", survey_from("B", 9)), "withdrawn")
    repeats = boss.get("/reports/repeats")
    expect pipes_in(repeats) == "BC" and repeats.text_at("items.0.reason") == "stale"

    clean(jetter, "BC")
    expect offered(camera, "camera") == "BC" and pipes_in(boss.get("/reports/repeats")) == "CD"
  })
}

test "nothing goes stale in a season with no limit, or in one that has ended" {
  with_server(() => {
    Team { boss, jetter, camera } = all_cleaned("AB", week_season)
    _ = boss.post("/seasons", `{"name":"Fall"}`)
    _ = scenes.post_targets(boss, "AB")
    clean(jetter, "AB")
    wait(day * 20)
    expect offered(camera, "camera") == "AB"
    expect boss.get("/targets/AB?season=1").text_at("stage") == "to_film"
  })
}

test "a stale cleaning holds up those below, and so does its repeat once a crew has it" {
  with_server(() => {
    Team { boss, jetter, camera } = all_cleaned("AB BC", week_season)
    _ = film(camera, "AB", survey_from("A", 290))
    wait(day * 7)
    expect offered(jetter, "cleaning") == "AB" and is_refused(post_claim(jetter, "BC"), "waiting")
    expect claimed(jetter, "AB") == "AB"

    // Now nothing in AB is left to film, but the crew may be washing it already.
    expect post_pipes(boss, "AB", length_ft: 290).status() == 200
    expect offered(jetter, "cleaning") == ""
    expect boss.delete("/claims/{jetter.get("/claims").text_at("items.0.claim_id")}").status()
      == 204
    expect offered(jetter, "cleaning") == "BC"
  })
}
