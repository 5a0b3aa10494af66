// Surveys that measure their pipe, from the report to the dispute and its settling.
import server/scenarios { Reply, TestClient, day, wait }
import ./scenes {
  claimed, clean, cleaned_trunk, column, delete_survey, film, is_refused, offered, pipes_in,
  post_claim, post_pipes, post_survey, put_waiver, survey_from, Team, Tenths, week_season,
  with_and_without_restart, with_server,
}

with scenarios

// Returns the stage and the unseen feet, from a target or from the reply to a survey.
fn progress(reply: Reply) -> Text { "{reply.text_at("stage")} {reply.json_at("unseen_ft")}" }

// Returns one number from each item in a list, as in "118.0 117.7".
fn numbers(reply: Reply, list: Str, field: Str) -> Text {
  List.filled_by(reply.int_at("{list}.size"), i => reply.json_at("{list}.{i}.{field}")).join(" ")
}

// Returns each row of the lengths report, as in "AB 300.0 340.0 true".
fn lengths(client: TestClient, query: Str = "") -> List<Text> {
  report = client.get("/reports/lengths{query}")
  List.filled_by(report.int_at("items.size"), i => {
    values =
      ["length_ft", "measured_ft", "is_disputed"].map(field => report.json_at("items.{i}.{field}"))
    "{report.text_at("items.{i}.pipe")} {values.join(" ")}"
  })
}

const roots_at_120 = survey_from("A", 120).blocked_by("roots")

test "a camera that gets through completes its pipe, though its counter is a little off" {
  with_server(() => {
    Team { boss, camera, .. } = cleaned_trunk()
    long =
      film(camera, "AB", survey_from("A", 303.4).got_through().seeing("CL", at_ft: 302, grade: 1))
    short =
      film(camera, "BC", survey_from("C", 246).got_through().seeing("RF", at_ft: 40, grade: 1))
    expect long.status() == 201 and progress(long) == "done 0.0" and progress(short) == "done 0.0"

    with_and_without_restart()
    record = boss.get("/targets/AB")
    expect progress(record) == "done 0.0" and record.json_at("measured_ft") == "303.4"
    expect record.json_at("surveys.0.through") == "true"
    report = boss.get("/reports/defects")
    expect numbers(report, "items", "measured_ft") == "303.4 246.0"
    expect numbers(report, "items", "defects.0.position_ft") == "302.0 206.0"
    expect numbers(report, "items", "defects.0.sightings.0.distance_ft") == "302.0 40.0"
    expect lengths(boss) == ["AB 300.0 303.4 false", "BC 250.0 246.0 false"]
    expect numbers(boss.get("/pipes"), "items", "length_ft") == "300.0 250.0 100.0"
    expect boss.get("/reports/summary").body
      .ends_with(`"length_ft":650.0,"seen_ft":550.0,"unseen_ft":100.0}`)
  })
}

test "a measured length is disputed once it's off by more than 5 ft and 3%" {
  with_server(() => {
    Team { boss, camera, .. } = cleaned_trunk()
    readings: List<(Str, Tenths, Str)> = [
      ("AB", 290.9, "disputed"),
      ("AB", 291, "done"),
      ("AB", 309, "done"),
      ("AB", 309.1, "disputed"),
      ("BC", 257.5, "done"),
      ("BC", 257.6, "disputed"),
      ("CD", 94.9, "disputed"),
      ("CD", 95, "done"),
      ("CD", 105, "done"),
      ("CD", 105.1, "disputed"),
    ]

    for (pipe, feet, stage) in readings {
      reply = film(camera, pipe, survey_from(pipe[..1], feet).got_through())
      expect reply.text_at("stage") == stage and delete_survey(boss, pipe, reply).status() == 204
    }
  })
}

test "a survey that doesn't measure goes by the map" {
  with_server(() => {
    Team { boss, camera, .. } = cleaned_trunk()
    expect film(camera, "AB", survey_from("A", 300.1)).status() == 400
    expect post_survey(camera, "AB", survey_from("A", 300.1).got_through(false)).status() == 400
    short = each(
      `{"from":"A","reached_ft":297}`,
      `{"from":"A","reached_ft":297,"through":false}`,
      `{"from":"A","reached_ft":297,"through":false,"met":null,"defects":[]}`,
    )
    expect progress(camera.post("/targets/AB/surveys", short)) == "to_film 3.0"
    record = boss.get("/targets/AB")
    expect not record.contains("through") and not record.contains("measured_ft")
  })
}

test "a dispute goes by the map's present length, and keeps cameras away" {
  with_server(() => {
    Team { boss, camera, .. } = cleaned_trunk()
    _ = film(camera, "AB", roots_at_120)
    reply =
      film(camera, "AB", survey_from("B", 340).got_through().seeing("RF", at_ft: 10, grade: 1))
    expect reply.status() == 201 and progress(reply) == "disputed 180.0"
    expect numbers(boss.get("/targets/AB"), "defects", "position_ft") == "330.0"
    expect offered(camera, "camera") == "BC CD"
      and is_refused(post_claim(camera, "AB"), "not_offered")
    expect boss.get("/reports/summary").int_at("stages.disputed") == 1
    expect pipes_in(boss.get("/targets?stage=disputed")) == "AB"

    expect is_refused(post_pipes(boss, "AB", length_ft: 119), "too_short")
    for (length_ft, expected) in [
      (330, "disputed 210.0"),
      (331, "done 0.0"),
      (120, "disputed 0.0"),
      (300, "disputed 180.0"),
    ] {
      expect post_pipes(boss, "AB", length_ft).status() == 200
      expect progress(boss.get("/targets/AB")) == expected and offered(camera, "camera") == "BC CD"
    }

    expect put_waiver(boss, "AB").status() == 204
    expect progress(boss.get("/targets/AB")) == "waived 180.0"
    expect lengths(boss) == ["AB 300.0 340.0 true"]
  })
}

test "a disputed survey moves nothing, and its pipe is cleaned again if it's spoiled" {
  with_server(() => {
    Team { boss, jetter, camera } = cleaned_trunk()
    _ = film(camera, "BC", survey_from("C", 50).seeing("CL", at_ft: 20, grade: 1))
    expect numbers(boss.get("/targets/BC"), "defects", "position_ft") == "230.0"
    second = film(camera, "BC", survey_from("B", 200).got_through())
    record = boss.get("/targets/BC")
    expect progress(record) == "disputed 200.0" and record.json_at("unseen.from_ft") == "0.0"
    expect numbers(record, "defects", "position_ft") == "230.0"

    expect boss.post("/pipes/AB/washes", "").json_at("spoiled") == `["BC","CD"]`
    expect boss.get("/targets/BC").text_at("stage") == "to_clean"
    expect lengths(boss) == ["BC 250.0 200.0 true"]
    expect pipes_in(boss.get("/reports/repeats")) == "BC CD"
    clean(jetter, "BC")
    expect boss.get("/targets/BC").text_at("stage") == "disputed"
    expect offered(camera, "camera") == "AB" and offered(jetter, "cleaning") == "CD"

    expect delete_survey(boss, "BC", second).status() == 204
    jobs = camera.get("/jobs/camera")
    expect column(jobs, "jobs", "filming.from") == ["A", "B"]
    expect jobs.json_at("jobs.1.filming.reach_ft") == "200.0"
  })
}

test "a disputed pipe's stale cleaning isn't repeated, until its survey is struck" {
  with_server(() => {
    Team { boss, jetter, camera } = cleaned_trunk(week_season)
    survey = film(camera, "AB", survey_from("A", 200).got_through())
    wait(day * 7)
    expect boss.get("/targets/AB").text_at("stage") == "disputed"
    expect pipes_in(boss.get("/reports/repeats")) == "BC CD" and offered(jetter, "cleaning") == "BC"
    expect delete_survey(boss, "AB", survey).status() == 204
    expect offered(jetter, "cleaning") == "AB"
  })
}

test "what an earlier survey found beyond the measured length is at the far manhole" {
  with_server(() => {
    Team { boss, camera, .. } = cleaned_trunk()
    _ = film(
      camera,
      "AB",
      survey_from("A", 299).blocked_by("roots").seeing("CL", at_ft: 298.5, grade: 1),
    )
    expect boss.delete("/targets/AB/obstructions").status() == 204
    _ = film(camera, "AB", survey_from("A", 296).got_through().seeing("CL", at_ft: 295.4, grade: 1))

    record = boss.get("/targets/AB")
    expect progress(record) == "done 0.0" and numbers(record, "defects", "position_ft") == "296.0"
    expect numbers(record, "defects.0.sightings", "position_ft") == "296.0 295.4"
    expect numbers(record, "defects.0.sightings", "distance_ft") == "298.5 295.4"
    expect numbers(record, "surveys", "reached_ft") == "299.0 296.0"
    expect record.json_at("surveys.0.obstruction.position_ft") == "296.0"
  })
}

test "the lengths report is paged, and outlasts its season and a later correction" {
  with_server(() => {
    Team { boss, camera, .. } = cleaned_trunk()
    _ = film(camera, "AB", roots_at_120)
    survey = film(camera, "AB", survey_from("B", 340).got_through())
    _ = film(camera, "BC", survey_from("B", 250))
    _ = film(camera, "CD", survey_from("C", 100).got_through())
    page = camera.get("/reports/lengths?limit=1")
    expect column(page, "items", "survey") == [survey.text_at("id")]
    expect lengths(camera, "?limit=1&from={page.text_at("next")}") == ["CD 100.0 100.0 false"]

    expect boss.post("/seasons", `{"name":"Fall"}`).status() == 201
    expect post_pipes(boss, "AB", length_ft: 340).status() == 200
    expect lengths(boss).is_empty()
    expect lengths(boss, "?season=1") == ["AB 300.0 340.0 true", "CD 100.0 100.0 false"]
  })
}

const crack_and_roots = survey_from("A", 120).blocked_by("roots").seeing("CL", at_ft: 118, grade: 2)

test "a reversal that meets the first survey lists their crack once, and is struck first" {
  with_server(() => {
    Team { boss, camera, .. } = cleaned_trunk()
    first = film(camera, "AB", crack_and_roots)
    job = camera.get("/jobs/camera")
    expect job.text_at("jobs.0.filming.from") == "B"
      and job.json_at("jobs.0.filming.reach_ft") == "180.0"
    expect job.text_at("jobs.0.filming.meet") == first.text_at("id")

    reversal = survey_from("B", 190).seeing("CL", at_ft: 186.3, grade: 3)
    second = film(camera, "AB", reversal.meeting(first, at_ft: 184))
    record = boss.get("/targets/AB")
    expect progress(record) == "done 0.0" and record.json_at("measured_ft") == "304.0"
    expect numbers(record, "defects", "position_ft") == "118.0"
      and record.int_at("defects.0.grade") == 3
    expect numbers(record, "defects.0.sightings", "position_ft") == "118.0 117.7"
    expect record.text_at("surveys.1.met.survey") == first.text_at("id")
    expect record.json_at("surveys.1.met.at_ft") == "184.0" and not record.contains("through")

    refusal = delete_survey(boss, "AB", first)
    expect refusal.status() == 409 and is_refused(refusal, "met")
    expect delete_survey(boss, "AB", second).status() == 204
    after = boss.get("/targets/AB")
    expect after.text_at("stage") == "to_film" and not after.contains("measured_ft")
    expect after.json_at("unseen") == `{"from_ft":120.0,"to_ft":300.0}`
    expect numbers(after, "defects", "grade") == "2"
      and delete_survey(boss, "AB", first).status() == 204
  })
}

test "cameras that meet at one obstruction complete the pipe, and place it alike" {
  with_server(() => {
    Team { boss, camera, .. } = cleaned_trunk()
    first = film(
      camera,
      "BC",
      survey_from("C", 100).blocked_by("roots").seeing("CL", at_ft: 99, grade: 1),
    )
    before = boss.get("/targets/BC")
    expect numbers(before, "defects", "position_ft") == "151.0"
    expect numbers(before, "surveys", "obstruction.position_ft") == "150.0"

    _ = film(camera, "BC", survey_from("B", 146).blocked_by("roots").meeting(first, at_ft: 146))
    record = boss.get("/targets/BC")
    expect progress(record) == "done 0.0" and record.json_at("measured_ft") == "246.0"
    expect numbers(record, "defects", "position_ft") == "147.0"
    expect numbers(record, "surveys", "obstruction.position_ft") == "146.0 146.0"
  })
}

test "a disputed meeting places its own obstruction by its length, and opens no job" {
  with_server(() => {
    Team { boss, camera, .. } = cleaned_trunk()
    first = film(camera, "AB", survey_from("A", 120))
    reversal = survey_from("B", 310).blocked_by("roots")
    expect progress(film(camera, "AB", reversal.meeting(first, at_ft: 280))) == "disputed 180.0"
    expect boss.get("/targets/AB").json_at("surveys.1.obstruction.position_ft") == "90.0"
    expect boss.delete("/targets/AB/obstructions").status() == 204
    expect offered(camera, "camera") == "BC CD"
      and is_refused(delete_survey(boss, "AB", first), "met")
  })
}

test "a measurement that can't be right saves nothing, and leaves the crew its job" {
  with_server(() => {
    Team { boss, camera, .. } = cleaned_trunk()
    own = film(camera, "AB", roots_at_120)
    other = film(camera, "BC", survey_from("B", 50).blocked_by("roots"))
    expect claimed(camera, "AB") == "AB"
    record = boss.get("/targets/AB").body
    for (field, survey) in [
      ("through", survey_from("B", 300).got_through().blocked_by("roots")),
      ("through", survey_from("B", 300).got_through().meeting(own, at_ft: 180)),
      ("reached_ft", survey_from("B", 0).got_through()),
      ("reached_ft", survey_from("B", 100000.1).got_through()),
      ("met.survey", survey_from("A", 180).meeting(own, at_ft: 180)),
      ("met.survey", survey_from("B", 180).meeting(other, at_ft: 180)),
      ("met.at_ft", survey_from("B", 180).meeting(own, at_ft: 180.1)),
      ("met.at_ft", survey_from("B", 99880.1).meeting(own, at_ft: 99880.1)),
      ("reached_ft", survey_from("B", 304.1).meeting(own, at_ft: 184)),
    ] {
      reply = post_survey(camera, "AB", survey)
      expect reply.status() == 400 and reply.text_at("field") == field
      expect boss.get("/targets/AB").body == record
      expect column(camera.get("/claims"), "items", "status") == ["ready"]
    }

    fitting = survey_from("B", 304).meeting(own, at_ft: 184)
    expect progress(post_survey(camera, "AB", fitting)) == "done 0.0"
  })
}

test "a camera can meet one that got nowhere, unless that makes the pipe 0 ft long" {
  with_server(() => {
    Team { camera, .. } = cleaned_trunk()
    first = film(camera, "AB", survey_from("A", 0).blocked_by("roots"))
    expect film(camera, "AB", survey_from("B", 0).meeting(first, at_ft: 0)).status() == 400
    whole = survey_from("B", 301).got_through(false).meeting(first, at_ft: 301)
    expect progress(post_survey(camera, "AB", whole)) == "done 0.0"
  })
}
