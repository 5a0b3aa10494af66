import server/scenarios
import ./scenes {
  all_cleaned, column, film, is_bad_field, pipes_in, plan, post_pipes, post_survey, put_waiver,
  survey_from, Team, Tenths, with_server,
}

with scenarios

const from_above = survey_from("A", 160)
  .blocked_by("roots")
  .seeing("CL", at_ft: 155, grade: 2)
  .seeing("JOM", at_ft: 20, grade: 3, note: "offset joint")

const from_below =
  survey_from("B", 150).seeing("JOM", at_ft: 20, grade: 1).seeing("CL", at_ft: 145.5, grade: 4)

// Returns a pipe's defects, each as its position, code, grade and number of sightings.
fn defects_in(pipe_json: Str) -> List<Text> {
  json.parse(pipe_json).at("defects").decode<List<Defect>>().map<Text>(defect => {
    "{defect.position} {defect.code} {defect.grade} x{defect.sightings.size}"
  })
}

test "surveys from both ends make one list, in which the overlap's defect comes once" {
  with_server(() => {
    Team { boss, camera, .. } = all_cleaned("AB BC")
    _ = film(camera, "AB", from_above)
    _ = film(camera, "AB", from_below)
    report = boss.get("/reports/defects")
    expect pipes_in(report) == "AB" and report.text_at("items.0.measured_from") == "A"
    expect defects_in(report.json_at("items.0"))
      == ["20.0 JOM 3 x1", "155.0 CL 4 x2", "280.0 JOM 1 x1"]
    expect report.text_at("items.0.defects.0.sightings.0.note") == "offset joint"
  })
}

test "a sighting keeps the distance that its crew reported" {
  with_server(() => {
    Team { boss, camera, .. } = all_cleaned("AB")
    _ = film(camera, "AB", from_below)
    sighting = boss.get("/reports/defects").json_at("items.0.defects.0.sightings.0")
    expect sighting.contains(`"position_ft":154.5,"distance_ft":145.5,`)
  })
}

test "two close cracks are listed as two, though the cameras' counters disagree" {
  with_server(() => {
    Team { boss, camera, .. } = all_cleaned("AB")
    _ = film(
      camera,
      "AB",
      survey_from("A", 120)
        .blocked_by("roots")
        .seeing("CL", at_ft: 100, grade: 1)
        .seeing("CL", at_ft: 101, grade: 5),
    )

    // From below, each seems 0.6 ft further down.
    _ = film(
      camera,
      "AB",
      survey_from("B", 210)
        .seeing("CL", at_ft: 199.4, grade: 1)
        .seeing("CL", at_ft: 198.4, grade: 5),
    )

    expect defects_in(boss.get("/targets/AB").body) == ["100.0 CL 1 x2", "101.0 CL 5 x2"]
  })
}

test "a corrected length moves what was measured from below" {
  with_server(() => {
    Team { boss, camera, .. } = all_cleaned("AB")
    _ = film(camera, "AB", from_above)
    _ = film(camera, "AB", from_below)
    _ = post_pipes(boss, "AB", length_ft: 320)
    report = boss.get("/reports/defects")
    expect defects_in(report.json_at("items.0"))
      == ["20.0 JOM 3 x1", "155.0 CL 2 x1", "174.5 CL 4 x1", "300.0 JOM 1 x1"]
    expect report.json_at("items.0.unseen_ft") == "10.0"
  })
}

test "a defect has to be where the camera has been" {
  with_server(() => {
    Team { camera, .. } = all_cleaned("AB")
    blocked = survey_from("A", 160).blocked_by("roots")
    reply = film(camera, "AB", blocked.seeing("CL", at_ft: 160.1, grade: 2))
    expect reply.text_at("field") == "defects[0].distance_ft"
    expect post_survey(camera, "AB", blocked.seeing("CL", at_ft: 160, grade: 2)).status() == 201
  })
}

test "the unseen footage is listed by pipe, and added up" {
  with_server(() => {
    Team { boss, camera, .. } = all_cleaned("AB BC CD DE")
    _ = film(camera, "AB", from_above)
    _ = film(camera, "AB", survey_from("B", 100).blocked_by("collapse"))
    _ = film(camera, "BC", survey_from("C", 300))
    _ = put_waiver(boss, "CD")
    _ = boss.post("/pipes/CD/washes", "")

    unseen = boss.get("/reports/unseen")
    expect pipes_in(unseen) == "AB CD DE"
    expect unseen.json_at("items.0.unseen") == `{"from_ft":160.0,"to_ft":200.0}`
    summary = boss.get("/reports/summary")
    expect summary.json_at("stages")
      == `{"to_clean":1,"to_film":0,"blocked":1,"disputed":0,"done":1,"waived":1}`
    expect summary.body.ends_with(
      `"repeats":1,"length_ft":1200.0,"seen_ft":560.0,"unseen_ft":640.0}`
    )
  })
}

test "every list of targets is paged alike, and takes a season" {
  with_server(() => {
    Team { boss, camera, .. } = all_cleaned("AB BC CD DE")
    for pipe in ["BC", "DE"] {
      _ = film(camera, pipe, survey_from(pipe[..1], 300).got_through())
    }

    _ = boss.post("/pipes/BC/washes", "")
    for (list, on_first, on_second) in [
      ("/targets?stage=to_clean&", "CD", "DE"),
      ("/reports/repeats?", "CD", "DE"),
      ("/reports/unseen?", "AB", "CD"),
      ("/reports/defects?", "BC", "DE"),
      ("/reports/lengths?", "BC", "DE"),
    ] {
      first = boss.get("{list}limit=1")
      second = boss.get("{list}limit=1&from={first.text_at("next")}")
      expect pipes_in(first) == on_first and pipes_in(second) == on_second
      expect not second.body.contains(`"next"`)
      for limit in [0, 1_001] {
        expect is_bad_field(boss.get("{list}limit={limit}"), "limit")
      }

      expect boss.get("{list}season=2").status() == 404
    }
  })
}

test "a pipe's record has its surveys and defects, and outlasts its season and its crew" {
  with_server(() => {
    Team { boss, camera, .. } = all_cleaned("AB")
    _ = film(camera, "AB", from_below.blocked_by("roots"))
    record = boss.get("/targets/AB")
    expect record.json_at("surveys.0.obstruction")
      == `{"position_ft":150.0,"what":"roots","is_cleared":false}`
    expect record.text_at("stage") == "to_film" and record.text_at("surveys.0.crew") == "cam1"
    expect defects_in(record.body) == ["154.5 CL 4 x1", "280.0 JOM 1 x1"]

    expect boss.post("/seasons", `{"name":"Fall"}`).status() == 201
    expect boss.delete("/pipes/AB").status() == 204
    expect boss.delete("/crews/{boss.get("/crews").text_at("items.1.id")}").status() == 204
    expect boss.get("/targets/AB").status() == 404
    expect boss.get("/targets/AB?season=1").body == record.body
  })
}

test "a pipe's record says which targets it waits for" {
  with_server(() => {
    boss = plan("AB BC CD EC DF", targets: "AB CD EC DF")
    expect boss.get("/targets/CD").json_at("waits_for") == `["EC","AB"]`
  })
}

// Has AB filmed from both ends, with cracks as (distance, grade). Returns each defect's position,
// its grade and its sightings' notes, mildest first.
fn cracks_listed(from_a: [(Tenths, Int)], from_b: [(Tenths, Int)]) -> Text {
  Team { boss, camera, .. } = all_cleaned("AB")
  (blocked, reversal) = (survey_from("A", 120).blocked_by("roots"), survey_from("B", 185))
  for (trip, cracks) in [(blocked, from_a), (reversal, from_b)] {
    var survey = trip
    for (at_ft, grade) in cracks {
      survey = survey.seeing("CL", at_ft, grade, note: if grade == 2 { "hairline" } else { "open" })
    }

    expect film(camera, "AB", survey).status() == 201
  }

  record = boss.get("/targets/AB")
  expect boss.get("/reports/defects").json_at("items.0.defects") == record.json_at("defects")
  List
    .filled_by(record.int_at("defects.size"), i => {
      notes = column(record, "defects.{i}.sightings", "note").join(" ")
      "{record.int_at("defects.{i}.grade")} at {record.json_at("defects.{i}.position_ft")}: {notes}"
    })
    .sorted()
    .join(", ")
}

test "a severe crack that both cameras saw is listed once, beside the mild one at its spot" {
  with_server(() => {
    grades: List<Int> = each([2, 5], [5, 2])
    listed = if each(true, false) {
      cracks_listed(grades.map<(Tenths, Int)>(grade => (118, grade)), [(182, 5)])
    } else {
      cracks_listed([(118, 5)], grades.map<(Tenths, Int)>(grade => (182, grade)))
    }

    expect listed == "2 at 118.0: hairline, 5 at 118.0: open open"
  })
}

test "a sighting joins the nearest crack, and then the one that's closest in grade" {
  with_server(() => {
    (mild_at, severe_at, grade, expected): (Tenths, Tenths, Int, Str) = each(
      (118, 118, 4, "2 at 118.0: hairline, 5 at 118.0: open open"),
      (118, 118, 2, "2 at 118.0: hairline hairline, 5 at 118.0: open"),
      (117.5, 118.5, 5, "2 at 117.5: hairline, 5 at 118.5: open open"),
      (118, 118.5, 5, "5 at 118.0: hairline open, 5 at 118.5: open"),
    )

    expect cracks_listed([(mild_at, 2), (severe_at, 5)], [(182, grade)]) == expected
  })
}
