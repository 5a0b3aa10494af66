// Compares what the server lists with what the model says that it should.
import json { Json }
import server/scenarios { TestClient }
import /src/scenes { column, offered, pipes_in, Tenths, whole_feet }
import ./rules { Model, number_of }

pub fn compare_jobs(model: Model, boss: TestClient) {
  var expected = List<Text>()
  for pipe in model.pipes {
    crew = pipe.holder else continue
    is_waiting = crew.trade is :cleaning and not model.waits_for(pipe).is_empty()
    status = if not model.is_held(pipe) {
      "withdrawn"
    } else if is_waiting {
      "waiting"
    } else {
      "ready"
    }

    expected.push("{pipe.id} {crew.name} {pipe.claim_id} {status}")
  }

  held = boss.get("/claims")
  listed = List.filled_by(held.int_at("items.size"), i => {
    ["job.pipe", "crew", "claim_id", "status"]
      .map(field => held.text_at("items.{i}.{field}"))
      .join(" ")
  })

  expect listed.sorted() == expected
}

pub fn compare_offers(model: Model, boss: TestClient) {
  expect offered(boss, "cleaning") == model.offers(:cleaning).join(" ")

  camera_jobs = boss.get("/jobs/camera")
  ids = column(camera_jobs, "jobs", "pipe")
  expect ids.sorted() == model.offers(:camera)
  for i, id in ids {
    pipe = model.pipes[number_of(id)]
    unseen = pipe.unseen()
    reach = if pipe.way_in() == pipe.upstream {
      unseen[unseen.size - 1] + 1
    } else {
      pipe.feet - unseen[0]
    }

    expect camera_jobs.text_at("jobs.{i}.filming.from") == pipe.way_in()
    expect camera_jobs.json_at("jobs.{i}.filming.reach_ft") == "{reach}.0"
    opposite = pipe.surveys.filter(survey => survey.from != pipe.way_in())
    expect json.parse(camera_jobs.json_at("jobs.{i}.filming")).at("meet").opt_text()
      == opposite.sorted_by(survey => survey.reach).last()?.id
    expect not ids[i..].any(later => model.is_above(model.pipes[number_of(later)], pipe))
  }
}

data ListedRepeat is Json { pipe: Text, reason: Text, spoiled_by: Text? }

pub fn compare_reports(model: Model, boss: TestClient) {
  targets = model.pipes.filter(pipe => pipe.is_target)
  listed = boss.get("/targets")
  expect column(listed, "items", "stage") == targets.map<Text>(pipe => model.stage(pipe))
  for i, pipe in targets {
    expect listed.json_at("items.{i}.unseen_ft") == "{pipe.unseen().size}.0"
  }

  repeats = targets.filter(pipe => model.is_repeat(pipe)).map(pipe => {
    spoiled_by = model.spoiled_by(pipe)
    ListedRepeat {
      pipe: pipe.id,
      reason: if spoiled_by is none { "stale" } else { "spoiled" },
      spoiled_by,
    }
  })

  expect json.decode<List<ListedRepeat>>(boss.get("/reports/repeats").json_at("items")) == repeats
  compare_defects(model, boss)
}

data ListedSighting is Json {
  survey: Text,
  position_ft: Tenths,
  distance_ft: Tenths,
  code: Text,
  grade: Int,
}

data ListedDefect is Json {
  position_ft: Tenths,
  code: Text,
  grade: Int,
  sightings: List<ListedSighting>,
}

data ListedPipe is Json { pipe: Text, measured_from: Text, defects: List<ListedDefect> }

// This takes any fair grouping. Which one is best is left to the slow models in defects.tests.
fn compare_defects(model: Model, boss: TestClient) {
  filmed = model.pipes.filter(pipe => not pipe.surveys.is_empty())
  lists = json.decode<List<ListedPipe>>(boss.get("/reports/defects").json_at("items"))
  expect lists.map(list => (list.pipe, list.measured_from))
    == filmed.map(pipe => (pipe.id, pipe.upstream))
  for i, pipe in filmed {
    reported = pipe.surveys.flat_map(survey => survey.flaws.map<Text>(flaw => {
      position = pipe.position(survey, flaw.distance)
      "{survey.id} {position}.0 {flaw.distance}.0 {flaw.code()} {flaw.grade}"
    }))

    defects = lists[i].defects
    listed = defects.flat_map(defect => defect.sightings.map<Text>(sighting => {
      "{sighting.survey} {sighting.position_ft} {sighting.distance_ft} {defect.code} {sighting.grade}"
    }))

    expect listed.sorted() == reported.sorted()
    for at, defect in defects {
      expect defect.sightings.map(sighting => sighting.grade).max() == defect.grade
      expect defect.sightings.all(
        sighting => (sighting.position_ft - defect.position_ft).abs() <= 1
      )
      for earlier in defects[..at] {
        if earlier.code != defect.code or defect.position_ft - earlier.position_ft > 1 { continue }
        expect earlier.sightings.any(
          one => defect.sightings.any(other => one.survey == other.survey)
        )
      }
    }
  }
}

data ListedLength is Json {
  pipe: Text,
  length_ft: Tenths,
  measured_ft: Tenths,
  survey: Text,
  is_disputed: Bool,
}

fn compare_lengths(model: Model, boss: TestClient) {
  expected = model.pipes.filter_map(pipe => ListedLength {
    pipe: pipe.id,
    length_ft: whole_feet(pipe.feet),
    measured_ft: whole_feet(try pipe.measured()),
    survey: (try pipe.surveys.first_where(survey => survey.measures())).id,
    is_disputed: pipe.is_disputed(),
  })

  expect json.decode<List<ListedLength>>(boss.get("/reports/lengths").json_at("items")) == expected
}

// These follow from what's compared after each action, so they're looked at less often.
pub fn compare_details(model: Model, boss: TestClient) {
  targets = model.pipes.filter(pipe => pipe.is_target)
  with_unseen = targets.filter(pipe => not pipe.unseen().is_empty())
  report = boss.get("/reports/unseen")
  expect pipes_in(report) == with_unseen.map(pipe => pipe.id).join(" ")
  for i, pipe in with_unseen {
    unseen = pipe.unseen()
    expect report.json_at("items.{i}.unseen.from_ft") == "{unseen[0]}.0"
    expect report.json_at("items.{i}.unseen.to_ft") == "{unseen[unseen.size - 1] + 1}.0"
  }

  compare_lengths(model, boss)
  summary = boss.get("/reports/summary")
  expect summary.json_at("unseen_ft") == "{targets.sum(pipe => pipe.unseen().size)}.0"
  expect summary.json_at("seen_ft") == "{targets.sum(pipe => pipe.feet - pipe.unseen().size)}.0"
  expect summary.int_at("repeats") == targets.count(pipe => model.is_repeat(pipe))
  for pipe in targets {
    waits_for = json.decode<List<Text>>(boss.get("/targets/{pipe.id}").json_at("waits_for"))
    expect waits_for.sorted()
      == if model.wants(pipe, :cleaning) { model.waits_for(pipe) } else { [] }
  }
}
