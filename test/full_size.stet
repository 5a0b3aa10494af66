// Runs the built server on the largest map that it takes, as one long trunk, which makes for the
// longest walks. Then it kills the server, and checks that the work is still there.
import exec
import json { Json }
import tasks
import web
import ./built_server { log_in, new_crew, start, verify }

const manhole_count = 100_000
const batch = 10_000

data Manhole is Json { id: Text }
data Pipe is Json { id: Text, upstream: Text, downstream: Text, length_ft: Int = 300 }

fn load_trunk(boss: web.Client) {
  _ = boss.post_json<json.Tree>("/seasons", `{"name":"Spring"}`)
  for first in 0..manhole_count by batch {
    manholes = List.filled_by(batch, i => Manhole { id: "M{first + i}" })
    _ = boss.post_json<json.Tree>("/manholes", json.object().put("manholes", manholes).finish())
  }

  // From the outfall up, so that each batch's check for loops covers all that's loaded.
  for done in 0..manhole_count by batch {
    first = manhole_count - batch - done
    pipes = List.filled_by(min(batch, manhole_count - 1 - first), i => {
      Pipe { id: "P{first + i}", upstream: "M{first + i}", downstream: "M{first + i + 1}" }
    })

    _ = boss.post_json<json.Tree>("/pipes", json.object().put("pipes", pipes).finish())
    ids = pipes.map(pipe => pipe.id)
    _ = boss.post_json<json.Tree>("/targets", json.object().put("pipes", ids).finish())
  }
}

data Observation is Json { distance_ft: Int, code: Text = "CL", grade: Int = 3, note: Text }

// The most surveys that a pipe takes, each with the most defects, which all lie together.
fn film_at_length(camera: web.Client) {
  defects = List.filled(500, Observation { distance_ft: 150, note: "n".repeat(200) })
  survey = json.object().put("from", "M0").put("reached_ft", 200).put("defects", defects).finish()
  for _ in 0..50 {
    _ = camera.post_json<json.Tree>("/claims", `{"start":"P0"}`)
    _ = camera.post_json<json.Tree>("/targets/P0/surveys", survey)
  }
}

// As many again, of which the last measures the pipe as ending before the others' defects.
fn measure_at_length(camera: web.Client) {
  for i in 0..50 {
    feet = if i < 49 { 299 } else { 296 }
    defects = List.filled(500, Observation { distance_ft: feet, note: "n".repeat(200) })
    survey = json.object().put("from", "M1").put("reached_ft", feet).put("through", i == 49)
    _ = camera.post_json<json.Tree>("/claims", `{"start":"P1"}`)
    _ = camera.post_json<json.Tree>("/targets/P1/surveys", survey.put("defects", defects).finish())
  }
}

data Jobs is Json { jobs: List<json.Tree> }
data Items is Json { items: List<json.Tree>, next: Text? }
data Washed is Json { spoiled: List<Text> }
data Record is Json { waits_for: List<Text>, defects: List<json.Tree> }
type Feet = Decimal(1)
data Summary is Json { repeats: Int, seen_ft: Feet }

data Season is Json { started: Moment }
data Repeat is Json { pipe: Text, spoiled_by: Text }
data Repeats is Json { items: List<Repeat> }

// In a new season, the last pipe is reported as cleaned before a wash at the very top.
fn report_late(boss: web.Client, jetter: web.Client) {
  claim_id = jetter.get_json<json.Tree>("/claims").at("items").item(0).at("claim_id").text()
  _ = jetter.request("/claims/{claim_id}", web.Request { method: "DELETE" })
  started = boss.post_json<Season>("/seasons", `{"name":"Fall"}`).started
  _ = boss.post_json<json.Tree>("/targets", `{"pipes":["P99998"]}`)
  _ = jetter.post_json<Jobs>("/claims", `{"start":"P99998"}`)
  _ = tasks.sleep(2ms)  // so that the wash can't tie with the season's start
  _ = boss.post_json<Washed>("/pipes/P0/washes", "\{}")
  report = json.object().put("cleaned_at", started).finish()
  _ = jetter.post_json<Washed>("/targets/P99998/cleaning", report)
  repeats = boss.get_json<Repeats>("/reports/repeats").items
  verify("the late report", repeats == [Repeat { pipe: "P99998", spoiled_by: "P0" }])
}

fn main() {
  var server = start()
  boss = log_in("boss")
  (jetter, camera) = (new_crew(boss, "cleaning"), new_crew(boss, "camera"))
  load_trunk(boss)

  verify("the cleaning offers", jetter.get_json<Jobs>("/jobs/cleaning").jobs.size == 1)
  verify("the last pipe's wait", boss.get_json<Record>("/targets/P99998").waits_for.size == 99_998)
  stretch = jetter.post_json<Jobs>("/claims", `{"start":"P0","max_pipes":100}`)
  verify("the longest stretch", stretch.jobs.size == 100)
  verify("the held jobs", jetter.get_json<Items>("/claims").items.size == 100)
  for i in 0..10 {
    _ = jetter.post_json<Washed>("/targets/P{i}/cleaning", "\{}")
  }

  verify("the camera offers", camera.get_json<Jobs>("/jobs/camera").jobs.size == 10)
  film_at_length(camera)
  measure_at_length(camera)
  verify("the wash", boss.post_json<Washed>("/pipes/P0/washes", "\{}").spoiled.size == 9)

  _ = exec.stop(server, :kill, 0s)
  server = start()
  verify("the defects", boss.get_json<Record>("/targets/P0").defects.size == 500)
  verify("the measured pipe's defects", boss.get_json<Record>("/targets/P1").defects.size == 500)

  // Each of those pipes fills a page.
  first_page = boss.get_json<Items>("/reports/defects")
  next = first_page.next else panic("the defect report has no second page")
  last_page = boss.get_json<Items>("/reports/defects?from={next}")
  verify("the defect report", first_page.items.size == 1 and last_page.items.size == 1)
  verify("the lengths", boss.get_json<Items>("/reports/lengths").items.size == 1)
  verify("the repeats", boss.get_json<Items>("/reports/repeats").items.size == 9)
  verify("the unseen", boss.get_json<Items>("/reports/unseen?limit=1000").items.size == 1_000)
  verify(
    "the totals",
    boss.get_json<Summary>("/reports/summary") == Summary { repeats: 9, seen_ft: 500 },
  )
  _ = boss.request("/targets/P0/cleaning", web.Request { method: "DELETE" })
  verify("the wait for a struck pipe", boss.get_json<Record>("/targets/P1").waits_for == ["P0"])
  verify("the struck pipe's defects", boss.get_json<Record>("/targets/P0").defects.size == 500)
  report_late(boss, jetter)
  verify("the shutdown", exec.stop(server, :term, 20s) is :exited(0))
}
