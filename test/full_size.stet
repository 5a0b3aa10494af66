// Runs the built server on the largest map that it takes, as one long trunk, which makes for the
// longest walks. Then it kills the server, and checks that the work is still there.
import exec
import json { Json }
import tasks
import web
import ./built_server { hire_team, start, Team, verify }
import ./requests {
  add_targets, claim_from, deletion, load_manholes, load_pipes, offers, Page, Pipe, post,
  report_cleaning, report_survey, report_wash, summary,
}

const manhole_count = 100_000
const batch = 10_000

fn load_trunk(boss: web.Client) {
  post(boss, "seasons", `{"name":"Spring"}`)
  for first in 0..manhole_count by batch {
    load_manholes(boss, List<Text>.filled_by(batch, i => "M{first + i}"))
  }

  // From the outfall up, so that each batch's check for loops covers all that's loaded.
  for done in 0..manhole_count by batch {
    first = manhole_count - batch - done
    pipes = List.filled_by(min(batch, manhole_count - 1 - first), i => {
      Pipe { id: "P{first + i}", upstream: "M{first + i}", downstream: "M{first + i + 1}" }
    })

    load_pipes(boss, pipes)
    add_targets(boss, pipes.map(pipe => pipe.id))
  }
}

data Observation is Json { distance_ft: Int, code: Text = "CL", grade: Int = 3, note: Text }

// The most surveys that a pipe takes, each with the most defects, which all lie together.
fn film_at_length(camera: web.Client) {
  defects = List.filled(500, Observation { distance_ft: 150, note: "n".repeat(200) })
  for _ in 0..50 {
    survey = json.object().put("from", "M0").put("reached_ft", 200)
    _ = claim_from(camera, "P0")
    report_survey(camera, "P0", survey.put("defects", defects))
  }
}

// As many again, of which the last measures the pipe as ending before the others' defects.
fn measure_at_length(camera: web.Client) {
  for i in 0..50 {
    feet = if i < 49 { 299 } else { 296 }
    defects = List.filled(500, Observation { distance_ft: feet, note: "n".repeat(200) })
    survey = json.object().put("from", "M1").put("reached_ft", feet).put("through", i == 49)
    _ = claim_from(camera, "P1")
    report_survey(camera, "P1", survey.put("defects", defects))
  }
}

data Record is Json { waits_for: List<Text>, defects: List<json.Tree> }
data Season is Json { started: Moment }
data Repeat is Json { pipe: Text, spoiled_by: Text }
data Repeats is Json { items: List<Repeat> }

// In a new season, the last pipe is reported as cleaned before a wash at the very top.
fn report_late(boss: web.Client, jetter: web.Client) {
  claim_id = jetter.get_json<json.Tree>("/claims").at("items").item(0).at("claim_id").text()
  _ = jetter.request("/claims/{claim_id}", deletion)
  started = boss.post_json<Season>("/seasons", `{"name":"Fall"}`).started
  add_targets(boss, ["P99998"])
  _ = claim_from(jetter, "P99998")
  _ = tasks.sleep(2ms)  // so that the wash can't tie with the season's start
  _ = report_wash(boss, "P0")
  report = json.object().put("cleaned_at", started).finish()
  _ = report_cleaning(jetter, "P99998", report)
  repeats = boss.get_json<Repeats>("/reports/repeats").items
  verify("the late report", repeats == [Repeat { pipe: "P99998", spoiled_by: "P0" }])
}

fn main() {
  var server = start()
  Team { boss, jetter, camera } = hire_team()
  load_trunk(boss)

  verify("the cleaning offers", offers(jetter, "cleaning").size == 1)
  verify("the last pipe's wait", boss.get_json<Record>("/targets/P99998").waits_for.size == 99_998)
  verify("the longest stretch", claim_from(jetter, "P0", max_pipes: 100).size == 100)
  verify("the held jobs", jetter.get_json<Page>("/claims").items.size == 100)
  for i in 0..10 { _ = report_cleaning(jetter, "P{i}") }

  verify("the camera offers", offers(camera, "camera").size == 10)
  film_at_length(camera)
  measure_at_length(camera)
  verify("the wash", report_wash(boss, "P0").size == 9)

  _ = exec.stop(server, :kill, 0s)
  server = start()
  verify("the defects", boss.get_json<Record>("/targets/P0").defects.size == 500)
  verify("the measured pipe's defects", boss.get_json<Record>("/targets/P1").defects.size == 500)

  // Each of those pipes fills a page.
  first_page = boss.get_json<Page>("/reports/defects")
  next = first_page.next else panic("the defect report has no second page")
  last_page = boss.get_json<Page>("/reports/defects?from={next}")
  verify("the defect report", first_page.items.size == 1 and last_page.items.size == 1)
  verify("the lengths", boss.get_json<Page>("/reports/lengths").items.size == 1)
  verify("the repeats", boss.get_json<Page>("/reports/repeats").items.size == 9)
  verify("the unseen", boss.get_json<Page>("/reports/unseen?limit=1000").items.size == 1_000)
  totals = summary(boss)
  verify("the totals", totals.repeats == 9 and totals.seen_ft == 500)
  _ = boss.request("/targets/P0/cleaning", deletion)
  verify("the wait for a struck pipe", boss.get_json<Record>("/targets/P1").waits_for == ["P0"])
  verify("the struck pipe's defects", boss.get_json<Record>("/targets/P0").defects.size == 500)
  report_late(boss, jetter)
  verify("the shutdown", exec.stop(server, :term, 20s) is :exited(0))
}
