// No write may be refused for the size of the rows that it has to save. This fills targets with the
// longest remarks, until together they're more than the store would take in one change by default.
// Then it sends each write that can change more than a claim's worth of them.
import exec
import json { Json }
import web
import ./built_server { start, verify }
import ./filmed_sewer {
  add_targets, camera_offers, claim_from, Pipe, pipe_id, pipes_of, post, repeat_count, run_size,
  Team, top, Washed,
}

// 8,000 targets, of about 9 KB each.
const runs = 80
const surveys = 10

data Listed is Json { id: Text, name: Text }
data Crews is Json { items: List<Listed> }
data Jobs is Json { items: List<json.Tree> }
type Feet = Decimal(1)
data Totals is Json { length_ft: Feet }

fn correct_every_length(boss: web.Client) {
  pipes = List.filled_by(runs, run => pipes_of(run)).flat_map(run => run)
  longer = pipes.map(pipe => Pipe { ..pipe, length_ft: 301 })
  post(boss, "pipes", json.object().put("pipes", longer).finish())
  total = boss.get_json<Totals>("/reports/summary").length_ft
  verify("the corrections", total.units == runs * run_size * 3_010)
}

fn remove_crew_that_holds_all(boss: web.Client, jetter: web.Client) {
  for run in 0..runs { claim_from(jetter, pipe_id(run, 0)) }
  crew = boss.get_json<Crews>("/crews").items.first_where(it => it.name == "cleaning")
  id = crew?.id else panic("every crew is listed")
  _ = boss.request("/crews/{id}", web.Request { method: "DELETE" })
  verify("the removed crew's jobs", boss.get_json<Jobs>("/claims").items.is_empty())
}

fn main() {
  var server = start()
  Team { boss, jetter, camera } = filmed_sewer.build(runs, surveys, remark: "🌳".repeat(200))
  correct_every_length(boss)

  add_targets(boss, [top])
  claim_from(jetter, top)
  verify("the cleaning", jetter.post_json<Washed>("/targets/{top}/cleaning", `{}`).lists_all(runs))
  remove_crew_that_holds_all(boss, jetter)

  _ = exec.stop(server, :kill, 0s)
  server = start()
  verify("the repeats", repeat_count(boss) == runs * run_size and camera_offers(camera) == [top])
  verify("the shutdown", exec.stop(server, :term, 20s) is :exited(0))
}
