// No write may be refused for the size of the rows that it has to save. This fills targets with the
// longest remarks, until together they're more than the store would take in one change by default.
// Then it sends each write that can change more than a claim's worth of them.
import exec
import json { Json }
import web
import ./built_server { start, Team, verify }
import ./filmed_sewer { are_all_targets, claim_run, pipes_of, run_size, top }
import ./requests {
  add_targets, claim_from, deletion, load_pipes, offers, Page, Pipe, report_cleaning, summary,
}

// 8,000 targets, of about 9 KB each.
const runs = 80
const surveys = 10

data Listed is Json { id: Text, name: Text }
data Crews is Json { items: List<Listed> }

fn correct_every_length(boss: web.Client) {
  pipes = List.filled_by(runs, run => pipes_of(run)).flat_map(run => run)
  load_pipes(boss, pipes.map(pipe => Pipe { ..pipe, length_ft: 301 }))
  verify("the corrections", summary(boss).length_ft.units == runs * run_size * 3_010)
}

fn remove_crew_that_holds_all(boss: web.Client, jetter: web.Client) {
  for run in 0..runs { claim_run(jetter, run) }
  crew = boss.get_json<Crews>("/crews").items.first_where(it => it.name == "cleaning")
  id = crew?.id else panic("every crew is listed")
  _ = boss.request("/crews/{id}", deletion)
  verify("the removed crew's jobs", boss.get_json<Page>("/claims").items.is_empty())
}

fn main() {
  var server = start()
  Team { boss, jetter, camera } = filmed_sewer.build(runs, surveys, remark: "🌳".repeat(200))
  correct_every_length(boss)

  add_targets(boss, [top])
  _ = claim_from(jetter, top)
  verify("the cleaning", are_all_targets(report_cleaning(jetter, top), runs))
  remove_crew_that_holds_all(boss, jetter)

  _ = exec.stop(server, :kill, 0s)
  server = start()
  verify(
    "the repeats",
    summary(boss).repeats == runs * run_size and offers(camera, "camera") == [top],
  )
  verify("the shutdown", exec.stop(server, :term, 20s) is :exited(0))
}
