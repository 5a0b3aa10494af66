// Washes a pipe above 99,000 filmed targets, once as an emergency and once as a cleaning job. It
// takes minutes, so the gate doesn't run it. README.md says how to.
import exec
import /test/built_server { start, Team, verify }
import /test/filmed_sewer { are_all_targets, top }
import /test/requests {
  add_targets, claim_from, deletion, offers, report_cleaning, report_wash, summary,
}

const runs = 990

fn wash_top(folder: Setting, is_job: Bool) {
  var server = start(folder)
  Team { boss, jetter, camera } = filmed_sewer.build(runs, surveys: 2, remark: "r".repeat(200))
  cleared = filmed_sewer.pipe_id(500, 50)
  _ = boss.request("/targets/{cleared}/obstructions", deletion)
  verify("the offer before the wash", offers(camera, "camera") == [cleared])

  spoiled = if is_job {
    add_targets(boss, [top])
    _ = claim_from(jetter, top)
    report_cleaning(jetter, top)
  } else {
    report_wash(boss, top)
  }

  verify("the reply", are_all_targets(spoiled, runs))
  for is_restarted in [false, true] {
    if is_restarted {
      _ = exec.stop(server, :kill, 0s)
      server = start(folder)
    }

    verify("the repeats", summary(boss).repeats == 99_000)
    verify("the camera offers", offers(camera, "camera") == if is_job { [top] } else { [] })
  }

  verify("the shutdown", exec.stop(server, :term, 20s) is :exited(0))
}

fn main() {
  wash_top("emergency", is_job: false)
  wash_top("job", is_job: true)
}
