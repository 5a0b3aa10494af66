// Washes a pipe above 99,000 filmed targets, once as an emergency and once as a cleaning job. It
// takes minutes, so the gate doesn't run it. README.md says how to.
import exec
import web
import /test/built_server { start, verify }
import /test/filmed_sewer {
  add_targets, camera_offers, claim_from, repeat_count, Team, top, Washed,
}

const runs = 990

fn wash_top(folder: Setting, is_job: Bool) {
  var server = start(folder)
  Team { boss, jetter, camera } = filmed_sewer.build(runs, surveys: 2, remark: "r".repeat(200))
  cleared = filmed_sewer.pipe_id(500, 50)
  _ = boss.request("/targets/{cleared}/obstructions", web.Request { method: "DELETE" })
  verify("the offer before the wash", camera_offers(camera) == [cleared])

  washed = if is_job {
    add_targets(boss, [top])
    claim_from(jetter, top)
    jetter.post_json<Washed>("/targets/{top}/cleaning", `{}`)
  } else {
    boss.post_json<Washed>("/pipes/{top}/washes", `{}`)
  }

  verify("the reply", washed.lists_all(runs))
  for is_restarted in [false, true] {
    if is_restarted {
      _ = exec.stop(server, :kill, 0s)
      server = start(folder)
    }

    verify("the repeats", repeat_count(boss) == 99_000)
    verify("the camera offers", camera_offers(camera) == if is_job { [top] } else { [] })
  }

  verify("the shutdown", exec.stop(server, :term, 20s) is :exited(0))
}

fn main() {
  wash_top("emergency", is_job: false)
  wash_top("job", is_job: true)
}
