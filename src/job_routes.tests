import server/scenarios
import ./scenes { offered, pipes_in, plan, put_waiver, with_server }

with scenarios

test "a pipe waits for every target above it, until each is waived" {
  with_server(() => {
    boss = plan("AC BC CD", targets: "AC BC CD")
    expect offered(boss, "cleaning") == "AC BC"
    _ = put_waiver(boss, "AC")
    expect offered(boss, "cleaning") == "BC"
    _ = put_waiver(boss, "BC")
    expect offered(boss, "cleaning") == "CD"
  })
}

test "the wait reaches through pipes that are waived or aren't targets, and down a split" {
  with_server(() => {
    boss = plan("AB BC CD DE DF GH", targets: "AB CD DE DF GH")
    _ = put_waiver(boss, "CD")
    expect offered(boss, "cleaning") == "AB GH"
  })
}

test "offers are listed a window at a time" {
  with_server(() => {
    boss = plan("AD BD CD", targets: "AD BD CD")
    window = boss.get("/jobs/cleaning?offset=1&limit=1")
    expect window.int_at("total") == 3 and pipes_in(window, "jobs") == "BD"
    expect pipes_in(boss.get("/jobs/cleaning?offset=4"), "jobs") == ""
  })
}
