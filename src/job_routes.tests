import tasks
import server/scenarios
import ./scenes {
  claimed, column, is_refused, new_crew, offered, pipes_in, plan, post_claim, post_turned_pipe,
  put_waiver, with_server,
}

with scenarios

test "a pipe waits for every target above it, until each is waived" {
  with_server(() => {
    boss = plan("AC BC CD", targets: "AC BC CD")
    expect offered(boss, "cleaning") == "AC BC"
    _ = put_waiver(boss, "AC")
    expect offered(boss, "cleaning") == "BC"
    _ = put_waiver(boss, "BC")
    expect offered(boss, "cleaning") == "CD"
  })
}

test "the wait reaches through pipes that are waived or aren't targets, and down a split" {
  with_server(() => {
    boss = plan("AB BC CD DE DF GH", targets: "AB CD DE DF GH")
    _ = put_waiver(boss, "CD")
    expect offered(boss, "cleaning") == "AB GH"
  })
}

test "offers are listed a window at a time" {
  with_server(() => {
    boss = plan("AD BD CD", targets: "AD BD CD")
    window = boss.get("/jobs/cleaning?offset=1&limit=1")
    expect window.int_at("total") == 3 and pipes_in(window, "jobs") == "BD"
    expect pipes_in(boss.get("/jobs/cleaning?offset=4"), "jobs") == ""
  })
}

test "a stretch follows the flow, and stops where another target has to go first" {
  with_server(() => {
    boss = plan("AB BC CD DE FD", targets: "AB BC CD DE FD")
    (one, two) = (new_crew(boss, "jet1", "cleaning"), new_crew(boss, "jet2", "cleaning"))
    expect is_refused(post_claim(one, "BC"), "waiting")
    expect claimed(one, "AB", max_pipes: 9) == "AB BC CD"
    expect column(one.get("/claims"), "items", "status") == ["ready", "waiting", "waiting"]

    expect offered(two, "cleaning") == "FD"
    expect is_refused(post_claim(two, "AB"), "held")
    expect claimed(two, "FD", max_pipes: 9) == "FD"
    expect column(two.get("/claims"), "items", "job.pipe") == ["FD"]
    expect boss.get("/claims").int_at("items.size") == 4
  })
}

test "a stretch ends at its size or at a pipe that isn't a target, and takes one side of a split" {
  with_server(() => {
    boss = plan("AB BC BD CE EF FG", targets: "AB BC BD CE FG")
    (size, pipes) = each((1, "AB"), (2, "AB BC"), (9, "AB BC CE"))
    expect claimed(new_crew(boss, "jet1", "cleaning"), "AB", size) == pipes
  })
}

test "only a crew of the right trade can claim" {
  with_server(() => {
    boss = plan("AB BC", targets: "AB")
    camera = new_crew(boss, "cam1", "camera")
    expect is_refused(post_claim(boss, "AB"), "not_a_crew")
    expect is_refused(post_claim(camera, "AB"), "not_offered")
    expect post_claim(camera, "BC").status() == 404
  })
}

test "a claim is released by its crew, by a supervisor, or with the crew's account" {
  with_server(() => {
    boss = plan("AB BC", targets: "AB BC")
    (one, two) = (new_crew(boss, "jet1", "cleaning"), new_crew(boss, "jet2", "cleaning"))
    path = "/claims/{post_claim(one, "AB", 2).text_at("id")}"
    expect is_refused(two.delete(path), "not_yours")
    reply = match each(0..3) {
      0 => one.delete(path)
      1 => boss.delete(path)
      else => boss.delete("/crews/{boss.get("/crews").text_at("items.0.id")}")
    }

    expect reply.status() == 204 and boss.delete(path).status() == 404
    expect claimed(two, "AB", 2) == "AB BC"
  })
}

test "a held pipe isn't waived, dropped, moved or left behind by a new season" {
  with_server(() => {
    boss = plan("AB", targets: "AB")
    _ = claimed(new_crew(boss, "jet1", "cleaning"), "AB")
    expect is_refused(put_waiver(boss, "AB"), "held")
    expect is_refused(boss.delete("/targets/AB"), "begun")
    expect is_refused(post_turned_pipe(boss, "AB"), "begun")
    expect is_refused(boss.post("/seasons", `{"name":"Fall"}`), "held")
  })
}

test "when crews claim a pipe at once, one of them gets it" {
  with_server(() => {
    boss = plan("AB BC", targets: "AB BC")
    crews = List.filled_by(3, i => new_crew(boss, "jet{i}", "cleaning"))
    statuses =
      simulate(only: [], () => tasks.map_index(3, i => post_claim(crews[i], "AB", 2).status()))
    expect statuses.sorted() == [201, 409, 409]
  })
}
