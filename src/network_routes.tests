import server/scenarios { anonymous }
import ./scenes {
  column, is_bad_field, is_refused, load_map, plan, post_pipes, post_targets, supervisor,
  with_server,
}

with scenarios

test "a supervisor loads manholes, and loading one again replaces it" {
  with_server(() => {
    boss = supervisor()
    body = `{"manholes":[{"id":"A","location":"Elm St"},{"id":"B"}]}`
    expect anonymous().post("/manholes", body).status() == 401
    for _ in 0..2 { expect boss.post("/manholes", body).int_at("loaded") == 2 }
    expect column(boss.get("/manholes"), "items", "id") == ["A", "B"]
  })
}

test "a batch with a bad or repeated id saves nothing" {
  with_server(() => {
    id = each("A", "", "..", "a/b", "é", "x".repeat(65))
    reply = supervisor().post("/manholes", "\{\"manholes\":[\{\"id\":\"A\"},\{\"id\":\"{id}\"}]}")
    expect reply.status() == 400 and reply.text_at("field") == "manholes[1].id"
    expect supervisor().get("/manholes").int_at("items.size") == 0
  })
}

test "a manhole that's replaced keeps its pipes, and only a batch of targets may repeat an id" {
  with_server(() => {
    boss = plan("AB BC", targets: "AB BC")
    expect boss.post("/manholes", `{"manholes":[{"id":"A","location":"Elm St"}]}`).status() == 200
    expect boss.post("/manholes", `{"manholes":[{"id":"A"}]}`).status() == 200
    expect boss.get("/manholes").json_at("items.0") == `{"id":"A","pipes_in":[],"pipes_out":["AB"]}`

    expect is_bad_field(post_pipes(boss, "CD CD"), "pipes[1].id")
    expect column(boss.get("/pipes"), "items", "id") == ["AB", "BC"]
    loaded = post_targets(boss, "BC BC")
    expect loaded.status() == 200 and loaded.int_at("loaded") == 2
  })
}

test "the map is listed in pages" {
  with_server(() => {
    boss = supervisor()
    load_map(boss, "AC BC CD")
    first = boss.get("/pipes?limit=2")
    expect column(first, "items", "id") == ["AC", "BC"]
    expect column(boss.get("/pipes?from={first.text_at("next")}"), "items", "id") == ["CD"]
    expect boss.get("/manholes").json_at("items.2")
      == `{"id":"C","pipes_in":["AC","BC"],"pipes_out":["CD"]}`
  })
}

test "a batch that makes a loop, or has a missing manhole or no length, saves nothing" {
  with_server(() => {
    boss = supervisor()
    load_map(boss, "AB BC")
    expect is_refused(post_pipes(boss, each("CD DA", "CD DD", "EF FE")), "loop")
    expect post_pipes(boss, "CD DZ").text_at("field") == "pipes[1].downstream"
    expect post_pipes(boss, "CD", length_ft: 0).status() == 400
    expect column(boss.get("/pipes"), "items", "id") == ["AB", "BC"]
  })
}

test "sewers may split, rejoin and run side by side" {
  with_server(() => load_map(supervisor(), "AB AC BD CD DE DE2"))
}

test "a manhole is removed only after its pipes" {
  with_server(() => {
    boss = supervisor()
    load_map(boss, "AB")
    manhole = each("A", "B")
    expect is_refused(boss.delete("/manholes/{manhole}"), "in_use")
    expect boss.delete("/pipes/AB").status() == 204
    expect boss.delete("/manholes/{manhole}").status() == 204
    expect boss.delete("/pipes/AB").status() == 404
  })
}
