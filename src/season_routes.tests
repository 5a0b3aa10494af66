import server/scenarios
import ./scenes {
  is_refused, load_map, pipes_in, plan, post_pipes, post_targets, put_waiver, supervisor,
  with_server,
}

with scenarios

test "targets need a season, and have to be on the map" {
  with_server(() => {
    boss = supervisor()
    load_map(boss, "AB BC")
    expect is_refused(post_targets(boss, "AB"), "no_season")
    expect boss.post("/seasons", `{"name":"Spring"}`).int_at("season") == 1
    expect post_targets(boss, "AB CD").text_at("field") == "pipes[1]"
    expect pipes_in(boss.get("/targets")) == ""
  })
}

test "a waiver lasts until it's withdrawn, even if the target is loaded again" {
  with_server(() => {
    boss = plan("AB BC CD", targets: "AB BC")
    expect put_waiver(boss, "AB").status() == 204
    expect put_waiver(boss, "CD").status() == 404
    expect post_targets(boss, "AB").status() == 200
    expect pipes_in(boss.get("/targets?stage=waived")) == "AB"
    expect boss.delete("/targets/AB/waiver").status() == 204
    expect pipes_in(boss.get("/targets?stage=to_clean")) == "AB BC"
  })
}

test "a correction to the map reaches this season's target, and not an ended season's" {
  with_server(() => {
    boss = plan("AB BC", targets: "AB BC")
    expect boss.post("/seasons", `{"name":"Fall"}`).int_at("season") == 2
    expect post_targets(boss, "AB").status() == 200
    expect post_pipes(boss, "AB", length_ft: 250).status() == 200
    expect boss.delete("/pipes/BC").status() == 204

    expect boss.get("/targets").json_at("items.0.length_ft") == "250.0"
    expect boss.get("/targets?season=1").json_at("items.0.length_ft") == "300.0"
    expect pipes_in(boss.get("/targets?season=1")) == "AB BC"
    expect boss.get("/targets?season=3").status() == 404
    expect boss.get("/seasons").is_time_near("items.0.ended", 0s)
  })
}

test "a pipe stays on the map while it's a target" {
  with_server(() => {
    boss = plan("AB", targets: "AB")
    expect is_refused(boss.delete("/pipes/AB"), "in_use")
    expect boss.delete("/targets/AB").status() == 204
    expect boss.delete("/pipes/AB").status() == 204
  })
}
