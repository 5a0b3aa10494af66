import server/scenarios
import ./scenes {
  account_id, all_cleaned, delete_cleaning, hire_team, is_refused, load_map, pipes_in, plan,
  post_claim, post_cleaning, post_pipes, post_survey, post_targets, put_waiver, supervisor,
  survey_from, Team, with_server,
}

with scenarios

test "targets need a season, and have to be on the map" {
  with_server(() => {
    boss = supervisor()
    load_map(boss, "AB BC")
    expect is_refused(post_targets(boss, "AB"), "no_season")
    expect boss.post("/seasons", `{"name":"Spring"}`).int_at("season") == 1
    expect post_targets(boss, "AB CD").text_at("field") == "pipes[1]"
    expect pipes_in(boss.get("/targets")) == ""
  })
}

test "a waiver lasts until it's withdrawn, even if the target is loaded again" {
  with_server(() => {
    boss = plan("AB BC CD", targets: "AB BC")
    expect put_waiver(boss, "AB").status() == 204
    expect put_waiver(boss, "CD").status() == 404
    expect post_targets(boss, "AB").status() == 200
    expect pipes_in(boss.get("/targets?stage=waived")) == "AB"
    expect boss.delete("/targets/AB/waiver").status() == 204
    expect pipes_in(boss.get("/targets?stage=to_clean")) == "AB BC"
  })
}

test "a correction to the map reaches this season's target, and not an ended season's" {
  with_server(() => {
    boss = plan("AB BC", targets: "AB BC")
    expect boss.post("/seasons", `{"name":"Fall"}`).int_at("season") == 2
    expect post_targets(boss, "AB").status() == 200
    expect post_pipes(boss, "AB", length_ft: 250).status() == 200
    expect boss.delete("/pipes/BC").status() == 204

    expect boss.get("/targets").json_at("items.0.length_ft") == "250.0"
    expect boss.get("/targets?season=1").json_at("items.0.length_ft") == "300.0"
    expect pipes_in(boss.get("/targets?season=1")) == "AB BC"
    expect boss.get("/targets?season=3").status() == 404
    expect boss.get("/seasons").is_time_near("items.0.ended", 0s)
  })
}

test "a pipe stays on the map while it's a target" {
  with_server(() => {
    boss = plan("AB", targets: "AB")
    expect is_refused(boss.delete("/pipes/AB"), "in_use")
    expect boss.delete("/targets/AB").status() == 204
    expect boss.delete("/pipes/AB").status() == 204
  })
}

test "before the first season, work and reports are refused, and there's nothing to take back" {
  with_server(() => {
    Team { boss, jetter, .. } = hire_team(supervisor())
    load_map(boss, "AB")
    lists = "targets claims jobs/cleaning jobs/camera"
    reports = "summary unseen defects repeats lengths"
    reads = lists.words().map(path => boss.get("/{path}"))
      + reports.words().map(name => boss.get("/reports/{name}"))
    writes = [
      post_claim(jetter, "AB"),
      post_cleaning(jetter, "AB"),
      jetter.post("/pipes/AB/washes", ""),
    ]
    for reply in reads + writes {
      expect reply.status() == 409 and is_refused(reply, "no_season")
    }

    expect boss.get("/reports/summary?season=1").status() == 404
    expect delete_cleaning(boss, "AB").status() == 404 and boss.delete("/claims/x").status() == 404
    expect boss.delete("/crews/{account_id(boss, "/crews", "jet1")}").status() == 204
  })
}

test "a target can be restored though it isn't waived, and a second waiver replaces the first" {
  with_server(() => {
    boss = plan("AB", targets: "AB")
    expect boss.delete("/targets/AB/waiver").status() == 204
    for reason in ["buried", "flooded"] { expect put_waiver(boss, "AB", reason).status() == 204 }
    expect boss.get("/targets/AB").text_at("waiver") == "flooded"
  })
}

test "a withdrawn job doesn't hold up a new season, and is left behind with the old one" {
  with_server(() => {
    Team { boss, jetter, camera } = all_cleaned("AB BC")
    claim_id = post_claim(camera, "BC").text_at("id")
    washed = jetter.post("/pipes/AB/washes", "done")
    expect washed.status() == 200 and washed.json_at("spoiled") == `["BC"]`
    refusal = post_survey(camera, "BC", survey_from("A", 999))
    expect refusal.status() == 409 and is_refused(refusal, "withdrawn")

    expect boss.post("/seasons", `{"name":"Fall"}`).status() == 201
    expect camera.get("/claims").int_at("items.size") == 0
    expect camera.delete("/claims/{claim_id}").status() == 404
    expect boss.delete("/crews/{account_id(boss, "/crews", "cam1")}").status() == 204
    repeats = boss.get("/reports/repeats?season=1")
    expect pipes_in(repeats) == "BC" and repeats.text_at("items.0.spoiled_by") == "AB"
  })
}
