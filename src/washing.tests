import server/scenarios
import ./scenes {
  claimed, clean, column, is_refused, new_crew, offered, pipes_in, plan, post_cleaning,
  post_targets, put_waiver, with_server,
}

with scenarios

test "a stretch is reported from the top down, once, by the crew that holds it" {
  with_server(() => {
    boss = plan("AB BC CD", targets: "AB BC CD")
    (one, two) = (new_crew(boss, "jet1", "cleaning"), new_crew(boss, "jet2", "cleaning"))
    _ = claimed(one, "AB", 2)
    expect is_refused(post_cleaning(each(two, boss), "AB"), "not_held")
    expect is_refused(post_cleaning(one, "BC"), "out_of_order")
    expect post_cleaning(one, "AB").json_at("spoiled") == "[]"
    expect is_refused(post_cleaning(one, "AB"), "not_held")
    expect offered(two, "cleaning") == ""

    expect post_cleaning(one, "BC").status() == 200
    expect offered(two, "cleaning") == "CD"
    expect column(boss.get("/targets?stage=to_film"), "items", "cleaned_by") == ["jet1", "jet1"]
    expect one.get("/claims").int_at("items.size") == 0
  })
}

test "a target that's added late spoils what's below it, and nothing beside it" {
  with_server(() => {
    boss = plan("AB BC CD DE DF GD", targets: "CD DE DF GD")
    crew = new_crew(boss, "jet1", "cleaning")
    clean(crew, "CD GD DE DF")
    _ = post_targets(boss, "AB")
    _ = claimed(crew, "AB")
    expect post_cleaning(crew, "AB").json_at("spoiled") == `["CD","DE","DF"]`

    repeats = boss.get("/reports/repeats")
    expect pipes_in(repeats) == "CD DE DF" and repeats.text_at("items.2.spoiled_by") == "AB"
    expect offered(crew, "cleaning") == "CD"
    clean(crew, "CD DE")
    expect pipes_in(boss.get("/reports/repeats")) == "DF"
  })
}

test "an emergency wash spoils what's below, and isn't the pipe's own cleaning" {
  with_server(() => {
    boss = plan("AB BC CD", targets: "AB BC CD")
    crew = new_crew(boss, "jet1", "cleaning")
    _ = put_waiver(boss, "AB")
    clean(crew, "BC CD")
    expect new_crew(boss, "cam1", "camera").post("/pipes/BC/washes", "").status() == 403
    expect crew.post("/pipes/BC/washes", "").json_at("spoiled") == `["CD"]`
    expect boss.post("/pipes/AB/washes", "").json_at("spoiled") == `["BC"]`
    _ = boss.delete("/targets/AB/waiver")
    expect offered(crew, "cleaning") == "AB"
  })
}

test "a waiver doesn't shelter a cleaning from a wash" {
  with_server(() => {
    boss = plan("AB BC", targets: "BC")
    clean(new_crew(boss, "jet1", "cleaning"), "BC")
    _ = put_waiver(boss, "BC")
    _ = boss.post("/pipes/AB/washes", "")
    expect pipes_in(boss.get("/reports/repeats")) == ""
    _ = boss.delete("/targets/BC/waiver")
    expect pipes_in(boss.get("/reports/repeats")) == "BC"
  })
}

test "a job that's overtaken by a new target above it waits, but its wash is still recorded" {
  with_server(() => {
    boss = plan("AB BC CD", targets: "CD")
    crew = new_crew(boss, "jet1", "cleaning")
    clean(crew, "CD")
    _ = post_targets(boss, "BC")
    _ = claimed(crew, "BC")
    _ = post_targets(boss, "AB")
    expect crew.get("/claims").text_at("items.0.status") == "waiting"
    expect post_cleaning(crew, "BC").json_at("spoiled") == `["CD"]`
  })
}
