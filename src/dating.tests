// Cleaning reports that say when the work was done.
import tasks
import time
import server/scenarios { TestClient, move_clock }
import ./scenes {
  claimed, column, delete_cleaning, hire_team, is_bad_field, is_refused, load_map, offered,
  open_season, pipes_in, post_cleaning, post_cleaning_at, post_pipes, post_targets,
  post_turned_pipe, supervisor, Team, week_season, with_and_without_restart, with_server,
}

with scenarios

// A time in March 2027, as the server shows it.
fn march(day: Int, time_of_day: Str) -> Text { "2027-03-{day.zero_pad(2)}T{time_of_day}.000Z" }

// A request takes a few milliseconds, so a time from the server's clock is compared by its second.
fn second_of(shown: Str) -> Text { "{shown[..19]}.000Z" }

fn set_clock(to: Str) {
  wanted = time.parse(to) else panic("a test gives a valid time")

  // The clock moves by whole milliseconds, so start from the beginning of one.
  _ = tasks.sleep(Clock.now().round_up(1ms) - Clock.now())
  move_clock(wanted - Clock.now().round_down(1ms))
}

// The season starts at 08:00 on 1 March, and every pipe is a target.
fn planned(pipes: Str, season: Str = open_season) -> Team {
  team = hire_team(supervisor())
  load_map(team.boss, pipes)
  set_clock(march(1, "08:00:00"))
  expect team.boss.post("/seasons", season).status() == 201
  expect post_targets(team.boss, pipes).status() == 200
  team
}

// jet1 holds AB, BC and CD.
fn claimed_trunk(season: Str = week_season) -> Team {
  team = planned("AB BC CD", season)
  expect claimed(team.jetter, "AB", 3) == "AB BC CD"
  team
}

// At 17:00, they're reported as cleaned at 09:00, 10:30 and 12:00.
fn reported_trunk() -> Team {
  team = claimed_trunk()
  set_clock(march(1, "17:00:00"))
  for (pipe, at) in [("AB", "09:00:00"), ("BC", "10:30:00"), ("CD", "12:00:00")] {
    reply = post_cleaning_at(team.jetter, pipe, march(1, at))
    expect reply.status() == 200 and reply.json_at("spoiled") == "[]"
  }

  team
}

fn stages(client: TestClient) -> Text { column(client.get("/targets"), "items", "stage").join(" ") }

// Returns each repeat, as in "BC spoiled by AB since …".
fn repeats(client: TestClient) -> List<Text> {
  listed = client.get("/reports/repeats")
  List.filled_by(listed.int_at("items.size"), i => {
    since = second_of(listed.text_at("items.{i}.since"))
    reason = listed.text_at("items.{i}.reason")
    cause = if reason == "spoiled" { " by {listed.text_at("items.{i}.spoiled_by")}" } else { "" }
    "{listed.text_at("items.{i}.pipe")} {reason}{cause} since {since}"
  })
}

test "a cleaning is dated by the time that its report gives" {
  with_server(() => {
    boss = reported_trunk().boss
    with_and_without_restart()
    expect stages(boss) == "to_film to_film to_film"
    expect column(boss.get("/targets"), "items", "cleaned_at")
      == [march(1, "09:00:00"), march(1, "10:30:00"), march(1, "12:00:00")]
    expect boss.get("/jobs/camera").text_at("jobs.0.filming.valid_until") == march(8, "09:00:00")
  })
}

test "the season's days count from when the work was done" {
  with_server(() => {
    boss = reported_trunk().boss
    set_clock(march(8, "08:59:59"))
    expect offered(boss, "camera") == "AB BC CD"
    set_clock(march(8, "09:00:00"))
    expect offered(boss, "camera") == "BC CD" and stages(boss) == "to_clean to_film to_film"
    expect repeats(boss) == ["AB stale since {march(8, "09:00:00")}"]
  })
}

test "a cleaning whose days have run out is accepted, and is stale at once" {
  with_server(() => {
    Team { boss, jetter, .. } = claimed_trunk()
    set_clock(march(10, "08:00:00"))
    expect post_cleaning_at(jetter, "AB", march(2, "08:00:00")).status() == 200
    expect boss.get("/targets/AB").text_at("stage") == "to_clean"
    expect repeats(boss) == ["AB stale since {march(9, "08:00:00")}"]
    expect offered(boss, "cleaning") == "AB" and offered(boss, "camera") == ""
    expect column(jetter.get("/claims"), "items", "status") == ["waiting", "waiting"]
  })
}

test "with no limit of days, a late report's cleaning is valid" {
  with_server(() => {
    Team { boss, jetter, .. } = claimed_trunk(open_season)
    set_clock(march(10, "08:00:00"))
    expect post_cleaning_at(jetter, "AB", march(2, "08:00:00")).status() == 200
    expect boss.get("/targets/AB").text_at("stage") == "to_film"
    expect column(jetter.get("/claims"), "items", "status") == ["ready", "waiting"]
  })
}

test "a time has to be readable, and lie between the season's start and the server's clock" {
  with_server(() => {
    Team { boss, jetter, .. } = claimed_trunk()
    expect boss.get("/seasons").text_at("items.0.started") == march(1, "08:00:00")
    bad_times = "2027-03-01T17:00:01Z 2027-03-01T07:59:59Z 2027-03-01T09:00:00 2027-03-01 yesterday"
    set_clock(march(1, "17:00:00"))
    for at in bad_times.words().list() + ["2027-03-01T07:59:59.999Z", "9999-12-31T23:59:59Z", ""] {
      expect is_bad_field(post_cleaning_at(jetter, "AB", at), "cleaned_at")
      expect boss.get("/targets/AB").text_at("stage") == "to_clean"
      expect column(jetter.get("/claims"), "items", "job.pipe") == ["AB", "BC", "CD"]
    }

    expect post_cleaning_at(jetter, "AB", "2027-03-01T08:00:00Z").status() == 200
    expect post_cleaning_at(jetter, "BC", "2027-03-01T17:00:00Z").status() == 200

    // This is within the millisecond that the server's clock shows.
    set_clock(march(1, "18:00:00"))
    expect post_cleaning_at(jetter, "CD", "2027-03-01T18:00:00.000900Z").status() == 200
    expect boss.get("/targets/CD").text_at("cleaned_at") == march(1, "18:00:00")
  })
}

test "a time may have an offset, and a report with none is dated by its arrival" {
  with_server(() => {
    Team { boss, jetter, .. } = claimed_trunk()
    set_clock(march(1, "17:00:00"))
    _ = post_cleaning_at(jetter, "AB", "2027-03-01T04:00:00-05:00")
    _ = jetter.post("/targets/BC/cleaning", `{}`)
    _ = post_cleaning(jetter, "CD")
    shown = column(boss.get("/targets"), "items", "cleaned_at")
    expect shown[0] == "2027-03-01T09:00:00.000Z"
    expect shown[1..].map(at => second_of(at)) == [march(1, "17:00:00"), march(1, "17:00:00")]
  })
}

test "the pipes below a late report are spoiled since the report" {
  with_server(() => {
    Team { boss, jetter, .. } = reported_trunk()
    set_clock(march(2, "08:00:00"))
    expect delete_cleaning(boss, "AB").status() == 204 and claimed(jetter, "AB") == "AB"
    since = march(2, "17:00:00")
    set_clock(since)
    expect post_cleaning_at(jetter, "AB", march(2, "09:00:00")).json_at("spoiled") == `["BC","CD"]`
    expect repeats(boss) == ["BC spoiled by AB since {since}", "CD spoiled by AB since {since}"]
    expect stages(boss) == "to_film to_clean to_clean"
    expect boss.get("/jobs/camera").text_at("jobs.0.filming.valid_until") == march(9, "09:00:00")
  })
}

test "a dated report still comes from the top, and from the crew that holds the stretch" {
  with_server(() => {
    Team { jetter, camera, .. } = claimed_trunk()
    expect is_refused(post_cleaning_at(jetter, "BC", march(1, "08:00:00")), "out_of_order")
    expect is_refused(post_cleaning_at(camera, "AB", march(1, "08:00:00")), "not_held")
  })
}

test "a survey and any other wash can't be dated" {
  with_server(() => {
    Team { boss, jetter, camera } = reported_trunk()
    _ = claimed(camera, "AB")
    survey = `{"from":"A","reached_ft":300,"cleaned_at":"2027-03-01T13:00:00Z"}`
    expect camera.post("/targets/AB/surveys", survey).status() == 400

    set_clock(march(1, "18:00:00"))
    _ = jetter.post("/pipes/BC/washes", `{"cleaned_at":"2027-03-01T09:00:00Z"}`)
    expect repeats(boss) == ["CD spoiled by BC since {march(1, "18:00:00")}"]
  })
}

fn wash(client: TestClient, pipe: Str, at: Str) {
  set_clock(at)
  expect client.post("/pipes/{pipe}/washes", "").status() == 200
}

test "a wash between the work and its report spoils the cleaning, as if that had come on time" {
  with_server(() => {
    Team { boss, jetter, .. } = claimed_trunk()
    wash(boss, "AB", march(1, "11:00:00"))
    wash(boss, "AB", march(1, "11:30:00"))
    with_and_without_restart()
    set_clock(march(1, "17:00:00"))
    for (pipe, at) in [("AB", "09:00:00"), ("BC", "10:30:00"), ("CD", "12:00:00")] {
      expect post_cleaning_at(jetter, pipe, march(1, at)).json_at("spoiled") == "[]"
    }

    expect repeats(boss) == ["BC spoiled by AB since {march(1, "11:00:00")}"]
    expect offered(boss, "camera") == "AB CD" and offered(boss, "cleaning") == "BC"
  })
}

test "a cleaning is spoiled by a later one above it, and not by one at the same time" {
  with_server(() => {
    Team { boss, jetter, .. } = claimed_trunk()
    set_clock(march(1, "17:00:00"))
    _ = post_cleaning_at(jetter, "AB", march(1, "12:00:00"))
    _ = post_cleaning_at(jetter, "BC", "2027-03-01T11:59:59.999Z")
    _ = post_cleaning_at(jetter, "CD", march(1, "12:00:00"))
    expect repeats(boss) == ["BC spoiled by AB since {march(1, "17:00:00")}"]
    expect stages(boss) == "to_film to_clean to_film"
  })
}

test "a repeated stretch that's reported late isn't spoiled by its own reports" {
  with_server(() => {
    Team { boss, jetter, .. } = reported_trunk()
    set_clock(march(12, "08:00:00"))
    expect claimed(jetter, "AB", 3) == "AB BC CD"
    set_clock(march(15, "08:00:00"))
    expect post_cleaning_at(jetter, "AB", march(12, "09:00:00")).json_at("spoiled") == `["BC","CD"]`
    _ = post_cleaning_at(jetter, "BC", march(12, "10:00:00"))
    _ = post_cleaning_at(jetter, "CD", march(12, "11:00:00"))
    expect offered(boss, "camera") == "AB BC CD"
  })
}

test "a spoiled pipe can't be made clean by a date before the wash, even after a strike" {
  with_server(() => {
    Team { boss, jetter, .. } = reported_trunk()
    wash(boss, "AB", march(2, "11:00:00"))
    if each(false, true) { expect delete_cleaning(boss, "BC").status() == 204 }
    expect claimed(jetter, "BC") == "BC"
    expect post_cleaning_at(jetter, "BC", march(2, "10:00:00")).status() == 200
    expect repeats(boss)[0] == "BC spoiled by AB since {march(2, "11:00:00")}"
    expect offered(boss, "camera") == "AB"
  })
}

test "a late report is spoiled from any way above, even by a pipe that's gone, but not from beside" {
  with_server(() => {
    Team { boss, jetter, .. } = claimed_trunk()
    _ = post_pipes(boss, "EF FC EG")
    wash(boss, "EG", march(1, "13:00:00"))
    wash(boss, "EF", march(1, "14:00:00"))
    expect boss.delete("/pipes/EF").status() == 204
    for pipe in ["AB", "BC", "CD"] { _ = post_cleaning_at(jetter, pipe, march(1, "09:00:00")) }
    expect repeats(boss) == ["CD spoiled by EF since {march(1, "14:00:00")}"]
  })
}

test "a cleaning that's spoiled at once still spoils what's below it" {
  with_server(() => {
    Team { boss, jetter, .. } = reported_trunk()
    _ = (delete_cleaning(boss, "BC"), claimed(jetter, "BC"))
    expect post_cleaning_at(jetter, "BC", march(1, "08:30:00")).json_at("spoiled") == `["CD"]`
    expect stages(boss) == "to_film to_clean to_clean"
  })
}

test "a report with no time is valid, even if the clock has been set back since a wash above" {
  with_server(() => {
    Team { boss, jetter, .. } = claimed_trunk()
    set_clock(march(1, "17:00:00"))
    _ = post_cleaning(jetter, "AB")
    set_clock(march(1, "16:00:00"))
    _ = post_cleaning(jetter, "BC")
    expect stages(boss) == "to_film to_film to_clean"
  })
}

test "when a wash races a late report below it, the cleaning is spoiled whichever comes first" {
  with_server(() => {
    Team { boss, jetter, .. } = claimed_trunk()
    set_clock(march(1, "17:00:00"))
    _ = post_cleaning_at(jetter, "AB", march(1, "09:00:00"))
    statuses = simulate(only: [], () => tasks.map_index(2, i => {
      if i == 0 {
        post_cleaning_at(jetter, "BC", march(1, "10:30:00")).status()
      } else {
        boss.post("/pipes/AB/washes", "").status()
      }
    }))

    expect statuses == [200, 200] and pipes_in(boss.get("/reports/repeats")) == "BC"
  })
}

fn clean_at(crew: TestClient, pipe: Str, time_of_day: Str) {
  expect claimed(crew, pipe) == pipe
  expect post_cleaning_at(crew, pipe, march(1, time_of_day)).status() == 200
}

test "a pipe that was mapped backward isn't spoiled by its own wash" {
  with_server(() => {
    Team { boss, jetter, .. } = planned("EF")
    if each(true, false) {
      _ = claimed(jetter, "EF")
      set_clock(march(1, "10:00:00"))
      expect jetter.post("/targets/EF/cleaning", `{}`).status() == 200
      expect delete_cleaning(boss, "EF").status() == 204
    } else {
      wash(boss, "EF", march(1, "10:00:00"))
    }

    expect post_turned_pipe(boss, "EF").status() == 200
    clean_at(jetter, "EF", "09:00:00")
    expect stages(boss) == "to_film" and repeats(boss).is_empty()
    expect boss.get("/targets/EF").text_at("cleaned_at") == march(1, "09:00:00")
  })
}

test "a pipe's own wash doesn't hide another's, at the same time and into the same manhole" {
  with_server(() => {
    Team { boss, jetter, .. } = planned("DF EF")
    set_clock(march(1, "11:00:00"))
    for pipe in each("EF DF", "DF EF").words() { clean_at(jetter, pipe, "10:00:00") }
    expect delete_cleaning(boss, "EF").status() == 204
    expect post_turned_pipe(boss, "EF").status() == 200
    with_and_without_restart()
    clean_at(jetter, "EF", "09:00:00")
    expect repeats(boss) == ["EF spoiled by DF since {march(1, "11:00:00")}"]
    expect offered(boss, "camera") == "DF"
  })
}

test "of washes at one time and into one manhole, a repeat names the first to be reported" {
  with_server(() => {
    Team { boss, jetter, .. } = planned("DF EF FG")
    set_clock(march(1, "11:00:00"))
    (first, second) = each(("DF", "EF"), ("EF", "DF"))
    for pipe in [first, second] { clean_at(jetter, pipe, "10:00:00") }
    clean_at(jetter, "FG", "09:00:00")
    expect repeats(boss) == ["FG spoiled by {first} since {march(1, "11:00:00")}"]
  })
}
