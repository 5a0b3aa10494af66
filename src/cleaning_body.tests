// What a cleaning report's body may be. A time that's dropped can send a camera into a dirty pipe.
import gzip
import time
import server/scenarios { Reply, TestClient, hour, minute, wait }
import ./scenes { claimed, column, new_crew, offered, pipes_in, plan, with_server }

with scenarios

fn time_now() -> Moment { Clock.now().round_down(1ms) }

fn in_utf16(ascii: [u8]) -> List<u8> { ascii.flat_map<u8>(byte => [byte, 0]) }

fn post_report(crew: TestClient, pipe: Str, body: [u8]) -> Reply {
  crew.call_with_bytes("POST", "/targets/{pipe}/cleaning", body)
}

fn held_jobs(crew: TestClient) -> List<Text> { column(crew.get("/claims"), "items", "job.pipe") }

test "a report whose time might be missed is refused, and the crew can send it again" {
  with_server(() => {
    boss = plan("AB BC", targets: "BC")
    jetter = new_crew(boss, "jet1", "cleaning")
    _ = claimed(jetter, "BC")
    wait(hour)
    plain = `{"cleaned_at":"#"}`.replace("#", "{time_now()}")
    wait(hour)
    expect boss.post("/pipes/AB/washes", "").status() == 200
    wait(hour)

    zipper = jetter.with_header("content-encoding", "gzip")
    expect post_report(zipper, "BC", gzip.compress(plain)).status() == 415
    expect post_report(jetter, "BC", in_utf16(plain)).status() == 400
    for body in [
      plain.replace("cleaned_at", "cleanedAt"),
      `{"report":#}`.replace("#", plain),
      plain.replace("}", `,"note":"muddy"}`),
      `{"cleaned\u005fat":"yesterday"}`,
      "done",
      "[]",
    ] {
      expect post_report(jetter, "BC", body).status() == 400
      expect held_jobs(jetter) == ["BC"] and pipes_in(boss.get("/reports/repeats")) == ""
    }

    expect post_report(jetter, "BC", plain).status() == 200
    repeats = boss.get("/reports/repeats")
    expect pipes_in(repeats) == "BC" and repeats.text_at("items.0.spoiled_by") == "AB"
    expect offered(boss, "camera") == ""
  })
}

// Whether the pipe is ready to film, and was cleaned between that time and now.
fn is_cleaned_since(boss: TestClient, pipe: Str, since: Moment) -> Bool {
  record = boss.get("/targets/{pipe}")
  record.text_at("stage") == "to_film"
    and time.parse(record.text_at("cleaned_at")) is some(at)
    and since <= at <= Clock.now()
}

test "a report with no time is dated by its arrival, and an escaped name is still read" {
  with_server(() => {
    boss = plan("AB BC CD DE", targets: "AB BC CD DE")
    jetter = new_crew(boss, "jet1", "cleaning")
    _ = claimed(jetter, "AB", 4)
    for (pipe, body) in [("AB", ""), ("BC", `{}`), ("CD", `{"cleaned_at":null}`)] {
      wait(minute)
      sent = time_now()
      reply =
        jetter.post("/targets/{pipe}/cleaning", body, if pipe == "BC" { :form } else { :json })
      expect reply.status() == 200 and is_cleaned_since(boss, pipe, sent)
    }

    finished = time_now() + 30s
    wait(minute)
    escaped = `{"cleaned\u005fat":"#"}`.replace("#", "{finished}")
    expect post_report(jetter, "DE", escaped).status() == 200
    record = boss.get("/targets/DE")
    expect record.text_at("stage") == "to_film"
    expect time.parse(record.text_at("cleaned_at")) == finished
  })
}
