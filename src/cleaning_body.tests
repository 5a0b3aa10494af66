// What a cleaning report's body may be. A time that's dropped can send a camera into a dirty pipe.
import gzip
import time
import server/scenarios { BodyType, Reply, TestClient, hour, minute, wait }
import ./scenes {
  claimed, column, delete_cleaning, hire_team, is_bad_field, is_refused, new_crew, offered,
  pipes_in, plan, post_cleaning_at, saved_work, Team, with_server,
}

with scenarios

fn time_now() -> Moment { Clock.now().round_down(1ms) }

fn in_utf16(ascii: [u8]) -> List<u8> { ascii.flat_map<u8>(byte => [byte, 0]) }

fn post_report(crew: TestClient, pipe: Str, body: [u8]) -> Reply {
  crew.call_with_bytes("POST", "/targets/{pipe}/cleaning", body)
}

fn held_jobs(crew: TestClient) -> List<Text> { column(crew.get("/claims"), "items", "job.pipe") }

test "a report whose time might be missed is refused, and the crew can send it again" {
  with_server(() => {
    boss = plan("AB BC", targets: "BC")
    jetter = new_crew(boss, "jet1", "cleaning")
    _ = claimed(jetter, "BC")
    wait(hour)
    plain = `{"cleaned_at":"#"}`.replace("#", "{time_now()}")
    wait(hour)
    expect boss.post("/pipes/AB/washes", "").status() == 200
    wait(hour)

    zipper = jetter.with_header("content-encoding", "gzip")
    expect post_report(zipper, "BC", gzip.compress(plain)).status() == 415
    expect post_report(jetter, "BC", in_utf16(plain)).status() == 400
    for body in [
      plain.replace("cleaned_at", "cleanedAt"),
      `{"report":#}`.replace("#", plain),
      plain.replace("}", `,"note":"muddy"}`),
      `{"cleaned\u005fat":"yesterday"}`,
      "done",
      "[]",
    ] {
      expect post_report(jetter, "BC", body).status() == 400
      expect held_jobs(jetter) == ["BC"] and pipes_in(boss.get("/reports/repeats")) == ""
    }

    expect post_report(jetter, "BC", plain).status() == 200
    repeats = boss.get("/reports/repeats")
    expect pipes_in(repeats) == "BC" and repeats.text_at("items.0.spoiled_by") == "AB"
    expect offered(boss, "camera") == ""
  })
}

// Whether the pipe is ready to film, and was cleaned between that time and now.
fn is_cleaned_since(boss: TestClient, pipe: Str, since: Moment) -> Bool {
  record = boss.get("/targets/{pipe}")
  record.text_at("stage") == "to_film"
    and time.parse(record.text_at("cleaned_at")) is some(at)
    and since <= at <= Clock.now()
}

test "a report with no time is dated by its arrival, and an escaped name is still read" {
  with_server(() => {
    boss = plan("AB BC CD DE", targets: "AB BC CD DE")
    jetter = new_crew(boss, "jet1", "cleaning")
    _ = claimed(jetter, "AB", 4)
    for (pipe, body) in [("AB", ""), ("BC", `{}`), ("CD", `{"cleaned_at":null}`)] {
      wait(minute)
      sent = time_now()
      reply =
        jetter.post("/targets/{pipe}/cleaning", body, if pipe == "BC" { :form } else { :json })
      expect reply.status() == 200 and is_cleaned_since(boss, pipe, sent)
    }

    finished = time_now() + 30s
    wait(minute)
    escaped = `{"cleaned\u005fat":"#"}`.replace("#", "{finished}")
    expect post_report(jetter, "DE", escaped).status() == 200
    record = boss.get("/targets/DE")
    expect record.text_at("stage") == "to_film"
    expect time.parse(record.text_at("cleaned_at")) == finished
  })
}

test "a body that's in the wrong form is refused, whether or not it has a time" {
  with_server(() => {
    Team { boss, jetter, .. } = hire_team(plan("AB", targets: "AB"))
    _ = claimed(jetter, "AB")
    wait(hour)
    path = "/targets/AB/cleaning"
    expect is_bad_field(jetter.post(path, `{"cleaned_at":1803891600}`), "cleaned_at")
    expect is_bad_field(jetter.post(path, `{"cleaned_at":"2027-03-01T09:30:00Z"`), "cleaned_at")
    expect is_bad_field(jetter.post(path, "cleaned_at=2027-03-01T09:30:00Z", :form), "cleaned_at")

    body_type: BodyType = each(:json, :form)
    expect is_bad_field(jetter.post(path, `{"truck":7}`, body_type), "truck")
    for body in ["null", "done"] { expect jetter.post(path, body, body_type).status() == 400 }

    sent = time_now()
    expect jetter.post(path, `{"cleaned_at":null}`, body_type).status() == 200
    expect is_cleaned_since(boss, "AB", sent)
  })
}

test "a body that can't be read is refused first, and a time that's out of range last" {
  with_server(() => {
    Team { jetter, camera, .. } = hire_team(plan("AB BC", targets: "AB BC"))
    expect claimed(jetter, "AB", 2) == "AB BC"
    ahead = "{time_now() + hour}"
    expect post_cleaning_at(camera, "AB", "yesterday").status() == 400
    not_held = post_cleaning_at(camera, "AB", ahead)
    expect not_held.status() == 409 and is_refused(not_held, "not_held")
    too_soon = post_cleaning_at(jetter, "BC", ahead)
    expect too_soon.status() == 409 and is_refused(too_soon, "out_of_order")
    expect is_bad_field(post_cleaning_at(jetter, "AB", ahead), "cleaned_at")
    expect post_cleaning_at(jetter, "ZZ", "yesterday").status() == 400
    expect post_report(jetter, "ZZ", `{}`).status() == 404

    stray = post_report(jetter, "AB", `{"truck":7}`)
    expect is_bad_field(stray, "truck") and is_refused(stray, "unknown_name")
    listed = post_report(jetter, "AB", "[]")
    expect is_bad_field(listed, "cleaned_at") and is_refused(listed, "bad_request")
    expect held_jobs(jetter) == ["AB", "BC"]
  })
}

// A body is built from parts, so that the test knows what it says without reading it.
type Name = plain | escaped | other(OtherName)
type OtherName = camel | capitals | padded | note
type Value = time | null | word | number | in_list
type Members = List<(Name, Value)> where it.size <= 2
type Shape = object | spaced | nested | listed | cut_short | doubled | blank
type Encoding = utf8 | utf16 | gzip
type ContentType = json | form | text

// Half of them are sent as they should be, and the others are damaged in some way.
data Report { members: Members, damage: (Shape, Encoding)?, content_type: ContentType }

table spelling(name: Name) -> Str {
  :plain            => "cleaned_at"
  :escaped          => `cleaned\u005fat`
  :other(:camel)    => "cleanedAt"
  :other(:capitals) => "CLEANED_AT"
  :other(:padded)   => "cleaned_at "
  :other(:note)     => "note"
}

table template(value: Value) -> Str {
  :time    => `"#"`
  :null    => "null"
  :word    => `"yesterday"`
  :number  => "1803891600"
  :in_list => `["#"]`
}

table layout(shape: Shape) -> Str {
  :object    => `{#}`
  :spaced    => " \{ # \}\r\n"
  :nested    => `{"report":{#}}`
  :listed    => `[{#}]`
  :cut_short => `{#`
  :doubled   => `{}{#}`
  :blank     => " "
}

table media_type(content_type: ContentType) -> Str {
  :json => "application/json"
  :form => "application/x-www-form-urlencoded"
  :text => "text/plain"
}

fn Report.send(self, crew: TestClient, finished: Moment) -> Reply {
  (shape, encoding) = @damage else (Shape.object, Encoding.utf8)
  members = @members.map<Text>(((name, value)) => {
    "\"{spelling(name)}\":{template(value).replace("#", "{finished}")}"
  })

  text = layout(shape).replace("#", members.join(","))
  client = crew.with_header("content-type", media_type(@content_type))
  match encoding {
    :utf8 => post_report(client, "AB", text)
    :utf16 => post_report(client, "AB", in_utf16(text))
    :gzip => post_report(client.with_header("content-encoding", "gzip"), "AB", gzip.compress(text))
  }
}

type Outcome = by_arrival | by_its_time | refused(Int)

fn Report.outcome(self) -> Outcome {
  match @damage {
    some((_, :gzip)) => :refused(415)
    none | some((:object | :spaced, :utf8)) => match @members {
      [] | [(:plain | :escaped, :null)] => :by_arrival
      [(:plain | :escaped, :time)] => :by_its_time
      else => :refused(400)
    }
    else => :refused(400)
  }
}

test "a report is dated by its arrival only if it plainly gives no time, and a refusal saves nothing" (
  reports: [Report; 25],
) {
  set_time_limit(120s)
  with_server(() => {
    boss = plan("AB", targets: "AB")
    jetter = new_crew(boss, "jet1", "cleaning")
    finished = time_now()
    wait(1s)
    _ = claimed(jetter, "AB")
    for report in reports {
      (before, sent) = (saved_work(), time_now())
      status = report.send(jetter, finished).status()
      match report.outcome() {
        :refused(expected) => {
          expect status == expected and saved_work() == before
          continue
        }
        :by_arrival => expect status == 200 and is_cleaned_since(boss, "AB", sent)
        :by_its_time => expect time.parse(boss.get("/targets/AB").text_at("cleaned_at")) == finished
      }

      expect delete_cleaning(boss, "AB").status() == 204 and claimed(jetter, "AB") == "AB"
    }
  })
}
