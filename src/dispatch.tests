// Runs generated seasons on the server and on a plain model, and compares them after each action.
// The model calls nothing of the server's. It keeps each pipe foot by foot, and finds spoiled
// cleanings from a log of washes.
import json
import server/scenarios { TestClient, day, kill, start, wait }
import ./scenes {
  column, new_crew, offered, pipes_in, plan, post_claim, post_cleaning, post_pipes, post_targets,
  put_waiver, with_server,
}

// A trunk that splits, rejoins and takes a side branch, in the order of the pipes' ids.
const map = "AB BC BD CE DE EG FC"
const feet = 4

type PipeNumber = Int where 0 <= it < 7
type CrewNumber = Int where 0 <= it < 4  // Crews 0 and 1 clean, and the others film.
type Reach = Int where 0 <= it <= feet
type Few = Int where 1 <= it <= 4

// How a survey goes, if the job is one.
data Trip { reach: Reach, meets_obstruction: Bool }

type Action =
  | add_target(PipeNumber)
  | toggle_waiver(PipeNumber)
  | emergency_wash(PipeNumber)
  | claim_any(CrewNumber, PipeNumber, Few)
  | claim_and_work(CrewNumber, PipeNumber, Few, Trip)
  | work(CrewNumber, Trip)
  | let_a_day_pass
  | crash

// A season has to be long to get as far as overlapping reversals.
type Actions = [Action; 100]

data ModelPipe {
  id: Text,
  is_target: Bool,
  is_waived: Bool = false,
  cleaned: (Int, Int)? = none,  // the size of the wash log just afterward, and the day
  holder: Int? = none,
  seen: [Bool; feet] = [false; feet],
  blocked_ends: List<Text> = [],
}

data Model {
  pipes: List<ModelPipe>,
  washes: List<Text> = [],
  today: Int = 0,
  claims: List<(Int, Text)> = [],  // each crew's jobs, in the order that it got them
}

fn is_above(upper: Str, lower: Str) -> Bool {
  upper[1] == lower[0] or map.words().any(next => next[0] == upper[1] and is_above(next, lower))
}

fn Model.stage(self, pipe: ModelPipe) -> Str {
  if pipe.is_waived { return "waived" }
  (washes_then, cleaned_on) = pipe.cleaned else return "to_clean"
  if @washes[washes_then..].any(washed => is_above(washed, pipe.id)) { return "to_clean" }
  if pipe.seen.all(foot => foot) { return "done" }
  if pipe.blocked_ends.size == 2 { return "blocked" }
  if @today - cleaned_on >= 2 { "to_clean" } else { "to_film" }
}

fn Model.wants(self, pipe: ModelPipe, crew: Int) -> Bool {
  pipe.is_target and @stage(pipe) == if crew < 2 { "to_clean" } else { "to_film" }
}

fn Model.is_held(self, pipe: ModelPipe) -> Bool { pipe.holder is some(crew) and @wants(pipe, crew) }

// Whether the crew may have this pipe, after the ones in `stretch`.
fn Model.may_take(self, pipe: ModelPipe, crew: Int, stretch: [Text]) -> Bool {
  waits = @pipes.any(
    other => is_above(other.id, pipe.id) and @wants(other, 0) and not stretch.has(other.id)
  )
  @wants(pipe, crew) and not @is_held(pipe) and (crew >= 2 or not waits)
}

fn Model.offers(self, crew: Int) -> List<Text> {
  @pipes.filter(pipe => @may_take(pipe, crew, [])).map(pipe => pipe.id)
}

fn Model.number_of(self, id: Str) -> Int {
  @pipes.find_where(pipe => pipe.id == id) else panic("it's on the map")
}

fn Model.claim_from(edit self, client: TestClient, crew: Int, first: Int, size: Int) {
  var stretch = List<Text>()
  var next: ModelPipe? = if @may_take(@pipes[first], crew, []) { @pipes[first] } else { none }
  while stretch.size < size and next is some(taken) {
    stretch.push(taken.id)
    next = @pipes.first_where(pipe => pipe.id[0] == taken.id[1] and @may_take(pipe, crew, stretch))
  }

  reply = post_claim(client, @pipes[first].id, size)
  if stretch.is_empty() {
    expect reply.status() == if @pipes[first].is_target { 409 } else { 404 }
    return
  }

  expect column(reply, "jobs", "pipe") == stretch
  for id in stretch {
    @pipes[@number_of(id)].holder = crew
    @claims.retain(((_, held)) => held != id)
    @claims.push((crew, id))
  }
}

// Does the crew's oldest job, and returns false if it has none.
fn Model.work(edit self, client: TestClient, crew: Int, trip: Trip) -> Bool {
  job = @claims.find_where(((holder, _)) => holder == crew) else return false
  id = @claims.remove(job).1
  var pipe = copy @pipes[@number_of(id)]
  if crew < 2 {
    expect post_cleaning(client, id).status() == 200
    @washes.push(id)
    pipe.cleaned = (@washes.size, @today)
  } else {
    from = start_of(pipe)
    survey = json.object().put("from", from).put("reached_ft", trip.reach)
    body = if trip.meets_obstruction { survey.put("obstruction", "roots") } else { survey }
    status = client.post("/targets/{id}/surveys", body.finish()).status()
    expect status == if @wants(pipe, crew) { 201 } else { 409 }
    if status == 409 { return true }
    for foot in 0..trip.reach {
      pipe.seen[if from == id[..1] { foot } else { feet - 1 - foot }] = true
    }

    if trip.meets_obstruction { pipe.blocked_ends.push(from) }
  }

  pipe.holder = none
  @pipes[@number_of(id)] = pipe
  true
}

fn start_of(pipe: ModelPipe) -> Text {
  if pipe.blocked_ends.has(pipe.id[..1]) { pipe.id[1..] } else { pipe.id[..1] }
}

fn Model.toggle_waiver(edit self, boss: TestClient, number: Int) {
  pipe = copy @pipes[number]
  reply = if pipe.is_waived {
    boss.delete("/targets/{pipe.id}/waiver")
  } else {
    put_waiver(boss, pipe.id)
  }

  expect reply.status() == if not pipe.is_target { 404 } else if @is_held(pipe) { 409 } else { 204 }
  if reply.status() == 204 { @pipes[number].is_waived = not pipe.is_waived }
}

fn Model.compare(self, boss: TestClient) {
  targets = @pipes.filter(pipe => pipe.is_target)
  listed = boss.get("/targets")
  expect column(listed, "items", "stage") == targets.map<Text>(pipe => @stage(pipe))
  for i, pipe in targets {
    expect listed.json_at("items.{i}.unseen_ft") == "{pipe.seen.count(foot => not foot)}.0"
  }

  expect offered(boss, "cleaning") == @offers(0).join(" ")
  repeats = targets.filter(pipe => pipe.cleaned is not none and @wants(pipe, 0))
  expect pipes_in(boss.get("/reports/repeats")) == repeats.map(pipe => pipe.id).join(" ")

  camera_jobs = boss.get("/jobs/camera")
  ids = column(camera_jobs, "jobs", "pipe")
  expect ids.sorted() == @offers(2)
  for i, id in ids {
    expect camera_jobs.text_at("jobs.{i}.filming.from") == start_of(@pipes[@number_of(id)])
    expect not ids[i..].any(later => is_above(later, id))
  }
}

test "the server agrees with a plain model of a season" (is_target: [Bool; 7], actions: Actions)
    with scenarios {
  set_time_limit(5m)
  with_server(() => {
    var model = Model { pipes: [] }
    for i, id in map.words().list() { model.pipes.push(ModelPipe { id, is_target: is_target[i] }) }
    targets = model.pipes.filter(pipe => pipe.is_target).map(pipe => pipe.id).join(" ")
    var boss = plan(map, targets, `{"name":"Spring","cleaning_valid_days":2}`)
    expect post_pipes(boss, map, length_ft: feet).status() == 200
    var crews =
      List.filled_by(4, i => new_crew(boss, "crew{i}", if i < 2 { "cleaning" } else { "camera" }))

    for action in actions {
      match action {
        :add_target(number) => {
          expect post_targets(boss, model.pipes[number].id).status() == 200
          model.pipes[number].is_target = true
        }
        :toggle_waiver(number) => model.toggle_waiver(boss, number)
        :emergency_wash(number) => {
          expect boss.post("/pipes/{model.pipes[number].id}/washes", "").status() == 200
          model.washes.push(model.pipes[number].id)
        }
        :claim_any(crew, number, size) => model.claim_from(crews[crew], crew, number, size)
        // Picking among the offers gets a season further than blind claims do.
        :claim_and_work(crew, pick, size, trip) => {
          offers = model.offers(crew)
          if offers.is_empty() { continue }
          model.claim_from(crews[crew], crew, model.number_of(offers[pick % offers.size]), size)
          while model.work(crews[crew], crew, trip) {}
        }
        :work(crew, trip) => _ = model.work(crews[crew], crew, trip)
        :let_a_day_pass => {
          wait(day)
          model.today += 1

          // A session lasts 30 days.
          if model.today % 25 == 0 {
            boss = scenes.supervisor()
            crews = List.filled_by(4, i => scenes.log_in("crew{i}"))
          }
        }
        :crash => {
          kill()
          start([])
        }
      }

      model.compare(boss)
    }
  })
}
