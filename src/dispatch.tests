// Runs generated seasons on the server and on a plain model, and compares them after each action.
// The model calls nothing of the server's. It looks at each pipe foot by foot, and finds spoiled
// cleanings from a log of washes.
import json { Json }
import server/scenarios { Reply, TestClient, day, kill, start, wait }
import ./scenes {
  column, DefectBody, is_refused, load_map, MeetingBody, new_crew, offered, PipeRow, pipes_in,
  post_claim, post_cleaning, post_cleaning_at, post_pipe_rows, post_survey, post_targets,
  put_waiver, supervisor, survey_from, SurveyBody, Tenths, with_server,
}

// The pipes are P0 to P6, and the manholes A to H.
type PipeNumber = Int where 0 <= it < 7
type ManholeNumber = Int where 0 <= it < 8
type CrewNumber = Int where 0 <= it < 4  // Crews 0 and 1 clean, and the others film.
type Few = Int where 1 <= it <= 4
type PipeFeet = Int where 3 <= it <= 5
type Reach = Int where 0 <= it <= 5
type Counter = Int where 0 <= it <= 12  // This goes far enough to dispute any of these pipes.
type Lateness = Int where 0 <= it <= 8  // how many washes have been reported since the work

// How a survey goes, if the job is one. The camera sees the flaws that it reaches.
data Trip { reach: Reach, meets_obstruction: Bool, way_in: Few, flaws: [Flaw; 3] }
data Flaw { distance: Reach, is_crack: Bool, grade: Few }

// A crew's word that it got through, or that it met one of the pipe's surveys and went on.
type Word = through(Counter) | met(which: Few, at: Counter, further: Few)

type Action =
  | add_target(PipeNumber)
  | toggle_waiver(PipeNumber)
  | emergency_wash(PipeNumber)
  | claim_any(CrewNumber, PipeNumber, Few)
  | claim_and_work(CrewNumber, PipeNumber, Few, Trip)
  | claim_and_report_late(PipeNumber, Few, [Lateness; 4])
  | film_twice(PipeNumber, Trip, Trip)
  | measure(PipeNumber, Trip, Word, AfterMeasuring)
  | work(CrewNumber, Trip)
  | let_a_day_pass
  | crash
  | strike_cleaning(PipeNumber, AfterStrike)
  | amend(Amendment)
  | give_up(Withdrawal)
  | report_out_of_turn(CrewNumber, PipeNumber)

// These undo work, so together they come up only as often as one other action.
type Amendment =
  | strike_survey(PipeNumber, Few)
  | clear_obstructions(PipeNumber)
  | correct_length(PipeNumber, PipeFeet)
  | lay_pipe(PipeNumber, ManholeNumber, ManholeNumber)
  | remove_target_and_pipe(PipeNumber, Bool)

// What the supervisor tries next with the pipe.
type AfterStrike =
  | leave_it
  | strike_again
  | turn_around
  | turn_and_report_late([Lateness; 4])
  | remove_target

type AfterMeasuring = leave_it | correct(PipeFeet) | strike(Few)

type Releaser = own_crew | other_crew | boss
type Withdrawal = release(PipeNumber, Releaser) | replace_crew(CrewNumber)

// A season has to be long to get as far as overlapping reversals.
type Actions = [Action; 130]

// The season after it, in which a cleaning lasts for `days`, or for good if that's 4.
data NextSeason { days: Few, is_target: [Bool; 7], actions: [Action; 30] }

data ModelMeeting { survey: Text, at_ft: Int }

data ModelSurvey {
  id: Text,
  from: Text,
  reach: Int,
  is_obstructed: Bool,
  flaws: List<Flaw>,
  is_through: Bool = false,
  met: ModelMeeting? = none,
}

fn ModelSurvey.measures(self) -> Bool { @is_through or @met is not none }

data ModelPipe {
  id: Text,
  upstream: Text,
  downstream: Text,
  feet: Int,
  is_on_map: Bool = true,
  is_target: Bool = false,
  is_waived: Bool = false,
  cleaned: (Int, Int)? = none,  // the size of the wash log just afterward, and the day
  spoiled_before_report_by: Text? = none,
  holder: Int? = none,
  claim_id: Text = "",
  surveys: List<ModelSurvey> = [],
}

// `below` is the pipes that were below it at the time.
data Wash { pipe: Text, below: List<Text>, outlet: Text, done_at: Moment }

data Model {
  pipes: List<ModelPipe>,
  washes: List<Wash> = [],
  past: List<(Int, Moment)> = [],  // a day and a time from just after each wash's report
  today: Int = 0,
  valid_days: Int? = 2,
  claims: List<(Int, Text)> = [],  // each crew's jobs, in the order that it got them
}

// The length that this survey gives the pipe, if it gives one.
fn ModelPipe.measured_by(self, survey: ModelSurvey) -> Int? {
  if survey.is_through { return survey.reach }
  met = try survey.met
  other = try @surveys.first_where(it => it.id == met.survey and it.from != survey.from)
  other.reach + met.at_ft
}

fn ModelPipe.measured(self) -> Int? { @surveys.filter_map(survey => @measured_by(survey)).first() }

// 3% of one of these pipes is less than 5 ft.
fn ModelPipe.agrees(self) -> Bool { @measured() is some(feet) and (feet - @feet).abs() <= 5 }
fn ModelPipe.is_disputed(self) -> Bool { @measured() is not none and not @agrees() }

fn ModelPipe.position(self, survey: ModelSurvey, distance: Int) -> Int {
  feet = if survey.measures() or @agrees() {
    @measured() else panic("it's measured")
  } else {
    @feet
  }

  from_above = survey.from == @upstream
  if distance > feet {
    return if from_above { feet } else { 0 }
  }

  if from_above { distance } else { feet - distance }
}

// Counts each foot from the upstream manhole, starting at 0.
fn ModelPipe.unseen(self) -> List<Int> {
  if @agrees() { return [] }
  counted = @surveys.filter(survey => not survey.measures())
  List.filled_by(@feet, foot => foot).filter(foot => not counted.any(survey => {
    survey.reach > if survey.from == @upstream { foot } else { @feet - 1 - foot }
  }))
}

fn ModelPipe.is_blocked_from(self, manhole: Str) -> Bool {
  var obstructions = List<Int>()
  for survey in @surveys.filter(survey => survey.from == manhole) {
    obstructions.retain(distance => distance >= survey.reach)
    if survey.is_obstructed { obstructions.push(survey.reach) }
  }

  not obstructions.is_empty()
}

fn ModelPipe.way_in(self) -> Text {
  if @is_blocked_from(@upstream) { @downstream } else { @upstream }
}

fn ModelPipe.is_begun(self) -> Bool {
  @holder is not none or @cleaned is not none or @surveys.size > 0
}

fn Model.flows(self, from: Str, to: Str) -> Bool {
  from == to
    or @pipes.any(pipe => pipe.is_on_map and pipe.upstream == from and @flows(pipe.downstream, to))
}

fn Model.is_above(self, upper: ModelPipe, lower: ModelPipe) -> Bool {
  @flows(upper.downstream, lower.upstream)
}

fn Model.spoiled_by(self, pipe: ModelPipe) -> Text? {
  (washes_then, _) = try pipe.cleaned
  if pipe.spoiled_before_report_by is some(washed) { return washed }
  @washes[washes_then..].first_where(wash => wash.below.has(pipe.id))?.pipe
}

fn Model.stage(self, pipe: ModelPipe) -> Str {
  if pipe.is_waived { return "waived" }
  (_, cleaned_on) = pipe.cleaned else return "to_clean"
  if @spoiled_by(pipe) is not none or pipe.holder is some(0 | 1) { return "to_clean" }
  if pipe.is_disputed() { return "disputed" }
  if pipe.unseen().is_empty() { return "done" }
  if pipe.is_blocked_from(pipe.upstream) and pipe.is_blocked_from(pipe.downstream) {
    return "blocked"
  }

  if @valid_days is some(days) and @today - cleaned_on >= days { "to_clean" } else { "to_film" }
}

fn Model.wants(self, pipe: ModelPipe, crew: Int) -> Bool {
  pipe.is_target and @stage(pipe) == if crew < 2 { "to_clean" } else { "to_film" }
}

fn Model.is_held(self, pipe: ModelPipe) -> Bool { pipe.holder is some(crew) and @wants(pipe, crew) }

fn Model.waits_for(self, pipe: ModelPipe) -> List<Text> {
  @pipes.filter(other => @wants(other, 0) and @is_above(other, pipe)).map(other => other.id)
}

// Whether the crew may have this pipe, after the ones in `stretch`.
fn Model.may_take(self, pipe: ModelPipe, crew: Int, stretch: [Text]) -> Bool {
  @wants(pipe, crew)
    and not @is_held(pipe)
    and (crew >= 2 or @waits_for(pipe).all(id => stretch.has(id)))
}

fn Model.offers(self, crew: Int) -> List<Text> {
  @pipes.filter(pipe => @may_take(pipe, crew, [])).map(pipe => pipe.id)
}

fn number_of(id: Str) -> Int {
  id[1..].to_int() else panic("a pipe is named for its number")
}

// Counts round the pipes that pass the test, since a blind pick would seldom be one of them.
fn Model.pick(self, count: Int, is_wanted: fn(ModelPipe) -> Bool) -> Int? {
  wanted = @pipes.filter(is_wanted)
  if wanted.is_empty() { none } else { number_of(wanted[count % wanted.size].id) }
}

fn Model.claim_from(edit self, client: TestClient, crew: Int, first: Int, size: Int) {
  var stretch = List<Text>()
  var next: ModelPipe? = if @may_take(@pipes[first], crew, []) { @pipes[first] } else { none }
  while stretch.size < size and next is some(taken) {
    stretch.push(taken.id)
    next = @pipes.first_where(
      pipe => pipe.upstream == taken.downstream and @may_take(pipe, crew, stretch)
    )
  }

  reply = post_claim(client, @pipes[first].id, size)
  if stretch.is_empty() {
    expect reply.status() == if @pipes[first].is_target { 409 } else { 404 }
    return
  }

  expect column(reply, "jobs", "pipe") == stretch
  for id in stretch {
    @pipes[number_of(id)].holder = crew
    @pipes[number_of(id)].claim_id = reply.text_at("id")
    @claims.retain(((_, held)) => held != id)
    @claims.push((crew, id))
  }
}

// Claims one of the offers, which gets a season further than blind claims do, and works through it.
fn Model.claim_and_work(
  edit self,
  client: TestClient,
  crew: Int,
  count: Int,
  size: Int,
  trip: Trip,
) {
  first = @pick(count, pipe => @may_take(pipe, crew, [])) else return
  @claim_from(client, crew, first, size)
  while @work(client, crew, trip) {}
}

// Does the crew's oldest job, and returns false if it has none.
fn Model.work(edit self, client: TestClient, crew: Int, trip: Trip) -> Bool {
  job = @claims.find_where(((holder, _)) => holder == crew) else return false
  id = @claims.remove(job).1
  number = number_of(id)
  if crew < 2 {
    @log_wash(number, post_cleaning(client, id))
    @pipes[number].cleaned = (@washes.size, @today)
    @pipes[number].spoiled_before_report_by = none
  } else {
    var survey = survey_of(@pipes[number], trip)
    reply = post_survey(client, id, survey.body())
    if not @wants(@pipes[number], crew) {
      expect is_refused(reply, "withdrawn")
      return true
    }

    survey.id = reply.text_at("id")
    @pipes[number].surveys.push(survey)
  }

  @pipes[number].holder = none
  true
}

// Has crew 0 claim an offer, and report each of its jobs as done at an earlier time.
fn Model.claim_and_report_late(
  edit self,
  client: TestClient,
  count: Int,
  size: Int,
  lateness: [Lateness],
) {
  if @past.is_empty() { return }
  if @pick(count, pipe => @may_take(pipe, 0, [])) is some(first) {
    @claim_from(client, 0, first, size)
  }

  @report_late(client, lateness)
}

fn Model.report_late(edit self, client: TestClient, lateness: [Lateness]) {
  if @past.is_empty() { return }
  for back in lateness {
    job = @claims.find_where(((holder, _)) => holder == 0) else return
    number = number_of(@claims.remove(job).1)
    pipe = copy @pipes[number]
    (cleaned_on, done_at) = copy @past[@past.size - 1 - back % @past.size]
    @log_wash(number, post_cleaning_at(client, pipe.id, "{done_at}"), done_at)

    // Of washes at one time, the server names the one whose manhole sorts first.
    later = @washes.filter(wash => {
      wash.pipe != pipe.id and wash.done_at > done_at and @flows(wash.outlet, pipe.upstream)
    })

    @pipes[number] = ModelPipe {
      ..pipe,
      cleaned: (@washes.size, cleaned_on),
      spoiled_before_report_by: later.sorted_by(wash => (wash.done_at, wash.outlet)).first()?.pipe,
      holder: none,
    }
  }
}

// Has crew 2 finish its jobs, claim an offer and measure that pipe, whose number it returns. If the
// survey is refused, the crew keeps the job.
fn Model.measure(edit self, client: TestClient, count: Int, trip: Trip, word: Word) -> Int? {
  while @work(client, 2, trip) {}
  number = try @pick(count, pipe => {
    @may_take(pipe, 2, []) and (word is :through(_) or not pipe.surveys.is_empty())
  })

  @claim_from(client, 2, number, 1)

  edit pipe = @pipes[number]
  var survey = survey_of(pipe, trip)
  match word {
    :through(reach) => {
      survey = ModelSurvey { ..survey, reach, is_through: true, is_obstructed: trip.way_in == 2 }
    }
    :met(which, at_ft, further) => {
      survey.met = ModelMeeting { survey: pipe.surveys[which % pipe.surveys.size].id, at_ft }
      survey.reach = at_ft + further - 1
    }
  }

  survey.flaws = trip.flaws.filter(flaw => flaw.distance <= survey.reach)
  reply = post_survey(client, pipe.id, survey.body())
  fits = pipe.measured_by(survey) is some(feet) and feet > 0 and survey.reach <= feet
  if not fits or (survey.is_through and survey.is_obstructed) {
    expect reply.status() == 400
    return none
  }

  survey.id = reply.text_at("id")
  pipe.surveys.push(survey)
  @end_holds(held => number_of(held.id) == number)
  number
}

// Now and then, the crew goes in at the other end than the job named.
fn survey_of(pipe: ModelPipe, trip: Trip) -> ModelSurvey {
  from_above = (pipe.way_in() == pipe.upstream) != (trip.way_in == 3)
  reach = min(trip.reach, pipe.feet)
  ModelSurvey {
    id: "",
    from: if from_above { pipe.upstream } else { pipe.downstream },
    reach,
    is_obstructed: trip.meets_obstruction,
    flaws: trip.flaws.filter(flaw => flaw.distance <= reach),
  }
}

fn Flaw.code(self) -> Text {
  if @is_crack { "CL" } else { "RB" }
}

fn tenths(feet: Int) -> Tenths { Tenths.units(feet * 10) }

fn ModelSurvey.body(self) -> SurveyBody {
  SurveyBody {
    from: @from,
    reached_ft: tenths(@reach),
    through: @is_through,
    met: @met.map(met => MeetingBody { survey: met.survey, at_ft: tenths(met.at_ft) }),
    obstruction: if @is_obstructed { "roots" } else { none },
    defects: @flaws.map(flaw => DefectBody {
      distance_ft: tenths(flaw.distance),
      code: flaw.code(),
      grade: flaw.grade,
    }),
  }
}

fn Model.log_wash(edit self, number: Int, reply: Reply, done_at: Moment? = none) {
  below = @pipes.filter(pipe => pipe.is_on_map and @is_above(@pipes[number], pipe))
  spoiled = below.filter(pipe => pipe.cleaned is not none and @spoiled_by(pipe) is none)
  expect json.decode<List<Text>>(reply.json_at("spoiled")).sorted() == spoiled.map(pipe => pipe.id)
  @washes.push(Wash {
    pipe: @pipes[number].id,
    below: below.map(pipe => pipe.id),
    outlet: @pipes[number].downstream,
    done_at: done_at else Clock.now(),
  })

  // This time lies clear of the server's own, for this wash and for the next.
  @past.push((@today, Clock.now().round_up(1ms) + 1ms))
  wait(4ms)
}

fn Model.add_target(edit self, boss: TestClient, number: Int) {
  is_on_map = @pipes[number].is_on_map
  expect post_targets(boss, @pipes[number].id).status() == if is_on_map { 200 } else { 409 }
  @pipes[number].is_target = is_on_map
}

fn Model.toggle_waiver(edit self, boss: TestClient, number: Int) {
  pipe = copy @pipes[number]
  reply = if pipe.is_waived {
    boss.delete("/targets/{pipe.id}/waiver")
  } else {
    put_waiver(boss, pipe.id)
  }

  expect reply.status() == if not pipe.is_target { 404 } else if @is_held(pipe) { 409 } else { 204 }
  if reply.status() == 204 { @pipes[number].is_waived = not pipe.is_waived }
}

// Adds the pipe to the map, or corrects the one that has its id.
fn Model.load(edit self, boss: TestClient, pipe: ModelPipe) {
  ModelPipe { id, upstream, downstream, feet, .. } = pipe
  reply = post_pipe_rows(boss, [PipeRow { id, upstream, downstream, length_ft: feet }])

  number = number_of(id)
  was = copy @pipes[number]
  @pipes[number].is_on_map = false
  makes_loop = @flows(downstream, upstream)
  @pipes[number] = was
  if was.is_begun() and (upstream, downstream) != (was.upstream, was.downstream) {
    expect is_refused(reply, "begun")
  } else if was.surveys.any(survey => not survey.measures() and survey.reach > feet) {
    expect is_refused(reply, "too_short")
  } else if makes_loop {
    expect is_refused(reply, "loop")
  } else {
    expect reply.status() == 200
    @pipes[number] = ModelPipe { ..pipe, is_on_map: true }
  }
}

fn manhole(number: Int) -> Text { "ABCDEFGH"[number..number + 1] }

fn Model.strike_survey(edit self, boss: TestClient, number: Int, which: Int) {
  edit pipe = @pipes[number]
  id = copy pipe.surveys[which % pipe.surveys.size].id
  reply = boss.delete("/targets/{pipe.id}/surveys/{id}")
  if pipe.surveys.any(survey => survey.met?.survey == some(id)) {
    expect is_refused(reply, "met")
  } else {
    expect reply.status() == 204
    pipe.surveys.retain(survey => survey.id != id)
  }
}

fn Model.amend(edit self, boss: TestClient, amendment: Amendment) {
  match amendment {
    :strike_survey(count, which) => {
      number = @pick(count, pipe => not pipe.surveys.is_empty()) else return
      @strike_survey(boss, number, which)
    }
    :clear_obstructions(count) => {
      number = @pick(count, pipe => not pipe.surveys.is_empty()) else return
      expect boss.delete("/targets/P{number}/obstructions").status() == 204
      for edit survey in @pipes[number].surveys { survey.is_obstructed = false }
    }
    :correct_length(count, feet) => {
      number = @pick(count, pipe => not pipe.surveys.is_empty()) else count
      @load(boss, ModelPipe { ..@pipes[number], feet })
    }
    :lay_pipe(number, from, to) => {
      @load(boss, ModelPipe { ..@pipes[number], upstream: manhole(from), downstream: manhole(to) })
    }
    :remove_target_and_pipe(number, takes_pipe) => {
      edit pipe = @pipes[number]
      status = boss.delete("/targets/{pipe.id}").status()
      expect status == if not pipe.is_target { 404 } else if pipe.is_begun() { 409 } else { 204 }
      if status == 204 {
        pipe = ModelPipe { ..pipe, is_target: false, is_waived: false }
      }

      if not takes_pipe { return }
      expect boss.delete("/pipes/{pipe.id}").status()
        == if not pipe.is_on_map { 404 } else if pipe.is_target { 409 } else { 204 }
      pipe.is_on_map = pipe.is_target
    }
  }
}

fn Model.strike_cleaning(edit self, boss: TestClient, number: Int) {
  edit pipe = @pipes[number]
  reply = boss.delete("/targets/{pipe.id}/cleaning")
  if not pipe.is_target {
    expect reply.status() == 404
  } else if pipe.cleaned is none {
    expect is_refused(reply, "not_cleaned")
  } else if pipe.holder is some(0 | 1) {
    expect is_refused(reply, "held")
  } else {
    expect reply.status() == 204
    pipe.cleaned = none
  }
}

fn Model.strike_and_follow_up(edit self, team: Team, count: Int, next: AfterStrike) {
  boss = team.boss
  number = @pick(count, pipe => pipe.is_begun()) else count
  @strike_cleaning(boss, number)
  pipe = copy @pipes[number]
  turned = ModelPipe { ..pipe, upstream: pipe.downstream, downstream: pipe.upstream }
  match next {
    :leave_it => {}
    :strike_again => @strike_cleaning(boss, number)
    :turn_around => @load(boss, turned)
    :turn_and_report_late(lateness) => {
      @load(boss, turned)
      @claim_from(team.crews[0], 0, number, 1)
      @report_late(team.crews[0], lateness)
    }
    :remove_target => @amend(boss, :remove_target_and_pipe(number, false))
  }
}

data Team { boss: TestClient, crews: List<TestClient> }

fn hire(boss: TestClient, crew: Int) -> TestClient {
  new_crew(boss, "crew{crew}", if crew < 2 { "cleaning" } else { "camera" })
}

fn Model.end_holds(edit self, should_end: fn(ModelPipe) -> Bool) {
  for edit pipe in @pipes {
    if should_end(pipe) { pipe.holder = none }
  }

  held = @pipes.filter(pipe => pipe.holder is not none).map(pipe => pipe.id)
  @claims.retain(((_, id)) => held.has(id))
}

fn Model.release(edit self, team: Team, count: Int, releaser: Releaser) {
  number = @pick(count, pipe => pipe.holder is not none) else return
  claim_id = copy @pipes[number].claim_id
  holder = @pipes[number].holder else panic("it was picked for its holder")
  client = match releaser {
    :own_crew => team.crews[holder]
    :other_crew => team.crews[holder ^ 1]
    :boss => team.boss
  }

  reply = client.delete("/claims/{claim_id}")
  if releaser is :other_crew {
    expect is_refused(reply, "not_yours")
  } else {
    expect reply.status() == 204
    @end_holds(pipe => pipe.claim_id == claim_id)
  }
}

fn Model.replace_crew(edit self, edit team: Team, crew: Int) {
  crews = team.boss.get("/crews")
  row = column(crews, "items", "name").find("crew{crew}") else panic("every crew is listed")
  expect team.boss.delete("/crews/{crews.text_at("items.{row}.id")}").status() == 204
  expect team.crews[crew].get("/claims").status() == 401
  team.crews[crew] = hire(team.boss, crew)
  @end_holds(pipe => pipe.holder == crew)
}

// Reports a pipe that the crew doesn't hold, or one that comes later in its cleaning stretch.
fn Model.report_out_of_turn(self, client: TestClient, crew: Int, count: Int) {
  pipe = @pipes[@pick(count, pipe => pipe.holder is not none) else return]
  if pipe.holder != crew {
    expect is_refused(post_cleaning(client, pipe.id), "not_held")
    expect is_refused(post_survey(client, pipe.id, survey_from(pipe.upstream, 1)), "not_held")
  } else if crew >= 2 {
    expect is_refused(post_cleaning(client, pipe.id), "not_held")
  } else if @pipes.any(
    other => other.holder == crew and other.claim_id == pipe.claim_id and @is_above(other, pipe)
  ) {
    expect is_refused(post_cleaning(client, pipe.id), "out_of_order")
  }
}

// Releases the claims that stand in its way, and returns the reports that the last one ended with.
fn Model.start_season(edit self, team: Team, next: NextSeason) -> List<Text> {
  valid_days: Int? = if next.days == 4 { none } else { next.days }
  season = json.object().put("name", "Fall").put("cleaning_valid_days", valid_days).finish()
  while @pipes.any(pipe => @is_held(pipe)) {
    expect is_refused(team.boss.post("/seasons", season), "held")
    @release(team, 0, :boss)
  }

  record = first_season_reports(team.boss)
  expect team.boss.post("/seasons", season).status() == 201
  pipes = @pipes.map(pipe => {
    ModelPipe { id, upstream, downstream, feet, is_on_map, .. } = pipe
    ModelPipe { id, upstream, downstream, feet, is_on_map }
  })

  self = Model { pipes, today: @today, valid_days }
  for number, is_target in next.is_target {
    if is_target { @add_target(team.boss, number) }
  }

  record
}

fn Model.compare_jobs(self, boss: TestClient) {
  var expected = List<Text>()
  for pipe in @pipes {
    crew = pipe.holder else continue
    is_waiting = crew < 2 and not @waits_for(pipe).is_empty()
    status = if not @is_held(pipe) { "withdrawn" } else if is_waiting { "waiting" } else { "ready" }
    expected.push("{pipe.id} crew{crew} {pipe.claim_id} {status}")
  }

  held = boss.get("/claims")
  listed = List.filled_by(held.int_at("items.size"), i => {
    ["job.pipe", "crew", "claim_id", "status"]
      .map(field => held.text_at("items.{i}.{field}"))
      .join(" ")
  })

  expect listed.sorted() == expected
}

fn Model.compare_offers(self, boss: TestClient) {
  expect offered(boss, "cleaning") == @offers(0).join(" ")

  camera_jobs = boss.get("/jobs/camera")
  ids = column(camera_jobs, "jobs", "pipe")
  expect ids.sorted() == @offers(2)
  for i, id in ids {
    pipe = @pipes[number_of(id)]
    unseen = pipe.unseen()
    reach = if pipe.way_in() == pipe.upstream {
      unseen[unseen.size - 1] + 1
    } else {
      pipe.feet - unseen[0]
    }

    expect camera_jobs.text_at("jobs.{i}.filming.from") == pipe.way_in()
    expect camera_jobs.json_at("jobs.{i}.filming.reach_ft") == "{reach}.0"
    opposite = pipe.surveys.filter(survey => survey.from != pipe.way_in())
    expect json.parse(camera_jobs.json_at("jobs.{i}.filming")).at("meet").opt_text()
      == opposite.sorted_by(survey => survey.reach).last()?.id
    expect not ids[i..].any(later => @is_above(@pipes[number_of(later)], pipe))
  }
}

data ListedRepeat is Json { pipe: Text, reason: Text, spoiled_by: Text? }

fn Model.compare_reports(self, boss: TestClient) {
  targets = @pipes.filter(pipe => pipe.is_target)
  listed = boss.get("/targets")
  expect column(listed, "items", "stage") == targets.map<Text>(pipe => @stage(pipe))
  for i, pipe in targets {
    expect listed.json_at("items.{i}.unseen_ft") == "{pipe.unseen().size}.0"
  }

  repeats = targets.filter(pipe => pipe.cleaned is not none and @wants(pipe, 0)).map(pipe => {
    spoiled_by = @spoiled_by(pipe)
    ListedRepeat {
      pipe: pipe.id,
      reason: if spoiled_by is none { "stale" } else { "spoiled" },
      spoiled_by,
    }
  })

  expect json.decode<List<ListedRepeat>>(boss.get("/reports/repeats").json_at("items")) == repeats
  @compare_defects(boss)
}

data ListedSighting is Json {
  survey: Text,
  position_ft: Tenths,
  distance_ft: Tenths,
  code: Text,
  grade: Int,
}

data ListedDefect is Json {
  position_ft: Tenths,
  code: Text,
  grade: Int,
  sightings: List<ListedSighting>,
}

data ListedPipe is Json { pipe: Text, measured_from: Text, defects: List<ListedDefect> }

// This takes any fair grouping. Which one is best is left to the slow models in defects.tests.
fn Model.compare_defects(self, boss: TestClient) {
  filmed = @pipes.filter(pipe => not pipe.surveys.is_empty())
  lists = json.decode<List<ListedPipe>>(boss.get("/reports/defects").json_at("items"))
  expect lists.map(list => (list.pipe, list.measured_from))
    == filmed.map(pipe => (pipe.id, pipe.upstream))
  for i, pipe in filmed {
    reported = pipe.surveys.flat_map(survey => survey.flaws.map<Text>(flaw => {
      position = pipe.position(survey, flaw.distance)
      "{survey.id} {position}.0 {flaw.distance}.0 {flaw.code()} {flaw.grade}"
    }))

    defects = lists[i].defects
    listed = defects.flat_map(defect => defect.sightings.map<Text>(sighting => {
      "{sighting.survey} {sighting.position_ft} {sighting.distance_ft} {defect.code} {sighting.grade}"
    }))

    expect listed.sorted() == reported.sorted()
    for at, defect in defects {
      expect defect.sightings.map(sighting => sighting.grade).max() == defect.grade
      expect defect.sightings.all(
        sighting => (sighting.position_ft - defect.position_ft).abs() <= 1
      )
      for earlier in defects[..at] {
        if earlier.code != defect.code or defect.position_ft - earlier.position_ft > 1 { continue }
        expect earlier.sightings.any(
          one => defect.sightings.any(other => one.survey == other.survey)
        )
      }
    }
  }
}

data ListedLength is Json {
  pipe: Text,
  length_ft: Tenths,
  measured_ft: Tenths,
  survey: Text,
  is_disputed: Bool,
}

fn Model.compare_lengths(self, boss: TestClient) {
  expected = @pipes.filter_map(pipe => ListedLength {
    pipe: pipe.id,
    length_ft: Tenths.units(pipe.feet * 10),
    measured_ft: Tenths.units((try pipe.measured()) * 10),
    survey: (try pipe.surveys.first_where(survey => survey.measures())).id,
    is_disputed: pipe.is_disputed(),
  })

  expect json.decode<List<ListedLength>>(boss.get("/reports/lengths").json_at("items")) == expected
}

// These follow from what's compared after each action, so they're looked at less often.
fn Model.compare_details(self, boss: TestClient) {
  targets = @pipes.filter(pipe => pipe.is_target)
  with_unseen = targets.filter(pipe => not pipe.unseen().is_empty())
  report = boss.get("/reports/unseen")
  expect pipes_in(report) == with_unseen.map(pipe => pipe.id).join(" ")
  for i, pipe in with_unseen {
    unseen = pipe.unseen()
    expect report.json_at("items.{i}.unseen.from_ft") == "{unseen[0]}.0"
    expect report.json_at("items.{i}.unseen.to_ft") == "{unseen[unseen.size - 1] + 1}.0"
  }

  @compare_lengths(boss)
  summary = boss.get("/reports/summary")
  expect summary.json_at("unseen_ft") == "{targets.sum(pipe => pipe.unseen().size)}.0"
  expect summary.json_at("seen_ft") == "{targets.sum(pipe => pipe.feet - pipe.unseen().size)}.0"
  expect summary.int_at("repeats")
    == targets.count(pipe => pipe.cleaned is not none and @wants(pipe, 0))
  for pipe in targets {
    waits_for = json.decode<List<Text>>(boss.get("/targets/{pipe.id}").json_at("waits_for"))
    expect waits_for.sorted() == if @wants(pipe, 0) { @waits_for(pipe) } else { [] }
  }
}

fn Model.act(edit self, edit team: Team, action: Action) {
  match action {
    :add_target(number) => @add_target(team.boss, number)
    :toggle_waiver(number) => @toggle_waiver(team.boss, number)
    :emergency_wash(number) => {
      reply = team.boss.post("/pipes/P{number}/washes", "")
      if @pipes[number].is_on_map { @log_wash(number, reply) } else { expect reply.status() == 404 }
    }
    :claim_any(crew, number, size) => @claim_from(team.crews[crew], crew, number, size)
    :claim_and_work(crew, count, size, trip) =>
      @claim_and_work(team.crews[crew], crew, count, size, trip)
    :claim_and_report_late(count, size, lateness) =>
      @claim_and_report_late(team.crews[0], count, size, lateness)
    :film_twice(count, first, second) => {
      @claim_and_work(team.crews[2], 2, count, 1, first)
      @claim_and_work(team.crews[3], 3, count, 1, second)
    }
    :measure(count, trip, word, next) => {
      number = @measure(team.crews[2], count, trip, word) else return
      match next {
        :leave_it => {}
        :correct(feet) => @load(team.boss, ModelPipe { ..@pipes[number], feet })
        :strike(which) => @strike_survey(team.boss, number, which)
      }
    }
    :work(crew, trip) => _ = @work(team.crews[crew], crew, trip)
    :let_a_day_pass => {
      wait(day)
      @today += 1

      // A session lasts 30 days.
      if @today % 25 == 0 {
        team = Team { boss: supervisor(), crews: List.filled_by(4, i => scenes.log_in("crew{i}")) }
      }
    }
    :crash => {
      kill()
      start([])
    }
    :strike_cleaning(count, next) => @strike_and_follow_up(team, count, next)
    :amend(amendment) => @amend(team.boss, amendment)
    :give_up(:release(count, releaser)) => @release(team, count, releaser)
    :give_up(:replace_crew(crew)) => @replace_crew(edit team, crew)
    :report_out_of_turn(crew, count) => @report_out_of_turn(team.crews[crew], crew, count)
  }
}

fn Model.play(edit self, edit team: Team, actions: [Action]) {
  for step, action in actions {
    @act(edit team, action)
    @compare_offers(team.boss)
    @compare_jobs(team.boss)
    @compare_reports(team.boss)
    if step % 10 == 9 { @compare_details(team.boss) }
  }
}

fn first_season_reports(boss: TestClient) -> List<Text> {
  paths = "targets reports/defects reports/unseen reports/repeats reports/lengths reports/summary"
  paths.words().map(path => boss.get("/{path}?season=1").body)
}

fn run_seasons(map: [ModelPipe], is_target: [Bool], actions: Actions, next: NextSeason) {
  boss = supervisor()
  load_map(boss, "")
  var model = Model { pipes: map.map(pipe => ModelPipe { ..pipe, is_on_map: false }) }
  expect boss.post("/seasons", `{"name":"Spring","cleaning_valid_days":2}`).status() == 201
  for number, pipe in map {
    model.load(boss, pipe)
    if is_target[number] { model.add_target(boss, number) }
  }

  var team = Team { boss, crews: List.filled_by(4, i => hire(boss, i)) }
  model.play(edit team, actions)

  // Nothing that happens in the next season changes the record of this one.
  record = model.start_season(team, next)
  model.play(edit team, next.actions)
  expect first_season_reports(team.boss) == record
}

test "the server agrees with a plain model of a season" (
  is_target: [Bool; 7],
  actions: Actions,
  next: NextSeason,
) with scenarios {
  set_time_limit(5m)

  // A trunk that splits, rejoins and takes a side branch.
  var map = List<ModelPipe>()
  for i, ends in "AB BC BD CE DE EG FC".words().list() {
    map.push(ModelPipe { id: "P{i}", upstream: ends[..1], downstream: ends[1..], feet: 4 })
  }

  with_server(() => run_seasons(map, is_target, actions, next))
}

// A pipe starts at a level, and drops by up to three.
type Level = Int where 0 <= it < 5
type Drop = Int where 1 <= it <= 3

test "the server agrees with a plain model on any map" (
  courses: [(Level, Drop, PipeFeet); 7],
  actions: Actions,
  next: NextSeason,
) with scenarios {
  set_time_limit(5m)

  // The manholes' names don't follow the flow.
  by_level = "DAGBHCFE"
  var map = List<ModelPipe>()
  for i, (level, drop, feet) in courses {
    (upstream, downstream) = (by_level[level..level + 1], by_level[level + drop..level + drop + 1])
    map.push(ModelPipe { id: "P{i}", upstream, downstream, feet })
  }

  with_server(() => run_seasons(map, [true; 7], actions, next))
}
