// Takes each action on the server, checks its reply against the model, and updates the model.
import json
import server/scenarios { Reply, TestClient, day, kill, start, wait }
import /src/scenes {
  account_id, column, DefectBody, delete_cleaning, is_refused, log_in, MeetingBody, new_crew,
  PipeRow, post_claim, post_cleaning, post_cleaning_at, post_pipe_rows, post_survey, post_targets,
  put_waiver, supervisor, survey_from, SurveyBody, whole_feet,
}
import ./actions {
  Action, AfterStrike, Amendment, colleague, Crew, Lateness, NextSeason, Releaser, Trip, Word,
}
import ./rules { Model, ModelMeeting, ModelPipe, ModelSurvey, number_of }

// A time from just after a wash's report, at which a late report can say that its work was done.
pub data PastTime { day: Int, at: Moment }

// The model, and the clients of the server that runs beside it.
pub data Run {
  model: Model,
  boss: TestClient,
  crews: List<TestClient> = [],  // in the order of `Crew.all`
  past: List<PastTime> = [],
}

fn Run.client(self, crew: Crew) -> TestClient { @crews[Int(crew)] }

fn hire(boss: TestClient, crew: Crew) -> TestClient { new_crew(boss, crew.name, crew.trade.name) }

pub fn Run.hire_crews(edit self) { @crews = Crew.all.map(crew => hire(@boss, crew)) }

// Counts round the pipes that pass the test, and returns the number of the one that it stops at.
fn Run.pick(self, count: Int, is_wanted: fn(ModelPipe) -> Bool) -> Int? {
  wanted = @model.pipes.filter(is_wanted)
  if wanted.is_empty() { none } else { number_of(wanted[count % wanted.size].id) }
}

pub fn Run.act(edit self, action: Action) {
  match action {
    :add_target(number) => @add_target(number)
    :toggle_waiver(number) => @toggle_waiver(number)
    :emergency_wash(number) => {
      reply = @boss.post("/pipes/P{number}/washes", "")
      if @model.pipes[number].is_on_map {
        @log_wash(number, reply)
      } else {
        expect reply.status() == 404
      }
    }
    :claim_any(crew, number, size) => @claim_from(crew, number, size)
    :claim_and_work(crew, count, size, trip) => @claim_and_work(crew, count, size, trip)
    :claim_and_report_late(count, size, lateness) => {
      if @past.is_empty() { return }
      if @pick(count, pipe => @model.may_take(pipe, :cleaning)) is some(first) {
        @claim_from(:jet1, first, size)
      }

      @report_late(:jet1, lateness)
    }
    :film_twice(count, first, second) => {
      @claim_and_work(:cam1, count, 1, first)
      @claim_and_work(:cam2, count, 1, second)
    }
    :measure(count, trip, word, next) => {
      number = @measure(:cam1, count, trip, word) else return
      match next {
        :leave_it => {}
        :correct(feet) => @load(ModelPipe { ..@model.pipes[number], feet })
        :strike(which) => @strike_survey(number, which)
      }
    }
    :work(crew, trip) => _ = @work(crew, trip)
    :let_a_day_pass => @let_a_day_pass()
    :crash => {
      kill()
      start([])
    }
    :strike_cleaning(count, next) => @strike_and_follow_up(count, next)
    :amend(amendment) => @amend(amendment)
    :give_up(:release(count, releaser)) => @release(count, releaser)
    :give_up(:replace_crew(crew)) => @replace_crew(crew)
    :report_out_of_turn(crew, count) => @report_out_of_turn(crew, count)
  }
}

fn Run.let_a_day_pass(edit self) {
  wait(day)
  @model.today += 1

  // A session lasts 30 days.
  if @model.today % 25 == 0 {
    @boss = supervisor()
    @crews = Crew.all.map(crew => log_in(crew.name))
  }
}

fn Run.claim_from(edit self, crew: Crew, first: Int, size: Int) {
  stretch = @model.stretch(crew.trade, first, size)
  reply = post_claim(@client(crew), @model.pipes[first].id, size)
  if stretch.is_empty() {
    expect reply.status() == if @model.pipes[first].is_target { 409 } else { 404 }
    return
  }

  expect column(reply, "jobs", "pipe") == stretch
  @model.hold(crew, stretch, reply.text_at("id"))
}

// Claims one of the offers, which gets a season further than blind claims do, and works through it.
fn Run.claim_and_work(edit self, crew: Crew, count: Int, size: Int, trip: Trip) {
  first = @pick(count, pipe => @model.may_take(pipe, crew.trade)) else return
  @claim_from(crew, first, size)
  while @work(crew, trip) {}
}

// Does the crew's oldest job, and returns false if it has none.
fn Run.work(edit self, crew: Crew, trip: Trip) -> Bool {
  number = @model.next_job(crew) else return false
  pipe = copy @model.pipes[number]
  match crew.trade {
    :cleaning => {
      @log_wash(number, post_cleaning(@client(crew), pipe.id))
      @model.mark_cleaned(number, @model.today)
    }
    :camera => {
      survey = survey_of(pipe, trip)
      reply = post_survey(@client(crew), pipe.id, body_of(survey))
      if @model.wants(pipe, :camera) {
        @keep_survey(number, survey, reply)
      } else {
        expect is_refused(reply, "withdrawn")
      }
    }
  }

  true
}

// Reports each of the crew's cleaning jobs as done at an earlier time.
fn Run.report_late(edit self, crew: Crew, lateness: [Lateness]) {
  if @past.is_empty() { return }
  for back in lateness {
    number = @model.next_job(crew) else return
    done = copy @past[@past.size - 1 - back % @past.size]
    @log_wash(number, post_cleaning_at(@client(crew), "P{number}", "{done.at}"), done.at)
    @model.mark_cleaned(number, done.day, done.at)
  }
}

fn Run.log_wash(edit self, number: Int, reply: Reply, done_at: Moment? = none) {
  spoiled = @model.wash(number, done_at else Clock.now())
  expect json.decode<List<Text>>(reply.json_at("spoiled")).sorted() == spoiled

  // This time lies clear of the server's own, for this wash and for the next.
  @past.push(PastTime { day: @model.today, at: Clock.now().round_up(1ms) + 1ms })
  wait(4ms)
}

// Has a camera crew finish its jobs, claim an offer and measure that pipe, whose number it returns.
// If the survey is refused, the crew keeps the job.
fn Run.measure(edit self, crew: Crew, count: Int, trip: Trip, word: Word) -> Int? {
  while @work(crew, trip) {}
  number = try @pick(count, pipe => {
    @model.may_take(pipe, :camera) and (word is :through(_) or not pipe.surveys.is_empty())
  })

  @claim_from(crew, number, 1)
  pipe = copy @model.pipes[number]
  survey = measuring_survey_of(pipe, trip, word)
  reply = post_survey(@client(crew), pipe.id, body_of(survey))
  if not pipe.takes_measurement(survey) {
    expect reply.status() == 400
    return none
  }

  @keep_survey(number, survey, reply)
  number
}

fn Run.keep_survey(edit self, number: Int, survey: ModelSurvey, reply: Reply) {
  @model.pipes[number].surveys.push(ModelSurvey { ..survey, id: reply.text_at("id") })
  @model.end_holds(pipe => number_of(pipe.id) == number)
}

fn survey_of(pipe: ModelPipe, trip: Trip) -> ModelSurvey {
  from_above = (pipe.way_in() == pipe.upstream) != trip.has(:enters_at_other_end)
  reach = min(trip.reach, pipe.feet)
  ModelSurvey {
    id: "",
    from: if from_above { pipe.upstream } else { pipe.downstream },
    reach,
    is_obstructed: trip.meets_obstruction,
    flaws: trip.flaws.filter(flaw => flaw.distance <= reach),
  }
}

fn measuring_survey_of(pipe: ModelPipe, trip: Trip, word: Word) -> ModelSurvey {
  var survey = survey_of(pipe, trip)
  match word {
    :through(reach) => {
      is_obstructed = trip.has(:through_yet_obstructed)
      survey = ModelSurvey { ..survey, reach, is_through: true, is_obstructed }
    }
    :met(which, at_ft, further) => {
      survey.met = ModelMeeting { survey: pipe.surveys[which % pipe.surveys.size].id, at_ft }
      survey.reach = at_ft + further
    }
  }

  survey.flaws = trip.flaws.filter(flaw => flaw.distance <= survey.reach)
  survey
}

fn body_of(survey: ModelSurvey) -> SurveyBody {
  SurveyBody {
    from: survey.from,
    reached_ft: whole_feet(survey.reach),
    through: survey.is_through,
    met: survey.met.map(met => MeetingBody { survey: met.survey, at_ft: whole_feet(met.at_ft) }),
    obstruction: if survey.is_obstructed { "roots" } else { none },
    defects: survey.flaws.map(flaw => DefectBody {
      distance_ft: whole_feet(flaw.distance),
      code: flaw.code(),
      grade: flaw.grade,
    }),
  }
}

// Reports a pipe that the crew doesn't hold, or one that comes later in its cleaning stretch.
fn Run.report_out_of_turn(self, crew: Crew, count: Int) {
  pipe = @model.pipes[@pick(count, pipe => pipe.holder is not none) else return]
  client = @client(crew)
  if pipe.holder != crew {
    expect is_refused(post_cleaning(client, pipe.id), "not_held")
    expect is_refused(post_survey(client, pipe.id, survey_from(pipe.upstream, 1)), "not_held")
  } else if crew.trade is :camera {
    expect is_refused(post_cleaning(client, pipe.id), "not_held")
  } else if @model.pipes.any(other => {
    other.holder == crew and other.claim_id == pipe.claim_id and @model.is_above(other, pipe)
  }) {
    expect is_refused(post_cleaning(client, pipe.id), "out_of_order")
  }
}

fn Run.release(edit self, count: Int, releaser: Releaser) {
  number = @pick(count, pipe => pipe.holder is not none) else return
  claim_id = copy @model.pipes[number].claim_id
  holder = @model.pipes[number].holder else panic("it was picked for its holder")
  client = match releaser {
    :own_crew => @client(holder)
    :other_crew => @client(colleague(holder))
    :boss => @boss
  }

  reply = client.delete("/claims/{claim_id}")
  if releaser is :other_crew {
    expect is_refused(reply, "not_yours")
  } else {
    expect reply.status() == 204
    @model.end_holds(pipe => pipe.claim_id == claim_id)
  }
}

fn Run.replace_crew(edit self, crew: Crew) {
  expect @boss.delete("/crews/{account_id(@boss, "/crews", crew.name)}").status() == 204
  expect @client(crew).get("/claims").status() == 401
  @crews[Int(crew)] = hire(@boss, crew)
  @model.end_holds(pipe => pipe.holder == crew)
}

pub fn Run.add_target(edit self, number: Int) {
  edit pipe = @model.pipes[number]
  expect post_targets(@boss, pipe.id).status() == if pipe.is_on_map { 200 } else { 409 }
  pipe.is_target = pipe.is_on_map
}

fn Run.remove_target(edit self, number: Int) {
  edit pipe = @model.pipes[number]
  status = @boss.delete("/targets/{pipe.id}").status()
  expect status == if not pipe.is_target { 404 } else if pipe.is_begun() { 409 } else { 204 }
  if status == 204 {
    pipe = ModelPipe { ..pipe, is_target: false, is_waived: false }
  }
}

fn Run.toggle_waiver(edit self, number: Int) {
  pipe = copy @model.pipes[number]
  reply = if pipe.is_waived {
    @boss.delete("/targets/{pipe.id}/waiver")
  } else {
    put_waiver(@boss, pipe.id)
  }

  expect reply.status()
    == if not pipe.is_target { 404 } else if @model.is_held(pipe) { 409 } else { 204 }
  if reply.status() == 204 { @model.pipes[number].is_waived = not pipe.is_waived }
}

// Adds the pipe to the map, or corrects the one that has its id.
pub fn Run.load(edit self, pipe: ModelPipe) {
  ModelPipe { id, upstream, downstream, feet, .. } = pipe
  reply = post_pipe_rows(@boss, [PipeRow { id, upstream, downstream, length_ft: feet }])
  if @model.load_refusal(pipe) is some(code) {
    expect is_refused(reply, code)
  } else {
    expect reply.status() == 200
    @model.pipes[number_of(id)] = ModelPipe { ..pipe, is_on_map: true }
  }
}

fn Run.remove_pipe(edit self, number: Int) {
  edit pipe = @model.pipes[number]
  expect @boss.delete("/pipes/{pipe.id}").status()
    == if not pipe.is_on_map { 404 } else if pipe.is_target { 409 } else { 204 }
  pipe.is_on_map = pipe.is_target
}

fn manhole(number: Int) -> Text { "ABCDEFGH"[number..number + 1] }

fn Run.amend(edit self, amendment: Amendment) {
  match amendment {
    :strike_survey(count, which) => {
      number = @pick(count, pipe => not pipe.surveys.is_empty()) else return
      @strike_survey(number, which)
    }
    :clear_obstructions(count) => {
      number = @pick(count, pipe => not pipe.surveys.is_empty()) else return
      expect @boss.delete("/targets/P{number}/obstructions").status() == 204
      for edit survey in @model.pipes[number].surveys { survey.is_obstructed = false }
    }
    :correct_length(count, feet) => {
      number = @pick(count, pipe => not pipe.surveys.is_empty()) else count
      @load(ModelPipe { ..@model.pipes[number], feet })
    }
    :lay_pipe(number, from, to) => {
      @load(ModelPipe { ..@model.pipes[number], upstream: manhole(from), downstream: manhole(to) })
    }
    :remove_target(number, takes_pipe) => {
      @remove_target(number)
      if takes_pipe { @remove_pipe(number) }
    }
  }
}

fn Run.strike_survey(edit self, number: Int, which: Int) {
  edit pipe = @model.pipes[number]
  id = copy pipe.surveys[which % pipe.surveys.size].id
  reply = @boss.delete("/targets/{pipe.id}/surveys/{id}")
  if pipe.surveys.any(survey => survey.met?.survey == some(id)) {
    expect is_refused(reply, "met")
  } else {
    expect reply.status() == 204
    pipe.surveys.retain(survey => survey.id != id)
  }
}

fn Run.strike_cleaning(edit self, number: Int) {
  edit pipe = @model.pipes[number]
  reply = delete_cleaning(@boss, pipe.id)
  if not pipe.is_target {
    expect reply.status() == 404
  } else if pipe.cleaning is none {
    expect is_refused(reply, "not_cleaned")
  } else if pipe.has_cleaning_crew() {
    expect is_refused(reply, "held")
  } else {
    expect reply.status() == 204
    pipe.cleaning = none
  }
}

fn Run.strike_and_follow_up(edit self, count: Int, next: AfterStrike) {
  number = @pick(count, pipe => pipe.is_begun()) else count
  @strike_cleaning(number)
  pipe = copy @model.pipes[number]
  turned = ModelPipe { ..pipe, upstream: pipe.downstream, downstream: pipe.upstream }
  match next {
    :leave_it => {}
    :strike_again => @strike_cleaning(number)
    :turn_around => @load(turned)
    :turn_and_report_late(lateness) => {
      @load(turned)
      @claim_from(:jet1, number, 1)
      @report_late(:jet1, lateness)
    }
    :remove_target => @remove_target(number)
  }
}

pub fn Run.post_season(self, valid_days: Int?) -> Reply {
  season = json.object().put("name", "Spring").put("cleaning_valid_days", valid_days)
  @boss.post("/seasons", season.finish())
}

// Releases the claims that stand in a new season's way.
pub fn Run.wind_up_season(edit self, next: NextSeason) {
  while @model.pipes.any(pipe => @model.is_held(pipe)) {
    expect is_refused(@post_season(next.validity.days), "held")
    @release(0, :boss)
  }
}

pub fn Run.start_season(edit self, next: NextSeason) {
  expect @post_season(next.validity.days).status() == 201
  @model = @model.next_season(next.validity.days)
  @past = []
  for number, is_target in next.is_target {
    if is_target { @add_target(number) }
  }
}
