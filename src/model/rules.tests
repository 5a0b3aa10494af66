// The rules of a season, as plainly as they can be put. This sends no requests, and calls nothing
// of the server's. It looks at each pipe foot by foot, and finds spoiled cleanings from a log of
// washes.
import ./actions { Crew, Flaw, Trade }

pub data ModelMeeting { survey: Text, at_ft: Int }

pub data ModelSurvey {
  id: Text,
  from: Text,
  reach: Int,
  is_obstructed: Bool,
  flaws: List<Flaw>,
  is_through: Bool = false,
  met: ModelMeeting? = none,
}

pub fn ModelSurvey.measures(self) -> Bool { @is_through or @met is not none }

// `washes_then` is the size of the log of washes just after the cleaning's report.
pub data ModelCleaning { day: Int, washes_then: Int, spoiled_before_report_by: Text? = none }

pub data ModelPipe {
  id: Text,
  upstream: Text,
  downstream: Text,
  feet: Int,
  is_on_map: Bool = true,
  is_target: Bool = false,
  is_waived: Bool = false,
  cleaning: ModelCleaning? = none,
  holder: Crew? = none,
  claim_id: Text = "",
  surveys: List<ModelSurvey> = [],
}

// `below` is the pipes that were below it at the time.
pub data ModelWash { pipe: Text, below: List<Text>, outlet: Text, done_at: Moment }

pub data Job { crew: Crew, pipe: Text }

pub data Model {
  pipes: List<ModelPipe>,
  valid_days: Int?,
  today: Int = 0,
  washes: List<ModelWash> = [],
  jobs: List<Job> = [],  // in the order that they were claimed
}

pub fn number_of(id: Str) -> Int {
  id[1..].to_int() else panic("a pipe is named for its number")
}

// The length that this survey gives the pipe, if it gives one.
fn ModelPipe.measured_by(self, survey: ModelSurvey) -> Int? {
  if survey.is_through { return survey.reach }
  met = try survey.met
  other = try @surveys.first_where(it => it.id == met.survey and it.from != survey.from)
  other.reach + met.at_ft
}

pub fn ModelPipe.takes_measurement(self, survey: ModelSurvey) -> Bool {
  fits = @measured_by(survey) is some(feet) and feet > 0 and survey.reach <= feet
  fits and not (survey.is_through and survey.is_obstructed)
}

pub fn ModelPipe.measured(self) -> Int? {
  @surveys.filter_map(survey => @measured_by(survey)).first()
}

// 3% of one of these pipes is less than 5 ft.
fn ModelPipe.agrees(self) -> Bool { @measured() is some(feet) and (feet - @feet).abs() <= 5 }
pub fn ModelPipe.is_disputed(self) -> Bool { @measured() is not none and not @agrees() }

pub fn ModelPipe.position(self, survey: ModelSurvey, distance: Int) -> Int {
  feet = if survey.measures() or @agrees() {
    @measured() else panic("it's measured")
  } else {
    @feet
  }

  from_above = survey.from == @upstream
  if distance > feet {
    return if from_above { feet } else { 0 }
  }

  if from_above { distance } else { feet - distance }
}

// Counts each foot from the upstream manhole, starting at 0.
pub fn ModelPipe.unseen(self) -> List<Int> {
  if @agrees() { return [] }
  counted = @surveys.filter(survey => not survey.measures())
  List.filled_by(@feet, foot => foot).filter(foot => not counted.any(survey => {
    survey.reach > if survey.from == @upstream { foot } else { @feet - 1 - foot }
  }))
}

fn ModelPipe.is_blocked_from(self, manhole: Str) -> Bool {
  var obstructions = List<Int>()
  for survey in @surveys.filter(survey => survey.from == manhole) {
    obstructions.retain(distance => distance >= survey.reach)
    if survey.is_obstructed { obstructions.push(survey.reach) }
  }

  not obstructions.is_empty()
}

pub fn ModelPipe.way_in(self) -> Text {
  if @is_blocked_from(@upstream) { @downstream } else { @upstream }
}

pub fn ModelPipe.is_begun(self) -> Bool {
  @holder is not none or @cleaning is not none or @surveys.size > 0
}

pub fn ModelPipe.has_cleaning_crew(self) -> Bool {
  @holder is some(crew) and crew.trade is :cleaning
}

fn Model.flows(self, from: Str, to: Str) -> Bool {
  from == to
    or @pipes.any(pipe => pipe.is_on_map and pipe.upstream == from and @flows(pipe.downstream, to))
}

pub fn Model.is_above(self, upper: ModelPipe, lower: ModelPipe) -> Bool {
  @flows(upper.downstream, lower.upstream)
}

// Returns the code with which a new or corrected pipe is refused, if it is.
pub fn Model.load_refusal(self, pipe: ModelPipe) -> Str? {
  ModelPipe { id, upstream, downstream, feet, .. } = pipe
  was = @pipes[number_of(id)]
  if was.is_begun() and (upstream, downstream) != (was.upstream, was.downstream) { return "begun" }
  if was.surveys.any(survey => not survey.measures() and survey.reach > feet) { return "too_short" }
  others = Model { ..self, pipes: @pipes.filter(other => other.id != id) }
  if others.flows(downstream, upstream) { "loop" } else { none }
}

pub fn Model.spoiled_by(self, pipe: ModelPipe) -> Text? {
  cleaning = try pipe.cleaning
  if cleaning.spoiled_before_report_by is some(washed) { return washed }
  @washes[cleaning.washes_then..].first_where(wash => wash.below.has(pipe.id))?.pipe
}

pub fn Model.stage(self, pipe: ModelPipe) -> Str {
  if pipe.is_waived { return "waived" }
  cleaning = pipe.cleaning else return "to_clean"
  if @spoiled_by(pipe) is not none or pipe.has_cleaning_crew() { return "to_clean" }
  if pipe.is_disputed() { return "disputed" }
  if pipe.unseen().is_empty() { return "done" }
  if pipe.is_blocked_from(pipe.upstream) and pipe.is_blocked_from(pipe.downstream) {
    return "blocked"
  }

  if @valid_days is some(days) and @today - cleaning.day >= days { "to_clean" } else { "to_film" }
}

pub fn Model.wants(self, pipe: ModelPipe, trade: Trade) -> Bool {
  pipe.is_target and @stage(pipe) == if trade is :cleaning { "to_clean" } else { "to_film" }
}

pub fn Model.is_repeat(self, pipe: ModelPipe) -> Bool {
  pipe.cleaning is not none and @wants(pipe, :cleaning)
}

pub fn Model.is_held(self, pipe: ModelPipe) -> Bool {
  pipe.holder is some(crew) and @wants(pipe, crew.trade)
}

pub fn Model.waits_for(self, pipe: ModelPipe) -> List<Text> {
  @pipes.filter(other => @wants(other, :cleaning) and @is_above(other, pipe)).map(other => other.id)
}

// Whether a crew of that trade may have this pipe, after the ones in `stretch`.
pub fn Model.may_take(self, pipe: ModelPipe, trade: Trade, stretch: [Text] = []) -> Bool {
  @wants(pipe, trade)
    and not @is_held(pipe)
    and (trade is :camera or @waits_for(pipe).all(id => stretch.has(id)))
}

pub fn Model.offers(self, trade: Trade) -> List<Text> {
  @pipes.filter(pipe => @may_take(pipe, trade)).map(pipe => pipe.id)
}

// Returns the pipes that a claim gets, which are none if it's refused.
pub fn Model.stretch(self, trade: Trade, first: Int, size: Int) -> List<Text> {
  var stretch = List<Text>()
  var next: ModelPipe? = if @may_take(@pipes[first], trade) { @pipes[first] } else { none }
  while stretch.size < size and next is some(taken) {
    stretch.push(taken.id)
    next = @pipes.first_where(
      pipe => pipe.upstream == taken.downstream and @may_take(pipe, trade, stretch)
    )
  }

  stretch
}

pub fn Model.hold(edit self, crew: Crew, stretch: [Text], claim_id: Str) {
  for id in stretch {
    @pipes[number_of(id)].holder = crew
    @pipes[number_of(id)].claim_id = claim_id
    @jobs.retain(job => job.pipe != id)
    @jobs.push(Job { crew, pipe: id })
  }
}

pub fn Model.end_holds(edit self, should_end: fn(ModelPipe) -> Bool) {
  for edit pipe in @pipes {
    if should_end(pipe) { pipe.holder = none }
  }

  held = @pipes.filter(pipe => pipe.holder is not none).map(pipe => pipe.id)
  @jobs.retain(job => held.has(job.pipe))
}

// Takes the crew's oldest job off its list, and returns the pipe's number.
pub fn Model.next_job(edit self, crew: Crew) -> Int? {
  number_of(@jobs.remove(try @jobs.find_where(job => job.crew == crew)).pipe)
}

// Logs a wash, and returns the pipes that it spoils.
pub fn Model.wash(edit self, number: Int, done_at: Moment) -> List<Text> {
  below = @pipes.filter(pipe => pipe.is_on_map and @is_above(@pipes[number], pipe))
  spoiled = below.filter(pipe => pipe.cleaning is not none and @spoiled_by(pipe) is none)
  @washes.push(ModelWash {
    pipe: @pipes[number].id,
    below: below.map(pipe => pipe.id),
    outlet: @pipes[number].downstream,
    done_at,
  })

  spoiled.map(pipe => pipe.id)
}

// Ends a cleaning job whose wash has just been logged. Only a late report has a `done_at`.
pub fn Model.mark_cleaned(edit self, number: Int, day: Int, done_at: Moment? = none) {
  pipe = @pipes[number]
  later = @washes.filter(wash => {
    done_at is some(time)
      and wash.pipe != pipe.id
      and wash.done_at > time
      and @flows(wash.outlet, pipe.upstream)
  })

  // Of washes at one time, the server names the one whose manhole sorts first.
  first = later.sorted_by(wash => (wash.done_at, wash.outlet)).first()
  cleaning = ModelCleaning { day, washes_then: @washes.size, spoiled_before_report_by: first?.pipe }
  @pipes[number] = ModelPipe { ..pipe, cleaning, holder: none }
}

// A new season keeps only the map.
pub fn Model.next_season(self, valid_days: Int?) -> Model {
  pipes = @pipes.map(pipe => {
    ModelPipe { id, upstream, downstream, feet, is_on_map, .. } = pipe
    ModelPipe { id, upstream, downstream, feet, is_on_map }
  })

  Model { pipes, valid_days, today: @today }
}
