// A pipe that's to be cleaned and then filmed in one season, and how far that work has got.
import json { Json }
import server/store
import ./crew { Trade }
import ./footage { Distance, End, Feet, Length, Measurement, Span, Survey }
import ./network { Pipe, Remark }
import ./season { AsOf }

// A crew's hold on one pipe of a stretch that it claimed. `position` counts from the top.
pub data Hold { claim_id: Text, position: Int, crew: Text, trade: Trade }

pub data Cleaned { done_at: Moment, crew: Text }

// `by` is the pipe whose wash first pushed debris into this one, and `reported_at` is when that
// wash was reported, which may be well after it was done.
pub data Spoiled { reported_at: Moment, by: Text }

// The fields are saved under the names that they first had.
pub Cleaned is store.Row { done_at as "at" }
pub Spoiled is store.Row { reported_at as "at" }

pub type Cleaning = not_done | done(Cleaned) | spoiled(Spoiled)

pub data Target {
  pipe: Pipe,  // a copy of the map's, so that a later change to the map leaves ended seasons alone
  waiver: Remark? = none,
  cleaning: Cleaning = :not_done,
  hold: Hold? = none,
  surveys: List<Survey> = [],  // oldest first
}
  where every i, survey in surveys {
    // No camera is sent after one that has measured the pipe.
    if survey.measurement is none { survey.reached <= pipe.length } else { i == surveys.size - 1 }
  }

const max_surveys = 50

// What a target needs next. One that's `blocked` has an obstruction at each end, or has had all the
// surveys that a season allows. One that's `disputed` was measured at a length unlike the map's.
pub type Stage = to_clean | to_film | blocked | disputed | done | waived
pub Stage is Json

// Whether it has been cleaned, nothing has spoiled that, and the season's days haven't run out.
pub spec fn Target.has_valid_cleaning(self, as_of: AsOf) -> Bool {
  :done(cleaned) = @cleaning else return false
  days = as_of.cleaning_valid_days else return true
  last_moment = 1 << 59  // The clock stops here, in 18,000 years.
  as_of.now.micros() < min(cleaned.done_at.micros() + days * 86_400_000_000, last_moment)
}

// Whether a survey has measured it at a length that doesn't agree with the map's.
pub spec fn Target.has_length_in_dispute(self) -> Bool {
  any survey in @surveys {
    survey.measurement is some(measured)
      and not footage.lengths_agree(@pipe.length, measured.length)
  }
}

// Whether some of it is unseen, and a camera could still be sent in at one end.
pub spec fn Target.has_footage_to_reach(self) -> Bool {
  @unseen() is not none
    and not @has_length_in_dispute()
    and @surveys.size < 50
    and not (footage.is_blocked(@surveys, :upstream) and footage.is_blocked(@surveys, :downstream))
}

// Whether it's still to be washed: for the first time, by the crew that has it now, or again
// because its cleaning is spoiled, or too stale for the filming that's left.
pub spec fn Target.is_due_cleaning(self, as_of: AsOf) -> Bool {
  @waiver is none
    and (@cleaning is not :done(_)
      or (@hold is some(hold) and hold.trade is :cleaning)
      or (@has_footage_to_reach() and not @has_valid_cleaning(as_of)))
}

pub spec fn Target.is_due_filming(self, as_of: AsOf) -> Bool {
  @waiver is none
    and @has_valid_cleaning(as_of)
    and @has_footage_to_reach()
    and not @is_due_cleaning(as_of)
}

pub spec fn Target.is_due(self, trade: Trade, as_of: AsOf) -> Bool {
  if trade is :cleaning { @is_due_cleaning(as_of) } else { @is_due_filming(as_of) }
}

pub fn Target.stage(self, as_of: AsOf) -> Stage {
  claim (result is :to_clean) == @is_due_cleaning(as_of)
  claim (result is :to_film) == @is_due_filming(as_of)
  claim (result is :waived) == (@waiver is not none)
  claim (result is :disputed)
    == (@has_length_in_dispute() and @waiver is none and not @is_due_cleaning(as_of))

  // No work is forgotten. A target is done only when it's clean and wholly seen, and it's given up
  // only when it's waived, or no camera can be sent to see the rest.
  claim if @waiver is none and @cleaning is not :done(_) { result is :to_clean }
  claim if result is :done { @cleaning is :done(_) and @unseen() is none }
  claim if result is :blocked { @unseen() is not none and not @has_footage_to_reach() }

  // A crew's word completes a pipe only while the lengths agree.
  claim if result is :done { not @has_length_in_dispute() }

  if @waiver is not none { return :waived }

  // Debris is on its way for as long as a cleaning crew has the pipe, whatever else has changed.
  if @cleaning is not :done(_) or @hold?.trade == some(Trade.cleaning) { return :to_clean }
  if @is_disputed() { return :disputed }
  if @unseen() is none { return :done }
  if @next_end() is none { return :blocked }

  // Age matters only to a camera. To wash a pipe for no other reason would spoil those below it.
  if @valid_until(as_of) is some(limit) and as_of.now >= limit { :to_clean } else { :to_film }
}

// Returns when its cleaning goes stale, if it has one and the season sets a limit.
pub fn Target.valid_until(self, as_of: AsOf) -> Moment? {
  (cleaned, days) = (try @cleaned(), try as_of.cleaning_valid_days)
  cleaned.done_at + 24h * days
}

pub fn Target.needs(self, trade: Trade, as_of: AsOf) -> Bool {
  claim result == @is_due(trade, as_of)

  match trade {
    :cleaning => @stage(as_of) is :to_clean
    :camera => @stage(as_of) is :to_film
  }
}

// A hold whose work is no longer wanted, as when a camera crew's pipe has been spoiled, has been
// withdrawn. It's kept to tell that crew so, and stands in nobody's way.
pub fn Target.is_held(self, as_of: AsOf) -> Bool {
  claim result == (@hold is some(hold) and @is_due(hold.trade, as_of))

  @hold is some(hold) and @needs(hold.trade, as_of)
}

pub fn Target.is_open_to(self, trade: Trade, as_of: AsOf) -> Bool {
  claim result == (@is_due(trade, as_of) and not (@hold is some(hold) and hold.trade == trade))
  claim if result and trade is :camera {
    @has_valid_cleaning(as_of) and not @has_length_in_dispute()
  }

  @needs(trade, as_of) and not @is_held(as_of)
}

// Whether a crew has begun on it, so that it can't be moved or dropped. Its surveys count by
// themselves, since they outlast a cleaning that's struck.
pub fn Target.is_begun(self) -> Bool {
  @hold is not none or @cleaning is not :not_done or not @surveys.is_empty()
}

// Returns its last cleaning, unless that has been spoiled.
pub fn Target.cleaned(self) -> Cleaned? {
  if @cleaning is :done(cleaned) { cleaned } else { none }
}

pub fn Target.measurement(self) -> Measurement? {
  claim every survey in @surveys { survey.measurement is none or survey.measurement == result }
  claim result is none or any survey in @surveys { survey.measurement == result }

  @surveys.last()?.measurement
}

// Whether any measured length is its own survey's reach, or else the distance at which that met
// another plus the other's reach.
pub spec fn Target.has_readings_for_measurement(self) -> Bool {
  survey = @surveys.last() else return true
  measured = survey.measurement else return true
  met = measured.met else return measured.length == survey.reached
  any other in @surveys {
    other.id == met.survey
      and other.from != survey.from
      and other.reached + met.at_ft == measured.length
  }
}

pub fn Target.is_disputed(self) -> Bool {
  claim result == @has_length_in_dispute()

  @measurement() is some(measured) and not measured.agrees_with(@pipe.length)
}

// Where a distance in one of its surveys lies, in tenths of a foot from the upstream manhole. It
// goes by that survey's own measurement, or else by one that agrees with the map, or else by the
// map.
pub spec fn Target.tenths_along(self, survey: Survey, distance: Distance) -> Int {
  agreed = @surveys.first_where(other => {
    other.measurement is some(measured) and footage.lengths_agree(@pipe.length, measured.length)
  })

  length = (survey.measurement?.length else agreed?.measurement?.length else @pipe.length).units
  if survey.from is :upstream {
    min(distance.units, length)
  } else {
    max(length - distance.units, 0)
  }
}

// Returns the position of something that one of its surveys found at this distance.
pub fn Target.position(self, survey: Survey, distance: Distance) -> Distance {
  claim if @surveys.has(survey) { result.units == @tenths_along(survey, distance) }

  // A length that's in dispute places only what its own survey found.
  measured = if @is_disputed() { survey.measurement } else { @measurement() }
  footage.position(measured?.length else @pipe.length, survey.from, distance)
}

// Whether no camera has passed this tenth of a foot, counting from 0 at the upstream manhole.
pub spec fn Target.is_unseen_at(self, tenth: Int) -> Bool {
  every survey in @surveys { not footage.passed(survey, @pipe.length, tenth) }
}

pub fn Target.unseen(self) -> Span? {
  claim if result is some(gap) { gap.to <= @pipe.length }
  claim every tenth in 0..@pipe.length.units {
    (result is some(gap) and gap.from.units <= tenth < gap.to.units) == @is_unseen_at(tenth)
  }

  footage.unseen(@pipe.length, @surveys)
}

pub fn Target.unseen_feet(self) -> Feet {
  claim if @unseen() is some(gap) { result == gap.to - gap.from } else { result == 0 }

  footage.unseen_feet(@pipe.length, @surveys)
}

// Returns the end that the next survey should start from, or none if no camera can be sent.
pub fn Target.next_end(self) -> End? {
  if @surveys.size >= max_surveys or @measurement() is not none { return none }
  footage.next_end(@surveys)
}
