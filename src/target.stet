// A pipe that's to be cleaned and then filmed in one season, and how far that work has got.
import json { Json }
import ./crew { Trade }
import ./footage { End, Feet, Span, Survey }
import ./network { Pipe, Remark }
import ./season { AsOf }

// A crew's hold on one pipe of a stretch that it claimed. `position` counts from the top.
pub data Hold { claim_id: Text, position: Int, crew: Text, trade: Trade }

pub data Cleaned { at: Moment, crew: Text }

// `by` is the pipe whose wash first pushed debris into this one.
pub data Spoiled { at: Moment, by: Text }

pub type Cleaning = not_done | done(Cleaned) | spoiled(Spoiled)

pub data Target {
  pipe: Pipe,  // a copy of the map's, so that a later change to the map leaves ended seasons alone
  waiver: Remark? = none,
  cleaning: Cleaning = :not_done,
  hold: Hold? = none,
  surveys: List<Survey> = [],  // oldest first
} where surveys.all(survey => survey.reached <= pipe.length)

// What a target needs next. One that's `blocked` has an obstruction at each end.
pub type Stage = to_clean | to_film | blocked | done | waived
pub Stage is Json

// Whether it has been cleaned, nothing has spoiled that, and the season's days haven't run out.
spec fn Target.is_fit_to_film(self, as_of: AsOf) -> Bool {
  :done(cleaned) = @cleaning else return false
  days = as_of.cleaning_valid_days else return true
  as_of.now.ms() - cleaned.at.ms() <= days * 86_400_000
}

pub fn Target.stage(self, as_of: AsOf) -> Stage {
  claim if result is :to_film { @is_fit_to_film(as_of) }
  claim if result is :to_film { @unseen() is not none and @next_end() is not none }

  // No work is forgotten. A target is done only when it's clean and wholly seen, and it's given up
  // only when it's waived, or blocked from both ends.
  claim if @waiver is none and @cleaning is not :done(_) { result is :to_clean }
  claim if result is :done { @cleaning is :done(_) and @unseen() is none }
  claim if result is :blocked {
    footage.is_blocked(@surveys, :upstream) and footage.is_blocked(@surveys, :downstream)
  }

  claim (result is :waived) == (@waiver is not none)

  if @waiver is not none { return :waived }

  // Debris is on its way for as long as a cleaning crew has the pipe, whatever else has changed.
  if @cleaning is not :done(_) or @hold?.trade == some(Trade.cleaning) { return :to_clean }
  if @unseen() is none { return :done }
  if @next_end() is none { return :blocked }

  // Age matters only to a camera. To wash a pipe for no other reason would spoil those below it.
  if @valid_until(as_of) is some(limit) and as_of.now >= limit { :to_clean } else { :to_film }
}

// Returns when its cleaning goes stale, if it has one and the season sets a limit.
pub fn Target.valid_until(self, as_of: AsOf) -> Moment? {
  (cleaned, days) = (try @cleaned(), try as_of.cleaning_valid_days)
  cleaned.at + 24h * days
}

pub fn Target.needs(self, trade: Trade, as_of: AsOf) -> Bool {
  match trade {
    :cleaning => @stage(as_of) is :to_clean
    :camera => @stage(as_of) is :to_film
  }
}

// A hold whose work is no longer wanted, as when a camera crew's pipe has been spoiled, has been
// withdrawn. It's kept to tell that crew so, and stands in nobody's way.
pub fn Target.is_held(self, as_of: AsOf) -> Bool {
  @hold is some(hold) and @needs(hold.trade, as_of)
}

pub fn Target.is_open_to(self, trade: Trade, as_of: AsOf) -> Bool {
  claim if result and trade is :camera { @is_fit_to_film(as_of) }

  @needs(trade, as_of) and not @is_held(as_of)
}

// Whether a crew has begun on it, so that it can't be moved or dropped.
pub fn Target.is_begun(self) -> Bool { @hold is not none or @cleaning is not :not_done }

// Returns its last cleaning, unless that has been spoiled.
pub fn Target.cleaned(self) -> Cleaned? {
  if @cleaning is :done(cleaned) { cleaned } else { none }
}

pub fn Target.unseen(self) -> Span? { footage.unseen(@pipe.length, @surveys) }

pub fn Target.unseen_feet(self) -> Feet { footage.unseen_feet(@pipe.length, @surveys) }

pub fn Target.next_end(self) -> End? { footage.next_end(@surveys) }
