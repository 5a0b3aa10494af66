// A pipe that's to be cleaned and then filmed in one season, and how far that work has got.
import json { Json }
import ./crew { Trade }
import ./network { Pipe, Remark }

// A crew's hold on one pipe of a stretch that it claimed. `position` counts from the top.
pub data Hold { claim_id: Text, position: Int, crew: Text, trade: Trade }

pub data Cleaned { at: Moment, crew: Text }

// `by` is the pipe whose wash first pushed debris into this one.
pub data Spoiled { at: Moment, by: Text }

pub type Cleaning = not_done | done(Cleaned) | spoiled(Spoiled)

// `pipe` is a copy of the map's, so that a later change to the map leaves ended seasons alone.
pub data Target {
  pipe: Pipe,
  waiver: Remark? = none,
  cleaning: Cleaning = :not_done,
  hold: Hold? = none,
}

// What a target needs next.
pub type Stage = to_clean | to_film | waived
pub Stage is Json

pub fn Target.stage(self) -> Stage {
  if @waiver is not none { return :waived }
  if @cleaning is :done(_) { :to_film } else { :to_clean }
}

pub fn Target.is_held(self) -> Bool { @hold is not none }

// Whether a crew has begun on it, so that it can't be moved or dropped.
pub fn Target.is_begun(self) -> Bool { @hold is not none or @cleaning is not :not_done }

// Whether it needs this trade next, and no crew has it.
pub fn Target.is_open_to(self, trade: Trade) -> Bool {
  trade is :cleaning and @stage() is :to_clean and not @is_held()
}

// Returns its last cleaning, unless that has been spoiled.
pub fn Target.cleaned(self) -> Cleaned? {
  if @cleaning is :done(cleaned) { cleaned } else { none }
}
