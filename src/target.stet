// A pipe that's to be cleaned and then filmed in one season, and how far that work has got.
import json { Json }
import ./network { Pipe, Remark }

// `pipe` is a copy of the map's, so that a later change to the map leaves ended seasons alone.
pub data Target { pipe: Pipe, waiver: Remark? = none }

// What a target needs next.
pub type Stage = to_clean | waived
pub Stage is Json

pub fn Target.stage(self) -> Stage {
  if @waiver is not none { :waived } else { :to_clean }
}
