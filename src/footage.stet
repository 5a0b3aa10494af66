// Piecing together a pipe's surveys. A crew measures a *distance* from the manhole where its camera
// went in. Everything that's reported back is a *position*, measured from the upstream manhole.
import json { Json }

pub type Feet = Decimal(1)
pub type Length = Feet where 0 < it <= 100_000
pub type Distance = Feet where 0 <= it <= 100_000

pub type End = upstream | downstream
pub End is Json

// A distance beyond the length counts as the far manhole.
pub fn position(length: Length, from: End, distance: Distance) -> Distance {
  spec along = min(distance, length)
  claim if from is :upstream { result == along } else { result + along == length }

  match from {
    :upstream => min(distance, length)
    :downstream => length - min(distance, length)
  }
}

// With its counter at `at_ft`, a camera reached the spot where a survey from the other end stopped.
pub data Meeting is Json { survey: Text, at_ft: Distance }

// The pipe's length by the cameras' counters. With no meeting, one camera got through all of it.
pub data Measurement { length: Length, met: Meeting? = none }

// Whether they differ by at most 5 ft or 3% of the mapped length, whichever is more.
pub spec fn lengths_agree(mapped: Length, measured: Length) -> Bool {
  slack = max(100 * 50, 3 * mapped.units)  // in thousandths of a foot
  -slack <= 100 * (measured.units - mapped.units) <= slack
}

pub fn Measurement.agrees_with(self, mapped: Length) -> Bool {
  claim result == lengths_agree(mapped, @length)

  gap = (@length - mapped).abs()
  gap <= 5 or gap * 100 <= mapped * 3
}

// One trip of a camera into a pipe.
pub data Survey {
  id: Text,
  crew: Text,
  at: Moment,
  from: End,
  reached: Distance,
  obstruction: Text? = none,  // what stopped the camera, if it was something in the pipe
  is_cleared: Bool = false,   // whether a supervisor has said that the obstruction is gone
  measurement: Measurement? = none,
}

// The part of a pipe between two positions.
pub data Span { from: Distance, to: Distance } where from < to

pub Span is Json {
  from as "from_ft"
  to as "to_ft"
}

// Whether the camera passed through this tenth of a foot, counting from 0 at the upstream manhole.
// A survey that measures the pipe vouches for all of it if the lengths agree, and else for none.
pub spec fn passed(survey: Survey, length: Length, tenth: Int) -> Bool {
  if survey.measurement is some(measured) { return lengths_agree(length, measured.length) }
  tenths_before = if survey.from is :upstream { tenth } else { length.units - 1 - tenth }
  tenths_before < survey.reached.units
}

// Returns the part that no camera has passed. Every survey starts at one end, so it's in one piece.
pub fn unseen(length: Length, surveys: [Survey]) -> Span? {
  claim if result is some(gap) { gap.to <= length }
  claim every tenth in 0..length.units {
    (result is some(gap) and gap.from.units <= tenth < gap.to.units)
      == every survey in surveys { not passed(survey, length, tenth) }
  }

  if surveys.any(survey => survey.measurement is some(measured) and measured.agrees_with(length)) {
    return none
  }

  (down, up) = (furthest(surveys, :upstream), furthest(surveys, :downstream))
  if down + up >= length { return none }
  Span { from: down, to: position(length, :downstream, up) }
}

// Returns how far the surveys that go by the map have got from this end.
fn furthest(surveys: [Survey], from: End) -> Distance {
  claim every survey in surveys {
    if survey.measurement is none and survey.from == from { survey.reached <= result }
  }

  claim result == 0 or any survey in surveys {
    survey.measurement is none and survey.from == from and survey.reached == result
  }

  var reached: Distance = 0
  for survey in surveys {
    if survey.measurement is not none { continue }
    if survey.from == from and survey.reached > reached { reached = survey.reached }
  }

  reached
}

pub fn unseen_feet(length: Length, surveys: [Survey]) -> Feet {
  // Overlapping footage can't make a pipe more than wholly seen.
  claim 0 <= result <= length
  claim if unseen(length, surveys) is some(gap) { result == gap.to - gap.from } else { result == 0 }

  gap = unseen(length, surveys) else return 0
  gap.to - gap.from
}

// Whether a camera from this end would meet an obstruction. One stands until it's cleared, or a
// later survey from the same end gets past it. `surveys` is oldest first.
pub fn is_blocked(surveys: [Survey], from: End) -> Bool {
  claim result == any i in 0..surveys.size { blocks(surveys, i, from) }

  for i, survey in surveys {
    if survey.from != from or survey.obstruction is none or survey.is_cleared { continue }
    if not surveys[i + 1..].any(later => later.from == from and later.reached > survey.reached) {
      return true
    }
  }

  false
}

spec fn blocks(surveys: [Survey], i: Int, from: End) -> Bool {
  0 <= i < surveys.size
    and surveys[i].from == from
    and surveys[i].obstruction is not none
    and not surveys[i].is_cleared
    and every j in i + 1..surveys.size {
      surveys[j].from != from or surveys[j].reached <= surveys[i].reached
    }
}

// Returns the end that the next survey should start from. A camera goes with the flow if it can.
pub fn next_end(surveys: [Survey]) -> End? {
  claim if not is_blocked(surveys, :upstream) { result == End.upstream }
  claim if result is some(end) { not is_blocked(surveys, end) }
  claim (result is none) == (is_blocked(surveys, :upstream) and is_blocked(surveys, :downstream))

  if not is_blocked(surveys, :upstream) { return :upstream }
  if not is_blocked(surveys, :downstream) { return :downstream }
  none
}

// Returns the furthest survey from the end opposite `from`, and the newest if there's a tie.
pub fn survey_to_meet(surveys: [Survey], from: End) -> Survey? {
  claim (result is none) == every survey in surveys { survey.from == from }
  claim if result is some(met) {
    met.from != from and any i in 0..surveys.size {
      surveys[i] == met and every j, other in surveys {
        other.from == from
          or other.reached < met.reached
          or (other.reached == met.reached and j <= i)
      }
    }
  }

  var best: Survey? = none
  for survey in surveys {
    if survey.from != from and survey.reached >= (best?.reached else 0) { best = survey }
  }

  best
}
