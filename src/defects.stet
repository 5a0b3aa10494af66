// Making one list of defects from all of a pipe's surveys.
import json { Json }
import ./footage { Distance, Feet }
import ./network { Remark }

// The county's code for a kind of defect, such as "CL" for a longitudinal crack.
pub type Code = Text
  where 1 <= it.size <= 16 and it.bytes.all(byte => byte is 'A'..='Z' | '0'..='9' | '_'),
    "must be 1 to 16 capital letters, digits or underscores"

pub type Grade = Int where 1 <= it <= 5  // 5 is the worst

// A defect as its crew reported it, at a distance from where the camera went in.
pub data Observation is Json { distance_ft: Distance, code: Code, grade: Grade, note: Remark? }

// An observation at its position on the pipe's one scale.
pub data Sighting { survey: Text, position: Distance, code: Text, grade: Grade, note: Text? }

// It has the position of its first sighting, and the grade of its worst.
pub data Defect { position: Distance, code: Text, grade: Grade, sightings: List<Sighting> }

pub Sighting is Json { position as "position_ft" }
pub Defect is Json { position as "position_ft" }

// Two cameras' counters seldom agree exactly.
const tolerance: Feet = 1

// What one survey reports twice is two defects, however close they are.
fn Defect.could_be(self, sighting: Sighting) -> Bool {
  @code == sighting.code
    and (@position - sighting.position).abs() <= tolerance
    and @sightings.find_last_where(earlier => earlier.survey == sighting.survey) is none
}

// Indexes into a list of defects, by code and by position in steps of the tolerance, so that a
// sighting is compared only with its neighbors.
type Neighbors = Map<(Text, Int), List<Size>>

fn step_of(position: Distance) -> Int { position.units / tolerance.units }

spec fn is_index_of(neighbors: Neighbors, defects: [Defect]) -> Bool {
  every i, defect in defects {
    neighbors.get((defect.code, step_of(defect.position))) is some(listed) and listed.has(i)
  }
}

fn nearest_match(defects: [Defect], neighbors: Neighbors, sighting: Sighting) -> Size? {
  claim if result is some(i) { i < defects.size and defects[i].could_be(sighting) }
  claim if result is none and is_index_of(neighbors, defects) {
    every defect in defects { not defect.could_be(sighting) }
  }

  var nearest: Size? = none, least_gap: Feet = 0
  step = step_of(sighting.position)
  for near in step - 1..step + 2 {
    candidates = neighbors.get((sighting.code, near)) else continue
    for done, i in candidates {
      invariant if nearest is none {
        every tried in candidates[..done] {
          tried < defects.size and not defects[tried].could_be(sighting)
        }
      }

      invariant if nearest is none and is_index_of(neighbors, defects) {
        every defect in defects {
          if step_of(defect.position) < near { not defect.could_be(sighting) }
        }
      }

      gap = (defects[i].position - sighting.position).abs()
      if (nearest is none or gap < least_gap) and defects[i].could_be(sighting) {
        nearest = i
        least_gap = gap
      }
    }
  }

  nearest
}

pub spec fn shows(defect: Defect, sighting: Sighting) -> Bool {
  defect.sightings.has(sighting)
    and defect.code == sighting.code
    and defect.grade >= sighting.grade
    and -10 <= defect.position.units - sighting.position.units <= 10
}

// Whether the defect is at its first sighting, has the grade of its worst, and has at most one from
// each survey.
pub spec fn is_well_merged(defect: Defect) -> Bool {
  defect.sightings.size > 0
    and defect.position == defect.sightings[0].position
    and (any sighting in defect.sightings { sighting.grade == defect.grade })
    and (every sighting in defect.sightings { shows(defect, sighting) })
    and every i, later in defect.sightings {
      every j in 0..i { defect.sightings[j].survey != later.survey }
    }
}

// Whether these are two defects, by their codes, by their places, or because one survey saw both.
pub spec fn are_told_apart(a: Defect, b: Defect) -> Bool {
  a.code != b.code
    or not (-10 <= a.position.units - b.position.units <= 10)
    or any one in a.sightings {
      any other in b.sightings { one.survey == other.survey }
    }
}

pub spec fn has_none_twice(defects: [Defect]) -> Bool {
  every i in 0..defects.size {
    every j in 0..defects.size { i == j or are_told_apart(defects[i], defects[j]) }
  }
}

// Returns the defects from the upstream manhole down. `sightings` is oldest first.
pub fn merge(sightings: [Sighting]) -> List<Defect> {
  // No sighting is lost, moved by more than a foot or made to look milder.
  claim every sighting in sightings {
    any defect in result { shows(defect, sighting) }
  }

  claim result.sum(defect => defect.sightings.size) == sightings.size

  // None is made up, and no defect is listed twice, however many surveys saw it.
  claim every defect in result {
    every sighting in defect.sightings { sightings.has(sighting) }
  }

  claim every defect in result { is_well_merged(defect) }
  claim has_none_twice(result)
  claim every i in 1..result.size { result[i - 1].position <= result[i].position }

  var defects = List<Defect>(), neighbors: Neighbors = Map()
  for sighting in sightings {
    invariant is_index_of(neighbors, defects)
    invariant every defect in defects { is_well_merged(defect) }
    invariant has_none_twice(defects)

    if nearest_match(defects, neighbors, sighting) is some(i) {
      defects[i].grade = max(defects[i].grade, sighting.grade)
      defects[i].sightings.push(sighting)
    } else {
      Sighting { position, code, grade, .. } = sighting
      neighbors.get_or_insert((code, step_of(position)), []).push(defects.size)
      defects.push(Defect { position, code, grade, sightings: [sighting] })
    }
  }

  defects.sort_by(defect => defect.position.units)
  defects
}
