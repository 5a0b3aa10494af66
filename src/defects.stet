// Defects, and merging the sightings of them that a pipe's surveys made. defect_list.stet gathers
// those from the stored rows.
import json { Json }
import ./footage { Distance }
import ./network { Remark }
import ./pairing { Mark }

// The county's code for a kind of defect, such as "CL" for a longitudinal crack.
pub type Code = Text
  where 1 <= it.size <= 16 and it.bytes.all(byte => byte is 'A'..='Z' | '0'..='9' | '_'),
    "must be 1 to 16 capital letters, digits or underscores"

pub type Grade = Int where 1 <= it <= 5  // 5 is the worst

// A defect as its crew reported it, at a distance from where the camera went in.
pub data Observation is Json { distance_ft: Distance, code: Code, grade: Grade, note: Remark? }

// An observation at its position on the pipe's one scale.
pub data Sighting {
  survey: Text,
  position: Distance,
  distance_ft: Distance,  // as its crew reported it
  code: Text,
  grade: Grade,
  note: Text?,
}

// It has the position of its first sighting, and the grade of its worst.
pub data Defect { position: Distance, code: Text, grade: Grade, sightings: List<Sighting> }

pub Sighting is Json { position as "position_ft" }
pub Defect is Json { position as "position_ft" }

pub spec fn shows(defect: Defect, sighting: Sighting) -> Bool {
  defect.sightings.has(sighting)
    and defect.code == sighting.code
    and defect.grade >= sighting.grade
    and -10 <= defect.position.units - sighting.position.units <= 10
}

// Whether the defect is at its first sighting, has the grade of its worst, and has at most one from
// each survey.
pub spec fn is_well_merged(defect: Defect) -> Bool {
  defect.sightings.size > 0
    and defect.position == defect.sightings[0].position
    and (any sighting in defect.sightings { sighting.grade == defect.grade })
    and (every sighting in defect.sightings { shows(defect, sighting) })
    and every i, later in defect.sightings {
      every j in 0..i { defect.sightings[j].survey != later.survey }
    }
}

// Whether these are two defects, by their codes, by their places, or because one survey saw both.
pub spec fn are_told_apart(a: Defect, b: Defect) -> Bool {
  a.code != b.code
    or not (-10 <= a.position.units - b.position.units <= 10)
    or any one in a.sightings {
      any other in b.sightings { one.survey == other.survey }
    }
}

pub spec fn has_none_twice(defects: [Defect]) -> Bool {
  every i in 0..defects.size {
    every j in 0..defects.size { i == j or are_told_apart(defects[i], defects[j]) }
  }
}

// Returns the defects from the upstream manhole down. `sightings` is oldest first.
pub fn merge(sightings: [Sighting]) -> List<Defect> {
  // No sighting is lost, moved by more than a foot or made to look milder.
  claim every sighting in sightings {
    any defect in result { shows(defect, sighting) }
  }

  claim result.sum(defect => defect.sightings.size) == sightings.size

  // None is made up, and no defect is listed twice, however many surveys saw it.
  claim every defect in result {
    every sighting in defect.sightings { sightings.has(sighting) }
  }

  claim every defect in result { is_well_merged(defect) }
  claim has_none_twice(result)
  claim every i in 1..result.size { result[i - 1].position <= result[i].position }

  var defects = List<Defect>()
  by_survey = sightings.group_by(sighting => sighting.survey)
  surveys = by_survey.entry_list()
  proof sum_by_groups(sightings, sighting => sighting.survey, by_survey, _ => 1)
  for done, survey in surveys {
    invariant has_none_twice(defects) and every defect in defects { is_well_merged(defect) }
    invariant defects.sum(defect => defect.sightings.size)
      == surveys[..done].sum(entry => entry.value.sum(_ => 1))
    invariant every sighting: Sighting {
      lists(defects, sighting) == any earlier in surveys[..done] { earlier.value.has(sighting) }
    }

    // Those at one position go in order of grade, however their crew listed them.
    defects.sort_by(defect => (defect.code, defect.position.units, defect.grade))
    in_order = survey.value.sorted_by(seen => (seen.code, seen.position.units, seen.grade))
    merge_survey(edit defects, in_order)
  }

  defects.sort_by(defect => defect.position.units)
  defects
}

spec fn lists(defects: [Defect], sighting: Sighting) -> Bool {
  any defect in defects { defect.sightings.has(sighting) }
}

spec fn was_seen_by(defect: Defect, survey: Text) -> Bool {
  any sighting in defect.sightings { sighting.survey == survey }
}

fn Sighting.mark(self) -> Mark { Mark { code: @code, tenths: @position.units, grade: @grade } }
fn Defect.mark(self) -> Mark { Mark { code: @code, tenths: @position.units, grade: @grade } }

// Merges one survey's sightings into the known defects. What it reports twice is two defects,
// however close they are.
fn merge_survey(edit defects: List<Defect>, sightings: [Sighting]) {
  spec id = sightings.first()?.survey else ""
  proved require pairing.is_in_order(sightings.map(sighting => sighting.mark()))
  proved require pairing.is_in_order(defects.map(defect => defect.mark()))
  proved require sightings.size > 0 and every sighting in sightings { sighting.survey == id }
  proved require every defect in defects { is_well_merged(defect) and not was_seen_by(defect, id) }
  proved require has_none_twice(defects)
  claim every defect in defects { is_well_merged(defect) }
  claim has_none_twice(defects)
  claim every sighting: Sighting {
    lists(defects, sighting) == (lists(old defects, sighting) or sightings.has(sighting))
  }

  claim defects.sum(defect => defect.sightings.size)
    == (old defects).sum(defect => defect.sightings.size) + sightings.size

  spec known = defects
  partners =
    pairing.pair(sightings.map(sighting => sighting.mark()), defects.map(defect => defect.mark()))

  for at, sighting in sightings {
    invariant every k, was in known {
      defects[k].code == was.code
        and defects[k].position == was.position
        and was.sightings.is_prefix_of(defects[k].sightings)
    }

    invariant every k in 0..known.size { was_seen_by(defects[k], id) == partners[..at].has(k) }
    invariant every k in known.size..defects.size {
      was_seen_by(defects[k], id) and any a in 0..at {
        partners[a] is none
          and sightings[a].code == defects[k].code
          and sightings[a].position == defects[k].position
      }
    }

    invariant every seen: Sighting {
      lists(defects, seen) == (lists(known, seen) or sightings[..at].has(seen))
    }

    if partners[at] is some(i) {
      defects[i].grade = max(defects[i].grade, sighting.grade)
      defects[i].sightings.push(sighting)
    } else {
      Sighting { position, code, grade, .. } = sighting
      defects.push(Defect { position, code, grade, sightings: [sighting] })
    }
  }
}
