// A pipe's one list of defects: each of its surveys' findings, placed along the pipe and merged.
import ./defects { Defect, Observation, Sighting }
import ./footage { Survey }
import ./state { State }
import ./target { Target }

// Whether the sighting is what the survey saw, measured from the upstream manhole.
spec fn is_sighting_of(
  sighting: Sighting,
  seen: Observation,
  survey: Survey,
  target: Target,
) -> Bool {
  sighting.survey == survey.id
    and sighting.distance_ft == seen.distance_ft
    and sighting.code == seen.code
    and sighting.grade == seen.grade
    and sighting.note == seen.note
    and sighting.position.units == target.tenths_along(survey, seen.distance_ft)
}

// What the crew reported with the survey.
spec fn reported(state: State, survey: Survey) -> [Observation] {
  state.findings.row(survey.id)?.observations else []
}

// Returns what the target's surveys saw, oldest first.
fn sightings_of(state: State, target: Target) -> List<Sighting> {
  claim every survey in target.surveys {
    every seen in reported(state, survey) {
      any sighting in result { is_sighting_of(sighting, seen, survey, target) }
    }
  }

  claim every sighting in result {
    any survey in target.surveys {
      any seen in reported(state, survey) { is_sighting_of(sighting, seen, survey, target) }
    }
  }

  claim result.size == target.surveys.sum(survey => reported(state, survey).size)

  var sightings = List<Sighting>()
  for survey in target.surveys {
    findings = state.findings.get(survey.id) else panic("a survey is saved with its findings")
    for seen in findings.observations {
      sightings.push(Sighting {
        survey: survey.id,
        position: target.position(survey, seen.distance_ft),
        distance_ft: seen.distance_ft,
        code: seen.code,
        grade: seen.grade,
        note: seen.note,
      })
    }
  }

  sightings
}

pub fn of_target(state: State, target: Target) -> List<Defect> {
  // Each defect that a crew reported is listed at its place on the pipe, once, and nothing else is.
  claim every survey in target.surveys {
    every seen in reported(state, survey) {
      any defect in result {
        any sighting in defect.sightings { is_sighting_of(sighting, seen, survey, target) }
      }
    }
  }

  claim every defect in result {
    every sighting in defect.sightings {
      any survey in target.surveys {
        any seen in reported(state, survey) { is_sighting_of(sighting, seen, survey, target) }
      }
    }
  }

  claim result.sum(defect => defect.sightings.size)
    == target.surveys.sum(survey => reported(state, survey).size)
  claim defects.has_none_twice(result) and every defect in result { defects.is_well_merged(defect) }

  defects.merge(sightings_of(state, target))
}
