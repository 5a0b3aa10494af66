// What's true of the saved rows between changes. It's proved, and is never checked as the server
// runs.
part of state

// Each of this season's targets is a pipe on the map, as the map has it now, and no later season
// has any yet.
pub spec fn State.targets_match_map(self) -> Bool {
  every season: Int {
    every id: Text {
      if @targets.row((season, id)) is some(target) {
        season < @current_season()
          or (season == @current_season() and @network.pipes.row(id) == some(target.pipe))
      }
    }
  }
}

// The seasons are numbered from 1, and the last hasn't ended.
pub spec fn State.seasons_are_in_order(self) -> Bool {
  every number: Int {
    (@seasons.row(number) is not none) == (1 <= number <= @current_season())
  } and @seasons.row(@current_season())?.ended is none
}

// Every survey has its defects, and none of them is further in than the camera went.
pub spec fn State.surveys_have_findings(self) -> Bool {
  every key: (Int, Text) {
    if @targets.row(key) is some(target) {
      every survey in target.surveys {
        @findings.row(survey.id) is some(findings)
          and every seen in findings.observations { seen.distance_ft <= survey.reached }
      }
    }
  }
}

// So striking one survey can't take another's defects.
pub spec fn State.survey_ids_differ(self) -> Bool {
  every key: (Int, Text) {
    every other_key: (Int, Text) {
      if @targets.row(key) is some(target) and @targets.row(other_key) is some(other) {
        every i, survey in target.surveys {
          every j, other_survey in other.surveys {
            if survey.id == other_survey.id { key == other_key and i == j }
          }
        }
      }
    }
  }
}

// A measured length is what the cameras' counters read, and a survey that was met is still there.
pub spec fn State.measurements_match_readings(self) -> Bool {
  every key: (Int, Text) {
    if @targets.row(key) is some(target) { target.has_readings_for_measurement() }
  }
}

// What the proofs rely on of the saved rows. A new server starts out so, and every change is proved
// to keep it so.
pub spec fn State.is_valid(self) -> Bool {
  @network.has_no_loops()
    and @targets_match_map()
    and @seasons_are_in_order()
    and @surveys_have_findings()
    and @survey_ids_differ()
    and @measurements_match_readings()
}

pub spec fn State.is_under_way(self, as_of: AsOf) -> Bool {
  @is_valid() and as_of.season == @current_season()
}

pub proof fn new_state_is_valid() { claim State {}.is_valid() }
