// The routes by which camera crews report their surveys, and a supervisor follows them up.
import error
import json { Json }
import server/http { Created, Reply, Request, Response, SignedIn }
import server/verbs { Verbs }
import ./access { Supervisor }
import ./api
import ./defects { Observation }
import ./footage { Distance, End, Feet, Length, Measurement, Meeting, Survey }
import ./network { AssetId, Remark }
import ./season { AsOf }
import ./state { database, Findings }
import ./target { Stage, Target }

pub fn add_routes(edit router: http.Router<Text>) {
  router.with(api.takes_batch, group => group.write("POST /targets/:id/surveys", report_survey))
  router.write("DELETE /targets/:id/surveys/:survey", strike_survey)
  router.write("DELETE /targets/:id/obstructions", clear_obstructions)
}

type Observations = List<Observation> where it.size <= 500

// `from` is the manhole where the camera went in, and `through` says that it reached the other.
data NewSurvey is Json {
  from: AssetId,
  reached_ft: Distance,
  through: Bool = false,
  met: Meeting?,
  obstruction: Remark?,
  defects: Observations = [],
}

data SurveyResult is Json { id: Text, stage: Stage, unseen_ft: Feet }

fn report_survey(caller: SignedIn<Text>, request: Request, id: Str, new: NewSurvey) -> Response {
  database.write(request, caller, (state, tx) => {
    // The pipe's newest survey is this one, with all of its defects.
    claim if succeeds and (old state).is_valid() {
      state.targets.row((state.current_season(), id)) is some(saved)
        and saved.surveys.last() is some(survey)
        and saved.pipe.manhole_at(survey.from) == new.from
        and survey.reached == new.reached_ft
        and survey.obstruction == new.obstruction
        and state.findings.row(survey.id) is some(findings)
        and findings.observations == new.defects
    }

    as_of = state.as_of_or_refuse(tx.now)
    var target = state.target(as_of, id)
    _ = access.hold_to_report(target, tx.user_id, :camera)
    survey_id = tx.new_id()
    accept_survey(edit target, as_of, new, survey_id, access.crew(state, tx.user_id).name)
    state.findings.insert(survey_id, Findings { observations: new.defects })
    state.targets.put((as_of.season, id), target)
    Created(SurveyResult {
      id: survey_id,
      stage: target.stage(as_of),
      unseen_ft: target.unseen_feet(),
    }).respond()
  })
}

// The length that the crew's word gives the pipe, in tenths of a foot. It's none if they met
// anything but one of its surveys from the opposite manhole.
spec fn measured_tenths(target: Target, new: NewSurvey) -> Int? {
  met = new.met else return new.reached_ft.units
  opposite = if new.from == target.pipe.upstream { End.downstream } else { End.upstream }
  other = try target.surveys.first_where(it => it.id == met.survey and it.from == opposite)
  other.reached.units + met.at_ft.units
}

// Whether the camera's reach fits the map, or else the length that the survey measures.
spec fn has_fitting_reach(target: Target, new: NewSurvey) -> Bool {
  if not new.through and new.met is none { return new.reached_ft <= target.pipe.length }
  tenths = measured_tenths(target, new) else return false
  0 < tenths <= 1_000_000
    and (new.met?.at_ft else 0) <= new.reached_ft
    and new.reached_ft.units <= tenths
    and not (new.through and (new.met is not none or new.obstruction is not none))
}

// Adds the survey to the target, and ends the crew's hold.
fn accept_survey(edit target: Target, as_of: AsOf, new: NewSurvey, id: Str, crew: Str) {
  spec was = old target
  spec from_above = new.from == was.pipe.upstream

  // No crew makes a wasted trip. If the pipe is due, only a fault in the report can get it refused.
  claim succeeds
    == (was.is_due_filming(as_of)
      and (from_above or new.from == was.pipe.downstream)
      and has_fitting_reach(was, new)
      and every defect in new.defects { defect.distance_ft <= new.reached_ft })

  claim if succeeds { target.surveys.size <= 50 }

  // It's saved as it was reported, after the earlier ones.
  claim if succeeds {
    target == Target { ..was, hold: none, surveys: target.surveys }
      and target.surveys
        == was.surveys + [
          Survey {
            id,
            crew,
            at: as_of.now,
            from: if from_above { :upstream } else { :downstream },
            reached: new.reached_ft,
            obstruction: new.obstruction,
            measurement: target.measurement(),
          },
        ]
  }

  // It measures the pipe just if the crew says that it got through or met.
  claim if succeeds {
    target.measurement()?.met == new.met
      and target.measurement()?.length.units
        == if new.through or new.met is not none { measured_tenths(was, new) } else { none }
  }

  // A blocked survey opens a job from the opposite end, if a camera can see more from there.
  spec opposite = if from_above { End.downstream } else { End.upstream }
  claim if succeeds
      and new.obstruction is not none
      and target.unseen() is not none
      and not target.has_length_in_dispute()
      and target.surveys.size < 50
      and not footage.is_blocked(target.surveys, opposite) {
    target.is_open_to(:camera, as_of) and target.next_end() == opposite
  }

  if not target.needs(:camera, as_of) {
    fail error.conflict(
      "the job was withdrawn, as its stage is {target.stage(as_of)}",
      code: "withdrawn",
    )
  }

  from = error.check_field("from", target.pipe.end_at(new.from), "isn't at either end of this pipe")
  measurement = measure(target.surveys, from, new)
  if new.reached_ft > (measurement?.length else target.pipe.length) {
    fail error.with_field(error.bad_request("is more than the pipe's length"), "reached_ft")
  }

  if new.defects.find_where(defect => defect.distance_ft > new.reached_ft) is some(index) {
    refusal = error.bad_request("is further than the camera reached")
    fail error.with_field(refusal, "defects[{index}].distance_ft")
  }

  target.surveys.push(Survey {
    id,
    crew,
    at: as_of.now,
    from,
    reached: new.reached_ft,
    obstruction: new.obstruction,
    measurement,
  })

  target.hold = none
}

// Returns none for a survey that goes by the map.
fn measure(earlier: [Survey], from: End, new: NewSurvey) -> Measurement? {
  if new.through {
    if new.met is not none or new.obstruction is not none {
      fail error.with_field(error.bad_request("can't go with met or an obstruction"), "through")
    }

    return Measurement { length: check_length("reached_ft", new.reached_ft) }
  }

  met = try new.met
  other = earlier.first_where(survey => survey.id == met.survey and survey.from != from) else {
    refusal = error.bad_request("isn't one of this pipe's surveys from the opposite manhole")
    fail error.with_field(refusal, "met.survey")
  }

  if met.at_ft > new.reached_ft {
    fail error.with_field(error.bad_request("is further than the camera reached"), "met.at_ft")
  }

  Measurement { length: check_length("met.at_ft", other.reached + met.at_ft), met }
}

fn check_length(field: Str, feet: Feet) -> Length {
  Length.of(feet) else {
    refusal = error.bad_request("has to make the pipe more than 0 ft long, and at most 100,000")
    fail error.with_field(refusal, field)
  }
}

// For a survey that was reported wrongly. Its footage is unseen again, and its defects and any
// measurement go with it.
fn strike_survey(caller: Supervisor, request: Request, id: Str, survey: Str) -> Response {
  database.write(request, caller, (state, tx) => {
    as_of = state.as_of_or_refuse(tx.now)
    var target = state.target(as_of, id)
    if target.measurement()?.met is some(met) and met.survey == survey {
      fail error.conflict("another survey met this one, so strike that first", code: "met")
    }

    _ = target.surveys.remove(error.found(target.surveys.find_where(it => it.id == survey)))
    state.targets.put((as_of.season, id), target)
    state.findings.remove(survey)
    http.empty(204)
  })
}

// For when the obstructions have been cut or dug out, so that a camera can be sent again.
fn clear_obstructions(caller: Supervisor, request: Request, id: Str) -> Response {
  database.write(request, caller, (state, tx) => {
    as_of = state.as_of_or_refuse(tx.now)
    var target = state.target(as_of, id)
    for edit survey in target.surveys { survey.is_cleared = survey.obstruction is not none }
    state.targets.put((as_of.season, id), target)
    http.empty(204)
  })
}
