// The routes by which camera crews report their surveys, and a supervisor follows them up.
import error
import json { Json }
import server/http { Created, Reply, Request, Response, SignedIn }
import server/verbs { Verbs }
import ./access { Supervisor }
import ./api
import ./defects { Observation }
import ./footage { Distance, Feet, Survey }
import ./network { AssetId, Remark }
import ./state { database, Findings }
import ./target { Stage }

pub fn add_routes(edit router: http.Router<Text>) {
  router.with(api.bulk, group => group.write("POST /targets/:id/surveys", report_survey))
  router.write("DELETE /targets/:id/surveys/:survey", strike_survey)
  router.write("DELETE /targets/:id/obstructions", clear_obstructions)
}

const max_surveys = 50
type Observations = List<Observation> where it.size <= 500

// `from` is the manhole where the camera went in.
data NewSurvey is Json {
  from: AssetId,
  reached_ft: Distance,
  obstruction: Remark?,
  defects: Observations = [],
}

data SurveyResult is Json { id: Text, stage: Stage, unseen_ft: Feet }

fn report_survey(caller: SignedIn<Text>, request: Request, id: Str, new: NewSurvey) -> Response {
  database.write(request, caller, (state, tx) => {
    as_of = state.as_of(tx.now)
    var target = state.target(as_of, id)
    _ = access.hold_to_report(target, tx.user_id, :camera)
    if not target.needs(:camera, as_of) {
      fail error.conflict(
        "the job was withdrawn, as its stage is {target.stage(as_of)}",
        code: "withdrawn",
      )
    }

    if target.surveys.size >= max_surveys {
      fail error.conflict("a pipe can have {max_surveys} surveys a season", code: "too_many")
    }

    from =
      error.check_field("from", target.pipe.end_at(new.from), "isn't at either end of this pipe")
    if new.reached_ft > target.pipe.length {
      fail error.with_field(error.bad_request("is more than the pipe's length"), "reached_ft")
    }

    if new.defects.find_where(defect => defect.distance_ft > new.reached_ft) is some(index) {
      refusal = error.bad_request("is further than the camera reached")
      fail error.with_field(refusal, "defects[{index}].distance_ft")
    }

    survey = Survey {
      id: tx.new_id(),
      crew: access.crew(state, tx.user_id).name,
      at: tx.now,
      from,
      reached: new.reached_ft,
      obstruction: new.obstruction,
    }

    state.findings.insert(survey.id, Findings { observations: new.defects })
    target.surveys.push(survey)
    target.hold = none
    state.targets.put((as_of.season, id), target)
    Created(SurveyResult {
      id: survey.id,
      stage: target.stage(as_of),
      unseen_ft: target.unseen_feet(),
    }).respond()
  })
}

// For a survey that was reported wrongly. Its footage is unseen again, and its defects go with it.
fn strike_survey(caller: Supervisor, request: Request, id: Str, survey: Str) -> Response {
  database.write(request, caller, (state, tx) => {
    as_of = state.as_of(tx.now)
    var target = state.target(as_of, id)
    _ = target.surveys.remove(error.found(target.surveys.find_where(it => it.id == survey)))
    state.targets.put((as_of.season, id), target)
    state.findings.remove(survey)
    http.empty(204)
  })
}

// For when the obstructions have been cut or dug out, so that a camera can be sent again.
fn clear_obstructions(caller: Supervisor, request: Request, id: Str) -> Response {
  database.write(request, caller, (state, tx) => {
    as_of = state.as_of(tx.now)
    var target = state.target(as_of, id)
    for edit survey in target.surveys { survey.is_cleared = survey.obstruction is not none }
    state.targets.put((as_of.season, id), target)
    http.empty(204)
  })
}
