// The routes by which camera crews report their surveys.
import error
import json { Json }
import server/http { Created, Reply, Request, Response, SignedIn }
import server/verbs { Verbs }
import ./access
import ./api
import ./defects { Observation }
import ./footage { Distance, Feet, Survey }
import ./network { AssetId, Remark }
import ./state { database, Findings }
import ./target { Stage }

pub fn add_routes(edit router: http.Router<Text>) {
  router.with(api.bulk, group => group.write("POST /targets/:id/surveys", report_survey))
}

const max_surveys = 50
type Observations = List<Observation> where it.size <= 500

// `from` is the manhole where the camera went in.
data NewSurvey is Json {
  from: AssetId,
  reached_ft: Distance,
  obstruction: Remark?,
  defects: Observations = [],
}

data SurveyResult is Json { id: Text, stage: Stage, unseen_ft: Feet }

fn report_survey(caller: SignedIn<Text>, request: Request, id: Str, new: NewSurvey) -> Response {
  database.write(request, caller, (state, tx) => {
    as_of = state.as_of(tx.now)
    var target = state.target(as_of, id)
    _ = access.hold_to_report(target, tx.user_id, :camera)
    if not target.needs(:camera) {
      fail error.conflict(
        "the job was withdrawn, as its stage is {target.stage()}",
        code: "withdrawn",
      )
    }

    if target.surveys.size >= max_surveys {
      fail error.conflict("a pipe can have {max_surveys} surveys a season", code: "too_many")
    }

    from =
      error.check_field("from", target.pipe.end_at(new.from), "isn't at either end of this pipe")
    if new.reached_ft > target.pipe.length {
      fail error.with_field(error.bad_request("is more than the pipe's length"), "reached_ft")
    }

    if new.defects.find_where(defect => defect.distance_ft > new.reached_ft) is some(index) {
      refusal = error.bad_request("is further than the camera reached")
      fail error.with_field(refusal, "defects[{index}].distance_ft")
    }

    survey = Survey {
      id: tx.new_id(),
      crew: access.crew(state, tx.user_id).name,
      at: tx.now,
      from,
      reached: new.reached_ft,
      obstruction: new.obstruction,
    }

    state.findings.insert(survey.id, Findings { observations: new.defects })
    target.surveys.push(survey)
    target.hold = none
    state.targets.put((as_of.season, id), target)
    Created(SurveyResult { id: survey.id, stage: target.stage(), unseen_ft: target.unseen_feet() })
      .respond()
  })
}
