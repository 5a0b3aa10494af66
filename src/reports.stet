// The routes that say how a season's work stands. Each takes `?season=` for an ended one.
import json { Json }
import server/http { Request, SignedIn }
import server/verbs { Verbs }
import ./api { Listing, Paging }
import ./defects { Defect, Sighting }
import ./footage { Feet }
import ./state { database, State }
import ./target { Stage, Target }

pub fn add_routes(edit router: http.Router<Text>) {
  router.read("GET /targets", list_targets)
  router.read("GET /reports/defects", list_defects)
  router.read("GET /reports/repeats", list_repeats)
}

data WhichSeason is http.Query { season: Int? }

data TargetView is Json {
  pipe: Text,
  upstream: Text,
  downstream: Text,
  length_ft: Feet,
  stage: Stage,
  waiver: Text?,
  cleaned_at: Moment?,
  cleaned_by: Text?,
}

fn target_view(id: Str, target: Target) -> TargetView {
  TargetView {
    pipe: id,
    upstream: target.pipe.upstream,
    downstream: target.pipe.downstream,
    length_ft: target.pipe.length,
    stage: target.stage(),
    waiver: target.waiver,
    cleaned_at: target.cleaned()?.at,
    cleaned_by: target.cleaned()?.crew,
  }
}

data WhichStage is http.Query { stage: Stage? }

fn list_targets(
  _: SignedIn<Text>,
  request: Request,
  which: WhichSeason,
  wanted: WhichStage,
  paging: Paging,
) -> Listing<TargetView> {
  now = Clock.now()
  database.read(request, state => {
    as_of = state.as_of(now, which.season)
    rows = state.targets.all().under(as_of.season)
    api.listing(rows.page(paging.from, paging.limit, ((_, id), target) => {
      if wanted.stage is some(stage) and target.stage() != stage { return none }
      target_view(id, target)
    }))
  })
}

data Repeat is Json { pipe: Text, since: Moment, spoiled_by: Text }

fn repeat_view(id: Str, target: Target) -> Repeat? {
  if target.stage() is not :to_clean { return none }
  :spoiled(spoiled) = target.cleaning else return none
  Repeat { pipe: id, since: spoiled.at, spoiled_by: spoiled.by }
}

fn list_repeats(
  _: SignedIn<Text>,
  request: Request,
  which: WhichSeason,
  paging: Paging,
) -> Listing<Repeat> {
  now = Clock.now()
  database.read(request, state => {
    as_of = state.as_of(now, which.season)
    rows = state.targets.all().under(as_of.season)
    api.listing(rows.page(paging.from, paging.limit, ((_, id), target) => repeat_view(id, target)))
  })
}

fn defect_list(state: State, target: Target) -> List<Defect> {
  var sightings = List<Sighting>()
  for survey in target.surveys {
    findings = state.findings.get(survey.id) else panic("a survey is saved with its findings")
    for seen in findings.observations {
      position = footage.position(target.pipe.length, survey.from, seen.distance_ft)
      sightings.push(Sighting {
        survey: survey.id,
        position,
        code: seen.code,
        grade: seen.grade,
        note: seen.note,
      })
    }
  }

  defects.merge(sightings)
}

// It says what's unseen too, so that a short list isn't taken for a sound pipe.
data PipeDefects is Json { pipe: Text, measured_from: Text, unseen_ft: Feet, defects: List<Defect> }

fn list_defects(
  _: SignedIn<Text>,
  request: Request,
  which: WhichSeason,
  paging: Paging,
) -> Listing<PipeDefects> {
  now = Clock.now()
  database.read(request, state => {
    rows = state.targets.all().under(state.as_of(now, which.season).season)
    api.listing(rows.page(paging.from, paging.limit, ((_, id), target) => {
      if target.surveys.is_empty() { return none }
      PipeDefects {
        pipe: id,
        measured_from: target.pipe.upstream,
        unseen_ft: target.unseen_feet(),
        defects: defect_list(state, target),
      }
    }))
  })
}
