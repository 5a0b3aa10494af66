// The routes that say how a season's work stands. Each takes `?season=` for an ended one.
import format
import json { Json }
import server/http { Request, SignedIn }
import server/verbs { Verbs }
import ./api { Listing, Paging }
import ./defect_list
import ./defects { Defect }
import ./dispatch
import ./footage { Feet, Meeting, Span, Survey }
import ./season { AsOf }
import ./state { database, State }
import ./target { Stage, Target }

pub fn add_routes(edit router: http.Router<Text>) {
  router.read("GET /targets", list_targets)
  router.read("GET /targets/:id", show_target)
  router.read("GET /reports/summary", summarize)
  router.read("GET /reports/unseen", list_unseen)
  router.read("GET /reports/defects", list_defects)
  router.read("GET /reports/repeats", list_repeats)
  router.read("GET /reports/lengths", list_lengths)
}

data WhichSeason is http.Query { season: Int? }

// Returns a page of the season's targets, each as `view` shows it. One that gets none is left out.
fn target_page<Item: Copy + Owned>(
  request: Request,
  which: WhichSeason,
  paging: Paging,
  view: pure fn(State, AsOf, Str, Target) -> Item?,
) -> Listing<Item> {
  now = Clock.now()
  database.read(request, state => {
    as_of = state.as_of_or_refuse(now, which.season)
    rows = state.targets.all().under(as_of.season)
    api.listing(
      rows.page(paging.from, paging.limit, ((_, id), target) => view(state, as_of, id, target))
    )
  })
}

data TargetView is Json {
  pipe: Text,
  upstream: Text,
  downstream: Text,
  length_ft: Feet,
  measured_ft: Feet?,
  stage: Stage,
  waiver: Text?,
  cleaned_at: Moment?,
  cleaned_by: Text?,
  unseen_ft: Feet,
  unseen: Span?,
}

fn target_view(id: Str, target: Target, as_of: AsOf) -> TargetView {
  TargetView {
    pipe: id,
    upstream: target.pipe.upstream,
    downstream: target.pipe.downstream,
    length_ft: target.pipe.length,
    measured_ft: target.measurement()?.length,
    stage: target.stage(as_of),
    waiver: target.waiver,
    cleaned_at: target.cleaned()?.done_at,
    cleaned_by: target.cleaned()?.crew,
    unseen_ft: target.unseen_feet(),
    unseen: target.unseen(),
  }
}

data WhichStage is http.Query { stage: Stage? }

fn list_targets(
  _: SignedIn<Text>,
  request: Request,
  which: WhichSeason,
  wanted: WhichStage,
  paging: Paging,
) -> Listing<TargetView> {
  target_page(request, which, paging, (_, as_of, id, target) => {
    if wanted.stage is some(stage) and target.stage(as_of) != stage { return none }
    target_view(id, target, as_of)
  })
}

type RepeatReason = spoiled | stale
data Repeat is Json { pipe: Text, reason: RepeatReason, since: Moment, spoiled_by: Text? = none }

fn repeat_view(id: Str, target: Target, as_of: AsOf) -> Repeat? {
  claim if target.waiver is none and target.cleaning is :spoiled(spoiled) {
    result
      == Repeat { pipe: id, reason: :spoiled, since: spoiled.reported_at, spoiled_by: spoiled.by }
  }

  claim if target.waiver is none
      and target.cleaning is :done(_)
      and target.has_footage_to_reach()
      and not target.has_valid_cleaning(as_of) {
    result is some(repeat)
      and repeat.pipe == id
      and repeat.reason is :stale
      and repeat.since <= as_of.now
  }

  // No crew is sent back to a pipe that doesn't need it.
  claim if result is not none {
    target.is_due_cleaning(as_of) and target.cleaning is not :not_done
  }

  if not target.needs(:cleaning, as_of) { return none }
  match target.cleaning {
    :not_done => none
    :spoiled(spoiled) => Repeat {
      pipe: id,
      reason: :spoiled,
      since: spoiled.reported_at,
      spoiled_by: spoiled.by,
    }
    :done(_) => Repeat { pipe: id, reason: :stale, since: try target.valid_until(as_of) }
  }
}

fn list_repeats(
  _: SignedIn<Text>,
  request: Request,
  which: WhichSeason,
  paging: Paging,
) -> Listing<Repeat> {
  target_page(request, which, paging, (_, as_of, id, target) => repeat_view(id, target, as_of))
}

// It says what's unseen too, so that a short list isn't taken for a sound pipe.
data PipeDefects is Json {
  pipe: Text,
  measured_from: Text,
  measured_ft: Feet?,
  unseen_ft: Feet,
  defects: List<Defect>,
}

fn list_defects(
  _: SignedIn<Text>,
  request: Request,
  which: WhichSeason,
  paging: Paging,
) -> Listing<PipeDefects> {
  target_page(request, which, paging, (state, _, id, target) => {
    if target.surveys.is_empty() { return none }
    PipeDefects {
      pipe: id,
      measured_from: target.pipe.upstream,
      measured_ft: target.measurement()?.length,
      unseen_ft: target.unseen_feet(),
      defects: defect_list.of_target(state, target),
    }
  })
}

// Waived pipes are listed too, since nobody has seen them either.
fn list_unseen(
  _: SignedIn<Text>,
  request: Request,
  which: WhichSeason,
  paging: Paging,
) -> Listing<TargetView> {
  target_page(request, which, paging, (_, as_of, id, target) => {
    if target.unseen() is none { return none }
    target_view(id, target, as_of)
  })
}

data MeasuredPipe is Json {
  pipe: Text,
  length_ft: Feet,
  measured_ft: Feet,
  survey: Text,
  is_disputed: Bool,  // even while its stage is `to_clean` or `waived`
}

fn list_lengths(
  _: SignedIn<Text>,
  request: Request,
  which: WhichSeason,
  paging: Paging,
) -> Listing<MeasuredPipe> {
  target_page(request, which, paging, (_, _, id, target) => {
    survey = try target.surveys.last()
    MeasuredPipe {
      pipe: id,
      length_ft: target.pipe.length,
      measured_ft: (try survey.measurement).length,
      survey: survey.id,
      is_disputed: target.is_disputed(),
    }
  })
}

data Summary is Json {
  season: Int,
  stages: Map<Text, Int>,
  repeats: Int = 0,
  length_ft: Feet = 0,
  seen_ft: Feet = 0,
  unseen_ft: Feet = 0,
}

fn summarize(_: SignedIn<Text>, request: Request, which: WhichSeason) -> Summary {
  now = Clock.now()
  database.read(request, state => {
    as_of = state.as_of_or_refuse(now, which.season)
    var summary = Summary {
      season: as_of.season,
      stages: Map.of(Stage.all, stage => (stage.name, 0)),
    }

    for row in state.targets.all().under(as_of.season) {
      target = row.value()
      summary.stages.increment(target.stage(as_of).name)
      if repeat_view(row.key().1, target, as_of) is not none { summary.repeats += 1 }
      summary.length_ft += target.pipe.length
      summary.unseen_ft += target.unseen_feet()
    }

    summary.seen_ft = summary.length_ft - summary.unseen_ft
    summary
  })
}

data Obstruction { position_ft: Feet, what: Text, is_cleared: Bool }

data SurveyView {
  id: Text,
  crew: Text,
  at: Moment,
  from: Text,
  reached_ft: Feet,
  through: Bool?,
  met: Meeting?,
  obstruction: Obstruction?,
}

fn survey_view(target: Target, survey: Survey) -> SurveyView {
  position_ft = target.position(survey, survey.reached)
  SurveyView {
    id: survey.id,
    crew: survey.crew,
    at: survey.at,
    from: target.pipe.manhole_at(survey.from),
    reached_ft: survey.reached,
    through: if survey.measurement is some(measured) and measured.met is none {
      true
    } else {
      none
    },
    met: survey.measurement?.met,
    obstruction: survey.obstruction.map(what => Obstruction {
      position_ft,
      what,
      is_cleared: survey.is_cleared,
    }),
  }
}

data TargetRecord is Json {
  target: format.Flat<TargetView>,
  waits_for: List<Text>,
  surveys: List<SurveyView>,
  defects: List<Defect>,
}

fn show_target(_: SignedIn<Text>, request: Request, id: Str, which: WhichSeason) -> TargetRecord {
  now = Clock.now()
  database.read(request, state => {
    as_of = state.as_of_or_refuse(now, which.season)
    target = state.target(as_of, id)
    TargetRecord {
      target: format.Flat(target_view(id, target, as_of)),
      waits_for: dispatch.waits_for(state, as_of, target),
      surveys: target.surveys.map(survey => survey_view(target, survey)),
      defects: defect_list.of_target(state, target),
    }
  })
}
