// The routes by which crews find work and claim it.
import error
import json { Json }
import server/http { Created, Reply, Request, Response, SignedIn }
import server/verbs { Verbs }
import ./access
import ./api { Listing, PageSize, Paging }
import ./crew { Trade }
import ./dispatch { StretchSize }
import ./network { AssetId }
import ./footage { Feet }
import ./season { AsOf }
import ./state { database, State }
import ./target { Target }

pub fn add_routes(edit router: http.Router<Text>) {
  router.read("GET /jobs/:trade", list_offers)
  router.read("GET /claims", list_held_jobs)
  router.with(api.walks_map, group => group.write("POST /claims", claim_stretch))
  router.write("DELETE /claims/:id", release_claim)
}

data JobView is Json {
  pipe: Text,
  upstream: Text,
  downstream: Text,
  length_ft: Feet,
  filming: Filming?,
}

// Where the camera goes in, and how far it has to get from there to see all that's unseen. `meet`
// is the survey that it would come to first.
data Filming { from: Text, is_reversal: Bool, reach_ft: Feet, meet: Text?, valid_until: Moment? }

fn filming(target: Target, as_of: AsOf) -> Filming? {
  claim (result is not none) == target.has_footage_to_reach()

  // The camera goes in upstream, unless it would meet an obstruction that way.
  claim if result is some(job) {
    job.is_reversal == footage.is_blocked(target.surveys, :upstream)
      and job.from == if job.is_reversal { target.pipe.downstream } else { target.pipe.upstream }
  }

  // A camera that goes as far as it's told passes all that's unseen, and stops just after that.
  claim if result is some(job) {
    (length, reach) = (target.pipe.length.units, job.reach_ft.units)
    0 < reach <= length
      and target.is_unseen_at(if job.is_reversal { length - reach } else { reach - 1 })
      and every tenth in 0..length {
        if target.is_unseen_at(tenth) {
          if job.is_reversal { tenth >= length - reach } else { tenth < reach }
        }
      }
  }

  (end, gap) = (try target.next_end(), try target.unseen())
  reach_ft = if end is :upstream { gap.to } else { target.pipe.length - gap.from }
  Filming {
    from: target.pipe.manhole_at(end),
    is_reversal: end is :downstream,
    reach_ft,
    meet: footage.survey_to_meet(target.surveys, end)?.id,
    valid_until: target.valid_until(as_of),
  }
}

fn job_view(state: State, as_of: AsOf, id: Str, trade: Trade) -> JobView {
  claim if state.targets.row((as_of.season, id)) is some(target) {
    succeeds
      and result.pipe == id
      and if trade is :camera and target.is_due_filming(as_of) {
        result.filming is not none and result.filming == filming(target, as_of)
      } else {
        result.filming is none
      }
  }

  target = state.target(as_of, id)
  JobView {
    pipe: id,
    upstream: target.pipe.upstream,
    downstream: target.pipe.downstream,
    length_ft: target.pipe.length,
    filming: if trade is :camera and target.needs(trade, as_of) {
      filming(target, as_of)
    } else {
      none
    },
  }
}

data Window is http.Query { offset: Size = 0, limit: PageSize = 100 }
data Offers is Json { total: Int, jobs: List<JobView> }

fn list_offers(_: SignedIn<Text>, request: Request, trade: Trade, window: Window) -> Offers {
  now = Clock.now()
  database.read(request, state => {
    as_of = state.as_of_or_refuse(now)
    offers = dispatch.offers(state, as_of, trade)
    shown = offers[min(window.offset, offers.size)..].first_items(window.limit)
    Offers { total: offers.size, jobs: shown.map(id => job_view(state, as_of, id, trade)) }
  })
}

data NewClaim is Json { start: AssetId, max_pipes: StretchSize = 1 }
data ClaimView is Json { id: Text, jobs: List<JobView> }

fn claim_stretch(caller: SignedIn<Text>, request: Request, new: NewClaim) -> Response {
  database.write(request, caller, (state, tx) => {
    trade = access.crew(state, tx.user_id).trade
    as_of = state.as_of_or_refuse(tx.now)
    pipes = dispatch.stretch(state, as_of, trade, new.start, new.max_pipes)
    id = tx.new_id()
    spec before = state
    dispatch.hold(edit state, as_of, pipes, id, tx.user_id, trade)
    proof dispatch.claim_is_in_order(before, state, as_of, pipes, id, tx.user_id, trade)
    Created(ClaimView { id, jobs: pipes.map(pipe => job_view(state, as_of, pipe, trade)) })
      .respond()
  })
}

type JobStatus = ready | waiting | withdrawn
data HeldJob is Json { claim_id: Text, crew: Text, status: JobStatus, job: JobView }

// A crew gets its own jobs, and a supervisor gets everyone's.
fn list_held_jobs(caller: SignedIn<Text>, request: Request, paging: Paging) -> Listing<HeldJob> {
  now = Clock.now()
  database.read(request, state => {
    as_of = state.as_of_or_refuse(now)
    waiting = dispatch.awaiting_debris(state, as_of)
    held = state.targets.all_by(it => it.crews)
    rows = if access.is_supervisor(caller.role) {
      held.under(as_of.season)
    } else {
      held.under((as_of.season, caller.id))
    }

    api.listing(rows.page(paging.from, paging.limit, ((_, id), target) => {
      hold = target.hold else panic("the index has only targets with a hold")
      crew = state.crews.get(hold.crew) else panic("a crew's holds end when it's removed")
      status: JobStatus = if not target.is_held(as_of) {
        :withdrawn
      } else if hold.trade is :cleaning and waiting.has(target.pipe.upstream) {
        :waiting
      } else {
        :ready
      }

      job = job_view(state, as_of, id, hold.trade)
      HeldJob { claim_id: hold.claim_id, crew: crew.name, status, job }
    }))
  })
}

fn release_claim(caller: SignedIn<Text>, request: Request, id: Str) -> Response {
  database.write(request, caller, (state, tx) => {
    keys = dispatch.left_in_claim(state, state.current_season(), id)
    _ = error.found(keys.first())
    for key in keys {
      access.check_may_release(error.found(state.targets.get(key)?.hold), tx.user_id, tx.role)
    }

    dispatch.release(edit state, keys)
    http.empty(204)
  })
}
