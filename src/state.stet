// The stored data, and the rules that every change to it has to pass.
import error
import server/saved_state { Tx }
import server/store
import ./access
import ./crew { Crew }
import ./defects { Observation }
import ./network { Network }
import ./season { AsOf, Season }
import ./target { Spoiled, Target }

pub data TargetIndexes {
  claims: store.Index<(Int, Text, Int)>,       // by season, claim and position
  crews: store.Index<(Int, Text, Text, Int)>,  // by season, crew, claim and position
}

pub TargetIndexes is store.Indexes<(Int, Text), Target> {
  fn add_keys(edit self, key: (Int, Text), target: Target) {
    if target.hold is some(hold) {
      @claims.add((key.0, hold.claim_id, hold.position))
      @crews.add((key.0, hold.crew, hold.claim_id, hold.position))
    }
  }
}

pub data Findings { observations: List<Observation> }

// When a wash was done, the manhole that it ran into, and how many earlier reports share both.
pub type WashKey = (Moment, Text, Int)

pub type State {
  pub network: Network = Network {},
  pub crews: store.Table<Text, Crew> = store.Table(),     // by the id of the crew's account
  pub seasons: store.Table<Int, Season> = store.Table(),  // numbered from 1
  // By season and pipe.
  pub targets: store.Table<(Int, Text), Target, store.InMemory, TargetIndexes> = store.Table(),

  // By survey. These are kept apart from the targets, which are scanned and rewritten often.
  pub findings: store.Table<Text, Findings> = store.Table(),

  // A row is what the wash makes of an earlier cleaning below it, since that cleaning's report may
  // be still to come.
  pub washes: store.Table<WashKey, Spoiled> = store.Table(),
}

pub State is store.Tables { washes as store.key_version(2, by: first_of_its_ties) }

// Version 1 kept only the first wash for each time and manhole.
fn first_of_its_ties(key: (Moment, Text)) -> WashKey? { (key.0, key.1, 0) }

pub const database = saved_state.Database<State>.new()

// The number of the season under way, or 0 before the first.
pub fn State.current_season(self) -> Int { @seasons.size() }

// Before the first season, this gives season 0, which has no targets.
pub fn State.current(self, now: Moment) -> AsOf {
  claim if @seasons.row(@current_season()) is some(season) {
    result == AsOf {
      season: @current_season(),
      now: season.ended else now,
      cleaning_valid_days: season.cleaning_valid_days,
    }
  }

  season = @seasons.get(@current_season()) else return AsOf { season: 0, now }
  season.as_of(@current_season(), now)
}

// Returns the season with this number, or else the one under way.
pub fn State.as_of(self, now: Moment, number: Int? = none) -> AsOf {
  if number is some(wanted) { return error.found(@seasons.get(wanted)).as_of(wanted, now) }
  if @current_season() == 0 {
    fail error.conflict("no season has been started", code: "no_season")
  }

  @current(now)
}

pub fn State.target(self, as_of: AsOf, pipe: Str) -> Target {
  @targets.get((as_of.season, pipe)) else fail error.not_found("that pipe isn't a target")
}

// Each of this season's targets is a pipe on the map, as the map has it now, and no later season
// has any yet.
pub spec fn State.targets_match_map(self) -> Bool {
  every season: Int {
    every id: Text {
      if @targets.row((season, id)) is some(target) {
        season < @current_season()
          or (season == @current_season() and @network.pipes.row(id) == some(target.pipe))
      }
    }
  }
}

// The seasons are numbered from 1, and the last hasn't ended.
pub spec fn State.seasons_are_in_order(self) -> Bool {
  every number: Int {
    (@seasons.row(number) is not none) == (1 <= number <= @current_season())
  } and @seasons.row(@current_season())?.ended is none
}

// Every survey has its defects, and none of them is further in than the camera went.
pub spec fn State.surveys_have_findings(self) -> Bool {
  every key: (Int, Text) {
    if @targets.row(key) is some(target) {
      every survey in target.surveys {
        @findings.row(survey.id) is some(findings)
          and every seen in findings.observations { seen.distance_ft <= survey.reached }
      }
    }
  }
}

// So striking one survey can't take another's defects.
pub spec fn State.survey_ids_differ(self) -> Bool {
  every key: (Int, Text) {
    every other_key: (Int, Text) {
      if @targets.row(key) is some(target) and @targets.row(other_key) is some(other) {
        every i, survey in target.surveys {
          every j, other_survey in other.surveys {
            if survey.id == other_survey.id { key == other_key and i == j }
          }
        }
      }
    }
  }
}

// A measured length is what the cameras' counters read, and a survey that was met is still there.
pub spec fn State.measurements_match_readings(self) -> Bool {
  every key: (Int, Text) {
    if @targets.row(key) is some(target) { target.has_readings_for_measurement() }
  }
}

// What the proofs rely on of the saved rows. A new server starts out so, and every change is proved
// to keep it so.
pub spec fn State.is_valid(self) -> Bool {
  @network.has_no_loops()
    and @targets_match_map()
    and @seasons_are_in_order()
    and @surveys_have_findings()
    and @survey_ids_differ()
    and @measurements_match_readings()
}

// Whether the record says that this pipe was washed into that manhole at that time.
pub spec fn State.has_wash(self, pipe: Str, time: Moment, outlet: Text) -> Bool {
  any tie: Int {
    @washes.row((time, outlet, tie)) is some(wash) and wash.by == pipe
  }
}

// Whether another pipe's wash is on record with this key, and was done after that time and above
// the manhole where this pipe starts.
pub spec fn State.is_later_wash(self, key: WashKey, pipe: Str, start: Str, time: Moment) -> Bool {
  @washes.row(key) is some(wash)
    and wash.by != pipe
    and key.0 > time
    and @network.drains_to(key.1, start)
}

pub spec fn State.is_under_way(self, as_of: AsOf) -> Bool {
  @is_valid() and as_of.season == @current_season()
}

pub proof fn new_state_is_valid() { claim State {}.is_valid() }

pub State is saved_state.Stored {
  keeps_members = true

  fn rules(before: State, after: State, edit tx: Tx) {
    // A new table won't compile until it's listed here. Give it a rule below.
    State { network: _, crews: _, seasons: _, targets: _, findings: _, washes: _ } = after
    guard_map(before, after, edit tx)
    guard_plan(before, after, edit tx)
    guard_work(before, after, edit tx)
    guard_flow(before, after, edit tx)

    proof network.gains_no_loop(before.network, after.network, [])
    if not tx.skips_proof {
      proved require if before.is_valid() { after.network.has_no_loops() }
      proved require if before.is_valid() { after.targets_match_map() }
      proved require if before.is_valid() { after.seasons_are_in_order() }
      proved require if before.is_valid() { after.surveys_have_findings() }
      proved require if before.is_valid() { after.survey_ids_differ() }
      proved require if before.is_valid() { after.measurements_match_readings() }
    }
  }
}

const max_manholes = 100_000
const max_pipes = 100_000

fn guard_map(before: State, after: State, edit tx: Tx) {
  network = after.network
  Network { manholes, pipes } = network
  by_supervisor = access.is_supervisor(tx.role)

  same_map = manholes.all_changes(before.network.manholes, (_, _, _) => false)
    and pipes.all_changes(before.network.pipes, (_, _, _) => false)
  kept_map = tx.keeps_rule("only a supervisor changes the map", by_supervisor or same_map)
  proved require kept_map

  ends_exist = pipes.all_changes(before.network.pipes, (_, _, new_pipe) => {
    pipe = new_pipe else return true
    manholes.has(pipe.upstream) and manholes.has(pipe.downstream)
  })

  no_loose_ends = manholes.all_changes(
    before.network.manholes,
    (id, _, manhole) => manhole is not none or not network.has_pipes_at(id),
  )
  kept_ends = tx.keeps_rule("a pipe has a manhole at each end", ends_exist and no_loose_ends)
  proved require kept_ends

  tx.guard_rule(
    "the map is within its quota",
    manholes.size() <= max_manholes and pipes.size() <= max_pipes,
    message: "The map can hold 100,000 manholes and 100,000 pipes.",
  )
}

fn guard_plan(before: State, after: State, edit tx: Tx) {
  State { crews, seasons, targets, .. } = after
  pipes = after.network.pipes
  by_supervisor = access.is_supervisor(tx.role)

  same_crews = crews.all_changes(before.crews, (_, _, _) => false)
  kept_crews = tx.keeps_rule("only a supervisor changes the crews", by_supervisor or same_crews)
  proved require kept_crews

  season = after.current_season()
  same_plan = seasons.all_changes(before.seasons, (_, _, _) => false)
    and targets.all_changes(before.targets, (_, was, now) => {
      was?.pipe == now?.pipe and was?.waiver == now?.waiver
    })

  kept_plan =
    tx.keeps_rule("only a supervisor sets targets and waives them", by_supervisor or same_plan)
  proved require kept_plan

  past_is_fixed = seasons.all_old_rows(before.seasons, was => was.ended is none)
    and targets.all_changes(before.targets, ((number, _), _, _) => number == season)
  tx.guard_rule("an ended season never changes", past_is_fixed)
  if not tx.skips_proof {
    proved require if before.is_valid() { past_is_fixed }
  }

  targets_match = targets.all_changes(before.targets, ((_, id), _, target) => {
    target is none or target?.pipe == pipes.get(id)
  })

  pipes_match = pipes.all_changes(before.network.pipes, (id, _, pipe) => {
    target = targets.get((season, id)) else return true
    pipe == some(target.pipe)
  })

  // This one is proved as `targets_match_map`.
  tx.guard_rule("this season's targets match the map", targets_match and pipes_match)
}

fn guard_work(before: State, after: State, edit tx: Tx) {
  State { targets, findings, .. } = after
  by_supervisor = access.is_supervisor(tx.role)

  as_of = before.current(tx.now)
  holds_are_kept = targets.all_changes(before.targets, (_, was, now) => {
    target = was else return true
    hold = target.hold else return true
    now?.hold == some(hold)
      or not target.is_held(as_of)
      or (now?.hold is none and (by_supervisor or hold.crew == tx.user_id))
  })

  kept_holds = tx.keeps_rule(
    "only its crew or a supervisor ends a hold, and nobody takes it over",
    holds_are_kept,
  )
  proved require kept_holds

  cleaned_by_holder = targets.all_changes(before.targets, (_, was, now) => {
    now?.cleaning is not some(:done(_))
      or now?.cleaning == was?.cleaning
      or (was?.hold is some(hold) and hold.crew == tx.user_id and hold.trade is :cleaning)
  })

  kept_cleaner =
    tx.keeps_rule("a cleaning comes from the cleaning crew that held the pipe", cleaned_by_holder)
  proved require kept_cleaner

  dated_by_now = targets.all_changes(before.targets, (_, was, now) => {
    cleaned = now?.cleaned() else return true
    now?.cleaning == was?.cleaning or cleaned.at <= tx.now
  })

  tx.guard_rule("a cleaning is never dated later than its report", dated_by_now)
  if not tx.skips_proof {
    proved require if before.is_valid() { dated_by_now }
  }

  struck_by_supervisor = targets.all_changes(before.targets, (_, was, now) => {
    earlier = was else return true
    target = now else return true
    if earlier.cleaning is :not_done or target.cleaning is not :not_done { return true }
    by_supervisor and target == Target { ..earlier, cleaning: :not_done }
  })

  kept_cleanings = tx.keeps_rule(
    "only a supervisor strikes a cleaning, and the target keeps all else",
    struck_by_supervisor,
  )
  proved require kept_cleanings

  filmed_by_holder = targets.all_changes(before.targets, (_, was, now) => {
    (now?.surveys.size else 0) <= (was?.surveys.size else 0)
      or (was is some(target)
        and target.needs(:camera, as_of)
        and target.hold is some(hold)
        and hold.crew == tx.user_id
        and hold.trade is :camera)
  })

  kept_filmer =
    tx.keeps_rule("a survey comes from the camera crew that held a clean pipe", filmed_by_holder)
  proved require kept_filmer

  findings_are_fixed = findings.all_changes(before.findings, (_, was, now) => {
    was is none or (now is none and by_supervisor)
  })

  kept_findings = tx.keeps_rule(
    "a survey's defects never change, unless a supervisor strikes it",
    findings_are_fixed,
  )
  proved require kept_findings

  surveys_are_kept = targets.all_changes(before.targets, (_, was, now) => {
    earlier = was?.surveys else return true
    now is some(target) and target.surveys.first_items(earlier.size) == earlier
  })

  kept_surveys =
    tx.keeps_rule("only a supervisor amends a survey", by_supervisor or surveys_are_kept)
  proved require kept_surveys
}

fn guard_flow(before: State, after: State, edit tx: Tx) {
  targets = after.targets
  as_of = before.current(tx.now)

  claimed_when_open = targets.all_changes(before.targets, (_, was, now) => {
    hold = now?.hold else return true
    target = was else return false
    target.hold == some(hold)
      or (hold.crew == tx.user_id
        and before.crews.get(hold.crew)?.trade == some(hold.trade)
        and target.is_open_to(hold.trade, as_of))
  })

  kept_claims = tx.keeps_rule(
    "a crew claims only for itself, and only what's open to its trade",
    claimed_when_open,
  )
  proved require kept_claims

  work_is_kept = targets.all_changes(before.targets, (_, was, now) => {
    earlier = was else return true
    if earlier.hold is none and earlier.cleaning is :not_done and earlier.surveys.is_empty() {
      return true
    }

    now is some(target)
      and target.pipe.upstream == earlier.pipe.upstream
      and target.pipe.downstream == earlier.pipe.downstream
  })

  kept_work = tx.keeps_rule("a claimed, cleaned or filmed target stays where it is", work_is_kept)
  proved require kept_work

  washes_are_fixed = after.washes.all_old_rows(before.washes, _ => false)
  kept_washes = tx.keeps_rule("a wash can't be taken back", washes_are_fixed)
  proved require kept_washes

  // To check these would take a second walk of the map, so they're only proved.
  if not tx.skips_proof {
    proved require if before.is_valid() { claims_in_order(before, after, as_of) }
    proved require if before.is_valid() { cleanings_spoil_below(before, after, as_of.season) }
    proved require if before.is_valid() { spoils_only_from_above(before, after, as_of.season) }
    proved require if before.is_valid() { none_spoils_itself(before, after) }
    proved require if before.is_valid() { cleanings_follow_washes(before, after, as_of) }
  }
}

// A cleaning crew gets a pipe only if each target above it that's due for cleaning comes earlier in
// the same claim.
pub spec fn claims_in_order(before: State, after: State, as_of: AsOf) -> Bool {
  every id: Text {
    if after.targets.row((as_of.season, id))?.hold is some(hold)
        and hold.trade is :cleaning
        and before.targets.row((as_of.season, id))?.hold != some(hold) {
      every upper: Text {
        if before.network.is_above(upper, id)
            and before.targets.row((as_of.season, upper)) is some(above)
            and above.is_due_cleaning(as_of) {
          after.targets.row((as_of.season, upper))?.hold is some(earlier)
            and earlier.claim_id == hold.claim_id
            and earlier.position < hold.position
        }
      }
    }
  }
}

// Whether a cleaning crew's job has ended in a cleaning, though that may have been spoiled at once.
spec fn is_job_reported(was: Target, target: Target) -> Bool {
  was.hold?.trade is some(:cleaning) and target.hold is none and target.cleaning != was.cleaning
}

// A change that records a cleaning leaves none standing below it.
spec fn cleanings_spoil_below(before: State, after: State, season: Int) -> Bool {
  every id: Text {
    if after.targets.row((season, id)) is some(target)
        and before.targets.row((season, id))?.cleaning != some(target.cleaning)
        and (target.cleaning is :done(_)
          or (target.cleaning is :spoiled(_)
            and before.targets.row((season, id)) is some(was)
            and is_job_reported(was, target))) {
      every lower: Text {
        if before.network.is_above(id, lower)
            and after.targets.row((season, lower)) is some(below) {
          below.cleaning is not :done(_)
        }
      }
    }
  }
}

// A target is spoiled only if it was clean, and the wash that it names is above it, or else if its
// cleaning has just been reported, and that wash is on record above it.
spec fn spoils_only_from_above(before: State, after: State, season: Int) -> Bool {
  every id: Text {
    if after.targets.row((season, id)) is some(target) and target.cleaning is :spoiled(wash) {
      before.targets.row((season, id)) is some(was)
        and (was.cleaning == target.cleaning
          or (was.cleaning is :done(_) and before.network.is_above(wash.by, id))
          or (is_job_reported(was, target) and any key: WashKey {
            before.washes.row(key) == some(wash)
              and before.network.drains_to(key.1, was.pipe.upstream)
          }))
    }
  }
}

// No pipe comes to be spoiled by a wash of its own, however the map has changed since.
spec fn none_spoils_itself(before: State, after: State) -> Bool {
  every key: (Int, Text) {
    if after.targets.row(key) is some(target) and target.cleaning is :spoiled(wash) {
      wash.by != key.1 or before.targets.row(key)?.cleaning == some(target.cleaning)
    }
  }
}

// No pipe comes to count as clean from a time before a wash above it. Its own wash goes on record.
spec fn cleanings_follow_washes(before: State, after: State, as_of: AsOf) -> Bool {
  every id: Text {
    if after.targets.row((as_of.season, id)) is some(target)
        and target.cleaning is :done(cleaned)
        and before.targets.row((as_of.season, id))?.cleaning != some(target.cleaning) {
      after.has_wash(id, cleaned.at, target.pipe.downstream)
        and (cleaned.at == as_of.now or every key: WashKey {
          not before.is_later_wash(key, id, target.pipe.upstream, cleaned.at)
        })
    }
  }
}
