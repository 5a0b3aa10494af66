// The rules for the record of washes, and for what a wash spoils.
part of state

fn guard_washes(before: State, after: State, edit tx: Tx) {
  washes_are_fixed = after.washes.all_old_rows(before.washes, _ => false)
  kept_washes = tx.keeps_rule("a wash can't be taken back", washes_are_fixed)
  proved require kept_washes

  // To check these would take a second walk of the map, so they're only proved.
  as_of = before.as_of_or_empty(tx.now)
  if not tx.skips_proof {
    proved require if before.is_valid() { cleanings_spoil_below(before, after, as_of.season) }
    proved require if before.is_valid() { spoils_only_from_above(before, after, as_of.season) }
    proved require if before.is_valid() { none_spoils_itself(before, after) }
    proved require if before.is_valid() { cleanings_follow_washes(before, after, as_of) }
  }
}

// Whether the record says that this pipe was washed into that manhole at that time.
pub spec fn State.has_wash(self, pipe: Str, done_at: Moment, outlet: Text) -> Bool {
  any tie: Int {
    @washes.row((done_at, outlet, tie)) is some(wash) and wash.pipe == pipe
  }
}

// Whether another pipe's wash is on record with this key, and was done after that time and above
// the manhole where this pipe starts.
pub spec fn State.is_later_wash(self, key: WashKey, pipe: Str, start: Str, time: Moment) -> Bool {
  (done_at, outlet, _) = key
  @washes.row(key) is some(wash)
    and wash.pipe != pipe
    and done_at > time
    and @network.drains_to(outlet, start)
}

// Whether a cleaning crew's job has ended in a cleaning, though that may have been spoiled at once.
spec fn is_job_reported(was: Target, target: Target) -> Bool {
  was.hold?.trade is some(:cleaning) and target.hold is none and target.cleaning != was.cleaning
}

// A change that records a cleaning leaves none standing below it.
spec fn cleanings_spoil_below(before: State, after: State, season: Int) -> Bool {
  every id: Text {
    if after.targets.row((season, id)) is some(target)
        and before.targets.row((season, id))?.cleaning != some(target.cleaning)
        and (target.cleaning is :done(_)
          or (target.cleaning is :spoiled(_)
            and before.targets.row((season, id)) is some(was)
            and is_job_reported(was, target))) {
      every lower: Text {
        if before.network.is_above(id, lower)
            and after.targets.row((season, lower)) is some(below) {
          below.cleaning is not :done(_)
        }
      }
    }
  }
}

// A target is spoiled only if it was clean, and the wash that it names is above it, or else if its
// cleaning has just been reported, and that wash is on record above it.
spec fn spoils_only_from_above(before: State, after: State, season: Int) -> Bool {
  every id: Text {
    if after.targets.row((season, id)) is some(target) and target.cleaning is :spoiled(spoiled) {
      before.targets.row((season, id)) is some(was)
        and (was.cleaning == target.cleaning
          or (was.cleaning is :done(_) and before.network.is_above(spoiled.by, id))
          or (is_job_reported(was, target) and any key: WashKey {
            (_, outlet, _) = key
            before.washes.row(key)
                == some(Wash { reported_at: spoiled.reported_at, pipe: spoiled.by })
              and before.network.drains_to(outlet, was.pipe.upstream)
          }))
    }
  }
}

// No pipe comes to be spoiled by a wash of its own, however the map has changed since.
spec fn none_spoils_itself(before: State, after: State) -> Bool {
  every key: (Int, Text) {
    if after.targets.row(key) is some(target) and target.cleaning is :spoiled(spoiled) {
      (_, id) = key
      spoiled.by != id or before.targets.row(key)?.cleaning == some(target.cleaning)
    }
  }
}

// No pipe comes to count as clean from a time before a wash above it. Its own wash goes on record.
spec fn cleanings_follow_washes(before: State, after: State, as_of: AsOf) -> Bool {
  every id: Text {
    if after.targets.row((as_of.season, id)) is some(target)
        and target.cleaning is :done(cleaned)
        and before.targets.row((as_of.season, id))?.cleaning != some(target.cleaning) {
      after.has_wash(id, cleaned.done_at, target.pipe.downstream)
        and (cleaned.done_at == as_of.now or every key: WashKey {
          not before.is_later_wash(key, id, target.pipe.upstream, cleaned.done_at)
        })
    }
  }
}
