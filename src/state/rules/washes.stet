// The rules for the record of washes, and for what a wash spoils.
part of state

fn guard_washes(before: State, after: State, edit tx: Tx) {
  washes_are_fixed = after.washes.all_old_rows(before.washes, _ => false)
  kept_washes = tx.keeps_rule("a wash can't be taken back", washes_are_fixed)
  proved require kept_washes

  // To check these would take a second walk of the map, so they're only proved.
  as_of = before.as_of_or_empty(tx.now)
  if not tx.skips_proof {
    proved require if before.is_valid() { cleanings_spoil_below(before, after, as_of.season) }
    proved require if before.is_valid() { spoils_only_from_above(before, after, as_of.season) }
    proved require if before.is_valid() { none_spoils_itself(before, after) }
    proved require if before.is_valid() { cleanings_follow_washes(before, after, as_of) }
  }
}

// Whether the record says that this pipe was washed into that manhole at that time.
pub spec fn State.has_wash(self, pipe: Str, time: Moment, outlet: Text) -> Bool {
  any tie: Int {
    @washes.row((time, outlet, tie)) is some(wash) and wash.by == pipe
  }
}

// Whether another pipe's wash is on record with this key, and was done after that time and above
// the manhole where this pipe starts.
pub spec fn State.is_later_wash(self, key: WashKey, pipe: Str, start: Str, time: Moment) -> Bool {
  @washes.row(key) is some(wash)
    and wash.by != pipe
    and key.0 > time
    and @network.drains_to(key.1, start)
}

// Whether a cleaning crew's job has ended in a cleaning, though that may have been spoiled at once.
spec fn is_job_reported(was: Target, target: Target) -> Bool {
  was.hold?.trade is some(:cleaning) and target.hold is none and target.cleaning != was.cleaning
}

// A change that records a cleaning leaves none standing below it.
spec fn cleanings_spoil_below(before: State, after: State, season: Int) -> Bool {
  every id: Text {
    if after.targets.row((season, id)) is some(target)
        and before.targets.row((season, id))?.cleaning != some(target.cleaning)
        and (target.cleaning is :done(_)
          or (target.cleaning is :spoiled(_)
            and before.targets.row((season, id)) is some(was)
            and is_job_reported(was, target))) {
      every lower: Text {
        if before.network.is_above(id, lower)
            and after.targets.row((season, lower)) is some(below) {
          below.cleaning is not :done(_)
        }
      }
    }
  }
}

// A target is spoiled only if it was clean, and the wash that it names is above it, or else if its
// cleaning has just been reported, and that wash is on record above it.
spec fn spoils_only_from_above(before: State, after: State, season: Int) -> Bool {
  every id: Text {
    if after.targets.row((season, id)) is some(target) and target.cleaning is :spoiled(wash) {
      before.targets.row((season, id)) is some(was)
        and (was.cleaning == target.cleaning
          or (was.cleaning is :done(_) and before.network.is_above(wash.by, id))
          or (is_job_reported(was, target) and any key: WashKey {
            before.washes.row(key) == some(wash)
              and before.network.drains_to(key.1, was.pipe.upstream)
          }))
    }
  }
}

// No pipe comes to be spoiled by a wash of its own, however the map has changed since.
spec fn none_spoils_itself(before: State, after: State) -> Bool {
  every key: (Int, Text) {
    if after.targets.row(key) is some(target) and target.cleaning is :spoiled(wash) {
      wash.by != key.1 or before.targets.row(key)?.cleaning == some(target.cleaning)
    }
  }
}

// No pipe comes to count as clean from a time before a wash above it. Its own wash goes on record.
spec fn cleanings_follow_washes(before: State, after: State, as_of: AsOf) -> Bool {
  every id: Text {
    if after.targets.row((as_of.season, id)) is some(target)
        and target.cleaning is :done(cleaned)
        and before.targets.row((as_of.season, id))?.cleaning != some(target.cleaning) {
      after.has_wash(id, cleaned.at, target.pipe.downstream)
        and (cleaned.at == as_of.now or every key: WashKey {
          not before.is_later_wash(key, id, target.pipe.upstream, cleaned.at)
        })
    }
  }
}
