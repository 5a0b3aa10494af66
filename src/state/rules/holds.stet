// The rules for taking and ending a hold on a pipe.
part of state

fn guard_holds(before: State, after: State, edit tx: Tx) {
  targets = after.targets
  by_supervisor = access.is_supervisor(tx.role)
  as_of = before.as_of_or_empty(tx.now)

  holds_are_kept = targets.all_changes(before.targets, (_, was, now) => {
    target = was else return true
    hold = target.hold else return true
    now?.hold == some(hold)
      or not target.is_held(as_of)
      or (now?.hold is none and (by_supervisor or hold.crew == tx.user_id))
  })

  kept_holds = tx.keeps_rule(
    "only its crew or a supervisor ends a hold, and nobody takes it over",
    holds_are_kept,
  )
  proved require kept_holds

  claimed_when_open = targets.all_changes(before.targets, (_, was, now) => {
    hold = now?.hold else return true
    target = was else return false
    target.hold == some(hold)
      or (hold.crew == tx.user_id
        and before.crews.get(hold.crew)?.trade == some(hold.trade)
        and target.is_open_to(hold.trade, as_of))
  })

  kept_claims = tx.keeps_rule(
    "a crew claims only for itself, and only what's open to its trade",
    claimed_when_open,
  )
  proved require kept_claims

  // To check this would take a second walk of the map, so it's only proved.
  if not tx.skips_proof {
    proved require if before.is_valid() { claims_in_order(before, after, as_of) }
  }
}

// A cleaning crew gets a pipe only if each target above it that's due for cleaning comes earlier in
// the same claim.
pub spec fn claims_in_order(before: State, after: State, as_of: AsOf) -> Bool {
  every id: Text {
    if after.targets.row((as_of.season, id))?.hold is some(hold)
        and hold.trade is :cleaning
        and before.targets.row((as_of.season, id))?.hold != some(hold) {
      every upper: Text {
        if before.network.is_above(upper, id)
            and before.targets.row((as_of.season, upper)) is some(above)
            and above.is_due_cleaning(as_of) {
          after.targets.row((as_of.season, upper))?.hold is some(earlier)
            and earlier.claim_id == hold.claim_id
            and earlier.position < hold.position
        }
      }
    }
  }
}
