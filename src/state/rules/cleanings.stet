// The rules for reporting and striking a target's own cleaning.
part of state

fn guard_cleanings(before: State, after: State, edit tx: Tx) {
  targets = after.targets
  by_supervisor = access.is_supervisor(tx.role)

  cleaned_by_holder = targets.all_changes(before.targets, (_, was, now) => {
    now?.cleaning is not some(:done(_))
      or now?.cleaning == was?.cleaning
      or (was?.hold is some(hold) and hold.crew == tx.user_id and hold.trade is :cleaning)
  })

  kept_cleaner =
    tx.keeps_rule("a cleaning comes from the cleaning crew that held the pipe", cleaned_by_holder)
  proved require kept_cleaner

  dated_by_now = targets.all_changes(before.targets, (_, was, now) => {
    cleaned = now?.cleaned() else return true
    now?.cleaning == was?.cleaning or cleaned.done_at <= tx.now
  })

  tx.guard_rule("a cleaning is never dated later than its report", dated_by_now)
  if not tx.skips_proof {
    proved require if before.is_valid() { dated_by_now }
  }

  struck_by_supervisor = targets.all_changes(before.targets, (_, was, now) => {
    earlier = was else return true
    target = now else return true
    if earlier.cleaning is :not_done or target.cleaning is not :not_done { return true }
    by_supervisor and target == Target { ..earlier, cleaning: :not_done }
  })

  kept_cleanings = tx.keeps_rule(
    "only a supervisor strikes a cleaning, and the target keeps all else",
    struck_by_supervisor,
  )
  proved require kept_cleanings
}
