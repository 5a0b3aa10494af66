// The rules for what a supervisor sets up: the crews, the seasons and their targets.
part of state

fn guard_plan(before: State, after: State, edit tx: Tx) {
  State { crews, seasons, targets, .. } = after
  pipes = after.network.pipes
  by_supervisor = access.is_supervisor(tx.role)

  same_crews = crews.all_changes(before.crews, (_, _, _) => false)
  kept_crews = tx.keeps_rule("only a supervisor changes the crews", by_supervisor or same_crews)
  proved require kept_crews

  season = after.current_season()
  same_plan = seasons.all_changes(before.seasons, (_, _, _) => false)
    and targets.all_changes(before.targets, (_, was, now) => {
      was?.pipe == now?.pipe and was?.waiver == now?.waiver
    })

  kept_plan =
    tx.keeps_rule("only a supervisor sets targets and waives them", by_supervisor or same_plan)
  proved require kept_plan

  past_is_fixed = seasons.all_old_rows(before.seasons, was => was.ended is none)
    and targets.all_changes(before.targets, ((number, _), _, _) => number == season)
  tx.guard_rule("an ended season never changes", past_is_fixed)
  if not tx.skips_proof {
    proved require if before.is_valid() { past_is_fixed }
  }

  targets_match = targets.all_changes(before.targets, ((_, id), _, target) => {
    target is none or target?.pipe == pipes.get(id)
  })

  pipes_match = pipes.all_changes(before.network.pipes, (id, _, pipe) => {
    target = targets.get((season, id)) else return true
    pipe == some(target.pipe)
  })

  // This one is proved as `targets_match_map`.
  tx.guard_rule("this season's targets match the map", targets_match and pipes_match)

  work_is_kept = targets.all_changes(before.targets, (_, was, now) => {
    earlier = was else return true
    if earlier.hold is none and earlier.cleaning is :not_done and earlier.surveys.is_empty() {
      return true
    }

    now is some(target)
      and target.pipe.upstream == earlier.pipe.upstream
      and target.pipe.downstream == earlier.pipe.downstream
  })

  kept_work = tx.keeps_rule("a claimed, cleaned or filmed target stays where it is", work_is_kept)
  proved require kept_work
}
