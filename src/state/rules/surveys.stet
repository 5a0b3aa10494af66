// The rules for surveys and their defects.
part of state

fn guard_surveys(before: State, after: State, edit tx: Tx) {
  State { targets, findings, .. } = after
  by_supervisor = access.is_supervisor(tx.role)
  as_of = before.as_of_or_empty(tx.now)

  filmed_by_holder = targets.all_changes(before.targets, (_, was, now) => {
    (now?.surveys.size else 0) <= (was?.surveys.size else 0)
      or (was is some(target)
        and target.needs(:camera, as_of)
        and target.hold is some(hold)
        and hold.crew == tx.user_id
        and hold.trade is :camera)
  })

  kept_filmer =
    tx.keeps_rule("a survey comes from the camera crew that held a clean pipe", filmed_by_holder)
  proved require kept_filmer

  findings_are_fixed = findings.all_changes(before.findings, (_, was, now) => {
    was is none or (now is none and by_supervisor)
  })

  kept_findings = tx.keeps_rule(
    "a survey's defects never change, unless a supervisor strikes it",
    findings_are_fixed,
  )
  proved require kept_findings

  surveys_are_kept = targets.all_changes(before.targets, (_, was, now) => {
    earlier = was?.surveys else return true
    now is some(target) and target.surveys.first_items(earlier.size) == earlier
  })

  kept_surveys =
    tx.keeps_rule("only a supervisor amends a survey", by_supervisor or surveys_are_kept)
  proved require kept_surveys
}
