// The rules that every change to the stored data has to pass. They're in rules/, by subject. A
// change that breaks one saves nothing, and the log names the first that it broke.
//
// A rule is written in the first of these forms that suits it:
// - `keeps_rule`, and `proved require` of its result. The rule is checked on each write, and proved
//   of every route, whatever rows are stored.
// - `guard_rule`, and `proved require if before.is_valid()`. It's also both checked and proved, but
//   its proof needs the stored rows to be valid, and `keeps_rule` has no way to say that.
// - That `proved require` alone, if the rule would cost too much to check on each write.
// - `guard_rule` alone, with a message, for a limit that an honest request can go over.
//
// The second and third go inside `if not tx.skips_proof`, a test that `keeps_rule` makes by itself.
// It lets state.tests break rules on purpose. No route can skip its proof, by package.stet.
part of state

pub State is saved_state.Stored {
  keeps_members = true

  fn rules(before: State, after: State, edit tx: Tx) {
    // A new table won't compile until it's listed here. Give it a rule too.
    State { network: _, crews: _, seasons: _, targets: _, findings: _, washes: _ } = after
    guard_map(before, after, edit tx)
    guard_plan(before, after, edit tx)
    guard_holds(before, after, edit tx)
    guard_cleanings(before, after, edit tx)
    guard_surveys(before, after, edit tx)
    guard_washes(before, after, edit tx)

    // Every change keeps each part of `is_valid`.
    proof network.gains_no_loop(before.network, after.network, [])
    if not tx.skips_proof {
      proved require if before.is_valid() { after.network.has_no_loops() }
      proved require if before.is_valid() { after.targets_match_map() }
      proved require if before.is_valid() { after.seasons_are_in_order() }
      proved require if before.is_valid() { after.surveys_have_findings() }
      proved require if before.is_valid() { after.survey_ids_differ() }
      proved require if before.is_valid() { after.measurements_match_readings() }
    }
  }
}
