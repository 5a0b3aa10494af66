// The stored tables. Their lookups, their invariants and the rules for changing them are in state/.
part state/lookups, state/invariants, state/rules
part state/rules/map, state/rules/plan, state/rules/holds
part state/rules/cleanings, state/rules/surveys, state/rules/washes

import error
import server/saved_state { Tx }
import server/store
import ./access
import ./crew { Crew }
import ./defects { Observation }
import ./network { Network }
import ./season { AsOf, Season }
import ./target { Target }
import ./wash_record { Wash, WashKey }

pub data TargetIndexes {
  claims: store.Index<(Int, Text, Int)>,       // by season, claim and position
  crews: store.Index<(Int, Text, Text, Int)>,  // by season, crew, claim and position
}

pub TargetIndexes is store.Indexes<(Int, Text), Target> {
  fn add_keys(edit self, key: (Int, Text), target: Target) {
    if target.hold is some(hold) {
      @claims.add((key.0, hold.claim_id, hold.position))
      @crews.add((key.0, hold.crew, hold.claim_id, hold.position))
    }
  }
}

pub data Findings { observations: List<Observation> }

pub type State {
  pub network: Network = Network {},
  pub crews: store.Table<Text, Crew> = store.Table(),     // by the id of the crew's account
  pub seasons: store.Table<Int, Season> = store.Table(),  // numbered from 1
  // By season and pipe.
  pub targets: store.Table<(Int, Text), Target, store.InMemory, TargetIndexes> = store.Table(),

  // By survey. These are kept apart from the targets, which are scanned and rewritten often.
  pub findings: store.Table<Text, Findings> = store.Table(),

  pub washes: store.Table<WashKey, Wash> = store.Table(),
}

pub State is store.Tables { washes as store.key_version(2, by: first_of_its_ties) }

// Version 1 kept only the first wash for each time and manhole.
fn first_of_its_ties(key: (Moment, Text)) -> WashKey? { (key.0, key.1, 0) }

pub const database = saved_state.Database<State>.new()
