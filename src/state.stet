// The stored data, and the rules that every change to it has to pass.
import server/saved_state { Tx }
import server/store
import ./access
import ./network { Network }

pub type State { pub network: Network = Network {} }
pub State is store.Tables

pub const database = saved_state.Database<State>.new()

const max_manholes = 100_000

pub State is saved_state.Stored {
  keeps_members = true

  fn rules(before: State, after: State, edit tx: Tx) {
    // A new table won't compile until it's listed here.
    State { network } = after
    by_supervisor = tx.role >= access.supervisor_role

    same_map = network.manholes.all_changes(before.network.manholes, (_, _, _) => false)
    tx.guard_rule("only a supervisor changes the map", by_supervisor or same_map)

    tx.guard_rule(
      "the map is within its quota",
      network.manholes.size() <= max_manholes,
      message: "The map can hold 100,000 manholes.",
    )
  }
}
