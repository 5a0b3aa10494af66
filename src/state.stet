// The stored data, and the rules that every change to it has to pass.
import server/saved_state { Tx }
import server/store
import ./access
import ./crew { Crew }
import ./network { Network }

pub type State {
  pub network: Network = Network {},
  pub crews: store.Table<Text, Crew> = store.Table(),  // by the id of the crew's account
}

pub State is store.Tables

pub const database = saved_state.Database<State>.new()

const max_manholes = 100_000
const max_pipes = 100_000

pub State is saved_state.Stored {
  keeps_members = true

  fn rules(before: State, after: State, edit tx: Tx) {
    // A new table won't compile until it's listed here.
    State { network, crews } = after
    Network { manholes, pipes } = network
    by_supervisor = tx.role >= access.supervisor_role

    same_map = manholes.all_changes(before.network.manholes, (_, _, _) => false)
      and pipes.all_changes(before.network.pipes, (_, _, _) => false)
    tx.guard_rule("only a supervisor changes the map", by_supervisor or same_map)

    same_crews = crews.all_changes(before.crews, (_, _, _) => false)
    tx.guard_rule("only a supervisor changes the crews", by_supervisor or same_crews)

    ends_exist = pipes.all_changes(before.network.pipes, (_, _, new_pipe) => {
      pipe = new_pipe else return true
      manholes.has(pipe.upstream) and manholes.has(pipe.downstream)
    })

    no_loose_ends = manholes.all_changes(
      before.network.manholes,
      (id, _, manhole) => manhole is not none or not network.has_pipes_at(id),
    )
    tx.guard_rule("a pipe has a manhole at each end", ends_exist and no_loose_ends)

    tx.guard_rule(
      "the map is within its quota",
      manholes.size() <= max_manholes and pipes.size() <= max_pipes,
      message: "The map can hold 100,000 manholes and 100,000 pipes.",
    )
  }
}
