// The rules for manholes and pipes.
part of state

const max_manholes = 100_000
const max_pipes = 100_000

fn guard_map(before: State, after: State, edit tx: Tx) {
  network = after.network
  Network { manholes, pipes } = network
  by_supervisor = access.is_supervisor(tx.role)

  same_map = manholes.all_changes(before.network.manholes, (_, _, _) => false)
    and pipes.all_changes(before.network.pipes, (_, _, _) => false)
  kept_map = tx.keeps_rule("only a supervisor changes the map", by_supervisor or same_map)
  proved require kept_map

  ends_exist = pipes.all_changes(before.network.pipes, (_, _, new_pipe) => {
    pipe = new_pipe else return true
    manholes.has(pipe.upstream) and manholes.has(pipe.downstream)
  })

  no_loose_ends = manholes.all_changes(
    before.network.manholes,
    (id, _, manhole) => manhole is not none or not network.has_pipes_at(id),
  )
  kept_ends = tx.keeps_rule("a pipe has a manhole at each end", ends_exist and no_loose_ends)
  proved require kept_ends

  tx.guard_rule(
    "the map is within its quota",
    manholes.size() <= max_manholes and pipes.size() <= max_pipes,
    message: "The map can hold 100,000 manholes and 100,000 pipes.",
  )
}
