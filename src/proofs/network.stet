// Lemmas about routes through the map.
part of network

spec fn Network.no_pipe_leaves(self, manholes: Set<Text>) -> Bool {
  every id: Text {
    if @pipes.row(id) is some(pipe) and manholes.has(pipe.upstream) {
      manholes.has(pipe.downstream)
    }
  }
}

proof fn route_stays_inside(
  network: Network,
  manholes: Set<Text>,
  from: Str,
  route: [Text],
  to: Str,
) {
  require network.no_pipe_leaves(manholes), manholes.has(from)
  claim if network.is_route(from, route, to) { manholes.has(to) }

  if route.last() is some(last)
      and last.size <= Size.max_items()
      and network.pipes.row(last) is some(pipe) {
    route_stays_inside(network, manholes, from, route[..route.size - 1], pipe.upstream)
  }
}

proof fn shows_drainage(network: Network, from: Str, route: Route, to: Str) {
  claim if network.is_route(from, route.pipes, to) { network.drains_to(from, to) }
}

// Sewage that reaches a pipe runs through it.
pub proof fn drains_through(network: Network, from: Str, id: Text) {
  claim if network.pipes.row(id) is some(pipe) and network.drains_to(from, pipe.upstream) {
    network.drains_to(from, pipe.downstream)
  }

  if network.pipes.row(id) is some(pipe) {
    prove every route: Route {
      if network.is_route(from, route.pipes, pipe.upstream) {
        network.drains_to(from, pipe.downstream)
      }
    } by {
      shows_drainage(network, from, Route { pipes: route.pipes + [id] }, pipe.downstream)
    }
  }
}

spec fn Network.no_pipe_enters(self, manholes: Set<Text>) -> Bool {
  every id: Text {
    if @pipes.row(id) is some(pipe) and manholes.has(pipe.downstream) {
      manholes.has(pipe.upstream)
    }
  }
}

proof fn route_starts_inside(
  network: Network,
  manholes: Set<Text>,
  from: Str,
  route: [Text],
  to: Str,
) {
  require network.no_pipe_enters(manholes)
  claim if network.is_route(from, route, to) and manholes.has(to) { manholes.has(from) }

  if route.last() is some(last)
      and last.size <= Size.max_items()
      and network.pipes.row(last) is some(pipe) {
    route_starts_inside(network, manholes, from, route[..route.size - 1], pipe.upstream)
  }
}

// Sewage that enters a pipe goes wherever a route from its outlet does.
proof fn drains_along(network: Network, id: Text, route: [Text], to: Str) {
  claim if network.pipes.row(id) is some(first) and network.is_route(first.downstream, route, to) {
    network.drains_to(first.upstream, to)
  }

  if network.pipes.row(id) is some(first) {
    if route.last() is some(last) {
      if last.size <= Size.max_items() and network.pipes.row(last) is some(pipe) {
        drains_along(network, id, route[..route.size - 1], pipe.upstream)
        drains_through(network, first.upstream, last)
      }
    } else {
      shows_drainage(network, first.upstream, Route { pipes: [] }, first.upstream)
    }
  }
}

// What's above one pipe of a stretch is above the later ones too.
proof fn above_the_rest(network: Network, upper: Text, pipes: [Text], i: Int, j: Int) {
  require network.is_stretch(pipes), 0 <= i <= j < pipes.size
  claim if network.is_above(upper, pipes[i]) { network.is_above(upper, pipes[j]) }

  if i < j and network.pipes.row(upper) is some(source) {
    above_the_rest(network, upper, pipes, i, j - 1)
    drains_through(network, source.downstream, pipes[j - 1])
  }
}

pub proof fn stretch_runs_down(network: Network, pipes: [Text], i: Int, j: Int) {
  require network.has_no_loops(), network.is_stretch(pipes), 0 <= i <= j < pipes.size
  claim not network.is_above(pipes[j], pipes[i])

  above_the_rest(network, pipes[j], pipes, i, j)
}

// Where the manhole last comes in the order, or -1.
spec fn place_in(order: [Text], manhole: Str) -> Int {
  order.find_last_where(it => it == manhole) else -1
}

// Whether each pipe that leaves one of these manholes ends at one that comes later.
spec fn Network.flows_forward(self, order: [Text]) -> Bool {
  every id: Text {
    every i in 0..order.size {
      if @pipes.row(id) is some(pipe) and pipe.upstream == order[i] {
        any j in i + 1..order.size { order[j] == pipe.downstream }
      }
    }
  }
}

// Whether each pipe that leaves the manhole ends at one whose number in `names` is listed.
spec fn Network.leads_only_to(self, manhole: Str, names: [Text], numbers: [Int]) -> Bool {
  every id: Text {
    if @pipes.row(id) is some(pipe) and pipe.upstream == manhole {
      any number in numbers {
        0 <= number < names.size and names[number] == pipe.downstream
      }
    }
  }
}

proof fn route_runs_forward(network: Network, order: [Text], from: Str, route: [Text], to: Str) {
  require network.flows_forward(order), order.has(from)
  claim if network.is_route(from, route, to) { place_in(order, from) <= place_in(order, to) }

  if route.last() is some(last)
      and last.size <= Size.max_items()
      and network.pipes.row(last) is some(pipe) {
    route_runs_forward(network, order, from, route[..route.size - 1], pipe.upstream)
  }
}

proof fn order_rules_out_loop(network: Network, order: [Text], id: Text) {
  require network.flows_forward(order)
  claim if network.pipes.row(id) is some(pipe) and order.has(pipe.upstream) {
    not network.is_above(id, id)
  }

  if network.pipes.row(id) is some(pipe) and order.has(pipe.upstream) {
    // The pipe leads forward in the order, and no route leads back.
    prove place_in(order, pipe.upstream) < place_in(order, pipe.downstream)
    prove every route: Route {
      not network.is_route(pipe.downstream, route.pipes, pipe.upstream)
    } by {
      route_runs_forward(network, order, pipe.downstream, route.pipes, pipe.upstream)
    }
  }
}

// Whether each of its pipes is as it was in the older map, or starts at one of these manholes.
pub spec fn Network.is_new_only_at(self, older: Network, manholes: [Text]) -> Bool {
  every id: Text {
    if @pipes.row(id) is some(pipe) {
      older.pipes.row(id) == some(pipe) or manholes.has(pipe.upstream)
    }
  }
}

// A route that ends outside the order never entered it, so it has none of the new pipes.
proof fn route_is_old(
  older: Network,
  newer: Network,
  order: [Text],
  from: Str,
  route: [Text],
  to: Str,
) {
  require newer.flows_forward(order), newer.is_new_only_at(older, order)
  claim if newer.is_route(from, route, to) and not order.has(to) { older.is_route(from, route, to) }

  if route.last() is some(last)
      and last.size <= Size.max_items()
      and newer.pipes.row(last) is some(pipe) {
    route_is_old(older, newer, order, from, route[..route.size - 1], pipe.upstream)
  }
}

// A map gains no loop if all that's below its new pipes can be put in order.
pub proof fn gains_no_loop(older: Network, newer: Network, order: [Text]) {
  claim if older.has_no_loops()
      and newer.flows_forward(order)
      and newer.is_new_only_at(older, order) {
    newer.has_no_loops()
  }

  if older.has_no_loops() and newer.flows_forward(order) and newer.is_new_only_at(older, order) {
    prove every id: Text { not newer.is_above(id, id) } by {
      order_rules_out_loop(newer, order, id)
      if newer.pipes.row(id) is some(pipe) and not order.has(pipe.upstream) {
        prove every route: Route {
          not newer.is_route(pipe.downstream, route.pipes, pipe.upstream)
        } by {
          route_is_old(older, newer, order, pipe.downstream, route.pipes, pipe.upstream)
        }
      }
    }
  }
}
