// The county's map of its sewers, and which way they flow.
part proofs/network

import graph
import server/store
import ./footage { End, Length }

// The county's own name for a manhole or a pipe. It has to fit in a URL's path as it is.
pub type AssetId = Text
  where is_asset_id(it), "must be 1 to 64 letters, digits or -_.: and start with a letter or digit"

fn is_asset_id(text: Str) -> Bool {
  first = text.bytes.first() else return false
  text.size <= 64
    and (first.is_letter() or first.is_digit())
    and text.bytes.all(byte => byte.is_letter() or byte.is_digit() or byte is '-' | '_' | '.' | ':')
}

// A line that a person wrote.
pub type Remark = Text where 1 <= it.char_count() <= 200

pub data Manhole { location: Remark? }

// Sewage runs from the manhole `upstream` to the manhole `downstream`.
pub data Pipe { upstream: Text, downstream: Text, length: Length }

pub fn Pipe.manhole_at(self, end: End) -> Str {
  claim result == if end is :upstream { @upstream } else { @downstream }

  match end {
    :upstream => @upstream
    :downstream => @downstream
  }
}

pub fn Pipe.end_at(self, manhole: Str) -> End? {
  End.all.first_where(end => @manhole_at(end) == manhole)
}

pub data PipeIndexes { leaving: store.Index<Text>, entering: store.Index<Text> }

pub PipeIndexes is store.Indexes<Text, Pipe> {
  fn add_keys(edit self, _id: Text, pipe: Pipe) {
    @leaving.add(pipe.upstream)
    @entering.add(pipe.downstream)
  }
}

pub type Network {
  pub manholes: store.Table<Text, Manhole> = store.Table(),
  pub pipes: store.Table<Text, Pipe, store.InMemory, PipeIndexes> = store.Table(),
}

pub Network is store.Tables

pub fn Network.pipes_leaving(self, manhole: Str) -> List<(Text, Pipe)> {
  @pipes.all_with_key(it => it.leaving, manhole).to_list()
}

pub fn Network.pipes_entering(self, manhole: Str) -> List<(Text, Pipe)> {
  @pipes.all_with_key(it => it.entering, manhole).to_list()
}

pub fn Network.has_pipes_at(self, manhole: Str) -> Bool {
  @pipes.count_by(it => it.leaving, manhole) > 0 or @pipes.count_by(it => it.entering, manhole) > 0
}

// Whether these pipes lead, one after another, from one manhole to the other.
pub spec fn Network.is_route(self, from: Str, route: [Text], to: Str) -> Bool {
  last = route.last() else return from == to
  last.size <= Size.max_items()  // as every stored id is
    and @pipes.row(last) is some(pipe)
    and pipe.downstream == to
    and @is_route(from, route[..route.size - 1], pipe.upstream)
}

// In a record, a route has no limit on its length, so there's always room for one more pipe.
pub spec data Route { pipes: List<Text> }

pub spec fn Network.drains_to(self, from: Str, to: Str) -> Bool {
  any route: Route { @is_route(from, route.pipes, to) }
}

// Whether what leaves the pipe `upper` can run into the pipe `lower`, by any route.
pub spec fn Network.is_above(self, upper: Text, lower: Text) -> Bool {
  @pipes.row(upper) is some(source)
    and @pipes.row(lower) is some(pipe)
    and @drains_to(source.downstream, pipe.upstream)
}

pub spec fn Network.has_no_loops(self) -> Bool {
  every id: Text { not @is_above(id, id) }
}

// Whether the pipe `lower` starts where the pipe `upper` ends.
pub spec fn Network.leads_to(self, upper: Text, lower: Text) -> Bool {
  @pipes.row(upper) is some(source)
    and @pipes.row(lower) is some(pipe)
    and source.downstream == pipe.upstream
}

pub spec fn Network.is_stretch(self, pipes: [Text]) -> Bool {
  every i in 1..pipes.size { @leads_to(pipes[i - 1], pipes[i]) }
}

// Returns the manhole at the far end of each pipe that leaves this one.
fn Network.next_manholes(self, manhole: Str) -> List<Text> {
  claim every id: Text {
    if @pipes.row(id) is some(pipe) and pipe.upstream == manhole { result.has(pipe.downstream) }
  }

  claim every next in result {
    any id: Text {
      @pipes.row(id) is some(pipe) and pipe.upstream == manhole and pipe.downstream == next
    }
  }

  @pipes.all_with_key(it => it.leaving, manhole).values().map(pipe => pipe.downstream)
}

// Returns these manholes, and every one that sewage from them can reach.
pub fn Network.at_or_below(self, manholes: [Text]) -> Set<Text> {
  claim every from in manholes {
    every to: Text {
      if @drains_to(from, to) { result.has(to) }
    }
  }

  claim every to in result {
    any from in manholes { @drains_to(from, to) }
  }

  // The set is its own queue, so a manhole is visited once, however many pipes enter it.
  var reached = Set.of(manholes), visited: Size = 0
  while visited < reached.size {
    // The walk never strays from what's below its starts.
    invariant every to in reached {
      any from in manholes { @drains_to(from, to) }
    }

    invariant every id: Text {
      every i in 0..visited {
        if @pipes.row(id) is some(pipe) and pipe.upstream == reached.key_at(i) {
          reached.has(pipe.downstream)
        }
      }
    }

    found = @next_manholes(reached.key_at(visited))
    prove every from in manholes {
      every id: Text {
        if @pipes.row(id) is some(pipe) and @drains_to(from, pipe.upstream) {
          @drains_to(from, pipe.downstream)
        }
      }
    } by {
      drains_through(self, from, id)
    }

    reached.extend(found)
    visited += 1
  }

  prove every from in manholes {
    every route: Route {
      every to: Text {
        if @is_route(from, route.pipes, to) { reached.has(to) }
      }
    }
  } by {
    route_stays_inside(self, reached, from, route.pipes, to)
  }

  reached
}

// Returns the ids of the pipes that sewage from this manhole can run through.
pub fn Network.pipes_below(self, manhole: Str) -> List<Text> {
  claim every id: Text {
    if @pipes.row(id) is some(pipe) and @drains_to(manhole, pipe.upstream) { result.has(id) }
  }

  claim every id in result {
    @pipes.row(id) is some(pipe) and @drains_to(manhole, pipe.upstream)
  }

  var ids = List<Text>()
  manholes = @at_or_below([manhole]).keys()
  for done, reached in manholes {
    invariant every id: Text {
      if @pipes.row(id) is some(pipe) and manholes[..done].has(pipe.upstream) { ids.has(id) }
    }

    ids.append(@pipes.all_with_key(it => it.leaving, reached).keys())
  }

  ids
}

// Returns the manhole at the far end of each pipe that enters this one.
fn Network.previous_manholes(self, manhole: Str) -> List<Text> {
  claim every id: Text {
    if @pipes.row(id) is some(pipe) and pipe.downstream == manhole { result.has(pipe.upstream) }
  }

  claim every previous in result {
    any id: Text {
      @pipes.row(id) is some(pipe) and pipe.downstream == manhole and pipe.upstream == previous
    }
  }

  @pipes.all_with_key(it => it.entering, manhole).values().map(pipe => pipe.upstream)
}

// Returns this manhole, and every one whose sewage can reach it, nearest first.
pub fn Network.at_or_above(self, manhole: Str) -> Set<Text> {
  claim every from: Text { result.has(from) == @drains_to(from, manhole) }

  var reached = Set.of<Text>([manhole]), visited: Size = 0
  while visited < reached.size {
    invariant reached.has(manhole) and every from in reached { @drains_to(from, manhole) }
    invariant every id: Text {
      every i in 0..visited {
        if @pipes.row(id) is some(pipe) and pipe.downstream == reached.key_at(i) {
          reached.has(pipe.upstream)
        }
      }
    }

    prove every id: Text {
      every route: Route {
        if @pipes.row(id) is some(pipe) and @is_route(pipe.downstream, route.pipes, manhole) {
          @drains_to(pipe.upstream, manhole)
        }
      }
    } by {
      drains_along(self, id, route.pipes, manhole)
    }

    reached.extend(@previous_manholes(reached.key_at(visited)))
    visited += 1
  }

  prove every from: Text {
    every route: Route {
      if @is_route(from, route.pipes, manhole) { reached.has(from) }
    }
  } by {
    route_starts_inside(self, reached, from, route.pipes, manhole)
  }

  reached
}

// Returns the ids of the pipes whose sewage can reach this manhole, nearest first.
pub fn Network.pipes_above(self, manhole: Str) -> List<Text> {
  @at_or_above(manhole).keys().flat_map(at => @pipes.all_with_key(it => it.entering, at).keys())
}

// Sewage from this manhole would come back to it.
pub data Loop { manhole: Text }

// Manholes, numbered from 0 in the order that they were first met.
type Numbering { names: List<Text> = [], numbers: Map<Text, Size> = Map() }
  claim every name, number in @numbers { number < @names.size and @names[number] == name }

// Returns each manhole's number, giving the next one to any that's new.
fn Numbering.number_all(edit self, manholes: [Text]) -> List<Int> {
  claim (old @names).is_prefix_of(@names) and result.size == manholes.size
  claim every i, number in result { 0 <= number < @names.size and @names[number] == manholes[i] }

  var numbers = List<Int>()
  for manhole in manholes {
    if @numbers.get(manhole) is some(number) {
      numbers.push(number)
    } else {
      numbers.push(@names.size)
      @numbers[manhole] = @names.size
      @names.push(manhole)
    }
  }

  numbers
}

// Returns `at_or_below(manholes)`, with each manhole after all of those that drain into it.
pub fn Network.in_flow_order(self, manholes: [Text]) -> List<Text> {
  claim if succeeds {
    every manhole in manholes { result.has(manhole) }
  }

  claim if succeeds { @flows_forward(result) }

  // Manholes are numbered as they're reached, so that each one's pipes are looked up only once.
  var reached = Numbering {}, flows_to = List<List<Int>>()
  _ = reached.number_all(manholes)
  while flows_to.size < reached.names.size {
    invariant every manhole in manholes { reached.names.has(manhole) }
    invariant every i in 0..flows_to.size {
      @leads_only_to(reached.names[i], reached.names, flows_to[i])
    }

    flows_to.push(reached.number_all(@next_manholes(reached.names[flows_to.size])))
  }

  numbers = sources_first(flows_to) catch cycle {
    fail Loop { manhole: reached.names[cycle.nodes[0]] }
  }

  numbers.map(number => reached.names[number])
}

// Returns every node of the graph, each before those that it flows to.
fn sources_first(flows_to: [List<Int>]) -> List<u32> {
  claim if succeeds {
    every node in 0..flows_to.size {
      any i in 0..result.size { result[i] == node }
    }
  }

  claim if succeeds {
    every i, node in result {
      node < flows_to.size and every next in flows_to[node] {
        any j in i + 1..result.size { result[j] == next }
      }
    }
  }

  flows = graph.Graph.of_lists(flows_to)
  prove every node, nexts in flows_to {
    every k, next in nexts {
      flows.successors(node).size == nexts.size and flows.successors(node)[k] == next
    }
  }

  flows.reverse_toposort().reversed()
}
