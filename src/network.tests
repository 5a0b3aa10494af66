const crowd = 30_000

// A to B and B to C are each joined by that many pipes.
fn crowded_map() -> Network {
  var network = Network {}
  for i in 0..crowd {
    network.pipes.put("AB{i}", Pipe { upstream: "A", downstream: "B", length: 300 })
    network.pipes.put("BC{i}", Pipe { upstream: "B", downstream: "C", length: 300 })
  }

  network
}

// One that looked at B's pipes again for each way in would run out of time.
test "every walk is quick where many pipes meet" {
  network = crowded_map()
  outlets = List<Text>.filled(crowd, "B")
  expect network.at_or_below(outlets) == Set<Text>.of(["B", "C"])
  expect network.in_flow_order(outlets) == ["B", "C"]
  expect network.in_flow_order(["A"]) == ["A", "B", "C"]
  expect network.pipes_below("A").size == 2 * crowd
  expect network.pipes_above("C").size == 2 * crowd
}
