import ./helpers { a_x, b_x, everywhere, new_cluster, on, stamp }

test "ceilings are saved before commits, and each only once" {
  var cluster = new_cluster()
  commit = Commit { at: cluster.issue("c"), writes: Map.of_pairs([(a_x, some("v"))]) }
  cluster.apply(commit)
  expect cluster.take_saves() == [
    Save { node: "c", record: :ceiling(stamp(1000, 1000)) },
    Save { node: "a", record: :commit(commit) },
  ]
  expect cluster.take_saves().is_empty()
}

test "the clocks start at the latest time that a node has used" {
  nodes = [Node.recover("a", [:ceiling(stamp(5000, 7))]), Node.recover("b", [])]
  expect Cluster(10, nodes).clocks.readings.values() == [5000, 5000]
}

test "a killed node is down until it's started" {
  var cluster = new_cluster()
  cluster.kill("b")
  expect cluster.check_up("b") fails NodeDown { node: "b" }
  cluster.start(Node.recover("b", []))
  cluster.check_up("b")
}

test "keys are listed in the store's order of nodes, even after one has been started again" {
  var cluster = new_cluster()
  a_xy = Key { node: "a", name: "xy" }
  keys = [b_x, a_xy, a_x, Key { node: "a", name: "w" }, Key { node: "a", name: "y" }]
  commit = Commit { at: stamp(1000), writes: Map.of(keys, key => (key, each(some("v"), none))) }
  cluster.apply(commit)
  expect cluster.keys_under(on("a", "x")) == [a_x, a_xy]

  cluster.kill("a")
  expect cluster.keys_under(everywhere("x")) fails NodeDown { node: "a" }
  cluster.start(Node.recover("a", [:commit(commit)]))
  expect cluster.keys_under(everywhere("x")) == [a_x, a_xy, b_x]
  expect cluster.keys_under(on("c", "")).is_empty()
}
