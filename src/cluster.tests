import ./helpers { a_x, new_cluster, stamp }

test "ceilings are saved before commits, and each only once" {
  var cluster = new_cluster()
  commit = Commit { at: cluster.issue("c"), writes: Map.of_pairs([(a_x, some("v"))]) }
  cluster.apply(commit)
  expect cluster.take_saves() == [
    Save { node: "c", record: :ceiling(stamp(1000, 1000)) },
    Save { node: "a", record: :commit(commit) },
  ]
  expect cluster.take_saves().is_empty()
}

test "the clocks start at the latest time that a node has used" {
  nodes = [Node.recover("a", [:ceiling(stamp(5000, 7))]), Node.recover("b", [])]
  expect Cluster(10, nodes).clocks.readings.values() == [5000, 5000]
}

test "a killed node is down until it's started" {
  var cluster = new_cluster()
  cluster.kill("b")
  expect cluster.check_up("b") fails NodeDown { node: "b" }
  cluster.start(Node.recover("b", []))
  cluster.check_up("b")
}
