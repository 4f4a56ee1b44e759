import ./helpers { a_x, b_x, c_x, everywhere, new_cluster, on, stamp }

const a_y = Key { node: "a", name: "y" }

// A cluster where a's clock reads 1000, and b's is `ahead` of it.
fn skewed_cluster(ahead: Int) -> Cluster {
  var cluster = new_cluster()
  cluster.move_clocks(["b"], ahead)
  cluster
}

fn plant(edit cluster: Cluster, key: Key, at: Timestamp) {
  cluster.apply(Commit { at, writes: Map.of_pairs([(key, some("planted"))]) })
}

fn Transaction.get(edit self, key: Key, edit cluster: Cluster) -> Read {
  @read(:key(key), [key], edit cluster)
}

fn Transaction.scan(edit self, prefix: Prefix, edit cluster: Cluster) -> Read {
  keys = cluster.keys_under(prefix)
  @read(:prefix(prefix), keys, edit cluster)
}

// Reads the key, which mustn't cause a restart, and returns the version that it then sees.
fn Transaction.version_of(edit self, key: Key, edit cluster: Cluster) -> Version? {
  expect not @get(key, edit cluster).needs_restart()
  cluster.history(key).version_at(@at)
}

test "a version at the very end of the window is seen" {
  var cluster = skewed_cluster(10)
  plant(edit cluster, b_x, stamp(1010, 99))
  var reader = Transaction.begin("a", edit cluster)
  expect reader.version_of(b_x, edit cluster)?.at == stamp(1010, 99)
  expect reader.at == stamp(1010, 99) and reader.window_on("b").is_empty()
}

test "a version just past the window is missed, as it may be once skew is over the limit" {
  var cluster = skewed_cluster(11)
  plant(edit cluster, b_x, stamp(1011))
  var reader = Transaction.begin("a", edit cluster)
  expect reader.version_of(b_x, edit cluster) is none and reader.at == stamp(1000)
}

test "a version that's written after the first visit isn't in doubt" {
  var cluster = skewed_cluster(8)
  var reader = Transaction.begin("a", edit cluster)
  _ = reader.get(Key { node: "b", name: "other" }, edit cluster)
  plant(edit cluster, b_x, stamp(1008))
  expect reader.version_of(b_x, edit cluster) is none and reader.at == stamp(1000)
}

test "an advance is refused just if an earlier read changed at or before the new timestamp" {
  changed_at = each(stamp(1000, 1), stamp(1005), stamp(1005, 1))
  var cluster = skewed_cluster(8)
  plant(edit cluster, b_x, stamp(1005))
  var reader = Transaction.begin("a", edit cluster)
  _ = reader.get(a_x, edit cluster)
  plant(edit cluster, a_x, changed_at)

  must_restart = changed_at != stamp(1005, 1)
  expect reader.get(b_x, edit cluster).needs_restart() == must_restart
  expect reader.at == stamp(if must_restart { 1000 } else { 1005 })
}

test "an earlier read that can't be rechecked stops an advance" {
  var cluster = skewed_cluster(8)
  plant(edit cluster, b_x, stamp(1005))
  var reader = Transaction.begin("c", edit cluster)
  _ = reader.get(a_x, edit cluster)
  cluster.kill("a")
  expect reader.get(b_x, edit cluster) fails NodeDown { node: "a" }
  expect reader.at == stamp(1000)
}

test "a commit lands on all its nodes, above a read from a fast clock" {
  var cluster = skewed_cluster(8)
  var writer = Transaction.begin("c", edit cluster), reader = Transaction.begin("b", edit cluster)
  _ = reader.get(a_x, edit cluster)
  for key in [a_x, c_x] { writer.write(key, "new") }
  expect writer.commit(edit cluster).change is none

  for key in [a_x, c_x] {
    expect cluster.history(key).versions == [Version { at: stamp(1008, 1), value: "new" }]
  }

  // The reader's old answer stands. On c the commit is in doubt, and it mustn't see only that half.
  expect reader.version_of(a_x, edit cluster) is none
  expect reader.get(c_x, edit cluster).needs_restart()
}

test "of two that each write what the other read, the second has to restart" {
  var cluster = skewed_cluster(each(-8, 0, 8))
  var first = Transaction.begin("a", edit cluster), second = Transaction.begin("b", edit cluster)
  _ = first.get(a_x, edit cluster)
  _ = second.get(b_x, edit cluster)
  first.write(b_x, "first")
  second.write(a_x, "second")

  expect first.commit(edit cluster).change is none
  expect second.commit(edit cluster).change == Change { key: b_x, at: first.at }
  expect cluster.history(a_x).versions.is_empty()
}

test "nothing is committed if one of the nodes is down" {
  var cluster = new_cluster()
  var writer = Transaction.begin("a", edit cluster)
  for key in [a_x, b_x] { writer.write(key, "new") }
  cluster.kill("b")
  expect writer.commit(edit cluster) fails NodeDown { node: "b" }
  expect cluster.history(a_x).versions.is_empty()
}

test "a scan doubts the newest covered version that's inside its own node's window" {
  var cluster = skewed_cluster(8)
  var reader = Transaction.begin("a", edit cluster)
  plant(edit cluster, a_x, stamp(1008))  // The window on the gateway is closed.
  plant(edit cluster, b_x, stamp(1003))
  plant(edit cluster, c_x, stamp(1005))
  plant(edit cluster, Key { node: "c", name: "y" }, stamp(1007))
  doubt = reader.scan(everywhere("x"), edit cluster).doubt else panic("nothing was in doubt")
  expect doubt.key == c_x and doubt.window == Window { after: stamp(1000), through: stamp(1007) }
  expect reader.at == stamp(1005)
}

test "a recheck names the first-made read that changed, and a prefix's earliest change" {
  var cluster = skewed_cluster(8)
  var reader = Transaction.begin("a", edit cluster)
  _ = reader.scan(on("a", ""), edit cluster)
  _ = reader.get(c_x, edit cluster)
  plant(edit cluster, c_x, stamp(1001))
  plant(edit cluster, a_y, stamp(1002))
  plant(edit cluster, a_x, stamp(1003))
  expect reader.commit(edit cluster).change
    == Change { key: a_y, at: stamp(1002), prefix: on("a", "") }
}

test "a tie between changes goes to the first key, whether or not the scan covers many others" {
  var cluster = skewed_cluster(8)
  for i in 0..each(0, 5) {
    plant(edit cluster, Key { node: "a", name: "x/{i}" }, stamp(900 + i))
  }

  var reader = Transaction.begin("a", edit cluster)
  _ = reader.scan(on("a", "x"), edit cluster)
  keys = [a_y, Key { node: "a", name: "xz" }, a_x, Key { node: "a", name: "w" }]
  cluster.apply(Commit { at: stamp(1002), writes: Map.of(keys, key => (key, some("v"))) })
  expect reader.commit(edit cluster).change
    == Change { key: a_x, at: stamp(1002), prefix: on("a", "x") }
}

test "a prefix has changed just if a covered key has, at or before the new timestamp" {
  key = each(a_x, a_y)
  changed_at = each(stamp(1005), stamp(1005, 1))
  var cluster = skewed_cluster(8)
  plant(edit cluster, b_x, stamp(1005))
  var reader = Transaction.begin("a", edit cluster)
  _ = reader.scan(on("a", "x"), edit cluster)
  plant(edit cluster, key, changed_at)
  expect reader.get(b_x, edit cluster).needs_restart() == (key == a_x and changed_at == stamp(1005))
}

test "nothing commits beneath a scan, even on a node where it found nothing" {
  var cluster = skewed_cluster(8)
  var writer = Transaction.begin("c", edit cluster), reader = Transaction.begin("b", edit cluster)
  _ = reader.scan(everywhere("x"), edit cluster)
  writer.write(c_x, "new")
  expect writer.commit(edit cluster).to > reader.at
}

test "a scan that's refused visits no node, whether it needs its own or an earlier read's" {
  var cluster = skewed_cluster(8)
  plant(edit cluster, b_x, stamp(1005))
  var reader = Transaction.begin("a", edit cluster)
  _ = reader.get(c_x, edit cluster)
  cluster.kill("c")
  expect reader.scan(each(everywhere("y"), on("b", "x")), edit cluster) fails NodeDown { node: "c" }
  expect reader.observed.keys() == ["a", "c"] and reader.at == stamp(1000)
}
