import system { FakeDisk }
import ./helpers { a_x, b_x, c_x, stamp }
import ./history { Version }
import ./timestamp { Timestamp }

with Fs, Disk, FileInfo, FileControl = FakeDisk.new()

fn new_store() -> Store {
  create("db", Layout { max_skew: 10, nodes: ["a", "b", "c"] })
  reopened()
}

fn store_with(saves: [Save]) {
  var store = new_store()
  store.save(saves)
}

fn reopened() -> Store {
  var store = open("db")
  _ = store.recover()
  store
}

fn commit_to(keys: [Key], wall: Int) -> Record {
  :commit(Commit { at: stamp(wall), writes: Map.of(keys, key => (key, some("v"))) })
}

test "a commit that was cut off is finished in the logs, whether or not it's the latest" {
  store_with([
    Save { node: "c", record: commit_to([c_x], each(1001, 1005, 1009)) },
    Save { node: each("a", "b"), record: commit_to([a_x, b_x], 1005) },
  ])

  for _ in 0..2 {
    store = reopened()
    for key in [a_x, b_x] {
      expect store.load_node(key.node).history(key).versions
        == [Version { at: stamp(1005), value: "v" }]
    }
  }
}

test "a log whose commits are out of order stops the command" {
  store_with([1005, 1004].map(wall => Save { node: "a", record: commit_to([a_x], wall) }))
  expect reopened() fails StoreError { message: "node a: its commits are out of order" }
}

test "a record that can't be decoded isn't skipped" {
  var store = new_store()
  store.logs["a"].append("no record")
  expect store.load_node("a") fails StoreError { .. }
}

test "a node isn't started from a log that was cut short during the run" {
  var store = new_store()
  store.save([Save { node: "a", record: commit_to([a_x], 1004) }])
  earlier = copy Fs.files["db/nodes/a/log.0"]
  store.save([Save { node: "a", record: commit_to([a_x], 1005) }])
  Fs.files["db/nodes/a/log.0"] = earlier
  expect store.load_node("a") fails StoreError {
    message: "node a: its log was cut short, to 1 of its 2 records",
  }
}

test "a log that lacks a commit which another has gone on from stops the command" {
  store_with([
    Save { node: "b", record: commit_to([a_x, b_x], 1004) },
    Save { node: "b", record: each(commit_to([b_x], 1005), :ceiling(stamp(1005))) },
  ])
  expect reopened() fails StoreError {
    message: "node a: its log was cut short, and lacks the commit at 1004.0",
  }
}

test "whatever the logs lose from their ends, no commit is served in part" {
  var commits = Map<Int, List<Key>>(), saves = List<Save>()
  for index, nodes in ["a b", "c", "b c", "a b c", "a c"] {
    keys = nodes.words().map(node => Key { node, name: "x" })
    commits[1000 + index] = keys
    saves += keys.map(key => Save { node: key.node, record: commit_to(keys, 1000 + index) })
  }

  var room = Map.of_pairs([("a", each(0..=3)), ("b", each(0..=3)), ("c", each(0..=4))])
  var kept = List<Save>()
  for save in saves {
    if room[save.node] > 0 { kept.push(save) }
    room[save.node] -= 1
  }

  store_with(kept)
  var store = open("db")
  cluster = store.recover() catch _ {
    expect kept != saves[..kept.size]  // What a crash leaves is never refused.
    return
  }

  for wall, keys in commits {
    copies = keys.count(key => cluster.history(key).version_at(stamp(wall))?.at == stamp(wall))
    expect copies == 0 or copies == keys.size
  }
}

test "a second user of a store fails at once" {
  _first = new_store()
  started = Clock.monotonic()
  expect open("db") fails StoreError { message: "the store is in use" }
  expect Clock.monotonic() - started < 100ms
}

// It reaches new blocks of the disk, which a failed sync loses for good.
fn large_commit_to(keys: [Key], wall: Int) -> Record {
  :commit(Commit { at: stamp(wall), writes: Map.of(keys, key => (key, some("v".repeat(100_000)))) })
}

test "a commit whose sync failed isn't served while there's no room to make it safe" {
  {
    var store = new_store()
    Fs.failing_changes = [4, 0]  // The sync fails, and so does taking the record back.
    expect store.save([Save { node: "a", record: large_commit_to([a_x], 1005) }]) fails StoreError {
      ..,
    }
  }

  Fs.free_bytes = 10_000
  expect reopened() fails StoreError {
    message: "node a: its log has to be copied after a crash, and the disk is full or failing",
  }

  Fs.free_bytes = 1_000_000
  expect reopened().load_node("a").last_commit == stamp(1005)
  Disk.restart(0)
  expect reopened().load_node("a").last_commit == stamp(1005)
}

fn recovered_versions() -> List<List<Timestamp>> {
  var store = open("db")
  cluster = store.recover()
  [a_x, b_x].map(key => cluster.history(key).versions.map(version => version.at))
}

test "however a save failed, and however full the disk, what a store then serves lasts" {
  keys = [a_x, b_x][..each(1, 2)]
  record = if each(true, false) { large_commit_to(keys, 1005) } else { commit_to(keys, 1005) }
  {
    var store = new_store()
    Fs.failing_changes = [each(0..10)] + List.filled(each(0..3), 0)
    store.save(keys.map(key => Save { node: key.node, record })) catch _ {}
  }

  Fs.failing_changes = []
  Fs.free_bytes = each(0, 10_000)
  served = some(recovered_versions()) catch _ { none }

  Disk.restart(0)
  Fs.free_bytes = 1_000_000
  lasted = recovered_versions()
  expect served is none or served == lasted
  expect keys.size == 1 or lasted[0] == lasted[1]
}
