import system { FakeDisk }
import ../helpers { a_x, b_x, c_x, stamp }

with Fs, Disk, FileInfo, FileControl = FakeDisk.new()

// Loses the layout, and makes the store again. Returns the message if that's refused.
fn refusal_of(nodes: NodeNames) -> Text? {
  io.remove("db/layout.json")
  before = (copy Fs.files, io.list_names("db"), io.list_names("db/nodes"))
  create("db", Layout { max_skew: 10, nodes }) catch StoreError(e) {
    expect (Fs.files, io.list_names("db"), io.list_names("db/nodes")) == before
    return e.message
  }

  none
}

test "init leaves out just the nodes that no record is about, and names all the others" {
  var saves = List<Save>(), needed = List<Text>()
  for key in [a_x, b_x, c_x] {
    record =
      each(none, some(Record.ceiling(stamp(1005))), some(commit_to([key], 1005))) else continue
    saves.push(Save { node: key.node, record })
    needed.push(key.node)
  }

  // A crash has kept this commit from b's log.
  if each(false, true) {
    saves.push(Save { node: "a", record: commit_to([a_x, b_x], 1006) })
    needed += ["a", "b"]
  }

  store_with(saves)
  nodes: NodeNames = each(["d"], ["a"], ["a", "d", "c"], ["b", "a"], ["c", "b", "a", "d"])
  left_out = ["a", "b", "c"].filter(node => needed.has(node) and not nodes.has(node)).join(", ")
  expect refusal_of(nodes)
    == if left_out.is_empty() {
      none
    } else {
      some("init would leave out nodes that have records here: {left_out}")
    }
}

test "init doesn't leave out a node whose log is damaged or has lost a file" {
  store_with([Save { node: "b", record: commit_to([b_x], 1005) }][..each(0, 1)])
  match each("garbled", "emptied", "lost", "spare lost", "unreadable") {
    "garbled" => Fs.files["db/nodes/b/log.0"][1] ^= 1
    "emptied" => Fs.files["db/nodes/b/log.0"] = []
    "lost" => io.remove("db/nodes/b/log.0")
    "spare lost" => io.remove("db/nodes/b/log.1")
    else => Fs.denied = ["db/nodes/b/log.0"]
  }

  expect refusal_of(["a", "c"]) is some(message)
    and message.starts_with("init would leave out nodes that may have records here: b (")
}

test "init doesn't leave out a node whose log looks empty, but is known to have been cut short" {
  {
    var store = new_store()
    store.save([Save { node: "b", record: commit_to([b_x], 1005) }])
    store.save_counts()
  }

  for file in ["log.0", "log.1"] {
    Fs.files["db/nodes/b/{file}"] = each(copy Fs.files["db/nodes/a/{file}"], [])
  }

  expect refusal_of(["a", "c"]) is not none
}

test "init passes over whatever isn't a log" {
  store_with([])
  Fs.files[each("db/nodes/notes", "db/nodes/old/notes", "db/nodes/b/notes")] = ['x']
  expect refusal_of(["a"]) is none
}
