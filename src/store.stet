// A store's files: layout.json, counts.json, and a folder in nodes/ with each node's log.
import bytes
import io
import json { Json }
import server/wal
import ./cluster { Cluster, Save }
import ./node { Node, versions_in }
import ./record { Commit, Key, Record }
import ./timestamp { Millis, Timestamp }

const name_characters = ascii_set_where(c => c is 'a'..='z' | '0'..='9' | '-' | '_')

// It's the name of a folder too, and some disks ignore case.
pub type NodeName = Text
  where not it.is_empty() and it.bytes.all(c => name_characters.has(c)),
    "may only have a-z, 0-9, - and _"

pub type NodeNames = List<NodeName>
  where not it.is_empty() and it.all(name => it.count(other => other == name) == 1),
    "has to be one or more different names"

pub data Layout { max_skew: Millis, nodes: NodeNames }

Layout is Json { is_saved = true }

// How many records each node's log is known to have. A log that has lost its end looks sound, so
// only this can tell.
data Counts { records: Map<Text, Size> }

Counts is Json { is_saved = true }

pub data StoreError { message: Text }

// An open store, which no other process can open.
pub unique type Store {
  folder: Path,
  pub readonly layout: Layout,
  lock: io.Lock,
  counts: Counts,
  logs: Map<Text, wal.BlockingLog> = Map(),
}

fn lock_folder(folder: Path) -> io.Lock {
  io.lock("{folder}/", 0s) catch io.Error { reason: :busy, .. } {
    fail StoreError { message: "the store is in use" }
  }
}

fn log_error(node: Str, problem: Str) -> StoreError {
  StoreError { message: "node {node}: {problem}" }
}

// Opens a log for adding to. Its records are loaded separately, each time its node starts.
fn open_log(folder: Path, node: Str) -> wal.BlockingLog {
  log = wal.open_blocking("{folder}/nodes/{node}", "log", _ => true) catch e {
    fail log_error(node, e.operator_message())
  }

  // Until that copy is made, a record may read back and yet be lost in a power cut.
  if not log.is_ok() {
    fail log_error(node, "its log has to be copied after a crash, and the disk is full or failing")
  }

  log
}

pub fn create(folder: Path, layout: Layout) {
  io.make_folders("{folder}/nodes")
  _lock = lock_folder(folder)
  if io.exists("{folder}/layout.json") {
    fail StoreError { message: "there's a store there already" }
  }

  check_none_left_out(folder, layout.nodes)
  for node in layout.nodes { _ = open_log(folder, node) }

  // This comes last, so that once a store exists, a missing log means lost data.
  io.save("{folder}/layout.json", json.encode(layout) + "\n")
}

// Rule 10. The folder has logs already if its layout was lost, or an earlier `init` was
// interrupted.
fn check_none_left_out(folder: Path, named: [Text]) {
  // A log that can't be looked at may be there.
  logged = io.list_names("{folder}/nodes")
    .filter(node => (not log_sizes(folder, node).is_empty()) catch _ { true })
  unnamed = logged.filter(node => not named.has(node))
  if unnamed.is_empty() { return }

  recorded = nodes_with_records(folder, logged) catch failure {
    reason = match failure {
      StoreError(e) => e.message
      io.Error(e) => "{e}"
    }

    fail StoreError {
      message: "init would leave out nodes that may have records here: {unnamed.join(", ")} ({reason})",
    }
  }

  left_out = unnamed.filter(node => recorded.has(node))
  if not left_out.is_empty() {
    fail StoreError {
      message: "init would leave out nodes that have records here: {left_out.join(", ")}",
    }
  }
}

// The size of each of the log's two files that's there.
fn log_sizes(folder: Path, node: Str) -> List<Int> {
  [0, 1].filter_map(number => io.stat("{folder}/nodes/{node}/log.{number}")?.size)
}

// That includes a node whose own log has lost them, or has yet to get a commit that another's has.
fn nodes_with_records(folder: Path, logged: [Text]) -> Set<Text> {
  var nodes = Set.of(read_counts(folder).records.filter((_, count) => count > 0).keys())
  for node in logged {
    // An interrupted `init` can leave just one empty file, which can't be read as a log.
    if log_sizes(folder, node).sum() == 0 { continue }
    for record in read_records(folder, node) {
      nodes.add(node)
      :commit(commit) = record else continue
      for key, _ in commit.writes { nodes.add(key.node) }
    }
  }

  nodes
}

pub fn open(folder: Path) -> Store {
  if not io.exists("{folder}/layout.json") { fail StoreError { message: "there's no store there" } }
  lock = lock_folder(folder)
  saved = io.read("{folder}/layout.json")
  layout = json.decode<Layout>(saved) catch e {
    fail StoreError { message: "layout.json is damaged: {e}" }
  }

  Store { folder, layout, lock, counts: read_counts(folder) }
}

fn read_counts(folder: Path) -> Counts {
  saved = io.read("{folder}/counts.json") catch io.Error { reason: :missing, .. } {
    return Counts { records: Map() }  // No run has reached its end yet.
  }

  json.decode<Counts>(saved) catch e { fail StoreError { message: "counts.json is damaged: {e}" } }
}

// From now on, a log that lacks any of its records so far is refused.
pub fn Store.save_counts(self) {
  io.save("{@folder}/counts.json", json.encode(@counts) + "\n")
}

// Starts every node from its log, and finishes a commit that a crash left on only some of its
// nodes. Commits are saved one at a time, so such a commit ends any log that has it.
pub fn Store.recover(edit self) -> Cluster {
  // Rule 7: it leaves nothing for the run's first step to save.
  claim if succeeds { result.has_nothing_to_save() }

  var nodes = List<Node>(), last_commits = List<Commit>(), finished = Map<Text, Timestamp>()
  for name in @layout.nodes {
    // This refuses a missing log, where opening would make an empty one.
    read_log(@folder, name, _ => true)
    @logs[name] = open_log(@folder, name)

    records = @load_records(name)
    @counts.records[name] = records.size
    nodes.push(recover_node(name, records))
    note_finished_commits(records, edit finished)
    if records.last() is some(:commit(last)) { last_commits.push(last) }
  }

  for node in nodes {
    if finished.get(node.name) is some(at) and node.last_commit < at {
      fail log_error(node.name, "its log was cut short, and lacks the commit at {at}")
    }
  }

  var cluster = Cluster(@layout.max_skew, nodes)
  last_commits.sort_by(commit => commit.at)
  for commit in last_commits { cluster.apply(commit) }
  @save(cluster.take_saves())
  cluster
}

// A commit that has a record after it was saved on all of its nodes. This keeps the latest such
// commit to each node.
fn note_finished_commits(records: [Record], edit finished: Map<Text, Timestamp>) {
  for next in 1..records.size {
    :commit(commit) = records[next - 1] else continue
    for key, _ in commit.writes {
      edit latest = finished.get_or_insert(key.node, commit.at)
      latest = max(latest, commit.at)
    }
  }
}

pub fn Store.load_node(self, name: Str) -> Node {
  // Rules 3 and 5: the node has all that was read from its log.
  claim if succeeds {
    last Store.load_records(_, name) returned records
      and (every record in records { record.at() <= result.latest })
      and every key: Key {
        if key.node == name { result.history(key).versions == versions_in(records, key) }
      }
  }

  recover_node(name, @load_records(name))
}

fn recover_node(name: Str, records: [Record]) -> Node {
  Node.recover(name, records) catch _ { fail log_error(name, "its commits are out of order") }
}

fn read_log(folder: Path, node: Str, accept: fn([u8]) -> Bool) {
  wal.read("{folder}/nodes/{node}", "log", accept) catch e {
    fail log_error(node, e.operator_message())
  }
}

fn read_records(folder: Path, node: Str) -> List<Record> {
  var records = List<Record>()
  read_log(folder, node, encoded => {
    records.push(bytes.try_decode<Record>(encoded) else return false)
    true
  })

  records
}

fn Store.load_records(self, name: Str) -> List<Record> {
  records = read_records(@folder, name)
  if @counts.records.get(name) is some(count) and records.size < count {
    fail log_error(name, "its log was cut short, to {records.size} of its {count} records")
  }

  records
}

// Each record is on disk before the next is begun.
pub fn Store.save(edit self, saves: [Save]) {
  claim if succeeds {
    wal.BlockingLog.append.calls.size == saves.size and wal.BlockingLog.append never failed
  }

  claim before wal.BlockingLog.append(_, encoded) {
    saves.get(wal.BlockingLog.append.calls.size) is some(save)
      and encoded == bytes.encode(save.record)
  }

  for save in saves {
    @logs[save.node].append(bytes.encode(save.record)) catch e {
      fail log_error(save.node, e.operator_message())
    }

    @counts.records[save.node] += 1
  }
}
