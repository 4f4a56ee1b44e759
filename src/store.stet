// A store's files: layout.json, counts.json, and a folder in nodes/ with each node's log.
import bytes
import io
import json { Json }
import server/wal
import ./cluster { Cluster, Save }
import ./node { Node, versions_in }
import ./record { Commit, Key, Record }
import ./timestamp { Millis, Timestamp }

part store/init, store/log, store/logged_commits

const name_characters = ascii_set_where(c => c is 'a'..='z' | '0'..='9' | '-' | '_')

// It's the name of a folder too, and some disks ignore case.
pub type NodeName = Text
  where not it.is_empty() and it.bytes.all(c => name_characters.has(c)),
    "may only have a-z, 0-9, - and _"

pub type NodeNames = List<NodeName>
  where not it.is_empty() and it.all(name => it.count(other => other == name) == 1),
    "has to be one or more different names"

pub data Layout { max_skew: Millis, nodes: NodeNames }

Layout is Json { is_saved = true }

// How many records each node's log is known to have. A log that has lost its end looks sound, so
// only this can tell.
data Counts { records: Map<Text, Size> }

Counts is Json { is_saved = true }

pub data StoreError { message: Text }

// An open store, which no other process can open.
pub unique type Store {
  folder: Path,
  pub readonly layout: Layout,
  lock: io.Lock,
  counts: Counts,
  logs: Map<Text, wal.BlockingLog> = Map(),
}

fn lock_folder(folder: Path) -> io.Lock {
  io.lock("{folder}/", 0s) catch io.Error { reason: :busy, .. } {
    fail StoreError { message: "the store is in use" }
  }
}

pub fn open(folder: Path) -> Store {
  if not io.exists("{folder}/layout.json") { fail StoreError { message: "there's no store there" } }
  lock = lock_folder(folder)
  saved = io.read("{folder}/layout.json")
  layout = json.decode<Layout>(saved) catch e {
    fail StoreError { message: "layout.json is damaged: {e}" }
  }

  Store { folder, layout, lock, counts: read_counts(folder) }
}

fn read_counts(folder: Path) -> Counts {
  saved = io.read("{folder}/counts.json") catch io.Error { reason: :missing, .. } {
    return Counts { records: Map() }  // No run has reached its end yet.
  }

  json.decode<Counts>(saved) catch e { fail StoreError { message: "counts.json is damaged: {e}" } }
}

// From now on, a log that lacks any of its records so far is refused.
pub fn Store.save_counts(self) {
  io.save("{@folder}/counts.json", json.encode(@counts) + "\n")
}

// Starts every node from its log, and finishes a commit that a crash left on only some of its
// nodes.
pub fn Store.recover(edit self) -> Cluster {
  // Rule 7: it leaves nothing for the run's first step to save.
  claim if succeeds { result.has_nothing_to_save() }

  var nodes = List<Node>(), commits = LoggedCommits {}
  for name in copy @layout.nodes {
    records = @open_and_load(name)
    nodes.push(recover_node(name, records))
    commits.add_log(records)
  }

  for node in nodes { commits.check_none_lost(node) }

  var cluster = Cluster(@layout.max_skew, nodes)
  commits.finish(edit cluster)
  @save(cluster.take_saves())
  cluster
}

// Opens the node's log for adding to, and returns its records. Its count goes on from theirs.
fn Store.open_and_load(edit self, name: Str) -> List<Record> {
  // This refuses a missing log, where opening would make an empty one.
  read_log(@folder, name, _ => true)
  @logs[name] = open_log(@folder, name)

  records = @load_records(name)
  @counts.records[name] = records.size
  records
}

pub fn Store.load_node(self, name: Str) -> Node {
  // Rules 3 and 5: the node has all that was read from its log.
  claim if succeeds {
    last Store.load_records(_, name) returned records
      and (every record in records { record.at() <= result.latest })
      and every key: Key {
        if key.node == name { result.history(key).versions == versions_in(records, key) }
      }
  }

  recover_node(name, @load_records(name))
}

fn recover_node(name: Str, records: [Record]) -> Node {
  Node.recover(name, records) catch _ { fail log_error(name, "its commits are out of order") }
}

fn Store.load_records(self, name: Str) -> List<Record> {
  records = read_records(@folder, name)
  if @counts.records.get(name) is some(count) and records.size < count {
    fail log_error(name, "its log was cut short, to {records.size} of its {count} records")
  }

  records
}

// Each record is on disk before the next is begun.
pub fn Store.save(edit self, saves: [Save]) {
  claim if succeeds {
    wal.BlockingLog.append.calls.size == saves.size and wal.BlockingLog.append never failed
  }

  claim before wal.BlockingLog.append(_, encoded) {
    saves.get(wal.BlockingLog.append.calls.size) is some(save)
      and encoded == bytes.encode(save.record)
  }

  for save in saves {
    @logs[save.node].append(bytes.encode(save.record)) catch e {
      fail log_error(save.node, e.operator_message())
    }

    @counts.records[save.node] += 1
  }
}
