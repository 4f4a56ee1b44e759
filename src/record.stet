// What a node keeps in its log.
import bytes { Bytes }
import ./timestamp { Timestamp }

// A key names the node that holds it, as in east/climate.
pub data Key { node: Text, name: Text }

pub Key is Ordered
pub Key is Bytes

pub Key is Shown {
  fn text(self) -> Text { "{@node}/{@name}" }
}

// A write with no value deletes its key.
pub data Commit { at: Timestamp, writes: Map<Key, Text?> }

pub type Record =
  | ceiling(Timestamp)  // the node may use timestamps up to this one without saving again
  | commit(Commit)      // all of it, so that any one node's copy can finish it after a crash

pub Record is Bytes { is_saved = true }

// A node that has saved this record resumes from here or later.
pub fn Record.at(self) -> Timestamp {
  match self {
    :ceiling(at) => at
    :commit(commit) => commit.at
  }
}
