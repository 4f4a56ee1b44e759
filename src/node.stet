// One node's memory: its keys' versions, and the timestamps that it has used.
import ./history { History, Version }
import ./names { Names }
import ./record { Commit, Key, Record }
import ./timeline { Entry, Timeline }
import ./timestamp { Millis, Timestamp }

// How many timestamps one saved ceiling covers. The room is in the count and not in the wall time,
// because a node that resumed ahead of every clock could commit beyond a later reader's window.
const ceiling_room = 1000

const origin = Timestamp { wall: 0, count: 0 }
const no_history = History()

pub type Node {
  pub readonly name: Text,
  pub readonly latest: Timestamp = origin,   // the highest that it has issued or witnessed
  pub readonly ceiling: Timestamp = origin,  // the highest that's in its records
  pub readonly last_commit: Timestamp = origin,
  pub readonly histories: Map<Key, History> = Map(),
  names: Names = Names(),           // of the keys in `histories`
  timeline: Timeline = Timeline(),  // of their versions
}
  claim @last_commit <= @latest
  claim every _, history in @histories {
    every version in history.versions { version.at <= @last_commit }
  }
  claim every key: Key {
    (key.node == @name and @names.has(key.name)) == @histories.has(key)
  }
  claim every entry in @timeline.entries { entry.at <= @last_commit }
  claim every key, history in @histories {
    every version in history.versions {
      @timeline.entries.has(Entry { at: version.at, name: key.name })
    }
  }
  claim every method { @latest >= old @latest }

pub data CommitsOutOfOrder {}

// Each commit among these records that wrote the key, in order.
pub spec fn versions_in(records: [Record], key: Key) -> [Version] {
  last = records.last() else return []
  earlier = versions_in(records[..records.size - 1], key)
  :commit(commit) = last else return earlier
  value = commit.writes.get(key) else return earlier
  earlier + [Version { at: commit.at, value }]
}

spec fn last_commit_in(records: [Record]) -> Timestamp {
  last = records.last() else return origin
  if last is :commit(commit) { commit.at } else { last_commit_in(records[..records.size - 1]) }
}

// Rebuilds a node from its log, which is empty if the node is new.
pub fn Node.recover(name: Str, records: [Record]) -> Node {
  claim succeeds == every i, record in records {
    if record is :commit(commit) { commit.at > last_commit_in(records[..i]) }
  }

  // Rule 5: it has just the versions that its records give its own keys.
  claim if succeeds {
    result.name == name and result.last_commit == last_commit_in(records) and every key: Key {
      result.history(key).versions == if key.node == name { versions_in(records, key) } else { [] }
    }
  }

  // Rule 3.
  claim if succeeds {
    every record in records { record.at() <= result.latest }
  }

  // It takes no timestamp for covered unless a record covers it.
  claim if succeeds {
    result.ceiling == origin or any record in records { record.at() == result.ceiling }
  }

  var node = Node { name }
  for done, record in records {
    invariant node.name == name and node.last_commit == last_commit_in(records[..done])

    if record is :commit(commit) {
      if commit.at <= node.last_commit { fail CommitsOutOfOrder {} }
      node.apply(commit)
    }

    node.witness(record.at())
  }

  node.ceiling = node.latest
  node
}

pub fn Node.history(self, key: Key) -> read History { @histories.get(key) else no_history }

// The keys that have a version, even if it's a deletion, in order.
pub fn Node.keys_starting_with(edit self, start: Str) -> List<Key> {
  claim every key: Key {
    result.has(key) == (@histories.has(key) and key.name.starts_with(start))
  }

  claim every key in result { key.node == @name }
  claim @latest == old @latest

  @names.starting_with(start).map(name => Key { node: @name, name })
}

// Keys with this start, in order, including all that have a version in (after, through]. It goes by
// whichever are fewer: the keys with that start, which may not all have changed, or the versions in
// that interval, which give a key once for each time that it was written.
pub fn Node.keys_to_recheck(
  edit self,
  start: Str,
  after: Timestamp,
  through: Timestamp,
) -> List<Key> {
  claim every key in result { key.node == @name and key.name.starts_with(start) }
  claim every key: Key {
    every version in @history(key).versions {
      if key.name.starts_with(start) and after < version.at <= through { result.has(key) }
    }
  }

  claim @latest == old @latest

  written = @timeline.between(after, through)
  if written.size > @names.least_count(start) { return @keys_starting_with(start) }

  var keys = List<Key>()
  for done, entry in written {
    invariant every key in keys { key.node == @name and key.name.starts_with(start) }
    invariant every earlier in written[..done] {
      if earlier.name.starts_with(start) { keys.has(Key { node: @name, name: earlier.name }) }
    }

    if entry.name.starts_with(start) { keys.push(Key { node: @name, name: entry.name }) }
  }

  spec found = keys
  keys.sort()
  prove every key: Key { keys.has(key) == found.has(key) }
  keys
}

pub fn Node.issue(edit self, reading: Millis) -> Timestamp {
  claim result > old @latest and @latest == result

  @latest = @latest.next(reading)
  @latest
}

// Promises to issue only later timestamps, so that nothing commits beneath a read at `at`.
pub fn Node.witness(edit self, at: Timestamp) {
  if at > @latest { @latest = at }
}

// Adds this node's part of a commit. The caller saves the commit in this node's log.
pub fn Node.apply(edit self, commit: Commit) {
  proved require commit.at > @last_commit
  claim @last_commit == commit.at
  claim @latest == max(old @latest, commit.at) and @ceiling == max(old @ceiling, commit.at)
  claim every key: Key {
    @history(key).versions == (old self).versions_with(commit, key)
  }

  for key, value in commit.writes {
    invariant every other: Key {
      (@histories.get(other) else no_history).versions
        == if _rest.has(other) {
          (old self).history(other).versions
        } else {
          (old self).versions_with(commit, other)
        }
    }

    invariant every _, history in @histories {
      every version in history.versions { version.at <= commit.at }
    }

    invariant every other: Key {
      (other.node == @name and @names.has(other.name)) == @histories.has(other)
    }

    if key.node == @name {
      count = @histories.size
      @histories.get_or_insert(key, History()).add(Version { at: commit.at, value })
      if @histories.size > count { @names.add(key.name) }
      @timeline.add(commit.at, key.name)
    }
  }

  @last_commit = commit.at
  @latest = max(@latest, commit.at)
  @ceiling = max(@ceiling, commit.at)
}

pub spec fn Node.versions_with(self, commit: Commit, key: Key) -> [Version] {
  versions = @history(key).versions
  value = commit.writes.get(key) else return versions
  if key.node == @name { versions + [Version { at: commit.at, value }] } else { versions }
}

// Returns the record, if any, that has to be saved before the node's timestamps are shown to
// anyone.
pub fn Node.raise_ceiling(edit self) -> Record? {
  claim @latest == old @latest and @latest <= @ceiling
  claim if result is some(record) {
    record.at() == @ceiling and @ceiling.wall == @latest.wall
  } else {
    @ceiling == old @ceiling
  }

  if @latest <= @ceiling { return none }
  @ceiling = Timestamp { wall: @latest.wall, count: @latest.count + ceiling_room }
  :ceiling(@ceiling)
}
