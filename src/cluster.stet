// The nodes that are up, their clocks, and the records that they have yet to save.
import ./clocks { Clocks }
import ./history { History, Version, is_newest }
import ./node { Node }
import ./prefix { Prefix, Scope }
import ./record { Commit, Key, Record }
import ./timestamp { Millis, Timestamp, Window }

// Where a new store's clocks start. It isn't 0, so that a script can begin by setting one back.
const first_reading = 1000

pub data Save { node: Text, record: Record }
pub data NodeDown { node: Text }

pub type Cluster {
  pub readonly max_skew: Millis,
  pub readonly clocks: Clocks,
  pub readonly nodes: Map<Text, Node>,
  unsaved_commits: List<Save> = [],
  last_commits_when_killed: Map<Text, Timestamp> = Map(),

  // Each node as it was when it was last killed, so that claims can cover the nodes that are down.
  killed: ProofOnly<SpecMap<Text, Node>> = proof_only(SpecMap<Text, Node>()),
}
  claim every name, node in @nodes { node.name == name }

  // No timestamp is ahead of all the clocks, which is why a window of `max_skew` is wide enough.
  claim every _, node in @nodes { node.latest.wall <= @clocks.furthest }
  claim every _, node in @killed { node.latest.wall <= @clocks.furthest }
  claim every name, node in @killed { @last_commits_when_killed.get(name) == node.last_commit }

// The clocks start in agreement, at the latest time that any node has used.
pub fn Cluster.new(max_skew: Millis, take recovered: List<Node>) -> Cluster {
  claim result.max_skew == max_skew and result.clocks.skew() == 0
  claim every node in old recovered { result.nodes.has(node.name) }
  claim every _, node in result.nodes {
    any given in old recovered { identical(node, given) }
  }

  var start: Millis = first_reading, nodes = Map<Text, Node>()
  for node in take recovered {
    start = max(start, node.latest.wall)
    nodes[node.name] = node
  }

  Cluster { max_skew, clocks: Clocks(nodes.keys(), start), nodes }
}

// The node as it is, or if it's down, as it was.
pub spec fn Cluster.last_known(self, name: Text) -> Node? {
  @nodes.get(name) else @killed.get(name)
}

// All that has been committed to this key, even if its node is down.
pub spec fn Cluster.versions(self, key: Key) -> [Version] {
  claim every version in result { @has_reached(key.node, version.at) }

  node = @last_known(key.node) else return []
  node.history(key).versions
}

// The catalog as of `at`.
pub spec fn Cluster.version_at(self, key: Key, at: Timestamp) -> Version? {
  claim is_newest(result, @versions(key), at)
  claim every found: Version? {
    if is_newest(found, @versions(key), at) { found == result }
  }

  (try @last_known(key.node)).history(key).version_at(at)
}

pub spec fn Cluster.has_reached(self, name: Text, at: Timestamp) -> Bool {
  @last_known(name) is some(node) and at <= node.latest
}

// Whether `at` is above all that the node had used `before`, and now counts as used.
pub spec fn Cluster.has_issued(self, name: Text, at: Timestamp, before: Cluster) -> Bool {
  @has_reached(name, at) and not before.has_reached(name, at)
}

// Rule 3: no node's timestamps have gone back.
pub spec fn Cluster.has_kept_time_since(self, before: Cluster) -> Bool {
  every name: Text {
    if before.last_known(name) is some(node) { @has_reached(name, node.latest) }
  }
}

// Rules 4 and 5 as well: no version has been lost, and none has been added at or beneath a
// timestamp that its node had reached.
pub spec fn Cluster.builds_on(self, before: Cluster) -> Bool {
  @has_kept_time_since(before) and every key: Key {
    (every version in before.versions(key) { @versions(key).has(version) })
      and every version in @versions(key) {
        before.versions(key).has(version) or not before.has_reached(key.node, version.at)
      }
  }
}

// Rules 3 and 5: whether `saves` has each version and ceiling that's new since `before`.
pub spec fn Cluster.is_recorded_by(self, saves: [Save], before: Cluster) -> Bool {
  has_versions = every key: Key {
    every version in @versions(key) {
      before.versions(key).has(version) or any save in saves { save.holds(key, version) }
    }
  }

  has_versions and every name, node in @nodes {
    if before.nodes.get(name) is some(earlier) and node.ceiling != earlier.ceiling {
      any save in saves { save.node == name and save.record.at() == node.ceiling }
    }
  }
}

pub spec fn Save.holds(self, key: Key, version: Version) -> Bool {
  @node == key.node
    and @record is :commit(commit)
    and commit.writes.get(key) is some(value)
    and version == Version { at: commit.at, value }
}

pub spec fn Cluster.has_queued_all_since(self, before: Cluster) -> Bool {
  @is_recorded_by(@unsaved_commits, before)
}

pub spec fn Cluster.has_nothing_to_save(self) -> Bool {
  @unsaved_commits.is_empty() and every _, node in @nodes { node.latest <= node.ceiling }
}

// What the files have to give back: the versions that the node had, and no lower a timestamp.
pub spec fn Cluster.is_restored_by(self, recovered: Node) -> Bool {
  @last_known(recovered.name) is some(node) and node.latest <= recovered.latest and every key: Key {
    recovered.history(key).versions == node.history(key).versions
  }
}

// Whether this differs from `before` only in that nodes' timestamps have risen.
pub spec fn Cluster.has_only_aged(self, before: Cluster) -> Bool {
  identical(@clocks, before.clocks)
    and @max_skew == before.max_skew
    and identical(@killed, before.killed)
    and identical(@unsaved_commits, before.unsaved_commits)
    and (every key: Key { @versions(key) == before.versions(key) })
    and (every name: Text { @nodes.has(name) == before.nodes.has(name) })
    and every name, node in before.nodes {
      @nodes.get(name) is some(now)
        and now.latest >= node.latest
        and now.last_commit == node.last_commit
        and now.ceiling == node.ceiling
    }
}

pub fn Cluster.is_skew_within_limit(self) -> Bool {
  claim result == every _, reading in @clocks.readings { @clocks.furthest - reading <= @max_skew }

  @clocks.skew() <= @max_skew
}

pub fn Cluster.check_up(self, node: Str) {
  if not @nodes.has(node) { fail NodeDown { node } }
}

pub fn Cluster.latest_on(self, node: Str) -> Timestamp {
  @check_up(node)
  @nodes[node].latest
}

// Each node's last commit, if it's later than `at`. That includes the nodes that are down.
pub fn Cluster.last_commits_after(self, at: Timestamp) -> Map<Text, Timestamp> {
  claim every name: Text {
    if @last_known(name) is some(node) and node.last_commit > at {
      result.get(name) == node.last_commit
    }
  }

  var last_commits = Map<Text, Timestamp>()
  for name, last_commit in @last_commits_when_killed {
    if last_commit > at { last_commits[name] = last_commit }
  }

  for name, node in @nodes {
    if node.last_commit > at { last_commits[name] = node.last_commit }
  }

  last_commits
}

pub fn Cluster.history(self, key: Key) -> read History { @nodes[key.node].history(key) }

// Whether these keys are all covered, and include every covered key that has a version.
pub spec fn Cluster.is_listed_by(self, keys: [Key], scope: Scope) -> Bool {
  (every key in keys { scope.covers(key) }) and every key: Key {
    if scope.covers(key) { keys.has(key) or @versions(key).is_empty() }
  }
}

// The covered keys that have a version, in `show`'s order. To save time, a caller that only needs
// those with a version in some window can give it. Then others may be left out, and a key may be
// repeated.
pub fn Cluster.keys_under(edit self, prefix: Prefix, changed_in: Window? = none) -> List<Key> {
  claim @has_only_aged(old self)
  claim succeeds == every node in prefix.nodes { (old @nodes).has(node) }
  claim if succeeds {
    (every key in result { prefix.covers(key) }) and every key: Key {
      if prefix.covers(key) and @has_version(key, changed_in) { result.has(key) }
    }
  }

  var keys = List<Key>()
  for done, name in prefix.nodes {
    invariant @has_only_aged(old self)
    invariant every earlier in prefix.nodes[..done] { @nodes.has(earlier) }
    invariant every key in keys { prefix.covers(key) }
    invariant every key: Key {
      if prefix.nodes[..done].has(key.node)
          and key.name.starts_with(prefix.start)
          and (old self).has_version(key, changed_in) {
        keys.has(key)
      }
    }

    @check_up(name)
    edit node = @nodes[name]
    keys += match changed_in {
      some(window) => node.keys_to_recheck(prefix.start, window.after, window.through)
      none => node.keys_starting_with(prefix.start)
    }
  }

  keys
}

// Whether the key has a version, inside the window if there is one.
pub spec fn Cluster.has_version(self, key: Key, inside: Window?) -> Bool {
  any version in @versions(key) {
    if inside is some(window) { window.after < version.at <= window.through }
  }
}

pub fn Cluster.move_clocks(edit self, nodes: [Text], by: Int) { @clocks = @clocks.moved(nodes, by) }

pub fn Cluster.set_max_skew(edit self, max_skew: Millis) { @max_skew = max_skew }

pub fn Cluster.issue(edit self, node: Str) -> Timestamp {
  claim @has_only_aged(old self)
  claim result > old @nodes[node].latest and result == @nodes[node].latest
  claim result.wall >= @clocks.readings[node]

  @nodes[node].issue(@clocks.readings[node])
}

pub fn Cluster.witness(edit self, node: Str, at: Timestamp) {
  require at.wall <= @clocks.furthest
  claim @has_only_aged(old self) and @nodes[node].latest >= at

  @nodes[node].witness(at)
}

// Gives a commit to each node that it writes, unless that node has it already. A node's commits
// arrive in timestamp order, so its last one tells which it has.
pub fn Cluster.apply(edit self, commit: Commit) {
  require commit.at.wall <= @clocks.furthest
  claim @has_queued_all_since(old self)
  claim @has_kept_time_since(old self)
  claim every key: Key {
    @versions(key)
      == if (old self).lacks(key.node, commit) {
        (old self).versions_with(key, commit.at, commit.writes)
      } else {
        (old self).versions(key)
      }
  }

  for name, edit node in @nodes {
    invariant every key: Key {
      @versions(key)
        == if not _rest.has(key.node) and (old self).lacks(key.node, commit) {
          (old self).versions_with(key, commit.at, commit.writes)
        } else {
          (old self).versions(key)
        }
    }

    invariant every other, now in @nodes {
      (old @nodes).get(other) is some(earlier)
        and (identical(now, earlier)
          or (now.ceiling == max(earlier.ceiling, commit.at) and any save in @unsaved_commits {
            save.node == other and save.record is :commit(saved) and identical(saved, commit)
          }))
    }

    if node.last_commit < commit.at and commit.writes.any((key, _) => key.node == name) {
      node.apply(commit)
      @unsaved_commits.push(Save { node: name, record: :commit(commit) })
    }
  }
}

pub spec fn Cluster.lacks(self, name: Text, commit: Commit) -> Bool {
  @nodes.get(name) is some(node) and node.last_commit < commit.at
}

pub spec fn Cluster.versions_with(
  self,
  key: Key,
  at: Timestamp,
  writes: Map<Key, Text?>,
) -> [Version] {
  value = writes.get(key) else return @versions(key)
  @versions(key) + [Version { at, value }]
}

// Drops all that the node has in memory. The cluster remembers only when it last committed.
pub fn Cluster.kill(edit self, node: Str) {
  claim succeeds == (old @nodes).has(node)
  claim every name: Text {
    @nodes.has(name) == (name != node and (old @nodes).has(name))
  }

  claim @builds_on(old self) and every key: Key { @versions(key) == (old self).versions(key) }

  @check_up(node)
  @killed = proof_only(@killed.with_entry(node, @nodes[node]))
  @last_commits_when_killed[node] = @nodes[node].last_commit
  @nodes.retain((name, _) => name != node)
}

pub fn Cluster.start(edit self, take recovered: Node) {
  require not @nodes.has(recovered.name), recovered.latest.wall <= @clocks.furthest
  claim every name: Text {
    @nodes.has(name) == (name == (old recovered).name or (old @nodes).has(name))
  }

  claim if (old self).is_restored_by(old recovered) {
    @builds_on(old self) and every key: Key { @versions(key) == (old self).versions(key) }
  }

  @nodes[recovered.name] = recovered
}

// Returns what has to be saved, in order, before anyone is told of the work since the last call.
// Ceilings come first, so that no commit outlives the promises that protect its reads.
pub fn Cluster.take_saves(edit self) -> List<Save> {
  claim @has_kept_time_since(old self)
    and every key: Key { @versions(key) == (old self).versions(key) }
  claim every name, node in old @nodes {
    node.latest <= node.ceiling
      or any save in result { save.node == name and node.latest <= save.record.at() }
  }

  claim @has_nothing_to_save()
  claim if (old self).has_nothing_to_save() { result.is_empty() }
  claim every before: Cluster {
    if (old self).has_queued_all_since(before) { @is_recorded_by(result, before) }
  }

  var saves = List<Save>()
  for name, edit node in @nodes {
    if node.raise_ceiling() is some(record) { saves.push(Save { node: name, record }) }
  }

  saves + replace(edit @unsaved_commits, [])
}
