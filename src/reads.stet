// What a transaction has read, and the search for a change to any of it.
import ./cluster { Cluster }
import ./history { Version }
import ./prefix { Prefix, Scope, covers_a_key_on_each_node }
import ./record { Key }
import ./timestamp { Timestamp, Window }

pub type Reads {
  pub readonly scopes: Set<Scope> = Set(),  // in the order that they were first read
  pub readonly nodes: Set<Text> = Set(),    // the nodes of those scopes, in the same order
}
  claim every key: Key {
    if any_covers(@scopes, key) { @nodes.has(key.node) }
  }
  claim every node in @nodes {
    any key: Key { key.node == node and any_covers(@scopes, key) }
  }

spec fn any_covers(scopes: Set<Scope>, key: Key) -> Bool {
  any scope in scopes { scope.covers(key) }
}

// A key that was read was written again at `at`.
pub data Change {
  key: Key,
  at: Timestamp,
  prefix: Prefix? = none,  // the one that covered it, if the read was a scan
}

pub fn Reads.new() -> Reads { Reads {} }

pub spec fn Reads.covers(self, key: Key) -> Bool { any_covers(@scopes, key) }

spec fn is_unchanged(versions: [Version], from: Timestamp, to: Timestamp) -> Bool {
  every version in versions { version.at <= from or version.at > to }
}

// Whether each key that was read is on a node that's up, and has no version in (after, through].
pub spec fn Reads.are_unchanged(
  self,
  after: Timestamp,
  through: Timestamp,
  cluster: Cluster,
) -> Bool {
  every key: Key {
    if @covers(key) {
      cluster.nodes.has(key.node) and is_unchanged(cluster.versions(key), after, through)
    }
  }
}

pub fn Reads.add(edit self, take scope: Scope) {
  claim every key: Key {
    @covers(key) == ((old self).covers(key) or (old scope).covers(key))
  }

  match scope {
    :key(key) => @nodes.add(key.node)
    :prefix(prefix) => {
      proof covers_a_key_on_each_node(prefix)
      @nodes.extend(prefix.nodes)
    }
  }

  @scopes.add(scope)
}

// A change in (after, through] to the first-made read that has one.
pub fn Reads.first_change(
  self,
  after: Timestamp,
  through: Timestamp,
  edit cluster: Cluster,
) -> Change? {
  claim cluster.has_only_aged(old cluster)
  claim succeeds == every key: Key {
    if @covers(key) { (old cluster).nodes.has(key.node) }
  }

  claim if succeeds {
    (result is none) == @are_unchanged(after, through, old cluster)
  }

  // A restart would read them all again, so they all have to be up even if the first has changed.
  for node in @nodes { cluster.check_up(node) }
  for scope in @scopes {
    prove if scope is :prefix(prefix) {
      every node in prefix.nodes { @nodes.has(node) }
    } by {
      if scope is :prefix(scanned) { covers_a_key_on_each_node(scanned) }
    }

    match scope {
      :key(key) => if cluster.history(key).next_change(after) is some(at) and at <= through {
        return Change { key, at }
      }
      :prefix(prefix) => if first_change_under(prefix, after, through, edit cluster)
          is some(change) {
        return change
      }
    }
  }

  none
}

// The earliest change to a covered key in (after, through]. A tie goes to the first key.
fn first_change_under(
  prefix: Prefix,
  after: Timestamp,
  through: Timestamp,
  edit cluster: Cluster,
) -> Change? {
  claim cluster.has_only_aged(old cluster)
  claim succeeds == every node in prefix.nodes { (old cluster).nodes.has(node) }
  claim if succeeds and result is some(change) {
    prefix.covers(change.key)
      and after < change.at <= through
      and any version in cluster.versions(change.key) { version.at == change.at }
  }

  claim if succeeds {
    every key: Key {
      every version in cluster.versions(key) {
        if prefix.covers(key) and after < version.at <= through {
          result is some(change) and change.at <= version.at
        }
      }
    }
  }

  var earliest: Change? = none
  keys = cluster.keys_under(prefix, changed_in: Window { after, through })
  for done, key in keys {
    invariant every earlier in keys[..done] {
      every version in cluster.versions(earlier) {
        if after < version.at <= through { earliest is some(change) and change.at <= version.at }
      }
    }

    at = cluster.history(key).next_change(after) else continue
    if at > through or (earliest is some(found) and found.at <= at) { continue }
    earliest = Change { key, at, prefix }
  }

  earliest
}
