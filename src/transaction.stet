// A transaction's timestamp, its window of doubt, and the rules for moving through that window.
//
// A version that's later than the transaction may still have been committed before it began, on a
// node whose clock is fast. Two bounds rule that out: the skew limit, and the timestamp that the
// version's node had reached when the transaction first visited it. Any version under both is in
// doubt, and the transaction has to see it.
//
// The limit can change while the transaction is open. A lower one says nothing of how far apart the
// clocks were before, so it never rules out a commit that the transaction was owed when it began.
import ./cluster { Cluster, NodeDown }
import ./history { Version }
import ./prefix { Prefix, Scope }
import ./reads { Change, Reads }
import ./record { Commit, Key }
import ./timestamp { Millis, Timestamp, Window, end_of }
import ./writes { Writes }

pub type Transaction {
  pub readonly gateway: Text,  // the node where it began
  pub readonly first: Timestamp,
  pub readonly at: Timestamp,
  pub readonly skew_bound: Timestamp,           // `first` plus the skew limit
  pub readonly observed: Map<Text, Timestamp>,  // each node's latest timestamp at the first visit
  pub readonly reads: Reads = Reads(),
  pub readonly writes: Writes = Writes(),  // held at the gateway until it commits

  // Each node's last commit before it began, if that's later than `first`. It's empty if the skew
  // was over the limit.
  owed_through: Map<Text, Timestamp>,

  // The cluster just before it began, unless the skew was over the limit.
  promised: ProofOnly<Cluster?>,
}

// An attempt to advance. If it found a change, the transaction stayed put, and has to restart.
pub data Recheck { from: Timestamp, to: Timestamp, read_count: Int, change: Change? }

// A version of this key was inside the window on its node, so the transaction tried to advance to
// it.
pub data Doubt { key: Key, window: Window, recheck: Recheck }

data DoubtfulVersion { key: Key, at: Timestamp }

// What a `get` or a scan came upon.
pub data Read {
  first_visits: List<Text>,  // the nodes that the transaction hadn't visited before
  doubt: Doubt?,
}

pub fn Read.needs_restart(self) -> Bool {
  @doubt is some(doubt) and doubt.recheck.change is not none
}

// Whether it has read the key itself, or scanned a prefix that covers it.
pub spec fn Transaction.has_read(self, key: Key) -> Bool { @reads.covers(key) }

// Whether a version on this node may have been committed before the transaction began.
pub spec fn Transaction.must_see(self, node: Text, at: Timestamp) -> Bool {
  at <= @widest_window_end(node) and if @observed.get(node) is some(observed) { at <= observed }
}

// Whether no `limit` step could rule out a version on this node.
spec fn Transaction.is_under_any_limit(self, node: Text, at: Timestamp) -> Bool {
  at <= @first or (@owed_through.get(node) is some(last_commit) and at <= last_commit)
}

pub spec fn Transaction.reads_hold_until(self, to: Timestamp, cluster: Cluster) -> Bool {
  @reads.are_unchanged(@at, to, cluster)
}

// The key's version as of its timestamp, or none if it hasn't read that key.
pub spec fn Transaction.version_read(self, key: Key, cluster: Cluster) -> Version? {
  if @has_read(key) { cluster.version_at(key, @at) } else { none }
}

// Rule 2: it has moved from `before` only if those reads were unchanged, and they all still stand.
pub spec fn Transaction.has_only_advanced(self, before: Transaction, cluster: Cluster) -> Bool {
  (@at == before.at or (@at > before.at and before.reads_hold_until(@at, cluster)))
    and every key: Key {
      if before.has_read(key) {
        @has_read(key) and cluster.version_at(key, @at) == cluster.version_at(key, before.at)
      }
    }
}

// What even a restart keeps: the ends of its windows, what it's owed, and that it's sound.
pub spec fn Transaction.continues(
  self,
  before: Transaction,
  was: Cluster,
  cluster: Cluster,
) -> Bool {
  @gateway == before.gateway
    and @first == before.first
    and @skew_bound == before.skew_bound
    and identical(@owed_through, before.owed_through)
    and identical(@promised, before.promised)
    and (every node, at in before.observed { @observed.get(node) == at })
    and if before.is_sound(was) { @is_sound(cluster) }
}

// Rule 7: it differs from `before` only in its skew bound, so it hasn't advanced or restarted.
pub spec fn Transaction.has_new_max_skew(self, before: Transaction, max_skew: Int) -> Bool {
  @skew_bound.wall == before.first.wall + max_skew
    and @skew_bound == end_of(@skew_bound.wall)
    and identical(self, Transaction { ..before, skew_bound: @skew_bound })
}

pub spec fn Transaction.can_recheck(self, cluster: Cluster) -> Bool {
  every key: Key {
    if @has_read(key) { cluster.nodes.has(key.node) }
  }
}

pub spec fn Transaction.can_read(self, scope: Scope, cluster: Cluster) -> Bool {
  @can_recheck(cluster) and every key: Key {
    if scope.covers(key) { cluster.nodes.has(key.node) }
  }
}

// Whether a window that was open `before`, on one of the scope's nodes, is now closed.
pub spec fn Transaction.has_closed_window(self, scope: Scope, before: Transaction) -> Bool {
  any key: Key {
    scope.covers(key)
      and @window_on(key.node).is_empty()
      and not before.window_on(key.node).is_empty()
  }
}

pub spec fn Transaction.can_commit(self, cluster: Cluster) -> Bool {
  cluster.nodes.has(@gateway)
    and @can_recheck(cluster)
    and every key, _ in @writes.by_key { cluster.nodes.has(key.node) }
}

// The versions of this key that rule 1 promises it.
pub spec fn Transaction.owed(self, key: Key) -> [Version] {
  if @promised is some(cluster) { cluster.versions(key) } else { [] }
}

// What stays true of a transaction for as long as it's open.
pub spec fn Transaction.is_sound(self, cluster: Cluster) -> Bool {
  // Rule 1: it has seen, or still must see, all that it's owed.
  sees_owed = every key: Key {
    every version in @owed(key) {
      cluster.versions(key).has(version)
        and @must_see(key.node, version.at)
        and @is_under_any_limit(key.node, version.at)
        and if @has_read(key) { version.at <= @at }
    }
  }

  // Rule 4: no node can commit beneath one of its reads.
  sees_owed and every key: Key {
    if @has_read(key) { cluster.has_reached(key.node, @at) }
  }
}

pub fn Transaction.begin(gateway: Str, edit cluster: Cluster) -> Transaction {
  claim succeeds == (old cluster).nodes.has(gateway)
  claim cluster.has_only_aged(old cluster)

  claim if succeeds { result.is_sound(cluster) and result.gateway == gateway }
  claim if succeeds {
    result.first == result.at and result.skew_bound == end_of(result.at.wall + cluster.max_skew)
  }

  claim if succeeds { result.reads.scopes.is_empty() and result.writes.is_empty() }

  // Rule 1: it's owed all that has been committed, on whichever node. Being sound, it must see it
  // all.
  claim if succeeds and (old cluster).is_skew_within_limit() {
    every key: Key { result.owed(key) == (old cluster).versions(key) }
  }

  spec promised = if cluster.is_skew_within_limit() { some(cluster) } else { none }
  cluster.check_up(gateway)
  at = cluster.issue(gateway)
  var observed = Map<Text, Timestamp>()
  observed[gateway] = at
  owed_through = if cluster.is_skew_within_limit() { cluster.last_commits_after(at) } else { Map() }
  Transaction {
    gateway,
    first: at,
    at,
    skew_bound: end_of(at.wall + cluster.max_skew),
    observed,
    owed_through,
    promised: proof_only(promised),
  }
}

pub fn Transaction.set_max_skew(edit self, max_skew: Millis) {
  claim @has_new_max_skew(old self, max_skew)

  // Rule 1: however low the limit, it must still see all that it's owed.
  claim every cluster: Cluster {
    if (old self).is_sound(cluster) { @is_sound(cluster) }
  }

  @skew_bound = end_of(@first.wall + max_skew)
}

// Where its window on this node ends, unless a first visit cuts it short. That's the skew bound, or
// beyond it if the transaction is owed a later commit there.
fn Transaction.widest_window_end(self, node: Str) -> Timestamp {
  max(@skew_bound, @owed_through.get(node) else @skew_bound)
}

// Where versions are still in doubt on this node.
pub fn Transaction.window_on(self, node: Str) -> Window {
  widest = @widest_window_end(node)
  Window { after: @at, through: min(widest, @observed.get(node) else widest) }
}

// The window as a read finds it, since a read visits the node if no earlier one has.
fn Transaction.window_once_visited(self, node: Str, cluster: Cluster) -> Window {
  observed = @observed.get(node) else cluster.latest_on(node)
  Window { after: @at, through: min(@widest_window_end(node), observed) }
}

// Reads all that the scope covers, including keys that don't exist yet. `keys` lists those that do.
// Afterward, it sees each as of its timestamp. But if the doubt's recheck found a change, it has
// only visited the nodes, and has to restart.
pub fn Transaction.read(edit self, take scope: Scope, keys: [Key], edit cluster: Cluster) -> Read {
  proved require cluster.is_listed_by(keys, scope)
  claim cluster.has_only_aged(old cluster)
  claim if fails { identical(self, old self) }
  claim @continues(old self, old cluster, cluster)
  claim if (old self).can_read(old scope, old cluster) { succeeds }

  // Rule 1: its timestamp reaches each covered version that it must see.
  claim if succeeds and not result.needs_restart() {
    every key: Key {
      every version in (old cluster).versions(key) {
        if (old scope).covers(key) and (old self).must_see(key.node, version.at) {
          version.at <= @at
        }
      }
    }
  }

  // Narrowing a window never excuses it from a version that's there already.
  claim every key: Key {
    every version in (old cluster).versions(key) {
      if (old self).must_see(key.node, version.at) { @must_see(key.node, version.at) }
    }
  }

  // Rules 2 and 4.
  claim @has_only_advanced(old self, old cluster)
  claim every key: Key {
    @has_read(key)
      == ((old self).has_read(key)
        or ((old scope).covers(key) and succeeds and not result.needs_restart()))
  }

  claim if succeeds {
    every node in (old scope).nodes() {
      cluster.nodes.has(node)
        and @observed.has(node)
        and (result.needs_restart() or cluster.nodes[node].latest >= @at)
    }
  }

  // It isn't sent back without a reason.
  claim if succeeds and result.needs_restart() {
    result.doubt is some(doubt)
      and (old scope).covers(doubt.key)
      and @can_recheck(cluster)
      and @at == old @at
      and doubt.recheck.to > @at
      and @must_see(doubt.key.node, doubt.recheck.to)
      and not (old self).reads_hold_until(doubt.recheck.to, old cluster)
  }

  nodes = scope.nodes()
  for node in nodes { cluster.check_up(node) }

  var doubt: Doubt? = none
  if @newest_in_doubt(keys, cluster) is some(newest) {
    window = @window_once_visited(newest.key.node, cluster)
    doubt = Doubt { key: newest.key, window, recheck: @advance(newest.at, edit cluster) }
  }

  // This comes after the recheck, since a read that's refused isn't a visit.
  found = Read { first_visits: @visit(nodes, cluster), doubt }
  if found.needs_restart() { return found }

  spec visited = cluster
  for done, node in nodes {
    invariant cluster.has_only_aged(visited) and cluster.has_only_aged(old cluster)
    invariant every earlier in nodes[..done] { cluster.has_reached(earlier, @at) }

    cluster.witness(node, @at)
  }

  @reads.add(scope)
  found
}

// Returns the nodes for which this was the first visit.
fn Transaction.visit(edit self, nodes: [Str], cluster: Cluster) -> List<Text> {
  proved require every node in nodes { cluster.nodes.has(node) }
  claim every node: Text {
    @observed.get(node)
      == if nodes.has(node) and not (old @observed).has(node) {
        some(cluster.nodes[node].latest)
      } else {
        (old @observed).get(node)
      }
  }

  var first_visits = List<Text>()
  for node in nodes {
    if @observed.has(node) { continue }
    @observed[node] = cluster.nodes[node].latest
    first_visits.push(node)
  }

  first_visits
}

// The newest version of these keys that's inside its own node's window. A tie goes to the first
// key.
fn Transaction.newest_in_doubt(self, keys: [Key], cluster: Cluster) -> DoubtfulVersion? {
  claim if result is some(newest) {
    keys.has(newest.key)
      and newest.at > @at
      and @must_see(newest.key.node, newest.at)
      and any version in cluster.versions(newest.key) { version.at == newest.at }
  }

  claim every key in keys {
    every version in cluster.versions(key) {
      if @must_see(key.node, version.at) { version.at <= (result?.at else @at) }
    }
  }

  var newest: DoubtfulVersion? = none
  for key in keys {
    window = @window_on(key.node)
    if window.is_empty() { continue }
    at = cluster.history(key).last_change(window.through) else continue
    if at > (newest?.at else @at) { newest = DoubtfulVersion { key, at } }
  }

  newest
}

pub fn Transaction.merge_writes_into(edit self, edit keys: List<Key>, prefix: Prefix) {
  @writes.merge_into(edit keys, prefix)
}

// A write with no value deletes the key.
pub fn Transaction.write(edit self, key: Key, take value: Text?) {
  claim every other: Key {
    @writes.get(other) == if other == key { some(old value) } else { (old @writes).get(other) }
  }

  @writes.put(key, value)
}

// Advances to a new timestamp and applies the writes there, unless the recheck finds a change.
pub fn Transaction.commit(edit self, edit cluster: Cluster) -> Recheck {
  claim @skew_bound == old @skew_bound and identical(@observed, old @observed)
  claim succeeds == @can_commit(old cluster)

  // Rules 2 and 4: it commits just if all that it read is unchanged, and then with all its writes.
  claim if succeeds {
    (result.change is none) == (old self).reads_hold_until(result.to, old cluster)
  }

  claim if succeeds and result.change is none {
    @at == result.to and every key: Key {
      cluster.versions(key) == (old cluster).versions_with(key, @at, old @writes.by_key)
    }
  } else {
    @at == old @at and cluster.has_only_aged(old cluster)
  }

  // Rule 4: it lands above every read that its nodes have served.
  claim if succeeds {
    every key, _ in @writes.by_key { result.to > (old cluster).nodes[key.node].latest }
  }

  // Rule 4: no change to what it read goes unnoticed, however late that change's timestamp is.
  claim if succeeds and result.change is none {
    every key: Key {
      if @has_read(key) {
        every version in (old cluster).versions(key) { version.at <= old @at }
      }
    }
  }

  claim cluster.builds_on(old cluster) and cluster.has_queued_all_since(old cluster)
  claim if succeeds {
    result.to > old @at and cluster.has_issued(@gateway, result.to, old cluster)
  }

  claim @continues(old self, old cluster, cluster)

  cluster.check_up(@gateway)
  cluster.witness(@gateway, @highest_involved(cluster))
  at = cluster.issue(@gateway)
  prove cluster.has_only_aged(old cluster)
  prove every key: Key {
    if @has_read(key) or @writes.has(key) {
      (old cluster).nodes.get(key.node) is some(node) and node.latest < at
    }
  }

  prove every key: Key {
    if @has_read(key) {
      every version in cluster.versions(key) { version.at < at }
    }
  }

  prove every key, _ in @writes.by_key {
    cluster.nodes.get(key.node) is some(node) and node.last_commit < at
  }

  recheck = @advance(at, edit cluster)
  prove cluster.has_only_aged(old cluster)
  prove cluster.has_kept_time_since(old cluster)
  prove if (old self).is_sound(old cluster) { @is_sound(cluster) }
  if recheck.change is none { cluster.apply(Commit { at, writes: @writes.by_key }) }
  recheck
}

// The highest timestamp on any node that it has read or will write. Counting the nodes that it only
// read means that after one restart there's no later version left to cause another.
fn Transaction.highest_involved(self, cluster: Cluster) -> Timestamp {
  claim succeeds
    == (@can_recheck(cluster) and every key, _ in @writes.by_key { cluster.nodes.has(key.node) })
  claim if succeeds {
    result >= @at and every key: Key {
      if @has_read(key) or @writes.has(key) {
        cluster.nodes.get(key.node) is some(node) and node.latest <= result
      }
    }
  }

  var highest = @at
  for node in @reads.nodes { highest = max(highest, cluster.latest_on(node)) }
  prove every name in @reads.nodes {
    cluster.nodes.get(name) is some(node) and node.latest <= highest
  }

  for key, _ in @writes.by_key { highest = max(highest, cluster.latest_on(key.node)) }
  highest
}

// The only way that the timestamp moves, short of a restart.
fn Transaction.advance(edit self, to: Timestamp, edit cluster: Cluster) -> Recheck {
  claim cluster.has_only_aged(old cluster)
  claim succeeds == @can_recheck(old cluster)
  claim if succeeds { result.to == to }
  claim (succeeds and result.change is none) == (old self).reads_hold_until(to, old cluster)
  claim if succeeds and result.change is none {
    @at == to and every key: Key {
      if @has_read(key) { cluster.nodes[key.node].latest >= to }
    }
  } else {
    @at == old @at
  }

  change = @reads.first_change(@at, to, edit cluster)
  recheck = Recheck { from: @at, to, read_count: @reads.scopes.size, change }
  if recheck.change is not none { return recheck }

  for node in @reads.nodes { cluster.witness(node, to) }

  @at = to
  recheck
}

// Starts again with nothing read or written. The window's ends stay as they were, since they depend
// on when the transaction first began, so each restart leaves less in doubt.
pub fn Transaction.restart(edit self, at: Timestamp) {
  require at > @at
  claim @at == at and @reads.scopes.is_empty() and @writes.is_empty()
  claim @skew_bound == old @skew_bound and identical(@observed, old @observed)

  @at = at
  @reads = Reads()
  @writes = Writes()
}
