// A script's transaction, with the operations that it repeats when it has to restart.
import ./cluster { Cluster }
import ./history { Version }
import ./missing { MissingSteps }
import ./prefix { Prefix, Scope, covers_a_key_on_each_node }
import ./record { Key }
import ./script { Line, Operation }
import ./serial { bytes_of, has_run, value_after }
import ./timestamp { Millis, Timestamp }
import ./transaction { Transaction }
import ./transcript { Transcript }

pub type Job {
  name: Text,
  pub readonly transaction: Transaction,
  operations: List<Operation> = [],
  pub readonly missing: MissingSteps = MissingSteps(),
}

pub data StepMissing { transaction: Text, line: Text }

data MustRestart { at: Timestamp }

// What stays true of a job for as long as it's open.
pub spec fn Job.is_sound(self, cluster: Cluster) -> Bool {
  @transaction.is_sound(cluster) and has_run(@transaction, @operations, cluster)
}

// Rule 7: nothing but its skew bound has changed.
pub spec fn Job.has_new_max_skew(self, before: Job, max_skew: Int) -> Bool {
  @transaction.has_new_max_skew(before.transaction, max_skew)
    and identical(self, Job { ..before, transaction: @transaction })
}

// Rule 4: its reads still stand, whatever other jobs commit and whichever nodes are killed.
pub proof fn stays_sound(job: Job, before: Cluster, after: Cluster) {
  about job.is_sound(before), after.builds_on(before)

  require job.is_sound(before), after.builds_on(before)

  claim every key: Key {
    if job.transaction.has_read(key) {
      after.version_at(key, job.transaction.at) == before.version_at(key, job.transaction.at)
    }
  }

  claim job.is_sound(after)
}

pub fn Job.begin(name: Str, gateway: Str, edit cluster: Cluster, edit out: Transcript) -> Job {
  claim succeeds == (old cluster).nodes.has(gateway)
  claim cluster.has_only_aged(old cluster)
  claim if succeeds {
    result.transaction.gateway == gateway and result.is_sound(cluster)
  }

  // Rule 1: it's owed all that has been committed.
  claim if succeeds and (old cluster).is_skew_within_limit() {
    every key: Key { result.transaction.owed(key) == (old cluster).versions(key) }
  }

  // Rule 3.
  claim if succeeds {
    cluster.has_issued(gateway, result.transaction.at, old cluster)
  }

  transaction = Transaction.begin(gateway, edit cluster)
  out.began(name, transaction, cluster)
  out.windows(transaction, cluster)
  Job { name, transaction }
}

pub fn Job.set_max_skew(edit self, max_skew: Millis) {
  claim @has_new_max_skew(old self, max_skew)
  claim every cluster: Cluster {
    if (old self).is_sound(cluster) { @is_sound(cluster) }
  }

  @transaction.set_max_skew(max_skew)
}

pub fn Job.update_missing_steps(edit self, line: Line, was_refused: Bool) {
  if was_refused { @missing.add(line) } else { @missing.make_up(line) }
}

// If a node that it needs is down, it fails, and the operation is no part of the job.
pub fn Job.perform(edit self, operation: Operation, edit cluster: Cluster, edit out: Transcript) {
  claim cluster.has_only_aged(old cluster)
  claim @transaction.continues(old @transaction, old cluster, cluster)

  // Rule 2.
  claim if Transcript.restarted never called {
    @transaction.has_only_advanced(old @transaction, old cluster)
  }

  // If it restarts, a window that was open on one of the operation's nodes is now closed.
  claim if Transcript.restarted called {
    @transaction.has_closed_window(operation.scope(), old @transaction)
  }

  // It's refused only for a node that's down, and never partway through a restart.
  claim if (old self).is_sound(old cluster) {
    @is_sound(cluster)
      and if succeeds {
        @operations == old @operations + [operation]
      } else {
        identical(self, old self) and not @transaction.can_read(operation.scope(), cluster)
      }
  }

  var restart_at: Timestamp? = none
  @attempt(operation, edit cluster, edit out) catch MustRestart(restart) { restart_at = restart.at }
  @operations.push(operation)
  if restart_at is some(at) { @restart(at, edit cluster, edit out) }
  if operation.is_read() { out.windows(@transaction, cluster) }
}

pub fn Job.commit(edit self, edit cluster: Cluster, edit out: Transcript) {
  claim cluster.builds_on(old cluster) and cluster.has_queued_all_since(old cluster)
  claim if fails { cluster.has_only_aged(old cluster) }
  claim @transaction.continues(old @transaction, old cluster, cluster)

  // Rule 2.
  claim if Transcript.restarted never called {
    @transaction.has_only_advanced(old @transaction, old cluster)
  }

  // Rule 4: it writes just what its operations would if they ran alone, after every other commit.
  claim if succeeds and (old self).is_sound(old cluster) {
    serial.has_committed(old @operations, @transaction.at, old cluster, cluster)
  }

  // Rule 6.
  claim if succeeds and (old self).is_sound(old cluster) {
    every key: Key {
      if serial.is_cleared(old @operations, key) {
        serial.value_of(cluster.versions(key).last()) is none
      }
    }
  }

  claim if fails and (old self).is_sound(old cluster) {
    identical(self, old self) and not (@missing.is_empty() and @transaction.can_commit(cluster))
  }

  // Rule 8.
  claim if not (old @missing).is_empty() {
    fails StepMissing(_) and identical(self, old self) and identical(cluster, old cluster)
  }

  if @missing.earliest() is some(line) { fail StepMissing { transaction: @name, line } }

  // A job that only read writes nothing, so leaving the catalog as it is counts as its commit.
  prove if not @operations.any(operation => operation.is_write()) {
    serial.has_committed(@operations, @transaction.at, cluster, cluster)
  } by {
    serial.readers_write_nothing(@operations)
  }

  // A job that only read has seen one moment of the catalog, and can end there. A clear that found
  // nothing can't, since there may be something to delete by now.
  if @operations.any(operation => operation.is_write()) { @commit_writes(edit cluster, edit out) }

  prove every key: Key {
    if serial.is_cleared(@operations, key) {
      value_after(@operations, key, (old cluster).versions(key).last()) is none
    }
  } by {
    serial.clearing_leaves_nothing(@operations, key, (old cluster).versions(key).last())
  }

  out.say("{@name} commits at {@transaction.at}")
}

// Applies its writes at a new timestamp. If the recheck finds a change, it restarts there and tries
// again.
fn Job.commit_writes(edit self, edit cluster: Cluster, edit out: Transcript) {
  claim cluster.builds_on(old cluster) and cluster.has_queued_all_since(old cluster)
  claim if fails { cluster.has_only_aged(old cluster) }
  claim @transaction.continues(old @transaction, old cluster, cluster)
  claim if Transcript.restarted never called {
    @transaction.has_only_advanced(old @transaction, old cluster)
  }

  claim if (old self).is_sound(old cluster) {
    if succeeds {
      serial.has_committed(@operations, @transaction.at, old cluster, cluster)
    } else {
      identical(self, old self) and not @transaction.can_commit(cluster)
    }
  }

  loop {
    invariant cluster.has_only_aged(old cluster)
    invariant if Transcript.restarted never called { identical(self, old self) }
    invariant if (old self).is_sound(old cluster) {
      has_run(@transaction, @operations, cluster)
        and (identical(self, old self) or (old @transaction).can_commit(old cluster))
    }

    spec before = @transaction
    spec was = cluster
    recheck = @transaction.commit(edit cluster)
    prove if recheck.change is none and (old self).is_sound(old cluster) {
      serial.has_committed(@operations, @transaction.at, old cluster, cluster)
    } by {
      prove every key: Key {
        before.writes.has(key) == serial.writes(@operations, key, was.versions(key).last())
          and if before.writes.get(key) is some(value) {
            bytes_of(value) == value_after(@operations, key, was.versions(key).last())
          }
      } by {
        serial.writes_are_current(before, @operations, was, key)
      }
    }

    out.rechecked(@name, recheck)
    if recheck.change is none { return }
    @restart(recheck.to, edit cluster, edit out)
  }
}

// Starts again at `first`, and repeats the operations so far. One of those can cause another
// restart, since a higher limit may have put a version in doubt that it ignored the first time.
// Each such restart closes one node's window, so they come to an end.
fn Job.restart(edit self, first: Timestamp, edit cluster: Cluster, edit out: Transcript) {
  claim cluster.has_only_aged(old cluster)
  claim @transaction.continues(old @transaction, old cluster, cluster)
  claim Transcript.restarted called
  claim @transaction.at >= first
  claim if succeeds { has_run(@transaction, @operations, cluster) }
  claim if every key: Key {
    if serial.reads(@operations, key) { (old cluster).nodes.has(key.node) }
  } {
    succeeds
  }

  var next: Timestamp? = first
  while next.take() is some(at) {
    invariant cluster.has_only_aged(old cluster)
    invariant @transaction.continues(old @transaction, old cluster, cluster)
    invariant next == first or (@transaction.at >= first and Transcript.restarted called)
    invariant next is not none or has_run(@transaction, @operations, cluster)

    @transaction.restart(at)
    out.restarted(@name, at, @operations.size)
    for done, operation in copy @operations {
      invariant cluster.has_only_aged(old cluster)
      invariant @transaction.continues(old @transaction, old cluster, cluster)
      invariant @transaction.at >= first
      invariant has_run(@transaction, @operations[..done], cluster)

      prove every key: Key {
        if serial.reads(@operations[..done + 1], key) { serial.reads(@operations, key) }
      } by {
        serial.reads_only_grow(@operations, done + 1, key)
      }

      @attempt(operation, edit cluster, edit out) catch MustRestart(restart) {
        next = restart.at
        break
      }
    }
  }
}

// How a read that's sent back leaves it: ready to restart at the far end of that node's window.
spec fn Job.must_restart(self, at: Timestamp, scope: Scope, cluster: Cluster) -> Bool {
  @transaction.can_read(scope, cluster) and any key: Key {
    scope.covers(key)
      and @transaction.observed.get(key.node) == at
      and not @transaction.window_on(key.node).is_empty()
  }
}

// Whether this read may need a node that's down.
spec fn Job.is_blocked(self, scope: Scope, cluster: Cluster) -> Bool {
  not (scope is :key(key) and @transaction.writes.has(key))
    and not @transaction.can_read(scope, cluster)
}

fn Job.attempt(edit self, operation: Operation, edit cluster: Cluster, edit out: Transcript) {
  claim cluster.has_only_aged(old cluster)
  claim @transaction.continues(old @transaction, old cluster, cluster)
  claim @transaction.has_only_advanced(old @transaction, old cluster)
  claim if fails MustRestart(restart) {
    @must_restart(restart.at, operation.scope(), cluster) and operation.is_read()
  } else if fails {
    identical(self, old self) and @is_blocked(operation.scope(), cluster) and operation.is_read()
  }

  claim every done: [Operation] {
    if succeeds and has_run(old @transaction, done, old cluster) {
      has_run(@transaction, done + [operation], cluster)
    }
  }

  match operation {
    :get(key) => _ = @get(key, edit cluster, edit out)
    :put(key, value) => @write(key, value, edit out)
    :delete(key) => @write(key, none, edit out)
    :append(key, more) => {
      before = @get(key, edit cluster, edit out)
      @write(key, if before is some(text) { "{text} {more}" } else { more }, edit out)
    }
    :scan(prefix) => _ = @scan(prefix, edit cluster, edit out)
    :clear(prefix) => {
      listed = @scan(prefix, edit cluster, edit out)
      @delete_all(listed, edit out)
    }
  }

  prove every done: [Operation] {
    if has_run(old @transaction, done, old cluster) {
      has_run(@transaction, done + [operation], cluster)
    }
  } by {
    prove every key: Key {
      serial.has_run_on(key, @transaction, done + [operation], cluster)
    } by {
      prove serial.has_run_on(key, old @transaction, done, old cluster)
      spec found = @transaction.version_read(key, cluster)
      serial.unread_version_is_irrelevant(done, key, found)
      prove (old @transaction).writes.has(key) == serial.writes(done, key, found)
      prove if (old @transaction).writes.get(key) is some(value) {
        bytes_of(value) == value_after(done, key, found)
      }

      prove (done + [operation])[..done.size] == done
      prove @transaction.has_read(key) == serial.reads(done + [operation], key)
      prove @transaction.writes.has(key) == serial.writes(done + [operation], key, found)
    }
  }
}

fn Job.write(edit self, key: Key, value: Text?, edit out: Transcript) {
  out.wrote(key, value)
  @transaction.write(key, value)
}

fn Job.delete_all(edit self, keys: [Key], edit out: Transcript) {
  claim every key: Key {
    if keys.has(key) {
      @transaction.writes.get(key) is some(value) and value is none
    } else {
      @transaction.writes.get(key) == (old @transaction).writes.get(key)
    }
  }

  for key in keys { @write(key, none, edit out) }
}

// What a `get` and a scan share: it makes the read, and explains each first visit and any doubt.
fn Job.read(
  edit self,
  take scope: Scope,
  keys: [Key],
  edit cluster: Cluster,
  edit out: Transcript,
) {
  proved require cluster.is_listed_by(keys, scope)
  claim cluster.has_only_aged(old cluster)
  claim @transaction.continues(old @transaction, old cluster, cluster)
  claim @transaction.has_only_advanced(old @transaction, old cluster)
  claim if fails MustRestart(restart) {
    @must_restart(restart.at, old scope, cluster)
  } else if fails {
    identical(self, old self) and not @transaction.can_read(old scope, cluster)
  }

  claim every key: Key {
    @transaction.has_read(key)
      == ((old @transaction).has_read(key) or ((old scope).covers(key) and succeeds))
  }

  claim if succeeds {
    every node in (old scope).nodes() { cluster.nodes.has(node) }
  }

  found = @transaction.read(scope, keys, edit cluster)
  for node in found.first_visits { out.first_visit(node, @transaction.observed[node]) }

  doubt = found.doubt else return
  out.in_doubt(doubt.key, doubt.recheck.to, doubt.window)
  out.rechecked(@name, doubt.recheck)

  // Restarting at the far end closes this node's window, so each node causes one restart at most.
  if found.needs_restart() {
    fail MustRestart { at: @transaction.observed[doubt.key.node] }
  }
}

// The version that it sees of a key that it has read. If there's a later one, it says why that's
// ignored.
fn Job.version_of(self, key: Key, cluster: Cluster, edit out: Transcript) -> Version? {
  claim result == cluster.version_at(key, @transaction.at)

  history = cluster.history(key)
  if history.next_change(@transaction.at) is some(at) { out.ignored(key, at, @transaction) }
  history.version_at(@transaction.at)
}

fn Job.get(edit self, key: Key, edit cluster: Cluster, edit out: Transcript) -> Text? {
  claim cluster.has_only_aged(old cluster)
  claim @transaction.continues(old @transaction, old cluster, cluster)
  claim @transaction.has_only_advanced(old @transaction, old cluster)
  claim if fails MustRestart(restart) {
    @must_restart(restart.at, :key(key), cluster)
  } else if fails {
    identical(self, old self) and @is_blocked(:key(key), cluster)
  }

  claim every other: Key {
    @transaction.has_read(other)
      == ((old @transaction).has_read(other)
        or (other == key and succeeds and not @transaction.writes.has(key)))
  }

  claim if succeeds {
    if @transaction.writes.get(key) is some(own) {
      result == own
    } else {
      bytes_of(result) == serial.value_of(cluster.version_at(key, @transaction.at))
    }
  }

  // Rule 1, where it leaves the engine: the transcript gets no version older than one that's owed.
  claim if succeeds and not @transaction.writes.has(key) {
    last Transcript.got(_, key, shown) returned _
      and shown == cluster.version_at(key, @transaction.at)
      and if (old @transaction).is_sound(old cluster) {
        every owed in @transaction.owed(key) { shown is some(version) and version.at >= owed.at }
      }
  }

  if @transaction.writes.get(key) is some(value) {
    out.got_own_write(key, value)
    return value
  }

  @read(:key(key), [key], edit cluster, edit out)
  version = @version_of(key, cluster, edit out)
  out.got(key, version)
  (try version).value
}

spec fn Job.has_value(self, key: Key, cluster: Cluster) -> Bool {
  if @transaction.writes.get(key) is some(own) { return own is not none }
  serial.value_of(cluster.version_at(key, @transaction.at)) is not none
}

// Returns the keys of the entries that it listed.
fn Job.scan(edit self, prefix: Prefix, edit cluster: Cluster, edit out: Transcript) -> List<Key> {
  claim cluster.has_only_aged(old cluster)
  claim @transaction.continues(old @transaction, old cluster, cluster)
  claim @transaction.has_only_advanced(old @transaction, old cluster)
  claim if fails MustRestart(restart) {
    @must_restart(restart.at, :prefix(prefix), cluster)
  } else if fails {
    identical(self, old self) and @is_blocked(:prefix(prefix), cluster)
  }

  claim every key: Key {
    @transaction.has_read(key)
      == ((old @transaction).has_read(key) or (prefix.covers(key) and succeeds))
  }

  // It lists just the covered keys that have a value.
  claim if succeeds {
    every key: Key {
      result.has(key) == (prefix.covers(key) and @has_value(key, cluster))
    }
  }

  // Rule 1, where it leaves the engine: it lists the catalog as of a time that covers all that's
  // owed.
  claim if succeeds and (old @transaction).is_sound(old cluster) {
    every key: Key {
      every owed in @transaction.owed(key) {
        if prefix.covers(key) {
          cluster.version_at(key, @transaction.at) is some(version) and version.at >= owed.at
        }
      }
    }
  }

  proof covers_a_key_on_each_node(prefix)
  var covered = cluster.keys_under(prefix)
  @read(:prefix(prefix), covered, edit cluster, edit out)
  @transaction.merge_writes_into(edit covered, prefix)

  var listed = List<Key>()
  for done, key in covered {
    invariant every other: Key {
      listed.has(other) == (covered[..done].has(other) and @has_value(other, cluster))
    }

    if @list(key, cluster, edit out) { listed.push(key) }
  }

  out.counted(prefix, listed.size)
  listed
}

// Gives a scanned key the lines that `get` would, but leaves out the line for its value if it has
// none. Returns whether it has one.
fn Job.list(self, key: Key, cluster: Cluster, edit out: Transcript) -> Bool {
  claim result == @has_value(key, cluster)

  // The transcript gets that value, and no other.
  claim if @transaction.writes.has(key) or not result {
    Transcript.got never called
  } else {
    last Transcript.got(_, key, shown) returned _
      and shown == cluster.version_at(key, @transaction.at)
  }

  if @transaction.writes.get(key) is some(value) {
    if value is not none { out.got_own_write(key, value) }
    return value is not none
  }

  version = @version_of(key, cluster, edit out) else return false
  if version.value is not none { out.got(key, version) }
  version.value is not none
}
