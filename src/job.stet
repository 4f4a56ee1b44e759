// A script's transaction, with the operations that it repeats when it has to restart.
import ./cluster { Cluster }
import ./record { Key }
import ./script { Operation }
import ./timestamp { Timestamp }
import ./transaction { Transaction }
import ./transcript { Transcript }

pub type Job { name: Text, pub readonly transaction: Transaction, operations: List<Operation> = [] }

data MustRestart { at: Timestamp }

pub fn Job.begin(name: Str, gateway: Str, edit cluster: Cluster, edit out: Transcript) -> Job {
  claim succeeds == (old cluster).nodes.has(gateway)
  claim cluster.has_only_aged(old cluster)
  claim if succeeds {
    result.transaction.gateway == gateway and result.transaction.is_sound(cluster)
  }

  // Rule 1: it's owed all that has been committed.
  claim if succeeds and (old cluster).is_skew_within_limit() {
    every key: Key { result.transaction.owed(key) == (old cluster).versions(key) }
  }

  transaction = Transaction.begin(gateway, edit cluster)
  out.began(name, transaction, cluster)
  out.window_left(transaction, cluster)
  Job { name, transaction }
}

// If a node that it needs is down, it fails, and the operation is no part of the job.
pub fn Job.perform(edit self, operation: Operation, edit cluster: Cluster, edit out: Transcript) {
  claim cluster.has_only_aged(old cluster)
  claim if (old @transaction).is_sound(old cluster) { @transaction.is_sound(cluster) }

  // Rule 2.
  claim if Transcript.restarted never called {
    @transaction.has_only_advanced(old @transaction, old cluster)
  }

  // A restart closes the window on the node that caused it.
  claim if Transcript.restarted called { @transaction.window_on(operation.key().node).is_empty() }

  var restart_at: Timestamp? = none
  @attempt(operation, edit cluster, edit out) catch MustRestart(restart) { restart_at = restart.at }
  @operations.push(operation)
  if restart_at is some(at) { @restart(at, edit cluster, edit out) }
  if operation is :get(_) | :append(_, _) { out.window_left(@transaction, cluster) }
}

pub fn Job.commit(edit self, edit cluster: Cluster, edit out: Transcript) {
  claim cluster.builds_on(old cluster)
  claim if fails { cluster.has_only_aged(old cluster) }
  claim if (old @transaction).is_sound(old cluster) { @transaction.is_sound(cluster) }

  // Rule 2.
  claim if Transcript.restarted never called {
    @transaction.has_only_advanced(old @transaction, old cluster)
  }

  // A job that only read has seen one moment of the catalog, and can end there.
  while not @transaction.writes.is_empty() {
    invariant cluster.has_only_aged(old cluster)
    invariant if (old @transaction).is_sound(old cluster) { @transaction.is_sound(cluster) }
    invariant if Transcript.restarted never called { identical(self, old self) }

    recheck = @transaction.commit(edit cluster)
    out.rechecked(@name, recheck)
    if recheck.change is none { break }
    @restart(recheck.to, edit cluster, edit out)
  }

  out.say("{@name} commits at {@transaction.at}")
}

fn Job.restart(edit self, first: Timestamp, edit cluster: Cluster, edit out: Transcript) {
  claim cluster.has_only_aged(old cluster)
  claim if (old @transaction).is_sound(old cluster) { @transaction.is_sound(cluster) }
  claim Transcript.restarted called
  claim @transaction.at >= first
  claim @transaction.keeps_visits(old @transaction)

  var next: Timestamp? = first
  while next.take() is some(at) {
    invariant cluster.has_only_aged(old cluster)
    invariant if (old @transaction).is_sound(old cluster) { @transaction.is_sound(cluster) }
    invariant @transaction.keeps_visits(old @transaction)
    invariant next == first or (@transaction.at >= first and Transcript.restarted called)

    @transaction.restart(at)
    out.restarted(@name, at, @operations.size)
    for operation in copy @operations {
      invariant cluster.has_only_aged(old cluster)
      invariant if (old @transaction).is_sound(old cluster) { @transaction.is_sound(cluster) }
      invariant @transaction.keeps_visits(old @transaction)
      invariant @transaction.at >= first

      @attempt(operation, edit cluster, edit out) catch MustRestart(restart) {
        next = restart.at
        break
      }
    }
  }
}

fn Job.attempt(edit self, operation: Operation, edit cluster: Cluster, edit out: Transcript) {
  claim cluster.has_only_aged(old cluster)
  claim if (old @transaction).is_sound(old cluster) { @transaction.is_sound(cluster) }
  claim @transaction.has_only_advanced(old @transaction, old cluster)
  claim @transaction.keeps_visits(old @transaction)
  claim if fails MustRestart(restart) {
    @transaction.observed.get(operation.key().node) == restart.at
  }

  match operation {
    :get(key) => _ = @get(key, edit cluster, edit out)
    :put(key, value) => @write(key, value, edit out)
    :delete(key) => @write(key, none, edit out)
    :append(key, more) => {
      before = @get(key, edit cluster, edit out)
      @write(key, if before is some(text) { "{text} {more}" } else { more }, edit out)
    }
  }
}

fn Job.write(edit self, key: Key, value: Text?, edit out: Transcript) {
  out.wrote(key, value)
  @transaction.write(key, value)
}

fn Job.get(edit self, key: Key, edit cluster: Cluster, edit out: Transcript) -> Text? {
  claim cluster.has_only_aged(old cluster)
  claim if (old @transaction).is_sound(old cluster) { @transaction.is_sound(cluster) }
  claim @transaction.has_only_advanced(old @transaction, old cluster)
  claim @transaction.keeps_visits(old @transaction)
  claim if fails MustRestart(restart) { @transaction.observed.get(key.node) == restart.at }

  if @transaction.writes.get(key) is some(value) {
    out.got_own_write(key, value)
    return value
  }

  is_first_visit = not @transaction.observed.has(key.node)
  found = @transaction.read(key, edit cluster)
  observed = @transaction.observed[key.node]
  if is_first_visit { out.first_visit(key.node, observed) }
  if found.recheck is some(recheck) {
    out.in_doubt(key, recheck.to, found.window)
    out.rechecked(@name, recheck)
  }

  // Restarting at the far end closes this node's window, so each node causes one restart at most.
  if found.needs_restart() { fail MustRestart { at: observed } }

  if cluster.history(key).next_change(@transaction.at) is some(at) {
    out.ignored(key, at, @transaction)
  }

  out.got(key, found.version)
  (try found.version).value
}
