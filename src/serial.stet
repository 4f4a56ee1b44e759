// What a job's operations would do if they ran alone. Only claims use this.
import ./cluster { Cluster }
import ./history { Version }
import ./record { Key }
import ./script { Operation }
import ./timestamp { Timestamp }
import ./transaction { Transaction }

// Whether they write a key whose version was `found`. A clear only writes one that has a value.
pub spec fn writes(operations: [Operation], key: Key, found: Version?) -> Bool {
  last = operations.last() else return false
  earlier = operations[..operations.size - 1]
  if last is :get(_) | :scan(_) or not last.scope().covers(key) {
    return writes(earlier, key, found)
  }

  writes(earlier, key, found) or last is not :clear(_) or value_of(found) is not none
}

// Whether they read the key from the catalog, and not just from their own writes.
pub spec fn reads(operations: [Operation], key: Key) -> Bool {
  last = operations.last() else return false
  earlier = operations[..operations.size - 1]
  if last is :put(_, _) | :delete(_) or not last.scope().covers(key) { return reads(earlier, key) }
  reads(earlier, key) or last.scope() is :prefix(_) or not writes(earlier, key, none)
}

pub spec fn bytes_of(value: Text?) -> [u8]? { (try value).bytes }

// The value that they leave in a key whose version was `found`.
pub spec fn value_after(operations: [Operation], key: Key, found: Version?) -> [u8]? {
  claim writes(operations, key, found) or result == value_of(found)

  last = operations.last() else return value_of(found)
  before = value_after(operations[..operations.size - 1], key, found)
  if not last.scope().covers(key) { return before }
  match last {
    :get(_) | :scan(_) => before
    :put(_, text) => text.bytes
    :append(_, more) => if before is some(text) { text + [' '] + more.bytes } else { more.bytes }
    :delete(_) | :clear(_) => none
  }
}

pub spec fn value_of(version: Version?) -> [u8]? { bytes_of((try version).value) }

// Whether a transaction's reads and writes are just those of these operations, at its timestamp.
pub spec fn has_run(transaction: Transaction, operations: [Operation], cluster: Cluster) -> Bool {
  every key: Key { has_run_on(key, transaction, operations, cluster) }
}

pub spec fn has_run_on(
  key: Key,
  transaction: Transaction,
  operations: [Operation],
  cluster: Cluster,
) -> Bool {
  found = transaction.version_read(key, cluster)
  transaction.has_read(key) == reads(operations, key)
    and transaction.writes.has(key) == writes(operations, key, found)
    and if transaction.writes.get(key) is some(value) {
      bytes_of(value) == value_after(operations, key, found)
    }
}

// Whether `after` is `before`, and then these operations' writes at `at`.
pub spec fn has_committed(
  operations: [Operation],
  at: Timestamp,
  before: Cluster,
  after: Cluster,
) -> Bool {
  every key: Key {
    versions = before.versions(key)
    if writes(operations, key, versions.last()) {
      after.versions(key).last() is some(added)
        and after.versions(key) == versions + [added]
        and added.at == at
        and bytes_of(added.value) == value_after(operations, key, versions.last())
    } else {
      after.versions(key) == versions
    }
  }
}

// Whether a clear covers the key, and no later operation gives it a value.
pub spec fn is_cleared(operations: [Operation], key: Key) -> Bool {
  any i, operation in operations {
    operation is :clear(prefix) and prefix.covers(key) and every j in i + 1..operations.size {
      not (operations[j] is :put(written, _) | :append(written, _) and written == key)
    }
  }
}

pub proof fn clearing_leaves_nothing(operations: [Operation], key: Key, found: Version?) {
  require is_cleared(operations, key)
  claim value_after(operations, key, found) is none

  if not (operations.last() is some(:clear(prefix)) and prefix.covers(key)) {
    clearing_leaves_nothing(operations[..operations.size - 1], key, found)
  }
}

pub proof fn reads_only_grow(operations: [Operation], count: Int, key: Key) {
  require 0 <= count <= operations.size
  claim if reads(operations[..count], key) { reads(operations, key) }
}

pub proof fn unread_version_is_irrelevant(operations: [Operation], key: Key, found: Version?) {
  claim if not reads(operations, key) {
    writes(operations, key, found) == writes(operations, key, none)
      and if writes(operations, key, none) {
        value_after(operations, key, found) == value_after(operations, key, none)
      }
  }
}

pub proof fn readers_write_nothing(operations: [Operation]) {
  require every operation in operations { not operation.is_write() }
  claim every key: Key {
    every found: Version? { not writes(operations, key, found) }
  }

  if not operations.is_empty() { readers_write_nothing(operations[..operations.size - 1]) }
}

// If nothing that it read has been written since, its writes are based on the latest versions.
pub proof fn writes_are_current(
  transaction: Transaction,
  operations: [Operation],
  cluster: Cluster,
  key: Key,
) {
  require has_run(transaction, operations, cluster)
  require every read_key: Key {
    if transaction.has_read(read_key) {
      every version in cluster.versions(read_key) { version.at <= transaction.at }
    }
  }

  claim transaction.writes.has(key) == writes(operations, key, cluster.versions(key).last())
  claim if transaction.writes.get(key) is some(value) {
    bytes_of(value) == value_after(operations, key, cluster.versions(key).last())
  }

  unread_version_is_irrelevant(operations, key, cluster.versions(key).last())
}
