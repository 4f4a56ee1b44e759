// What a job's operations would do if they ran alone. Only claims use this.
import ./cluster { Cluster }
import ./history { Version }
import ./record { Key }
import ./script { Operation }
import ./timestamp { Timestamp }
import ./transaction { Transaction }

pub spec fn writes(operations: [Operation], key: Key) -> Bool {
  last = operations.last() else return false
  writes(operations[..operations.size - 1], key)
    or (last.scope().covers(key) and last is not :get(_) | :scan(_))
}

// Whether they read the key from the catalog, and not just from their own writes.
pub spec fn reads(operations: [Operation], key: Key) -> Bool {
  last = operations.last() else return false
  earlier = operations[..operations.size - 1]
  if not (last.is_read() and last.scope().covers(key)) { return reads(earlier, key) }
  reads(earlier, key) or last.scope() is :prefix(_) or not writes(earlier, key)
}

pub spec fn bytes_of(value: Text?) -> [u8]? { (try value).bytes }

// The value that they leave in a key whose version was `found`.
pub spec fn value_after(operations: [Operation], key: Key, found: Version?) -> [u8]? {
  claim writes(operations, key) or result == value_of(found)

  last = operations.last() else return value_of(found)
  before = value_after(operations[..operations.size - 1], key, found)
  if not last.scope().covers(key) { return before }
  match last {
    :get(_) | :scan(_) => before
    :put(_, text) => text.bytes
    :append(_, more) => if before is some(text) { text + [' '] + more.bytes } else { more.bytes }
    :delete(_) => none
  }
}

pub spec fn value_of(version: Version?) -> [u8]? { bytes_of((try version).value) }

// Whether a transaction's reads and writes are just those of these operations, at its timestamp.
pub spec fn has_run(transaction: Transaction, operations: [Operation], cluster: Cluster) -> Bool {
  every key: Key {
    transaction.has_read(key) == reads(operations, key)
      and transaction.writes.has(key) == writes(operations, key)
      and if transaction.writes.get(key) is some(value) {
        bytes_of(value) == value_after(operations, key, transaction.version_read(key, cluster))
      }
  }
}

// Whether `after` is `before`, and then these operations' writes at `at`.
pub spec fn has_committed(
  operations: [Operation],
  at: Timestamp,
  before: Cluster,
  after: Cluster,
) -> Bool {
  every key: Key {
    versions = before.versions(key)
    if writes(operations, key) {
      after.versions(key).last() is some(added)
        and after.versions(key) == versions + [added]
        and added.at == at
        and bytes_of(added.value) == value_after(operations, key, versions.last())
    } else {
      after.versions(key) == versions
    }
  }
}

pub proof fn reads_only_grow(operations: [Operation], count: Int, key: Key) {
  require 0 <= count <= operations.size
  claim if reads(operations[..count], key) { reads(operations, key) }
}

proof fn unread_version_is_irrelevant(operations: [Operation], key: Key, found: Version?) {
  claim if writes(operations, key) and not reads(operations, key) {
    value_after(operations, key, found) == value_after(operations, key, none)
  }
}

// If nothing that it read has been written since, its writes are based on the latest versions.
pub proof fn writes_are_current(
  transaction: Transaction,
  operations: [Operation],
  cluster: Cluster,
  key: Key,
) {
  require has_run(transaction, operations, cluster)
  require every read_key: Key {
    if transaction.has_read(read_key) {
      every version in cluster.versions(read_key) { version.at <= transaction.at }
    }
  }

  claim if transaction.writes.get(key) is some(value) {
    bytes_of(value) == value_after(operations, key, cluster.versions(key).last())
  }

  unread_version_is_irrelevant(operations, key, cluster.versions(key).last())
}
