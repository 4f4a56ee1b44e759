// What a transaction has written and has yet to commit, with an index for its own scans.
import ./names { Names }
import ./prefix { Prefix }
import ./record { Key }

// It's none for a deletion.
pub type NewValue = Text?

pub type Writes {
  pub readonly by_key: Map<Key, NewValue> = Map(),
  names: Map<Text, Names> = Map(),  // of those keys, by node
}
  claim every key: Key {
    (@names.get(key.node) is some(names) and names.has(key.name)) == @by_key.has(key)
  }

pub fn Writes.new() -> Writes { Writes {} }

pub spec fn Writes.is_empty(self) -> Bool { @by_key.is_empty() }

pub fn Writes.has(self, key: Key) -> Bool { @by_key.has(key) }

pub fn Writes.get(self, key: Key) -> read NewValue? { @by_key.get(key) }

pub fn Writes.put(edit self, key: Key, take value: NewValue) {
  claim every other: Key {
    @get(other) == if other == key { some(old value) } else { (old self).get(other) }
  }

  if @by_key.put(key, value) is none { @names.get_or_insert(key.node, Names()).add(key.name) }
}

// Adds the keys that were written under the prefix to a list of its keys, which stays in `show`'s
// order and has each key once.
pub fn Writes.merge_into(edit self, edit keys: List<Key>, prefix: Prefix) {
  claim every key: Key {
    keys.has(key) == ((old keys).has(key) or (prefix.covers(key) and @has(key)))
  }

  old_size = keys.size
  for done, node in prefix.nodes {
    invariant every key: Key {
      keys.has(key)
        == ((old keys).has(key)
          or (prefix.nodes[..done].has(key.node)
            and key.name.starts_with(prefix.start)
            and @has(key)))
    }

    edit names = @names.get(node) else continue
    keys += names.starting_with(prefix.start).map(name => Key { node, name })
  }

  if keys.size == old_size { return }
  spec unsorted = keys
  nodes = Set.of(prefix.nodes)
  keys.sort_by(key => (nodes.position(key.node) else panic("each key is covered"), key.name[..]))
  keys.dedup()
  prove every key: Key { keys.has(key) == unsorted.has(key) }
}
