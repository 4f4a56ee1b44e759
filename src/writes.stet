// What a transaction has written and has yet to commit, with an index for its own scans.
import ./names { Names }
import ./record { Key }

// It's none for a deletion.
pub type NewValue = Text?

pub type Writes {
  pub readonly by_key: Map<Key, NewValue> = Map(),
  names: Map<Text, Names> = Map(),  // of those keys, by node
}
  claim every key: Key {
    (@names.get(key.node) is some(names) and names.has(key.name)) == @by_key.has(key)
  }

pub fn Writes.new() -> Writes { Writes {} }

pub spec fn Writes.is_empty(self) -> Bool { @by_key.is_empty() }

pub fn Writes.has(self, key: Key) -> Bool { @by_key.has(key) }

pub fn Writes.get(self, key: Key) -> read NewValue? { @by_key.get(key) }

pub fn Writes.put(edit self, key: Key, take value: NewValue) {
  claim every other: Key {
    @get(other) == if other == key { some(old value) } else { (old self).get(other) }
  }

  if @by_key.put(key, value) is none { @names.get_or_insert(key.node, Names()).add(key.name) }
}

// The keys that were written on this node and have this start, in order.
pub fn Writes.keys_on(edit self, node: Str, start: Str) -> List<Key> {
  claim every key: Key {
    result.has(key) == (@has(key) and key.node == node and key.name.starts_with(start))
  }

  edit names = @names.get(node) else return []
  names.starting_with(start).map(name => Key { node, name })
}

test "a key is listed once, on its own node, whether it was put or deleted" {
  var writes = Writes()
  x = Key { node: "a", name: "x" }
  xy = Key { node: "a", name: "xy" }
  for key in [xy, x, x, Key { node: "a", name: "y" }, Key { node: "b", name: "x" }] {
    writes.put(key, each(some("v"), none))
  }

  expect writes.keys_on("a", "x") == [x, xy] and writes.keys_on("c", "").is_empty()
}
