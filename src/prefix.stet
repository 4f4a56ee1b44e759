// The keys that a scan covers.
import ./record { Key }

// It's written NODE/START, or */START for every node.
pub data Prefix {
  place: Text,        // what's before the slash
  nodes: List<Text>,  // the nodes that this stands for, in the store's order
  start: Text,
}

pub Prefix is Shown {
  fn text(self) -> Text { "{@place}/{@start}" }
}

pub spec fn Prefix.covers(self, key: Key) -> Bool {
  @nodes.has(key.node) and key.name.starts_with(@start)
}

// So a rule about the node of each covered key is a rule about all of the prefix's nodes.
pub proof fn covers_a_key_on_each_node(prefix: Prefix) {
  claim every node in prefix.nodes {
    any key: Key { key.node == node and prefix.covers(key) }
  }

  prove every node in prefix.nodes { prefix.covers(Key { node, name: prefix.start }) }
}

// What one read covers.
pub type Scope = key(Key) | prefix(Prefix)

pub spec fn Scope.covers(self, key: Key) -> Bool {
  match self {
    :key(only) => only == key
    :prefix(prefix) => prefix.covers(key)
  }
}

// In the store's order.
pub fn Scope.nodes(self) -> List<Str> {
  claim every key: Key {
    if @covers(key) { result.has(key.node) }
  }

  claim every node in result {
    any key: Key { key.node == node and @covers(key) }
  }

  match self {
    :key(key) => [key.node]
    :prefix(prefix) => {
      proof covers_a_key_on_each_node(prefix)
      prefix.nodes.map(node => node[..])
    }
  }
}
