// Shorthand that several modules' tests share.
import ./cluster { Cluster }
import ./node { Node }
import ./prefix { Prefix }
import ./record { Key }
import ./timestamp { Timestamp }

pub fn stamp(wall: Int, count: Int = 0) -> Timestamp { Timestamp { wall, count } }

pub const a_x = Key { node: "a", name: "x" }
pub const b_x = Key { node: "b", name: "x" }
pub const c_x = Key { node: "c", name: "x" }

pub fn on(node: Text, start: Text) -> Prefix { Prefix { place: node, nodes: [node], start } }

pub fn everywhere(start: Text) -> Prefix { Prefix { place: "*", nodes: ["a", "b", "c"], start } }

// Three empty nodes whose clocks read 1000, and may disagree by 10.
pub fn new_cluster() -> Cluster {
  Cluster(10, ["a", "b", "c"].map(name => Node.recover(name, [])))
}
