// Shorthand that several modules' tests share.
import ./record { Key }
import ./timestamp { Timestamp }

pub fn stamp(wall: Int, count: Int = 0) -> Timestamp { Timestamp { wall, count } }

pub const a_x = Key { node: "a", name: "x" }
pub const b_x = Key { node: "b", name: "x" }
