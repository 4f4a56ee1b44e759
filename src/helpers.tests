// Shorthand that several modules' tests share.
import ./timestamp { Timestamp }

pub fn stamp(wall: Int, count: Int = 0) -> Timestamp { Timestamp { wall, count } }
