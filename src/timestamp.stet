// Hybrid timestamps: a clock's reading, and a count that orders the events within that reading.
import bytes { Bytes }

// The bound leaves room to add any two of these in 64 bits.
pub type Millis = Int where 0 <= it <= 1_000_000_000_000_000_000

pub data Timestamp { wall: Int, count: Int }

pub Timestamp is Ordered
pub Timestamp is Bytes

pub Timestamp is Shown {
  fn text(self) -> Text {
    if self == end_of(@wall) { "{@wall}.*" } else { "{@wall}.{@count}" }
  }
}

// A bound on all the timestamps of one clock reading. No node issues it.
pub fn end_of(wall: Int) -> Timestamp {
  claim every at: Timestamp { (at <= result) == (at.wall <= wall) }

  Timestamp { wall, count: Int.max_value() }
}

// The timestamp to issue after this one, on a node whose clock shows `reading`.
pub fn Timestamp.next(self, reading: Millis) -> Timestamp {
  claim result > self

  // It keeps up with the clock, and never invents a time that no clock has shown.
  claim result.wall == max(@wall, reading)

  if reading > @wall { return Timestamp { wall: reading, count: 0 } }
  Timestamp { wall: @wall, count: @count + 1 }
}

// The timestamps in (after, through].
pub data Window { after: Timestamp, through: Timestamp }

pub fn Window.is_empty(self) -> Bool { @through <= @after }
