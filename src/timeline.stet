// An index of one node's versions by timestamp, for finding the keys that changed in an interval.
import ./timestamp { Timestamp }

pub data Entry { at: Timestamp, name: Text }

pub type Timeline { pub readonly entries: List<Entry> = [] }
  claim every j in 0..@entries.size {
    every i in 0..j { @entries[i].at <= @entries[j].at }
  }

pub fn Timeline.new() -> Timeline { Timeline {} }

pub fn Timeline.add(edit self, at: Timestamp, name: Text) {
  proved require every earlier in @entries { earlier.at <= at }
  claim @entries == old @entries + [Entry { at, name }]

  @entries.push(Entry { at, name })
}

// The entries in (after, through].
pub fn Timeline.between(self, after: Timestamp, through: Timestamp) -> [Entry] {
  claim every entry in @entries { result.has(entry) == (after < entry.at <= through) }

  earlier = @entries[..@entries.partition_point(entry => entry.at <= through)]
  earlier[earlier.partition_point(entry => entry.at <= after)..]
}
