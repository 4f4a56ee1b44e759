// An index of the names of some keys on one node, for finding those with a given start.
import sorted { SortedMap }

// A name is only put in order when a search needs it, so a run with no scans pays for no sorting.
pub type Names { ordered: SortedMap<Text, ()> = SortedMap.new(), waiting: List<Text> = [] }
  claim @ordered.is_valid()

pub fn Names.new() -> Names {
  claim every name: Text { not result.has(name) }

  Names {}
}

pub spec fn Names.has(self, name: Text) -> Bool { @ordered.has(name) or @waiting.has(name) }

pub fn Names.add(edit self, name: Text) {
  claim every other: Text { @has(other) == (other == name or (old self).has(other)) }

  @waiting.push(name)
}

// Returns them in order.
pub fn Names.starting_with(edit self, start: Str) -> List<Text> {
  claim every name: Text { @has(name) == (old self).has(name) }
  claim every name: Text { result.has(name) == (@has(name) and name.starts_with(start)) }

  for name in replace(edit @waiting, []) { _ = @ordered.put(name, ()) }
  found = sorted.with_prefix(@ordered.iter(), start).map((name, _) => name)

  prove every name: Text {
    found.has(name) == (@ordered.has(name) and name.starts_with(start))
  } by {
    prefix_keeps_just_matches(@ordered.entries(), start, name)
  }

  found
}

// How many a search would find, at least. It's far quicker than the search, and sorts nothing.
pub fn Names.least_count(self, start: Str) -> Int {
  sorted.with_prefix(@ordered.iter(), start).count()
}

test "each search finds just the names so far with that start" (steps: List<(Text, Text)>) {
  var names = Names(), all = List<Text>()
  for (start, rest) in steps {
    for name in [start + rest, rest] {
      names.add(name)
      _ = all.push_unique(name)
    }

    expect names.starting_with(start) == all.filter(name => name.starts_with(start)).sorted()
  }
}

proof fn prefix_keeps_just_matches(entries: [sorted.Entry<Text, ()>], start: Str, name: Text) {
  claim (any entry in sorted.entries_with_prefix(entries, start) { entry.key == name })
    == (name.starts_with(start) and any entry in entries { entry.key == name })
}
