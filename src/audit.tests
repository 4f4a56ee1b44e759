// Judges a transcript by the rules in NOTES.md, and by whether its explanations are true. It keeps
// one plain list of commits, never works out a window, and calls none of the engine's code.

const punctuation = ascii_set("(],:")

type Time = (Int, Int)

data Write { key: Text, at: Time, value: Text? }

data Reader {
  at: Time,
  began: Time,
  visits: Map<Text, Int>,          // by node, how many writes there were at its first visit
  owed: Int,                       // how many of the writes so far it's promised to see
  seen: List<(Text, Time?)> = [],  // each key and version that it has read since it last restarted
  scanned: List<Text> = [],        // each prefix, since then too
  own: Map<Text, Bool> = Map(),    // whether each key that it has written since then has a value
  steps: List<List<Text>> = [],
  refused: List<(List<Text>, Int)> = [],  // each such step, and how many had succeeded by then
}

pub type Audit {
  max_skew: Int,
  clocks: Map<Text, Int>,
  furthest: Int = 1000,
  writes: List<Write> = [],  // in the order that they were acknowledged
  readers: Map<Text, Reader> = Map(),
  last_begun: Map<Text, Time> = Map(),       // by node
  read_through: Map<Text, Time> = Map(),     // by key
  scanned_through: Map<Text, Time> = Map(),  // by prefix
  listed: List<Text> = [],                   // each key that the current step has given a value for
}

pub fn Audit.new(nodes: [Text], max_skew: Int) -> Audit {
  Audit { max_skew, clocks: Map.of(nodes, node => (node, 1000)) }
}

fn time_of(word: Str) -> Time {
  plain = word.trim_chars(punctuation).replace("*", "{Int.max_value()}")
  parts = plain.split('.').filter_map(part => part.to_int())
  (parts[0], parts[1])
}

fn node_of(key: Str) -> Str { key.cut('/').0 }

fn covers(prefix: Str, key: Str) -> Bool {
  (node, start) = prefix.cut('/')
  (node == "*" or node == node_of(key)) and key[node_of(key).size + 1..].starts_with(start else "")
}

fn Audit.newest(self, key: Str, at: Time) -> Write? {
  @writes.filter(write => write.key == key and write.at <= at).max_by(write => write.at)
}

fn Reader.has_scanned(self, key: Str) -> Bool { @scanned.any(prefix => covers(prefix, key)) }

fn Audit.still_holds(self, reader: Reader, at: Time) -> Bool {
  reader.seen.all(((key, version)) => @newest(key, at)?.at == version)
    and not @writes.any(write => reader.at < write.at <= at and reader.has_scanned(write.key))
}

pub fn Audit.check(edit self, step: Str, transcript: Str) {
  words = step.words().map(word => Text(word))
  lines = transcript.lines()[1..].map(line => Text(line.trim()))
  if transcript.contains("refused:") {
    expect lines.size == 1
    if words[0] is not "commit" | "abort" and edit @readers.get(words[1]) is some(reader) {
      reader.refused.push((words, reader.steps.size))
    }

    return
  }

  match words[..] {
    ["tick", by] => for _, edit reading in @clocks { reading += by.to_int() else panic("{step}") }
    ["drift", node, by] => @clocks[node] += by.to_int() else panic("{step}")
    ["limit", ms] => {
      @max_skew = ms.to_int() else panic("{step}")

      // Rule 7: it only shows windows, and each starts where its reader already was.
      expect lines[0].starts_with("clocks: ")
      for line in lines[1..] {
        (name, some(_)) = line.cut_text("'s window: ") else panic("it isn't a window: {line}")
        for node, _ in @clocks { @check_window(@readers[name], node, line) }
      }
    }
    ["begin", name, _, node] => @begin(name, node, time_of(lines[0].words().list()[3]))
    ["get" | "put" | "append" | "delete" | "scan" | "clear" | "commit", name, ..] => {
      @readers[name].steps.push(words)
      @listed.clear()
      for line in lines { @check_line(name, line) }
      if words[0] == "get" { expect lines[lines.size - 2].starts_with("{words[2]} = ") }
      if words[0] is "scan" | "clear" { expect transcript.contains(" under {words[2]}\n") }
      if words[0] == "commit" {
        expect transcript.contains("commits") and transcript.count("restarts") <= 1
      }
    }
    else => {}
  }

  for _, reading in @clocks { @furthest = max(@furthest, reading) }
}

fn Audit.begin(edit self, name: Str, node: Str, at: Time) {
  if @last_begun.get(node) is some(earlier) { expect earlier < at }  // Rule 3.
  @last_begun[node] = at
  is_within_limit = @clocks.all((_, reading) => @furthest - reading <= @max_skew)
  @readers[name] = Reader {
    at,
    began: at,
    visits: Map.of_pairs([(Text(node), @writes.size)]),
    owed: if is_within_limit { @writes.size } else { 0 },
  }
}

fn Audit.check_line(edit self, name: Str, line: Str) {
  reader = copy @readers[name]
  match line.words().list()[..] {
    [_, "advances", _, from, _, to, ..] => {
      // Rule 2.
      expect time_of(from) == reader.at < time_of(to) and @still_holds(reader, time_of(to))
      @readers[name].at = time_of(to)
      for (key, _) in reader.seen { @note_read(key, time_of(to)) }
      for prefix in reader.scanned { @note_scan(prefix, time_of(to)) }
    }
    [_, "can't", "advance", _, to, _, "scanned", listed, _, key, _, _, changed] => {
      prefix = listed.trim_chars(punctuation)
      expect reader.scanned.has(prefix) and covers(prefix, key)
      expect reader.at < @writes[@position_of(key, changed)].at <= time_of(to)
    }
    [_, "can't", "advance", _, to, _, _, listed, _, _, _, changed] => {
      expect not @still_holds(reader, time_of(to))
      key = listed.trim_chars(punctuation)
      expect reader.seen.any(((seen, _)) => seen == key)
      expect reader.at < @writes[@position_of(key, changed)].at <= time_of(to)
    }
    [_, "restarts", _, at, ..] => @readers[name] = Reader {
      ..reader,
      at: time_of(at),
      seen: [],
      scanned: [],
      own: Map(),
    }
    [_, "commits", _, at] => {
      expect time_of(at) == reader.at
      @commit(reader)
    }
    [key, "=", ..] if not line.ends_with("(own write)") => {
      version = @newest(key, reader.at)
      expect line == "{key} = {described(version)}" and reader.visits.has(node_of(key))

      // Rule 1.
      expect @writes[..reader.owed].all(write => write.key != key or write.at <= reader.at)
      @readers[name].seen.push((key, version?.at))
      @note_read(key, reader.at)
      @listed.push(key)
    }
    // The values of its own writes are judged by what others read after the commit.
    [key, "=", ..] => @listed.push(key)
    [key, "will", _, value, ..] => @readers[name].own[key] = value != "nothing"
    [count, "entry" | "entries", _, prefix] => @check_scan(name, prefix, count)
    else => @check_explanation(name, line)
  }
}

// The lines just before a scan's count have to be all the entries under its prefix.
fn Audit.check_scan(edit self, name: Str, prefix: Str, count: Str) {
  reader = copy @readers[name]
  known = Set.of(@writes.map(write => write.key) + reader.own.keys()).keys()
  entries = known.filter(
    key => covers(prefix, key)
      and (reader.own.get(key) else (@newest(key, reader.at)?.value is not none))
  )
  expect count == "{entries.size}" and @listed.last_items(entries.size) == entries.sorted()

  // Rule 1.
  expect @writes[..reader.owed].all(write => not covers(prefix, write.key) or write.at <= reader.at)
  @readers[name].scanned.push(prefix)
  @note_scan(prefix, reader.at)
}

fn Audit.position_of(self, key: Str, version: Str) -> Int {
  @writes.find_where(write => write.key == key and write.at == time_of(version))
    else panic("nobody committed version {version} of {key}")
}

fn Audit.check_explanation(edit self, name: Str, line: Str) {
  reader = copy @readers[name]
  last_doubtful_wall = reader.began.0 + @max_skew
  match line.words().map(word => word.trim_chars(punctuation))[..] {
    ["first", "visit", _, node, _, _, _, _, reached] => {
      expect not reader.visits.has(node)
      expect @writes.all(write => node_of(write.key) != node or write.at <= time_of(reached))
      @readers[name].visits[node] = @writes.size
    }
    ["version", at, _, key, _, "in", "doubt", _, _, after, through] => {
      expect reader.at == time_of(after) < time_of(at) <= time_of(through)

      // Only a commit that it's owed can hold the window open past the limit.
      expect time_of(through).0 <= last_doubtful_wall
        or @writes[..reader.owed].any(
          write => node_of(write.key) == node_of(key) and write.at == time_of(through)
        )
      expect @position_of(key, at) < reader.visits[node_of(key)]
    }
    ["version", at, _, key, _, "ignored", ..] => {
      expect time_of(at) > reader.at and @position_of(key, at) >= reader.owed
      if line.contains("past the skew limit") {
        expect time_of(at).0 > last_doubtful_wall
      } else {
        expect @position_of(key, at) >= reader.visits[node_of(key)]
      }
    }
    ["window", ..] => for node, _ in @clocks { @check_window(reader, node, line) }
    else => panic("the audit can't read this line: {line}")
  }
}

// Rule 1: whatever the reader is owed on this node is behind it, or inside the window that's shown.
fn Audit.check_window(self, reader: Reader, node: Str, line: Str) {
  rest = line.cut_text(" {node} ").1 else panic("{node} has no window: {line}")
  var through = reader.at
  if not rest.starts_with("none") {
    ends = rest.words().list()
    through = time_of(ends[1])
    expect reader.at == time_of(ends[0]) < through
  }

  expect @writes[..reader.owed].all(write => node_of(write.key) != node or write.at <= through)
}

fn described(version: Write?) -> Text {
  write = version else return "nothing (no version)"
  value = if write.value is some(text) { "\"{text}\"" } else { "nothing" }
  "{value} (version {write.at.0}.{write.at.1})"
}

fn Audit.note_read(edit self, key: Str, at: Time) {
  @read_through[key] = max(at, @read_through.get(key) else at)
}

fn Audit.note_scan(edit self, prefix: Str, at: Time) {
  @scanned_through[prefix] = max(at, @scanned_through.get(prefix) else at)
}

fn Audit.last_value(self, key: Str, own: Map<Text, Text?>) -> Text? {
  if own.get(key) is some(value) { return value }
  (try @writes.last_where(write => write.key == key)).value
}

// Works out the writes as if the whole transaction ran alone, after all that has been acknowledged.
fn Audit.commit(edit self, reader: Reader) {
  // Rule 8.
  expect reader.refused.all(((step, done)) => reader.steps[done..].has(step))

  var values = Map<Text, Text?>()
  for step in reader.steps {
    match step[..] {
      ["put", _, key, value] => values[key] = value
      ["delete", _, key] => values[key] = none
      ["append", _, key, more] => values[key] = if @last_value(key, values) is some(text) {
        "{text} {more}"
      } else {
        more
      }
      // Rule 6.
      ["clear", _, prefix] => for key in @writes.map(write => write.key) + values.keys() {
        if covers(prefix, key) and @last_value(key, values) is not none { values[key] = none }
      }
      else => {}
    }
  }

  expect reader.own == Map.of_pairs(values.map((key, value) => (key, value is not none)))

  // Rule 4: nothing lands beneath a read or another version.
  for key, value in values {
    if @read_through.get(key) is some(read_at) {
      expect read_at < reader.at
        or (read_at == reader.at and reader.seen.any(((seen, _)) => seen == key))
    }

    // Rule 4.
    for prefix, scanned_at in @scanned_through {
      if covers(prefix, key) {
        expect scanned_at < reader.at or (scanned_at == reader.at and reader.scanned.has(prefix))
      }
    }

    expect @writes.all(write => write.key != key or write.at < reader.at)
    @writes.push(Write { key, at: reader.at, value })
  }
}
