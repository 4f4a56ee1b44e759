// A slow, plain version of what README.md and NOTES.md describe, which predicts each line of a
// transcript. It shares no code with the engine, and has no logs: a kill never touches its commits.
import random

type Time = (Int, Int)
type Words = List<Text>
type Source = key(Text) | prefix(Text)

data Write { key: Text, at: Time, value: Text? }
data Machine { clock: Int = 1000, is_up: Bool = true, latest: Time = (0, 0), saved: Time = (0, 0) }

data Client {
  name: Text,
  gateway: Text,
  began: Time,
  at: Time,
  limit: Time,
  owed: Map<Text, Time>,  // by node, the newest write that rule 1 promises it
  visits: Map<Text, Time>,
  steps: List<Words> = [],
  missing: List<Text> = [],  // the lines that were refused and haven't been made up, in order
  reads: List<Source> = [],
  writes: Map<Text, Text?> = Map(),
}

pub type Model {
  stored_max_skew: Int,
  max_skew: Int,
  machines: Map<Text, Machine>,
  furthest: Int = 1000,
  commits: List<Write> = [],
  clients: Map<Text, Client> = Map(),
  lines: List<Text> = [],  // of the current step
}

data Refused { reason: Text }

pub fn Model.new(nodes: [Text], max_skew: Int) -> Model {
  Model { stored_max_skew: max_skew, max_skew, machines: Map.of(nodes, node => (node, Machine {})) }
}

fn node_of(key: Str) -> Str { key.cut('/').0 }

fn words_of(step: Str) -> Words { step.words().map(word => Text(word)) }

fn covers(prefix: Str, key: Str) -> Bool {
  key.starts_with(prefix.replace("*/", "{node_of(key)}/"))
}

fn shown(at: Time) -> Text {
  if at.1 == Int.max_value() { "{at.0}.*" } else { "{at.0}.{at.1}" }
}

fn quoted(value: Text?) -> Text {
  if value is some(text) { "\"{text}\"" } else { "nothing" }
}

fn Write.line(self) -> Text { "{@key} = {quoted(@value)} (version {shown(@at)})" }

fn Client.window_end(self, node: Str) -> Time {
  by_limit = min(@limit, @visits.get(node) else @limit)
  if @owed.get(node) is some(owed) and owed > by_limit { owed } else { by_limit }
}

fn Client.window(self, node: Str) -> Text {
  if @at < @window_end(node) { "({shown(@at)}, {shown(@window_end(node))}]" } else { "none" }
}

// Mostly picks steps that can be done, so that runs get deep. Unless the clocks are wild, each
// stays within the skew limit, and is often right at it.
pub fn Model.random_step(self, edit rng: random.Rng, has_wild_clocks: Bool) -> Text {
  node = @machines.keys()[rng.below(@machines.size)]
  name = "t{rng.below(4)}"
  key = "{node}/{["k0", "k0", "k1", "k1", "k10"][rng.below(5)]}"
  prefix =
    "{if rng.below(3) == 0 { "*" } else { node }}/{["", "k0", "k1", "k10", "z"][rng.below(5)]}"
  if not @machines[node].is_up and rng.below(2) == 0 { return "start {node}" }
  client = @clients.get(name) else return "begin {name} at {node}"
  if rng.below(3) == 0 and rng.choice(client.missing) is some(step) {
    if step.starts_with("begin") { return "abort {name}" }
    return words_of(step).join([" ", "  ", "\t"][rng.below(3)])
  }

  match rng.below(40) {
    0 => "kill {node}"
    1 => "abort {name}"
    2..=3 => "tick {rng.below(8)}"
    4..=7 if has_wild_clocks => "drift {node} {rng.below(61) - 30}"
    4..=7 => {
      low = @furthest - @max_skew
      high = @furthest - @skew() + @max_skew
      target = [low, high, low + rng.below(high - low + 1)][rng.below(3)]
      "drift {node} {target - @machines[node].clock}"
    }
    8 => "delete {name} {key}"
    9..=11 => "put {name} {key} v{rng.below(1000)}"
    12..=14 => "append {name} {key} v{rng.below(1000)}"
    15..=19 => "commit {name}"
    20..=23 => "scan {name} {prefix}"
    24..=25 => "clear {name} {prefix}"
    26..=28 if has_wild_clocks => "limit {rng.below([10, 100][rng.below(2)])}"
    26..=28 => "limit {@skew() + [0, 0, rng.below(20)][rng.below(3)]}"
    29 if rng.below(2) == 0 => "begin {name} at {node}"
    else => "get {name} {key}"
  }
}

// What the transcript should end with. The steps that follow belong to the store's next run.
pub fn Model.finish(edit self) -> Text {
  left_open = replace(edit @clients, Map()).keys().sorted()
  @max_skew = @stored_max_skew
  @furthest = 1000
  for _, machine in @machines { @furthest = max(@furthest, machine.latest.0) }
  for _, edit machine in @machines {
    machine = Machine { clock: @furthest, latest: machine.saved, saved: machine.saved }
  }

  left_open.map(name => "{name} was left open, and is aborted\n").join("")
}

// What `show` should print.
pub fn Model.listing(self) -> Text {
  @commits
    .sorted_by(write => @place_in_listing(write.key))
    .map(write => "{write.line()}\n")
    .join("")
}

fn Model.place_in_listing(self, key: Str) -> (Int, Text) {
  (@machines.position(node_of(key)) else panic("{key} is on no node"), key)
}

// What the transcript should say of this step.
pub fn Model.predict(edit self, step: Str) -> Text {
  @lines.clear()
  before = copy self
  words = words_of(step)
  var was_refused = false
  @carry_out(words) catch refused {
    self = before
    @lines.push("refused: {refused.reason}")
    was_refused = true
  }

  if words[0] is "get" | "append" | "scan" | "clear" | "begin"
      and edit @clients.get(words[1]) is some(client) {
    if was_refused {
      client.missing.push(step)
    } else {
      client.missing.retain(line => words_of(line) != words)
    }
  }

  for _, edit machine in @machines {
    if machine.latest > machine.saved {
      machine.saved = (machine.latest.0, machine.latest.1 + 1000)
    }
  }

  "> {step}\n" + @lines.map(line => "  {line}\n").join("")
}

fn Model.carry_out(edit self, words: Words) {
  match words[..] {
    ["tick", by] => @move_clocks(@machines.keys(), by)
    ["drift", node, by] => @move_clocks([node], by)
    ["limit", ms] => @set_limit(ms.to_int() else panic("{ms} isn't a number"))
    ["kill", node] => @kill(node)
    ["start", node] => @start(node)
    ["begin", name, _, node] => @begin(name, node)
    else => {
      var client = @clients.swap_remove(words[1])
        else fail Refused { reason: "{words[1]} isn't open" }
      match words[0] {
        "abort" => @lines.push("{client.name} is aborted")
        "commit" => @commit(edit client)
        else => {
          client.steps.push(words)
          if @attempt(edit client, words) is some(at) { @restart(edit client, at) }
          if words[0] is "get" | "append" | "scan" | "clear" { @show_windows(client) }
          @clients[words[1]] = client
        }
      }
    }
  }
}

fn Model.need(self, node: Str) {
  if not @machines[node].is_up { fail Refused { reason: "{node} is down" } }
}

fn Model.raise(edit self, node: Str, at: Time) {
  @machines[node].latest = max(@machines[node].latest, at)
}

fn Model.issue(edit self, node: Str) -> Time {
  edit machine = @machines[node]
  machine.latest = max((machine.clock, 0), (machine.latest.0, machine.latest.1 + 1))
  machine.latest
}

fn Model.skew(self) -> Int {
  @machines.map((_, machine) => @furthest - machine.clock).max() else 0
}

fn Model.move_clocks(edit self, nodes: [Text], by: Str) {
  for node in nodes {
    @machines[node].clock += by.to_int() else panic("{by} isn't a number")
    if @machines[node].clock < 0 {
      fail Refused { reason: "{node}'s clock would be out of range" }
    }

    @furthest = max(@furthest, @machines[node].clock)
  }

  @show_clocks()
}

fn Model.show_clocks(edit self) {
  readings = @machines.map((node, machine) => "{node} {machine.clock}").join(", ")
  verdict = if @skew() > @max_skew { "OVER" } else { "within" }
  @lines.push("clocks: {readings}; skew {@skew()}, {verdict} the limit of {@max_skew}")
}

fn Model.set_limit(edit self, max_skew: Int) {
  @max_skew = max_skew
  @show_clocks()
  for name in @clients.keys().sorted() {
    @clients[name].limit = (@clients[name].began.0 + max_skew, Int.max_value())
    @lines.push("{name}'s window: {@windows(@clients[name])}")
  }
}

fn Model.kill(edit self, node: Str) {
  @need(node)
  @machines[node].is_up = false
  @lines.push("{node} is down")
  for name in @clients.keys().sorted() {
    if @clients[name].gateway == node { @lines.push("{name} began there, and is aborted") }
  }

  @clients.retain((_, client) => client.gateway != node)
}

fn Model.start(edit self, node: Str) {
  edit machine = @machines[node]
  if machine.is_up { fail Refused { reason: "{node} is already up" } }
  machine.is_up = true
  machine.latest = machine.saved
  @lines.push("{node} is up, and its timestamps resume above {shown(machine.latest)}")
}

fn Model.begin(edit self, name: Str, gateway: Str) {
  if @clients.has(name) { fail Refused { reason: "{name} is already open" } }
  @need(gateway)
  at = @issue(gateway)
  limit = (at.0 + @max_skew, Int.max_value())
  visits = Map.of_pairs([(Text(gateway), at)])
  var client = Client { name, gateway, began: at, at, limit, owed: Map(), visits }
  @lines.push("{name} begins at {shown(at)}")
  if @skew() > @max_skew {
    @lines.push("warning: skew is over the limit, so {name} may miss earlier commits")
  } else {
    for write in @commits { client.owed[node_of(write.key)] = write.at }
  }

  @show_windows(client)
  @clients[name] = client
}

fn Model.windows(self, client: Client) -> Text {
  @machines.map((node, _) => "{node} {client.window(node)}").join(", ")
}

fn Model.show_windows(edit self, client: Client) { @lines.push("window: {@windows(client)}") }

// Returns the timestamp to restart at, if the client has to.
fn Model.attempt(edit self, edit client: Client, step: Words) -> Time? {
  if step[0] is "scan" | "clear" { return @scan(edit client, step[2], step[0] == "clear") }

  key = step[2]
  if step[0] is "get" | "append" {
    if client.writes.get(key) is some(own) {
      @lines.push("{key} = {quoted(own)} (own write)")
    } else if @read(edit client, key) is some(restart_at) {
      return restart_at
    }
  }

  if step[0] == "get" { return none }
  before: Text? = if client.writes.has(key) {
    client.writes[key]
  } else {
    @value_at(key, client.at)
  }

  client.writes[key] = match (step[0], before) {
    ("delete", _) => none
    ("append", some(text)) => some("{text} {step[3]}")
    else => some(step[3])
  }

  @lines.push("{key} will be {quoted(client.writes[key])} on commit")
  none
}

fn Model.newest(self, key: Str, at: Time) -> Write? {
  @commits.filter(write => write.key == key and write.at <= at).max_by(write => write.at)
}

fn Model.value_at(self, key: Str, at: Time) -> Text? { (try @newest(key, at)).value }

fn Model.next_write(self, key: Str, at: Time) -> Time? {
  @commits.filter(write => write.key == key and write.at > at).map(write => write.at).min()
}

fn Model.nodes_in(self, source: Source) -> List<Text> {
  match source {
    :prefix(prefix) if node_of(prefix) == "*" => @machines.keys()
    :key(word) | :prefix(word) => [Text(node_of(word))]
  }
}

// In `show`'s order, and then oldest first.
fn Model.writes_in(self, source: Source) -> List<Write> {
  covered = @commits.filter(write => match source {
    :key(key) => write.key == key
    :prefix(prefix) => covers(prefix, write.key)
  })

  covered.sorted_by(write => @place_in_listing(write.key))
}

// Visits the nodes and settles any doubt. Returns the timestamp to restart at, if the client has
// to.
fn Model.look(edit self, edit client: Client, source: Source) -> Time? {
  for node in @nodes_in(source) {
    @need(node)
    if client.visits.has(node) { continue }
    client.visits[node] = @machines[node].latest
    @lines.push("first visit to {node}, whose timestamps have reached {shown(client.visits[node])}")
  }

  in_windows = @writes_in(source)
    .filter(write => client.at < write.at <= client.window_end(node_of(write.key)))
  newest = in_windows.map(write => write.at).max()
  if in_windows.first_where(write => newest == write.at) is some(doubtful) {
    window = client.window(node_of(doubtful.key))
    @lines.push("version {shown(doubtful.at)} of {doubtful.key} is in doubt: it's inside {window}")
    if not @advance(edit client, doubtful.at) { return client.visits[node_of(doubtful.key)] }
  }

  for node in @nodes_in(source) { @raise(node, client.at) }
  _ = client.reads.push_unique(source)
  none
}

fn Model.note_ignored(edit self, client: Client, key: Str) {
  later = @next_write(key, client.at) else return
  reason = if later > client.limit {
    "it's past the skew limit, {shown(client.limit)}"
  } else {
    "it was written after the first visit to {node_of(key)}"
  }

  @lines.push("version {shown(later)} of {key} is ignored: {reason}")
}

fn Model.read(edit self, edit client: Client, key: Str) -> Time? {
  if @look(edit client, :key(key)) is some(restart_at) { return restart_at }
  @note_ignored(client, key)
  @lines.push(@newest(key, client.at)?.line() else "{key} = nothing (no version)")
  none
}

fn Model.scan(edit self, edit client: Client, prefix: Str, should_clear: Bool) -> Time? {
  if @look(edit client, :prefix(prefix)) is some(restart_at) { return restart_at }

  keys = Set.of(@commits.map(write => write.key) + client.writes.keys()).keys()
  var listed = List<Text>()
  for key in keys.filter(key => covers(prefix, key)).sorted_by(key => @place_in_listing(key)) {
    if client.writes.get(key) is some(own) {
      if own is none { continue }
      @lines.push("{key} = {quoted(own)} (own write)")
    } else {
      @note_ignored(client, key)
      write = @newest(key, client.at) else continue
      if write.value is none { continue }
      @lines.push(write.line())
    }

    listed.push(key)
  }

  @lines.push("{listed.size} {if listed.size == 1 { "entry" } else { "entries" }} under {prefix}")
  if should_clear {
    for key in listed {
      client.writes[key] = none
      @lines.push("{key} will be nothing on commit")
    }
  }

  none
}

fn Model.nodes_read(self, client: Client) -> List<Text> {
  client.reads.flat_map(source => @nodes_in(source))
}

fn Model.advance(edit self, edit client: Client, to: Time) -> Bool {
  for node in @nodes_read(client) { @need(node) }
  for source in client.reads {
    changes = @writes_in(source).filter(write => client.at < write.at <= to)
    change = changes.sorted_by(write => write.at).first() else continue
    reason = match source {
      :key(key) => "it read {key}, which changed at {shown(change.at)}"
      :prefix(prefix) => "it scanned {prefix}, where {change.key} changed at {shown(change.at)}"
    }

    @lines.push("{client.name} can't advance to {shown(to)}: {reason}")
    return false
  }

  reason = match client.reads.size {
    0 => "no earlier reads"
    1 => "1 earlier read unchanged"
    else => "{client.reads.size} earlier reads unchanged"
  }

  @lines.push("{client.name} advances from {shown(client.at)} to {shown(to)}: {reason}")
  for node in @nodes_read(client) { @raise(node, to) }
  client.at = to
  true
}

fn Model.restart(edit self, edit client: Client, at: Time) {
  client = Client { ..client, at, reads: [], writes: Map() }
  count = client.steps.size.with_noun("step", "steps")
  @lines.push("{client.name} restarts at {shown(at)}, and repeats {count}")
  for step in copy client.steps {
    if @attempt(edit client, step) is some(again) {
      @restart(edit client, again)
      return
    }
  }
}

fn Model.commit(edit self, edit client: Client) {
  if client.missing.first() is some(line) {
    fail Refused { reason: "{client.name} is missing a step: {line}" }
  }

  while not client.writes.is_empty() or client.steps.any(step => step[0] == "clear") {
    for node in @nodes_read(client) + client.writes.keys().map(key => Text(node_of(key))) {
      @need(node)
      @raise(client.gateway, @machines[node].latest)
    }

    at = @issue(client.gateway)
    if @advance(edit client, at) { break }
    @restart(edit client, at)
  }

  for key, value in client.writes {
    @commits.push(Write { key, at: client.at, value })
    @raise(node_of(key), client.at)
    edit machine = @machines[node_of(key)]
    machine.saved = max(machine.saved, client.at)
  }

  @lines.push("{client.name} commits at {shown(client.at)}")
}
