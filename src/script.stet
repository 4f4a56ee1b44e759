// Parses a script, which has one step on each line.
import ./prefix { Prefix, Scope }
import ./record { Key }
import ./timestamp { Millis }

pub type Operation =
  | get(Key)
  | put(Key, Text)
  | append(Key, Text)
  | delete(Key)
  | scan(Prefix)
  | clear(Prefix)

pub spec fn Operation.scope(self) -> Scope {
  match self {
    :get(key) | :put(key, _) | :append(key, _) | :delete(key) => :key(key)
    :scan(prefix) | :clear(prefix) => :prefix(prefix)
  }
}

pub fn Operation.is_read(self) -> Bool { self is not :put(_, _) | :delete(_) }

pub fn Operation.is_write(self) -> Bool { self is not :get(_) | :scan(_) }

pub type Step =
  | tick(Int)
  | drift(node: Text, by: Int)
  | limit(Millis)
  | kill(node: Text)
  | start(node: Text)
  | begin(transaction: Text, gateway: Text)
  | perform(transaction: Text, Operation)
  | commit(transaction: Text)
  | abort(transaction: Text)

pub data Line { text: Text, step: Step }

// Two lines are the same step if they have the same wording.
pub fn Line.wording(self) -> Text { @text.words().list().join(" ") }

pub data BadLine { number: Int, problem: Problem }

pub type Problem =
  | unknown_step(Text)
  | wrong_form(Verb)
  | unknown_node(Text)
  | bad_key(Text)
  | bad_prefix(Text)
  | bad_number(Text)
  | negative_tick
  | bad_limit(Text)

pub table Verb | operands: Str {
  tick         | "MILLISECONDS"
  drift        | "NODE MILLISECONDS"
  limit        | "MILLISECONDS"
  kill         | "NODE"
  start        | "NODE"
  begin        | "TRANSACTION at NODE"
  get          | "TRANSACTION NODE/NAME"
  put          | "TRANSACTION NODE/NAME VALUE"
  append       | "TRANSACTION NODE/NAME VALUE"
  delete       | "TRANSACTION NODE/NAME"
  scan         | "TRANSACTION NODE/START"
  clear        | "TRANSACTION NODE/START"
  commit       | "TRANSACTION"
  abort        | "TRANSACTION"
}

pub fn Problem.message(self) -> Text {
  match self {
    :unknown_step(word) => "there's no step called {word}"
    :wrong_form(verb) => "expected {verb.name} {verb.operands}"
    :unknown_node(name) => "there's no node called {name}"
    :bad_key(word) => "expected NODE/NAME, but found {word}"
    :bad_prefix(word) => "expected NODE/START or */START, but found {word}"
    :bad_number(word) => "{word} isn't a whole number that fits in 64 bits"
    :negative_tick => "time can't pass backward; use drift to set a clock back"
    :bad_limit(word) => "expected a limit from 0 to 10^18, but found {word}"
  }
}

pub fn parse(script: Str, nodes: [Text]) -> List<Line> {
  var lines = List<Line>()
  for index, line in script.lines() {
    text = line.trim()
    if text.is_empty() or text.starts_with("#") { continue }
    step = parse_step(text, nodes) catch problem { fail BadLine { number: index + 1, problem } }
    lines.push(Line { text, step })
  }

  lines
}

fn parse_step(line: Str, nodes: [Text]) -> Step {
  words = line.words().list()
  verb = Verb.from_name(words[0]) else fail Problem.unknown_step(words[0])
  match (verb, words[1..]) {
    (:tick, [word]) => {
      by = parse_number(word)
      if by < 0 { fail Problem.negative_tick }
      :tick(by)
    }
    (:drift, [node, by]) => :drift(parse_node(node, nodes), parse_number(by))
    (:limit, [word]) => :limit(parse_limit(word))
    (:kill, [node]) => :kill(parse_node(node, nodes))
    (:start, [node]) => :start(parse_node(node, nodes))
    (:begin, [name, "at", node]) => :begin(name, parse_node(node, nodes))
    (:get, [name, key]) => :perform(name, :get(parse_key(key, nodes)))
    (:put, [name, key, _, ..]) =>
      :perform(name, :put(parse_key(key, nodes), after_words(line, words[..3])))
    (:append, [name, key, _, ..]) =>
      :perform(name, :append(parse_key(key, nodes), after_words(line, words[..3])))
    (:delete, [name, key]) => :perform(name, :delete(parse_key(key, nodes)))
    (:scan, [name, prefix]) => :perform(name, :scan(parse_prefix(prefix, nodes)))
    (:clear, [name, prefix]) => :perform(name, :clear(parse_prefix(prefix, nodes)))
    (:commit, [name]) => :commit(name)
    (:abort, [name]) => :abort(name)
    else => fail Problem.wrong_form(verb)
  }
}

// The rest of a line that begins with these words, with its own spacing kept.
fn after_words(line: Str, words: [Str]) -> Text {
  var rest = line
  for word in words { rest = rest[word.size..].trim_start() }
  rest
}

fn parse_number(word: Str) -> Int { word.to_int() else fail Problem.bad_number(word) }

fn parse_limit(word: Str) -> Millis {
  number = word.to_int() else fail Problem.bad_limit(word)
  Millis.of(number) else fail Problem.bad_limit(word)
}

fn parse_node(word: Str, nodes: [Text]) -> Text {
  if not nodes.has(word) { fail Problem.unknown_node(word) }
  word
}

fn parse_key(word: Str, nodes: [Text]) -> Key {
  (node, some(name)) = word.cut('/') else fail Problem.bad_key(word)
  if node.is_empty() or name.is_empty() { fail Problem.bad_key(word) }
  Key { node: parse_node(node, nodes), name }
}

fn parse_prefix(word: Str, nodes: [Text]) -> Prefix {
  (place, some(start)) = word.cut('/') else fail Problem.bad_prefix(word)
  if place.is_empty() { fail Problem.bad_prefix(word) }
  if place == "*" { return Prefix { place, nodes, start } }
  Prefix { place, nodes: [parse_node(place, nodes)], start }
}
