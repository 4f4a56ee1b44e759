// Words each of the engine's decisions.
import json
import ./cluster { Cluster }
import ./history { Version }
import ./prefix { Prefix }
import ./record { Key }
import ./timestamp { Timestamp, Window }
import ./transaction { Recheck, Transaction }

pub type Transcript { pub readonly text: Text = "" }

pub fn Transcript.new() -> Transcript { Transcript {} }

pub fn Transcript.say(edit self, line: Str) { @text.add("  {line}\n") }

fn window_text(window: Window) -> Text {
  if window.is_empty() { "none" } else { "({window.after}, {window.through}]" }
}

fn value_text(value: Text?) -> Text {
  if value is some(text) { json.quote(text) } else { "nothing" }
}

pub fn version_line(key: Key, version: Version) -> Text {
  "{key} = {value_text(version.value)} (version {version.at})"
}

pub fn Transcript.clocks(edit self, cluster: Cluster) {
  readings = cluster.clocks.readings.map((node, reading) => "{node} {reading}").join(", ")
  verdict = if cluster.is_skew_within_limit() { "within" } else { "OVER" }
  @say(
    "clocks: {readings}; skew {cluster.clocks.skew()}, {verdict} the limit of {cluster.max_skew}"
  )
}

pub fn Transcript.began(edit self, name: Str, transaction: Transaction, cluster: Cluster) {
  @say("{name} begins at {transaction.at}")
  if not cluster.is_skew_within_limit() {
    @say("warning: skew is over the limit, so {name} may miss earlier commits")
  }
}

fn windows_text(transaction: Transaction, cluster: Cluster) -> Text {
  var text = ""
  for node, _ in cluster.clocks.readings {
    if not text.is_empty() { text.add(", ") }
    text.add("{node} {window_text(transaction.window_on(node))}")
  }

  text
}

// The window on each node, after a step of the transaction's own.
pub fn Transcript.windows(edit self, transaction: Transaction, cluster: Cluster) {
  @say("window: {windows_text(transaction, cluster)}")
}

// The same, after a step that affects every open transaction.
pub fn Transcript.windows_with_name(
  edit self,
  name: Str,
  transaction: Transaction,
  cluster: Cluster,
) {
  @say("{name}'s window: {windows_text(transaction, cluster)}")
}

pub fn Transcript.first_visit(edit self, node: Str, observed: Timestamp) {
  @say("first visit to {node}, whose timestamps have reached {observed}")
}

pub fn Transcript.in_doubt(edit self, key: Key, at: Timestamp, window: Window) {
  @say("version {at} of {key} is in doubt: it's inside {window_text(window)}")
}

pub fn Transcript.ignored(edit self, key: Key, at: Timestamp, transaction: Transaction) {
  reason = if at > transaction.skew_bound {
    "it's past the skew limit, {transaction.skew_bound}"
  } else {
    "it was written after the first visit to {key.node}"
  }

  @say("version {at} of {key} is ignored: {reason}")
}

pub fn Transcript.rechecked(edit self, name: Str, recheck: Recheck) {
  if recheck.change is some(change) {
    subject = match change.prefix {
      some(prefix) => "it scanned {prefix}, where {change.key}"
      none => "it read {change.key}, which"
    }

    @say("{name} can't advance to {recheck.to}: {subject} changed at {change.at}")
    return
  }

  reason = if recheck.read_count == 0 {
    "no earlier reads"
  } else {
    "{recheck.read_count.with_noun("earlier read", "earlier reads")} unchanged"
  }

  @say("{name} advances from {recheck.from} to {recheck.to}: {reason}")
}

pub fn Transcript.restarted(edit self, name: Str, at: Timestamp, step_count: Int) {
  @say("{name} restarts at {at}, and repeats {step_count.with_noun("step", "steps")}")
}

pub fn Transcript.got(edit self, key: Key, version: Version?) {
  match version {
    some(found) => @say(version_line(key, found))
    none => @say("{key} = nothing (no version)")
  }
}

pub fn Transcript.got_own_write(edit self, key: Key, value: Text?) {
  @say("{key} = {value_text(value)} (own write)")
}

pub fn Transcript.counted(edit self, prefix: Prefix, count: Int) {
  @say("{count.with_noun("entry", "entries")} under {prefix}")
}

pub fn Transcript.wrote(edit self, key: Key, value: Text?) {
  @say("{key} will be {value_text(value)} on commit")
}
