import random
import ./audit { Audit }
import ./helpers { new_cluster }
import ./model { Model }
import ./record { Record }

const nodes: List<Text> = ["a", "b", "c"]

// Mostly picks steps that can be done, so that runs get deep. Unless the clocks are wild, each
// stays within the skew limit, and is often right at it.
fn random_step(edit rng: random.Rng, runner: Runner, has_wild_clocks: Bool) -> Text {
  node = nodes[rng.below(3)]
  name = "t{rng.below(4)}"
  key = "{node}/k{rng.below(2)}"
  clocks = runner.cluster.clocks
  if not runner.cluster.nodes.has(node) and rng.below(2) == 0 { return "start {node}" }
  if not runner.jobs.has(name) { return "begin {name} at {node}" }

  match rng.below(30) {
    0 => "kill {node}"
    1 => "abort {name}"
    2..=3 => "tick {rng.below(8)}"
    4..=7 if has_wild_clocks => "drift {node} {rng.below(61) - 30}"
    4..=7 => {
      low = clocks.furthest - 10
      high = clocks.furthest - clocks.skew() + 10
      target = [low, high, low + rng.below(high - low + 1)][rng.below(3)]
      "drift {node} {target - clocks.readings[node]}"
    }
    8 => "delete {name} {key}"
    9..=11 => "put {name} {key} v{rng.below(1000)}"
    12..=14 => "append {name} {key} v{rng.below(1000)}"
    15..=19 => "commit {name}"
    else => "get {name} {key}"
  }
}

// Runs four interleaved transactions at a time, with logs in memory, and returns the transcript.
fn audited_run(seed: u64, has_wild_clocks: Bool) -> Text {
  var rng = random.new(seed), runner = Runner(new_cluster()), audit = Audit(nodes, 10)
  var logs = Map.of(nodes, node => (node, List<Record>())), transcript = ""
  var model = Model(nodes, 10)
  for _ in 0..300 {
    line = script.parse(random_step(edit rng, runner, has_wild_clocks), nodes)[0]
    loaded = runner.node_to_load(line.step).map(node => Node.recover(node, logs[node]))
    outcome = runner.run(line, loaded)
    for save in outcome.saves { logs[save.node].push(save.record) }
    audit.check(line.text, outcome.text)
    expect outcome.text == model.predict(line.text)
    if outcome.was_refused { expect runner.cluster.nodes.size < 3 }
    transcript += outcome.text
  }

  transcript
}

test "random scripts keep every rule" (seed: u64, has_wild_clocks: Bool) {
  expect not audited_run(seed, has_wild_clocks).contains("warning") or has_wild_clocks
}

test "random scripts reach every decision" {
  var all = ""
  for seed in 0..20 { all += audited_run(u64(seed), false) }
  for words in [
    "in doubt", "reads unchanged", "restarts", "past the skew", "after the first", "resume",
    "refused",
  ] {
    expect all.count(words) >= 10
  }
}
