import random
import ./audit { Audit }
import ./helpers { new_cluster }
import ./model { Model }
import ./record { Record }

const nodes: List<Text> = ["a", "b", "c"]

// Runs four interleaved transactions at a time, with logs in memory, and returns the transcript.
fn audited_run(seed: u64, has_wild_clocks: Bool) -> Text {
  var rng = random.new(seed), runner = Runner(new_cluster()), audit = Audit(nodes, 10)
  var logs = Map.of(nodes, node => (node, List<Record>())), transcript = ""
  var model = Model(nodes, 10)
  for _ in 0..300 {
    line = script.parse(model.random_step(edit rng, has_wild_clocks), nodes)[0]
    loaded = runner.node_to_load(line.step).map(node => Node.recover(node, logs[node]))
    outcome = runner.run(line, loaded)
    for save in outcome.saves { logs[save.node].push(save.record) }
    audit.check(line.text, outcome.text)
    expect outcome.text == model.predict(line.text)
    if line.step is :limit(_) { expect outcome.saves.is_empty() }  // Rule 7.
    if outcome.was_refused
        and not ["is missing", "already open"].any(words => outcome.text.contains(words)) {
      expect runner.cluster.nodes.size < 3
    }

    transcript += outcome.text
  }

  transcript
}

test "random scripts keep every rule" (seed: u64, has_wild_clocks: Bool) {
  expect not audited_run(seed, has_wild_clocks).contains("warning") or has_wild_clocks
}

test "random scripts reach every decision" {
  var all = ""
  for seed in 0..40 { all += audited_run(u64(seed), false) }
  for words in [
    "in doubt", "reads unchanged", "restarts", "past the skew", "after the first", "resume",
    "refused", "it read", "it scanned", "entries under", "'s window",
  ] {
    expect all.count(words) >= 20
  }

  for verb in ["get", "append", "scan", "clear", "begin"] {
    expect all.contains("is missing a step: {verb}")
  }
}
