// Helpers for the tests that spell out a whole transcript. Each makes a store whose limit is 10,
// runs the steps that the transcript echoes, and expects it of both the program and the model.
import server/scenarios { CommandResult, run_command }
import ../main { run_steps, with_machine }
import ../model { Model }

const usual_nodes: List<Text> = ["west", "east"]

pub fn expect_transcript(transcript: Str) { check_transcript(usual_nodes, none, transcript) }

pub fn expect_transcript_on(nodes: [Text], transcript: Str) {
  check_transcript(nodes, none, transcript)
}

// The steps of `earlier_run` are separated by semicolons.
pub fn expect_transcript_after(earlier_run: Str, transcript: Str) {
  check_transcript(usual_nodes, earlier_run, transcript)
}

fn check_transcript(nodes: [Text], earlier_run: Str?, transcript: Str) {
  with_machine(() => {
    expect run_command("init db {nodes.join(" ")} --max-skew 10") == CommandResult {}
    var model = Model(nodes, 10)
    if earlier_run is some(steps) { _ = run_on_both(steps, edit model) }
    echoed = transcript.lines().filter_map(line => line.strip_prefix("> "))
    expect run_on_both(echoed.join(";"), edit model) == "{transcript}\n"

    // What the run leaves has to be right too: its versions, the clocks, the limit and the
    // ceilings.
    expect run_command("show db") == CommandResult { stdout: model.listing() }
    _ = run_on_both("tick 0; begin next at {nodes[0]}; scan next */", edit model)
  })
}

// Expects the program to do as the model predicts, and returns the transcript.
fn run_on_both(steps: Str, edit model: Model) -> Text {
  stdout = steps.split(';').map(step => model.predict(step.trim())).join("") + model.finish()
  exit_code = if stdout.contains("  refused: ") { 1 } else { 0 }
  expect run_steps(steps) == CommandResult { exit_code, stdout }
  stdout
}
