// The tests of the command line, and the helpers that the tests in end_to_end/ share. They all run
// the real main on a simulated machine.
import random
import server/scenarios { CommandResult, run_command, start_command }
import ./model { Model }

// Runs a test's commands on a machine that has no store yet.
pub fn with_machine(scene: fn()) { scenarios.run(main, autostart: false, scene) }

// Runs a test's commands on a machine that has an empty store, db.
pub fn with_store(scene: fn()) {
  with_machine(() => {
    expect run_command("init db a b c --max-skew 10") == CommandResult {}
    scene()
  })
}

// Runs a script whose steps are separated by semicolons.
pub fn run_steps(steps: Str) -> CommandResult {
  run_command("run db", input: steps.replace(";", "\n"))
}

pub fn store_failure(message: Str) -> CommandResult {
  CommandResult { exit_code: 3, stderr: "doubt: {message}\n" }
}

pub fn log_files(node: Str) -> List<Text> {
  ["0", "1"].map(number => "db/nodes/{node}/log.{number}")
}

// Runs a random script, and expects the transcript and the exit code that the model predicts.
pub fn check_random_run(
  step_count: Int,
  has_wild_clocks: Bool,
  edit model: Model,
  edit rng: random.Rng,
) {
  var steps = "", stdout = ""
  for _ in 0..step_count {
    step = model.random_step(edit rng, has_wild_clocks)
    steps += "{step};"
    stdout += model.predict(step)
  }

  stdout += model.finish()
  exit_code = if stdout.contains("refused") { 1 } else { 0 }
  expect run_steps(steps) == CommandResult { exit_code, stdout }
}

test "a script with a mistake isn't run at all" with scenarios {
  with_store(() => {
    expect run_steps("begin t at a; put t a/x v; commit t; kill z")
      == CommandResult { exit_code: 2, stderr: "doubt: line 4: there's no node called z\n" }
    expect run_command("run db", input: [0xff])
      == CommandResult { exit_code: 2, stderr: "doubt: the script isn't UTF-8\n" }
    expect run_command("run db gone")
      == CommandResult { exit_code: 2, stderr: "doubt: \"gone\": no such file or folder\n" }
    expect run_command("show db") == CommandResult {}
  })
}

test "a listing that can't be printed exits with 3" with scenarios {
  with_store(() => {
    expect run_steps("begin w at a; put w a/x one; commit w").exit_code == 0
    process = start_command("show db")
    process.close_output()
    expect process.wait_for_exit(1m) == 3
  })
}

test "help that can't be printed exits with 3, however it's asked for" with scenarios {
  with_store(() => {
    command = each("", "init", "run", "show")
    arguments = each("{command} --help", "{command} -h", "help {command}")
    printed = run_command(arguments)
    expect printed.exit_code == 0 and printed.stderr == ""
    expect printed.stdout.starts_with("usage: doubt {command}")
    expect printed.stdout.ends_with("  -h, --help\n")

    process = start_command(arguments)
    process.close_output()
    expect process.wait_for_exit(1m) == 3
  })
}
