// The tests of the command line, and the helpers that the tests in end_to_end/ share. They all run
// the real main on a simulated machine.
import random
import server/scenarios { CommandResult, run_command, start_command }
import ./model { Model }

// Runs a test's commands on a machine that has no store yet.
pub fn with_machine(scene: fn()) { scenarios.run(main, autostart: false, scene) }

// Runs a test's commands on a machine that has an empty store, db.
pub fn with_store(scene: fn()) {
  with_machine(() => {
    expect run_command("init db a b c --max-skew 10") == CommandResult {}
    scene()
  })
}

// Runs a script whose steps are separated by semicolons.
pub fn run_steps(steps: Str) -> CommandResult {
  run_command("run db", input: steps.replace(";", "\n"))
}

pub fn store_failure(message: Str) -> CommandResult {
  CommandResult { exit_code: 3, stderr: "doubt: {message}\n" }
}

pub fn log_files(node: Str) -> List<Text> {
  ["0", "1"].map(number => "db/nodes/{node}/log.{number}")
}

// Runs a random script, and expects the transcript and the exit code that the model predicts.
pub fn check_random_run(
  step_count: Int,
  has_wild_clocks: Bool,
  edit model: Model,
  edit rng: random.Rng,
) {
  var steps = "", stdout = ""
  for _ in 0..step_count {
    step = model.random_step(edit rng, has_wild_clocks)
    steps += "{step};"
    stdout += model.predict(step)
  }

  stdout += model.finish()
  exit_code = if stdout.contains("refused") { 1 } else { 0 }
  expect run_steps(steps) == CommandResult { exit_code, stdout }
}

// Runs the steps that a transcript echoes, and expects that transcript of the program and the
// model.
pub fn expect_transcript(edit model: Model, transcript: Str, exit_code: u8 = 0) {
  steps = transcript.lines().filter_map(line => line.strip_prefix("> "))
  expect run_steps(steps.join(";")) == CommandResult { exit_code, stdout: "{transcript}\n" }
  expect steps.map(step => model.predict(step)).join("") + model.finish() == "{transcript}\n"
}

test "a script with a mistake isn't run at all" with scenarios {
  with_store(() => {
    expect run_steps("begin t at a; put t a/x v; commit t; kill z")
      == CommandResult { exit_code: 2, stderr: "doubt: line 4: there's no node called z\n" }
    expect run_command("run db", input: [0xff])
      == CommandResult { exit_code: 2, stderr: "doubt: the script isn't UTF-8\n" }
    expect run_command("run db gone")
      == CommandResult { exit_code: 2, stderr: "doubt: \"gone\": no such file or folder\n" }
    expect run_command("show db") == CommandResult {}
  })
}

test "a listing that can't be printed exits with 3" with scenarios {
  with_store(() => {
    expect run_steps("begin w at a; put w a/x one; commit w").exit_code == 0
    process = start_command("show db")
    process.close_output()
    expect process.wait_for_exit(1m) == 3
  })
}

test "help that can't be printed exits with 3, however it's asked for" with scenarios {
  with_store(() => {
    command = each("", "init", "run", "show")
    arguments = each("{command} --help", "{command} -h", "help {command}")
    printed = run_command(arguments)
    expect printed.exit_code == 0 and printed.stderr == ""
    expect printed.stdout.starts_with("usage: doubt {command}")
    expect printed.stdout.ends_with("  -h, --help\n")

    process = start_command(arguments)
    process.close_output()
    expect process.wait_for_exit(1m) == 3
  })
}

test "a commit waits for its missing steps, over several runs" with scenarios {
  scenarios.run(main, autostart: false, () => {
    expect run_command("init db west east --max-skew 10") == CommandResult {}
    var model = Model(["west", "east"], 10)

    // A refused clear stops the commit, even once its node is back.
    expect_transcript(
      edit model,
      """
        > begin w at west
          w begins at 1000.0
          window: west none, east (1000.0, 1010.*]
        > put w east/sea/1 x
          east/sea/1 will be "x" on commit
        > commit w
          w advances from 1000.0 to 1000.1: no earlier reads
          w commits at 1000.1
        > tick 20
          clocks: west 1020, east 1020; skew 0, within the limit of 10
        > kill east
          east is down
        > begin t at west
          t begins at 1020.0
          window: west none, east (1020.0, 1030.*]
        > clear t east/sea/
          refused: east is down
        > put t west/sea retired
          west/sea will be "retired" on commit
        > commit t
          refused: t is missing a step: clear t east/sea/
        > start east
          east is up, and its timestamps resume above 1000.1
        > commit t
          refused: t is missing a step: clear t east/sea/
        t was left open, and is aborted
        """,
      exit_code: 1,
    )

    // One success makes up for two refusals.
    expect_transcript(
      edit model,
      """
        > tick 100
          clocks: west 1120, east 1120; skew 0, within the limit of 10
        > kill east
          east is down
        > begin t at west
          t begins at 1120.0
          window: west none, east (1120.0, 1130.*]
        > clear t east/sea/
          refused: east is down
        > clear t east/sea/
          refused: east is down
        > put t west/sea retired
          west/sea will be "retired" on commit
        > commit t
          refused: t is missing a step: clear t east/sea/
        > start east
          east is up, and its timestamps resume above 1000.1
        > clear t east/sea/
          first visit to east, whose timestamps have reached 1000.1
          east/sea/1 = "x" (version 1000.1)
          1 entry under east/sea/
          east/sea/1 will be nothing on commit
          window: west none, east none
        > commit t
          t advances from 1120.0 to 1120.1: 1 earlier read unchanged
          t commits at 1120.1
        """,
      exit_code: 1,
    )

    // A refused begin can't be made up, but the name's next transaction starts afresh.
    expect_transcript(
      edit model,
      """
        > tick 100
          clocks: west 1220, east 1220; skew 0, within the limit of 10
        > begin t at west
          t begins at 1220.0
          window: west none, east (1220.0, 1230.*]
        > put t west/a draft
          west/a will be "draft" on commit
        > begin t at west
          refused: t is already open
        > put t west/b 2
          west/b will be "2" on commit
        > commit t
          refused: t is missing a step: begin t at west
        > abort t
          t is aborted
        > begin t at west
          t begins at 1220.1
          window: west none, east (1220.1, 1230.*]
        > put t west/b 3
          west/b will be "3" on commit
        > commit t
          t advances from 1220.1 to 1220.2: no earlier reads
          t commits at 1220.2
        """,
      exit_code: 1,
    )

    // Only the same step makes one up, and it's named ahead of a node that's down.
    expect_transcript(
      edit model,
      """
        > tick 100
          clocks: west 1320, east 1320; skew 0, within the limit of 10
        > kill east
          east is down
        > begin t at west
          t begins at 1320.0
          window: west none, east (1320.0, 1330.*]
        > put t east/note n
          east/note will be "n" on commit
        > append t east/log one
          refused: east is down
        > get t east/log
          refused: east is down
        > commit t
          refused: t is missing a step: append t east/log one
        > start east
          east is up, and its timestamps resume above 1120.1000
        > append t east/log two
          first visit to east, whose timestamps have reached 1120.1000
          east/log = nothing (no version)
          east/log will be "two" on commit
          window: west none, east none
        > commit t
          refused: t is missing a step: append t east/log one
        > append t east/log one
          east/log = "two" (own write)
          east/log will be "two one" on commit
          window: west none, east none
        > commit t
          refused: t is missing a step: get t east/log
        > get  t  east/log
          east/log = "two one" (own write)
          window: west none, east none
        > commit t
          t advances from 1320.0 to 1320.1: 1 earlier read unchanged
          t commits at 1320.1
        """,
      exit_code: 1,
    )

    // A reader is stopped too, but no other transaction is.
    expect_transcript(
      edit model,
      """
        > tick 100
          clocks: west 1420, east 1420; skew 0, within the limit of 10
        > kill east
          east is down
        > begin r at west
          r begins at 1420.0
          window: west none, east (1420.0, 1430.*]
        > begin u at west
          u begins at 1420.1
          window: west none, east (1420.1, 1430.*]
        > scan r */sea
          refused: east is down
        > scan r west/sea
          west/sea = "retired" (version 1120.1)
          1 entry under west/sea
          window: west none, east (1420.0, 1430.*]
        > commit r
          refused: r is missing a step: scan r */sea
        > put u west/c 1
          west/c will be "1" on commit
        > commit u
          u advances from 1420.1 to 1420.2: no earlier reads
          u commits at 1420.2
        > kill west
          west is down
          r began there, and is aborted
        > start west
          west is up, and its timestamps resume above 1420.1000
        > get r west/c
          refused: r isn't open
        > begin r at east
          refused: east is down
        > begin r at west
          r begins at 1420.1001
          window: west none, east (1420.1001, 1430.*]
        > commit r
          r commits at 1420.1001
        """,
      exit_code: 1,
    )

    expect run_command("show db").stdout.lines() == [
      `west/b = "3" (version 1220.2)`,
      `west/c = "1" (version 1420.2)`,
      `west/sea = "retired" (version 1120.1)`,
      `east/log = "two one" (version 1320.1)`,
      `east/note = "n" (version 1320.1)`,
      `east/sea/1 = "x" (version 1000.1)`,
      `east/sea/1 = nothing (version 1120.1)`,
    ]
  })
}
