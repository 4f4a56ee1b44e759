// These tests run the real main on a simulated machine.
import server/scenarios {
  CommandResult, check_all_or_nothing, remove_file, run_command, write_file,
}

// Runs a test's commands on a machine that has an empty store, db.
fn with_store(scene: fn()) {
  scenarios.run(main, autostart: false, () => {
    expect run_command("init db a b c --max-skew 10") == CommandResult {}
    scene()
  })
}

fn store_failure(message: Str) -> CommandResult {
  CommandResult { exit_code: 3, stderr: "doubt: {message}\n" }
}

test "a store is made once, and starts empty" with scenarios {
  with_store(() => {
    expect run_command("show db") == CommandResult {}
    expect run_command("init db z --max-skew 1") == store_failure("there's a store there already")
  })
}

test "a layout that makes no sense is refused" with scenarios {
  with_store(() => {
    for rest in [
      "a", "--max-skew 1", "a a --max-skew 1", "A --max-skew 1", ".. --max-skew 1",
      "a --max-skew -1",
    ] {
      expect run_command("init new {rest}").exit_code == 2
    }
  })
}

test "whatever fails, a store is made whole or not at all" with scenarios {
  with_store(() => check_all_or_nothing("init new a b --max-skew 1", reads: ["show new"]))
}

test "a node whose log is gone isn't taken for an empty one" with scenarios {
  with_store(() => {
    for file in ["log.0", "log.1"] { remove_file("db/nodes/b/{file}") }
    for _ in 0..2 {
      expect run_command("show db")
        == store_failure("node b: log: the journal can't be read (missing): missing")
    }
  })
}

test "a damaged layout is reported" with scenarios {
  with_store(() => {
    write_file("db/layout.json", `{"max_skew":-1,"nodes":["a"]}`)
    expect run_command("show db")
      == store_failure(`layout.json is damaged: "max_skew": must be 0 to 1000000000000000000`)
  })
}
