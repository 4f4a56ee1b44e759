// Making a store.
import server/scenarios {
  CommandResult, check_all_or_nothing, read_file_bytes, remove_file, run_command,
}
import ../main { run_steps, store_failure, with_store }

test "a store is made once, and starts empty" with scenarios {
  with_store(() => {
    expect run_command("show db") == CommandResult {}
    for layout in ["z --max-skew 1", "a b c --max-skew 10"] {
      expect run_command("init db {layout}") == store_failure("there's a store there already")
    }
  })
}

test "a layout that makes no sense is refused" with scenarios {
  with_store(() => {
    for rest in [
      "a", "--max-skew 1", "a a --max-skew 1", "A --max-skew 1", ".. --max-skew 1",
      "a --max-skew -1",
    ] {
      expect run_command("init new {rest}").exit_code == 2
    }
  })
}

test "whatever fails, a store is made whole or not at all" with scenarios {
  with_store(() => check_all_or_nothing("init new a b --max-skew 1", reads: ["show new"]))
}

test "wherever init is interrupted, it can be repeated with other names" with scenarios {
  with_store(() => {
    _ = simulate(() => run_command("init new a b --max-skew 1"))
    expected = if read_file_bytes("new/layout.json") is none {
      CommandResult {}
    } else {
      store_failure("there's a store there already")
    }

    expect run_command("init new c --max-skew 1") == expected
    expect run_command("show new") == CommandResult {}
  })
}

test "init after a lost layout doesn't hide a node whose name is mistyped" with scenarios {
  with_store(() => {
    expect run_steps("begin w at b; put w b/x one; commit w").exit_code == 0
    remove_file("db/layout.json")
    expect run_command("init db a d c --max-skew 10")
      == store_failure("init would leave out nodes that have records here: b")
    expect run_command("init db a b c --max-skew 10") == CommandResult {}
    expect run_command("show db").stdout.lines() == [`b/x = "one" (version 1000.1)`]
  })
}
