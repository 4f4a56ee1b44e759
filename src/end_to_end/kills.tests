// Nodes that are killed and started again, and the steps that are refused.
import server/scenarios { CommandResult, run_command }
import ../main { run_steps, with_store }
import ../model { Model }

test "a killed node loses its open transactions, and its timestamps go on rising" with scenarios {
  with_store(() => {
    expect run_steps("begin t at a; kill a; drift a -500; start a; begin t at a") == CommandResult {
      stdout: """
        > begin t at a
          t begins at 1000.0
          window: a none, b (1000.0, 1010.*], c (1000.0, 1010.*]
        > kill a
          a is down
          t began there, and is aborted
        > drift a -500
          clocks: a 500, b 1000, c 1000; skew 500, OVER the limit of 10
        > start a
          a is up, and its timestamps resume above 1000.1000
        > begin t at a
          t begins at 1000.1001
          warning: skew is over the limit, so t may miss earlier commits
          window: a none, b (1000.1001, 1010.*], c (1000.1001, 1010.*]
        t was left open, and is aborted

        """,
    }
  })
}

test "a node that's started again has its entries, from this run and earlier ones" with scenarios {
  with_store(() => {
    expect run_steps("begin w at b; put w a/x old; put w a/y old; commit w").exit_code == 0
    result = run_steps(
      "tick 5; begin w at b; delete w a/y; put w a/z new; commit w; kill a; start a;"
        + "begin r at a; get r a/x; get r a/y; get r a/z"
    )
    expect result.stdout.lines().filter(line => line.contains(" = ")) == [
      `  a/x = "old" (version 1000.1)`,
      `  a/y = nothing (version 1005.1)`,
      `  a/z = "new" (version 1005.1)`,
    ]
  })
}

test "a transaction outlives a node that it visited, and a refused step can be given again"
    with scenarios {
  with_store(() => {
    result = run_steps(
      "begin t at a; append t b/x one; kill b; append t b/y two; commit t;"
        + "start b; append t b/y two; kill b; commit t; start b; commit t"
    )
    expect result.stdout.contains("> kill b\n  b is down\n> append")
    expect result.exit_code == 1 and result.stdout.count("refused: b is down") == 2
    expect run_command("show db").stdout.lines()
      == [`b/x = "one" (version 1000.1001)`, `b/y = "two" (version 1000.1001)`]
  })
}

test "a step that can't be done is refused, and the script goes on" with scenarios {
  with_store(() => {
    var model = Model(["a", "b", "c"], 10)
    for (steps, reason) in [
      ("get t a/x", "t isn't open"),
      ("abort t", "t isn't open"),
      ("begin t at a; put t a/x v; abort t; commit t", "t isn't open"),
      ("begin t at a; begin t at b", "t is already open"),
      ("start a", "a is already up"),
      ("kill a; kill a", "a is down"),
      ("kill a; begin t at a", "a is down"),
      ("kill a; begin t at b; get t a/x", "a is down"),
      ("kill a; begin t at b; put t b/x v; put t a/x v; commit t", "a is down"),
      ("drift b -1001", "b's clock would be out of range"),
    ] {
      result = run_steps("{steps}; tick 0")
      expect result.exit_code == 1 and result.stdout.contains("  refused: {reason}\n> tick 0\n")
      predicted = "{steps}; tick 0".split(';').map(step => model.predict(step.trim())).join("")
      expect result.stdout == predicted + model.finish()
    }

    expect run_command("show db") == CommandResult {}
  })
}
