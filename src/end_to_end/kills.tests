// Nodes that are killed and started again, and the steps that are refused.
import server/scenarios { CommandResult, run_command }
import ../main { run_steps, with_machine, with_store }
import ../model { Model }

test "a killed node loses its open transactions, and its timestamps go on rising" with scenarios {
  with_store(() => {
    expect run_steps("begin t at a; kill a; drift a -500; start a; begin t at a") == CommandResult {
      stdout: """
        > begin t at a
          t begins at 1000.0
          window: a none, b (1000.0, 1010.*], c (1000.0, 1010.*]
        > kill a
          a is down
          t began there, and is aborted
        > drift a -500
          clocks: a 500, b 1000, c 1000; skew 500, OVER the limit of 10
        > start a
          a is up, and its timestamps resume above 1000.1000
        > begin t at a
          t begins at 1000.1001
          warning: skew is over the limit, so t may miss earlier commits
          window: a none, b (1000.1001, 1010.*], c (1000.1001, 1010.*]
        t was left open, and is aborted

        """,
    }
  })
}

test "a node that's started again has its entries, from this run and earlier ones" with scenarios {
  with_store(() => {
    expect run_steps("begin w at b; put w a/x old; put w a/y old; commit w").exit_code == 0
    result = run_steps(
      "tick 5; begin w at b; delete w a/y; put w a/z new; commit w; kill a; start a;"
        + "begin r at a; get r a/x; get r a/y; get r a/z"
    )
    expect result.stdout.lines().filter(line => line.contains(" = ")) == [
      `  a/x = "old" (version 1000.1)`,
      `  a/y = nothing (version 1005.1)`,
      `  a/z = "new" (version 1005.1)`,
    ]
  })
}

test "a transaction outlives a node that it visited, and a refused step can be given again"
    with scenarios {
  with_store(() => {
    result = run_steps(
      "begin t at a; append t b/x one; kill b; append t b/y two; commit t;"
        + "start b; append t b/y two; kill b; commit t; start b; commit t"
    )
    expect result.stdout.contains("> kill b\n  b is down\n> append")
    expect result.exit_code == 1 and result.stdout.count("refused: b is down") == 2
    expect run_command("show db").stdout.lines()
      == [`b/x = "one" (version 1000.1001)`, `b/y = "two" (version 1000.1001)`]
  })
}

test "a step that can't be done is refused, and the script goes on" with scenarios {
  with_store(() => {
    var model = Model(["a", "b", "c"], 10)
    for (steps, reason) in [
      ("get t a/x", "t isn't open"),
      ("abort t", "t isn't open"),
      ("begin t at a; put t a/x v; abort t; commit t", "t isn't open"),
      ("begin t at a; begin t at b", "t is already open"),
      ("start a", "a is already up"),
      ("kill a; kill a", "a is down"),
      ("kill a; begin t at a", "a is down"),
      ("kill a; begin t at b; get t a/x", "a is down"),
      ("kill a; begin t at b; put t b/x v; put t a/x v; commit t", "a is down"),
      ("drift b -1001", "b's clock would be out of range"),
    ] {
      result = run_steps("{steps}; tick 0")
      expect result.exit_code == 1 and result.stdout.contains("  refused: {reason}\n> tick 0\n")
      predicted = "{steps}; tick 0".split(';').map(step => model.predict(step.trim())).join("")
      expect result.stdout == predicted + model.finish()
    }

    expect run_command("show db") == CommandResult {}
  })
}

test "a refused kill, start or drift changes nothing, and an append is made up whatever its spacing"
    with scenarios {
  with_machine(() => {
    expect run_command("init db west east north --max-skew 10") == CommandResult {}
    steps =
      "begin t at west; kill east; kill east; append t east/note a  b; start east; start east;"
        + "append t east/note a b; commit t;"
        + "begin u at north; kill north; drift north -2000; drift north -500; start north; begin u at north"
    expect run_steps(steps) == CommandResult {
      exit_code: 1,
      stdout: """
        > begin t at west
          t begins at 1000.0
          window: west none, east (1000.0, 1010.*], north (1000.0, 1010.*]
        > kill east
          east is down
        > kill east
          refused: east is down
        > append t east/note a  b
          refused: east is down
        > start east
          east is up, and its timestamps resume above 0.0
        > start east
          refused: east is already up
        > append t east/note a b
          first visit to east, whose timestamps have reached 0.0
          east/note = nothing (no version)
          east/note will be "a b" on commit
          window: west none, east none, north (1000.0, 1010.*]
        > commit t
          t advances from 1000.0 to 1000.1: 1 earlier read unchanged
          t commits at 1000.1
        > begin u at north
          u begins at 1000.0
          window: west (1000.0, 1010.*], east (1000.0, 1010.*], north none
        > kill north
          north is down
          u began there, and is aborted
        > drift north -2000
          refused: north's clock would be out of range
        > drift north -500
          clocks: west 1000, east 1000, north 500; skew 500, OVER the limit of 10
        > start north
          north is up, and its timestamps resume above 1000.1000
        > begin u at north
          u begins at 1000.1001
          warning: skew is over the limit, so u may miss earlier commits
          window: west (1000.1001, 1010.*], east (1000.1001, 1010.*], north none
        u was left open, and is aborted

        """,
    }

    expect run_command("show db").stdout.lines() == [`east/note = "a b" (version 1000.1)`]
  })
}
