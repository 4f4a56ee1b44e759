// The skew limit, and the step that changes it.
import server/scenarios { CommandResult, read_file_bytes }
import ../main { log_files, run_steps, with_store }

// b commits at 1008.1, j begins at 1000.0, and then the clocks agree.
const owed_commit =
  "drift b 8; begin w at b; put w b/x ready; commit w; begin j at a; drift a 8; drift c 8"

// The lines that the last of these steps prints.
fn last_step_says(steps: Str) -> List<Text> {
  result = run_steps(steps)
  expect result.exit_code == 0
  last_step = result.stdout.split_text("\n> ").last() else panic("nothing was printed")
  last_step.lines().filter_map(line => line.strip_prefix("  ")).map(line => Text(line))
}

fn store_files() -> List<List<u8>> {
  logs = ["a", "b", "c"].flat_map(node => log_files(node))
  (logs + ["db/layout.json", "db/counts.json"]).map(
    file => read_file_bytes(file) else panic("there's no {file}")
  )
}

test "skew that's exactly the limit is within it" with scenarios {
  with_store(() => {
    expect run_steps("drift b 10; drift b 1").stdout.lines() == [
      "> drift b 10",
      "  clocks: a 1000, b 1010, c 1000; skew 10, within the limit of 10",
      "> drift b 1",
      "  clocks: a 1000, b 1011, c 1000; skew 11, OVER the limit of 10",
    ]
  })
}

test "a limit needs no node up, and later steps go by it" with scenarios {
  with_store(() => {
    result = run_steps("kill a; kill b; kill c; limit 3; drift b 4; start a; begin t at a")
    expect result.exit_code == 0
      and result.stdout.lines()[6..] == [
        "> limit 3",
        "  clocks: a 1000, b 1000, c 1000; skew 0, within the limit of 3",
        "> drift b 4",
        "  clocks: a 1000, b 1004, c 1000; skew 4, OVER the limit of 3",
        "> start a",
        "  a is up, and its timestamps resume above 0.0",
        "> begin t at a",
        "  t begins at 1000.0",
        "  warning: skew is over the limit, so t may miss earlier commits",
        "  window: a none, b (1000.0, 1003.*], c (1000.0, 1003.*]",
        "t was left open, and is aborted",
      ]
  })
}

test "a lower limit doesn't hide a commit that was acknowledged before a transaction began"
    with scenarios {
  with_store(() => {
    read = each("get j b/x", "scan j */", "clear j b/", "append j b/x more")
    expect last_step_says("{owed_commit}; {each("limit 2", "limit 50; limit 0")}; {read}")
      .has(`b/x = "ready" (version 1008.1)`)
  })
}

test "a window stays open only on the node that's owed, and only as far as its commit"
    with scenarios {
  with_store(() => {
    expect last_step_says("{owed_commit}; begin w at b; put w b/y later; commit w; limit 2") == [
      "clocks: a 1008, b 1008, c 1008; skew 0, within the limit of 2",
      "j's window: a none, b (1000.0, 1008.1], c (1000.0, 1002.*]",
    ]
  })
}

test "a version beyond the commit that's owed is past the new limit" with scenarios {
  with_store(() => {
    steps = "{owed_commit}; begin w at b; put w b/x later; commit w; limit 2; get j b/x"
    expect last_step_says(steps)[1..] == [
      "version 1008.1 of b/x is in doubt: it's inside (1000.0, 1008.1]",
      "j advances from 1000.0 to 1008.1: no earlier reads",
      "version 1008.3 of b/x is ignored: it's past the skew limit, 1002.*",
      `b/x = "ready" (version 1008.1)`,
      "window: a none, b none, c none",
    ]
  })
}

test "a commit is still owed if its node was down at the begin, or the new limit is OVER"
    with scenarios {
  with_store(() => {
    rest = each("begin j at a; limit 2", "kill b; begin j at a; limit 2; start b")
    expect last_step_says("drift b 8; begin w at b; put w b/x ready; commit w; {rest}; get j b/x")
      .has(`b/x = "ready" (version 1008.1)`)
  })
}

test "a commit from an earlier run is owed too" with scenarios {
  with_store(() => {
    expect run_steps("tick 8; begin w at b; put w b/x ready; commit w").exit_code == 0
    expect last_step_says("drift a -8; begin j at a; drift a 8; limit 0; get j b/x")
      .has(`b/x = "ready" (version 1008.1)`)
  })
}

test "a window narrows in full if no commit is owed beyond it" with scenarios {
  with_store(() => {
    steps = each(
      "drift b 8; begin j at a",
      "drift b 8; begin j at a; begin w at b; put w b/x later; commit w",
      "drift b 8; begin w at b; put w b/x ready; commit w; limit 7; begin j at a",  // It's warned.
    )
    expect last_step_says("{steps}; limit 2")[1..]
      == ["j's window: a none, b (1000.0, 1002.*], c (1000.0, 1002.*]"]
  })
}

test "a new limit counts from the first timestamp, even after an advance or a restart"
    with scenarios {
  with_store(() => {
    change = each("", "get j a/x; begin v at c; put v a/x new; commit v;")
    steps = "drift b 8; begin w at b; put w b/x ready; commit w; begin j at a; {change} get j b/x"
    expect last_step_says("{steps}; limit 20")[1..]
      == ["j's window: a none, b none, c (1008.1, 1020.*]"]
  })
}

test "a higher limit can put an ignored version in doubt, and the next read of it restarts"
    with scenarios {
  with_store(() => {
    steps = "drift b 25; begin w at b; put w b/x ready; commit w; begin j at a; get j b/x"
    expect last_step_says("{steps}; limit 30; get j b/x") == [
      "version 1025.1 of b/x is in doubt: it's inside (1000.0, 1025.1]",
      "j can't advance to 1025.1: it read b/x, which changed at 1025.1",
      "j restarts at 1025.1, and repeats 2 steps",
      `b/x = "ready" (version 1025.1)`,
      `b/x = "ready" (version 1025.1)`,
      "window: a none, b none, c (1025.1, 1030.*]",
    ]
  })
}

test "a limit changes no file, and the next run has the store's own" with scenarios {
  with_store(() => {
    expect run_steps("begin w at a; put w b/x one; commit w").exit_code == 0

    // Just opening the store trims the spare zeros that a commit left at a log's end.
    expect run_steps("") == CommandResult {}
    before = store_files()
    expect run_steps("limit {each(0, 500)}").exit_code == 0
    expect store_files() == before
    expect run_steps("tick 0").stdout.ends_with("within the limit of 10\n")
  })
}
