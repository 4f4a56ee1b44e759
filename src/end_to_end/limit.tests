// The skew limit, and the step that changes it.
import server/scenarios { CommandResult, read_file_bytes }
import ../main { log_files, run_steps, with_store }
import ./transcripts { expect_transcript, expect_transcript_on }

// b commits at 1008.1, j begins at 1000.0, and then the clocks agree.
const owed_commit =
  "drift b 8; begin w at b; put w b/x ready; commit w; begin j at a; drift a 8; drift c 8"

// The lines that the last of these steps prints.
fn last_step_says(steps: Str) -> List<Text> {
  result = run_steps(steps)
  expect result.exit_code == 0
  last_step = result.stdout.split_text("\n> ").last() else panic("nothing was printed")
  last_step.lines().filter_map(line => line.strip_prefix("  ")).map(line => Text(line))
}

fn store_files() -> List<List<u8>> {
  logs = ["a", "b", "c"].flat_map(node => log_files(node))
  (logs + ["db/layout.json", "db/counts.json"]).map(
    file => read_file_bytes(file) else panic("there's no {file}")
  )
}

test "skew that's exactly the limit is within it" with scenarios {
  with_store(() => {
    expect run_steps("drift b 10; drift b 1").stdout.lines() == [
      "> drift b 10",
      "  clocks: a 1000, b 1010, c 1000; skew 10, within the limit of 10",
      "> drift b 1",
      "  clocks: a 1000, b 1011, c 1000; skew 11, OVER the limit of 10",
    ]
  })
}

test "a limit needs no node up, and later steps go by it" with scenarios {
  with_store(() => {
    result = run_steps("kill a; kill b; kill c; limit 3; drift b 4; start a; begin t at a")
    expect result.exit_code == 0
      and result.stdout.lines()[6..] == [
        "> limit 3",
        "  clocks: a 1000, b 1000, c 1000; skew 0, within the limit of 3",
        "> drift b 4",
        "  clocks: a 1000, b 1004, c 1000; skew 4, OVER the limit of 3",
        "> start a",
        "  a is up, and its timestamps resume above 0.0",
        "> begin t at a",
        "  t begins at 1000.0",
        "  warning: skew is over the limit, so t may miss earlier commits",
        "  window: a none, b (1000.0, 1003.*], c (1000.0, 1003.*]",
        "t was left open, and is aborted",
      ]
  })
}

test "a lower limit doesn't hide a commit that was acknowledged before a transaction began"
    with scenarios {
  with_store(() => {
    read = each("get j b/x", "scan j */", "clear j b/", "append j b/x more")
    expect last_step_says("{owed_commit}; {each("limit 2", "limit 50; limit 0")}; {read}")
      .has(`b/x = "ready" (version 1008.1)`)
  })
}

test "a window stays open only on the node that's owed, and only as far as its commit"
    with scenarios {
  with_store(() => {
    expect last_step_says("{owed_commit}; begin w at b; put w b/y later; commit w; limit 2") == [
      "clocks: a 1008, b 1008, c 1008; skew 0, within the limit of 2",
      "j's window: a none, b (1000.0, 1008.1], c (1000.0, 1002.*]",
    ]
  })
}

test "a version beyond the commit that's owed is past the new limit" with scenarios {
  with_store(() => {
    steps = "{owed_commit}; begin w at b; put w b/x later; commit w; limit 2; get j b/x"
    expect last_step_says(steps)[1..] == [
      "version 1008.1 of b/x is in doubt: it's inside (1000.0, 1008.1]",
      "j advances from 1000.0 to 1008.1: no earlier reads",
      "version 1008.3 of b/x is ignored: it's past the skew limit, 1002.*",
      `b/x = "ready" (version 1008.1)`,
      "window: a none, b none, c none",
    ]
  })
}

test "a commit is still owed if its node was down at the begin, or the new limit is OVER"
    with scenarios {
  with_store(() => {
    rest = each("begin j at a; limit 2", "kill b; begin j at a; limit 2; start b")
    expect last_step_says("drift b 8; begin w at b; put w b/x ready; commit w; {rest}; get j b/x")
      .has(`b/x = "ready" (version 1008.1)`)
  })
}

test "a commit from an earlier run is owed too" with scenarios {
  with_store(() => {
    expect run_steps("tick 8; begin w at b; put w b/x ready; commit w").exit_code == 0
    expect last_step_says("drift a -8; begin j at a; drift a 8; limit 0; get j b/x")
      .has(`b/x = "ready" (version 1008.1)`)
  })
}

test "a window narrows in full if no commit is owed beyond it" with scenarios {
  with_store(() => {
    steps = each(
      "drift b 8; begin j at a",
      "drift b 8; begin j at a; begin w at b; put w b/x later; commit w",
      "drift b 8; begin w at b; put w b/x ready; commit w; limit 7; begin j at a",  // It's warned.
    )
    expect last_step_says("{steps}; limit 2")[1..]
      == ["j's window: a none, b (1000.0, 1002.*], c (1000.0, 1002.*]"]
  })
}

test "a new limit counts from the first timestamp, even after an advance or a restart"
    with scenarios {
  with_store(() => {
    change = each("", "get j a/x; begin v at c; put v a/x new; commit v;")
    steps = "drift b 8; begin w at b; put w b/x ready; commit w; begin j at a; {change} get j b/x"
    expect last_step_says("{steps}; limit 20")[1..]
      == ["j's window: a none, b none, c (1008.1, 1020.*]"]
  })
}

test "a higher limit can put an ignored version in doubt, and the next read of it restarts"
    with scenarios {
  with_store(() => {
    steps = "drift b 25; begin w at b; put w b/x ready; commit w; begin j at a; get j b/x"
    expect last_step_says("{steps}; limit 30; get j b/x") == [
      "version 1025.1 of b/x is in doubt: it's inside (1000.0, 1025.1]",
      "j can't advance to 1025.1: it read b/x, which changed at 1025.1",
      "j restarts at 1025.1, and repeats 2 steps",
      `b/x = "ready" (version 1025.1)`,
      `b/x = "ready" (version 1025.1)`,
      "window: a none, b none, c (1025.1, 1030.*]",
    ]
  })
}

test "a limit changes no file, and the next run has the store's own" with scenarios {
  with_store(() => {
    expect run_steps("begin w at a; put w b/x one; commit w").exit_code == 0

    // Just opening the store trims the spare zeros that a commit left at a log's end.
    expect run_steps("") == CommandResult {}
    before = store_files()
    expect run_steps("limit {each(0, 500)}").exit_code == 0
    expect store_files() == before
    expect run_steps("tick 0").stdout.ends_with("within the limit of 10\n")
  })
}

test "each open window follows the limit, down or up, and they're listed by name" with scenarios {
  expect_transcript("""
    > begin k at east
      k begins at 1000.0
      window: west (1000.0, 1010.*], east none
    > begin j at west
      j begins at 1000.0
      window: west none, east (1000.0, 1010.*]
    > limit 3
      clocks: west 1000, east 1000; skew 0, within the limit of 3
      j's window: west none, east (1000.0, 1003.*]
      k's window: west (1000.0, 1003.*], east none
    > begin m at west
      m begins at 1000.1
      window: west none, east (1000.1, 1003.*]
    > limit 40
      clocks: west 1000, east 1000; skew 0, within the limit of 40
      j's window: west none, east (1000.0, 1040.*]
      k's window: west (1000.0, 1040.*], east none
      m's window: west none, east (1000.1, 1040.*]
    > abort k
      k is aborted
    > abort m
      m is aborted
    > commit j
      j commits at 1000.0
    """)
}

test "a version that's ignored names the new limit" with scenarios {
  expect_transcript("""
    > begin j at west
      j begins at 1000.0
      window: west none, east (1000.0, 1010.*]
    > get j west/index
      west/index = nothing (no version)
      window: west none, east (1000.0, 1010.*]
    > limit 2
      clocks: west 1000, east 1000; skew 0, within the limit of 2
      j's window: west none, east (1000.0, 1002.*]
    > tick 3
      clocks: west 1003, east 1003; skew 0, within the limit of 2
    > begin w at east
      w begins at 1003.0
      window: west (1003.0, 1005.*], east none
    > put w east/sea new
      east/sea will be "new" on commit
    > put w west/index sea
      west/index will be "sea" on commit
    > commit w
      w advances from 1003.0 to 1003.1: no earlier reads
      w commits at 1003.1
    > get j east/sea
      first visit to east, whose timestamps have reached 1003.1
      version 1003.1 of east/sea is ignored: it's past the skew limit, 1002.*
      east/sea = nothing (no version)
      window: west none, east (1000.0, 1002.*]
    > commit j
      j commits at 1000.0
    """)
}

test "a higher limit widens a window, but not past a first visit" with scenarios {
  expect_transcript("""
    > begin j at west
      j begins at 1000.0
      window: west none, east (1000.0, 1010.*]
    > begin k at west
      k begins at 1000.1
      window: west none, east (1000.1, 1010.*]
    > scan k east/sky
      first visit to east, whose timestamps have reached 0.0
      0 entries under east/sky
      window: west none, east none
    > tick 15
      clocks: west 1015, east 1015; skew 0, within the limit of 10
    > begin w at east
      w begins at 1015.0
      window: west (1015.0, 1025.*], east none
    > put w east/sky blue
      east/sky will be "blue" on commit
    > commit w
      w advances from 1015.0 to 1015.1: no earlier reads
      w commits at 1015.1
    > limit 20
      clocks: west 1015, east 1015; skew 0, within the limit of 20
      j's window: west none, east (1000.0, 1020.*]
      k's window: west none, east none
    > scan j east/sky
      first visit to east, whose timestamps have reached 1015.1
      version 1015.1 of east/sky is in doubt: it's inside (1000.0, 1015.1]
      j advances from 1000.0 to 1015.1: no earlier reads
      east/sky = "blue" (version 1015.1)
      1 entry under east/sky
      window: west none, east none
    > scan k east/sky
      version 1015.1 of east/sky is ignored: it was written after the first visit to east
      0 entries under east/sky
      window: west none, east none
    > commit j
      j commits at 1015.1
    > commit k
      k commits at 1000.1
    """)
}

test "the clocks' line and the warning go by the new limit" with scenarios {
  expect_transcript("""
    > drift east 25
      clocks: west 1000, east 1025; skew 25, OVER the limit of 10
    > limit 30
      clocks: west 1000, east 1025; skew 25, within the limit of 30
    > begin w at east
      w begins at 1025.0
      window: west (1025.0, 1055.*], east none
    > put w east/ice ready
      east/ice will be "ready" on commit
    > commit w
      w advances from 1025.0 to 1025.1: no earlier reads
      w commits at 1025.1
    > begin j at west
      j begins at 1000.0
      window: west none, east (1000.0, 1030.*]
    > get j east/ice
      first visit to east, whose timestamps have reached 1025.1
      version 1025.1 of east/ice is in doubt: it's inside (1000.0, 1025.1]
      j advances from 1000.0 to 1025.1: no earlier reads
      east/ice = "ready" (version 1025.1)
      window: west none, east none
    > commit j
      j commits at 1025.1
    > limit 24
      clocks: west 1000, east 1025; skew 25, OVER the limit of 24
    > begin k at west
      k begins at 1000.1
      warning: skew is over the limit, so k may miss earlier commits
      window: west none, east (1000.1, 1024.*]
    > abort k
      k is aborted
    """)
}

test "the limit can be at either end of its range, with a node down" with scenarios {
  expect_transcript("""
    > begin j at west
      j begins at 1000.0
      window: west none, east (1000.0, 1010.*]
    > put j west/note mine
      west/note will be "mine" on commit
    > kill east
      east is down
    > limit 0
      clocks: west 1000, east 1000; skew 0, within the limit of 0
      j's window: west none, east (1000.0, 1000.*]
    > limit 1000000000000000000
      clocks: west 1000, east 1000; skew 0, within the limit of 1000000000000000000
      j's window: west none, east (1000.0, 1000000000000001000.*]
    > commit j
      j advances from 1000.0 to 1000.1: no earlier reads
      j commits at 1000.1
    """)
}

test "a limit that's out of range is a mistake in the script" with scenarios {
  with_store(() => {
    for (steps, line, word) in [
      ("tick 1; limit 5; limit -1", 3, "-1"),
      ("limit 0; limit 1000000000000000001", 2, "1000000000000000001"),
    ] {
      stderr = "doubt: line {line}: expected a limit from 0 to 10^18, but found {word}\n"
      expect run_steps(steps) == CommandResult { exit_code: 2, stderr }
    }
  })
}

test "a node that was down at the begin keeps its window just as far as the commit that's owed"
    with scenarios {
  expect_transcript_on(["west", "east", "north"], """
    > drift east 8
      clocks: west 1000, east 1008, north 1000; skew 8, within the limit of 10
    > begin w at east
      w begins at 1008.0
      window: west (1008.0, 1018.*], east none, north (1008.0, 1018.*]
    > put w east/ice ready
      east/ice will be "ready" on commit
    > commit w
      w advances from 1008.0 to 1008.1: no earlier reads
      w commits at 1008.1
    > kill east
      east is down
    > begin j at west
      j begins at 1000.0
      window: west none, east (1000.0, 1010.*], north (1000.0, 1010.*]
    > limit 2
      clocks: west 1000, east 1008, north 1000; skew 8, OVER the limit of 2
      j's window: west none, east (1000.0, 1008.1], north (1000.0, 1002.*]
    > start east
      east is up, and its timestamps resume above 1008.1000
    > begin w at east
      w begins at 1008.1001
      warning: skew is over the limit, so w may miss earlier commits
      window: west (1008.1001, 1010.*], east none, north (1008.1001, 1010.*]
    > put w east/ice later
      east/ice will be "later" on commit
    > commit w
      w advances from 1008.1001 to 1008.1002: no earlier reads
      w commits at 1008.1002
    > get j east/ice
      first visit to east, whose timestamps have reached 1008.1002
      version 1008.1 of east/ice is in doubt: it's inside (1000.0, 1008.1]
      j advances from 1000.0 to 1008.1: no earlier reads
      version 1008.1002 of east/ice is ignored: it's past the skew limit, 1002.*
      east/ice = "ready" (version 1008.1)
      window: west none, east none, north none
    > commit j
      j commits at 1008.1
    """)
}
