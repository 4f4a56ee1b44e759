// Commits that are refused while a step is missing.
import server/scenarios { run_command }
import ../main { run_steps, with_store }
import ./transcripts { expect_transcript, expect_transcript_after }

test "a transaction doesn't commit without a step that was refused" with scenarios {
  with_store(() => {
    expect run_steps("begin w at a; put w b/sea/1 x; commit w").exit_code == 0
    (steps, missing) = each(
      ("kill b; begin t at a; clear t b/sea/; put t a/sea retired", "clear t b/sea/"),
      ("begin t at a; put t a/sea abandoned; begin t at a", "begin t at a"),
    )
    expect run_steps("{steps}; commit t").stdout
      .contains("> commit t\n  refused: t is missing a step: {missing}\n")
    expect run_command("show db").stdout.lines() == [`b/sea/1 = "x" (version 1000.1)`]
  })
}

test "a commit names the earliest step that's still missing, as it was first echoed"
    with scenarios {
  with_store(() => {
    result = run_steps(
      "begin t at a; get t b/x; kill b; get  t b/x; append t b/y one  two; get t  b/x; commit t;"
        + "start b; get t b/x; kill b; get t b/x; commit t;"
        + "start b; append t b/y one two; commit t; put t b/x v; get t b/x; commit t"
    )
    expect result.stdout.lines().filter_map(line => line.cut_text("t is missing a step: ").1)
      == ["get  t b/x", "append t b/y one  two", "get t b/x"]
    expect result.stdout.contains("t commits at")
  })
}

test "a refused clear stops the commit, even once its node is back" with scenarios {
  expect_transcript("""
    > begin w at west
      w begins at 1000.0
      window: west none, east (1000.0, 1010.*]
    > put w east/sea/1 x
      east/sea/1 will be "x" on commit
    > commit w
      w advances from 1000.0 to 1000.1: no earlier reads
      w commits at 1000.1
    > tick 20
      clocks: west 1020, east 1020; skew 0, within the limit of 10
    > kill east
      east is down
    > begin t at west
      t begins at 1020.0
      window: west none, east (1020.0, 1030.*]
    > clear t east/sea/
      refused: east is down
    > put t west/sea retired
      west/sea will be "retired" on commit
    > commit t
      refused: t is missing a step: clear t east/sea/
    > start east
      east is up, and its timestamps resume above 1000.1
    > commit t
      refused: t is missing a step: clear t east/sea/
    t was left open, and is aborted
    """)
}

test "one success makes up for two refusals" with scenarios {
  earlier_run = "begin w at west; put w east/sea/1 x; commit w"
  expect_transcript_after(earlier_run, """
    > tick 100
      clocks: west 1100, east 1100; skew 0, within the limit of 10
    > kill east
      east is down
    > begin t at west
      t begins at 1100.0
      window: west none, east (1100.0, 1110.*]
    > clear t east/sea/
      refused: east is down
    > clear t east/sea/
      refused: east is down
    > put t west/sea retired
      west/sea will be "retired" on commit
    > commit t
      refused: t is missing a step: clear t east/sea/
    > start east
      east is up, and its timestamps resume above 1000.1
    > clear t east/sea/
      first visit to east, whose timestamps have reached 1000.1
      east/sea/1 = "x" (version 1000.1)
      1 entry under east/sea/
      east/sea/1 will be nothing on commit
      window: west none, east none
    > commit t
      t advances from 1100.0 to 1100.1: 1 earlier read unchanged
      t commits at 1100.1
    """)
}

test "a refused begin can't be made up, but the name's next transaction starts afresh"
    with scenarios {
  expect_transcript("""
    > begin t at west
      t begins at 1000.0
      window: west none, east (1000.0, 1010.*]
    > put t west/a draft
      west/a will be "draft" on commit
    > begin t at west
      refused: t is already open
    > put t west/b 2
      west/b will be "2" on commit
    > commit t
      refused: t is missing a step: begin t at west
    > abort t
      t is aborted
    > begin t at west
      t begins at 1000.1
      window: west none, east (1000.1, 1010.*]
    > put t west/b 3
      west/b will be "3" on commit
    > commit t
      t advances from 1000.1 to 1000.2: no earlier reads
      t commits at 1000.2
    """)
}

test "only the same step makes one up, and it's named ahead of a node that's down" with scenarios {
  expect_transcript("""
    > kill east
      east is down
    > begin t at west
      t begins at 1000.0
      window: west none, east (1000.0, 1010.*]
    > put t east/note n
      east/note will be "n" on commit
    > append t east/log one
      refused: east is down
    > get t east/log
      refused: east is down
    > commit t
      refused: t is missing a step: append t east/log one
    > start east
      east is up, and its timestamps resume above 0.0
    > append t east/log two
      first visit to east, whose timestamps have reached 0.0
      east/log = nothing (no version)
      east/log will be "two" on commit
      window: west none, east none
    > commit t
      refused: t is missing a step: append t east/log one
    > append t east/log one
      east/log = "two" (own write)
      east/log will be "two one" on commit
      window: west none, east none
    > commit t
      refused: t is missing a step: get t east/log
    > get  t  east/log
      east/log = "two one" (own write)
      window: west none, east none
    > commit t
      t advances from 1000.0 to 1000.1: 1 earlier read unchanged
      t commits at 1000.1
    """)
}

test "a missing step stops a reader too, but no other transaction" with scenarios {
  earlier_run = "begin w at west; put w west/sea retired; commit w"
  expect_transcript_after(earlier_run, """
    > tick 100
      clocks: west 1100, east 1100; skew 0, within the limit of 10
    > kill east
      east is down
    > begin r at west
      r begins at 1100.0
      window: west none, east (1100.0, 1110.*]
    > begin u at west
      u begins at 1100.1
      window: west none, east (1100.1, 1110.*]
    > scan r */sea
      refused: east is down
    > scan r west/sea
      west/sea = "retired" (version 1000.1)
      1 entry under west/sea
      window: west none, east (1100.0, 1110.*]
    > commit r
      refused: r is missing a step: scan r */sea
    > put u west/c 1
      west/c will be "1" on commit
    > commit u
      u advances from 1100.1 to 1100.2: no earlier reads
      u commits at 1100.2
    > kill west
      west is down
      r began there, and is aborted
    > start west
      west is up, and its timestamps resume above 1100.1000
    > get r west/c
      refused: r isn't open
    > begin r at east
      refused: east is down
    > begin r at west
      r begins at 1100.1001
      window: west none, east (1100.1001, 1110.*]
    > commit r
      r commits at 1100.1001
    """)
}
