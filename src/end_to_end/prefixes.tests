// The steps scan and clear.
import server/scenarios { CommandResult }
import ../main { run_steps, with_store }
import ./transcripts { expect_transcript, expect_transcript_after }

const sea_entries = "begin w at west; put w east/sea/2 b; put w east/sea/10 a; put w east/seal c;"
  + "put w west/sea/9 d; put w west/sky e; commit w"

test "a scan lists in show's order, with its own writes, and takes its start literally"
    with scenarios {
  expect_transcript("""
    > begin w at west
      w begins at 1000.0
      window: west none, east (1000.0, 1010.*]
    > put w east/sea/2 b
      east/sea/2 will be "b" on commit
    > put w east/sea/10 a
      east/sea/10 will be "a" on commit
    > put w east/seal c
      east/seal will be "c" on commit
    > put w west/sea/9 d
      west/sea/9 will be "d" on commit
    > put w west/sky e
      west/sky will be "e" on commit
    > commit w
      w advances from 1000.0 to 1000.1: no earlier reads
      w commits at 1000.1
    > tick 20
      clocks: west 1020, east 1020; skew 0, within the limit of 10
    > begin j at east
      j begins at 1020.0
      window: west (1020.0, 1030.*], east none
    > scan j */sea/
      first visit to west, whose timestamps have reached 1000.1
      west/sea/9 = "d" (version 1000.1)
      east/sea/10 = "a" (version 1000.1)
      east/sea/2 = "b" (version 1000.1)
      3 entries under */sea/
      window: west none, east none
    > put j east/sea/3 mine
      east/sea/3 will be "mine" on commit
    > delete j east/sea/2
      east/sea/2 will be nothing on commit
    > scan j east/
      east/sea/10 = "a" (version 1000.1)
      east/sea/3 = "mine" (own write)
      east/seal = "c" (version 1000.1)
      3 entries under east/
      window: west none, east none
    > scan j west/s*
      0 entries under west/s*
      window: west none, east none
    > abort j
      j is aborted
    """)
}

test "a deletion can be the version in doubt, and a prefix counts once, apart from a get"
    with scenarios {
  expect_transcript_after(sea_entries, """
    > tick 100
      clocks: west 1100, east 1100; skew 0, within the limit of 10
    > drift east 8
      clocks: west 1100, east 1108; skew 8, within the limit of 10
    > begin w at east
      w begins at 1108.0
      window: west (1108.0, 1118.*], east none
    > put w east/sea/4 new
      east/sea/4 will be "new" on commit
    > commit w
      w advances from 1108.0 to 1108.1: no earlier reads
      w commits at 1108.1
    > begin w at east
      w begins at 1108.2
      window: west (1108.2, 1118.*], east none
    > delete w east/sea/2
      east/sea/2 will be nothing on commit
    > delete w east/sea/10
      east/sea/10 will be nothing on commit
    > commit w
      w advances from 1108.2 to 1108.3: no earlier reads
      w commits at 1108.3
    > begin j at west
      j begins at 1100.0
      window: west none, east (1100.0, 1110.*]
    > scan j west/sky
      west/sky = "e" (version 1000.1)
      1 entry under west/sky
      window: west none, east (1100.0, 1110.*]
    > scan j west/sky
      west/sky = "e" (version 1000.1)
      1 entry under west/sky
      window: west none, east (1100.0, 1110.*]
    > get j west/sky
      west/sky = "e" (version 1000.1)
      window: west none, east (1100.0, 1110.*]
    > scan j */sea/
      first visit to east, whose timestamps have reached 1108.3
      version 1108.3 of east/sea/10 is in doubt: it's inside (1100.0, 1108.3]
      j advances from 1100.0 to 1108.3: 2 earlier reads unchanged
      west/sea/9 = "d" (version 1000.1)
      east/sea/4 = "new" (version 1108.1)
      2 entries under */sea/
      window: west none, east none
    > begin w at east
      w begins at 1108.4
      window: west (1108.4, 1118.*], east none
    > put w east/sea/5 late
      east/sea/5 will be "late" on commit
    > commit w
      w advances from 1108.4 to 1108.5: no earlier reads
      w commits at 1108.5
    > scan j east/sea/
      east/sea/4 = "new" (version 1108.1)
      version 1108.5 of east/sea/5 is ignored: it was written after the first visit to east
      1 entry under east/sea/
      window: west none, east none
    > commit j
      j commits at 1108.3
    """)
}

test "a new key under an earlier prefix forces a restart" with scenarios {
  expect_transcript("""
    > drift east 8
      clocks: west 1000, east 1008; skew 8, within the limit of 10
    > begin j at west
      j begins at 1000.0
      window: west none, east (1000.0, 1010.*]
    > scan j west/ice/
      0 entries under west/ice/
      window: west none, east (1000.0, 1010.*]
    > begin w at west
      w begins at 1000.1
      window: west none, east (1000.1, 1010.*]
    > put w west/ice/b 1
      west/ice/b will be "1" on commit
    > put w west/ice/a 1
      west/ice/a will be "1" on commit
    > commit w
      w advances from 1000.1 to 1000.2: no earlier reads
      w commits at 1000.2
    > begin w at east
      w begins at 1008.0
      window: west (1008.0, 1018.*], east none
    > put w east/ice/done yes
      east/ice/done will be "yes" on commit
    > commit w
      w advances from 1008.0 to 1008.1: no earlier reads
      w commits at 1008.1
    > scan j east/ice/
      first visit to east, whose timestamps have reached 1008.1
      version 1008.1 of east/ice/done is in doubt: it's inside (1000.0, 1008.1]
      j can't advance to 1008.1: it scanned west/ice/, where west/ice/a changed at 1000.2
      j restarts at 1008.1, and repeats 2 steps
      west/ice/a = "1" (version 1000.2)
      west/ice/b = "1" (version 1000.2)
      2 entries under west/ice/
      east/ice/done = "yes" (version 1008.1)
      1 entry under east/ice/
      window: west none, east none
    > commit j
      j commits at 1008.1
    """)
}

test "a clear that restarts deletes just what it finds then" with scenarios {
  earlier_run =
    "begin w at west; put w west/ice/a 1; put w west/ice/b 1; put w east/ice/done yes; commit w"
  expect_transcript_after(earlier_run, """
    > tick 100
      clocks: west 1100, east 1100; skew 0, within the limit of 10
    > begin j at west
      j begins at 1100.0
      window: west none, east (1100.0, 1110.*]
    > put j west/ice/c mine
      west/ice/c will be "mine" on commit
    > clear j */ice/
      first visit to east, whose timestamps have reached 1000.1
      west/ice/a = "1" (version 1000.1)
      west/ice/b = "1" (version 1000.1)
      west/ice/c = "mine" (own write)
      east/ice/done = "yes" (version 1000.1)
      4 entries under */ice/
      west/ice/a will be nothing on commit
      west/ice/b will be nothing on commit
      west/ice/c will be nothing on commit
      east/ice/done will be nothing on commit
      window: west none, east none
    > put j west/ice/a kept
      west/ice/a will be "kept" on commit
    > begin w at east
      w begins at 1100.1
      window: west (1100.1, 1110.*], east none
    > put w east/ice/more 1
      east/ice/more will be "1" on commit
    > delete w west/ice/b
      west/ice/b will be nothing on commit
    > commit w
      w advances from 1100.1 to 1100.2: no earlier reads
      w commits at 1100.2
    > commit j
      j can't advance to 1100.3: it scanned */ice/, where west/ice/b changed at 1100.2
      j restarts at 1100.3, and repeats 3 steps
      west/ice/c will be "mine" on commit
      west/ice/a = "1" (version 1000.1)
      west/ice/c = "mine" (own write)
      east/ice/done = "yes" (version 1000.1)
      east/ice/more = "1" (version 1100.2)
      4 entries under */ice/
      west/ice/a will be nothing on commit
      west/ice/c will be nothing on commit
      east/ice/done will be nothing on commit
      east/ice/more will be nothing on commit
      west/ice/a will be "kept" on commit
      j advances from 1100.3 to 1100.4: 1 earlier read unchanged
      j commits at 1100.4
    > begin k at west
      k begins at 1100.5
      window: west none, east (1100.5, 1110.*]
    > scan k */ice/
      first visit to east, whose timestamps have reached 1100.4
      west/ice/a = "kept" (version 1100.4)
      1 entry under */ice/
      window: west none, east none
    > commit k
      k commits at 1100.5
    """)
}

test "a clear that found nothing is rechecked, and only a covered key restarts it" with scenarios {
  expect_transcript("""
    > begin j at west
      j begins at 1000.0
      window: west none, east (1000.0, 1010.*]
    > clear j east/tmp/
      first visit to east, whose timestamps have reached 0.0
      0 entries under east/tmp/
      window: west none, east none
    > begin k at west
      k begins at 1000.1
      window: west none, east (1000.1, 1010.*]
    > clear k east/log/
      first visit to east, whose timestamps have reached 1000.0
      0 entries under east/log/
      window: west none, east none
    > begin w at east
      w begins at 1000.2
      window: west (1000.2, 1010.*], east none
    > put w east/tmp/1 x
      east/tmp/1 will be "x" on commit
    > commit w
      w advances from 1000.2 to 1000.3: no earlier reads
      w commits at 1000.3
    > commit j
      j can't advance to 1000.4: it scanned east/tmp/, where east/tmp/1 changed at 1000.3
      j restarts at 1000.4, and repeats 1 step
      east/tmp/1 = "x" (version 1000.3)
      1 entry under east/tmp/
      east/tmp/1 will be nothing on commit
      j advances from 1000.4 to 1000.5: 1 earlier read unchanged
      j commits at 1000.5
    > commit k
      k advances from 1000.1 to 1000.6: 1 earlier read unchanged
      k commits at 1000.6
    """)
}

test "a scan needs all of its nodes, and so does its job's commit" with scenarios {
  expect_transcript_after(sea_entries, """
    > tick 100
      clocks: west 1100, east 1100; skew 0, within the limit of 10
    > begin j at west
      j begins at 1100.0
      window: west none, east (1100.0, 1110.*]
    > kill east
      east is down
    > scan j */sky
      refused: east is down
    > start east
      east is up, and its timestamps resume above 1000.1
    > scan j */sky
      first visit to east, whose timestamps have reached 1000.1
      west/sky = "e" (version 1000.1)
      1 entry under */sky
      window: west none, east none
    > put j west/index sky
      west/index will be "sky" on commit
    > kill east
      east is down
    > commit j
      refused: east is down
    > start east
      east is up, and its timestamps resume above 1100.1000
    > commit j
      j advances from 1100.0 to 1100.1001: 1 earlier read unchanged
      j commits at 1100.1001
    """)
}

test "a prefix on an unknown node is a mistake in the script" with scenarios {
  with_store(() => {
    expect run_steps("begin j at a; scan j */; clear j south/sea/")
      == CommandResult { exit_code: 2, stderr: "doubt: line 3: there's no node called south\n" }
  })
}
