// Transactions that restart, and repeat their steps.
import server/scenarios { CommandResult, run_command, write_file }
import ../main { with_machine }
import ./transcripts { expect_transcript_on }

test "a restart works an append out again, and repeats a put as it was written" with scenarios {
  with_machine(() => {
    expect run_command("init db west east north --max-skew 10") == CommandResult {}
    write_file(
      "job.txt",
      """
        # A restart works an append out again, and repeats a put as it was written.
        drift east +8
        begin w at east
        put w east/sea run  #7 "final"
        commit w

        begin j at west
          append j west/log mine
          put j west/owner j
        begin w at west
        put w west/log theirs
        commit w
        get j east/sea
        commit j
        """,
    )
    expect run_command("run db job.txt") == CommandResult {
      stdout: """
        > drift east +8
          clocks: west 1000, east 1008, north 1000; skew 8, within the limit of 10
        > begin w at east
          w begins at 1008.0
          window: west (1008.0, 1018.*], east none, north (1008.0, 1018.*]
        > put w east/sea run  #7 "final"
          east/sea will be "run  #7 \\"final\\"" on commit
        > commit w
          w advances from 1008.0 to 1008.1: no earlier reads
          w commits at 1008.1
        > begin j at west
          j begins at 1000.0
          window: west none, east (1000.0, 1010.*], north (1000.0, 1010.*]
        > append j west/log mine
          west/log = nothing (no version)
          west/log will be "mine" on commit
          window: west none, east (1000.0, 1010.*], north (1000.0, 1010.*]
        > put j west/owner j
          west/owner will be "j" on commit
        > begin w at west
          w begins at 1000.1
          window: west none, east (1000.1, 1010.*], north (1000.1, 1010.*]
        > put w west/log theirs
          west/log will be "theirs" on commit
        > commit w
          w advances from 1000.1 to 1000.2: no earlier reads
          w commits at 1000.2
        > get j east/sea
          first visit to east, whose timestamps have reached 1008.1
          version 1008.1 of east/sea is in doubt: it's inside (1000.0, 1008.1]
          j can't advance to 1008.1: it read west/log, which changed at 1000.2
          j restarts at 1008.1, and repeats 3 steps
          west/log = "theirs" (version 1000.2)
          west/log will be "theirs mine" on commit
          west/owner will be "j" on commit
          east/sea = "run  #7 \\"final\\"" (version 1008.1)
          window: west none, east none, north (1008.1, 1010.*]
        > commit j
          j advances from 1008.1 to 1008.2: 2 earlier reads unchanged
          j commits at 1008.2

        """,
    }

    expect run_command("show db").stdout.lines() == [
      `west/log = "theirs" (version 1000.2)`,
      `west/log = "theirs mine" (version 1008.2)`,
      `west/owner = "j" (version 1008.2)`,
      `east/sea = "run  #7 \"final\"" (version 1008.1)`,
    ]
  })
}

test "a repeated read can cause another restart, once a higher limit has widened its window"
    with scenarios {
  expect_transcript_on(["west", "east", "north"], """
    > begin j at west
      j begins at 1000.0
      window: west none, east (1000.0, 1010.*], north (1000.0, 1010.*]
    > get j west/index
      west/index = nothing (no version)
      window: west none, east (1000.0, 1010.*], north (1000.0, 1010.*]
    > begin w at west
      w begins at 1000.1
      window: west none, east (1000.1, 1010.*], north (1000.1, 1010.*]
    > put w west/index one
      west/index will be "one" on commit
    > commit w
      w advances from 1000.1 to 1000.2: no earlier reads
      w commits at 1000.2
    > drift east 20
      clocks: west 1000, east 1020, north 1000; skew 20, OVER the limit of 10
    > drift north 30
      clocks: west 1000, east 1020, north 1030; skew 30, OVER the limit of 10
    > begin w at east
      w begins at 1020.0
      warning: skew is over the limit, so w may miss earlier commits
      window: west (1020.0, 1030.*], east none, north (1020.0, 1030.*]
    > put w east/x ready
      east/x will be "ready" on commit
    > commit w
      w advances from 1020.0 to 1020.1: no earlier reads
      w commits at 1020.1
    > begin w at north
      w begins at 1030.0
      warning: skew is over the limit, so w may miss earlier commits
      window: west (1030.0, 1040.*], east (1030.0, 1040.*], north none
    > put w north/x ready
      north/x will be "ready" on commit
    > commit w
      w advances from 1030.0 to 1030.1: no earlier reads
      w commits at 1030.1
    > get j north/x
      first visit to north, whose timestamps have reached 1030.1
      version 1030.1 of north/x is ignored: it's past the skew limit, 1010.*
      north/x = nothing (no version)
      window: west none, east (1000.0, 1010.*], north (1000.0, 1010.*]
    > get j east/x
      first visit to east, whose timestamps have reached 1020.1
      version 1020.1 of east/x is ignored: it's past the skew limit, 1010.*
      east/x = nothing (no version)
      window: west none, east (1000.0, 1010.*], north (1000.0, 1010.*]
    > begin w at east
      w begins at 1020.2
      warning: skew is over the limit, so w may miss earlier commits
      window: west (1020.2, 1030.*], east none, north (1020.2, 1030.*]
    > put w west/index two
      west/index will be "two" on commit
    > commit w
      w advances from 1020.2 to 1020.3: no earlier reads
      w commits at 1020.3
    > limit 40
      clocks: west 1000, east 1020, north 1030; skew 30, within the limit of 40
      j's window: west none, east (1000.0, 1020.1], north (1000.0, 1030.1]
    > get j east/x
      version 1020.1 of east/x is in doubt: it's inside (1000.0, 1020.1]
      j can't advance to 1020.1: it read west/index, which changed at 1000.2
      j restarts at 1020.1, and repeats 4 steps
      version 1020.3 of west/index is ignored: it was written after the first visit to west
      west/index = "one" (version 1000.2)
      version 1030.1 of north/x is in doubt: it's inside (1020.1, 1030.1]
      j can't advance to 1030.1: it read west/index, which changed at 1020.3
      j restarts at 1030.1, and repeats 4 steps
      west/index = "two" (version 1020.3)
      north/x = "ready" (version 1030.1)
      east/x = "ready" (version 1020.1)
      east/x = "ready" (version 1020.1)
      window: west none, east none, north none
    > commit j
      j commits at 1030.1
    """)
}

test "of two that append to one key, the second restarts at its commit" with scenarios {
  expect_transcript_on(["west", "east", "north"], """
    > begin a at west
      a begins at 1000.0
      window: west none, east (1000.0, 1010.*], north (1000.0, 1010.*]
    > begin b at east
      b begins at 1000.0
      window: west (1000.0, 1010.*], east none, north (1000.0, 1010.*]
    > append a north/queue a
      first visit to north, whose timestamps have reached 0.0
      north/queue = nothing (no version)
      north/queue will be "a" on commit
      window: west none, east (1000.0, 1010.*], north none
    > append b north/queue b
      first visit to north, whose timestamps have reached 1000.0
      north/queue = nothing (no version)
      north/queue will be "b" on commit
      window: west (1000.0, 1010.*], east none, north none
    > delete b west/owner
      west/owner will be nothing on commit
    > commit b
      b advances from 1000.0 to 1000.1: 1 earlier read unchanged
      b commits at 1000.1
    > commit a
      a can't advance to 1000.2: it read north/queue, which changed at 1000.1
      a restarts at 1000.2, and repeats 1 step
      north/queue = "b" (version 1000.1)
      north/queue will be "b a" on commit
      a advances from 1000.2 to 1000.3: 1 earlier read unchanged
      a commits at 1000.3
    > tick 20
      clocks: west 1020, east 1020, north 1020; skew 0, within the limit of 10
    > begin r at north
      r begins at 1020.0
      window: west (1020.0, 1030.*], east (1020.0, 1030.*], north none
    > get r west/owner
      first visit to west, whose timestamps have reached 1000.3
      west/owner = nothing (version 1000.1)
      window: west none, east (1020.0, 1030.*], north none
    > get r north/queue
      north/queue = "b a" (version 1000.3)
      window: west none, east (1020.0, 1030.*], north none
    > commit r
      r commits at 1020.0
    """)
}
