# Reading Through Clock Doubt

A computing center keeps its catalog of datasets on several nodes, whose clocks disagree by up to a
known limit. **A job must see every catalog entry that was finished before the job started,** even if
a fast clock makes that entry look as if it was written later.

`doubt` is a store that keeps this promise, and explains how it does. You give it a script that runs
transactions, sets the clocks apart and kills nodes, and it prints a transcript of each decision. It
keeps every version of every entry in files. The nodes all run in one process, and their clocks move
only when the script moves them.

## A first run
These commands build the program, make a store of three nodes whose clocks may disagree by 10 ms, and
run a script on it:

    stet build -o tmp/doubt
    tmp/doubt init tmp/catalog west east north --max-skew 10
    tmp/doubt run tmp/catalog examples/advance.txt

This is the script. Every clock starts at 1000, and its first step puts east's 8 ms ahead.

    # An entry is finished on a node with a fast clock. A job that starts afterward still sees it.
    drift east +8
    begin ingest at east
    put ingest east/climate ready
    commit ingest

    tick 1
    begin job at west
    get job west/genome
    get job east/climate
    commit job

The transcript uses two terms. A **timestamp** such as `1008.1` is a clock's reading in milliseconds,
and a count within that millisecond. `1011.*` is the end of millisecond 1011. A transaction's
**window** on a node is the span of timestamps that are later than its own, but that might belong to
a commit made before it began. `(1001.0, 1011.*]` is all that's after 1001.0, up to the end of 1011.

    > drift east +8
      clocks: west 1000, east 1008, north 1000; skew 8, within the limit of 10
    > begin ingest at east
      ingest begins at 1008.0
      window: west (1008.0, 1018.*], east none, north (1008.0, 1018.*]
    > put ingest east/climate ready
      east/climate will be "ready" on commit
    > commit ingest
      ingest advances from 1008.0 to 1008.1: no earlier reads
      ingest commits at 1008.1
    > tick 1
      clocks: west 1001, east 1009, north 1001; skew 8, within the limit of 10
    > begin job at west
      job begins at 1001.0
      window: west none, east (1001.0, 1011.*], north (1001.0, 1011.*]
    > get job west/genome
      west/genome = nothing (no version)
      window: west none, east (1001.0, 1011.*], north (1001.0, 1011.*]
    > get job east/climate
      first visit to east, whose timestamps have reached 1008.1
      version 1008.1 of east/climate is in doubt: it's inside (1001.0, 1008.1]
      job advances from 1001.0 to 1008.1: 1 earlier read unchanged
      east/climate = "ready" (version 1008.1)
      window: west none, east none, north (1008.1, 1011.*]
    > commit job
      job commits at 1008.1

The job begins at 1001.0, so the entry at 1008.1 seems to lie in its future. But that version is
inside the job's window on east, which puts it **in doubt**. The job checks that what it has already
read is unchanged, moves its own timestamp up to 1008.1, and sees the entry.

`tmp/doubt show tmp/catalog` then lists every version in the store:

    east/climate = "ready" (version 1008.1)

examples/ has more scripts, each with its transcript on a new store like this one. They show a
restart, a stale read with skew over the limit, a change of the limit, and a dataset that's cleared
by its prefix.

**A reader can see one commit and miss an earlier one, if both finished after it began.** That holds
for `get` and `scan`, even with skew within the limit, as in examples/out-of-order.txt. To be sure of
seeing a commit, begin after it's acknowledged, which is when the transcript says that it commits.

## Scripts
`run` reads a file, or else standard input. Each line is a step, or a comment that starts with `#`.
A key is `NODE/NAME`, and a value is the rest of its line. A prefix is `NODE/START`, or `*/START` for
every node. It covers each key there whose name begins with START, which is literal and may be empty.

| Step | What it does |
|-|-|
| `tick MS` | Moves every clock forward |
| `drift NODE MS` | Moves one clock, forward or back |
| `limit MS` | Sets the skew limit, from 0 to 10^18, for open and later transactions. It isn't saved, so each run starts with `init`'s |
| `begin T at NODE` | Begins the transaction T, by that node's clock |
| `get T KEY` | Reads |
| `put T KEY VALUE`, `delete T KEY` | Writes, unseen by others until T commits |
| `append T KEY VALUE` | Reads, and writes the old value, a space and VALUE, or just VALUE if there was none |
| `scan T PREFIX` | Lists and counts the entries under the prefix, with T's own writes, in `show`'s order |
| `clear T PREFIX` | Scans, and deletes each entry that it listed |
| `commit T`, `abort T` | Ends T |
| `kill NODE` | Drops the node's memory, and the transactions that began there |
| `start NODE` | Brings it back from its files |

**A transaction doesn't commit without its refused steps.** A `get`, `append`, `scan`, `clear` or
`begin` that's refused while T is open is *missing* from T, until the same step, spacing between
words aside, is given again and succeeds. Until then `commit T` is refused, even if T only reads,
and names the earliest. T stays open, and its other steps work. A refused `begin` can't be made up,
so abort T.

    > commit t
      refused: t is missing a step: clear t east/sea/

The exit code is 1 if a step was refused, as when its node is down (the script goes on), 2 for a
mistake in the command or the script (nothing is run), and 3 if the store or the output failed.

**A commit that couldn't be saved may still take effect,** and so may one that a crash cut off, since
the next `run` or `show` finishes it if any node has it. If saving fails, the run stops with 3, and
says so on standard error:

    doubt: node east: it can't be saved now: too_large
    doubt: t's commit at 1000.1001 may still take effect: check with show before repeating it

## How it decides
- **Skew** is how far the slowest clock is behind the highest reading that any clock has shown, so
  setting every clock back counts as skew. If it passes the limit, the script goes on, but the
  transcript warns that a transaction which begins then may miss earlier commits.
- A transaction's **window** on a node runs from its timestamp to its first timestamp plus the skew
  limit. It's cut short at the timestamp that the node had reached on the transaction's first visit.
- A `limit` step moves the ends of open windows at once, up or down, but never past a first visit.
  And if skew was within the limit when a transaction began, its window still reaches the last commit
  that the node had then, even if the node was down. In examples/limit.txt, `limit 2` leaves
  `east (1000.0, 1008.1], north (1000.0, 1002.*]`.
- A read that finds a version in the window rechecks the earlier reads. If none has changed by that
  version's timestamp, the transaction **advances** to it.
- Otherwise it **restarts**, with its window on that node closed, and repeats its steps so far.
- A **scan** is one read of all that its prefix covers, even keys that don't exist yet. It advances,
  or restarts, for the newest covered version that's in a window.
- A **commit** advances, or restarts, to a timestamp above any on the nodes that it touches.
- Each node saves a **ceiling** on its timestamps before it shows them, and resumes above it.

## Looking after a store
**Copy a store whole, and only while no command is using it.** Even `show` can write to it. Restore it
whole too, from one backup. That is the only cure for a damaged log.

A copy that's made during a run gets each node's log from a different moment. It may be refused as
cut short. Worse, it may open with no warning and have holes: a commit on east can be there without
the commit on west that it had read. Copying only some of the files, or mixing backups, can do the
same.

If only layout.json is lost, repeat `init` as it was first given. It takes over the logs, and exits
with 3 if it would leave out a node that has records there, or whose log isn't sound.

**Leave the folders in nodes/ where they are.** A log isn't checked to be its node's own, so two
folders that are swapped by hand can go unnoticed, and their entries then seem to be gone. A node's
folder also can't be a link out of the store, as it might be to give the node its own disk. Every
command then exits with 3.

## What's proved, and what's only tested
The proofs about transactions hold for every step of a run, with any number of transactions open, but
they're about what's in memory. **They assume that a killed node gets all its versions back from its
files, and resumes at or above its last timestamp.** That part is only tested.

### A job sees what was finished before it started
It's proved that if skew is within the limit when a transaction begins, none of its reads gets a version
older than one that was committed by then. That holds after a restart, on a node that was down at the
time, for every key that a scan covers, and whatever `limit` steps follow.

It's also proved that a `limit` step is never refused, has no records to save, and never advances,
restarts or aborts a transaction. It gives each open one the new skew limit, and no other step
changes that limit.

It's only tested that a window is no wider than "How it decides" says, and so that a lower `limit`
narrows it, and that each run starts with the limit given to `init`.

### What a transaction has read stays true
These are proved:
- Unless the transcript reports a restart, a transaction's timestamp moves only if all its earlier
  reads are unchanged. A recheck fails only if one has changed, and a read that restarts closes the
  window on one of its nodes.
- Once a key is read at a timestamp, no commit to it lands at or before that.
- A scan finds just the covered keys that have a value, counting the transaction's own writes. Unless
  the transaction restarts, no entry appears, vanishes or changes there, except by those writes.

The program checks as it runs that a restart moves its transaction forward. It's only tested that
nothing but a failed recheck restarts one, and that a scan's lines are in order.

### A commit does what its steps say, or is refused
These are proved:
- A commit writes exactly what its steps would if they ran alone, after every earlier commit.
- When a `clear` commits, nothing is left under its prefix except what was written after it in the
  same transaction.
- A step is missing from when it's refused until the same step succeeds, and only then. A commit with
  a step missing is refused, adds no version, and leaves its transaction open and unchanged.
- An open transaction's read, write or commit is refused only if a node that it uses is down, or for
  a commit, if a step is missing. That leaves its timestamp, reads and writes as they were.
- A kill aborts just the transactions that began on that node.

Which lines count as the same step, and which missing step a refusal names, are only tested.

### Commits last, and timestamps never go back
These are proved:
- In memory, no version is lost, no node's timestamps go back, and a transaction begins above all that
  its node has used.
- Each new version and ceiling is among the step's records to save, and no node is left with a
  timestamp above its ceiling.
- A step is printed only after the call to save its records has succeeded. That call appends just those
  records, in order, and fails if an append does.
- If that call fails for a commit, the step fails with an error that carries the transaction's name.
- A node that's rebuilt from records has exactly their versions of its keys, and resumes above them
  all. Given records that were read intact, that fails only if their commits are out of order.

The program checks as it runs that no node takes on a timestamp that's ahead of every clock reading
so far, and that a log has at least the records that it had when a run last reached its end. **If a
log is cut short, commits made since then can be lost with no warning.**

These are only tested:
- Each record goes to its own node's log, and the logs give back what was saved, after a `kill` or in
  the next run. So acknowledged commits last, timestamps don't go back, and a commit ends up on all its
  nodes or none. The tests use simulated kills, power cuts and disk faults, real kills, and logs that
  are cut short.
- The warning for a commit that couldn't be saved is printed, with the right timestamp. The test fails
  each change to the disk in a run.
- `init` leaves out no node that has records, changes nothing when it refuses for that, and can be
  repeated with other names after an interruption.

### The script is understood, and the transcript is true
What the transcript says is only tested, including each window and reason, and which version in doubt
or which change it names. So is that each step reaches the right transaction and ends without a panic.
Random scripts keep four transactions open at a time. A plain model predicts every line of them, in
memory and on simulated files over several runs, and a separate audit judges the reads and explanations
of those in memory by the rules.

The parsing of scripts, which nodes a prefix stands for, which clocks a step moves, what `show`
lists, and the exit codes are only tested too.

## Size and speed
Every version is kept, in memory as well as on disk, and each node that a commit writes logs all of
that commit. Committing a million entries and reading them back took 7 s and 1.3 GB. A `start` reads
its node's whole log again.

Each advance rechecks every earlier read, so a transaction's time grows with the square of how often
it advances. One that advanced on each of 10,000 reads took 2 s, and on each of 40,000, 30 s.

A scan takes time for the keys that it covers, deleted ones included. Among 200,000 entries, 10,000
transactions that each scanned ten took 0.5 s in all. A node sorts its new names when a scan first
needs them, so the first scan after it starts takes about 1 s for each million.

A scan's recheck takes time, on each node, for those keys or for the versions that the advance passes
over, whichever are fewer. Committing 200,000 entries, scanning them and advancing 1,000 times took
under 2 s.

## Working on it
`stet prove` proves the claims, and `stet test --scripts` runs the tests. NOTES.md has the numbered rules
that the code cites, and the finer points that this page leaves out.

The decisions are made in src/transaction.stet, src/job.stet and src/node.stet. src/runner.stet
carries out a script's steps, and src/store.stet keeps the files. Each module's tests are beside it,
those in src/end_to_end/ run the whole command on a simulated machine, and those in test/ run the
built program. src/serial.stet, src/model.tests and src/audit.tests restate the rules on purpose, to
check the engine, so don't merge them with it or with each other.
