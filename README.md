# Reading Through Clock Doubt

`doubt` is a multiversion store on file-backed nodes whose clocks disagree by a known maximum. A
script interleaves transactions, skews the clocks and kills nodes, and the transcript explains each
decision. The nodes run in one process, and their clocks move only when the script moves them.

    stet build -o tmp/doubt
    tmp/doubt init tmp/catalog west east north --max-skew 10
    tmp/doubt run tmp/catalog examples/advance.txt
    tmp/doubt show tmp/catalog

In that script, a job begins at 1001.0, after an entry was committed at 1008.1 by a faster clock:

    > get job east/climate
      first visit to east, whose timestamps have reached 1008.1
      version 1008.1 of east/climate is in doubt: it's inside (1001.0, 1008.1]
      job advances from 1001.0 to 1008.1: 1 earlier read unchanged
      east/climate = "ready" (version 1008.1)
      window: west none, east none, north (1008.1, 1011.*]

examples/ also has a restart, a stale read with skew over the limit, and a dataset that's cleared by
its prefix. `show` lists every version.

**A reader can see one commit and miss an earlier one, if both finished after it began.** That holds
for `get` and `scan`, even with skew within the limit, as in examples/out-of-order.txt. To be sure of
seeing a commit, begin after it's acknowledged.

## Scripts
`run` reads a file, or else standard input. Each line is a step, or a comment that starts with `#`.
A key is `NODE/NAME`, and a value is the rest of its line. A prefix is `NODE/START`, or `*/START` for
every node. It covers each key there whose name begins with START, which is literal and may be empty.

| Step | What it does |
|-|-|
| `tick MS` | Moves every clock forward |
| `drift NODE MS` | Moves one clock, forward or back |
| `limit MS` | Sets the skew limit, from 0 to 10^18, for open and later transactions. It isn't saved, so each run starts with `init`'s |
| `begin T at NODE` | Begins the transaction T, by that node's clock |
| `get T KEY` | Reads |
| `put T KEY VALUE`, `delete T KEY` | Writes, unseen by others until T commits |
| `append T KEY VALUE` | Reads, and writes the old value, a space and VALUE, or just VALUE if there was none |
| `scan T PREFIX` | Lists and counts the entries under the prefix, with T's own writes, in `show`'s order |
| `clear T PREFIX` | Scans, and deletes each entry that it listed |
| `commit T`, `abort T` | Ends T |
| `kill NODE` | Drops the node's memory, and the transactions that began there |
| `start NODE` | Brings it back from its files |

**A transaction doesn't commit without its refused steps.** A `get`, `append`, `scan`, `clear` or
`begin` that's refused while T is open is *missing* from T, until the same step, spacing between words
aside, is given again and succeeds. Until then `commit T` is refused, even if T only reads, and names
the earliest. T stays open, and its other steps work. A refused `begin` can't be made up, so abort T.

    > commit t
      refused: t is missing a step: clear t east/sea/

The exit code is 1 if a step was refused, as when its node is down (the script goes on), 2 for a
mistake in the command or the script (nothing is run), and 3 if the store or the output failed.

**A commit that couldn't be saved may still take effect,** since the next `run` or `show` finishes it
if any node has it. The run stops with 3, and says so on standard error:

    doubt: node east: it can't be saved now: too_large
    doubt: t's commit at 1000.1001 may still take effect: check with show before repeating it

## Backups
**Copy a store whole, and only while no command is using it.** Even `show` can write to it. Restore it
whole too, from one backup.

A copy that's made during a run gets each node's log from a different moment. It may be refused as cut
short. Worse, it may open with no warning and have holes: a commit on east can be there without the
commit on west that it had read. Copying only some of the files, or mixing backups, can do the same.

If only layout.json is lost, repeat `init` as it was first given. It takes over the logs, and exits
with 3 if it would leave out a node that has records there, or whose log isn't sound.

## How it decides
A timestamp is `WALL.COUNT`: milliseconds, and a count within them. `1011.*` is all of 1011.

- A transaction's **window** on a node runs from its timestamp to its first timestamp plus the skew
  limit. It's cut short at the timestamp that the node had reached on the first visit.
- A `limit` step moves that end at once, up or down. But if skew was within the limit when the
  transaction began, the window still reaches the last commit that the node had then. In
  examples/limit.txt, `limit 2` leaves `east (1000.0, 1008.1], north (1000.0, 1002.*]`.
- A read that finds a version in the window rechecks the earlier reads. If none has changed by that
  version's timestamp, the transaction **advances** to it.
- Otherwise it **restarts**, with its window on that node closed, and repeats its steps so far.
- A **scan** is one read of all that its prefix covers, even keys that don't exist yet. It advances,
  or restarts, for the newest covered version that's in a window.
- A **commit** advances, or restarts, to a timestamp above any on the nodes that it touches.
- Each node saves a **ceiling** on its timestamps before it shows them, and resumes above it.

Those rules are in src/transaction.stet, src/job.stet and src/node.stet.

## What's proved, and what's tested
Proved for every step of a run, with any number of open transactions. These proofs are about what's
in memory. They assume that a killed node gets all its versions back from its files, and resumes at
or above its last timestamp. That part is only tested.
- If skew is within the limit when a transaction begins, none of its reads gets a version older than
  one that was committed by then, even after a restart, or on a node that was down at the time.
  That goes for every key that a scan covers, and whatever `limit` steps follow. Skew is how far the
  slowest clock is behind the highest reading so far, so setting every clock back counts as skew.
- A scan finds just the covered keys that have a value, counting the transaction's own writes. Unless
  the transaction restarts, no entry appears, vanishes or changes there, except by those writes.
- When a `clear` commits, nothing is left under its prefix except what was written after it in the
  same transaction.
- Unless the transcript reports a restart, a transaction's timestamp moves only if all its earlier
  reads are unchanged. A recheck fails only if one has changed, and a read that restarts closes the
  window on one of its nodes.
- No node's timestamps go back, and a transaction begins above all that its node has used. No
  version is lost, and once a key is read at a timestamp, no commit to it lands at or before that.
- A commit writes exactly what its steps would if they ran alone, after every earlier commit.
- An open transaction's read, write or commit is refused only if a node that it uses is down, or for
  a commit, if a step is missing. That leaves its timestamp, reads and writes as they were. A kill
  aborts just the transactions that began there.
- A step is missing from when it's refused until the same step succeeds, and only then. A commit with
  a step missing is refused, adds no version, and leaves its transaction open and unchanged. Which
  lines count as the same step, and which one the refusal names, is only tested.
- A `limit` step is never refused, has no records to save, and never advances, restarts or aborts a
  transaction. It gives each open one the new skew limit, and no other step changes that limit.
- Each new version and ceiling is among the step's records to save, and no node is left with a
  timestamp above its ceiling.

Proved on the way to and from the files:
- A step is printed only after the call to save its records has succeeded, and that call appends
  just those records, in order, and fails if an append does. That each goes to its own node's log is
  only tested.
- If that call fails for a commit, the step fails with an error that carries the transaction's name.
  The warning that's printed for it, and its timestamp, are only tested, by failing each change to
  the disk in a run.
- A node that's rebuilt from records has exactly their versions of its keys, and resumes above them
  all. Given records that were read intact, that fails only if their commits are out of order.

Checked at run time: no node takes on a timestamp that's ahead of every clock reading so far, a
restart moves its transaction forward, and a log has at least the records that it had when a run
last reached its end. **If a log is cut short, commits made since then can be lost with no warning.**

Only tested:
- That the logs give back what was saved, after a `kill` or in the next run: acknowledged commits
  last, timestamps don't go back, and a commit ends up on all its nodes or none. The tests use
  simulated kills, power cuts and disk faults, real kills, and logs that are cut short.
- What the transcript says, including each window and reason, and that each step reaches the right
  transaction and ends without a panic. Random scripts keep four transactions open at a time. A plain
  model predicts every line of them, in memory and on simulated files over several runs, and a
  separate audit judges the reads and explanations of those in memory by the rules.
- That a window is no wider than "How it decides" says, and so that a lower `limit` narrows it, and
  that nothing but a failed recheck restarts a transaction.
- That each run starts with the limit given to `init`.
- That `init` leaves out no node that has records, changes nothing when it refuses for that, and can
  be repeated with other names after an interruption.
- The order of a scan's lines, and which version in doubt or which change the transcript names.
- Parsing scripts, which nodes a prefix stands for, which clocks a step moves, what `show` lists,
  and the exit codes.

## Size
Every version is kept, in memory as well as on disk, and each node that a commit writes logs all of
that commit. Committing a million entries and reading them back took 7 s and 1.3 GB. Each advance
rechecks every earlier read, so a transaction that advanced on each of 10,000 reads took 2 s, and on
each of 40,000, 30 s. A `start` reads its node's whole log again.

A scan takes time for the keys that it covers, deleted ones included. Among 200,000 entries, 10,000
transactions that each scanned ten took 0.5 s in all. A node sorts its new names when a scan first
needs them, so the first scan after it starts takes about 1 s for each million.

A scan's recheck takes time, on each node, for those keys or for the versions that the advance passes
over, whichever are fewer. Committing 200,000 entries, scanning them and advancing 1,000 times took
under 2 s.
