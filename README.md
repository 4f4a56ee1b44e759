# Reading Through Clock Doubt

`doubt` is a multiversion store on file-backed nodes whose clocks disagree by a known maximum. A
script interleaves transactions, skews the clocks and kills nodes, and the transcript explains each
decision. The nodes run in one process, and their clocks move only when the script moves them.

    stet build -o tmp/doubt
    tmp/doubt init tmp/catalog west east north --max-skew 10
    tmp/doubt run tmp/catalog examples/advance.txt
    tmp/doubt show tmp/catalog

In that script, a job begins at 1001.0, after an entry was committed at 1008.1 by a faster clock:

    > get job east/climate
      first visit to east, whose timestamps have reached 1008.1
      version 1008.1 of east/climate is in doubt: it's inside (1001.0, 1008.1]
      job advances from 1001.0 to 1008.1: 1 earlier read unchanged
      east/climate = "ready" (version 1008.1)
      window: west none, east none, north (1008.1, 1011.*]

examples/ also has a restart, and a stale read with skew over the limit. `show` lists every version.

## Scripts
`run` reads a file, or else standard input. Each line is a step, or a comment that starts with `#`.
A key is `NODE/NAME`, and a value is the rest of its line.

| Step | What it does |
|-|-|
| `tick MS` | Moves every clock forward |
| `drift NODE MS` | Moves one clock, forward or back |
| `begin T at NODE` | Begins the transaction T, by that node's clock |
| `get T KEY` | Reads |
| `put T KEY VALUE`, `delete T KEY` | Writes, unseen by others until T commits |
| `append T KEY VALUE` | Reads, and writes the old value, a space and VALUE, or just VALUE if there was none |
| `commit T`, `abort T` | Ends T |
| `kill NODE` | Drops the node's memory, and the transactions that began there |
| `start NODE` | Brings it back from its files |

The exit code is 1 if a step was refused, as when its node is down (the script goes on), 2 for a
mistake in the command or the script (nothing is run), and 3 if the store or the output failed.

## How it decides
A timestamp is `WALL.COUNT`: milliseconds, and a count within them. `1011.*` is all of 1011.

- A transaction's **window** on a node runs from its timestamp to its first timestamp plus the skew
  limit. It's cut short at the timestamp that the node had reached on the first visit.
- A read that finds a version in the window rechecks the earlier reads. If none has changed by that
  version's timestamp, the transaction **advances** to it.
- Otherwise it **restarts**, with its window on that node closed, and repeats its steps so far.
- A **commit** advances, or restarts, to a timestamp above any on the nodes that it touches.
- Each node saves a **ceiling** on its timestamps before it shows them, and resumes above it.

Those rules are in src/transaction.stet, src/job.stet and src/node.stet.

## What's proved, and what's tested
Proved, for each call of the engine's core:
- If skew is within the limit when a transaction begins, every version on the nodes that are up is
  at or before its timestamp, or in its window. Reads and restarts keep that true, and a read that
  isn't sent back gets the newest of those versions of its key, or a newer one.
- A read or a commit moves the timestamp only if no earlier read has a new version in between, and
  asks for a restart only if one has.
- A commit adds all of its writes in memory or none, above every timestamp on their nodes, and only
  if nothing that it read has been written since.
- A running node's timestamps only rise. Whenever they've passed its ceiling, it hands over a new
  one to save, and a node that's rebuilt from records resumes above them all.
- A step is printed only after its call to save has succeeded.

Checked at run time: no node takes on a timestamp that's ahead of every clock reading so far.

Only tested:
- That those pieces add up over a whole script: repeating steps after a restart, versions coming
  back with a killed node, and what the transcript says. An independent audit reads the transcripts
  of random scripts, with four transactions open at a time.
- Everything about files: that acknowledged commits and ceilings last, and that a commit ends up on
  all its nodes or none, through simulated kills, power cuts and disk faults, and real kills.
- Parsing scripts, and moving the clocks as they say.

## Size
Every version is kept, in memory as well as on disk, and each node that a commit writes logs all of
that commit. Committing a million entries and reading them back took 7 s and 1.2 GB. Each advance
rechecks every earlier read, so a transaction that advanced on each of 10,000 reads took 3 s.
