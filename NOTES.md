# Notes

## Open questions
- **What is the skew once a clock has been set back?** If all clocks jump back together they still
  agree, yet no window could cover what was committed before the jump. So skew is measured from the
  slowest clock to the furthest reading that any clock has shown.
- **What should happen when skew passes the limit?** Real nodes couldn't always tell. The script
  goes on, so that it can show the stale read, and the transcript warns of it.
- **Who repeats a restarted transaction?** The engine does, at once, from the steps that the script
  has given it so far. So a `put` is repeated as it was written, even if a `get` before it now finds
  another value. The alternative is to abort, and leave the retry to the script.
- **Is a key that was written again with the same value "unchanged"?** No. A recheck compares
  versions, which may cost a restart but never a wrong read.
- **How often will one transaction advance?** Each advance rechecks every earlier read, so the time
  grows with the square of that (README.md has figures). If it's tens of thousands of times, each
  node needs an index of its changes by timestamp.
- **How should a store with a damaged log be salvaged?** There's no command for it: restore the whole
  folder from one backup. If only layout.json is lost, `init` takes over the logs that it finds, and
  can't check that the nodes and the limit are the ones that the store had.

## Rules that must always hold
1. While skew stays within the limit, my transaction sees every commit that was acknowledged before
   it began.
2. My transaction's timestamp advances without a restart only if all its earlier reads are unchanged.
3. A node's timestamps never go backward, even after a kill.
4. What I read is one moment of the catalog: no later commit slips in beneath it, and my commit
   never overwrites a change that I should have seen.
5. An acknowledged commit is never lost, and any commit is on all of its nodes or on none.

## Other rules that a user would notice
- Clocks aren't saved. Each run starts with every node up, and every clock at the latest time that
  any node has used, or at 1000 if that's later. A down node's clock still ticks, and counts as skew.
- A clock's reading and the skew limit are from 0 to 10^18, so that their sum fits in 64 bits.
- A node's name has only a-z, 0-9, `-` and `_`. A store's nodes and limit never change.
- After a kill, a node's count may jump by up to 1000. Its wall time doesn't jump.
- A transaction that wrote nothing commits at its current timestamp, with no recheck. That may
  have come from another node, so the next to begin at its own node can have a lower one.
- A read or a commit is refused if a node that it needs is down, even just for a recheck. The
  transaction stays open and unchanged, so that's no first visit, and the step can be given again.
  `put`, `delete` and a read of the transaction's own write need no node until the commit.
- Transactions that are open when the script ends are aborted. A finished one's name can be reused.
- A commit that a crash or a disk failure cut off before its acknowledgment may or may not have
  happened. The next `run` or `show` finishes it if any node saved it.
- After a crash or a disk failure, a log may have to be copied before it's safe to read. Until the
  disk has room for that, `run` and `show` fail.
- A log that's missing, damaged or cut short stops the command. To tell the last, a run that reaches
  its end saves each log's count of records in counts.json, and exits with 3 if it can't, though its
  commits stand. Records that were added since then can be lost from a log's end unnoticed, unless
  that would leave a commit on only some of its nodes.
- One command uses a store at a time. A second fails at once.
