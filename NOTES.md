# Notes

## Rules that must always hold
1. If skew was within the limit when my transaction began, it sees every commit that was acknowledged
   before then, in a scan as in a `get`. No later `limit` step hides one, even if the new limit is OVER.
2. My transaction's timestamp advances without a restart only if all its earlier reads are unchanged.
3. A node's timestamps never go backward, even after a kill.
4. What I read is one moment of the catalog. Unless my transaction restarts, no entry appears, vanishes
   or changes at a key that I've read or under a prefix that I've scanned, except by my own writes. No
   later commit slips in beneath my reads, and my commit never overwrites a change that I should have
   seen.
5. An acknowledged commit is never lost, and any commit is on all of its nodes or on none.
6. When my `clear` commits, nothing is left under its prefix except what I wrote after it.
7. A `limit` step itself never advances, restarts or aborts my transaction. It changes nothing in the
   store's files, so my next run starts with the store's own limit.
8. My transaction never commits while one of its refused steps is missing.
9. If saving my commit fails, I'm told that it may still take effect.
10. `init` never leaves out a node that has records in the folder.

## Other rules that a user would notice
Clocks and nodes:
- Clocks aren't saved. Each run starts with every node up, and every clock at the latest time that
  any node has used, or at 1000 if that's later. A down node's clock still ticks, and counts as skew.
- A clock's reading is from 0 to 10^18, as the skew limit is, so that their sum fits in 64 bits.
- A node's name has only a-z, 0-9, `-` and `_`. A store's nodes never change.
- After a kill, a node's count may jump by up to 1000. Its wall time doesn't jump.
- A `limit` step prints the clocks' line, which says OVER if the present skew is above the new limit,
  and then each open transaction's window, in order of name.
- A version that's "past the skew limit" always names the transaction's first timestamp plus the
  present limit, even if its window reaches further.

Transactions:
- The engine repeats a restarted transaction at once. A `put` is repeated as it was written, even if a
  `get` before it now finds another value. `append`, `scan` and `clear` look afresh, so `clear` deletes
  just what it finds then.
- A recheck compares versions, so a key that was written again with the same value has changed. If
  it fails, it names the first-made read that changed.
- A transaction with no write and no `clear` commits at its current timestamp, with no recheck. That
  may have come from another node, so the next to begin at its own node can have a lower one. One
  with a `clear` commits as a writer does, even if it found nothing.
- A read or a commit is refused if a node that it needs is down, even just for a recheck, and a refused
  read is no first visit. `put`, `delete` and a `get` of the transaction's own write need no node until
  the commit.
- One success makes up for all of a step's refusals so far, and a restart's repeat makes up for none.
  The spacing that's ignored includes that inside an `append`'s value.
- A missing step is reported ahead of a down node, in the words of its earliest refusal that hasn't
  been made up.
- Transactions that are open when the script ends are aborted. A finished one's name can be reused,
  and the new one starts with no step missing.

Prefixes:
- A scan reads each of its prefix's nodes, even one with nothing covered. It needs them all up, as do
  later rechecks, and a writer's commit lands above them all. A refusal names the first that's down,
  in the store's order.
- A scan's one version in doubt can be a deletion. Each version is judged by its own node's window,
  and ties go to the first key in `show`'s order.
- Each distinct prefix, as it's written, is one earlier read, apart from any `get`. It has changed if
  any covered key has, even a new one. A failed recheck names its earliest change, with ties in
  `show`'s order.
- A transaction's own writes narrow neither a scan's recheck nor its doubt.

Files:
- The warning that a commit may still take effect is given even if no node got the commit. It isn't
  given by a later `run` or `show` that can't finish the commit, since the logs have no names of
  transactions, or for a commit that was saved but couldn't be printed.
- After a crash or a disk failure, a log may have to be copied before it's safe to read. Until the
  disk has room for that, `run` and `show` fail.
- A log that's missing, damaged or cut short stops the command. To tell the last, a run that reaches
  its end saves each log's count of records in counts.json, and exits with 3 if it can't, though its
  commits stand. A loss of later records is noticed only if it would leave a commit on some of its
  nodes and not on others.
- When `init` takes over logs, it can't check the limit, the order of the nodes, or a node whose log
  is gone.
- When `init` refuses to leave nodes out, it names each of them. A log that counts.json shows to be cut
  short isn't sound, and what an interrupted `init` left is. By rule 5, a node also has records if
  another's log has a commit that writes to it, so it can't be left out unless all logs can be read.
- One command uses a store at a time. A second fails at once.
