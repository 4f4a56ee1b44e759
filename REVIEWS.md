# Reviews

## 2027-01-08, at 9207856: no bug found
Tried on the built program:
- About 5,000 random scripts of 500 steps, on one to four nodes, with up to six transactions open,
  frequent `limit` steps, kills, and three runs to a store. A new checker agreed with each read, scan,
  advance and commit, each window after a `limit`, and `show`.
- 400 runs under a real kill or a file size limit. No acknowledged commit was lost, none was left in
  part, and no node's timestamps went back.
- A log cut, zeroed or changed at each byte, removed, or replaced during a run. A store behind a link,
  inside another, used by two commands, and piped into itself. A full output device.
- Control characters, odd spaces and byte-order marks in scripts, and odd numbers for `limit`.
- A 300 MB value, 2,000 nodes, 200,000 open transactions, 50,000 versions of a key, a `clear` of
  500,000, and 100,000 `limit` steps in a large transaction. Each took under 4 s.

### For the owner to decide
These could hurt a user, worst first. README.md or NOTES.md allows all but the last two.
1. **A restart repeats a `put` whose reason has gone.** a and b each `get east/owner`, find nothing,
   and `put` their own name. b commits. a restarts, reads "b", overwrites it and commits, with exit 0.
   The transcript shows that, but the script has no chance to abort.
2. **After a killed run, a log can lose its end unnoticed.** A run committed east/b at 1000.1002 and
   was killed, and `show` listed the entry. East's log was then cut back to where the run before had
   ended. The next run found no east/b and issued 1000.1001 a second time, with no warning.
3. **A reader can see a "done" marker without its data,** if both were committed after it began. In
   examples/out-of-order.txt, the scan lists east/sea/done and not the earlier west/sea/data.
4. **`init` after a lost layout.json can hide a node.** With `west eats` for `west east`, it succeeds,
   and `show` and `scan t */` leave out east's entries with no warning. East's log is still there.
5. **A prefix that's used as a queue gets slower for good,** since scans take time for deleted keys.
   10,000 transactions that each `clear t east/q/` and put one new name there took 15 s, and 30,000
   took 3 minutes, though the prefix never had more than one entry.
6. **One large scan makes every later advance slow.** A job that scanned a million entries, and then
   read 1,000 in doubt, oldest first, took over 4 minutes. Newest first, it took 3 s.
7. **One mistyped clock step lasts for ever.** After `drift east 999999999999999000` and
   `begin t at east` on a new store, later runs start at 10^18, and even `tick 1` is refused.
8. **A log isn't checked to be its node's own.** With two nodes' folders swapped by hand, and as many
   records in each, `show` lists nothing and exits with 0. With unequal counts, it's refused.

NOTES.md's two open questions, on a lower `limit`, still need an answer. The program does as it says.

## 2027-01-08, a second review, at faaa755: no bug found
Tried on the built program, where the review above didn't look:
- About 4,000 injected faults: an error, once or from then on, at each open, read, write, sync,
  truncation, rename and lock, and a kill at each call that changes the disk. They covered `init`,
  `run`, and a `run` or `show` that finishes a half-saved commit. Every store opened again. Nothing
  that was acknowledged or read was lost, no commit was left in part, and no timestamp went back.
- 300 stores made by the builds from before `scan` (43af2ae) and before `limit` (63da3b3), with up to
  12 nodes and 12 transactions. Each opened, and two more random scripts gave the old transcripts.
- Every Unicode character in a value, and all but the spaces in a name, through a kill, a scan and
  `show`. Values of zero bytes, or like a log's own framing. One commit of 2.2 GB, and its reopening.
- Odd store paths, node names such as `__proto__` and `--`, and `--max-skew` past 2^53. Scripts from a
  terminal or a half-read file, non-blocking pipes, closed standard streams, and six signals.
- 100,000 scans or clears among one transaction's puts, 100,000 names of 2 KB, and a restart of
  300,000 steps, each under 4 s. 30,000 open transactions that all wrote one key took 6 s.

### For the owner to decide
These could hurt a user too, worst first. README.md or NOTES.md allows all but 2 and 7.
1. **A transaction commits without its refused steps.** With east/sea/1 stored and east killed,
   `clear t east/sea/` is refused, but `put t west/sea retired` and `commit t` succeed. The dataset is
   marked as retired, and is still there. Likewise, if a second `begin t` is refused, the steps after
   it join the first t, and commit its writes too. The run exits with 1, but the commit stands.
2. **A backup that's copied during a run may be useless, or have holes.** NOTES.md's cure for damage is
   a backup, and nothing says to take it between runs. On a store of 100,000 entries, 18 of 20 copies
   by `cp -a` were refused as cut short, when each commit wrote both nodes. When each wrote one, all
   20 opened with no warning, but 16 had commits on east and lacked those on west that they had read.
3. **A commit that's reported as unsaved can still happen.** t appends to west/x and east/x, and the
   disk fills at east's part of the commit. The run says "node east: it can't be saved now: full", and
   exits with 3. The next run finishes the commit without saying so, and a retry appends twice.
4. **Exit 0 doesn't mean that all was committed or fresh.** A script that ends before its `commit`
   exits with 0, as does one that misses a commit with skew over the limit. Only the transcript tells.
5. **A wide commit costs its whole size on each node.** A million entries in one commit took 23 MB of
   disk on one node, and reopened in 1 s and 0.5 GB. Spread over 64 nodes, they took 1.6 GB, and
   reopened in 29 s and 8.7 GB.
6. **Each `start` reads the whole log.** With a million entries, 100 kills and starts took a minute.
7. **A node's folder can't be a link out of the store,** as it might be to give the node its own disk.
   `init`, `run` and `show` all exit with 3, and the message says to edit package.stet.
