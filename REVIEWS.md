# Reviews

## 2027-01-08, at 9207856: no bug found
Tried on the built program:
- About 5,000 random scripts of 500 steps, on one to four nodes, with up to six transactions open,
  frequent `limit` steps, kills, and three runs to a store. A new checker agreed with each read, scan,
  advance and commit, each window after a `limit`, and `show`.
- 400 runs under a real kill or a file size limit. No acknowledged commit was lost, none was left in
  part, and no node's timestamps went back.
- A log cut, zeroed or changed at each byte, removed, or replaced during a run. A store behind a link,
  inside another, used by two commands, and piped into itself. A full output device.
- Control characters, odd spaces and byte-order marks in scripts, and odd numbers for `limit`.
- A 300 MB value, 2,000 nodes, 200,000 open transactions, 50,000 versions of a key, a `clear` of
  500,000, and 100,000 `limit` steps in a large transaction. Each took under 4 s.

### For the owner to decide
These could hurt a user, worst first. README.md or NOTES.md allows all but the last two.
1. **A restart repeats a `put` whose reason has gone.** a and b each `get east/owner`, find nothing,
   and `put` their own name. b commits. a restarts, reads "b", overwrites it and commits, with exit 0.
   The transcript shows that, but the script has no chance to abort.
2. **After a killed run, a log can lose its end unnoticed.** A run committed east/b at 1000.1002 and
   was killed, and `show` listed the entry. East's log was then cut back to where the run before had
   ended. The next run found no east/b and issued 1000.1001 a second time, with no warning.
3. **A reader can see a "done" marker without its data,** if both were committed after it began. In
   examples/out-of-order.txt, the scan lists east/sea/done and not the earlier west/sea/data.
4. **`init` after a lost layout.json can hide a node.** With `west eats` for `west east`, it succeeds,
   and `show` and `scan t */` leave out east's entries with no warning. East's log is still there.
5. **A prefix that's used as a queue gets slower for good,** since scans take time for deleted keys.
   10,000 transactions that each `clear t east/q/` and put one new name there took 15 s, and 30,000
   took 3 minutes, though the prefix never had more than one entry.
6. **One large scan makes every later advance slow.** A job that scanned a million entries, and then
   read 1,000 in doubt, oldest first, took over 4 minutes. Newest first, it took 3 s.
7. **One mistyped clock step lasts for ever.** After `drift east 999999999999999000` and
   `begin t at east` on a new store, later runs start at 10^18, and even `tick 1` is refused.
8. **A log isn't checked to be its node's own.** With two nodes' folders swapped by hand, and as many
   records in each, `show` lists nothing and exits with 0. With unequal counts, it's refused.

NOTES.md's two open questions, on a lower `limit`, still need an answer. The program does as it says.
