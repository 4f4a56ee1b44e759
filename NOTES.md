# Notes

## Open questions
- **What is the skew once a clock has been set back?** If all clocks jump back together they still
  agree, yet no window could cover what was committed before the jump. So skew is measured from the
  slowest clock to the furthest reading that any clock has shown.
- **What should happen when skew passes the limit?** Real nodes couldn't always tell. The script
  goes on, so that it can show the stale read, and the transcript warns of it.
- **Who repeats a restarted transaction?** The engine does, at once, from the steps that the script
  has given it so far.
- **Is a key that was written again with the same value "unchanged"?** No. A recheck compares
  versions, which may cost a restart but never a wrong read.

## Rules that must always hold
1. While skew stays within the limit, my transaction sees every commit that was acknowledged before
   it began.
2. My transaction's timestamp advances without a restart only if all its earlier reads are unchanged.
3. A node's timestamps never go backward, even after a kill.
4. What I read is one moment of the catalog: no later commit slips in beneath it, and my commit
   never overwrites a change that I should have seen.
5. An acknowledged commit is never lost, and any commit is on all of its nodes or on none.
