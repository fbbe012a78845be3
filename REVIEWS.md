# Reviews

## 2027-01-07, at f2197b6
**No bug found.**

### What was tried
- 6,000 random recordings against a separate model with exact fractions. They mixed touchdowns, inks,
  releases, retests and wafers, with yields exactly at the gap and maps at both ends of the 32-bit
  range. Every report matched.
- 3,000 garbled recordings under the sanitizers, with no crash. Also an empty file, a folder, a link,
  two recordings joined, a report fed back in, a full disk, and each allocation failing in turn.
- From C: three counters on three new threads, stale bytes in the structs, extreme sites, listing the
  waiting dies from outside the map, and README.md's example with a stuck site. Touchdowns, inks,
  releases, new wafers and the listing made no call to the heap.
- Size: 16.8 million dies from C, and in the replay 4 million dies (2 s), 2 million rows and 10,000
  wafers. The slowest was replaying a release of each of 65,535 sites, at 11 s. With 4,096 it's 0.1 s.

### For the owner to decide
Each of these does what NOTES.md says, but could hurt a user. The examples follow these lines:
`sites 2`, `bins FP`, `skew 5000 2`, `stuck 2`, `origin -1 0`, `row .oooo`, `row ooooo` and `wafer`.

1. **An ink that comes after the test is refused,** though the ticket says "at any time". This is the
   open question in NOTES.md.
   - After `touchdown 1,0,1 -`, `ink 1,0` is refused as `already counted`. So a die that inspection
     rejected stays in the passing bin.
   - After `touchdown 1,0,0 1,1,1` and `touchdown 2,0,0 2,1,1`, inking (1, 0) and (2, 0) is refused, and
     site 0 stays stuck and low. After `release 0`, inking is refused as `awaiting retest`, and the
     scratched dies are listed for a retest.
2. **One pass makes a stuck site's fails final.** After `touchdown 0,0,0 -`, `touchdown 1,0,0 -` and
   `touchdown 2,0,1 -`, `release 0` is refused as `not stuck`, and a retest of (0, 0) as `already
   counted`. A loop that cleans the needle and tests one more die before it releases loses the retest.
3. **A dead site can go unflagged.** If site 0 is always `-`, or always in bin 9, it's neither stuck nor
   low, and when it's `-` no line warns of it. With `skew 1500 30` and a larger map, 200 fails at site 0
   beside 29 passes at site 1 raise no flag either.
4. **A recording that's cut between two lines looks whole.** The first 30 lines of
   recordings/stuck_needle.txt give totals for 23 dies, and exit with 0.
