# Reviews

## 2027-01-07, at f2197b6
**No bug found.**

### What was tried
- 6,000 random recordings against a separate model with exact fractions. They mixed touchdowns, inks,
  releases, retests and wafers, with yields exactly at the gap and maps at both ends of the 32-bit
  range. Every report matched.
- 3,000 garbled recordings under the sanitizers, with no crash. Also an empty file, a folder, a link,
  two recordings joined, a report fed back in, a full disk, and each allocation failing in turn.
- From C: three counters on three new threads, stale bytes in the structs, extreme sites, listing the
  waiting dies from outside the map, and README.md's example with a stuck site. Touchdowns, inks,
  releases, new wafers and the listing made no call to the heap.
- Size: 16.8 million dies from C, and in the replay 4 million dies (2 s), 2 million rows and 10,000
  wafers. The slowest was replaying a release of each of 65,535 sites, at 11 s. With 4,096 it's 0.1 s.

### For the owner to decide
Each of these does what NOTES.md says, but could hurt a user. The examples follow these lines:
`sites 2`, `bins FP`, `skew 5000 2`, `stuck 2`, `origin -1 0`, `row .oooo`, `row ooooo` and `wafer`.

1. **An ink that comes after the test is refused,** though the ticket says "at any time". This is the
   open question in NOTES.md.
   - After `touchdown 1,0,1 -`, `ink 1,0` is refused as `already counted`. So a die that inspection
     rejected stays in the passing bin.
   - After `touchdown 1,0,0 1,1,1` and `touchdown 2,0,0 2,1,1`, inking (1, 0) and (2, 0) is refused, and
     site 0 stays stuck and low. After `release 0`, inking is refused as `awaiting retest`, and the
     scratched dies are listed for a retest.
2. **One pass makes a stuck site's fails final.** After `touchdown 0,0,0 -`, `touchdown 1,0,0 -` and
   `touchdown 2,0,1 -`, `release 0` is refused as `not stuck`, and a retest of (0, 0) as `already
   counted`. A loop that cleans the needle and tests one more die before it releases loses the retest.
3. **A dead site can go unflagged.** If site 0 is always `-`, or always in bin 9, it's neither stuck nor
   low, and when it's `-` no line warns of it. With `skew 1500 30` and a larger map, 200 fails at site 0
   beside 29 passes at site 1 raise no flag either.
4. **A recording that's cut between two lines looks whole.** The first 30 lines of
   recordings/stuck_needle.txt give totals for 23 dies, and exit with 0.

## 2027-01-07, at dbf4cb7
**No bug found.** This review looked where the one above didn't. That one's four points still stand.

### What was tried
- From C, every step from every state of a wafer with three dies, a hole and two sites, at stuck limits
  of 0 to 3. That's 33,535 states and 5.9 million steps, and every call's answer matched a plain model.
- The skew flag after each touchdown of a wafer of 144 million dies, with the yields hovering at the
  gap. It was always right, even once the products no longer fit in 64 bits.
- 2,000 old-style recordings, which gave the same reports as the builds from before ink and before
  streaks. Another 1,000 gave the same with each wafer replayed alone, and with tabs, CR LF and comments
  that look like steps.
- README.md's example as C99 and as C++, linked statically, inside a shared object, with link-time
  optimization and under valgrind. Also `touchdown_TRY`, with a bad grade and each allocation failing.
- A recording from a slow pipe, and one that's replaced or emptied while it's read. A byte order mark,
  a comment after a step, zero bytes at the end, and maps of 2,147,483,648 rows or columns are each
  refused with 1.

### For the owner to decide
None of these breaks a rule, but each could hurt a user.

1. **Dies that really are bad can be taken back forever.** With the lines in the review above, replay
   `touchdown 0,0,0 -`, `touchdown 1,0,0 -`, `release 0`, `touchdown - 0,0,0`, `touchdown - 1,0,0` and
   `release 1`. Both dies have failed at both sites, but the totals say `accepted: 0`, and both await
   retest again. README.md's example releases every stuck site, so a loop that copies it and retests until
   nothing waits would never finish such a wafer. One that gives up leaves those fails out of the yield.
2. **NOTES.md's advice to make the counter inside `touchdown_TRY` can lead to a crash.** In README.md's
   example, wrap only `Counter_new`, and pass a heap. `drop_Counter` then aborts with `free(): invalid
   pointer`. touchdown_rt.h says that later calls need the same heap, and that works, but neither NOTES.md
   nor README.md mentions it. With NULL for the heap nothing crashes, but running out of memory leaks
   the tables that were already made.
3. **The replay doesn't say when the skew moves to another site.** With `sites 3`, `bins FP`,
   `skew 4000 1`, `origin 0 0` and `row oooooooo`, replay `touchdown 0,0,0 1,0,1 2,0,1`,
   `touchdown - 3,0,0 4,0,1` and `touchdown 5,0,1 6,0,0 7,0,1`. The only warning is `site 0 low, site 1
   high, site 2 high`. By the end site 0 is in line and site 1 is low, which only the totals show. A
   control loop that acts only when the flag changes would miss the second needle too.
4. **On a large map, the system hands over most of the counter's memory during touchdowns.** With a
   million positions, 1 of the 17 bytes for each was resident after `Counter_new`. The rest came by 3,908
   page faults in the first wafer's touchdowns. There's no call to the heap, as promised. But a loop with
   hard deadlines, or little memory, would have to lock its memory, and README.md doesn't say so.
