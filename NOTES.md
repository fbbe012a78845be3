# Notes

## Rules that must always hold
1. The bin counts add up to the number of dies accepted on this wafer, and so do the site counts. A
   die that's taken back leaves all three.
2. Every die ever accepted on this wafer is either counted exactly once or awaiting retest, never both
   and never neither. Nothing off the wafer map is counted at all.
3. A refused die changes no count, and the control loop is told which die it was, and why.
4. No good result is lost: any other die is counted, in its own bin and for its own site, until a
   release takes it back.
5. The skew flag is up exactly when some site's yield differs from the rest's by more than the
   configured gap, over at least the minimum sample.
6. A new wafer starts from nothing, with no streaks, nothing waiting or retested and no ink, and no
   call changes the setup.
7. A touchdown never allocates or frees memory, and never stops the control loop. Its time doesn't
   grow with the map or a streak. Releasing, inking and asking don't allocate or free memory either,
   and inking's time doesn't grow with the map.
8. A release takes back exactly that site's streak: never a passing die, an earlier fail or another
   site's die.
9. A site is stuck exactly when the stuck limit is above 0 and its streak has reached it.
10. No die is accepted while it's inked.
11. Inking a die changes nothing about any other die.
12. Ink lasts until the next wafer, and no longer.
13. No die is taken back twice on one wafer.
14. Whenever a site turns low, the replay names it at that step.

## Other rules
### Dies
- A die with an unknown bin isn't marked as counted, so it can be reported again.
- If a die has several faults, `off_map` comes first, then `duplicate` or `inked`, then `unknown_bin`.
- If two sites name one die in a touchdown, the lower site is taken first.
- A touchdown without exactly one entry for each site fails whole, and changes nothing.

### Skew
- The flag follows the counts, and drops if the yields come together again. A control loop that wants
  an alarm that stays on has to keep its own.
- Both the site and the rest have to reach the minimum sample. So a card with one site never raises
  the flag. With a minimum of 30, nor does a site that has failed 200 dies beside a rest that has
  passed 29.
- A site with no accepted dies has no yield, and its standing is `too_few`. So a dead site that's
  reported as idle, or in a bin that the setup lacks, never raises the flag, and is never stuck.
- The gap is taken in both directions, so one very bad site can make the good ones read as high.
- "The rest" is all the other sites' dies pooled, and not the mean of their yields.
- Skew is judged over the whole of the current wafer, and not over a lot or a window of recent dies.

### Streaks, releases and retests
- A site's streak is the dies accepted there in failing bins since its last accepted pass, its last
  release or the start of the wafer. Being idle, having a die refused or failing a retest neither
  lengthens nor ends it. A pass ends it, even on retest, and those fails then stand. Streaks are kept
  even with a stuck limit of 0.
- Being stuck refuses no die.
- A release takes back the whole streak, however long. Each die leaves the accepted count, its own
  bin's count and that site's fails. Standings and the skew flag follow at once, and the last
  touchdown's verdicts stay.
- Releasing an unknown site, or one that isn't stuck, is refused, says which, and changes nothing.
- Only a die that was taken back can be retested. Any site may report it, and it's judged like a die
  that was never tested. It waits until it's accepted, so a refused report isn't a retest.
- A retest is final. A fail on retest is counted as any fail is, and goes into the yields, but no
  release takes it back.
- The waiting dies are listed by rising y, and then rising x.

### Ink
- A die on the map that hasn't been accepted on this wafer can be inked at any time, even if it has
  been reported and refused. Inking it twice is the same as inking it once.
- Inking a position that's off the map, a die that's counted or one that awaits retest is refused, says
  which, and changes nothing.
- An inked die is in no count but that of the inked dies. A site that reports it has it refused as
  `inked`, whatever its bin, and that neither lengthens nor ends a streak.
- Inking leaves the last touchdown's verdicts as they were.

### The setup
- A setup needs a map of at least one position, 1 to 65,535 sites, a bin, a gap from 0 to 10,000, a
  minimum sample of at least 1 and a stuck limit of at least 0. A different map or probe card needs a
  new counter.
- Making a counter aborts if memory runs out, or if a grade is neither constant, and the replay then
  aborts too. A control loop that has to survive those makes the counter inside `touchdown_TRY`, with a
  heap, and then makes every call that changes or drops it inside `touchdown_TRY` with that same heap.
  README.md has the code.

### The replay
- It exits with 0 whatever die, release or ink it refused, and whatever it flagged, and with 2 if it's
  called wrongly. A damaged line stops it with 1, and that wafer gets no totals. It also exits with 1
  if the setup is refused, and at the first read or write that fails.
- A recording doesn't mark its end. One that's cut off inside a line is refused, and so is one whose
  editor left off the last newline. One that's cut off between two lines reads as a shorter run.
- A comment starts at its `#`, so a carriage return before that is just a blank. A comment that goes on
  after a carriage return is reported for that, even if it also lacks a newline.
- A stuck limit or a released site that doesn't fit in 64 bits, with its sign, is a damaged line. So
  is an ink whose x or y doesn't fit in 32.
- The message for an unknown line within a wafer names the four kinds of line that may stand there.
- A touchdown prints its refusals, then each site that became or stopped being stuck, by rising site,
  then any change in the skew flag. A release isn't numbered. It prints one line, and then any change
  in the skew flag.
- If the flag is up before and after a touchdown or a release, and a site is low that wasn't just
  before it, `skew flag still up` stands where a change would, with the low and high sites. A site that
  only turns high, or comes back in line, prints nothing.
- An ink isn't numbered. It prints one line if it's refused, and otherwise nothing.
- A wafer's totals give the number of inked dies straight after the accepted count, if there are any.
  They list only the bins that have dies, and end with the waiting dies, if there are any.
