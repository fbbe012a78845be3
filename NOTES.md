# Notes

## Rules that must always hold
1. The bin counts add up to the number of dies accepted on this wafer, and so do the site counts. A
   die that's taken back leaves all three.
2. Every die ever accepted on this wafer is either counted exactly once or awaiting retest, never both
   and never neither. Nothing off the wafer map is counted at all.
3. A refused die changes no count, and the control loop is told which die it was, and why. Any other
   die is counted, in its own bin and for its own site, until a release takes it back.
4. The skew flag is up exactly when some site's yield differs from the rest's by more than the
   configured gap, over at least the minimum sample.
5. A site is stuck exactly when the stuck limit is above 0 and its streak has reached it.
6. A release takes back exactly that site's streak: never a passing die, an earlier fail, another
   site's die, or a die that has already been taken back on this wafer.
7. An inked die stays inked until the next wafer, and isn't accepted meanwhile. Inking it changes
   nothing about any other die.
8. A new wafer starts from nothing, with no streaks, nothing waiting or retested and no ink, and no
   call changes the setup.
9. No touchdown, release, ink or question allocates or frees memory. A touchdown never stops the
   control loop. Its time doesn't grow with the map or a streak, nor does an ink's with the map.
10. Whenever a site turns low, the replay names it at that step.

## Other rules
These are the ones that neither SPEC.md nor README.md gives.

### The counter
- If a die has several faults, `off_map` comes first, then `duplicate` or `inked`, then `unknown_bin`.
- If two sites name one die in a touchdown, the lower site is taken first.
- A report in an unknown bin doesn't use the die up. It can still be reported or inked, or if it
  awaited retest, it goes on waiting.
- Skew is judged over the whole of the current wafer, and not over a lot or a window of recent dies. So
  the flag drops if the yields come together again, and an alarm that stays on is the control loop's job.
- Streaks are kept even with a stuck limit of 0.

### The replay's exit status
- It's 0 whatever die, release or ink was refused, and whatever was flagged. It's 2 if the replay is
  called wrongly.
- A damaged line stops the replay with 1, and that wafer gets no totals. It also exits with 1 if the
  setup is refused, and at the first read or write that fails. It aborts if there's no memory for the
  counter.

### Damaged lines
- A comment starts at its `#`, so a carriage return before that is just a blank. A comment that goes on
  after a carriage return is reported for that, even if it also lacks a newline.
- A stuck limit or a released site that doesn't fit in 64 bits, with its sign, is a damaged line. So
  is an ink whose x or y doesn't fit in 32.
- The message for an unknown line within a wafer names the four kinds of line that may stand there.

### The replay's report
- Only touchdowns are numbered. Each prints its refusals, then each site that became or stopped being
  stuck, by rising site, then any change in the skew flag.
- A release prints one line, and then any change in the skew flag. An ink prints one line if it's
  refused, and otherwise nothing.
- If the flag is up before and after a touchdown or a release, and a site is low that wasn't just
  before it, `skew flag still up` stands where a change would, with the low and high sites. A site that
  only turns high, or comes back in line, prints nothing.
- A wafer's totals give the number of inked dies straight after the accepted count, if there are any.
  They list only the bins that have dies, and end with the waiting dies, if there are any.
