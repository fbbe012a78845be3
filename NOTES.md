# Notes

## Open questions about the spec
- **Does the flag stay up?** The spec says "exactly when", so it follows the counts, and drops if the
  yields come together again. A control loop that wants an alarm that stays on has to keep its own.
- **Whose sample has to reach the minimum?** Both the site's and the rest's, since a yield of two
  dies is no better a yardstick than it is a measurement. So a card with one site never raises it.
  With a minimum of 30, nor does a site that has failed 200 dies beside a rest that has passed 29.
- **Should a site with no accepted dies raise the flag?** It doesn't, since it has no yield. So if a
  dead site is reported as idle, or in a bin that the setup lacks, the flag stays down for the whole
  wafer. Its standing stays `too_few`, and each die in an unknown bin is reported as refused.
- **Does a site that yields too well count?** Yes. The gap is taken in both directions, since a site
  that passes bad dies is a fault too. One very bad site can thus make the good ones read as high.
- **What's "the rest"?** All the other sites' dies pooled, and not the mean of their yields.
- **Is skew judged over a wafer or a lot?** Over the current wafer, like the counts. A needle that
  sticks late in a wafer is diluted by its good dies, and may only show on the next one. With a
  gap of 15 points, a site can pass 170 dies, fail its last 30 in a row, and raise no flag. A window
  of each site's latest dies would catch that.
- **Can a die be retested?** No. The first result that's counted stands, and a retest is a duplicate.
- **May making a counter abort?** It does if memory runs out, or if a grade is neither constant, and
  the replay then aborts too. The alternative is a setup problem for each. A control loop that has to
  survive them can make the call inside `touchdown_TRY`.
- **Should a recording mark its end?** It doesn't. One that's cut off inside a line is refused, and
  so is one whose editor left off the last newline. But one that's cut off between two lines reads as
  a shorter run, with status 0. A closing line would catch that, but every recording would need it.

## Rules that must always hold
1. The bin counts add up to the number of dies accepted on this wafer, and so do the site counts.
2. No die is counted twice on a wafer, and nothing off the wafer map is counted at all.
3. A refused die changes no count, and the control loop is told which die it was, and why.
4. No good result is lost: any other die is counted, in its own bin and for its own site.
5. The skew flag is up exactly when some site's yield differs from the rest's by more than the
   configured gap, over at least the minimum sample.
6. A new wafer starts from nothing, and no call changes the setup.
7. A touchdown never allocates or frees memory, and never stops the control loop.

## Other rules
- A die with an unknown bin isn't marked as counted, so it can be reported again.
- If a die has several faults, `off_map` comes first, then `duplicate`, then `unknown_bin`.
- If two sites name one die in a touchdown, the lower site is taken first.
- A touchdown without exactly one entry for each site fails whole, and changes nothing.
- A setup needs a map of at least one position, 1 to 65,535 sites, a bin, a gap from 0 to 10,000 and
  a minimum sample of at least 1. A different map or probe card needs a new counter.
- The replay exits with 0 whatever it refused or flagged, and with 2 if it's called wrongly. A damaged
  line stops it with 1, and that wafer gets no totals. It also exits with 1 if the setup is refused,
  and at the first read or write that fails. It lists only the bins that have dies.
