# Touchdown Bin Counter

A library that a prober's control loop, in C, calls after each touchdown. It counts a wafer's dies by
bin and by site, refuses a die that's off the map or already counted, and raises a flag when one
site's yield is too far from the others'.

## Try it
This builds the library and a small control loop, and replays two wafers. A needle sticks on the second.

```sh
stet release touchdown.stet --lib c -o dist/c
cc -O2 -iquote dist/c hosts/c/replay.c hosts/c/recording.c dist/c/libtouchdown.a -o dist/replay
dist/replay recordings/stuck_needle.txt
```
```text
wafer 1
  touchdown 1: site 0: refused (-5, -7) in bin 4: off the map
  touchdown 11: site 1: refused (-2, -5) in bin 1: already counted
  …
wafer 2
  touchdown 17: skew flag up, site 2 low
  …
```

## Call it from C
dist/c/touchdown.h describes each call. Build this as above, in place of the two C files.

```c
#include <stdio.h>
#include "touchdown.h"

int main(void) {
  const uint8_t has_die[] = {0, 1, 0,
                             1, 1, 1};
  const touchdown_Grade grades[] = {touchdown_Grade_failing, touchdown_Grade_passing};
  touchdown_Setup setup = {
      .layout = {.min_x = -1, .min_y = 0, .columns = 3, .rows = 2, .has_die = {has_die, 6}},
      .site_count = 2,
      .grades = {grades, 2},  // Bin 0 fails, and bin 1 passes.
      .skew_rule = {.max_gap = 1500, .min_sample = 30},  // 15 points of yield, over 30 dies
  };
  touchdown_CounterOrSetupProblem made = touchdown_Counter_new(&setup);
  if (made.kind != touchdown_CounterOrSetupProblem_ok) return 1;
  touchdown_Counter *counter = &made.ok;

  // After each touchdown, pass an entry for every site. An idle site's is {.is_some = false}.
  touchdown_DieOrNone dies[] = {
      {.is_some = true, .value = {.x = 0, .y = 0, .bin = 1}},
      {.is_some = true, .value = {.x = 1, .y = 0, .bin = 1}},
  };
  touchdown_ReportOrTouchdownProblem result =
      touchdown_Counter_touchdown(counter, (touchdown_DieOrNoneSlice){dies, 2});
  if (result.kind != touchdown_ReportOrTouchdownProblem_ok) return 1;

  if (result.ok.is_skewed) puts("check the probe card");
  touchdown_VerdictSlice verdicts = touchdown_Counter_verdicts(counter);
  if (verdicts.data[1] == touchdown_Verdict_off_map) puts("site 1 was off the map");  // It was.

  touchdown_Counter_next_wafer(counter);
  touchdown_drop_Counter(counter);
}
```
`Counter_new` allocates the tables, and `drop_Counter` frees them. `Counter_new` aborts if memory runs
out, or if a grade is neither of the two constants. A slice that the counter returns is good until
the counter is next changed. Lock a counter yourself if several threads use it.

A die takes about 12 ns, and the map takes a byte for each position.

## Recordings
The lines come in this order. Blank ones, and those that start with `#`, are skipped. Every line ends
in a newline, even the last, so that one which was cut off can't pass for a whole one.

| Line | Meaning |
|-|-|
| `sites 2` | The number of sites |
| `bins FPF` | Whether each bin passes or fails, from bin 0 |
| `skew 1500 30` | The widest allowed gap, in hundredths of a percentage point, and the minimum sample |
| `origin -1 0` | The x and y of the first row's first position |
| `row .o.` | One line for each row of the map, with y rising. `o` is a die |
| `wafer` | Starts a wafer, whose touchdowns follow. There may be several wafers |
| `touchdown 0,0,1 -` | `x,y,bin` for each site, or `-` if it tested nothing |

## What's proved
- A setup is refused exactly when it breaks a limit in NOTES.md, and the problem that it's given is
  one that it has.
- A touchdown fails exactly when it doesn't have one entry for each site. It then changes nothing, so
  none of its dies is counted, and the verdicts are still those of the one before.
- The bin counts add up to the number of dies accepted on this wafer, and so do the site counts.
- No die is counted twice on a wafer, even if two sites name it at once.
- In a touchdown that doesn't fail, a die that's off the map, already counted or in an unknown bin
  changes no count, and its verdict says which. Any other die adds one to its own bin, and to its own
  site's passes or fails.
- The flag is up exactly when a site's yield differs from that of the others pooled by more than the
  gap, and both have the minimum sample. Nothing is rounded. Only accepted dies count toward a yield,
  so a site that reports nothing, or only dies that are refused, never raises the flag.
- A new counter, and each new wafer, starts from nothing: no counts, no flag and no verdicts.
- The setup never changes. A touchdown and a new wafer both keep the map, the sites, the grades and
  the skew rule.
- A touchdown never allocates, frees or panics, and it always returns. Starting a new wafer doesn't
  use the heap either.

dist/c/touchdown.h lists the claims beside each call, apart from those about the heap and panics. For
those it says that the call "finishes".

The proofs are about the Stet source, and stop at the header. They hold while C passes true sizes and
a live counter, sets each `is_some` to 0 or 1, leaves the counter's memory alone, and does what else the
header asks, such as leaving enough stack. They trust Stet's compiler and runtime. Nothing can tell
whether the map and the dies that C passes are the prober's real ones.

## What's checked by the build, or at run time
- The release checks that the calls which read a counter don't use the heap, and that they return.
- `Counter_new` checks each grade as it runs. It's the only call that can abort on what it's given,
  short of a breach of the duties above.

## What's only tested
- **The replay and its reader:** where a map lies, the report, damaged lines and each exit status. A
  recording is cut off at every byte, and each read and write is made to fail. These tests run again
  under the address and undefined-behavior sanitizers.
- **The calls through the header,** including when `Counter_new` aborts, and that a refused setup or a
  dropped counter leaves no memory behind. The built library's calls of malloc and free are counted,
  on wafers of up to 16 million dies.
- **This page:** its commands, its C example and its sample recording are run, and the header may list
  no claim as unproved.

model.tests also compares the counter with a plain log of dies. Nothing tests the replay when memory
runs out, or when a map has more than 2,147,483,647 rows or columns.
