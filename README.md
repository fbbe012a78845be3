# Touchdown Bin Counter

A silicon wafer holds many chips, called *dies*, and a machine called a *prober* tests them before the
wafer is cut up. This is a library for the prober's control loop, in C. It counts the results, refuses
a die that's off the wafer or already counted, and warns when the equipment seems to be at fault and
not the dies. So a dirty or stuck needle is noticed before it wastes a batch of wafers.

## The words that it uses
- A **site** is one set of needles on the prober's probe card, and tests one die at a time. A card has
  one or more sites, numbered from 0.
- A **touchdown** is one landing of the card on the wafer, in which each site tests a die or is idle.
- A **bin** is the number that a test gives a die, to say how it did. Each bin either passes or fails,
  and that's its **grade**.
- The **map** says at which x and y the wafer has dies. A **counter** is made from a **setup**, which
  gives the map, the number of sites, the grades, and the limits for the two warnings below.
- A **verdict** says what became of one site's die: it was accepted and counted, or was refused and
  why.
- A site's **yield** is the share of its counted dies that passed. Its **standing** compares that with
  the other sites' yield. It's low or high if the **gap** between them is wider than the setup allows,
  and otherwise in line, but it isn't judged until both have a **minimum sample** of dies. The **skew
  flag** is up while any site is low or high.
- A site's **streak** is its current run of fails, and the site is **stuck** once that reaches a limit.
  To **release** a stuck site is to take those dies back out of the counts. They then await a
  **retest**, which any site may make.
- To **ink** a die is to leave it out of this wafer's results, as when inspection has rejected it.

## Try it
You need `stet` and a C compiler. From this folder, these commands build the library and the *replay*,
which is a small control loop that reads its touchdowns from a recording. The last one replays two
wafers.

```sh
stet release touchdown.stet --lib c -o dist/c
cc -O2 -iquote dist/c hosts/c/replay.c hosts/c/recording.c dist/c/libtouchdown.a -o dist/replay
dist/replay recordings/stuck_needle.txt
```
```text
wafer 1
  touchdown 1: site 0: refused (-5, -7) in bin 4: off the map
  touchdown 11: site 1: refused (-2, -5) in bin 1: already counted
  touchdown 31: site 3: refused (0, 2) in bin 99: unknown bin
  accepted: 155
  bin 1: 119
  bin 2: 22
  bin 3: 9
  bin 4: 5
  site 0: 38 passed, 1 failed, in line
  site 1: 33 passed, 6 failed, in line
  site 2: 34 passed, 5 failed, in line
  site 3: 36 passed, 2 failed, in line
wafer 2
  touchdown 17: skew flag up, site 2 low
  accepted: 156
  bin 1: 96
  bin 2: 21
  bin 3: 9
  bin 4: 1
  bin 5: 29
  site 0: 38 passed, 1 failed, high
  site 1: 35 passed, 4 failed, in line
  site 2: 8 passed, 31 failed, low
  site 3: 36 passed, 3 failed, in line
```
The first wafer has three bad reports, which are refused. On the second, site 2's needle goes bad, and
the flag goes up. Each site is compared with all the others together, so that one bad site also makes
site 0 read as high. recordings/retest.txt shows a stuck site, its release and the retest.

## Call it from C
This program counts one small wafer with two sites. Site 1's needle sticks, so the program releases it
and retests its dies on site 0. Save it as example.c.

```c
#include <stdio.h>
#include <stdlib.h>
#include "touchdown.h"

enum { SITE_COUNT = 2, FAIL_BIN = 0, PASS_BIN = 1 };

static const touchdown_DieOrNone idle = {.is_some = false};

static touchdown_DieOrNone die(int x, int y, int bin) {
  return (touchdown_DieOrNone){.is_some = true, .value = {.x = x, .y = y, .bin = bin}};
}

// Reports one touchdown, with an entry for every site, and acts on the answer.
static void touch_down(touchdown_Counter *counter, touchdown_DieOrNone site_0,
                       touchdown_DieOrNone site_1) {
  touchdown_DieOrNone dies[SITE_COUNT] = {site_0, site_1};
  touchdown_ReportOrTouchdownProblem result =
      touchdown_Counter_touchdown(counter, (touchdown_DieOrNoneSlice){dies, SITE_COUNT});
  if (result.kind != touchdown_ReportOrTouchdownProblem_ok) exit(1);

  touchdown_VerdictSlice verdicts = touchdown_Counter_verdicts(counter);
  for (int site = 0; result.ok.refused > 0 && site < SITE_COUNT; site++) {
    if (verdicts.data[site] == touchdown_Verdict_off_map) printf("site %d was off the map\n", site);
    if (verdicts.data[site] == touchdown_Verdict_inked) printf("site %d had an inked die\n", site);
  }

  for (int site = 0; result.ok.is_skewed && site < SITE_COUNT; site++) {
    touchdown_Standing standing = touchdown_Counter_standing(counter, site).value;
    if (standing == touchdown_Standing_low) printf("site %d's yield is low\n", site);
  }

  // Clean each stuck site and release it now, since its next pass would make the fails stand.
  for (int site = 0; result.ok.is_any_stuck && site < SITE_COUNT; site++) {
    if (!touchdown_Counter_streak(counter, site).value.is_stuck) continue;
    touchdown_IntOrReleaseProblem taken = touchdown_Counter_release(counter, site);
    if (taken.kind != touchdown_IntOrReleaseProblem_ok) exit(1);
    printf("site %d was stuck, and %lld dies were taken back\n", site, (long long)taken.ok);
  }
}

int main(void) {
  const uint8_t has_die[] = {0, 1, 1, 1,   // y = 0, with no die at x = 0
                             1, 1, 1, 1};  // y = 1
  const touchdown_Grade grades[] = {touchdown_Grade_failing, touchdown_Grade_passing};
  touchdown_Setup setup = {
      .layout = {.min_x = 0, .min_y = 0, .columns = 4, .rows = 2, .has_die = {has_die, 8}},
      .site_count = SITE_COUNT,
      .grades = {grades, 2},  // Bin 0 fails, and bin 1 passes.
      .skew_rule = {.max_gap = 1500, .min_sample = 2},  // 15 points of yield, over 2 dies
      .stuck_limit = 2,  // A site is stuck after 2 fails in a row. Leave it out for no limit.
  };
  touchdown_CounterOrSetupProblem made = touchdown_Counter_new(&setup);
  if (made.kind != touchdown_CounterOrSetupProblem_ok) return 1;
  touchdown_Counter *counter = &made.ok;

  // Inspection found a scratch on (3, 1), so it's refused if a site reports it on this wafer.
  if (touchdown_Counter_ink(counter, 3, 1).kind != touchdown_NothingOrInkProblem_ok) return 1;

  touch_down(counter, die(0, 0, FAIL_BIN), die(0, 1, PASS_BIN));
  touch_down(counter, die(1, 0, PASS_BIN), die(1, 1, FAIL_BIN));
  touch_down(counter, die(2, 0, PASS_BIN), die(2, 1, FAIL_BIN));
  touch_down(counter, die(3, 0, PASS_BIN), die(3, 1, FAIL_BIN));

  // Retest the dies that were taken back, on a good site. They come by rising y, and then x.
  touchdown_CoordinatesOrNone waiting = {.is_some = false};
  while ((waiting = touchdown_Counter_next_waiting(counter, waiting)).is_some) {
    printf("retest (%d, %d)\n", waiting.value.x, waiting.value.y);
    touch_down(counter, die(waiting.value.x, waiting.value.y, PASS_BIN), idle);
  }

  touchdown_IntSlice bins = touchdown_Counter_bin_counts(counter);
  for (size_t bin = 0; bin < bins.size; bin++) {
    printf("bin %zu has %lld dies\n", bin, (long long)bins.data[bin]);
  }

  touchdown_Counter_next_wafer(counter);  // The counter is now ready for another wafer.
  touchdown_drop_Counter(counter);
}
```
Build it against the library from the last section, and run it.

```sh
cc -O2 -iquote dist/c example.c dist/c/libtouchdown.a -o dist/example
dist/example
```
```text
site 0 was off the map
site 1's yield is low
site 1 was stuck, and 2 dies were taken back
site 1 had an inked die
retest (1, 1)
retest (2, 1)
bin 0 has 0 dies
bin 1 has 6 dies
```
dist/c/touchdown.h describes each call. `Counter_new` allocates the tables, and `drop_Counter` frees
them.

## Limits
**Warnings**
- **The low sites can change while the skew flag stays up,** as when a second needle goes bad. So don't
  wait for the flag to change. While it's up, ask `Counter_standing` about each site after every
  touchdown and release. The replay does, and prints `skew flag still up` when another site turns low.
- **A dead site that's reported as idle, or in an unknown bin, is never stuck or low,** because only
  counted dies are judged. Your loop has to watch for that itself.

**Releases and retests**
- **One pass ends a stuck site's streak, and those fails then stand.** So release before the next
  touchdown.
- **A retest is final.** A die that fails again stays counted, and doesn't join its site's streak. So a
  needle that's bad during a retest costs those dies. Retest on a site that's known to be good.
- **It's too late to ink a die once it has been accepted,** even if it now awaits retest.

**Calls**
- A setup needs a rectangular map of at least one position, 1 to 65,535 sites, at least one bin, a gap
  from 0 to 10,000, a minimum sample of at least 1 and a stuck limit of at least 0. A different map or
  probe card needs a new counter.
- `Counter_new` aborts if memory runs out, or if a grade is neither of the two constants. The next
  section shows how to survive that.
- A slice that the counter returns is good until the counter is next changed.
- Lock a counter yourself if several threads use it.

**Time and memory**
- A die took 14 to 18 ns when every die passed. With a quarter of them failing at random it took 23 to
  28 ns, and 30 to 34 ns on a counter's first wafer. Those are averages over a wafer of a million dies,
  probed row by row with 1, 4 and 16 sites. They cover only the calls of `Counter_touchdown`, and were
  measured on a virtual machine with an Intel Xeon.
- A release's time grows with the streak, and listing all the waiting dies reads the map once.
- The counter takes 17 bytes for each position of the map. **Most of a large map's memory is first
  touched during the first wafer,** as dies fail, and a touchdown then waits for the system to supply
  it. A loop with hard deadlines should lock its memory beforehand, as with `mlockall`.

**Recordings**
- **A recording that's cut between two lines reads as a shorter run,** since nothing marks its end.

## Survive running out of memory
Make the counter inside `touchdown_TRY`, which gives a status where the plain call would abort. Give it
a zeroed heap, so that a failure leaves no memory behind. The counter then belongs to that heap:

- **Make every call that changes or drops the counter inside `touchdown_TRY`, with the same heap.** Those
  are `touchdown`, `release`, `ink`, `next_wafer` and `drop_Counter`. A plain `drop_Counter` would crash.
  None of them can run out of memory, and the calls that only read the counter need no heap.
- Keep the heap where it is until the counter is dropped. To try again after a failure, use a new one.

```c
#include <stdio.h>
#include <string.h>
#include "touchdown.h"

static void count_a_touchdown(const touchdown_Setup *setup) {
  touchdown_Heap heap = {0};
  touchdown_CounterOrSetupProblem made;
  touchdown_TryStatus status = touchdown_TRY(&heap, made = touchdown_Counter_new(setup));
  if (status != touchdown_RETURNED || made.kind != touchdown_CounterOrSetupProblem_ok) {
    puts(status == touchdown_OUT_OF_MEMORY ? "no memory for a counter" : "bad setup");
    return;  // There's nothing to drop.
  }
  touchdown_Counter *counter = &made.ok;

  touchdown_DieOrNone die = {.is_some = true, .value = {.x = 0, .y = 0, .bin = 1}};
  touchdown_DieOrNoneSlice dies = {&die, 1};
  touchdown_TRY(&heap, touchdown_Counter_touchdown(counter, dies));
  printf("accepted: %lld\n", (long long)touchdown_Counter_accepted(counter));

  touchdown_TRY(&heap, touchdown_drop_Counter(counter));
}

int main(void) {
  static uint8_t has_die[100 * 100];
  memset(has_die, 1, sizeof has_die);
  const touchdown_Grade grades[] = {touchdown_Grade_failing, touchdown_Grade_passing};
  touchdown_Setup setup = {
      .layout = {.columns = 100, .rows = 100, .has_die = {has_die, sizeof has_die}},
      .site_count = 1,
      .grades = {grades, 2},
      .skew_rule = {.max_gap = 1500, .min_sample = 30},
  };

  count_a_touchdown(&setup);
  puts("carrying on");
}
```

## Recordings
A recording is a text file, which gives a setup and then what happened on each wafer. NOTES.md has the
rules for the replay's report and its exit status.

The lines come in this order. Blank ones, and those that start with `#`, are skipped. Every line ends
in a newline, even the last, so that one which was cut off can't pass for a whole one. A carriage
return may come before the newline, but doesn't end a line by itself. So a comment that has anything
but blanks after one is a damaged line.

| Line | Meaning |
|-|-|
| `sites 2` | The number of sites |
| `bins FPF` | Whether each bin passes or fails, from bin 0 |
| `skew 1500 30` | The widest allowed gap, in hundredths of a percentage point, and the minimum sample |
| `stuck 8` | How many fails in a row make a site stuck. With 0, or without this line, none ever is |
| `origin -1 0` | The x and y of the first row's first position |
| `row .oo` | One line for each row of the map, with y rising. `o` is a die |
| `wafer` | Starts a wafer, whose touchdowns follow. There may be several wafers |
| `touchdown 0,0,1 -` | `x,y,bin` for each site, or `-` if it tested nothing |
| `release 1` | Takes back a stuck site's streak. It may stand anywhere among a wafer's touchdowns |
| `ink 1,0` | Inks the die at `x,y`, unless it's counted or awaits retest. It may stand anywhere among them too |

## What's proved
The library is written in Stet, whose compiler has proved these rules for every input. `stet prove`
checks them again.

**Counts**
- The bin counts add up to the number of dies accepted on this wafer, less those that a release took
  back. So do the site counts.
- No die is counted twice on a wafer, even if two sites name it at once.
- Once a die has been accepted, it's either counted or awaiting retest until the next wafer. Only a
  release makes it wait.

**Touchdowns**
- A touchdown fails exactly when it doesn't have one entry for each site. It then changes nothing.
- Otherwise each site gets a verdict. A die that's off the map, already counted, inked or in an unknown
  bin changes no count, and its verdict says which.
- Any other die is accepted, even if it awaits retest or its site is stuck. It adds one to its own bin,
  and to its own site's passes or fails.

**The skew flag**
- The flag is up exactly when some site's yield differs from the rest's by more than the allowed gap,
  and both that site and the rest have the minimum sample. The rest is all the other sites' dies
  together, and nothing is rounded.
- Only counted dies go into a yield. So a site that reports nothing, or only dies that are refused,
  never raises the flag.

**Stuck sites**
- An accepted fail joins its site's streak, unless the die awaited retest. Any accepted pass ends the
  streak, even on retest. A touchdown changes it in no other way.
- A site is stuck exactly when the stuck limit is above 0 and its streak has reached it. A touchdown's
  result says whether any site is.
- A release is refused exactly when the site is unknown or isn't stuck. It then says which, and changes
  nothing.
- Any other release takes back exactly that site's streak, and says how many dies that was. Each leaves
  the accepted count, its bin and that site's fails, and awaits retest. No other die, count or streak
  changes, and nor do the verdicts.
- No die is taken back twice on one wafer.
- The number of waiting dies is right. The list of them has each one, by rising y and then x, and no
  other die.

**Ink**
- Inking is refused exactly when the position is off the map, or its die is counted or awaits retest.
  It then says which, and changes nothing.
- Otherwise the die is inked, and inking it again changes nothing. No other die changes, and nor do the
  bin counts, the site counts, the streaks or the verdicts.
- No die is accepted while it's inked: its verdict is `inked`, whatever its bin.
- A touchdown or a release neither adds ink nor removes it, and the number of inked dies is right.

**The setup, and new wafers**
- A setup is refused exactly when it lacks something that "Limits" says it needs. The refusal names a
  limit that it broke.
- No call changes a counter's map, sites, grades, skew rule or stuck limit.
- A new counter, and each new wafer, starts from nothing: no counts, no flag, no streaks, nothing
  waiting, no ink, and every verdict `idle`.

**Memory and crashes**
- A touchdown, a release or an ink never allocates or frees memory, never aborts, and always returns.
  Starting a new wafer doesn't allocate or free either.

dist/c/touchdown.h lists the claims beside each call, apart from those about memory and crashes. For
those it says that the call "finishes".

The proofs are about the Stet source, and stop at the header. They hold while C passes true sizes and
a live counter, sets each `is_some` to 0 or 1, leaves the counter's memory alone, and does what else the
header asks, such as leaving enough stack. They trust Stet's compiler and runtime. Nothing can tell
whether the map and the dies that C passes are the prober's real ones.

## What's checked by the build, or at run time
- `stet release` checks that the calls which read a counter don't use the heap, and that they return.
- `Counter_new` checks each grade as it runs. It's the only call that can abort on what it's given,
  short of a breach of the duties above.

## What's only tested
`stet test --scripts` runs all the tests.

- **The replay and its reader are only tested,** since they're in C. The tests cover where a map lies,
  the report, damaged lines and each exit status. A recording is cut off at every byte, and each read
  and write is made to fail. On drawn runs, each site that turns low has to be named at that step.
  These tests run again under the address and undefined-behavior sanitizers.
- **The calls through the header are tested from C.** That includes when `Counter_new` aborts, and that
  a refused setup or a dropped counter leaves no memory behind. The built library's calls of malloc and
  free are counted, on wafers and streaks of up to 16 million dies.
- **It's only tested that a touchdown's time doesn't grow with the map or a streak,** nor an ink's with
  the map. Those tests would never finish if it grew in step with them.
- **This page's commands, C examples and sample recording are run,** and the outputs that it shows have
  to match. The second example is also run with memory running out at each allocation, and mustn't
  leak. The header may list no claim as unproved.

model.tests also compares the counter with a plain log of dies. Nothing tests the replay when memory
runs out, or when a map has more than 2,147,483,647 rows or columns. The times under "Limits" were
measured by hand.
