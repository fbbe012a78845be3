// A prober's control loop, which takes its touchdowns from a recording.
#include <inttypes.h>
#include <stdarg.h>
#include <stdio.h>
#include <stdlib.h>
#include <string.h>

#include "recording.h"
#include "touchdown.h"

static const char *const setup_problems[] = {
    [touchdown_SetupProblem_bad_layout] = "the map isn't a rectangle",
    [touchdown_SetupProblem_no_sites] = "there are no sites",
    [touchdown_SetupProblem_no_bins] = "there are no bins",
    [touchdown_SetupProblem_bad_skew_rule] =
        "skew needs a gap up to 10000, and a sample of 1 or more",
    [touchdown_SetupProblem_bad_stuck_limit] = "stuck needs a limit of 0 or more",
};

static const char *const refusals[] = {
    [touchdown_Verdict_idle] = NULL,
    [touchdown_Verdict_accepted] = NULL,
    [touchdown_Verdict_off_map] = "off the map",
    [touchdown_Verdict_duplicate] = "already counted",
    [touchdown_Verdict_unknown_bin] = "unknown bin",
    [touchdown_Verdict_inked] = "inked",
};

static const char *const release_problems[] = {
    [touchdown_ReleaseProblem_unknown_site] = "no such site",
    [touchdown_ReleaseProblem_not_stuck] = "not stuck",
};

static const char *const ink_problems[] = {
    [touchdown_InkProblem_off_map] = "off the map",
    [touchdown_InkProblem_already_counted] = "already counted",
    [touchdown_InkProblem_awaiting_retest] = "awaiting retest",
};

static const char *const standings[] = {
    [touchdown_Standing_too_few] = "too few dies to judge",
    [touchdown_Standing_in_line] = "in line",
    [touchdown_Standing_low] = "low",
    [touchdown_Standing_high] = "high",
};

// What the report has said so far of a wafer, so that it only prints the changes.
typedef struct {
  bool is_skewed;
  bool is_any_stuck;  // As of the last touchdown.
  bool *is_stuck, *is_low;  // For each site.
} Shown;

// This follows each write, so that the report has no hole, and errno still holds the cause.
static void stop_if_write_failed(void) {
  if (!ferror(stdout)) return;
  perror("can't write the report");
  exit(1);
}

__attribute__((format(printf, 1, 2))) static void print(const char *format, ...) {
  va_list arguments;
  va_start(arguments, format);
  vprintf(format, arguments);
  va_end(arguments);
  stop_if_write_failed();
}

static void print_refusals(const touchdown_Counter *counter, long number,
                           touchdown_DieOrNoneSlice dies) {
  touchdown_VerdictSlice verdicts = touchdown_Counter_verdicts(counter);
  for (size_t site = 0; site < verdicts.size; site++) {
    const char *reason = refusals[verdicts.data[site]];
    if (!reason) continue;
    touchdown_Die die = dies.data[site].value;
    print("  touchdown %ld: site %zu: refused (%" PRId32 ", %" PRId32 ") in bin %" PRId32 ": %s\n",
          number, site, die.x, die.y, die.bin, reason);
  }
}

static void print_stuck_changes(const touchdown_Counter *counter, long number, Shown *shown) {
  for (size_t site = 0; site < touchdown_Counter_site_counts(counter).size; site++) {
    bool is_stuck = touchdown_Counter_streak(counter, (int64_t)site).value.is_stuck;
    if (is_stuck == shown->is_stuck[site]) continue;
    print("  touchdown %ld: site %zu %s\n", number, site, is_stuck ? "stuck" : "no longer stuck");
    shown->is_stuck[site] = is_stuck;
  }
}

// Takes in the flag and the low sites after a step. Returns what to say of the flag, or NULL.
static const char *follow_skew(const touchdown_Counter *counter, bool is_skewed, Shown *shown) {
  bool was_skewed = shown->is_skewed, has_any_turned_low = false;
  if (!is_skewed && !was_skewed) return NULL;  // No site is low while the flag is down.

  shown->is_skewed = is_skewed;
  size_t site_count = touchdown_Counter_site_counts(counter).size;
  for (size_t site = 0; site < site_count; site++) {
    touchdown_Standing standing = touchdown_Counter_standing(counter, (int64_t)site).value;
    bool is_low = standing == touchdown_Standing_low;
    if (is_low && !shown->is_low[site]) has_any_turned_low = true;
    shown->is_low[site] = is_low;
  }

  if (is_skewed != was_skewed) return is_skewed ? "up" : "down";
  return has_any_turned_low ? "still up" : NULL;
}

static void print_flag(const touchdown_Counter *counter, const char *news) {
  print("skew flag %s", news);
  for (size_t site = 0; site < touchdown_Counter_site_counts(counter).size; site++) {
    touchdown_Standing standing = touchdown_Counter_standing(counter, (int64_t)site).value;
    if (standing == touchdown_Standing_low || standing == touchdown_Standing_high) {
      print(", site %zu %s", site, standings[standing]);
    }
  }
  print("\n");
}

static void print_counts(const touchdown_Counter *counter) {
  print("  accepted: %" PRId64 "\n", touchdown_Counter_accepted(counter));

  int64_t inked = touchdown_Counter_inked_count(counter);
  if (inked > 0) print("  inked: %" PRId64 "\n", inked);

  touchdown_IntSlice bins = touchdown_Counter_bin_counts(counter);
  for (size_t bin = 0; bin < bins.size; bin++) {
    if (bins.data[bin] > 0) print("  bin %zu: %" PRId64 "\n", bin, bins.data[bin]);
  }

  touchdown_TallySlice sites = touchdown_Counter_site_counts(counter);
  for (size_t site = 0; site < sites.size; site++) {
    touchdown_Standing standing = touchdown_Counter_standing(counter, (int64_t)site).value;
    print("  site %zu: %" PRId64 " passed, %" PRId64 " failed, %s\n", site,
          sites.data[site].passed, sites.data[site].failed, standings[standing]);
  }
}

static void print_waiting(const touchdown_Counter *counter) {
  if (touchdown_Counter_waiting_count(counter) == 0) return;

  print("  awaiting retest:");
  touchdown_CoordinatesOrNone die = {.is_some = false};
  while ((die = touchdown_Counter_next_waiting(counter, die)).is_some) {
    print(" (%" PRId32 ", %" PRId32 ")", die.value.x, die.value.y);
  }
  print("\n");
}

static void touch_down(touchdown_Counter *counter, long number, touchdown_DieOrNoneSlice dies,
                       Shown *shown) {
  touchdown_ReportOrTouchdownProblem result = touchdown_Counter_touchdown(counter, dies);
  // It only fails without an entry for each site, and the recording always gives those.
  if (result.kind != touchdown_ReportOrTouchdownProblem_ok) abort();

  if (result.ok.refused > 0) print_refusals(counter, number, dies);
  if (result.ok.is_any_stuck || shown->is_any_stuck) print_stuck_changes(counter, number, shown);
  shown->is_any_stuck = result.ok.is_any_stuck;

  const char *news = follow_skew(counter, result.ok.is_skewed, shown);
  if (!news) return;
  print("  touchdown %ld: ", number);
  print_flag(counter, news);
}

static void release(touchdown_Counter *counter, int64_t site, Shown *shown) {
  touchdown_IntOrReleaseProblem result = touchdown_Counter_release(counter, site);
  if (result.kind == touchdown_IntOrReleaseProblem_failed) {
    print("  release: site %" PRId64 ": refused: %s\n", site, release_problems[result.failed]);
    return;
  }

  print("  release: site %" PRId64 ": took back %" PRId64 "\n", site, result.ok);
  shown->is_stuck[site] = false;

  const char *news = follow_skew(counter, touchdown_Counter_is_skewed(counter), shown);
  if (!news) return;
  print("  release: ");
  print_flag(counter, news);
}

static void ink(touchdown_Counter *counter, touchdown_Coordinates die) {
  touchdown_NothingOrInkProblem result = touchdown_Counter_ink(counter, die.x, die.y);
  if (result.kind == touchdown_NothingOrInkProblem_ok) return;

  print("  ink: refused (%" PRId32 ", %" PRId32 "): %s\n", die.x, die.y,
        ink_problems[result.failed]);
}

static void probe_wafer(touchdown_Counter *counter, Recording *recording) {
  bool is_stuck[recording->setup.site_count], is_low[recording->setup.site_count];
  memset(is_stuck, 0, sizeof is_stuck);
  memset(is_low, 0, sizeof is_low);
  Shown shown = {.is_stuck = is_stuck, .is_low = is_low};
  long touchdowns = 0;

  for (Step step; (step = recording_next_step(recording)).kind != END_OF_WAFER;) {
    if (step.kind == TOUCHDOWN) touch_down(counter, ++touchdowns, step.dies, &shown);
    if (step.kind == RELEASE) release(counter, step.site, &shown);
    if (step.kind == INK) ink(counter, step.position);
  }
}

int main(int argc, char **argv) {
  if (argc != 2) {
    fputs("usage: replay RECORDING\n", stderr);
    return 2;
  }

  Recording recording = recording_open(argv[1]);
  touchdown_CounterOrSetupProblem made = touchdown_Counter_new(&recording.setup);
  if (made.kind == touchdown_CounterOrSetupProblem_failed) {
    fprintf(stderr, "%s: %s\n", argv[1], setup_problems[made.failed]);
    recording_close(&recording);
    return 1;
  }

  touchdown_Counter *counter = &made.ok;
  for (long wafer = 1; recording_next_wafer(&recording); wafer++) {
    print("wafer %ld\n", wafer);
    probe_wafer(counter, &recording);
    print_counts(counter);
    print_waiting(counter);
    touchdown_Counter_next_wafer(counter);
  }

  touchdown_drop_Counter(counter);
  recording_close(&recording);
  fflush(stdout);
  stop_if_write_failed();
}
