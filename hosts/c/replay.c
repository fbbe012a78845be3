// A prober's control loop, which takes its touchdowns from a recording.
#include <inttypes.h>
#include <stdarg.h>
#include <stdio.h>
#include <stdlib.h>
#include <string.h>

#include "recording.h"
#include "touchdown.h"

static const char *const setup_problems[] = {
    [touchdown_SetupProblem_bad_layout] = "the map isn't a rectangle",
    [touchdown_SetupProblem_no_sites] = "there are no sites",
    [touchdown_SetupProblem_no_bins] = "there are no bins",
    [touchdown_SetupProblem_bad_skew_rule] =
        "skew needs a gap up to 10000, and a sample of 1 or more",
    [touchdown_SetupProblem_bad_stuck_limit] = "stuck needs a limit of 0 or more",
};

static const char *const refusals[] = {
    [touchdown_Verdict_idle] = NULL,
    [touchdown_Verdict_accepted] = NULL,
    [touchdown_Verdict_off_map] = "off the map",
    [touchdown_Verdict_duplicate] = "already counted",
    [touchdown_Verdict_unknown_bin] = "unknown bin",
    [touchdown_Verdict_inked] = "inked",
};

static const char *const release_problems[] = {
    [touchdown_ReleaseProblem_unknown_site] = "no such site",
    [touchdown_ReleaseProblem_not_stuck] = "not stuck",
};

static const char *const ink_problems[] = {
    [touchdown_InkProblem_off_map] = "off the map",
    [touchdown_InkProblem_already_counted] = "already counted",
    [touchdown_InkProblem_awaiting_retest] = "awaiting retest",
};

static const char *const standings[] = {
    [touchdown_Standing_too_few] = "too few dies to judge",
    [touchdown_Standing_in_line] = "in line",
    [touchdown_Standing_low] = "low",
    [touchdown_Standing_high] = "high",
};

// What the report has said so far of a wafer, so that it only prints the changes.
typedef struct {
  long touchdowns;
  bool is_skewed;
  size_t site_count;
  bool *is_stuck, *is_low;  // For each site.
} Shown;

// This follows each write, so that the report has no hole, and errno still holds the cause.
static void stop_if_write_failed(void) {
  if (!ferror(stdout)) return;
  perror("can't write the report");
  exit(1);
}

__attribute__((format(printf, 1, 2))) static void print(const char *format, ...) {
  va_list arguments;
  va_start(arguments, format);
  vprintf(format, arguments);
  va_end(arguments);
  stop_if_write_failed();
}

static void print_refusals(const touchdown_Counter *counter, long number,
                           touchdown_DieOrNoneSlice dies) {
  touchdown_VerdictSlice verdicts = touchdown_Counter_verdicts(counter);
  for (size_t site = 0; site < verdicts.size; site++) {
    const char *reason = refusals[verdicts.data[site]];
    if (!reason) continue;
    touchdown_Die die = dies.data[site].value;
    print("  touchdown %ld: site %zu: refused (%" PRId32 ", %" PRId32 ") in bin %" PRId32 ": %s\n",
          number, site, die.x, die.y, die.bin, reason);
  }
}

static bool is_any_shown_stuck(const Shown *shown) {
  for (size_t site = 0; site < shown->site_count; site++) {
    if (shown->is_stuck[site]) return true;
  }
  return false;
}

static void report_stuck_sites(const touchdown_Counter *counter, bool is_any_stuck, Shown *shown) {
  if (!is_any_stuck && !is_any_shown_stuck(shown)) return;

  for (size_t site = 0; site < shown->site_count; site++) {
    bool is_stuck = touchdown_Counter_streak(counter, (int64_t)site).value.is_stuck;
    if (is_stuck == shown->is_stuck[site]) continue;
    print("  touchdown %ld: site %zu %s\n", shown->touchdowns, site,
          is_stuck ? "stuck" : "no longer stuck");
    shown->is_stuck[site] = is_stuck;
  }
}

// Notes which sites are low now, and returns whether any of them wasn't before.
static bool note_low_sites(const touchdown_Counter *counter, Shown *shown) {
  bool has_any_turned_low = false;
  for (size_t site = 0; site < shown->site_count; site++) {
    touchdown_Standing standing = touchdown_Counter_standing(counter, (int64_t)site).value;
    bool is_low = standing == touchdown_Standing_low;
    if (is_low && !shown->is_low[site]) has_any_turned_low = true;
    shown->is_low[site] = is_low;
  }
  return has_any_turned_low;
}

// What to say of the skew flag after a step, or NULL if there's nothing new.
static const char *skew_news(bool was_skewed, bool is_skewed, bool has_any_turned_low) {
  if (is_skewed != was_skewed) return is_skewed ? "up" : "down";
  return has_any_turned_low ? "still up" : NULL;
}

static void print_flag(const touchdown_Counter *counter, const char *news) {
  print("skew flag %s", news);
  for (size_t site = 0; site < touchdown_Counter_site_counts(counter).size; site++) {
    touchdown_Standing standing = touchdown_Counter_standing(counter, (int64_t)site).value;
    if (standing == touchdown_Standing_low || standing == touchdown_Standing_high) {
      print(", site %zu %s", site, standings[standing]);
    }
  }
  print("\n");
}

// The cause is the touchdown or the release that has just been made.
static void report_skew(const touchdown_Counter *counter, StepKind cause, bool is_skewed,
                        Shown *shown) {
  if (!is_skewed && !shown->is_skewed) return;  // No site is low while the flag is down.

  bool has_any_turned_low = note_low_sites(counter, shown);
  const char *news = skew_news(shown->is_skewed, is_skewed, has_any_turned_low);
  shown->is_skewed = is_skewed;
  if (!news) return;

  if (cause == TOUCHDOWN) {
    print("  touchdown %ld: ", shown->touchdowns);
  } else {
    print("  release: ");
  }
  print_flag(counter, news);
}

static void print_counts(const touchdown_Counter *counter) {
  print("  accepted: %" PRId64 "\n", touchdown_Counter_accepted(counter));

  int64_t inked = touchdown_Counter_inked_count(counter);
  if (inked > 0) print("  inked: %" PRId64 "\n", inked);

  touchdown_IntSlice bins = touchdown_Counter_bin_counts(counter);
  for (size_t bin = 0; bin < bins.size; bin++) {
    if (bins.data[bin] > 0) print("  bin %zu: %" PRId64 "\n", bin, bins.data[bin]);
  }

  touchdown_TallySlice sites = touchdown_Counter_site_counts(counter);
  for (size_t site = 0; site < sites.size; site++) {
    touchdown_Standing standing = touchdown_Counter_standing(counter, (int64_t)site).value;
    print("  site %zu: %" PRId64 " passed, %" PRId64 " failed, %s\n", site,
          sites.data[site].passed, sites.data[site].failed, standings[standing]);
  }
}

static void print_waiting(const touchdown_Counter *counter) {
  if (touchdown_Counter_waiting_count(counter) == 0) return;

  print("  awaiting retest:");
  touchdown_CoordinatesOrNone die = {.is_some = false};
  while ((die = touchdown_Counter_next_waiting(counter, die)).is_some) {
    print(" (%" PRId32 ", %" PRId32 ")", die.value.x, die.value.y);
  }
  print("\n");
}

static void touch_down(touchdown_Counter *counter, touchdown_DieOrNoneSlice dies, Shown *shown) {
  touchdown_ReportOrTouchdownProblem result = touchdown_Counter_touchdown(counter, dies);
  // It only fails without an entry for each site, and the recording always gives those.
  if (result.kind != touchdown_ReportOrTouchdownProblem_ok) abort();

  shown->touchdowns++;
  if (result.ok.refused > 0) print_refusals(counter, shown->touchdowns, dies);
  report_stuck_sites(counter, result.ok.is_any_stuck, shown);
  report_skew(counter, TOUCHDOWN, result.ok.is_skewed, shown);
}

static void release(touchdown_Counter *counter, int64_t site, Shown *shown) {
  touchdown_IntOrReleaseProblem result = touchdown_Counter_release(counter, site);
  if (result.kind == touchdown_IntOrReleaseProblem_failed) {
    print("  release: site %" PRId64 ": refused: %s\n", site, release_problems[result.failed]);
    return;
  }

  print("  release: site %" PRId64 ": took back %" PRId64 "\n", site, result.ok);
  shown->is_stuck[site] = false;  // That line has said as much.
  report_skew(counter, RELEASE, touchdown_Counter_is_skewed(counter), shown);
}

static void ink(touchdown_Counter *counter, touchdown_Coordinates die) {
  touchdown_NothingOrInkProblem result = touchdown_Counter_ink(counter, die.x, die.y);
  if (result.kind == touchdown_NothingOrInkProblem_ok) return;

  print("  ink: refused (%" PRId32 ", %" PRId32 "): %s\n", die.x, die.y,
        ink_problems[result.failed]);
}

static void probe_wafer(touchdown_Counter *counter, Recording *recording) {
  size_t site_count = recording->setup.site_count;
  bool is_stuck[site_count], is_low[site_count];
  memset(is_stuck, 0, sizeof is_stuck);
  memset(is_low, 0, sizeof is_low);
  Shown shown = {.site_count = site_count, .is_stuck = is_stuck, .is_low = is_low};

  for (Step step; (step = recording_next_step(recording)).kind != END_OF_WAFER;) {
    if (step.kind == TOUCHDOWN) touch_down(counter, step.dies, &shown);
    if (step.kind == RELEASE) release(counter, step.site, &shown);
    if (step.kind == INK) ink(counter, step.position);
  }
}

int main(int argc, char **argv) {
  if (argc != 2) {
    fputs("usage: replay RECORDING\n", stderr);
    return 2;
  }

  Recording recording = recording_open(argv[1]);
  touchdown_CounterOrSetupProblem made = touchdown_Counter_new(&recording.setup);
  if (made.kind == touchdown_CounterOrSetupProblem_failed) {
    fprintf(stderr, "%s: %s\n", argv[1], setup_problems[made.failed]);
    recording_close(&recording);
    return 1;
  }

  touchdown_Counter *counter = &made.ok;
  for (long wafer = 1; recording_next_wafer(&recording); wafer++) {
    print("wafer %ld\n", wafer);
    probe_wafer(counter, &recording);
    print_counts(counter);
    print_waiting(counter);
    touchdown_Counter_next_wafer(counter);
  }

  touchdown_drop_Counter(counter);
  recording_close(&recording);
  fflush(stdout);
  stop_if_write_failed();
}
