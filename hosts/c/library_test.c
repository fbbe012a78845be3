// Tests the library as C sees it.
#include <signal.h>
#include <stdio.h>
#include <stdlib.h>
#include <string.h>
#include <sys/resource.h>
#include <sys/wait.h>
#include <unistd.h>

#include "counted_heap.h"
#include "touchdown.h"

// A control loop makes these calls as it probes a wafer. If one weren't known to finish, its first
// use on a thread could allocate in the library's runtime.
#if !defined touchdown_stet_finishes_Counter_touchdown ||     \
    !defined touchdown_stet_finishes_Counter_release ||       \
    !defined touchdown_stet_finishes_Counter_ink ||           \
    !defined touchdown_stet_finishes_Counter_next_wafer ||    \
    !defined touchdown_stet_finishes_Counter_verdicts ||      \
    !defined touchdown_stet_finishes_Counter_accepted ||      \
    !defined touchdown_stet_finishes_Counter_bin_counts ||    \
    !defined touchdown_stet_finishes_Counter_site_counts ||   \
    !defined touchdown_stet_finishes_Counter_is_skewed ||     \
    !defined touchdown_stet_finishes_Counter_standing ||      \
    !defined touchdown_stet_finishes_Counter_streak ||        \
    !defined touchdown_stet_finishes_Counter_waiting_count || \
    !defined touchdown_stet_finishes_Counter_next_waiting ||  \
    !defined touchdown_stet_finishes_Counter_inked_count
#error "each call on a counter has to return without a panic or any use of the heap"
#endif

#define EXPECT(condition) expect(condition, #condition, __LINE__)

static void expect(bool holds, const char *condition, int line) {
  if (holds) return;
  fprintf(stderr, "library_test.c:%d: failed: %s\n", line, condition);
  _Exit(1);  // A plain exit would also report the test's counter as a leak.
}

enum { FAIL_BIN, PASS_BIN, BIN_COUNT };
static const touchdown_Grade grades[BIN_COUNT] = {[PASS_BIN] = touchdown_Grade_passing};

// Two sites, and a wafer of 3 by 3 positions around (0, 0) with no dies in its corners.
static touchdown_Setup small_setup(void) {
  static const uint8_t has_die[] = {0, 1, 0, 1, 1, 1, 0, 1, 0};
  return (touchdown_Setup){
      .layout = {.min_x = -1, .min_y = -1, .columns = 3, .rows = 3, .has_die = {has_die, 9}},
      .site_count = 2,
      .grades = {grades, BIN_COUNT},
      .skew_rule = {.max_gap = 5000, .min_sample = 1},
  };
}

static touchdown_Counter new_counter(touchdown_Setup setup) {
  touchdown_CounterOrSetupProblem made = touchdown_Counter_new(&setup);
  EXPECT(made.kind == touchdown_CounterOrSetupProblem_ok);
  return made.ok;
}

static touchdown_DieOrNone die(int32_t x, int32_t y, int32_t bin) {
  return (touchdown_DieOrNone){.is_some = true, .value = {.x = x, .y = y, .bin = bin}};
}

static const touchdown_DieOrNone no_die = {.is_some = false};

static touchdown_Report touch(touchdown_Counter *counter, touchdown_DieOrNone site_0,
                              touchdown_DieOrNone site_1) {
  touchdown_DieOrNone dies[] = {site_0, site_1};
  touchdown_ReportOrTouchdownProblem result =
      touchdown_Counter_touchdown(counter, (touchdown_DieOrNoneSlice){dies, 2});
  EXPECT(result.kind == touchdown_ReportOrTouchdownProblem_ok);
  return result.ok;
}

static bool verdicts_are(const touchdown_Counter *counter, touchdown_Verdict site_0,
                         touchdown_Verdict site_1) {
  touchdown_VerdictSlice verdicts = touchdown_Counter_verdicts(counter);
  return verdicts.size == 2 && verdicts.data[0] == site_0 && verdicts.data[1] == site_1;
}

static void test_every_outcome_leaves_the_heap_alone(void) {
  touchdown_Counter counter = new_counter(small_setup());
  EXPECT(live_blocks > 0);  // So the wrappers do see the library's calls.
  long calls_after_setup = heap_calls;

  EXPECT(touch(&counter, die(0, 0, PASS_BIN), no_die).refused == 0);
  EXPECT(verdicts_are(&counter, touchdown_Verdict_accepted, touchdown_Verdict_idle));
  EXPECT(touch(&counter, die(0, 0, FAIL_BIN), die(INT32_MIN, INT32_MAX, PASS_BIN)).refused == 2);
  EXPECT(verdicts_are(&counter, touchdown_Verdict_duplicate, touchdown_Verdict_off_map));
  EXPECT(touch(&counter, die(1, 0, BIN_COUNT), die(-1, 0, FAIL_BIN)).refused == 1);
  EXPECT(verdicts_are(&counter, touchdown_Verdict_unknown_bin, touchdown_Verdict_accepted));
  EXPECT(touch(&counter, no_die, no_die).is_skewed && touchdown_Counter_is_skewed(&counter));
  EXPECT(touchdown_Counter_touchdown(&counter, (touchdown_DieOrNoneSlice){NULL, 0}).kind ==
         touchdown_ReportOrTouchdownProblem_failed);

  touchdown_IntSlice bins = touchdown_Counter_bin_counts(&counter);
  touchdown_TallySlice sites = touchdown_Counter_site_counts(&counter);
  EXPECT(touchdown_Counter_accepted(&counter) == 2);
  EXPECT(bins.size == BIN_COUNT && bins.data[FAIL_BIN] == 1 && bins.data[PASS_BIN] == 1);
  EXPECT(sites.size == 2 && sites.data[0].passed == 1 && sites.data[0].failed == 0);
  EXPECT(sites.data[1].passed == 0 && sites.data[1].failed == 1);
  EXPECT(touchdown_Counter_standing(&counter, 1).value == touchdown_Standing_low);
  EXPECT(!touchdown_Counter_standing(&counter, 2).is_some);

  touchdown_Counter_next_wafer(&counter);
  EXPECT(touchdown_Counter_accepted(&counter) == 0 && !touchdown_Counter_is_skewed(&counter));
  EXPECT(touch(&counter, die(0, 0, PASS_BIN), no_die).refused == 0);

  EXPECT(heap_calls == calls_after_setup);
  touchdown_drop_Counter(&counter);
}

static bool is_release_refused(touchdown_Counter *counter, int64_t site,
                               touchdown_ReleaseProblem problem) {
  touchdown_IntOrReleaseProblem result = touchdown_Counter_release(counter, site);
  return result.kind == touchdown_IntOrReleaseProblem_failed && result.failed == problem;
}

static int64_t release(touchdown_Counter *counter, int64_t site) {
  touchdown_IntOrReleaseProblem result = touchdown_Counter_release(counter, site);
  EXPECT(result.kind == touchdown_IntOrReleaseProblem_ok);
  return result.ok;
}

static const touchdown_CoordinatesOrNone from_the_start = {.is_some = false};

static void test_a_release_and_a_retest_leave_the_heap_alone(void) {
  touchdown_Setup setup = small_setup();
  setup.stuck_limit = 2;
  touchdown_Counter counter = new_counter(setup);
  long calls_after_setup = heap_calls;

  EXPECT(!touch(&counter, die(0, 0, PASS_BIN), die(-1, 0, FAIL_BIN)).is_any_stuck);
  EXPECT(is_release_refused(&counter, 1, touchdown_ReleaseProblem_not_stuck));
  EXPECT(is_release_refused(&counter, 2, touchdown_ReleaseProblem_unknown_site));
  EXPECT(touch(&counter, no_die, die(0, -1, FAIL_BIN)).is_any_stuck);
  touchdown_StreakOrNone streak = touchdown_Counter_streak(&counter, 1);
  EXPECT(streak.is_some && streak.value.length == 2 && streak.value.is_stuck);
  EXPECT(!touchdown_Counter_streak(&counter, 2).is_some);

  EXPECT(release(&counter, 1) == 2 && touchdown_Counter_waiting_count(&counter) == 2);
  touchdown_CoordinatesOrNone next = touchdown_Counter_next_waiting(&counter, from_the_start);
  EXPECT(next.is_some && next.value.x == 0 && next.value.y == -1);

  // The list can be carried on from a die that has since been retested.
  EXPECT(touch(&counter, die(0, -1, PASS_BIN), no_die).refused == 0);
  next = touchdown_Counter_next_waiting(&counter, next);
  EXPECT(next.is_some && next.value.x == -1 && next.value.y == 0);
  EXPECT(!touchdown_Counter_next_waiting(&counter, next).is_some);

  EXPECT(heap_calls == calls_after_setup);
  touchdown_drop_Counter(&counter);
}

static bool is_ink_refused(touchdown_Counter *counter, int32_t x, int32_t y,
                           touchdown_InkProblem problem) {
  touchdown_NothingOrInkProblem result = touchdown_Counter_ink(counter, x, y);
  return result.kind == touchdown_NothingOrInkProblem_failed && result.failed == problem;
}

static void ink(touchdown_Counter *counter, int32_t x, int32_t y) {
  EXPECT(touchdown_Counter_ink(counter, x, y).kind == touchdown_NothingOrInkProblem_ok);
}

static void test_inking_leaves_the_heap_alone(void) {
  touchdown_Setup setup = small_setup();
  setup.stuck_limit = 1;
  touchdown_Counter counter = new_counter(setup);
  long calls_after_setup = heap_calls;

  ink(&counter, 1, 0);
  ink(&counter, 1, 0);
  EXPECT(touch(&counter, die(1, 0, PASS_BIN), die(0, 1, FAIL_BIN)).refused == 1);
  EXPECT(verdicts_are(&counter, touchdown_Verdict_inked, touchdown_Verdict_accepted));

  EXPECT(is_ink_refused(&counter, INT32_MIN, INT32_MAX, touchdown_InkProblem_off_map));
  EXPECT(is_ink_refused(&counter, 0, 1, touchdown_InkProblem_already_counted));
  EXPECT(release(&counter, 1) == 1);
  EXPECT(is_ink_refused(&counter, 0, 1, touchdown_InkProblem_awaiting_retest));
  EXPECT(touchdown_Counter_inked_count(&counter) == 1);

  touchdown_Counter_next_wafer(&counter);
  EXPECT(touchdown_Counter_inked_count(&counter) == 0);
  EXPECT(touch(&counter, die(1, 0, PASS_BIN), no_die).refused == 0);

  EXPECT(heap_calls == calls_after_setup);
  touchdown_drop_Counter(&counter);
}

static void test_a_setup_that_leaves_out_the_stuck_limit_is_never_stuck(void) {
  touchdown_Counter counter = new_counter(small_setup());
  for (int32_t x = -1; x <= 1; x++) {
    EXPECT(!touch(&counter, die(x, 0, FAIL_BIN), no_die).is_any_stuck);
  }

  touchdown_Streak streak = touchdown_Counter_streak(&counter, 0).value;
  EXPECT(streak.length == 3 && !streak.is_stuck);
  touchdown_drop_Counter(&counter);
}

static void test_the_counter_keeps_its_own_setup(void) {
  uint8_t has_die[9];
  memset(has_die, 1, sizeof has_die);
  touchdown_Grade own_grades[] = {touchdown_Grade_passing};
  touchdown_Setup setup = small_setup();
  setup.layout.has_die.data = has_die;
  setup.grades = (touchdown_GradeSlice){own_grades, 1};
  touchdown_Counter counter = new_counter(setup);

  memset(has_die, 0, sizeof has_die);
  own_grades[0] = touchdown_Grade_failing;
  EXPECT(touch(&counter, die(1, 1, 0), no_die).refused == 0);
  EXPECT(touchdown_Counter_site_counts(&counter).data[0].passed == 1);
  touchdown_drop_Counter(&counter);
}

// The map has no symmetry, so this fails if C and the library disagree on which field is which.
static void test_x_and_y_are_kept_apart(void) {
  static const uint8_t has_die[] = {1, 1, 0, 0, 1, 1};
  touchdown_Setup setup = small_setup();
  setup.layout = (touchdown_Layout){
      .min_x = -3, .min_y = 10, .columns = 3, .rows = 2, .has_die = {has_die, 6}};
  touchdown_Counter counter = new_counter(setup);

  touch(&counter, die(-3, 10, PASS_BIN), die(10, -3, PASS_BIN));
  EXPECT(verdicts_are(&counter, touchdown_Verdict_accepted, touchdown_Verdict_off_map));
  touch(&counter, die(-1, 10, PASS_BIN), die(-1, 11, PASS_BIN));
  EXPECT(verdicts_are(&counter, touchdown_Verdict_off_map, touchdown_Verdict_accepted));
  touchdown_drop_Counter(&counter);
}

// A control loop that reuses its buffer may clear only `is_some`.
static void test_an_idle_site_is_not_counted_for_its_old_die(void) {
  touchdown_Counter counter = new_counter(small_setup());
  touchdown_DieOrNone stale = die(0, 0, PASS_BIN);
  stale.is_some = false;

  EXPECT(touch(&counter, stale, stale).refused == 0);
  EXPECT(verdicts_are(&counter, touchdown_Verdict_idle, touchdown_Verdict_idle));
  EXPECT(touchdown_Counter_accepted(&counter) == 0);
  touchdown_drop_Counter(&counter);
}

// C has nothing to drop after a refusal, so one mustn't hold any memory.
static bool is_refused(touchdown_Setup setup, touchdown_SetupProblem problem) {
  long blocks_before = live_blocks;
  touchdown_CounterOrSetupProblem made = touchdown_Counter_new(&setup);
  return made.kind == touchdown_CounterOrSetupProblem_failed && made.failed == problem &&
         live_blocks == blocks_before;
}

static void test_a_bad_setup_is_a_failure(void) {
  touchdown_Setup setup = small_setup();
  setup.layout.has_die.size = 8;
  EXPECT(is_refused(setup, touchdown_SetupProblem_bad_layout));

  setup = small_setup();
  setup.site_count = 0;
  EXPECT(is_refused(setup, touchdown_SetupProblem_no_sites));

  setup = small_setup();
  setup.grades = (touchdown_GradeSlice){NULL, 0};
  EXPECT(is_refused(setup, touchdown_SetupProblem_no_bins));

  setup = small_setup();
  setup.skew_rule.max_gap = -1;
  EXPECT(is_refused(setup, touchdown_SetupProblem_bad_skew_rule));

  setup = small_setup();
  setup.stuck_limit = -1;
  EXPECT(is_refused(setup, touchdown_SetupProblem_bad_stuck_limit));
}

// Whether making a counter aborts. It's tried in a child, which leaves no message or core file.
static bool new_counter_aborts(touchdown_Setup setup, bool has_memory) {
  pid_t child = fork();
  EXPECT(child >= 0);
  if (child == 0) {
    close(STDERR_FILENO);
    setrlimit(RLIMIT_CORE, &(struct rlimit){0, 0});
    if (!has_memory) good_allocations = 0;
    touchdown_Counter_new(&setup);
    _exit(0);
  }

  int status;
  EXPECT(waitpid(child, &status, 0) == child);
  return WIFSIGNALED(status) && WTERMSIG(status) == SIGABRT;
}

static void test_a_counter_needs_memory_and_real_grades(void) {
  touchdown_Setup setup = small_setup();
  EXPECT(!new_counter_aborts(setup, true));
  EXPECT(new_counter_aborts(setup, false));

  setup.grades = (touchdown_GradeSlice){(touchdown_Grade[]){touchdown_Grade_passing, 2}, 2};
  EXPECT(new_counter_aborts(setup, true));
}

// README.md has a loop that must survive a lack of memory make these calls in this way.
static void test_a_counter_with_its_own_heap_leaves_it_alone(void) {
  touchdown_Setup setup = small_setup();
  setup.stuck_limit = 1;
  touchdown_Heap heap = {0};
  touchdown_Counter counter;
  EXPECT(touchdown_TRY(&heap, counter = new_counter(setup)) == touchdown_RETURNED);
  long calls_after_setup = heap_calls;

  EXPECT(touchdown_TRY(&heap, ink(&counter, 1, 0)) == touchdown_RETURNED);
  EXPECT(touchdown_TRY(&heap, touch(&counter, die(0, 0, FAIL_BIN), no_die)) == touchdown_RETURNED);
  EXPECT(touchdown_TRY(&heap, release(&counter, 0)) == touchdown_RETURNED);
  EXPECT(touchdown_Counter_waiting_count(&counter) == 1);
  EXPECT(touchdown_TRY(&heap, touchdown_Counter_next_wafer(&counter)) == touchdown_RETURNED);

  EXPECT(heap_calls == calls_after_setup);
  EXPECT(touchdown_TRY(&heap, touchdown_drop_Counter(&counter)) == touchdown_RETURNED);
}

enum { SIDE = 4096, DIE_COUNT = SIDE * SIDE };

static touchdown_Counter new_huge_counter(uint16_t site_count, int64_t stuck_limit) {
  uint8_t *has_die = malloc(DIE_COUNT);
  EXPECT(has_die);
  memset(has_die, 1, DIE_COUNT);
  touchdown_Setup setup = small_setup();
  setup.layout = (touchdown_Layout){.columns = SIDE, .rows = SIDE, .has_die = {has_die, DIE_COUNT}};
  setup.site_count = site_count;
  setup.stuck_limit = stuck_limit;
  touchdown_Counter counter = new_counter(setup);
  free(has_die);
  return counter;
}

// How many touchdowns a lap of the wafer took, and the sums of their reports.
typedef struct {
  int64_t touchdowns, refused, skewed, with_any_stuck;
} Lap;

// Reports every die of a huge wafer once, in `bin`, or at the last site in `last_site_bin`.
static Lap probe_every_die(touchdown_Counter *counter, int32_t bin, int32_t last_site_bin) {
  static touchdown_DieOrNone dies[UINT16_MAX];
  size_t site_count = touchdown_Counter_site_counts(counter).size;
  Lap lap = {0};

  for (int32_t next = 0; next < DIE_COUNT; lap.touchdowns++) {
    for (size_t site = 0; site < site_count; site++, next++) {
      int32_t own_bin = site == site_count - 1 ? last_site_bin : bin;
      dies[site] = next < DIE_COUNT ? die(next % SIDE, next / SIDE, own_bin) : no_die;
    }
    touchdown_ReportOrTouchdownProblem result =
        touchdown_Counter_touchdown(counter, (touchdown_DieOrNoneSlice){dies, site_count});
    EXPECT(result.kind == touchdown_ReportOrTouchdownProblem_ok);
    lap.refused += result.ok.refused;
    lap.skewed += result.ok.is_skewed;
    lap.with_any_stuck += result.ok.is_any_stuck;
  }
  return lap;
}

// Probes a square wafer of 16.8 million dies twice over. Every die passes but the last site's.
static void test_a_huge_wafer(uint16_t site_count) {
  touchdown_Counter counter = new_huge_counter(site_count, 0);
  long calls_after_setup = heap_calls;

  Lap first = probe_every_die(&counter, PASS_BIN, FAIL_BIN);
  EXPECT(first.skewed == first.touchdowns && first.refused == 0);
  Lap second = probe_every_die(&counter, PASS_BIN, FAIL_BIN);
  EXPECT(second.skewed == second.touchdowns && second.refused == DIE_COUNT);

  touchdown_IntSlice bins = touchdown_Counter_bin_counts(&counter);
  EXPECT(touchdown_Counter_accepted(&counter) == DIE_COUNT);
  EXPECT(bins.data[FAIL_BIN] == DIE_COUNT / site_count);
  EXPECT(bins.data[PASS_BIN] == DIE_COUNT - DIE_COUNT / site_count);
  EXPECT(touchdown_Counter_standing(&counter, site_count - 1).value == touchdown_Standing_low);
  EXPECT(heap_calls == calls_after_setup);

  touchdown_drop_Counter(&counter);
}

// Fails each of 16.8 million dies, releases every site, lists the dies and fails them again. It would
// never finish if a touchdown's time grew with a streak or with the dies that were taken back, or if
// each release or each listed die read the whole map.
static void test_a_huge_wafer_is_taken_back(uint16_t site_count) {
  touchdown_Counter counter = new_huge_counter(site_count, 1);
  long calls_after_setup = heap_calls;

  Lap first = probe_every_die(&counter, FAIL_BIN, FAIL_BIN);
  EXPECT(first.with_any_stuck == first.touchdowns);
  for (int site = 0; site < site_count; site++) {
    EXPECT(release(&counter, site) == DIE_COUNT / site_count + (site < DIE_COUNT % site_count));
  }
  EXPECT(touchdown_Counter_accepted(&counter) == 0);
  EXPECT(touchdown_Counter_waiting_count(&counter) == DIE_COUNT);

  touchdown_CoordinatesOrNone waiting = from_the_start;
  for (int32_t next = 0; next < DIE_COUNT; next++) {
    waiting = touchdown_Counter_next_waiting(&counter, waiting);
    EXPECT(waiting.is_some && waiting.value.x == next % SIDE && waiting.value.y == next / SIDE);
  }
  EXPECT(!touchdown_Counter_next_waiting(&counter, waiting).is_some);

  Lap retest = probe_every_die(&counter, FAIL_BIN, FAIL_BIN);
  EXPECT(retest.with_any_stuck == 0);
  EXPECT(touchdown_Counter_accepted(&counter) == DIE_COUNT);
  EXPECT(touchdown_Counter_waiting_count(&counter) == 0);
  EXPECT(heap_calls == calls_after_setup);

  touchdown_drop_Counter(&counter);
}

// Inks each of 16.8 million dies, and then reports it. It would never finish if an ink, or asking how
// many there are, read the whole map.
static void test_a_huge_wafer_is_inked(void) {
  touchdown_Counter counter = new_huge_counter(2, 1);
  long calls_after_setup = heap_calls;

  for (int32_t next = 0; next < DIE_COUNT; next++) {
    int32_t x = next % SIDE, y = next / SIDE;
    ink(&counter, x, y);
    EXPECT(touchdown_Counter_inked_count(&counter) == next + 1);
    EXPECT(!touch(&counter, die(x, y, FAIL_BIN), die(x, y, PASS_BIN)).is_any_stuck);
    EXPECT(verdicts_are(&counter, touchdown_Verdict_inked, touchdown_Verdict_inked));
  }
  EXPECT(touchdown_Counter_accepted(&counter) == 0);
  EXPECT(heap_calls == calls_after_setup);

  touchdown_drop_Counter(&counter);
}

int main(void) {
  test_every_outcome_leaves_the_heap_alone();
  test_a_release_and_a_retest_leave_the_heap_alone();
  test_inking_leaves_the_heap_alone();
  test_a_setup_that_leaves_out_the_stuck_limit_is_never_stuck();
  test_the_counter_keeps_its_own_setup();
  test_x_and_y_are_kept_apart();
  test_an_idle_site_is_not_counted_for_its_old_die();
  test_a_bad_setup_is_a_failure();
  test_a_counter_needs_memory_and_real_grades();
  test_a_counter_with_its_own_heap_leaves_it_alone();
  test_a_huge_wafer(16);
  test_a_huge_wafer(UINT16_MAX);
  test_a_huge_wafer_is_taken_back(1);
  test_a_huge_wafer_is_taken_back(UINT16_MAX);
  test_a_huge_wafer_is_inked();
  EXPECT(live_blocks == 0);
}
