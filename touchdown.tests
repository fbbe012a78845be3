// A wafer of 3 by 3 positions around (0, 0), with no dies in its corners.
const plus_shape: [u8; 9] = [0, 1, 0, 1, 1, 1, 0, 1, 0]
const only_bin_1_passes: [Grade; 3] = [:failing, :passing, :failing]

fn small_setup() -> Setup {
  layout = Layout { min_x: -1, min_y: -1, columns: 3, rows: 3, has_die: plus_shape }
  skew_rule = SkewRule { max_gap: 5000, min_sample: 2 }
  Setup { layout, site_count: 2, grades: only_bin_1_passes, skew_rule }
}

// One row of dies, from (0, 0).
const long_row = [u8(1); 100]

fn row_setup(site_count: u16, max_gap: Int, min_sample: Int) -> Setup {
  layout = Layout { min_x: 0, min_y: 0, columns: 100, rows: 1, has_die: long_row }
  skew_rule = SkewRule { max_gap, min_sample }
  Setup { layout, site_count, grades: only_bin_1_passes, skew_rule }
}

// Two sites on the long row.
fn counter_stuck_at(stuck_limit: Int) -> Counter {
  Counter.new(Setup { ..row_setup(2, max_gap: 5000, min_sample: 2), stuck_limit })
}

fn die(x: i32, y: i32, bin: i32) -> Die { Die { x, y, bin } }

// Tests the row's next dies, one for each site, and returns the skew flag. It starts at the x
// that's the number of dies ever accepted, so those that a release took back aren't tested again.
fn step(edit counter: Counter, bins: [i32]) -> Bool {
  next_x = counter.accepted() + counter.waiting_count()
  var dies = List<Die?>()
  for site, bin in bins { dies.push(die(i32(next_x + site), 0, bin)) }

  report = counter.touchdown(dies)
  expect report.refused == 0
  report.is_skewed
}

// ---- The setup ----

test "a setup that breaks a limit is refused, and says which" {
  setup = small_setup()
  expect Counter.new(Setup {
    ..setup,
    layout: Layout { ..setup.layout, rows: 4 },
  }) fails :bad_layout

  expect Counter.new(Setup { ..setup, site_count: 0 }) fails :no_sites
  expect Counter.new(Setup { ..setup, grades: [] }) fails :no_bins
  expect Counter.new(Setup {
    ..setup,
    skew_rule: SkewRule { max_gap: 0, min_sample: 0 },
  }) fails :bad_skew_rule

  stuck_limit = each(-1, Int.min_value())
  expect Counter.new(Setup { ..setup, stuck_limit }) fails :bad_stuck_limit
}

// ---- Touchdowns ----

test "a die is counted in its bin and for its site" {
  var counter = Counter.new(small_setup())
  expect counter.record(0, die(0, 0, 1)) == :accepted
  expect counter.record(1, die(1, 0, 2)) == :accepted
  expect counter.record(1, die(0, -1, 1)) == :accepted

  expect counter.accepted() == 3
  expect counter.bin_counts() == [0, 2, 1]
  expect counter.site_counts() == [Tally { passed: 1, failed: 0 }, Tally { passed: 1, failed: 1 }]
}

test "a refused die changes nothing" {
  var counter = Counter.new(small_setup())
  _ = counter.record(0, die(0, 0, 1))
  before = copy counter

  (refused, reason) = each(
    (die(0, 0, 2), Verdict.duplicate),
    (die(1, 1, 1), Verdict.off_map),
    (die(2, -1, 1), Verdict.off_map),
    (die(1, 0, 3), Verdict.unknown_bin),
    (die(1, 0, -1), Verdict.unknown_bin),
    // A fault in the coordinates is reported before one in the bin.
    (die(0, 0, 3), Verdict.duplicate),
    (die(1, 1, 3), Verdict.off_map),
  )
  expect counter.record(1, refused) == reason
  expect counter == before
}

test "a touchdown has a verdict for each site, and counts the dies beside a refused one" {
  var counter = Counter.new(Setup { ..small_setup(), site_count: 5 })
  report = counter.touchdown([die(1, 1, 1), die(0, 0, 1), none, die(0, 1, 9), die(1, 0, 0)])
  expect counter.verdicts() == [:off_map, :accepted, :idle, :unknown_bin, :accepted]
  expect report.refused == 2
  expect counter.bin_counts() == [1, 1, 0]
}

test "of two sites that name one die, the first with a known bin is counted" {
  var counter = Counter.new(Setup { ..small_setup(), site_count: 3 })
  report = counter.touchdown([die(0, 0, 9), die(0, 0, 2), die(0, 0, 1)])
  expect counter.verdicts() == [:unknown_bin, :accepted, :duplicate] and report.refused == 2
  expect counter.bin_counts() == [0, 0, 1]
}

test "a report keeps nothing of the touchdown before it" {
  var counter = Counter.new(small_setup())
  _ = counter.touchdown([die(0, 0, 1), die(9, 9, 1)])
  report = counter.touchdown([none, none])
  expect counter.verdicts() == [:idle, :idle] and report.refused == 0
}

test "a touchdown without an entry for each site changes nothing" {
  var counter = Counter.new(small_setup())
  dies = List<Die?>.filled(each(0, 1, 3), die(0, 0, 1))
  expect counter.touchdown(dies) fails :wrong_site_count
  expect counter == Counter.new(small_setup())
}

// ---- The skew flag ----

test "the flag rises at the minimum sample, and drops when the site recovers" {
  var counter = Counter.new(row_setup(2, max_gap: 5000, min_sample: 2))
  expect not step(edit counter, [1, 0])
  expect step(edit counter, [1, 0])
  expect counter.standing(0) == :high and counter.standing(1) == :low

  expect step(edit counter, [1, 1])
  expect not step(edit counter, [1, 1])
  expect counter.standing(1) == :in_line
}

test "a site is compared with the others pooled, and without its own dies" {
  var counter = Counter.new(row_setup(3, max_gap: 6000, min_sample: 1))
  _ = counter.touchdown([die(90, 0, 1), none, none])
  expect step(edit counter, [1, 0, 0])

  // Site 1 is at 0%. The rest are at 67% pooled, but their mean and the whole wafer are at 50%.
  expect counter.standing(1) == :low
}

test "a wafer that's bad at every site isn't skewed" {
  var counter = Counter.new(row_setup(3, max_gap: 0, min_sample: 1))
  for _ in 0..10 { expect not step(edit counter, [0, 2, 0]) }
}

test "a single site has nothing to be compared with" {
  var counter = Counter.new(row_setup(1, max_gap: 0, min_sample: 1))
  expect not step(edit counter, [0])
  expect counter.standing(0) == :too_few
  expect counter.standing(each(-1, 1)) is none
}

// ---- Stuck sites ----

test "a site is stuck from the limit on, until a die passes there" {
  var counter = counter_stuck_at(2)
  expect not counter.touchdown([die(0, 0, 1), die(1, 0, 0)]).is_any_stuck
  expect counter.streak(1) == Streak { length: 1, is_stuck: false }

  expect counter.touchdown([die(2, 0, 1), die(3, 0, 2)]).is_any_stuck
  expect counter.touchdown([die(4, 0, 1), die(5, 0, 0)]).is_any_stuck
  expect counter.streak(0) == Streak { length: 0, is_stuck: false }
  expect counter.streak(1) == Streak { length: 3, is_stuck: true }

  expect not counter.touchdown([none, die(6, 0, 1)]).is_any_stuck
  expect counter.streak(1) == Streak { length: 0, is_stuck: false }
  expect counter.site_counts()[1] == Tally { passed: 1, failed: 3 }
}

test "being idle, or having a die refused, leaves a streak alone" {
  var counter = counter_stuck_at(1)
  _ = counter.touchdown([die(0, 0, 0), none])

  bin = each(i32(0), i32(1))
  tested: Die? = each(none, some(die(0, 0, bin)), some(die(0, 1, bin)), some(die(1, 0, 7)))
  expect counter.touchdown([tested, none]).is_any_stuck
  expect counter.streak(0) == Streak { length: 1, is_stuck: true }
}

test "without a stuck limit, a streak is still counted but no site is stuck" {
  var counter = Counter.new(row_setup(2, max_gap: 5000, min_sample: 2))
  for x in 0..3 {
    expect not counter.touchdown([die(i32(x), 0, 0), none]).is_any_stuck
  }

  expect counter.streak(0) == Streak { length: 3, is_stuck: false }
  expect counter.streak(1) == Streak { length: 0, is_stuck: false }
  expect counter.streak(each(-1, 2)) is none
}

// ---- Releases and retests ----

test "a release takes back the streak, and no pass, earlier fail or other site's die" {
  var counter = counter_stuck_at(2)
  for bin in [i32(0), 1, 2, 0, 2] { _ = step(edit counter, [0, bin]) }
  expect counter.release(1) == 3

  expect counter.accepted() == 7 and counter.waiting_count() == 3
  expect counter.bin_counts() == [6, 1, 0]
  expect counter.site_counts() == [Tally { passed: 0, failed: 5 }, Tally { passed: 1, failed: 1 }]
  expect counter.streak(0) == Streak { length: 5, is_stuck: true }
  expect counter.streak(1) == Streak { length: 0, is_stuck: false }
  expect counter.verdicts() == [:accepted, :accepted]

  for x in 0..10 {
    _ = counter.touchdown([die(i32(x), 0, 1), none])
    expect counter.verdicts()[0] == if x is 5 | 7 | 9 { :accepted } else { :duplicate }
  }
}

test "a released site starts a new streak" {
  var counter = counter_stuck_at(1)
  _ = step(edit counter, [1, 0])
  expect counter.release(1) == 1

  _ = step(edit counter, [1, 0])
  expect counter.streak(1) == Streak { length: 1, is_stuck: true } and counter.waiting_count() == 1
}

test "a release that's refused says why, and changes nothing" {
  var counter = counter_stuck_at(each(0, 2))
  _ = step(edit counter, [1, 0])
  before = copy counter

  expect counter.release(each(0, 1)) fails :not_stuck
  expect counter.release(each(-1, 2, 65_536, Int.min_value())) fails :unknown_site
  expect counter == before
}

test "dies wait until a retest is accepted, and stay counted if they fail it" {
  count = each(1, 2)
  var counter = counter_stuck_at(count)
  for x in 0..count { _ = counter.touchdown([die(i32(x), 0, 0), none]) }
  expect counter.release(0) == count

  if each(true, false) {
    _ = counter.touchdown([none, die(0, 0, 9)])
    expect counter.verdicts() == [:idle, :unknown_bin] and counter.waiting_count() == count
  }

  bin = each(i32(0), i32(2))
  for x in 0..count { _ = counter.touchdown([none, die(i32(x), 0, bin)]) }
  expect counter.accepted() == count and counter.waiting_count() == 0
  expect counter.bin_counts() == if bin == 0 { [count, 0, 0] } else { [0, 0, count] }
  expect counter.site_counts() == [tally.empty, Tally { passed: 0, failed: count }]

  before = copy counter
  expect counter.release(1) fails :not_stuck
  expect counter == before
}

type Bin = i32 where 0 <= it <= 2
type Limit = Int where 1 <= it <= 3

fn release_stuck_sites(edit counter: Counter) {
  for site in 0..2 {
    if counter.streak(site) is some(streak) and streak.is_stuck { _ = counter.release(site) }
  }
}

test "if every stuck site is released, one retest of each waiting die finishes the wafer" (
  limit: Limit,
  first_bins: [Bin; 12],
  retest_bins: [Bin; 12],
  is_retested_at_site_0: [Bool; 12],
) {
  var counter = counter_stuck_at(limit)
  for x in 0..12 by 2 {
    _ = counter.touchdown([die(i32(x), 0, first_bins[x]), die(i32(x + 1), 0, first_bins[x + 1])])
    release_stuck_sites(edit counter)
  }

  var after: Coordinates? = none
  while counter.next_waiting(after) is some(waiting) {
    retest = some(die(waiting.x, 0, retest_bins[waiting.x]))
    _ = counter.touchdown(
      if is_retested_at_site_0[waiting.x] { [retest, none] } else { [none, retest] }
    )
    release_stuck_sites(edit counter)
    after = waiting
  }

  expect counter.waiting_count() == 0 and counter.accepted() == 12
}

// ---- Ink ----

test "an inked die is refused whatever its bin, and the die beside it is counted" {
  var counter = Counter.new(small_setup())
  counter.ink(1, 0)

  report = counter.touchdown([die(1, 0, each(i32(0), 1, 3, -1)), die(0, 1, 1)])
  expect counter.verdicts() == [:inked, :accepted] and report.refused == 1
  expect counter.accepted() == 1 and counter.inked_count() == 1
  expect counter.bin_counts() == [0, 1, 0]
  expect counter.site_counts() == [tally.empty, Tally { passed: 1, failed: 0 }]
}

test "inking a die twice is the same as inking it once" {
  var counter = Counter.new(small_setup())
  counter.ink(1, 0)
  before = copy counter

  counter.ink(1, 0)
  expect counter == before and counter.inked_count() == 1
}

test "a die that was refused can be inked, and the last verdicts stay" {
  var counter = Counter.new(small_setup())
  _ = counter.touchdown([die(0, 0, 1), die(1, 0, 9)])
  counter.ink(1, 0)
  expect counter.verdicts() == [:accepted, :unknown_bin] and counter.inked_count() == 1
}

test "an ink that's refused says why, and changes nothing" {
  var counter = Counter.new(Setup { ..small_setup(), stuck_limit: 1 })
  _ = counter.touchdown([die(-1, 0, 0), die(0, 0, 1)])
  _ = counter.touchdown([die(1, 0, 0), die(0, 1, 0)])
  _ = counter.touchdown([die(0, -1, 1), none])
  _ = counter.release(1)
  before = copy counter

  (x, y, problem) = each(
    (1, 1, InkProblem.off_map),
    (2, -1, InkProblem.off_map),
    (i32.min_value(), i32.max_value(), InkProblem.off_map),
    (0, 0, InkProblem.already_counted),
    (1, 0, InkProblem.already_counted),
    (0, 1, InkProblem.awaiting_retest),
  )
  expect counter.ink(i32(x), i32(y)) fails problem
  expect counter == before
}

test "a streak runs on past an inked die, and its release leaves that die inked" {
  var counter = counter_stuck_at(2)
  counter.ink(1, 0)
  _ = counter.touchdown([die(0, 0, 0), none])
  expect not counter.touchdown([die(1, 0, each(i32(0), 1)), none]).is_any_stuck
  expect counter.touchdown([die(2, 0, 0), none]).is_any_stuck

  expect counter.ink(2, 0) fails :already_counted
  expect counter.release(0) == 2 and counter.inked_count() == 1
  _ = counter.touchdown([die(1, 0, 1), die(2, 0, 1)])
  expect counter.verdicts() == [:inked, :accepted]
}

// ---- A new wafer ----

test "the next wafer starts from nothing, and has the same coordinates again" {
  setup = row_setup(2, max_gap: 5000, min_sample: 1)
  var counter = Counter.new(setup)
  expect step(edit counter, [1, 0])

  counter.next_wafer()
  expect counter == Counter.new(setup)
  expect not step(edit counter, [2, 2])
  expect counter.bin_counts() == [0, 0, 2]
}

test "the next wafer has no streaks, and nothing waiting" {
  var counter = counter_stuck_at(1)
  _ = step(edit counter, [0, 0])
  _ = counter.release(0)

  counter.next_wafer()
  expect counter.waiting_count() == 0
  expect counter.streak(1) == Streak { length: 0, is_stuck: false }
  expect counter.release(1) fails :not_stuck
}

test "the next wafer has no ink" {
  var counter = Counter.new(small_setup())
  counter.ink(0, 0)

  counter.next_wafer()
  expect counter.inked_count() == 0 and counter == Counter.new(small_setup())
  expect counter.touchdown([die(0, 0, 1), none]).refused == 0
}
