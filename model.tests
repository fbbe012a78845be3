// Compares the counter with a plain log of the accepted dies, which is recounted for each question.
// A release strikes its dies from the log.

import ./skew { SkewRule, Standing }
import ./tally { Tally }
import ./touchdown { Counter, Die, Grade, InkProblem, ReleaseProblem, Setup, Streak, Verdict }
import ./wafer_map { Coordinates, Layout }

const site_count = 3
const grades: [Grade; 4] = [:failing, :passing, :passing, :failing]

// These reach one step past each edge of the map, the bins and the sites.
type X = i32 where -3 <= it <= 2
type Y = i32 where 0 <= it <= 4
type Bin = i32 where -1 <= it <= 4
type Site = Int where -1 <= it <= 3
type Gap = Int where 0 <= it <= 10_000
type Sample = Int where 1 <= it <= 3
type Limit = Int where 0 <= it <= 3

type Probe { x: X, y: Y, bin: Bin }
type Step = touchdown([Probe?; site_count]) | release(Site) | ink(X, Y)
type Wafer = List<Step>
type Entry { site: Int, die: Die, is_retest: Bool }

type Model {
  dies_on_map: List<(Int, Int)>,
  rule: SkewRule,
  stuck_limit: Int,
  log: List<Entry> = [],
  ever_accepted: Set<(i32, i32)> = Set(),
  inked: Set<(i32, i32)> = Set(),
}

fn Model.record(edit self, site: Int, tested: Die?) -> Verdict {
  die = tested else return :idle
  if not @dies_on_map.has((die.x, die.y)) { return :off_map }
  if @inked.has((die.x, die.y)) { return :inked }
  if @is_counted(die.x, die.y) { return :duplicate }
  if die.bin is not 0..=3 { return :unknown_bin }

  @log.push(Entry { site, die, is_retest: @ever_accepted.has((die.x, die.y)) })
  @ever_accepted.add((die.x, die.y))
  :accepted
}

fn Model.is_counted(self, x: i32, y: i32) -> Bool {
  @log.any(entry => entry.die.x == x and entry.die.y == y)
}

fn is_fail(entry: Entry) -> Bool { entry.die.bin is 0 | 3 }

// A site's dies since its last pass, apart from those that were retested.
fn Model.streak_dies(self, site: Int) -> List<Die> {
  var dies = List<Die>()
  for entry in @log.filter(entry => entry.site == site) {
    if not is_fail(entry) { dies.clear() } else if not entry.is_retest { dies.push(entry.die) }
  }

  dies
}

fn Model.streak(self, site: Int) -> Streak {
  length = @streak_dies(site).size
  Streak { length, is_stuck: @stuck_limit != 0 and length >= @stuck_limit }
}

fn Model.release(edit self, site: Int) -> Int {
  if site is not 0..=2 { fail ReleaseProblem.unknown_site }
  if not @streak(site).is_stuck { fail ReleaseProblem.not_stuck }

  dies = @streak_dies(site)
  @log.retain(entry => not dies.has(entry.die))
  dies.size
}

fn Model.ink(edit self, x: i32, y: i32) {
  if not @dies_on_map.has((x, y)) { fail InkProblem.off_map }
  if @is_counted(x, y) { fail InkProblem.already_counted }
  if @ever_accepted.has((x, y)) { fail InkProblem.awaiting_retest }

  @inked.add((x, y))
}

fn Model.waiting(self) -> List<(i32, i32)> {
  @ever_accepted.keys().filter(((x, y)) => not @is_counted(x, y)).sorted_by(((x, y)) => (y, x))
}

fn list_waiting(counter: Counter) -> List<(i32, i32)> {
  var listed = List<(i32, i32)>()
  var after: Coordinates? = none
  while counter.next_waiting(after) is some(die) {
    listed.push((die.x, die.y))
    after = die
  }

  listed
}

fn tally_of(entries: [Entry]) -> Tally {
  failed = entries.count(is_fail)
  Tally { passed: entries.size - failed, failed }
}

// Every count up to the map's 12 dies divides this, so yields in these units are exact.
const units_per_basis_point = 27_720

fn yield_of(entries: [Entry]) -> Int {
  tally_of(entries).passed * 10_000 * units_per_basis_point / entries.size
}

fn Model.standing(self, site: Int) -> Standing {
  own = @log.filter(entry => entry.site == site)
  rest = @log.filter(entry => entry.site != site)
  if min(own.size, rest.size) < @rule.min_sample { return :too_few }

  gap = yield_of(own) - yield_of(rest)
  if gap.abs() <= @rule.max_gap * units_per_basis_point { return :in_line }
  if gap < 0 { :low } else { :high }
}

fn expect_same_counts(counter: Counter, model: Model) {
  expect counter.accepted() == model.log.size
  expect counter.waiting_count() == model.waiting().size
  expect list_waiting(counter) == model.waiting()
  expect counter.inked_count() == model.inked.size
  for bin in 0..grades.size {
    expect counter.bin_counts()[bin] == model.log.count(entry => entry.die.bin == bin)
  }

  for site in 0..site_count {
    expect counter.site_counts()[site] == tally_of(model.log.filter(entry => entry.site == site))
    expect counter.standing(site) == model.standing(site)
    expect counter.streak(site) == model.streak(site)
  }
}

fn Model.is_skewed(self) -> Bool { [0, 1, 2].any(site => @standing(site) is :low | :high) }

fn touch_both(edit counter: Counter, edit model: Model, dies: [Die?]) {
  report = counter.touchdown(dies)
  for site, die in dies { expect counter.verdicts()[site] == model.record(site, die) }
  expect report.is_skewed == model.is_skewed()
  expect report.is_any_stuck == [0, 1, 2].any(site => model.streak(site).is_stuck)
}

fn release_both(edit counter: Counter, edit model: Model, site: Int) {
  taken_back = model.release(site) catch problem {
    expect counter.release(site) fails problem
    return
  }

  verdicts = copy counter.verdicts()
  expect counter.release(site) == taken_back
  expect counter.verdicts() == verdicts and counter.is_skewed() == model.is_skewed()
}

fn ink_both(edit counter: Counter, edit model: Model, x: i32, y: i32) {
  model.ink(x, y) catch problem {
    expect counter.ink(x, y) fails problem
    return
  }

  verdicts = copy counter.verdicts()
  counter.ink(x, y)
  expect counter.verdicts() == verdicts and counter.is_skewed() == model.is_skewed()
}

test "a lot is counted as the log says" (
  holes: List<(X, Y)>,
  max_gap: Gap,
  min_sample: Sample,
  stuck_limit: Limit,
  lot: List<Wafer>,
) {
  var model = Model { dies_on_map: [], rule: SkewRule { max_gap, min_sample }, stuck_limit }
  var has_die = List<u8>()
  for y in 1..=3 {
    for x in -2..=1 {
      is_hole = holes.any(hole => hole.0 == x and hole.1 == y)
      has_die.push(if is_hole { 0 } else { 1 })
      if not is_hole { model.dies_on_map.push((x, y)) }
    }
  }

  layout = Layout { min_x: -2, min_y: 1, columns: 4, rows: 3, has_die }
  var counter =
    Counter.new(Setup { layout, site_count, grades, skew_rule: model.rule, stuck_limit })
  for wafer in lot {
    for step in wafer {
      match step {
        :touchdown(probes) => {
          dies = probes.map(probe => probe.map(p => Die { x: p.x, y: p.y, bin: p.bin }))
          touch_both(edit counter, edit model, dies)
        }
        :release(site) => release_both(edit counter, edit model, site)
        :ink(x, y) => ink_both(edit counter, edit model, x, y)
      }

      expect_same_counts(counter, model)
    }

    counter.next_wafer()
    model.log.clear()
    model.ever_accepted.clear()
    model.inked.clear()
    expect_same_counts(counter, model)
  }
}
