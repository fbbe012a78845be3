// Counts a wafer's dies by bin and by site, for a prober's control loop.

must not panic

part terms

import ./skew { SkewRule, Standing }
import ./streaks { Fail, Streaks }
import ./tally { Tally }
import ./wafer_map { Coordinates, Layout, Position, WaferMap }

// Whether a bin's dies count toward yield.
pub type Grade = failing | passing

// The counter keeps its own copy of all this.
pub data Setup {
  layout: Layout,
  // The probe card's sites are numbered from 0.
  site_count: u16,
  // A grade for each bin, from bin 0.
  grades: [Grade],
  skew_rule: SkewRule,
  // A site is stuck while its streak has at least this many dies. With 0, no site ever is.
  stuck_limit: Int = 0,
}

pub type SetupProblem = bad_layout | no_sites | no_bins | bad_skew_rule | bad_stuck_limit

// A die that a site tested, and the bin that it landed in.
pub data Die { x: i32, y: i32, bin: i32 }

// What became of one site's die. Only `accepted` changes a count.
pub type Verdict = idle | accepted | off_map | duplicate | unknown_bin | inked

pub data Report {
  // How many of this touchdown's dies were refused. `Counter.verdicts` says which, and why.
  refused: Size,
  // The skew flag, with this touchdown counted. `Counter.standing` says which sites raise it.
  is_skewed: Bool,
  // Whether any site is stuck, with this touchdown counted. `Counter.streak` says which.
  is_any_stuck: Bool,
}

// The dies that a site has had accepted in failing bins since its last accepted pass, its last
// release or the start of the wafer. A fail on retest isn't one of them.
pub data Streak { length: Size, is_stuck: Bool }

pub type TouchdownProblem = wrong_site_count
pub type ReleaseProblem = unknown_site | not_stuck
pub type InkProblem = off_map | already_counted | awaiting_retest

// The tables are allocated by `Counter.new`, and keep their sizes from then on.
pub type Counter {
  map: WaferMap,
  grades: List<Grade>,
  skew_rule: SkewRule,
  stuck_limit: Int,
  bins: List<Size>,
  sites: List<Tally>,
  total: Tally,
  streaks: Streaks,
  // These are kept here since a buffer of C's would stop the call if it were uninitialized.
  last_verdicts: List<Verdict>,
}
  claim @bins.size == @grades.size and @last_verdicts.size == @sites.size
  claim @skew_rule.is_valid()
  // **The counts add up,** to the number of different dies that were accepted.
  claim @total.dies() == @map.counted_dies()
  claim @bins.sum() == @total.dies()
  claim @sites.sum(site => site.passed) == @total.passed
  claim @sites.sum(site => site.failed) == @total.failed
  claim @streaks.site_count() == @sites.size and @streaks.map_size() == @map.size()
  // **A streak has only failing dies that are still counted,** so each can be taken back.
  claim every site in 0..@sites.size, failed in @streaks.of(site) {
    @map.at_index(failed.index) == :counted and @grades.get(failed.bin) == :failing
  }
  // **No die is taken back twice on one wafer,** since it never joins a second streak.
  claim every site in 0..@sites.size, failed in @streaks.of(site) {
    not @map.was_taken_back(failed.index)
  }
  claim every site in 0..@sites.size { @streaks.of(site).size <= @sites[site].failed }
  claim every bin in 0..@bins.size { @streaks.count_in_bin(bin) <= @bins[bin] }

// Makes a counter that's ready for its first wafer.
export fn Counter.new(setup: Setup) -> Counter fails SetupProblem {
  claim succeeds
    == (setup.layout.is_rectangle()
      and setup.site_count > 0
      and setup.grades.size > 0
      and 0 <= setup.skew_rule.max_gap <= 10_000
      and setup.skew_rule.min_sample > 0
      and setup.stuck_limit >= 0)

  // A refused setup really has the problem that it's given.
  claim if fails :bad_layout { not setup.layout.is_rectangle() }
  claim if fails :no_sites { setup.site_count == 0 }
  claim if fails :no_bins { setup.grades.size == 0 }
  claim if fails :bad_skew_rule {
    not 0 <= setup.skew_rule.max_gap <= 10_000 or setup.skew_rule.min_sample <= 0
  }

  claim if fails :bad_stuck_limit { setup.stuck_limit < 0 }

  claim if succeeds { result.is_blank() }
  claim if succeeds {
    result.grades == setup.grades
      and result.skew_rule == setup.skew_rule
      and result.stuck_limit == setup.stuck_limit
      and result.sites.size == setup.site_count
      and every x: i32, y: i32 {
        result.map.at(x, y) == if setup.layout.declares(x, y) { :uncounted } else { :no_die }
      }
  }

  map = WaferMap.of(setup.layout) else fail :bad_layout
  if setup.site_count == 0 { fail :no_sites }
  if setup.grades.is_empty() { fail :no_bins }
  if not setup.skew_rule.is_valid() { fail :bad_skew_rule }
  if setup.stuck_limit < 0 { fail :bad_stuck_limit }

  Counter {
    map,
    grades: copy setup.grades,
    skew_rule: setup.skew_rule,
    stuck_limit: setup.stuck_limit,
    bins: List.filled(setup.grades.size, 0),
    sites: List.filled(setup.site_count, tally.empty),
    total: tally.empty,
    streaks: Streaks.new(setup.site_count, setup.layout.has_die.size),
    last_verdicts: List.filled(setup.site_count, :idle),
  }
}

// Forgets the current wafer, and starts another with the same setup.
export fn Counter.next_wafer(edit self) {
  claim never allocates
  claim never frees

  // **The setup never changes.**
  claim @has_setup_of(old self)

  // **A new wafer starts from nothing.**
  claim @is_blank()
  claim every x: i32, y: i32 {
    @map.at(x, y) == if (old @map).at(x, y) == :no_die { :no_die } else { :uncounted }
  }

  @map.clear_marks()
  @bins.fill(0)
  @sites.fill(tally.empty)
  @total = tally.empty
  @streaks.end_all()
  @last_verdicts.fill(:idle)
}

// Counts one touchdown. `dies` has an entry for each site, which is none if the site tested
// nothing. A refused die doesn't affect the others. If two sites name the same die, the lower one
// is first.
export fn Counter.touchdown(edit self, dies: [Die?]) -> Report fails TouchdownProblem {
  claim never allocates
  claim never frees
  claim terminates

  spec before = old self

  // ---- Exactly what happens ----

  claim fails == (dies.size != before.sites.size)
  claim if fails { identical(self, before) }

  // **Every die is answered for.**
  claim if succeeds {
    every site in 0..dies.size { @verdicts()[site] == before.due_verdict(dies, site) }
  }

  // **The accepted dies are counted, and no others.**
  claim if succeeds {
    every x: i32, y: i32 { @map.at(x, y) == before.position_after(dies, x, y) }
  }

  claim if succeeds {
    @accepted() == before.accepted() + @verdicts().count(verdict => verdict == :accepted)
  }

  claim if succeeds {
    every bin in 0..@bins.size {
      @bin_counts()[bin] == before.bins[bin] + before.due_in_bin(dies, bin, dies.size)
    }
  }

  claim if succeeds {
    every site in 0..dies.size { before.is_due_tally(dies, site, @site_counts()[site]) }
  }

  // **An accepted pass ends its site's streak, and a fail joins it,** unless that's on retest.
  claim if succeeds {
    every site in 0..dies.size { before.is_due_streak(dies, site, @streaks.of(site)) }
  }

  // **The report is right,** with this touchdown counted.
  claim if succeeds {
    result.refused == @verdicts().count(verdict => verdict is not :idle | :accepted)
  }

  claim if succeeds { result.is_skewed == @is_skewed() }
  claim if succeeds {
    result.is_any_stuck == any site in 0..dies.size { @has_reached_limit(site) }
  }

  // **A die that was taken back is known as one,** even once it has been retested.
  claim @has_taken_back_dies_of(old self)

  // **The setup never changes.**
  claim @has_setup_of(old self)

  // ---- What follows from that ----
  // These don't use `position_after` or the `due` terms, so that they'd catch a slip in one.

  // **No die is counted twice,** or off the map.
  claim if succeeds {
    every site, tested in dies {
      if tested is some(die) and @verdicts()[site] == :accepted {
        before.map.at(die.x, die.y) is :uncounted | :waiting and @map.at(die.x, die.y) == :counted
      }
    }
  }

  claim if succeeds {
    every site in 0..dies.size, earlier in 0..site {
      if @verdicts()[site] == :accepted and @verdicts()[earlier] == :accepted {
        dies[site] is some(a) and dies[earlier] is some(b) and (a.x != b.x or a.y != b.y)
      }
    }
  }

  // **No good result is lost.** A die on the map that's reported in a known bin ends up counted,
  // unless it's inked.
  claim if succeeds {
    every tested in dies {
      if tested is some(die) and 0 <= die.bin < @grades.size {
        before.map.at(die.x, die.y) is :no_die | :inked or @map.at(die.x, die.y) == :counted
      }
    }
  }

  // **No die is forgotten.** One that's counted stays so, and one that waits is at most counted.
  claim every x: i32, y: i32 {
    @map.at(x, y) == before.map.at(x, y) or @map.at(x, y) == :counted
  }

  // **No die is accepted while it's inked,** and a touchdown neither adds ink nor removes it.
  claim if succeeds {
    every site, tested in dies {
      if tested is some(die) {
        (@verdicts()[site] == :inked) == (before.map.at(die.x, die.y) == :inked)
      }
    }
  }

  claim @has_ink_of(old self)

  if dies.size != @sites.size { fail :wrong_site_count }

  var refused = 0
  for site, tested in dies {
    invariant every done in 0..site { @last_verdicts[done] == before.due_verdict(dies, done) }
    invariant refused == @last_verdicts[..site].count(verdict => verdict is not :idle | :accepted)
    invariant @total.dies()
      == before.total.dies() + @last_verdicts[..site].count(verdict => verdict == :accepted)
    invariant every bin in 0..@bins.size {
      @bins[bin] == before.bins[bin] + before.due_in_bin(dies, bin, site)
    }

    invariant every x: i32, y: i32 { @map.at(x, y) == before.position_after(dies[..site], x, y) }
    invariant every done in 0..site { before.is_due_tally(dies, done, @sites[done]) }
    invariant every later in site..dies.size { @sites[later] == before.sites[later] }
    invariant every done in 0..site { before.is_due_streak(dies, done, @streaks.of(done)) }
    invariant every later in site..dies.size { @streaks.of(later) == before.streaks.of(later) }

    verdict = if tested is some(die) { @record(site, die) } else { Verdict.idle }
    @last_verdicts[site] = verdict
    if verdict.is_refusal() { refused += 1 }
  }

  Report { refused, is_skewed: @is_skewed(), is_any_stuck: @is_any_stuck() }
}

// Takes back a stuck site's whole streak, and returns how many dies that was. They await retest,
// which is final: no die is taken back twice on one wafer.
export fn Counter.release(edit self, site: Int) -> Size fails ReleaseProblem {
  claim never allocates
  claim never frees
  claim terminates

  spec before = old self
  spec taken = before.streaks.of(site)

  // ---- Exactly what happens ----

  claim succeeds == (0 <= site < before.sites.size and before.has_reached_limit(site))
  claim (fails :unknown_site) == not 0 <= site < before.sites.size
  claim if fails { identical(self, before) }

  // **Exactly the streak is taken back,** from the map and from each count.
  claim if succeeds { result == taken.size and @streaks.of(site).size == 0 }
  claim if succeeds {
    every x: i32, y: i32 {
      @map.at(x, y) == if before.is_among(taken, x, y) { :waiting } else { before.map.at(x, y) }
    }
  }

  claim if succeeds { @accepted() == before.accepted() - result }
  claim if succeeds {
    every bin in 0..@bins.size {
      @bin_counts()[bin] == before.bins[bin] - taken.count(failed => failed.bin == bin)
    }
  }

  claim if succeeds {
    @site_counts()[site].failed == before.sites[site].failed - result
  }

  // **No other site is touched,** nor any site's passes, nor the verdicts.
  claim @has_other_sites_of(old self, site)
  claim every i in 0..@sites.size { @sites[i].passed == before.sites[i].passed }
  claim @verdicts() == before.verdicts()

  // **No die is taken back twice,** and one that was taken back is known as one from then on.
  claim every index: Int {
    if before.map.was_taken_back(index) {
      @map.was_taken_back(index) and @map.at_index(index) == before.map.at_index(index)
    }
  }

  // **The setup never changes.**
  claim @has_setup_of(old self)

  // ---- What follows from that ----

  // **No passing die is taken back.**
  claim every bin, grade in @grades {
    if grade == :passing { @bins[bin] == before.bins[bin] }
  }

  // **No die is forgotten,** and only one that was counted starts to wait.
  claim @accepted() + @waiting_count() == before.accepted() + before.waiting_count()
  claim every x: i32, y: i32 {
    @map.at(x, y) == before.map.at(x, y)
      or (before.map.at(x, y) == :counted and @map.at(x, y) == :waiting)
  }

  // **Ink lasts** through a release.
  claim @has_ink_of(old self)

  streak = @streak(site) else fail :unknown_site
  if not streak.is_stuck { fail :not_stuck }

  for done in 0..streak.length {
    invariant @streaks.of(site) == taken[..taken.size - done]
    invariant every other: Int {
      other == site or @streaks.of(other) == before.streaks.of(other)
    }

    invariant every index: Int {
      is_back = any i in taken.size - done..taken.size { taken[i].index == index }
      @map.at_index(index) == if is_back { :waiting } else { before.map.at_index(index) }
    }

    invariant every bin in 0..@bins.size {
      @bins[bin] == before.bins[bin] - taken[taken.size - done..].count(failed => failed.bin == bin)
    }

    invariant every failed in @streaks.of(site) { not @map.was_taken_back(failed.index) }
    invariant @total.dies() == before.total.dies() - done
    invariant @map.waiting_count == before.map.waiting_count + done
    invariant @sites[site].failed == before.sites[site].failed - done
    invariant @sites[site].passed == before.sites[site].passed
    invariant every other in 0..@sites.size {
      other == site or @sites[other] == before.sites[other]
    }

    @take_back_latest(site)
  }

  streak.length
}

// Leaves a die out of this wafer's results, so that it's refused if a site reports it. Inking it
// again does nothing. It's too late once the die has been accepted, since such a die has to stay
// either counted or awaiting retest.
export fn Counter.ink(edit self, x: i32, y: i32) fails InkProblem {
  claim never allocates
  claim never frees
  claim terminates

  spec before = old self
  spec position = before.map.at(x, y)

  // ---- Exactly what happens ----

  claim succeeds == (position is :uncounted | :inked)
  claim (fails :off_map) == (position == :no_die)
  claim (fails :already_counted) == (position == :counted)
  claim if fails or position == :inked { identical(self, before) }

  // **The die is inked,** and is in that count once.
  claim if succeeds {
    @map.at(x, y) == :inked and @inked_count() == before.inked_count() + Int(position != :inked)
  }

  // **Nothing changes about any other die,** nor any count, streak or verdict.
  claim every other_x: i32, other_y: i32 {
    (other_x == x and other_y == y) or @map.at(other_x, other_y) == before.map.at(other_x, other_y)
  }

  claim identical(self, Counter { ..before, map: @map })
  claim @has_taken_back_dies_of(old self)

  // **The setup never changes.**
  claim @has_setup_of(old self)

  // ---- What follows from that ----

  // **No die is forgotten.**
  claim @accepted() == before.accepted() and @waiting_count() == before.waiting_count()

  index = @map.index_of(x, y) else fail :off_map
  match @map.position(index) {
    :no_die => fail :off_map
    :counted => fail :already_counted
    :waiting => fail :awaiting_retest
    :uncounted => @map.mark_inked(index)
    :inked => {}
  }
}

// A verdict for each site, from this wafer's last touchdown that didn't fail.
export fn Counter.verdicts(self) -> [Verdict] {
  claim result.size == @sites.size

  @last_verdicts
}

// How many dies have been accepted on this wafer, and haven't been taken back.
export fn Counter.accepted(self) -> Size {
  claim result == @map.counted_dies()

  @total.passed + @total.failed
}

// How many of this wafer's dies are in each bin.
export fn Counter.bin_counts(self) -> [Size] {
  claim result.size == @grades.size and result.sum() == @accepted()

  @bins
}

// How many of this wafer's dies have passed and failed at each site.
export fn Counter.site_counts(self) -> [Tally] {
  claim result.size == @sites.size
  claim result.sum(site => site.passed) + result.sum(site => site.failed) == @accepted()

  @sites
}

// The skew flag, which is up while any site's standing is `low` or `high`.
export fn Counter.is_skewed(self) -> Bool {
  claim result == any site in 0..@sites.size { @demanded_standing(site) is :low | :high }

  // A wafer whose dies all pass, or all fail, never has the probe card blamed for it.
  claim if @total.failed == 0 or @total.passed == 0 { not result }

  @sites.any(site => @standing_of(site) is :low | :high)
}

// How a site's yield compares with that of all the others together. It's none for an unknown site.
export fn Counter.standing(self, site: Int) -> Standing? {
  claim result == if 0 <= site < @sites.size { some(@demanded_standing(site)) } else { none }

  @standing_of(try @sites.get(site))
}

// How long a site's streak is, and whether the site is stuck. It's none for an unknown site.
export fn Counter.streak(self, site: Int) -> Streak? {
  claim (result is not none) == (0 <= site < @sites.size)
  claim if result is some(streak) { streak.length == @streaks.of(site).size }

  // **A site is stuck exactly when the limit is above 0 and its streak has reached it.**
  claim if result is some(streak) { streak.is_stuck == @has_reached_limit(site) }

  if not 0 <= site < @sites.size { return none }
  Streak { length: @streaks.length(site), is_stuck: @is_stuck(site) }
}

// How many dies await retest.
export fn Counter.waiting_count(self) -> Size {
  claim result == @map.waiting_dies()

  @map.waiting_count
}

// The dies that await retest are in order of rising y, and then rising x. This returns the first
// that comes after `after`, or the first of all if that's none. To list them, pass each result back
// in until it's none. That reads the map once in all.
export fn Counter.next_waiting(self, after: Coordinates?) -> Coordinates? {
  // **It gives only dies that wait, and skips none.**
  claim if result is some(next) { @map.at(next.x, next.y) == :waiting and next.is_after(after) }
  claim every die: Coordinates {
    if @map.at(die.x, die.y) == :waiting and die.is_after(after) {
      result is some(next) and not next.is_after(die)
    }
  }

  @map.next_waiting(after)
}

// How many of this wafer's dies are inked.
export fn Counter.inked_count(self) -> Size {
  claim result == @map.inked_dies()

  @map.inked_count
}

fn Counter.is_stuck(self, site: Size) -> Bool {
  proved require site < @sites.size

  @stuck_limit > 0 and @streaks.length(site) >= @stuck_limit
}

fn Counter.is_any_stuck(self) -> Bool {
  claim result == any site in 0..@sites.size { @has_reached_limit(site) }

  for site in 0..@sites.size {
    if @is_stuck(site) { return true }
  }

  false
}

fn Counter.standing_of(self, site: Tally) -> Standing {
  proved require @sites.has(site)

  rest = Tally { passed: @total.passed - site.passed, failed: @total.failed - site.failed }
  @skew_rule.standing(site, rest)
}

table Verdict.is_refusal(self) -> Bool {
  :idle or :accepted                               => false
  :off_map or :duplicate or :unknown_bin or :inked => true
}

fn Counter.judge(self, position: Position, bin: i32) -> Verdict {
  match position {
    :no_die => :off_map
    :counted => :duplicate
    :inked => :inked
    :uncounted | :waiting => if 0 <= bin < @bins.size { :accepted } else { :unknown_bin }
  }
}

fn Counter.record(edit self, site: Size, die: Die) -> Verdict {
  proved require site < @sites.size

  // These spare the proof of `touchdown` from reading this function.
  spec before = old self

  claim result == before.judge(before.map.at(die.x, die.y), die.bin)
  claim if result != :accepted { identical(self, before) }
  claim if result == :accepted {
    @bins == before.bins.with_item_at(die.bin, before.bins[die.bin] + 1)
      and @total.dies() == before.total.dies() + 1
      and @sites[site].dies() == before.sites[site].dies() + 1
      and @sites[site].passed == before.sites[site].passed + Int(@grades[die.bin] == :passing)
      and before.is_streak_after(site, die, @streaks.of(site))
  }

  claim every x: i32, y: i32 {
    is_new = result == :accepted and x == die.x and y == die.y
    @map.at(x, y) == if is_new { :counted } else { before.map.at(x, y) }
  }

  claim @has_other_sites_of(old self, site)

  index = @map.index_of(die.x, die.y) else return :off_map

  // This has to be read before the die is marked, since a retest then looks like any other die.
  position = @map.position(index)
  verdict = @judge(position, die.bin)
  if verdict != :accepted { return verdict }

  @bins[die.bin] += 1
  match @grades[die.bin] {
    :passing => {
      @sites[site].passed += 1
      @total.passed += 1
      @streaks.end(site)
    }
    :failing => {
      @sites[site].failed += 1
      @total.failed += 1

      // A retest is final, so its fail stays out of the streak, where a release could reach it.
      if position != :waiting { @streaks.push(site, Fail { index, bin: die.bin }) }
    }
  }

  @map.mark_counted(index)
  :accepted
}

fn Counter.take_back_latest(edit self, site: Size) {
  proved require site < @sites.size and @streaks.length(site) > 0

  Fail { index, bin } = @streaks.pop(site)
  @map.mark_waiting(index)
  @bins[bin] -= 1
  @sites[site].failed -= 1
  @total.failed -= 1
}
