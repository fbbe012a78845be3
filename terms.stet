// Defines the terms that the counter's claims use. None of this is in the built library.
// In the `due` functions, self is the counter as it was before the touchdown.

part of touchdown

// Each export that edits a counter claims this for itself, and hosts/c/header_test.sh checks that
// none is left out. One `claim every method` would do, but the C header lists those as not proved.
spec fn Counter.has_setup_of(self, other: Counter) -> Bool {
  @grades == other.grades
    and @skew_rule == other.skew_rule
    and @stuck_limit == other.stuck_limit
    and @sites.size == other.sites.size
    and every x: i32, y: i32 {
      (@map.at(x, y) == :no_die) == (other.map.at(x, y) == :no_die)
    }
}

spec fn Counter.has_ink_of(self, other: Counter) -> Bool {
  @inked_count() == other.inked_count()
    and every x: i32, y: i32 { (@map.at(x, y) == :inked) == (other.map.at(x, y) == :inked) }
}

spec fn Counter.has_taken_back_dies_of(self, other: Counter) -> Bool {
  every index: Int {
    @map.was_taken_back(index) == other.map.was_taken_back(index)
  }
}

// Whether each site but this one has the same counts and the same streak in both.
spec fn Counter.has_other_sites_of(self, other: Counter, site: Int) -> Bool {
  every i in 0..@sites.size {
    i == site or (@sites[i] == other.sites[i] and @streaks.of(i) == other.streaks.of(i))
  }
}

// Whether all that C can ask for shows a wafer that hasn't been touched.
spec fn Counter.is_blank(self) -> Bool {
  @accepted() == 0
    and not @is_skewed()
    and @bin_counts().all(count => count == 0)
    and @site_counts().all(site => site == Tally { passed: 0, failed: 0 })
    and @verdicts().all(verdict => verdict == :idle)
    and @waiting_count() == 0
    and @inked_count() == 0
    and every site in 0..@sites.size { @streaks.of(site).size == 0 }
}

// What's at (x, y) once these dies have been reported.
spec fn Counter.position_after(self, dies: [Die?], x: i32, y: i32) -> Position {
  is_binned = any tested in dies {
    tested is some(die) and die.x == x and die.y == y and 0 <= die.bin < @bins.size
  }

  if @map.at(x, y) is :uncounted | :waiting and is_binned { :counted } else { @map.at(x, y) }
}

spec fn Counter.due_verdict(self, dies: [Die?], site: Int) -> Verdict {
  some(some(die)) = dies.get(site) else return :idle
  if @map.at(die.x, die.y) == :no_die { return :off_map }
  if @map.at(die.x, die.y) == :inked { return :inked }
  if @position_after(dies[..site], die.x, die.y) == :counted { return :duplicate }
  if 0 <= die.bin < @bins.size { :accepted } else { :unknown_bin }
}

// The bin that a site's die has to be counted in, if any.
spec fn Counter.due_bin(self, dies: [Die?], site: Int) -> Int? {
  if dies.get(site) is some(some(die)) and @due_verdict(dies, site) == :accepted {
    die.bin
  } else {
    none
  }
}

// How many dies the first `site_count` sites have to add to a bin.
spec fn Counter.due_in_bin(self, dies: [Die?], bin: Int, site_count: Int) -> Int {
  range_list(0, site_count).count(site => @due_bin(dies, site) == bin)
}

spec fn Counter.is_due_tally(self, dies: [Die?], site: Int, after: Tally) -> Bool {
  bin = @due_bin(dies, site) else return after == @sites[site]
  after.dies() == @sites[site].dies() + 1
    and after.passed == @sites[site].passed + if @grades[bin] == :passing { 1 } else { 0 }
}

// Only an accepted die changes a streak.
spec fn Counter.is_due_streak(self, dies: [Die?], site: Int, after: [Fail]) -> Bool {
  if dies.get(site) is some(some(die)) and @due_verdict(dies, site) == :accepted {
    @is_streak_after(site, die, after)
  } else {
    after == @streaks.of(site)
  }
}

// A pass ends the site's streak, and a fail joins it, unless it's a fail on retest.
spec fn Counter.is_streak_after(self, site: Int, die: Die, after: [Fail]) -> Bool {
  if @grades.get(die.bin) == :passing { return after.size == 0 }

  streak = @streaks.of(site)
  if @map.at(die.x, die.y) == :waiting { return after == streak }

  after.size == streak.size + 1
    and after[..streak.size] == streak
    and after[streak.size].index == @map.index_of(die.x, die.y)
    and after[streak.size].bin == die.bin
}

spec fn Counter.has_reached_limit(self, site: Int) -> Bool {
  0 < @stuck_limit <= @streaks.of(site).size
}

// Whether the die at (x, y) is one of these.
spec fn Counter.is_among(self, streak: [Fail], x: i32, y: i32) -> Bool {
  any failed in streak { failed.index == @map.index_of(x, y) }
}

// This adds the other sites up, where the code subtracts from a running total.
spec fn Counter.demanded_standing(self, site: Int) -> Standing {
  others = @sites[..site] + @sites[site + 1..]
  rest = Tally {
    passed: others.sum(other => other.passed),
    failed: others.sum(other => other.failed),
  }

  @skew_rule.demands(@sites[site], rest)
}
