// Counts a wafer's dies by bin and by site, for a prober's control loop.

must not panic

import ./tally { Tally }
import ./wafer_map { Layout, WaferMap }

// Whether a bin's dies count toward yield.
pub type Grade = failing | passing

// The counter keeps its own copy of all this.
pub data Setup {
  layout: Layout,
  // The probe card's sites are numbered from 0.
  site_count: u16,
  // A grade for each bin, from bin 0.
  grades: [Grade],
}

pub type SetupProblem = bad_layout | no_sites | no_bins

// A die that a site tested, and the bin that it landed in.
pub data Die { x: i32, y: i32, bin: i32 }

// What became of one site's die. Only `accepted` changes a count.
pub type Verdict = idle | accepted | off_map | duplicate | unknown_bin

pub data Report {
  // How many of this touchdown's dies were refused. `Counter.verdicts` says which, and why.
  refused: Size,
}

pub type TouchdownProblem = wrong_site_count

// The tables are allocated by `Counter.new`, and keep their sizes from then on.
pub type Counter {
  map: WaferMap,
  grades: List<Grade>,
  bins: List<Size>,
  sites: List<Tally>,
  total: Tally,
  // These are kept here since a buffer of C's would stop the call if it were uninitialized.
  last_verdicts: List<Verdict>,
}
  claim @bins.size == @grades.size and @last_verdicts.size == @sites.size
  // **The counts add up,** to the number of different dies that were accepted.
  claim @total.dies() == @map.counted_dies()
  claim @bins.sum() == @total.dies()
  claim @sites.sum(site => site.passed) == @total.passed
  claim @sites.sum(site => site.failed) == @total.failed

// Makes a counter that's ready for its first wafer.
export fn Counter.new(setup: Setup) -> Counter fails SetupProblem {
  map = WaferMap.of(setup.layout) else fail :bad_layout
  if setup.site_count == 0 { fail :no_sites }
  if setup.grades.is_empty() { fail :no_bins }

  Counter {
    map,
    grades: copy setup.grades,
    bins: List.filled(setup.grades.size, 0),
    sites: List.filled(setup.site_count, tally.empty),
    total: tally.empty,
    last_verdicts: List.filled(setup.site_count, :idle),
  }
}

// Counts one touchdown. `dies` has an entry for each site, which is none if the site tested
// nothing. A refused die doesn't affect the others. If two sites name the same die, the lower one
// is first.
export fn Counter.touchdown(edit self, dies: [Die?]) -> Report fails TouchdownProblem {
  claim never allocates
  claim never frees
  claim terminates

  if dies.size != @sites.size { fail :wrong_site_count }

  var refused = 0
  for site, tested in dies {
    verdict = if tested is some(die) { @record(site, die) } else { Verdict.idle }
    @last_verdicts[site] = verdict
    if verdict.is_refusal() { refused += 1 }
  }

  Report { refused }
}

// A verdict for each site, from the last touchdown that was counted.
export fn Counter.verdicts(self) -> [Verdict] { @last_verdicts }

// How many dies have been accepted on this wafer.
export fn Counter.accepted(self) -> Size { @total.passed + @total.failed }

// How many of this wafer's dies are in each bin.
export fn Counter.bin_counts(self) -> [Size] { @bins }

// How many of this wafer's dies have passed and failed at each site.
export fn Counter.site_counts(self) -> [Tally] { @sites }

table Verdict.is_refusal(self) -> Bool {
  :idle or :accepted                     => false
  :off_map or :duplicate or :unknown_bin => true
}

fn Counter.judge(self, die: Die) -> Verdict {
  match @map.at(die.x, die.y) {
    :no_die => :off_map
    :counted => :duplicate
    :uncounted => if 0 <= die.bin < @bins.size { :accepted } else { :unknown_bin }
  }
}

fn Counter.record(edit self, site: Size, die: Die) -> Verdict {
  proved require site < @sites.size

  verdict = @judge(die)
  if verdict != :accepted { return verdict }

  @map.mark_counted(die.x, die.y)
  @bins[die.bin] += 1
  match @grades[die.bin] {
    :passing => {
      @sites[site].passed += 1
      @total.passed += 1
    }
    :failing => {
      @sites[site].failed += 1
      @total.failed += 1
    }
  }

  :accepted
}
