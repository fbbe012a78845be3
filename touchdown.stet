// Counts a wafer's dies by bin and by site, for a prober's control loop.

must not panic

import ./tally { Tally }
import ./wafer_map { Layout, WaferMap }

// Whether a bin's dies count toward yield.
pub type Grade = failing | passing

// The counter keeps its own copy of all this.
pub data Setup {
  layout: Layout,
  // The probe card's sites are numbered from 0.
  site_count: u16,
  // A grade for each bin, from bin 0.
  grades: [Grade],
}

pub type SetupProblem = bad_layout | no_sites | no_bins

// A die that a site tested, and the bin that it landed in.
pub data Die { x: i32, y: i32, bin: i32 }

// What became of one site's die. Only `accepted` changes a count.
pub type Verdict = idle | accepted | off_map | duplicate | unknown_bin

// The tables are allocated by `Counter.new`, and keep their sizes from then on.
pub type Counter {
  map: WaferMap,
  grades: List<Grade>,
  bins: List<Size>,
  sites: List<Tally>,
  total: Tally,
}
  claim @bins.size == @grades.size
  // **The counts add up,** to the number of different dies that were accepted.
  claim @total.dies() == @map.counted_dies()
  claim @bins.sum() == @total.dies()
  claim @sites.sum(site => site.passed) == @total.passed
  claim @sites.sum(site => site.failed) == @total.failed

// Makes a counter that's ready for its first wafer.
export fn Counter.new(setup: Setup) -> Counter fails SetupProblem {
  map = WaferMap.of(setup.layout) else fail :bad_layout
  if setup.site_count == 0 { fail :no_sites }
  if setup.grades.is_empty() { fail :no_bins }

  Counter {
    map,
    grades: copy setup.grades,
    bins: List.filled(setup.grades.size, 0),
    sites: List.filled(setup.site_count, tally.empty),
    total: tally.empty,
  }
}

// How many dies have been accepted on this wafer.
export fn Counter.accepted(self) -> Size { @total.passed + @total.failed }

// How many of this wafer's dies are in each bin.
export fn Counter.bin_counts(self) -> [Size] { @bins }

// How many of this wafer's dies have passed and failed at each site.
export fn Counter.site_counts(self) -> [Tally] { @sites }

fn Counter.judge(self, die: Die) -> Verdict {
  match @map.at(die.x, die.y) {
    :no_die => :off_map
    :counted => :duplicate
    :uncounted => if 0 <= die.bin < @bins.size { :accepted } else { :unknown_bin }
  }
}

fn Counter.record(edit self, site: Size, die: Die) -> Verdict {
  proved require site < @sites.size

  verdict = @judge(die)
  if verdict != :accepted { return verdict }

  @map.mark_counted(die.x, die.y)
  @bins[die.bin] += 1
  match @grades[die.bin] {
    :passing => {
      @sites[site].passed += 1
      @total.passed += 1
    }
    :failing => {
      @sites[site].failed += 1
      @total.failed += 1
    }
  }

  :accepted
}
