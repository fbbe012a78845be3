#!/bin/sh
# Tests that the replay says just what it should about skew, on drawn runs. A run is replayed as a lot
# whose first wafer has none of its steps, and whose others each have one more. So their totals give
# every site's standing before and after each step.
set -eu
. hosts/c/replay_tests/checks.sh

# Prints the lot for this seed. It has its own random numbers, so that every awk draws the same.
draw_lot() {
  awk -v state="$1" '
    function below(n) { state = state * 16807 % 2147483647; return int(state / 7) % n }
    BEGIN {
      sites = 2 + below(4)
      printf "sites %d\nbins FP\nskew %d %d\n", sites, 1000 * below(6), 1 + below(2)
      printf "stuck %d\norigin 0 0\n", 1 + below(2)
      for (y = 0; y < 8; y++) print "row oooooooo"

      for (step = 0; step <= 24; step++) {
        printf "wafer\n%s", steps
        kind = below(8)
        if (kind == 0) steps = steps "ink " below(8) "," below(8)
        else if (kind <= 3) steps = steps "release " below(sites)
        else {
          steps = steps "touchdown"
          for (site = 0; site < sites; site++) {
            steps = steps " " (below(4) ? below(8) "," below(8) "," below(2) : "-")
          }
        }
        steps = steps "\n"
      }
    }'
}

for seed in $(seq 100); do
  draw_lot "$seed" >"$work/lot"
  echo "seed $seed"
  "$replay" "$work/lot"
done >"$work/reports"

awk '
  # What a wafer says beyond the one before it is due to its last step.
  function judge_last_step(    due, said) {
    if (flagged != "" && !was_up) due = "skew flag up" flagged
    if (flagged == "" && was_up) due = "skew flag down"
    if (flagged != "" && was_up && has_turned_low) due = "skew flag still up" flagged

    said = substr(warnings, length(earlier_warnings) + 1)
    if (said != (due == "" ? "" : due "\n") || (due != "" && last_line !~ /skew flag/)) {
      printf "%s: the last step should end with \"%s\", but said:\n%s", place, due, said
      has_failed = 1
      exit 1
    }
    if (due ~ /still up/) still_up[last_line ~ /^  release/ ? "release" : "touchdown"]++

    was_up = flagged != ""
    earlier_warnings = warnings
    flagged = warnings = ""
    has_turned_low = 0
  }

  /^(seed|wafer) / { judge_last_step() }
  /^seed / { seed = $0; was_up = 0; earlier_warnings = "" }
  /^wafer / { place = seed ", " $0 }
  /^  (touchdown |release:|ink:)/ { last_line = $0 }
  /skew flag/ { warnings = warnings substr($0, index($0, "skew flag")) "\n" }
  /^  site / {
    site = $2 + 0
    if ($NF == "low" || $NF == "high") flagged = flagged ", site " site " " $NF
    if ($NF == "low" && !was_low[site]) has_turned_low = 1
    was_low[site] = $NF == "low"
  }

  END {
    if (has_failed) exit 1
    judge_last_step()
    if (still_up["touchdown"] >= 10 && still_up["release"] >= 10) exit 0
    print "too few of the drawn steps turned a site low while the flag was up"
    exit 1
  }
' "$work/reports" >&2
