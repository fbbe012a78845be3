#!/bin/sh
# Tests what the replay reports of recordings that are whole.
set -eu
. hosts/c/replay_tests/checks.sh

# Takes an edit to the usual setup, and the report to expect. The first wafer's steps, and any wafers
# after it, are on standard input.
check_steps() { { usual_setup "$1"; echo wafer; cat; } | check 0 "$2" ""; }

# ---- Whole recordings, and how they're read ----

# The sample recordings give their sample reports.
check 0 "$(cat recordings/stuck_needle.expected)" "" <recordings/stuck_needle.txt
check 0 "$(cat recordings/retest.expected)" "" <recordings/retest.txt

# A setup with no wafer prints nothing.
check 0 "" "" <<END
sites 2
bins FP
skew 5000 2
origin -1 0
row ..
END

# Tabs separate words, and a number with leading zeros isn't octal.
printf 'sites\t1\nbins P\nskew 0 1\norigin 10\t8\n\trow o\nwafer\ntouchdown +010,008,0\n' |
  check 0 "\
wafer 1
  accepted: 1
  bin 0: 1
  site 0: 1 passed, 0 failed, too few dies to judge" ""

# The flag rises and drops, a wafer is empty, and the lines end in CR LF.
{
  usual_setup 's/5000 2/5000 1/'
  printf 'wafer\ntouchdown 0,0,1 1,0,0\ntouchdown - 2,0,1\nwafer\n'
} | sed 's/$/\r/' | check 0 "\
wafer 1
  touchdown 1: skew flag up, site 0 high, site 1 low
  touchdown 2: skew flag down
  accepted: 3
  bin 0: 1
  bin 1: 2
  site 0: 1 passed, 0 failed, in line
  site 1: 1 passed, 1 failed, in line
wafer 2
  accepted: 0
  site 0: 0 passed, 0 failed, too few dies to judge
  site 1: 0 passed, 0 failed, too few dies to judge" ""

# The map has no symmetry, and its origin's x and y differ. So if it's shifted, flipped or turned,
# other dies are refused. The first four reports are its dies, and the rest are just beside them.
check 0 "\
wafer 1
  touchdown 5: site 0: refused (-1, 10) in bin 0: off the map
  touchdown 6: site 0: refused (-3, 11) in bin 0: off the map
  touchdown 7: site 0: refused (-4, 10) in bin 0: off the map
  touchdown 8: site 0: refused (0, 11) in bin 0: off the map
  touchdown 9: site 0: refused (-2, 9) in bin 0: off the map
  touchdown 10: site 0: refused (-2, 12) in bin 0: off the map
  touchdown 11: site 0: refused (10, -3) in bin 0: off the map
  accepted: 4
  bin 0: 4
  site 0: 4 passed, 0 failed, too few dies to judge" "" <<END
sites 1
bins P
skew 0 1
origin -3 10
row oo.
row .oo
wafer
$(printf 'touchdown %s,0\n' -3,10 -2,10 -2,11 -1,11 -1,10 -3,11 -4,10 0,11 -2,9 -2,12 10,-3)
END

# A map may have no dies. Every position is then off it.
check 0 "\
wafer 1
  ink: refused (0, 0): off the map
  touchdown 1: site 0: refused (0, 0) in bin 1: off the map
  accepted: 0
  site 0: 0 passed, 0 failed, too few dies to judge
  site 1: 0 passed, 0 failed, too few dies to judge" "" <<END
sites 2
bins FP
skew 5000 2
origin -1 0
row ..
wafer
ink 0,0
touchdown 0,0,1 -
END

# The ends of each range are read in full. A die that's 65,536 away isn't taken for one on the map.
check 0 "\
wafer 1
  touchdown 1: site 1: refused (-2147418112, 2147483647) in bin 0: off the map
  touchdown 2: site 0: refused (-2147483647, 2147483647) in bin 65536: unknown bin
  touchdown 2: site 1: refused (-2147483647, 2147483647) in bin -2147483648: unknown bin
  accepted: 1
  bin 0: 1
  site 0: 0 passed, 1 failed, too few dies to judge
  site 1: 0 passed, 0 failed, too few dies to judge" "" <<END
sites 2
bins F
skew 10000 9223372036854775807
origin -2147483648 2147483647
row oo
wafer
touchdown -2147483648,2147483647,0 -2147418112,2147483647,0
touchdown -2147483647,2147483647,65536 -2147483647,2147483647,-2147483648
END

# ---- The skew flag ----

# A site that's low again on the next wafer raises the flag again.
check_steps 's/5000 2/5000 1/' "\
wafer 1
  touchdown 1: skew flag up, site 0 low, site 1 high
  accepted: 2
  bin 0: 1
  bin 1: 1
  site 0: 0 passed, 1 failed, low
  site 1: 1 passed, 0 failed, high
wafer 2
  touchdown 1: skew flag up, site 0 low, site 1 high
  accepted: 2
  bin 0: 1
  bin 1: 1
  site 0: 0 passed, 1 failed, low
  site 1: 1 passed, 0 failed, high" <<END
touchdown 0,0,0 1,0,1
wafer
touchdown 0,0,0 1,0,1
END

# The skew moves from site 0 to site 1, and the flag never drops.
check_steps 's/sites 2/sites 3/; s/5000 2/4000 1/; /stuck/d' "\
wafer 1
  touchdown 1: skew flag up, site 0 low, site 1 high, site 2 high
  touchdown 3: skew flag still up, site 1 low, site 2 high
  accepted: 8
  bin 0: 3
  bin 1: 5
  site 0: 1 passed, 1 failed, in line
  site 1: 1 passed, 2 failed, low
  site 2: 3 passed, 0 failed, high" <<END
touchdown 0,0,0 1,0,1 2,0,1
touchdown - 3,0,0 0,1,1
touchdown 1,1,1 2,1,0 3,1,1
END

# Site 2 turns high while the flag is up, and its touchdown prints nothing.
check 0 "\
wafer 1
  touchdown 1: skew flag up, site 0 low, site 1 high
  accepted: 3
  bin 0: 1
  bin 1: 2
  site 0: 0 passed, 1 failed, low
  site 1: 1 passed, 0 failed, high
  site 2: 1 passed, 0 failed, high" "" <<END
sites 3
bins FP
skew 4000 1
origin 0 0
row oooooooo
wafer
touchdown 0,0,0 1,0,1 -
touchdown - - 2,0,1
END

# A release raises the flag. The other site keeps its fails.
check_steps 's/5000/2500/' "\
wafer 1
  touchdown 4: site 0 stuck
  touchdown 4: site 1 stuck
  release: site 0: took back 2
  release: skew flag up, site 0 high, site 1 low
  accepted: 6
  bin 0: 2
  bin 1: 4
  site 0: 2 passed, 0 failed, high
  site 1: 2 passed, 2 failed, low
  awaiting retest: (2, 0) (3, 0)" <<END
touchdown 0,0,1 0,1,1
touchdown 1,0,1 1,1,1
touchdown 2,0,0 2,1,0
touchdown 3,0,0 3,1,0
release 0
END

# Site 1 is low, comes back in line, and is made low again by a release.
check_steps 's/sites 2/sites 3/; s/5000 2/4000 1/' "\
wafer 1
  touchdown 1: skew flag up, site 0 low, site 1 low, site 2 high
  touchdown 2: site 0 stuck
  release: site 0: took back 2
  release: skew flag still up, site 1 low, site 2 high
  accepted: 4
  bin 0: 1
  bin 1: 3
  site 0: 0 passed, 0 failed, too few dies to judge
  site 1: 1 passed, 1 failed, low
  site 2: 2 passed, 0 failed, high
  awaiting retest: (0, 0) (3, 0)" <<END
touchdown 0,0,0 1,0,0 2,0,1
touchdown 3,0,0 0,1,1 1,1,1
release 0
END

# ---- Stuck sites and releases ----

# Refusals come first, then the sites that change by rising site, and then the flag. A site that stays
# stuck isn't named again, unless it's on the next wafer.
check_steps 's/sites 2/sites 3/; s/5000 2/2500 1/; s/stuck 2/stuck 1/' "\
wafer 1
  touchdown 1: site 1 stuck
  touchdown 2: site 2: refused (9, 9) in bin 1: off the map
  touchdown 2: site 0 stuck
  touchdown 2: site 1 no longer stuck
  touchdown 2: skew flag up, site 0 low, site 1 high
  accepted: 4
  bin 0: 3
  bin 1: 1
  site 0: 0 passed, 2 failed, low
  site 1: 1 passed, 1 failed, high
  site 2: 0 passed, 0 failed, too few dies to judge
wafer 2
  touchdown 1: site 0 stuck
  touchdown 2: site 0 no longer stuck
  accepted: 2
  bin 0: 1
  bin 1: 1
  site 0: 1 passed, 1 failed, too few dies to judge
  site 1: 0 passed, 0 failed, too few dies to judge
  site 2: 0 passed, 0 failed, too few dies to judge" <<END
touchdown - 0,0,0 -
touchdown 1,0,0 2,0,1 9,9,1
touchdown 3,0,0 - -
wafer
touchdown 0,0,0 - -
touchdown 1,0,1 - -
END

# Idle sites and refused dies leave a streak alone. A pass ends it, and its fails stand.
check_steps 's/FP/FPF/' "\
wafer 1
  touchdown 3: site 0: refused (9, 9) in bin 1: off the map
  touchdown 4: site 0: refused (1, 0) in bin 7: unknown bin
  release: site 0: refused: not stuck
  touchdown 5: site 0 stuck
  touchdown 6: site 0 no longer stuck
  release: site 0: refused: not stuck
  release: site 2: refused: no such site
  release: site -1: refused: no such site
  touchdown 7: site 0: refused (0, 0) in bin 1: already counted
  accepted: 3
  bin 0: 1
  bin 1: 1
  bin 2: 1
  site 0: 1 passed, 2 failed, too few dies to judge
  site 1: 0 passed, 0 failed, too few dies to judge" <<END
touchdown 0,0,0 -
touchdown - -
touchdown 9,9,1 -
touchdown 1,0,7 -
release 0
touchdown 1,0,2 -
touchdown 2,0,1 -
release 0
release 2
release -1
touchdown 0,0,1 -
END

# A die that two sites name at once joins only the lower site's streak.
check_steps 's/FP/FPF/; s/stuck 2/stuck 1/' "\
wafer 1
  touchdown 1: site 1: refused (0, 0) in bin 0: already counted
  touchdown 1: site 0 stuck
  release: site 1: refused: not stuck
  release: site 0: took back 1
  accepted: 1
  bin 2: 1
  site 0: 0 passed, 0 failed, too few dies to judge
  site 1: 0 passed, 1 failed, too few dies to judge" <<END
touchdown 0,0,0 0,0,0
release 1
release 0
touchdown - 0,0,2
END

# With a limit of 0, or with none, nothing is stuck.
for no_limit in 's/stuck 2/stuck 0/' '/stuck/d'; do
  check_steps "$no_limit" "\
wafer 1
  release: site 0: refused: not stuck
  accepted: 3
  bin 0: 3
  site 0: 0 passed, 3 failed, too few dies to judge
  site 1: 0 passed, 0 failed, too few dies to judge" <<END
touchdown 0,0,0 -
touchdown 1,0,0 -
touchdown 2,0,0 -
release 0
END
done

# A release may come first. A site's number isn't cut down to one that exists, and a released site
# isn't said to be no longer stuck, but is named when it sticks again.
check_steps 's/stuck 2/stuck 1/' "\
wafer 1
  release: site 0: refused: not stuck
  touchdown 1: site 0 stuck
  release: site 65536: refused: no such site
  release: site 4294967296: refused: no such site
  release: site -9223372036854775808: refused: no such site
  release: site 0: took back 1
  touchdown 2: site 0 stuck
  release: site 0: took back 1
  accepted: 1
  bin 1: 1
  site 0: 1 passed, 0 failed, too few dies to judge
  site 1: 0 passed, 0 failed, too few dies to judge
  awaiting retest: (1, 0)" <<END
release 0
touchdown 0,0,0 -
release 65536
release 4294967296
release -9223372036854775808
release 0
touchdown 1,0,0 -
release 0
touchdown 0,0,1 -
END

# ---- Retests ----

# A streak longer than the limit is taken back from two bins, and part of it is retested.
check_steps 's/FP/FPF/' "\
wafer 1
  touchdown 3: site 1 stuck
  touchdown 3: skew flag up, site 0 high, site 1 low
  release: site 1: took back 3
  release: skew flag down
  touchdown 6: site 1: refused (1, 1) in bin 1: already counted
  accepted: 7
  bin 1: 6
  bin 2: 1
  site 0: 5 passed, 0 failed, in line
  site 1: 1 passed, 1 failed, in line
  awaiting retest: (3, 1)" <<END
touchdown 0,0,1 0,1,1
touchdown 1,0,1 1,1,0
touchdown 2,0,1 2,1,2
touchdown 3,0,1 3,1,0
release 1
touchdown 1,1,1 2,1,2
touchdown - 1,1,1
END

# Two sites name one waiting die at once. The lower site's result is its retest, unless it's refused.
check_steps '' "\
wafer 1
  touchdown 2: site 0 stuck
  release: site 0: took back 2
  touchdown 3: site 1: refused (0, 0) in bin 1: already counted
  touchdown 4: site 0: refused (1, 0) in bin 5: unknown bin
  accepted: 2
  bin 0: 1
  bin 1: 1
  site 0: 0 passed, 1 failed, too few dies to judge
  site 1: 1 passed, 0 failed, too few dies to judge" <<END
touchdown 0,0,0 -
touchdown 1,0,0 -
release 0
touchdown 0,0,0 0,0,1
touchdown 1,0,5 1,0,1
END

# Two dies fail again on retest, and those fails stand.
check_steps '' "\
wafer 1
  touchdown 2: site 0 stuck
  release: site 0: took back 2
  release: site 1: refused: not stuck
  accepted: 2
  bin 0: 2
  site 0: 0 passed, 0 failed, too few dies to judge
  site 1: 0 passed, 2 failed, too few dies to judge" <<END
touchdown 0,0,0 -
touchdown 1,0,0 -
release 0
touchdown - 0,0,0
touchdown - 1,0,0
release 1
END

# Fails on retest raise the skew flag, and make no site stuck.
check_steps '' "\
wafer 1
  touchdown 4: site 0 stuck
  release: site 0: took back 2
  touchdown 6: skew flag up, site 0 high, site 1 low
  accepted: 4
  bin 0: 2
  bin 1: 2
  site 0: 2 passed, 0 failed, high
  site 1: 0 passed, 2 failed, low" <<END
touchdown 0,0,1 -
touchdown 1,0,1 -
touchdown 2,0,0 -
touchdown 3,0,0 -
release 0
touchdown - 2,0,0
touchdown - 3,0,0
END

# A die that fails its retest at a stuck site isn't taken back with the streak. A refused retest goes
# on waiting. The next wafer starts clean.
check_steps 's/FP/FPF/' "\
wafer 1
  touchdown 2: site 0 stuck
  touchdown 2: site 1 stuck
  release: site 1: took back 2
  release: site 1: refused: not stuck
  touchdown 3: site 1: refused (2, 1) in bin 9: unknown bin
  release: site 0: took back 2
  accepted: 1
  bin 0: 1
  site 0: 0 passed, 1 failed, too few dies to judge
  site 1: 0 passed, 0 failed, too few dies to judge
  awaiting retest: (2, 0) (2, 1) (3, 1)
wafer 2
  release: site 0: refused: not stuck
  accepted: 1
  bin 0: 1
  site 0: 0 passed, 1 failed, too few dies to judge
  site 1: 0 passed, 0 failed, too few dies to judge" <<END
touchdown 3,1,0 2,1,2
touchdown 2,0,0 1,0,0
release 1
release 1
touchdown 1,0,0 2,1,9
release 0
wafer
touchdown 1,0,0 -
release 0
END

# A streak runs on past a fail on retest, and its release leaves that fail counted. A pass on retest
# ends a streak. On the next wafer the same dies can be taken back.
check_steps '' "\
wafer 1
  touchdown 2: site 0 stuck
  release: site 0: took back 2
  touchdown 5: site 0 stuck
  release: site 0: took back 2
  touchdown 8: site 1: refused (0, 0) in bin 1: already counted
  accepted: 4
  bin 0: 3
  bin 1: 1
  site 0: 1 passed, 3 failed, too few dies to judge
  site 1: 0 passed, 0 failed, too few dies to judge
  awaiting retest: (2, 0) (3, 0)
wafer 2
  touchdown 2: site 0 stuck
  release: site 0: took back 2
  accepted: 0
  site 0: 0 passed, 0 failed, too few dies to judge
  site 1: 0 passed, 0 failed, too few dies to judge
  awaiting retest: (0, 0) (1, 0)" <<END
touchdown 0,0,0 -
touchdown 1,0,0 -
release 0
touchdown 2,0,0 -
touchdown 0,0,0 -
touchdown 3,0,0 -
release 0
touchdown 0,1,0 -
touchdown 1,0,1 -
touchdown 1,1,0 0,0,1
wafer
touchdown 0,0,0 -
touchdown 1,0,0 -
release 0
END

# A pass on retest ends a stuck site's own streak, and those fails stand.
check_steps '' "\
wafer 1
  touchdown 2: site 0 stuck
  touchdown 2: site 1 stuck
  release: site 0: took back 2
  touchdown 3: site 1 no longer stuck
  release: site 1: refused: not stuck
  accepted: 3
  bin 0: 2
  bin 1: 1
  site 0: 0 passed, 0 failed, too few dies to judge
  site 1: 1 passed, 2 failed, too few dies to judge
  awaiting retest: (1, 0)" <<END
touchdown 0,0,0 0,1,0
touchdown 1,0,0 1,1,0
release 0
touchdown - 0,0,1
release 1
END

# ---- Ink ----

# Two scratched dies fail, and site 0 is neither stuck nor low.
check_steps '' "\
wafer 1
  touchdown 2: site 0: refused (1, 0) in bin 0: inked
  touchdown 3: site 0: refused (2, 0) in bin 0: inked
  accepted: 6
  inked: 2
  bin 1: 6
  site 0: 2 passed, 0 failed, in line
  site 1: 4 passed, 0 failed, in line" <<END
ink 1,0
ink 2,0
touchdown 0,0,1 0,1,1
touchdown 1,0,0 1,1,1
touchdown 2,0,0 2,1,1
touchdown 3,0,1 3,1,1
END

# Inks that miss, an ink made twice, and an inked die in a passing bin and in an unknown one.
check_steps '' "\
wafer 1
  ink: refused (-1, 0): off the map
  ink: refused (4, 1): off the map
  touchdown 1: site 0: refused (-1, 1) in bin 1: inked
  touchdown 1: site 1: refused (-1, 1) in bin 7: inked
  touchdown 2: site 0: refused (-1, 0) in bin 1: off the map
  accepted: 1
  inked: 1
  bin 1: 1
  site 0: 0 passed, 0 failed, too few dies to judge
  site 1: 1 passed, 0 failed, too few dies to judge" <<END
ink -1,0
ink 4,1
ink -1,1
ink -1,1
touchdown -1,1,1 -1,1,7
touchdown -1,0,1 0,0,1
END

# An ink's coordinates are read in full, and one that's 65,536 away isn't taken for a die on the map.
check_steps '' "\
wafer 1
  ink: refused (-2147483648, 2147483647): off the map
  ink: refused (65536, 0): off the map
  ink: refused (0, 65536): off the map
  accepted: 0
  site 0: 0 passed, 0 failed, too few dies to judge
  site 1: 0 passed, 0 failed, too few dies to judge" <<END
ink -2147483648,2147483647
ink 65536,0
ink 0,65536
END

# It's too late to ink a die that has been accepted. It stays counted, or can still be retested.
check_steps '' "\
wafer 1
  touchdown 2: site 0 stuck
  ink: refused (0, 1): already counted
  ink: refused (1, 0): already counted
  release: site 0: took back 2
  ink: refused (0, 0): awaiting retest
  ink: refused (1, 0): awaiting retest
  accepted: 2
  bin 1: 2
  site 0: 1 passed, 0 failed, too few dies to judge
  site 1: 1 passed, 0 failed, too few dies to judge
  awaiting retest: (1, 0)" <<END
touchdown 0,0,0 0,1,1
touchdown 1,0,0 -
ink 0,1
ink 1,0
release 0
ink 0,0
ink 1,0
touchdown 0,0,1 -
END

# A die is inked ahead of the card. A streak runs on past it, and the release leaves it inked.
check_steps '' "\
wafer 1
  touchdown 2: site 0: refused (1, 0) in bin 1: inked
  touchdown 3: site 0 stuck
  release: site 0: took back 2
  touchdown 4: site 1: refused (1, 0) in bin 1: inked
  accepted: 1
  inked: 1
  bin 1: 1
  site 0: 1 passed, 0 failed, too few dies to judge
  site 1: 0 passed, 0 failed, too few dies to judge
  awaiting retest: (2, 0)" <<END
touchdown 0,0,0 -
ink 1,0
touchdown 1,0,1 -
touchdown 2,0,0 -
release 0
touchdown 0,0,1 1,0,1
END

# The next wafer has no ink.
check_steps '' "\
wafer 1
  accepted: 0
  inked: 2
  site 0: 0 passed, 0 failed, too few dies to judge
  site 1: 0 passed, 0 failed, too few dies to judge
wafer 2
  accepted: 2
  bin 0: 1
  bin 1: 1
  site 0: 1 passed, 0 failed, too few dies to judge
  site 1: 0 passed, 1 failed, too few dies to judge" <<END
ink 0,0
ink 3,1
wafer
touchdown 0,0,1 3,1,0
END

# ---- The largest probe card ----

# The most sites, on two rows of as many dies. Only the last site fails, in the last of 300 bins.
awk 'BEGIN {
  sites = 65535
  printf "sites %d\nbins ", sites
  for (bin = 0; bin < 299; bin++) printf "P"
  printf "F\nskew 5000 2\norigin 0 7\n"
  for (y = 7; y <= 8; y++) {
    printf "row "
    for (x = 0; x < sites; x++) printf "o"
    print ""
  }
  print "wafer"
  for (y = 7; y <= 8; y++) {
    printf "touchdown"
    for (x = 0; x < sites; x++) printf " %d,%d,%d", x, y, x == sites - 1 ? 299 : 0
    print ""
  }
}' | check 0 "\
wafer 1
  touchdown 2: skew flag up, site 65534 low
  accepted: 131070
  bin 0: 131068
  bin 299: 2
$(seq -f '  site %.0f: 2 passed, 0 failed, in line' 0 65533)
  site 65534: 0 passed, 2 failed, low" ""

# Every one of the most sites sticks at once, and the last is released.
check 0 "\
wafer 1
$(seq -f '  touchdown 1: site %.0f stuck' 0 65534)
  release: site 65534: took back 1
  accepted: 65534
  bin 0: 65534
$(seq -f '  site %.0f: 0 passed, 1 failed, in line' 0 65533)
  site 65534: 0 passed, 0 failed, too few dies to judge
  awaiting retest: (65534, -7)" "" <<END
sites 65535
bins F
skew 0 1
stuck 1
origin 0 -7
row $(seq 65535 | sed 's/.*/o/' | tr -d '\n')
wafer
touchdown $(seq -s ' ' -f '%.0f,-7,0' 0 65534)
release 65534
END
