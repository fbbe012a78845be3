#!/bin/sh
# Tests that the replay stops at a damaged line or a refused setup, and says what's wrong.
set -eu
. hosts/c/replay_tests/checks.sh
. hosts/c/replay_tests/session.sh

not_32_bits="expected a number from -2147483648 to 2147483647"
not_64_bits="expected a number from -9223372036854775808 to 9223372036854775807"
cut_off="the line has no newline, so the recording may be cut off"
hidden_text="the comment goes on after a carriage return, which doesn't end a line"

# ---- The setup ----

# Takes an edit to the usual setup, and the message to expect.
bad_setup() { usual_setup "$1" | check 1 "" "$2"; }

bad_setup 's/sites 2/sites 65538/' "run:1: expected a number from 1 to 65535"
bad_setup 's/sites 2/sites 0/' "run:1: expected a number from 1 to 65535"
bad_setup 's/FP/FX/' "run:2: expected P or F for each bin"
bad_setup 's/FP/F P/' "run:2: the line has too many words"
bad_setup 's/5000/10001/' "run: skew needs a gap up to 10000, and a sample of 1 or more"
bad_setup 's/5000 2/5000 0/' "run: skew needs a gap up to 10000, and a sample of 1 or more"
for skew in '-1 1' '5000 -1' '5000 9223372036854775808'; do
  bad_setup "s/5000 2/$skew/" "run:3: expected a number from 0 to 9223372036854775807"
done
bad_setup 's/stuck 2/stuck -1/' "run: stuck needs a limit of 0 or more"
bad_setup 's/stuck 2/stuck/' "run:4: the line has too few words"
bad_setup 's/stuck 2/stuck 2 2/' "run:4: the line has too many words"
for limit in x 1.5 9223372036854775808; do
  bad_setup "s/stuck 2/stuck $limit/" "run:4: $not_64_bits"
done
bad_setup 's/origin -1 0/origin -1/' "run:5: the line has too few words"
bad_setup 's/ooooo/oooo/' "run:7: the rows differ in length"
bad_setup 's/ooooo/oooooo/' "run:7: the rows differ in length"
bad_setup 's/ooooo/ooooo o/' "run:7: the line has too many words"
bad_setup 's/ooooo/oooox/' "run:7: expected o or . for each position"

# A line is missing, or out of its place.
check 1 "" "run:0: expected a 'sites' line" </dev/null
bad_setup '/skew/d' "run:3: expected a 'skew' line"
bad_setup '/row/d' "run:5: expected a 'row' line"
bad_setup '/stuck/d; /bins/a stuck 2' "run:3: expected a 'skew' line"
bad_setup '/stuck/p' "run:5: expected an 'origin' line"
bad_setup '/stuck/d; /origin/a stuck 2' "run:5: expected a 'row' line"
for step in 'touchdown - -' 'release 0' 'ink 0,0'; do
  bad_setup "s/row ooooo/$step/" "run:7: expected a 'wafer' line"
done

# Whichever of the lines that it needs is missing, the message names it, with the right article.
line=0
for missing in "a 'sites'" "a 'bins'" "a 'skew'" "an 'origin'" "a 'row'" "a 'wafer'"; do
  line=$((line + 1))
  usual_setup '/stuck/d' | sed "${line}s/.*/other/" | check 1 "" "run:$line: expected $missing line"
done

# ---- A wafer's steps ----

# Takes a wafer's first line, as printf reads it, and the message to expect. The wafer gets no totals.
bad_step() { { usual_setup; printf "wafer\n$1\n"; } | check 1 "wafer 1" "run:9: $2"; }

for unknown in 'touchdwn 0,0,1 -' wafers 'inks 0,0'; do
  bad_step "$unknown" "expected a 'touchdown', 'release', 'ink' or 'wafer' line"
done

bad_step 'touchdown 0,0,1' "the line has too few words"
bad_step 'touchdown 9,9,1 - -' "the line has too many words"
bad_step 'touchdown 0,0 -' "expected x,y,bin or -"
bad_step 'touchdown 0,0,1 -\000 -' "the line has a zero byte"
for die in 4294967296,0,1 2147483648,0,1 0,-2147483649,1 0,0,4294967297 0x0,0,1 0,,1 0,0,1,1 \
  0,0,1x; do
  bad_step "touchdown $die -" "$not_32_bits"
done

bad_step 'release' "the line has too few words"
bad_step 'release 0 1' "the line has too many words"
bad_step 'release x' "$not_64_bits"
bad_step 'release 9223372036854775808' "$not_64_bits"

bad_step 'ink' "the line has too few words"
bad_step 'ink 1,0 2,0' "the line has too many words"
bad_step 'ink 9,9 2,0' "the line has too many words" # This ink would have been refused.
bad_step 'ink 1' "expected x,y"
bad_step 'ink -' "expected x,y"
for position in 1,0,0 2147483648,0 0,-2147483649 1, ,0; do
  bad_step "ink $position" "$not_32_bits"
done

# The wafers before the damage keep their totals. Blank lines and comments count as lines.
check 1 "\
wafer 1
  touchdown 1: skew flag up, site 0 low, site 1 high
  accepted: 2
  bin 0: 1
  bin 1: 1
  site 0: 0 passed, 1 failed, low
  site 1: 1 passed, 0 failed, high
wafer 2" "run:13: expected x,y,bin or -" <<END
$(usual_setup 's/5000 2/5000 1/')
wafer
touchdown 0,0,0 1,0,1

# Next
wafer
touchdown 0,0
END

# ---- Recordings that are cut off ----

# A die in failing bin 12 isn't taken for one in bin 1, or for none, when its line is cut short.
for rest_of_die in -1,1,1 -; do
  { usual_setup 's/FP/FPFFFFFFFFFFF/'; printf 'wafer\ntouchdown 0,0,1 %s' $rest_of_die; } |
    check 1 "wafer 1" "run:9: $cut_off"
done

# Wherever the session is cut, the report has only what whole lines say, and the cut line is named.
cut_here() {
  [ $column -gt 0 ] || return 0
  session | head -c $offset | check 1 "$report_so_far" "run:$line: $cut_off"
}
for_each_byte cut_here

# ---- Carriage returns ----

# A touchdown isn't lost in a comment that ends in a lone carriage return. With a newline, it's read.
bad_step '# needle cleaned\rtouchdown 0,0,1 1,0,1' "$hidden_text"
{ usual_setup; printf 'wafer\n# needle cleaned\r\ntouchdown 0,0,1 1,0,1\n'; } | check 0 "\
wafer 1
  accepted: 2
  bin 1: 2
  site 0: 1 passed, 0 failed, too few dies to judge
  site 1: 1 passed, 0 failed, too few dies to judge" ""

# If every line ends that way, the carriage return is blamed, and not the lack of a newline.
usual_setup '1i # Lot 7' | tr '\n' '\r' | check 1 "" "run:1: $hidden_text"

# These replay the session as edited by sed. It either reads as before, or stops with this message.
without_report() { "$@" >/dev/null; }
reads_the_same() { session | sed "$1" | check 0 "$session_report" ""; }
is_damaged() {
  session | sed "$1" >"$work/run"
  check_command 1 "" "$2" without_report "$replay" "$work/run"
}
line_at() { session | sed -n "$1p"; }
last_line=$(session | wc -l)

# Wherever a lone carriage return stands for a newline, the line after it is either read or reported.
for line in $(seq $((last_line - 1))); do
  join="$line{N;s/\n/\r/}"
  case $(line_at $line)'|'$(line_at $((line + 1))) in
    '|'* | *'|') reads_the_same "$join" ;;
    '#'*) is_damaged "$join" "run:$line: $hidden_text" ;;
    *) is_damaged "$join" "run:$line: the line has too many words" ;;
  esac
done

# No comment hides any line, and one that hides nothing is skipped wherever it stands.
for line in $(seq $last_line); do
  for comment in '#\r' '#a\r' ' \t# a b \r \t' '# a\r\r' '\r# a\r' '# a\r# b\r'; do
    [ -z "$(line_at $line)" ] || is_damaged "${line}s/^/$comment/" "run:$line: $hidden_text"
  done
  for comment in '#\r' '# a\r \t\r' '\r# a'; do reads_the_same "${line}s/^/$comment\n/"; done
done
