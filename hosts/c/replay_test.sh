#!/bin/sh
# Tests the replay program that's named by its argument. It starts in the project's folder.
set -eu

replay=$1
work=$(mktemp -d)
trap 'rm -r "$work"' EXIT

# Replays the recording on standard input, and expects this status, output and error message.
check() {
  cat >"$work/run"
  status=0
  "$replay" "$work/run" >"$work/out" 2>"$work/error" || status=$?
  out=$(cat "$work/out")
  error=$(sed "s|^$work/||" "$work/error")
  [ "$status" = "$1" ] && [ "$out" = "$2" ] && [ "$error" = "$3" ] && return
  printf 'expected status %s:\n%s\n%s\nbut got %s:\n%s\n%s\n' "$@" "$status" "$out" "$error" >&2
  exit 1
}

check 0 "$(cat recordings/stuck_needle.expected)" "" <recordings/stuck_needle.txt

setup='sites 2\nbins FP\nskew 5000 1\norigin 0 0\nrow ooo\nrow oo.\n'

# The flag rises and drops, a wafer is empty, and the lines end in CR LF.
printf "${setup}wafer\ntouchdown 0,0,1 1,0,0\ntouchdown - 2,0,1\nwafer\n" |
  sed 's/$/\r/' | check 0 "\
wafer 1
  touchdown 1: skew flag up, site 0 high, site 1 low
  touchdown 2: skew flag down
  accepted: 3
  bin 0: 1
  bin 1: 2
  site 0: 1 passed, 0 failed, in line
  site 1: 1 passed, 1 failed, in line
wafer 2
  accepted: 0
  site 0: 0 passed, 0 failed, too few dies to judge
  site 1: 0 passed, 0 failed, too few dies to judge" ""

# A damaged touchdown stops the replay, and its wafer gets no totals.
bad_touchdown() { printf "${setup}wafer\n$1\n" | check 1 "wafer 1" "run:8: $2"; }
bad_touchdown 'touchdown 0,0,1' "the line has too few words"
bad_touchdown 'touchdown 9,9,1 - -' "the line has too many words"
bad_touchdown 'touchdown 0,0 -' "expected x,y,bin or -"
bad_touchdown 'touchdown 0,0,1 -\000 -' "the line has a zero byte"
bad_touchdown 'touchdwn 0,0,1 -' "expected a 'touchdown' or 'wafer' line"
for die in 4294967296,0,1 0,,1 0,0,1,1 0,0,1x; do
  bad_touchdown "touchdown $die -" "expected a number from -2147483648 to 2147483647"
done

# Each of these edits one line of the setup.
bad_setup() { printf "$setup" | sed "$1" | check 1 "" "$2"; }
bad_setup 's/sites 2/sites 65538/' "run:1: expected a number from 1 to 65535"
bad_setup 's/FP/FX/' "run:2: expected P or F for each bin"
bad_setup '/skew/d' "run:3: expected a 'skew' line"
bad_setup 's/5000/10001/' "run: skew needs a gap up to 10000, and a sample of 1 or more"
bad_setup 's/oo\./oo/' "run:6: the rows differ in length"
bad_setup 's/oo\./oox/' "run:6: expected o or . for each position"
bad_setup 's/row oo\./touchdown - -/' "run:6: expected a 'wafer' line"
