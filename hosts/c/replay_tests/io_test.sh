#!/bin/sh
# Tests that the replay says so when it has no recording to read, or when a read or a write fails.
set -eu
. hosts/c/replay_tests/checks.sh
. hosts/c/replay_tests/session.sh

# It takes exactly one argument.
demo=recordings/stuck_needle.txt
check_command 2 "" "usage: replay RECORDING" "$replay"
check_command 2 "" "usage: replay RECORDING" "$replay" $demo $demo

# A recording that can't be opened or read doesn't pass for an empty one.
check_command 1 "" "missing: No such file or directory" "$replay" "$work/missing"
check_command 1 "" "recordings: Is a directory" "$replay" recordings

# A report that's lost is a failure. With a buffer of one line, no write is left to fail at the end.
to_full_disk() { "$@" >/dev/full; }
no_space="can't write the report: No space left on device"
check_command 1 "" "$no_space" to_full_disk "$replay" $demo
check_command 1 "" "$no_space" to_full_disk stdbuf -oL "$replay" $demo

# Replays the session, with one of the failures that failing_io.c offers.
cc -Wall -Wextra -Werror -shared -fPIC hosts/c/replay_tests/failing_io.c -o "$work/failing_io.so"
with_failure() {
  session >"$work/run"
  env "$1" LD_PRELOAD="$work/failing_io.so" "$replay" "$work/run"
}
cant_read="run: Input/output error"
cant_write="can't write the report: Input/output error"

# A failure in the middle of a line is reported for what it is, though later calls would work.
check_command 1 "" "$cant_read" with_failure FAIL_READ_AT=3
check_command 1 "wafer 1" "$cant_write" with_failure FAIL_WRITE_AT=20

# Whichever read fails, the replay gives its cause, and reports only the lines above it.
fail_read_here() {
  check_command 1 "$report_so_far" "$cant_read" with_failure FAIL_READ_AT=$offset
}
for_each_byte fail_read_here

# Whichever write fails, the replay gives its cause, and the report stops there and has no hole.
for written in $(seq 0 $(($(as_lines "$session_report" | wc -l) - 1))); do
  start=$(as_lines "$session_report" | head -n $written)
  check_command 1 "$start" "$cant_write" with_failure FAIL_WRITE_AT=$(($(as_lines "$start" | wc -c)))
done

# Without a failure, the whole session is reported.
check_command 0 "$session_report" "" with_failure FAIL_READ_AT=-1
