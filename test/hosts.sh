#!/bin/sh
# Builds the library for C, and tests it and the replay program. It starts in the project's folder.
set -eu

dist=dist/test
stet release touchdown.stet --lib c -o $dist

hosts/c/header_test.sh $dist/touchdown.h

compile() {
  program=$1
  shift
  cc -std=gnu11 -O2 -Wall -Wextra -Werror -iquote $dist "$@" $dist/libtouchdown.a -o $dist/$program
}

compile library_test hosts/c/library_test.c hosts/c/counted_heap.c \
  -Wl,--wrap=malloc,--wrap=calloc,--wrap=realloc,--wrap=free
$dist/library_test

test_replay() {
  for script in hosts/c/replay_tests/*_test.sh; do "$script" "$1"; done
}

compile replay hosts/c/replay.c hosts/c/recording.c
test_replay $dist/replay

# A read past the end of a table, or a leak, seldom shows in the report. The sanitizers catch those.
# Their library is linked statically since some of the tests preload another.
compile checked_replay hosts/c/replay.c hosts/c/recording.c $dist/touchdown_rt.c -pthread \
  -fsanitize=address,undefined -fno-sanitize-recover=all -static-libasan -no-pie
test_replay $dist/checked_replay
