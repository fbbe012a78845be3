#!/bin/sh
# Builds the library for C, and runs the tests that are in C. It starts in the project's folder.
set -eu

dist=dist/test
stet release touchdown.stet --lib c -o $dist

compile() {
  program=$1
  shift
  cc -std=gnu11 -O2 -Wall -Wextra -Werror -iquote $dist "$@" $dist/libtouchdown.a -o $dist/$program
}

compile library_test hosts/c/library_test.c -Wl,--wrap=malloc,--wrap=calloc,--wrap=realloc,--wrap=free
$dist/library_test
