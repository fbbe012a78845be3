#!/bin/sh
# Does what README.md tells a reader to do, with the text taken from there. It starts in the
# project's folder, and works in a copy, so that no earlier build can stand in for a missing step.
set -eu

work=$(mktemp -d)
trap 'rm -r "$work"' EXIT
cp -R README.md ./*.stet ./*.tests hosts recordings "$work"
cd "$work"

fail() {
  printf 'README.md: %s, but printed:\n%s\n' "$1" "$2" >&2
  exit 1
}

# Prints the lines of the first block that's in this language, or of the one with this number.
block() {
  awk -v start="\`\`\`$1" -v wanted="${2:-1}" '
    $0 == "```" { is_wanted = 0 }
    is_wanted
    $0 == start { is_wanted = ++seen == wanted }
  ' README.md
}

# The commands under "Try it" work, and the last prints what's shown.
block sh | sed '$d' | sh -eu
report=$(block sh | tail -n 1 | sh -eu)
[ "$report" = "$(block text)" ] || fail "the replay should print what's shown" "$report"

# A C example is built by the command that's shown, and has no warnings. This takes the example's
# number, and anything else to give the compiler.
build_example() {
  block c "$1" >example.c
  block sh 2 | sed "\$d; s|example\.c|-Wall -Wextra -Werror & ${2:-}|" | sh -eu
}
run_example() { block sh 2 | tail -n 1 | sh -eu; }

build_example 1
output=$(run_example)
[ "$output" = "$(block text 2)" ] || fail "the first C example should print what's shown" "$output"

# The way to survive running out of memory also works when there's enough.
counted="accepted: 1
carrying on"
build_example 2
output=$(run_example)
[ "$output" = "$counted" ] || fail "the second C example should count a die" "$output"

# Wherever memory runs out, that example learns of it, carries on and leaves nothing behind. Each run
# has one more allocation than the last, until it has enough.
build_example 2 "hosts/c/counted_heap.c -Wl,--wrap=malloc,--wrap=calloc,--wrap=realloc,--wrap=free"
for allocations in $(seq 0 20); do
  output=$(export GOOD_ALLOCATIONS=$allocations && run_example)
  [ "$output" != "$counted" ] || break
  [ "$output" = "no memory for a counter
carrying on" ] || fail "the second C example should survive on $allocations allocations" "$output"
done
[ "$output" = "$counted" ] && [ "$allocations" -gt 1 ] ||
  fail "the second C example should run out partway through its counter, and then not" "$output"

# A call that takes a counter without `const` changes or frees it, so it needs the counter's heap.
editors=$(sed -n 's/^static inline .* \(touchdown_[A-Za-z_]*\)(touchdown_Counter \*.*/\1(/p' \
  dist/c/touchdown.h)
calls=$(grep -F "$editors" example.c)
if echo "$calls" | grep -v 'touchdown_TRY(&heap, ' >&2; then
  echo "README.md: the second C example should make those calls with the counter's heap" >&2
  exit 1
fi

# The sample lines under "Recordings" make a recording, in which one die passes and one is inked.
sed -n '/^## Recordings/,/^## /s/^| `\([^`]*\)` |.*/\1/p' README.md >sample.txt
report=$(dist/replay sample.txt)
[ "$report" = "\
wafer 1
  release: site 1: refused: not stuck
  accepted: 1
  inked: 1
  bin 1: 1
  site 0: 1 passed, 0 failed, too few dies to judge
  site 1: 0 passed, 0 failed, too few dies to judge" ] ||
  fail "the sample should count a die and ink another" "$report"
