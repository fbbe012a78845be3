#!/bin/sh
# Tests that the built header, which is named by its argument, agrees with README.md on what's proved.
set -eu

header=$1

if grep '^// Claims ' "$header" | grep -v '^// Claims proved ' >&2; then
  echo "the header lists a claim that isn't proved" >&2
  exit 1
fi

# A call that takes a counter without `const` can change it, so it has to keep the setup.
awk '
  /^\/\/ - `@has_setup_of\(old self\)`/ { keeps_setup = 1 }
  /^static inline / {
    if (/[(,] ?touchdown_Counter \*/ && !/touchdown_drop_Counter/) {
      editors++
      if (!keeps_setup) problems = problems "this has no claim that it keeps the setup: " $0 "\n"
    }
    keeps_setup = 0
  }
  END {
    if (editors < 4) problems = problems "the calls that edit a counter were not found\n"
    printf "%s", problems
    exit problems != ""
  }
' "$header" >&2
