# What the tests in this folder share. Each starts in the project's folder, and tests the replay
# program that's named by its argument.

replay=$1
work=$(mktemp -d)
trap 'rm -r "$work"' EXIT

# Prints the text with a newline at its end, or nothing if it's empty.
as_lines() { [ -z "$1" ] || printf '%s\n' "$1"; }

# Takes the status, output and error message to expect, and then the command to run.
check_command() {
  { echo "status $1"; as_lines "$2"; echo "errors:"; as_lines "$3"; } >"$work/expected"
  shift 3
  status=0
  "$@" >"$work/out" 2>"$work/error" || status=$?
  { echo "status $status"; cat "$work/out"; echo "errors:"; sed "s|^$work/||" "$work/error"; } |
    diff -u "$work/expected" - >&2
}

# Replays the recording on standard input, and expects this status, output and error message.
check() {
  cat >"$work/run"
  check_command "$@" "$replay" "$work/run"
}

# Prints the setup that most cases start from, as edited by sed if there's an argument. Its dies run
# from (0, 0) to (3, 0), and from (-1, 1) to (3, 1).
usual_setup() {
  sed "${1:-}" <<END
sites 2
bins FP
skew 5000 2
stuck 2
origin -1 0
row .oooo
row ooooo
END
}
