# A recording with every kind of line, for the tests that break it in every place.

# After each line, marked by >, is what it adds to the report. The last totals are due to the end.
marked_session="\
sites 2
bins FPFFFFFFFFFFF
skew 5000 1
stuck 1
origin -1 10
row oo.
row .oo

wafer
>wafer 1
touchdown 0,10,1 -1,10,12
>  touchdown 1: site 1 stuck
>  touchdown 1: skew flag up, site 0 high, site 1 low
# A retest
touchdown - 0,10,10$(printf '\r')
>  touchdown 2: site 1: refused (0, 10) in bin 10: already counted
release 10
>  release: site 10: refused: no such site
release 1
>  release: site 1: took back 1
>  release: skew flag down
ink 1,11
ink 1,10
>  ink: refused (1, 10): off the map
touchdown - 0,11,12
>  touchdown 3: site 1 stuck
>  touchdown 3: skew flag up, site 0 high, site 1 low
wafer
>  accepted: 2
>  inked: 1
>  bin 1: 1
>  bin 12: 1
>  site 0: 1 passed, 0 failed, high
>  site 1: 0 passed, 1 failed, low
>  awaiting retest: (-1, 10)
>wafer 2
touchdown 1,11,11 -1,11,12
>  touchdown 1: site 1: refused (-1, 11) in bin 12: off the map
>  touchdown 1: site 0 stuck
>  accepted: 1
>  bin 11: 1
>  site 0: 0 passed, 1 failed, too few dies to judge
>  site 1: 0 passed, 0 failed, too few dies to judge"

session() { as_lines "$marked_session" | grep -v '^>'; }
session_report=$(as_lines "$marked_session" | sed -n 's/^>//p')

# Runs a command for each byte of the session, with the byte's `offset`, `line` and `column`. All but
# the line count from 0. `report_so_far` is what the lines above it print.
for_each_byte() {
  offset=0 line=0
  as_lines "$marked_session" >"$work/marked"
  : >"$work/printed"
  while IFS= read -r text; do
    case $text in '>'*) echo "${text#>}" >>"$work/printed" && continue ;; esac
    line=$((line + 1))
    report_so_far=$(cat "$work/printed")
    for column in $(seq 0 ${#text}); do
      "$1" </dev/null
      offset=$((offset + 1))
    done
  done <"$work/marked"
  [ $offset -eq "$(session | wc -c)" ]
}
