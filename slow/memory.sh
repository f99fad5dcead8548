#!/bin/sh
# Measures the peak memory of some jobs from test/large_layouts.sh. That depends on the machine, and
# needs GNU time, so it's run by hand.
set -eu
. test/support/projects.sh

name=memory
passes build tests/support/large_layouts.stet -o "$projects/main"

# The job peaks at under this many megabytes.
stays_under() {
  /usr/bin/time -f %M -o "$projects/peak" "$projects/main" $1 >/dev/null
  peak=$(($(cat "$projects/peak") * 1024 / 1000000))
  echo "$1: $peak MB"
  [ "$peak" -lt "$2" ] || fail "$1 took over $2 MB"
}

stays_under small_ranges 100
stays_under many_releases 100

exit $status
