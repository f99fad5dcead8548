#!/bin/sh
# Runs large layouts through a built program, and checks its answers and how long it takes.
set -eu
. test/support/projects.sh

name=large_layouts
passes build test/support/large_layouts.stet -o "$projects/main"

# The job prints this answer within ten seconds. That's processor time, since other scripts are
# running too.
gives() {
  printed=$(ulimit -t 10 && "$projects/main" $1) || printed="nothing within ten seconds"
  [ "$printed" = "$2" ] || fail "$1 gave $printed"
}

gives events '2700000027000000 values in 52 bits, check d7353076'
gives small_ranges '89922673736066060 values in 59 bits, check d18880e4'

exit $status
