#!/bin/sh
# Runs large layouts through a built program, and checks its answers and how long it takes.
set -eu
. test/support/projects.sh

name=large_layouts
passes build tests/support/large_layouts.stet -o "$projects/main"

# The job prints this answer within ten seconds. That's processor time, since other scripts are
# running too.
gives() {
  printed=$(ulimit -t 10 && "$projects/main" $1) || printed="nothing within ten seconds"
  [ "$printed" = "$2" ] || fail "$1 gave $printed"
}

gives events '2700000027000000 values in 52 bits, check d7353076'
gives small_ranges '89922673736066060 values in 59 bits, check d18880e4'
gives many_releases '266000 values in 19 bits, check b9503630, read 132 and none'
gives many_ranges '10100000 values in 24 bits, check e6e61c4b, read 100 and none'
gives many_sizes '3472010001 values in 32 bits, check 277f623e'

# Stored words depend on these answers, so if a job's shapes change, get its new ones in a commit that
# leaves src/ alone.
gives 'widen_records 1' '161574589716099 values in 48 bits, check 8f519b59'
gives 'widen_records 2' '24288987729006 values in 45 bits, check df947a4d'
gives 'widen_records 3' '3648377810206543 values in 53 bits, check 31507846'
gives 'widen_records 4' '38545038082257 values in 46 bits, check 324d9b25'
gives 'widen_records 5' '835408315344666 values in 51 bits, check e09b8bf2'
gives 'widen_records 6' '6872081858725063 values in 54 bits, check 8cce1a8c'
gives 'look_up_parts 1' '329740 values in 19 bits, check 480d2a7c, found 3'
gives 'look_up_parts 2' '330590 values in 19 bits, check 5d3dea36, found 6'
gives 'hide_guests 1' '13003799065 values in 34 bits, check 3056ffe9'
gives 'hide_guests 2' '13009698432 values in 34 bits, check 73464396'
gives 'hide_guests 3' '13011673640 values in 34 bits, check 04cf4d1e'
gives 'hide_guests 4' '13012702613 values in 34 bits, check 0e5d28bf'
gives 'hide_guests 5' '13000648153 values in 34 bits, check 65e09f8f'
gives 'hide_guests 6' '13097717388 values in 34 bits, check 9cf5899e'

exit $status
