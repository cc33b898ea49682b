#!/bin/sh
# Checks the numbers of requests in bench/main.stet, and the time of some of its searches.
set -eu
. test/lib/benchmarks.sh

# Checks that the search with this name took under this many seconds, including the solver's time.
check_time() {
  ms=$(sed -n "s/^$1,.* \([0-9]*\) ms in all$/\1/p" "$work/output")
  [ "$ms" -lt $(($2 * 1000)) ] || fail "\"$1\" took $ms ms, and has to take under $2 s"
}

check_counts main

# The first takes a second or two, and the others about a fifth of one. So these limits leave room
# for a much slower machine.
check_time "8 objectives" 20
check_time "giving up, 5 objectives" 10
check_time "giving up, 8 objectives" 10
check_time "after widening from 100000" 10
