#!/bin/sh
# Runs the benchmark's searches at full size, in an optimized build. The benchmark checks each
# front, and this checks the numbers of requests, such as those that README.md gives.
set -eu

work=$(mktemp -d)
trap 'rm -rf "$work"' EXIT

stet build bench/main.stet -o "$work/bench"
"$work/bench" > "$work/output"
sed 's/, [0-9]* ms$//' "$work/output" > "$work/counts"

diff - "$work/counts" <<'END'
2 objectives, 10000 compromises: 10001 requests
3 objectives, 10000 compromises: 38901 requests
4 objectives, 1000 compromises: 20209 requests
5 objectives, 300 compromises: 35562 requests
6 objectives, 100 compromises: 36859 requests
8 objectives, 60 compromises: 173498 requests
giving up, 5 objectives, 300 compromises: 38701 requests
giving up, 8 objectives, 60 compromises: 78887 requests
widening from 100000, 5 objectives, 300 compromises: 29929 more requests
widening from 900000, 2 objectives, 10000 compromises: 994 more requests
widening from 900000, 4 objectives, 1000 compromises: 2073 more requests
widening from 900000, 5 objectives, 300 compromises: 4272 more requests
widening from 900000, 8 objectives, 60 compromises: 34296 more requests
END

# This search takes about a second, so this limit leaves room for a much slower machine.
ms=$(sed -n 's/^8 objectives.*, \([0-9]*\) ms$/\1/p' "$work/output")
if [ "$ms" -gt 20000 ]; then
  echo "8 objectives took $ms ms"
  exit 1
fi

# These have to take under 10 seconds, and each takes about a fifth of one.
for ms in $(sed -n 's/^giving up.*, \([0-9]*\) ms$/\1/p' "$work/output"); do
  if [ "$ms" -ge 10000 ]; then
    echo "a search that gives up took $ms ms"
    exit 1
  fi
done

# So does the search that's widened nine times, which takes about as long.
ms=$(sed -n 's/^widening from 100000,.*, \([0-9]*\) ms$/\1/p' "$work/output")
if [ "$ms" -ge 10000 ]; then
  echo "the search that's widened nine times took $ms ms"
  exit 1
fi
