#!/bin/sh
# Runs the benchmark's searches at full size, in an optimized build. The benchmark checks each
# front, and this checks the numbers of requests, such as those that README.md gives.
set -eu

work=$(mktemp -d)
trap 'rm -rf "$work"' EXIT

stet build bench/main.stet -o "$work/bench"
"$work/bench" > "$work/output"
sed 's/;.*//' "$work/output" > "$work/counts"

diff bench/main.expected "$work/counts"

# This search takes about a second, so this limit leaves room for a much slower machine.
ms=$(sed -n 's/^8 objectives.*, \([0-9]*\) ms in all$/\1/p' "$work/output")
if [ "$ms" -gt 20000 ]; then
  echo "8 objectives took $ms ms"
  exit 1
fi

# These have to take under 10 seconds, and each takes about a fifth of one.
for ms in $(sed -n 's/^giving up.*, \([0-9]*\) ms in all$/\1/p' "$work/output"); do
  if [ "$ms" -ge 10000 ]; then
    echo "a search that gives up took $ms ms"
    exit 1
  fi
done

# So does the search that's widened nine times, which takes about as long.
ms=$(sed -n 's/^after widening from 100000,.*, \([0-9]*\) ms in all$/\1/p' "$work/output")
if [ "$ms" -ge 10000 ]; then
  echo "the search that's widened nine times took $ms ms"
  exit 1
fi
