#!/bin/sh
# Runs the searches that cost far more than the benchmark's, at full size, in an optimized build.
# The program checks each front, and this checks the numbers of requests.
set -eu

work=$(mktemp -d)
trap 'rm -rf "$work"' EXIT

stet build bench/costly.stet -o "$work/costly"
"$work/costly" > "$work/output"
sed 's/;.*//' "$work/output" | diff bench/costly.expected -
