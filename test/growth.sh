#!/bin/sh
# Runs bench/growth.stet, which needs an optimized build.
set -eu

work=$(mktemp -d)
trap 'rm -rf "$work"' EXIT

stet build bench/growth.stet -o "$work/growth"
"$work/growth"
