#!/bin/sh
# Follows README.md's saving loop to the letter in a new project, for JSON and for bytes.
set -eu
. test/lib/importing.sh

section="When the solver runs out of time"
readme_block "Using it" text > "$work/front"

# Checks that the command fails, prints no front and leaves the saved file as it was.
check_refused() {
  cp "$file" before
  status=0
  "$@" > printed 2> logged || status=$?
  [ "$status" = 1 ] || fail "$* exited with $status, on $(wc -c < before) bytes of $file"
  diff /dev/null printed
  cmp before "$file"
}

# Checks a first run of the command, a second, and one after the file is cut in half.
check_runs() {
  rm "$file"
  "$@" > printed
  diff "$work/front" printed
  cp "$file" whole

  "$@" > printed
  diff "$work/front" printed
  cmp whole "$file"

  head -c $(($(wc -c < whole) / 2)) whole > "$file"
  check_refused "$@"
}

# Checks the project's program, which saves its steps in this file.
check_loop() {
  file=$1
  readme_block "$section" sh > commands
  sh -e commands
  check_runs stet run
  check_runs out/main

  # However much of the file is lost, the rest is neither trusted nor overwritten.
  for size in $(seq 0 $(($(wc -c < whole) - 1))); do
    head -c "$size" whole > "$file"
    check_refused out/main
  done
}

# Sets the highest cost in the program's `first_limits` or `limits`.
set_budget() {
  sed -i "s/^\(  $1 = \[Range { low: 0, high: \)[0-9]*/\1$2/" src/main.stet
}

# Checks that steps.json has these kinds of step, in this order.
check_steps() {
  steps=$(grep -Eo 'gave_up|retried|widened|bus|car|train|plane|none_exists' steps.json | xargs)
  [ "$steps" = "$1" ] || fail "steps.json has: $steps"
}

# A raised budget goes on from the saved steps, with their time limit. A lowered one is refused.
check_changing_budget() {
  cp src/main.stet as_shown
  rm steps.json
  set_budget limits 100
  stet run > printed
  head -n 2 "$work/front" | diff - printed
  check_steps "gave_up retried bus train none_exists"
  sed 's/]$//' steps.json > first_steps

  set_budget limits 500
  stet run > printed
  diff "$work/front" printed
  check_steps "gave_up retried bus train none_exists widened plane none_exists"
  head -c "$(wc -c < first_steps)" steps.json | cmp first_steps -

  set_budget limits 80
  check_refused stet run
  grep -F "objective 0's range doesn't include 0..=500" logged
  cp as_shown src/main.stet
}

enter_new_project json
readme_block "$section" stet > src/main.stet
check_loop steps.json
check_changing_budget

# Each line that the diff removes is replaced by those that it adds next.
enter_new_project bytes
readme_block "$section" diff > changes
awk '
  NR == FNR && /^-/ { old = substr($0, 2) }
  NR == FNR && /^\+/ { new[old] = new[old] substr($0, 2) "\n" }
  NR > FNR { if ($0 in new) printf "%s", new[$0]; else print }
' changes ../json/src/main.stet > src/main.stet
check_loop steps.bin

# Nor is a file in the other form.
cp ../json/whole steps.bin
check_refused out/main
