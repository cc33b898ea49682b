#!/bin/sh
# Follows README.md's saving loop to the letter in a new project, for JSON and for bytes.
set -eu
. test/lib/importing.sh

section="Saving and resuming"
readme_block "$section" text > "$work/first_front"
readme_block "Using it" text > "$work/raised_front"

# Makes the changes that are under this heading. Each line that the diff removes is replaced by
# those that it adds next.
apply_diff() {
  readme_block "$1" diff > changes
  awk '
    NR == FNR && /^-/ { old = substr($0, 2) }
    NR == FNR && /^\+/ { new[old] = new[old] substr($0, 2) "\n" }
    NR > FNR { if ($0 in new) printf "%s", new[$0]; else print }
  ' changes src/main.stet > changed
  mv changed src/main.stet
}

# Checks that the command prints what's in $front.
check_front() {
  "$@" > printed
  diff "$front" printed
}

# Checks that the command fails, prints no front and leaves $file as it was.
check_refused() {
  cp "$file" before
  status=0
  "$@" > printed 2> logged || status=$?
  [ "$status" = 1 ] || fail "$* exited with $status, on $(wc -c < before) bytes of $file"
  diff /dev/null printed
  cmp before "$file"
}

# Checks a first run of the command, a second, and one after the file is cut in half.
check_runs() {
  rm "$file"
  check_front "$@"
  cp "$file" whole

  check_front "$@"
  cmp whole "$file"

  head -c $(($(wc -c < whole) / 2)) whole > "$file"
  check_refused "$@"
}

# Releases the project's program with README.md's commands, and checks it before and after.
check_loop() {
  readme_block "$section" sh > commands
  sh -e commands
  check_runs stet run
  check_runs out/main

  # However much of the file is lost, the rest is neither trusted nor overwritten.
  for size in $(seq 0 $(($(wc -c < whole) - 1))); do
    head -c "$size" whole > "$file"
    check_refused out/main
  done

  cp whole "$file"
}

# Checks the program as it's shown, and then with its budget raised, and lowered again. It saves
# its steps in this file. Copies are left in first_steps, and in raised_steps after the raise.
check_program() {
  file=$1
  front=$work/first_front
  check_loop
  cp "$file" first_steps

  apply_diff "Raising the budget between runs"
  front=$work/raised_front
  check_front stet run
  cp "$file" raised_steps
  check_loop

  sed -i '/^  limits = /s/high: 500/high: 80/' src/main.stet
  cp raised_steps "$file"
  check_refused stet run
  grep -F "objective 0's range doesn't include 0..=500" logged
}

# Checks that this JSON file has these kinds of step, in this order.
check_steps() {
  steps=$(grep -Eo 'gave_up|retried|widened|bus|car|train|plane|none_exists' "$1" | xargs)
  [ "$steps" = "$2" ] || fail "$1 has: $steps"
}

enter_new_project json
readme_block "$section" stet > src/main.stet
check_program steps.json

# The raise went on from the saved steps, and kept their time limit, so it didn't give up again.
check_steps first_steps "gave_up retried bus train none_exists"
check_steps raised_steps "gave_up retried bus train none_exists widened plane none_exists"
cmp -n $(($(wc -c < first_steps) - 1)) first_steps raised_steps

enter_new_project bytes
readme_block "$section" stet > src/main.stet
apply_diff "Saving bytes in place of JSON"
check_program steps.bin

# A file in the other form is refused too.
cp ../json/whole steps.bin
check_refused out/main
