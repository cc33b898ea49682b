#!/bin/sh
# Follows README.md's saving loop to the letter in a new project, for JSON and for bytes.
set -eu
. test/lib/importing.sh

section="When the solver runs out of time"
readme_block "Using it" text > "$work/front"

# Checks that the command fails, prints no front and leaves the saved file as it was.
check_refused() {
  cp "$file" before
  status=0
  "$@" > printed 2> logged || status=$?
  [ "$status" = 1 ] || fail "$* exited with $status, on $(wc -c < before) bytes of $file"
  diff /dev/null printed
  cmp before "$file"
}

# Checks a first run of the command, a second, and one after the file is cut in half.
check_runs() {
  rm "$file"
  "$@" > printed
  diff "$work/front" printed
  cp "$file" whole

  "$@" > printed
  diff "$work/front" printed
  cmp whole "$file"

  head -c $(($(wc -c < whole) / 2)) whole > "$file"
  check_refused "$@"
}

# Checks the project's program, which saves its steps in this file.
check_loop() {
  file=$1
  readme_block "$section" sh > commands
  sh -e commands
  check_runs stet run
  check_runs out/main

  # However much of the file is lost, the rest is neither trusted nor overwritten.
  for size in $(seq 0 $(($(wc -c < whole) - 1))); do
    head -c "$size" whole > "$file"
    check_refused out/main
  done
}

enter_new_project json
readme_block "$section" stet > src/main.stet
check_loop steps.json

# Each line that the diff removes is replaced by those that it adds next.
enter_new_project bytes
readme_block "$section" diff > changes
awk '
  NR == FNR && /^-/ { old = substr($0, 2) }
  NR == FNR && /^\+/ { new[old] = new[old] substr($0, 2) "\n" }
  NR > FNR { if ($0 in new) printf "%s", new[$0]; else print }
' changes ../json/src/main.stet > src/main.stet
check_loop steps.bin

# Nor is a file in the other form.
cp ../json/whole steps.bin
check_refused out/main
