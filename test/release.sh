#!/bin/sh
# Releases README.md's first program from a project that imports the package.
set -eu
. test/lib/importing.sh

enter_new_project first
readme_block "Using it" stet > src/main.stet
readme_block "Using it" text > expected
check_release expected
