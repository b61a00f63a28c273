#!/bin/sh
# Tests the output and exit codes of the built program, $PROGRAM. It runs in an empty folder.
set -eu
. "$(dirname "$0")/helpers.sh"

# Runs a command, saves what it prints in the files out and err, and checks its exit code.
expect_exit() {
  expected_code=$1
  shift
  code=0
  "$@" > out 2> err || code=$?
  if [ "$code" != "$expected_code" ]; then
    echo "$*: expected exit code $expected_code, but got $code: $(cat err)"
    exit 1
  fi
}

printf 'item,Maya\nName,70\nMats,30\n' > maya.csv
printf 'item,Noor\nName,50\nMats,50\n' > noor.csv
expect_exit 0 "$PROGRAM" maya.csv noor.csv --shares 50:50
expect_text out 'split: 5/6 to Maya, 1/6 to Noor'

expect_exit 1 "$PROGRAM" maya.csv maya.csv --shares 50:50
expect_text err 'both sheets are headed "Maya"'

expect_exit 2 "$PROGRAM" maya.csv missing --shares 50:50
expect_text err 'no such file or folder'

expect_exit 0 "$PROGRAM" --help
expect_text out usage
