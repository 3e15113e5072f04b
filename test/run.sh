#!/bin/sh
# Tests the output and exit codes of the built program, $PROGRAM. It runs in an empty folder.
set -eu

# Runs a command, saves what it prints in the files out and err, and checks its exit code.
expect_exit() {
  expected_code=$1
  shift
  code=0
  "$@" > out 2> err || code=$?
  if [ "$code" != "$expected_code" ]; then
    echo "$*: expected exit code $expected_code, but got $code: $(cat err)"
    exit 1
  fi
}

expect_text() {
  grep -qF -- "$2" "$1" || { echo "expected '$2' in $1, but got: $(cat "$1")"; exit 1; }
}

printf 'INT. HALL #1#\n\nMARA\nCome in.\n\nEXT. YARD #2#\n\nRain.\n' > white
printf 'EXT. YARD\n\nRain.\n' > draft
expect_exit 0 "$PROGRAM" white draft
expect_text draft '.OMITTED #1#'
expect_text draft 'EXT. YARD #2#'

# A summary that can't be printed mustn't pass for a run that wrote nothing.
without_output() { "$@" >&-; }
printf 'EXT. YARD\n\nRain.\n' > draft
expect_exit 3 without_output "$PROGRAM" white draft --dry-run
expect_text err "revmark: the summary couldn't be printed"
expect_exit 3 without_output "$PROGRAM" white draft
expect_text err 'the draft was marked, but'
expect_text draft 'EXT. YARD #2#'

expect_exit 2 "$PROGRAM" white missing
expect_text err 'no such file or folder'

expect_exit 0 "$PROGRAM" --help
expect_text out usage
