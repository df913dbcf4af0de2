#!/bin/sh
# Tests the output and exit codes of the built program, $PROGRAM. It runs in an empty folder.
set -eu

# Runs a command, saves what it prints in the files out and err, and checks its exit code.
expect_exit() {
  expected_code=$1
  shift
  code=0
  "$@" > out 2> err || code=$?
  if [ "$code" != "$expected_code" ]; then
    echo "$*: expected exit code $expected_code, but got $code: $(cat err)"
    exit 1
  fi
}

expect_text() {
  grep -qF -- "$2" "$1" || { echo "expected '$2' in $1, but got: $(cat "$1")"; exit 1; }
}

cp "$(dirname "$0")"/../example/* .
expect_exit 0 "$PROGRAM" layout.csv timetable.csv records.csv
diff report.txt out

expect_exit 0 "$PROGRAM" layout.csv timetable.csv records.csv --causes
diff causes.txt out

expect_exit 0 "$PROGRAM" layout.csv timetable.csv records.csv --causes --minutes
diff minutes.txt out

expect_exit 1 "$PROGRAM" layout.csv records.csv timetable.csv
expect_text err "records.csv, line 1: there's no column called train"

expect_exit 2 "$PROGRAM" layout.csv timetable.csv missing
expect_text err 'no such file or folder'

if [ -w /dev/full ]; then
  expect_exit 3 sh -c '"$PROGRAM" layout.csv timetable.csv records.csv > /dev/full'
  expect_text err 'the report is incomplete'
fi

expect_exit 0 "$PROGRAM" --help
expect_text out usage
