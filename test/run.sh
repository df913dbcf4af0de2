#!/bin/sh
# Tests the output and exit codes of the built program, $PROGRAM. It runs in an empty folder.
set -eu

# Runs a command, saves what it prints in the files out and err, and checks its exit code.
expect_exit() {
  expected_code=$1
  shift
  code=0
  "$@" > out 2> err || code=$?
  if [ "$code" != "$expected_code" ]; then
    echo "$*: expected exit code $expected_code, but got $code: $(cat err)"
    exit 1
  fi
}

expect_text() {
  grep -qF -- "$2" "$1" || { echo "expected '$2' in $1, but got: $(cat "$1")"; exit 1; }
}

printf 'main,side,place,seconds\nA,,Aby,60\nB,,Bruck,60\n' > layout
printf 'train,from,to,departs\n101,Aby,Bruck,2027-01-08 07:00\n' > timetable
cat > records <<END
time,section,state
2027-01-08 07:02:00,B,occupied
2027-01-08 07:02:10,A,clear
END
expect_exit 0 "$PROGRAM" layout timetable records
expect_text out '101, Aby to Bruck, 2027-01-08'

expect_exit 1 "$PROGRAM" layout records timetable
expect_text err "records, line 1: there's no column called train"

expect_exit 2 "$PROGRAM" layout timetable missing
expect_text err 'no such file or folder'

expect_exit 0 "$PROGRAM" --help
expect_text out usage
