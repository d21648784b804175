#!/bin/sh
# Tests the output and exit codes of the built program, $PROGRAM. It runs in an empty folder.
set -eu

# Runs a command, saves what it prints in the files out and err, and checks its exit code.
expect_exit() {
  expected_code=$1
  shift
  code=0
  "$@" > out 2> err || code=$?
  if [ "$code" != "$expected_code" ]; then
    echo "$*: expected exit code $expected_code, but got $code: $(cat err)"
    exit 1
  fi
}

expect_text() {
  grep -qF -- "$2" "$1" || { echo "expected '$2' in $1, but got: $(cat "$1")"; exit 1; }
}

printf 'id,posted,occupation,region,salary\na,2026-01-05,Nurse,WA,80000\n' > jan.csv
printf 'id,posted,occupation,region,salary\nb,2026-02-05,Nurse,WA,82000\n' > feb.csv
expect_exit 0 "$PROGRAM" init pay --min-count 1
expect_exit 0 "$PROGRAM" add pay 2026-01 jan.csv
expect_exit 0 "$PROGRAM" add pay 2026-02 feb.csv
expect_exit 0 "$PROGRAM" series pay
expect_text out '2026-02,102.5000'

expect_exit 1 "$PROGRAM" add pay 2026-03 missing.csv
expect_text err 'no such file or folder'

expect_exit 0 "$PROGRAM" --help
expect_text out usage
