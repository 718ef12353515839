#!/bin/sh
# Follows README.md's example with the built program, $PROGRAM. It runs in an empty folder.
set -eu

source=$(dirname "$0")/../example
mkdir example
cp "$source/desk.json" "$source/runs.csv" "$source/offers.csv" "$source/planner.py" example

# Runs a command, and checks its exit code and one line of what it prints.
expect() {
  expected_code=$1 expected_text=$2
  shift 2
  code=0
  "$PROGRAM" --desk example "$@" > out 2>&1 || code=$?
  if [ "$code" != "$expected_code" ] || ! grep -qF -- "$expected_text" out; then
    echo "$*: expected code $expected_code and '$expected_text', but got $code: $(cat out)"
    exit 1
  fi
}

expect 3 '3 covered, 1 flagged, 1 gap' offer 2027-01-07 example/runs.csv --answer-time 3s
expect 0 'refused (the bus failed its inspection)' awards 2027-01-07
expect 0 confirmed confirm 2027-01-07 2
expect 1 '4 covered, 0 flagged, 1 gap' offer 2027-01-07 example/runs.csv
expect 2 'no such file' offer 2027-01-07 missing.csv
