#!/bin/sh
# Follows README.md's example with the built program, $PROGRAM. It runs in an empty folder.
set -eu

source=$(dirname "$0")/../example
mkdir example
cp "$source/desk.json" "$source/runs.csv" "$source/offers.csv" "$source/planner.py" example

# Runs a command, and checks its exit code and one line of what it prints.
expect() {
  expected_code=$1 expected_text=$2
  shift 2
  code=0
  "$PROGRAM" --desk example "$@" > out 2>&1 || code=$?
  if [ "$code" != "$expected_code" ] || ! grep -qF -- "$expected_text" out; then
    echo "$*: expected code $expected_code and '$expected_text', but got $code: $(cat out)"
    exit 1
  fi
}

expect 3 '3 covered, 1 flagged, 1 gap' offer 2027-01-07 example/runs.csv --answer-time 3s
expect 0 'refused (the bus failed its inspection)' awards 2027-01-07
expect 0 confirmed confirm 2027-01-07 2
expect 1 '4 covered, 0 flagged, 1 gap' offer 2027-01-07 example/runs.csv
expect 2 'no such file' offer 2027-01-07 missing.csv
expect 2 'driver D7 has run 41' assign 2027-01-07 example/runs.csv 74 south D7 S8 62.50
expect 0 confirmed assign 2027-01-07 example/runs.csv 74 south D22 S8 62.50
expect 0 '5 covered, 0 flagged, 0 gaps' offer 2027-01-07 example/runs.csv

# An award that was saved doesn't pass for one that was turned down, even if it can't be printed.
# These runs are outside the desk and the working folder, which package.stet has to allow.
"$PROGRAM" --desk example assign 2027-01-08 "$source/runs.csv" 74 south D22 S8 9 > /dev/full 2> out
grep -qF 'the award was saved' out
expect 0 '9.00  confirmed' awards 2027-01-08

# The ledger may be a link to a folder outside the desk, but not to one that has gone.
mv example/ledger elsewhere
ln -s ../elsewhere example/ledger
expect 0 'has no awards' awards 2027-01-09
mv elsewhere gone
expect 2 '"example/ledger" is a link that leads nowhere' awards 2027-01-08
