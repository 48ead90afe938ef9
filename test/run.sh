#!/bin/sh
# Tests the output and exit codes of the built program, $PROGRAM. It runs in an empty folder.
set -eu

# Runs a command, saves what it prints in the files out and err, and checks its exit code.
expect_exit() {
  expected_code=$1
  shift
  code=0
  "$@" > out 2> err || code=$?
  if [ "$code" != "$expected_code" ]; then
    echo "$*: expected exit code $expected_code, but got $code: $(cat err)"
    exit 1
  fi
}

expect_text() {
  grep -qF -- "$2" "$1" || { echo "expected '$2' in $1, but got: $(cat "$1")"; exit 1; }
}

# The example gives the table that README.md shows.
project=$(dirname "$0")/..
known=$project/example/compounds.csv
expect_exit 0 "$PROGRAM" --compounds "$known" --out results "$project"/example/runs/*.csv
shown_after() { sed -n "/$1/,/^[^ ]/s/^    //p" "$project/README.md"; }
shown_after '^results.table.csv then has' | diff - results/table.csv
expect_text results/report.txt 'well4: IS2 (8) is missing'

expect_exit 0 "$PROGRAM" --compounds "$known" --noise 8 --out quiet "$project"/example/runs/*.csv
shown_after 'quiet.table.csv has' | diff - quiet/table.csv

# So does its review.
verdicts=$project/example/verdicts.csv
expect_exit 0 "$PROGRAM" --compounds results/compounds.csv --verdicts "$verdicts" --out reviewed \
  "$project"/example/runs/*.csv
shown_after 'cut down to four rows' | diff - "$verdicts"
shown_after '^reviewed.table.csv then has' | diff - reviewed/table.csv
tail -n 4 reviewed/report.txt > ending
shown_after 'reviewed.report.txt lists them' | diff - ending

expect_exit 3 "$PROGRAM" -c "$known" -o results "$project/example/runs/well1.csv"
expect_text err 'it already exists'

mkdir empty
expect_exit 0 "$PROGRAM" -c "$known" -o empty "$project"/example/runs/*.csv
diff -r results empty

# The results are saved even if the summary can't be printed, and the exit code has to say so.
without_output() { "$@" > /dev/full; }
expect_exit 0 without_output "$PROGRAM" -c "$known" -o unprinted "$project"/example/runs/*.csv
expect_text err "the results were saved"
diff -r results unprinted

expect_exit 2 "$PROGRAM" -c "$known" -o other missing
expect_text err 'no such file or folder'

expect_exit 0 "$PROGRAM" --help
expect_text out usage
