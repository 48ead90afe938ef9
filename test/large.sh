#!/bin/sh
# Runs a large batch through the built program: 500 drifting runs of 1,000 peaks each. There are 11
# references, and every other one of the remaining peaks is an unknown.
set -eu

mkdir runs
awk 'BEGIN {
  print "name,time,reference,min_area" > "known.csv"
  for (peak = 0; peak < 1000; peak++) {
    is_reference[peak] = peak % 100 == 0 || peak == 999
    if (is_reference[peak]) print "IS" peak "," 1 + peak / 4 ",yes,5000000" > "known.csv"
    else if (peak % 2) print "C" peak "," 1 + peak / 4 ",no," > "known.csv"
  }

  for (run = 100; run < 600; run++) {
    file = "runs/" run ".csv"
    print "time,area" > file
    row = run ",0"
    for (peak = 0; peak < 1000; peak++) {
      time = (1 + peak / 4) * (1 + (run % 11 - 5) / 5000) + (run % 7 - 3) / 20 + (rand() - 0.5) / 50
      area = (is_reference[peak] ? 5000000 : 0) + run * 1000 + peak
      printf "%.4f,%d\n", time, area > file
      row = row "," area
    }

    close(file)
    print row > "expected"
  }
}'

"$PROGRAM" -c known.csv -o results runs/*.csv > summary
grep -qx '500 runs, 500,000 peaks: 500,000 measured, 0 not assigned to any compound' summary
grep -qx 'New unknowns: 490' summary
tail -n +2 results/table.csv | cmp - expected
[ "$(wc -l < results/peaks.csv)" -eq 500001 ]
