#!/bin/sh
# Runs a large batch through the built program: 500 drifting runs of 1,000 peaks each. There are 11
# references, and every other one of the remaining peaks is an unknown. Each run also has a noise
# peak, which a few others share by chance, and which mustn't become a compound. It comes 0.08 after
# another peak, and is that one's rival if it's an unknown.
set -eu

mkdir runs
awk '
function drifted(time, run) { return time * (1 + (run % 11 - 5) / 5000) + (run % 7 - 3) / 20 }

BEGIN {
  print "name,time,reference,min_area" > "known.csv"
  for (peak = 0; peak < 1000; peak++) {
    is_reference[peak] = peak % 100 == 0 || peak == 999
    if (is_reference[peak]) print "IS" peak "," 1 + peak / 4 ",yes,5000000" > "known.csv"
    else if (peak % 2) print "C" peak "," 1 + peak / 4 ",no," > "known.csv"
  }

  for (run = 100; run < 600; run++) {
    file = "runs/" run ".csv"
    print "time,area" > file
    row = with_rival = run ",0"
    for (peak = 0; peak < 1000; peak++) {
      time = drifted(1 + peak / 4, run) + (rand() - 0.5) / 50
      area = (is_reference[peak] ? 5000000 : 0) + run * 1000 + peak
      printf "%.4f,%d\n", time, area > file
      row = row "," area
      has_rival = peak == run % 200 && peak % 2 == 0 && !is_reference[peak]
      with_rival = with_rival "," (has_rival ? "DOUBTFUL" : area)
    }

    printf "%.4f,1\n", drifted(1.08 + (run % 200) / 4, run) > file
    close(file)
    print row > "true_rows"
    print with_rival > "expected"
  }
}'

"$PROGRAM" -c known.csv -o results runs/*.csv > summary
grep -qx '500 runs, 500,500 peaks: 499,755 measured, 255 not assigned to any compound' summary
grep -qx 'Doubtful matches: 490' summary
grep -qx 'New unknowns: 490' summary
tail -n +2 results/table.csv | cmp - expected
[ "$(wc -l < results/peaks.csv)" -eq 500501 ]

# The same batch has every area if the noise is rejected, and each other peak is confirmed as its
# compound or its one candidate.
awk -F, '{ print $0 "," (NR == 1 ? "verdict" : $4 == 1 ? "reject" : $7 $8) }' results/peaks.csv \
  > verdicts.csv
"$PROGRAM" -c results/compounds.csv -o reviewed --verdicts verdicts.csv runs/*.csv > summary
grep -qx '500 runs, 500,500 peaks: 500,000 measured, 0 not assigned to any compound' summary
grep -qx 'Verdicts: 500,500' summary
{ head -n 1 results/table.csv; cat true_rows; } | cmp - reviewed/table.csv

# It also has that table with 40 more wiggles in each run, wherever they fall, if they're noise.
awk 'BEGIN {
  for (run = 100; run < 600; run++) {
    file = "runs/" run ".csv"
    for (wiggle = 0; wiggle < 40; wiggle++) printf "%.4f,%d\n", 252 * rand(), 1 + wiggle >> file
    close(file)
  }
}'

"$PROGRAM" -c known.csv -o quiet --noise 50 runs/*.csv > summary
grep -qx '500 runs, 520,500 peaks: 500,000 measured, 0 not assigned to any compound' summary
grep -qx 'Noise peaks: 20,500' summary
cmp reviewed/table.csv quiet/table.csv
grep -qx 'Cells that only noise could fill: 0' summary

# If only the references are above the limit, the report has a line for each other cell.
"$PROGRAM" -c known.csv -o faint --noise 1000000 runs/*.csv > summary
grep -qx 'Cells that only noise could fill: 249,500' summary
[ "$(grep -c 'could be the noise at' faint/report.txt)" -eq 249500 ]
