# Notes

## Rules that must always hold
1. Every source peak appears exactly once in peaks.csv, with its area unchanged, whatever its verdict.
2. Neither the matching nor a verdict ever reverses the order of a run's peaks.
3. A peak that could cover two compounds is marked unresolved. Its area is never divided, or given to one of them.
4. An undetected compound is never written as zero, and is only called undetected if no peak could be it, also at the edge of the references' reach.
5. Where the drift couldn't be corrected, no compound has an area or `ND`, and the run is reported. That covers a lacking reference, everything between it and the nearest found one on either side, and everything beyond the references' reach.
6. An unknown that recurs has the same identity in every run, whatever order the files are given in, and no recurring peak within the range of times is left unassigned. The exception is that a peak within the tolerance of a reference or a confirmed compound is no rival. So beside one of those, a steady unknown can be split between two columns, or lose its cell to a one-off peak.
7. No peak is measured as an unknown while it has a rival, as README.md defines one.
8. Noise never becomes an unknown's column.
9. Every verdict is obeyed, or nothing is saved. A confirmed peak's whole area is in its compound's cell alone, and a rejected or mixed peak's is in none.
10. Every `DOUBTFUL` or `UNRESOLVED` cell is accounted for in the report.
11. Running a batch again with the compounds.csv that it gave, and the same peak lists, options and verdicts, writes the same table.csv and peaks.csv, and finds no new unknown. The verdicts can be in any order.
12. No file that's given by an option is silently ignored.
13. No existing file is overwritten, and the results appear whole or not at all.

A verdict is evidence, so rules 3, 4 and 6 cover what the verdicts leave open: the peaks that are neither confirmed nor rejected, and the compounds that aren't confirmed. Noise is no evidence that a compound is absent, so rules 3 and 4 cover it too, in the cells that would otherwise be `ND`. It doesn't recur in the sense of rule 6, and doesn't by itself have a run reported under rule 5.

README.md's limits give the known cases in which the program falls short of these rules.

## Other rules
### Finding references
- A reference that isn't confirmed is found only if every fullest choice of peaks that fits `--drift`, `--stretch` and the confirmed references gives it the same peak. Nearness and size never break a tie.
- A reference is also lacking if its peak looks like a neighbor's, going by the drift of the nearest other reference (the earlier, if two are as near). So a false peak's drift can leave a true reference lacking too.
  - With no `min_area`, or one of 0, that's any compound that the peak is nearer to, listed or newly discovered. If there's no other reference, it's judged with no drift. A peak that's exactly halfway to a compound that isn't a reference looks like the earlier of the two. A compound at the reference's very time doesn't make it lacking, and the two are unresolved.
  - With a `min_area`, the peak has to be more than twice the tolerance from the reference, and within twice the tolerance (inclusive) of a named compound. The report names the nearest, and only advises a `min_area` for a reference that has none, or one of 0.
  - The neighbor can be another reference, even if the peak is below that one's `min_area`, and then both are lacking. It's never a compound that's confirmed at another peak.
- A reference has to pass both of those tests again without the lacking references.

### Correcting drift
- Beyond the outermost references, times are corrected along the line through those two.
- If a compound in an uncorrected stretch, or beyond the reach, is within twice the tolerance of a corrected peak, rule 3 comes first. The peak is unresolved, even a reference's, or doubtful if it could be nothing else. The compound's cell then says the same, and not `UNCORRECTED`.
- Beside a confirmed reference, a compound just outside an uncorrected stretch is `UNCORRECTED`, and not `ND`, if a peak just inside could be it. That's an open peak or noise which the found references' line would put within twice the tolerance.
- A lacking reference that's listed at the very same time as a found one leaves both sides of it uncorrected, and the two are unresolved. If the found one is confirmed, the lacking one is `UNCORRECTED`, or marked by another peak at that very time.
- A peak that's corrected to just beyond the reach is like any other, so it can count toward an unknown.
- The report only gives a run's reach if that left a cell or a peak uncorrected which no lacking reference had cut off already. The run is then listed among those lacking references, but its `references_lacking` doesn't change.
- A peak list with a header and no peaks is a run that lacks all its references.

### Matching
- Overlap is judged by time alone: a peak could cover any compound within twice the tolerance that has no peak of its own. So if one of two close compounds is really absent, or only has noise, the other is still unresolved.
- A compound that both a merged peak and a doubtful one could be is `UNRESOLVED`.
- Two close compounds are both measured if order leaves only one way to pair them with peaks, unless one is an unknown whose peak has a rival. Peaks or compounds with the very same time have no order, and nothing is paired across a found reference.
- Order never chooses between a named compound and an unknown: two peaks that both fit the named one are unresolved.
- A row with an area of 0 is no detection. It's `zero_area` unless it's rejected, and is never matched. Neither a zero nor a rejected peak is counted as unassigned or uncorrected.

### Unknowns
- An unknown recurs if enough runs have it within one tolerance. It's listed at its median time, and named for that time, with `_2` and so on if the name is taken. Any compound whose name starts with `unknown_` is treated as an unknown.
- A compound accounts for only one peak in a run, even if it's confirmed. A second peak that recurs beside it becomes an unknown, so the runs that show only one peak there are unresolved.
- A new unknown keeps its column even if it makes a reference lacking in runs that it came from. So it may end up in fewer runs than `--min-runs`, or in none, and still go into compounds.csv. That includes one that's only there because of a false reference.
- In the rule about rivals, a reference is a named compound, and a column counts even if it's confirmed, uncorrected or has another peak in that run. A peak with no corrected time is no rival. A mixed peak can be one, and can have one.

### Verdicts
- A verdict's sample has to match in case, but spaces around it don't count. A row with an empty verdict still needs a cell for each heading. A verdict can name an unknown that's in `--compounds`, but not one that this batch discovers.
- A confirmed peak is no other compound or reference, and doesn't count toward an unknown. A confirmed reference is found at its peak, whatever its `min_area` or neighbors.
- Other peaks are never paired across a confirmed one: an earlier peak needs an earlier compound, and a later peak a later one. They can still be doubtful or unresolved across it. A peak at its very time can be paired on either side, and only such a peak is paired with a compound that's listed at the confirmed compound's very time, even if that's a found reference.
- The batch is refused over a verdict if:
  - its sample isn't in the batch, it fits no peak or several, or the peak has a verdict already
  - it's neither a listed name, `reject` nor `mixed`, or it's one of those words and a compound has that name
  - a compound is confirmed twice in a run, at a peak of area 0, or at one that's more than `--drift` from its listed time
  - two confirmed references don't fit `--stretch`, as they never do if they're listed at the same time
  - among a run's confirmed peaks and found references, an earlier peak has a later-listed compound
  - once the unknowns are found, a confirmed peak has no corrected time, or its compound is in an uncorrected stretch or beyond the references' reach
- A refusal gives the verdicts' file and the line in it. Of two verdicts that clash, it's the later line's, and names the other.

### Noise
- `--noise` has to be a number above 0. A mixed peak below it is still `noise`.
- Noise changes no cell but one that would be `ND`. In peaks.csv it has its corrected time, if any, and its candidates are just the compounds that it makes `DOUBTFUL` or `UNRESOLVED`.
- Noise counts among the summary's peaks, but not as unassigned or uncorrected. With `--noise`, the summary and the report have `Noise peaks: N` after the new unknowns, and then `Cells that only noise could fill: N`. Those cells add nothing to the merged peaks or doubtful matches.
- The report lists those cells in the table's order, and each one's peaks by the instrument's time. A cell that noise leaves `UNCORRECTED` isn't among them.

### Files and numbers
- Rows are in the order of the command line, and columns and each run's peaks in order of time.
- Times are rounded to six decimal places, and have to be between -1e9 and 1e9. No unknown is listed beyond that, so peaks that are corrected to there stay unassigned.
- Areas, including `--noise`, are compared to about 16 digits, though every digit is written out.
- `--out` can't be `.` or a link, even to an empty folder, and the folder above it has to exist.
- One bad row refuses the whole batch. So does a negative area, a repeated heading of a column that's used, a repeated sample name, a list with no reference, or a compound name that repeats (ignoring case) or is `sample` or `references_lacking`.
- compounds.csv has only the four columns that the program reads.
