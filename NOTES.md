# Notes

## Rules that must always hold
1. Every source peak appears exactly once in peaks.csv, with its area unchanged, whatever its verdict.
2. Neither the matching nor a verdict ever reverses the order of a run's peaks.
3. A peak that could cover two compounds is marked unresolved. Its area is never divided, or given to one of them.
4. An undetected compound is never written as zero, and is only called undetected if no peak could be it, also at the edge of the references' reach.
5. Where the drift couldn't be corrected, no compound has an area or `ND`, and the run is reported. That covers a lacking reference, everything between it and the nearest found one on either side, and everything beyond the references' reach.
6. An unknown that recurs has the same identity in every run, whatever order the files are given in, and no recurring peak within the range of times is left unassigned. The exception is that a peak within the tolerance of a reference or a confirmed compound is no rival. So beside one of those, a steady unknown can be split between two columns, or lose its cell to a one-off peak.
7. No peak is measured as an unknown while it has a rival, as README.md defines one.
8. Noise never becomes an unknown's column.
9. Every verdict is obeyed, or nothing is saved. A confirmed peak's whole area is in its compound's cell alone, and a rejected or mixed peak's is in none.
10. Every `DOUBTFUL` or `UNRESOLVED` cell is accounted for in the report.
11. Running a batch again with the compounds.csv that it gave, and the same peak lists, options and verdicts, writes the same table.csv and peaks.csv, and finds no new unknown. The verdicts can be in any order.
12. No file that's given by an option is silently ignored.
13. No existing file is overwritten, and the results appear whole or not at all.

A verdict is evidence, so rules 3, 4 and 6 cover what the verdicts leave open: the peaks that are neither confirmed nor rejected, and the compounds that aren't confirmed. Noise is no evidence that a compound is absent, so rules 3 and 4 cover it too, in the cells that would otherwise be `ND`. It doesn't recur in the sense of rule 6, and doesn't by itself have a run reported under rule 5.

## Other rules
- A reference that isn't confirmed is found only if every fullest choice of peaks that fits `--drift`, `--stretch` and the confirmed references gives it the same peak, and still does without the lacking references. Nearness and size never break a tie.
- A reference with no `min_area`, or one of 0, counts as lacking if its peak looks more like another compound, whether that's listed or an unknown that this batch discovers, going by the drift of the nearest other reference (the earlier, if two are as near), or by no drift if there's none. It has to pass that again without the lacking references. A compound that's listed at the reference's very time doesn't make it lacking, and the two are unresolved.
- A peak that's exactly halfway between such a reference and a compound that isn't a reference looks like the earlier of the two.
- A reference with a `min_area` counts as lacking if the nearest other reference's drift puts its peak more than twice the tolerance from its own time, and within twice the tolerance (inclusive) of a listed compound that isn't an unknown. It too has to pass that again without the lacking references. With no other reference to go by, the `min_area` is trusted. The report names the nearest such compound, and only advises a `min_area` for a reference that has none, or one of 0.
- Another reference can be the neighbor that a reference's peak looks like, even if the peak is below that one's `min_area`. It could be that reference, poorly recovered, so both are lacking.
- A false peak's drift can make a true reference look like its neighbor, and then both are lacking.
- If a compound in an uncorrected stretch is within twice the tolerance of a peak outside it, such as the found reference at its end, rule 3 comes first, in the middle of a run as at its ends. The peak is unresolved, even a reference's, or doubtful if it could be nothing else. The compound's cell then says the same, and not `UNCORRECTED`. It's never an area or `ND`.
- A lacking reference that's listed at the very same time as a found one leaves both sides of it uncorrected, and the two are unresolved. If the found one is confirmed, the lacking one is `UNCORRECTED`, or marked by another peak at that very time.
- Times are corrected along a straight line between neighboring references, and beyond them along the line through the outermost two, as far as they reach. A single reference gives a constant shift.
- A peak that's up to twice the tolerance beyond the references' reach is corrected like any other, so it can count toward an unknown. A compound beyond the reach that such a peak could be is doubtful or unresolved, which doesn't by itself put the run under "Runs lacking references".
- A run's line in the report only gives its reach if that left a cell or a peak uncorrected which no lacking reference had cut off already.
- Overlap is judged by time alone: a peak could cover any compound within twice the tolerance that has no peak of its own. So if one of two close compounds is really absent, the other is still unresolved.
- A row with an area of 0 is no detection. It stays in peaks.csv, is never matched, and isn't counted among the peaks left uncorrected.
- Two close compounds are both measured if order leaves only one way to pair them with peaks, unless one is an unknown whose peak has a rival. Peaks or compounds with the very same time have no order.
- Order never chooses between a named compound and an unknown: two peaks that both fit the named one are unresolved.
- A rival is placed by its corrected time, so a peak that has none is no rival. A mixed peak can be one, and can have one.
- In the rule about rivals, a reference is a named compound, and a column counts even if it's confirmed, uncorrected or has another peak in that run.
- A second peak that recurs beside a compound becomes an unknown, so the runs that show only one peak there are unresolved.
- An unknown recurs if enough runs have it within one tolerance. It's listed at its median time, and named for that time, with `_2` and so on if the name is taken. Any compound whose name starts with `unknown_` is treated as an unknown.
- A new unknown keeps its column even if it makes a reference lacking in runs that it came from. So it may end up in fewer runs than `--min-runs`, or in none. That includes one that's only there because of a false reference: its column has no area, and still goes into compounds.csv.
- The order of the rows in the list, or in a peak list, changes no cell.
- Rows are in the order of the command line, and columns and each run's peaks in order of time. Times are rounded to six decimal places, and have to be between -1e9 and 1e9. No unknown is listed beyond that, so peaks that are corrected to there stay unassigned.
- `--out` can't be `.` or a link, even to an empty folder, and the folder above it has to exist.
- One bad row refuses the whole batch. So does a negative area, a repeated heading of a column that's used, a repeated sample name, a list with no reference, or a compound name that repeats (ignoring case) or is `sample` or `references_lacking`.
- A peak list with a header and no peaks is a run that lacks all its references.
- A verdict's sample has to match in case, but spaces around it don't count. Its time is rounded like any other. A row with an empty verdict still needs a cell for each heading.
- A verdict can name an unknown that's in `--compounds`, but not one that this batch discovers.
- A peak at a confirmed peak's very time is neither earlier nor later, so it can be paired on either side.
- Only such a peak is paired with a compound that's listed at the confirmed compound's very time, even if that's a found reference. So if A and B are both listed at 5, and A is confirmed at 4.98, a peak at 5.02 leaves B doubtful until it has a verdict too.
- A reference's peak never looks like a neighbor that's confirmed at another peak. With IS1 at 2, A at 2.3 and peaks at 2.2 and 2.5, confirming the second as A lets the first be IS1.
- A confirmed compound accounts for no second peak, so one that recurs beside it becomes an unknown.
- Two confirmed references that are listed at the same time never fit `--stretch`.
- A compound beside a confirmed reference is `UNCORRECTED`, and not `ND`, if a peak just inside an uncorrected stretch could be it. That's a peak which the found references' line would put within twice the tolerance.
- A peak of area 0 can be rejected, or called mixed, which leaves it `zero_area`. A rejected peak isn't counted as unassigned or uncorrected.
- The report gives a verdict's peak by its line in the peak list, and a refusal gives the line in the verdicts' file. Of two verdicts that clash, it's the later line's, and names the other.
- A compound that only noise could be isn't `ND`, since a trace of it would look the same. It's `DOUBTFUL`, or `UNRESOLVED` if that peak could cover two such compounds. The peak is still `noise`, and rejecting it gives `ND`.
- A verdict can confirm a peak that's below `--noise`, even as a reference. The peak is then `confirmed`, and isn't counted as noise.
- A peak below `--noise` that's rejected is `rejected`, and isn't counted as noise. One that's mixed is still `noise`.
- Noise changes no cell but one that would be `ND`. Its candidates in peaks.csv are just the compounds that it keeps from being `ND`. Noise that has no corrected time has none, but can leave a compound beside a confirmed reference `UNCORRECTED`, like any peak.
- The cells that only noise could fill are listed in the table's order, and each one's peaks by the instrument's time. A cell that noise leaves `UNCORRECTED` isn't among them.
- Noise accounts for no compound. So if one of two close compounds only has noise, the other's peak could cover both, and is unresolved.
- Areas, including `--noise`, are compared to about 16 digits, though every digit is written out.
