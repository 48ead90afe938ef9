# Notes

## Open questions about the spec
- **Where does "every source peak appear exactly once"?** A table with one cell for each compound has no place for a merged or a one-off peak. So peaks.csv has one row for every source peak, and table.csv repeats only the areas that are measurements.
- **When could a peak cover two compounds?** A peak has no width, so time alone decides: a peak could cover any compound within twice the tolerance that has no peak of its own. So if one of two close compounds is really absent, the other is still unresolved.
- **How much of a run is usable if it lacks a reference?** A gap between two references that were found is bridged, and reported. If the first or last is lacking, nothing beyond the outermost one that was found is matched. A stricter laboratory may want to reject the whole run.
- **How often is "recurring"?** In 1 run in 20, and at least 2. With a flat 2, chance noise left most of a 500-run table unresolved. The cost is that a rarer unknown is only in peaks.csv, unless `--min-runs` is lowered.
- **Is a row with an area of 0 a detection?** It's taken as none, since some instruments list what they didn't find that way. It stays in peaks.csv, and is never matched.

## Rules that must always hold
1. Every source peak appears exactly once, with its area unchanged.
2. Matching never reverses the order of a run's peaks.
3. A peak that could cover two compounds is marked unresolved. Its area is never divided, or given to one of them.
4. An undetected compound is never written as zero, and is only called undetected if no peak could be it.
5. Where the drift couldn't be corrected, nothing is measured or called undetected, and the run is reported.
6. An unknown that recurs has the same identity in every run, whatever order the files are given in.
7. No existing file is overwritten, and the results appear whole or not at all.

## Other rules
- A reference is found only if every fullest choice of peaks that fits `--drift` and `--stretch` gives it the same peak. Nearness and size never break a tie.
- A reference with no `min_area` counts as lacking if its peak looks more like a listed neighbor, going by the drift of the nearest other reference, or by no drift if there's none.
- Times are corrected along a straight line between neighboring references, and beyond them along the line through the outermost two. A single reference gives a constant shift.
- Two close compounds are both measured if order leaves only one way to pair them with peaks. Peaks or compounds with the very same time have no order.
- Order never chooses between a named compound and an unknown: two peaks that both fit the named one are unresolved.
- A second peak that recurs beside a compound becomes an unknown, so the runs that show only one peak there are unresolved.
- An unknown recurs if enough runs have it within one tolerance. It's listed at its median time, and named for that time, with `_2` and so on if the name is taken. Any compound whose name starts with `unknown_` is treated as an unknown.
- Rows are in the order of the command line, and columns and each run's peaks in order of time. Times are rounded to six decimal places, and have to be between -1e9 and 1e9.
- One bad row refuses the whole batch. So does a negative area, a repeated sample name, a list with no reference, or a compound name that repeats (ignoring case) or is `sample` or `references_lacking`.
- A peak list with a header and no peaks is a run that lacks all its references.
