# Notes

## Open questions about the spec
- **Where does "every source peak appear exactly once"?** A table with one cell for each compound has no place for a merged or a one-off peak. So peaks.csv has one row for every source peak, and table.csv repeats only the areas that are measurements.
- **When could a peak cover two compounds?** A peak has no width, so time alone decides: a peak could cover any compound within twice the tolerance that has no peak of its own. So if one of two close compounds is really absent, the other is still unresolved.
- **How much of a run is usable if it lacks a reference?** A gap between two references that were found is bridged, and reported. If the first or last is lacking, nothing beyond the outermost one that was found is matched. A stricter laboratory may want to reject the whole run.
- **Is a row with an area of 0 a detection?** It's taken as none, since some instruments list what they didn't find that way. It stays in peaks.csv, and is never matched.

## Rules that must always hold
1. Every source peak appears exactly once, with its area unchanged.
2. Matching never reverses the order of a run's peaks.
3. A peak that could cover two compounds is marked unresolved. Its area is never divided, or given to one of them.
4. An undetected compound is never written as zero, and is only called undetected if no peak could be it.
5. Where the drift couldn't be corrected, nothing is measured or called undetected, and the run is reported.
6. An unknown that recurs has the same identity in every run, whatever order the files are given in.
7. No existing file is overwritten, and the results appear whole or not at all.
