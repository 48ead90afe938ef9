# peaktable

Turns an instrument's peak lists into one table of compounds by sample. It corrects each run's drift from reference peaks, matches the other peaks in order, and gives recurring unknowns their own columns. What it can't settle, it marks and reports.

    stet build -o peaktable
    ./peaktable --compounds example/compounds.csv --out results example/runs/*.csv

results/table.csv then has:

    sample,references_lacking,IS1,benzene,m-xylene,p-xylene,unknown_6.5,IS2
    well1,0,1000,15.0,20.5,30.1,4.2,900
    well2,0,1010,ND,UNRESOLVED,UNRESOLVED,6.8,905
    well3,0,990,DOUBTFUL,12.9,9.6,ND,898
    well4,1,1002,UNCORRECTED,UNCORRECTED,UNCORRECTED,UNCORRECTED,UNCORRECTED

| Cell | Meaning |
|-|-|
| a number | The area of one peak, exactly as the instrument wrote it |
| `ND` | Not detected: no peak could be this compound |
| `UNRESOLVED` | A peak here could cover this compound and another |
| `DOUBTFUL` | A peak is a little too far away, or two peaks have a claim |
| `UNCORRECTED` | The run lacks the references to say anything here, or they don't reach this far |

## Input
All files are comma-separated UTF-8 with a header. Other columns are ignored.
- **A peak list** has `time` and `area`. Its file's name, less the extension, is the sample's name.
- **The list of compounds** has `name`, the expected `time`, and `reference` (`yes` or `no`). References should be in every sample, and bracket the rest. A reference may have a `min_area`, below which no peak is taken for it. Give it one if you can: otherwise another peak within `--drift` of it may leave it unidentified, or pass for it when it's missing. Set it above any area that such a peak could have. A peak that reaches it is only refused if, by the nearest other reference's drift, it's within twice the tolerance of a named compound and further than that from the reference.

| Option | Default | Meaning |
|-|-|-|
| `--tolerance` | 0.05 | How far a corrected peak may be from its compound. A compound up to twice as far could still hide in it |
| `--drift` | 0.5 | How far a reference may be from its listed time |
| `--stretch` | 10 | By what percentage the time between two references may change |
| `--min-runs` | 1 run in 20, and at least 2 | How many runs an unknown has to be in to get a column. Raise it if noise is becoming compounds |

The defaults suit times in minutes. Any unit works, if the files and the options share it.

## When a run lacks a reference
A reference is lacking if it's missing, or if its peak can't be identified. The run then says nothing about the stretch strictly between the nearest found references on either side of it. If one side has none, the stretch goes on to that end of the run.
- The stretch's cells are `UNCORRECTED`, including the lacking reference's.
- Its peaks are `uncorrected`, or `zero_area`. They have no corrected time, and don't count toward an unknown.
- The found references, even one between two lacking ones, and the rest of the run are matched as usual. So a peak there that could cover a compound just inside the stretch still makes that cell `UNRESOLVED` or `DOUBTFUL`.

## How far the references reach
Where two or more references are found, a run reaches beyond the first and last of them by at most twice the listed time between those two. References at 5 and 7 reach from 1 to 11, inclusive.
- A compound that's listed further out is treated as in an uncorrected stretch.
- A peak is `uncorrected` if its corrected time would be more than twice the tolerance beyond that limit. So a compound at 11 is still measured by a peak at 11.03.
- If that leaves a cell `UNCORRECTED` or a peak `uncorrected`, the report lists the run among those lacking references, and says how far they reach. Its `references_lacking` doesn't change.

## Limits that remain
These can still give a false area or a false `ND`, with no finding.
- **A lone reference.** If a run has just one found reference, nothing checks its drift. Its `min_area` is trusted, and its shift is applied at any distance.
- **A large peak that isn't a named compound's.** If a reference is missing, and an unknown or a one-off peak within `--drift` reaches its `min_area`, that peak is taken for it.
- **Large neighbors that agree.** If two references are both missing, and each has a compound that reaches its `min_area` about as far to the same side, the run looks like one that has drifted.

## Output
`--out` has to be a new or empty folder. It gets:
- **table.csv**, as above.
- **peaks.csv**, with one row for every source peak: its line, time, area, corrected time and status, and its compound or the candidates for it. Besides `measured`, `unresolved`, `doubtful` and `uncorrected`, a status can be `unassigned` (an unknown that didn't recur) or `zero_area`.
- **report.txt**, which lists the runs lacking references, merged peaks, doubtful matches and new unknowns.
- **compounds.csv**, which is your list with the new unknowns added. Pass it as the next batch's `--compounds`, and they keep their names.

The exit code is 0 if the results were saved, even with findings, 2 for a bad option or input, and 3 if they couldn't be saved. 500 runs of 1,000 peaks take about a second.

## What's proved
These hold for every batch, from the peaks and compounds that were read to the text of each cell. They don't rule out a panic, or a loop that never ends.

**Drift**
- Each listed reference is looked for in each run, and judged against all of the table's columns, including the new unknowns. It's only found at a peak that's within `--drift`, isn't zero and has its `min_area`, and it's only called missing if there's no such peak.
- A found reference is corrected to exactly its listed time. Any other corrected time is on the straight line between the found references around it, or through the outermost two, to six places. A single reference gives a constant shift.
- Correction never reverses two peaks, and a run with all its references has every peak corrected, up to twice the tolerance beyond their reach and no further.

**Matching**
- Measured peaks are in the same order as their compounds, by the instrument's own times, and no compound gets two.
- A measured peak has a corrected time within the tolerance of its compound, and its area isn't zero. No other compound is listed at that compound's time.
- If a compound is within twice the tolerance of a corrected peak that isn't zero, and no other peak within the tolerance accounts for it, the peak is marked with that compound. So a peak that could cover two is unresolved. No peak is marked with a compound that's further away.
- A clear peak does get measured. That's a corrected peak that isn't zero, is the only one within the tolerance of a compound, and has no other compound within twice that. The compound has to be within the references' reach and outside any uncorrected stretch, and unless their times are the same, no found reference may be at either or between them.

**The table and the ledger**
- A measured peak's area is in its compound's cell, as the instrument wrote it, and no cell has any other area. None reads as zero.
- All of a merged peak's compounds are `UNRESOLVED`. A doubtful peak's compound is `DOUBTFUL`, unless it's in a merged peak too. Neither word appears without such a peak.
- A cell is only `ND` if no corrected peak that isn't zero is within twice the tolerance of its compound. Nor would a peak be that close if the references reached further.
- Between a lacking reference and the nearest found one on either side, and beyond the references' reach, no cell is an area or `ND`, and no cell elsewhere is `UNCORRECTED`. A lacking reference never has an area.
- `references_lacking` counts every reference that wasn't found, for whatever reason.
- A run's ledger has exactly one row for each peak, with its line, time and area unchanged, and the status, compound and candidates that the matching gave it.

**Files**
- The program only writes files by one save of a whole folder. Once the options are accepted, the exit code is 0 if that save succeeded, and only then.
- A new unknown's time is in the range that the next batch accepts.
- Running the same peaks and options again, with the list of compounds that they gave, has the same result for every peak and cell, and finds no new unknown. Writing that list to compounds.csv and reading it back is only tested.

## What's checked as it runs
- That the references in use are in order, that no sum of times overflows, and that the folder that's saved is `--out`.

## What's only tested
- Reading the options and the files, handing each to the right stage, and writing the rows out as CSV, with the headers and the ledger's corrected times. That the folder appears whole and overwrites nothing, even after a crash.
- Which of the peaks that could be a reference is taken for it, if any. The choice is compared with trying every possibility, and has to stand without the lacking references. That no neighbor which the peak looks like is overlooked is proved, but not the drift that it's judged by, nor which of the two checks applies.
- Which peaks fall in an uncorrected stretch, and that a lacking reference at the very same time as a found one isn't `ND`.
- That order settles all that it can among close compounds, and no more, so that neither half of a split peak is picked as the compound. The pairing is compared with trying every possibility.
- Finding and naming unknowns, and that no recurring peak is left unassigned.
- That the order of the files changes no name or cell, and nor does the order of their rows.
- The report. In drawn batches, its merged peaks and doubtful matches have to be just the ledger's, and its runs lacking references just those with a lacking reference, an `UNCORRECTED` cell or an `uncorrected` peak.
- That the results are the true amounts. Whole batches are compared with a simulated instrument, whose drift is straight, or bends at each of four references that have a `min_area` and are sometimes lacking. Other drawn runs lose a reference that has large neighbors, or crowd both ends of the reach.
