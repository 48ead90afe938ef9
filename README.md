# peaktable

Turns an instrument's peak lists into one table of compounds by sample. It corrects each run's drift from reference peaks, matches the other peaks in order, and gives recurring unknowns their own columns. What it can't settle, it marks and reports.

    stet build -o peaktable
    ./peaktable --compounds example/compounds.csv --out results example/runs/*.csv

results/table.csv then has:

    sample,references_lacking,IS1,benzene,m-xylene,p-xylene,unknown_6.5,IS2
    well1,0,1000,15.0,20.5,30.1,4.2,900
    well2,0,1010,ND,UNRESOLVED,UNRESOLVED,6.8,905
    well3,0,990,DOUBTFUL,12.9,9.6,ND,898
    well4,1,1002,UNCORRECTED,UNCORRECTED,UNCORRECTED,UNCORRECTED,UNCORRECTED

| Cell | Meaning |
|-|-|
| a number | The area of one peak, exactly as the instrument wrote it |
| `ND` | Not detected: no peak could be this compound |
| `UNRESOLVED` | A peak here could cover this compound and another |
| `DOUBTFUL` | A peak is a little too far away, or two peaks have a claim |
| `UNCORRECTED` | The run lacks the references to say anything here |

## Input
All files are comma-separated UTF-8 with a header. Other columns are ignored.
- **A peak list** has `time` and `area`. Its file's name, less the extension, is the sample's name.
- **The list of compounds** has `name`, the expected `time`, and `reference` (`yes` or `no`). References should be in every sample, and bracket the rest. A reference may have a `min_area`, below which no peak is taken for it. Give it one if you can: otherwise another peak within `--drift` of it may leave it unidentified, or pass for it when it's missing.

| Option | Default | Meaning |
|-|-|-|
| `--tolerance` | 0.05 | How far a corrected peak may be from its compound. A compound up to twice as far could still hide in it |
| `--drift` | 0.5 | How far a reference may be from its listed time |
| `--stretch` | 10 | By what percentage the time between two references may change |
| `--min-runs` | 1 run in 20, and at least 2 | How many runs an unknown has to be in to get a column. Raise it if noise is becoming compounds |

The defaults suit times in minutes. Any unit works, if the files and the options share it.

## When a run lacks a reference
A reference is lacking if it's missing, or if its peak can't be identified. The run then says nothing about the stretch strictly between the nearest found references on either side of it. If one side has none, the stretch goes on to that end of the run.
- The stretch's cells are `UNCORRECTED`, including the lacking reference's.
- Its peaks are `uncorrected`, or `zero_area`. They have no corrected time, and don't count toward an unknown.
- The found references, even one between two lacking ones, and the rest of the run are matched as usual. So a peak there that could cover a compound just inside the stretch still makes that cell `UNRESOLVED` or `DOUBTFUL`.

## Output
`--out` has to be a new or empty folder. It gets:
- **table.csv**, as above.
- **peaks.csv**, with one row for every source peak: its line, time, area, corrected time and status, and its compound or the candidates for it. Besides `measured`, `unresolved`, `doubtful` and `uncorrected`, a status can be `unassigned` (an unknown that didn't recur) or `zero_area`.
- **report.txt**, which lists the runs lacking references, merged peaks, doubtful matches and new unknowns.
- **compounds.csv**, which is your list with the new unknowns added. Pass it as the next batch's `--compounds`, and they keep their names.

The exit code is 0 if the results were saved, even with findings, 2 for a bad option or input, and 3 if they couldn't be saved. 500 runs of 1,000 peaks take about a second.

## What's proved
These hold for every input to the matching, and to the building of the ledger's rows and the table's cells:
- A run's ledger has exactly one row for each peak, with the area's text unchanged.
- Measured peaks are in the same order as their compounds, and no compound gets two.
- A measured peak has a corrected time within the tolerance of its compound, and its area isn't zero.
- If a compound is within twice the tolerance of a matchable peak, and no other peak within the tolerance accounts for it, the peak is marked with that compound. So a peak that could cover two is unresolved.
- An area in a cell is the whole area of one peak that was measured as that compound. A cell is only `ND` if no peak is marked with its compound.
- Between a lacking reference and the nearest found one on either side, no cell is an area or `ND`. Nor is the lacking reference's own cell, unless it's listed at the very same time as a found one, which is only tested.

## What's only tested
- Reading the files, passing each stage's results to the next, turning rows and cells into text, the report, and that the folder appears whole and overwrites nothing, even after a crash.
- Finding the references, the corrected times, and so which peaks fall in an uncorrected stretch. That the references in use are in order is checked on every run.
- Finding and naming unknowns.
- That clear peaks do get measured, and that order settles only what it can. The pairing is compared with trying every possibility, and whole batches with a simulated instrument whose true amounts are known.
