# peaktable

A laboratory's instrument reports each sample as a list of peaks, each with an arrival time and an area. Those times drift from run to run, so the lists can't be compared as they are. peaktable turns them into one table, with a row for each sample and a column for each compound.

It corrects each run's drift from reference peaks, matches the other peaks to your compounds in order, and gives a column to each unknown that recurs. Where it can't tell what a peak is, it marks the cell and reports it, and you can settle it with a verdict.

## Making a table
Run these two commands in this folder. They build the program, and process the example's four runs.

    stet build -o peaktable
    ./peaktable --compounds example/compounds.csv --out results example/runs/*.csv

results/table.csv then has:

    sample,references_lacking,IS1,benzene,m-xylene,p-xylene,unknown_6.5,IS2
    well1,0,1000,15.0,20.5,30.1,4.2,900
    well2,0,1010,ND,UNRESOLVED,UNRESOLVED,6.8,905
    well3,0,990,DOUBTFUL,12.9,9.6,ND,898
    well4,1,1002,UNCORRECTED,UNCORRECTED,UNCORRECTED,UNCORRECTED,UNCORRECTED

| Cell | Meaning |
|-|-|
| a number | The area of one peak, exactly as the instrument wrote it |
| `ND` | Not detected: no peak could be this compound, given your verdicts |
| `UNRESOLVED` | A peak here could cover this compound and another |
| `DOUBTFUL` | A peak is a little too far away, two peaks have a claim, or only noise could be it |
| `UNCORRECTED` | The run lacks the references to say anything here, or they don't reach this far |

### The four files that you get
`--out` has to be a new or empty folder, so nothing is ever overwritten.
- **table.csv** is the table above.
- **report.txt** lists what needs a second look: runs that lack references, merged peaks, doubtful matches and new unknowns. The terminal shows its counts.
- **peaks.csv** has a row for every source peak, with its line, time, area, corrected time and status, and its compound or the candidates for it. The status is `measured`, `unresolved`, `doubtful`, `uncorrected`, `unassigned` (it fits no column), `zero_area`, `noise`, `confirmed` or `rejected`.
- **compounds.csv** is your list with the new unknowns added. Pass it as the next batch's `--compounds`, and they keep their names.

The exit code is 0 if the results were saved, even with findings, 2 for a bad option or input, and 3 if they couldn't be saved. A batch of 500 runs of 1,000 peaks takes about a second.

### The files that you give it
All files are comma-separated UTF-8 with a header, and other columns are ignored.
- **Each peak list** has `time` and `area`. Its file's name, less the extension, is the sample's name.
- **The list of compounds** has `name`, the expected `time`, and `reference` (`yes` or `no`). References should be in every sample, and bracket the other compounds.

Give each reference a `min_area` too, if you can. No smaller peak is taken for it, so set it above any other peak that could be within `--drift`. Otherwise such a peak may leave the reference unidentified, or pass for it when it's missing.

### Options
| Option | Default | Meaning |
|-|-|-|
| `--tolerance` | 0.05 | How far a corrected peak may be from its compound. A compound up to twice as far could still hide in it |
| `--drift` | 0.5 | How far a reference may be from its listed time |
| `--stretch` | 10 | By what percentage the time between two references may change |
| `--min-runs` | 1 run in 20, and at least 2 | How many runs an unknown has to be in to get a column. Raise it, or use `--noise`, if noise is becoming compounds |
| `--noise` | none | The area below which a peak is set aside as noise |

The defaults suit times in minutes. Any unit works, if the files and the options share it.

## Reviewing a batch
The example left a merged peak in well2 and a split one in well3. Copy results/peaks.csv, add a `verdict` column, and fill in what the spectra show. example/verdicts.csv is such a copy, cut down to four rows:

    sample,line,time,area,corrected_time,status,compound,candidates,verdict
    well1,3,3.01,15.0,3.01,measured,benzene,,mixed
    well2,3,5.27,55.3,5.039604,unresolved,,m-xylene | p-xylene,p-xylene
    well3,3,2.88,7.1,2.98,doubtful,,benzene,reject
    well3,4,2.93,8.4,3.03,doubtful,,benzene,

Run the batch again, into a new folder. With the first batch's compounds.csv, a verdict can name its unknowns too.

    ./peaktable --compounds results/compounds.csv --verdicts example/verdicts.csv --out reviewed example/runs/*.csv

reviewed/table.csv then has:

    sample,references_lacking,IS1,benzene,m-xylene,p-xylene,unknown_6.5,IS2
    well1,0,1000,UNRESOLVED,20.5,30.1,4.2,900
    well2,0,1010,ND,ND,55.3,6.8,905
    well3,0,990,8.4,12.9,9.6,ND,898
    well4,1,1002,UNCORRECTED,UNCORRECTED,UNCORRECTED,UNCORRECTED,UNCORRECTED

The summary ends with the count of verdicts, and reviewed/report.txt lists them, each with its peak's line:

    Verdicts: 3
      well1, line 3: the peak at 3.01 is mixed.
      well2, line 3: the peak at 5.27 is confirmed as p-xylene.
      well3, line 3: the peak at 2.88 is rejected.

Keep all of a batch's verdicts in one file, and pass it to every rerun. It needs `sample`, `time`, `area` and `verdict`. A row names its peak by the instrument's time and area, compared as numbers. Rows with an empty verdict are ignored, and a verdict's case doesn't matter.

| Verdict | Meaning | Effect |
|-|-|-|
| a name from `--compounds` | It's that compound and nothing else, whatever the tolerance says | The cell has its whole area. Its status is `confirmed`, and it counts as measured |
| `reject` | It's none of the table's compounds | It's treated as if its area were 0, but keeps its area. Its status is `rejected` |
| `mixed` | It holds more than one compound | It's treated as without a verdict, even as a reference. But where it would be measured, it's `unresolved` with that one candidate |

If a reference is lacking and you can see its peak, confirm it, and it corrects the run's drift. If a verdict can't be obeyed, the whole batch is refused, with the verdict's line and the reason.

## Setting noise aside
Baseline wiggles recur by chance, crowd the references and make good peaks doubtful. With `--noise AREA`, a peak is noise if its area is more than 0 and less than AREA. Without the option, no peak is noise and no output mentions it.

    ./peaktable --compounds example/compounds.csv --noise 8 --out quiet example/runs/*.csv

The unknown is gone, and so is the smaller half of well3's split peak. quiet/table.csv has:

    sample,references_lacking,IS1,benzene,m-xylene,p-xylene,IS2
    well1,0,1000,15.0,20.5,30.1,900
    well2,0,1010,ND,UNRESOLVED,UNRESOLVED,905
    well3,0,990,8.4,12.9,9.6,898
    well4,1,1002,UNCORRECTED,UNCORRECTED,UNCORRECTED,UNCORRECTED

Noise is never measured or taken for a reference, so keep AREA below your references' areas. It doesn't count toward an unknown, or compete with a larger peak. A peak that you confirm or reject isn't noise, however small it is.

**A compound that only noise could be isn't `ND`,** since a trace of it would look the same. If noise is within twice the tolerance, the cell is `DOUBTFUL`, or `UNRESOLVED` if one peak could cover two such compounds. The report lists these cells with their noise peaks, and rejecting those gives `ND`.

## Limits that remain
In these examples a peak is written `time,area`, and IS1 and IS2 are references at 2 and 8.

### These can give a false area or a false `ND`, with no finding
**The wrong peak can be taken for a missing reference,** which shifts the whole run.
- An unknown or a one-off peak is taken if it's within `--drift` and has the `min_area`. So is a second peak of a compound that you've confirmed, unless you reject it.
- A large named compound can be taken if the run is slightly stretched, as one at 7.7 is for IS2 in a run that's 2% short.
- Two references can both be mistaken if each has a large neighbor about as far to the same side.
- If `--noise` sets a small reference aside, a larger peak nearby can be taken for it.

**The drift can be misjudged.**
- If a run has just one found reference, nothing checks it. Its `min_area` is trusted, and its shift is applied at any distance.
- If the drift bends between two references, a compound can be `ND` while its peak is unassigned. The report only counts unassigned peaks.

**A merged peak or an impurity can be measured.**
- A stray peak beside a merged one lets order settle both. With A at 5 and B at 5.08, the peaks `5.04,500 5.12,3` give A 500 and B 3.
- An unresolved peak can clear its neighbor. Add C at 5.16, and `5.04,300 5.10,200` give A 300, though that peak could cover B too.
- If you reject an impurity in one run, it may no longer recur. It can then be measured as the compound beside it in another run.

**An unknown isn't protected beside a reference or a confirmed compound,** since a peak within the tolerance of one of those is no rival (see "Unknowns and their rivals").
- A steady unknown can be split between two columns. The peaks `1.96,5 1.97,80` in one run and `1.97,81 1.98,6` in another give `unknown_1.96` 5 and 81, and `unknown_1.97` 80 and 6.
- A one-off peak can take the unknown's cell, and leave the true peak unassigned.

**A mistake in a file can pass unnoticed.**
- A file that's cut short after its last reference loses its later peaks, and perhaps the last digits of an area.
- Two ditto marks (`"`) in an unused column make one cell of all that's between them. The peaks on those lines are lost, apart from the first.
- A misspelling of `min_area` that doesn't contain "area" is ignored, so the references have none.

### Other limits
- A false unknown stays in compounds.csv after you reject its peaks, and keeps its neighbor `UNRESOLVED`. Delete its row, or review with the original list.
- A peak that's just beyond a compound's tolerance in every run gets no column if that compound is nearly always absent. The compound is `DOUBTFUL` instead.
- A measured peak can't be confirmed if its time, before correction, is more than `--drift` from its compound's.
- Any file with `time` and `area` is accepted as a run, even the verdicts' file or a link to another run. A link makes that run's one-off peaks recur.
- A file name that isn't UTF-8 gives a garbled sample name, with no warning.
- An empty `--out` folder is replaced, and loses its group, so colleagues may be unable to read the results.

## What's proved
The compiler proves the rules below for every batch that isn't refused, from the peaks that were read to the text of each cell. They don't rule out a crash, or a loop that never ends.

**They all take the found references on trust.** A found reference is proved to be a peak that you confirmed, or one within `--drift` that has its `min_area`. That it's the right one, or that a clear one is found at all, is only tested.

An *open* peak is one that isn't zero, noise, confirmed or rejected.
- **No peak is lost.** Each has exactly one row in peaks.csv, with its line, time and area unchanged, and the status, compound and candidates that it was given.
- **Order is kept.** Of two peaks that have areas in the table, the earlier never has the later-listed compound. No compound gets two peaks.
- **Drift is corrected along straight lines** through the found references, or by a constant shift if there's only one. No cell is an area or `ND` in an uncorrected stretch, or beyond the references' reach.
- **Each area is one peak's whole area,** as the instrument wrote it. It's never a zero, noise, or a rejected or mixed peak. Unless you confirmed it, its corrected time is within the tolerance of its compound.
- **A cell is only `ND`** if no open peak or noise is within twice the tolerance of its compound.
- **Overlaps are marked.** An open, corrected peak that could cover two compounds is unresolved, and so are both cells. A compound isn't counted if it's confirmed, or if another peak within the tolerance is matched to it or has it as a candidate. So it isn't proved that a measured peak hides no neighbor.
- **A clear peak does get measured,** unless it's mixed. That's an open, corrected peak which is the only one within the tolerance of a compound, and has no other compound within twice that. The compound has to be where the drift is known, and no reference, verdict or rival may keep the two apart.
- **Nothing is marked without cause.** A cell is only `DOUBTFUL` or `UNRESOLVED` if a peak within twice the tolerance has that compound as a candidate.
- **No peak is measured as an unknown while it has a rival.**
- **A verdict that has found its peak is obeyed.** A confirmed peak's area is in its compound's cell, and no other peak is offered for that compound.
- **Noise alone never makes a column,** and once the other peaks are matched, corrected noise changes only the `ND` cells within twice the tolerance of it.
- **A rerun with the batch's own list of compounds** has the same result for every peak and cell, and finds no new unknown.
- **Files are only written by one save of a whole folder.** Once the options are accepted, the exit code is 0 just if that save succeeded.

src/rules/ has the exact wording of most of these, and `stet prove` checks them all. Three more things are checked on every run instead: that the references in use are in order, that no sum of times overflows, and that the folder that's saved is `--out`.

## What's only tested
`stet test --scripts` runs the tests, which include this page's examples.
- **That the results are the true amounts** is tested against a simulated instrument, with straight or bending drift, lost references, verdicts and noise.
- **The choice of references and the pairing of close peaks** are compared with trying every possibility. Refusing a peak that looks like a reference's neighbor is only tested too, as is which peaks fall in an uncorrected stretch.
- **Finding and naming unknowns** is tested, including that noise doesn't count toward `--min-runs`, and that the order of the files and of their rows changes no cell.
- **Reading the options and the files** is tested, including that each verdict finds its peak, which verdicts are refused, and that a rerun accepts them again in any order.
- **Writing the files** is tested: the CSV with its headers and corrected times, reading compounds.csv back, and that the folder appears whole and overwrites nothing, even after a crash.
- **The report** is compared with the table and peaks.csv in batches that are drawn at random.

## Finer rules
NOTES.md has the rules that must always hold, and the details that this page leaves out.

### When a run lacks a reference
A reference is lacking if it's missing, or if its peak can't be identified, and `references_lacking` counts both kinds. The run then says nothing about the stretch strictly between the nearest found references on either side of it. If one side has none, the stretch goes on to that end of the run.

The stretch's cells are `UNCORRECTED`, including the lacking reference's. Its peaks have no corrected time, and don't count toward an unknown. The found references and the rest of the run are matched as usual.

### How far the references reach
If two or more references are found, they reach beyond the first and the last by twice the listed time between those two. References at 5 and 7 reach from 1 to 11, inclusive. A compound that's listed further out is treated as in an uncorrected stretch. A peak is corrected up to twice the tolerance beyond that limit, so a compound at 11 is still measured by a peak at 11.03.

### Unknowns and their rivals
An unknown's time is worked out from the peaks, and times can't say which of two close peaks is a stray. So a peak isn't measured as an unknown, new or listed, if it has a *rival*. That's another peak of the run that isn't zero, noise, confirmed or rejected, and whose corrected time is either:
- within the tolerance of the unknown, and of no named compound, or
- within twice the tolerance of the unknown, and within the tolerance of no column at all.

The limits are inclusive. The unknown then has no peak of its own in that run, so its peak is doubtful or unresolved, like any other that could be it, even a named compound's. With `unknown_6.5`, peaks at 6.5 and 6.6 are both doubtful. Named compounds have no rivals, and rivals don't change which unknowns are discovered.

**The cost is that two unknowns within the tolerance of each other stay unresolved** until you name them in the list or give verdicts. To name one, give it a name that doesn't start with `unknown_`. Without that, they're only both measured in a run where each one's peak is more than the tolerance from the other unknown.

### Slips that are refused
An option that's given twice is refused, in any spelling and even with the same value.

A list with no `min_area` column is refused if one of its headings contains "area", in any case, as `Min Area` does. Other misspellings, such as `min_aera`, aren't caught.
