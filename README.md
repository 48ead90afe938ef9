# peaktable

Turns an instrument's peak lists into one table of compounds by sample. It corrects each run's drift from reference peaks, matches the other peaks in order, and gives recurring unknowns their own columns. What it can't settle, it marks and reports, and your verdicts can settle it.

    stet build -o peaktable
    ./peaktable --compounds example/compounds.csv --out results example/runs/*.csv

results/table.csv then has:

    sample,references_lacking,IS1,benzene,m-xylene,p-xylene,unknown_6.5,IS2
    well1,0,1000,15.0,20.5,30.1,4.2,900
    well2,0,1010,ND,UNRESOLVED,UNRESOLVED,6.8,905
    well3,0,990,DOUBTFUL,12.9,9.6,ND,898
    well4,1,1002,UNCORRECTED,UNCORRECTED,UNCORRECTED,UNCORRECTED,UNCORRECTED

| Cell | Meaning |
|-|-|
| a number | The area of one peak, exactly as the instrument wrote it |
| `ND` | Not detected: no peak could be this compound, given your verdicts |
| `UNRESOLVED` | A peak here could cover this compound and another |
| `DOUBTFUL` | A peak is a little too far away, two peaks have a claim, or only noise could be it |
| `UNCORRECTED` | The run lacks the references to say anything here, or they don't reach this far |

## Input
All files are comma-separated UTF-8 with a header. Other columns are ignored.
- **A peak list** has `time` and `area`. Its file's name, less the extension, is the sample's name.
- **The list of compounds** has `name`, the expected `time`, and `reference` (`yes` or `no`). References should be in every sample, and bracket the rest. A reference may have a `min_area`, below which no peak is taken for it. Give it one if you can: otherwise another peak within `--drift` of it may leave it unidentified, or pass for it when it's missing. Set it above any area that such a peak could have. A peak that reaches it is only refused if, by the nearest other reference's drift, it's within twice the tolerance of a named compound and further than that from the reference.
- **A list with no `min_area` column** is refused if one of its headings contains "area", in any case, as `Min Area` does. Other misspellings, such as `min_aera`, aren't caught: that column is ignored, and the references have no `min_area`.

| Option | Default | Meaning |
|-|-|-|
| `--tolerance` | 0.05 | How far a corrected peak may be from its compound. A compound up to twice as far could still hide in it |
| `--drift` | 0.5 | How far a reference may be from its listed time |
| `--stretch` | 10 | By what percentage the time between two references may change |
| `--min-runs` | 1 run in 20, and at least 2 | How many runs an unknown has to be in to get a column. Raise it, or use `--noise`, if noise is becoming compounds |
| `--noise` | none | The area below which a peak is set aside as noise |

The defaults suit times in minutes. Any unit works, if the files and the options share it. An option that's given twice is refused, in any spelling and even with the same value. So keep all of a batch's verdicts in one file.

## Unknowns and their rivals
An unknown's time is worked out from the peaks, and times can't say which of two close peaks is a stray. So a peak isn't measured as an unknown, new or listed, if it has a *rival*. That's another peak of the run that isn't zero, noise, confirmed or rejected, and whose corrected time is either:
- within the tolerance of the unknown, and of no named compound, or
- within twice the tolerance of the unknown, and within the tolerance of no column at all.

The limits are inclusive. The unknown then has no peak of its own in that run, so its peak is doubtful or unresolved, like any other that could be it, even a named compound's. With `unknown_6.5`, peaks at 6.5 and 6.6 are both doubtful. Named compounds have no rivals, and rivals don't change which unknowns are discovered.

**The cost is that two unknowns within the tolerance of each other stay unresolved** until you name them in the list or give verdicts. To name one, give it a name that doesn't start with `unknown_`. Without that, they're only both measured in a run where each one's peak is more than the tolerance from the other unknown.

## Setting noise aside
Baseline wiggles recur by chance, crowd the references and make good peaks doubtful. With `--noise AREA`, a peak is noise if its area is more than 0 and less than AREA, which has to be a number above 0.

    ./peaktable --compounds example/compounds.csv --noise 8 --out quiet example/runs/*.csv

The unknown is gone, and so is the smaller half of well3's split peak. quiet/table.csv has:

    sample,references_lacking,IS1,benzene,m-xylene,p-xylene,IS2
    well1,0,1000,15.0,20.5,30.1,900
    well2,0,1010,ND,UNRESOLVED,UNRESOLVED,905
    well3,0,990,8.4,12.9,9.6,898
    well4,1,1002,UNCORRECTED,UNCORRECTED,UNCORRECTED,UNCORRECTED

- Noise is never measured or taken for a reference, doesn't count toward an unknown, and doesn't compete with a larger peak. So keep AREA below your references' areas, or they'll be missing.
- Its status in peaks.csv is `noise`, with its corrected time if it has one.
- It counts among the summary's peaks, but not as unassigned or uncorrected, and noise beyond the references' reach doesn't get its run listed. The summary and the report have a line `Noise peaks: N` after the new unknowns.
- **A compound that only noise could be isn't `ND`,** since a trace of it would look the same. If noise is within twice the tolerance of a compound that would be `ND`, the cell is `DOUBTFUL`, or `UNRESOLVED` if one peak could cover two such compounds. If you reject that noise, the cell is `ND`.
- The next line, `Cells that only noise could fill: N`, counts those cells, which add nothing to the merged peaks or doubtful matches. The report lists each with every noise peak that could be it, as in `well5: benzene (3) could be the noise at 2.98 (line 3) or 3.02 (line 4).`
- A verdict comes first: a peak that's confirmed or rejected isn't noise, however small it is. A mixed one still is.

## Reviewing a batch
The example left a merged peak in well2 and a split one in well3. Copy results/peaks.csv, add a `verdict` column, and fill in what the spectra show. example/verdicts.csv is such a copy, cut down to four rows:

    sample,line,time,area,corrected_time,status,compound,candidates,verdict
    well1,3,3.01,15.0,3.01,measured,benzene,,mixed
    well2,3,5.27,55.3,5.039604,unresolved,,m-xylene | p-xylene,p-xylene
    well3,3,2.88,7.1,2.98,doubtful,,benzene,reject
    well3,4,2.93,8.4,3.03,doubtful,,benzene,

Run the batch again, into a new folder. With the first batch's compounds.csv, a verdict can name its unknowns too.

    ./peaktable --compounds results/compounds.csv --verdicts example/verdicts.csv --out reviewed example/runs/*.csv

reviewed/table.csv then has:

    sample,references_lacking,IS1,benzene,m-xylene,p-xylene,unknown_6.5,IS2
    well1,0,1000,UNRESOLVED,20.5,30.1,4.2,900
    well2,0,1010,ND,ND,55.3,6.8,905
    well3,0,990,8.4,12.9,9.6,ND,898
    well4,1,1002,UNCORRECTED,UNCORRECTED,UNCORRECTED,UNCORRECTED,UNCORRECTED

The summary ends with the count of verdicts, and reviewed/report.txt lists them, each with its peak's line:

    Verdicts: 3
      well1, line 3: the peak at 3.01 is mixed.
      well2, line 3: the peak at 5.27 is confirmed as p-xylene.
      well3, line 3: the peak at 2.88 is rejected.

Keep the file, and pass it to every rerun. It needs `sample`, `time`, `area` and `verdict`. A row names its peak by the instrument's time and area, compared as numbers. Rows with an empty verdict are ignored, and a verdict's case doesn't matter.

| Verdict | Meaning | Effect |
|-|-|-|
| a name from `--compounds` | It's that compound and nothing else, whatever the tolerance says | The cell has its whole area. Its status is `confirmed`, and it counts as measured |
| `reject` | It's none of the table's compounds | It's treated as if its area were 0, but keeps its area. Its status is `rejected` |
| `mixed` | It holds more than one compound | It's treated as without a verdict, even as a reference. But where it would be measured, it's `unresolved` with that one candidate |

- A confirmed peak is no other compound or reference, and doesn't count toward an unknown. No other peak is a candidate for its compound.
- The rest are never paired across it: an earlier peak needs an earlier compound, and a later peak a later one. They can still be doubtful or unresolved across it.
- A confirmed reference is found at that peak, whatever its `min_area` or neighbors, and corrects the drift. The other references have to fit it by `--stretch`.

The batch is refused, with the verdict's file, line and reason, if:
- its sample isn't in the batch, it fits no peak or several, or the peak has a verdict already
- it's none of the three, or it's `reject` or `mixed` and a compound has that name
- a compound is confirmed twice in a run, at a peak of area 0, or at one that's more than `--drift` from its listed time
- two confirmed references don't fit `--stretch`
- among a run's confirmed peaks and found references, an earlier peak has a later-listed compound
- once the unknowns are found, a confirmed peak has no corrected time, or its compound is in an uncorrected stretch or beyond the references' reach. If a reference is lacking and you can see its peak, confirm that too

## When a run lacks a reference
A reference is lacking if it's missing, or if its peak can't be identified. The run then says nothing about the stretch strictly between the nearest found references on either side of it. If one side has none, the stretch goes on to that end of the run.
- The stretch's cells are `UNCORRECTED`, including the lacking reference's.
- Its peaks are `uncorrected`, `zero_area`, `noise` or `rejected`. They have no corrected time, and don't count toward an unknown.
- The found references, even one between two lacking ones, and the rest of the run are matched as usual. So a peak there that could cover a compound just inside the stretch still makes that cell `UNRESOLVED` or `DOUBTFUL`.
- Beside a confirmed reference, a compound just outside the stretch is `UNCORRECTED`, and not `ND`, if a peak just inside could be it.

## How far the references reach
Where two or more references are found, a run reaches beyond the first and last of them by at most twice the listed time between those two. References at 5 and 7 reach from 1 to 11, inclusive.
- A compound that's listed further out is treated as in an uncorrected stretch.
- A peak is `uncorrected` if its corrected time would be more than twice the tolerance beyond that limit. So a compound at 11 is still measured by a peak at 11.03.
- If that leaves a cell `UNCORRECTED` or a peak `uncorrected`, the report lists the run among those lacking references, and says how far they reach. Its `references_lacking` doesn't change.

## Limits that remain
A peak is written `time,area` here, and IS1 and IS2 are references at 2 and 8.

### These can give a false area or a false `ND`, with no finding
**The wrong peak can be taken for a missing reference,** which shifts the whole run.
- An unknown or a one-off peak is taken if it's within `--drift` and has the `min_area`. So is a second peak of a compound that you've confirmed, unless you reject it.
- A large named compound can be taken if the run is slightly stretched, as one at 7.7 is for IS2 in a run that's 2% short.
- Two references can both be mistaken if each has a large neighbor about as far to the same side.
- If `--noise` sets a small reference aside, a larger peak nearby can be taken for it.

**The drift can be misjudged.**
- If a run has just one found reference, nothing checks it. Its `min_area` is trusted, and its shift is applied at any distance.
- If the drift bends between two references, a compound can be `ND` while its peak is unassigned. The report only counts unassigned peaks.

**A merged peak or an impurity can be measured.**
- A stray peak beside a merged one lets order settle both. With A at 5 and B at 5.08, the peaks `5.04,500 5.12,3` give A 500 and B 3.
- An unresolved peak can clear its neighbor. Add C at 5.16, and `5.04,300 5.10,200` give A 300, though that peak could cover B too.
- If you reject an impurity in one run, it may no longer recur. It can then be measured as the compound beside it in another run.

**An unknown isn't protected beside a reference or a confirmed compound,** since a peak within the tolerance of one of those is no rival.
- A steady unknown can be split between two columns. The peaks `1.96,5 1.97,80` in one run and `1.97,81 1.98,6` in another give `unknown_1.96` 5 and 81, and `unknown_1.97` 80 and 6.
- A one-off peak can take the unknown's cell, and leave the true peak unassigned.

**A damaged peak list can be taken as whole.**
- A file that's cut short after its last reference loses its later peaks, and perhaps the last digits of an area.
- Two ditto marks (`"`) in an unused column make one cell of all that's between them. The peaks on those lines are lost, apart from the first.
- A misspelling of `min_area` that doesn't contain "area" is ignored, so the references have none.

### Other limits
- A false unknown stays in compounds.csv after you reject its peaks, and keeps its neighbor `UNRESOLVED`. Delete its row, or review with the original list.
- A peak that's just beyond a compound's tolerance in every run gets no column if that compound is nearly always absent. The compound is `DOUBTFUL` instead.
- A measured peak can't be confirmed if its time, before correction, is more than `--drift` from its compound's.
- Any file with `time` and `area` is accepted as a run, even the verdicts' file or a link to another run. A link makes that run's one-off peaks recur.
- A file name that isn't UTF-8 gives a garbled sample name, with no warning.
- An empty `--out` folder is replaced, and loses its group, so colleagues may be unable to read the results.

## Output
`--out` has to be a new or empty folder. It gets:
- **table.csv**, as above.
- **peaks.csv**, with one row for every source peak: its line, time, area, corrected time and status, and its compound or the candidates for it. Besides `measured`, `unresolved`, `doubtful` and `uncorrected`, a status can be `unassigned` (an unknown that didn't recur), `zero_area`, `noise`, `confirmed` or `rejected`.
- **report.txt**, which lists the runs lacking references, merged peaks, doubtful matches, new unknowns and, with `--verdicts`, the verdicts. With `--noise`, it counts the noise, and lists the cells that only noise could fill.
- **compounds.csv**, which is your list with the new unknowns added. Pass it as the next batch's `--compounds`, and they keep their names.

The exit code is 0 if the results were saved, even with findings, 2 for a bad option or input, and 3 if they couldn't be saved. 500 runs of 1,000 peaks take about a second, or two with a verdict on every peak.

## What's proved
These hold for every batch that isn't refused, from the peaks, compounds and verdicts that were read to the text of each cell. They don't rule out a panic, or a loop that never ends.

**They all take the found references on trust.** It isn't proved that the right peak is taken for a reference, or that a clear one is found at all, unless you confirm it. A wrong one shifts the run's corrected times, and can give a false area or a false `ND` that meets every rule below. "Limits that remain" has such cases.

An *open* peak is one that isn't zero, noise, confirmed or rejected. A peak is *marked* with a compound if peaks.csv gives that as its compound or one of its candidates.

**Drift**
- Each listed reference is looked for in each run. It's only found at a peak that's confirmed as it, or an open one that's within `--drift` and has its `min_area`. It's only called missing if there's no such peak.
- A found reference is corrected to exactly its listed time. Any other corrected time is on the straight line between the found references around it, or through the outermost two, to six places. A single reference gives a constant shift.
- Correction never reverses two peaks, and a run with all its references has every peak corrected, up to twice the tolerance beyond their reach and no further.

**Verdicts**
- A confirmed peak's whole area is in its compound's cell. Any other area in the table is that of a peak with no verdict, so never a rejected or a mixed one's.
- A peak is `confirmed` or `rejected` just if its verdict says so, and no other peak is marked with a confirmed compound.
- A confirmed peak isn't zero, is within `--drift` of its compound and has a corrected time. A confirmed reference is found at that peak.
- Of two peaks that have areas in the table, the earlier never has the later-listed compound, and no peak is measured across a confirmed one.
- Reading the verdicts loses no peak, and changes no time or area.
- Once the files are read and each verdict has found its peak, a batch that confirms no peak is never refused.

**Noise**
- Setting noise aside loses no peak, and changes no time, area or verdict. A peak is `noise` just if its area is below the limit and isn't zero, and it's neither confirmed nor rejected.
- No area in the table is noise's, and no reference is found at noise.
- Noise alone never makes a column: each new unknown's time comes from an open peak. That noise doesn't count toward `--min-runs` is only tested.
- Once the other peaks are matched, corrected noise changes just the `ND` cells within twice the tolerance of it. Such a cell is `UNRESOLVED` if one noise peak is that close to it and to another of them, and otherwise `DOUBTFUL`.
- The search for the cells that only noise could fill finds just those cells, each with just the noise that's within twice the tolerance. Any other `DOUBTFUL` or `UNRESOLVED` cell has a doubtful or unresolved peak that's marked with its compound. Writing them in the report is only tested.

**Matching**
- Measured peaks are in the same order as their compounds, by the instrument's own times, and no compound gets two.
- A measured peak has a corrected time within the tolerance of its compound, and its area isn't zero. No other compound is listed at that compound's time, unless it's confirmed.
- No peak is measured as an unknown while it has a rival. A measured peak that's within the tolerance of no named compound is within the tolerance of no second unknown either, unless that's confirmed.
- An open, corrected peak is marked with every compound within twice the tolerance. It can only leave one out if that's confirmed, or if another peak within the tolerance is marked with it. That other peak may itself be unresolved, so it isn't proved that a measured peak hides no neighbor.
- No open peak is marked with a compound that's further away, and one that's marked with two compounds is unresolved.
- A clear peak does get measured, or if it's mixed, is unresolved with that one candidate. A peak is clear if:
  - it's the only open, corrected peak within the tolerance of a compound, and no other compound is within twice the tolerance of it
  - it has no rival, if that compound is an unknown
  - that compound is within the references' reach and outside any uncorrected stretch, and isn't confirmed, across a confirmed peak or listed at a lacking reference's time
  - no found reference is at the peak, at the compound or between them, unless the two have the same time

**The table and the ledger**
- A measured or confirmed peak's area is in its compound's cell, as the instrument wrote it, and no cell has any other area. None reads as zero.
- All of a merged peak's compounds are `UNRESOLVED`. A doubtful peak's compound is `DOUBTFUL`, unless it's in a merged peak too. Neither word appears without such a peak, or noise as above.
- A cell is only `ND` if no open peak or noise is within twice the tolerance of its compound. A peak with no corrected time is placed by the found references' line for this.
- No cell is an area or `ND` between a lacking reference and the nearest found one on either side, or beyond the references' reach. Nor is the lacking reference's own.
- Elsewhere, a cell is only `UNCORRECTED` if a peak with no corrected time keeps it from being `ND`, or a lacking reference is listed at its time.
- `references_lacking` counts every reference that wasn't found, for whatever reason.
- A run's ledger has exactly one row for each peak, with its line, time and area unchanged, and the status, compound and candidates that the matching gave it. Noise's candidates are only tested.

**Files**
- The program only writes files by one save of a whole folder. Once the options are accepted, the exit code is 0 if that save succeeded, and only then.
- A new unknown's time is in the range that the next batch accepts.
- Running the same peaks, verdicts and options again, with the list of compounds that they gave, has the same result for every peak and cell, and finds no new unknown. Writing that list to compounds.csv and reading it back is only tested. So is that the verdicts are accepted again, and that their order doesn't matter.

## What's checked as it runs
- That the references in use are in order, that no sum of times overflows, and that the folder that's saved is `--out`.

## What's only tested
- Reading the options and the files, handing each to the right stage, and writing the rows out as CSV, with the headers and the ledger's corrected times. That the folder appears whole and overwrites nothing, even after a crash.
- That each row of the verdicts reaches the peak that it names, and that the batch is refused in just the cases above. That a rejected peak leaves the others as a zero would, and a mixed one as no verdict would. That a confirmed peak counts toward no unknown, and that the other references fit a confirmed one.
- That noise leaves the other peaks and the columns as a zero would, that it's counted, and that no peak is noise without the option.
- Which of the peaks that could be a reference is taken for it, if any. The choice is compared with trying every possibility, and has to stand without the lacking references. That a peak which looks like a neighbor, listed or newly discovered, is refused. The search for such a neighbor is proved, but not that it's run on the right time and compounds, or that its answer is obeyed.
- Which peaks fall in an uncorrected stretch.
- That order settles all that it can among close compounds, and no more, so that neither half of a split peak is picked as the compound. The pairing is compared with trying every possibility.
- Finding and naming unknowns, and that no recurring peak is left unassigned. That a steady unknown among one-off peaks keeps to one column, and shares it with none of them.
- That the order of the files changes no name or cell, and nor does the order of their rows.
- The report. In drawn batches, its merged peaks and doubtful matches have to be just the ledger's, and its runs lacking references just those with a lacking reference, an `UNCORRECTED` cell or an `uncorrected` peak. Each `DOUBTFUL` or `UNRESOLVED` cell has to have a line, and the cells that only noise could fill have to be just the ledger's candidates for noise.
- That the results are the true amounts. Whole batches are compared with a simulated instrument, whose drift is straight, or bends at each of four references that have a `min_area` and are sometimes lacking. Other drawn runs lose a reference that has large neighbors, crowd both ends of the reach, or have verdicts or noise.
