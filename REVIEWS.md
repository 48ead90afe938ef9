# Reviews
Each review describes the program as it then was. The second review's three bugs and its gap 5, and the first review's gap 7, have since been dealt with as README.md says.

## 2027-01-09, second review: unknowns and the command line
Three bugs, each of which gives a false area with exit 0 and no finding for that run. The code is as in the review below, whose two bugs and eight gaps are still open. A peak is written `time,area`. Unless it says otherwise, the list is IS1 2 and IS2 8, each with `min_area` 500, every run also has `2,1000` and `8,900`, and options have their defaults.

### What was tried
- 75,000 simulated batches, compared with what the samples really held: close compounds, named and not, and steady unknowns among one-off peaks. That found bugs 1 and 2. With compounds well apart, no one-offs and a scatter of up to half the tolerance, no recurring compound had a wrong cell.
- Crowded batches, of up to 500 runs of 1,000 peaks in 30 minutes, with 40 references, `--min-runs 1`, or a tolerance of 0.001 or 0.5. The slowest took 5 seconds.
- Repeated options, their other spellings and their limits. `--out` with a long name, a final slash, or a link in its path.
- CR line endings, cells of several lines, quotes and commas in names, and unknowns at negative times.
- Carrying compounds.csv into a review and a later batch.

### Bugs
1. **Two stray peaks split a steady unknown between two columns.**
   - Input: the runs `6.48,5 6.5,800` and `6.5,810 6.52,6`.
   - Right answer: the peak that's at exactly 6.5 in both runs has one identity (SPEC.md, rule 6). Either 800 and 810 are in one column, or the cells are marked. They're marked if the list has a named compound at 6.5.
   - Seen: `unknown_6.48` has **5 and 810**, and `unknown_6.5` has **800 and 6**. All the peaks are `measured`, with no merged peak or doubtful match. Pairing close compounds by order allows this, but rule 6 comes first.
   - It's the same if `unknown_6.5` is already listed. Add 38 runs of `6.5,805`, and those four cells are still wrong, and in the only two runs that aren't reported.
   - It's common. In batches of 20 runs with 20 steady unknowns in 30 minutes, it hit 100 of 1,000 batches with 3 one-off peaks a run, and 667 with 10. `--noise` only sets aside those that are small enough.
2. **An earlier one-off peak takes an unknown's cell, and the recurring peak is left unassigned.**
   - Input: the runs `6.45,5 6.501,800` and `6.5,790`.
   - Right answer: 800 and 790, which are 0.001 apart, share a column, or the cells are marked. By rule 6 no recurring peak is unassigned. The mirror image, `6.499,800 6.55,5` and `6.5,790`, does give 800 and 790.
   - Seen: the one column is `unknown_6.45`, with **5** and 790. The peak of 800 is `unassigned`, and there's no merged peak or doubtful match.
   - With three runs, `6.5,800`, `6.42,1 6.499,801` and `6.41,2 6.45,3 6.501,802`, the peak that's in all of them gets no column at its own time. `unknown_6.45` has 801 and **3**, and 802 is `unassigned`.
3. **If `--verdicts` is given twice, the first file is dropped without a word.**
   - Input: add A 3 and B 5 to the list. a.csv has `3,15 5,20`. v1.csv has the verdict `a,3,15,reject`, and v2.csv has `a,5,20,reject`. Pass `--verdicts v1.csv --verdicts v2.csv`, as after two rounds of review.
   - Right answer: A and B are both `ND`, or exit 2. By rule 11, every verdict is obeyed or nothing is saved.
   - Seen: exit 0, and **A is 15**, the rejected peak's area. The only sign is `Verdicts: 1`. A repeated `--compounds` is accepted too.

### For the owner to decide
1. **A stray peak beside a merged one gets it measured.** With A 5 and B 5.08, the run `5.04,500 5.12,3` gives A 500 and B 3, with no finding. That's the rule about order, but the first peak is halfway between the two, and could cover both. Should order settle this when a peak fits both compounds?
2. **A false unknown outlives its review.** With A 3, two runs of `2.98,7 3.03,8` and three of `3,15` give `unknown_3.03`, and A is `UNRESOLVED` in all five. Reject the two peaks at 2.98, and rerun with the batch's compounds.csv, as README.md shows. A is still `UNRESOLVED` in all five, and so is a clean peak at 3 in a later batch. With the original list, the same verdicts measure all five. Should README.md say to delete such a row?
3. **Rejecting an impurity in one run can get it measured in another.** With A 5, two runs of `5,20 5.04,300` and one of `5.04,310` are all `UNRESOLVED`. Reject the first run's peak at 5.04, and rerun with the original list. The unknown no longer recurs, and the third run has A 310, with no finding. Should a rejected peak still cast doubt on other runs?
4. **A peak that's in every run can have no column.** With A 5, one run of `5,20 5.07,300` and 99 of `5.07,300` give no unknown. A is `DOUBTFUL` 99 times, and the first run's peak at 5.07 is `unassigned`, which README.md calls "an unknown that didn't recur". Does it recur in the sense of rule 6?
5. **A misspelled `min_area` heading is ignored,** like any other column. With the heading `Min Area`, and A 3 and B 5, a run of just `2,1000 3,15 5,20 8.4,3` gives IS2 3 and B `ND`, and lacks no reference. Spelled right, the run is reported. Should the report name the list's unused columns? compounds.csv drops them too.
6. **Ditto marks in an unused column swallow a peak.** Under `time,area,note`, the rows `3,15,"` and `5,20,"` are one row of valid CSV. So the peak at 5 isn't in peaks.csv, and B 5 is `ND`. Should a peak list's cell be allowed to span lines?
7. **A file can be a run by mistake.** A run and a link to it are two samples, so each of its one-off peaks becomes an unknown. The verdicts' own file is accepted as a run too, as when `*.csv` matches it, and gets a row in the table. Should either be refused?

## 2027-01-09, after `--noise`
Two small bugs, neither of which changes a cell, and some gaps that can. Below, a peak is written `time,area`, and options have their defaults.

### What was tried
- The 32 given cases, and odd values of `--noise`, `--tolerance` and `--drift`.
- 20,000 drawn, crowded batches with ties, noise and verdicts, of which about a quarter were refused over a verdict. None panicked, hung, lost a peak or gave `ND` beside a corrected peak. Shuffling the files and rows, or rerunning with compounds.csv, changed no cell. Nor did confirming a measured peak, where that was accepted. Deleting the noise only turned cells into `ND`.
- 500 simulated batches of 20 runs, with straight drift, 20 unknowns, 40 wiggles a run and `--noise`. No area or `ND` was false, and the batches averaged exactly 20 unknown columns.
- A BOM, CRLF, stray quotes, repeated rows and headers, files cut short, pipes, links, odd file names, and peaks.csv as a peak list.
- Four saves to one folder at once, a kill during a save, and a write that fails. Each left whole results or none.
- 500 runs of 1,000 peaks, mostly wiggles, and 5,000 runs of 80. Each took under 2 seconds.

### Bugs
1. **An empty `--out` folder loses its group.**
   - Input: `mkdir -m 2770 out; chgrp users out`, and then any batch with `--out out`, run by the folder's owner, whose own group isn't `users`.
   - Right answer: the folder still belongs to `users`, or the save is refused. README.md allows an empty folder, and this is how one is set up for colleagues or a database's loader.
   - Seen: exit 0, and `drwxrws--- root users` became `drwxr-x--- root root`. The group that was given access can't read the results, and one that wasn't can. A folder of mode 750 lost its group too.
2. **A file name that isn't UTF-8 gives a garbled sample name, with no warning.**
   - Input: a good peak list named `mµ.csv` in Latin-1, which is `$'m\xb5.csv'` in bash.
   - Right answer: exit 2, as for a file whose content isn't UTF-8. The sample's name is the database's key, and has to be the file's name.
   - Seen: exit 0, and the sample in table.csv is `m` followed by the private-use character U+10FEB5.

### For the owner to decide
The program follows its written rules in each of these. The first six can give a false area or a false `ND`.
1. **A named compound still passes for a missing reference if the run is slightly stretched.** "Limits that remain" doesn't list this, and reads as if named compounds were safe. The list is IS1 2, B 5, C 7.7, IS2 8 and IS3 14, each reference with `min_area` 500. The run `2,1000 4.94,200 7.586,3000 13.76,900` is 2% short, and has lost IS2. It gives **IS2 3000, B `ND` and C `ND`, with no finding**, though the line from IS1 to IS3 puts the peaks exactly at B and C. By one reference's drift alone, C's peak is 0.114 from C, which is just past twice the tolerance. Without IS3 the cells are the same. Should IS2 be lacking here, as rules 4 and 5 suggest?
2. **`--noise` can turn a reported run into a false one.** The list is IS1 2, A 3, B 5 and IS2 8, with no `min_area`, and the run is `2,1000 3,150 5,200 8,20 8.4,60`. Without the option, IS2 is lacking and the run is reported. With `--noise 50`, it gives **IS2 60 and B `ND`**, A is doubtful, and no run lacks a reference. README.md only warns that such a reference will be missing. Should noise that could be a reference cast doubt on another peak's being it, as it does on an `ND`?
3. **The three "Limits that remain" are real,** and none gives a finding.
   - With only IS1 2, and B 20, the run `2,1000 20.18,200` (1% long) gives B `ND`.
   - With IS1 2, B 5 and IS2 8 (both 500), `2,1000 5,200 8.4,600` gives IS2 600 and B `ND`.
   - Add A 2.3 and C 8.3 to that list. Then `2.3,1000 5,200 8.3,600` gives both references an area, and A, B and C `ND`.
4. **Drift that bends between references gives `ND`.** With the list in 2, `2,1000 3.04,150 5.11,200 8,900` gives B `ND`. The only sign is one more unassigned peak in the summary. This isn't among the limits either. Should the report list unassigned peaks?
5. **An unresolved peak can clear its neighbor.** With A 5, B 5.08 and C 5.16, and no drift, the peaks `5.04,300 5.10,200` give A 300. The second peak is reported as B or C, and still counts as B's own. If it's C alone, the first is halfway between A and B and could cover both. Should rule 3 leave it unresolved?
6. **A peak list that's cut short is taken as whole,** if the cut is after its last reference. With D 9 and E 10 after IS2 8, a file that ends in `9,12` with no line ending gives D 12 and E `ND`. Should a missing last line ending be reported?
7. **Noise makes many absent compounds `DOUBTFUL`, and the report doesn't say so.** This is NOTES.md's first question. In the simulation, with 40 wiggles in 30 minutes, it was 23% of the cells that should have been `ND` (25,688 of 109,390), while no doubtful match was reported. It also kept all 25,476 real traces in corrected stretches from being `ND`. If the rule stays, should the report count these cells? SPEC.md has it report doubtful matches.
8. **A peak that's measured can't always be confirmed.** With IS1 2, IS2 8 and D 9, the run `2.3,1000 8.5,900 9.53,70` measures D. Confirming that peak as D refuses the batch, since it's more than `--drift` from 9 before it's corrected.
