# Reviews

## 2027-01-09, after `--noise`
Two small bugs, neither of which changes a cell, and some gaps that can. Below, a peak is written `time,area`, and options have their defaults.

### What was tried
- The 32 given cases, and odd values of `--noise`, `--tolerance` and `--drift`.
- 20,000 drawn, crowded batches with ties, noise and verdicts, of which about a quarter were refused over a verdict. None panicked, hung, lost a peak or gave `ND` beside a corrected peak. Shuffling the files and rows, or rerunning with compounds.csv, changed no cell. Nor did confirming a measured peak, where that was accepted. Deleting the noise only turned cells into `ND`.
- 500 simulated batches of 20 runs, with straight drift, 20 unknowns, 40 wiggles a run and `--noise`. No area or `ND` was false, and the batches averaged exactly 20 unknown columns.
- A BOM, CRLF, stray quotes, repeated rows and headers, files cut short, pipes, links, odd file names, and peaks.csv as a peak list.
- Four saves to one folder at once, a kill during a save, and a write that fails. Each left whole results or none.
- 500 runs of 1,000 peaks, mostly wiggles, and 5,000 runs of 80. Each took under 2 seconds.

### Bugs
1. **An empty `--out` folder loses its group.**
   - Input: `mkdir -m 2770 out; chgrp users out`, and then any batch with `--out out`, run by the folder's owner, whose own group isn't `users`.
   - Right answer: the folder still belongs to `users`, or the save is refused. README.md allows an empty folder, and this is how one is set up for colleagues or a database's loader.
   - Seen: exit 0, and `drwxrws--- root users` became `drwxr-x--- root root`. The group that was given access can't read the results, and one that wasn't can. A folder of mode 750 lost its group too.
2. **A file name that isn't UTF-8 gives a garbled sample name, with no warning.**
   - Input: a good peak list named `mµ.csv` in Latin-1, which is `$'m\xb5.csv'` in bash.
   - Right answer: exit 2, as for a file whose content isn't UTF-8. The sample's name is the database's key, and has to be the file's name.
   - Seen: exit 0, and the sample in table.csv is `m` followed by the private-use character U+10FEB5.

### For the owner to decide
The program follows its written rules in each of these. The first six can give a false area or a false `ND`.
1. **A named compound still passes for a missing reference if the run is slightly stretched.** "Limits that remain" doesn't list this, and reads as if named compounds were safe. The list is IS1 2, B 5, C 7.7, IS2 8 and IS3 14, each reference with `min_area` 500. The run `2,1000 4.94,200 7.586,3000 13.76,900` is 2% short, and has lost IS2. It gives **IS2 3000, B `ND` and C `ND`, with no finding**, though the line from IS1 to IS3 puts the peaks exactly at B and C. By one reference's drift alone, C's peak is 0.114 from C, which is just past twice the tolerance. Without IS3 the cells are the same. Should IS2 be lacking here, as rules 4 and 5 suggest?
2. **`--noise` can turn a reported run into a false one.** The list is IS1 2, A 3, B 5 and IS2 8, with no `min_area`, and the run is `2,1000 3,150 5,200 8,20 8.4,60`. Without the option, IS2 is lacking and the run is reported. With `--noise 50`, it gives **IS2 60 and B `ND`**, A is doubtful, and no run lacks a reference. README.md only warns that such a reference will be missing. Should noise that could be a reference cast doubt on another peak's being it, as it does on an `ND`?
3. **The three "Limits that remain" are real,** and none gives a finding.
   - With only IS1 2, and B 20, the run `2,1000 20.18,200` (1% long) gives B `ND`.
   - With IS1 2, B 5 and IS2 8 (both 500), `2,1000 5,200 8.4,600` gives IS2 600 and B `ND`.
   - Add A 2.3 and C 8.3 to that list. Then `2.3,1000 5,200 8.3,600` gives both references an area, and A, B and C `ND`.
4. **Drift that bends between references gives `ND`.** With the list in 2, `2,1000 3.04,150 5.11,200 8,900` gives B `ND`. The only sign is one more unassigned peak in the summary. This isn't among the limits either. Should the report list unassigned peaks?
5. **An unresolved peak can clear its neighbor.** With A 5, B 5.08 and C 5.16, and no drift, the peaks `5.04,300 5.10,200` give A 300. The second peak is reported as B or C, and still counts as B's own. If it's C alone, the first is halfway between A and B and could cover both. Should rule 3 leave it unresolved?
6. **A peak list that's cut short is taken as whole,** if the cut is after its last reference. With D 9 and E 10 after IS2 8, a file that ends in `9,12` with no line ending gives D 12 and E `ND`. Should a missing last line ending be reported?
7. **Noise makes many absent compounds `DOUBTFUL`, and the report doesn't say so.** This is NOTES.md's first question. In the simulation, with 40 wiggles in 30 minutes, it was 23% of the cells that should have been `ND` (25,688 of 109,390), while no doubtful match was reported. It also kept all 25,476 real traces in corrected stretches from being `ND`. If the rule stays, should the report count these cells? SPEC.md has it report doubtful matches.
8. **A peak that's measured can't always be confirmed.** With IS1 2, IS2 8 and D 9, the run `2.3,1000 8.5,900 9.53,70` measures D. Confirming that peak as D refuses the batch, since it's more than `--drift` from 9 before it's corrected.
