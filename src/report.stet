// Tells the analyst what needs a second look.
import ./batch { Batch, MatchedRun }
import ./cells
import ./compounds { Catalog }
import ./matching { Outcome }
import ./quantities { format_time }
import ./references { Search }
import ./runs { Peak, Ruling }

// `unlisted` is how many more the heading counts than are listed below it.
data Section { title: Text, findings: List<Text> = [], unlisted: Int = 0 }

pub type Report { totals: Text, sections: List<Section> }

fn reference_problem(search: Search) -> Text? {
  claim (result is none) == (search.sighting is :found(_))

  reference = search.reference.describe()
  match search.sighting {
    :found(_) => none
    :missing => "{reference} is missing"
    :uncertain([only]) => "{reference} at {format_time(only)} doesn't fit with the other references"
    :uncertain(times) =>
      "{reference} could be at {times.map(time => format_time(time)).join(" or ")}"
    :lookalike(time, neighbor) =>
      "{reference} at {format_time(time)} may be {neighbor.describe()} instead"
  }
}

// If only some of the crowded references have no min_area, this says which.
fn min_area_advice(searches: [Search]) -> Text {
  crowded = searches.filter(search => search.sighting is :uncertain([_, _, ..]) | :lookalike(_, _))
  names = crowded
    .filter(search => not search.reference.has_min_area())
    .map(search => search.reference.name)
  if names.is_empty() { return "" }
  which = if names.size == crowded.size { "the reference" } else { names.join(" and ") }
  " A min_area for {which} may settle it."
}

fn lacking_references(run: MatchedRun) -> Text? {
  claim (result is none) == every search in run.searches { search.sighting is :found(_) }

  problems = run.searches.filter_map(search => reference_problem(search))
  if problems.is_empty() { return none }
  uncorrected = run.outcomes.count(outcome => outcome is :uncorrected)
  effect = if problems.size == run.searches.size {
    "Nothing was matched"
  } else {
    "The other references were used, which left {uncorrected.with_noun("peak", "peaks")} uncorrected"
  }

  "{problems.join("; ")}. {effect}.{min_area_advice(run.searches)}"
}

// Returns none unless the references' reach is the reason that a cell or a peak is uncorrected.
fn short_reach(run: MatchedRun, catalog: Catalog) -> Text? {
  (low, high) = try run.correction.reach()
  has_lost_cell = any at, cell in run.row {
    time = catalog.compounds[at].time
    cell is :uncorrected and run.correction.is_shielded(time) and not run.correction.covers(time)
  }

  has_lost_peak = any at, peak in run.source.peaks {
    run.outcomes[at] is :uncorrected and run.correction.estimate(peak.time) is not none
  }

  if not has_lost_cell and not has_lost_peak { return none }
  "The references only reach from {format_time(low)} to {format_time(high)}, "
    + "and what lies beyond is uncorrected."
}

// A run has one line at most, whatever left it uncorrected.
fn reference_finding(run: MatchedRun, catalog: Catalog) -> Text? {
  reasons = [lacking_references(run), short_reach(run, catalog)].filter_map(reason => reason)
  if reasons.is_empty() { none } else { "{run.source.sample}: {reasons.join(" ")}" }
}

// Returns a line for each peak whose outcome is selected.
fn peak_findings(results: Batch, is_selected: fn(Outcome) -> Bool) -> List<Text> {
  var findings = List<Text>()
  for run in results.runs {
    for at, outcome in run.outcomes {
      if is_selected(outcome) { findings.push(describe_peak(run, at, results.catalog)) }
    }
  }

  findings
}

fn describe_peak(run: MatchedRun, at: Size, catalog: Catalog) -> Text {
  peak = run.source.peaks[at]
  corrected = run.correction.correct(peak.time) else panic("a peak with candidates was corrected")
  candidates = run.outcomes[at].candidates().map(each => catalog.compounds[each].describe())
  doubt = match candidates {
    [only] if run.outcomes[at] is :unresolved(_) => "could cover {only} and another compound"
    [only] => "could be {only}"
    else => "could cover {candidates.join(" and ")}"
  }

  "{name_peak(run, peak)} (corrected to {format_time(corrected)}) {doubt}."
}

fn name_peak(run: MatchedRun, peak: Peak) -> Text {
  "{run.source.sample}, line {peak.line}: the peak at {peak.time_text}"
}

// Returns a line for each of the run's cells that would be ND but for noise.
fn noise_findings(run: MatchedRun, catalog: Catalog) -> List<Text> {
  peaks = run.source.peaks
  var findings = List<Text>()
  for at, noise in cells.noise_by_compound(run.outcomes, catalog) {
    if noise.is_empty() { continue }
    places = noise.map(i => "{peaks[i].time_text} (line {peaks[i].line})").join(" or ")
    compound = catalog.compounds[at].describe()
    findings.push("{run.source.sample}: {compound} could be the noise at {places}.")
  }

  findings
}

fn describe_ruling(ruling: Ruling) -> Text {
  match ruling {
    :confirmed(compound) => "confirmed as {compound.name}"
    :rejected => "rejected"
    :mixed => "mixed"
  }
}

fn verdict_findings(run: MatchedRun) -> List<Text> {
  run.source.peaks.filter_map(peak => {
    peak.verdict.map(verdict => "{name_peak(run, peak)} is {describe_ruling(verdict.ruling)}.")
  })
}

fn totals(results: Batch) -> Text {
  peaks = results.runs.sum(run => run.outcomes.size).with_noun("peak", "peaks")
  measured =
    results.runs.sum(run => run.outcomes.count(outcome => outcome is :measured(_) | :confirmed(_)))
  unassigned = results.runs.sum(run => run.outcomes.count(outcome => outcome is :unassigned))
  runs = results.runs.size.with_noun("run", "runs")
  "{runs}, {peaks}: {measured.with_commas()} measured, "
    + "{unassigned.with_commas()} not assigned to any compound"
}

pub fn Report.new(results: Batch) -> Report {
  Report {
    totals: totals(results),
    sections: [
      Section {
        title: "Runs lacking references",
        findings: results.runs.filter_map(run => reference_finding(run, results.catalog)),
      },
      Section {
        title: "Merged peaks, left unresolved",
        findings: peak_findings(results, outcome => outcome is :unresolved(_)),
      },
      Section {
        title: "Doubtful matches",
        findings: peak_findings(results, outcome => outcome is :doubtful(_)),
      },
      Section { title: "New unknowns", findings: results.discovered.map(each => each.describe()) },
    ],
  }
}

// There's too much noise to list, so it's only counted, unless it leaves a cell open.
pub fn Report.add_noise(edit self, results: Batch) {
  unlisted = results.runs.sum(run => run.outcomes.count(outcome => outcome is :noise(_)))
  @sections.push(Section { title: "Noise peaks", unlisted })

  findings = results.runs.flat_map(run => noise_findings(run, results.catalog))
  @sections.push(Section { title: "Cells that only noise could fill", findings })
}

// Ends the report with the batch's verdicts, in the ledger's order.
pub fn Report.add_verdicts(edit self, results: Batch) {
  findings = results.runs.flat_map(run => verdict_findings(run))
  @sections.push(Section { title: "Verdicts", findings })
}

fn Section.heading(self) -> Text { "{@title}: {(@findings.size + @unlisted).with_commas()}\n" }

// Has just the counts, for the terminal.
pub fn Report.summary(self) -> Text {
  "{@totals}\n" + @sections.map(section => section.heading()).join("")
}

pub fn Report.full_text(self) -> Text {
  var text = "{@totals}\n"
  for section in @sections {
    text.add("\n{section.heading()}")
    for finding in section.findings { text.add("  {finding}\n") }
  }

  text
}
