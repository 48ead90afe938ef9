// The report, the table and the ledger are written apart, and have to tell the same story.
import csv
import /src/batch { Batch }
import /src/report
import /src/tables
import ./outputs { LedgerRow, Outputs }

// A row of compounds.csv.
data Column { name: Text, time: Text }

Column is csv.Csv

fn Column.describe(self) -> Text { "{@name} ({@time})" }

// Returns the findings under one of the report's headings, which has to count them.
fn section(report_text: Str, title: Str) -> List<Text> {
  lines = report_text.lines()
  start = lines.find_where(line => line.starts_with("{title}: ")) else panic("it has every heading")
  below = lines[start + 1..]
  findings = below[..below.find_where(line => line.is_empty()) else below.size]
  expect lines[start] == "{title}: {findings.size.with_commas()}"
  findings.map(line => Text(line.trim()))
}

// Returns what the report should say of each of these peaks.
fn findings_for(peaks: [LedgerRow], verb: Str, columns: [Column]) -> List<Text> {
  described = Map.of(columns, column => (column.name, column.describe()))
  peaks.map(peak => {
    candidates = peak.candidates.split_text(" | ").map(name => described[name]).join(" and ")
    is_mixed = peak.status == "unresolved" and not peak.candidates.has('|')
    more = if is_mixed { " and another compound" } else { "" }
    place = "{peak.sample}, line {peak.line}: the peak at {peak.time}"
    "{place} (corrected to {peak.corrected_time}) {verb} {candidates}{more}."
  })
}

fn expect_totals_agree(written: Outputs, report_text: Str) {
  measured = written.ledger.count(peak => peak.has_area()).with_commas()
  unassigned = written.with_status("unassigned").size.with_commas()
  expect report_text.lines()[0].ends_with(
    "{written.ledger.size.with_noun("peak", "peaks")}: {measured} measured, "
      + "{unassigned} not assigned to any compound"
  )
}

// A run is listed once if any of it is uncorrected, with each reference that it lacks.
fn expect_uncorrected_runs_reported(written: Outputs, report_text: Str) {
  flawed = written.rows.filter(row => {
    row.references_lacking != "0"
      or row.cells.has("UNCORRECTED")
      or written.peaks_of(row.sample).any(peak => peak.status == "uncorrected")
  })

  counts = section(report_text, "Runs lacking references").map(line => {
    lacking = if line.contains(": The references only") { 0 } else { line.split(';').count() }
    "{line.cut(':').0},{lacking}"
  })

  expect counts == flawed.map(row => "{row.sample},{row.references_lacking}")
}

fn expect_unsettled_peaks_reported(written: Outputs, columns: [Column], report_text: Str) {
  expect section(report_text, "Merged peaks, left unresolved")
    == findings_for(written.with_status("unresolved"), "could cover", columns)
  expect section(report_text, "Doubtful matches")
    == findings_for(written.with_status("doubtful"), "could be", columns)
}

// These batches list no unknown, so each one is new.
fn expect_unknowns_reported(columns: [Column], report_text: Str) {
  expect section(report_text, "New unknowns")
    == columns
      .filter(column => column.name.starts_with("unknown_"))
      .map(column => column.describe())
}

fn expect_noisy_cells_reported(written: Outputs, columns: [Column], report_text: Str) {
  var findings = List<Text>()
  for row in written.rows {
    noise = written.peaks_of(row.sample).filter(peak => peak.status == "noise")
    for column in columns {
      places = noise
        .filter(peak => peak.has_candidate(column.name))
        .map(peak => "{peak.time} (line {peak.line})")
      if places.is_empty() { continue }
      findings.push(
        "{row.sample}: {column.describe()} could be the noise at {places.join(" or ")}."
      )
    }
  }

  expect section(report_text, "Cells that only noise could fill") == findings
}

fn expect_unsettled_cells_reported(written: Outputs, columns: [Column], report_text: Str) {
  for row in written.rows {
    doubts = report_text.lines().filter(line => {
      (line.starts_with("  {row.sample}, ") or line.starts_with("  {row.sample}: "))
        and line.contains(" could ")
    })

    for at, cell in row.cells {
      if cell == "DOUBTFUL" or cell == "UNRESOLVED" {
        expect doubts.any(line => line.contains(" {columns[at].describe()}"))
      }
    }
  }
}

// Noise shows that it could cover two compounds by its candidates alone.
fn is_merged(peak: LedgerRow) -> Bool { peak.status == "unresolved" or peak.candidates.has('|') }

fn expect_cells_follow_ledger(written: Outputs) {
  for row in written.rows {
    peaks = written.peaks_of(row.sample)
    for at, name in written.columns {
      cell = row.cells[at]
      naming = peaks.filter(peak => peak.compound == name or peak.has_candidate(name))
      expect match naming {
        [] => cell == "ND" or cell == "UNCORRECTED"
        [only] if only.has_area() => cell == only.area
        else => cell == if naming.any(peak => is_merged(peak)) { "UNRESOLVED" } else { "DOUBTFUL" }
      }
    }
  }
}

pub fn expect_results_agree(results: Batch) {
  written = Outputs(results)
  columns = csv.decode<Column>(tables.compound_list(results.catalog), ',')
  var findings = report.Report(results)
  findings.add_noise(results)
  report_text = findings.full_text()

  expect columns.map(column => column.name) == written.columns
  expect_cells_follow_ledger(written)
  expect_totals_agree(written, report_text)
  expect_uncorrected_runs_reported(written, report_text)
  expect_unsettled_peaks_reported(written, columns, report_text)
  expect_unknowns_reported(columns, report_text)
  expect_noisy_cells_reported(written, columns, report_text)
  expect_unsettled_cells_reported(written, columns, report_text)
}
