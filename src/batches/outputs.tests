// Runs a batch from the text of its inputs, and reads the text of its outputs back by their
// headings.
import csv
import /src/batch { Batch, Settings }
import /src/compounds
import /src/quantities { Time }
import /src/references
import /src/runs { Run }
import /src/tables
import /src/verdicts

pub const usual = Settings {
  limits: references.Limits { drift: 0.5, stretch: 10 },
  tolerance: 0.05,
  min_runs: 2,
}

pub fn thousandths(count: Int) -> Time { Time.units(count * 1000) }

// Each sample is named for its position.
pub fn samples(peak_lists: [Text]) -> List<Run> {
  List.filled_by(peak_lists.size, at => runs.parse("{at}", peak_lists[at]))
}

pub fn results_of(known: Str, peak_lists: [Text]) -> Batch {
  batch.process(samples(peak_lists), compounds.parse(known), usual)
}

// A row of the verdicts. `run` is its sample's position.
pub data VerdictRow { run: Int, time: Text, area: Text, word: Text }

pub fn reviewed(known: Str, peak_lists: [Text], rows: [VerdictRow], noise: F64? = none) -> Batch {
  listed = compounds.parse(known)
  lines = rows.map(row => "{row.run},{row.time},{row.area},{row.word}\n")
  var sources =
    verdicts.apply("sample,time,area,verdict\n" + lines.join(""), samples(peak_lists), listed)
  if noise is some(limit) {
    for edit source in sources { source.set_noise_aside(limit) }
  }

  batch.process(sources, listed, usual)
}

// A row of peaks.csv. It's declared apart from the program's own, so that it checks the headings.
pub data LedgerRow {
  sample: Text,
  line: Int,
  time: Text,
  area: Text,
  corrected_time: Text,
  status: Text,
  compound: Text,
  candidates: Text,
}

pub LedgerRow is csv.Csv

fn time_in(cell: Str) -> Time {
  quantities.parse_time(cell) else panic("the cell has a time")
}

pub fn LedgerRow.observed(self) -> Time { time_in(@time) }

pub fn LedgerRow.is_corrected(self) -> Bool { @corrected_time != "" }

pub fn LedgerRow.corrected(self) -> Time { time_in(@corrected_time) }

// Whether its area belongs in the table.
pub fn LedgerRow.has_area(self) -> Bool { @status == "measured" or @status == "confirmed" }

pub fn LedgerRow.has_candidate(self, name: Str) -> Bool { @candidates.split_text(" | ").has(name) }

// A row of table.csv, with a cell for each compound.
pub data TableRow { sample: Text, references_lacking: Text, cells: List<Text> }

// `columns` has the names of the table's compounds.
pub data Outputs { columns: List<Text>, rows: List<TableRow>, ledger: List<LedgerRow> }

pub fn Outputs.new(results: Batch) -> Outputs {
  lines = csv.rows(tables.compound_table(results), ',')
  ["sample", "references_lacking", ..] = lines[0] else panic("the table starts with these columns")
  rows = lines[1..].map(line => {
    [sample, references_lacking, ..] = line else panic("each row has those columns")
    TableRow { sample, references_lacking, cells: line[2..] }
  })

  Outputs {
    columns: lines[0][2..],
    rows,
    ledger: csv.decode<LedgerRow>(tables.peak_ledger(results), ','),
  }
}

pub fn outputs_of(known: Str, peak_lists: [Text]) -> Outputs {
  Outputs(results_of(known, peak_lists))
}

pub fn Outputs.cell(self, row: TableRow, name: Str) -> Text {
  row.cells[@columns.find_where(column => column == name) else panic("each compound has a column")]
}

pub fn Outputs.peaks_of(self, sample: Str) -> List<LedgerRow> {
  @ledger.filter(peak => peak.sample == sample)
}

pub fn Outputs.with_status(self, status: Str) -> List<LedgerRow> {
  @ledger.filter(peak => peak.status == status)
}

// No two of these peaks are in different runs and within the tolerance of each other.
pub fn expect_nothing_recurs(peaks: [LedgerRow]) {
  places = peaks.map(peak => (peak.sample, peak.corrected()))
  for (sample, time) in places {
    expect places.all(((other, other_time)) => {
      other == sample or (other_time - time).abs() > usual.tolerance
    })
  }
}
