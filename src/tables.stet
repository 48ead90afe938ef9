// The CSV files that the program writes. They're for a database, so no cell is altered for the sake
// of a spreadsheet.
import csv
import ./batch { Batch, MatchedRun }
import ./cells
import ./compounds { Catalog }
import ./matching { Outcome }
import ./quantities { format_time }

// Returns the text of one run's row: its sample, how many references it lacks, and then its cells.
fn table_row(run: MatchedRun) -> List<Text> {
  claim result.size == 2 + run.row.size and result[0] == run.source.sample
  claim result[1] == signed_decimal(run.searches.count(search => search.sighting is not :found(_)))
  claim every at, cell in run.row { cells.reads_as(cell, run.source.peaks, result[2 + at]) }

  lacking = run.searches.count(search => not search.is_found())
  labels: List<Text> = [run.source.sample, "{lacking}"]
  labels + run.row.map(cell => Text(cell.text(run.source.peaks)))
}

// Has a row for each sample and a column for each compound.
pub fn compound_table(results: Batch) -> Text {
  var writer = csv.Writer.for_programs(',', line_ending: :lf)
  writer.write_row(compounds.reserved_names + results.catalog.compounds.map(each => each.name))
  for run in results.runs { writer.write_row(table_row(run)) }
  writer.take_text()
}

fn status(outcome: Outcome) -> Str {
  match outcome {
    :measured(_) => "measured"
    :confirmed(_) => "confirmed"
    :unresolved(_) => "unresolved"
    :doubtful(_) => "doubtful"
    :unassigned => "unassigned"
    :uncorrected => "uncorrected"
    :zero_area => "zero_area"
    :noise(_) => "noise"
    :rejected => "rejected"
  }
}

data LedgerRow {
  sample: Text,
  line: Int,
  time: Text,
  area: Text,
  corrected_time: Text,
  status: Text,
  compound: Text,  // Only a measured or confirmed peak has one, so a query finds no guesses.
  candidates: Text,
}

LedgerRow is csv.Csv

// Only a measured or a confirmed peak has a compound, and only an unresolved one, a doubtful one or
// noise has candidates.
spec fn tells(row: LedgerRow, outcome: Outcome, catalog: Catalog) -> Bool {
  told = (row.status, row.compound, row.candidates)
  match outcome {
    :measured(own) => catalog.compounds.get(own) is some(compound)
      and row.status == "measured"
      and row.compound == compound.name
      and row.candidates == ""
    :confirmed(own) => catalog.compounds.get(own) is some(compound)
      and row.status == "confirmed"
      and row.compound == compound.name
      and row.candidates == ""
    :doubtful(only) => catalog.compounds.get(only) is some(compound)
      and row.status == "doubtful"
      and row.compound == ""
      and row.candidates == compound.name
    :unresolved(several) => row.status == "unresolved"
      and row.compound == ""
      and row.candidates == several.map(at => catalog.compounds.get(at)?.name else "").join(" | ")
    :unassigned => told == ("unassigned", "", "")
    :uncorrected => told == ("uncorrected", "", "")
    :zero_area => told == ("zero_area", "", "")
    :noise(several) => row.status == "noise"
      and row.compound == ""
      and row.candidates == several.map(at => catalog.compounds.get(at)?.name else "").join(" | ")
    :rejected => told == ("rejected", "", "")
  }
}

fn ledger_rows(run: MatchedRun, catalog: Catalog) -> List<LedgerRow> {
  claim result.size == run.source.peaks.size
  claim every at, peak in run.source.peaks {
    result[at].sample == run.source.sample
      and result[at].line == peak.line
      and result[at].time == peak.time_text
      and result[at].area == peak.area.text
  }

  claim every at, outcome in run.outcomes { tells(result[at], outcome, catalog) }

  List.filled_by(run.source.peaks.size, at => {
    peak = run.source.peaks[at]
    outcome = run.outcomes[at]
    LedgerRow {
      sample: run.source.sample,
      line: peak.line,
      time: peak.time_text,
      area: peak.area.text,
      corrected_time: run.correction.correct(peak.time).map(time => format_time(time)) else "",
      status: status(outcome),
      compound: if outcome is :measured(own) | :confirmed(own) {
        catalog.compounds[own].name
      } else {
        ""
      },
      candidates: outcome.candidates().map(each => catalog.compounds[each].name).join(" | "),
    }
  })
}

// Accounts for every source peak, with one row each.
pub fn peak_ledger(results: Batch) -> Text {
  var writer = csv.Writer.for_programs(',', line_ending: :lf)
  writer.write_header<LedgerRow>()
  for run in results.runs {
    for row in ledger_rows(run, results.catalog) {
      writer.write_record(row) catch _ { panic("each field of a row fits in one cell") }
    }
  }

  writer.take_text()
}

// Has the form that `compounds.parse` reads, so that the next batch can keep the same identities.
pub fn compound_list(catalog: Catalog) -> Text {
  var writer = csv.Writer.for_programs(',', line_ending: :lf)
  writer.write_row(["name", "time", "reference", "min_area"])
  for compound in catalog.compounds {
    writer.write_row([
      compound.name,
      format_time(compound.time),
      if compound.is_reference() { "yes" } else { "no" },
      if compound.role is :reference(some(least)) { least.text } else { "" },
    ])
  }

  writer.take_text()
}
