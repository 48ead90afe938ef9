// The CSV files that the program writes.
import csv
import ./runs { Run }

// Accounts for every source peak, with one row each.
pub fn peak_ledger(all_runs: [Run]) -> Text {
  var writer = csv.Writer.for_programs(',', line_ending: :lf)
  writer.write_row(["sample", "line", "time", "area"])
  for run in all_runs {
    for peak in run.peaks {
      writer.write_row([run.sample, "{peak.line}", peak.time_text, peak.area.text])
    }
  }

  writer.take_text()
}
