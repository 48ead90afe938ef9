// The CSV files that the program writes.
import csv
import ./batch { Batch }
import ./quantities { format_time }

// Accounts for every source peak, with one row each.
pub fn peak_ledger(results: Batch) -> Text {
  var writer = csv.Writer.for_programs(',', line_ending: :lf)
  writer.write_row(["sample", "line", "time", "area", "corrected_time"])
  for run in results.runs {
    for peak in run.source.peaks {
      corrected = run.correction.correct(peak.time).map(time => format_time(time)) else ""
      writer.write_row([
        run.source.sample,
        "{peak.line}",
        peak.time_text,
        peak.area.text,
        corrected,
      ])
    }
  }

  writer.take_text()
}
