// Reads the analyst's verdicts, and puts each on the peak that it names.
import unicode
import ./compounds { Catalog, Compound }
import ./runs { Ruling, Run, Verdict }
import ./sheets { Row }

// `named` has each listed compound, by the key of its name.
fn parse_ruling(row: Row, named: Map<Text, Compound>) -> Ruling {
  key = unicode.name_key(row.text("verdict"))
  ruling: Ruling = match key {
    "reject" => :rejected
    "mixed" => :mixed
    else => return :confirmed(
      named.get(key) else fail row.invalid_cell("verdict", "a listed compound, reject or mixed")
    )
  }

  if named.get(key) is some(compound) {
    fail row.invalid("\"{key}\" is a verdict, but there's also a compound called {compound.name}")
  }

  ruling
}

// Returns the positions of the run and the peak that a row names.
fn find_peak(row: Row, sources: [Run], by_sample: Map<Text, List<Int>>) -> (Int, Int) {
  sample = row.text("sample")
  namesakes = by_sample.get(sample) else fail row.invalid_cell("sample", "one of this batch's")
  (time, area) = (row.time("time"), row.area("area"))
  fitting = namesakes.flat_map(run => sources[run].find_peaks(time, area).map(at => (run, at)))
  [only] = fitting else {
    count = if fitting.is_empty() { "no peak" } else { "{fitting.size} peaks" }
    fail row.invalid("{sample} has {count} at {row.text("time")} with an area of {area.text}")
  }

  only
}

// The two runs differ in nothing but their verdicts.
spec fn has_same_peaks(a: Run, b: Run) -> Bool {
  a.sample == b.sample and a.peaks.size == b.peaks.size and every at, peak in a.peaks {
    other = b.peaks[at]
    peak.line == other.line
      and peak.time == other.time
      and peak.time_text == other.time_text
      and identical(peak.area, other.area)
  }
}

pub fn apply(text: Str, take sources: List<Run>, listed: Catalog) -> List<Run> {
  // No verdict loses a peak, or changes one.
  claim if succeeds {
    result.size == (old sources).size
      and every at, run in result { has_same_peaks(run, (old sources)[at]) }
  }

  named = Map.of(listed.compounds, compound => (unicode.name_key(compound.name), compound))

  // A cell is read without the spaces around it, which a file's name may have.
  by_sample = List
    .filled_by(sources.size, at => at)
    .group_by(at => { Text(unicode.trim(sources[at].sample)) })

  for row in sheets.read_rows(text, ["sample", "time", "area", "verdict"]) {
    if row.text("verdict").is_empty() { continue }
    (run, at) = find_peak(row, sources, by_sample)
    if sources[run].peaks[at].verdict is some(earlier) {
      fail row.invalid("the peak already has a verdict, on line {earlier.line}")
    }

    sources[run].give_verdict(at, Verdict { line: row.line, ruling: parse_ruling(row, named) })
  }

  sources
}
