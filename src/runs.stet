// A run is one sample's trip through the instrument, and has one peak list.
import ./quantities { Area, Time }
import ./sheets

// `line` and `time_text` are as in the source file, so that a peak can be traced back to it.
pub data Peak { line: Size, time: Time, time_text: Text, area: Area }

pub type Run { pub readonly sample: Text, pub readonly peaks: List<Peak> }
  claim every i in 0..@peaks.size {
    every j in i..@peaks.size { @peaks[i].time <= @peaks[j].time }
  }

pub fn Run.new(sample: Str, peaks: [Peak]) -> Run {
  claim is_permutation(result.peaks, peaks)

  Run { sample, peaks: peaks.sorted_by(peak => peak.time) }
}

pub fn parse(sample: Str, text: Str) -> Run {
  peaks = sheets.read_rows(text, ["time", "area"]).map(row => Peak {
    line: row.line,
    time: row.time("time"),
    time_text: row.text("time"),
    area: row.area("area"),
  })

  Run(sample, peaks)
}

// A sample is named after its file, without the folder or the extension.
pub fn sample_name(path: Str) -> Str {
  file = path.cut_last('/').1 else path
  (stem, extension) = file.cut_last('.')
  if extension is none or stem.is_empty() { file } else { stem }
}
