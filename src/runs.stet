// A run is one sample's trip through the instrument, and has one peak list.
import ./compounds { Catalog, Compound }
import ./quantities { Area, Time }
import ./sheets

// What the analyst says that a peak is.
pub type Ruling = confirmed(Compound) | rejected | mixed

// `line` is in the file of verdicts.
pub data Verdict { line: Size, ruling: Ruling }

// `line` and `time_text` are as in the source file, so that a peak can be traced back to it. Few
// peaks have a verdict, so it's kept behind a pointer.
pub data Peak {
  line: Size,
  time: Time,
  time_text: Text,
  area: Area,
  verdict: Frozen<Verdict>? = none,
  is_small: Bool = false,  // Its area is below the batch's limit for noise.
}

// Returns the compound that a verdict says this peak is.
pub fn Peak.confirmed(self) -> read Compound? {
  if @verdict is some(Verdict { ruling: :confirmed(compound), .. }) { compound } else { none }
}

pub spec fn Peak.is_confirmed_as(self, compound: Compound) -> Bool {
  @confirmed() is some(own) and own == compound
}

pub fn Peak.is_rejected(self) -> Bool { @verdict is some(Verdict { ruling: :rejected, .. }) }

pub fn Peak.is_mixed(self) -> Bool { @verdict is some(Verdict { ruling: :mixed, .. }) }

// A verdict that settles a peak is obeyed, however small the peak is.
pub fn Peak.is_noise(self) -> Bool {
  @is_small and not @area.is_zero() and not @is_rejected() and @confirmed() is none
}

// Whether it's left to the program to say which compound this peak is.
pub fn Peak.is_open(self) -> Bool {
  not @area.is_zero() and not @is_small and not @is_rejected() and @confirmed() is none
}

pub spec fn confirms_nothing(peaks: [Peak]) -> Bool {
  every peak in peaks { peak.confirmed() is none }
}

pub spec fn confirms_once_each(peaks: [Peak]) -> Bool {
  every i, a in peaks {
    every j, b in peaks {
      if a.confirmed() is some(x) and b.confirmed() is some(y) { i == j or x.name != y.name }
    }
  }
}

pub spec fn confirms_in_order(peaks: [Peak]) -> Bool {
  every early in peaks {
    every late in peaks {
      if early.confirmed() is some(x) and late.confirmed() is some(y) {
        early.time >= late.time or x.time <= y.time
      }
    }
  }
}

// Returns the positions of the compounds that a verdict has given a peak.
pub fn confirmed_positions(peaks: [Peak], catalog: Catalog) -> Set<Int> {
  claim every at: Int {
    result.has(at) == any peak in peaks {
      peak.confirmed() is some(compound) and catalog.position(compound) == at
    }
  }

  Set.of(peaks.filter_map(peak => peak.confirmed().map(compound => catalog.position(compound))))
}

pub type Run { pub readonly sample: Text, pub readonly peaks: List<Peak> }
  claim every i in 0..@peaks.size {
    every j in i..@peaks.size { @peaks[i].time <= @peaks[j].time }
  }

pub fn Run.new(sample: Str, peaks: [Peak]) -> Run {
  claim is_permutation(result.peaks, peaks)

  Run { sample, peaks: peaks.sorted_by(peak => peak.time) }
}

// Returns the positions of the peaks that have this time and area.
pub fn Run.find_peaks(self, time: Time, area: Area) -> List<Int> {
  claim every at: Int {
    result.has(at)
      == (@peaks.get(at) is some(peak) and peak.time == time and peak.area.value == area.value)
  }

  first = @peaks.partition_point(peak => peak.time < time)
  end = @peaks.partition_point(peak => peak.time <= time)
  prove if end < @peaks.size { @peaks[end].time > time }
  var positions = List<Int>()
  for at in first..end {
    if @peaks[at].area.value == area.value { positions.push(at) }
  }

  positions
}

pub fn Run.give_verdict(edit self, at: Int, verdict: Verdict) {
  @peaks[at].verdict = Frozen.of(verdict)
}

pub fn Run.set_noise_aside(edit self, limit: F64) {
  // No peak is lost or changed, and a peak is noise just if it's in range and has no final verdict.
  claim @sample == old @sample and @peaks.size == (old @peaks).size
  claim every at, peak in @peaks {
    identical(peak, Peak { ..(old @peaks)[at], is_small: peak.is_small })
      and peak.is_noise()
        == (peak.area.value != 0.0
          and peak.area.value < limit
          and (peak.verdict is none or peak.is_mixed()))
  }

  for edit peak in @peaks { peak.is_small = peak.area.value < limit }
}

pub fn parse(sample: Str, text: Str) -> Run {
  peaks = sheets.read_rows(text, ["time", "area"]).map(row => Peak {
    line: row.line,
    time: row.time("time"),
    time_text: row.text("time"),
    area: row.area("area"),
  })

  Run(sample, peaks)
}

// A sample is named after its file, without the folder or the extension.
pub fn sample_name(path: Str) -> Str {
  file = path.cut_last('/').1 else path
  (stem, extension) = file.cut_last('.')
  if extension is none or stem.is_empty() { file } else { stem }
}
