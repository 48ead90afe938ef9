// Refuses a verdict that confirms a peak as a compound that it can't be.
import ./compounds { Compound }
import ./drift { Correction }
import ./quantities { Time, format_time }
import ./references { Limits, Search }
import ./runs { Peak, Run, Verdict }
import ./sheets { InvalidSheet }

// A confirmed peak, with its verdict's line, or a reference that was found without one.
data Landmark { observed: Time, compound: Compound, line: Size? }

fn Landmark.describe(self) -> Text { "{@compound.describe()} at {format_time(@observed)}" }

fn confirmed_peaks(run: Run) -> List<Landmark> {
  claim if runs.confirms_nothing(run.peaks) { result.is_empty() }
  claim every peak in run.peaks {
    if peak.confirmed() is some(compound) {
      any each in result {
        each.observed == peak.time and each.compound.time == compound.time
      }
    }
  }

  run.peaks.filter_map(peak => {
    some(Verdict { line, ruling: :confirmed(compound) }) = peak.verdict else return none
    some(Landmark { observed: peak.time, compound, line })
  })
}

// Refuses the later of two verdicts, or the one that's at odds with a reference.
fn clash(a: Landmark, b: Landmark, problem: Str) -> InvalidSheet {
  reason = "{a.describe()} and {b.describe()} {problem}"
  match [a.line, b.line].filter_map(line => line).sorted() {
    [other, line] => InvalidSheet { line, message: "this clashes with line {other}: {reason}" }
    [line] => InvalidSheet { line, message: reason }
    else => panic("the references that were found without a verdict agree")
  }
}

// No compound is confirmed twice, at a peak of area 0, or further away than the drift allows.
pub spec fn are_possible(peaks: [Peak], limits: Limits) -> Bool {
  runs.confirms_once_each(peaks) and every peak in peaks {
    if peak.confirmed() is some(compound) {
      peak.area.value != 0.0 and -limits.drift <= peak.time - compound.time <= limits.drift
    }
  }
}

// Checks all that doesn't depend on which references are found.
pub fn check_possible(run: Run, limits: Limits) {
  claim if runs.confirms_nothing(run.peaks) { succeeds }
  claim if succeeds { are_possible(run.peaks, limits) }

  for peak in run.peaks {
    some(Verdict { line, ruling: :confirmed(compound) }) = peak.verdict else continue
    if peak.area.is_zero() {
      fail InvalidSheet { line, message: "{compound.name} is confirmed at a peak of area 0" }
    }

    if (peak.time - compound.time).abs() > limits.drift {
      message = "the peak at {peak.time_text} is more than --drift from {compound.describe()}"
      fail InvalidSheet { line, message }
    }
  }

  confirmed = confirmed_peaks(run)
  check_once_each(confirmed)
  check_stretch(confirmed, limits)
}

fn check_once_each(confirmed: [Landmark]) {
  claim succeeds == every j in 0..confirmed.size {
    every i in 0..j { confirmed[i].compound.name != confirmed[j].compound.name }
  }

  var positions = Map<Text, Int>()
  for at, each in confirmed {
    invariant every name, other in positions {
      0 <= other < at and confirmed[other].compound.name == name
    }

    if positions.get(each.compound.name) is some(other) {
      fail clash(confirmed[other], each, "confirm one compound twice")
    }

    positions[each.compound.name] = at
  }
}

fn check_stretch(confirmed: [Landmark], limits: Limits) {
  anchors = confirmed.filter(each => each.compound.is_reference())
  for at, late in anchors {
    for early in anchors[..at] {
      expected_gap = late.compound.time - early.compound.time
      if not references.fits_stretch(expected_gap, late.observed - early.observed, limits) {
        fail clash(early, late, "don't fit --stretch")
      }
    }
  }
}

pub fn check_order(run: Run, searches: [Search]) {
  claim if runs.confirms_nothing(run.peaks) { succeeds }
  claim if succeeds { runs.confirms_in_order(run.peaks) }

  confirmed = confirmed_peaks(run)
  if confirmed.is_empty() { return }
  found = searches.filter_map(search => {
    :found(observed) = search.sighting else return none
    if confirmed.any(each => each.compound == search.reference) { return none }
    some(Landmark { observed, compound: search.reference, line: none })
  })

  check_landmarks(confirmed + found)
}

// Equal times reverse nothing.
fn check_landmarks(unsorted: [Landmark]) {
  claim succeeds == every a in unsorted {
    every b in unsorted {
      a.observed >= b.observed or a.compound.time <= b.compound.time
    }
  }

  landmarks = unsorted.sorted_by(each => (each.observed, each.compound.time))
  for at in 1..landmarks.size {
    invariant every i in 0..min(at, landmarks.size) {
      every j in i..min(at, landmarks.size) {
        landmarks[i].compound.time <= landmarks[j].compound.time
      }
    }

    early = landmarks[at - 1]
    late = landmarks[at]
    if early.compound.time > late.compound.time { fail clash(early, late, "are out of order") }
  }
}

pub spec fn are_corrected(peaks: [Peak], correction: Correction) -> Bool {
  every peak in peaks {
    if peak.confirmed() is some(compound) {
      correction.covers(compound.time) and correction.correct(peak.time) is not none
    }
  }
}

// A verdict says what a peak is, but not how its run drifted.
pub fn check_corrected(run: Run, correction: Correction) {
  claim succeeds == are_corrected(run.peaks, correction)

  for peak in run.peaks {
    some(Verdict { line, ruling: :confirmed(compound) }) = peak.verdict else continue
    problem = if not correction.is_shielded(compound.time) {
      "{compound.describe()} is in a stretch that's uncorrected for lack of a reference"
    } else if not correction.covers(compound.time) {
      "{compound.describe()} is beyond the references' reach"
    } else if correction.correct(peak.time) is none {
      "the peak at {peak.time_text} has no corrected time"
    } else {
      continue
    }

    fail InvalidSheet { line, message: "in {run.sample}, {problem}" }
  }
}
