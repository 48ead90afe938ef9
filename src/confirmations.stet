// Refuses a verdict that confirms a peak as a compound that it can't be.
import ./drift { Correction }
import ./references { Limits }
import ./runs { Run, Verdict }
import ./sheets { InvalidSheet }

// The later of two verdicts is the one that's refused.
fn clash(line: Size, other_line: Size, reason: Str) -> InvalidSheet {
  InvalidSheet {
    line: max(line, other_line),
    message: "this clashes with line {min(line, other_line)}: {reason}",
  }
}

// Checks all that doesn't depend on which references are found.
pub fn check_possible(run: Run, limits: Limits) {
  var lines = Map<Text, Size>()
  for peak in run.peaks {
    some(Verdict { line, ruling: :confirmed(compound) }) = peak.verdict else continue
    if peak.area.is_zero() {
      fail InvalidSheet { line, message: "{compound.name} is confirmed at a peak of area 0" }
    }

    if (peak.time - compound.time).abs() > limits.drift {
      message = "the peak at {peak.time_text} is more than --drift from {compound.describe()}"
      fail InvalidSheet { line, message }
    }

    if lines.get(compound.name) is some(other) {
      fail clash(line, other, "{compound.name} is confirmed twice in {run.sample}")
    }

    lines[compound.name] = line
  }

  check_stretch(run, limits)
}

fn check_stretch(run: Run, limits: Limits) {
  peaks = run.peaks.filter(peak => peak.confirmed()?.is_reference() == true)
  for at, late in peaks {
    some(Verdict { line, ruling: :confirmed(second) }) = late.verdict else continue
    for early in peaks[..at] {
      some(Verdict { line: other, ruling: :confirmed(first) }) = early.verdict else continue
      if not references.fits_stretch(second.time - first.time, late.time - early.time, limits) {
        fail clash(
          line,
          other,
          "{first.describe()} at {early.time_text} and {second.describe()} "
            + "at {late.time_text} don't fit --stretch",
        )
      }
    }
  }
}

// A verdict says what a peak is, but not how its run drifted.
pub fn check_corrected(run: Run, correction: Correction) {
  for peak in run.peaks {
    some(Verdict { line, ruling: :confirmed(compound) }) = peak.verdict else continue
    problem = if not correction.is_shielded(compound.time) {
      "{compound.describe()} is in a stretch that's uncorrected for lack of a reference"
    } else if not correction.covers(compound.time) {
      "{compound.describe()} is beyond the references' reach"
    } else if correction.correct(peak.time) is none {
      "the peak at {peak.time_text} has no corrected time"
    } else {
      continue
    }

    fail InvalidSheet { line, message: "in {run.sample}, {problem}" }
  }
}
