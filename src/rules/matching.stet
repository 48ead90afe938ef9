// What `match_peaks` guarantees of a run's outcomes. None of this code runs.
part of matching

// Order is never reversed, and no compound is measured twice. Nor is a peak measured across a
// confirmed one.
spec fn keeps_order(outcomes: [Outcome], peaks: [Peak], catalog: Catalog) -> Bool {
  outcomes.size == peaks.size and every i, peak in peaks {
    if outcomes[i] is :measured(own) {
      catalog.compounds.get(own) is some(compound)
        and (every j in i + 1..peaks.size {
          if outcomes[j] is :measured(later) { own < later }
        })
        and (not runs.confirms_in_order(peaks)
          or every other in peaks { not crosses(peak, compound.time, other) })
    }
  }
}

// Whether pairing a peak with a compound that's listed at `expected` would cross a confirmed peak.
pub spec fn crosses(peak: Peak, expected: Time, other: Peak) -> Bool {
  other.confirmed() is some(compound)
    and ((peak.time < other.time and expected >= compound.time)
      or (peak.time > other.time and expected <= compound.time))
}

// A peak is confirmed, rejected, a zero, noise or uncorrected just if its verdict, its area or its
// time says so. No other peak is left out of the matching.
spec fn sets_aside_with_cause(
  outcomes: [Outcome],
  peaks: [Peak],
  correction: Correction,
  catalog: Catalog,
) -> Bool {
  outcomes.size == peaks.size and every i, peak in peaks {
    (if outcomes[i] is :confirmed(own) {
      0 <= own < catalog.compounds.size and peak.is_confirmed_as(catalog.compounds[own])
    } else {
      peak.confirmed() is none
    })
      and (outcomes[i] is :rejected) == peak.is_rejected()
      and (outcomes[i] is :zero_area)
        == (peak.area.value == 0.0 and not peak.is_rejected() and peak.confirmed() is none)
      and (outcomes[i] is :noise(_)) == peak.is_noise()
      and (outcomes[i] is :uncorrected)
        == (peak.is_open() and correction.correct(peak.time) is none)
  }
}

// No other peak names a compound that has been measured or confirmed.
pub spec fn measures_alone(outcomes: [Outcome]) -> Bool {
  every i in 0..outcomes.size {
    if outcomes[i] is :measured(own) | :confirmed(own) {
      every j in 0..outcomes.size { j == i or not names(outcomes[j], own) }
    }
  }
}

// What it takes for a peak to be measured.
spec fn measures_with_cause(
  outcomes: [Outcome],
  peaks: [Peak],
  correction: Correction,
  catalog: Catalog,
  tolerance: Time,
) -> Bool {
  outcomes.size == peaks.size and every i, peak in peaks {
    if outcomes[i] is :measured(own) {
      // It's within the tolerance of its compound, and no other peak is offered for that.
      catalog.compounds.get(own) is some(compound)
        and is_within(peak, correction, compound.time, tolerance)
        and (every j in 0..peaks.size { j == i or not names(outcomes[j], own) })
        // It isn't a zero, noise, a mixed peak or one that couldn't be corrected.
        and peak.area.value != 0.0
        and not peak.is_noise()
        and not peak.is_mixed()
        and correction.correct(peak.time) is not none
        // The compound is in a part of the run that's covered. No other is listed at its time,
        // unless that's confirmed, and even then a lacking reference isn't measured.
        and correction.covers(compound.time)
        and catalog.has_own_time(own, runs.confirmed_positions(peaks, catalog))
        and not correction.lacks_reference_at(compound.time)
    }
  }
}

pub spec fn is_within(peak: Peak, correction: Correction, expected: Time, distance: Time) -> Bool {
  peak_spot(peak, correction) is some(spot) and -distance <= spot.time - expected <= distance
}

// No peak is measured as an unknown while it has a rival.
spec fn heeds_rivals(
  outcomes: [Outcome],
  peaks: [Peak],
  correction: Correction,
  catalog: Catalog,
  tolerance: Time,
) -> Bool {
  every i, outcome in outcomes {
    if outcome is :measured(own) {
      catalog.compounds.get(own) is some(compound)
        and not has_rival(peaks, i, compound, correction, catalog, tolerance)
    }
  }
}

// Whether an open peak other than the one at `i` is a rival for the compound.
pub spec fn has_rival(
  peaks: [Peak],
  i: Int,
  compound: Compound,
  correction: Correction,
  catalog: Catalog,
  tolerance: Time,
) -> Bool {
  any j, peak in peaks {
    j != i
      and peak_spot(peak, correction) is some(spot)
      and is_rival(spot.time, compound, catalog, tolerance)
  }
}

// Whether an open peak at `time` keeps any other peak from being measured as the compound.
pub spec fn is_rival(time: Time, compound: Compound, catalog: Catalog, tolerance: Time) -> Bool {
  fits_no_column = every other in catalog.compounds { not is_near(time, other, tolerance) }
  compound.role is :unknown
    and ((is_near(time, compound, tolerance) and fits_no_named(time, catalog, tolerance))
      or (is_near(time, compound, tolerance * 2) and fits_no_column))
}

pub spec fn fits_no_named(time: Time, catalog: Catalog, tolerance: Time) -> Bool {
  every compound in catalog.compounds {
    compound.role is :unknown or not is_near(time, compound, tolerance)
  }
}

spec fn is_near(time: Time, compound: Compound, distance: Time) -> Bool {
  -distance <= time - compound.time <= distance
}

// The harm that the rule about rivals prevents. Away from the named compounds, a peak is never
// measured if it fits a second unknown, whose column it might get in the next run. A verdict can
// rule the second out.
spec fn splits_no_unknown(
  outcomes: [Outcome],
  peaks: [Peak],
  correction: Correction,
  catalog: Catalog,
  tolerance: Time,
) -> Bool {
  outcomes.size == peaks.size and every i, peak in peaks {
    if outcomes[i] is :measured(own)
        and peak_spot(peak, correction) is some(spot)
        and fits_no_named(spot.time, catalog, tolerance) {
      every at, compound in catalog.compounds {
        at == own
          or runs.confirmed_positions(peaks, catalog).has(at)
          or not is_near(spot.time, compound, tolerance)
      }
    }
  }
}

// A peak names each compound that could hide in it, unless another peak accounts for that one. So
// a peak that could cover two compounds is unresolved, since no other outcome names two.
spec fn marks_every_overlap(
  outcomes: [Outcome],
  peaks: [Peak],
  correction: Correction,
  catalog: Catalog,
  tolerance: Time,
) -> Bool {
  outcomes.size == peaks.size and every i in 0..peaks.size {
    every at, compound in catalog.compounds {
      if is_within(peaks[i], correction, compound.time, tolerance * 2) {
        names(outcomes[i], at) or any j in 0..peaks.size {
          j != i
            and names(outcomes[j], at)
            and (outcomes[j] is :confirmed(_)
              or is_within(peaks[j], correction, compound.time, tolerance))
        }
      }
    }
  }
}

// An open peak only names compounds within twice the tolerance, and it takes two to make it
// unresolved, unless it's mixed.
spec fn marks_with_cause(
  outcomes: [Outcome],
  peaks: [Peak],
  correction: Correction,
  catalog: Catalog,
  tolerance: Time,
) -> Bool {
  outcomes.size == peaks.size and every i, peak in peaks {
    fewest = if peak.is_mixed() { 1 } else { 2 }
    not (outcomes[i] is :unresolved(several) and several.size < fewest) and every at: Int {
      if names(outcomes[i], at) and outcomes[i] is not :confirmed(_) {
        0 <= at < catalog.compounds.size
          and is_within(peak, correction, catalog.compounds[at].time, tolerance * 2)
      }
    }
  }
}

// A clear peak does get measured, unless it's mixed.
spec fn measures_clear_peaks(
  outcomes: [Outcome],
  peaks: [Peak],
  correction: Correction,
  catalog: Catalog,
  tolerance: Time,
) -> Bool {
  outcomes.size == peaks.size and every i in 0..peaks.size {
    every at in 0..catalog.compounds.size {
      if is_in_order(peaks) and is_clear_match(peaks, i, catalog, at, correction, tolerance) {
        if peaks[i].is_mixed() {
          outcomes[i] is :unresolved([only]) and only == at
        } else {
          outcomes[i] == :measured(at)
        }
      }
    }
  }
}

// The peak is the only one within the tolerance of the compound, which is the only one that could
// hide in it, and no reference, verdict or rival keeps them apart.
pub spec fn is_clear_match(
  peaks: [Peak],
  i: Int,
  catalog: Catalog,
  at: Int,
  correction: Correction,
  tolerance: Time,
) -> Bool {
  peaks.get(i) is some(peak)
    and catalog.compounds.get(at) is some(compound)
    and peak_spot(peak, correction) is some(spot)
    and -tolerance <= spot.time - compound.time <= tolerance
    and correction.covers(compound.time)
    and not correction.separates(spot.time, compound.time)
    and not correction.lacks_reference_at(compound.time)
    and (every other in peaks {
      not other.is_confirmed_as(compound) and not crosses(peak, compound.time, other)
    })
    and not has_rival(peaks, i, compound, correction, catalog, tolerance)
    and (every j, other in peaks {
      j == i or not is_within(other, correction, compound.time, tolerance)
    })
    and every other, neighbor in catalog.compounds {
      other == at or not (-2 * tolerance <= spot.time - neighbor.time <= 2 * tolerance)
    }
}

pub spec fn is_in_order(peaks: [Peak]) -> Bool {
  every i in 0..peaks.size {
    every j in i..peaks.size { peaks[i].time <= peaks[j].time }
  }
}
