// Decides what each peak in a run is.
import ./compounds { Catalog, Compound }
import ./drift { Correction }
import ./pairing { Partners, Spot }
import ./quantities { Time }
import ./runs { Peak }

// Each Int is a compound's position in the catalog.
pub type Outcome =
  | measured(Int)
  | confirmed(Int)         // The analyst says that it's this compound, and nothing else.
  | unresolved(List<Int>)  // It could be, or could cover, any of these.
  | doubtful(Int)          // It's a little too far away, or another peak has as good a claim.
  | unassigned             // It can't be any compound in the catalog.
  | uncorrected
  | zero_area
  | noise(List<Int>)  // It's too small to be matched, but keeps these from being ND.
  | rejected          // The analyst says that it's none of the catalog's compounds.

// The compounds that a peak might be, if it isn't settled.
pub fn Outcome.candidates(self) -> List<Int> {
  match self {
    :unresolved(several) | :noise(several) => several
    :doubtful(only) => [only]
    :measured(_) | :confirmed(_) | :unassigned | :uncorrected | :zero_area | :rejected => []
  }
}

// Whether the matching gave a peak this compound, or offered it. Noise takes no part in that.
pub spec fn names(outcome: Outcome, compound: Int) -> Bool {
  match outcome {
    :measured(only) | :confirmed(only) | :doubtful(only) => only == compound
    :unresolved(several) => several.has(compound)
    :unassigned | :uncorrected | :zero_area | :noise(_) | :rejected => false
  }
}

// No other peak names a compound that has been measured or confirmed.
pub spec fn measures_alone(outcomes: [Outcome]) -> Bool {
  every i in 0..outcomes.size {
    if outcomes[i] is :measured(own) | :confirmed(own) {
      every j in 0..outcomes.size { j == i or not names(outcomes[j], own) }
    }
  }
}

// Returns none for a peak that can't be matched.
fn peak_spot(peak: Peak, correction: Correction) -> Spot? {
  // The claims about matching place a peak by this function, so it has to be the corrected time.
  claim result?.time
    == if peak.area.value == 0.0
        or peak.is_noise()
        or peak.is_rejected()
        or peak.confirmed() is not none {
          none
        } else {
          correction.correct(peak.time)
        }

  if peak.is_open() { correction.spot(try correction.correct(peak.time)) } else { none }
}

// Whether pairing a peak with a compound that's listed at `expected` would cross a confirmed peak.
pub spec fn crosses(peak: Peak, expected: Time, other: Peak) -> Bool {
  other.confirmed() is some(compound)
    and ((peak.time < other.time and expected >= compound.time)
      or (peak.time > other.time and expected <= compound.time))
}

// Places each peak, and keeps it from being paired across a confirmed one. A peak at a confirmed
// one's very time is on neither side of it.
pub fn peak_spots(peaks: [Peak], correction: Correction) -> List<Spot?> {
  claim result.size == peaks.size
  claim every i, peak in peaks {
    match peak_spot(peak, correction) {
      some(plain) =>
        result[i] is some(spot) and spot.time == plain.time and spot.section == plain.section
      none => result[i] is none
    }
  }

  // A peak is kept from just the compounds that are across a confirmed one.
  claim every i, peak in peaks {
    every expected: Time {
      if result[i] is some(spot) and not pairing.stays_between(spot, expected) {
        any other in peaks { crosses(peak, expected, other) }
      }
    }
  }

  claim if runs.confirms_in_order(peaks) {
    every i, peak in peaks {
      every expected: Time {
        if result[i] is some(spot) and pairing.stays_between(spot, expected) {
          every other in peaks { not crosses(peak, expected, other) }
        }
      }
    }
  }

  // Each pair is a confirmed peak's time and its compound's.
  pins =
    peaks.filter_map(peak => peak.confirmed().map(compound => (peak.time, compound.time))).sorted()
  peaks.map(peak => {
    spot = try peak_spot(peak, correction)
    earlier = pins.partition_point(pin => pin.0 < peak.time) - 1
    later = pins.partition_point(pin => pin.0 <= peak.time)
    some(Spot {
      ..spot,
      after: pins.get(earlier).map(pin => pin.1),
      before: pins.get(later).map(pin => pin.1),
    })
  })
}

fn compound_spots(catalog: Catalog, correction: Correction, confirmed: Set<Int>) -> List<Spot?> {
  List.filled_by(catalog.compounds.size, at => {
    time = catalog.compounds[at].time
    if correction.covers(time)
        and not correction.lacks_reference_at(time)
        and not confirmed.has(at) {
      some(correction.spot(time))
    } else {
      none
    }
  })
}

// Order can't choose between a named compound and an unknown beside it. The unknown's place was
// worked out from the same peaks, so that would only be the nearest-peak guess in disguise.
pub fn find_partners(
  spots: [Spot?],
  confirmed: Set<Int>,
  correction: Correction,
  catalog: Catalog,
  tolerance: Time,
) -> Partners {
  claim pairing.keeps_order(result)
  claim pairing.all_fit(result, spots, compound_spots(catalog, correction, confirmed), tolerance)
  claim pairing.has_clear_pairs(
    result,
    spots,
    compound_spots(catalog, correction, confirmed),
    tolerance,
  )
  claim every each in result {
    if each is some(partner) { catalog.has_own_time(partner, confirmed) }
  }

  expected = compound_spots(catalog, correction, confirmed)
  named = List.filled_by(expected.size, at => {
    if catalog.compounds[at].role is :unknown { none } else { expected[at] }
  })

  among_all = pairing.certain_partners(spots, expected, tolerance)
  among_named = pairing.certain_partners(spots, named, tolerance)
  List.filled_by(spots.size, at => {
    partner = try among_all[at]
    if among_named[at] == partner { return some(partner) }
    spot = try spots[at]
    fits_a_named_one = catalog.near(spot.time, tolerance).any(other => {
      named[other] is some(place) and pairing.fits(spot, place, tolerance)
    })

    if fits_a_named_one { none } else { some(partner) }
  })
}

spec fn is_near(time: Time, compound: Compound, distance: Time) -> Bool {
  -distance <= time - compound.time <= distance
}

pub spec fn fits_no_named(time: Time, catalog: Catalog, tolerance: Time) -> Bool {
  every compound in catalog.compounds {
    compound.role is :unknown or not is_near(time, compound, tolerance)
  }
}

// Whether an open peak at `time` keeps any other peak from being measured as the compound.
pub spec fn is_rival(time: Time, compound: Compound, catalog: Catalog, tolerance: Time) -> Bool {
  fits_no_column = every other in catalog.compounds { not is_near(time, other, tolerance) }
  compound.role is :unknown
    and ((is_near(time, compound, tolerance) and fits_no_named(time, catalog, tolerance))
      or (is_near(time, compound, tolerance * 2) and fits_no_column))
}

// Returns the unknowns for which an open peak at `time` is a rival.
fn contested_unknowns(time: Time, catalog: Catalog, tolerance: Time) -> List<Int> {
  claim every at, compound in catalog.compounds {
    result.has(at) == is_rival(time, compound, catalog, tolerance)
  }

  fitting = catalog.near(time, tolerance)
  if fitting.any(at => catalog.compounds[at].role is not :unknown) { return [] }
  if not fitting.is_empty() { return fitting }
  catalog.near(time, quantities.reach(tolerance))
    .filter(at => catalog.compounds[at].role is :unknown)
}

// An unknown may have been placed by a stray peak, and times can't say which peak that is. So it
// has no peak of its own in a run where that peak has a rival.
fn unrivaled_partners(
  partners: [Int?],
  spots: [Spot?],
  catalog: Catalog,
  tolerance: Time,
) -> Partners {
  require partners.size == spots.size
  claim result.size == partners.size
  claim every i, each in result { each is none or each == partners[i] }
  claim every i, each in partners {
    if each is some(own) and catalog.compounds.get(own) is some(compound) {
      (result[i] is none) == any j, other in spots {
        other is some(spot)
          and partners[j] != own
          and is_rival(spot.time, compound, catalog, tolerance)
      }
    }
  }

  var rivaled = Set<Int>()
  for i, each in spots {
    invariant every at, compound in catalog.compounds {
      rivaled.has(at) == any j in 0..i {
        spots[j] is some(spot)
          and partners[j] != at
          and is_rival(spot.time, compound, catalog, tolerance)
      }
    }

    spot = each else continue
    rivaled.extend(
      contested_unknowns(spot.time, catalog, tolerance).filter(at => partners[i] != at)
    )
  }

  partners.map(each => if each is some(partner) and rivaled.has(partner) { none } else { each })
}

// `spare` holds the compounds within the peak's reach that have no peak of their own.
fn judge(partner: Int?, spare: [Int], is_mixed: Bool) -> Outcome {
  claim every compound: Int {
    names(result, compound) == (partner == compound or spare.has(compound))
  }

  match (partner, spare) {
    (some(own), []) if not is_mixed => :measured(own)
    (some(own), _) => :unresolved((spare + [own]).sorted())
    (none, []) => :unassigned
    (none, [only]) => :doubtful(only)
    (none, _) => :unresolved(spare)
  }
}

// `paired` holds the compounds that have a peak of their own.
fn judge_peak(
  peak: Peak,
  spot: Spot?,
  partner: Int?,
  paired: Set<Int>,
  catalog: Catalog,
  tolerance: Time,
) -> Outcome {
  claim if spot is some(place) {
    every at: Int {
      names(result, at)
        == (partner == at
          or (0 <= at < catalog.compounds.size
            and not paired.has(at)
            and -2 * tolerance <= place.time - catalog.compounds[at].time <= 2 * tolerance))
    }
  }

  if spot is some(place) {
    near = catalog.near(place.time, quantities.reach(tolerance))
    return judge(partner, near.filter(compound => not paired.has(compound)), peak.is_mixed())
  }

  if peak.confirmed() is some(compound) { return :confirmed(catalog.position(compound)) }
  if peak.is_rejected() {
    :rejected
  } else if peak.area.is_zero() {
    :zero_area
  } else if peak.is_noise() {
    :noise([])
  } else {
    :uncorrected
  }
}

pub spec fn is_within(peak: Peak, correction: Correction, expected: Time, distance: Time) -> Bool {
  peak_spot(peak, correction) is some(spot) and -distance <= spot.time - expected <= distance
}

// Whether an open peak other than the one at `i` is a rival for the compound.
pub spec fn has_rival(
  peaks: [Peak],
  i: Int,
  compound: Compound,
  correction: Correction,
  catalog: Catalog,
  tolerance: Time,
) -> Bool {
  any j, peak in peaks {
    j != i
      and peak_spot(peak, correction) is some(spot)
      and is_rival(spot.time, compound, catalog, tolerance)
  }
}

// The peak is the only one within the tolerance of the compound, which is the only one within its
// reach, and no reference, verdict or rival keeps them apart.
pub spec fn is_clear_match(
  peaks: [Peak],
  i: Int,
  catalog: Catalog,
  at: Int,
  correction: Correction,
  tolerance: Time,
) -> Bool {
  peaks.get(i) is some(peak)
    and catalog.compounds.get(at) is some(compound)
    and peak_spot(peak, correction) is some(spot)
    and -tolerance <= spot.time - compound.time <= tolerance
    and correction.covers(compound.time)
    and not correction.separates(spot.time, compound.time)
    and not correction.lacks_reference_at(compound.time)
    and (every other in peaks {
      not other.is_confirmed_as(compound) and not crosses(peak, compound.time, other)
    })
    and not has_rival(peaks, i, compound, correction, catalog, tolerance)
    and (every j, other in peaks {
      j == i or not is_within(other, correction, compound.time, tolerance)
    })
    and every other, neighbor in catalog.compounds {
      other == at or not (-2 * tolerance <= spot.time - neighbor.time <= 2 * tolerance)
    }
}

pub spec fn is_in_order(peaks: [Peak]) -> Bool {
  every i in 0..peaks.size {
    every j in i..peaks.size { peaks[i].time <= peaks[j].time }
  }
}

// Returns an outcome for each peak. They have to be in order of time. Noise's candidates depend on
// what all the other peaks leave undetected, so they're left to `cells.settle`.
pub fn match_peaks(
  peaks: [Peak],
  correction: Correction,
  catalog: Catalog,
  tolerance: Time,
) -> List<Outcome> {
  claim result.size == peaks.size

  // Order is never reversed, and no compound is measured twice.
  claim every i in 0..peaks.size {
    every j in i + 1..peaks.size {
      if result[i] is :measured(a) and result[j] is :measured(b) { a < b }
    }
  }

  // Nor is a peak measured across a confirmed one.
  claim if runs.confirms_in_order(peaks) {
    every i, peak in peaks {
      if result[i] is :measured(own) {
        every other in peaks { not crosses(peak, catalog.compounds[own].time, other) }
      }
    }
  }

  // A peak is confirmed just if its verdict says so, and no other is offered for its compound.
  claim every i, peak in peaks {
    if result[i] is :confirmed(own) {
      0 <= own < catalog.compounds.size and peak.is_confirmed_as(catalog.compounds[own])
    } else {
      peak.confirmed() is none
    }
  }

  claim if runs.confirms_once_each(peaks) { measures_alone(result) }

  // A measured peak is within the tolerance of its compound, and no other peak is offered for it.
  claim every i in 0..peaks.size {
    if result[i] is :measured(own) {
      0 <= own < catalog.compounds.size
        and is_within(peaks[i], correction, catalog.compounds[own].time, tolerance)
        and every j in 0..peaks.size { j == i or not names(result[j], own) }
    }
  }

  // No peak is measured as an unknown while it has a rival.
  claim every i in 0..peaks.size {
    if result[i] is :measured(own) {
      not has_rival(peaks, i, catalog.compounds[own], correction, catalog, tolerance)
    }
  }

  // So away from the named compounds, a peak is never measured if it fits a second unknown, whose
  // column it might get in the next run. A verdict can rule the second out.
  claim every i, peak in peaks {
    if result[i] is :measured(own)
        and peak_spot(peak, correction) is some(spot)
        and fits_no_named(spot.time, catalog, tolerance) {
      every at, compound in catalog.compounds {
        at == own
          or runs.confirmed_positions(peaks, catalog).has(at)
          or not is_near(spot.time, compound, tolerance)
      }
    }
  }

  // A zero is never a measurement, and nor is noise, a mixed peak or one that couldn't be
  // corrected.
  claim every i, peak in peaks {
    if result[i] is :measured(_) {
      peak.area.value != 0.0
        and not peak.is_noise()
        and not peak.is_mixed()
        and correction.correct(peak.time) is not none
    }
  }

  // Nor is a compound measured in a part of the run that isn't covered.
  claim every outcome in result {
    if outcome is :measured(own) { correction.covers(catalog.compounds[own].time) }
  }

  // Nor is one of two compounds that are listed at the same time, unless the other is confirmed.
  // Even then, a lacking reference isn't.
  claim every outcome in result {
    if outcome is :measured(own) {
      catalog.has_own_time(own, runs.confirmed_positions(peaks, catalog))
        and not correction.lacks_reference_at(catalog.compounds[own].time)
    }
  }

  // A peak names each compound that could hide in it, unless another peak accounts for that one. So
  // a peak that could cover two compounds is unresolved, since no other outcome names two.
  claim every i in 0..peaks.size {
    every at, compound in catalog.compounds {
      if is_within(peaks[i], correction, compound.time, tolerance * 2) {
        names(result[i], at) or any j in 0..peaks.size {
          j != i
            and names(result[j], at)
            and (result[j] is :confirmed(_)
              or is_within(peaks[j], correction, compound.time, tolerance))
        }
      }
    }
  }

  // Nothing is marked without cause. An open peak only names compounds within its reach, and it
  // takes two to make it unresolved, unless it's mixed.
  claim every i in 0..peaks.size {
    every at: Int {
      if names(result[i], at) and result[i] is not :confirmed(_) {
        0 <= at < catalog.compounds.size
          and is_within(peaks[i], correction, catalog.compounds[at].time, tolerance * 2)
      }
    }
  }

  claim every i, outcome in result {
    if outcome is :unresolved(several) {
      several.size >= if peaks[i].is_mixed() { 1 } else { 2 }
    }
  }

  // A clear peak does get measured, unless it's mixed.
  claim if is_in_order(peaks) {
    every i in 0..peaks.size {
      every at in 0..catalog.compounds.size {
        if is_clear_match(peaks, i, catalog, at, correction, tolerance) {
          if peaks[i].is_mixed() {
            result[i] is :unresolved([only]) and only == at
          } else {
            result[i] == :measured(at)
          }
        }
      }
    }
  }

  // A peak is only left out of the matching for its verdict, for being noise, or for having no area
  // or corrected time.
  claim every i, peak in peaks {
    (result[i] is :rejected) == peak.is_rejected()
      and (result[i] is :zero_area)
        == (peak.area.value == 0.0 and not peak.is_rejected() and peak.confirmed() is none)
      and (result[i] is :noise(_)) == peak.is_noise()
      and (result[i] is :uncorrected) == (peak.is_open() and correction.correct(peak.time) is none)
  }

  spots = peak_spots(peaks, correction)
  confirmed = runs.confirmed_positions(peaks, catalog)
  by_order = find_partners(spots, confirmed, correction, catalog, tolerance)

  // The spots are in the peaks' order, so a clear match is a pair that `find_partners` has to make.
  prove every i in 0..peaks.size {
    every j in i + 1..peaks.size {
      if is_in_order(peaks) and spots[i] is some(a) and spots[j] is some(b) { a.time <= b.time }
    }
  } by {
    drift.keeps_order(correction, peaks[i].time, peaks[j].time)
  }

  prove every i in 0..peaks.size {
    every at in 0..catalog.compounds.size {
      if is_in_order(peaks) and is_clear_match(peaks, i, catalog, at, correction, tolerance) {
        by_order[i] == at
      }
    }
  } by {
    spec expected = compound_spots(catalog, correction, confirmed)
    if spots[i] is some(spot) and expected[at] is some(place) {
      drift.shares_section(correction, spot.time, place.time)
    }

    prove not confirmed.has(at)
    prove spots[i] is some(spot) and pairing.stays_between(spot, catalog.compounds[at].time)
    prove spots[i] is some(spot) and pairing.others_keep_away(expected, at, spot.time, tolerance)
    prove pairing.others_keep_away(spots, i, catalog.compounds[at].time, tolerance)
  }

  partners = unrivaled_partners(by_order, spots, catalog, tolerance)
  prove every i in 0..peaks.size {
    if by_order[i] is some(own) {
      (partners[i] is none)
        == has_rival(peaks, i, catalog.compounds[own], correction, catalog, tolerance)
    }
  }

  prove every i in 0..peaks.size {
    if partners[i] is some(own) {
      0 <= own < catalog.compounds.size
        and not confirmed.has(own)
        and spots[i] is some(spot)
        and pairing.stays_between(spot, catalog.compounds[own].time)
    }
  }

  paired = Set.of(partners.filter_map(partner => partner) + confirmed.keys())
  prove every at: Int {
    paired.has(at) == (confirmed.has(at) or any j in 0..peaks.size { partners[j] == at })
  }

  outcomes = List.filled_by(peaks.size, at => {
    judge_peak(peaks[at], spots[at], partners[at], paired, catalog, tolerance)
  })

  prove every j, peak in peaks {
    match peak.confirmed() {
      some(compound) => outcomes[j] == :confirmed(catalog.position(compound))
      none => outcomes[j] is not :confirmed(_)
    }
  }

  prove every j in 0..peaks.size {
    if outcomes[j] is :measured(own) { partners[j] == own }
  }

  prove every j in 0..peaks.size {
    if partners[j] is some(own) {
      names(outcomes[j], own)
        and is_within(peaks[j], correction, catalog.compounds[own].time, tolerance)
    }
  }

  // With this step, it's quick to prove that no other peak names a measured compound.
  prove every i in 0..peaks.size {
    every j in 0..peaks.size {
      if partners[i] is some(own) and j != i { not names(outcomes[j], own) }
    }
  }

  outcomes
}
