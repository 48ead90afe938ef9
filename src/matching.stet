// Decides what each peak in a run is. The rules that its claims name are in rules/matching.stet.
part rules/matching, proofs/matching

import ./compounds { Catalog, Compound }
import ./drift { Correction }
import ./pairing { Partners, Spot }
import ./quantities { Time }
import ./runs { Peak }

// Each Int is a compound's position in the catalog.
pub type Outcome =
  | measured(Int)
  | confirmed(Int)         // The analyst says that it's this compound, and nothing else.
  | unresolved(List<Int>)  // It could be, or could cover, any of these.
  | doubtful(Int)          // It's a little too far away, or another peak has as good a claim.
  | unassigned             // It can't be any compound in the catalog.
  | uncorrected
  | zero_area
  | noise(List<Int>)  // It's too small to be matched, but keeps these from being ND.
  | rejected          // The analyst says that it's none of the catalog's compounds.

// The compounds that a peak might be, if it isn't settled.
pub fn Outcome.candidates(self) -> List<Int> {
  match self {
    :unresolved(several) | :noise(several) => several
    :doubtful(only) => [only]
    :measured(_) | :confirmed(_) | :unassigned | :uncorrected | :zero_area | :rejected => []
  }
}

// Whether the matching gave a peak this compound, or offered it. Noise takes no part in that.
pub spec fn names(outcome: Outcome, compound: Int) -> Bool {
  match outcome {
    :measured(only) | :confirmed(only) | :doubtful(only) => only == compound
    :unresolved(several) => several.has(compound)
    :unassigned | :uncorrected | :zero_area | :noise(_) | :rejected => false
  }
}

// Returns none for a peak that can't be matched.
fn peak_spot(peak: Peak, correction: Correction) -> Spot? {
  // The claims about matching place a peak by this function, so it has to be the corrected time.
  claim result?.time
    == if peak.area.value == 0.0
        or peak.is_noise()
        or peak.is_rejected()
        or peak.confirmed() is not none {
          none
        } else {
          correction.correct(peak.time)
        }

  if peak.is_open() { correction.spot(try correction.correct(peak.time)) } else { none }
}

// Places each peak, and keeps it from being paired across a confirmed one. A peak at a confirmed
// one's very time is on neither side of it.
fn peak_spots(peaks: [Peak], correction: Correction) -> List<Spot?> {
  claim result.size == peaks.size
  claim every i, peak in peaks {
    match peak_spot(peak, correction) {
      some(plain) =>
        result[i] is some(spot) and spot.time == plain.time and spot.section == plain.section
      none => result[i] is none
    }
  }

  // A peak is kept from just the compounds that are across a confirmed one.
  claim every i, peak in peaks {
    every expected: Time {
      if result[i] is some(spot) and not pairing.stays_between(spot, expected) {
        any other in peaks { crosses(peak, expected, other) }
      }
    }
  }

  claim if runs.confirms_in_order(peaks) {
    every i, peak in peaks {
      every expected: Time {
        if result[i] is some(spot) and pairing.stays_between(spot, expected) {
          every other in peaks { not crosses(peak, expected, other) }
        }
      }
    }
  }

  // Each pair is a confirmed peak's time and its compound's.
  pins =
    peaks.filter_map(peak => peak.confirmed().map(compound => (peak.time, compound.time))).sorted()
  peaks.map(peak => {
    spot = try peak_spot(peak, correction)
    earlier = pins.partition_point(pin => pin.0 < peak.time) - 1
    later = pins.partition_point(pin => pin.0 <= peak.time)
    some(Spot {
      ..spot,
      after: pins.get(earlier).map(pin => pin.1),
      before: pins.get(later).map(pin => pin.1),
    })
  })
}

fn compound_spots(catalog: Catalog, correction: Correction, confirmed: Set<Int>) -> List<Spot?> {
  List.filled_by(catalog.compounds.size, at => {
    time = catalog.compounds[at].time
    if correction.covers(time)
        and not correction.lacks_reference_at(time)
        and not confirmed.has(at) {
      some(correction.spot(time))
    } else {
      none
    }
  })
}

// Whether the pairing could give this peak to a named compound. Unlike `includes_named`, it leaves
// out one that's across a reference or a confirmed peak, or is confirmed or uncorrected itself. The
// peak could never be measured as that one, so it's no reason to keep the peak from an unknown.
fn could_pair_with_named(spot: Spot, named: [Spot?], catalog: Catalog, tolerance: Time) -> Bool {
  catalog.near(spot.time, tolerance).any(at => {
    named[at] is some(place) and pairing.fits(spot, place, tolerance)
  })
}

// Order can't choose between a named compound and an unknown beside it. The unknown's place was
// worked out from the same peaks, so that would only be the nearest-peak guess in disguise.
fn find_partners(
  spots: [Spot?],
  confirmed: Set<Int>,
  correction: Correction,
  catalog: Catalog,
  tolerance: Time,
) -> Partners {
  claim pairing.keeps_order(result)
  claim pairing.all_fit(result, spots, compound_spots(catalog, correction, confirmed), tolerance)
  claim pairing.has_clear_pairs(
    result,
    spots,
    compound_spots(catalog, correction, confirmed),
    tolerance,
  )
  claim every each in result {
    if each is some(partner) { catalog.has_own_time(partner, confirmed) }
  }

  expected = compound_spots(catalog, correction, confirmed)
  named = List.filled_by(expected.size, at => {
    if catalog.compounds[at].role is :unknown { none } else { expected[at] }
  })

  among_all = pairing.certain_partners(spots, expected, tolerance)
  among_named = pairing.certain_partners(spots, named, tolerance)
  List.filled_by(spots.size, at => {
    partner = try among_all[at]
    if among_named[at] == partner { return some(partner) }
    if could_pair_with_named(try spots[at], named, catalog, tolerance) {
      none
    } else {
      some(partner)
    }
  })
}

// A run's peaks, paired with compounds. `spots` and `partners` have an item for each peak, and
// `confirmed` has the compounds that a verdict has given one.
pub type Lineup {
  pub readonly spots: List<Spot?>,
  pub readonly partners: Partners,
  confirmed: Set<Int>,
}
  claim @partners.size == @spots.size and pairing.keeps_order(@partners)
  claim every i, partner in @partners { partner is none or @spots[i] is not none }

// Returns the compounds that have a peak of their own.
pub fn Lineup.paired(self) -> Set<Int> {
  claim every at: Int {
    result.has(at) == (@confirmed.has(at) or any j in 0..@partners.size { @partners[j] == at })
  }

  Set.of(@partners.filter_map(partner => partner) + @confirmed.keys())
}

// Makes the pairs that order leaves no doubt about. Both the matching and the search for unknowns
// start from this, but only the matching goes on to heed rivals.
pub fn line_up(peaks: [Peak], correction: Correction, catalog: Catalog, tolerance: Time) -> Lineup {
  claim identical(result.spots, peak_spots(peaks, correction))
  claim identical(result.confirmed, runs.confirmed_positions(peaks, catalog))
  claim every i, peak in peaks {
    if result.partners[i] is some(own) {
      0 <= own < catalog.compounds.size
        and not result.confirmed.has(own)
        and is_within(peak, correction, catalog.compounds[own].time, tolerance)
        and result.spots[i] is some(spot)
        and pairing.stays_between(spot, catalog.compounds[own].time)
    }
  }

  claim every i in 0..peaks.size {
    every at in 0..catalog.compounds.size {
      if is_in_order(peaks) and is_clear_match(peaks, i, catalog, at, correction, tolerance) {
        result.partners[i] == at
      }
    }
  }

  spots = peak_spots(peaks, correction)
  confirmed = runs.confirmed_positions(peaks, catalog)
  partners = find_partners(spots, confirmed, correction, catalog, tolerance)
  proof clear_matches_are_clear_pairs(peaks, spots, confirmed, correction, catalog, tolerance)
  Lineup { spots, partners, confirmed }
}

// Whether any of these compounds, which are within the tolerance of a peak, is a named one. Unlike
// `could_pair_with_named`, it goes by time alone, as the rule about rivals does. So even a
// reference or a confirmed compound keeps the peak from being a rival, which is the exception in
// NOTES.md's rule 6.
fn includes_named(fitting: [Int], catalog: Catalog) -> Bool {
  fitting.any(at => catalog.compounds[at].role is not :unknown)
}

// Returns the unknowns for which an open peak at `time` is a rival.
fn contested_unknowns(time: Time, catalog: Catalog, tolerance: Time) -> List<Int> {
  claim every at, compound in catalog.compounds {
    result.has(at) == is_rival(time, compound, catalog, tolerance)
  }

  fitting = catalog.near(time, tolerance)
  if includes_named(fitting, catalog) { return [] }
  if not fitting.is_empty() { return fitting }
  catalog.near(time, quantities.hiding_distance(tolerance))
    .filter(at => catalog.compounds[at].role is :unknown)
}

// An unknown may have been placed by a stray peak, and times can't say which peak that is. So it
// has no peak of its own in a run where that peak has a rival.
fn unpair_rivaled(take lineup: Lineup, catalog: Catalog, tolerance: Time) -> Lineup {
  spec given = old lineup
  claim identical(result.spots, given.spots) and identical(result.confirmed, given.confirmed)
  claim every i, each in result.partners { each is none or each == given.partners[i] }
  claim every i, each in given.partners {
    if each is some(own) and catalog.compounds.get(own) is some(compound) {
      (result.partners[i] is none) == any j, other in given.spots {
        j != i and other is some(spot) and is_rival(spot.time, compound, catalog, tolerance)
      }
    }
  }

  Lineup { spots, partners, confirmed } = take lineup
  var rivaled = Set<Int>()
  for i, each in spots {
    invariant every at, compound in catalog.compounds {
      rivaled.has(at) == any j in 0..i {
        spots[j] is some(spot)
          and partners[j] != at
          and is_rival(spot.time, compound, catalog, tolerance)
      }
    }

    spot = each else continue
    rivaled.extend(
      contested_unknowns(spot.time, catalog, tolerance).filter(at => partners[i] != at)
    )
  }

  kept = partners.map(each => if each is some(own) and rivaled.has(own) { none } else { each })
  Lineup { spots, partners: kept, confirmed }
}

// `spare` holds the compounds that could hide in the peak, and have no peak of their own.
fn judge(partner: Int?, spare: [Int], is_mixed: Bool) -> Outcome {
  claim every compound: Int {
    names(result, compound) == (partner == compound or spare.has(compound))
  }

  match (partner, spare) {
    (some(own), []) if not is_mixed => :measured(own)
    (some(own), _) => :unresolved((spare + [own]).sorted())
    (none, []) => :unassigned
    (none, [only]) => :doubtful(only)
    (none, _) => :unresolved(spare)
  }
}

// `paired` holds the compounds that have a peak of their own.
fn judge_peak(
  peak: Peak,
  spot: Spot?,
  partner: Int?,
  paired: Set<Int>,
  catalog: Catalog,
  tolerance: Time,
) -> Outcome {
  claim if spot is some(place) {
    every at: Int {
      names(result, at)
        == (partner == at
          or (0 <= at < catalog.compounds.size
            and not paired.has(at)
            and -2 * tolerance <= place.time - catalog.compounds[at].time <= 2 * tolerance))
    }
  }

  if spot is some(place) {
    near = catalog.near(place.time, quantities.hiding_distance(tolerance))
    return judge(partner, near.filter(compound => not paired.has(compound)), peak.is_mixed())
  }

  if peak.confirmed() is some(compound) { return :confirmed(catalog.position(compound)) }
  if peak.is_rejected() {
    :rejected
  } else if peak.area.is_zero() {
    :zero_area
  } else if peak.is_noise() {
    :noise([])
  } else {
    :uncorrected
  }
}

fn judge_peaks(peaks: [Peak], lineup: Lineup, catalog: Catalog, tolerance: Time) -> List<Outcome> {
  require lineup.spots.size == peaks.size
  claim result.size == peaks.size
  claim every i, outcome in result {
    if outcome is :measured(own) { lineup.partners[i] == own }
  }

  claim every i, partner in lineup.partners {
    if partner is some(own) { names(result[i], own) }
  }

  claim every i, peak in peaks {
    match peak.confirmed() {
      some(compound) =>
        lineup.spots[i] is not none or result[i] == :confirmed(catalog.position(compound))
      none => result[i] is not :confirmed(_)
    }
  }

  // A compound that's near a peak is marked on it, or else has a peak of its own.
  claim every i, each in lineup.spots {
    every at, compound in catalog.compounds {
      if each is some(spot) and is_near(spot.time, compound, tolerance * 2) {
        names(result[i], at)
          or lineup.confirmed.has(at)
          or any j in 0..peaks.size { j != i and lineup.partners[j] == at }
      }
    }
  }

  // A paired peak that's near no other compound is measured, unless it's mixed.
  claim every i, peak in peaks {
    if lineup.spots[i] is some(spot)
        and lineup.partners[i] is some(own)
        and every at, compound in catalog.compounds {
          at == own or not is_near(spot.time, compound, tolerance * 2)
        } {
      if peak.is_mixed() {
        result[i] is :unresolved([only]) and only == own
      } else {
        result[i] == :measured(own)
      }
    }
  }

  paired = lineup.paired()
  List.filled_by(peaks.size, at => {
    judge_peak(peaks[at], lineup.spots[at], lineup.partners[at], paired, catalog, tolerance)
  })
}

// Returns an outcome for each peak. They have to be in order of time. Noise's candidates depend on
// what all the other peaks leave undetected, so they're left to `cells.settle`.
pub fn match_peaks(
  peaks: [Peak],
  correction: Correction,
  catalog: Catalog,
  tolerance: Time,
) -> List<Outcome> {
  claim result.size == peaks.size
  claim keeps_order(result, peaks, catalog)
  claim sets_aside_with_cause(result, peaks, correction, catalog)
  claim if runs.confirms_once_each(peaks) { measures_alone(result) }
  claim measures_with_cause(result, peaks, correction, catalog, tolerance)
  claim heeds_rivals(result, peaks, correction, catalog, tolerance)
  claim splits_no_unknown(result, peaks, correction, catalog, tolerance)
  claim marks_every_overlap(result, peaks, correction, catalog, tolerance)
  claim marks_with_cause(result, peaks, correction, catalog, tolerance)
  claim measures_clear_peaks(result, peaks, correction, catalog, tolerance)

  by_order = line_up(peaks, correction, catalog, tolerance)
  unrivaled = unpair_rivaled(by_order, catalog, tolerance)
  judge_peaks(peaks, unrivaled, catalog, tolerance)
}
