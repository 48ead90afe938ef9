// The spots are in the peaks' order, so a clear match is a pair that `find_partners` has to make.
part of matching

proof fn clear_matches_are_clear_pairs(
  peaks: [Peak],
  spots: [Spot?],
  confirmed: Set<Int>,
  correction: Correction,
  catalog: Catalog,
  tolerance: Time,
) {
  require peak_spots(peaks, correction) returns _
  require identical(spots, peak_spots(peaks, correction))
  require runs.confirmed_positions(peaks, catalog) returns _
  require identical(confirmed, runs.confirmed_positions(peaks, catalog))
  require compound_spots(catalog, correction, confirmed) returns _

  spec expected = compound_spots(catalog, correction, confirmed)

  claim every i in 0..peaks.size {
    every at in 0..catalog.compounds.size {
      if is_in_order(peaks) and is_clear_match(peaks, i, catalog, at, correction, tolerance) {
        pairing.is_clear_pair(spots, expected, i, at, tolerance)
      }
    }
  }

  prove every i in 0..peaks.size {
    every j in i + 1..peaks.size {
      if is_in_order(peaks) and spots[i] is some(a) and spots[j] is some(b) { a.time <= b.time }
    }
  } by {
    drift.keeps_order(correction, peaks[i].time, peaks[j].time)
  }

  prove every i in 0..peaks.size {
    every at in 0..catalog.compounds.size {
      if is_in_order(peaks) and is_clear_match(peaks, i, catalog, at, correction, tolerance) {
        pairing.is_clear_pair(spots, expected, i, at, tolerance)
      }
    }
  } by {
    if spots[i] is some(spot) and expected[at] is some(place) {
      drift.shares_section(correction, spot.time, place.time)
    }

    prove not confirmed.has(at)
    prove pairing.others_keep_away(spots, i, catalog.compounds[at].time, tolerance)
  }
}
