// Lines up one run's peaks with compounds, in order.
part proofs/pairing

import ./quantities { Time }

// Where a peak or a compound is, on the corrected scale. The references that were found cut a run
// into sections, and each is a section by itself, so nothing is ever paired across a reference.
// The confirmed peaks around a peak only leave it the compounds strictly between `after` and
// `before`.
pub data Spot { section: Int, time: Time, after: Time? = none, before: Time? = none }

// Whether a peak could have a compound that's listed at `time`, without crossing a confirmed one.
pub spec fn stays_between(peak: Spot, time: Time) -> Bool {
  not (peak.after is some(low) and time <= low) and not (peak.before is some(high) and time >= high)
}

// For each peak, the position of its compound.
pub type Partners = List<Int?>

pub spec fn keeps_order(partners: [Int?]) -> Bool {
  every i in 0..partners.size {
    every j in i + 1..partners.size {
      if partners[i] is some(a) and partners[j] is some(b) { a < b }
    }
  }
}

// Each partner is a compound within the tolerance of its peak, and not across a confirmed one.
pub spec fn all_fit(partners: [Int?], peaks: [Spot?], compounds: [Spot?], tolerance: Time) -> Bool {
  partners.size == peaks.size and every at in 0..peaks.size {
    if partners[at] is some(partner) {
      0 <= partner < compounds.size
        and peaks[at] is some(peak)
        and compounds[partner] is some(compound)
        and -tolerance <= peak.time - compound.time <= tolerance
        and stays_between(peak, compound.time)
    }
  }
}

pub spec fn is_in_order(spots: [Spot?]) -> Bool {
  every i in 0..spots.size {
    every j in i + 1..spots.size {
      if spots[i] is some(a) and spots[j] is some(b) { a.time <= b.time }
    }
  }
}

// No other spot has the same time as this one.
pub spec fn is_untied(spots: [Spot?], at: Int) -> Bool {
  spots.get(at) is some(some(spot)) and every other in 0..spots.size {
    if other != at and spots[other] is some(neighbor) { neighbor.time != spot.time }
  }
}

// A peak and a compound fit, and all the others are too early or too late for either of them.
pub spec fn is_clear_pair(
  peaks: [Spot?],
  compounds: [Spot?],
  i: Int,
  j: Int,
  tolerance: Time,
) -> Bool {
  peaks.get(i) is some(some(peak))
    and compounds.get(j) is some(some(compound))
    and peak.section == compound.section
    and -tolerance <= peak.time - compound.time <= tolerance
    and stays_between(peak, compound.time)
    and others_keep_away(peaks, i, compound.time, tolerance)
    and others_keep_away(compounds, j, peak.time, tolerance)
}

// The spots before `at` are more than `distance` before `time`, and the later ones are as far
// after.
pub spec fn others_keep_away(spots: [Spot?], at: Int, time: Time, distance: Time) -> Bool {
  every other in 0..spots.size {
    if other != at and spots[other] is some(spot) {
      if other < at { time - spot.time > distance } else { spot.time - time > distance }
    }
  }
}

// Every clear pair has been made.
pub spec fn has_clear_pairs(
  partners: [Int?],
  peaks: [Spot?],
  compounds: [Spot?],
  tolerance: Time,
) -> Bool {
  partners.size == peaks.size and every i in 0..peaks.size {
    every j in 0..compounds.size {
      if is_clear_pair(peaks, compounds, i, j, tolerance) { partners[i] == j }
    }
  }
}

// Whether a compound is too early or too late for a peak.
type Fit = too_early | fitting | too_late

fn compare(peak: Spot, compound: Spot, tolerance: Time) -> Fit {
  if peak.section != compound.section or (peak.time - compound.time).abs() > tolerance {
    return if peak.time < compound.time { :too_late } else { :too_early }
  }

  if peak.after is some(low) and compound.time <= low { return :too_early }
  if peak.before is some(high) and compound.time >= high { return :too_late }
  :fitting
}

pub fn fits(peak: Spot, compound: Spot, tolerance: Time) -> Bool {
  compare(peak, compound, tolerance) is :fitting
}

// Makes as many pairs as order allows, each as early as it can be.
fn earliest_partners(peaks: [Spot?], compounds: [Spot?], tolerance: Time) -> Partners {
  claim keeps_order(result) and all_fit(result, peaks, compounds, tolerance)
  claim has_clear_pairs(result, peaks, compounds, tolerance)

  var partners: Partners = List.filled(peaks.size, none)
  var at = 0, next = 0
  while at < peaks.size and next < compounds.size {
    invariant every i in 0..partners.size {
      if partners[i] is some(used) { i < at and used < next }
    }

    invariant every i in 0..peaks.size {
      every j in 0..compounds.size {
        if is_clear_pair(peaks, compounds, i, j, tolerance) {
          (at <= i and next <= j) or (i < at and partners[i] == j)
        }
      }
    }

    match (peaks[at], compounds[next]) {
      (none, _) => at += 1
      (_, none) => next += 1
      (some(peak), some(compound)) => match compare(peak, compound, tolerance) {
        :fitting => {
          partners[at] = next
          at += 1
          next += 1
        }
        :too_late => at += 1
        :too_early => next += 1
      }
    }
  }

  partners
}

spec fn are_opposite(a: Time?, b: Time?) -> Bool {
  if a is some(x) { b is some(y) and x.units == -y.units } else { b is none }
}

spec fn are_mirrored(spots: [Spot?], images: [Spot?]) -> Bool {
  images.size == spots.size and every at in 0..spots.size {
    match spots[spots.size - 1 - at] {
      some(spot) => images[at] is some(image)
        and image.section == spot.section
        and image.time == -spot.time
        and are_opposite(image.after, spot.before)
        and are_opposite(image.before, spot.after)
      none => images[at] is none
    }
  }
}

fn mirrored(spots: [Spot?]) -> List<Spot?> {
  claim are_mirrored(spots, result)

  spots.reversed().map(each => each.map(spot => Spot {
    section: spot.section,
    time: -spot.time,
    after: spot.before.map(time => -time),
    before: spot.after.map(time => -time),
  }))
}

// Things that arrive at the same time have no order, so order can't tell them apart.
fn tied_times(spots: [Spot?]) -> Set<Time> {
  claim if is_in_order(spots) {
    every at, each in spots {
      if each is some(spot) { result.has(spot.time) or is_untied(spots, at) }
    }
  }

  claim every time: Time {
    if result.has(time) {
      any i in 0..spots.size {
        any j in i + 1..spots.size { spots[i]?.time == time and spots[j]?.time == time }
      }
    }
  }

  var tied = Set<Time>(), previous: Time? = none
  for at, each in spots {
    invariant if previous is some(time) {
      any i in 0..at { spots[i]?.time == time }
    }

    invariant if is_in_order(spots) {
      every i in 0..at {
        if spots[i] is some(spot) { previous is some(time) and spot.time <= time }
      }
    }

    invariant if is_in_order(spots) {
      every i in 0..at {
        every j in i + 1..at {
          if spots[i] is some(a) and spots[j] is some(b) and a.time == b.time { tied.has(a.time) }
        }
      }
    }

    spot = each else continue
    if previous == spot.time { tied.add(spot.time) }
    previous = spot.time
  }

  tied
}

// Returns only the pairs that every fullest in-order pairing has, so that none is a guess. Those
// are the ones that the earliest such pairing shares with the latest. Both lists have to be in
// order of time, and a none in either takes no part.
pub fn certain_partners(peaks: [Spot?], compounds: [Spot?], tolerance: Time) -> Partners {
  claim keeps_order(result) and all_fit(result, peaks, compounds, tolerance)
  claim has_clear_pairs(result, peaks, compounds, tolerance)
  claim if is_in_order(compounds) {
    every each in result {
      if each is some(partner) { is_untied(compounds, partner) }
    }
  }

  earliest = earliest_partners(peaks, compounds, tolerance)
  peak_images = mirrored(peaks)
  compound_images = mirrored(compounds)
  latest = earliest_partners(peak_images, compound_images, tolerance).reversed()
  prove every i in 0..peaks.size {
    every j in 0..compounds.size {
      if is_clear_pair(peaks, compounds, i, j, tolerance) { latest[i] == compounds.size - 1 - j }
    }
  } by {
    mirror_keeps_clear(peaks, compounds, peak_images, compound_images, i, j, tolerance)
  }

  tied_peaks = tied_times(peaks)
  tied_compounds = tied_times(compounds)
  List.filled_by(peaks.size, at => {
    partner = try earliest[at]
    is_tied =
      tied_peaks.has((try peaks[at]).time) or tied_compounds.has((try compounds[partner]).time)
    if latest[at] == compounds.size - 1 - partner and not is_tied { some(partner) } else { none }
  })
}
