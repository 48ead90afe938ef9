// Finds the reference peaks in a run.
//
// A wrong choice here would shift every other peak, so nothing is picked for being the nearest or
// the largest. A chain is a choice of peaks for some of the references that one smooth drift could
// explain. A reference is found only if all the longest chains give it the same peak, both with and
// without the references that turn out to be lacking. One that a verdict confirms needs no search.
import ./compounds { Catalog, Compound }
import ./quantities { Time }
import ./runs { Peak }

// At most 50, so that references which fit together are always in their expected order.
pub type StretchPercent = Int where 0 <= it <= 50

pub data Limits {
  drift: Time,              // how far a reference may be from its expected time
  stretch: StretchPercent,  // how much the time between two references may change
}

// Each time is a peak's, as the instrument reported it.
pub type Sighting = found(Time) | missing | uncertain(List<Time>) | lookalike(Time, Compound)

pub data Search { reference: Compound, sighting: Sighting }

pub fn Search.is_found(self) -> Bool { @sighting is :found(_) }

// Whether a found reference is at `time`, or stands between it and a lacking one.
pub spec fn shields(found: Time, time: Time, lacking: Time) -> Bool {
  found == time or lacking < found < time or time < found < lacking
}

// Whether a lacking reference leaves the drift at a listed time unknown.
pub spec fn is_drift_unknown(searches: [Search], time: Time) -> Bool {
  any lacking in searches {
    not lacking.is_found() and not any other in searches {
      other.is_found() and shields(other.reference.time, time, lacking.reference.time)
    }
  }
}

// Whether two or more references were found, and `time` lies beyond the first or the last of them
// by more than twice the listed time between those two, plus `margin`.
pub spec fn is_beyond_reach(searches: [Search], time: Time, margin: Time) -> Bool {
  any first in searches {
    any last in searches {
      span = last.reference.time.units - first.reference.time.units
      beyond = max(first.reference.time.units - time.units, time.units - last.reference.time.units)
      are_outermost(searches, first, last) and span > 0 and beyond > 2 * span + margin.units
    }
  }
}

spec fn are_outermost(searches: [Search], first: Search, last: Search) -> Bool {
  first.is_found() and last.is_found() and every other in searches {
    not other.is_found() or first.reference.time <= other.reference.time <= last.reference.time
  }
}

// Whether a peak is near enough, and large enough, to be a reference, unless its verdict settles
// it.
pub spec fn passes_for(peak: Peak, reference: Compound, limits: Limits) -> Bool {
  if peak.confirmed() is some(compound) { return compound == reference }
  reference.time - limits.drift <= peak.time <= reference.time + limits.drift
    and peak.area.value != 0.0
    and not peak.is_noise()
    and not peak.is_rejected()
    and not (reference.role is :reference(some(least)) and peak.area.value < least.value)
}

data Candidate { reference: Size, expected: Time, observed: Time, is_confirmed: Bool = false }

fn could_be(peak: Peak, reference: Compound, limits: Limits) -> Bool {
  if peak.confirmed() is some(compound) { return compound == reference }
  if reference.role is :reference(some(least)) and peak.area.value < least.value { return false }
  peak.is_open() and (peak.time - reference.time).abs() <= limits.drift
}

fn find_candidates(references: [Compound], peaks: [Peak], limits: Limits) -> List<Candidate> {
  claim every each in result {
    each.reference < references.size and any peak in peaks {
      peak.time == each.observed
        and passes_for(peak, references[each.reference], limits)
        and each.is_confirmed == (peak.confirmed() is not none)
    }
  }

  claim every at, reference in references {
    every peak in peaks {
      if passes_for(peak, reference, limits) {
        any each in result {
          each.reference == at and each.is_confirmed == (peak.confirmed() is not none)
        }
      }
    }
  }

  var candidates = List<Candidate>()
  for at, reference in references {
    for peak in peaks {
      if could_be(peak, reference, limits) {
        candidates.push(Candidate {
          reference: at,
          expected: reference.time,
          observed: peak.time,
          is_confirmed: peak.confirmed() is not none,
        })
      }
    }
  }

  candidates
}

// Each gap is the time from one reference to another.
pub fn fits_stretch(expected_gap: Time, observed_gap: Time, limits: Limits) -> Bool {
  change = (observed_gap - expected_gap).abs()
  expected_gap != 0 and change * 100 <= expected_gap.abs() * limits.stretch
}

fn fit_together(a: Candidate, b: Candidate, limits: Limits) -> Bool {
  fits_stretch(b.expected - a.expected, b.observed - a.observed, limits)
}

// Every longest chain of the candidates that are left has all of the confirmed ones.
fn fitting_confirmed(candidates: [Candidate], limits: Limits) -> List<Candidate> {
  confirmed = candidates.filter(each => each.is_confirmed)
  candidates.filter(each => {
    each.is_confirmed or confirmed.all(other => fit_together(other, each, limits))
  })
}

// Returns the length of the longest chain that ends at each candidate.
fn chain_lengths(candidates: [Candidate], limits: Limits) -> List<Int> {
  var lengths = List<Int>()
  for at, candidate in candidates {
    var longest = 0
    for earlier in 0..at {
      if fit_together(candidates[earlier], candidate, limits) {
        longest = max(longest, lengths[earlier])
      }
    }

    lengths.push(longest + 1)
  }

  lengths
}

// Returns the candidates that are in every longest chain. Each such chain has one candidate at each
// position, so those are the ones that have a position to themselves.
fn agreed_candidates(candidates: [Candidate], limits: Limits) -> List<Candidate> {
  claim every each in result { candidates.has(each) }

  ending_at = chain_lengths(candidates, limits)
  starting_at = chain_lengths(candidates.reversed(), limits).reversed()
  longest = ending_at.max() else return []
  var at_position = List.filled(longest, List<Candidate>())
  for at, candidate in candidates {
    invariant every choices in at_position {
      every each in choices { candidates.has(each) }
    }

    if ending_at[at] + starting_at[at] - 1 == longest {
      at_position[ending_at[at] - 1].push(candidate)
    }
  }

  at_position.filter(choices => choices.size == 1).map(choices => choices[0])
}

// If a reference is missing, a neighbor's peak may be alone in its window. So the peak is refused
// if it looks like that neighbor's, going by the drift of the nearest other reference.
fn check_neighbors(
  chosen: Candidate,
  agreed: [Candidate],
  reference: Compound,
  catalog: Catalog,
  tolerance: Time,
) -> Sighting {
  others = agreed.filter(other => other.reference != chosen.reference)
  nearest = others.min_by(other => (other.expected - chosen.expected).abs())
  time = if nearest is some(other) {
    chosen.observed - (other.observed - other.expected)
  } else if reference.has_min_area() {
    return :found(chosen.observed)
  } else {
    chosen.observed
  }

  suspect = if reference.has_min_area() {
    named_neighbor(time, reference, catalog, tolerance)
  } else {
    likelier_neighbor(time, reference, catalog)
  }

  match suspect {
    some(neighbor) => :lookalike(chosen.observed, neighbor)
    none => :found(chosen.observed)
  }
}

spec fn distance(a: Time, b: Time) -> Int { max(a.units - b.units, b.units - a.units) }

// Returns a compound that a peak at `time` looks more like than it does `reference`. That can be
// another reference, whose own peak may have been too small to be taken for it. It's never one
// that's listed at the same time, since the peak shows the same drift whichever it is.
fn likelier_neighbor(time: Time, reference: Compound, catalog: Catalog) -> Compound? {
  spec own_distance = distance(reference.time, time)
  claim match result {
    some(neighbor) =>
      not catalog.compounds.has(reference) or distance(neighbor.time, time) <= own_distance
    none => every other in catalog.compounds { distance(other.time, time) >= own_distance }
  }

  likeliest = try catalog.compounds.min_by(compound => {
    ((compound.time - time).abs(), compound.time, compound.is_reference())
  })

  if likeliest.time == reference.time { return none }
  is_nearer = (likeliest.time - time).abs() < (reference.time - time).abs()
  if is_nearer or not likeliest.is_reference() { likeliest } else { none }
}

// A peak that has a reference's min_area takes more to refuse. This returns the nearest named
// compound that a peak at `time` could be, if the peak is too far away to be `reference`.
fn named_neighbor(time: Time, reference: Compound, catalog: Catalog, tolerance: Time) -> Compound? {
  spec limit = 2 * tolerance.units
  claim match result {
    some(neighbor) => distance(reference.time, time) > limit
      and neighbor.role is not :unknown
      and distance(neighbor.time, time) <= limit
    none => distance(reference.time, time) <= limit or every other in catalog.compounds {
      other.role is :unknown or distance(other.time, time) > limit
    }
  }

  furthest = quantities.hiding_distance(tolerance)
  if (reference.time - time).abs() <= furthest { return none }
  catalog.compounds
    .filter(compound => compound.role is not :unknown and (compound.time - time).abs() <= furthest)
    .min_by(compound => (compound.time - time).abs())
}

// Each reference has a search, which only finds a candidate, and is missing just if there's none.
spec fn rests_on(searches: [Search], candidates: [Candidate], references: [Compound]) -> Bool {
  searches.size == references.size and every at, search in searches {
    identical(search.reference, references[at]) and match search.sighting {
      :found(time) => any each in candidates { each.reference == at and each.observed == time }
      :missing => every each in candidates { each.reference != at }
      :uncertain(_) | :lookalike(_, _) => any each in candidates { each.reference == at }
    }
  }
}

// A reference that has a confirmed candidate is found at one.
spec fn obeys(searches: [Search], candidates: [Candidate]) -> Bool {
  every given in candidates {
    if given.is_confirmed and searches.get(given.reference) is some(search) {
      any each in candidates {
        each.is_confirmed
          and each.reference == given.reference
          and search.sighting == :found(each.observed)
      }
    }
  }
}

// Returns a search for each reference, going by just these candidates.
fn search_among(
  candidates: [Candidate],
  references: [Compound],
  catalog: Catalog,
  limits: Limits,
  tolerance: Time,
) -> List<Search> {
  claim rests_on(result, candidates, references) and obeys(result, candidates)

  confirmed = candidates.filter(each => each.is_confirmed)
  agreed = agreed_candidates(fitting_confirmed(candidates, limits), limits)
  List.filled_by(references.size, at => {
    if confirmed.first_where(each => each.reference == at) is some(given) {
      return Search { reference: references[at], sighting: :found(given.observed) }
    }

    nearby = candidates.filter(each => each.reference == at).map(each => each.observed)
    sighting: Sighting = match agreed.first_where(each => each.reference == at) {
      some(chosen) => check_neighbors(chosen, agreed, references[at], catalog, tolerance)
      none if nearby.is_empty() => :missing
      none => :uncertain(nearby)
    }

    Search { reference: references[at], sighting }
  })
}

// Returns a search for each reference, in order of time.
pub fn locate(catalog: Catalog, peaks: [Peak], limits: Limits, tolerance: Time) -> List<Search> {
  spec wanted = catalog.compounds.filter(compound => compound.role is :reference(_))
  claim result.size == wanted.size
  claim every at, search in result { identical(search.reference, wanted[at]) }

  // A reference is only found at a peak that passes for it, and is missing just if none does.
  claim every search in result {
    if search.sighting is :found(time) {
      any peak in peaks {
        peak.time == time and passes_for(peak, search.reference, limits)
      }
    }
  }

  claim every search in result {
    (search.sighting is :missing)
      == every peak in peaks { not passes_for(peak, search.reference, limits) }
  }

  // A confirmed reference is found at its peak.
  claim if runs.confirms_once_each(peaks) {
    every search in result {
      every peak in peaks {
        if peak.is_confirmed_as(search.reference) { search.sighting == :found(peak.time) }
      }
    }
  }

  references = catalog.references()
  candidates = find_candidates(references, peaks, limits)

  // A confirmed compound has its peak, so no other is taken for it.
  confirmed = runs.confirmed_positions(peaks, catalog)
  neighbors = if confirmed.is_empty() { catalog } else { catalog.without(confirmed) }
  var searches = search_among(candidates, references, neighbors, limits, tolerance)

  // A lacking reference's candidates may be anything, so they mustn't vouch for another's peak. The
  // others have to be found again without them, which can leave more lacking.
  var used_count = candidates.size
  loop {
    invariant rests_on(searches, candidates, references) and obeys(searches, candidates)

    trusted = candidates.filter(each => searches[each.reference].is_found())
    if trusted.size == used_count { return searches }
    used_count = trusted.size
    again = search_among(trusted, references, neighbors, limits, tolerance)
    searches = List.filled_by(references.size, at => {
      if searches[at].is_found() { again[at] } else { searches[at] }
    })
  }
}
