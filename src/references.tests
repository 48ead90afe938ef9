import random

const usual = Limits { drift: 0.5, stretch: 10 }
const tolerance: Time = 0.05

// The references are written as "time,min_area" and the peaks as "time,area".
fn sightings(listed: Str, peaks: Str) -> List<Sighting> {
  rows = listed.words().list()
  catalog = compounds.parse(
    "name,reference,time,min_area\n"
      + List.filled_by(rows.size, at => "R{at},yes,{rows[at]}\n").join("")
  )
  run = runs.parse("a", "time,area\n{peaks.replace(" ", "\n")}")
  locate(catalog, run.peaks, usual, tolerance).map(search => search.sighting)
}

expect sightings("2, 8,", "2.1,9 5,9 8.5,9") == [:found(2.1), :found(8.5)]
expect sightings("2, 8,", "2.1,9 8.500001,9") == [:found(2.1), :missing]
expect sightings("2,", each("", "2,0")) == [:missing]

test "neither the nearer nor the larger of two peaks is guessed" {
  expect sightings("2, 8,", "2,9000 2.3,1 8.1,9") == [:uncertain([2, 2.3]), :found(8.1)]
}

test "min_area rules out a small peak" {
  expect sightings("2,500", "2,499 2.3,500") == [:found(2.3)]
  expect sightings("2,500", "2,499") == [:missing]
}

test "a neighboring reference rules out a peak that drifted differently" {
  expect sightings("2, 3,", "1.9,9 2.3,9 3.3,9") == [:found(2.3), :found(3.3)]
}

test "references that contradict each other aren't used, unless others settle it" {
  expect sightings("2, 3,", "1.7,9 3.3,9") == [:uncertain([1.7]), :uncertain([3.3])]
  expect sightings("2, 3, 4,", "1.7,9 3.3,9 4.3,9") == [:uncertain([1.7]), :found(3.3), :found(4.3)]
}

test "one peak is never two references" {
  expect sightings("2, {each("2", "2.2")},", "2.1,9") == [:uncertain([2.1]), :uncertain([2.1])]
}

fn first_sighting(min_area: Str, peaks: Str) -> Sighting {
  listed = compounds.parse("name,time,reference,min_area\nR,2,yes,{min_area}\nA,2.3,,\nS,8,yes,")
  locate(listed, runs.parse("a", "time,area\n{peaks}").peaks, usual, tolerance)[0].sighting
}

test "a listed neighbor doesn't stand in for a missing reference" {
  expect first_sighting("", each("2.3,9\n8,9", "2.3,9"))
    is :lookalike(_, Compound { name: "A", .. })
  expect first_sighting("", "2.3,9\n8.3,9") == :found(2.3)
}

test "a peak with the min_area is only refused within twice the tolerance of a named compound" {
  expect first_sighting("5", "{each("2.2", "2.3", "2.4")},9\n8,9")
    is :lookalike(_, Compound { name: "A", .. })
  expect first_sighting("5", "{each("2.199999", "2.400001")},9\n8,9") is :found(_)
  expect first_sighting("5", each("2.3,9\n8.3,9", "2.3,9")) == :found(2.3)
}

test "a peak with the min_area may be another reference's, even if it's too small for that one" {
  expect sightings("2,5 2.3,500 8,5", "2.3,9 8,9")[0] is :lookalike(_, Compound { name: "R1", .. })
}

test "a peak with the min_area is judged again without the lacking references" {
  // Only B's peak makes the run look late enough for A's to be R.
  listed = compounds.parse(
    "name,time,reference,min_area\nR,2,yes,5\nA,2.3,,\nS,6,yes,5\nB,6.3,,\nT,9,yes,5"
  )
  peaks = runs.parse("a", "time,area\n2.3,9\n6.3,9\n9,9").peaks
  expect locate(listed, peaks, usual, tolerance).map(search => search.is_found())
    == [false, false, true]
}

test "it's the nearest other reference whose drift says what a peak looks like" {
  listed = compounds.parse("name,time,reference\nR,2,yes\nA,2.3,\nS,8,yes\nT,14,yes")
  (others, is_found) = each(("8.3,9\n14,9", true), ("8,9\n14.3,9", false))
  peaks = runs.parse("a", "time,area\n2.3,9\n{others}").peaks
  expect locate(listed, peaks, usual, tolerance)[0].is_found() == is_found
}

test "a peak that's too small for one reference only passes for another if it's as near to that" {
  expect sightings("2, 2.3,500", "2.150001,9")[0] is :lookalike(_, Compound { name: "R1", .. })
  expect sightings("2, 2.3,500", "2.15,9") == [:found(2.15), :missing]
  expect sightings("1.7,500 2,", "1.85,9") == [:missing, :found(1.85)]
  expect sightings("2, 2.3,500 8,", "2.3,9 8.3,9") == [:found(2.3), :missing, :found(8.3)]
}

test "halfway between a reference and an analyte, a peak looks like the earlier one" {
  expect first_sighting("", "2.15,9") == :found(2.15)

  listed = compounds.parse("name,time,reference\nA,1.7,\nR,2,yes")
  expect locate(listed, runs.parse("a", "time,area\n1.85,9").peaks, usual, tolerance)[0].sighting
    is :lookalike(_, _)
}

type Tenths = Int where 0 <= it <= 20

test "agrees with trying every subset" (points: List<(Tenths, Tenths)>, choice: u8) {
  sorted = points.first_items(8).sorted()
  var candidates = sorted.map(((place, shift)) => Candidate {
    reference: place,
    expected: Time(place),
    observed: Time(place) + Time.units(shift * 100_000),
  })

  confirmed: Int? = if each(false, true) and sorted.size > 0 { choice % sorted.size } else { none }
  if confirmed is some(at) { candidates[at].is_confirmed = true }

  var chains = List<List<Int>>()
  for mask in 0..(1 << sorted.size) {
    chosen = List.filled_by(sorted.size, at => at).filter(at => ((mask >> at) & 1) == 1)
    is_chain = chosen.all(i => chosen.all(j => {
      gap = sorted[j].0 - sorted[i].0
      i >= j or (gap > 0 and (sorted[j].1 - sorted[i].1).abs() <= gap)
    }))

    if is_chain and not (confirmed is some(at) and not chosen.has(at)) { chains.push(chosen) }
  }

  longest = chains.map(chain => chain.size).max()
  chains.retain(chain => chain.size == longest)
  expect agreed_candidates(fitting_confirmed(candidates, usual), usual)
    == chains[0].filter(at => chains.all(chain => chain.has(at))).map(at => candidates[at])
}

data CrowdedRun { listed: List<Compound>, peaks: List<Peak> }

// Each reference has a few listed neighbors and a few peaks in its window. They're at so few places
// that they often tie.
fn invent_crowded_run(edit rng: random.Rng) -> CrowdedRun {
  var listed = List<Compound>(), peaks = "time,area\n", time: Time = 0
  for _ in 0..2 + rng.below(3) {
    time += Time.units(500_000 * rng.below(7))
    min_area = if rng.below(4) == 0 { quantities.parse_area("500") } else { none }
    listed.push(Compound { name: "R{listed.size}", time, role: :reference(min_area) })
    for _ in 0..rng.below(3) {
      listed.push(Compound { name: "A{listed.size}", time: near(time, edit rng), role: :analyte })
    }

    for _ in 0..rng.below(3) {
      peaks.add("{near(time, edit rng)},{400 + 100 * rng.below(4)}\n")
    }
  }

  CrowdedRun { listed, peaks: runs.parse("a", peaks).peaks }
}

fn near(time: Time, edit rng: random.Rng) -> Time {
  time + Time.units(100_000 * (rng.below(9) - 4))
}

fn crowded_runs(seed: u64) -> List<CrowdedRun> {
  var rng = random.new(seed)
  List.filled_by(50, _ => invent_crowded_run(edit rng))
}

// Returns the time of each found reference's peak, by the reference's name.
fn found_peaks(listed: [Compound], peaks: [Peak]) -> Map<Text, Time> {
  var found = Map<Text, Time>()
  for search in locate(Catalog(listed), peaks, usual, tolerance) {
    if search.sighting is :found(time) { found[search.reference.name] = time }
  }

  found
}

test "the found references would be found without the lacking ones' peaks" (seed: u64) {
  for run in crowded_runs(seed) {
    found = found_peaks(run.listed, run.peaks)
    ruled_out = run.listed.map(compound => {
      if not compound.is_reference() or found.has(compound.name) { return compound }
      Compound { ..compound, role: :reference(quantities.parse_area("1e9")) }
    })

    expect found_peaks(ruled_out, run.peaks) == found
  }
}

test "going by the nearest found reference, no found one looks more like a neighbor" (seed: u64) {
  for run in crowded_runs(seed) {
    found = found_peaks(run.listed, run.peaks)
    references = run.listed.filter(compound => found.has(compound.name))
    for reference in references {
      nearest = references
        .filter(other => other.name != reference.name)
        .min_by(other => (other.time - reference.time).abs())
      delay: Time = nearest.map(other => found[other.name] - other.time) else 0
      time = found[reference.name] - delay
      own_distance = (reference.time - time).abs()
      if reference.role is :reference(none) {
        expect run.listed.all(other => (other.time - time).abs() >= own_distance)
      } else if nearest is not none and own_distance > 2 * tolerance {
        expect run.listed.all(other => (other.time - time).abs() > 2 * tolerance)
      }
    }
  }
}

test "a min_area of 0 is the same as none" (seed: u64) {
  for run in crowded_runs(seed) {
    with_zeros = run.listed.map(compound => {
      if compound.role is not :reference(none) { return compound }
      Compound { ..compound, role: :reference(quantities.parse_area("0.0")) }
    })

    expect found_peaks(with_zeros, run.peaks) == found_peaks(run.listed, run.peaks)
  }
}
