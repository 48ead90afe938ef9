// Gives an identity to each peak that recurs across runs and has no column yet.
import unicode
import ./compounds { Catalog, Compound }
import ./drift { Correction }
import ./matching
import ./quantities { Time, format_time }
import ./runs { Peak }

pub type RunCount = Int where it >= 1

// In a large batch, two noise peaks often agree by chance. Each such pair would become a compound,
// and leave its neighbors unresolved in every other run. So an unknown has to be in one run in 20.
pub fn default_min_runs(run_count: Size) -> RunCount { max(run_count.ceil_div(20), 2) }

// The corrected times of one run's peaks that no compound accounts for, in order.
pub type Strays { times: List<Time> }

pub spec fn is_stray(all_strays: [Strays], time: Time) -> Bool {
  any strays in all_strays { strays.times.has(time) }
}

spec fn are_left_of(left: [Strays], all_strays: [Strays]) -> Bool {
  every strays in left {
    every time in strays.times { is_stray(all_strays, time) }
  }
}

// Each compound in the catalog accounts for at most one peak. So if a second peak keeps turning up
// beside it, that gets an identity, and a run that shows only one of the two is then unresolved.
pub fn Strays.new(
  peaks: [Peak],
  correction: Correction,
  catalog: Catalog,
  tolerance: Time,
) -> Strays {
  claim every time in result.times {
    any peak in peaks { peak.is_open() and correction.correct(peak.time) == time }
  }

  // Rivals are left out on purpose, so that they don't change which unknowns are discovered. A
  // rival keeps an unknown from being measured, but the unknown still accounts for its peak.
  lineup = matching.line_up(peaks, correction, catalog, tolerance)
  var strays = Strays { times: [] }
  for at, spot in lineup.spots {
    if spot is some(unpaired) and lineup.partners[at] is none { strays.times.push(unpaired.time) }
  }

  paired = lineup.paired()
  for at, compound in catalog.compounds {
    if not paired.has(at) {
      _ = strays.remove_nearest(compound.time, quantities.hiding_distance(tolerance))
    }
  }

  strays
}

fn Strays.first_between(self, low: Time, high: Time) -> Time? {
  time = try @times.get(@times.partition_point(each => each < low))
  if time <= high { time } else { none }
}

fn Strays.remove_nearest(edit self, target: Time, distance: Time) -> Time? {
  claim every time in @times { (old @times).has(time) }
  claim if result is some(time) { (old @times).has(time) }

  next = @times.partition_point(time => time < target)
  neighbors = [next - 1, next].filter(at => 0 <= at < @times.size)
  nearest = try neighbors.min_by(at => (@times[at] - target).abs())
  if (@times[nearest] - target).abs() <= distance { @times.remove(nearest) } else { none }
}

// Of two middle values this takes the lower, since their mean may be where no peak has ever been.
fn median(times: [Time]) -> Time {
  claim times.has(result)

  times.sorted()[(times.size - 1) / 2]
}

// Returns a (run, time) for each stray that starts a window with `min_runs` strays or more. The
// fullest windows come first, so that an outlier can't pull an identity away from its cluster.
fn window_starts(all_strays: [Strays], tolerance: Time, min_runs: RunCount) -> List<(Int, Time)> {
  pooled = all_strays.flat_map(strays => strays.times).sorted()
  var starts = List<(Int, Time, Int)>()
  for run, strays in all_strays {
    for start in strays.times {
      count = pooled.partition_point(time => time <= start + tolerance)
        - pooled.partition_point(time => time < start)
      if count >= min_runs { starts.push((-count, start, run)) }
    }
  }

  starts.sorted().map(((_, start, run)) => (run, start))
}

// Returns the time of each recurring unknown, in order.
fn recurring_times(
  take all_strays: List<Strays>,
  tolerance: Time,
  min_runs: RunCount,
) -> List<Time> {
  claim every time in result { is_stray(old all_strays, time) }

  var found = List<Time>()
  for (run, start) in window_starts(all_strays, tolerance, min_runs) {
    invariant are_left_of(all_strays, old all_strays)

    // Each turn removes at least the stray at the center, so this ends.
    while all_strays[run].first_between(start, start) is not none {
      invariant every time in found { is_stray(old all_strays, time) }

      agreeing = all_strays.filter_map(strays => strays.first_between(start, start + tolerance))
      if agreeing.size < min_runs { break }
      center = median(agreeing)
      var members = List<Time>()
      for edit strays in all_strays {
        invariant every time in members { is_stray(old all_strays, time) }

        if strays.remove_nearest(center, quantities.hiding_distance(tolerance)) is some(time) {
          members.push(time)
        }
      }

      found.push(median(members))
    }
  }

  found.sorted()
}

// An unknown is named for its time. With a counter, separate batches would give one name, and so
// one column of the database, to unrelated compounds.
fn free_name(time: Time, edit used: Set<Text>) -> Text {
  rounded = time.round(3, :half_up) else panic("a corrected time is far from overflowing")
  plain = "{compounds.unknown_prefix}{format_time(rounded)}"
  var name = plain, number = 1
  while not used.add(unicode.name_key(name)) {
    number += 1
    name = "{plain}_{number}"
  }

  name
}

// Returns the new compounds, given each run's strays.
pub fn discover(
  take all_strays: List<Strays>,
  catalog: Catalog,
  tolerance: Time,
  min_runs: RunCount,
) -> List<Compound> {
  // An unknown is listed at the very time of one of the strays.
  claim every compound in result { is_stray(old all_strays, compound.time) }

  // The next batch has to be able to read each one's time from compounds.csv.
  claim every compound in result { -quantities.max_time <= compound.time <= quantities.max_time }

  var used = Set.of(catalog.compounds.map(compound => unicode.name_key(compound.name)))
  recurring_times(all_strays, tolerance, min_runs)
    .filter(time => time.abs() <= quantities.max_time)
    .map(time => Compound { name: free_name(time, edit used), time, role: :unknown })
}
