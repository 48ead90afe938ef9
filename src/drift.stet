// Maps the times in one run to the times in the list of compounds.
import ./pairing { Spot }
import ./quantities { Time }
import ./references { Search, is_drift_unknown, shields }

// A reference that was found.
data Anchor { observed: Time, expected: Time }

// `lacking` has the listed time of each reference that wasn't found.
pub type Correction { anchors: List<Anchor>, lacking: List<Time> }
  where every i in 1..anchors.size {
    anchors[i - 1].observed < anchors[i].observed and anchors[i - 1].expected < anchors[i].expected
  }

pub fn Correction.new(searches: [Search]) -> Correction {
  claim every time: Time {
    result.covers(time) == (not searches.is_empty() and not is_drift_unknown(searches, time))
  }

  Correction {
    anchors: searches.filter_map(search => match search.sighting {
      :found(observed) => some(Anchor { observed, expected: search.reference.time })
      :missing | :uncertain(_) | :lookalike(_, _) => none
    }),
    lacking: searches.filter(search => not search.is_found()).map(search => search.reference.time),
  }
}

// Whether this run can say anything about a compound that's expected at `time`. It can't from a
// lacking reference to the nearest found one on each side, or to the run's end if there's none.
pub fn Correction.covers(self, time: Time) -> Bool {
  claim result
    == (not @anchors.is_empty() and every other in @lacking {
      any anchor in @anchors { shields(anchor.expected, time, other) }
    })

  if @anchors.is_empty() { return false }
  next = @anchors.partition_point(anchor => anchor.expected < time)
  @anchors.get(next)?.expected == time or not @lacking.any(other => {
    (next == 0 or @anchors[next - 1].expected <= other)
      and (next == @anchors.size or other <= @anchors[next].expected)
  })
}

// Returns none for a peak in a part of the run that isn't covered.
pub fn Correction.correct(self, observed: Time) -> Time? {
  claim if result is some(time) { @covers(time) }

  first = try @anchors.first()
  last = try @anchors.last()
  next = @anchors.partition_point(anchor => anchor.observed <= observed)
  time = if @anchors.size == 1 {
    observed + (first.expected - first.observed)
  } else if 0 < next < @anchors.size {
    along_line(@anchors[next - 1], @anchors[next], observed)
  } else {
    // The longest baseline gives the steadiest slope to extend.
    along_line(first, last, observed)
  }

  if @covers(time) { time } else { none }
}

// Places a listed or corrected time among the references. Returns none if it isn't covered.
pub fn Correction.spot(self, time: Time) -> Spot? {
  claim (result is not none) == @covers(time)
  claim if result is some(spot) { spot.time == time }

  if not @covers(time) { return none }
  before = @anchors.partition_point(anchor => anchor.expected < time)
  is_reference = @anchors.get(before)?.expected == time
  Spot { section: 2 * before + if is_reference { 1 } else { 0 }, time }
}

fn along_line(a: Anchor, b: Anchor, observed: Time) -> Time {
  offset = (observed - a.observed).mul_div(
    (b.expected - a.expected).units,
    (b.observed - a.observed).units,
    :half_up,
  ) else panic("the stretch limit keeps the slope between 2/3 and 2")
  a.expected + offset
}
