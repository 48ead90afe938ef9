// Maps the times in one run to the times in the list of compounds.
part proofs/drift

import ./pairing { Spot }
import ./quantities { Time }
import ./references { Search, is_beyond_reach, is_drift_unknown, shields }

// A reference that was found.
data Anchor { observed: Time, expected: Time }

// `lacking` has the listed time of each reference that wasn't found. `margin` is how far
// beyond the references' reach a peak is still corrected.
pub type Correction { anchors: List<Anchor>, lacking: List<Time>, margin: Time }
  where every i in 1..anchors.size {
    anchors[i - 1].observed < anchors[i].observed and anchors[i - 1].expected < anchors[i].expected
  }

pub fn Correction.new(searches: [Search], tolerance: Time) -> Correction {
  claim every time: Time {
    result.is_shielded(time) == (not searches.is_empty() and not is_drift_unknown(searches, time))
  }

  claim every time: Time {
    every margin: Time {
      result.reaches(time, margin) == not is_beyond_reach(searches, time, margin)
    }
  }

  claim result.margin == tolerance * 2
  claim every time: Time {
    result.lacks_reference_at(time)
      == any search in searches { not search.is_found() and search.reference.time == time }
  }

  // A found reference is corrected to exactly its listed time, and nothing else steers the drift.
  claim every anchor in result.anchors {
    any search in searches {
      search.sighting == :found(anchor.observed) and search.reference.time == anchor.expected
    }
  }

  claim every search in searches {
    if tolerance >= 0
        and search.sighting is :found(observed)
        and result.correct(observed) returns time {
      time == search.reference.time
    }
  }

  correction = Correction {
    anchors: searches.filter_map(search => match search.sighting {
      :found(observed) => some(Anchor { observed, expected: search.reference.time })
      :missing | :uncertain(_) | :lookalike(_, _) => none
    }),
    lacking: searches.filter(search => not search.is_found()).map(search => search.reference.time),
    // A compound at the very end of the reach still needs every peak that it could hide in.
    margin: quantities.hiding_distance(tolerance),
  }

  prove every time: Time {
    every margin: Time {
      correction.reaches(time, margin) == not is_beyond_reach(searches, time, margin)
    }
  } by {
    ends_set_reach(correction, searches, time, margin)
  }

  correction
}

// The first and last listed times that the found references reach. A small error in one of them
// grows with the distance, so that's twice their span beyond each end. Returns none if there's no
// slope to extend, and so no limit.
pub fn Correction.reach(self) -> (Time, Time)? {
  [first, .., last] = @anchors else return none
  extension = (last.expected - first.expected) * 2
  (first.expected - extension, last.expected + extension)
}

fn Correction.reaches(self, time: Time, margin: Time) -> Bool {
  (low, high) = @reach() else return true
  low - margin <= time <= high + margin
}

// Whether this run can say anything about a compound that's expected at `time`.
pub fn Correction.covers(self, time: Time) -> Bool { @is_shielded(time) and @reaches(time, 0) }

// Such a time is only covered if a found reference is listed at it too.
pub fn Correction.lacks_reference_at(self, time: Time) -> Bool { @lacking.has(time) }

// Whether the lacking references leave the drift at `time` known. It isn't from a lacking reference
// to the nearest found one on each side, or to the run's end if there's none.
pub fn Correction.is_shielded(self, time: Time) -> Bool {
  claim result
    == (not @anchors.is_empty() and every other in @lacking {
      any anchor in @anchors { shields(anchor.expected, time, other) }
    })

  if @anchors.is_empty() { return false }
  next = @anchors.partition_point(anchor => anchor.expected < time)
  @anchors.get(next)?.expected == time or not @lacking.any(other => {
    (next == 0 or @anchors[next - 1].expected <= other)
      and (next == @anchors.size or other <= @anchors[next].expected)
  })
}

// Returns none for a peak that a lacking reference cuts off, or that's too far beyond the reach.
pub fn Correction.correct(self, observed: Time) -> Time? {
  claim match @estimate(observed) {
    some(time) => if @reaches(time, @margin) { result == time } else { result is none }
    none => result is none
  }

  // The end of the reach never hides a peak that could be a covered compound.
  claim every expected: Time {
    if @estimate(observed) is some(time) and @covers(expected) {
      result == time or not (-@margin <= time - expected <= @margin)
    }
  }

  time = try @estimate(observed)
  if @reaches(time, @margin) { time } else { none }
}

// What a peak would be corrected to, if the references reached any distance.
pub fn Correction.estimate(self, observed: Time) -> Time? {
  claim if result is some(time) { @is_shielded(time) }
  claim if not @anchors.is_empty() and @lacking.is_empty() { result is not none }
  claim match @project(observed) {
    some(time) => if @is_shielded(time) { result == time } else { result is none }
    none => result is none
  }

  time = try @project(observed)
  if @is_shielded(time) { time } else { none }
}

// Where the found references' line puts a peak, even in a stretch that a lacking one cuts off.
pub fn Correction.project(self, observed: Time) -> Time? {
  claim (result is none) == @anchors.is_empty()
  claim every anchor in @anchors {
    if observed == anchor.observed { result == anchor.expected }
  }

  // No peak crosses a reference.
  claim if result is some(time) {
    every anchor in @anchors {
      if observed <= anchor.observed { time <= anchor.expected } else { time >= anchor.expected }
    }
  }

  // Between two references the drift follows their line, and beyond them that of the outermost two.
  claim if result is some(time) {
    every i in 1..@anchors.size {
      if @anchors[i - 1].observed <= observed <= @anchors[i].observed {
        is_on_line(@anchors[i - 1], @anchors[i], observed, time)
      }
    }
  }

  claim if result is some(time)
      and @anchors.first() is some(first)
      and @anchors.last() is some(last) {
    if @anchors.size == 1 {
      time - observed == first.expected - first.observed
    } else {
      first.observed <= observed <= last.observed or is_on_line(first, last, observed, time)
    }
  }

  prove every i in 0..@anchors.size {
    every j in i + 1..@anchors.size {
      @anchors[i].observed < @anchors[j].observed and @anchors[i].expected < @anchors[j].expected
    }
  }

  first = try @anchors.first()
  last = try @anchors.last()
  next = @anchors.partition_point(anchor => anchor.observed <= observed)
  if @anchors.size == 1 {
    observed + (first.expected - first.observed)
  } else if 0 < next < @anchors.size {
    along_line(@anchors[next - 1], @anchors[next], observed)
  } else {
    // The longest baseline gives the steadiest slope to extend.
    along_line(first, last, observed)
  }
}

// Correction never reverses two peaks, though rounding may give them the same time.
pub proof fn keeps_order(correction: Correction, early: Time, late: Time) {
  require early <= late
  claim if correction.correct(early) is some(a) and correction.correct(late) is some(b) { a <= b }
}

// Places a listed or corrected time among the references.
pub fn Correction.spot(self, time: Time) -> Spot {
  claim result.time == time

  before = @anchors.partition_point(anchor => anchor.expected < time)
  is_reference = @anchors.get(before)?.expected == time
  Spot { section: 2 * before + if is_reference { 1 } else { 0 }, time }
}

// Whether two times differ, and a found reference is at one of them or between them.
pub spec fn Correction.separates(self, a: Time, b: Time) -> Bool {
  a != b and any anchor in @anchors { min(a, b) <= anchor.expected <= max(a, b) }
}

pub proof fn shares_section(correction: Correction, a: Time, b: Time) {
  claim (correction.spot(a).section == correction.spot(b).section) == not correction.separates(a, b)
}

// Whether `time` is within half of its last digit of the straight line through two references.
spec fn is_on_line(a: Anchor, b: Anchor, observed: Time, time: Time) -> Bool {
  run = b.observed.units - a.observed.units
  rise = b.expected.units - a.expected.units
  error = (time.units - a.expected.units) * run - (observed.units - a.observed.units) * rise
  -run <= 2 * error <= run
}

proof fn line_keeps_order(a: Anchor, b: Anchor, early: Time, late: Time, x: Time, y: Time) {
  about is_on_line(a, b, early, x), is_on_line(a, b, late, y)

  require a.observed < b.observed, a.expected < b.expected, early < late
  require is_on_line(a, b, early, x), is_on_line(a, b, late, y)

  claim x <= y
}

fn along_line(a: Anchor, b: Anchor, observed: Time) -> Time {
  proved require a.observed < b.observed and a.expected < b.expected
  claim is_on_line(a, b, observed, result)
  claim if observed <= a.observed { result <= a.expected }
  claim if observed >= a.observed { result >= a.expected }
  claim if observed <= b.observed { result <= b.expected }
  claim if observed >= b.observed { result >= b.expected }

  offset = (observed - a.observed).mul_div(
    (b.expected - a.expected).units,
    (b.observed - a.observed).units,
    :half_up,
  ) else panic("the stretch limit keeps the slope between 2/3 and 2")
  a.expected + offset
}
