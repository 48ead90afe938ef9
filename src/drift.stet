// Maps the times in one run to the times in the list of compounds.
import ./pairing { Spot }
import ./quantities { Time }
import ./references { Search, is_drift_unknown, shields }

// A reference that was found.
data Anchor { observed: Time, expected: Time }

// `lacking` has the listed time of each reference that wasn't found.
pub type Correction { anchors: List<Anchor>, lacking: List<Time> }
  where every i in 1..anchors.size {
    anchors[i - 1].observed < anchors[i].observed and anchors[i - 1].expected < anchors[i].expected
  }

pub fn Correction.new(searches: [Search]) -> Correction {
  claim every time: Time {
    result.covers(time) == (not searches.is_empty() and not is_drift_unknown(searches, time))
  }

  // A found reference is corrected to exactly its listed time, and nothing else steers the drift.
  claim every anchor in result.anchors {
    any search in searches {
      search.sighting == :found(anchor.observed) and search.reference.time == anchor.expected
    }
  }

  claim every search in searches {
    if search.sighting is :found(observed) and result.correct(observed) returns time {
      time == search.reference.time
    }
  }

  Correction {
    anchors: searches.filter_map(search => match search.sighting {
      :found(observed) => some(Anchor { observed, expected: search.reference.time })
      :missing | :uncertain(_) | :lookalike(_, _) => none
    }),
    lacking: searches.filter(search => not search.is_found()).map(search => search.reference.time),
  }
}

// Whether this run can say anything about a compound that's expected at `time`. It can't from a
// lacking reference to the nearest found one on each side, or to the run's end if there's none.
pub fn Correction.covers(self, time: Time) -> Bool {
  claim result
    == (not @anchors.is_empty() and every other in @lacking {
      any anchor in @anchors { shields(anchor.expected, time, other) }
    })

  if @anchors.is_empty() { return false }
  next = @anchors.partition_point(anchor => anchor.expected < time)
  @anchors.get(next)?.expected == time or not @lacking.any(other => {
    (next == 0 or @anchors[next - 1].expected <= other)
      and (next == @anchors.size or other <= @anchors[next].expected)
  })
}

// Returns none for a peak in a part of the run that isn't covered.
pub fn Correction.correct(self, observed: Time) -> Time? {
  claim if result is some(time) { @covers(time) }
  claim if not @anchors.is_empty() and @lacking.is_empty() { result is not none }
  claim every anchor in @anchors {
    if observed == anchor.observed { result == anchor.expected }
  }

  // No peak crosses a reference.
  claim if result is some(time) {
    every anchor in @anchors {
      if observed <= anchor.observed { time <= anchor.expected } else { time >= anchor.expected }
    }
  }

  // Between two references the drift follows their line, and beyond them that of the outermost two.
  claim if result is some(time) {
    every i in 1..@anchors.size {
      if @anchors[i - 1].observed <= observed <= @anchors[i].observed {
        is_on_line(@anchors[i - 1], @anchors[i], observed, time)
      }
    }
  }

  claim if result is some(time)
      and @anchors.first() is some(first)
      and @anchors.last() is some(last) {
    if @anchors.size == 1 {
      time - observed == first.expected - first.observed
    } else {
      first.observed <= observed <= last.observed or is_on_line(first, last, observed, time)
    }
  }

  prove every i in 0..@anchors.size {
    every j in i + 1..@anchors.size {
      @anchors[i].observed < @anchors[j].observed and @anchors[i].expected < @anchors[j].expected
    }
  }

  first = try @anchors.first()
  last = try @anchors.last()
  next = @anchors.partition_point(anchor => anchor.observed <= observed)
  time = if @anchors.size == 1 {
    observed + (first.expected - first.observed)
  } else if 0 < next < @anchors.size {
    along_line(@anchors[next - 1], @anchors[next], observed)
  } else {
    // The longest baseline gives the steadiest slope to extend.
    along_line(first, last, observed)
  }

  if @covers(time) { time } else { none }
}

// Correction never reverses two peaks, though rounding may give them the same time.
pub proof fn keeps_order(correction: Correction, early: Time, late: Time) {
  require early <= late
  claim if correction.correct(early) is some(a) and correction.correct(late) is some(b) { a <= b }
}

// Places a listed or corrected time among the references. Returns none if it isn't covered.
pub fn Correction.spot(self, time: Time) -> Spot? {
  claim (result is not none) == @covers(time)
  claim if result is some(spot) { spot.time == time }

  if not @covers(time) { return none }
  before = @anchors.partition_point(anchor => anchor.expected < time)
  is_reference = @anchors.get(before)?.expected == time
  Spot { section: 2 * before + if is_reference { 1 } else { 0 }, time }
}

// Whether two times differ, and a found reference is at one of them or between them.
pub spec fn Correction.separates(self, a: Time, b: Time) -> Bool {
  a != b and any anchor in @anchors { min(a, b) <= anchor.expected <= max(a, b) }
}

pub proof fn shares_section(correction: Correction, a: Time, b: Time) {
  claim if correction.spot(a) is some(x) and correction.spot(b) is some(y) {
    (x.section == y.section) == not correction.separates(a, b)
  }
}

// Whether `time` is within half of its last digit of the straight line through two references.
spec fn is_on_line(a: Anchor, b: Anchor, observed: Time, time: Time) -> Bool {
  run = b.observed.units - a.observed.units
  rise = b.expected.units - a.expected.units
  error = (time.units - a.expected.units) * run - (observed.units - a.observed.units) * rise
  -run <= 2 * error <= run
}

proof fn line_keeps_order(a: Anchor, b: Anchor, early: Time, late: Time, x: Time, y: Time) {
  about is_on_line(a, b, early, x), is_on_line(a, b, late, y)

  require a.observed < b.observed, a.expected < b.expected, early < late
  require is_on_line(a, b, early, x), is_on_line(a, b, late, y)

  claim x <= y
}

fn along_line(a: Anchor, b: Anchor, observed: Time) -> Time {
  proved require a.observed < b.observed and a.expected < b.expected
  claim is_on_line(a, b, observed, result)
  claim if observed <= a.observed { result <= a.expected }
  claim if observed >= a.observed { result >= a.expected }
  claim if observed <= b.observed { result <= b.expected }
  claim if observed >= b.observed { result >= b.expected }

  offset = (observed - a.observed).mul_div(
    (b.expected - a.expected).units,
    (b.observed - a.observed).units,
    :half_up,
  ) else panic("the stretch limit keeps the slope between 2/3 and 2")
  a.expected + offset
}
