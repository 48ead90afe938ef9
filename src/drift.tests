import ./compounds { Compound }

// Each pair is when a reference is expected, and when it was found.
fn correction(sightings: [(Time, Time?)]) -> Correction {
  Correction(sightings.map(((time, observed)) => Search {
    reference: Compound { name: "IS", time, role: :reference(none) },
    sighting: if observed is some(found) { :found(found) } else { :missing },
  }))
}

test "each stretch between two references has its own line" {
  bent = correction([(2, 2.1), (6, 6.5), (10, 10.1)])
  expect bent.correct(2.1) == 2 and bent.correct(6.5) == 6 and bent.correct(10.1) == 10
  expect bent.correct(4.3) == 4 and bent.correct(8.3) == 8
}

test "beyond the references, both a delay and a change of speed are undone" {
  slow = correction([(2, 2.14), (6, 6.22)])
  expect slow.correct(1.12) == 1 and slow.correct(20.5) == 20
}

expect correction([(2, 2.2)]).correct(9.2) == 9

test "nothing is corrected strictly between the found references around a lacking one" {
  gap = correction([(2, 2.1), (6, none), (10, 10.3)])
  expect gap.correct(each(2.100001, 6.2, 10.299999)) is none
  expect gap.correct(2.1) == 2 and gap.correct(10.3) == 10
  expect gap.correct(1.075) == 1 and gap.correct(11.325) == 11
}

test "a lacking reference at a found one's time cuts off both sides, whichever is listed first" {
  tied = each(
    correction([(2, 2), (6, 6), (6, none), (10, 10)]),
    correction([(2, 2), (6, none), (6, 6), (10, 10)]),
  )

  expect not tied.covers(each(4, 8)) and tied.covers(each(1, 2, 6, 10, 11))
}

test "nothing is corrected toward an end whose reference is lacking" {
  no_last = correction([(2, 2.1), (6, 6.1), (10, none)])
  expect no_last.correct(1.1) == 1 and no_last.correct(6.1) == 6 and no_last.correct(6.11) is none
  expect no_last.covers(6) and not no_last.covers(6.01)

  no_first = correction([(2, none), (6, 6.1)])
  expect no_first.correct(6.09) is none and no_first.correct(7.1) == 7
  expect no_first.covers(6) and not no_first.covers(5.99)
}

test "a run with no references isn't corrected at all" {
  lost = correction([(2, none), (6, none)])
  expect lost.correct(each(0, 2, 4, 9)) is none and not lost.covers(4)
}

test "the steepest line can be extended to the largest time" {
  steep = correction([(-1_000_000_000, -1_000_000_000), (-999_999_998, -999_999_999)])
  expect steep.correct(1_000_000_000) == 3_000_000_000
}

test "correction keeps peaks in order" (a: u16, b: u16) {
  bent = correction([(2, 2.1), (6, 6.5), (10, 10.1)])
  early = bent.correct(Time.units(1000 * Int(min(a, b)))) else panic("every time is covered")
  late = bent.correct(Time.units(1000 * Int(max(a, b)))) else panic("every time is covered")
  expect (early < late) == (a != b)
}

test "each reference is a section between two others" {
  both = correction([(2, 2.1), (6, 6.1)])
  times: List<Time> = [1, 2, 2.01, 5.99, 6, 7]
  expect times.filter_map(time => both.spot(time)?.section) == [0, 1, 2, 2, 3, 4]
}
