import ./compounds { Compound }

// Each pair is when a reference is expected, and when it was found.
fn correction(sightings: [(Time, Time?)]) -> Correction {
  searches = sightings.map(((time, observed)) => Search {
    reference: Compound { name: "IS", time, role: :reference(none) },
    sighting: if observed is some(found) { :found(found) } else { :missing },
  })

  Correction(searches, 0.05)
}

test "each stretch between two references has its own line" {
  bent = correction([(2, 2.1), (6, 6.5), (10, 10.1)])
  expect bent.correct(2.1) == 2 and bent.correct(6.5) == 6 and bent.correct(10.1) == 10
  expect bent.correct(4.3) == 4 and bent.correct(8.3) == 8
}

test "beyond the references, both a delay and a change of speed are undone" {
  slow = correction([(2, 2.14), (6, 6.22)])
  expect slow.correct(1.12) == 1 and slow.correct(14.38) == 14 and slow.estimate(20.5) == 20
}

test "a single found reference gives a constant shift at any distance" {
  lone = each(correction([(2, 2.2)]), correction([(1, none), (2, 2.2)]))
  expect lone.correct(9.2) == 9 and lone.correct(9000.2) == 9000 and lone.covers(9000)
}

test "the references reach twice their span beyond each end, and a peak a little further" {
  late = each(correction([(5, 5.2), (7, 7.2)]), correction([(5, 5.2), (6, none), (7, 7.2)]))
  expect late.covers(each(1, 11)) and not late.covers(each(0.999999, 11.000001))
  expect late.correct(1.1) == 0.9 and late.correct(11.3) == 11.1
  expect late.correct(each(1.099999, 11.300001)) is none
}

test "nothing is corrected strictly between the found references around a lacking one" {
  gap = correction([(2, 2.1), (6, none), (10, 10.3)])
  expect gap.correct(each(2.100001, 6.2, 10.299999)) is none
  expect gap.correct(2.1) == 2 and gap.correct(10.3) == 10
  expect gap.correct(1.075) == 1 and gap.correct(11.325) == 11
}

test "a lacking reference at a found one's time cuts off both sides, whichever is listed first" {
  tied = each(
    correction([(2, 2), (6, 6), (6, none), (10, 10)]),
    correction([(2, 2), (6, none), (6, 6), (10, 10)]),
  )

  expect not tied.covers(each(4, 8)) and tied.covers(each(1, 2, 6, 10, 11))
}

test "nothing is corrected toward an end whose reference is lacking" {
  no_last = correction([(2, 2.1), (6, 6.1), (10, none)])
  expect no_last.correct(1.1) == 1 and no_last.correct(6.1) == 6 and no_last.correct(6.11) is none
  expect no_last.covers(6) and not no_last.covers(6.01)

  no_first = correction([(2, none), (6, 6.1)])
  expect no_first.correct(6.09) is none and no_first.correct(7.1) == 7
  expect no_first.covers(6) and not no_first.covers(5.99)
}

test "a run with no references isn't corrected at all" {
  lost = correction([(2, none), (6, none)])
  expect lost.correct(each(0, 2, 4, 9)) is none and not lost.covers(4)
}

test "the steepest line can be extended to the largest time" {
  steep = correction([(-1_000_000_000, -1_000_000_000), (-999_999_998, -999_999_999)])
  expect steep.estimate(1_000_000_000) == 3_000_000_000 and steep.correct(1_000_000_000) is none
}

test "correction keeps peaks in order" (a: u16, b: u16) {
  bent = correction([(2, 2.1), (6, 6.5), (10, 10.1)])
  early = bent.estimate(Time.units(1000 * Int(min(a, b)))) else panic("no reference is lacking")
  late = bent.estimate(Time.units(1000 * Int(max(a, b)))) else panic("no reference is lacking")
  expect (early < late) == (a != b)
}

test "each reference is a section between two others" {
  both = correction([(2, 2.1), (6, 6.1)])
  times: List<Time> = [1, 2, 2.01, 5.99, 6, 7]
  expect times.map(time => both.spot(time).section) == [0, 1, 2, 2, 3, 4]
}
