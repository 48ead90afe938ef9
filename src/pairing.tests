fn partners(peaks: [Time], compounds: [Time]) -> Partners {
  certain_partners(
    peaks.map(time => some(Spot { section: 0, time })),
    compounds.map(time => some(Spot { section: 0, time })),
    0.05,
  )
}

expect partners([1.05, 2, 3.050001], [1, 3]) == [some(0), none, none]

test "order settles two peaks that are both nearer to one compound" {
  expect partners([5.03, 5.05], [5, 5.04]) == [some(0), some(1)]
}

test "the nearer of two choices isn't guessed" {
  expect partners([5], [5, 5.04]) == [none]
  expect partners([5, 5.04], [5]) == [none, none]
}

test "a tie in time has no order" {
  expect partners([5.02, 5.02], [5, 5.04]) == [none, none]
  expect partners([5, 5.04], [5.02, 5.02]) == [none, none]
}

type Step = Int where 0 <= it <= 14

// Every in-order pairing of the peaks from `at` on with the compounds from `next` on.
fn all_pairings(peaks: [Spot?], compounds: [Spot?], at: Int, next: Int) -> List<Partners> {
  if at == peaks.size { return [[]] }
  var choices: Partners = [none]
  for other in next..compounds.size {
    if peaks[at] is some(a) and compounds[other] is some(b) {
      is_between = (a.after else -99) < b.time < (a.before else 99)
      if a.section == b.section and -2 <= a.time - b.time <= 2 and is_between {
        choices.push(other)
      }
    }
  }

  choices.flat_map(choice => {
    rests = all_pairings(peaks, compounds, at + 1, choice.map(used => used + 1) else next)
    rests.map(rest => [choice] + rest)
  })
}

// There's a reference at 9, and whatever is at 3 takes no part.
fn spots_at(steps: [Step]) -> List<Spot?> {
  Set.of(steps.first_items(6)).keys().sorted().map(step => {
    if step == 3 { none } else { some(Spot { section: (step - 9).sign(), time: Time(step) }) }
  })
}

// Each pair in `confirmed` has a peak's time and a compound's, which are then put in order.
fn fenced(spots: [Spot?], confirmed: [(Step, Step)]) -> List<Spot?> {
  observed = confirmed.map(pair => Time(pair.0)).sorted()
  listed = confirmed.map(pair => Time(pair.1)).sorted()
  spots.map(each => each.map(spot => Spot {
    ..spot,
    after: listed[..observed.count(time => time < spot.time)].max(),
    before: listed[observed.count(time => time <= spot.time)..].min(),
  }))
}

test "agrees with trying every pairing" (
  peak_steps: List<Step>,
  compound_steps: List<Step>,
  confirmed: List<(Step, Step)>,
) {
  peaks = fenced(spots_at(peak_steps), confirmed.first_items(each(0, 1, 3)))
  compounds = spots_at(compound_steps)
  var fullest = all_pairings(peaks, compounds, 0, 0)
  most = fullest.map(pairing => pairing.count(each => each is not none)).max()
  fullest.retain(pairing => pairing.count(each => each is not none) == most)
  expect certain_partners(peaks, compounds, 2) == List.filled_by(peaks.size, at => {
    if fullest.all(pairing => pairing[at] == fullest[0][at]) { fullest[0][at] } else { none }
  })
}
