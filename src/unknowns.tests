import random

fn recurring(times: List<List<Time>>, min_runs: RunCount = 2) -> List<Time> {
  recurring_times(times.map(each => Strays { times: each }), 0.05, min_runs)
}

expect recurring([[3, 7.49], [7.52], [4, 7.5]]) == [7.5]
expect recurring([[3], [3.05]]) == [3]
expect recurring([[3], [3.050001]]) == []
expect recurring([[3, 3.01], []]) == []
expect recurring([[3, 5], [3, 5], [5]], min_runs: 3) == [5]
expect recurring([[3], [5]], min_runs: 1) == [3, 5]

test "two peaks in the same runs are two unknowns, however close" {
  expect recurring([[5, 5.03], [5, 5.03], [5.01]]) == [5, 5.03]
}

test "runs in which two unknowns merged don't make a third" {
  expect recurring([[5, 5.08], [5, 5.08], [5, 5.08], [5.04], [5.04]]) == [5, 5.08]
}

test "neither a split in one run nor outliers break an unknown up" {
  expect recurring([[4.99, 5.01], [5], [5], [5.01], [5.07], [5.08], [4.93]]) == [5]
}

test "two early outliers don't start an unknown ahead of a fuller cluster" {
  expect recurring([[4.9], [4.94], [5.02], [5.02], [5.02]]) == [5.02]
}

test "an unknown is listed at the median of all its peaks" {
  expect recurring([[5], [5], [5.07], [5.08], [5.09]]) == [5.07]
}

test "an unknown takes in peaks up to twice the tolerance away, and no further" {
  expect recurring([[5], [5], [5], [5.1], [5.1]]) == [5]
  expect recurring([[5], [5], [5], [5.100001], [5.100001]]) == [5, 5.100001]
}

test "an unknown doesn't take a listed compound's name, whatever its case" {
  name = each("unknown_4.5", "Unknown_4.5")
  listed = compounds.parse("name,time,reference\nIS,2,yes\n{name},7,no")
  expect discover([Strays { times: [4.5] }], listed, 0.05, 1).map(compound => compound.name)
    == ["unknown_4.5_2"]
}

test "a name is never given twice" {
  var used = Set.of(["unknown_7.5"].map(name => Text(name)))
  expect free_name(7.5004, edit used) == "unknown_7.5_2"
  expect free_name(7.5, edit used) == "unknown_7.5_3"
  expect free_name(7.5005, edit used) == "unknown_7.501"
}

test "the order of the runs doesn't matter" (steps: List<List<u8>>, seed: u64) {
  times = steps.map(run => run.map(step => Time.units(Int(step) % 40 * 10_000)).sorted())
  var shuffled = copy times, rng = random.new(seed)
  rng.shuffle(edit shuffled)
  expect recurring(shuffled) == recurring(times)
}

expect default_min_runs(each(1, 2, 40)) == 2
expect default_min_runs(41) == 3 and default_min_runs(500) == 25
