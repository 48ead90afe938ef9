// These tests go from the text of the inputs to the text of the outputs, and judge only that.
import csv
import random
import ./tables

type Sheet = List<List<Text>>

// Returns table.csv and peaks.csv. Each sample is named for its position.
fn outputs(known: Str, peak_lists: [Text]) -> (Sheet, Sheet) {
  sources = List.filled_by(peak_lists.size, at => runs.parse("{at}", peak_lists[at]))
  limits = references.Limits { drift: 0.5, stretch: 10 }
  results =
    process(sources, compounds.parse(known), Settings { limits, tolerance: 0.05, min_runs: 2 })
  (csv.rows(tables.compound_table(results), ','), csv.rows(tables.peak_ledger(results), ','))
}

fn thousandths(count: Int) -> Time { Time.units(count * 1000) }

table Amount | text: Str {
  zero       | "0.0"
  padded     | "0012.50"
  long       | "123456789012345678901234567890.1"
  exponent   | "1.5E+3"
}

// Few enough places that peaks and compounds often crowd and tie.
type Place = Int where 0 <= it <= 20

data CrowdedRun { peaks: List<(Place, Amount)>, has_first: Bool, has_last: Bool }

test "the rules hold for crowded, tied and unsorted peaks" (
  places: List<Place>,
  crowded: List<CrowdedRun>,
) {
  var known = "name,time,reference\nIS1,2,yes\nIS2,8,yes\n"
  for at, place in places { known.add("C{at},{thousandths(5000 + 25 * place)},\n") }
  peak_lists = crowded.map(run => {
    var text = "time,area\n"
    for (place, area) in run.peaks { text.add("{thousandths(5000 + 25 * place)},{area.text}\n") }
    if run.has_first { text.add("2,900\n") }
    if run.has_last { text.add("8,900\n") }
    text
  })

  (results, ledger) = outputs(known, peak_lists)
  expect results.size == crowded.size + 1
  for at, run in crowded {
    rows = ledger.filter(row => row[0] == "{at}")
    expect rows.sorted_by(row => row[1].to_int() else 0).map(row => "{row[2]},{row[3]}")
      == peak_lists[at].lines()[1..].map(line => Text(line))

    // The columns are in order of time, so the measured peaks have to fill them from left to right.
    var in_table = List<(Text, Text)>()
    for column in 2..results[0].size {
      cell = results[at + 1][column]
      name = results[0][column]
      if cell.to_float() is some(area) {
        expect area > 0.0
        in_table.push((name, cell))
      }

      if cell == "ND" {
        expect not rows.any(row => row[7].split_text(" | ").has(name))
      }

      if not run.has_first and not run.has_last { expect cell == "UNCORRECTED" }
    }

    measured = rows.filter(row => row[5] == "measured").sorted_by(row => row[2].to_float() else 0.0)
    expect measured.map(row => (row[6], row[3])) == in_table
  }
}

// Times are in thousandths. `areas` has one for each run, or none where the compound is absent.
data Truth { time: Int, is_listed: Bool, areas: List<Int?> }

const run_count = 6

// Listed compounds come in clumps from 3 on, and unlisted ones stand alone from 16 on.
fn invent_compounds(edit rng: random.Rng) -> List<Truth> {
  var time = 3000
  List.filled_by(24, at => {
    time = if at < 20 { time + 20 + rng.below(250) } else { 16_000 + 300 * (at - 20) }
    areas = List.filled_by(run_count, run => {
      if rng.below(4) == 0 { none } else { some(1000 * (at + 1) + run) }
    })

    Truth { time, is_listed: at < 20, areas }
  })
}

// Imitates an instrument. A run has a delay and a speed, each arrival wobbles a little, and two
// that are too close come out as one peak with both areas.
fn invent_peak_list(truths: [Truth], run: Int, edit rng: random.Rng) -> Text {
  var peaks = List<(Int, Int)>(), can_merge = false
  for truth in truths {
    area = truth.areas[run] else continue
    time = truth.time + rng.below(19) - 9
    if can_merge and peaks.last() is some((last_time, last_area)) and time - last_time < 50 {
      peaks[peaks.size - 1] = (last_time + rng.below(time - last_time + 1), last_area + area)
      can_merge = false
    } else {
      peaks.push((time, area))
      can_merge = true
    }
  }

  peaks.extend([(2000, 1), (15_000, 1)])
  delay = rng.below(400) - 200
  speed = 985 + rng.below(31)
  lines = peaks.map(((time, area)) => "{thousandths(delay + time * speed / 1000)},{area}\n")
  "time,area\n" + lines.join("")
}

test "a drifting instrument never yields a false measurement or a false absence" (seed: u64) {
  var rng = random.new(seed)
  truths = invent_compounds(edit rng)
  var known = "name,time,reference\nIS1,2,yes\nIS2,15,yes\n"
  for at, truth in truths {
    if truth.is_listed { known.add("C{at},{thousandths(truth.time)},\n") }
  }

  results =
    outputs(known, List.filled_by(run_count, run => invent_peak_list(truths, run, edit rng))).0
  expected = truths.filter(truth => truth.is_listed or truth.areas.count(a => a is not none) >= 2)
  columns = List
    .filled_by(results[0].size, at => at)
    .filter(at => at >= 2 and not results[0][at].starts_with("IS"))
  expect columns.size == expected.size
  for at, truth in expected {
    stands_alone = truths.count(other => (other.time - truth.time).abs() < 160) == 1
    for run, area in truth.areas {
      cell = results[run + 1][columns[at]]
      true_cell = area.map(amount => "{amount}") else "ND"
      if stands_alone {
        expect cell == true_cell
      } else {
        expect cell == true_cell or cell == "UNRESOLVED"
      }
    }
  }
}
