// Compares whole batches with a simulated instrument, whose samples' true amounts are known.
import csv
import random
import ./agreement { expect_results_agree }
import ./outputs { Outputs, TableRow, VerdictRow, outputs_of, reviewed, thousandths }

// Times are in thousandths. `areas` has one for each run, or none where the compound is absent.
pub data Truth { time: Int, is_listed: Bool, areas: List<Int?> }

// What its cell would ideally say.
fn Truth.cell(self, run: Int) -> Text { @areas[run].map(area => "{area}") else "ND" }

// Whether it's too far from the others to be merged with one, or left unresolved.
fn Truth.stands_alone(self, truths: [Truth]) -> Bool {
  truths.count(other => (other.time - @time).abs() < 160) == 1
}

fn Truth.gets_column(self) -> Bool { @is_listed or @areas.count(area => area is not none) >= 2 }

const run_count = 6

const reference_area = 900_000

// The references are IS0, IS1 and so on, and each listed truth is named for its position.
fn compound_list(references: [Int], truths: [Truth], min_area: Str = "") -> Text {
  var known = "name,time,reference,min_area\n"
  for at, time in references { known.add("IS{at},{thousandths(time)},yes,{min_area}\n") }
  for at, truth in truths {
    if truth.is_listed { known.add("C{at},{thousandths(truth.time)},,\n") }
  }

  known
}

// Returns a row's cells for the references, and then its others.
fn split_cells(written: Outputs, row: TableRow) -> (List<Text>, List<Text>) {
  var references = List<Text>(), others = List<Text>()
  for at, cell in row.cells {
    if written.columns[at].starts_with("IS") { references.push(cell) } else { others.push(cell) }
  }

  (references, others)
}

fn expect_true_or_unresolved(cell: Str, truth: Truth, run: Int, truths: [Truth]) {
  expect cell == truth.cell(run) or (cell == "UNRESOLVED" and not truth.stands_alone(truths))
}

// The first instrument's drift is straight, and it has a reference on each side of what's listed.
const straight_references: List<Int> = [2000, 15_000]

// Listed compounds come in clumps from 3 on, and unlisted ones stand alone from 16 on.
fn invent_compounds(edit rng: random.Rng) -> List<Truth> {
  var time = 3000
  List.filled_by(24, at => {
    time = if at < 20 { time + 20 + rng.below(250) } else { 16_000 + 300 * (at - 20) }
    areas = List.filled_by(run_count, run => {
      if rng.below(4) == 0 { none } else { some(1000 * (at + 1) + run) }
    })

    Truth { time, is_listed: at < 20, areas }
  })
}

// Imitates an instrument, and returns each peak's time and area. Each arrival wobbles a little, and
// two that are too close come out as one peak with both areas.
fn invent_peaks(truths: [Truth], run: Int, edit rng: random.Rng) -> List<(Int, Int)> {
  var peaks = List<(Int, Int)>(), can_merge = false
  for truth in truths {
    area = truth.areas[run] else continue
    time = truth.time + rng.below(19) - 9
    if can_merge and peaks.last() is some((last_time, last_area)) and time - last_time < 50 {
      peaks[peaks.size - 1] = (last_time + rng.below(time - last_time + 1), last_area + area)
      can_merge = false
    } else {
      peaks.push((time, area))
      can_merge = true
    }
  }

  peaks
}

// The whole run has one delay and one speed.
fn invent_peak_list(truths: [Truth], run: Int, edit rng: random.Rng) -> Text {
  var peaks = invent_peaks(truths, run, edit rng)
  peaks.extend(straight_references.map(time => (time, 1)))
  delay = rng.below(400) - 200
  speed = 985 + rng.below(31)
  lines = peaks.map(((time, area)) => "{thousandths(delay + time * speed / 1000)},{area}\n")
  "time,area\n" + lines.join("")
}

test "a drifting instrument never yields a false measurement or a false absence" (seed: u64) {
  var rng = random.new(seed)
  truths = invent_compounds(edit rng)
  peak_lists = List.filled_by(run_count, run => invent_peak_list(truths, run, edit rng))
  written = outputs_of(compound_list(straight_references, truths), peak_lists)
  expected = truths.filter(truth => truth.gets_column())
  for run in 0..run_count {
    (_, cells) = split_cells(written, written.rows[run])
    expect cells.size == expected.size
    for at, truth in expected { expect_true_or_unresolved(cells[at], truth, run, truths) }
  }
}

test "true verdicts on a drifting instrument are accepted, and make no cell false" (seed: u64) {
  var rng = random.new(seed)
  truths = invent_compounds(edit rng).filter(truth => truth.is_listed)
  peak_lists = List.filled_by(run_count, run => invent_peak_list(truths, run, edit rng))

  // A merged peak's area ends in twice its run's number, so the first run's could pass for pure.
  var rows = List<VerdictRow>()
  for run in 1..run_count {
    for peak in csv.rows(peak_lists[run], ',')[1..] {
      [time, area] = peak else panic("a peak list has two columns")
      if area == "1" or rng.below(2) == 0 { continue }
      pure = truths.find_where(truth => truth.areas[run] == area.to_int())
      rows.push(VerdictRow { run, time, area, word: pure.map(at => "C{at}") else "mixed" })
    }
  }

  written = Outputs(reviewed(compound_list(straight_references, truths), peak_lists, rows))
  for run, row in written.rows {
    (_, cells) = split_cells(written, row)
    for at, truth in truths {
      expect cells[at] == truth.cell(run) or cells[at] == "UNRESOLVED"
    }
  }
}

// The limit falls among the compounds' own areas, so some of what's set aside is a real trace.
test "on a noisy instrument, noise makes no column and no cell false" (seed: u64) {
  var rng = random.new(seed)
  truths = invent_compounds(edit rng)
  peak_lists = List.filled_by(run_count, run => {
    wiggles = List.filled_by(40, _ => "{thousandths(rng.below(18_000))},{2 + rng.below(998)}\n")
    invent_peak_list(truths, run, edit rng).replace(",1\n", ",{reference_area}\n")
      + wiggles.join("")
  })

  limit = 1000 * (1 + rng.below(20))
  results = reviewed(compound_list(straight_references, truths), peak_lists, [], F64(limit))
  expect_results_agree(results)

  written = Outputs(results)
  expected = truths.filter(truth => truth.gets_column())
  expect written.columns.size == expected.size + straight_references.size
  for run, row in written.rows {
    (_, cells) = split_cells(written, row)
    for at, truth in expected {
      is_clear = truth.stands_alone(truths) and truth.areas[run] is some(area) and area >= limit
      is_marked = cells[at] == "DOUBTFUL" or cells[at] == "UNRESOLVED"
      expect cells[at] == truth.cell(run) or (is_marked and not is_clear)
    }
  }
}

// The second instrument's drift bends at each of these references.
const reference_times: List<Int> = [2000, 5000, 8000, 11_000]

// After each reference but the last come a clump of listed compounds, an unlisted one, and a listed
// one that's within `--drift` of the next reference. Only min_area tells those from the references.
fn invent_bracketed_compounds(edit rng: random.Rng) -> List<Truth> {
  var truths = List<Truth>()
  for start in reference_times[..reference_times.size - 1] {
    var time = start + 160
    for place in 0..6 {
      time = if place < 4 { time + 20 + rng.below(250) } else { start + 2000 + 800 * (place - 4) }
      areas = List.filled_by(run_count, run => {
        if rng.below(4) == 0 { none } else { some(1000 * (truths.size + 1) + run) }
      })

      truths.push(Truth { time, is_listed: place != 4, areas })
    }
  }

  truths
}

// Each list has an item for each reference.
pub data BentRun { delays: List<Int>, has_reference: List<Bool>, is_found: List<Bool> }

// A reference that's there is still lacking if the delay of the nearest other one puts it more than
// 0.1 from its own time, and within 0.1 of a listed compound. Each round starts from those left.
fn found_references(delays: [Int], is_left: [Bool], truths: [Truth]) -> List<Bool> {
  is_kept = List.filled_by(is_left.size, at => {
    if not is_left[at] { return false }
    others = List.filled_by(is_left.size, each => each).filter(each => each != at and is_left[each])
    nearest = others.min_by(other => (other - at).abs()) else return true
    bend = delays[at] - delays[nearest]
    bend.abs() <= 100 or not truths.any(truth => {
      truth.is_listed and (reference_times[at] + bend - truth.time).abs() <= 100
    })
  })

  if is_kept == is_left { is_kept } else { found_references(delays, is_kept, truths) }
}

// The delay changes by up to 9% of the time between two references, so a bend is often many times
// the tolerance.
fn invent_bent_run(truths: [Truth], edit rng: random.Rng) -> BentRun {
  var delay = rng.below(901) - 450
  delays = reference_times.map(_ => {
    delay = (delay + rng.below(541) - 270).clamp(-500, 500)
    delay
  })

  has_reference = reference_times.map(_ => rng.below(8) != 0)
  BentRun { delays, has_reference, is_found: found_references(delays, has_reference, truths) }
}

// The position of the last reference before a compound.
fn reference_before(time: Int) -> Int { reference_times.count(each => each < time) - 1 }

fn BentRun.brackets(self, time: Int) -> Bool {
  @is_found[reference_before(time)] and @is_found[reference_before(time) + 1]
}

// A missing reference still has a peak, which is too small.
fn BentRun.peak_list(self, peaks: [(Int, Int)]) -> Text {
  var text = "time,area\n"
  for at, time in reference_times {
    area = if @has_reference[at] { reference_area } else { 7 }
    text.add("{thousandths(time + @delays[at])},{area}\n")
  }

  for (time, area) in peaks {
    at = reference_before(time)
    change = (@delays[at + 1] - @delays[at]) * (time - reference_times[at])
    delay = @delays[at] + change / (reference_times[at + 1] - reference_times[at])
    text.add("{thousandths(time + delay)},{area}\n")
  }

  text
}

pub data BentBatch { truths: List<Truth>, runs: List<BentRun>, known: Text, peak_lists: List<Text> }

pub fn invent_bent_batch(edit rng: random.Rng) -> BentBatch {
  truths = invent_bracketed_compounds(edit rng)
  known = compound_list(reference_times, truths, min_area: "500000")
  bent_runs = List.filled_by(run_count, _ => invent_bent_run(truths, edit rng))
  peak_lists =
    List.filled_by(run_count, run => bent_runs[run].peak_list(invent_peaks(truths, run, edit rng)))
  BentBatch { truths, runs: bent_runs, known, peak_lists }
}

// Whether two runs have the compound, in a stretch that can be corrected.
fn BentBatch.shows_twice(self, truth: Truth) -> Bool {
  List
      .filled_by(run_count, run => truth.areas[run] is not none and @runs[run].brackets(truth.time))
      .count(is_shown => is_shown)
    >= 2
}

test "a drift that bends at each reference never yields a false measurement or absence" (
  seed: u64,
) {
  var rng = random.new(seed)
  bent = invent_bent_batch(edit rng)
  written = outputs_of(bent.known, bent.peak_lists)
  expected = bent.truths.filter(truth => truth.is_listed or bent.shows_twice(truth))
  for run, bent_run in bent.runs {
    row = written.rows[run]
    (reference_cells, cells) = split_cells(written, row)
    expect row.references_lacking == "{bent_run.is_found.count(found => not found)}"
    expect reference_cells
      == bent_run.is_found.map(found => if found { "{reference_area}" } else { "UNCORRECTED" })

    expect cells.size == expected.size
    for at, truth in expected {
      if bent_run.brackets(truth.time) {
        expect_true_or_unresolved(cells[at], truth, run, bent.truths)
      } else {
        expect cells[at] == "UNCORRECTED"
      }
    }
  }
}
