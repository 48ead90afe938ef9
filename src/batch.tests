// These tests run whole batches, most of them drawn at random. They mostly judge the outputs' text,
// but some look at the Batch too, for its columns' times or its new unknowns. batches/ has their
// helpers, and the tests that use a simulated instrument, verdicts or noise.
import random
import ./batches/agreement { expect_results_agree }
import ./batches/instrument { invent_bent_batch }
import ./batches/outputs {
  LedgerRow, Outputs, expect_nothing_recurs, outputs_of, results_of, samples, thousandths, usual,
}
import ./report
import ./tables

table Amount | text: Str {
  zero       | "0.0"
  padded     | "0012.50"
  long       | "123456789012345678901234567890.1"
  exponent   | "1.5E+3"
}

// Few enough places that peaks and compounds often crowd and tie.
type Place = Int where 0 <= it <= 20

data CrowdedRun { peaks: List<(Place, Amount)>, has_first: Bool, has_last: Bool }

fn crowded_compounds(places: [Place]) -> Text {
  var known = "name,time,reference\nIS1,2,yes\nIS2,8,yes\n"
  for at, place in places { known.add("C{at},{thousandths(5000 + 25 * place)},\n") }
  known
}

fn CrowdedRun.peak_list(self) -> Text {
  var text = "time,area\n"
  for (place, area) in @peaks { text.add("{thousandths(5000 + 25 * place)},{area.text}\n") }
  if @has_first { text.add("2,900\n") }
  if @has_last { text.add("8,900\n") }
  text
}

test "the rules hold for crowded, tied and unsorted peaks" (
  places: List<Place>,
  crowded: List<CrowdedRun>,
) {
  peak_lists = crowded.map(run => run.peak_list())
  written = outputs_of(crowded_compounds(places), peak_lists)
  expect written.rows.size == crowded.size
  for at, run in crowded {
    peaks = written.peaks_of("{at}")
    expect peaks.sorted_by(peak => peak.line).map(peak => "{peak.time},{peak.area}")
      == peak_lists[at].lines()[1..].map(line => Text(line))

    // The columns are in order of time, so the measured peaks have to fill them from left to right.
    var in_table = List<(Text, Text)>()
    for column, name in written.columns {
      cell = written.rows[at].cells[column]
      if cell.to_float() is some(area) {
        expect area > 0.0
        in_table.push((name, cell))
      }

      if cell == "ND" { expect not peaks.any(peak => peak.has_candidate(name)) }
      if not run.has_first and not run.has_last { expect cell == "UNCORRECTED" }
    }

    measured = peaks.filter(peak => peak.status == "measured").sorted_by(peak => peak.observed())
    expect measured.map(peak => (peak.compound, peak.area)) == in_table
  }
}

test "the report and the table say just what the ledger does" (
  places: List<Place>,
  crowded: List<CrowdedRun>,
) {
  expect_results_agree(results_of(crowded_compounds(places), crowded.map(run => run.peak_list())))
}

test "a compound that keeps arriving a little late is doubtful, and not a new unknown" {
  (time, row) = each(("5.1", "900,DOUBTFUL"), ("5.100001", "900,ND,15"))
  peaks = "time,area\n2,900\n{time},15\n"
  written = outputs_of("name,time,reference\nIS,2,yes\nA,5,\n", [peaks, peaks])
  expect written.rows[0].cells.join(",") == row
}

test "peaks that recur just too far from another unknown get a column of their own" {
  peak_lists = ["5.03 5.29", "5.15 5.2", "5.11 5.16", "5.06", "5.1", "5.26", "5.2"].map(times => {
    "time,area\n2,900\n" + times.words().map(time => "{time},15\n").join("")
  })

  written = outputs_of("name,time,reference\nIS,2,yes", peak_lists)
  expect written.columns.join(",") == "IS,unknown_5.15,unknown_5.26"
  expect written.ledger
      .filter(peak => peak.compound == "unknown_5.26")
      .map(peak => peak.time)
      .join(" ")
    == "5.29 5.26"
}

test "the ledger and the next batch's list keep all six places of a time" {
  peaks = "time,area\n2.000001,900\n4.123457,15\n"
  results = results_of("name,time,reference\nIS,2,yes", [peaks, peaks])
  expect Outputs(results).ledger[1].corrected_time == "4.123456"
  expect compounds.parse(tables.compound_list(results.catalog)).compounds[1]
    == Compound { name: "unknown_4.123", time: 4.123456, role: :unknown }
}

test "the next batch can read the list, even if a peak is corrected to beyond the largest time" {
  peaks = "time,area\n1.8,900\n1000000000,15\n"
  listed = compounds.parse("name,time,reference\nIS,2,yes")
  results = process(samples([peaks, peaks]), listed, usual)
  expect compounds.parse(tables.compound_list(results.catalog)).compounds == listed.compounds
  expect Outputs(results).ledger[1]
    is LedgerRow { corrected_time: "1000000000.2", status: "unassigned", .. }
}

// What a run has where a reference should be.
type Showing = clear | absent | too_small | twins

test "whichever references are lacking, just the stretches around them are uncorrected" (
  first: Showing,
  others: List<Showing>,
  is_present: Bool,
) {
  showings = [first] + others.first_items(6)
  is_found = showings.map(showing => showing is :clear)
  var known = "name,time,reference,min_area\n", peaks = "time,area\n", expected = List<Text>()

  // The references are at 2, 4 and so on, with a compound on each side. The run is 0.2 late.
  for at in 0..=showings.size {
    known.add("C{at},{2 * at + 1},no,\n")
    if is_present { peaks.add("{2 * at + 1}.2,15\n") }
    is_cut_off = is_found.get(at - 1) == false or is_found.get(at) == false
    expected.push(if is_cut_off { "UNCORRECTED" } else if is_present { "15" } else { "ND" })

    showing = showings.get(at) else break
    time = 2 * at + 2
    known.add("IS{at},{time},yes,500\n")
    peaks.add(match showing {
      :clear => "{time}.2,900\n"
      :absent => ""
      :too_small => "{time}.2,499\n"
      :twins => "{time}.2,600\n{time}.35,950\n"
    })

    expected.push(if is_found[at] { "900" } else { "UNCORRECTED" })
  }

  written = outputs_of(known, [peaks, peaks])
  expect written.rows[0].cells == expected
  for peak in written.ledger {
    expect peak.status == if peak.is_corrected() { "measured" } else { "uncorrected" }
  }
}

// Compounds and peaks crowd both ends of the references' reach. Times are in thousandths, and are
// multiples of 50, so that the run's delay and speed can be undone exactly.
test "a run has results just as far as its references reach, and no false ND at the edge" (
  seed: u64,
) {
  var rng = random.new(seed)
  for _ in 0..20 {
    listed = List.filled_by(2 + rng.below(3), at => 2000 + 2000 * at + 50 * rng.below(12))
    found = listed.filter(_ => rng.below(5) != 0)
    [first, .., last] = found else continue
    (low, high) = (first - 2 * (last - first), last + 2 * (last - first))
    times = List.filled_by(rng.below(9), _ => [low, high][rng.below(2)] + 50 * (rng.below(9) - 4))
    compound_count = rng.below(times.size + 1)
    (analytes, peaks) = (times[..compound_count].sorted(), times[compound_count..].sorted())

    var known = "name,time,reference,min_area\n", text = "time,area\n"
    for at, time in listed { known.add("IS{at},{thousandths(time)},yes,500\n") }
    for at, time in analytes { known.add("C{at},{thousandths(time)},no,\n") }
    (delay, speed) = (rng.below(401) - 200, 98 + 2 * rng.below(3))
    for time in found { text.add("{thousandths(delay + time * speed / 100)},900\n") }
    for time in peaks { text.add("{thousandths(delay + time * speed / 100)},15\n") }

    results = results_of(known, [text])
    expect_results_agree(results)
    written = Outputs(results)
    expect written.rows[0].references_lacking == "{listed.size - found.size}"

    // What a lacking reference at an end cuts off is uncorrected, whatever the reach.
    has_end = [listed[0] == first, listed.last() == last]
    var corrected = List<Int>(), is_cut_short = false
    for at, peak in written.ledger.filter(peak => peak.area == "15") {
      is_open = has_end[if peaks[at] < first { 0 } else { 1 }]
      is_corrected = is_open and low - 100 <= peaks[at] <= high + 100
      expect (peak.status != "uncorrected") == is_corrected and peak.is_corrected() == is_corrected
      if is_corrected { corrected.push(peaks[at]) } else if is_open { is_cut_short = true }
    }

    for at, time in analytes {
      cell = written.cell(written.rows[0], "C{at}")
      is_open = has_end[if time < first { 0 } else { 1 }]
      if is_open and low <= time <= high {
        expect cell != "UNCORRECTED"
        expect cell != "ND" or peaks.all(peak => (peak - time).abs() > 100)
      } else if corrected.any(peak => (peak - time).abs() <= 100) {
        expect cell == "DOUBTFUL" or cell == "UNRESOLVED"
      } else {
        expect cell == "UNCORRECTED"
        if is_open { is_cut_short = true }
      }
    }

    reach = [low, high].map(time => quantities.format_time(thousandths(time))).join(" to ")
    expect report.Report(results).full_text().contains("reach from {reach},") == is_cut_short
  }
}

type Kind = analyte | reference | large_reference

test "among crowded and tied references, a lacking one and its stretch never get a result" (
  listed: List<(Place, Kind)>,
  peaks: List<(Place, Bool)>,
) {
  // Hundreds of references and peaks can be drawn in one window, and every pair is tried.
  set_time_limit(5m)

  var known = "name,time,reference,min_area\nIS1,2,yes,\nIS2,8,yes,\n"
  for at, (place, kind) in listed {
    columns = match kind {
      :analyte => "no,"
      :reference => "yes,"
      :large_reference => "yes,500"
    }

    known.add("C{at},{thousandths(4000 + 80 * place)},{columns}\n")
  }

  var text = "time,area\n2,900\n8,900\n"
  for (place, is_large) in peaks {
    text.add("{thousandths(4000 + 80 * place)},{if is_large { 900 } else { 5 }}\n")
  }

  results = results_of(known, [text])
  expect_results_agree(results)

  findings = report.Report(results).full_text()
  row = Outputs(results).rows[0].cells
  lacking_line = findings.lines().first_where(line => line.starts_with("  0: ")) else ""
  columns = results.catalog.compounds
  is_lacking = columns.map(each => each.is_reference() and lacking_line.contains(" {each.name} ("))
  found = List
    .filled_by(columns.size, at => at)
    .filter(at => columns[at].is_reference() and not is_lacking[at])
    .map(at => columns[at].time)
  for at, reference in columns {
    if not is_lacking[at] { continue }
    expect row[at].to_float() is none
    low = found.filter(time => time < reference.time).max() else 0
    high = found.filter(time => time > reference.time).min() else 10
    for other, compound in columns {
      if low < compound.time < high { expect row[other].to_float() is none and row[other] != "ND" }
    }
  }
}

// The references are 3 apart, and each has a listed compound on either side, within `--drift` of
// it. The run has one delay. Only the compounds beside the lost reference can reach the min_area.
test "however large a lost reference's neighbors are, no cell is false" (seed: u64) {
  var rng = random.new(seed)
  for _ in 0..20 {
    count = 2 + rng.below(3)
    lost = rng.below(count)
    delay = rng.below(401) - 200
    var known = "name,time,reference,min_area\n", peaks = "time,area\n", true_cells = List<Text>()
    for at in 0..count {
      for side in -1..=1 {
        time = 2000 + 3000 * at + side * (101 + rng.below(400))
        (columns, is_present, area) = if side == 0 {
          ("yes,500", at != lost, 900 + at)
        } else {
          ("no,", rng.below(3) != 0, 1 + rng.below(if at == lost { 2000 } else { 499 }))
        }

        known.add("C{true_cells.size},{thousandths(time)},{columns}\n")
        if is_present { peaks.add("{thousandths(time + delay)},{area}\n") }
        true_cells.push(if is_present { "{area}" } else { "ND" })
      }
    }

    row = outputs_of(known, [peaks]).rows[0]
    expect row.references_lacking != "0"
    for at, true_cell in true_cells {
      expect row.cells[at] == true_cell or row.cells[at] == "UNCORRECTED"
    }
  }
}

// Returns the table's header, the list of compounds, and every output's lines in sorted order.
fn outputs_in_any_order(known: Str, sources: [Run]) -> (Text, Text, List<Text>) {
  results = process(sources, compounds.parse(known), usual)
  table_text = tables.compound_table(results)
  all_text = table_text + tables.peak_ledger(results) + report.Report(results).full_text()
  lines = all_text.lines().map(line => Text(line))
  (lines[0], tables.compound_list(results.catalog), lines.sorted())
}

fn expect_order_is_ignored(known: Str, peak_lists: [Text], edit rng: random.Rng) {
  var sources = samples(peak_lists)
  expected = outputs_in_any_order(known, sources)
  expect outputs_in_any_order(known, sources.reversed()) == expected
  rng.shuffle(edit sources)
  expect outputs_in_any_order(known, sources) == expected
}

test "the order of the files changes no name or cell of a drifting batch" (seed: u64) {
  var rng = random.new(seed)
  bent = invent_bent_batch(edit rng)
  expect_order_is_ignored(bent.known, bent.peak_lists, edit rng)
}

// These strays are so dense that windows overlap and tie, which is where an order could decide.
test "the order of the files changes no name or cell where unknowns compete for peaks" (seed: u64) {
  var rng = random.new(seed)
  known = "name,time,reference\nIS1,2,yes\nA,5.1,\nunknown_5,6,\nIS2,8,yes\n"
  peak_lists = List.filled_by(2 + rng.below(6), run => {
    lines = List.filled_by(rng.below(6), at => {
      "{thousandths(4900 + 10 * rng.below(40))},{10 * run + at + 1}\n"
    })

    "time,area\n2,900\n8,900\n" + lines.join("")
  })

  expect_order_is_ignored(known, peak_lists, edit rng)
}

// Returns batches whose strays are smeared over a few tolerances, sometimes around a compound.
fn smeared_batches(seed: u64) -> List<(Catalog, List<Run>)> {
  var rng = random.new(seed)
  List.filled_by(20, _ => {
    listed = List.filled_by(rng.below(2), _ => "A,{thousandths(5000 + 10 * rng.below(30))},\n")
    peak_lists = List.filled_by(2 + rng.below(14), _ => {
      lines = List.filled_by(rng.below(4), _ => "{thousandths(5000 + 10 * rng.below(30))},15\n")
      "time,area\n2,900\n" + lines.join("")
    })

    (compounds.parse("name,time,reference\nIS,2,yes\n" + listed.join("")), samples(peak_lists))
  })
}

// Returns batches whose runs show some of the same few peaks, in and around the references'
// windows.
fn batches_crowding_references(seed: u64) -> List<(Catalog, List<Run>)> {
  var rng = random.new(seed)
  List.filled_by(20, _ => {
    var known = "name,time,reference,min_area\n", times = List<Int>(), time = 2000
    for at in 0..1 + rng.below(3) {
      known.add("IS{at},{thousandths(time)},yes,{if rng.below(3) == 0 { "500" } else { "" }}\n")
      times.push(time)
      for other in 0..rng.below(3) {
        neighbor = time + 50 * (rng.below(33) - 16)
        times.push(neighbor)
        if rng.below(3) == 0 { known.add("C{at}_{other},{thousandths(neighbor)},no,\n") }
      }

      time += 250 * (1 + rng.below(24))
    }

    peak_lists = List.filled_by(2 + rng.below(6), _ => {
      delay = 50 * (rng.below(9) - 4)
      lines = times.filter(_ => rng.below(4) != 0).map(each => {
        "{thousandths(each + delay + rng.below(41) - 20)},{400 + rng.below(600)}\n"
      })

      "time,area\n" + lines.join("")
    })

    (compounds.parse(known), samples(peak_lists))
  })
}

test "no peak that recurs is left unassigned" (seed: u64) {
  for (listed, sources) in smeared_batches(seed) + batches_crowding_references(seed) {
    expect_nothing_recurs(Outputs(process(sources, listed, usual)).with_status("unassigned"))
  }
}

// Every run has the steady peak, whose area is 800, and some have one-off peaks around it.
test "among one-off peaks, a steady unknown has at most one column, and shares it with none" (
  seed: u64,
) {
  var rng = random.new(seed)
  for _ in 0..20 {
    known = "name,time,reference\nIS,2,yes\n{if rng.below(2) == 0 { "unknown_5,5," } else { "" }}"
    peak_lists = List.filled_by(2 + rng.below(6), _ => {
      one_offs = List.filled_by(rng.below(3), _ => "{thousandths(4850 + rng.below(301))},5\n")
      "time,area\n2,900\n5,800\n" + one_offs.join("")
    })

    ledger = outputs_of(known, peak_lists).ledger
    steady = ledger.filter(peak => peak.area == "800")
    expect steady.all(peak => peak.status != "unassigned")

    column = steady.first_where(peak => peak.has_area()).map(peak => peak.compound) else continue
    expect ledger.filter(peak => peak.compound == column) == steady.filter(peak => peak.has_area())
  }
}

test "a batch that's run again with its own list of compounds has the same results" (seed: u64) {
  for (listed, sources) in smeared_batches(seed) + batches_crowding_references(seed) {
    first = process(sources, listed, usual)
    second = process(sources, compounds.parse(tables.compound_list(first.catalog)), usual)
    expect second.discovered.is_empty()
    expect Outputs(second) == Outputs(first)
  }
}

// Returns each cell of a batch of two like runs, by its heading.
fn cells_by_name(listed: [Text], peaks: [Text]) -> Map<Text, Text> {
  text = "time,area\n" + peaks.join("")
  written = outputs_of("name,time,reference,min_area\n" + listed.join(""), [text, text])
  row = written.rows[0]
  var by_name = Map.of(written.columns, name => (name, written.cell(row, name)))
  by_name["references_lacking"] = row.references_lacking
  by_name
}

test "the order of the rows in the list, or in a peak list, changes no cell" (seed: u64) {
  var rng = random.new(seed)
  for _ in 0..20 {
    var listed = List.filled_by(1 + rng.below(6), at => {
      columns = if at == 0 { "yes," } else { ["no,", "no,", "yes,", "yes,500"][rng.below(4)] }
      "C{at},{thousandths(4000 + 80 * rng.below(12))},{columns}\n"
    })

    var peaks = List.filled_by(rng.below(5), at => {
      "{thousandths(3600 + 40 * rng.below(44))},{498 + at}\n"
    })

    expected = cells_by_name(listed, peaks)
    rng.shuffle(edit listed)
    rng.shuffle(edit peaks)
    expect cells_by_name(listed, peaks) == expected
  }
}
