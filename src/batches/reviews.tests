// Crowded batches with verdicts, and sometimes noise, all drawn at random.
import random
import /src/batch { Batch }
import /src/tables
import ./agreement { expect_results_agree }
import ./outputs {
  LedgerRow, Outputs, VerdictRow, expect_nothing_recurs, outputs_of, reviewed, thousandths,
}

// Each compound's name here starts with C.
fn VerdictRow.confirms(self) -> Bool { @word.starts_with("C") }

// Each peak of a run here has its own area.
fn VerdictRow.is_about(self, peak: LedgerRow) -> Bool {
  @area == peak.area and "{@run}" == peak.sample
}

// Gives the peak an area of 0.
fn set_to_zero(edit peak_list: Text, time: Str, area: Str) {
  peak_list = peak_list.replace("\n{time},{area}\n", "\n{time},0\n")
}

fn source_of(peak: LedgerRow) -> Text { "{peak.sample},{peak.line},{peak.time},{peak.area}" }

data Review { known: Text, peak_lists: List<Text>, rows: List<VerdictRow>, noise: F64? = none }

fn Review.results(self) -> Batch { reviewed(@known, @peak_lists, @rows, @noise) }

// Compounds and peaks crowd and tie around three references, which are sometimes lacking. Each peak
// has its own area, and a verdict can name any compound from the same crowd.
fn invent_review(edit rng: random.Rng) -> Review {
  var known = "name,time,reference,min_area\n"
  crowds = [2000, 4000, 6000]
  sizes = crowds.map(_ => 1 + rng.below(4))
  for crowd, center in crowds {
    known.add("C{crowd}_0,{thousandths(center)},yes,500\n")
    for at in 1..sizes[crowd] {
      columns = if rng.below(10) == 0 { "yes," } else { "no," }
      known.add("C{crowd}_{at},{thousandths(center + 40 * (rng.below(9) - 4))},{columns}\n")
    }
  }

  var peak_lists = List<Text>(), rows = List<VerdictRow>()
  for run in 0..1 + rng.below(3) {
    var text = "time,area\n"
    for crowd, center in crowds {
      for at in 0..1 + rng.below(4) {
        if rng.below(8) == 0 { continue }
        offset = if at == 0 { 0 } else { 20 * (rng.below(17) - 8) }
        time = "{thousandths(center + 100 * run + offset)}"
        area = "{(if at == 0 { 900 } else { 10 }) + 10 * crowd + at}"
        text.add("{time},{area}\n")
        name = "C{crowd}_{if at == 0 { 0 } else { rng.below(sizes[crowd]) }}"
        words: List<Text> = ["reject", "mixed", name, name]
        if words.get(rng.below(12)) is some(word) {
          rows.push(VerdictRow { run, time, area, word })
        }
      }
    }

    peak_lists.push(text)
  }

  Review { known, peak_lists, rows }
}

// Returns reviews that are accepted. Like an analyst, it drops each verdict that's refused. The
// last few have a limit for noise, which falls among the small peaks or the large ones.
fn accepted_reviews(seed: u64) -> List<Review> {
  var rng = random.new(seed)
  List.filled_by(16, at => {
    var review = invent_review(edit rng)
    if at >= 10 {
      review.noise = F64(rng.below(30) + if at < 15 { 11 } else { 895 })
    }

    loop {
      _ = review.results() catch e {
        refused = review.rows.remove(e.line - 2)
        expect refused.confirms()
        continue
      }

      return review
    }
  })
}

test "every verdict is obeyed, and none loses a peak or reverses a run" (seed: u64) {
  for review in accepted_reviews(seed) {
    results = review.results()
    expect_results_agree(results)
    written = Outputs(results)
    expect written.ledger.map(peak => source_of(peak))
      == outputs_of(review.known, review.peak_lists).ledger.map(peak => source_of(peak))

    for verdict in review.rows {
      peak =
        written.ledger.first_where(each => verdict.is_about(each)) else panic("no peak is lost")
      row = written.rows[verdict.run]
      showing = written.columns.filter(name => written.cell(row, name) == verdict.area)
      expect row.sample == peak.sample
      if verdict.confirms() {
        expect peak.status == "confirmed"
          and peak.compound == verdict.word
          and peak.candidates == ""
        expect peak.is_corrected() and showing == [verdict.word]
      } else {
        expect showing.is_empty() and (peak.status == "rejected") == (verdict.word == "reject")
      }
    }

    times = Map.of(results.catalog.compounds, compound => (compound.name, compound.time))
    for _, peaks in written.ledger.filter(peak => peak.has_area()).group_by(peak => peak.sample) {
      expect peaks.all(early => peaks.all(late => {
        early.observed() >= late.observed() or times[early.compound] <= times[late.compound]
      }))
    }
  }
}

test "the rules still cover what the verdicts leave open" (seed: u64) {
  for review in accepted_reviews(seed) {
    results = review.results()
    written = Outputs(results)
    open = written.ledger.filter(peak => peak.status != "confirmed" and peak.status != "rejected")
    for run, row in written.rows {
      for at, compound in results.catalog.compounds {
        cell = row.cells[at]
        is_lacking = results.runs[run].searches.any(search => {
          search.reference == compound and not search.is_found()
        })

        if is_lacking { expect cell.to_float() is none and cell != "ND" }
        for peak in open.filter(each => each.sample == row.sample and each.is_corrected()) {
          if (peak.corrected() - compound.time).abs() > 0.1 { continue }
          expect cell != "ND"
          if peak.status == "measured" and peak.compound != compound.name {
            expect cell.to_float() is not none or cell == "UNRESOLVED"
          }
        }
      }
    }

    expect_nothing_recurs(written.with_status("unassigned"))
  }
}

test "a rerun with the same verdicts in any order, and their list, has the same results" (
  seed: u64,
) {
  var rng = random.new(seed)
  for review in accepted_reviews(seed) {
    first = review.results()
    var rows = copy review.rows
    rng.shuffle(edit rows)
    second = reviewed(tables.compound_list(first.catalog), review.peak_lists, rows, review.noise)
    expect second.discovered.is_empty() and Outputs(second) == Outputs(first)
  }
}

test "a rejected peak is like a zero, and a mixed one only loses its measurement" (seed: u64) {
  for review in accepted_reviews(seed) {
    var peak_lists = copy review.peak_lists
    for row in review.rows.filter(each => each.word == "reject") {
      set_to_zero(edit peak_lists[row.run], row.time, row.area)
    }

    confirming = review.rows.filter(row => row.confirms())
    plain_ledger = Outputs(reviewed(review.known, peak_lists, confirming, review.noise)).ledger
    for at, peak in Outputs(review.results()).ledger {
      plain = plain_ledger[at]
      word = review.rows.first_where(row => row.is_about(peak)).map(row => row.word)
      expect peak
        == if word == "reject" {
          LedgerRow { ..plain, area: peak.area, status: "rejected", compound: "", candidates: "" }
        } else if word == "mixed" and plain.status == "measured" {
          LedgerRow { ..plain, status: "unresolved", compound: "", candidates: plain.compound }
        } else {
          plain
        }
    }
  }
}

// Returns the batch with no limit for noise, but with these peaks as zeros that have no verdict.
fn Review.with_zeros(self, peaks: [LedgerRow]) -> Batch {
  var peak_lists = copy @peak_lists
  for peak in peaks {
    run = peak.sample.to_int() else panic("a sample is named for its position")
    set_to_zero(edit peak_lists[run], peak.time, peak.area)
  }

  reviewed(@known, peak_lists, @rows.filter(row => not peaks.any(peak => row.is_about(peak))))
}

test "noise is like a zero, except that a compound which it could be isn't ND" (seed: u64) {
  for review in accepted_reviews(seed) {
    limit = review.noise else continue
    written = Outputs(review.results())
    for peak in written.ledger {
      is_settled = review.rows.any(row => row.is_about(peak) and row.word != "mixed")
      is_small = peak.area.to_float() is some(area) and area < limit
      expect (peak.status == "noise") == (is_small and not is_settled)
    }

    plain_results = review.with_zeros(written.with_status("noise"))
    plain = Outputs(plain_results)
    expect written.columns == plain.columns
    for at, peak in written.ledger {
      expect if peak.status == "noise" {
        peak.corrected_time == plain.ledger[at].corrected_time
      } else {
        peak == plain.ledger[at]
      }
    }

    for run, row in written.rows {
      noise = written.peaks_of(row.sample).filter(peak => peak.status == "noise")
      for at, compound in plain_results.catalog.compounds {
        (cell, plain_cell) = (row.cells[at], plain.rows[run].cells[at])
        near = noise.filter(
          peak => peak.is_corrected() and (peak.corrected() - compound.time).abs() <= 0.1
        )
        expect noise.filter(peak => peak.has_candidate(compound.name))
          == if plain_cell == "ND" and cell != "UNCORRECTED" { near } else { [] }

        if plain_cell != "ND" {
          expect cell == plain_cell
        } else if cell == "UNCORRECTED" {
          expect noise.any(peak => not peak.is_corrected())
        } else {
          expect (cell == "ND") == near.is_empty()
        }
      }
    }
  }
}
