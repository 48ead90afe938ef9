// What the table says about each compound in one run.
import ./compounds { Catalog }
import ./drift { Correction }
import ./matching { Outcome, measures_alone, names }
import ./quantities { Time }
import ./runs { Peak }

// `measured` has the position of the peak whose area it shows.
pub type Cell = measured(Int) | not_detected | unresolved | doubtful | uncorrected

// The words are README.md's, which a database may rely on.
pub spec fn reads_as(cell: Cell, peaks: [Peak], text: Str) -> Bool {
  if cell is :measured(i) { return peaks.get(i) is some(peak) and text == peak.area.text }
  (text == "ND" and cell is :not_detected)
    or (text == "UNRESOLVED" and cell is :unresolved)
    or (text == "DOUBTFUL" and cell is :doubtful)
    or (text == "UNCORRECTED" and cell is :uncorrected)
}

pub fn Cell.text(self, peaks: [Peak]) -> Str {
  claim reads_as(self, peaks, result)

  match self {
    :measured(i) => peaks[i].area.text
    :not_detected => "ND"
    :unresolved => "UNRESOLVED"
    :doubtful => "DOUBTFUL"
    :uncorrected => "UNCORRECTED"
  }
}

// Whether the found references' line would put a peak within twice the tolerance of a listed time.
pub spec fn may_be(peak: Peak, expected: Time, correction: Correction, tolerance: Time) -> Bool {
  correction.project(peak.time) is some(time) and -2 * tolerance <= time - expected <= 2 * tolerance
}

// Whether a peak has an area and no verdict that settles it, but couldn't be corrected.
fn is_cut_off(peak: Peak, outcome: Outcome, correction: Correction) -> Bool {
  outcome is :uncorrected or (outcome is :noise(_) and correction.correct(peak.time) is none)
}

// Whether the run's drift is known well enough to say that a compound is absent.
pub spec fn can_rule_out(
  expected: Time,
  peaks: [Peak],
  outcomes: [Outcome],
  correction: Correction,
  tolerance: Time,
) -> Bool {
  correction.covers(expected)
    and not correction.lacks_reference_at(expected)
    and every i in 0..min(peaks.size, outcomes.size) {
      if may_be(peaks[i], expected, correction, tolerance) {
        outcomes[i] is not :uncorrected
          and (outcomes[i] is not :noise(_) or correction.correct(peaks[i].time) is not none)
      }
    }
}

// Returns what each compound's cell says if no peak names it.
fn empty_cells(
  peaks: [Peak],
  outcomes: [Outcome],
  correction: Correction,
  catalog: Catalog,
  tolerance: Time,
) -> List<Cell> {
  require outcomes.size == peaks.size
  claim result.size == catalog.compounds.size
  claim every at, compound in catalog.compounds {
    if can_rule_out(compound.time, peaks, outcomes, correction, tolerance) {
      result[at] is :not_detected
    } else {
      result[at] is :uncorrected
    }
  }

  var cells: List<Cell> = catalog.compounds.map(compound => {
    is_known = correction.covers(compound.time) and not correction.lacks_reference_at(compound.time)
    if is_known { :not_detected } else { :uncorrected }
  })

  // A peak just inside an uncorrected stretch could be a compound just outside it. The reference
  // between them names that compound too, unless it's confirmed.
  for i, outcome in outcomes {
    if is_cut_off(peaks[i], outcome, correction)
        and correction.project(peaks[i].time) is some(time) {
      mark(edit cells, catalog.near(time, quantities.hiding_distance(tolerance)), :uncorrected)
    }
  }

  cells
}

// Returns a cell for each compound, before noise casts doubt on any.
fn from_matches(
  peaks: [Peak],
  outcomes: [Outcome],
  correction: Correction,
  catalog: Catalog,
  tolerance: Time,
) -> List<Cell> {
  require outcomes.size == peaks.size
  claim result.size == catalog.compounds.size
  claim every at in 0..result.size { is_justified(result[at], at, outcomes) }
  claim every at, compound in catalog.compounds {
    if result[at] is :not_detected | :uncorrected {
      (result[at] is :not_detected)
        == can_rule_out(compound.time, peaks, outcomes, correction, tolerance)
    }
  }

  claim if measures_alone(outcomes) {
    every i, outcome in outcomes {
      every at, cell in result {
        if names(outcome, at) { shows(cell, outcome, i) }
      }
    }
  }

  var cells = empty_cells(peaks, outcomes, correction, catalog, tolerance)
  for i, outcome in outcomes {
    invariant every at in 0..cells.size { is_justified(cells[at], at, outcomes[..i]) }

    // No later peak undoes what an earlier one made of its cells.
    invariant if measures_alone(outcomes) {
      every done in 0..i {
        every at, cell in cells {
          if names(outcomes[done], at) { shows(cell, outcomes[done], done) }
        }
      }
    }

    match outcome {
      :measured(at) | :confirmed(at) => cells[at] = :measured(i)
      :doubtful(at) => if cells[at] is not :unresolved { cells[at] = :doubtful }
      :unresolved(several) => mark(edit cells, several, :unresolved)
      :unassigned | :uncorrected | :zero_area | :noise(_) | :rejected => {}
    }
  }

  cells
}

// Whether a peak is noise, and has a corrected time within twice the tolerance of `expected`.
pub spec fn is_noise_near(
  peak: Peak,
  outcome: Outcome,
  expected: Time,
  correction: Correction,
  tolerance: Time,
) -> Bool {
  outcome is :noise(_)
    and correction.correct(peak.time) is some(time)
    and -2 * tolerance <= time - expected <= 2 * tolerance
}

// Returns the compounds that a noise peak could be, and that no other peak could. `matched` is from
// `from_matches`.
fn noise_candidates(
  peak: Peak,
  matched: [Cell],
  correction: Correction,
  catalog: Catalog,
  tolerance: Time,
) -> List<Int> {
  require matched.size == catalog.compounds.size
  claim every at: Int {
    result.has(at)
      == (0 <= at < matched.size
        and matched[at] is :not_detected
        and is_noise_near(peak, :noise([]), catalog.compounds[at].time, correction, tolerance))
  }

  claim result.size < 2 or result[0] != result[1]

  time = correction.correct(peak.time) else return []
  catalog.near(time, quantities.hiding_distance(tolerance))
    .filter(at => matched[at] is :not_detected)
}

// Noise only changes an ND, and does so just if it could be that compound. The cell is unresolved
// just if one noise peak could be several such compounds.
pub spec fn shows_noise(
  row: [Cell],
  matched: [Cell],
  peaks: [Peak],
  outcomes: [Outcome],
  correction: Correction,
  catalog: Catalog,
  tolerance: Time,
) -> Bool {
  row.size == matched.size == catalog.compounds.size
    and outcomes.size <= peaks.size
    and every at, compound in catalog.compounds {
      if matched[at] is :not_detected {
        row[at] is :not_detected | :doubtful | :unresolved
          and (row[at] is not :not_detected) == (any i, outcome in outcomes {
            is_noise_near(peaks[i], outcome, compound.time, correction, tolerance)
          })
          and (row[at] is :unresolved) == (any i, outcome in outcomes {
            is_noise_near(peaks[i], outcome, compound.time, correction, tolerance)
              and any other, neighbor in catalog.compounds {
                other != at
                  and matched[other] is :not_detected
                  and is_noise_near(peaks[i], outcome, neighbor.time, correction, tolerance)
              }
          })
      } else {
        identical(row[at], matched[at])
      }
    }
}

// Whether a peak is noise that has this compound among its candidates.
pub spec fn is_noise_for(outcome: Outcome, compound: Int) -> Bool {
  outcome is :noise(several) and several.has(compound)
}

// The last word on one run: an outcome for each peak, and a cell for each compound.
pub data Settled { outcomes: List<Outcome>, row: List<Cell> }

// Fills a run's cells from what the matching made of its peaks. A trace of a compound looks just
// like noise, so a compound that noise could be isn't called undetected, and becomes its candidate.
pub fn settle(
  peaks: [Peak],
  take outcomes: List<Outcome>,
  correction: Correction,
  catalog: Catalog,
  tolerance: Time,
) -> Settled {
  require outcomes.size == peaks.size
  spec matches = old outcomes
  claim from_matches(peaks, matches, correction, catalog, tolerance) returns _
  spec without_noise = from_matches(peaks, matches, correction, catalog, tolerance)
  claim shows_noise(result.row, without_noise, peaks, matches, correction, catalog, tolerance)

  // No outcome changes, except that noise gets just the compounds that it keeps from being ND.
  claim differ_only_in_noise(result.outcomes, matches)
  claim has_noise_candidates(result.outcomes, without_noise, peaks, correction, catalog, tolerance)

  // A cell is doubtful or unresolved just if it has such noise, or such a peak names its compound.
  claim every at, cell in result.row {
    if cell is :doubtful | :unresolved {
      any outcome in result.outcomes {
        is_noise_for(outcome, at)
          or (outcome is :doubtful(_) | :unresolved(_) and names(outcome, at))
      }
    } else {
      every outcome in result.outcomes { not is_noise_for(outcome, at) }
    }
  }

  matched = from_matches(peaks, outcomes, correction, catalog, tolerance)
  var row = matched
  for i, peak in peaks {
    invariant shows_noise(row, matched, peaks, matches[..i], correction, catalog, tolerance)
    invariant differ_only_in_noise(outcomes, matches)

    // The noise before this peak has its candidates.
    invariant has_noise_candidates(outcomes[..i], matched, peaks, correction, catalog, tolerance)

    if outcomes[i] is not :noise(_) { continue }
    candidates = noise_candidates(peak, matched, correction, catalog, tolerance)
    match candidates {
      [only] => if row[only] is not :unresolved { row[only] = :doubtful }
      several => mark(edit row, several, :unresolved)
    }

    outcomes[i] = :noise(candidates)
  }

  Settled { outcomes, row }
}

pub spec fn differ_only_in_noise(outcomes: [Outcome], matches: [Outcome]) -> Bool {
  outcomes.size == matches.size and every i, outcome in outcomes {
    if matches[i] is :noise(_) { outcome is :noise(_) } else { identical(outcome, matches[i]) }
  }
}

pub spec fn has_noise_candidates(
  outcomes: [Outcome],
  matched: [Cell],
  peaks: [Peak],
  correction: Correction,
  catalog: Catalog,
  tolerance: Time,
) -> Bool {
  matched.size == catalog.compounds.size
    and outcomes.size <= peaks.size
    and every i, outcome in outcomes {
      every at: Int {
        is_noise_for(outcome, at)
          == (0 <= at < matched.size
            and matched[at] is :not_detected
            and is_noise_near(peaks[i], outcome, catalog.compounds[at].time, correction, tolerance))
      }
    }
}

// Returns, for each compound, the positions of the noise peaks that have it as a candidate.
pub fn noise_by_compound(outcomes: [Outcome], catalog: Catalog) -> List<List<Int>> {
  claim result.size == catalog.compounds.size
  claim every at, noise in result {
    every i: Int {
      noise.has(i) == (0 <= i < outcomes.size and is_noise_for(outcomes[i], at))
    }
  }

  var lists = List.filled(catalog.compounds.size, List<Int>())
  for i, outcome in outcomes {
    if outcome is :noise(candidates) { add_to_each(edit lists, candidates, i) }
  }

  lists
}

fn add_to_each(edit lists: List<List<Int>>, several: [Int], item: Int) {
  claim lists.size == (old lists).size
  claim every at, list in lists {
    every each: Int {
      list.has(each) == ((old lists)[at].has(each) or (each == item and several.has(at)))
    }
  }

  for at in several { lists[at].push(item) }
}

fn mark(edit cells: List<Cell>, several: [Int], word: Cell) {
  claim cells.size == (old cells).size
  claim every at, cell in cells {
    if several.has(at) { identical(cell, word) } else { identical(cell, (old cells)[at]) }
  }

  for at in several { cells[at] = word }
}

// An area is the whole area of a peak that was measured or confirmed as this compound. A cell is
// only unresolved or doubtful if a peak is, and only says anything else if no peak names the
// compound.
pub spec fn is_justified(cell: Cell, compound: Int, outcomes: [Outcome]) -> Bool {
  match cell {
    :measured(i) => outcomes.get(i) is some(:measured(own) | :confirmed(own)) and own == compound
    :unresolved => any outcome in outcomes {
      outcome is :unresolved(_) and names(outcome, compound)
    }
    :doubtful => any outcome in outcomes { outcome is :doubtful(_) and names(outcome, compound) }
    :not_detected | :uncorrected => every outcome in outcomes { not names(outcome, compound) }
  }
}

// What the peak at `i` makes of the cell of each compound that it names. A merged peak outranks a
// doubtful one, whichever comes first.
pub spec fn shows(cell: Cell, outcome: Outcome, i: Int) -> Bool {
  match outcome {
    :measured(_) | :confirmed(_) => cell == :measured(i)
    :unresolved(_) => cell is :unresolved
    :doubtful(_) => cell is :doubtful | :unresolved
    :unassigned | :uncorrected | :zero_area | :noise(_) | :rejected => true
  }
}
