// What the table says about each compound in one run.
import ./compounds { Catalog }
import ./drift { Correction }
import ./matching { Outcome, names }
import ./quantities { Area }
import ./runs { Peak }

pub type Cell = measured(Area) | not_detected | unresolved | doubtful | uncorrected

pub fn Cell.text(self) -> Str {
  match self {
    :measured(area) => area.text
    :not_detected => "ND"
    :unresolved => "UNRESOLVED"
    :doubtful => "DOUBTFUL"
    :uncorrected => "UNCORRECTED"
  }
}

// Returns a cell for each compound, from the outcome of each peak.
pub fn from_outcomes(
  peaks: [Peak],
  outcomes: [Outcome],
  correction: Correction,
  catalog: Catalog,
) -> List<Cell> {
  require outcomes.size == peaks.size
  claim result.size == catalog.compounds.size
  claim every at in 0..result.size { is_justified(result[at], at, peaks, outcomes) }
  claim every at, compound in catalog.compounds {
    if result[at] is :not_detected { correction.covers(compound.time) }
  }

  var cells: List<Cell> = catalog.compounds.map(compound => {
    if correction.covers(compound.time) { :not_detected } else { :uncorrected }
  })

  for i, outcome in outcomes {
    match outcome {
      :measured(at) => cells[at] = :measured(peaks[i].area)
      :doubtful(at) => if cells[at] is not :unresolved { cells[at] = :doubtful }
      :unresolved(several) => for at in several { cells[at] = :unresolved }
      :unassigned | :uncorrected | :zero_area => {}
    }
  }

  cells
}

// An area is the whole area of a peak that was measured as this compound, and a compound is only
// undetected if no peak names it.
pub spec fn is_justified(cell: Cell, compound: Int, peaks: [Peak], outcomes: [Outcome]) -> Bool {
  match cell {
    :measured(area) => any i in 0..min(peaks.size, outcomes.size) {
      outcomes[i] == :measured(compound) and identical(area, peaks[i].area)
    }
    :not_detected => every outcome in outcomes { not names(outcome, compound) }
    :unresolved | :doubtful | :uncorrected => true
  }
}
