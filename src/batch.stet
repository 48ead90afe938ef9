// Takes a batch of runs through each stage of the work. The rules that its claims name are in
// rules/batch.stet.
part rules/batch

import ./cells { Cell, Settled }
import ./compounds { Catalog, Compound }
import ./confirmations
import ./drift { Correction }
import ./matching { Outcome, names }
import ./quantities { Time }
import ./references { Limits, Search, is_beyond_reach, is_drift_unknown }
import ./runs { Run }
import ./unknowns

pub data Settings { limits: Limits, tolerance: Time, min_runs: unknowns.RunCount }

// A run's result, which the table, the ledger and the report only write out. It has an outcome for
// each peak, and its `row` has a cell for each compound.
pub data MatchedRun {
  source: Run,
  searches: List<Search>,
  correction: Correction,
  outcomes: List<Outcome>,
  row: List<Cell>,
} where outcomes.size == source.peaks.size

// `catalog` has the listed compounds and the `discovered` ones.
pub data Batch { catalog: Catalog, discovered: List<Compound>, runs: List<MatchedRun> }

// What one catalog makes of the runs. `searches` has a list for each run, and `recurring` has the
// unknowns that the catalog lacks.
data Survey { searches: List<List<Search>>, recurring: List<Compound> }

fn Survey.new(sources: [Run], catalog: Catalog, settings: Settings) -> Survey {
  claim result.searches.size == sources.size
  claim every at, run in sources {
    identical(
      result.searches[at],
      references.locate(catalog, run.peaks, settings.limits, settings.tolerance),
    )
  }

  claim every compound in result.recurring {
    -quantities.max_time <= compound.time <= quantities.max_time
  }

  // Each unknown is at the corrected time of a peak that isn't noise, zero, confirmed or rejected.
  claim every compound in result.recurring {
    any at, run in sources {
      any peak in run.peaks {
        peak.is_open()
          and not peak.is_noise()
          and Correction(result.searches[at], settings.tolerance).correct(peak.time)
            == compound.time
      }
    }
  }

  tolerance = settings.tolerance
  searches = sources.map(run => references.locate(catalog, run.peaks, settings.limits, tolerance))
  strays = List.filled_by(sources.size, at => {
    unknowns.Strays(sources[at].peaks, Correction(searches[at], tolerance), catalog, tolerance)
  })

  Survey { searches, recurring: unknowns.discover(strays, catalog, tolerance, settings.min_runs) }
}

spec fn is_found_by(
  unknown: Compound,
  sources: [Run],
  catalog: Catalog,
  settings: Settings,
) -> Bool {
  any each in Survey(sources, catalog, settings).recurring { identical(each, unknown) }
}

// `discovered` is in order of time, and `survey` is by the whole `catalog`.
data Columns { catalog: Catalog, discovered: List<Compound>, survey: Survey }

// An unknown may not account for all the peaks that it was made from, and it may show that a peak
// isn't the reference that it was taken for. So this starts over with each longer catalog, as the
// next batch would, until nothing recurs. That ends, since an unknown is listed at a stray's time
// and never dropped, a peak has only so many possible corrections, and enough compounds at one time
// leave no stray there.
fn add_unknowns(sources: [Run], listed: Catalog, settings: Settings) -> Columns {
  claim is_permutation(result.catalog.compounds, listed.compounds + result.discovered)
  claim every compound in result.discovered {
    -quantities.max_time <= compound.time <= quantities.max_time
  }

  claim every compound in result.discovered {
    any earlier: Catalog { is_found_by(compound, sources, earlier, settings) }
  }

  claim identical(result.survey, Survey(sources, result.catalog, settings))
  claim result.survey.recurring.is_empty()
  claim if Survey(sources, listed, settings).recurring.is_empty() {
    identical(result.catalog, listed) and result.discovered.is_empty()
  }

  var catalog = listed, discovered = List<Compound>()
  loop {
    invariant is_permutation(catalog.compounds, listed.compounds + discovered)

    // Each unknown so far came from an earlier survey.
    invariant every compound in discovered {
      any earlier: Catalog { is_found_by(compound, sources, earlier, settings) }
    }

    // If the first survey finds nothing, there's no second.
    invariant if Survey(sources, listed, settings).recurring.is_empty() {
      identical(catalog, listed) and discovered.is_empty()
    }

    survey = Survey(sources, catalog, settings)
    if survey.recurring.is_empty() {
      return Columns { catalog, discovered: discovered.sorted_by(each => each.time), survey }
    }

    catalog = Catalog(catalog.compounds + survey.recurring)
    discovered.extend(survey.recurring)
  }
}

fn match_run(source: Run, searches: [Search], catalog: Catalog, settings: Settings) -> MatchedRun {
  proved require confirmations.are_possible(source.peaks, settings.limits)
  proved require identical(
    searches,
    references.locate(catalog, source.peaks, settings.limits, settings.tolerance),
  )
  claim if runs.confirms_nothing(source.peaks) { succeeds }
  claim if succeeds { identical(result.source, source) }
  claim if succeeds { keeps_run_rules(result, catalog, settings) }

  correction = Correction(searches, settings.tolerance)
  confirmations.check_order(source, searches)
  confirmations.check_corrected(source, correction)
  matches = matching.match_peaks(source.peaks, correction, catalog, settings.tolerance)
  Settled { outcomes, row } =
    cells.settle(source.peaks, matches, correction, catalog, settings.tolerance)
  MatchedRun { source, searches, correction, outcomes, row }
}

// Fails with the line of a verdict that can't be obeyed.
pub fn process(sources: [Run], listed: Catalog, settings: Settings) -> Batch {
  // A batch is only refused over a confirmed peak.
  claim succeeds or any run in sources { not runs.confirms_nothing(run.peaks) }
  claim if succeeds { has_every_run(result, sources) }
  claim if succeeds { only_adds_unknowns(result, sources, listed, settings) }
  claim if succeeds { misses_no_unknown(result, sources, listed, settings) }
  claim if succeeds {
    every run in result.runs { keeps_run_rules(run, result.catalog, settings) }
  }

  for run in sources { confirmations.check_possible(run, settings.limits) }

  // The unknowns join the catalog before anything is decided, since one of them can hide in a
  // listed compound's peak, or pass for a missing reference.
  Columns { catalog, discovered, survey } = add_unknowns(sources, listed, settings)
  matched = List.filled_by(sources.size, at => {
    match_run(sources[at], survey.searches[at], catalog, settings)
  })

  Batch { catalog, discovered, runs: matched }
}

// A batch that's run again with the catalog that it gave has the same results, and no new unknown.
// That its verdicts are accepted again is only tested.
pub proof fn second_batch_agrees(sources: [Run], listed: Catalog, settings: Settings) {
  claim if process(sources, listed, settings) returns first
      and process(sources, first.catalog, settings) returns second {
    second.discovered.is_empty()
      and identical(second.catalog, first.catalog)
      and identical(second.runs, first.runs)
  }
}
