// Takes a batch of runs through each stage of the work.
import ./cells { Cell, Settled }
import ./compounds { Catalog, Compound }
import ./confirmations
import ./drift { Correction }
import ./matching { Outcome, names }
import ./quantities { Time }
import ./references { Search, is_beyond_reach, is_drift_unknown }
import ./runs { Run }
import ./unknowns

pub data Settings { limits: references.Limits, tolerance: Time, min_runs: unknowns.RunCount }

// A run's result, which the table, the ledger and the report only write out. It has an outcome for
// each peak, and its `row` has a cell for each compound.
pub data MatchedRun {
  source: Run,
  searches: List<Search>,
  correction: Correction,
  outcomes: List<Outcome>,
  row: List<Cell>,
} where outcomes.size == source.peaks.size

// `catalog` has the listed compounds and the `discovered` ones.
pub data Batch { catalog: Catalog, discovered: List<Compound>, runs: List<MatchedRun> }

// What one catalog makes of the runs. `searches` has a list for each run, and `recurring` has the
// unknowns that the catalog lacks.
data Survey { searches: List<List<Search>>, recurring: List<Compound> }

fn Survey.new(sources: [Run], catalog: Catalog, settings: Settings) -> Survey {
  claim result.searches.size == sources.size
  claim every at, run in sources {
    identical(
      result.searches[at],
      references.locate(catalog, run.peaks, settings.limits, settings.tolerance),
    )
  }

  claim every compound in result.recurring {
    -quantities.max_time <= compound.time <= quantities.max_time
  }

  // Each unknown is at the corrected time of a peak that isn't noise, zero, confirmed or rejected.
  claim every compound in result.recurring {
    any at, run in sources {
      any peak in run.peaks {
        peak.is_open()
          and not peak.is_noise()
          and Correction(result.searches[at], settings.tolerance).correct(peak.time)
            == compound.time
      }
    }
  }

  tolerance = settings.tolerance
  searches = sources.map(run => references.locate(catalog, run.peaks, settings.limits, tolerance))
  strays = List.filled_by(sources.size, at => {
    unknowns.Strays(sources[at].peaks, Correction(searches[at], tolerance), catalog, tolerance)
  })

  Survey { searches, recurring: unknowns.discover(strays, catalog, tolerance, settings.min_runs) }
}

spec fn is_found_by(
  unknown: Compound,
  sources: [Run],
  catalog: Catalog,
  settings: Settings,
) -> Bool {
  any each in Survey(sources, catalog, settings).recurring { identical(each, unknown) }
}

// `discovered` is in order of time, and `survey` is by the whole `catalog`.
data Columns { catalog: Catalog, discovered: List<Compound>, survey: Survey }

// An unknown may not account for all the peaks that it was made from, and it may show that a peak
// isn't the reference that it was taken for. So this starts over with each longer catalog, as the
// next batch would, until nothing recurs. That ends, since an unknown is listed at a stray's time
// and never dropped, a peak has only so many possible corrections, and enough compounds at one time
// leave no stray there.
fn add_unknowns(sources: [Run], listed: Catalog, settings: Settings) -> Columns {
  claim is_permutation(result.catalog.compounds, listed.compounds + result.discovered)
  claim every compound in result.discovered {
    -quantities.max_time <= compound.time <= quantities.max_time
  }

  claim every compound in result.discovered {
    any earlier: Catalog { is_found_by(compound, sources, earlier, settings) }
  }

  claim identical(result.survey, Survey(sources, result.catalog, settings))
  claim result.survey.recurring.is_empty()
  claim if Survey(sources, listed, settings).recurring.is_empty() {
    identical(result.catalog, listed) and result.discovered.is_empty()
  }

  var catalog = listed, discovered = List<Compound>()
  loop {
    invariant is_permutation(catalog.compounds, listed.compounds + discovered)
    invariant every compound in discovered {
      any earlier: Catalog { is_found_by(compound, sources, earlier, settings) }
    }

    invariant if Survey(sources, listed, settings).recurring.is_empty() {
      identical(catalog, listed) and discovered.is_empty()
    }

    survey = Survey(sources, catalog, settings)
    if survey.recurring.is_empty() {
      return Columns { catalog, discovered: discovered.sorted_by(each => each.time), survey }
    }

    prove every compound in survey.recurring { is_found_by(compound, sources, catalog, settings) }
    catalog = Catalog(catalog.compounds + survey.recurring)
    discovered.extend(survey.recurring)
  }
}

fn match_run(source: Run, searches: [Search], catalog: Catalog, tolerance: Time) -> MatchedRun {
  claim if runs.confirms_nothing(source.peaks) { succeeds }
  claim if succeeds {
    identical(result.source, source)
      and identical(result.searches, searches)
      and identical(result.correction, Correction(searches, tolerance))
      and identical(
        Settled { outcomes: result.outcomes, row: result.row },
        cells.settle(
          source.peaks,
          matching.match_peaks(source.peaks, result.correction, catalog, tolerance),
          result.correction,
          catalog,
        ),
      )
  }

  claim if succeeds { confirmations.are_corrected(source.peaks, result.correction) }

  correction = Correction(searches, tolerance)
  confirmations.check_order(source, searches)
  confirmations.check_corrected(source, correction)
  matches = matching.match_peaks(source.peaks, correction, catalog, tolerance)
  Settled { outcomes, row } = cells.settle(source.peaks, matches, correction, catalog)
  MatchedRun { source, searches, correction, outcomes, row }
}

// Fails with the line of a verdict that can't be obeyed.
pub fn process(sources: [Run], listed: Catalog, settings: Settings) -> Batch {
  // A batch is only refused over a confirmed peak.
  claim succeeds or any run in sources { not runs.confirms_nothing(run.peaks) }

  // No run is lost, and no peak is changed.
  claim if succeeds { result.runs.size == sources.size }
  claim if succeeds {
    every at, source in sources { identical(result.runs[at].source, source) }
  }

  // Each run is corrected by its own references. They're judged, and its peaks are matched, against
  // all of the table's columns, new or listed. So what those stages claim holds for the whole
  // batch.
  claim if succeeds {
    is_permutation(result.catalog.compounds, listed.compounds + result.discovered)
  }

  claim if succeeds {
    every run in result.runs {
      identical(
        run.searches,
        references.locate(result.catalog, run.source.peaks, settings.limits, settings.tolerance),
      )
        and identical(run.correction, Correction(run.searches, settings.tolerance))
        and identical(
          Settled { outcomes: run.outcomes, row: run.row },
          cells.settle(
            run.source.peaks,
            matching.match_peaks(
              run.source.peaks, run.correction, result.catalog, settings.tolerance,
            ),
            run.correction,
            result.catalog,
          ),
        )
    }
  }

  // Nothing is left to discover, and a list that leaves nothing to discover is kept as it is.
  claim if succeeds {
    Survey(sources, result.catalog, settings).recurring.is_empty()
  }

  claim if succeeds and Survey(sources, listed, settings).recurring.is_empty() {
    identical(result.catalog, listed) and result.discovered.is_empty()
  }

  // Each new unknown was found by a survey, and so isn't made of noise.
  claim if succeeds {
    every compound in result.discovered {
      any earlier: Catalog { is_found_by(compound, sources, earlier, settings) }
    }
  }

  // The next batch can read each new unknown's time.
  claim if succeeds {
    every compound in result.discovered {
      -quantities.max_time <= compound.time <= quantities.max_time
    }
  }

  // By the instrument's own times, the earlier of two measured peaks has the earlier column.
  claim if succeeds {
    every run in result.runs {
      every i, early in run.source.peaks {
        every j, late in run.source.peaks {
          if run.outcomes[i] is :measured(a) and run.outcomes[j] is :measured(b) {
            early.time >= late.time or a < b
          }
        }
      }
    }
  }

  // No verdict reverses that order.
  claim if succeeds {
    every run in result.runs {
      every i, early in run.source.peaks {
        every j, late in run.source.peaks {
          if run.outcomes[i] is :measured(a) | :confirmed(a)
              and run.outcomes[j] is :measured(b) | :confirmed(b) {
            early.time >= late.time
              or result.catalog.compounds[a].time <= result.catalog.compounds[b].time
          }
        }
      }
    }
  }

  // Every verdict is obeyed in the table.
  claim if succeeds {
    every run in result.runs {
      cells.obeys_verdicts(run.row, run.source.peaks, run.outcomes, result.catalog)
    }
  }

  // A confirmed peak is within the drift of its compound, and has a corrected time.
  claim if succeeds {
    every run in result.runs {
      every peak in run.source.peaks {
        if peak.confirmed() is some(compound) {
          -settings.limits.drift <= peak.time - compound.time <= settings.limits.drift
            and run.correction.correct(peak.time) is not none
        }
      }
    }
  }

  // A measured peak's area reaches its cell, and a merged peak's compounds are all unresolved.
  claim if succeeds {
    every run in result.runs {
      every i, outcome in run.outcomes {
        every at, cell in run.row {
          if names(outcome, at) { cells.shows(cell, outcome, i) }
        }
      }
    }
  }

  // No cell's text is a zero, and a compound is only undetected if no peak is within reach of it.
  claim if succeeds {
    every run in result.runs {
      every at, compound in result.catalog.compounds {
        match run.row[at] {
          :measured(i) => run.source.peaks[i].area.text.to_float() is some(number) and number != 0.0
          :not_detected => every peak in run.source.peaks {
            not matching.is_within(peak, run.correction, compound.time, settings.tolerance * 2)
          }
          :unresolved | :doubtful | :uncorrected => true
        }
      }
    }
  }

  // Nor is it undetected if noise is within reach of it, and no area in the table is noise's.
  claim if succeeds {
    every run in result.runs {
      every at, compound in result.catalog.compounds {
        match run.row[at] {
          :measured(i) => not run.source.peaks[i].is_noise()
          :not_detected => every peak in run.source.peaks {
            if peak.is_noise() and run.correction.correct(peak.time) is some(time) {
              not (-2 * settings.tolerance <= time - compound.time <= 2 * settings.tolerance)
            }
          }
          :unresolved | :doubtful | :uncorrected => true
        }
      }
    }
  }

  // Nothing is measured or called undetected where a lacking reference leaves the drift unknown, or
  // beyond the reach of the found ones.
  claim if succeeds {
    every run in result.runs {
      every at, compound in result.catalog.compounds {
        if run.row[at] is :measured(_) | :not_detected {
          not is_drift_unknown(run.searches, compound.time)
            and not is_beyond_reach(run.searches, compound.time, 0)
        }
      }
    }
  }

  // A lacking reference has no area, even if it's listed at the same time as a found one.
  claim if succeeds {
    every run in result.runs {
      every search in run.searches {
        every outcome in run.outcomes {
          if outcome is :measured(own) and not search.is_found() {
            result.catalog.compounds[own].time != search.reference.time
          }
        }
      }
    }
  }

  // Nor is it ever called undetected.
  claim if succeeds {
    every run in result.runs {
      every at, compound in result.catalog.compounds {
        every search in run.searches {
          search.is_found()
            or search.reference.time != compound.time
            or run.row[at] is not :not_detected
        }
      }
    }
  }

  // A confirmed reference is never lacking, and is found at its own peak.
  claim if succeeds {
    every run in result.runs {
      every search in run.searches {
        every peak in run.source.peaks {
          if peak.is_confirmed_as(search.reference) { search.sighting == :found(peak.time) }
        }
      }
    }
  }

  for at, run in sources {
    invariant every done in sources[..at] {
      confirmations.are_possible(done.peaks, settings.limits)
    }

    confirmations.check_possible(run, settings.limits)
  }

  // The unknowns join the catalog before anything is decided, since one of them can hide in a
  // listed compound's peak, or pass for a missing reference.
  Columns { catalog, discovered, survey } = add_unknowns(sources, listed, settings)
  matched = List.filled_by(sources.size, at => {
    match_run(sources[at], survey.searches[at], catalog, settings.tolerance)
  })

  prove every run in matched {
    confirmations.are_possible(run.source.peaks, settings.limits)
  }

  prove every run in matched {
    confirmations.are_corrected(run.source.peaks, run.correction)
  }

  prove every run in matched { matching.measures_alone(run.outcomes) }
  prove every run in matched {
    every i, peak in run.source.peaks {
      if run.outcomes[i] is :measured(own) | :confirmed(own) {
        peak.area.value != 0.0
          and 0 <= own < catalog.compounds.size
          and run.correction.covers(catalog.compounds[own].time)
          and (peak.verdict is none or peak.is_confirmed_as(catalog.compounds[own]))
      }
    }
  }

  Batch { catalog, discovered, runs: matched }
}

// A batch that's run again with the catalog that it gave has the same results, and no new unknown.
// That its verdicts are accepted again is only tested.
pub proof fn second_batch_agrees(sources: [Run], listed: Catalog, settings: Settings) {
  claim if process(sources, listed, settings) returns first
      and process(sources, first.catalog, settings) returns second {
    second.discovered.is_empty()
      and identical(second.catalog, first.catalog)
      and identical(second.runs, first.runs)
  }
}
