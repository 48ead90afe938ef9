// What `process` guarantees of a batch, and of each run in it. None of this code runs.
part of batch

// No run is lost, and no peak is changed.
spec fn has_every_run(results: Batch, sources: [Run]) -> Bool {
  results.runs.size == sources.size
    and every at, source in sources { identical(results.runs[at].source, source) }
}

// The columns are the listed compounds and the new unknowns. Each of those was found by a survey,
// and so isn't made of noise, and has a time that the next batch can read.
spec fn only_adds_unknowns(
  results: Batch,
  sources: [Run],
  listed: Catalog,
  settings: Settings,
) -> Bool {
  is_permutation(results.catalog.compounds, listed.compounds + results.discovered)
    and every compound in results.discovered {
      -quantities.max_time <= compound.time <= quantities.max_time
        and any earlier: Catalog { is_found_by(compound, sources, earlier, settings) }
    }
}

// Nothing is left to discover, and a list that leaves nothing to discover is kept as it is.
spec fn misses_no_unknown(
  results: Batch,
  sources: [Run],
  listed: Catalog,
  settings: Settings,
) -> Bool {
  is_kept = identical(results.catalog, listed) and results.discovered.is_empty()
  Survey(sources, results.catalog, settings).recurring.is_empty()
    and (is_kept or not Survey(sources, listed, settings).recurring.is_empty())
}

spec fn keeps_run_rules(run: MatchedRun, catalog: Catalog, settings: Settings) -> Bool {
  comes_from_stages(run, catalog, settings)
    and keeps_order(run, catalog)
    and obeys_verdicts(run, catalog)
    and places_confirmed_peaks(run, settings.limits)
    and shows_each_peak(run)
    and has_no_false_area(run, catalog)
    and has_no_false_nd(run, catalog, settings.tolerance)
}

// The run is corrected by its own references. They're judged, and its peaks are matched, against
// all of the table's columns, new or listed. So what those stages claim holds for the whole batch.
spec fn comes_from_stages(run: MatchedRun, catalog: Catalog, settings: Settings) -> Bool {
  peaks = run.source.peaks
  matches = matching.match_peaks(peaks, run.correction, catalog, settings.tolerance)
  settled = cells.settle(peaks, matches, run.correction, catalog, settings.tolerance)
  identical(run.searches, references.locate(catalog, peaks, settings.limits, settings.tolerance))
    and identical(run.correction, Correction(run.searches, settings.tolerance))
    and identical(run.outcomes, settled.outcomes)
    and identical(run.row, settled.row)
}

// By the instrument's own times, the earlier of two measured peaks has the earlier column. No
// verdict reverses that order.
spec fn keeps_order(run: MatchedRun, catalog: Catalog) -> Bool {
  every i, early in run.source.peaks {
    every j, late in run.source.peaks {
      if early.time < late.time
          and run.outcomes[i] is :measured(a) | :confirmed(a)
          and run.outcomes[j] is :measured(b) | :confirmed(b) {
        0 <= a < catalog.compounds.size
          and 0 <= b < catalog.compounds.size
          and catalog.compounds[a].time <= catalog.compounds[b].time
          and (a < b or run.outcomes[i] is :confirmed(_) or run.outcomes[j] is :confirmed(_))
      }
    }
  }
}

// A confirmed peak's whole area is in its compound's cell. Every area is that of a peak which has
// no verdict, or is confirmed as that very compound.
spec fn obeys_verdicts(run: MatchedRun, catalog: Catalog) -> Bool {
  peaks = run.source.peaks
  run.row.size == catalog.compounds.size
    and (every i, peak in peaks {
      peak.confirmed() is none
        or (run.outcomes[i] is :confirmed(at)
          and 0 <= at < run.row.size
          and peak.is_confirmed_as(catalog.compounds[at])
          and run.row[at] == :measured(i))
    })
    and every at, compound in catalog.compounds {
      if run.row[at] is :measured(i) {
        peaks.get(i) is some(peak) and (peak.verdict is none or peak.is_confirmed_as(compound))
      }
    }
}

// A confirmed peak is within the drift of its compound, and has a corrected time. A confirmed
// reference is found at its own peak.
spec fn places_confirmed_peaks(run: MatchedRun, limits: Limits) -> Bool {
  every peak in run.source.peaks {
    if peak.confirmed() is some(compound) {
      -limits.drift <= peak.time - compound.time <= limits.drift
        and run.correction.correct(peak.time) is not none
        and every search in run.searches {
          if peak.is_confirmed_as(search.reference) { search.sighting == :found(peak.time) }
        }
    }
  }
}

// A measured peak's area is in its cell, and a merged peak's compounds are all unresolved.
spec fn shows_each_peak(run: MatchedRun) -> Bool {
  every i, outcome in run.outcomes {
    every at, cell in run.row {
      if names(outcome, at) { cells.shows(cell, outcome, i) }
    }
  }
}

// No area in the table reads as zero, is noise's, or is where the drift isn't known. A lacking
// reference has none, even if it's listed at the same time as a found one.
spec fn has_no_false_area(run: MatchedRun, catalog: Catalog) -> Bool {
  run.row.size == catalog.compounds.size
    and (every at, compound in catalog.compounds {
      if run.row[at] is :measured(i) {
        run.source.peaks.get(i) is some(peak)
          and peak.area.text.to_float() is some(number)
          and number != 0.0
          and not peak.is_noise()
          and is_drift_known(run.searches, compound.time)
      }
    })
    and every outcome in run.outcomes {
      if outcome is :measured(own) {
        catalog.compounds.get(own) is some(compound)
          and not is_lacking_at(run.searches, compound.time)
      }
    }
}

// A cell is only ND where the drift is known, no reference is lacking, and neither an open peak nor
// noise is within twice the tolerance.
spec fn has_no_false_nd(run: MatchedRun, catalog: Catalog, tolerance: Time) -> Bool {
  run.row.size == catalog.compounds.size and every at, compound in catalog.compounds {
    if run.row[at] is :not_detected {
      is_drift_known(run.searches, compound.time)
        and not is_lacking_at(run.searches, compound.time)
        and every peak in run.source.peaks {
          if (peak.is_open() or peak.is_noise())
              and run.correction.correct(peak.time) is some(time) {
            not (-2 * tolerance <= time - compound.time <= 2 * tolerance)
          }
        }
    }
  }
}

// No lacking reference cuts `time` off, and it's within the reach of the found ones.
spec fn is_drift_known(searches: [Search], time: Time) -> Bool {
  not is_drift_unknown(searches, time) and not is_beyond_reach(searches, time, 0)
}

spec fn is_lacking_at(searches: [Search], time: Time) -> Bool {
  any search in searches { not search.is_found() and search.reference.time == time }
}
