// Takes a batch of runs through each stage of the work.
import ./compounds { Catalog }
import ./drift { Correction }
import ./matching { Outcome }
import ./quantities { Time }
import ./references { Search }
import ./runs { Run }

pub data Settings { limits: references.Limits, tolerance: Time }

pub data MatchedRun {
  source: Run,
  searches: List<Search>,
  correction: Correction,
  outcomes: List<Outcome>,
} where outcomes.size == source.peaks.size

pub data Batch { catalog: Catalog, runs: List<MatchedRun> }

pub fn process(sources: [Run], catalog: Catalog, settings: Settings) -> Batch {
  // No run is lost, and no peak is changed.
  claim result.runs.size == sources.size
  claim every at, source in sources { identical(result.runs[at].source, source) }

  matched = sources.map(source => {
    searches = references.locate(catalog.references(), source.peaks, settings.limits)
    correction = Correction(searches)
    outcomes = matching.match_peaks(source.peaks, correction, catalog, settings.tolerance)
    MatchedRun { source, searches, correction, outcomes }
  })

  Batch { catalog, runs: matched }
}
