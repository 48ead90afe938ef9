// Takes a batch of runs through each stage of the work.
import ./compounds { Catalog }
import ./drift { Correction }
import ./references { Search }
import ./runs { Run }

pub data Settings { limits: references.Limits }

pub data CorrectedRun { source: Run, searches: List<Search>, correction: Correction }

pub data Batch { runs: List<CorrectedRun> }

fn correct(source: Run, listed: Catalog, limits: references.Limits) -> CorrectedRun {
  searches = references.locate(listed.references(), source.peaks, limits)
  CorrectedRun { source, correction: Correction(searches), searches }
}

pub fn process(sources: [Run], listed: Catalog, settings: Settings) -> Batch {
  Batch { runs: sources.map(source => correct(source, listed, settings.limits)) }
}
