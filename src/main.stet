// peaktable --compounds FILE --out FOLDER RUN...
//
// Reads the peak lists and saves the results. No other module touches a file.
import cli
import file_trees
import io
import system
import ./batch
import ./compounds
import ./quantities { Time }
import ./references
import ./report { Report }
import ./runs { Run }
import ./sheets { InvalidSheet }
import ./tables
import ./unknowns
import ./verdicts

// Nothing is ever written, renamed or removed, except by saving a whole new folder.
claim never uses files except [
  files.read,
  file_trees.save_tree_with,
  file_trees.TreeWriter.add_file,
]

// A plain print that fails ends the program with its own exit code, even after a successful save.
claim never uses Console except [cli.read, cli.report, io.write_stdout]

// Turns an instrument's peak lists into one table of compounds by sample.
data Options {
  runs: RunFiles,  // a CSV file for each sample, with the columns time and area
  compounds: cli.File,  // a CSV file of known compounds, with the columns name, time and reference
  out: cli.File,  // a new or empty folder for the results
  verdicts: cli.File?,  // a CSV file with the columns sample, time, area and verdict
  tolerance: Window = 0.05,  // how far a corrected peak may be from its compound
  drift: Window = 0.5,  // how far a reference may be from its listed time
  stretch: references.StretchPercent = 10,  // how much the time between references may change
  min_runs: unknowns.RunCount?,  // runs that an unknown has to be in (by default 1 in 20, or 2)
  noise: NoiseLimit?,  // set aside the peaks that have a smaller area than this
}

Options is cli.Cli {
  runs as "RUN",
  compounds as "-c --compounds FILE",
  out as "-o --out FOLDER",
  verdicts as "--verdicts FILE",
  tolerance as "-t --tolerance TIME",
  drift as "--drift TIME",
  stretch as "--stretch PERCENT",
  noise as "--noise AREA"
}

type Window = Time where 0 < it <= quantities.max_time
type NoiseLimit = F64 where it > 0.0, "has to be a number above 0"
type RunFiles = List<cli.File> where it.size > 0, "name at least one peak list"

type Failure = bad_input(Text) | write_failed(Text)

fn refusal(file: cli.File, problem: InvalidSheet) -> Failure {
  :bad_input("{file.text()}: line {problem.line}: {problem.message}")
}

fn read_sheet<T: Owned>(file: cli.File, parse: fn(Str) -> T fails InvalidSheet) -> T {
  text = io.read_text(file.path()) catch e { fail Failure.bad_input("{e.unquoted()}") }
  parse(text) catch e { fail refusal(file, e) }
}

fn read_runs(files: [cli.File]) -> List<Run> {
  var samples = Set<Text>()
  files.map(file => {
    sample = runs.sample_name(file.text())
    if not samples.add(sample) {
      fail Failure.bad_input("{file.text()}: there's already a sample called \"{sample}\"")
    }

    read_sheet(file, text => runs.parse(sample, text))
  })
}

// The folder appears whole or not at all, so a table is never beside another batch's report.
fn save_results(folder: cli.File, files: [(Text, Text)]) {
  options = system.TreeOptions {
    max_total_bytes: system.no_limit,
    mode: 0o666,
    allow_empty_target: true,
  }

  file_trees.save_tree_with(folder.path(), options, (edit tree) => {
    for (name, text) in files { tree.add_file(name, fill: add => add(text)) }
  }) catch e {
    fail Failure.write_failed("can't save the results in {folder.text()}: {e}")
  }
}

fn run(options: Options) {
  // The results are saved in one step, and nothing fails after it.
  claim file_trees.save_tree_with.calls.size <= 1
  claim succeeds == (file_trees.save_tree_with returned _)

  listed = read_sheet(options.compounds, compounds.parse)
  var sources = read_runs(options.runs)
  if options.verdicts is some(file) {
    sources = read_sheet(file, text => verdicts.apply(text, sources, listed))
  }

  if options.noise is some(limit) {
    for edit source in sources { source.set_noise_aside(limit) }
  }

  settings = batch.Settings {
    limits: references.Limits { drift: options.drift, stretch: options.stretch },
    tolerance: options.tolerance,
    min_runs: options.min_runs else unknowns.default_min_runs(options.runs.size),
  }

  results = batch.process(sources, listed, settings) catch e {
    fail refusal(options.verdicts else panic("only a verdict is refused"), e)
  }

  var findings = Report(results)
  if options.noise is not none { findings.add_noise(results) }
  if options.verdicts is not none { findings.add_verdicts(results) }
  save_results(options.out, [
    ("table.csv", tables.compound_table(results)),
    ("peaks.csv", tables.peak_ledger(results)),
    ("compounds.csv", tables.compound_list(results.catalog)),
    ("report.txt", findings.full_text()),
  ])

  // The counts are in report.txt too, so the batch hasn't failed if they can't be printed.
  io.write_stdout(findings.summary()) catch e {
    Log.line("peaktable: the results were saved, but their summary couldn't be printed: {e}")
  }
}

fn report_error(exit_code: u8, message: Str) -> u8 {
  io.report(exit_code, "peaktable: {system.unquoted_line(message)}")
}

fn main() -> u8 {
  // Once the options are accepted, the exit code says whether the one save succeeded.
  claim file_trees.save_tree_with.calls.size <= 1
  claim cli.read failed _ or (result == 0) == (file_trees.save_tree_with returned _)

  options = cli.read<Options>("peaktable", reject_repeats: true) catch e { return cli.report(e) }
  run(options) catch failure {
    return match failure {
      :bad_input(message) => report_error(2, message)
      :write_failed(message) => report_error(3, message)
    }
  }

  0
}
