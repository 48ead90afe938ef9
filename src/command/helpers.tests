// What the tests of the whole command share. They write known.csv, and save the results in out/.
import server/scenarios { CommandResult, read_file, run_command, write_file }

// Run a is clean. Run b is late, and has B and C merged. Run c has A split and lacks IS3.
pub fn write_three_runs() {
  write_file(
    "known.csv",
    "name,time,reference\nIS1,2,yes\nA,3,\nB,5,\nC,5.08,\nIS2,6,yes\nD,9,\nIS3,12,yes\n",
  )
  write_peaks("a", "12,800 2.0,1000.0 3.01,1.50e1 5,20 5.08,30 6,900 9,0")
  write_peaks("b", "2.2,1001 5.24,55 6.2,901 7.7,3 9.2,40 12.2,801")
  write_peaks("c", "1.9,1002 2.88,7 2.93,8 5.9,902 8.9,41")
}

// Two lists for `write_compounds`.
pub const close_pair = "IS1,2 A,3 B,5 C,5.08 IS2,8"
pub const three_references = "IS1,2 A,3 IS2,5 B,6 IS3,8"

// Each compound is written as "name,time". One that starts with IS is a reference, and is given a
// min_area of 500.
pub fn write_compounds(rows: Str) {
  lines =
    rows.words().map(row => if row.starts_with("IS") { "{row},yes,500\n" } else { "{row},no,\n" })
  write_file("known.csv", "name,time,reference,min_area\n" + lines.join(""))
}

// Each peak is written as "time,area".
pub fn write_peaks(sample: Str, peaks: Str) {
  write_file("{sample}.csv", "time,area\n{peaks.replace(" ", "\n")}\n")
}

// Each verdict is written as "sample,time,area,verdict".
pub fn write_verdicts(rows: Str) {
  write_file("verdicts.csv", "sample,time,area,verdict\n{rows.replace(" ", "\n")}\n")
}

// Runs a batch with the verdicts that `write_verdicts` wrote.
pub fn review(arguments: Str) -> CommandResult {
  run_command("-c known.csv -o out --verdicts verdicts.csv {arguments}")
}

// Returns the table's rows, with U for UNCORRECTED.
pub fn table_rows() -> Text {
  table_text = read_file("out/table.csv") else panic("the table was saved")
  table_text.lines()[1..].join(" ").replace("UNCORRECTED", "U")
}

pub fn has_line(file: Str, line: Str) -> Bool { read_file("out/{file}")?.lines().has(line) == true }

// What a batch that succeeds prints. `noise` and `verdicts` are none without their options.
pub fn summary(
  totals: Str,
  lacking: Int = 0,
  unassigned: Int = 0,
  new_unknowns: Int = 0,
  merged: Int = 0,
  doubtful: Int = 0,
  noise: Int? = none,
  noisy_cells: Int = 0,
  verdicts: Int? = none,
) -> CommandResult {
  var stdout = """
    {totals} measured, {unassigned} not assigned to any compound
    Runs lacking references: {lacking}
    Merged peaks, left unresolved: {merged}
    Doubtful matches: {doubtful}
    New unknowns: {new_unknowns}

    """

  if noise is some(count) {
    stdout.add("Noise peaks: {count}\nCells that only noise could fill: {noisy_cells}\n")
  }

  if verdicts is some(count) { stdout.add("Verdicts: {count}\n") }
  CommandResult { stdout }
}

pub fn expect_refusal(arguments: Str, message: Str) {
  expect run_command("-c known.csv -o out {arguments}")
    == CommandResult { exit_code: 2, stderr: "peaktable: {message}\n" }
  expect read_file("out/peaks.csv") is none
}
