import ./runs

// `min_area` is IS2's.
fn finding_for(peaks: Str, min_area: Str = "") -> Text? {
  listed = compounds.parse(
    "name,time,reference,min_area\nIS1,2,yes,\nIS2,3,yes,{min_area}\nIS3,4,yes,\nA,4.1,,\n"
  )
  run = runs.parse("a", "time,area\n" + peaks.words().map(time => "{time},5\n").join(""))
  limits = references.Limits { drift: 0.4, stretch: 10 }
  results = batch.process([run], listed, batch.Settings { limits, tolerance: 0.05, min_runs: 2 })
  reference_finding(results.runs[0], results.catalog)
}

expect finding_for("2 3 4") is none

expect finding_for("")
  == "a: IS1 (2) is missing; IS2 (3) is missing; IS3 (4) is missing. Nothing was matched."

expect finding_for("2 3 3.02 4")
  == "a: IS2 (3) could be at 3 or 3.02. The other references were used, which left 2 peaks uncorrected."
    + " A min_area for the reference may settle it."

expect finding_for("1.7 3.3 4.3")?.starts_with("a: IS1 (2) at 1.7 doesn't fit") == true

expect finding_for("2 3 4.1")?.starts_with("a: IS3 (4) at 4.1 may be A (4.1) instead.") == true

test "a min_area is only advised for a reference that has none" {
  expect finding_for("2 3 3.02 4", "5")?.ends_with("2 peaks uncorrected.") == true
  expect finding_for("2 3 3.02 4", "0")?.ends_with("for the reference may settle it.") == true
  expect finding_for("2 2.02 3 3.02 4", "5")?.ends_with("for IS1 may settle it.") == true
}

test "a run that lacks a reference has one line, which gives the reach if that cost it more" {
  lacking = "a: IS2 (3) is missing. The other references were used, which left 1 peak uncorrected."
  expect finding_for("2 2.5 4") == lacking
  expect finding_for("2 4 9")
    == "{lacking} The references only reach from -2 to 8, and what lies beyond is uncorrected."
  expect finding_for("2 3 9")?.ends_with("which left 1 peak uncorrected.") == true
}
