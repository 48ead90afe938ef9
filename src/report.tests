import ./runs

// `min_area` is IS2's.
fn reference_finding(peaks: Str, min_area: Str = "") -> Text? {
  listed = compounds.parse(
    "name,time,reference,min_area\nIS1,2,yes,\nIS2,3,yes,{min_area}\nIS3,4,yes,\nA,4.1,,\n"
  )
  run = runs.parse("a", "time,area\n" + peaks.words().map(time => "{time},5\n").join(""))
  limits = references.Limits { drift: 0.4, stretch: 10 }
  results = batch.process([run], listed, batch.Settings { limits, tolerance: 0.05, min_runs: 2 })
  lacking_references(results.runs[0])
}

expect reference_finding("2 3 4") is none

expect reference_finding("")
  == "a: IS1 (2) is missing; IS2 (3) is missing; IS3 (4) is missing. Nothing was matched."

expect reference_finding("2 3 3.02 4")
  == "a: IS2 (3) could be at 3 or 3.02. The other references were used, which left 2 peaks uncorrected."
    + " A min_area for the reference may settle it."

expect reference_finding("1.7 3.3 4.3")?.starts_with("a: IS1 (2) at 1.7 doesn't fit") == true

expect reference_finding("2 3 4.1")?.starts_with("a: IS3 (4) at 4.1 may be A (4.1) instead.")
  == true

test "a min_area is only advised for a reference that has none" {
  expect reference_finding("2 3 3.02 4", "5")?.ends_with("2 peaks uncorrected.") == true
  expect reference_finding("2 3 3.02 4", "0")?.ends_with("for the reference may settle it.") == true
  expect reference_finding("2 2.02 3 3.02 4", "5")?.ends_with("for IS1 may settle it.") == true
}
