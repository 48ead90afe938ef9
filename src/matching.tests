import ./references

// The run has references at 1 and 9, which haven't drifted. The compounds are "name,time", and the
// peaks are times. The references' outcomes are left out unless they're in doubt.
fn outcomes(listed: Str, times: Str) -> Text {
  catalog = compounds.parse(
    "name,time,reference,min_area\nIS1,1,yes,900\nIS2,9,yes,900\n"
      + listed.words().map(row => "{row},no,\n").join("")
  )
  run = runs.parse("a", "time,area\n1,900\n9,900\n" + times.words().map(t => "{t},5\n").join(""))
  limits = references.Limits { drift: 0.5, stretch: 10 }
  correction = Correction(references.locate(catalog, run.peaks, limits, 0.05), 0.05)
  words = match_peaks(run.peaks, correction, catalog, 0.05).map(outcome => match outcome {
    :measured(at) => "{catalog.compounds[at].name}"
    :doubtful(at) => "{catalog.compounds[at].name}?"
    :unresolved(several) => several.map(at => catalog.compounds[at].name).join("+")
    else => "{outcome}"
  })

  words.filter(word => word != "IS1" and word != "IS2").join(" ")
}

expect outcomes("A,5", each("4.95", "5", "5.05")) == "A"
expect outcomes("A,5", each("4.9", "4.949999", "5.050001", "5.1")) == "A?"
expect outcomes("A,5", each("4.899999", "5.100001")) == "unassigned"

test "one peak for two close compounds is unresolved, even on top of one of them" {
  expect outcomes("A,5 B,5.08", each("5", "5.04", "5.08")) == "A+B"
  expect outcomes("A,5 B,5.16", "5.08") == "A+B"
  expect outcomes("A,5 B,5.11", "5") == "A"
}

expect outcomes("A,5 B,5.04", "5.03 5.05") == "A B"
expect outcomes("A,5 B,5", "4.98 5.02") == "A+B A+B"
expect outcomes("A,5 B,5.08 C,5.16", "5 5.16") == "A+B B+C"

test "a split peak is neither added up nor chosen from" {
  expect outcomes("A,5", "5 5.04") == "A? A?"
}

expect outcomes("A,5", "5 5.07") == "A unassigned"

test "a reference keeps the peak that it was found by" {
  expect outcomes("", "0.98") == "unassigned"
  expect outcomes("A,1.03", "0.99") == "A? IS1+A"
}

test "an unknown doesn't settle which of two peaks is a named compound" {
  expect outcomes("A,5 unknown_x,5.04", "4.99 5.04") == "A+unknown_x A+unknown_x"
  expect outcomes("A,5 unknown_x,5.08", "5 5.08") == "A unknown_x"
}

test "order doesn't choose between two unknowns for a peak that fits both" {
  expect outcomes("unknown_x,5 unknown_y,5.05", "5 5.05")
    == "unknown_x+unknown_y unknown_x+unknown_y"
  expect outcomes("unknown_x,5 unknown_y,5.050001", "5 5.050001") == "unknown_x unknown_y"
  expect outcomes("unknown_x,5 unknown_y,5.04", "4.96 5.08") == "unknown_x unknown_y"
}

test "a peak that fits no column is an unknown's rival up to twice the tolerance away" {
  expect outcomes("unknown_x,5", each("4.9 5", "5 5.050001", "5 5.1")) == "unknown_x? unknown_x?"
  expect outcomes("unknown_x,5", "4.899999 5 5.100001") == "unassigned unknown_x unassigned"
  expect outcomes("unknown_x,5 A,5.15", "5 5.1") == "unknown_x A"
  expect outcomes("unknown_x,5 A,5.150001", "5 5.1") == "unknown_x? unknown_x+A"
}

test "a peak that fits a named compound or a reference is no rival" {
  expect outcomes("A,5 unknown_x,5.08", "5.05 5.09") == "A unknown_x"
  expect outcomes("unknown_x,1.04", "1.04") == "unknown_x"
}

test "an unknown that has a rival could hide in a neighbor's peak" {
  expect outcomes("A,5 unknown_x,5.08", "5 5.08 5.16") == "A+unknown_x unknown_x? unknown_x?"
}
