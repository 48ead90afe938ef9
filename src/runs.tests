import ./sheets { InvalidSheet }

expect sample_name(each("a.csv", "runs/a.csv", "day.1/a", "a")) == "a"
expect sample_name("lot 7.2.csv") == "lot 7.2"
expect sample_name("runs/.csv") == ".csv"

test "peaks are put in order of time, and keep their lines and their digits" {
  run = parse("a", "\u{feff}Peak, Area ,TIME\r\n1,0100.50, 7.250\r\n,,\r\n\r\n2,1e3,2\r\n")
  expect run.peaks.map(peak => "{peak.line} {peak.time_text} {peak.area.text}")
    == ["5 2 1e3", "2 7.250 0100.50"]
}

expect parse("a", "time,area\n").peaks.is_empty()
expect parse("a", "") fails InvalidSheet { line: 1, message: `the header has no "time" column` }
expect parse("a", "time\n1") fails InvalidSheet { message: `the header has no "area" column`, .. }
expect parse("a", "time,area,Area\n") fails InvalidSheet { line: 1, .. }

expect parse(
  "a",
  each("time,area\n1,2\n3", "time,area\n1,2\n3,1,200", "time,area\n1,2\nx,1"),
) fails InvalidSheet { line: 3, .. }

expect parse("a", "time,area\n1,") fails InvalidSheet {
  line: 2,
  message: `area is "", but has to be a number of 0 or more`,
}

test "a row isn't taken for blank if it only has a cell under an empty heading" {
  expect parse("a", "time,area,,\n,,5,\n") fails InvalidSheet { line: 2, .. }
}

test "columns that aren't used may share a heading" {
  expect parse("a", "time,%,area,%\n2,40,15,60\n").peaks.map(peak => peak.area.text) == ["15"]
}
