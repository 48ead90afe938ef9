import ./sheets { InvalidSheet }

// Returns each peak that has a verdict, as "sample:line=ruling".
fn placed(text: Str, compound: Str = "A") -> Text {
  listed = compounds.parse("name,time,reference\nIS,2,yes\n{compound},3,no")
  sources: List<Run> = [
    runs.parse("a", "time,area\n3.10,1.5e1\n3.1,16\n2,900\n7,4\n7.0,4.0"),
    runs.parse("b ", "time,area\n3.1,15"),
  ]

  apply(text, sources, listed)
    .flat_map(run => run.peaks.filter_map(peak => {
      word = match (try peak.verdict).ruling {
        :confirmed(confirmed) => confirmed.name
        :rejected => "rejected"
        :mixed => "mixed"
      }

      some("{run.sample}:{peak.line}={word}")
    }))
    .join(" ")
}

const header = "sample,time,area,verdict\n"

test "a row names its own sample's peak, by numbers and not by their spelling" {
  expect placed("{header}a,{each("3.1", "31e-1")},{each("15", "15.00")},REJECT") == "a:2=rejected"
  expect placed("{header}a,3.1,16,reject\nb ,3.1,15,reject") == "a:3=rejected b :2=rejected"
}

expect placed("{header}a,3.1,15,éTHER", compound: "Éther") == "a:2=Éther"

test "other columns, and rows with an empty verdict, are ignored" {
  expect placed("Verdict,line,area,sample,time\n ,1,x,gone,y\nreject,99,900,a,2") == "a:4=rejected"
  expect placed(header) == ""
}

test "a row that doesn't name one peak and one verdict is refused" {
  (row, message) = each(
    ("A,3.1,15,reject", `sample is "A", but has to be one of this batch's`),
    ("a,3.1,15.1,reject", "a has no peak at 3.1 with an area of 15.1"),
    ("a,3.100001,15,reject", "a has no peak at 3.100001 with an area of 15"),
    ("a,7,4,reject", "a has 2 peaks at 7 with an area of 4"),
    ("a,2.0,9e2,reject", "the peak already has a verdict, on line 2"),
    ("a,,15,reject", `time is "", but has to be a number between -1e9 and 1e9`),
    ("a,3.1,15,maybe", `verdict is "maybe", but has to be a listed compound, reject or mixed`),
  )

  problem = placed("{header}a,2,900,reject\n{row}") catch e { "{e.line}: {e.message}" }
  expect problem == "3: {message}"
}

expect placed("sample,time,area\n") fails InvalidSheet { line: 1, .. }

test "a word that's also a compound's name is refused" {
  (word, name, other) = each(("reject", "Reject", "mixed"), ("mixed", "MIXED", "reject"))
  problem = placed("{header}a,3.1,15,{word}", compound: name) catch e { "{e.line}: {e.message}" }
  expect problem == "2: \"{word}\" is a verdict, but there's also a compound called {name}"
  expect placed("{header}a,3.1,15,{other}", compound: name).starts_with("a:2=")
}
