// A verdict that can't be obeyed refuses the whole batch.
import server/scenarios
import /src/main { with_tool }
import ./helpers {
  close_pair, expect_refusal, review, write_compounds, write_peaks, write_verdicts,
}

fn expect_verdict_refused(peaks: Str, rows: Str, message: Str) {
  write_peaks("x", peaks)
  write_verdicts(rows.words().map(row => "x,{row}").join(" "))
  expect_refusal("--verdicts verdicts.csv x.csv", "verdicts.csv: {message}")
}

test "a verdict for a peak that has since changed is refused" with scenarios {
  with_tool(() => {
    write_compounds(close_pair)
    write_peaks("stale", "2,1000 5.04,57.1 8,900")
    write_verdicts("stale,5.04,55.3,B")
    expect_refusal(
      "--verdicts verdicts.csv stale.csv",
      "verdicts.csv: line 2: stale has no peak at 5.04 with an area of 55.3",
    )
    expect_refusal("--verdicts gone.csv stale.csv", "gone.csv: no such file or folder")
  })
}

test "a peak isn't confirmed as a compound that it can't be" with scenarios {
  with_tool(() => {
    (rows, message) = each(
      (
        "3.1,8,A 2.9,7,a",
        "line 3: this clashes with line 2: A (3) at 2.9 and A (3) at 3.1 confirm one compound twice",
      ),
      ("3,0,A", "line 2: A is confirmed at a peak of area 0"),
      ("2.499999,6,A", "line 2: the peak at 2.499999 is more than --drift from A (3)"),
      ("3.500001,9,A", "line 2: the peak at 3.500001 is more than --drift from A (3)"),
      (
        "3.1,8,unknown_3.1",
        `line 2: verdict is "unknown_3.1", but has to be a listed compound, ` + "reject or mixed",
      ),
    )

    write_compounds(close_pair)
    expect_verdict_refused("2,1000 2.499999,6 2.9,7 3,0 3.1,8 3.500001,9 8,900", rows, message)
  })
}

test "two confirmed references have to fit --stretch" with scenarios {
  with_tool(() => {
    write_compounds("IS1,2 IS2,4 IS3,4")
    peaks = "2,1 4.2,2 4.2,3 4.200001,4"
    clash = "line 3: this clashes with line 2"
    expect_verdict_refused(
      peaks,
      "4.200001,4,IS2 2,1,IS1",
      "{clash}: IS1 (2) at 2 and IS2 (4) at 4.200001 don't fit --stretch",
    )
    expect_verdict_refused(
      peaks,
      "4.2,2,IS2 4.2,3,IS3",
      "{clash}: IS2 (4) at 4.2 and IS3 (4) at 4.2 don't fit --stretch",
    )

    write_verdicts("x,4.2,2,IS2 x,2,1,IS1")
    expect review("x.csv").exit_code == 0
  })
}

test "verdicts can't reverse a run's order, or cross a found reference" with scenarios {
  with_tool(() => {
    (rows, message) = each(
      ("5,20,C 5.08,30,B", "line 3: this clashes with line 2: C (5.08) at 5 and B (5) at 5.08"),
      ("5,20,B 8.1,7,D", "line 3: IS2 (8) at 8 and D (7.9) at 8.1"),
      ("8.1,7,D 8,900,IS2", "line 3: this clashes with line 2: IS2 (8) at 8 and D (7.9) at 8.1"),
    )

    write_compounds("{close_pair} D,7.9")
    expect_verdict_refused("2,1000 5,20 5.08,30 8,900 8.1,7", rows, "{message} are out of order")
  })
}

test "a peak isn't confirmed where the drift is unknown" with scenarios {
  with_tool(() => {
    (listed, peaks, row, message) = each(
      (
        "IS1,2 A,3 IS2,5 B,5.25 IS3,8",
        "2,1000 3,15 8,900",
        "3,15,A",
        "A (3) is in a stretch that's uncorrected for lack of a reference",
      ),
      (
        "IS1,5 IS2,7 C,11.01",
        "5,900 7,900 11,15",
        "11,15,C",
        "C (11.01) is beyond the references' reach",
      ),
      (
        "IS1,5 IS2,7 C,11",
        "5,900 7,900 11.2,15",
        "11.2,15,C",
        "the peak at 11.2 has no corrected time",
      ),
    )

    write_compounds(listed)
    expect_verdict_refused(peaks, row, "line 2: in x, {message}")
  })
}
