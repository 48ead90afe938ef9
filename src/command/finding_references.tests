// Which peak is taken for a reference, if any.
import server/scenarios { read_file, run_command, write_file }
import /src/main { with_tool }
import ./helpers { summary, table_rows, write_compounds, write_peaks }

test "a reference that looks like its neighbor is counted as lacking" with scenarios {
  with_tool(() => {
    write_file("known.csv", "name,time,reference\nIS1,2,yes\nA,2.3,no\nIS2,8,yes\n")
    write_peaks("x", "2.3,15 8,900")
    expect run_command("-c known.csv -o out x.csv") == summary("1 run, 2 peaks: 1", lacking: 1)
    expect table_rows() == "x,1,U,U,900"
  })
}

test "a large analyte doesn't pass for a missing reference" with scenarios {
  with_tool(() => {
    write_compounds("IS1,2 A,2.3 B,4 IS2,8")
    write_peaks("high", "2.3,1500 4,20 8,900")
    printed = run_command("-c known.csv -o out high.csv")
    expect table_rows() == "high,1,U,U,U,900"
    expect printed == summary("1 run, 3 peaks: 1", lacking: 1)

    effect = "The other references were used, which left 2 peaks uncorrected."
    expect read_file("out/report.txt")
        ?.contains("high: IS1 (2) at 2.3 may be A (2.3) instead. {effect}\n")
      == true
  })
}

test "a reference with a min_area is kept up to twice the tolerance from its time" with scenarios {
  with_tool(() => {
    write_compounds("IS1,2 A,2.2 B,5 IS2,8")
    write_peaks("near", "2.1,1000 5.05,20 8,900")
    write_peaks("past", "2.101,1000 5.05,20 8,900")
    printed = run_command("-c known.csv -o out near.csv past.csv")
    expect table_rows() == "near,0,1000,ND,20,900 past,1,U,U,U,900"
    expect printed == summary("2 runs, 6 peaks: 4", lacking: 1)
  })
}

test "a min_area is trusted over an unknown" with scenarios {
  with_tool(() => {
    write_compounds("IS1,2 unknown_2.3,2.3 B,4 IS2,8")
    write_peaks("bend", "2.3,1000 4.2,20 8,900")
    expect run_command("-c known.csv -o out bend.csv") == summary("1 run, 3 peaks: 3")
    expect table_rows() == "bend,0,1000,ND,20,900"
  })
}

test "a min_area is trusted if there's no other reference to go by" with scenarios {
  with_tool(() => {
    write_compounds("IS1,2 A,2.3")
    write_peaks("lone", "2.3,1000 2.6,15")
    expect run_command("-c known.csv -o out lone.csv") == summary("1 run, 2 peaks: 2")
    expect table_rows() == "lone,0,1000,15"
  })
}

test "a new unknown doesn't pass for a missing reference" with scenarios {
  with_tool(() => {
    write_file("known.csv", "name,time,reference,min_area\nIS1,2,yes,\nB,4,no,\nIS2,8,yes,500\n")
    write_peaks("a", "2.45,15 4,20 8,900")
    write_peaks("b", "2.1,1000 2.55,16 4.1,21 8.1,901")
    write_peaks("c", "2.1,1001 2.55,17 4.1,22 8.1,902")
    printed = run_command("-c known.csv -o out a.csv b.csv c.csv")
    expect table_rows() == "a,1,U,U,U,900 b,0,1000,16,21,901 c,0,1001,17,22,902"
    expect printed == summary("3 runs, 11 peaks: 9", lacking: 1, new_unknowns: 1)

    expect run_command("-c out/compounds.csv -o again a.csv b.csv c.csv")
      == summary("3 runs, 11 peaks: 9", lacking: 1)
    for name in ["table.csv", "peaks.csv", "compounds.csv"] {
      expect read_file("again/{name}") == read_file("out/{name}")
    }
  })
}

test "a min_area of 0 doesn't let a neighbor's peak pass for a missing reference" with scenarios {
  with_tool(() => {
    write_file(
      "known.csv",
      "name,time,reference,min_area\nIS1,2,yes,0\nA,2.3,no,\nB,3,no,\nIS2,8,yes,0\n",
    )
    write_peaks("x", "2.3,15 3,20 8,900")
    expect run_command("-c known.csv -o out x.csv").exit_code == 0
    expect table_rows() == "x,1,U,U,U,900"
  })
}

test "a neighbor's peak doesn't pass for a missing reference because another is listed near it"
    with scenarios {
  with_tool(() => {
    (analyte, cell) = each(("A,2.3,no,\n", "U,"), ("", ""))
    write_file(
      "known.csv",
      "name,time,reference,min_area\nIS1,2,yes,\n{analyte}IS2,2.34,yes,500\nIS3,8,yes,\n",
    )
    write_peaks("x", "2.33,15 8,900")
    expect run_command("-c known.csv -o out x.csv").exit_code == 0
    expect table_rows() == "x,2,U,{cell}U,900"
    expect read_file("out/report.txt")?.contains("IS1 (2) at 2.33 may be IS2 (2.34) instead")
      == true
  })
}

test "a peak that isn't taken for one reference doesn't vouch for another" with scenarios {
  with_tool(() => {
    // IS1 and IS2 are missing. Only B's peak makes the run look late enough for A's to be IS1.
    write_file(
      "known.csv",
      "name,time,reference\nE,1,\nIS1,2,yes\nA,2.3,\nIS2,6,yes\nB,6.3,\nIS3,9,yes\n",
    )
    write_peaks("x", "1,7 2.3,15 6.3,20 9,900")
    expect run_command("-c known.csv -o out x.csv").exit_code == 0
    expect table_rows() == "x,2,U,U,U,U,U,900"
    expect read_file("out/report.txt")?.contains("IS1 (2) at 2.3 may be A (2.3) instead") == true
  })
}

test "a lacking reference doesn't choose between another's two peaks" with scenarios {
  with_tool(() => {
    // IS1 is missing, and IS2 is at 3.95. The peaks near IS1 only fit with the noise at 4.13.
    write_file("known.csv", "name,time,reference\nIS1,2,yes\nA,2.3,\nIS2,4,yes\nB,5,\n")
    write_peaks("x", "{each("2.3,15", "2.3,15 2.32,6")} 3.95,900 4.13,3 4.95,20")
    expect run_command("-c known.csv -o out x.csv").exit_code == 0
    expect table_rows() == "x,2,U,U,U,U"
    expect read_file("out/report.txt")?.contains("IS2 (4) could be at 3.95 or 4.13") == true
  })
}
