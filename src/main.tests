// These tests run the real main on a simulated machine.
import server/scenarios {
  CommandResult, check_all_or_nothing, check_concurrent, read_file, run_command, write_file,
}
import ./command/helpers {
  close_pair, expect_refusal, has_line, review, summary, table_rows, write_compounds, write_peaks,
  write_three_runs, write_verdicts,
}

// Runs a scene on an empty machine, where `run_command` runs the real main.
pub fn with_tool(scene: fn()) { scenarios.run(main, autostart: false, () => scene()) }

test "the table has only measurements, and the ledger has every peak" with scenarios {
  with_tool(() => {
    write_three_runs()
    expect run_command("-c known.csv -o out a.csv b.csv c.csv").exit_code == 0
    expect read_file("out/table.csv") == """
      sample,references_lacking,IS1,A,B,C,IS2,D,IS3
      a,0,1000.0,1.50e1,20,30,900,ND,800
      b,0,1001,ND,UNRESOLVED,UNRESOLVED,901,40,801
      c,1,1002,DOUBTFUL,ND,ND,902,UNCORRECTED,UNCORRECTED

      """

    expect read_file("out/peaks.csv") == """
      sample,line,time,area,corrected_time,status,compound,candidates
      a,3,2.0,1000.0,2,measured,IS1,
      a,4,3.01,1.50e1,3.01,measured,A,
      a,5,5,20,5,measured,B,
      a,6,5.08,30,5.08,measured,C,
      a,7,6,900,6,measured,IS2,
      a,8,9,0,9,zero_area,,
      a,2,12,800,12,measured,IS3,
      b,2,2.2,1001,2,measured,IS1,
      b,3,5.24,55,5.04,unresolved,,B | C
      b,4,6.2,901,6,measured,IS2,
      b,5,7.7,3,7.5,unassigned,,
      b,6,9.2,40,9,measured,D,
      b,7,12.2,801,12,measured,IS3,
      c,2,1.9,1002,2,measured,IS1,
      c,3,2.88,7,2.98,doubtful,,A
      c,4,2.93,8,3.03,doubtful,,A
      c,5,5.9,902,6,measured,IS2,
      c,6,8.9,41,,uncorrected,,

      """
  })
}

test "merged peaks, doubtful matches and lacking references are reported" with scenarios {
  with_tool(() => {
    write_three_runs()
    write_file("d.csv", "time,area\n2,1003\n6,903\n7.52,4\n12,803\n")
    expect run_command("-c known.csv -o out a.csv b.csv c.csv d.csv") == CommandResult {
      stdout: """
        4 runs, 22 peaks: 17 measured, 0 not assigned to any compound
        Runs lacking references: 1
        Merged peaks, left unresolved: 1
        Doubtful matches: 2
        New unknowns: 1

        """,
    }

    expect read_file("out/report.txt") == """
      4 runs, 22 peaks: 17 measured, 0 not assigned to any compound

      Runs lacking references: 1
        c: IS3 (12) is missing. The other references were used, which left 1 peak uncorrected.

      Merged peaks, left unresolved: 1
        b, line 3: the peak at 5.24 (corrected to 5.04) could cover B (5) and C (5.08).

      Doubtful matches: 2
        c, line 3: the peak at 2.88 (corrected to 2.98) could be A (3).
        c, line 4: the peak at 2.93 (corrected to 3.03) could be A (3).

      New unknowns: 1
        unknown_7.5 (7.5)

      """
  })
}

test "the options change the windows" with scenarios {
  with_tool(() => {
    write_three_runs()
    expect run_command("-c known.csv -o out --drift 0.15 -t 0.01 b.csv c.csv").exit_code == 0
    expect read_file("out/table.csv")?.lines().last_items(2).join("\n") == """
      b,3,UNCORRECTED,UNCORRECTED,UNCORRECTED,UNCORRECTED,UNCORRECTED,UNCORRECTED,UNCORRECTED
      c,1,1002,DOUBTFUL,ND,ND,902,UNCORRECTED,UNCORRECTED
      """

    expect read_file("out/peaks.csv")?.contains("c,4,2.93,8,3.03,unassigned,,") == true
    option = each("-t 0", "--drift -1", "--stretch 51", "--min-runs 0")
    expect run_command("-c known.csv -o other {option} a.csv").exit_code == 2
  })
}

test "a recurring unknown gets a column, which the next batch keeps" with scenarios {
  with_tool(() => {
    write_file("one.csv", "name,time,reference,min_area\n\"IS, d8\",2,yes,5e2\n")
    write_file("x.csv", "time,area\n2,900\n4.5,11\n")
    write_file("y.csv", "time,area\n2.3,901\n4.81,12\n6,1\n")
    write_file("z.csv", "time,area\n1.8,902\n4.33,13\n")
    header = `sample,references_lacking,"IS, d8",unknown_4.5`

    expect run_command("-c one.csv -o first x.csv y.csv").exit_code == 0
    expect read_file("first/table.csv") == "{header}\nx,0,900,11\ny,0,901,12\n"
    expect read_file("first/compounds.csv")
      == "name,time,reference,min_area\n\"IS, d8\",2,yes,5e2\nunknown_4.5,4.5,no,\n"

    expect run_command("-c first/compounds.csv -o second z.csv").exit_code == 0
    expect read_file("second/table.csv") == "{header}\nz,0,902,13\n"
    expect read_file("second/compounds.csv") == read_file("first/compounds.csv")

    expect run_command("-c one.csv -o third --min-runs 3 x.csv y.csv").exit_code == 0
    expect read_file("third/table.csv")?.contains("unknown") == false
  })
}

test "the order of the files only changes the order of the rows" with scenarios {
  with_tool(() => {
    write_compounds("IS,2")
    write_peaks("x", "2,900 4.53,11 6,21")
    write_peaks("y", "2.3,901 4.8,12")
    write_peaks("z", "1.8,902 4.31,13 5.82,23")
    rows = Map.of_pairs([("x", "x,0,900,11,21"), ("y", "y,0,901,12,ND"), ("z", "z,0,902,13,23")])
    order = each("x y z", "x z y", "y x z", "y z x", "z x y", "z y x").words().list()
    files = order.map(sample => "{sample}.csv").join(" ")
    expect run_command("-c known.csv -o out {files}").exit_code == 0
    expect read_file("out/table.csv")?.lines()[0]
      == "sample,references_lacking,IS,unknown_4.51,unknown_6"
    expect table_rows() == order.map(sample => rows[sample]).join(" ")
  })
}

test "an unknown that other runs show beside a compound isn't measured as part of it"
    with scenarios {
  with_tool(() => {
    write_file("one.csv", "name,time,reference\nIS,2,yes\nA,5,\n")
    write_file("x.csv", "time,area\n2,900\n5,10\n5.08,1\n")
    write_file("y.csv", "time,area\n2,901\n5,20\n5.08,2\n")
    write_file("z.csv", "time,area\n2,902\n5.01,33\n")
    expect run_command("-c one.csv -o apart x.csv y.csv z.csv").exit_code == 0
    expect read_file("apart/table.csv") == """
      sample,references_lacking,IS,A,unknown_5.08
      x,0,900,10,1
      y,0,901,20,2
      z,0,902,UNRESOLVED,UNRESOLVED

      """

    // With a wider tolerance, either peak could be A.
    expect run_command("-c one.csv -o close -t 0.1 x.csv y.csv z.csv").exit_code == 0
    expect read_file("close/table.csv")?.count("UNRESOLVED") == 6
  })
}

test "two stray peaks don't split a steady unknown between two columns" with scenarios {
  with_tool(() => {
    (listed, new_unknowns) = each(("", 2), ("unknown_6.5,6.5", 1))
    write_compounds("IS1,2 {listed} IS2,8")
    write_peaks("a", "2,1000 6.48,5 6.5,800 8,900")
    write_peaks("b", "2,1000 6.5,810 6.52,6 8,900")
    printed = run_command("-c known.csv -o out a.csv b.csv")
    expect table_rows() == "a,0,1000,UNRESOLVED,UNRESOLVED,900 b,0,1000,UNRESOLVED,UNRESOLVED,900"
    expect printed == summary("2 runs, 8 peaks: 4", new_unknowns: new_unknowns, merged: 4)
  })
}

test "a one-off peak doesn't take an unknown's cell" with scenarios {
  with_tool(() => {
    write_compounds("IS1,2 IS2,8")
    write_peaks("a", "2,1000 6.45,5 6.501,800 8,900")
    write_peaks("b", "2,1000 6.5,790 8,900")
    printed = run_command("-c known.csv -o out a.csv b.csv")
    expect table_rows() == "a,0,1000,DOUBTFUL,900 b,0,1000,790,900"
    expect printed == summary("2 runs, 7 peaks: 5", new_unknowns: 1, doubtful: 2)
    expect has_line("peaks.csv", "a,3,6.45,5,6.45,doubtful,,unknown_6.45")
    expect has_line("peaks.csv", "a,4,6.501,800,6.501,doubtful,,unknown_6.45")
  })
}

test "only an unknown has rivals, and only as far as twice the tolerance" with scenarios {
  with_tool(() => {
    write_compounds(
      "IS1,2 IS2,8 A,3 B,3.04 unknown_4,4 unknown_4.08,4.08 C,5 unknown_5.08,5.08 unknown_6.5,6.5"
    )
    write_peaks("edge", "2,1000 6.5,800 6.6,5 8,900")
    write_peaks(
      "clear",
      "2,1000 3,10 3.04,20 3.12,4 4,30 4.08,40 5.04,50 5.09,60 6.399,5 6.5,800 8,900",
    )
    printed = run_command("-c known.csv -o out edge.csv clear.csv")
    expect table_rows()
      == "edge,0,1000,ND,ND,ND,ND,ND,ND,DOUBTFUL,900 clear,0,1000,10,20,30,40,50,60,800,900"
    expect printed == summary("2 runs, 15 peaks: 11", unassigned: 2, doubtful: 2)
    expect has_line("peaks.csv", "clear,5,3.12,4,3.12,unassigned,,")
    expect has_line("peaks.csv", "clear,10,6.399,5,6.399,unassigned,,")
  })
}

test "a rival doesn't change which unknowns are discovered" with scenarios {
  with_tool(() => {
    // The peak at 2.06 has a rival, but it's still the listed unknown's, so it's no new one.
    write_compounds("IS1,2 unknown_2.02,2.02 IS2,8")
    for sample in ["a", "b"] { write_peaks(sample, "1.99,5 2,1000 2.06,80 2.11,6 8,900") }
    expect run_command("-c known.csv -o out a.csv b.csv").exit_code == 0
    expect has_line(
      "table.csv",
      "sample,references_lacking,unknown_1.99,IS1,unknown_2.02,unknown_2.11,IS2",
    )
  })
}

test "beside a reference or a confirmed compound, no peak is a rival, so an unknown can be split"
    with scenarios {
  with_tool(() => {
    (listed, peak, rows, first) =
      each(("IS1,2", "", "", ""), ("IS1,1 A,2", "1,700", "a,2,1000,A b,2,1000,A", "700,"))

    write_compounds("{listed} IS2,8")
    write_peaks("a", "{peak} 1.96,5 1.97,80 2,1000 8,900")
    write_peaks("b", "{peak} 1.97,81 1.98,6 2,1000 8,900")
    write_verdicts(rows)
    expect review("a.csv b.csv").exit_code == 0
    expect read_file("out/table.csv")?.contains(",unknown_1.96,unknown_1.97,") == true
    expect table_rows() == "a,0,{first}5,80,1000,900 b,0,{first}81,6,1000,900"
  })
}

test "a doubtful peak on either side doesn't hide that a compound is in a merged one"
    with scenarios {
  with_tool(() => {
    (doubtful_time, doubtful_compound) = each(("5.17", "B"), ("4.91", "A"))
    write_compounds("IS1,2 A,5 B,5.08 IS2,8")
    write_peaks("x", "2,1000 5.04,55 {doubtful_time},7 8,900")
    expect run_command("-c known.csv -o out x.csv").exit_code == 0
    expect table_rows() == "x,0,1000,UNRESOLVED,UNRESOLVED,900"
    expect read_file("out/peaks.csv")?.contains(",doubtful,,{doubtful_compound}\n") == true
  })
}

test "a reference that looks like its neighbor is counted as lacking" with scenarios {
  with_tool(() => {
    write_file("known.csv", "name,time,reference\nIS1,2,yes\nA,2.3,no\nIS2,8,yes\n")
    write_peaks("x", "2.3,15 8,900")
    expect run_command("-c known.csv -o out x.csv") == summary("1 run, 2 peaks: 1", lacking: 1)
    expect table_rows() == "x,1,U,U,900"
  })
}

test "a large analyte doesn't pass for a missing reference" with scenarios {
  with_tool(() => {
    write_compounds("IS1,2 A,2.3 B,4 IS2,8")
    write_peaks("high", "2.3,1500 4,20 8,900")
    printed = run_command("-c known.csv -o out high.csv")
    expect table_rows() == "high,1,U,U,U,900"
    expect printed == summary("1 run, 3 peaks: 1", lacking: 1)

    effect = "The other references were used, which left 2 peaks uncorrected."
    expect read_file("out/report.txt")
        ?.contains("high: IS1 (2) at 2.3 may be A (2.3) instead. {effect}\n")
      == true
  })
}

test "a reference with a min_area is kept up to twice the tolerance from its time" with scenarios {
  with_tool(() => {
    write_compounds("IS1,2 A,2.2 B,5 IS2,8")
    write_peaks("near", "2.1,1000 5.05,20 8,900")
    write_peaks("past", "2.101,1000 5.05,20 8,900")
    printed = run_command("-c known.csv -o out near.csv past.csv")
    expect table_rows() == "near,0,1000,ND,20,900 past,1,U,U,U,900"
    expect printed == summary("2 runs, 6 peaks: 4", lacking: 1)
  })
}

test "a min_area is trusted over an unknown" with scenarios {
  with_tool(() => {
    write_compounds("IS1,2 unknown_2.3,2.3 B,4 IS2,8")
    write_peaks("bend", "2.3,1000 4.2,20 8,900")
    expect run_command("-c known.csv -o out bend.csv") == summary("1 run, 3 peaks: 3")
    expect table_rows() == "bend,0,1000,ND,20,900"
  })
}

test "a min_area is trusted if there's no other reference to go by" with scenarios {
  with_tool(() => {
    write_compounds("IS1,2 A,2.3")
    write_peaks("lone", "2.3,1000 2.6,15")
    expect run_command("-c known.csv -o out lone.csv") == summary("1 run, 2 peaks: 2")
    expect table_rows() == "lone,0,1000,15"
  })
}

test "a new unknown doesn't pass for a missing reference" with scenarios {
  with_tool(() => {
    write_file("known.csv", "name,time,reference,min_area\nIS1,2,yes,\nB,4,no,\nIS2,8,yes,500\n")
    write_peaks("a", "2.45,15 4,20 8,900")
    write_peaks("b", "2.1,1000 2.55,16 4.1,21 8.1,901")
    write_peaks("c", "2.1,1001 2.55,17 4.1,22 8.1,902")
    printed = run_command("-c known.csv -o out a.csv b.csv c.csv")
    expect table_rows() == "a,1,U,U,U,900 b,0,1000,16,21,901 c,0,1001,17,22,902"
    expect printed == summary("3 runs, 11 peaks: 9", lacking: 1, new_unknowns: 1)

    expect run_command("-c out/compounds.csv -o again a.csv b.csv c.csv")
      == summary("3 runs, 11 peaks: 9", lacking: 1)
    for name in ["table.csv", "peaks.csv", "compounds.csv"] {
      expect read_file("again/{name}") == read_file("out/{name}")
    }
  })
}

test "a new unknown keeps its column even if it costs the runs that it came from" with scenarios {
  with_tool(() => {
    // By IS2's drift, the peak that was taken for IS1 is nearer to the unknown that follows it.
    write_file("known.csv", "name,time,reference,min_area\nIS1,2,yes,\nIS2,8,yes,500\n")
    write_peaks("x", "2.4,1000 2.8,15 8,900")
    write_peaks("y", "2.4,1001 2.8,16 8,901")
    expect run_command("-c known.csv -o out x.csv y.csv").exit_code == 0
    expect table_rows() == "x,1,U,U,900 y,1,U,U,901"
    expect read_file("out/table.csv")?.contains(",IS1,unknown_2.429,IS2\n") == true
  })
}

test "a min_area of 0 doesn't let a neighbor's peak pass for a missing reference" with scenarios {
  with_tool(() => {
    write_file(
      "known.csv",
      "name,time,reference,min_area\nIS1,2,yes,0\nA,2.3,no,\nB,3,no,\nIS2,8,yes,0\n",
    )
    write_peaks("x", "2.3,15 3,20 8,900")
    expect run_command("-c known.csv -o out x.csv").exit_code == 0
    expect table_rows() == "x,1,U,U,U,900"
  })
}

test "a neighbor's peak doesn't pass for a missing reference because another is listed near it"
    with scenarios {
  with_tool(() => {
    (analyte, cell) = each(("A,2.3,no,\n", "U,"), ("", ""))
    write_file(
      "known.csv",
      "name,time,reference,min_area\nIS1,2,yes,\n{analyte}IS2,2.34,yes,500\nIS3,8,yes,\n",
    )
    write_peaks("x", "2.33,15 8,900")
    expect run_command("-c known.csv -o out x.csv").exit_code == 0
    expect table_rows() == "x,2,U,{cell}U,900"
    expect read_file("out/report.txt")?.contains("IS1 (2) at 2.33 may be IS2 (2.34) instead")
      == true
  })
}

test "a peak that isn't taken for one reference doesn't vouch for another" with scenarios {
  with_tool(() => {
    // IS1 and IS2 are missing. Only B's peak makes the run look late enough for A's to be IS1.
    write_file(
      "known.csv",
      "name,time,reference\nE,1,\nIS1,2,yes\nA,2.3,\nIS2,6,yes\nB,6.3,\nIS3,9,yes\n",
    )
    write_peaks("x", "1,7 2.3,15 6.3,20 9,900")
    expect run_command("-c known.csv -o out x.csv").exit_code == 0
    expect table_rows() == "x,2,U,U,U,U,U,900"
    expect read_file("out/report.txt")?.contains("IS1 (2) at 2.3 may be A (2.3) instead") == true
  })
}

test "a lacking reference doesn't choose between another's two peaks" with scenarios {
  with_tool(() => {
    // IS1 is missing, and IS2 is at 3.95. The peaks near IS1 only fit with the noise at 4.13.
    write_file("known.csv", "name,time,reference\nIS1,2,yes\nA,2.3,\nIS2,4,yes\nB,5,\n")
    write_peaks("x", "{each("2.3,15", "2.3,15 2.32,6")} 3.95,900 4.13,3 4.95,20")
    expect run_command("-c known.csv -o out x.csv").exit_code == 0
    expect table_rows() == "x,2,U,U,U,U"
    expect read_file("out/report.txt")?.contains("IS2 (4) could be at 3.95 or 4.13") == true
  })
}

test "a compound at a reference's very time is unresolved, whichever is listed first"
    with scenarios {
  with_tool(() => {
    rows = each("IS1,2,yes\nA,2,no", "A,2,no\nIS1,2,yes")
    write_file("known.csv", "name,time,reference\n{rows}\nB,3,no\nIS2,8,yes\n")
    write_peaks("x", "2,1500 3,20 8,900")
    expect run_command("-c known.csv -o out x.csv").exit_code == 0
    expect table_rows() == "x,0,UNRESOLVED,UNRESOLVED,20,900"
  })
}

test "each window ends just where README.md, or its option, says" with scenarios {
  with_tool(() => {
    (options, peaks, row) = each(
      ("", "2,900 3.05,15 4,800", "0,900,15,800"),
      ("", "2,900 3.050001,15 4,800", "0,900,DOUBTFUL,800"),
      ("", "2.5,900 4.5,800", "0,900,ND,800"),
      ("", "2.5,900 4.500001,800", "1,900,U,U"),
      ("", "2,900 4.2,800", "0,900,ND,800"),
      ("", "2,900 4.200001,800", "2,U,U,U"),
      ("--stretch 20", "2,900 4.4,800", "0,900,ND,800"),
      ("--stretch 20", "2,900 4.400001,800", "2,U,U,U"),
    )

    write_compounds("IS1,2 A,3 IS2,4")
    write_peaks("x", peaks)
    expect run_command("-c known.csv -o out {options} x.csv").exit_code == 0
    expect table_rows() == "x,{row}"
  })
}

test "by default, two runs only make an unknown in a batch of up to forty" with scenarios {
  with_tool(() => {
    (count, new_unknowns) = each((40, 1), (41, 0))
    write_compounds("IS,2")
    for at in 0..count {
      write_peaks("x{at}", if at < 2 { "2,900 5,15" } else { "2,900" })
    }

    files = List.filled_by(count, at => "x{at}.csv").join(" ")
    expect run_command("-c known.csv -o out {files}").stdout.ends_with("unknowns: {new_unknowns}\n")
  })
}

const three_references = "IS1,2 A,3 IS2,5 B,6 IS3,8"

test "a lacking middle reference gives no false area and no false ND" with scenarios {
  with_tool(() => {
    (peaks, count, problem) = each(
      ("2,1000 3,15 5.02,3.1 6,20 8,900", 5, "is missing"),
      ("2,1000 3,15 5.02,600 5.25,950 6.2,20 8,900", 6, "could be at 5.02 or 5.25"),
      ("2,1000 3.05,15 6.12,20 8,900", 4, "is missing"),
    )

    write_compounds(three_references)
    write_peaks("x", peaks)
    printed = run_command("-c known.csv -o out x.csv")
    expect table_rows() == "x,1,1000,U,U,U,900"
    expect printed == summary("1 run, {count} peaks: 2", lacking: 1)

    effect = "The other references were used, which left {count - 2} peaks uncorrected."
    expect read_file("out/report.txt")?.contains("x: IS2 (5) {problem}. {effect}") == true
  })
}

test "a middle reference with just its min_area isn't lacking" with scenarios {
  with_tool(() => {
    write_compounds(three_references)
    write_peaks("x", "2,1000 3,15 5.02,500 6,20 8,900")
    expect run_command("-c known.csv -o out x.csv") == summary("1 run, 5 peaks: 5")
    expect table_rows() == "x,0,1000,15,500,20,900"
  })
}

test "the rest of a run that lacks a middle reference is still matched" with scenarios {
  with_tool(() => {
    write_compounds("E,1 {three_references} C,9 D,10 IS4,11 F,12")
    write_peaks("x", "1.1,7 2.1,1000 3.1,15 6.1,0 8.1,900 9.1,30 11.1,800 12.1,8")
    expect run_command("-c known.csv -o out x.csv") == summary("1 run, 8 peaks: 6", lacking: 1)
    expect table_rows() == "x,1,7,1000,U,U,U,900,30,ND,800,8"
    expect read_file("out/report.txt")?.contains("which left 1 peak uncorrected") == true
    expect read_file("out/peaks.csv") == """
      sample,line,time,area,corrected_time,status,compound,candidates
      x,2,1.1,7,1,measured,E,
      x,3,2.1,1000,2,measured,IS1,
      x,4,3.1,15,,uncorrected,,
      x,5,6.1,0,,zero_area,,
      x,6,8.1,900,8,measured,IS3,
      x,7,9.1,30,9,measured,C,
      x,8,11.1,800,11,measured,IS4,
      x,9,12.1,8,12,measured,F,

      """
  })
}

test "a found reference between two lacking ones is measured" with scenarios {
  with_tool(() => {
    write_compounds("{three_references} C,9 IS4,11 D,12 IS5,14")
    write_peaks("x", "2,1000 3,15 6,20 8,900 9,30 12,40 14,700")
    expect run_command("-c known.csv -o out x.csv") == summary("1 run, 7 peaks: 3", lacking: 1)
    expect table_rows() == "x,2,1000,U,U,U,900,U,U,U,700"
  })
}

test "a reference that could cover an uncorrected compound is unresolved" with scenarios {
  with_tool(() => {
    (last, last_cell) = each(("", ""), ("IS3,8", ",900"))
    write_compounds("IS1,2 A,2.08 B,3 IS2,5 {last}")
    write_peaks("x", "2,1000 2.08,15 8,900")
    expect run_command("-c known.csv -o out x.csv").exit_code == 0
    expect table_rows() == "x,1,UNRESOLVED,UNRESOLVED,U,U{last_cell}"
  })
}

test "a peak beside a lacking middle reference doesn't count toward an unknown" with scenarios {
  with_tool(() => {
    write_compounds(three_references)
    write_peaks("x", "2,1000 4,11 5,950 8,900")
    write_peaks("y", "2,1001 4,12 8,901")
    write_peaks("z", "2,1002 4,13 8,902")
    expect run_command("-c known.csv -o out x.csv y.csv z.csv")
      == summary("3 runs, 10 peaks: 7", lacking: 2, unassigned: 1)
    expect table_rows() == "x,0,1000,ND,950,ND,900 y,1,1001,U,U,U,901 z,1,1002,U,U,U,902"
  })
}

test "other runs' unknown is uncorrected beside a lacking middle reference" with scenarios {
  with_tool(() => {
    write_compounds(three_references)
    write_peaks("x", "2,1000 4,11 5,950 8,900")
    write_peaks("y", "2,1001 4,12 8,901")
    write_peaks("w", "2,1003 4,14 5,953 8,903")
    expect run_command("-c known.csv -o out x.csv y.csv w.csv")
      == summary("3 runs, 11 peaks: 10", lacking: 1, new_unknowns: 1)
    expect read_file("out/table.csv")?.contains(",A,unknown_4,IS2,") == true
    expect table_rows()
      == "x,0,1000,ND,11,950,ND,900 y,1,1001,U,U,U,U,901 w,0,1003,ND,14,953,ND,903"
  })
}

test "drift isn't extended far beyond two close references" with scenarios {
  with_tool(() => {
    write_compounds("IS1,2 IS2,2.5 B,10")
    write_peaks("far", "2,1000 2.51,900 10,20")
    printed = run_command("-c known.csv -o out far.csv")
    expect table_rows() == "far,0,1000,900,U"
    expect printed == summary("1 run, 3 peaks: 2", lacking: 1)
    expect read_file("out/report.txt")?.contains(
      "  far: The references only reach from 1 to 3.5, and what lies beyond is uncorrected.\n"
    ) == true
  })
}

test "a compound at the very end of the references' reach is still measured" with scenarios {
  with_tool(() => {
    write_compounds("E,0.9 IS1,5 IS2,7 C,11 D,11.5")
    write_peaks("edge", "0.7,3 5,1000 7,900 11.03,20 11.5,30")
    printed = run_command("-c known.csv -o out edge.csv")
    expect table_rows() == "edge,0,U,1000,900,20,U"
    expect printed == summary("1 run, 5 peaks: 3", lacking: 1)
    expect read_file("out/peaks.csv") == """
      sample,line,time,area,corrected_time,status,compound,candidates
      edge,2,0.7,3,,uncorrected,,
      edge,3,5,1000,5,measured,IS1,
      edge,4,7,900,7,measured,IS2,
      edge,5,11.03,20,11.03,measured,C,
      edge,6,11.5,30,,uncorrected,,

      """
  })
}

test "a run is only listed for its reach if that leaves a cell or a peak uncorrected"
    with scenarios {
  with_tool(() => {
    (compound, peak, cell, lacking) = each(
      ("C,11", "11.1,20", "DOUBTFUL", 0),
      ("C,11", "11.100001,20", "ND", 1),
      ("C,11", "12,0", "ND", 0),
      ("C,11.000001", "11,20", "DOUBTFUL", 0),
      ("C,11.000001", "", "U", 1),
    )

    write_compounds("IS1,5 IS2,7 {compound}")
    write_peaks("x", "5,1000 7,900 {peak}")
    printed = run_command("-c known.csv -o out x.csv")
    expect table_rows() == "x,0,1000,900,{cell}"
    expect printed.stdout.contains("Runs lacking references: {lacking}\n")
  })
}

test "a rejected peak keeps its area, but is no compound and no unknown" with scenarios {
  with_tool(() => {
    write_compounds(close_pair)
    write_peaks("split", "2,1000 2.98,7.1 3.03,8.4 6.5,4 8,900")
    write_peaks("other", "2,1001 3,9 6.5,5 8,901")
    write_verdicts("split,2.98,7.1,reject other,3,9,reject other,6.5,5,reject")
    expect review("split.csv other.csv")
      == summary("2 runs, 9 peaks: 5", unassigned: 1, verdicts: 3)
    expect table_rows() == "split,0,1000,8.4,ND,ND,900 other,0,1001,ND,ND,ND,901"
    expect has_line("peaks.csv", "split,3,2.98,7.1,2.98,rejected,,")
  })
}

test "a rejected peak is no reference, and is rejected even if it's uncorrected" with scenarios {
  with_tool(() => {
    write_compounds("IS1,2 A,3 IS2,8")
    write_peaks("twins", "2,1000 3,15 8,900 8.2,950")
    write_peaks("lost", "2,1000 3,0 8,900")
    write_verdicts("twins,8.2,950,reject lost,8,900,reject lost,3,0,reject")
    expect review("twins.csv lost.csv").exit_code == 0
    expect table_rows() == "twins,0,1000,15,900 lost,1,1000,U,U"
    expect has_line("peaks.csv", "lost,3,3,0,,rejected,,")
    expect has_line("peaks.csv", "lost,4,8,900,,rejected,,")
  })
}

test "a mixed peak is never measured, but still corrects the drift" with scenarios {
  with_tool(() => {
    write_compounds(close_pair)
    write_peaks("both", "2.1,1000 3.1,15 5.1,20 5.18,30 8.1,900")
    write_verdicts("both,3.1,15,mixed both,8.1,900,mixed")
    expect review("both.csv") == summary("1 run, 5 peaks: 3", merged: 2, verdicts: 2)
    expect table_rows() == "both,0,1000,UNRESOLVED,20,30,UNRESOLVED"
    expect has_line("peaks.csv", "both,3,3.1,15,3,unresolved,,A")
    expect has_line("report.txt", "  both, line 3: the peak at 3.1 is mixed.")
    expect has_line(
      "report.txt",
      "  both, line 3: the peak at 3.1 (corrected to 3) could cover A (3) and another compound.",
    )
  })
}

test "a mixed peak that wouldn't be measured is as without a verdict" with scenarios {
  with_tool(() => {
    write_compounds(close_pair)
    write_peaks("x", "2,1000 3.08,15 4,0 5.04,55 6,3 7,4 8,900")
    write_peaks("y", "2,1000 7,5 8,900")
    write_verdicts("x,3.08,15,mixed x,4,0,mixed x,5.04,55,mixed x,6,3,mixed x,7,4,mixed")
    expect review("x.csv y.csv").exit_code == 0
    expect table_rows()
      == "x,0,1000,DOUBTFUL,UNRESOLVED,UNRESOLVED,UNRESOLVED,900 y,0,1000,ND,ND,ND,5,900"
    expect has_line("peaks.csv", "x,4,4,0,4,zero_area,,")
    expect has_line("peaks.csv", "x,6,6,3,6,unassigned,,")
    expect has_line("peaks.csv", "x,7,7,4,7,unresolved,,unknown_7")
  })
}

test "an annotated copy of the ledger confirms a merged peak as one compound" with scenarios {
  with_tool(() => {
    write_compounds(close_pair)
    write_peaks("one", "2.20,1010 5.270,55.30 8.26,905")
    write_file(
      "verdicts.csv",
      """
        sample,line,time,area,corrected_time,status,compound,candidates,verdict
        one,2,2.2,1010,2,measured,IS1,,
        one,3,5.27,55.3,5.039604,unresolved,,B | C,C
        one,4,8.26,905,8,measured,IS2,,

        """,
    )

    expect review("one.csv") == summary("1 run, 3 peaks: 3", verdicts: 1)
    expect table_rows() == "one,0,1010,ND,ND,55.30,905"
    expect has_line("peaks.csv", "one,3,5.270,55.30,5.039604,confirmed,C,")
    expect has_line("report.txt", "  one, line 3: the peak at 5.270 is confirmed as C.")
  })
}

test "a confirmed compound has no other candidate, whatever the tolerance says" with scenarios {
  with_tool(() => {
    write_compounds("IS1,2 A,3 IS2,8")
    write_peaks("x", "2,1000 3,7 3.5,15 8,900")
    write_verdicts("x,3.5,15,a")
    expect review("x.csv") == summary("1 run, 4 peaks: 3", unassigned: 1, verdicts: 1)
    expect table_rows() == "x,0,1000,15,900"
  })
}

test "a confirmed peak doesn't count toward an unknown, but one beside it does" with scenarios {
  with_tool(() => {
    write_compounds("IS1,2 A,3 IS2,8")
    write_peaks("x", "2,1000 2.7,15 3.02,7 8,900")
    write_peaks("y", "2,1001 2.7,16 3.02,8 8,901")
    write_verdicts("x,2.7,15,A y,2.7,16,A")
    expect review("x.csv y.csv").exit_code == 0
    expect read_file("out/table.csv")?.contains(",IS1,A,unknown_3.02,IS2\n") == true
    expect table_rows() == "x,0,1000,15,7,900 y,0,1001,16,8,901"
  })
}

test "only an open peak is a rival, and a confirmed peak has none" with scenarios {
  with_tool(() => {
    (area, options, verdict, cells) = each(
      (5, "", "", "DOUBTFUL,ND"),
      (5, "", "x,6.58,5,mixed", "DOUBTFUL,ND"),
      (5, "", "x,6.5,800,mixed", "DOUBTFUL,ND"),
      (0, "", "", "800,ND"),
      (5, "--noise 50", "", "800,ND"),
      (5, "", "x,6.58,5,reject", "800,ND"),
      (5, "", "x,6.58,5,A", "800,5"),
      (5, "", "x,6.5,800,unknown_6.5", "800,ND"),
    )

    write_compounds("IS1,2 unknown_6.5,6.5 A,7 IS2,8")
    write_peaks("x", "2,1000 6.5,800 6.58,{area} 8,900")
    write_verdicts(verdict)
    expect review("{options} x.csv").exit_code == 0
    expect table_rows() == "x,0,1000,{cells},900"
  })
}

test "a verdict on one of two close unknowns lets the other be measured" with scenarios {
  with_tool(() => {
    write_compounds("IS1,2 unknown_6.48,6.48 unknown_6.5,6.5 IS2,8")
    write_peaks("x", "2,1000 6.48,5 6.5,800 8,900")
    write_verdicts(each("x,6.48,5,unknown_6.48", "x,6.5,800,unknown_6.5"))
    expect review("x.csv").exit_code == 0
    expect table_rows() == "x,0,1000,5,800,900"
  })
}

test "a verdict finds a reference that's too small, or that has a twin" with scenarios {
  with_tool(() => {
    write_compounds("IS1,2 A,3 IS2,5 B,5.25 IS3,8")
    write_peaks("low", "2,1000 3,15 5.02,310 5.27,20 8,900")
    write_peaks("twin", "2,1000 3,16 5.02,600 5.25,950 8,900")
    write_verdicts("low,5.02,310,IS2 twin,5.25,950,B")
    expect review("low.csv twin.csv") == summary("2 runs, 10 peaks: 10", verdicts: 2)
    expect table_rows() == "low,0,1000,15,310,20,900 twin,0,1000,16,600,950,900"
    expect has_line("peaks.csv", "low,4,5.02,310,5,confirmed,IS2,")
  })
}

test "a confirmed reference is found whatever it looks like, and corrects the drift"
    with scenarios {
  with_tool(() => {
    write_compounds("IS1,2 A,2.3 B,5 IS2,8")
    write_peaks("x", "2,700 2.3,1500 5.15,20 8,900")
    write_verdicts("x,2.3,1500,IS1")
    expect review("x.csv") == summary("1 run, 4 peaks: 3", unassigned: 1, verdicts: 1)
    expect table_rows() == "x,0,1500,ND,20,900"
  })
}

test "references that agree with each other are lacking if they don't fit a confirmed one"
    with scenarios {
  with_tool(() => {
    write_compounds("IS1,2 IS2,3 IS3,4 IS4,9")
    write_peaks("x", "2,1000 3.3,900 4.3,800 9.3,700")
    write_verdicts("x,2,1000,IS1")
    expect review("x.csv").exit_code == 0
    expect table_rows() == "x,2,1000,U,U,700"
    expect read_file("out/report.txt")?.contains("IS2 (3) at 3.3 doesn't fit with the other")
      == true
  })
}

test "a reference's peak doesn't look like a neighbor that's confirmed at another" with scenarios {
  with_tool(() => {
    min_area = each("", "500")
    write_file(
      "known.csv",
      "name,time,reference,min_area\nIS1,2,yes,{min_area}\nA,2.3,,\nIS2,8,yes,",
    )
    write_peaks("x", "2.25,1000 2.5,600 8,900")
    write_verdicts("x,2.5,600,A")
    expect review("x.csv") == summary("1 run, 3 peaks: 3", verdicts: 1)
    expect table_rows() == "x,0,1000,600,900"
  })
}

test "a peak can be doubtful across a confirmed one, but isn't paired" with scenarios {
  with_tool(() => {
    (late, verdict, row) =
      each(("5.07", "5.07,12,B", "12,DOUBTFUL"), ("5.05", "5.04,11,C", "DOUBTFUL,11"))

    write_compounds(close_pair)
    write_peaks("across", "2,1000 5.04,11 {late},12 8,900")
    write_verdicts("across,{verdict}")
    expect review("across.csv") == summary("1 run, 4 peaks: 3", doubtful: 1, verdicts: 1)
    expect table_rows() == "across,0,1000,ND,{row},900"
  })
}

test "equal times reverse nothing, and settle no order" with scenarios {
  with_tool(() => {
    (listed, peaks, rows, cells) = each(
      ("B,5 C,5.08", "5.04,11 5.04,12", "x,5.04,11,C x,5.04,12,B", "12,11"),
      ("B,5 C,5.08", "5.04,11 5.04,12", "x,5.04,11,C", "12,11"),
      ("B,5 C,5", "4.98,11 5.02,12", "x,4.98,11,C x,5.02,12,B", "12,11"),
      ("B,5 C,5", "4.98,11 5.02,12", "x,4.98,11,B", "11,DOUBTFUL"),
      ("A,2", "2,11", "x,2,11,A", "11"),
    )

    write_compounds("IS1,2 {listed} IS2,8")
    write_peaks("x", "2,1000 {peaks} 8,900")
    write_verdicts(rows)
    expect review("x.csv").exit_code == 0
    expect table_rows() == "x,0,1000,{cells},900"
  })
}

test "a compound beside a confirmed reference isn't ND if an uncorrected peak could be it"
    with scenarios {
  with_tool(() => {
    (peak, rejection, cell) = each(
      ("2.25,15", "", "U"),
      ("2.250001,15", "", "ND"),
      ("2.25,15", "x,2.25,15,reject", "ND"),
      ("2.25,0", "", "ND"),
    )

    write_compounds("A,1.95 IS1,2 IS2,5 IS3,8")
    write_peaks("x", "2.2,1000 {peak} 8.2,900")
    write_verdicts("x,2.2,1000,IS1 {rejection}")
    expect review("x.csv").exit_code == 0
    expect table_rows() == "x,1,{cell},1000,U,900"
    expect read_file("out/report.txt")?.contains("reach") == false
  })
}

test "a lacking reference at a confirmed one's time has no area, and isn't ND" with scenarios {
  with_tool(() => {
    (peak, cell) = each(("", "U"), ("2.3,800", "U"), ("2,800", "DOUBTFUL"))
    write_compounds("IS1,2 IS2,2 IS3,8")
    write_peaks("x", "2,1000 8,900 {peak}")
    write_verdicts("x,2,1000,IS1")
    expect review("x.csv").exit_code == 0
    expect table_rows() == "x,1,1000,{cell},900"
  })
}

test "the report ends with the verdicts, in the ledger's order" with scenarios {
  with_tool(() => {
    write_three_runs()
    write_verdicts("a,12,800,reject a,3.01,15,reject b,7.7,3,reject a,5,20,")
    expect review("b.csv a.csv").stdout.ends_with("New unknowns: 0\nVerdicts: 3\n")
    expect read_file("out/report.txt")?.cut_text("New unknowns: 0\n\n").1 == """
      Verdicts: 3
        b, line 5: the peak at 7.7 is rejected.
        a, line 4: the peak at 3.01 is rejected.
        a, line 2: the peak at 12 is rejected.

      """
  })
}

test "a file with no verdict only adds an empty section" with scenarios {
  with_tool(() => {
    write_three_runs()
    write_verdicts("")
    plain = run_command("-c known.csv -o plain a.csv b.csv c.csv")
    expect review("a.csv b.csv c.csv").stdout == "{plain.stdout}Verdicts: 0\n"
    for name in ["table.csv", "peaks.csv", "compounds.csv"] {
      expect read_file("out/{name}") == read_file("plain/{name}")
    }
  })
}

// The references have no min_area, so only --noise keeps a small peak from being taken for one.
const without_min_areas = "name,time,reference,min_area\nIS1,2,yes,\nA,3,no,\nB,5,no,\nIS2,8,yes,\n"

test "noise that recurs only becomes an unknown without the option" with scenarios {
  with_tool(() => {
    write_file("known.csv", without_min_areas)
    write_peaks("one", "2,1000 3,150 4,7 6.5,80 8,900")
    write_peaks("two", "2.1,1010 4.1,9 5.1,200 6.6,90 8.1,905")
    expect run_command("-c known.csv -o out --noise 50 one.csv two.csv")
      == summary("2 runs, 10 peaks: 8", new_unknowns: 1, noise: 2)
    expect has_line("table.csv", "sample,references_lacking,IS1,A,B,unknown_6.5,IS2")
    expect table_rows() == "one,0,1000,150,ND,80,900 two,0,1010,ND,200,90,905"
    expect has_line("peaks.csv", "two,3,4.1,9,4,noise,,")

    expect run_command("-c known.csv -o plain one.csv two.csv")
      == summary("2 runs, 10 peaks: 10", new_unknowns: 2)
  })
}

test "noise is above 0 and below the limit, compared as numbers" with scenarios {
  with_tool(() => {
    write_file("known.csv", without_min_areas)
    write_peaks("edge", "2,1000 3,5e1 3.5,49.99 4,0 4.5,50 8,900")
    expect run_command("-c known.csv -o out --noise {each("50", "5e1", "050.0")} edge.csv")
      == summary("1 run, 6 peaks: 3", unassigned: 1, noise: 1)
    expect table_rows() == "edge,0,1000,5e1,ND,900"
    expect has_line("peaks.csv", "edge,4,3.5,49.99,3.5,noise,,")
    expect has_line("peaks.csv", "edge,5,4,0,4,zero_area,,")
    expect has_line("peaks.csv", "edge,6,4.5,50,4.5,unassigned,,")
  })
}

test "noise doesn't compete with a larger peak" with scenarios {
  with_tool(() => {
    write_file("known.csv", without_min_areas)
    write_peaks("beside", "2,1000 2.98,4 3.03,150 5,200 8,900")
    expect run_command("-c known.csv -o out --noise 12.5 beside.csv")
      == summary("1 run, 5 peaks: 4", noise: 1)
    expect table_rows() == "beside,0,1000,150,200,900"
    expect has_line("peaks.csv", "beside,3,2.98,4,2.98,noise,,")
  })
}

test "noise doesn't crowd a reference, and isn't taken for one" with scenarios {
  with_tool(() => {
    write_file("known.csv", without_min_areas)
    write_peaks("crowded", "2,1000 2.2,3 3,150 8,900")
    write_peaks("faint", "2,1000 3,150 4,6 8,20")
    expect run_command("-c known.csv -o out --noise 50 crowded.csv faint.csv")
      == summary("2 runs, 8 peaks: 4", lacking: 1, noise: 3)
    expect table_rows() == "crowded,0,1000,150,ND,900 faint,1,1000,U,U,U"
    expect has_line("peaks.csv", "faint,5,8,20,,noise,,")
    expect has_line(
      "report.txt",
      "  faint: IS2 (8) is missing. The other references were used, which left 1 peak uncorrected.",
    )
  })
}

test "noise beyond the references' reach doesn't get its run listed" with scenarios {
  with_tool(() => {
    write_file("known.csv", without_min_areas)
    write_peaks("late", "2,1000 3,150 8,900 25,5")
    expect run_command("-c known.csv -o out --noise 50 late.csv")
      == summary("1 run, 4 peaks: 3", noise: 1)
    expect has_line("peaks.csv", "late,5,25,5,,noise,,")
  })
}

test "noise is counted before the verdicts, and isn't listed" with scenarios {
  with_tool(() => {
    write_file("known.csv", without_min_areas)
    write_peaks("one", "2,1000 3,150 4,7 5.07,200 8,900")
    write_verdicts("one,5.07,200,B")
    expect review("--noise 50 one.csv") == summary("1 run, 5 peaks: 4", noise: 1, verdicts: 1)
    expect read_file("out/report.txt")?.cut_text("New unknowns: 0\n\n").1 == """
      Noise peaks: 1

      Cells that only noise could fill: 0

      Verdicts: 1
        one, line 5: the peak at 5.07 is confirmed as B.

      """
  })
}

test "a limit that no peak is below only adds two counts of 0" with scenarios {
  with_tool(() => {
    write_three_runs()
    plain = run_command("-c known.csv -o plain a.csv b.csv c.csv")
    expect run_command("-c known.csv -o out --noise 3 a.csv b.csv c.csv").stdout
      == "{plain.stdout}Noise peaks: 0\nCells that only noise could fill: 0\n"
    expect read_file("out/report.txt") == read_file("plain/report.txt")
      .map(text => "{text}\nNoise peaks: 0\n\nCells that only noise could fill: 0\n")
    for name in ["table.csv", "peaks.csv", "compounds.csv"] {
      expect read_file("out/{name}") == read_file("plain/{name}")
    }
  })
}

test "a compound that only noise could be is doubtful, until the noise is rejected" with scenarios {
  with_tool(() => {
    (time, verdict, cell, ending) = each(
      ("3", "", "DOUBTFUL", "noise,,A"),
      ("2.9", "", "DOUBTFUL", "noise,,A"),
      ("3.1", "mixed", "DOUBTFUL", "noise,,A"),
      ("3.100001", "", "ND", "noise,,"),
      ("3", "reject", "ND", "rejected,,"),
    )

    write_file("known.csv", without_min_areas)
    write_peaks("x", "2,1000 {time},7 8,900")
    write_verdicts("x,{time},7,{verdict}")
    printed = review("--noise 50 x.csv").stdout
    expect table_rows() == "x,0,1000,{cell},ND,900"
    expect has_line("peaks.csv", "x,3,{time},7,{time},{ending}")
    expect printed.contains("Doubtful matches: 0\n")
    expect printed.contains("only noise could fill: {if cell == "ND" { 0 } else { 1 }}\n")
  })
}

test "noise that could cover two compounds is unresolved, but changes only an ND" with scenarios {
  with_tool(() => {
    (others, cells, candidates) = each(
      ("", "UNRESOLVED,UNRESOLVED", "B | C"),
      ("4.91,6 5.17,6", "UNRESOLVED,UNRESOLVED", "B | C"),
      ("4.96,60", "60,DOUBTFUL", "C"),
      ("4.92,60", "DOUBTFUL,DOUBTFUL", "C"),
      ("5,60", "UNRESOLVED,UNRESOLVED", ""),
      ("5,60 5.08,70", "60,70", ""),
    )

    write_compounds("IS1,2 B,5 C,5.08 IS2,8")
    write_peaks("x", "2,1000 5.04,7 8,900 {others}")
    expect run_command("-c known.csv -o out --noise 50 x.csv").exit_code == 0
    expect table_rows() == "x,0,1000,{cells},900"
    expect has_line("peaks.csv", "x,3,5.04,7,5.04,noise,,{candidates}")
  })
}

test "each cell that only noise could fill is reported, with its peaks" with scenarios {
  with_tool(() => {
    write_compounds(close_pair)
    write_peaks("trace", "2,1000 3,7 8,900")
    write_peaks("several", "2,1000 2.98,6 3.02,9 5.04,8 7,3 8,900")
    write_peaks("beside", "2,1000 3,150 3.02,7 8,900")
    printed = run_command("-c known.csv -o out --noise 50 trace.csv several.csv beside.csv")
    expect printed == summary("3 runs, 13 peaks: 7", noise: 6, noisy_cells: 4)
    expect read_file("out/report.txt")?.cut_text("New unknowns: 0\n\n").1 == """
      Noise peaks: 6

      Cells that only noise could fill: 4
        trace: A (3) could be the noise at 3 (line 3).
        several: A (3) could be the noise at 2.98 (line 3) or 3.02 (line 4).
        several: B (5) could be the noise at 5.04 (line 5).
        several: C (5.08) could be the noise at 5.04 (line 5).

      """
  })
}

test "noise at either side of an uncorrected stretch's edge gives no false ND" with scenarios {
  with_tool(() => {
    (peaks, cell) = each(
      ("2.25,15", "U"),
      ("2.250001,15", "ND"),
      ("2.15,15", "DOUBTFUL"),
      ("2.15,15 2.25,15", "U"),
    )

    write_compounds("A,1.95 IS1,2 B,2.04 IS2,5 IS3,8")
    write_peaks("x", "2.2,1000 {peaks} 8.2,900")
    write_verdicts("x,2.2,1000,IS1")
    expect review("--noise 50 x.csv").exit_code == 0
    expect table_rows() == "x,1,{cell},1000,U,U,900"
  })
}

test "a verdict on a small peak is obeyed, even as a reference" with scenarios {
  with_tool(() => {
    write_file("known.csv", without_min_areas)
    write_peaks("x", "2,1000 3,7 4,8 5,9 8,20")
    write_verdicts("x,3,7,A x,4,8,mixed x,5,9,reject x,8,20,IS2")
    expect review("--noise 50 x.csv") == summary("1 run, 5 peaks: 3", noise: 1, verdicts: 4)
    expect table_rows() == "x,0,1000,7,ND,20"
    expect has_line("peaks.csv", "x,3,3,7,3,confirmed,A,")
    expect has_line("peaks.csv", "x,4,4,8,4,noise,,")
    expect has_line("peaks.csv", "x,5,5,9,5,rejected,,")
  })
}

test "the limit for noise has to be a number above 0" with scenarios {
  with_tool(() => {
    write_three_runs()
    limit = each("0", "-0", "0.0e3", "-5", "some", "1,200", "nan", "inf", "1e999", "")
    refused = run_command("-c known.csv -o out --noise={limit} a.csv")
    expect refused.exit_code == 2 and refused.stdout == "" and refused.stderr.contains("--noise")
    expect read_file("out/peaks.csv") is none
  })
}

test "bad input is refused, and nothing is written" with scenarios {
  with_tool(() => {
    write_three_runs()
    write_file("bad.csv", "time,area\n1,2\n3,-4\n")
    expect_refusal("a.csv x.csv", "x.csv: no such file or folder")
    expect_refusal("a.csv ./a.csv", `./a.csv: there's already a sample called "a"`)
    expect_refusal(
      "a.csv bad.csv",
      `bad.csv: line 3: area is "-4", but has to be a number of 0 or more`,
    )
  })
}

test "a list with a misspelled min_area heading is refused" with scenarios {
  with_tool(() => {
    write_file(
      "known.csv",
      "name,time,reference,Min Area\nIS1,2,yes,500\nIS2,8,yes,500\nA,3,no,\nB,5,no,\n",
    )
    write_peaks("a", "2,1000 3,15 5,20 8.4,3")
    expect_refusal(
      "a.csv",
      `known.csv: line 1: the header has "Min Area", but no "min_area" column`,
    )
  })
}

test "a list that has min_area can have another heading about areas" with scenarios {
  with_tool(() => {
    write_file(
      "known.csv",
      "name,time,reference,min_area,Typical Area\nIS1,2,yes,500,100\nIS2,8,yes,500,100\nA,3,no,,100\nB,5,no,,100\n",
    )
    write_peaks("a", "2,1000 3,15 5,20 8.4,3")
    expect run_command("-c known.csv -o out a.csv") == summary("1 run, 4 peaks: 1", lacking: 1)
    expect table_rows() == "a,1,1000,U,U,U"
  })
}

fn expect_repeat_refused(arguments: Str, option: Str) {
  refused = run_command(arguments)
  expect refused.exit_code == 2 and refused.stdout == ""
  expect refused.stderr.contains("{option} was given twice")
  expect read_file("out/peaks.csv") is none
}

test "a second file of verdicts is refused, and doesn't replace the first" with scenarios {
  with_tool(() => {
    write_compounds("IS1,2 A,3 B,5 IS2,8")
    write_peaks("a", "2,1000 3,15 5,20 8,900")
    write_file("v1.csv", "sample,time,area,verdict\na,3,15,reject\n")
    write_file("v2.csv", "sample,time,area,verdict\na,5,20,reject\n")
    expect_repeat_refused(
      "-c known.csv -o out --verdicts v1.csv --verdicts v2.csv a.csv",
      "--verdicts",
    )
    expect_repeat_refused("-c known.csv -o out -t 0.02 --tolerance 0.05 a.csv", "--tolerance")
  })
}

test "any option that's given twice is refused, in any spelling, even with one value"
    with scenarios {
  with_tool(() => {
    write_three_runs()
    (name, letter, value) = each(
      ("--compounds", "-c", "known.csv"),
      ("--out", "-o", "out"),
      ("--verdicts", "", "verdicts.csv"),
      ("--tolerance", "-t", "0.05"),
      ("--drift", "", "0.5"),
      ("--stretch", "", "10"),
      ("--min-runs", "", "2"),
      ("--noise", "", "50"),
    )

    write_verdicts("")
    var spellings: List<Text> = ["{name} {value}", "{name}={value}"]
    if not letter.is_empty() { spellings.extend(["{letter} {value}", "{letter}{value}"]) }
    others = ["-c known.csv", "-o out"].filter(other => other != "{letter} {value}").join(" ")
    for first in spellings {
      for second in spellings {
        expect_repeat_refused("{first} {others} a.csv {second}", name)
      }
    }
  })
}

test "a verdict for a peak that has since changed is refused" with scenarios {
  with_tool(() => {
    write_compounds(close_pair)
    write_peaks("stale", "2,1000 5.04,57.1 8,900")
    write_verdicts("stale,5.04,55.3,B")
    expect_refusal(
      "--verdicts verdicts.csv stale.csv",
      "verdicts.csv: line 2: stale has no peak at 5.04 with an area of 55.3",
    )
    expect_refusal("--verdicts gone.csv stale.csv", "gone.csv: no such file or folder")
  })
}

fn expect_verdict_refused(peaks: Str, rows: Str, message: Str) {
  write_peaks("x", peaks)
  write_verdicts(rows.words().map(row => "x,{row}").join(" "))
  expect_refusal("--verdicts verdicts.csv x.csv", "verdicts.csv: {message}")
}

test "a peak isn't confirmed as a compound that it can't be" with scenarios {
  with_tool(() => {
    (rows, message) = each(
      (
        "3.1,8,A 2.9,7,a",
        "line 3: this clashes with line 2: A (3) at 2.9 and A (3) at 3.1 confirm one compound twice",
      ),
      ("3,0,A", "line 2: A is confirmed at a peak of area 0"),
      ("2.499999,6,A", "line 2: the peak at 2.499999 is more than --drift from A (3)"),
      ("3.500001,9,A", "line 2: the peak at 3.500001 is more than --drift from A (3)"),
      (
        "3.1,8,unknown_3.1",
        `line 2: verdict is "unknown_3.1", but has to be a listed compound, ` + "reject or mixed",
      ),
    )

    write_compounds(close_pair)
    expect_verdict_refused("2,1000 2.499999,6 2.9,7 3,0 3.1,8 3.500001,9 8,900", rows, message)
  })
}

test "two confirmed references have to fit --stretch" with scenarios {
  with_tool(() => {
    write_compounds("IS1,2 IS2,4 IS3,4")
    peaks = "2,1 4.2,2 4.2,3 4.200001,4"
    clash = "line 3: this clashes with line 2"
    expect_verdict_refused(
      peaks,
      "4.200001,4,IS2 2,1,IS1",
      "{clash}: IS1 (2) at 2 and IS2 (4) at 4.200001 don't fit --stretch",
    )
    expect_verdict_refused(
      peaks,
      "4.2,2,IS2 4.2,3,IS3",
      "{clash}: IS2 (4) at 4.2 and IS3 (4) at 4.2 don't fit --stretch",
    )

    write_verdicts("x,4.2,2,IS2 x,2,1,IS1")
    expect review("x.csv").exit_code == 0
  })
}

test "verdicts can't reverse a run's order, or cross a found reference" with scenarios {
  with_tool(() => {
    (rows, message) = each(
      ("5,20,C 5.08,30,B", "line 3: this clashes with line 2: C (5.08) at 5 and B (5) at 5.08"),
      ("5,20,B 8.1,7,D", "line 3: IS2 (8) at 8 and D (7.9) at 8.1"),
      ("8.1,7,D 8,900,IS2", "line 3: this clashes with line 2: IS2 (8) at 8 and D (7.9) at 8.1"),
    )

    write_compounds("{close_pair} D,7.9")
    expect_verdict_refused("2,1000 5,20 5.08,30 8,900 8.1,7", rows, "{message} are out of order")
  })
}

test "a peak isn't confirmed where the drift is unknown" with scenarios {
  with_tool(() => {
    (listed, peaks, row, message) = each(
      (
        "IS1,2 A,3 IS2,5 B,5.25 IS3,8",
        "2,1000 3,15 8,900",
        "3,15,A",
        "A (3) is in a stretch that's uncorrected for lack of a reference",
      ),
      (
        "IS1,5 IS2,7 C,11.01",
        "5,900 7,900 11,15",
        "11,15,C",
        "C (11.01) is beyond the references' reach",
      ),
      (
        "IS1,5 IS2,7 C,11",
        "5,900 7,900 11.2,15",
        "11.2,15,C",
        "the peak at 11.2 has no corrected time",
      ),
    )

    write_compounds(listed)
    expect_verdict_refused(peaks, row, "line 2: in x, {message}")
  })
}

test "no existing file is overwritten" with scenarios {
  with_tool(() => {
    write_three_runs()
    expect run_command("-c known.csv -o out a.csv").exit_code == 0
    before = (read_file("out/peaks.csv"), read_file("b.csv"))
    expect run_command("-c known.csv -o {each("out", "b.csv", ".")} b.csv").exit_code == 3
    expect (read_file("out/peaks.csv"), read_file("b.csv")) == before
  })
}

test "whatever fails, the results are whole or absent" with scenarios {
  with_tool(() => {
    write_three_runs()
    check_all_or_nothing("-c known.csv -o out a.csv b.csv")
  })
}

test "two batches that race for one folder aren't mixed" with scenarios {
  with_tool(() => {
    write_three_runs()
    check_concurrent("-c known.csv -o out a.csv", "-c known.csv -o out b.csv", busy: [
      "in progress",
    ])
  })
}
