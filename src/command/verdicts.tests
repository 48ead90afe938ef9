// Obeying the analyst's verdicts.
import server/scenarios { read_file, run_command, write_file }
import /src/main { with_tool }
import ./helpers {
  close_pair, has_line, review, summary, table_rows, write_compounds, write_peaks, write_three_runs,
  write_verdicts,
}

test "a rejected peak keeps its area, but is no compound and no unknown" with scenarios {
  with_tool(() => {
    write_compounds(close_pair)
    write_peaks("split", "2,1000 2.98,7.1 3.03,8.4 6.5,4 8,900")
    write_peaks("other", "2,1001 3,9 6.5,5 8,901")
    write_verdicts("split,2.98,7.1,reject other,3,9,reject other,6.5,5,reject")
    expect review("split.csv other.csv")
      == summary("2 runs, 9 peaks: 5", unassigned: 1, verdicts: 3)
    expect table_rows() == "split,0,1000,8.4,ND,ND,900 other,0,1001,ND,ND,ND,901"
    expect has_line("peaks.csv", "split,3,2.98,7.1,2.98,rejected,,")
  })
}

test "a rejected peak is no reference, and is rejected even if it's uncorrected" with scenarios {
  with_tool(() => {
    write_compounds("IS1,2 A,3 IS2,8")
    write_peaks("twins", "2,1000 3,15 8,900 8.2,950")
    write_peaks("lost", "2,1000 3,0 8,900")
    write_verdicts("twins,8.2,950,reject lost,8,900,reject lost,3,0,reject")
    expect review("twins.csv lost.csv").exit_code == 0
    expect table_rows() == "twins,0,1000,15,900 lost,1,1000,U,U"
    expect has_line("peaks.csv", "lost,3,3,0,,rejected,,")
    expect has_line("peaks.csv", "lost,4,8,900,,rejected,,")
  })
}

test "a mixed peak is never measured, but still corrects the drift" with scenarios {
  with_tool(() => {
    write_compounds(close_pair)
    write_peaks("both", "2.1,1000 3.1,15 5.1,20 5.18,30 8.1,900")
    write_verdicts("both,3.1,15,mixed both,8.1,900,mixed")
    expect review("both.csv") == summary("1 run, 5 peaks: 3", merged: 2, verdicts: 2)
    expect table_rows() == "both,0,1000,UNRESOLVED,20,30,UNRESOLVED"
    expect has_line("peaks.csv", "both,3,3.1,15,3,unresolved,,A")
    expect has_line("report.txt", "  both, line 3: the peak at 3.1 is mixed.")
    expect has_line(
      "report.txt",
      "  both, line 3: the peak at 3.1 (corrected to 3) could cover A (3) and another compound.",
    )
  })
}

test "a mixed peak that wouldn't be measured is as without a verdict" with scenarios {
  with_tool(() => {
    write_compounds(close_pair)
    write_peaks("x", "2,1000 3.08,15 4,0 5.04,55 6,3 7,4 8,900")
    write_peaks("y", "2,1000 7,5 8,900")
    write_verdicts("x,3.08,15,mixed x,4,0,mixed x,5.04,55,mixed x,6,3,mixed x,7,4,mixed")
    expect review("x.csv y.csv").exit_code == 0
    expect table_rows()
      == "x,0,1000,DOUBTFUL,UNRESOLVED,UNRESOLVED,UNRESOLVED,900 y,0,1000,ND,ND,ND,5,900"
    expect has_line("peaks.csv", "x,4,4,0,4,zero_area,,")
    expect has_line("peaks.csv", "x,6,6,3,6,unassigned,,")
    expect has_line("peaks.csv", "x,7,7,4,7,unresolved,,unknown_7")
  })
}

test "an annotated copy of the ledger confirms a merged peak as one compound" with scenarios {
  with_tool(() => {
    write_compounds(close_pair)
    write_peaks("one", "2.20,1010 5.270,55.30 8.26,905")
    write_file(
      "verdicts.csv",
      """
        sample,line,time,area,corrected_time,status,compound,candidates,verdict
        one,2,2.2,1010,2,measured,IS1,,
        one,3,5.27,55.3,5.039604,unresolved,,B | C,C
        one,4,8.26,905,8,measured,IS2,,

        """,
    )

    expect review("one.csv") == summary("1 run, 3 peaks: 3", verdicts: 1)
    expect table_rows() == "one,0,1010,ND,ND,55.30,905"
    expect has_line("peaks.csv", "one,3,5.270,55.30,5.039604,confirmed,C,")
    expect has_line("report.txt", "  one, line 3: the peak at 5.270 is confirmed as C.")
  })
}

test "a confirmed compound has no other candidate, whatever the tolerance says" with scenarios {
  with_tool(() => {
    write_compounds("IS1,2 A,3 IS2,8")
    write_peaks("x", "2,1000 3,7 3.5,15 8,900")
    write_verdicts("x,3.5,15,a")
    expect review("x.csv") == summary("1 run, 4 peaks: 3", unassigned: 1, verdicts: 1)
    expect table_rows() == "x,0,1000,15,900"
  })
}

test "a peak can be doubtful across a confirmed one, but isn't paired" with scenarios {
  with_tool(() => {
    (late, verdict, row) =
      each(("5.07", "5.07,12,B", "12,DOUBTFUL"), ("5.05", "5.04,11,C", "DOUBTFUL,11"))

    write_compounds(close_pair)
    write_peaks("across", "2,1000 5.04,11 {late},12 8,900")
    write_verdicts("across,{verdict}")
    expect review("across.csv") == summary("1 run, 4 peaks: 3", doubtful: 1, verdicts: 1)
    expect table_rows() == "across,0,1000,ND,{row},900"
  })
}

test "equal times reverse nothing, and settle no order" with scenarios {
  with_tool(() => {
    (listed, peaks, rows, cells) = each(
      ("B,5 C,5.08", "5.04,11 5.04,12", "x,5.04,11,C x,5.04,12,B", "12,11"),
      ("B,5 C,5.08", "5.04,11 5.04,12", "x,5.04,11,C", "12,11"),
      ("B,5 C,5", "4.98,11 5.02,12", "x,4.98,11,C x,5.02,12,B", "12,11"),
      ("B,5 C,5", "4.98,11 5.02,12", "x,4.98,11,B", "11,DOUBTFUL"),
      ("A,2", "2,11", "x,2,11,A", "11"),
    )

    write_compounds("IS1,2 {listed} IS2,8")
    write_peaks("x", "2,1000 {peaks} 8,900")
    write_verdicts(rows)
    expect review("x.csv").exit_code == 0
    expect table_rows() == "x,0,1000,{cells},900"
  })
}

test "a verdict finds a reference that's too small, or that has a twin" with scenarios {
  with_tool(() => {
    write_compounds("IS1,2 A,3 IS2,5 B,5.25 IS3,8")
    write_peaks("low", "2,1000 3,15 5.02,310 5.27,20 8,900")
    write_peaks("twin", "2,1000 3,16 5.02,600 5.25,950 8,900")
    write_verdicts("low,5.02,310,IS2 twin,5.25,950,B")
    expect review("low.csv twin.csv") == summary("2 runs, 10 peaks: 10", verdicts: 2)
    expect table_rows() == "low,0,1000,15,310,20,900 twin,0,1000,16,600,950,900"
    expect has_line("peaks.csv", "low,4,5.02,310,5,confirmed,IS2,")
  })
}

test "a confirmed reference is found whatever it looks like, and corrects the drift"
    with scenarios {
  with_tool(() => {
    write_compounds("IS1,2 A,2.3 B,5 IS2,8")
    write_peaks("x", "2,700 2.3,1500 5.15,20 8,900")
    write_verdicts("x,2.3,1500,IS1")
    expect review("x.csv") == summary("1 run, 4 peaks: 3", unassigned: 1, verdicts: 1)
    expect table_rows() == "x,0,1500,ND,20,900"
  })
}

test "references that agree with each other are lacking if they don't fit a confirmed one"
    with scenarios {
  with_tool(() => {
    write_compounds("IS1,2 IS2,3 IS3,4 IS4,9")
    write_peaks("x", "2,1000 3.3,900 4.3,800 9.3,700")
    write_verdicts("x,2,1000,IS1")
    expect review("x.csv").exit_code == 0
    expect table_rows() == "x,2,1000,U,U,700"
    expect read_file("out/report.txt")?.contains("IS2 (3) at 3.3 doesn't fit with the other")
      == true
  })
}

test "a reference's peak doesn't look like a neighbor that's confirmed at another" with scenarios {
  with_tool(() => {
    min_area = each("", "500")
    write_file(
      "known.csv",
      "name,time,reference,min_area\nIS1,2,yes,{min_area}\nA,2.3,,\nIS2,8,yes,",
    )
    write_peaks("x", "2.25,1000 2.5,600 8,900")
    write_verdicts("x,2.5,600,A")
    expect review("x.csv") == summary("1 run, 3 peaks: 3", verdicts: 1)
    expect table_rows() == "x,0,1000,600,900"
  })
}

test "a compound beside a confirmed reference isn't ND if an uncorrected peak could be it"
    with scenarios {
  with_tool(() => {
    (peak, rejection, cell) = each(
      ("2.25,15", "", "U"),
      ("2.250001,15", "", "ND"),
      ("2.25,15", "x,2.25,15,reject", "ND"),
      ("2.25,0", "", "ND"),
    )

    write_compounds("A,1.95 IS1,2 IS2,5 IS3,8")
    write_peaks("x", "2.2,1000 {peak} 8.2,900")
    write_verdicts("x,2.2,1000,IS1 {rejection}")
    expect review("x.csv").exit_code == 0
    expect table_rows() == "x,1,{cell},1000,U,900"
    expect read_file("out/report.txt")?.contains("reach") == false
  })
}

test "a lacking reference at a confirmed one's time has no area, and isn't ND" with scenarios {
  with_tool(() => {
    (peak, cell) = each(("", "U"), ("2.3,800", "U"), ("2,800", "DOUBTFUL"))
    write_compounds("IS1,2 IS2,2 IS3,8")
    write_peaks("x", "2,1000 8,900 {peak}")
    write_verdicts("x,2,1000,IS1")
    expect review("x.csv").exit_code == 0
    expect table_rows() == "x,1,1000,{cell},900"
  })
}

test "the report ends with the verdicts, in the ledger's order" with scenarios {
  with_tool(() => {
    write_three_runs()
    write_verdicts("a,12,800,reject a,3.01,15,reject b,7.7,3,reject a,5,20,")
    expect review("b.csv a.csv").stdout.ends_with("New unknowns: 0\nVerdicts: 3\n")
    expect read_file("out/report.txt")?.cut_text("New unknowns: 0\n\n").1 == """
      Verdicts: 3
        b, line 5: the peak at 7.7 is rejected.
        a, line 4: the peak at 3.01 is rejected.
        a, line 2: the peak at 12 is rejected.

      """
  })
}

test "a file with no verdict only adds an empty section" with scenarios {
  with_tool(() => {
    write_three_runs()
    write_verdicts("")
    plain = run_command("-c known.csv -o plain a.csv b.csv c.csv")
    expect review("a.csv b.csv c.csv").stdout == "{plain.stdout}Verdicts: 0\n"
    for name in ["table.csv", "peaks.csv", "compounds.csv"] {
      expect read_file("out/{name}") == read_file("plain/{name}")
    }
  })
}
