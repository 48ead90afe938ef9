// No peak is measured as an unknown while it has a rival.
import server/scenarios { read_file, run_command }
import /src/main { with_tool }
import ./helpers {
  has_line, review, summary, table_rows, write_compounds, write_peaks, write_verdicts,
}

test "two stray peaks don't split a steady unknown between two columns" with scenarios {
  with_tool(() => {
    (listed, new_unknowns) = each(("", 2), ("unknown_6.5,6.5", 1))
    write_compounds("IS1,2 {listed} IS2,8")
    write_peaks("a", "2,1000 6.48,5 6.5,800 8,900")
    write_peaks("b", "2,1000 6.5,810 6.52,6 8,900")
    printed = run_command("-c known.csv -o out a.csv b.csv")
    expect table_rows() == "a,0,1000,UNRESOLVED,UNRESOLVED,900 b,0,1000,UNRESOLVED,UNRESOLVED,900"
    expect printed == summary("2 runs, 8 peaks: 4", new_unknowns: new_unknowns, merged: 4)
  })
}

test "a one-off peak doesn't take an unknown's cell" with scenarios {
  with_tool(() => {
    write_compounds("IS1,2 IS2,8")
    write_peaks("a", "2,1000 6.45,5 6.501,800 8,900")
    write_peaks("b", "2,1000 6.5,790 8,900")
    printed = run_command("-c known.csv -o out a.csv b.csv")
    expect table_rows() == "a,0,1000,DOUBTFUL,900 b,0,1000,790,900"
    expect printed == summary("2 runs, 7 peaks: 5", new_unknowns: 1, doubtful: 2)
    expect has_line("peaks.csv", "a,3,6.45,5,6.45,doubtful,,unknown_6.45")
    expect has_line("peaks.csv", "a,4,6.501,800,6.501,doubtful,,unknown_6.45")
  })
}

test "only an unknown has rivals, and only as far as twice the tolerance" with scenarios {
  with_tool(() => {
    write_compounds(
      "IS1,2 IS2,8 A,3 B,3.04 unknown_4,4 unknown_4.08,4.08 C,5 unknown_5.08,5.08 unknown_6.5,6.5"
    )
    write_peaks("edge", "2,1000 6.5,800 6.6,5 8,900")
    write_peaks(
      "clear",
      "2,1000 3,10 3.04,20 3.12,4 4,30 4.08,40 5.04,50 5.09,60 6.399,5 6.5,800 8,900",
    )
    printed = run_command("-c known.csv -o out edge.csv clear.csv")
    expect table_rows()
      == "edge,0,1000,ND,ND,ND,ND,ND,ND,DOUBTFUL,900 clear,0,1000,10,20,30,40,50,60,800,900"
    expect printed == summary("2 runs, 15 peaks: 11", unassigned: 2, doubtful: 2)
    expect has_line("peaks.csv", "clear,5,3.12,4,3.12,unassigned,,")
    expect has_line("peaks.csv", "clear,10,6.399,5,6.399,unassigned,,")
  })
}

test "only an open peak is a rival, and a confirmed peak has none" with scenarios {
  with_tool(() => {
    (area, options, verdict, cells) = each(
      (5, "", "", "DOUBTFUL,ND"),
      (5, "", "x,6.58,5,mixed", "DOUBTFUL,ND"),
      (5, "", "x,6.5,800,mixed", "DOUBTFUL,ND"),
      (0, "", "", "800,ND"),
      (5, "--noise 50", "", "800,ND"),
      (5, "", "x,6.58,5,reject", "800,ND"),
      (5, "", "x,6.58,5,A", "800,5"),
      (5, "", "x,6.5,800,unknown_6.5", "800,ND"),
    )

    write_compounds("IS1,2 unknown_6.5,6.5 A,7 IS2,8")
    write_peaks("x", "2,1000 6.5,800 6.58,{area} 8,900")
    write_verdicts(verdict)
    expect review("{options} x.csv").exit_code == 0
    expect table_rows() == "x,0,1000,{cells},900"
  })
}

test "a verdict on one of two close unknowns lets the other be measured" with scenarios {
  with_tool(() => {
    write_compounds("IS1,2 unknown_6.48,6.48 unknown_6.5,6.5 IS2,8")
    write_peaks("x", "2,1000 6.48,5 6.5,800 8,900")
    write_verdicts(each("x,6.48,5,unknown_6.48", "x,6.5,800,unknown_6.5"))
    expect review("x.csv").exit_code == 0
    expect table_rows() == "x,0,1000,5,800,900"
  })
}

test "a rival doesn't change which unknowns are discovered" with scenarios {
  with_tool(() => {
    // The peak at 2.06 has a rival, but it's still the listed unknown's, so it's no new one.
    write_compounds("IS1,2 unknown_2.02,2.02 IS2,8")
    for sample in ["a", "b"] { write_peaks(sample, "1.99,5 2,1000 2.06,80 2.11,6 8,900") }
    expect run_command("-c known.csv -o out a.csv b.csv").exit_code == 0
    expect has_line(
      "table.csv",
      "sample,references_lacking,unknown_1.99,IS1,unknown_2.02,unknown_2.11,IS2",
    )
  })
}

test "beside a reference or a confirmed compound, no peak is a rival, so an unknown can be split"
    with scenarios {
  with_tool(() => {
    (listed, peak, rows, first) =
      each(("IS1,2", "", "", ""), ("IS1,1 A,2", "1,700", "a,2,1000,A b,2,1000,A", "700,"))

    write_compounds("{listed} IS2,8")
    write_peaks("a", "{peak} 1.96,5 1.97,80 2,1000 8,900")
    write_peaks("b", "{peak} 1.97,81 1.98,6 2,1000 8,900")
    write_verdicts(rows)
    expect review("a.csv b.csv").exit_code == 0
    expect read_file("out/table.csv")?.contains(",unknown_1.96,unknown_1.97,") == true
    expect table_rows() == "a,0,{first}5,80,1000,900 b,0,{first}81,6,1000,900"
  })
}
