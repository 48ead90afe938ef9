// Setting small peaks aside with --noise.
import server/scenarios { read_file, run_command, write_file }
import /src/main { with_tool }
import ./helpers {
  close_pair, has_line, review, summary, table_rows, write_compounds, write_peaks, write_three_runs,
  write_verdicts,
}

// The references have no min_area, so only --noise keeps a small peak from being taken for one.
const without_min_areas = "name,time,reference,min_area\nIS1,2,yes,\nA,3,no,\nB,5,no,\nIS2,8,yes,\n"

test "noise that recurs only becomes an unknown without the option" with scenarios {
  with_tool(() => {
    write_file("known.csv", without_min_areas)
    write_peaks("one", "2,1000 3,150 4,7 6.5,80 8,900")
    write_peaks("two", "2.1,1010 4.1,9 5.1,200 6.6,90 8.1,905")
    expect run_command("-c known.csv -o out --noise 50 one.csv two.csv")
      == summary("2 runs, 10 peaks: 8", new_unknowns: 1, noise: 2)
    expect has_line("table.csv", "sample,references_lacking,IS1,A,B,unknown_6.5,IS2")
    expect table_rows() == "one,0,1000,150,ND,80,900 two,0,1010,ND,200,90,905"
    expect has_line("peaks.csv", "two,3,4.1,9,4,noise,,")

    expect run_command("-c known.csv -o plain one.csv two.csv")
      == summary("2 runs, 10 peaks: 10", new_unknowns: 2)
  })
}

test "noise is above 0 and below the limit, compared as numbers" with scenarios {
  with_tool(() => {
    write_file("known.csv", without_min_areas)
    write_peaks("edge", "2,1000 3,5e1 3.5,49.99 4,0 4.5,50 8,900")
    expect run_command("-c known.csv -o out --noise {each("50", "5e1", "050.0")} edge.csv")
      == summary("1 run, 6 peaks: 3", unassigned: 1, noise: 1)
    expect table_rows() == "edge,0,1000,5e1,ND,900"
    expect has_line("peaks.csv", "edge,4,3.5,49.99,3.5,noise,,")
    expect has_line("peaks.csv", "edge,5,4,0,4,zero_area,,")
    expect has_line("peaks.csv", "edge,6,4.5,50,4.5,unassigned,,")
  })
}

test "noise doesn't compete with a larger peak" with scenarios {
  with_tool(() => {
    write_file("known.csv", without_min_areas)
    write_peaks("beside", "2,1000 2.98,4 3.03,150 5,200 8,900")
    expect run_command("-c known.csv -o out --noise 12.5 beside.csv")
      == summary("1 run, 5 peaks: 4", noise: 1)
    expect table_rows() == "beside,0,1000,150,200,900"
    expect has_line("peaks.csv", "beside,3,2.98,4,2.98,noise,,")
  })
}

test "noise doesn't crowd a reference, and isn't taken for one" with scenarios {
  with_tool(() => {
    write_file("known.csv", without_min_areas)
    write_peaks("crowded", "2,1000 2.2,3 3,150 8,900")
    write_peaks("faint", "2,1000 3,150 4,6 8,20")
    expect run_command("-c known.csv -o out --noise 50 crowded.csv faint.csv")
      == summary("2 runs, 8 peaks: 4", lacking: 1, noise: 3)
    expect table_rows() == "crowded,0,1000,150,ND,900 faint,1,1000,U,U,U"
    expect has_line("peaks.csv", "faint,5,8,20,,noise,,")
    expect has_line(
      "report.txt",
      "  faint: IS2 (8) is missing. The other references were used, which left 1 peak uncorrected.",
    )
  })
}

test "noise beyond the references' reach doesn't get its run listed" with scenarios {
  with_tool(() => {
    write_file("known.csv", without_min_areas)
    write_peaks("late", "2,1000 3,150 8,900 25,5")
    expect run_command("-c known.csv -o out --noise 50 late.csv")
      == summary("1 run, 4 peaks: 3", noise: 1)
    expect has_line("peaks.csv", "late,5,25,5,,noise,,")
  })
}

test "noise is counted before the verdicts, and isn't listed" with scenarios {
  with_tool(() => {
    write_file("known.csv", without_min_areas)
    write_peaks("one", "2,1000 3,150 4,7 5.07,200 8,900")
    write_verdicts("one,5.07,200,B")
    expect review("--noise 50 one.csv") == summary("1 run, 5 peaks: 4", noise: 1, verdicts: 1)
    expect read_file("out/report.txt")?.cut_text("New unknowns: 0\n\n").1 == """
      Noise peaks: 1

      Cells that only noise could fill: 0

      Verdicts: 1
        one, line 5: the peak at 5.07 is confirmed as B.

      """
  })
}

test "noise that could cover two compounds is unresolved, but changes only an ND" with scenarios {
  with_tool(() => {
    (others, cells, candidates) = each(
      ("", "UNRESOLVED,UNRESOLVED", "B | C"),
      ("4.91,6 5.17,6", "UNRESOLVED,UNRESOLVED", "B | C"),
      ("4.96,60", "60,DOUBTFUL", "C"),
      ("4.92,60", "DOUBTFUL,DOUBTFUL", "C"),
      ("5,60", "UNRESOLVED,UNRESOLVED", ""),
      ("5,60 5.08,70", "60,70", ""),
    )

    write_compounds("IS1,2 B,5 C,5.08 IS2,8")
    write_peaks("x", "2,1000 5.04,7 8,900 {others}")
    expect run_command("-c known.csv -o out --noise 50 x.csv").exit_code == 0
    expect table_rows() == "x,0,1000,{cells},900"
    expect has_line("peaks.csv", "x,3,5.04,7,5.04,noise,,{candidates}")
  })
}

test "noise at either side of an uncorrected stretch's edge gives no false ND" with scenarios {
  with_tool(() => {
    (peaks, cell) = each(
      ("2.25,15", "U"),
      ("2.250001,15", "ND"),
      ("2.15,15", "DOUBTFUL"),
      ("2.15,15 2.25,15", "U"),
    )

    write_compounds("A,1.95 IS1,2 B,2.04 IS2,5 IS3,8")
    write_peaks("x", "2.2,1000 {peaks} 8.2,900")
    write_verdicts("x,2.2,1000,IS1")
    expect review("--noise 50 x.csv").exit_code == 0
    expect table_rows() == "x,1,{cell},1000,U,U,900"
  })
}

test "a limit that no peak is below only adds two counts of 0" with scenarios {
  with_tool(() => {
    write_three_runs()
    plain = run_command("-c known.csv -o plain a.csv b.csv c.csv")
    expect run_command("-c known.csv -o out --noise 3 a.csv b.csv c.csv").stdout
      == "{plain.stdout}Noise peaks: 0\nCells that only noise could fill: 0\n"
    expect read_file("out/report.txt") == read_file("plain/report.txt")
      .map(text => "{text}\nNoise peaks: 0\n\nCells that only noise could fill: 0\n")
    for name in ["table.csv", "peaks.csv", "compounds.csv"] {
      expect read_file("out/{name}") == read_file("plain/{name}")
    }
  })
}

test "a compound that only noise could be is doubtful, until the noise is rejected" with scenarios {
  with_tool(() => {
    (time, verdict, cell, ending) = each(
      ("3", "", "DOUBTFUL", "noise,,A"),
      ("2.9", "", "DOUBTFUL", "noise,,A"),
      ("3.1", "mixed", "DOUBTFUL", "noise,,A"),
      ("3.100001", "", "ND", "noise,,"),
      ("3", "reject", "ND", "rejected,,"),
    )

    write_file("known.csv", without_min_areas)
    write_peaks("x", "2,1000 {time},7 8,900")
    write_verdicts("x,{time},7,{verdict}")
    printed = review("--noise 50 x.csv").stdout
    expect table_rows() == "x,0,1000,{cell},ND,900"
    expect has_line("peaks.csv", "x,3,{time},7,{time},{ending}")
    expect printed.contains("Doubtful matches: 0\n")
    expect printed.contains("only noise could fill: {if cell == "ND" { 0 } else { 1 }}\n")
  })
}

test "each cell that only noise could fill is reported, with its peaks" with scenarios {
  with_tool(() => {
    write_compounds(close_pair)
    write_peaks("trace", "2,1000 3,7 8,900")
    write_peaks("several", "2,1000 2.98,6 3.02,9 5.04,8 7,3 8,900")
    write_peaks("beside", "2,1000 3,150 3.02,7 8,900")
    printed = run_command("-c known.csv -o out --noise 50 trace.csv several.csv beside.csv")
    expect printed == summary("3 runs, 13 peaks: 7", noise: 6, noisy_cells: 4)
    expect read_file("out/report.txt")?.cut_text("New unknowns: 0\n\n").1 == """
      Noise peaks: 6

      Cells that only noise could fill: 4
        trace: A (3) could be the noise at 3 (line 3).
        several: A (3) could be the noise at 2.98 (line 3) or 3.02 (line 4).
        several: B (5) could be the noise at 5.04 (line 5).
        several: C (5.08) could be the noise at 5.04 (line 5).

      """
  })
}

test "a verdict on a small peak is obeyed, even as a reference" with scenarios {
  with_tool(() => {
    write_file("known.csv", without_min_areas)
    write_peaks("x", "2,1000 3,7 4,8 5,9 8,20")
    write_verdicts("x,3,7,A x,4,8,mixed x,5,9,reject x,8,20,IS2")
    expect review("--noise 50 x.csv") == summary("1 run, 5 peaks: 3", noise: 1, verdicts: 4)
    expect table_rows() == "x,0,1000,7,ND,20"
    expect has_line("peaks.csv", "x,3,3,7,3,confirmed,A,")
    expect has_line("peaks.csv", "x,4,4,8,4,noise,,")
    expect has_line("peaks.csv", "x,5,5,9,5,rejected,,")
  })
}
