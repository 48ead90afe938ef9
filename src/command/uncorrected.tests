// What a run can't say where it lacks a reference, or beyond its references' reach.
import server/scenarios { read_file, run_command }
import /src/main { with_tool }
import ./helpers { summary, table_rows, three_references, write_compounds, write_peaks }

test "a lacking middle reference gives no false area and no false ND" with scenarios {
  with_tool(() => {
    (peaks, count, problem) = each(
      ("2,1000 3,15 5.02,3.1 6,20 8,900", 5, "is missing"),
      ("2,1000 3,15 5.02,600 5.25,950 6.2,20 8,900", 6, "could be at 5.02 or 5.25"),
      ("2,1000 3.05,15 6.12,20 8,900", 4, "is missing"),
    )

    write_compounds(three_references)
    write_peaks("x", peaks)
    printed = run_command("-c known.csv -o out x.csv")
    expect table_rows() == "x,1,1000,U,U,U,900"
    expect printed == summary("1 run, {count} peaks: 2", lacking: 1)

    effect = "The other references were used, which left {count - 2} peaks uncorrected."
    expect read_file("out/report.txt")?.contains("x: IS2 (5) {problem}. {effect}") == true
  })
}

test "a middle reference with just its min_area isn't lacking" with scenarios {
  with_tool(() => {
    write_compounds(three_references)
    write_peaks("x", "2,1000 3,15 5.02,500 6,20 8,900")
    expect run_command("-c known.csv -o out x.csv") == summary("1 run, 5 peaks: 5")
    expect table_rows() == "x,0,1000,15,500,20,900"
  })
}

test "the rest of a run that lacks a middle reference is still matched" with scenarios {
  with_tool(() => {
    write_compounds("E,1 {three_references} C,9 D,10 IS4,11 F,12")
    write_peaks("x", "1.1,7 2.1,1000 3.1,15 6.1,0 8.1,900 9.1,30 11.1,800 12.1,8")
    expect run_command("-c known.csv -o out x.csv") == summary("1 run, 8 peaks: 6", lacking: 1)
    expect table_rows() == "x,1,7,1000,U,U,U,900,30,ND,800,8"
    expect read_file("out/report.txt")?.contains("which left 1 peak uncorrected") == true
    expect read_file("out/peaks.csv") == """
      sample,line,time,area,corrected_time,status,compound,candidates
      x,2,1.1,7,1,measured,E,
      x,3,2.1,1000,2,measured,IS1,
      x,4,3.1,15,,uncorrected,,
      x,5,6.1,0,,zero_area,,
      x,6,8.1,900,8,measured,IS3,
      x,7,9.1,30,9,measured,C,
      x,8,11.1,800,11,measured,IS4,
      x,9,12.1,8,12,measured,F,

      """
  })
}

test "a found reference between two lacking ones is measured" with scenarios {
  with_tool(() => {
    write_compounds("{three_references} C,9 IS4,11 D,12 IS5,14")
    write_peaks("x", "2,1000 3,15 6,20 8,900 9,30 12,40 14,700")
    expect run_command("-c known.csv -o out x.csv") == summary("1 run, 7 peaks: 3", lacking: 1)
    expect table_rows() == "x,2,1000,U,U,U,900,U,U,U,700"
  })
}

test "drift isn't extended far beyond two close references" with scenarios {
  with_tool(() => {
    write_compounds("IS1,2 IS2,2.5 B,10")
    write_peaks("far", "2,1000 2.51,900 10,20")
    printed = run_command("-c known.csv -o out far.csv")
    expect table_rows() == "far,0,1000,900,U"
    expect printed == summary("1 run, 3 peaks: 2", lacking: 1)
    expect read_file("out/report.txt")?.contains(
      "  far: The references only reach from 1 to 3.5, and what lies beyond is uncorrected.\n"
    ) == true
  })
}

test "a compound at the very end of the references' reach is still measured" with scenarios {
  with_tool(() => {
    write_compounds("E,0.9 IS1,5 IS2,7 C,11 D,11.5")
    write_peaks("edge", "0.7,3 5,1000 7,900 11.03,20 11.5,30")
    printed = run_command("-c known.csv -o out edge.csv")
    expect table_rows() == "edge,0,U,1000,900,20,U"
    expect printed == summary("1 run, 5 peaks: 3", lacking: 1)
    expect read_file("out/peaks.csv") == """
      sample,line,time,area,corrected_time,status,compound,candidates
      edge,2,0.7,3,,uncorrected,,
      edge,3,5,1000,5,measured,IS1,
      edge,4,7,900,7,measured,IS2,
      edge,5,11.03,20,11.03,measured,C,
      edge,6,11.5,30,,uncorrected,,

      """
  })
}

test "a run is only listed for its reach if that leaves a cell or a peak uncorrected"
    with scenarios {
  with_tool(() => {
    (compound, peak, cell, lacking) = each(
      ("C,11", "11.1,20", "DOUBTFUL", 0),
      ("C,11", "11.100001,20", "ND", 1),
      ("C,11", "12,0", "ND", 0),
      ("C,11.000001", "11,20", "DOUBTFUL", 0),
      ("C,11.000001", "", "U", 1),
    )

    write_compounds("IS1,5 IS2,7 {compound}")
    write_peaks("x", "5,1000 7,900 {peak}")
    printed = run_command("-c known.csv -o out x.csv")
    expect table_rows() == "x,0,1000,900,{cell}"
    expect printed.stdout.contains("Runs lacking references: {lacking}\n")
  })
}
