// Peaks that could cover two compounds.
import server/scenarios { read_file, run_command, write_file }
import /src/main { with_tool }
import ./helpers { table_rows, write_compounds, write_peaks }

test "a doubtful peak on either side doesn't hide that a compound is in a merged one"
    with scenarios {
  with_tool(() => {
    (doubtful_time, doubtful_compound) = each(("5.17", "B"), ("4.91", "A"))
    write_compounds("IS1,2 A,5 B,5.08 IS2,8")
    write_peaks("x", "2,1000 5.04,55 {doubtful_time},7 8,900")
    expect run_command("-c known.csv -o out x.csv").exit_code == 0
    expect table_rows() == "x,0,1000,UNRESOLVED,UNRESOLVED,900"
    expect read_file("out/peaks.csv")?.contains(",doubtful,,{doubtful_compound}\n") == true
  })
}

test "a compound at a reference's very time is unresolved, whichever is listed first"
    with scenarios {
  with_tool(() => {
    rows = each("IS1,2,yes\nA,2,no", "A,2,no\nIS1,2,yes")
    write_file("known.csv", "name,time,reference\n{rows}\nB,3,no\nIS2,8,yes\n")
    write_peaks("x", "2,1500 3,20 8,900")
    expect run_command("-c known.csv -o out x.csv").exit_code == 0
    expect table_rows() == "x,0,UNRESOLVED,UNRESOLVED,20,900"
  })
}

test "an unknown that other runs show beside a compound isn't measured as part of it"
    with scenarios {
  with_tool(() => {
    write_file("one.csv", "name,time,reference\nIS,2,yes\nA,5,\n")
    write_file("x.csv", "time,area\n2,900\n5,10\n5.08,1\n")
    write_file("y.csv", "time,area\n2,901\n5,20\n5.08,2\n")
    write_file("z.csv", "time,area\n2,902\n5.01,33\n")
    expect run_command("-c one.csv -o apart x.csv y.csv z.csv").exit_code == 0
    expect read_file("apart/table.csv") == """
      sample,references_lacking,IS,A,unknown_5.08
      x,0,900,10,1
      y,0,901,20,2
      z,0,902,UNRESOLVED,UNRESOLVED

      """

    // With a wider tolerance, either peak could be A.
    expect run_command("-c one.csv -o close -t 0.1 x.csv y.csv z.csv").exit_code == 0
    expect read_file("close/table.csv")?.count("UNRESOLVED") == 6
  })
}

test "a reference that could cover an uncorrected compound is unresolved" with scenarios {
  with_tool(() => {
    (last, last_cell) = each(("", ""), ("IS3,8", ",900"))
    write_compounds("IS1,2 A,2.08 B,3 IS2,5 {last}")
    write_peaks("x", "2,1000 2.08,15 8,900")
    expect run_command("-c known.csv -o out x.csv").exit_code == 0
    expect table_rows() == "x,1,UNRESOLVED,UNRESOLVED,U,U{last_cell}"
  })
}
