// Giving a column to a peak that recurs.
import server/scenarios { read_file, run_command, write_file }
import /src/main { with_tool }
import ./helpers {
  review, summary, table_rows, three_references, write_compounds, write_peaks, write_verdicts,
}

test "a recurring unknown gets a column, which the next batch keeps" with scenarios {
  with_tool(() => {
    write_file("one.csv", "name,time,reference,min_area\n\"IS, d8\",2,yes,5e2\n")
    write_file("x.csv", "time,area\n2,900\n4.5,11\n")
    write_file("y.csv", "time,area\n2.3,901\n4.81,12\n6,1\n")
    write_file("z.csv", "time,area\n1.8,902\n4.33,13\n")
    header = `sample,references_lacking,"IS, d8",unknown_4.5`

    expect run_command("-c one.csv -o first x.csv y.csv").exit_code == 0
    expect read_file("first/table.csv") == "{header}\nx,0,900,11\ny,0,901,12\n"
    expect read_file("first/compounds.csv")
      == "name,time,reference,min_area\n\"IS, d8\",2,yes,5e2\nunknown_4.5,4.5,no,\n"

    expect run_command("-c first/compounds.csv -o second z.csv").exit_code == 0
    expect read_file("second/table.csv") == "{header}\nz,0,902,13\n"
    expect read_file("second/compounds.csv") == read_file("first/compounds.csv")

    expect run_command("-c one.csv -o third --min-runs 3 x.csv y.csv").exit_code == 0
    expect read_file("third/table.csv")?.contains("unknown") == false
  })
}

test "the order of the files only changes the order of the rows" with scenarios {
  with_tool(() => {
    write_compounds("IS,2")
    write_peaks("x", "2,900 4.53,11 6,21")
    write_peaks("y", "2.3,901 4.8,12")
    write_peaks("z", "1.8,902 4.31,13 5.82,23")
    rows = Map.of_pairs([("x", "x,0,900,11,21"), ("y", "y,0,901,12,ND"), ("z", "z,0,902,13,23")])
    order = each("x y z", "x z y", "y x z", "y z x", "z x y", "z y x").words().list()
    files = order.map(sample => "{sample}.csv").join(" ")
    expect run_command("-c known.csv -o out {files}").exit_code == 0
    expect read_file("out/table.csv")?.lines()[0]
      == "sample,references_lacking,IS,unknown_4.51,unknown_6"
    expect table_rows() == order.map(sample => rows[sample]).join(" ")
  })
}

test "by default, two runs only make an unknown in a batch of up to forty" with scenarios {
  with_tool(() => {
    (count, new_unknowns) = each((40, 1), (41, 0))
    write_compounds("IS,2")
    for at in 0..count {
      write_peaks("x{at}", if at < 2 { "2,900 5,15" } else { "2,900" })
    }

    files = List.filled_by(count, at => "x{at}.csv").join(" ")
    expect run_command("-c known.csv -o out {files}").stdout.ends_with("unknowns: {new_unknowns}\n")
  })
}

test "a new unknown keeps its column even if it costs the runs that it came from" with scenarios {
  with_tool(() => {
    // By IS2's drift, the peak that was taken for IS1 is nearer to the unknown that follows it.
    write_file("known.csv", "name,time,reference,min_area\nIS1,2,yes,\nIS2,8,yes,500\n")
    write_peaks("x", "2.4,1000 2.8,15 8,900")
    write_peaks("y", "2.4,1001 2.8,16 8,901")
    expect run_command("-c known.csv -o out x.csv y.csv").exit_code == 0
    expect table_rows() == "x,1,U,U,900 y,1,U,U,901"
    expect read_file("out/table.csv")?.contains(",IS1,unknown_2.429,IS2\n") == true
  })
}

test "a peak beside a lacking middle reference doesn't count toward an unknown" with scenarios {
  with_tool(() => {
    write_compounds(three_references)
    write_peaks("x", "2,1000 4,11 5,950 8,900")
    write_peaks("y", "2,1001 4,12 8,901")
    write_peaks("z", "2,1002 4,13 8,902")
    expect run_command("-c known.csv -o out x.csv y.csv z.csv")
      == summary("3 runs, 10 peaks: 7", lacking: 2, unassigned: 1)
    expect table_rows() == "x,0,1000,ND,950,ND,900 y,1,1001,U,U,U,901 z,1,1002,U,U,U,902"
  })
}

test "other runs' unknown is uncorrected beside a lacking middle reference" with scenarios {
  with_tool(() => {
    write_compounds(three_references)
    write_peaks("x", "2,1000 4,11 5,950 8,900")
    write_peaks("y", "2,1001 4,12 8,901")
    write_peaks("w", "2,1003 4,14 5,953 8,903")
    expect run_command("-c known.csv -o out x.csv y.csv w.csv")
      == summary("3 runs, 11 peaks: 10", lacking: 1, new_unknowns: 1)
    expect read_file("out/table.csv")?.contains(",A,unknown_4,IS2,") == true
    expect table_rows()
      == "x,0,1000,ND,11,950,ND,900 y,1,1001,U,U,U,U,901 w,0,1003,ND,14,953,ND,903"
  })
}

test "a confirmed peak doesn't count toward an unknown, but one beside it does" with scenarios {
  with_tool(() => {
    write_compounds("IS1,2 A,3 IS2,8")
    write_peaks("x", "2,1000 2.7,15 3.02,7 8,900")
    write_peaks("y", "2,1001 2.7,16 3.02,8 8,901")
    write_verdicts("x,2.7,15,A y,2.7,16,A")
    expect review("x.csv y.csv").exit_code == 0
    expect read_file("out/table.csv")?.contains(",IS1,A,unknown_3.02,IS2\n") == true
    expect table_rows() == "x,0,1000,15,7,900 y,0,1001,16,8,901"
  })
}
