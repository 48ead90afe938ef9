// Reading the files, and refusing a bad one.
import server/scenarios { run_command, write_file }
import /src/main { with_tool }
import ./helpers { expect_refusal, summary, table_rows, write_peaks, write_three_runs }

test "bad input is refused, and nothing is written" with scenarios {
  with_tool(() => {
    write_three_runs()
    write_file("bad.csv", "time,area\n1,2\n3,-4\n")
    expect_refusal("a.csv x.csv", "x.csv: no such file or folder")
    expect_refusal("a.csv ./a.csv", `./a.csv: there's already a sample called "a"`)
    expect_refusal(
      "a.csv bad.csv",
      `bad.csv: line 3: area is "-4", but has to be a number of 0 or more`,
    )
  })
}

test "a list with a misspelled min_area heading is refused" with scenarios {
  with_tool(() => {
    write_file(
      "known.csv",
      "name,time,reference,Min Area\nIS1,2,yes,500\nIS2,8,yes,500\nA,3,no,\nB,5,no,\n",
    )
    write_peaks("a", "2,1000 3,15 5,20 8.4,3")
    expect_refusal(
      "a.csv",
      `known.csv: line 1: the header has "Min Area", but no "min_area" column`,
    )
  })
}

test "a list that has min_area can have another heading about areas" with scenarios {
  with_tool(() => {
    write_file(
      "known.csv",
      "name,time,reference,min_area,Typical Area\nIS1,2,yes,500,100\nIS2,8,yes,500,100\nA,3,no,,100\nB,5,no,,100\n",
    )
    write_peaks("a", "2,1000 3,15 5,20 8.4,3")
    expect run_command("-c known.csv -o out a.csv") == summary("1 run, 4 peaks: 1", lacking: 1)
    expect table_rows() == "a,1,1000,U,U,U"
  })
}
