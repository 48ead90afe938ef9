// Reading the options.
import server/scenarios { read_file, run_command, write_file }
import /src/main { with_tool }
import ./helpers { table_rows, write_compounds, write_peaks, write_three_runs, write_verdicts }

fn expect_repeat_refused(arguments: Str, option: Str) {
  refused = run_command(arguments)
  expect refused.exit_code == 2 and refused.stdout == ""
  expect refused.stderr.contains("{option} was given twice")
  expect read_file("out/peaks.csv") is none
}

test "the options change the windows" with scenarios {
  with_tool(() => {
    write_three_runs()
    expect run_command("-c known.csv -o out --drift 0.15 -t 0.01 b.csv c.csv").exit_code == 0
    expect read_file("out/table.csv")?.lines().last_items(2).join("\n") == """
      b,3,UNCORRECTED,UNCORRECTED,UNCORRECTED,UNCORRECTED,UNCORRECTED,UNCORRECTED,UNCORRECTED
      c,1,1002,DOUBTFUL,ND,ND,902,UNCORRECTED,UNCORRECTED
      """

    expect read_file("out/peaks.csv")?.contains("c,4,2.93,8,3.03,unassigned,,") == true
    option = each("-t 0", "--drift -1", "--stretch 51", "--min-runs 0")
    expect run_command("-c known.csv -o other {option} a.csv").exit_code == 2
  })
}

test "each window ends just where README.md, or its option, says" with scenarios {
  with_tool(() => {
    (options, peaks, row) = each(
      ("", "2,900 3.05,15 4,800", "0,900,15,800"),
      ("", "2,900 3.050001,15 4,800", "0,900,DOUBTFUL,800"),
      ("", "2.5,900 4.5,800", "0,900,ND,800"),
      ("", "2.5,900 4.500001,800", "1,900,U,U"),
      ("", "2,900 4.2,800", "0,900,ND,800"),
      ("", "2,900 4.200001,800", "2,U,U,U"),
      ("--stretch 20", "2,900 4.4,800", "0,900,ND,800"),
      ("--stretch 20", "2,900 4.400001,800", "2,U,U,U"),
    )

    write_compounds("IS1,2 A,3 IS2,4")
    write_peaks("x", peaks)
    expect run_command("-c known.csv -o out {options} x.csv").exit_code == 0
    expect table_rows() == "x,{row}"
  })
}

test "the limit for noise has to be a number above 0" with scenarios {
  with_tool(() => {
    write_three_runs()
    limit = each("0", "-0", "0.0e3", "-5", "some", "1,200", "nan", "inf", "1e999", "")
    refused = run_command("-c known.csv -o out --noise={limit} a.csv")
    expect refused.exit_code == 2 and refused.stdout == "" and refused.stderr.contains("--noise")
    expect read_file("out/peaks.csv") is none
  })
}

test "a second file of verdicts is refused, and doesn't replace the first" with scenarios {
  with_tool(() => {
    write_compounds("IS1,2 A,3 B,5 IS2,8")
    write_peaks("a", "2,1000 3,15 5,20 8,900")
    write_file("v1.csv", "sample,time,area,verdict\na,3,15,reject\n")
    write_file("v2.csv", "sample,time,area,verdict\na,5,20,reject\n")
    expect_repeat_refused(
      "-c known.csv -o out --verdicts v1.csv --verdicts v2.csv a.csv",
      "--verdicts",
    )
    expect_repeat_refused("-c known.csv -o out -t 0.02 --tolerance 0.05 a.csv", "--tolerance")
  })
}

test "any option that's given twice is refused, in any spelling, even with one value"
    with scenarios {
  with_tool(() => {
    write_three_runs()
    (name, letter, value) = each(
      ("--compounds", "-c", "known.csv"),
      ("--out", "-o", "out"),
      ("--verdicts", "", "verdicts.csv"),
      ("--tolerance", "-t", "0.05"),
      ("--drift", "", "0.5"),
      ("--stretch", "", "10"),
      ("--min-runs", "", "2"),
      ("--noise", "", "50"),
    )

    write_verdicts("")
    var spellings: List<Text> = ["{name} {value}", "{name}={value}"]
    if not letter.is_empty() { spellings.extend(["{letter} {value}", "{letter}{value}"]) }
    others = ["-c known.csv", "-o out"].filter(other => other != "{letter} {value}").join(" ")
    for first in spellings {
      for second in spellings {
        expect_repeat_refused("{first} {others} a.csv {second}", name)
      }
    }
  })
}
