// These tests check all that a command prints and saves, byte for byte.
import server/scenarios { CommandResult, read_file, run_command, write_file }
import /src/main { with_tool }

const result_names: List<Text> = ["table.csv", "peaks.csv", "report.txt", "compounds.csv"]

const known = """
  name,time,reference,min_area
  IS1,2,yes,500
  A,3,no,
  B,5,no,
  C,5.08,no,
  IS2,8,yes,500

  """

test "--tolerance narrows both how far a peak may be and what could hide in it" with scenarios {
  with_tool(() => {
    write_file("known.csv", known)
    write_file("apart.csv", "time,area\n2,1000\n3.02,15\n5,20\n8,900\n")
    write_file("between.csv", "time,area\n2,1000\n3.03,15\n5.04,55\n8,900\n")
    printed =
      run_command("--compounds known.csv --out results --tolerance 0.02 apart.csv between.csv")

    expect printed.exit_code == 0 and printed.stderr == ""
    expect printed.stdout == """
      2 runs, 8 peaks: 6 measured, 0 not assigned to any compound
      Runs lacking references: 0
      Merged peaks, left unresolved: 1
      Doubtful matches: 1
      New unknowns: 0

      """

    expect read_file("results/table.csv") == """
      sample,references_lacking,IS1,A,B,C,IS2
      apart,0,1000,15,20,ND,900
      between,0,1000,DOUBTFUL,UNRESOLVED,UNRESOLVED,900

      """

    expect read_file("results/peaks.csv") == """
      sample,line,time,area,corrected_time,status,compound,candidates
      apart,2,2,1000,2,measured,IS1,
      apart,3,3.02,15,3.02,measured,A,
      apart,4,5,20,5,measured,B,
      apart,5,8,900,8,measured,IS2,
      between,2,2,1000,2,measured,IS1,
      between,3,3.03,15,3.03,doubtful,,A
      between,4,5.04,55,5.04,unresolved,,B | C
      between,5,8,900,8,measured,IS2,

      """

    expect read_file("results/report.txt") == """
      2 runs, 8 peaks: 6 measured, 0 not assigned to any compound

      Runs lacking references: 0

      Merged peaks, left unresolved: 1
        between, line 4: the peak at 5.04 (corrected to 5.04) could cover B (5) and C (5.08).

      Doubtful matches: 1
        between, line 3: the peak at 3.03 (corrected to 3.03) could be A (3).

      New unknowns: 0

      """

    expect read_file("results/compounds.csv") == known
  })
}

test "--drift and --stretch decide which runs have their references" with scenarios {
  with_tool(() => {
    write_file("known.csv", known)
    write_file("late.csv", "time,area\n2.8,1000\n3.8,15\n8.8,900\n")
    write_file("long.csv", "time,area\n2,1000\n3,15\n8.13,900\n")
    printed =
      run_command("--compounds known.csv --out results --drift 0.8 --stretch 2 late.csv long.csv")

    expect printed.exit_code == 0 and printed.stderr == ""
    expect printed.stdout == """
      2 runs, 6 peaks: 3 measured, 0 not assigned to any compound
      Runs lacking references: 1
      Merged peaks, left unresolved: 0
      Doubtful matches: 0
      New unknowns: 0

      """

    expect read_file("results/table.csv") == """
      sample,references_lacking,IS1,A,B,C,IS2
      late,0,1000,15,ND,ND,900
      long,2,UNCORRECTED,UNCORRECTED,UNCORRECTED,UNCORRECTED,UNCORRECTED

      """

    expect read_file("results/peaks.csv") == """
      sample,line,time,area,corrected_time,status,compound,candidates
      late,2,2.8,1000,2,measured,IS1,
      late,3,3.8,15,3,measured,A,
      late,4,8.8,900,8,measured,IS2,
      long,2,2,1000,,uncorrected,,
      long,3,3,15,,uncorrected,,
      long,4,8.13,900,,uncorrected,,

      """

    expect read_file("results/report.txt") == """
      2 runs, 6 peaks: 3 measured, 0 not assigned to any compound

      Runs lacking references: 1
        long: IS1 (2) at 2 doesn't fit with the other references; IS2 (8) at 8.13 doesn't fit with the other references. Nothing was matched.

      Merged peaks, left unresolved: 0

      Doubtful matches: 0

      New unknowns: 0

      """

    expect read_file("results/compounds.csv") == known
  })
}

test "--min-runs decides which recurring peaks get a column" with scenarios {
  with_tool(() => {
    write_file("known.csv", known)
    write_file("a.csv", "time,area\n2,1000\n4,11\n6.5,21\n8,900\n")
    write_file("b.csv", "time,area\n2,1001\n4.01,12\n6.5,22\n8,901\n")
    write_file("c.csv", "time,area\n2,1002\n4.02,13\n8,902\n")
    printed = run_command("--compounds known.csv --out results --min-runs 3 a.csv b.csv c.csv")

    expect printed.exit_code == 0 and printed.stderr == ""
    expect printed.stdout == """
      3 runs, 11 peaks: 9 measured, 2 not assigned to any compound
      Runs lacking references: 0
      Merged peaks, left unresolved: 0
      Doubtful matches: 0
      New unknowns: 1

      """

    expect read_file("results/table.csv") == """
      sample,references_lacking,IS1,A,unknown_4.01,B,C,IS2
      a,0,1000,ND,11,ND,ND,900
      b,0,1001,ND,12,ND,ND,901
      c,0,1002,ND,13,ND,ND,902

      """

    expect read_file("results/peaks.csv") == """
      sample,line,time,area,corrected_time,status,compound,candidates
      a,2,2,1000,2,measured,IS1,
      a,3,4,11,4,measured,unknown_4.01,
      a,4,6.5,21,6.5,unassigned,,
      a,5,8,900,8,measured,IS2,
      b,2,2,1001,2,measured,IS1,
      b,3,4.01,12,4.01,measured,unknown_4.01,
      b,4,6.5,22,6.5,unassigned,,
      b,5,8,901,8,measured,IS2,
      c,2,2,1002,2,measured,IS1,
      c,3,4.02,13,4.02,measured,unknown_4.01,
      c,4,8,902,8,measured,IS2,

      """

    expect read_file("results/report.txt") == """
      3 runs, 11 peaks: 9 measured, 2 not assigned to any compound

      Runs lacking references: 0

      Merged peaks, left unresolved: 0

      Doubtful matches: 0

      New unknowns: 1
        unknown_4.01 (4.01)

      """

    expect read_file("results/compounds.csv")
      == known.replace("B,5,", "unknown_4.01,4.01,no,\nB,5,")
  })
}

test "verdicts on small peaks are obeyed, and noise is no rival" with scenarios {
  with_tool(() => {
    listed = known.replace("C,5.08", "unknown_6.5,6.5")
    write_file("known.csv", listed)
    write_file("small.csv", "time,area\n2,1000\n3,7\n5,9\n6.5,800\n6.58,5\n8,900\n")
    write_file("verdicts.csv", "sample,time,area,verdict\nsmall,3,7,A\nsmall,5,9,reject\n")
    printed = run_command(
      "--compounds known.csv --out results --verdicts verdicts.csv --noise 50 small.csv"
    )

    expect printed.exit_code == 0 and printed.stderr == ""
    expect printed.stdout == """
      1 run, 6 peaks: 4 measured, 0 not assigned to any compound
      Runs lacking references: 0
      Merged peaks, left unresolved: 0
      Doubtful matches: 0
      New unknowns: 0
      Noise peaks: 1
      Cells that only noise could fill: 0
      Verdicts: 2

      """

    expect read_file("results/table.csv") == """
      sample,references_lacking,IS1,A,B,unknown_6.5,IS2
      small,0,1000,7,ND,800,900

      """

    expect read_file("results/peaks.csv") == """
      sample,line,time,area,corrected_time,status,compound,candidates
      small,2,2,1000,2,measured,IS1,
      small,3,3,7,3,confirmed,A,
      small,4,5,9,5,rejected,,
      small,5,6.5,800,6.5,measured,unknown_6.5,
      small,6,6.58,5,6.58,noise,,
      small,7,8,900,8,measured,IS2,

      """

    expect read_file("results/report.txt") == """
      1 run, 6 peaks: 4 measured, 0 not assigned to any compound

      Runs lacking references: 0

      Merged peaks, left unresolved: 0

      Doubtful matches: 0

      New unknowns: 0

      Noise peaks: 1

      Cells that only noise could fill: 0

      Verdicts: 2
        small, line 3: the peak at 3 is confirmed as A.
        small, line 4: the peak at 5 is rejected.

      """

    expect read_file("results/compounds.csv") == listed
  })
}

test "an export's other columns and digits don't matter, and a run can have no peaks"
    with scenarios {
  with_tool(() => {
    write_file("known.csv", known)
    write_file(
      "export.csv",
      "\u{feff}Peak, Area ,TIME,Note\r\n3,900,8.1,\r\n2,015.50,3.1,\"tails, a little\"\r\n,,,\r\n1,1e3,2.1,\r\n",
    )
    write_file("blank.csv", "time,area\n")
    printed = run_command("--compounds known.csv --out results export.csv blank.csv")

    expect printed.exit_code == 0 and printed.stderr == ""
    expect printed.stdout == """
      2 runs, 3 peaks: 3 measured, 0 not assigned to any compound
      Runs lacking references: 1
      Merged peaks, left unresolved: 0
      Doubtful matches: 0
      New unknowns: 0

      """

    expect read_file("results/table.csv") == """
      sample,references_lacking,IS1,A,B,C,IS2
      export,0,1e3,015.50,ND,ND,900
      blank,2,UNCORRECTED,UNCORRECTED,UNCORRECTED,UNCORRECTED,UNCORRECTED

      """

    expect read_file("results/peaks.csv") == """
      sample,line,time,area,corrected_time,status,compound,candidates
      export,5,2.1,1e3,2,measured,IS1,
      export,3,3.1,015.50,3,measured,A,
      export,2,8.1,900,8,measured,IS2,

      """

    expect read_file("results/report.txt") == """
      2 runs, 3 peaks: 3 measured, 0 not assigned to any compound

      Runs lacking references: 1
        blank: IS1 (2) is missing; IS2 (8) is missing. Nothing was matched.

      Merged peaks, left unresolved: 0

      Doubtful matches: 0

      New unknowns: 0

      """

    expect read_file("results/compounds.csv") == known
  })
}

test "a folder that already has a table is left untouched" with scenarios {
  with_tool(() => {
    write_file("known.csv", known)
    write_file("a.csv", "time,area\n2,1000\n3,15\n8,900\n")
    write_file("results/table.csv", "kept\n")
    printed = run_command("--compounds known.csv --out results a.csv")

    expect printed == CommandResult {
      exit_code: 3,
      stderr: "peaktable: can't save the results in results: it already exists\n",
    }

    expect read_file("results/table.csv") == "kept\n"
    expect result_names.count(name => read_file("results/{name}") is not none) == 1
  })
}

test "one bad row refuses the whole batch" with scenarios {
  with_tool(() => {
    write_file("known.csv", known)
    write_file("a.csv", "time,area\n2,1000\n3,15\n8,900\n")
    write_file("bad.csv", "time,area\n2,1000\n3,-4\n8,900\n")
    printed = run_command("--compounds known.csv --out results a.csv bad.csv")

    expect printed == CommandResult {
      exit_code: 2,
      stderr: "peaktable: bad.csv: line 3: area is \"-4\", but has to be a number of 0 or more\n",
    }

    expect result_names.all(name => read_file("results/{name}") is none)
  })
}

test "two files in different folders can't be the same sample" with scenarios {
  with_tool(() => {
    write_file("known.csv", known)
    write_file("monday/a.csv", "time,area\n2,1000\n3,15\n8,900\n")
    write_file("tuesday/a.csv", "time,area\n2,1000\n3,15\n8,900\n")
    printed = run_command("--compounds known.csv --out results monday/a.csv tuesday/a.csv")

    expect printed == CommandResult {
      exit_code: 2,
      stderr: "peaktable: tuesday/a.csv: there's already a sample called \"a\"\n",
    }

    expect result_names.all(name => read_file("results/{name}") is none)
  })
}
