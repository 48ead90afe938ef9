// These tests run the real main on a simulated machine. They cover an everyday batch and saving its
// results, and command/ has a file of such tests for each other subject.
import server/scenarios {
  CommandResult, check_all_or_nothing, check_concurrent, read_file, run_command, write_file,
}
import ./command/helpers { write_three_runs }

// Runs a scene on an empty machine, where `run_command` runs the real main.
pub fn with_tool(scene: fn()) { scenarios.run(main, autostart: false, () => scene()) }

test "the table has only measurements, and the ledger has every peak" with scenarios {
  with_tool(() => {
    write_three_runs()
    expect run_command("-c known.csv -o out a.csv b.csv c.csv").exit_code == 0
    expect read_file("out/table.csv") == """
      sample,references_lacking,IS1,A,B,C,IS2,D,IS3
      a,0,1000.0,1.50e1,20,30,900,ND,800
      b,0,1001,ND,UNRESOLVED,UNRESOLVED,901,40,801
      c,1,1002,DOUBTFUL,ND,ND,902,UNCORRECTED,UNCORRECTED

      """

    expect read_file("out/peaks.csv") == """
      sample,line,time,area,corrected_time,status,compound,candidates
      a,3,2.0,1000.0,2,measured,IS1,
      a,4,3.01,1.50e1,3.01,measured,A,
      a,5,5,20,5,measured,B,
      a,6,5.08,30,5.08,measured,C,
      a,7,6,900,6,measured,IS2,
      a,8,9,0,9,zero_area,,
      a,2,12,800,12,measured,IS3,
      b,2,2.2,1001,2,measured,IS1,
      b,3,5.24,55,5.04,unresolved,,B | C
      b,4,6.2,901,6,measured,IS2,
      b,5,7.7,3,7.5,unassigned,,
      b,6,9.2,40,9,measured,D,
      b,7,12.2,801,12,measured,IS3,
      c,2,1.9,1002,2,measured,IS1,
      c,3,2.88,7,2.98,doubtful,,A
      c,4,2.93,8,3.03,doubtful,,A
      c,5,5.9,902,6,measured,IS2,
      c,6,8.9,41,,uncorrected,,

      """
  })
}

test "merged peaks, doubtful matches and lacking references are reported" with scenarios {
  with_tool(() => {
    write_three_runs()
    write_file("d.csv", "time,area\n2,1003\n6,903\n7.52,4\n12,803\n")
    expect run_command("-c known.csv -o out a.csv b.csv c.csv d.csv") == CommandResult {
      stdout: """
        4 runs, 22 peaks: 17 measured, 0 not assigned to any compound
        Runs lacking references: 1
        Merged peaks, left unresolved: 1
        Doubtful matches: 2
        New unknowns: 1

        """,
    }

    expect read_file("out/report.txt") == """
      4 runs, 22 peaks: 17 measured, 0 not assigned to any compound

      Runs lacking references: 1
        c: IS3 (12) is missing. The other references were used, which left 1 peak uncorrected.

      Merged peaks, left unresolved: 1
        b, line 3: the peak at 5.24 (corrected to 5.04) could cover B (5) and C (5.08).

      Doubtful matches: 2
        c, line 3: the peak at 2.88 (corrected to 2.98) could be A (3).
        c, line 4: the peak at 2.93 (corrected to 3.03) could be A (3).

      New unknowns: 1
        unknown_7.5 (7.5)

      """
  })
}

test "no existing file is overwritten" with scenarios {
  with_tool(() => {
    write_three_runs()
    expect run_command("-c known.csv -o out a.csv").exit_code == 0
    before = (read_file("out/peaks.csv"), read_file("b.csv"))
    expect run_command("-c known.csv -o {each("out", "b.csv", ".")} b.csv").exit_code == 3
    expect (read_file("out/peaks.csv"), read_file("b.csv")) == before
  })
}

test "whatever fails, the results are whole or absent" with scenarios {
  with_tool(() => {
    write_three_runs()
    check_all_or_nothing("-c known.csv -o out a.csv b.csv")
  })
}

test "two batches that race for one folder aren't mixed" with scenarios {
  with_tool(() => {
    write_three_runs()
    check_concurrent("-c known.csv -o out a.csv", "-c known.csv -o out b.csv", busy: [
      "in progress",
    ])
  })
}
