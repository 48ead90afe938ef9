// These tests run the real main on a simulated machine.
import server/scenarios {
  CommandResult, check_all_or_nothing, check_concurrent, read_file, run_command, write_file,
}

fn with_tool(scene: fn()) {
  scenarios.run(
    main,
    autostart: false,
    files: [
      ("known.csv", "name,time,reference\nIS1,2,yes\nA,5,\nIS2,8,yes\n"),
      ("a.csv", "time,area\n8.0,900\n2.0,1000.0\n"),
      ("b.csv", "time,area\n2.1,1.1e3\n5.2,7\n"),
    ],
    scene,
  )
}

test "every peak is listed, with its corrected time if it has one" with scenarios {
  with_tool(() => {
    expect run_command("-c known.csv -o out a.csv b.csv").exit_code == 0
    expect read_file("out/peaks.csv") == """
      sample,line,time,area,corrected_time
      a,3,2.0,1000.0,2
      a,2,8.0,900,8
      b,2,2.1,1.1e3,2
      b,3,5.2,7,

      """
  })
}

fn expect_refusal(arguments: Str, message: Str) {
  expect run_command("-c known.csv -o out {arguments}")
    == CommandResult { exit_code: 2, stderr: "peaktable: {message}\n" }
  expect read_file("out/peaks.csv") is none
}

test "bad input is refused, and nothing is written" with scenarios {
  with_tool(() => {
    write_file("bad.csv", "time,area\n1,2\n3,-4\n")
    expect_refusal("a.csv x.csv", "x.csv: no such file or folder")
    expect_refusal("a.csv ./a.csv", `./a.csv: there's already a sample called "a"`)
    expect_refusal(
      "a.csv bad.csv",
      `bad.csv: line 3: area is "-4", but has to be a number of 0 or more`,
    )
  })
}

test "no existing file is overwritten" with scenarios {
  with_tool(() => {
    expect run_command("-c known.csv -o out a.csv").exit_code == 0
    before = (read_file("out/peaks.csv"), read_file("b.csv"))
    expect run_command("-c known.csv -o {each("out", "b.csv", ".")} b.csv").exit_code == 3
    expect (read_file("out/peaks.csv"), read_file("b.csv")) == before
  })
}

test "whatever fails, the results are whole or absent" with scenarios {
  with_tool(() => check_all_or_nothing("-c known.csv -o out a.csv b.csv"))
}

test "two batches that race for one folder aren't mixed" with scenarios {
  with_tool(() => check_concurrent("-c known.csv -o out a.csv", "-c known.csv -o out b.csv", busy: [
    "in progress",
  ]))
}
