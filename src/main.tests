// The whole report, the options and the output. src/command/ has a file for each other subject, and
// the helpers that run the real main on a simulated machine.
import server/scenarios { CommandResult, run_command, start_command }
import ./command/logs { two_racks }
import ./command/tool { closing_lines, example_report, run_piped, with_tool }

test "the example hall" with scenarios {
  with_tool(() => {
    expect run_command("racks.csv hall.csv") == CommandResult { stdout: example_report }
  })
}

test "a report that was worked by hand" with scenarios {
  // A's inlet cycles through 26, 28, 28 and 30. Its worst lift is 11, and sealing leaves 2.2.
  expected = """
    Log: 2 racks, every 60s from 2027-01-05T00:00:00Z to 2027-01-05T00:39:00Z
    Supply air: 18.00 to 19.00 C
    Overheating: 50.00 degree-minutes, at 1 rack

    Work       Max supply   Rise
    none            15.50  -3.50
    1. seal A       24.30  +5.30

    {closing_lines("A")}

    Rank  Rack  Limit  Degree-min  Cause    Leak  Max supply  If sealed              Worst at
       1  A     27.00       50.00  exhaust   50%       15.50      24.30  2027-01-05T00:03:00Z
       -  B     27.00        0.00  -         <2%       25.50          -  2027-01-05T00:00:00Z

    """
  with_tool(() => {
    expect run_piped(two_racks(), "--stuck-after 10m") == CommandResult { stdout: expected }
  })
}

test "the margin and the quality of sealing move the setting" with scenarios {
  with_tool(() => {
    output = run_piped(two_racks(), "--stuck-after 10m --margin 0 --sealing 100").stdout
    expect output.contains("1. seal A       26.00  +7.00") and output.contains("B limits the last")
    expect not run_piped(two_racks(), "--stuck-after 10m --sealing 0").stdout.contains("seal A")
  })
}

test "options are checked" with scenarios {
  option = each("--margin -1", "--margin 0.001", "--sealing 101", "--stuck-after 0s")
  with_tool(() => {
    result = run_command("racks.csv hall.csv {option}")
    expect result.exit_code == 2 and result.stdout == ""
  })
}

test "a reader that goes away ends the tool with 141" with scenarios {
  with_tool(() => {
    process = start_command("racks.csv hall.csv")
    process.close_output()
    expect process.wait_for_exit(1m) == 141
  })
}
