// Zeros and empty cells, which a logger writes during an outage.
import server/scenarios { CommandResult, run_command, write_file }
import ./logs { example_log, rewritten }
import ./tool { closing_lines, refused, run_piped, with_tool }

test "zeros from an outage don't invent a leak" with scenarios {
  input = """
    time,supply,A.inlet,A.exhaust
    2027-01-05T00:00:00Z,16.0,24.0,36.0
    2027-01-05T00:10:00Z,16.1,24.1,36.1
    2027-01-05T00:20:00Z,16.2,24.2,36.2
    2027-01-05T00:30:00Z,16.0,24.3,36.3
    2027-01-05T00:40:00Z,16.1,24.0,36.4
    2027-01-05T00:50:00Z,16.2,24.1,36.0
    2027-01-05T01:00:00Z,16.0,24.2,36.1
    2027-01-05T01:10:00Z,16.1,24.3,36.2
    2027-01-05T01:20:00Z,16.2,24.0,36.3
    2027-01-05T01:30:00Z,16.0,24.1,36.4
    2027-01-05T01:40:00Z,16.1,0,0
    2027-01-05T01:50:00Z,16.2,0.0,0.00
    2027-01-05T02:00:00Z,16.0,-0.00,0.004
    2027-01-05T02:10:00Z,16.1,24.1,36.3
    2027-01-05T02:20:00Z,16.2,24.2,36.4
    2027-01-05T02:30:00Z,16.0,24.3,36.0
    2027-01-05T02:40:00Z,16.1,24.0,36.1
    2027-01-05T02:50:00Z,16.2,24.1,36.2
    2027-01-05T03:00:00Z,16.0,24.2,36.3
    2027-01-05T03:10:00Z,16.1,24.3,36.4
    2027-01-05T03:20:00Z,16.2,24.0,36.0
    2027-01-05T03:30:00Z,16.0,24.1,36.1
    2027-01-05T03:40:00Z,16.1,24.2,36.2
    2027-01-05T03:50:00Z,16.2,24.3,36.3
    2027-01-05T04:00:00Z,16.0,24.0,36.4
    2027-01-05T04:10:00Z,16.1,24.1,36.0
    2027-01-05T04:20:00Z,16.2,24.2,36.1
    2027-01-05T04:30:00Z,16.0,24.3,36.2
    2027-01-05T04:40:00Z,16.1,24.0,36.3
    2027-01-05T04:50:00Z,16.2,24.1,36.4
    2027-01-05T05:00:00Z,16.0,24.2,36.0
    2027-01-05T05:10:00Z,16.1,24.3,36.1
    2027-01-05T05:20:00Z,16.2,24.0,36.2
    2027-01-05T05:30:00Z,16.0,24.1,36.3
    2027-01-05T05:40:00Z,16.1,24.2,36.4
    2027-01-05T05:50:00Z,16.2,24.3,36.0

    """
  stdout = """
    Log: 1 rack, every 600s from 2027-01-05T00:00:00Z to 2027-01-05T05:50:00Z
    Supply air: 16.00 to 16.20 C
    Overheating: 0.00 degree-minutes, at 0 racks
    Empty or zero cells: 6, each taken to repeat the reading above it

    Work  Max supply   Rise
    none       18.20  +2.00

    {closing_lines("A")}

    Rank  Rack  Limit  Degree-min  Cause  Leak  Max supply  If sealed              Worst at
       -  A     27.00        0.00  -         ?       18.20          -  2027-01-05T00:30:00Z

    """
  with_tool(() => { expect run_piped(input) == CommandResult { stdout } })
}

test "a zero repeats the reading above it in the totals, and 0.01 is a reading" with scenarios {
  input = """
    time,supply,A.inlet,A.exhaust
    2027-01-05T00:00:00Z,16.0,26.5,38.1
    2027-01-05T00:10:00Z,0,28.0,39.4
    2027-01-05T00:20:00Z,16.1,0.00,39.0
    2027-01-05T00:30:00Z,15.9,,38.2
    2027-01-05T00:40:00Z,16.0,26.8,38.5
    2027-01-05T00:50:00Z,16.3,0.01,38.0
    2027-01-05T01:00:00Z,16.1,26.4,38.4

    """
  stdout = """
    Log: 1 rack, every 600s from 2027-01-05T00:00:00Z to 2027-01-05T01:00:00Z
    Supply air: 15.90 to 16.30 C
    Overheating: 30.00 degree-minutes, at 1 rack
    Empty or zero cells: 3, each taken to repeat the reading above it

    Work  Max supply   Rise
    none       14.40  -1.90

    {closing_lines("A")}

    Rank  Rack  Limit  Degree-min  Cause    Leak  Max supply  If sealed              Worst at
       -  A     27.00       30.00  unclear     ?       14.40          -  2027-01-05T00:30:00Z

    """
  with_tool(() => { expect run_piped(input) == CommandResult { stdout } })
}

test "a long outage of zeros and empty cells is a stuck sensor" with scenarios {
  input = """
    time,supply,A.inlet,A.exhaust
    2027-01-05T00:00:00Z,16.0,18.0,30.1
    2027-01-05T00:10:00Z,16.2,18.4,31.4
    2027-01-05T00:20:00Z,16.1,0,32.0
    2027-01-05T00:30:00Z,15.9,0,33.2
    2027-01-05T00:40:00Z,16.0,,32.5
    2027-01-05T00:50:00Z,16.3,0,31.0
    2027-01-05T01:00:00Z,16.1,0,30.4
    2027-01-05T01:10:00Z,16.2,0,30.9

    """
  stdout = """
    Log: 1 rack, every 600s from 2027-01-05T00:00:00Z to 2027-01-05T01:10:00Z
    Supply air: 15.90 to 16.30 C
    Overheating: 0.00 degree-minutes, at 0 racks
    Empty or zero cells: 6, each taken to repeat the reading above it

    Stuck: A.inlet stayed at 18.40 from 2027-01-05T00:10:00Z to 2027-01-05T01:10:00Z

    No supply setting is suggested: inlets can't be predicted from a stuck supply or inlet sensor.

    Rank  Rack  Limit  Degree-min  Cause  Leak  Max supply  If sealed  Worst at
       -  A     27.00       0.00?  -         ?           ?          -         ?

    """
  with_tool(() => {
    expect run_piped(input) == CommandResult { exit_code: 1, stdout }
  })
}

test "a zero in the first row is refused" with scenarios {
  input = """
    time,supply,A.inlet,A.exhaust
    2027-01-05T00:00:00Z,16.0,18.0,0.0
    2027-01-05T00:10:00Z,16.2,18.4,31.4
    2027-01-05T00:20:00Z,16.1,18.3,32.0
    2027-01-05T00:30:00Z,15.9,18.1,33.2
    2027-01-05T00:40:00Z,16.0,18.5,32.5
    2027-01-05T00:50:00Z,16.3,18.6,31.0
    2027-01-05T01:00:00Z,16.1,18.2,30.4

    """
  with_tool(() => {
    expect run_piped(input)
      == refused("standard input:2: A.exhaust is empty or zero, and has no earlier reading")
  })
}

test "one zero for the example's supply doesn't spoil the advice" with scenarios {
  input = rewritten(example_log, "supply", (row, cell) => if row == 1 { "0" } else { cell })
  with_tool(() => {
    output = run_command("racks.csv -", input: input).stdout
    expect output.contains("Supply air: 15.64 to 16.36 C\n") and output.contains(" 13.88  -2.48\n")
  })
}

test "a limit, a margin or a time of 0 is no outage" with scenarios {
  input = "time,supply,A.inlet,A.exhaust\n0,-3,-1,9\n60,-4,-0.01,8\n120,-3,0.01,9\n180,-4,-1,8\n240,-3,-2,9\n"
  with_tool(() => {
    write_file("cold.csv", "rack,limit\nA,0\n")
    result = run_command("cold.csv - --margin 0 --stuck-after 1m", input: input)
    expect result.exit_code == 0 and not result.stdout.contains("Empty")
    expect result.stdout.contains("Overheating: 0.01 ")
      and result.stdout.contains(" -3.99  -0.99\n")
  })
}
