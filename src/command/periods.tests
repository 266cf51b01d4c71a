// Periods that are set aside with --skip.
import server/scenarios { CommandResult, run_command, write_file }
import ./logs { example_log }
import ./tool { closing_lines, example_report, refused, run_piped, run_skipping, with_tool }

// A's inlet has a glitch at 00:30, and another at 00:50.
const two_glitches = """
  time,supply,A.inlet,A.exhaust
  2027-01-05T00:00:00Z,16.00,18.00,30.10
  2027-01-05T00:10:00Z,16.20,18.40,31.40
  2027-01-05T00:20:00Z,16.10,18.30,32.00
  2027-01-05T00:30:00Z,15.90,45.00,33.20
  2027-01-05T00:40:00Z,16.00,18.10,32.50
  2027-01-05T00:50:00Z,16.30,45.00,31.00
  2027-01-05T01:00:00Z,16.10,18.70,30.40
  2027-01-05T01:10:00Z,16.20,18.20,30.90
  2027-01-05T01:20:00Z,16.00,18.50,31.00

  """

test "a list of no periods is still mentioned" with scenarios {
  log_text = """
    time,supply,A.inlet,A.exhaust,B.inlet,B.exhaust,C.inlet,C.exhaust
    2027-01-05T00:00:00Z,16.0,20.0,30.1,18.0,30.1,15.5,28.0
    2027-01-05T00:10:00Z,16.2,21.0,31.4,18.4,31.4,15.9,28.4
    2027-01-05T00:20:00Z,16.1,21.1,32.0,18.3,32.0,16.0,28.9
    2027-01-05T00:30:00Z,17.5,22.0,33.2,19.1,33.2,17.4,29.5
    2027-01-05T00:40:00Z,16.0,21.0,32.5,18.5,32.5,15.6,29.1
    2027-01-05T00:50:00Z,16.3,20.6,31.0,18.6,31.0,15.8,28.6
    2027-01-05T01:00:00Z,16.1,20.2,30.4,18.7,30.4,15.7,28.2

    """
  skip = "from,to\n"
  stdout = """
    Log: 3 racks, every 600s from 2027-01-05T00:00:00Z to 2027-01-05T01:00:00Z
    Supply air: 16.00 to 17.50 C
    Overheating: 0.00 degree-minutes, at 0 racks
    Set aside: 0 periods. This report covers only the other 7 rows.

    Work  Max supply   Rise
    none       21.50  +4.00

    {closing_lines("A")}

    Rank  Rack  Limit  Degree-min  Cause  Leak  Max supply  If sealed              Worst at
       -  A     27.00        0.00  -         ?       21.50          -  2027-01-05T00:20:00Z
       -  B     27.00        0.00  -         ?       23.90          -  2027-01-05T01:00:00Z
       -  C     27.00        0.00  -         ?       26.50          -  2027-01-05T00:00:00Z

    """
  with_tool(() => {
    expect run_skipping(log_text, skip) == CommandResult { stdout }
  })
}

test "an empty cell after a glitch repeats the last kept reading" with scenarios {
  log_text = """
    time,supply,A.inlet,A.exhaust
    2027-01-05T00:00:00Z,16.0,25.0,36.1
    2027-01-05T00:10:00Z,16.2,26.4,37.4
    2027-01-05T00:20:00Z,16.1,27.5,39.0
    2027-01-05T00:30:00Z,15.9,85.0,39.2
    2027-01-05T00:40:00Z,15.8,,38.5
    2027-01-05T00:50:00Z,16.3,26.6,38.0
    2027-01-05T01:00:00Z,16.1,25.2,36.4
    2027-01-05T01:10:00Z,16.2,25.1,36.2

    """
  skip = "reason,from,to\n\"glitch, A.inlet\",2027-01-05T00:30:00Z,2027-01-05T00:30:00Z\n"
  stdout = """
    Log: 1 rack, every 600s from 2027-01-05T00:00:00Z to 2027-01-05T01:10:00Z
    Supply air: 15.80 to 16.30 C
    Overheating: 10.00 degree-minutes, at 1 rack
    Set aside: 1 period. This report covers only the other 7 rows.
    Empty or zero cells: 1, each taken to repeat the reading above it

    Work  Max supply   Rise
    none       14.80  -1.50

    {closing_lines("A")}

    Rank  Rack  Limit  Degree-min  Cause    Leak  Max supply  If sealed              Worst at
       -  A     27.00       10.00  unclear     ?       14.80          -  2027-01-05T00:40:00Z

    """
  with_tool(() => {
    expect run_skipping(log_text, skip) == CommandResult { stdout }
  })
}

test "damaged rows that are set aside give the same report as missing ones" with scenarios {
  log_text = """
    time,supply,A.inlet,A.exhaust,B.inlet,B.exhaust
    2027-01-05T00:00:00Z,16.0,23.5,33.5,17.0,29.0
    2027-01-05T00:10:00Z,16.1,27.3,42.3,17.2,29.2
    2027-01-05T00:20:00Z,16.2,25.9,38.9,17.4,29.4
    2027-01-05T00:30:00Z,16.0,24.2,35.2,17.3,29.3
    2027-01-05T00:40:00Z,16.1,28.1,44.1,17.1,29.1
    2027-01-05T00:50:00Z,16.2,26.7,40.7,17.3,29.3
    2027-01-05T01:00:00Z,16.0,25.0,37.0,17.2,29.2
    2027-01-05T01:10:00Z,16.1,23.6,33.6,17.4,29.4
    2027-01-05T01:20:00Z,16.2,27.4,42.4,17.2,29.2
    2027-01-05T01:30:00Z,16.0,25.7,38.7,17.1,29.1
    2027-01-05T01:40:00Z,0,0,0,0,0
    2027-01-05T01:50:00Z,0,0,0,0,0
    2027-01-05T02:00:00Z,0,0,0,0,0
    2027-01-05T02:10:00Z,0,0,0,0,0
    2027-01-05T02:20:00Z,NaN,-999,,x,6553.5
    2027-01-05T02:30:00Z,16.0
    2027-01-05T02:30:00Z,16.0,40.0,41.0,40.0,41.0
    2027-01-05T03:10:00Z,3.0,30.0,45.0,30.0,45.0
    2027-01-05T03:20:00Z,16.2,25.5,37.9,17.2,29.2
    2027-01-05T03:30:00Z,16.0,23.8,34.2,17.1,29.1
    2027-01-05T03:40:00Z,16.1,27.6,43.0,17.3,29.3
    2027-01-05T03:50:00Z,16.2,26.2,39.6,17.5,29.5
    2027-01-05T04:00:00Z,16.0,24.5,35.9,17.0,29.0
    2027-01-05T04:10:00Z,16.1,28.4,44.8,17.2,29.2
    2027-01-05T04:20:00Z,16.2,27.0,41.4,17.4,29.4
    2027-01-05T04:30:00Z,16.0,25.3,37.7,17.3,29.3
    2027-01-05T04:40:00Z,16.1,23.9,34.3,17.1,29.1
    2027-01-05T04:50:00Z,16.2,27.7,43.1,17.3,29.3
    2027-01-05T05:00:00Z,16.0,20.0,60.0,35.0,45.0
    2027-01-05T05:10:00Z,16.1,24.8,36.4,17.4,29.4
    2027-01-05T05:20:00Z,16.2,28.6,45.2,17.2,29.2
    2027-01-05T05:30:00Z,16.0,26.9,41.5,17.1,29.1
    2027-01-05T05:40:00Z,16.1,25.5,38.1,17.3,29.3
    2027-01-05T05:50:00Z,16.2,24.1,34.7,17.5,29.5
    2027-01-05T06:00:00Z,16.0,27.7,43.3,17.0,29.0
    2027-01-05T06:10:00Z,16.1,26.3,39.9,17.2,29.2
    2027-01-05T06:20:00Z,16.2,24.9,36.5,17.4,29.4
    2027-01-05T06:30:00Z,16.0,28.4,45.0,17.3,29.3
    2027-01-05T06:40:00Z,16.1,27.2,42.0,17.1,29.1
    2027-01-05T06:50:00Z,16.2,25.8,38.6,17.3,29.3

    """
  skip = """
    from,to
    1799125140,1799125260
    2027-01-05T02:20:00Z,2027-01-05T03:10:00Z
    2027-01-05T01:40:00Z,2027-01-05T02:40:00Z
    2026-12-01T00:00:00Z,2026-12-02T00:00:00Z

    """
  stdout = """
    Log: 2 racks, every 600s from 2027-01-05T00:00:00Z to 2027-01-05T06:50:00Z
    Supply air: 16.00 to 16.20 C
    Overheating: 84.00 degree-minutes, at 1 rack
    Set aside: 4 periods. This report covers only the other 31 rows.

    Work       Max supply   Rise
    none            14.10  -2.10
    1. seal A       24.00  +7.80

    {closing_lines("A")}

    Rank  Rack  Limit  Degree-min  Cause    Leak  Max supply  If sealed              Worst at
       1  A     27.00       84.00  exhaust   43%       14.10      24.00  2027-01-05T05:20:00Z
       -  B     27.00        0.00  -           ?       25.20          -  2027-01-05T00:30:00Z

    """
  with_tool(() => {
    expect run_skipping(log_text, skip) == CommandResult { stdout }

    // These are the rows from 01:40 to 03:10, and the one at 05:00.
    lines = log_text.lines()
    input = "{[lines[..11], lines[19..29], lines[30..]].map(part => part.join("\n")).join("\n")}\n"
    expect run_piped(input, "--skip skip.csv") == CommandResult { stdout }
  })
}

test "a frozen stretch carries on across a period" with scenarios {
  log_text = """
    time,supply,A.inlet,A.exhaust,B.inlet,B.exhaust
    2027-01-05T00:00:00Z,,,,,
    2027-01-05T00:10:00Z,16.0,19.5,30.1,18.0,30.1
    2027-01-05T00:20:00Z,16.2,20.0,31.4,18.4,31.4
    2027-01-05T00:30:00Z,16.1,20.0,32.0,18.3,32.0
    2027-01-05T00:40:00Z,15.9,20.0,33.2,18.1,33.2
    2027-01-05T00:50:00Z,16.0,23.0,32.5,24.5,32.5
    2027-01-05T01:00:00Z,16.3,20.0,31.0,18.6,31.0
    2027-01-05T01:10:00Z,16.1,20.0,30.4,18.7,30.4
    2027-01-05T01:20:00Z,16.2,20.0,30.9,18.2,30.9
    2027-01-05T01:30:00Z,16.0,20.0,31.3,18.1,31.3
    2027-01-05T01:40:00Z,25.0,29.0,40.0,29.0,40.0

    """
  skip = """
    from,to
    0,2027-01-05T00:00:00Z
    2027-01-05T00:50:00Z,2027-01-05T00:50:00Z
    2027-01-05T01:40:00Z,2030-01-01T00:00:00Z

    """
  stdout = """
    Log: 2 racks, every 600s from 2027-01-05T00:10:00Z to 2027-01-05T01:30:00Z
    Supply air: 15.90 to 16.30 C
    Overheating: 0.00 degree-minutes, at 0 racks
    Set aside: 3 periods. This report covers only the other 8 rows.

    Stuck: A.inlet stayed at 20.00 from 2027-01-05T00:20:00Z to 2027-01-05T01:30:00Z

    No supply setting is suggested: inlets can't be predicted from a stuck supply or inlet sensor.

    Rank  Rack  Limit  Degree-min  Cause  Leak  Max supply  If sealed              Worst at
       -  B     27.00        0.00  -         ?       23.90          -  2027-01-05T01:10:00Z
       -  A     27.00       0.00?  -         ?           ?          -                     ?

    """
  with_tool(() => {
    expect run_skipping(log_text, skip) == CommandResult { exit_code: 1, stdout }
  })
}

test "a missing row that's just outside a period is refused" with scenarios {
  log_text = """
    time,supply,A.inlet,A.exhaust
    2027-01-05T00:00:00Z,16.0,25.0,36.1
    2027-01-05T00:10:00Z,16.2,26.4,37.4
    2027-01-05T00:20:00Z,16.1,27.5,39.0
    2027-01-05T00:50:00Z,16.3,26.6,38.0
    2027-01-05T01:00:00Z,16.1,25.2,36.4
    2027-01-05T01:10:00Z,16.2,25.1,36.2

    """
  skip = "from,to\n2027-01-05T00:30:00Z,2027-01-05T00:39:59Z\n"
  with_tool(() => {
    expect run_skipping(log_text, skip)
      == refused("log.csv:5: expected 2027-01-05T00:40:00Z, as rows are 600s apart")
  })
}

test "a period between the first two kept rows is refused" with scenarios {
  log_text = """
    time,supply,A.inlet,A.exhaust
    2027-01-05T00:00:00Z,16.0,25.0,36.1
    2027-01-05T00:10:00Z,15.9,85.0,39.2
    2027-01-05T00:20:00Z,16.1,27.5,39.0

    """
  skip = "from,to\n2027-01-05T00:10:00Z,2027-01-05T00:10:00Z\n"
  with_tool(() => {
    expect run_skipping(log_text, skip) == refused(
      "log.csv:4: a period lies between the first two kept rows, which give the interval"
    )
  })
}

test "a bad list of periods gets a message and no report" with scenarios {
  backward = """
    from,to
    2027-01-05T00:30:00Z,2027-01-05T00:30:00Z
    2027-01-05T01:00:00Z,2027-01-05T00:50:00Z

    """
  with_tool(() => {
    expect run_skipping(example_log, backward) == refused("skip.csv:3: to is before from")
    expect run_command("racks.csv hall.csv --skip x") == refused(`"x": no such file or folder`)
  })
}

test "ditto marks that would swallow a period are refused" with scenarios {
  skip = """
    from,to,reason
    2027-01-04T09:00:00Z,2027-01-04T09:00:00Z,a heat gun
    2027-01-05T00:30:00Z,2027-01-05T00:30:00Z,"
    2027-01-05T00:50:00Z,2027-01-05T00:50:00Z,"

    """
  with_tool(() => {
    expect run_skipping(two_glitches, skip)
      == refused("skip.csv:3: a quoted cell has a line break in it, which could hide a period")
  })
}

test "a second --skip is refused" with scenarios {
  with_tool(() => {
    write_file("a.csv", "from,to\n2027-01-05T00:30:00Z,2027-01-05T00:30:00Z\n")
    write_file("b.csv", "from,to\n2027-01-05T00:50:00Z,2027-01-05T00:50:00Z\n")
    result = run_piped(two_glitches, "--skip a.csv --skip b.csv")
    expect result.exit_code == 2 and result.stdout == "" and result.stderr.contains("--skip")
  })
}

type FileNumber = Int where 0 <= it < 3

// Each period is one row of the example, and is listed in the file that has its number.
test "every period on a command line is set aside, or the run is refused" (
  files: [FileNumber; 3],
  is_joined: [Bool; 3],
) with scenarios {
  with_tool(() => {
    var words: List<Text> = ["racks.csv", "hall.csv"]
    for file in 0..3 {
      if not files.has(file) { continue }
      var text = "from,to\n"
      for i, listed_in in files {
        time = "2027-01-05T1{i}:00:00Z"
        if listed_in == file { text.add("{time},{time}\n") }
      }

      write_file("{file}.csv", text)
      words.insert(2 * file % 3, "--skip{if is_joined[file] { "=" } else { " " }}{file}.csv")
    }

    result = run_command(words.join(" "))
    if files.all(file => file == files[0]) {
      expect result.exit_code == 0 and result.stdout.contains("only the other 141 rows.")
    } else {
      expect result.exit_code == 2 and result.stdout == "" and result.stderr.contains("--skip")
    }
  })
}

test "other options may be repeated, and an operand isn't a second --skip" with scenarios {
  with_tool(() => {
    expect run_command("racks.csv hall.csv --margin 3 --margin 0.5")
      == CommandResult { stdout: example_report }

    write_file("skip.csv", "from,to\n")
    write_file("--skip", example_log)
    expect run_command("--skip skip.csv -- racks.csv --skip").exit_code == 0
  })
}
