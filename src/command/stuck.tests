// Sensors that are frozen, silent or only flickering.
import server/scenarios { CommandResult, run_command }
import ./logs { example_log, frozen, log_of, rewritten, two_racks }
import ./tool { closing_lines, run_piped, run_saved, with_tool }

test "each stuck sensor is reported, and none leads to warmer air" with scenarios {
  sensor = each("supply", "A.inlet", "B.inlet", "A.exhaust")
  with_tool(() => {
    result = run_piped(frozen(two_racks(), sensor, 20_00, 10, 40), "--stuck-after 10m")
    expect result.exit_code == 1 and result.stdout.count("Stuck: ") == 1
    expect result.stdout.contains("Stuck: {sensor} stayed at 20.00 from 2027-01-05T00:")
    expect not result.stdout.contains("+")
    if sensor == "A.exhaust" {
      expect result.stdout.contains("from 2027-01-05T00:10:00Z to 2027-01-05T00:39:00Z\n")
      expect result.stdout.contains("none       15.50  -3.50\n\n")
    } else {
      expect result.stdout.contains("No supply setting is suggested: inlets can't be predicted")
    }
  })
}

test "a stuck inlet's total is marked as doubtful" with scenarios {
  with_tool(() => {
    expect run_piped(frozen(two_racks(), "A.inlet", 20_00, 10, 40), "--stuck-after 10m").stdout
      .contains(" 11.00?  unclear")
  })
}

test "a sensor that goes silent counts as stuck" with scenarios {
  var input = two_racks()
  for row in 40..50 {
    input.add("2027-01-05T00:{row}:00Z,{18 + row % 2},{row},{row + 9},,{row}\n")
  }

  with_tool(() => {
    result = run_piped(input, "--stuck-after 10m")
    expect result.exit_code == 1 and result.stdout.contains("Stuck: B.inlet stayed at 20.00")
    expect result.stdout.contains(
      "Empty or zero cells: 10, each taken to repeat the reading above it\n\n"
    )
  })
}

test "a log that's shorter than the stuck window gets no setting" with scenarios {
  with_tool(() => {
    result = run_piped(two_racks())
    expect result.exit_code == 1
    expect result.stdout.contains("it takes 61 rows to rule out a stuck sensor, and the log has 40")
  })
}

test "an inlet that only flickers is stuck" with scenarios {
  input = """
    time,supply,A.inlet,A.exhaust,B.inlet,B.exhaust
    2027-01-05T00:00:00Z,16.0,17.00,30.1,18.0,30.1
    2027-01-05T00:10:00Z,16.2,17.01,31.4,18.4,31.4
    2027-01-05T00:20:00Z,16.1,17.00,32.0,18.3,32.0
    2027-01-05T00:30:00Z,15.9,17.01,33.2,18.1,33.2
    2027-01-05T00:40:00Z,16.0,17.00,32.5,18.5,32.5
    2027-01-05T00:50:00Z,16.3,17.01,31.0,18.6,31.0
    2027-01-05T01:00:00Z,16.1,17.00,30.4,18.2,30.4

    """
  stdout = """
    Log: 2 racks, every 600s from 2027-01-05T00:00:00Z to 2027-01-05T01:00:00Z
    Supply air: 15.90 to 16.30 C
    Overheating: 0.00 degree-minutes, at 0 racks

    Stuck: A.inlet stayed between 17.00 and 17.01 from 2027-01-05T00:00:00Z to 2027-01-05T01:00:00Z

    No supply setting is suggested: inlets can't be predicted from a stuck supply or inlet sensor.

    Rank  Rack  Limit  Degree-min  Cause  Leak  Max supply  If sealed              Worst at
       -  B     27.00        0.00  -         ?       24.00          -  2027-01-05T00:40:00Z
       -  A     27.00       0.00?  -         ?           ?          -                     ?

    """
  with_tool(() => {
    expect run_piped(input) == CommandResult { exit_code: 1, stdout }
  })
}

test "a sensor that moves by 0.10 is stuck, and one that moves by 0.11 isn't" with scenarios {
  input = """
    time,supply,A.inlet,A.exhaust,B.inlet,B.exhaust
    2027-01-05T00:00:00Z,16.0,17.00,30.1,18.0,30.1
    2027-01-05T00:10:00Z,16.2,17.11,31.4,18.4,30.0
    2027-01-05T00:20:00Z,16.1,17.05,32.0,18.3,30.0
    2027-01-05T00:30:00Z,15.9,17.00,33.2,18.1,30.1
    2027-01-05T00:40:00Z,16.0,17.05,32.5,18.5,30.0
    2027-01-05T00:50:00Z,16.3,17.11,31.0,18.6,30.1
    2027-01-05T01:00:00Z,16.1,17.00,30.4,18.2,30.1

    """
  stdout = """
    Log: 2 racks, every 600s from 2027-01-05T00:00:00Z to 2027-01-05T01:00:00Z
    Supply air: 15.90 to 16.30 C
    Overheating: 0.00 degree-minutes, at 0 racks

    Stuck: B.exhaust stayed between 30.00 and 30.10 from 2027-01-05T00:00:00Z to 2027-01-05T01:00:00Z

    Work  Max supply   Rise
    none       24.00  +7.70

    {closing_lines("B")}

    Rank  Rack  Limit  Degree-min  Cause  Leak  Max supply  If sealed              Worst at
       -  B     27.00        0.00  -         ?       24.00          -  2027-01-05T00:40:00Z
       -  A     27.00        0.00  -         ?       25.40          -  2027-01-05T00:30:00Z

    """
  with_tool(() => {
    expect run_piped(input) == CommandResult { exit_code: 1, stdout }
  })
}

test "a sensor that's stuck in both ways gets only the line for its stretch" with scenarios {
  input = """
    time,supply,A.inlet,A.exhaust
    2027-01-05T00:00:00Z,16.0,20.1,30.1
    2027-01-05T00:10:00Z,16.1,20.0,31.4
    2027-01-05T00:20:00Z,16.0,20.0,32.0
    2027-01-05T00:30:00Z,16.1,20.0,33.2
    2027-01-05T00:40:00Z,16.1,20.0,32.5
    2027-01-05T00:50:00Z,16.0,20.0,31.0
    2027-01-05T01:00:00Z,16.1,20.0,30.4
    2027-01-05T01:10:00Z,16.0,20.0,30.9
    2027-01-05T01:20:00Z,16.1,20.1,31.3

    """
  stdout = """
    Log: 1 rack, every 600s from 2027-01-05T00:00:00Z to 2027-01-05T01:20:00Z
    Supply air: 16.00 to 16.10 C
    Overheating: 0.00 degree-minutes, at 0 racks

    Stuck: supply stayed between 16.00 and 16.10 from 2027-01-05T00:00:00Z to 2027-01-05T01:20:00Z
    Stuck: A.inlet stayed at 20.00 from 2027-01-05T00:10:00Z to 2027-01-05T01:10:00Z

    No supply setting is suggested: inlets can't be predicted from a stuck supply or inlet sensor.

    Rank  Rack  Limit  Degree-min  Cause  Leak  Max supply  If sealed  Worst at
       -  A     27.00       0.00?  -         ?           ?          -         ?

    """
  with_tool(() => {
    expect run_piped(input) == CommandResult { exit_code: 1, stdout }
  })
}

test "a short log can't show that a sensor only flickers" with scenarios {
  input = """
    time,supply,A.inlet,A.exhaust
    2027-01-05T00:00:00Z,16.0,17.00,30.1
    2027-01-05T00:10:00Z,16.2,17.01,31.4
    2027-01-05T00:20:00Z,16.1,17.00,32.0
    2027-01-05T00:30:00Z,15.9,17.01,33.2
    2027-01-05T00:40:00Z,16.0,17.00,32.5
    2027-01-05T00:50:00Z,16.3,17.01,31.0

    """
  stdout = """
    Log: 1 rack, every 600s from 2027-01-05T00:00:00Z to 2027-01-05T00:50:00Z
    Supply air: 15.90 to 16.30 C
    Overheating: 0.00 degree-minutes, at 0 racks

    No supply setting is suggested: it takes 7 rows to rule out a stuck sensor, and the log has 6.

    Rank  Rack  Limit  Degree-min  Cause  Leak  Max supply  If sealed  Worst at
       -  A     27.00        0.00  -         ?           ?          -         ?

    """
  with_tool(() => {
    expect run_piped(input) == CommandResult { exit_code: 1, stdout }
  })
}

test "the example's worst rack doesn't drop out of the plan when its inlet flickers"
    with scenarios {
  (low, high) = each(("17.00", "17.01"), ("17.0", "17.1"))
  input = rewritten(example_log, "A03.inlet", (row, _) => if row % 2 == 0 { low } else { high })
  with_tool(() => {
    result = run_command("racks.csv -", input: input)
    expect result.exit_code == 1 and result.stdout.contains("No supply setting is suggested")
    expect result.stdout.contains(
      "Stuck: A03.inlet stayed between 17.00 and {high.pad_end(5, '0')}"
    )
  })
}

test "a rack with a stuck exhaust stays in the plan, and limits it as if unsealed" with scenarios {
  sound = log_of(["A", "B"], 32, 10m, row => {
    (supply, heat) = (15_90 + row % 2 * 20, 8_00 + row / 2 % 2 * 4_00)
    (a, b) = (supply + heat, supply + heat / 2)
    [supply, a, a + heat, b, b + heat]
  })

  input = frozen(sound, "B.exhaust", 33_00, 25, 32)
  stdout = """
    Log: 2 racks, every 600s from 2027-01-05T00:00:00Z to 2027-01-05T05:10:00Z
    Supply air: 15.90 to 16.10 C
    Overheating: 160.00 degree-minutes, at 1 rack

    Stuck: B.exhaust stayed at 33.00 from 2027-01-05T04:10:00Z to 2027-01-05T05:10:00Z

    Work       Max supply   Rise
    none            14.50  -1.60
    1. seal A       20.50  +4.40

    {closing_lines("B")}

    Rank  Rack  Limit  Degree-min  Cause    Leak  Max supply  If sealed              Worst at
       1  A     27.00      160.00  exhaust   50%       14.50      24.10  2027-01-05T00:20:00Z
       -  B     27.00        0.00  -           ?       20.50          -  2027-01-05T00:20:00Z

    """
  with_tool(() => {
    expect run_saved(input) == CommandResult { exit_code: 1, stdout }
  })
}
