// Inlets that read far below the supply, or copy it.
import server/scenarios { CommandResult, run_command }
import ../temperature { format }
import ./logs { example_log, rewritten }
import ./tool { closing_lines, run_piped, run_skipping, with_tool }

const no_plan_for_suspects =
  "\nNo supply setting is suggested: check the supply sensor and each suspect inlet.\n"

test "the example gets no plan from a supply that reads high or an inlet that reads low"
    with scenarios {
  (sensor, error, suspect) = each(("supply", 10_00, "A01"), ("A03.inlet", -20_00, "A03"))
  input = rewritten(example_log, sensor, (_, cell) => {
    format((temperature.parse(cell) else panic("it's a reading")) + error)
  })

  with_tool(() => {
    result = run_command("racks.csv -", input: input)
    expect result.exit_code == 1 and result.stdout.contains(no_plan_for_suspects)
    expect result.stdout.contains(
      "\nSuspect: {suspect}.inlet averages more than 2.00 C below the supply\n"
    )
  })
}

test "the example's worst rack doesn't drop out of the plan when its inlet copies the supply"
    with scenarios {
  supplies = example_log.lines()[1..].map(line => "{line.split(',').list()[1]}")
  input = rewritten(example_log, "A03.inlet", (row, _) => supplies[row])
  with_tool(() => {
    result = run_command("racks.csv -", input: input)
    expect result.exit_code == 1 and result.stdout.contains(no_plan_for_suspects)
    expect result.stdout.contains("\nSuspect: A03.inlet equals the supply in every row\n")
  })
}

test "a suspect inlet is shown as a stuck one would be" with scenarios {
  input = """
    time,supply,A.inlet,A.exhaust,B.inlet,B.exhaust,C.inlet,C.exhaust
    2027-01-05T00:00:00Z,16.00,13.00,30.00,16.00,30.10,25.00,36.00
    2027-01-05T00:10:00Z,16.20,13.70,30.00,16.20,31.40,26.40,37.47
    2027-01-05T00:20:00Z,16.10,16.60,30.00,16.10,32.00,27.50,38.64
    2027-01-05T00:30:00Z,15.90,12.90,30.00,15.90,33.20,28.00,39.21
    2027-01-05T00:40:00Z,16.00,14.00,30.00,16.00,32.50,27.20,38.48
    2027-01-05T00:50:00Z,16.30,14.80,30.00,16.30,31.00,26.60,37.95
    2027-01-05T01:00:00Z,16.10,13.85,30.00,16.10,30.40,25.20,36.62
    2027-01-05T01:10:00Z,16.20,13.94,30.00,16.20,30.90,25.10,36.59

    """
  stdout = """
    Log: 3 racks, every 600s from 2027-01-05T00:00:00Z to 2027-01-05T01:10:00Z
    Supply air: 15.90 to 16.30 C
    Overheating: 17.00 degree-minutes, at 1 rack

    Suspect: A.inlet averages more than 2.00 C below the supply
    Stuck: A.exhaust stayed at 30.00 from 2027-01-05T00:00:00Z to 2027-01-05T01:10:00Z
    Suspect: B.inlet equals the supply in every row

    No supply setting is suggested: check the supply sensor and each suspect inlet.

    Rank  Rack  Limit  Degree-min  Cause    Leak  Max supply  If sealed              Worst at
       -  C     27.00       17.00  unclear     ?       14.40          -  2027-01-05T00:30:00Z
       -  A     27.00       0.00?  -           ?           ?          -                     ?
       -  B     27.00       0.00?  -           ?           ?          -                     ?

    """
  with_tool(() => {
    expect run_piped(input) == CommandResult { exit_code: 1, stdout }
  })
}

test "an inlet isn't suspect at exactly 2.00 below, or if one row differs" with scenarios {
  input = """
    time,supply,A.inlet,A.exhaust,B.inlet,B.exhaust
    2027-01-05T00:00:00Z,16.00,13.00,30.10,16.00,30.10
    2027-01-05T00:10:00Z,16.20,13.70,31.40,16.20,31.40
    2027-01-05T00:20:00Z,16.10,16.60,32.00,16.10,32.00
    2027-01-05T00:30:00Z,15.90,12.90,33.20,15.90,33.20
    2027-01-05T00:40:00Z,16.00,14.00,32.50,16.00,32.50
    2027-01-05T00:50:00Z,16.30,14.80,31.00,16.30,31.00
    2027-01-05T01:00:00Z,16.10,13.85,30.40,16.10,30.40
    2027-01-05T01:10:00Z,16.20,13.95,30.90,16.21,30.90

    """
  stdout = """
    Log: 2 racks, every 600s from 2027-01-05T00:00:00Z to 2027-01-05T01:10:00Z
    Supply air: 15.90 to 16.30 C
    Overheating: 0.00 degree-minutes, at 0 racks

    Work  Max supply   Rise
    none       26.00  +9.70

    {closing_lines("A")}

    Rank  Rack  Limit  Degree-min  Cause  Leak  Max supply  If sealed              Worst at
       -  A     27.00        0.00  -         ?       26.00          -  2027-01-05T00:20:00Z
       -  B     27.00        0.00  -         ?       26.49          -  2027-01-05T01:10:00Z

    """
  with_tool(() => { expect run_piped(input) == CommandResult { stdout } })
}

test "a suspect inlet goes by the kept rows, and a stuck one is the reason for no plan"
    with scenarios {
  log_text = """
    time,supply,A.inlet,A.exhaust,B.inlet,B.exhaust
    2027-01-05T00:00:00Z,16.00,16.00,30.10,5.00,30.10
    2027-01-05T00:10:00Z,16.20,16.20,31.40,5.00,31.40
    2027-01-05T00:20:00Z,16.10,16.10,32.00,5.00,32.00
    2027-01-05T00:30:00Z,15.90,15.90,33.20,5.00,33.20
    2027-01-05T00:40:00Z,16.00,16.00,32.50,5.00,32.50
    2027-01-05T00:50:00Z,16.30,16.30,31.00,5.00,31.00
    2027-01-05T01:00:00Z,16.10,16.10,30.40,5.00,30.40
    2027-01-05T01:10:00Z,16.20,16.20,30.90,5.00,30.90
    2027-01-05T01:20:00Z,16.00,45.00,31.00,5.00,31.00

    """
  skip = "from,to\n2027-01-05T01:20:00Z,2027-01-05T01:20:00Z\n"
  stdout = """
    Log: 2 racks, every 600s from 2027-01-05T00:00:00Z to 2027-01-05T01:10:00Z
    Supply air: 15.90 to 16.30 C
    Overheating: 0.00 degree-minutes, at 0 racks
    Set aside: 1 period. This report covers only the other 8 rows.

    Suspect: A.inlet equals the supply in every row
    Stuck: B.inlet stayed at 5.00 from 2027-01-05T00:00:00Z to 2027-01-05T01:10:00Z

    No supply setting is suggested: inlets can't be predicted from a stuck supply or inlet sensor.

    Rank  Rack  Limit  Degree-min  Cause  Leak  Max supply  If sealed  Worst at
       -  A     27.00       0.00?  -         ?           ?          -         ?
       -  B     27.00       0.00?  -         ?           ?          -         ?

    """
  with_tool(() => {
    expect run_skipping(log_text, skip) == CommandResult { exit_code: 1, stdout }
  })
}
