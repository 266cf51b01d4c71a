// Plans for a cooling unit's dial, with --dial.
import server/scenarios { CommandResult }
import ./logs { four_racks, frozen, leaking, log_of }
import ./tool { closing_lines, run_piped, run_saved, with_tool }

test "each setting is rounded down to the dial" with scenarios {
  stdout = """
    Log: 4 racks, every 600s from 2027-01-05T00:00:00Z to 2027-01-05T04:50:00Z
    Supply air: 16.00 to 16.40 C
    Overheating: 134.00 degree-minutes, at 1 rack

    Work       Max supply   Rise
    none            14.00  -2.40
    1. seal A       17.00  +0.60
    2. seal B       20.00  +3.60
    3. seal C       23.00  +6.60
    4. seal D       23.50  +7.10

    The dial runs from 12.00 to 26.00 C, in steps of 0.50.
    {closing_lines("A")}

    Rank  Rack  Limit  Degree-min  Cause    Leak  Max supply  If sealed              Worst at
       1  A     27.00      134.00  exhaust   50%       14.05      23.65  2027-01-05T00:40:00Z
       2  B     27.00        0.00  -         43%       17.10      24.30  2027-01-05T00:40:00Z
       3  C     27.00        0.00  -         33%       20.15      24.95  2027-01-05T00:40:00Z
       4  D     27.00        0.00  -         20%       23.15      25.55  2027-01-05T00:40:00Z

    """
  with_tool(() => {
    expect run_saved(four_racks(), "--dial 12:26:0.5") == CommandResult { stdout }
  })
}

test "the plan ends once it reaches the top of the dial" with scenarios {
  stdout = """
    Log: 4 racks, every 600s from 2027-01-05T00:00:00Z to 2027-01-05T04:50:00Z
    Supply air: 16.00 to 16.40 C
    Overheating: 134.00 degree-minutes, at 1 rack

    Work       Max supply   Rise
    none            14.00  -2.40
    1. seal A       17.00  +0.60
    2. seal B       20.00  +3.60

    The dial runs from 12.00 to 20.00 C, in steps of 0.50.
    {closing_lines("The dial")}

    Rank  Rack  Limit  Degree-min  Cause    Leak  Max supply  If sealed              Worst at
       1  A     27.00      134.00  exhaust   50%       14.05      23.65  2027-01-05T00:40:00Z
       2  B     27.00        0.00  -         43%       17.10      24.30  2027-01-05T00:40:00Z
       3  C     27.00        0.00  -         33%       20.15      24.95  2027-01-05T00:40:00Z
       4  D     27.00        0.00  -         20%       23.15      25.55  2027-01-05T00:40:00Z

    """
  with_tool(() => {
    expect run_saved(four_racks(), "--dial 12:20:0.5") == CommandResult { stdout }
  })
}

test "a step that gains nothing stays, unless it's after the last gain" with scenarios {
  stdout = """
    Log: 4 racks, every 600s from 2027-01-05T00:00:00Z to 2027-01-05T04:50:00Z
    Supply air: 16.00 to 16.40 C
    Overheating: 244.00 degree-minutes, at 2 racks

    Work       Max supply   Rise
    none            14.00  -2.40
    1. seal A       14.00  -2.40
    2. seal B       20.00  +3.60
    3. seal C       23.00  +6.60

    The dial runs from 12.00 to 26.00 C, in steps of 1.00.
    {closing_lines("A", sealing: 77)}

    Rank  Rack  Limit  Degree-min  Cause    Leak  Max supply  If sealed              Worst at
       1  A     27.00      134.00  exhaust   50%       14.05      23.29  2027-01-05T00:40:00Z
       2  B     27.00      110.00  exhaust   50%       14.25      23.49  2027-01-05T00:40:00Z
       3  C     27.00        0.00  -         33%       20.15      24.77  2027-01-05T00:40:00Z
       4  D     27.00        0.00  -         20%       23.15      25.46  2027-01-05T00:40:00Z

    """
  log_text = leaking([("A", 100, 45), ("B", 100, 25), ("C", 50, 35), ("D", 25, 35)])
  with_tool(() => {
    expect run_saved(log_text, "--sealing 77 --dial 12:26:1") == CommandResult { stdout }
  })
}

test "a dial's steps count from its lowest setting" with scenarios {
  stdout = """
    Log: 2 racks, every 600s from 2027-01-05T00:00:00Z to 2027-01-05T04:50:00Z
    Supply air: 16.00 to 16.40 C
    Overheating: 180.00 degree-minutes, at 1 rack

    Work       Max supply   Rise
    none            13.20  -3.20
    1. seal A       16.20  -0.20
    2. seal B       25.20  +8.80

    The dial runs from 10.20 to 25.20 C, in steps of 0.75.
    {closing_lines("The dial", margin: "1.00", sealing: 100)}

    Rank  Rack  Limit  Degree-min  Cause    Leak  Max supply  If sealed              Worst at
       1  A     27.00      180.00  exhaust   50%       13.20      25.20  2027-01-05T00:40:00Z
       2  B     27.00        0.00  -         43%       16.50      25.50  2027-01-05T00:40:00Z

    """
  log_text = leaking([("A", 100, 80), ("B", 75, 50)])
  with_tool(() => {
    expect run_saved(log_text, "--margin 1 --sealing 100 --dial 10.2:25.2:0.75")
      == CommandResult { stdout }
  })
}

test "a dial may have just one setting" with scenarios {
  stdout = """
    Log: 2 racks, every 600s from 2027-01-05T00:00:00Z to 2027-01-05T04:50:00Z
    Supply air: 16.00 to 16.40 C
    Overheating: 0.00 degree-minutes, at 0 racks

    Work  Max supply   Rise
    none       18.00  +1.60

    The dial runs from 18.00 to 18.00 C, in steps of 1.00.
    {closing_lines("The dial")}

    Rank  Rack  Limit  Degree-min  Cause  Leak  Max supply  If sealed              Worst at
       1  C     27.00        0.00  -       33%       20.15      24.95  2027-01-05T00:40:00Z
       2  D     27.00        0.00  -       20%       23.15      25.55  2027-01-05T00:40:00Z

    """
  log_text = leaking([("C", 50, 35), ("D", 25, 35)])
  with_tool(() => {
    expect run_saved(log_text, "--dial 18:18:1") == CommandResult { stdout }
  })
}

test "a dial makes no difference to a report with no plan" with scenarios {
  stdout = """
    Log: 2 racks, every 600s from 2027-01-05T00:00:00Z to 2027-01-05T04:50:00Z
    Supply air: 16.00 to 16.40 C
    Overheating: 116.00 degree-minutes, at 1 rack

    Stuck: B.inlet stayed at 22.80 from 2027-01-05T01:40:00Z to 2027-01-05T02:40:00Z

    No supply setting is suggested: inlets can't be predicted from a stuck supply or inlet sensor.

    Rank  Rack  Limit  Degree-min  Cause    Leak  Max supply  If sealed              Worst at
       1  A     27.00      116.00  exhaust   50%       14.20      23.80  2027-01-05T00:40:00Z
       -  B     27.00       0.00?  -           ?           ?          -                     ?

    """
  log_text = frozen(leaking([("A", 100, 30), ("B", 75, 40)]), "B.inlet", 22_80, 10, 17)
  with_tool(() => {
    expect run_saved(log_text, "--dial 12:26:0.5") == CommandResult { exit_code: 1, stdout }
  })
}

test "a bad dial gets a message that names the option, and no report" with scenarios {
  text = each("12:22:0", "12:22:0.75", "-1:22:1", "12:22", "")
  log_text = leaking([("A", 100, 30)])
  with_tool(() => {
    result = run_saved(log_text, "--dial {text}")
    expect result.exit_code == 2 and result.stdout == "" and result.stderr.contains("--dial")
  })
}

test "a step that needs colder air than the dial can give has no setting" with scenarios {
  advice = """
    Work       Max supply   Rise
    none                -      -
    1. seal A           -      -
    2. seal B       20.00  +3.60
    3. seal C       22.00  +5.60

    A step marked - has no safe setting: it needs colder air than the dial can give.
    The dial runs from 18.00 to 22.00 C, in steps of 0.50.
    Each step includes
    """
  with_tool(() => {
    result = run_saved(four_racks(), "--dial 18:22:0.5")
    expect result.exit_code == 0 and result.stdout.contains(advice)
  })
}

test "there's no plan unless sealing can reach the dial's lowest setting" with scenarios {
  advice = """
    at 1 rack

    No supply setting is suggested: even with sealing, A needs colder air than the dial can give.

    Rank
    """
  with_tool(() => {
    too_warm = run_saved(four_racks(), "--dial 23.66:25.66:1")
    expect too_warm.exit_code == 1 and too_warm.stdout.contains(advice)

    just_enough = run_saved(four_racks(), "--dial 23.65:25.65:1")
    expect just_enough.exit_code == 0
    expect just_enough.stdout.contains("4. seal D       23.65  +7.25\n\n")
  })
}

test "a plan that reaches the dial only after sealing exits with 0" with scenarios {
  input = log_of(["A", "B"], 32, 10m, row => {
    (supply, heat) = (15_90 + row % 2 * 20, 8_00 + row / 2 % 2 * 4_00)
    leaky = supply + 3_00 + heat / 2
    [supply, leaky, leaky + heat, supply + 50, supply + 50 + heat]
  })

  stdout = """
    Log: 2 racks, every 600s from 2027-01-05T00:00:00Z to 2027-01-05T05:10:00Z
    Supply air: 15.90 to 16.10 C
    Overheating: 0.00 degree-minutes, at 0 racks

    Work       Max supply   Rise
    none                -      -
    1. seal A       22.00  +5.90

    A step marked - has no safe setting: it needs colder air than the dial can give.
    The dial runs from 18.00 to 24.00 C, in steps of 0.50.
    {closing_lines("A")}

    Rank  Rack  Limit  Degree-min  Cause  Leak  Max supply  If sealed              Worst at
       1  A     27.00        0.00  -       33%       17.50      22.30  2027-01-05T00:20:00Z
       -  B     27.00        0.00  -       <2%       26.00          -  2027-01-05T00:00:00Z

    """
  with_tool(() => {
    expect run_piped(input, "--dial 18:24:0.5") == CommandResult { stdout }
  })
}

test "the rack that's out of the dial's reach is named, though it isn't ranked first"
    with scenarios {
  input = log_of(["A", "B"], 32, 10m, row => {
    (supply, heat) = (15_90 + row % 2 * 20, 8_00 + row / 2 % 2 * 4_00)
    (a, b) = (supply + 3_00 + heat / 2, supply + heat)
    [supply, a, a + heat, b, b + heat]
  })

  stdout = """
    Log: 2 racks, every 600s from 2027-01-05T00:00:00Z to 2027-01-05T05:10:00Z
    Supply air: 15.90 to 16.10 C
    Overheating: 160.00 degree-minutes, at 1 rack

    No supply setting is suggested: even with sealing, A needs colder air than the dial can give.

    Rank  Rack  Limit  Degree-min  Cause    Leak  Max supply  If sealed              Worst at
       1  B     27.00      160.00  exhaust   50%       14.50      24.10  2027-01-05T00:20:00Z
       2  A     27.00        0.00  -         33%       17.50      22.30  2027-01-05T00:20:00Z

    """
  with_tool(() => {
    expect run_saved(input, "--dial 22.31:26.31:1") == CommandResult { exit_code: 1, stdout }
  })
}
