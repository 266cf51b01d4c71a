// Leaks, and what's told apart from them.
import server/scenarios { CommandResult }
import ./logs { log_of }
import ./tool { closing_lines, run_piped, run_saved, with_tool }

test "a supply that cycles isn't blamed on a leak" with scenarios {
  // The rack has no leak and a steady load, and takes a few minutes to follow the supply.
  var inlet = 26.0, exhaust = 38.0
  input = log_of(["A"], 120, 1m, minute => {
    supply = if minute / 15 % 2 == 0 { 27.0 } else { 23.0 }
    inlet += (supply + 1.5 - inlet) / 3.0
    exhaust += (inlet + 12.0 - exhaust) / 5.0
    [supply, inlet, exhaust].map(
      degrees => (degrees * 100.0).round().to_int() else panic("it's small")
    )
  })

  stdout = """
    Log: 1 rack, every 60s from 2027-01-05T00:00:00Z to 2027-01-05T01:59:00Z
    Supply air: 23.00 to 27.00 C
    Overheating: 66.22 degree-minutes, at 1 rack

    Work  Max supply   Rise
    none       22.34  -4.66

    {closing_lines("A")}

    Rank  Rack  Limit  Degree-min  Cause   Leak  Max supply  If sealed              Worst at
       -  A     27.00       66.22  supply     ?       22.34          -  2027-01-05T00:15:00Z

    """
  with_tool(() => { expect run_piped(input) == CommandResult { stdout } })
}

test "a leak is measured if the heat varies just as much as the supply, and not if less"
    with scenarios {
  input = log_of(["A", "B", "C", "D"], 32, 10m, row => {
    (supply, busy) = (15_00 + row % 2 * 2_00, row / 2 % 2)
    (equal, less) = (9_00 + busy * 2_00, 9_01 + busy * 1_98)
    (a, b, tight) = (supply + 6_00 + busy * 1_00, supply + 5_00 + busy * 99, supply + 50)
    [supply, a, a + equal, b, b + less, tight, tight + equal, tight, tight + less]
  })

  stdout = """
    Log: 4 racks, every 600s from 2027-01-05T00:00:00Z to 2027-01-05T05:10:00Z
    Supply air: 15.00 to 17.00 C
    Overheating: 0.00 degree-minutes, at 0 racks

    Work       Max supply   Rise
    none            19.50  +2.50
    1. seal A       20.51  +3.51

    {closing_lines("B")}

    Rank  Rack  Limit  Degree-min  Cause  Leak  Max supply  If sealed              Worst at
       1  A     27.00        0.00  -       33%       19.50      23.90  2027-01-05T00:20:00Z
       -  B     27.00        0.00  -         ?       20.51          -  2027-01-05T00:20:00Z
       -  C     27.00        0.00  -       <2%       26.00          -  2027-01-05T00:00:00Z
       -  D     27.00        0.00  -         ?       26.00          -  2027-01-05T00:00:00Z

    """
  with_tool(() => { expect run_piped(input) == CommandResult { stdout } })
}

test "a leak is taken as 90% at most, and one in warm supply air shares the blame" with scenarios {
  input = log_of(["A", "B"], 32, 10m, row => {
    (supply, busy) = (27_90 + row % 2 * 20, row / 2 % 2)
    (a, b) = (supply + 3_00 + busy * 1_00, supply + 10_00 + busy * 10_00)
    [supply, a, a + 8_00 + busy * 4_00, b, b + 1_00 + busy * 1_00]
  })

  stdout = """
    Log: 2 racks, every 600s from 2027-01-05T00:00:00Z to 2027-01-05T05:10:00Z
    Supply air: 27.90 to 28.10 C
    Overheating: 6560.00 degree-minutes, at 2 racks

    Work       Max supply    Rise
    none             6.50  -21.60
    1. seal B       20.90   -7.20

    {closing_lines("B")}

    Rank  Rack  Limit  Degree-min  Cause    Leak  Max supply  If sealed              Worst at
       1  B     27.00     5120.00  exhaust   90%        6.50      20.90  2027-01-05T00:20:00Z
       2  A     27.00     1440.00  both      20%       22.50      24.90  2027-01-05T00:20:00Z

    """
  with_tool(() => { expect run_saved(input) == CommandResult { stdout } })
}
