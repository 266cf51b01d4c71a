// How the files are read, and which are refused.
import server/scenarios { CommandResult, run_command, write_file }
import ./logs { two_racks }
import ./tool { closing_lines, refused, run_piped, run_saved, with_tool }

const seven_rows = """
  time,supply,A.inlet,A.exhaust,B.inlet,B.exhaust
  2027-01-05T00:00:00Z,16.00,18.00,30.00,25.00,37.00
  2027-01-05T00:10:00Z,16.20,18.60,30.60,25.20,37.20
  2027-01-05T00:20:00Z,16.10,18.40,30.40,28.10,40.10
  2027-01-05T00:30:00Z,15.90,18.00,30.00,24.90,36.90
  2027-01-05T00:40:00Z,16.00,18.50,30.50,25.00,37.00
  2027-01-05T00:50:00Z,16.30,18.90,30.90,25.30,37.30
  2027-01-05T01:00:00Z,16.10,18.30,30.30,25.10,37.10

  """

type FewLines = Int where 0 <= it <= 2

// Runs on files that have `blanks[i]` blank lines above their line i, counting from 0.
fn run_spaced(files: [List<Str>], blanks: [FewLines], ending: Str) -> CommandResult {
  for file, name in ["r.csv", "l.csv"] {
    var text = ""
    for i, line in files[file] {
      text.add("{ending.repeat(blanks.get(i) else 0)}{line}{ending}")
    }

    write_file(name, text)
  }

  run_command("r.csv l.csv --stuck-after 10m")
}

test "bad input gets a message and no report" with scenarios {
  with_tool(() => {
    expect run_command("x hall.csv") == refused(`"x": no such file or folder`)
    expect run_command("racks.csv x") == refused(`"x": no such file or folder`)
    expect run_command("hall.csv racks.csv")
      == refused("hall.csv:1: expected the columns rack and limit")

    write_file("other.csv", "rack,limit\nA,27\nB,27\n")
    expect run_command("other.csv hall.csv")
      == refused("hall.csv:1: there's no column named A.inlet")
    expect run_piped("{two_racks()}2027-01-05T00:40:00Z,18,hot,30,19,30\n")
      == refused("standard input:42: A.inlet isn't a temperature from -50 to 150")
  })
}

test "blank lines change only the line numbers in a refusal" (blanks: [FewLines; 3], is_crlf: Bool)
    with scenarios {
  ending = if is_crlf { "\r\n" } else { "\n" }
  log_text = two_racks()
  sound: List<List<Str>> = ["rack,limit\nA,27\nB,27".lines(), log_text.lines()]
  with_tool(() => {
    expect run_spaced(sound, blanks, ending) == run_piped(log_text, "--stuck-after 10m")
    for file, name in ["r.csv", "l.csv"] {
      for line in 0..blanks.size {
        var damaged = copy sound
        damaged[file][line] = "x"
        number = line + 1 + blanks[..line + 1].sum()
        plain = run_spaced(damaged, [], ending)
        message =
          plain.stderr.strip_prefix("hotrack: {name}:{line + 1}: ") else panic("it's refused")
        expect run_spaced(damaged, blanks, ending) == refused("{name}:{number}: {message.trim()}")
      }
    }
  })
}

test "a log with a rack that ditto marks swallowed is refused" with scenarios {
  with_tool(() => {
    write_file("ditto.csv", "rack,limit,owner\nA,27,\"\nB,27,\"\n")
    expect run_command("ditto.csv -", input: seven_rows) == refused(
      `standard input:1: the column "B.inlet" isn't the inlet or exhaust of a listed rack`
    )
  })
}

test "a rack's note may have a line break, and a limit or a margin may end in zeros"
    with scenarios {
  input = """
    time,supply,Z.inlet,Z.exhaust,M.inlet,M.exhaust,A.inlet,A.exhaust
    2027-01-05T00:00:00Z,16.00,25.00,37.00,25.00,37.00,25.00,37.00
    2027-01-05T00:10:00Z,16.20,25.20,37.20,27.70,39.70,25.20,37.20
    2027-01-05T00:20:00Z,16.10,28.10,40.10,28.10,40.10,28.10,40.10
    2027-01-05T00:30:00Z,15.90,24.90,36.90,24.90,36.90,24.90,36.90
    2027-01-05T00:40:00Z,16.00,25.00,37.00,25.00,37.00,25.00,37.00
    2027-01-05T00:50:00Z,16.30,25.30,37.30,25.30,37.30,25.30,37.30
    2027-01-05T01:00:00Z,16.10,25.10,37.10,25.10,37.10,25.10,37.10

    """
  stdout = """
    Log: 3 racks, every 600s from 2027-01-05T00:00:00Z to 2027-01-05T01:00:00Z
    Supply air: 15.90 to 16.30 C
    Overheating: 40.00 degree-minutes, at 3 racks

    Work  Max supply   Rise
    none       14.50  -1.80

    {closing_lines("M")}

    Rank  Rack  Limit  Degree-min  Cause    Leak  Max supply  If sealed              Worst at
       -  M     27.00       18.00  unclear     ?       14.50          -  2027-01-05T00:20:00Z
       -  Z     27.00       11.00  unclear     ?       14.50          -  2027-01-05T00:20:00Z
       -  A     27.00       11.00  unclear     ?       14.50          -  2027-01-05T00:20:00Z

    """
  with_tool(() => {
    write_file(
      "noted.csv",
      "rack,limit,note\nZ,27.000,\"by the door,\nnew in May\"\nM,27,\nA,27.0,\n",
    )
    expect run_command("noted.csv - --margin 0.500", input: input) == CommandResult { stdout }
  })
}

test "a limit that would need rounding is refused" with scenarios {
  with_tool(() => {
    write_file("exact.csv", "rack,limit\nA,27\nB,26.995\n")
    expect run_command("exact.csv -", input: seven_rows)
      == refused("exact.csv:3: B needs a limit from -50 to 150, with at most two decimal places")
  })
}

test "a log may mix its ways of writing times and readings" with scenarios {
  lines = [
    "\u{feff}time,A.exhaust,supply,A.inlet",
    "2027-01-05T00:00:00Z,38.1,16,26.5",
    `2027-01-05 00:00:07,39.4,"16.2",27.005`,
    "",
    "2027-01-05T01:00:14+01:00,39,16.1,27.004",
    "1799107221,38.2,15.9, 27.2",
    "2027-01-05T00:00:28Z,38.5,16.0,26.8",
  ]
  stdout = """
    Log: 1 rack, every 7s from 2027-01-05T00:00:00Z to 2027-01-05T00:00:28Z
    Supply air: 15.90 to 16.20 C
    Overheating: 0.03 degree-minutes, at 1 rack

    Work  Max supply   Rise
    none       15.20  -1.00

    {closing_lines("A")}

    Rank  Rack  Limit  Degree-min  Cause    Leak  Max supply  If sealed              Worst at
       -  A     27.00        0.03  unclear     ?       15.20          -  2027-01-05T00:00:21Z

    """
  with_tool(() => {
    expect run_piped("{lines.join("\r\n")}\r\n", "--stuck-after 28s") == CommandResult { stdout }
  })
}

test "a log that's cut short in its last reading is refused" with scenarios {
  with_tool(() => {
    expect run_saved(seven_rows[..seven_rows.size - "10\n".size])
      == refused("log.csv:8: the last line has no line ending, so it may be cut short")
  })
}
