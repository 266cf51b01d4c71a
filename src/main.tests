// The whole report, the options and the output. src/command/ has a file for each other subject, and
// the helpers that run the real main on a simulated machine.
import server/scenarios { CommandResult, run_command, start_command, write_file }
import ./command/logs { two_racks }
import ./command/tool { closing_lines, example_report, refused, run_piped, with_tool }

test "the example hall" with scenarios {
  with_tool(() => {
    expect run_command("racks.csv hall.csv") == CommandResult { stdout: example_report }
  })
}

test "a report that was worked by hand" with scenarios {
  // A's inlet cycles through 26, 28, 28 and 30. Its worst lift is 11, and sealing leaves 2.2.
  expected = """
    Log: 2 racks, every 60s from 2027-01-05T00:00:00Z to 2027-01-05T00:39:00Z
    Supply air: 18.00 to 19.00 C
    Overheating: 50.00 degree-minutes, at 1 rack

    Work       Max supply   Rise
    none            15.50  -3.50
    1. seal A       24.30  +5.30

    {closing_lines("A")}

    Rank  Rack  Limit  Degree-min  Cause    Leak  Max supply  If sealed              Worst at
       1  A     27.00       50.00  exhaust   50%       15.50      24.30  2027-01-05T00:03:00Z
       -  B     27.00        0.00  -         <2%       25.50          -  2027-01-05T00:00:00Z

    """
  with_tool(() => {
    expect run_piped(two_racks(), "--stuck-after 10m") == CommandResult { stdout: expected }
  })
}

test "the margin and the quality of sealing move the setting" with scenarios {
  with_tool(() => {
    output = run_piped(two_racks(), "--stuck-after 10m --margin 0 --sealing 100").stdout
    expect output.contains("1. seal A       26.00  +7.00") and output.contains("B limits the last")
    expect not run_piped(two_racks(), "--stuck-after 10m --sealing 0").stdout.contains("seal A")
  })
}

test "bad input gets a message and no report" with scenarios {
  with_tool(() => {
    expect run_command("x hall.csv") == refused(`"x": no such file or folder`)
    expect run_command("racks.csv x") == refused(`"x": no such file or folder`)
    expect run_command("hall.csv racks.csv")
      == refused("hall.csv:1: expected the columns rack and limit")

    write_file("other.csv", "rack,limit\nA,27\nB,27\n")
    expect run_command("other.csv hall.csv")
      == refused("hall.csv:1: there's no column named A.inlet")
    expect run_piped("{two_racks()}2027-01-05T00:40:00Z,18,hot,30,19,30\n")
      == refused("standard input:42: A.inlet isn't a temperature from -50 to 150")
  })
}

type FewLines = Int where 0 <= it <= 2

// Runs on files that have `blanks[i]` blank lines above their line i, counting from 0.
fn run_spaced(files: [List<Str>], blanks: [FewLines], ending: Str) -> CommandResult {
  for file, name in ["r.csv", "l.csv"] {
    var text = ""
    for i, line in files[file] {
      text.add("{ending.repeat(blanks.get(i) else 0)}{line}{ending}")
    }

    write_file(name, text)
  }

  run_command("r.csv l.csv --stuck-after 10m")
}

test "blank lines change only the line numbers in a refusal" (blanks: [FewLines; 3], is_crlf: Bool)
    with scenarios {
  ending = if is_crlf { "\r\n" } else { "\n" }
  log_text = two_racks()
  sound: List<List<Str>> = ["rack,limit\nA,27\nB,27".lines(), log_text.lines()]
  with_tool(() => {
    expect run_spaced(sound, blanks, ending) == run_piped(log_text, "--stuck-after 10m")
    for file, name in ["r.csv", "l.csv"] {
      for line in 0..blanks.size {
        var damaged = copy sound
        damaged[file][line] = "x"
        number = line + 1 + blanks[..line + 1].sum()
        plain = run_spaced(damaged, [], ending)
        message =
          plain.stderr.strip_prefix("hotrack: {name}:{line + 1}: ") else panic("it's refused")
        expect run_spaced(damaged, blanks, ending) == refused("{name}:{number}: {message.trim()}")
      }
    }
  })
}

test "options are checked" with scenarios {
  option = each("--margin -1", "--margin 0.001", "--sealing 101", "--stuck-after 0s")
  with_tool(() => {
    result = run_command("racks.csv hall.csv {option}")
    expect result.exit_code == 2 and result.stdout == ""
  })
}

test "a reader that goes away ends the tool with 141" with scenarios {
  with_tool(() => {
    process = start_command("racks.csv hall.csv")
    process.close_output()
    expect process.wait_for_exit(1m) == 141
  })
}

test "a log with a rack that ditto marks swallowed is refused" with scenarios {
  with_tool(() => {
    write_file("ditto.csv", "rack,limit,owner\nA,27,\"\nB,27,\"\n")
    expect run_command("ditto.csv -", input: two_racks()) == refused(
      `standard input:1: the column "B.inlet" isn't the inlet or exhaust of a listed rack`
    )
  })
}
