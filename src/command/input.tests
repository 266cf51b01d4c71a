// How the files are read, and which are refused.
import server/scenarios { CommandResult, run_command, write_file }
import ./logs { two_racks }
import ./tool { refused, run_piped, with_tool }

type FewLines = Int where 0 <= it <= 2

// Runs on files that have `blanks[i]` blank lines above their line i, counting from 0.
fn run_spaced(files: [List<Str>], blanks: [FewLines], ending: Str) -> CommandResult {
  for file, name in ["r.csv", "l.csv"] {
    var text = ""
    for i, line in files[file] {
      text.add("{ending.repeat(blanks.get(i) else 0)}{line}{ending}")
    }

    write_file(name, text)
  }

  run_command("r.csv l.csv --stuck-after 10m")
}

test "bad input gets a message and no report" with scenarios {
  with_tool(() => {
    expect run_command("x hall.csv") == refused(`"x": no such file or folder`)
    expect run_command("racks.csv x") == refused(`"x": no such file or folder`)
    expect run_command("hall.csv racks.csv")
      == refused("hall.csv:1: expected the columns rack and limit")

    write_file("other.csv", "rack,limit\nA,27\nB,27\n")
    expect run_command("other.csv hall.csv")
      == refused("hall.csv:1: there's no column named A.inlet")
    expect run_piped("{two_racks()}2027-01-05T00:40:00Z,18,hot,30,19,30\n")
      == refused("standard input:42: A.inlet isn't a temperature from -50 to 150")
  })
}

test "blank lines change only the line numbers in a refusal" (blanks: [FewLines; 3], is_crlf: Bool)
    with scenarios {
  ending = if is_crlf { "\r\n" } else { "\n" }
  log_text = two_racks()
  sound: List<List<Str>> = ["rack,limit\nA,27\nB,27".lines(), log_text.lines()]
  with_tool(() => {
    expect run_spaced(sound, blanks, ending) == run_piped(log_text, "--stuck-after 10m")
    for file, name in ["r.csv", "l.csv"] {
      for line in 0..blanks.size {
        var damaged = copy sound
        damaged[file][line] = "x"
        number = line + 1 + blanks[..line + 1].sum()
        plain = run_spaced(damaged, [], ending)
        message =
          plain.stderr.strip_prefix("hotrack: {name}:{line + 1}: ") else panic("it's refused")
        expect run_spaced(damaged, blanks, ending) == refused("{name}:{number}: {message.trim()}")
      }
    }
  })
}

test "a log with a rack that ditto marks swallowed is refused" with scenarios {
  with_tool(() => {
    write_file("ditto.csv", "rack,limit,owner\nA,27,\"\nB,27,\"\n")
    expect run_command("ditto.csv -", input: two_racks()) == refused(
      `standard input:1: the column "B.inlet" isn't the inlet or exhaust of a listed rack`
    )
  })
}
