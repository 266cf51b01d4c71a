fn seconds(from: Int, to: Int) -> Period {
  Period { from: Moment.from_seconds(from), to: Moment.from_seconds(to) }
}

fn refusal_of(text: Str) -> Text? {
  _ = parse(text) catch e { return "{e.line else 0}: {e.message}" }
  none
}

test "periods are read as a spreadsheet saves them, whatever the other columns are" {
  text = "\u{feff}note, to,note,from,\r\n\"a, b\", 90 ,,1970-01-01 00:01:00,x\r\n\r\n,5,,5,"
  expect parse(text) == Periods.new([seconds(60, 90), seconds(5, 5)])
}

test "there may be none, which isn't the same as no list" {
  expect parse("from,to\n").count == 0 and no_list.count is none
}

test "a bad header is refused with its line" {
  expect refusal_of(each("", "from\n1\n", "start,to\n", "1,2\n", "from,to,to\n"))
    == "1: expected the columns from and to, once each"
  expect refusal_of("\n\nfrom,until\n") == "3: expected the columns from and to, once each"
}

test "a bad period is refused with its line" {
  expect refusal_of("from,to\n1,2\n\n{each("x,2", "1,", "1,1799310600000")}\n")
    == "4: expected a time such as 2027-01-07T08:30:00Z, or in Unix seconds"
  expect refusal_of("from,to\n2,1\n") == "2: to is before from"
  expect refusal_of("rack,from,to\n1,2,3,4\n") == "2: expected 3 cells, but there are 4"
  expect refusal_of("rack,from,to\n1,2\n") == "2: expected 3 cells, but there are 2"
  expect refusal_of("from,to\n\"1,2\n") is some(message) and message.starts_with("2: ")
}

test "a line break in any cell is refused, with the line where the cell starts" {
  ending = each("\n", "\r\n", "\r")
  message = "a quoted cell has a line break in it, which could hide a period"
  expect refusal_of("from,to,note\n\n1,2,\"a{ending}b\"\n") == "3: {message}"
  expect refusal_of("from,to\n\"1{ending}\",2\n") == "2: {message}"
  expect refusal_of("from,to,\"{ending}1,2,\"\n") == "1: {message}"
  expect refusal_of("\"from{ending}\",to\n") == "1: {message}"
}

type Second = Int where 0 <= it <= 30

test "a time is set aside just if a listed period has it" (ends: List<(Second, Second)>) {
  periods = Periods.new(ends.map(((a, b)) => seconds(min(a, b), max(a, b))))
  expect periods.count == ends.size
  for halves in -1..=61 {
    expect periods.has(Moment.from_ms(500 * halves))
      == ends.any(((a, b)) => 2 * min(a, b) <= halves <= 2 * max(a, b))
  }
}

table Note | cell: Str      | is_closed: Bool {
  empty    | ""             | true
  plain    | "heat gun"     | true
  quoted   | `"a, ""b"" c"` | true
  ditto    | `"`            | false
  opening  | `"a`           | false
  closing  | `19"`          | false
}

// The first line is the header.
test "each line's period is read, or the file is refused" (
  notes: [Note; 4],
  has_lone_cr: [Bool; 4],
  is_crlf: Bool,
) {
  is_note_first = each(true, false)
  var text = ""
  for i, note in notes {
    times = if i == 0 { "from,to" } else { "{10 * i},{10 * i + 5}" }
    text.add(if is_note_first { "{note.cell},{times}" } else { "{times},{note.cell}" })
    text.add(if has_lone_cr[i] { "\r" } else if is_crlf { "\r\n" } else { "\n" })
  }

  found = parse(text) catch e {
    expect e.line is not none and (has_lone_cr.has(true) or notes.any(note => not note.is_closed))
    return
  }

  expect found == Periods.new([seconds(10, 15), seconds(20, 25), seconds(30, 35)])
}
