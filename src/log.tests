import system { FakeDisk }

with Fs, Disk, FileInfo, FileControl = FakeDisk.new()

const header = "time,supply,A.inlet,A.exhaust\n"

// A small batch puts each line in a block of its own.
fn log_of(text: Str, skip: Periods = periods.no_list) -> Log {
  io.save("log.csv", text)
  read(io.reader("log.csv"), [Rack { name: "A", limit: 27_00 }], skip, each(1, 40, 1 << 20))
}

fn refusal_of(text: Str, skip: Periods = periods.no_list) -> Text? {
  _ = log_of(text, skip) catch Refusal(e) { return "{e.line else 0}: {e.message}" }
  none
}

test "a series runs through all the blocks" {
  found = log_of("\u{feff}{header}60,18,21,31\n360,19,22,32\n\n660,20,23,33\n960,21,24,34\n")
  expect found.rows == 4 and found.schedule.interval == 5m
  expect timestamp.format(found.schedule.time_of(3)) == "1970-01-01T00:16:00Z"
  expect found.series(0) == [18_00, 19_00, 20_00, 21_00]
  expect found.series(2) == [31_00, 32_00, 33_00, 34_00]
}

test "blank lines above the header are skipped, and counted" {
  expect log_of("\u{feff}\n\r\n{header}0,18,21,31\n60,19,22,32\n").series(0) == [18_00, 19_00]
  expect refusal_of("\n\ntime,supply\n") == "3: there's no column named A.inlet"
  expect refusal_of("\n\n{header}0,1,2,3\n0,1,2,3\n") == "5: the time isn't after the row before"
  expect refusal_of("\n\n") == "0: the log is empty"
}

test "a row that's missing, repeated or out of order is refused" {
  expect refusal_of("{header}0,1,2,3\n60,1,2,3\n\n{each(0, 60, 119, 180)},1,2,3\n")
    == "5: expected 1970-01-01T00:02:00Z, as rows are 60s apart"
  expect refusal_of("{header}60,1,2,3\n{each(0, 60)},1,2,3\n")
    == "3: the time isn't after the row before"
}

test "a log needs two rows" {
  expect refusal_of("") == "0: the log is empty"
  expect refusal_of("{header}{each("", "\n", "0,1,2,3\n")}")
    == "0: the log needs at least two rows of readings"
}

test "damage in a late batch refuses the whole log" {
  expect refusal_of("{header}0,1,2,3\n60,1,2,3\n120,1,2,3\n180,1,2,3\n240,1,2,3")
    == "6: the last line has no line ending, so it may be cut short"
}

test "an empty cell repeats the reading above it, even from another block" {
  found = log_of("{header}0,18,21,31\n60,,22,\n\n120,, ,33\n180,\"\",24,\n240,19,,\n")
  expect found.series(0) == [18_00, 18_00, 18_00, 18_00, 19_00]
  expect found.series(1) == [21_00, 22_00, 22_00, 24_00, 24_00]
  expect found.series(2) == [31_00, 31_00, 33_00, 33_00, 33_00]
  expect found.extent().empty_cells == 8
}

test "the first row can't have an empty cell or a zero" {
  expect refusal_of("{header}\n0,18,{each("", "0", "00.00", "-0.004")},31\n60,18,21,31\n")
    == "3: A.inlet is empty or zero, and has no earlier reading"
}

test "any log reads back as it was written, but for its empty cells and zeros" (
  first: [Temperature; 3],
  rest: List<[Temperature?; 3]>,
) {
  if rest.is_empty() { return }
  var text = "{header}0,{first.map(reading => temperature.format(reading)).join(",")}\n"
  var expected = first.map(reading => List.filled(1, reading))
  for row, cells in rest {
    text.add("{row + 1}")
    for sensor, cell in cells {
      text.add(if cell is some(reading) { ",{temperature.format(reading)}" } else { "," })
      expected[sensor].push(
        if cell is some(reading) and reading != 0 { reading } else { expected[sensor][row] }
      )
    }

    text.add("\r\n")
  }

  if first.has(0) {
    expect log_of(text) fails Refusal { line: 2, .. }
    return
  }

  found = log_of(text)
  expect List.filled_by(3, sensor => found.series(sensor)) == expected
}

fn outages() -> Periods { periods.parse("from,to\n0,60\n240,300\n420,420\n") }

test "only the time is read from a row that's set aside, wherever it stands" {
  kept = ["120,18,21,31\n", "180,19,22,32\n", "360,,0,33\n", "480,20,23,34\n"]
  aside = each("", "240\n", "\"0\"\r\n", "300,NaN,\"\n300,1,2,3,4\n", "420,99,99,99\n")
  place = each(0..=4)
  found = log_of("{header}{kept[..place].join("")}{aside}{kept[place..].join("")}", outages())
  expect found.series(0) == [18_00, 19_00, 19_00, 20_00]
  expect found.series(1) == [21_00, 22_00, 22_00, 23_00]
  expect found.extent().empty_cells == 2 and found.schedule.time_of(3).seconds() == 480
}

test "kept rows are checked as strictly as ever" {
  start = "{header}120,1,2,3\n180,1,2,3\n240,x\n"
  expect refusal_of("{start}{each(180, 301, 480)},1,2,3\n", outages())
    == "5: expected 1970-01-01T00:06:00Z, as rows are 60s apart"
  expect refusal_of("{start}360,1,2\n", outages()) == "5: expected 4 cells, but there are 3"
  expect refusal_of("{header}60,1,2,3\n120,1,,3\n180,1,2,3\n", outages())
    == "3: A.inlet is empty or zero, and has no earlier reading"
  expect refusal_of("{header}60,1,2,3\n120,1,2,3\n240,1,2,3\n", outages())
    == "0: the log needs at least two rows of readings outside the periods"
}

test "a bad time or a missing line ending is refused even in a period" {
  start = "{header}120,1,2,3\n180,1,2,3\n240,x\n"
  expect refusal_of("{start}24o,1,2,3\n300,x\n", outages())
    == "5: expected a time such as 2027-01-07T08:30:00Z, or in Unix seconds"
  expect refusal_of("{start}300,1,2,3", outages())
    == "5: the last line has no line ending, so it may be cut short"
}
