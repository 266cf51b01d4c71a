const sensor_names: List<Text> = ["supply", "A.inlet"]

fn refusal_of(text: Str) -> Text? {
  _ = parse(text, 2, sensor_names, periods.no_list) catch e {
    return "{e.line else 0}: {e.message}"
  }

  none
}

test "rows become columns" {
  block = parse("0,18,24.5\r\n\n\"60\", 18.25 ,\"-3\"\n", 2, sensor_names, periods.no_list)
  expect block.column(0) == [18_00, 18_25] and block.column(1) == [24_50, -3_00]
  expect block.stamps.map(stamp => (stamp.time.seconds(), stamp.line)) == [(0, 2), (60, 4)]
}

test "a time in milliseconds or in an unknown form is refused" {
  expect refusal_of("{each("1799310600000", "7/1/2027 08:30", "")},18,24\n")
    == "2: expected a time such as 2027-01-07T08:30:00Z, or in Unix seconds"
}

test "a damaged row is refused" {
  expect refusal_of("0,18,24\n60,18\n") == "3: expected 3 cells, but there are 2"
  expect refusal_of("0,18,24,25\n") == "2: expected 3 cells, but there are 4"
  expect refusal_of("0\n") == "2: expected 3 cells, but there are 1"
  expect refusal_of("0,18,-127\n") == "2: A.inlet isn't a temperature from -50 to 150"
  expect refusal_of("0,18,24\n60,18,2")
    == "3: the last line has no line ending, so it may be cut short"
}
