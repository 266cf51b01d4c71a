test "a time may be written in several ways" {
  cell = each("86400", "1970-01-02T00:00:00Z", "1970-01-02 00:00:00", "1970-01-02T01:00:00+01:00")
  expect parse(cell) == Moment.from_seconds(86_400)
}
