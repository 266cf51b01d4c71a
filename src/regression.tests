import ./moments { Row, for_each_tile, repeated, with_readings }
import ./temperature { Temperature }

fn check_rows(rows: [Row], cut: Size, lane: Lane) {
  var first = Regression.new(), second = Regression.new()
  for_each_tile(rows[..cut], lane, strips => first.add(strips))
  for_each_tile(rows[cut..], lane, strips => second.add(strips))
  first.append(second)
  expect first.sums(lane) == with_readings(rows, passes.regression_sums)
}

fn narrowed(row: Row) -> Row {
  Row {
    supply: (row.supply + 50_00) / 3,
    inlet: (row.inlet + 50_00) / 3,
    exhaust: (row.exhaust + 50_00) / 3,
  }
}

test "the sums match the plain version" (pattern: List<Row>, size: u8, cut: u8, lane: Lane) {
  is_narrow = each(true, false)
  scaled = pattern.map(row => if is_narrow { narrowed(row) } else { row })

  rows = repeated(scaled, size)
  check_rows(rows, min(cut, rows.size), lane)
}

test "products on either side of the narrow limit don't overflow" {
  (low, high) = (Temperature(each(0, -1)), Temperature(narrow_limit + each(i16(0), 1)))
  row = Row { supply: each(low, high), inlet: each(low, high), exhaust: each(low, high) }
  check_rows(repeated([row], 64), 32, 31)
}
