import ./moments { Row, for_each_tile, repeated, with_readings }
import ./temperature { Temperature }

fn check_rows(rows: [Row], cut: Size, lane: Lane) {
  var first = Regression.new(), second = Regression.new()
  for_each_tile(rows[..cut], lane, strips => first.add(strips))
  for_each_tile(rows[cut..], lane, strips => second.add(strips))
  first.append(second)
  expect first.sums(lane) == with_readings(rows, passes.regression_sums)
  expect first.peak_lift[lane] == max(rows.map(row => row.inlet - row.supply).max() else 0, 0)
}

test "the sums match the plain version" (pattern: List<Row>, size: u8, cut: u8, lane: Lane) {
  // Readings that are close together keep to the narrow sums.
  scale = each(i16(1), 3)
  scaled = pattern.map(row => Row {
    supply: row.supply / scale,
    inlet: row.inlet / scale,
    exhaust: row.exhaust / scale,
  })

  rows = repeated(scaled, size)
  check_rows(rows, min(cut, rows.size), lane)
}

test "products on either side of the narrow limit don't overflow" {
  far = narrow_limit + each(0, 1)
  (lift, heat) = each((far, -far), (-far, far), (far, 0), (-far, 0), (0, far), (0, -far))
  inlet = 50_00
  row = Row {
    supply: Temperature(inlet - lift),
    inlet: Temperature(inlet),
    exhaust: Temperature(inlet + heat),
  }

  check_rows(repeated([row], 64), 32, 31)
}
