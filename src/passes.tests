// Each pass is compared with a plain version that takes one reading at a time, in Ints.
import ./moments { Row, repeated, with_readings }

fn plain_excess(readings: [Temperature], limit: Int) -> Int {
  var total = 0
  for reading in readings {
    if reading > limit { total += Int(reading) - limit }
  }

  total
}

test "only the part of a reading that's above the limit counts" {
  expect total_excess([26_99, 27_00, 27_01, 29_50], 27_00) == 2_51
  expect total_excess([], 27_00) == 0
}

test "the excess matches the plain version" (readings: List<Temperature>, limit: Temperature) {
  expect total_excess(readings, limit) == plain_excess(readings, limit)
}

test "the largest excess doesn't overflow a block" {
  size = each(narrow_block - 1, narrow_block, 2 * narrow_block + 1)
  expect total_excess(List.filled(size, Temperature(150_00)), -50_00) == size * 200_00
}

fn plain_sums(rows: [Row]) -> Sums {
  heats = rows.map(row => Int(row.exhaust) - Int(row.inlet))
  lifts = rows.map(row => Int(row.inlet) - Int(row.supply))
  Sums {
    count: rows.size,
    heat: heats.sum(),
    lift: lifts.sum(),
    heat_squared: heats.sum(heat => heat * heat),
    lift_squared: lifts.sum(lift => lift * lift),
    heat_by_lift: List.filled_by(rows.size, i => heats[i] * lifts[i]).sum(),
    supply: rows.sum(row => Int(row.supply)),
    supply_squared: rows.sum(row => Int(row.supply) * row.supply),
  }
}

test "the regression sums match the plain version" (pattern: List<Row>, size: u8) {
  rows = repeated(pattern, size)
  expect with_readings(rows, regression_sums) == plain_sums(rows)
}

test "the largest products of either sign don't overflow a block" {
  row = each(
    Row { supply: -50_00, inlet: 150_00, exhaust: -50_00 },
    Row { supply: -50_00, inlet: 50_00, exhaust: 150_00 },
  )
  rows = repeated([row], narrow_block + 17)
  expect with_readings(rows, regression_sums) == plain_sums(rows)
}
