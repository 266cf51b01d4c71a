// Each pass is compared with a plain version that takes one reading at a time, in Ints.

fn plain_excess(readings: [Temperature], limit: Int) -> Int {
  var total = 0
  for reading in readings {
    if reading > limit { total += Int(reading) - limit }
  }

  total
}

test "only the part of a reading that's above the limit counts" {
  expect total_excess([26_99, 27_00, 27_01, 29_50], 27_00) == 2_51
  expect total_excess([], 27_00) == 0
}

test "the excess matches the plain version" (readings: List<Temperature>, limit: Temperature) {
  expect total_excess(readings, limit) == plain_excess(readings, limit)
}

test "the largest excess doesn't overflow a block" {
  size = each(narrow_block - 1, narrow_block, 2 * narrow_block + 1)
  expect total_excess(List.filled(size, Temperature(150_00)), -50_00) == size * 200_00
}

type Row { supply: Temperature, inlet: Temperature, exhaust: Temperature }

fn with_readings(rows: [Row], check: fn(Readings)) {
  supply = rows.map(row => row.supply)
  inlet = rows.map(row => row.inlet)
  exhaust = rows.map(row => row.exhaust)
  check(Readings { supply, inlet, exhaust })
}

// Generated lists are short, so this repeats one until it fills a few vectors.
fn repeated(rows: [Row], size: Size) -> List<Row> {
  if rows.is_empty() { [] } else { List.filled_by(size, i => rows[i % rows.size]) }
}

fn plain_sums(rows: [Row]) -> Sums {
  heats = rows.map(row => Int(row.exhaust) - Int(row.inlet))
  lifts = rows.map(row => Int(row.inlet) - Int(row.supply))
  Sums {
    count: rows.size,
    heat: heats.sum(),
    lift: lifts.sum(),
    heat_squared: heats.sum(heat => heat * heat),
    lift_squared: lifts.sum(lift => lift * lift),
    heat_by_lift: List.filled_by(rows.size, i => heats[i] * lifts[i]).sum(),
  }
}

test "the regression sums match the plain version" (pattern: List<Row>, size: u8) {
  rows = repeated(pattern, size)
  with_readings(rows, readings => { expect regression_sums(readings) == plain_sums(rows) })
}

test "the largest products of either sign don't overflow a block" {
  row = each(
    Row { supply: -50_00, inlet: 150_00, exhaust: -50_00 },
    Row { supply: -50_00, inlet: 50_00, exhaust: 150_00 },
  )
  rows = repeated([row], narrow_block + 17)
  with_readings(rows, readings => { expect regression_sums(readings) == plain_sums(rows) })
}
