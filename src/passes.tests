// Each pass is compared with a plain version that takes one reading at a time, in Ints.

fn plain_excess(readings: [Temperature], limit: Int) -> Int {
  var total = 0
  for reading in readings {
    if reading > limit { total += Int(reading) - limit }
  }

  total
}

test "only the part of a reading that's above the limit counts" {
  expect total_excess([26_99, 27_00, 27_01, 29_50], 27_00) == 2_51
  expect total_excess([], 27_00) == 0
}

test "the excess matches the plain version" (readings: List<Temperature>, limit: Temperature) {
  expect total_excess(readings, limit) == plain_excess(readings, limit)
}

test "the largest excess doesn't overflow a block" {
  size = each(narrow_block - 1, narrow_block, 2 * narrow_block + 1)
  expect total_excess(List.filled(size, Temperature(150_00)), -50_00) == size * 200_00
}
