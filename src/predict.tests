import ./moments { Row, repeated, with_readings }

fn ceiling_of(rows: [Row], gain: Gain, sealed: Percent) -> Int {
  with_readings(rows, readings => ceiling(readings, 27_00, gain, sealed))
}

test "the ceiling comes from the worst moment, worked by hand" {
  // With a gain of a half, the leak explains 5.00 of the first lift and 2.00 of the second.
  rows = [
    Row { supply: 18_00, inlet: 24_00, exhaust: 34_00 },
    Row { supply: 19_00, inlet: 23_00, exhaust: 27_00 },
  ]
  expect ceiling_of(rows, unit_gain / 2, 0) == 21_00
  expect ceiling_of(rows, unit_gain / 2, 50) == 23_50
  expect ceiling_of(rows, unit_gain / 2, 100) == 25_00
}

test "sealing removes no more than its share of the lift that was seen" {
  expect ceiling_of([Row { supply: 18_00, inlet: 20_00, exhaust: 40_00 }], unit_gain, 80) == 26_60
}

test "an exhaust that's colder than the inlet earns nothing" {
  expect ceiling_of([Row { supply: 18_00, inlet: 24_00, exhaust: 20_00 }], unit_gain, 80) == 21_00
}

test "an inlet that reads below the supply can't put the supply above the limit" {
  expect ceiling_of([Row { supply: 18_00, inlet: 15_00, exhaust: 30_00 }], unit_gain, 80) == 27_00
}

fn worst_of(lifts: [Int]) -> Size {
  rows = lifts.map(lift => Row { supply: 18_00, inlet: Temperature(18_00 + lift), exhaust: 30_00 })
  with_readings(rows, worst_row)
}

test "the worst row is the earliest of a tie, and an inlet below the supply is level with it" {
  expect worst_of([1, 5, 2, 5]) == 1 and worst_of([-1, 0, 1]) == 2
  expect worst_of([-3, -1, -2]) == 0 and worst_of([-3, 0]) == 0
}

fn plain_remainder(rows: [Row], limit: Int, gain: Int) -> Remainder {
  var excess = 0, from_supply = 0
  for row in rows {
    var inlet = Int(row.inlet)
    if row.supply < row.inlet < row.exhaust {
      inlet = max(inlet - (row.exhaust - inlet) * gain / 4096, Int(row.supply))
    }

    if inlet > limit { excess += inlet - limit }
    delivered = min(inlet, Int(row.supply) + 2_00)
    if delivered > limit { from_supply += delivered - limit }
  }

  Remainder { excess, from_supply }
}

test "the remainder matches the plain version" (
  pattern: List<Row>,
  size: u8,
  limit: Temperature,
  gain: Gain,
) {
  rows = repeated(pattern, size)
  remainder = with_readings(rows, readings => without_leak(readings, limit, gain))
  expect remainder == plain_remainder(rows, limit, gain)
}

test "the remainder, worked by hand" {
  // The leak explains 1.00, which leaves 3.00 over the limit. The supply explains 1.00 of that.
  rows = [Row { supply: 26_00, inlet: 31_00, exhaust: 35_00 }]
  expect with_readings(rows, readings => without_leak(readings, 27_00, unit_gain / 4))
    == Remainder { excess: 3_00, from_supply: 1_00 }
}
