import ./moments { Row, with_readings }

const policy = Policy { stuck_run: 5, margin: 50, sealed: 80 }

// A rack that adds 8 to 12 degrees to its air. `leak_percent` of that is added to its inlet.
fn rack(supply: Int, offset: Int, leak_percent: Int) -> List<Row> {
  List.filled_by(60, i => {
    air = supply - i % 2 * 20
    heat = 8_00 + i % 5 * 1_00
    inlet = air + offset + heat * leak_percent / 100
    Row { supply: Temperature(air), inlet: Temperature(inlet), exhaust: Temperature(inlet + heat) }
  })
}

fn diagnosis_of(rows: [Row]) -> Diagnosis {
  with_readings(rows, readings => diagnose(readings, 27_00, policy))
}

test "a leaking rack, worked by hand" {
  // Its worst lift is 12.00, and sealing leaves 2.40 of that.
  expect diagnosis_of(rack(18_00, 0, 100)) == Diagnosis {
    excess: 12 * (90 + 1_90 + 2_90),
    cause: :exhaust,
    leak: :measured(leak.unit_gain),
    ceilings: Ceilings { now: 14_50, sealed: 24_10 },
    worst_row: 4,
    stuck_inlet: none,
    stuck_exhaust: none,
    suspect_inlet: none,
    doubt: none,
  }
}

test "warm supply air is told apart from a leak" {
  expect diagnosis_of(rack(27_00, 1_00, 0)).cause == :supply
  expect diagnosis_of(rack(28_00, 1_00, 20)).cause == :both
  expect diagnosis_of(rack(18_00, 1_00, 20)).cause is none
}

test "a hot inlet that follows neither the load nor the supply is blamed on neither" {
  expect diagnosis_of(rack(18_00, 10_00, 0)).cause == :unclear
}

test "a cause has to explain two thirds" {
  expect cause_of(300, Remainder { excess: 100, from_supply: 100 }) == :exhaust
  expect cause_of(300, Remainder { excess: 101, from_supply: 1 }) == :both
  expect cause_of(300, Remainder { excess: 101, from_supply: 0 }) == :unclear
  expect cause_of(300, Remainder { excess: 300, from_supply: 200 }) == :supply
}

test "a stuck inlet or supply gives no ceiling and no leak" {
  var rows = rack(18_00, 0, 100)
  is_inlet = each(true, false)
  for edit row in rows[55..] {
    if is_inlet { row.inlet = 20_00 } else { row.supply = 20_00 }
  }

  found = diagnosis_of(rows)
  expect found.ceilings is none and found.leak == :unknown and found.cause == :unclear
  expect found.worst_row is none
  expect (found.stuck_inlet is not none) == is_inlet
}

test "a stuck exhaust earns nothing for sealing, whatever it reads" (reading: Temperature) {
  var rows = rack(18_00, 0, 100)
  for edit row in rows[..5] { row.exhaust = reading }
  found = diagnosis_of(rows)
  expect found.stuck_exhaust is :frozen(stretch) and stretch.start == 0
  expect found.leak == :unknown and found.ceilings == Ceilings { now: 14_50, sealed: 14_50 }
}

test "a log that's too short to show a stuck sensor gives no ceiling" {
  size = each(0..=5)
  expect (diagnosis_of(rack(18_00, 0, 100)[..size]).ceilings is none) == (size < 5)
}

test "an inlet is suspect once its mean is more than 2.00 below the supply's" {
  var rows = rack(30_00, -2_00, 0)
  expect diagnosis_of(rows).suspect_inlet is none and diagnosis_of(rows).ceilings is not none

  rows[each(0, 59)].inlet -= 1
  found = diagnosis_of(rows)
  expect found.suspect_inlet == :too_cold and found.cause == :unclear and found.leak == :unknown
  expect found.ceilings is none and found.worst_row is none
}

test "a short log, a stuck supply or a stuck inlet makes no inlet suspect" {
  var rows = rack(18_00, -9_00, 0)
  expect diagnosis_of(rows[..4]).suspect_inlet is none
  expect diagnosis_of(rows[..5]).suspect_inlet == :too_cold

  is_inlet = each(true, false)
  for edit row in rows[55..] {
    if is_inlet { row.inlet = 9_00 } else { row.supply = 18_00 }
  }

  expect diagnosis_of(rows).suspect_inlet is none
}

test "an inlet that matches the supply only on average isn't suspect" {
  var rows = rack(18_00, 0, 0)
  expect diagnosis_of(rows).suspect_inlet == :copies_supply

  rows[0].inlet += 1
  rows[each(1, 59)].inlet -= 1
  expect diagnosis_of(rows).suspect_inlet is none
}
