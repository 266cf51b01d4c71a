import ./moments { Row, for_each_tile, repeated, with_readings }
import ./passes

fn overheating_of(rows: [Row], lane: Lane, limit: Temperature, bracket: Bracket) -> Overheating {
  limits = List.filled_by(lane + 1, k => if k == lane { limit } else { Temperature(27_00) })
  brackets: List<Bracket?> = List.filled(lane + 1, bracket)
  var first = Overheating.new(limits, brackets), second = Overheating.new(limits, brackets)
  for_each_tile(rows[..rows.size / 3], lane, strips => first.add(strips))
  for_each_tile(rows[rows.size / 3..], lane, strips => second.add(strips))
  first.append(second)
  first
}

test "the excess and any cause that's named match the plain version" (
  pattern: List<Row>,
  size: u8,
  lane: Lane,
  limit: Temperature,
  gains: [Gain; 3],
) {
  rows = repeated(pattern, size)
  [low, middle, high] = gains.sorted() else panic("there are three")
  found = overheating_of(rows, lane, limit, Bracket { low, high })
  exact = overheating_of(rows, lane, limit, Bracket { low: middle, high: middle })
  with_readings(rows, readings => {
    excess = passes.total_excess(readings.inlet, limit)
    expect found.excess(lane) == excess
    for gain in [0, low, middle, high] {
      cause = cause_of(excess, predict.without_leak(readings, limit, gain))
      expect (found.cause(lane, gain) else cause) == cause
      if gain == 0 or gain == middle { expect exact.cause(lane, gain) == cause }
    }
  })
}

test "one reading that's just over the limit counts, in any row of a tile" {
  var rows = List.filled(48, Row { supply: 18_00, inlet: 27_00, exhaust: 37_00 })
  rows[each(0..48)].inlet = 27_01
  expect overheating_of(rows, 5, 27_00, Bracket { low: 0, high: 0 }).excess(5) == 1
}

test "no cause is named if the ends of the bracket disagree" {
  // The inlet is 3.00 over, so the leak has to explain 2.00 of a heat of 8.00.
  rows = [Row { supply: 18_00, inlet: 30_00, exhaust: 38_00 }]
  expect overheating_of(rows, 0, 27_00, Bracket { low: 1024, high: 2000 }).cause(0, 1500)
    == :exhaust
  expect overheating_of(rows, 0, 27_00, Bracket { low: 1023, high: 2000 }).cause(0, 1500) is none
}
