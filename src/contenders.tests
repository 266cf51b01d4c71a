import random
import ./moments { Row, for_each_tile, with_readings }
import ./temperature { Temperature }

fn contenders_of(
  rows: [Row],
  cut: Size,
  lane: Lane,
  bracket: Bracket,
  sealed: Percent,
) -> Contenders {
  brackets: List<Bracket?> = List.filled_by(lane + 1, k => if k == lane { bracket } else { none })
  var first = Contenders.new(brackets, sealed), second = Contenders.new(brackets, sealed)
  for_each_tile(rows[..cut], lane, strips => first.add(strips))
  for_each_tile(rows[cut..], lane, strips => second.add(strips))
  first.append(second)
  first
}

fn check_rows(rows: [Row], lane: Lane, bracket: Bracket, sealed: Percent) {
  found = contenders_of(rows, rows.size / 3, lane, bracket, sealed)
  peak_lift = max(rows.map(row => row.inlet - row.supply).max() else 0, 0)
  for gain in [bracket.low, (bracket.low + bracket.high) / 2, bracket.high] {
    expect -found.peak_left(lane, peak_lift, gain, sealed)
      == with_readings(rows, readings => predict.ceiling(readings, 0, gain, sealed))
  }
}

// The lift follows the heat, give or take `noise`.
fn leaking(edit rng: random.Rng, size: Size, gain: Gain, noise: Size) -> List<Row> {
  List.filled_by(size, _ => {
    heat = rng.below(10_00) - 1_00
    inlet = 18_00 + heat * gain / unit_gain + rng.below(noise + 1)
    Row { supply: 18_00, inlet: Temperature(inlet), exhaust: Temperature(inlet + heat) }
  })
}

test "any readings give the plain version's ceiling" (
  rows: List<Row>,
  lane: Lane,
  gains: [Gain; 2],
  sealed: Percent,
) {
  check_rows(
    rows,
    lane,
    Bracket { low: min(gains[0], gains[1]), high: max(gains[0], gains[1]) },
    sealed,
  )
}

test "so do moments that are close enough for rounding to decide" (seed: u64, lane: Lane) {
  var rng = random.new(seed)
  gain = rng.below(1 + rng.below(2 * unit_gain))
  sealed = 100 - rng.below(1 + rng.below(101))
  rows = leaking(edit rng, 100, gain * sealed / 100, rng.below(3))
  check_rows(rows, lane, Bracket { low: gain, high: gain + rng.below(3) }, sealed)
}

test "few of a noisy rack's moments are kept" {
  var rng = random.new(1)
  found =
    contenders_of(leaking(edit rng, 3000, 400, 40), 1000, 0, Bracket { low: 370, high: 430 }, 80)
  expect found.frontiers[0].points.size < 10
}
