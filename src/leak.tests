import ./passes { Readings }
import ./temperature { Temperature }

// Sums a rack whose heat and lift at each moment are given. The supply wanders by itself, over
// a range of `wander`.
fn sums_of(count: Size, heat: fn(Int) -> Int, lift: fn(Int) -> Int, wander: Int = 3_00) -> Sums {
  supply = List.filled_by(count, i => Temperature(18_00 + i * 37 % wander))
  inlet = List.filled_by(count, i => Temperature(supply[i] + lift(i)))
  exhaust = List.filled_by(count, i => Temperature(inlet[i] + heat(i)))
  passes.regression_sums(Readings { supply, inlet, exhaust })
}

fn fit_of(count: Size, heat: fn(Int) -> Int, lift: fn(Int) -> Int, wander: Int = 3_00) -> Leak {
  fit(sums_of(count, heat, lift, wander))
}

fn busy(i: Int) -> Int { 8_00 + i % 10 * 40 }

test "air that's mixed in a known share gives that share back, whatever the sensor's offset" {
  percent = each(3, 10, 25, 50, 80)
  offset = each(-1_00, 0, 2_00)
  leak = fit_of(100, busy, i => offset + busy(i) * percent / (100 - percent))
  expect leak is :measured(gain) and share_percent(gain) == percent
}

test "a lift that ignores the load isn't a leak" {
  expect fit_of(100, busy, _ => 6_00) == :negligible
  expect fit_of(100, busy, i => i / 10 * 50) == :negligible
}

test "a share counts from 2%" {
  expect fit_of(100, busy, i => busy(i) / 60) == :negligible
  expect fit_of(100, busy, i => busy(i) / 40) is :measured(_)
}

test "it takes 30 readings, and a heat that varies by half a degree" {
  expect fit_of(each(0, 1, 29), busy, busy) == :unknown
  expect fit_of(30, busy, busy) == :measured(unit_gain)
  expect fit_of(100, _ => 10_00, busy) == :unknown
  expect fit_of(100, i => 10_00 + i % 2 * 99, i => i % 2 * 99, wander: 1_00) == :unknown
  expect fit_of(100, i => 10_00 + i % 2 * 100, i => i % 2 * 100, wander: 1_00)
    == :measured(unit_gain)
}

test "it takes a heat that varies as much as the supply does" {
  // The heat and the supply have the same 200 steps, in different orders.
  expect fit_of(200, i => i, i => i, wander: 200) == :measured(unit_gain)
  expect fit_of(200, i => i, _ => 0, wander: 200) == :negligible
  expect fit_of(200, i => max(i, 1), i => i, wander: 200) == :unknown
  expect fit_of(200, i => max(i, 1), _ => 0, wander: 200) == :unknown
}

test "a slope that's backward or lost in scatter isn't trusted" {
  expect fit_of(100, busy, i => 10_00 - busy(i) / 2) == :unknown

  // The load moves the lift by 1.00, so other causes may move it by the square root of 3.
  expect fit_of(100, i => i % 2 * 4_00, i => i % 2 * 1_00 + i / 50 * 1_73) is :measured(_)
  expect fit_of(100, i => i % 2 * 4_00, i => i % 2 * 1_00 + i / 50 * 1_74) == :unknown
}

test "the steepest slope is understated" {
  expect fit_of(100, i => i % 2 * 1_00, i => i % 2 * 100_00, wander: 1_00) == :measured(max_gain)
  expect share_percent(max_gain) == 90
}

test "the sums of the longest, wildest log don't overflow" {
  count = passes.max_readings
  squares = count * 200_00 * 200_00
  sums = Sums { count, heat_squared: squares, lift_squared: squares, heat_by_lift: squares }
  expect fit(sums) == :measured(unit_gain)
  expect fit(Sums { ..sums, supply: count * 150_00, supply_squared: count * 150_00 * 150_00 })
    == :measured(unit_gain)
}

fn noisy_lift(i: Int, percent: Int) -> Int { busy(i) * percent / 100 + i * i % 23 }

test "a sample brackets the whole log's gain closely" {
  percent = each(8, 30, 150)
  :measured(gain) = fit_of(20_000, busy, i => noisy_lift(i, percent)) else panic("it leaks")
  bracket = guess(sums_of(1000, busy, i => noisy_lift(i, percent)))
  expect bracket is some(found) and found.has(gain) and found.high - found.low < unit_gain / 25
}

test "no leak is expected from a steady load, or a lift that ignores the load" {
  expect guess(sums_of(each(0, 1, 1000), _ => 10_00, busy)) is none
  expect guess(sums_of(1000, busy, i => noisy_lift(i, 0))) is none
}
