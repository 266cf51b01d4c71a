// The SIMD passes. Each runs along one rack's readings, 16 moments at a time.
import ./temperature { Temperature }

// A sum of this many products of temperature differences still fits in an Int.
pub const max_readings = 1 << 34

// An i32 can add up this many differences.
const narrow_block = 1 << 16

// Adds up how far each reading is above the limit.
pub simd fn total_excess(readings: [Temperature], limit: Temperature) -> Int {
  require readings.size <= max_readings
  claim result == readings.sum(reading => max(reading - limit, 0))

  var total = 0, start = 0
  while start < readings.size {
    invariant 0 <= start <= readings.size
    invariant total == readings[..start].sum(reading => max(reading - limit, 0))

    end = min(start + narrow_block, readings.size)
    var block_total: i32 = 0
    for i in start..end {
      invariant 0 <= block_total <= 200_00 * (i - start)
      invariant total + block_total == readings[..i].sum(reading => max(reading - limit, 0))

      excess: i16 = max(readings[i] - limit, 0)
      block_total += excess
    }

    total += block_total
    start = end
  }

  total
}
