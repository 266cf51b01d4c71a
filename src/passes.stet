// The SIMD passes. Each runs along one rack's readings, 16 moments at a time.
import ./temperature { Temperature }

// A sum of this many products of temperature differences still fits in an Int.
pub const max_readings = 1 << 34

// An i32 can add up this many differences.
const narrow_block = 1 << 16

// One rack's readings. The same index is the same moment in all three.
pub data Readings { supply: [Temperature], inlet: [Temperature], exhaust: [Temperature] }
  where supply.size == inlet.size == exhaust.size and inlet.size <= max_readings

// The sums for a regression of the lift (inlet - supply) on the heat (exhaust - inlet).
pub data Sums {
  count: Size = 0,
  heat: Int = 0,
  lift: Int = 0,
  heat_squared: Int = 0,
  lift_squared: Int = 0,
  heat_by_lift: Int = 0,
}

pub fn Sums.add(edit self, other: Sums) {
  @count += other.count
  @heat += other.heat
  @lift += other.lift
  @heat_squared += other.heat_squared
  @lift_squared += other.lift_squared
  @heat_by_lift += other.heat_by_lift
}

// Adds up how far each reading is above the limit.
pub simd fn total_excess(readings: [Temperature], limit: Temperature) -> Int {
  require readings.size <= max_readings
  claim result == readings.sum(reading => max(reading - limit, 0))

  var total = 0, start = 0
  while start < readings.size {
    end = min(start + narrow_block, readings.size)
    var block_total: i32 = 0
    for i in start..end {
      // This shows that the narrow sum can't overflow, so the vector loop needs no guard.
      invariant 0 <= block_total <= 200_00 * (i - start)
      invariant total + block_total == readings[..i].sum(reading => max(reading - limit, 0))

      excess: i16 = max(readings[i] - limit, 0)
      block_total += excess
    }

    total += block_total
    start = end
  }

  total
}

pub fn regression_sums(readings: Readings) -> Sums {
  Readings { supply, inlet, exhaust } = readings
  var sums = Sums { count: inlet.size }
  vectors_end = inlet.size - inlet.size % 16
  for start in 0..vectors_end by narrow_block {
    end = min(start + narrow_block, vectors_end)
    sums.add_vectors(supply[start..end], inlet[start..end], exhaust[start..end])
  }

  for i in vectors_end..inlet.size {
    heat = Int(exhaust[i] - inlet[i])
    lift = Int(inlet[i] - supply[i])
    sums.heat += heat
    sums.lift += lift
    sums.heat_squared += heat * heat
    sums.lift_squared += lift * lift
    sums.heat_by_lift += heat * lift
  }

  sums
}

simd fn Sums.add_vectors(
  edit self,
  supply: [Temperature],
  inlet: [Temperature],
  exhaust: [Temperature],
) {
  require supply.size == inlet.size == exhaust.size
  require inlet.size <= narrow_block, inlet.size % 16 == 0

  var heats = LaneTotals {}, lifts = LaneTotals {}
  var heat_squares = LaneTotals {}, lift_squares = LaneTotals {}, products = LaneTotals {}
  ones = [i16(1); 16]
  for vector in 0..inlet.size / 16 {
    at = vector * 16
    var heat = [i16(0); 16], lift = [i16(0); 16]
    for k in 0..16 { heat[k] = exhaust[at + k] - inlet[at + k] }
    for k in 0..16 { lift[k] = inlet[at + k] - supply[at + k] }
    heats.add_products(heat, ones)
    lifts.add_products(lift, ones)
    heat_squares.add_products(heat, heat)
    lift_squares.add_products(lift, lift)
    products.add_products(heat, lift)
  }

  @heat += heats.total()
  @lift += lifts.total()
  @heat_squared += heat_squares.total()
  @lift_squared += lift_squares.total()
  @heat_by_lift += products.total()
}

// Totals that are too large for 32-bit lanes, kept without widening them. `wrapped` has each
// total's low 32 bits, and `high` adds up the terms without their low 16 bits. A block has 4,096
// terms for each lane, so `high` can't overflow, and the bits that it drops add up to under 2^28.
type LaneTotals { wrapped: [i32; 8] = [0; 8], high: [i32; 8] = [0; 8] }

// Each lane takes two neighboring products, which x86 multiplies and adds in one instruction.
inline fn LaneTotals.add_products(edit self, a: [i16; 16], b: [i16; 16]) {
  for k in 0..8 {
    pair = i32(a[2 * k]) * i32(b[2 * k]) +% i32(a[2 * k + 1]) * i32(b[2 * k + 1])
    @wrapped[k] +%= pair
    @high[k] +%= pair >> 16
  }
}

inline fn LaneTotals.total(self) -> Int {
  var total = 0
  for k in 0..8 {
    dropped = @wrapped[k] -% (@high[k] <<% 16)
    total += Int(@high[k]) * 65_536 + dropped
  }

  total
}
