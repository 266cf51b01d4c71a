// The SIMD passes. Each runs along one rack's readings, 16 moments at a time.
part proofs/passes

import ./air { Air }
import ./temperature { Temperature }

// A sum of this many products of temperature differences still fits in an Int.
pub const max_readings = 1 << 34

// An i32 can add up this many differences.
const narrow_block = 1 << 16

// One rack's readings. The same index is the same moment in all three.
pub data Readings { supply: [Temperature], inlet: [Temperature], exhaust: [Temperature] }
  where supply.size == inlet.size == exhaust.size and inlet.size <= max_readings

pub spec fn Readings.moments(self) -> [Air] { air.of(@supply, @inlet, @exhaust) }

// The sums for a regression of the lift (inlet - supply) on the heat (exhaust - inlet), and for
// the supply's variance.
pub data Sums {
  count: Size = 0,
  heat: Int = 0,
  lift: Int = 0,
  heat_squared: Int = 0,
  lift_squared: Int = 0,
  heat_by_lift: Int = 0,
  supply: Int = 0,
  supply_squared: Int = 0,
}

// These are the sums in `before`, with each of the moments added.
pub spec fn Sums.extends(self, before: Sums, moments: [Air]) -> Bool {
  @count == before.count + moments.size
    and @heat == before.heat + moments.sum(at => at.heat())
    and @lift == before.lift + moments.sum(at => at.lift())
    and @heat_squared == before.heat_squared + moments.sum(at => at.heat() * at.heat())
    and @lift_squared == before.lift_squared + moments.sum(at => at.lift() * at.lift())
    and @heat_by_lift == before.heat_by_lift + moments.sum(at => at.heat() * at.lift())
    and @supply == before.supply + moments.sum(at => at.supply)
    and @supply_squared == before.supply_squared + moments.sum(at => at.supply * at.supply)
}

pub spec fn Sums.are_of(self, moments: [Air]) -> Bool { @extends(Sums {}, moments) }

pub fn Sums.of_row(supply: Temperature, inlet: Temperature, exhaust: Temperature) -> Sums {
  (heat, lift) = (Int(exhaust - inlet), Int(inlet - supply))
  Sums {
    count: 1,
    heat,
    lift,
    heat_squared: heat * heat,
    lift_squared: lift * lift,
    heat_by_lift: heat * lift,
    supply,
    supply_squared: Int(supply) * supply,
  }
}

pub fn Sums.add(edit self, other: Sums) {
  @count += other.count
  @heat += other.heat
  @lift += other.lift
  @heat_squared += other.heat_squared
  @lift_squared += other.lift_squared
  @heat_by_lift += other.heat_by_lift
  @supply += other.supply
  @supply_squared += other.supply_squared
}

// Adds up how far each reading is above the limit.
pub simd fn total_excess(readings: [Temperature], limit: Temperature) -> Int {
  require readings.size <= max_readings
  claim result == readings.sum(reading => max(reading - limit, 0))

  var total = 0, start = 0
  while start < readings.size {
    end = min(start + narrow_block, readings.size)
    var block_total: i32 = 0
    for i in start..end {
      // This shows that the narrow sum can't overflow, so the vector loop needs no guard.
      invariant 0 <= block_total <= 200_00 * (i - start)
      invariant total + block_total == readings[..i].sum(reading => max(reading - limit, 0))

      excess: i16 = max(readings[i] - limit, 0)
      block_total += excess
    }

    total += block_total
    start = end
  }

  total
}

pub fn regression_sums(readings: Readings) -> Sums {
  claim result.are_of(readings.moments())

  Readings { supply, inlet, exhaust } = readings
  spec moments = readings.moments()
  var sums = Sums {}, start: Size = 0
  vectors_end = inlet.size - inlet.size % 16
  while start < vectors_end {
    invariant start <= vectors_end and start % 16 == 0 and sums.are_of(moments[..start])

    end = min(start + narrow_block, vectors_end)
    prove air.of(supply[start..end], inlet[start..end], exhaust[start..end]) == moments[start..end]
    prove moments[..end] == moments[..start] + moments[start..end]
    sums.add_vectors(supply[start..end], inlet[start..end], exhaust[start..end])
    start = end
  }

  for i in vectors_end..inlet.size {
    invariant sums.are_of(moments[..i])

    sums.add(Sums.of_row(supply[i], inlet[i], exhaust[i]))
  }

  sums
}

// This repeats the terms of `Sums.of_row` for speed, as products of vectors that each have 16 rows.
simd fn Sums.add_vectors(
  edit self,
  supply: [Temperature],
  inlet: [Temperature],
  exhaust: [Temperature],
) {
  require supply.size == inlet.size == exhaust.size
  require inlet.size <= narrow_block, inlet.size % 16 == 0
  claim @extends(old self, air.of(supply, inlet, exhaust))

  spec moments = air.of(supply, inlet, exhaust)
  var sums = LaneSums {}
  ones = [i16(1); 16]
  for vector in 0..inlet.size / 16 {
    invariant sums.are_of(vector, moments[..vector * 16])

    first = vector * 16
    var heat = [i16(0); 16], lift = [i16(0); 16], supplied = [i16(0); 16]
    for k in 0..16 { heat[k] = exhaust[first + k] - inlet[first + k] }
    for k in 0..16 { lift[k] = inlet[first + k] - supply[first + k] }
    for k in 0..16 { supplied[k] = supply[first + k] }

    spec next = moments[first..first + 16]
    prove every k in 0..16 { heat[k] == next[k].heat() and lift[k] == next[k].lift() }
    proof {
      dot_is_sum(heat, ones, 16, next, at => at.heat())
      dot_is_sum(lift, ones, 16, next, at => at.lift())
      dot_is_sum(heat, heat, 16, next, at => at.heat() * at.heat())
      dot_is_sum(lift, lift, 16, next, at => at.lift() * at.lift())
      dot_is_sum(heat, lift, 16, next, at => at.heat() * at.lift())
      dot_is_sum(supplied, ones, 16, next, at => at.supply)
      dot_is_sum(supplied, supplied, 16, next, at => at.supply * at.supply)
    }

    sums.heat.add_products(heat, ones)
    sums.lift.add_products(lift, ones)
    sums.heat_squared.add_products(heat, heat)
    sums.lift_squared.add_products(lift, lift)
    sums.heat_by_lift.add_products(heat, lift)
    sums.supply.add_products(supplied, ones)
    sums.supply_squared.add_products(supplied, supplied)
  }

  @count += inlet.size
  @heat += sums.heat.total()
  @lift += sums.lift.total()
  @heat_squared += sums.heat_squared.total()
  @lift_squared += sums.lift_squared.total()
  @heat_by_lift += sums.heat_by_lift.total()
  @supply += sums.supply.total()
  @supply_squared += sums.supply_squared.total()
}

// One block's sums, each spread over eight lanes.
type LaneSums {
  heat: LaneTotals = LaneTotals {},
  lift: LaneTotals = LaneTotals {},
  heat_squared: LaneTotals = LaneTotals {},
  lift_squared: LaneTotals = LaneTotals {},
  heat_by_lift: LaneTotals = LaneTotals {},
  supply: LaneTotals = LaneTotals {},
  supply_squared: LaneTotals = LaneTotals {},
}

// Totals that are too large for 32-bit lanes, kept without widening them. `wrapped` has each
// total's low 32 bits, and `high` adds up the terms without their low 16 bits. A block has 4,096
// terms for each lane, so `high` can't overflow, and the bits that it drops add up to under 2^28.
type LaneTotals {
  wrapped: [i32; 8] = [0; 8],
  high: [i32; 8] = [0; 8],
  terms: ProofOnly<Int> = proof_only(0),
}

spec fn LaneTotals.has(self, terms: Int, total: Int) -> Bool {
  @terms == terms and @fits() and @sum(8) == total
}

spec fn LaneTotals.fits(self) -> Bool {
  opaque
  every k in 0..8 { lane_fits(@wrapped[k], @high[k], @terms) }
}

// The total of the first `count` lanes.
spec fn LaneTotals.sum(self, count: Int) -> Int {
  require count <= 8

  if count <= 0 {
    0
  } else {
    @sum(count - 1) + lane_total(@wrapped[count - 1], @high[count - 1])
  }
}

// Each lane takes two neighboring products, which x86 multiplies and adds in one instruction.
inline fn LaneTotals.add_products(edit self, a: [i16; 16], b: [i16; 16]) {
  proved require @fits() and 0 <= @terms < narrow_block / 16
  proved require are_differences(a) and are_differences(b)
  claim @has(old @terms + 1, (old self).sum(8) + dot(a, b, 16))

  spec before = self
  for k in 0..8 {
    invariant every j in 0..k {
      lane_fits(@wrapped[j], @high[j], @terms + 1)
        and lane_total(@wrapped[j], @high[j])
          == lane_total(before.wrapped[j], before.high[j]) + dot(a, b, 2 * j + 2) - dot(a, b, 2 * j)
    }

    pair = i32(a[2 * k]) * i32(b[2 * k]) +% i32(a[2 * k + 1]) * i32(b[2 * k + 1])
    proof { lane_adds_exactly(@wrapped[k], @high[k], @terms, pair) }

    @wrapped[k] +%= pair
    @high[k] +%= pair >> 16
  }

  @terms = proof_only(@terms + 1)
}

inline fn LaneTotals.total(self) -> Int {
  claim result == @sum(8)

  var total = 0
  for k in 0..8 {
    dropped = @wrapped[k] -% (@high[k] <<% 16)
    total += Int(@high[k]) * 65_536 + dropped
  }

  total
}
