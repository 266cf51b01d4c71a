// Gathers the regression sums of 32 racks as the rows go by. It agrees with
// `passes.regression_sums`.
part proofs/regression

import masks
import cpu/simd512
import ./air { Air }
import ./passes { Sums }
import ./strips { Half, Lane, RowCount, Strips, half_of, lanes, pair_of, paired }
import ./tiles { tile_rows }

// An i32 can add up a tile's products, if every reading is from zero to this.
const narrow_limit: i16 = (1 << 13) - 1

// These are `Sums` with an array for each field, so that one vector adds to a sum in many lanes.
pub type Regression {
  count: Size = 0,
  heat: [Int; lanes] = [0; lanes],
  lift: [Int; lanes] = [0; lanes],
  heat_squared: [Int; lanes] = [0; lanes],
  lift_squared: [Int; lanes] = [0; lanes],
  heat_by_lift: [Int; lanes] = [0; lanes],
  supply: [Int; lanes] = [0; lanes],
  supply_squared: [Int; lanes] = [0; lanes],
}

// The lane has the sums of these moments.
pub spec fn Regression.covers(self, lane: Lane, moments: [Air]) -> Bool {
  @sums(lane).are_of(moments)
}

// The lane has what it had in `before`, with these moments added.
pub spec fn Regression.extends(self, before: Regression, lane: Lane, moments: [Air]) -> Bool {
  @heat[lane] == before.heat[lane] + moments.sum(at => at.heat())
    and @lift[lane] == before.lift[lane] + moments.sum(at => at.lift())
    and @heat_squared[lane] == before.heat_squared[lane] + moments.sum(at => at.heat() * at.heat())
    and @lift_squared[lane] == before.lift_squared[lane] + moments.sum(at => at.lift() * at.lift())
    and @heat_by_lift[lane] == before.heat_by_lift[lane] + moments.sum(at => at.heat() * at.lift())
    and @supply[lane] == before.supply[lane] + moments.sum(at => at.supply)
    and @supply_squared[lane]
      == before.supply_squared[lane] + moments.sum(at => at.supply * at.supply)
}

pub fn Regression.new() -> Regression {
  claim every lane in 0..lanes { result.covers(lane, []) }

  Regression {}
}

pub fn Regression.sums(self, lane: Lane) -> Sums {
  Sums {
    count: @count,
    heat: @heat[lane],
    lift: @lift[lane],
    heat_squared: @heat_squared[lane],
    lift_squared: @lift_squared[lane],
    heat_by_lift: @heat_by_lift[lane],
    supply: @supply[lane],
    supply_squared: @supply_squared[lane],
  }
}

pub fn Regression.add(edit self, strips: Strips) {
  claim @count == old @count + strips.rows
  claim every lane in 0..lanes { @extends(old self, lane, strips.moments(lane)) }

  if strips.rows % 2 == 1 or not @add_narrow(strips) { @add_wide(strips) }
  @count += strips.rows
}

// This repeats the terms of `Sums.of_row` for speed: each line adds to a vector of lanes at once.
simd fn Regression.add_wide(edit self, strips: Strips) {
  claim @count == old @count
  claim every lane in 0..lanes { @extends(old self, lane, strips.moments(lane)) }

  simd512.enable()
  for row in 1..strips.rows + 1 {
    invariant every lane in 0..lanes { @extends(old self, lane, strips.first(row - 1, lane)) }

    for k in 0..lanes {
      invariant every lane in 0..k { @extends(old self, lane, strips.first(row, lane)) }
      invariant every lane in k..lanes { @extends(old self, lane, strips.first(row - 1, lane)) }

      heat = Int(strips.exhaust[row][k] - strips.inlet[row][k])
      lift = strips.inlet[row][k] - strips.supply[row][k]
      @heat[k] += heat
      @lift[k] += lift
      @heat_squared[k] += heat * heat
      @lift_squared[k] += Int(lift) * lift
      @heat_by_lift[k] += heat * lift
      @supply[k] += strips.supply[row][k]
      @supply_squared[k] += Int(strips.supply[row][k]) * strips.supply[row][k]
    }
  }
}

// Takes two rows at a time, since x86 multiplies and adds a pair in one instruction. Returns false,
// and changes nothing, if a reading is so far out that the sums may have wrapped.
simd fn Regression.add_narrow(edit self, strips: Strips) -> Bool {
  proved require strips.rows % 2 == 0
  claim @count == old @count
  claim if result {
    every lane in 0..lanes { @extends(old self, lane, strips.moments(lane)) }
  } else {
    self == old self
  }

  simd512.enable()
  var sums = NarrowSums {}
  var bits = [i16(0); lanes]
  for pair in 0..strips.rows / 2 {
    invariant every k in 0..lanes {
      if is_narrow(bits[k]) { sums.in_lane(k).are_of(strips.first(2 * pair, k)) }
    }

    spec (top, bits_before, before) = (1 + 2 * pair, bits, sums)
    var heat = [[i16(0); lanes]; 2], lift = [[i16(0); lanes]; 2], supply = [[i16(0); lanes]; 2]
    for i in 0..2 {
      row = 1 + 2 * pair + i
      take_row(strips, row, edit heat[i], edit lift[i], edit supply[i], edit bits)
    }

    prove every k in 0..lanes {
      heat[0][k] == strips.at(top, k).heat()
        and heat[1][k] == strips.at(top + 1, k).heat()
        and lift[0][k] == strips.at(top, k).lift()
        and lift[1][k] == strips.at(top + 1, k).lift()
        and supply[0][k] == strips.at(top, k).supply
        and supply[1][k] == strips.at(top + 1, k).supply
    }

    prove every k in 0..lanes {
      if is_narrow(bits[k]) {
        is_narrow(bits_before[k])
          and is_narrow_air(strips.at(top, k))
          and is_narrow_air(strips.at(top + 1, k))
      }
    }

    for half in 0..2 {
      invariant every k in 0..lanes {
        added = before.in_lane(k).with_pair(strips.at(top, k), strips.at(top + 1, k))
        sums.in_lane(k) == if half_of(k) < half { added } else { before.in_lane(k) }
      }

      heat_pairs = paired(heat[0], heat[1], half)
      lift_pairs = paired(lift[0], lift[1], half)
      supply_pairs = paired(supply[0], supply[1], half)
      sums.add_pairs(half, heat_pairs, lift_pairs, supply_pairs)
    }

    prove every k in 0..lanes {
      if is_narrow(bits[k]) { sums.in_lane(k).are_of(strips.first(top + 1, k)) }
    } by {
      earlier = strips.first(top - 1, k)
      narrow_pair_is_exact(before.in_lane(k), earlier, strips.at(top, k), strips.at(top + 1, k))
    }
  }

  if masks.bitmask_x32(k => (bits[k] & ~narrow_limit) != 0) != 0 { return false }
  prove every k in 0..lanes { is_narrow(bits[k]) }
  prove every k in 0..lanes { sums.in_lane(k).are_of(strips.moments(k)) }

  sums.heat.add_to(edit @heat)
  sums.lift.add_to(edit @lift)
  sums.heat_squared.add_to(edit @heat_squared)
  sums.lift_squared.add_to(edit @lift_squared)
  sums.heat_by_lift.add_to(edit @heat_by_lift)
  sums.supply.add_to(edit @supply)
  sums.supply_squared.add_to(edit @supply_squared)
  true
}

// Gets a row's heats, lifts and supplies, and adds it to the bits that have been seen.
inline fn take_row(
  strips: Strips,
  row: RowCount,
  edit heat: [i16; lanes],
  edit lift: [i16; lanes],
  edit supply: [i16; lanes],
  edit bits: [i16; lanes],
) {
  claim every k in 0..lanes {
    heat[k] == strips.at(row, k).heat()
      and lift[k] == strips.at(row, k).lift()
      and supply[k] == strips.at(row, k).supply
  }

  claim every k in 0..lanes {
    if is_narrow(bits[k]) {
      is_narrow((old bits)[k]) and is_narrow_air(strips.at(row, k))
    }
  }

  for k in 0..lanes { heat[k] = strips.exhaust[row][k] - strips.inlet[row][k] }
  for k in 0..lanes { lift[k] = strips.inlet[row][k] - strips.supply[row][k] }
  for k in 0..lanes { supply[k] = strips.supply[row][k] }
  for k in 0..lanes {
    bits[k] |= strips.supply[row][k] | strips.inlet[row][k] | strips.exhaust[row][k]
  }
}

// One tile's sums, in 32 bits.
type NarrowSums {
  heat: Narrow = Narrow {},
  lift: Narrow = Narrow {},
  heat_squared: Narrow = Narrow {},
  lift_squared: Narrow = Narrow {},
  heat_by_lift: Narrow = Narrow {},
  supply: Narrow = Narrow {},
  supply_squared: Narrow = Narrow {},
}

// Adds two rows to half of the lanes. The rows' values are side by side, as `paired` leaves them.
inline fn NarrowSums.add_pairs(
  edit self,
  half: Half,
  heat: [i16; lanes],
  lift: [i16; lanes],
  supply: [i16; lanes],
) {
  @heat.add_products(half, heat, [1; lanes])
  @lift.add_products(half, lift, [1; lanes])
  @heat_squared.add_products(half, heat, heat)
  @lift_squared.add_products(half, lift, lift)
  @heat_by_lift.add_products(half, heat, lift)
  @supply.add_products(half, supply, [1; lanes])
  @supply_squared.add_products(half, supply, supply)
}

// A total for each lane, in the order that `paired` leaves them.
type Narrow { halves: [[i32; lanes / 2]; 2] = [[0; lanes / 2]; 2] }

inline fn Narrow.add_products(edit self, half: Half, a: [i16; lanes], b: [i16; lanes]) {
  claim every lane in 0..lanes {
    (before, at) = ((old self).total(lane), 2 * pair_of(lane))
    @total(lane)
      == if half_of(lane) == half {
        wrapped_sum(before, a[at], b[at], a[at + 1], b[at + 1])
      } else {
        before
      }
  }

  for k in 0..lanes / 2 {
    @halves[half][k] +%= i32(a[2 * k]) * i32(b[2 * k]) +% i32(a[2 * k + 1]) * i32(b[2 * k + 1])
  }
}

inline fn Narrow.add_to(self, edit totals: [Int; lanes]) {
  claim every lane in 0..lanes { totals[lane] == (old totals)[lane] + @total(lane) }

  for part in 0..4 {
    var wide = [0; 8]
    for k in 0..8 {
      wide[k] = if k < 4 {
        Int(@halves[0][part * 4 + k % 4])
      } else {
        Int(@halves[1][part * 4 + k % 4])
      }
    }

    for k in 0..8 { totals[part * 8 + k] += wide[k] }
  }
}

pub spec fn Regression.joins(self, a: Regression, b: Regression, lane: Lane) -> Bool {
  @count == a.count + b.count
    and @heat[lane] == a.heat[lane] + b.heat[lane]
    and @lift[lane] == a.lift[lane] + b.lift[lane]
    and @heat_squared[lane] == a.heat_squared[lane] + b.heat_squared[lane]
    and @lift_squared[lane] == a.lift_squared[lane] + b.lift_squared[lane]
    and @heat_by_lift[lane] == a.heat_by_lift[lane] + b.heat_by_lift[lane]
    and @supply[lane] == a.supply[lane] + b.supply[lane]
    and @supply_squared[lane] == a.supply_squared[lane] + b.supply_squared[lane]
}

pub fn Regression.append(edit self, later: Regression) {
  claim every lane in 0..lanes { @joins(old self, later, lane) }

  @count += later.count
  for k in 0..lanes {
    @heat[k] += later.heat[k]
    @lift[k] += later.lift[k]
    @heat_squared[k] += later.heat_squared[k]
    @lift_squared[k] += later.lift_squared[k]
    @heat_by_lift[k] += later.heat_by_lift[k]
    @supply[k] += later.supply[k]
    @supply_squared[k] += later.supply_squared[k]
  }
}
