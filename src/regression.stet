// Gathers the regression sums of 32 racks as the rows go by. It agrees with
// `passes.regression_sums`.
import masks
import cpu/simd512
import ./passes { Sums }
import ./strips { Half, Lane, Strips, lanes, paired }

// An i32 can add up a tile's products of heats and lifts, if every reading is from zero to this.
const narrow_limit: i16 = (1 << 13) - 1

pub type Regression {
  count: Size = 0,
  heat: [Int; lanes] = [0; lanes],
  lift: [Int; lanes] = [0; lanes],
  heat_squared: [Int; lanes] = [0; lanes],
  lift_squared: [Int; lanes] = [0; lanes],
  heat_by_lift: [Int; lanes] = [0; lanes],
  pub readonly peak_lift: [i16; lanes] = [0; lanes],  // This is zero if no lift is more.
}

pub fn Regression.new() -> Regression { Regression {} }

pub fn Regression.sums(self, lane: Lane) -> Sums {
  Sums {
    count: @count,
    heat: @heat[lane],
    lift: @lift[lane],
    heat_squared: @heat_squared[lane],
    lift_squared: @lift_squared[lane],
    heat_by_lift: @heat_by_lift[lane],
  }
}

pub fn Regression.add(edit self, strips: Strips) {
  if strips.rows % 2 == 1 or not @add_narrow(strips) { @add_wide(strips) }
  @count += strips.rows
}

simd fn Regression.add_wide(edit self, strips: Strips) {
  simd512.enable()
  for row in 1..=strips.rows {
    for k in 0..lanes {
      heat = Int(strips.exhaust[row][k] - strips.inlet[row][k])
      lift = strips.inlet[row][k] - strips.supply[row][k]
      @heat[k] += heat
      @lift[k] += lift
      @heat_squared[k] += heat * heat
      @lift_squared[k] += Int(lift) * lift
      @heat_by_lift[k] += heat * lift
      @peak_lift[k] = max(@peak_lift[k], lift)
    }
  }
}

// Takes two rows at a time, since x86 multiplies and adds a pair in one instruction. Returns false,
// and changes nothing, if a reading is so far out that the sums may have wrapped.
simd fn Regression.add_narrow(edit self, strips: Strips) -> Bool {
  simd512.enable()
  var heats = Narrow {}, lifts = Narrow {}
  var heat_squares = Narrow {}, lift_squares = Narrow {}, products = Narrow {}
  var peak_lift = [i16(0); lanes], bits = [i16(0); lanes]
  for pair in 0..strips.rows / 2 {
    var heat = [[i16(0); lanes]; 2], lift = [[i16(0); lanes]; 2]
    for i in 0..2 {
      row = 1 + 2 * pair + i
      for k in 0..lanes { heat[i][k] = strips.exhaust[row][k] - strips.inlet[row][k] }
      for k in 0..lanes { lift[i][k] = strips.inlet[row][k] - strips.supply[row][k] }
      for k in 0..lanes { peak_lift[k] = max(peak_lift[k], lift[i][k]) }
      for k in 0..lanes {
        bits[k] |= strips.supply[row][k] | strips.inlet[row][k] | strips.exhaust[row][k]
      }
    }

    for half in 0..2 {
      heat_pairs = paired(heat[0], heat[1], half)
      lift_pairs = paired(lift[0], lift[1], half)
      heats.add_products(half, heat_pairs, [1; lanes])
      lifts.add_products(half, lift_pairs, [1; lanes])
      heat_squares.add_products(half, heat_pairs, heat_pairs)
      lift_squares.add_products(half, lift_pairs, lift_pairs)
      products.add_products(half, heat_pairs, lift_pairs)
    }
  }

  if masks.bitmask_x32(k => (bits[k] & ~narrow_limit) != 0) != 0 { return false }

  heats.add_to(edit @heat)
  lifts.add_to(edit @lift)
  heat_squares.add_to(edit @heat_squared)
  lift_squares.add_to(edit @lift_squared)
  products.add_to(edit @heat_by_lift)
  for k in 0..lanes { @peak_lift[k] = max(@peak_lift[k], peak_lift[k]) }
  true
}

// A total for each lane, in the order that `paired` leaves them.
type Narrow { halves: [[i32; lanes / 2]; 2] = [[0; lanes / 2]; 2] }

inline fn Narrow.add_products(edit self, half: Half, a: [i16; lanes], b: [i16; lanes]) {
  for k in 0..lanes / 2 {
    @halves[half][k] +%= i32(a[2 * k]) * i32(b[2 * k]) +% i32(a[2 * k + 1]) * i32(b[2 * k + 1])
  }
}

inline fn Narrow.add_to(self, edit totals: [Int; lanes]) {
  for part in 0..4 {
    var wide = [0; 8]
    for k in 0..8 {
      wide[k] = if k < 4 {
        Int(@halves[0][part * 4 + k % 4])
      } else {
        Int(@halves[1][part * 4 + k % 4])
      }
    }

    for k in 0..8 { totals[part * 8 + k] += wide[k] }
  }
}

pub fn Regression.append(edit self, later: Regression) {
  @count += later.count
  for k in 0..lanes {
    @heat[k] += later.heat[k]
    @lift[k] += later.lift[k]
    @heat_squared[k] += later.heat_squared[k]
    @lift_squared[k] += later.lift_squared[k]
    @heat_by_lift[k] += later.heat_by_lift[k]
    @peak_lift[k] = max(@peak_lift[k], later.peak_lift[k])
  }
}
