// Why the narrow sums are exact whenever they're used.
part of regression

// None of these readings has a bit that's above the narrow limit.
spec fn is_narrow(bits: i16) -> Bool { (bits & ~narrow_limit) == 0 }

spec fn is_narrow_air(at: Air) -> Bool {
  0 <= at.supply <= narrow_limit
    and 0 <= at.inlet <= narrow_limit
    and 0 <= at.exhaust <= narrow_limit
}

// Where a lane's total is kept.
spec fn Narrow.total(self, lane: Lane) -> i32 { @halves[half_of(lane)][pair_of(lane)] }

const max_product = Int(narrow_limit) * narrow_limit

// A total of `terms` products is exact, and has room for the rest of a tile's.
spec fn is_exact(kept: Int, total: Int, terms: Int) -> Bool {
  kept == total and -max_product * terms <= total <= max_product * terms
}

// What `add_products` leaves in a lane.
spec fn wrapped_sum(total: i32, a: i16, b: i16, c: i16, d: i16) -> i32 {
  opaque
  total +% (i32(a * b) +% i32(c * d))
}

proof fn narrow_sum_is_exact(total: i32, terms: Int, a: i16, b: i16, c: i16, d: i16) {
  require 0 <= terms <= tile_rows - 2, -max_product * terms <= total <= max_product * terms
  require -narrow_limit <= a <= narrow_limit, -narrow_limit <= b <= narrow_limit
  require -narrow_limit <= c <= narrow_limit, -narrow_limit <= d <= narrow_limit
  claim is_exact(wrapped_sum(total, a, b, c, d), total + a * b + c * d, terms + 2)
}

// One lane's totals.
spec data Totals {
  heat: i32,
  lift: i32,
  heat_squared: i32,
  lift_squared: i32,
  heat_by_lift: i32,
  supply: i32,
  supply_squared: i32,
}

spec fn NarrowSums.in_lane(self, lane: Lane) -> Totals {
  Totals {
    heat: @heat.total(lane),
    lift: @lift.total(lane),
    heat_squared: @heat_squared.total(lane),
    lift_squared: @lift_squared.total(lane),
    heat_by_lift: @heat_by_lift.total(lane),
    supply: @supply.total(lane),
    supply_squared: @supply_squared.total(lane),
  }
}

spec fn Totals.are_of(self, moments: [Air]) -> Bool {
  opaque
  is_exact(@heat, moments.sum(at => at.heat()), moments.size)
    and is_exact(@lift, moments.sum(at => at.lift()), moments.size)
    and is_exact(@heat_squared, moments.sum(at => at.heat() * at.heat()), moments.size)
    and is_exact(@lift_squared, moments.sum(at => at.lift() * at.lift()), moments.size)
    and is_exact(@heat_by_lift, moments.sum(at => at.heat() * at.lift()), moments.size)
    and is_exact(@supply, moments.sum(at => at.supply), moments.size)
    and is_exact(@supply_squared, moments.sum(at => at.supply * at.supply), moments.size)
}

spec fn Totals.with_pair(self, a: Air, b: Air) -> Totals {
  (a_heat, a_lift, b_heat, b_lift) = (i16(a.heat()), i16(a.lift()), i16(b.heat()), i16(b.lift()))
  Totals {
    heat: wrapped_sum(@heat, a_heat, 1, b_heat, 1),
    lift: wrapped_sum(@lift, a_lift, 1, b_lift, 1),
    heat_squared: wrapped_sum(@heat_squared, a_heat, a_heat, b_heat, b_heat),
    lift_squared: wrapped_sum(@lift_squared, a_lift, a_lift, b_lift, b_lift),
    heat_by_lift: wrapped_sum(@heat_by_lift, a_heat, a_lift, b_heat, b_lift),
    supply: wrapped_sum(@supply, a.supply, 1, b.supply, 1),
    supply_squared: wrapped_sum(@supply_squared, a.supply, a.supply, b.supply, b.supply),
  }
}

proof fn narrow_pair_is_exact(totals: Totals, moments: [Air], a: Air, b: Air) {
  require totals.are_of(moments), moments.size <= tile_rows - 2, is_narrow_air(a), is_narrow_air(b)
  claim totals.with_pair(a, b).are_of(moments + [a] + [b])

  (a_heat, a_lift, b_heat, b_lift) = (i16(a.heat()), i16(a.lift()), i16(b.heat()), i16(b.lift()))
  narrow_sum_is_exact(totals.heat, moments.size, a_heat, 1, b_heat, 1)
  narrow_sum_is_exact(totals.lift, moments.size, a_lift, 1, b_lift, 1)
  narrow_sum_is_exact(totals.heat_squared, moments.size, a_heat, a_heat, b_heat, b_heat)
  narrow_sum_is_exact(totals.lift_squared, moments.size, a_lift, a_lift, b_lift, b_lift)
  narrow_sum_is_exact(totals.heat_by_lift, moments.size, a_heat, a_lift, b_heat, b_lift)
  narrow_sum_is_exact(totals.supply, moments.size, a.supply, 1, b.supply, 1)
  narrow_sum_is_exact(totals.supply_squared, moments.size, a.supply, a.supply, b.supply, b.supply)
}
