// Why lanes that wrap still give exact regression sums.
part of passes

// Each sum has had this many vectors added, which held these moments.
spec fn LaneSums.are_of(self, vectors: Int, moments: [Air]) -> Bool {
  @heat.has(vectors, moments.sum(at => at.heat()))
    and @lift.has(vectors, moments.sum(at => at.lift()))
    and @heat_squared.has(vectors, moments.sum(at => at.heat() * at.heat()))
    and @lift_squared.has(vectors, moments.sum(at => at.lift() * at.lift()))
    and @heat_by_lift.has(vectors, moments.sum(at => at.heat() * at.lift()))
    and @supply.has(vectors, moments.sum(at => at.supply))
    and @supply_squared.has(vectors, moments.sum(at => at.supply * at.supply))
}

spec fn are_differences(values: [i16; 16]) -> Bool {
  every k in 0..16 { -200_00 <= values[k] <= 200_00 }
}

// The sum of the first `count` products.
spec fn dot(a: [i16; 16], b: [i16; 16], count: Int) -> Int {
  require count <= 16

  if count <= 0 { 0 } else { dot(a, b, count - 1) + a[count - 1] * b[count - 1] }
}

proof fn dot_is_sum(a: [i16; 16], b: [i16; 16], count: Int, moments: [Air], term: fn(Air) -> Int) {
  require 0 <= count <= 16, moments.size == 16
  require every k in 0..16 { a[k] * b[k] == term(moments[k]) }
  claim dot(a, b, count) == moments[..count].sum(term)

  if count > 0 { dot_is_sum(a, b, count - 1, moments, term) }
}

spec fn lane_total(wrapped: i32, high: i32) -> Int {
  opaque
  high * 65_536 + (wrapped -% (high <<% 16))
}

spec fn lane_fits(wrapped: i32, high: i32, terms: Int) -> Bool {
  opaque
  -32_768 * terms <= high <= 32_768 * terms and 0 <= wrapped -% (high <<% 16) <= 65_535 * terms
}

proof fn lane_adds_exactly(wrapped: i32, high: i32, terms: Int, term: i32) {
  require lane_fits(wrapped, high, terms), 0 <= terms < narrow_block / 16
  claim lane_fits(wrapped +% term, high +% (term >> 16), terms + 1)
  claim lane_total(wrapped +% term, high +% (term >> 16)) == lane_total(wrapped, high) + term
}
