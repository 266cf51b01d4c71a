// Why a moment that's dropped can't be the worst, for any gain that the slopes allow.
part of contenders

spec fn point_of(at: Air) -> Point { Point { heat: i16(max(at.heat(), 0)), lift: i16(at.lift()) } }

spec fn left_of(point: Point, sealing: Sealing) -> Int {
  opaque
  point.lift - point.heat * sealing.gain / unit_gain * sealing.sealed / 100
}

// The most that's left of any of the points, or zero if that's more.
spec fn worst_of(points: [Point], sealing: Sealing) -> Int {
  opaque

  claim result >= 0 and every point in points { left_of(point, sealing) <= result }
  claim result == 0 or any point in points { left_of(point, sealing) == result }

  last = points.last() else return 0
  max(worst_of(points[..points.size - 1], sealing), left_of(last, sealing))
}

// The true slope is between the two.
spec fn suits(slopes: [Slope; 2], sealing: Sealing) -> Bool {
  opaque
  slopes[0] * 200 <= sealing.gain * sealing.sealed <= slopes[1] * 200
}

spec fn is_under(point: Point, slopes: [Slope; 2], low_bar: Int, high_bar: Int) -> Bool {
  point.lift * scale - point.heat * slopes[0] <= low_bar
    and point.lift * scale - point.heat * slopes[1] <= high_bar
}

// No point that's under both bars has more than `worst` left.
spec fn are_safe(
  slopes: [Slope; 2],
  low_bar: Int,
  high_bar: Int,
  sealing: Sealing,
  worst: Int,
) -> Bool {
  every point: Point {
    if is_under(point, slopes, low_bar, high_bar) { left_of(point, sealing) <= worst }
  }
}

proof fn less_heat_leaves_more(point: Point, other: Point, sealing: Sealing) {
  require other.heat <= point.heat, other.lift >= point.lift
  claim left_of(point, sealing) <= left_of(other, sealing)
}

// Rounding twice adds less than two to what's left.
proof fn rounding_is_small(point: Point, sealing: Sealing) {
  spec exact = 100 * unit_gain * point.lift - point.heat * (sealing.gain * sealing.sealed)
  claim exact <= 100 * unit_gain * left_of(point, sealing) < exact + 2 * 100 * unit_gain
}

proof fn the_lead_is_enough(point: Point, leader: Point, slopes: [Slope; 2], sealing: Sealing) {
  require suits(slopes, sealing)
  require is_under(point, slopes, leader.score(slopes[0]) - lead, leader.score(slopes[1]) - lead)
  claim left_of(point, sealing) <= left_of(leader, sealing)

  (slope, gap) = (sealing.gain * sealing.sealed, point.heat - leader.heat)
  prove gap * slope >= gap * slopes[0] * 200 or gap * slope >= gap * slopes[1] * 200

  // So without rounding, the point has at least one less left. Rounding can only make that a tie.
  rounding_is_small(point, sealing)
}

// A point took the place of those from `start` up to `end`, which it beats.
proof fn replacing_keeps_the_worst(
  before: [Point],
  after: [Point],
  point: Point,
  start: Int,
  end: Int,
  sealing: Sealing,
) {
  require 0 <= start <= end <= before.size, after == before[..start] + [point] + before[end..]
  require every i in start..end {
    point.heat <= before[i].heat and point.lift >= before[i].lift
  }

  claim worst_of(after, sealing) == max(worst_of(before, sealing), left_of(point, sealing))
}

// The points that a leader's bars rule out were dropped.
proof fn pruning_keeps_the_worst(
  before: [Point],
  after: [Point],
  leader: Point,
  slopes: [Slope; 2],
  low_bar: Int,
  high_bar: Int,
  sealing: Sealing,
) {
  require suits(slopes, sealing), before.has(leader)
  require low_bar == leader.score(slopes[0]) - lead, high_bar == leader.score(slopes[1]) - lead
  require every point in after { before.has(point) }
  require every point in before {
    is_under(point, slopes, low_bar, high_bar) or after.has(point)
  }

  claim worst_of(after, sealing) == worst_of(before, sealing)
  claim are_safe(slopes, low_bar, high_bar, sealing, worst_of(after, sealing))

  prove every point: Point {
    if is_under(point, slopes, low_bar, high_bar) {
      left_of(point, sealing) <= left_of(leader, sealing)
    }
  } by {
    the_lead_is_enough(point, leader, slopes, sealing)
  }
}

// So the two peaks give the ceiling.
pub proof fn peaks_give_the_ceiling(moments: [Air], limit: Int, sealing: Sealing) {
  spec lift = air.peak_lift(moments)
  spec left = max(lift - lift * sealing.sealed / 100, peak_of(moments, sealing))

  require moments.size > 0

  claim is_ceiling(limit - left, moments, limit, sealing.gain, sealing.sealed)

  prove every at in moments {
    floor = max(at.lift(), 0) - max(at.lift(), 0) * sealing.sealed / 100
    inlet_at(at, 0, sealing.gain, sealing.sealed) == max(floor, left_of(point_of(at), sealing))
      and 0 <= floor <= lift - lift * sealing.sealed / 100
  }
}

// With no gain or no sealing, nothing comes off the peak.
pub proof fn peak_lift_gives_the_ceiling(moments: [Air], limit: Int, sealed: Percent) {
  require moments.size > 0
  claim is_ceiling(limit - air.peak_lift(moments), moments, limit, 0, 0)
  claim is_ceiling(limit - air.peak_lift(moments), moments, limit, 0, sealed)
}

// What `add` works out for a moment, with a lane's weights for one end of its bracket.
spec fn Contenders.vector_score(self, end: Half, lane: Lane, at: Air) -> Int {
  weights = @weights[end][half_of(lane)]
  at.lift() * weights[2 * pair_of(lane)] + at.heat() * weights[2 * pair_of(lane) + 1]
}

spec fn Contenders.bar(self, end: Half, lane: Lane) -> Int {
  @bars[end][half_of(lane)][pair_of(lane)]
}

spec fn Contenders.is_weighted(self, lane: Lane) -> Bool {
  lane < @frontiers.size and every end in 0..2 {
    weights = @weights[end][half_of(lane)]
    weights[2 * pair_of(lane)] == scale
      and weights[2 * pair_of(lane) + 1] == -@frontiers[lane].slopes[end]
  }
}

// The lane is as it was.
spec fn Contenders.leaves(self, before: Contenders, lane: Lane) -> Bool {
  @weights == before.weights
    and @frontiers.size == before.frontiers.size
    and (lane >= @frontiers.size or @frontiers[lane] == before.frontiers[lane])
    and @bar(0, lane) == before.bar(0, lane)
    and @bar(1, lane) == before.bar(1, lane)
}

spec fn Contenders.scores_at_most(
  self,
  best: [[[i32; lanes / 2]; 2]; 2],
  lane: Lane,
  at: Air,
) -> Bool {
  @vector_score(0, lane, at) <= best[0][half_of(lane)][pair_of(lane)]
    and @vector_score(1, lane, at) <= best[1][half_of(lane)][pair_of(lane)]
}

// A lane's place in the mask of those that need a closer look.
spec fn bit_of(lane: Lane) -> Int { half_of(lane) * 16 + pair_of(lane) }
