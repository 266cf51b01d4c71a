// Why a moment that's dropped can't be the worst, for any gain that the slopes allow.
part of contenders

spec fn point_of(at: Air) -> Point { Point { heat: i16(max(at.heat(), 0)), lift: i16(at.lift()) } }

spec fn left_of(point: Point, sealing: Sealing) -> Int {
  opaque
  point.lift - point.heat * sealing.gain / unit_gain * sealing.sealed / 100
}

// The most that's left of any of the points, or zero if that's more.
spec fn worst_of(points: [Point], sealing: Sealing) -> Int {
  opaque

  claim result >= 0 and every point in points { left_of(point, sealing) <= result }
  claim result == 0 or any point in points { left_of(point, sealing) == result }

  last = points.last() else return 0
  max(worst_of(points[..points.size - 1], sealing), left_of(last, sealing))
}

// The true slope is between the two.
spec fn suits(slopes: [Slope; 2], sealing: Sealing) -> Bool {
  opaque
  slopes[0] * 200 <= sealing.gain * sealing.sealed <= slopes[1] * 200
}

spec fn is_under(point: Point, slopes: [Slope; 2], low_bar: Int, high_bar: Int) -> Bool {
  point.lift * scale - point.heat * slopes[0] <= low_bar
    and point.lift * scale - point.heat * slopes[1] <= high_bar
}

// No point that's under both bars has more than `worst` left.
spec fn are_safe(
  slopes: [Slope; 2],
  low_bar: Int,
  high_bar: Int,
  sealing: Sealing,
  worst: Int,
) -> Bool {
  every point: Point {
    if is_under(point, slopes, low_bar, high_bar) { left_of(point, sealing) <= worst }
  }
}

proof fn bracket_suits(slopes: [Slope; 2], bracket: Bracket, sealing: Sealing) {
  require slopes[0] * 200 <= bracket.low * sealing.sealed,
    bracket.high * sealing.sealed <= slopes[1] * 200
  require bracket.has(sealing.gain)
  claim suits(slopes, sealing)
}

proof fn less_heat_leaves_more(point: Point, other: Point, sealing: Sealing) {
  require other.heat <= point.heat, other.lift >= point.lift
  claim left_of(point, sealing) <= left_of(other, sealing)

  prove other.heat * sealing.gain <= point.heat * sealing.gain
  prove other.heat * sealing.gain / unit_gain * sealing.sealed
    <= point.heat * sealing.gain / unit_gain * sealing.sealed
}

// Rounding twice adds less than two to what's left.
proof fn rounding_is_small(point: Point, sealing: Sealing) {
  spec exact = 100 * unit_gain * point.lift - point.heat * (sealing.gain * sealing.sealed)
  claim exact <= 100 * unit_gain * left_of(point, sealing) < exact + 2 * 100 * unit_gain

  leaked = point.heat * sealing.gain / unit_gain
  prove leaked * unit_gain * sealing.sealed <= point.heat * sealing.gain * sealing.sealed
  prove point.heat * sealing.gain * sealing.sealed <= (leaked + 1) * unit_gain * sealing.sealed
}

proof fn the_lead_is_enough(point: Point, leader: Point, slopes: [Slope; 2], sealing: Sealing) {
  require suits(slopes, sealing)
  require is_under(point, slopes, leader.score(slopes[0]) - lead, leader.score(slopes[1]) - lead)
  claim left_of(point, sealing) <= left_of(leader, sealing)

  (slope, gap) = (sealing.gain * sealing.sealed, point.heat - leader.heat)
  prove gap * slope >= gap * slopes[0] * 200 or gap * slope >= gap * slopes[1] * 200 by {
    cases gap >= 0
  }

  rounding_is_small(point, sealing)
  rounding_is_small(leader, sealing)
}

// A point took the place of those from `start` up to `end`, which it beats.
proof fn replacing_keeps_the_worst(
  before: [Point],
  after: [Point],
  point: Point,
  start: Int,
  end: Int,
  sealing: Sealing,
) {
  require 0 <= start <= end <= before.size, after == before[..start] + [point] + before[end..]
  require every i in start..end {
    point.heat <= before[i].heat and point.lift >= before[i].lift
  }

  claim worst_of(after, sealing) == max(worst_of(before, sealing), left_of(point, sealing))

  prove after[start] == point
  prove every i in 0..before.size { left_of(before[i], sealing) <= worst_of(after, sealing) } by {
    if i < start {
      prove after[i] == before[i]
    } else {
      if i < end {
        less_heat_leaves_more(before[i], point, sealing)
      } else {
        prove after[i - end + start + 1] == before[i]
      }
    }
  }
}

// The points that a leader's bars rule out were dropped.
proof fn pruning_keeps_the_worst(
  before: [Point],
  after: [Point],
  leader: Point,
  slopes: [Slope; 2],
  low_bar: Int,
  high_bar: Int,
  sealing: Sealing,
) {
  require suits(slopes, sealing), before.has(leader)
  require low_bar == leader.score(slopes[0]) - lead, high_bar == leader.score(slopes[1]) - lead
  require every point in after { before.has(point) }
  require every point in before {
    is_under(point, slopes, low_bar, high_bar) or after.has(point)
  }

  claim worst_of(after, sealing) == worst_of(before, sealing)
  claim are_safe(slopes, low_bar, high_bar, sealing, worst_of(after, sealing))

  prove after.has(leader)
  prove every point: Point {
    if is_under(point, slopes, low_bar, high_bar) {
      left_of(point, sealing) <= left_of(leader, sealing)
    }
  } by {
    the_lead_is_enough(point, leader, slopes, sealing)
  }
}

// A prediction's lift is the more of a point's, and of what's left if the leak is the whole lift.
proof fn lift_has_two_floors(at: Air, sealing: Sealing) {
  spec lift = max(at.lift(), 0)
  claim inlet_at(at, 0, sealing.gain, sealing.sealed)
    == max(lift - lift * sealing.sealed / 100, left_of(point_of(at), sealing))

  leaked = max(at.heat(), 0) * sealing.gain / unit_gain
  prove if leaked <= lift {
    leaked * sealing.sealed <= lift * sealing.sealed
  } else {
    leaked * sealing.sealed >= lift * sealing.sealed
  }
}

proof fn more_lift_leaves_more(less: Int, more: Int, sealed: Percent) {
  require 0 <= less <= more
  claim 0 <= less - less * sealed / 100 <= more - more * sealed / 100

  prove (more - less) * sealed <= (more - less) * 100
}

// So the two peaks give the ceiling.
pub proof fn peaks_give_the_ceiling(moments: [Air], limit: Int, sealing: Sealing) {
  spec lift = air.peak_lift(moments)
  spec left = max(lift - lift * sealing.sealed / 100, peak_of(moments, sealing))

  require moments.size > 0

  claim is_ceiling(limit - left, moments, limit, sealing.gain, sealing.sealed)

  prove every at in moments {
    floor = max(at.lift(), 0) - max(at.lift(), 0) * sealing.sealed / 100
    inlet_at(at, 0, sealing.gain, sealing.sealed) == max(floor, left_of(point_of(at), sealing))
      and 0 <= floor <= lift - lift * sealing.sealed / 100
  } by {
    lift_has_two_floors(at, sealing)
    more_lift_leaves_more(max(at.lift(), 0), lift, sealing.sealed)
  }

  prove every at in moments { inlet_at(at, 0, sealing.gain, sealing.sealed) <= left }
  prove lift > 0 or max(moments[0].lift(), 0) == lift
  prove any at in moments { max(at.lift(), 0) == lift }
  prove any at in moments { inlet_at(at, 0, sealing.gain, sealing.sealed) == left }
}

// With no gain or no sealing, nothing comes off the peak.
pub proof fn peak_lift_gives_the_ceiling(moments: [Air], limit: Int, sealed: Percent) {
  require moments.size > 0
  claim is_ceiling(limit - air.peak_lift(moments), moments, limit, 0, 0)
  claim is_ceiling(limit - air.peak_lift(moments), moments, limit, 0, sealed)

  prove air.peak_lift(moments) > 0 or max(moments[0].lift(), 0) == air.peak_lift(moments)
}

// What `add` works out for a moment, with a lane's weights for one end of its bracket.
spec fn Contenders.vector_score(self, end: Half, lane: Lane, at: Air) -> Int {
  weights = @weights[end][half_of(lane)]
  at.lift() * weights[2 * pair_of(lane)] + at.heat() * weights[2 * pair_of(lane) + 1]
}

spec fn Contenders.bar(self, end: Half, lane: Lane) -> Int {
  @bars[end][half_of(lane)][pair_of(lane)]
}

spec fn Contenders.is_weighted(self, lane: Lane) -> Bool {
  lane < @frontiers.size and every end in 0..2 {
    weights = @weights[end][half_of(lane)]
    weights[2 * pair_of(lane)] == scale
      and weights[2 * pair_of(lane) + 1] == -@frontiers[lane].slopes[end]
  }
}

// The lane is as it was.
spec fn Contenders.leaves(self, before: Contenders, lane: Lane) -> Bool {
  @weights == before.weights
    and @frontiers.size == before.frontiers.size
    and (lane >= @frontiers.size or @frontiers[lane] == before.frontiers[lane])
    and @bar(0, lane) == before.bar(0, lane)
    and @bar(1, lane) == before.bar(1, lane)
}

proof fn low_scores_add_nothing(kept: Contenders, lane: Lane, moments: [Air]) {
  require every at in moments {
    kept.vector_score(0, lane, at) <= kept.bar(0, lane)
      and kept.vector_score(1, lane, at) <= kept.bar(1, lane)
  }

  claim kept.extends(kept, lane, moments)

  if kept.is_weighted(lane) {
    prove every at in moments {
      is_under(point_of(at), kept.frontiers[lane].slopes, kept.bar(0, lane), kept.bar(1, lane))
    }
  }
}

spec fn Contenders.scores_at_most(
  self,
  best: [[[i32; lanes / 2]; 2]; 2],
  lane: Lane,
  at: Air,
) -> Bool {
  @vector_score(0, lane, at) <= best[0][half_of(lane)][pair_of(lane)]
    and @vector_score(1, lane, at) <= best[1][half_of(lane)][pair_of(lane)]
}

// A lane's place in the mask of those that need a closer look.
spec fn bit_of(lane: Lane) -> Int { half_of(lane) * 16 + pair_of(lane) }
