// Keeps the few moments that could be a rack's worst once it's sealed, for 32 racks at once.
//
// Which moment that is depends on the gain, which isn't known until the log ends. But given a
// bracket around the gain, nearly every moment is beaten by another for all the gains in it.
part proofs/contenders

import masks
import cpu/simd512
import ./air { Air }
import ./leak { Bracket, Gain, unit_gain }
import ./predict { Percent, inlet_at, is_ceiling }
import ./strips { Half, Lane, Strips, half_of, lane_of, lanes, pair_of, paired }

// A heat below zero counts as zero.
data Point { heat: i16 where it >= 0, lift: i16 }

pub spec data Sealing { gain: Gain, sealed: Percent }

// The lift that sealing leaves, if the leak accounts for no more than the lift.
fn Point.left(self, gain: Gain, sealed: Percent) -> Int {
  claim result == left_of(self, Sealing { gain, sealed })

  @lift - @heat * gain / unit_gain * sealed / 100
}

// A score is what's left of a lift without the rounding, in units of 1 / `scale`.
const scale = 2048

// How much a score falls for each unit of heat.
type Slope = i16 where 0 <= it <= 9 * scale

fn Point.score(self, slope: Slope) -> i32 { i32(@lift) * scale - i32(@heat) * slope }

// Rounding can't make up for a score that's this much lower than another.
const lead = scale

// The slopes at a bracket's two ends, rounded outward.
fn slopes_of(bracket: Bracket, sealed: Percent) -> [Slope; 2] {
  claim every sealing: Sealing {
    if bracket.has(sealing.gain) and sealing.sealed == sealed { suits(result, sealing) }
  }

  divisor = 100 * unit_gain / scale
  [Slope(bracket.low * sealed / divisor), Slope((bracket.high * sealed).ceil_div(divisor))]
}

// One rack's contenders. A point that scores no more than the bar at both slopes is beaten by the
// leader, at those slopes and at any between them.
type Frontier {
  slopes: [Slope; 2],
  bars: [i32; 2] = [i32.min_value(); 2],
  points: List<Point> = [],  // Each has more heat and more lift than the one before.
}
  claim every j in 0..@points.size {
    every i in 0..j { @points[i].heat <= @points[j].heat }
  }
  claim every sealing: Sealing {
    if suits(@slopes, sealing) {
      are_safe(@slopes, @bars[0], @bars[1], sealing, worst_of(@points, sealing))
    }
  }

inline fn Frontier.is_beaten(self, point: Point) -> Bool {
  (point.score(@slopes[0]) <= @bars[0]) & (point.score(@slopes[1]) <= @bars[1])
}

// Adds a point, unless it's beaten.
inline fn Frontier.offer(edit self, point: Point) {
  claim @slopes == old @slopes
  claim every sealing: Sealing {
    if suits(@slopes, sealing) {
      worst_of(@points, sealing) == max(worst_of(old @points, sealing), left_of(point, sealing))
    }
  }

  if not @is_beaten(point) { @add(point) }
}

fn Frontier.add(edit self, point: Point) {
  claim @slopes == old @slopes
  claim every sealing: Sealing {
    if suits(@slopes, sealing) {
      worst_of(@points, sealing) == max(worst_of(old @points, sealing), left_of(point, sealing))
    }
  }

  // A point is also beaten by one with no more heat and no less lift, whatever the gain.
  after = @points.partition_point(other => other.heat <= point.heat)
  if after > 0 and @points[after - 1].lift >= point.lift {
    prove every sealing: Sealing { left_of(point, sealing) <= worst_of(@points, sealing) } by {
      less_heat_leaves_more(point, @points[after - 1], sealing)
    }

    return
  }

  start = if after > 0 and @points[after - 1].heat == point.heat { after - 1 } else { after }
  var end = after
  while end < @points.size and @points[end].lift <= point.lift { end += 1 }
  spec before = @points
  prove every i in 0..before.size {
    if i < start { before[i].heat <= point.heat } else { before[i].heat >= point.heat }
  }

  @points.remove_range(start, end)
  @points.insert(start, point)

  spec added = @points
  prove every j in 0..added.size {
    every i in 0..j { added[i].heat <= added[j].heat }
  }

  prove every sealing: Sealing {
    worst_of(added, sealing) == max(worst_of(before, sealing), left_of(point, sealing))
  } by {
    replacing_keeps_the_worst(before, added, point, start, end, sealing)
  }

  bars = [point.score(@slopes[0]) - lead, point.score(@slopes[1]) - lead]
  if Int(bars[0]) + bars[1] > Int(@bars[0]) + @bars[1] {
    @bars = bars
    slopes = @slopes
    @points.retain(other => other.score(slopes[0]) > bars[0] or other.score(slopes[1]) > bars[1])

    prove every sealing: Sealing {
      if suits(slopes, sealing) {
        worst_of(@points, sealing) == worst_of(added, sealing)
          and are_safe(slopes, bars[0], bars[1], sealing, worst_of(@points, sealing))
      }
    } by {
      pruning_keeps_the_worst(added, @points, point, slopes, bars[0], bars[1], sealing)
    }
  }
}

// The vectors repeat the frontiers' slopes and bars, by the bracket's end and then by `paired`'s
// half.
pub type Contenders {
  frontiers: List<Frontier>,
  weights: [[[i16; lanes]; 2]; 2] = [[[0; lanes]; 2]; 2],
  bars: [[[i32; lanes / 2]; 2]; 2] = [[[i32.max_value(); lanes / 2]; 2]; 2],
}

// The lane drops no moment that could be the worst, if the rack is sealed in this way.
pub spec fn Contenders.watches(self, lane: Lane, sealing: Sealing) -> Bool {
  @is_weighted(lane)
    and suits(@frontiers[lane].slopes, sealing)
    and are_safe(
      @frontiers[lane].slopes,
      @bar(0, lane),
      @bar(1, lane),
      sealing,
      @worst(lane, sealing),
    )
}

pub spec fn Contenders.worst(self, lane: Lane, sealing: Sealing) -> Int {
  if lane < @frontiers.size { worst_of(@frontiers[lane].points, sealing) } else { 0 }
}

// What `worst` would be if every moment were kept.
pub spec fn peak_of(moments: [Air], sealing: Sealing) -> Int {
  air.peak(moments, at => left_of(point_of(at), sealing))
}

// The lane has what it had in `before`, with these moments added.
pub spec fn Contenders.extends(self, before: Contenders, lane: Lane, moments: [Air]) -> Bool {
  every sealing: Sealing {
    if before.watches(lane, sealing) {
      @watches(lane, sealing)
        and @worst(lane, sealing) == max(before.worst(lane, sealing), peak_of(moments, sealing))
    }
  }
}

// A rack with no bracket has no contenders.
pub fn Contenders.new(brackets: [Bracket?], sealed: Percent) -> Contenders {
  require brackets.size <= lanes
  claim every lane in 0..brackets.size {
    every sealing: Sealing {
      if brackets[lane] is some(bracket)
          and bracket.has(sealing.gain)
          and sealing.sealed == sealed {
        result.watches(lane, sealing) and result.worst(lane, sealing) == 0
      }
    }
  }

  var contenders = Contenders {
    frontiers: brackets.map(bracket => Frontier {
      slopes: slopes_of(bracket else Bracket { low: 0, high: 0 }, sealed),
    }),
  }

  for lane, bracket in brackets {
    invariant every k in 0..lane {
      brackets[k] is none
        or (contenders.is_weighted(k)
          and contenders.bar(0, k) == i32.min_value()
          and contenders.bar(1, k) == i32.min_value())
    }

    if bracket is none { continue }
    (half, pair) = (half_of(lane), pair_of(lane))
    for end in 0..2 {
      contenders.weights[end][half][2 * pair] = scale
      contenders.weights[end][half][2 * pair + 1] = -contenders.frontiers[lane].slopes[end]
      contenders.bars[end][half][pair] = i32.min_value()
    }
  }

  contenders
}

pub simd fn Contenders.add(edit self, strips: Strips) {
  claim every lane in 0..lanes { @extends(old self, lane, strips.moments(lane)) }

  simd512.enable()
  var best = [[[i32.min_value(); lanes / 2]; 2]; 2]
  for row in 1..strips.rows + 1 {
    invariant every lane in 0..lanes {
      every above in 1..row { @scores_at_most(best, lane, strips.at(above, lane)) }
    }

    spec earlier = best
    var heat = [i16(0); lanes], lift = [i16(0); lanes]
    for k in 0..lanes { heat[k] = strips.exhaust[row][k] - strips.inlet[row][k] }
    for k in 0..lanes { lift[k] = strips.inlet[row][k] - strips.supply[row][k] }

    // A heat below zero scores too much here, which only costs a closer look.
    for half in 0..2 {
      invariant every lane in 0..lanes {
        every end in 0..2 {
          was = earlier[end][half_of(lane)][pair_of(lane)]
          best[end][half_of(lane)][pair_of(lane)]
            == if half_of(lane) < half {
              max(was, @vector_score(end, lane, strips.at(row, lane)))
            } else {
              was
            }
        }
      }

      pairs = paired(lift, heat, half)
      for end in 0..2 {
        raise_scores(edit best[end][half], pairs, @weights[end][half])
      }
    }
  }

  var over = [u16(0); 2]
  for half in 0..2 {
    over[half] = masks.bitmask_x16(k => {
      (best[0][half][k] > @bars[0][half][k]) | (best[1][half][k] > @bars[1][half][k])
    })
  }

  var pending = u64(over[0]) | (u64(over[1]) << 16)
  prove every k in 0..16 { has_bit(pending, k) == has_bit(over[0], k) } by bits
  prove every k in 0..16 { has_bit(pending, 16 + k) == has_bit(over[1], k) } by bits

  while pending != 0 {
    invariant every lane in 0..lanes {
      if has_bit(pending, bit_of(lane)) {
        @leaves(old self, lane)
      } else {
        @extends(old self, lane, strips.moments(lane))
      }
    }

    bit = masks.first_set_bit(pending)
    @look_closer(strips, bit / 16, bit % 16)
    pending = masks.clear_first_set_bit(pending)
  }
}

inline fn raise_scores(edit best: [i32; lanes / 2], pairs: [i16; lanes], weights: [i16; lanes]) {
  claim every k in 0..lanes / 2 {
    best[k]
      == max((old best)[k], pairs[2 * k] * weights[2 * k] + pairs[2 * k + 1] * weights[2 * k + 1])
  }

  for k in 0..lanes / 2 {
    score =
      i32(pairs[2 * k]) * i32(weights[2 * k]) + i32(pairs[2 * k + 1]) * i32(weights[2 * k + 1])
    best[k] = max(best[k], score)
  }
}

fn Contenders.look_closer(edit self, strips: Strips, half: Half, pair: Size) {
  require pair < lanes / 2
  claim @extends(old self, lane_of(half, pair), strips.moments(lane_of(half, pair)))
  claim every other in 0..lanes { other == lane_of(half, pair) or @leaves(old self, other) }

  lane = lane_of(half, pair)
  edit frontier = @frontiers[lane]
  spec before = frontier
  for row in 1..strips.rows + 1 {
    invariant every sealing: Sealing {
      if suits(before.slopes, sealing) {
        worst_of(frontier.points, sealing)
          == max(worst_of(before.points, sealing), peak_of(strips.first(row - 1, lane), sealing))
      }
    }

    inlet = strips.inlet[row][lane]
    point = Point {
      heat: max(strips.exhaust[row][lane] - inlet, 0),
      lift: inlet - strips.supply[row][lane],
    }

    frontier.offer(point)
  }

  for end in 0..2 { @bars[end][half][pair] = frontier.bars[end] }
}

pub spec fn Contenders.joins(self, a: Contenders, b: Contenders, lane: Lane) -> Bool {
  every sealing: Sealing {
    if a.watches(lane, sealing) {
      @watches(lane, sealing)
        and @worst(lane, sealing) == max(a.worst(lane, sealing), b.worst(lane, sealing))
    }
  }
}

// Adds another part of the log, which had the same brackets.
pub fn Contenders.append(edit self, other: Contenders) {
  claim every lane in 0..lanes { @joins(old self, other, lane) }

  for lane in 0..@frontiers.size {
    invariant every k in 0..lanes {
      if k < lane { @joins(old self, other, k) } else { @leaves(old self, k) }
    }

    @frontiers[lane].append(other.frontiers[lane].points)
  }
}

fn Frontier.append(edit self, points: [Point]) {
  claim @slopes == old @slopes
  claim every sealing: Sealing {
    if suits(@slopes, sealing) {
      worst_of(@points, sealing) == max(worst_of(old @points, sealing), worst_of(points, sealing))
    }
  }

  for point in points { @offer(point) }
}

// The most lift that sealing leaves at any moment, for a gain in the rack's bracket. `peak_lift` is
// the most before sealing, or zero.
pub fn Contenders.peak_left(self, lane: Lane, peak_lift: Int, gain: Gain, sealed: Percent) -> Int {
  spec sealing = Sealing { gain, sealed }
  proved require peak_lift >= 0
  claim result == max(peak_lift - peak_lift * sealed / 100, @worst(lane, sealing))

  // No moment loses more than this share of its lift, however large its leak.
  var peak = peak_lift - peak_lift * sealed / 100
  points = @frontiers[lane].points
  for point in points { peak = max(peak, point.left(gain, sealed)) }

  peak
}
