// Keeps the few moments that could be a rack's worst once it's sealed, for 32 racks at once.
//
// Which moment that is depends on the gain, which isn't known until the log ends. But given a
// bracket around the gain, nearly every moment is beaten by another for all the gains in it.
import masks
import cpu/simd512
import ./leak { Bracket, Gain, unit_gain }
import ./predict { Percent }
import ./strips { Half, Lane, Strips, lane_of, lanes, paired }

// A heat below zero counts as zero.
data Point { heat: i16 where it >= 0, lift: i16 }

// The lift that sealing leaves, if the leak accounts for no more than the lift.
fn Point.left(self, gain: Gain, sealed: Percent) -> Int {
  @lift - @heat * gain / unit_gain * sealed / 100
}

// A score is what's left of a lift without the rounding, in units of 1 / `scale`.
const scale = 2048

// How much a score falls for each unit of heat.
type Slope = i16 where 0 <= it <= 9 * scale

fn Point.score(self, slope: Slope) -> i32 { i32(@lift) * scale - i32(@heat) * slope }

// Rounding can't make up for a score that's this much lower than another.
const lead = scale

// The slopes at a bracket's two ends, rounded outward.
fn slopes_of(bracket: Bracket, sealed: Percent) -> [Slope; 2] {
  divisor = 100 * unit_gain / scale
  [Slope(bracket.low * sealed / divisor), Slope((bracket.high * sealed).ceil_div(divisor))]
}

// One rack's contenders. A point that scores no more than the bar at both slopes is beaten by the
// leader, at those slopes and at any between them.
type Frontier {
  slopes: [Slope; 2],
  bars: [i32; 2] = [i32.min_value(); 2],
  points: List<Point> = [],  // Each has more heat and more lift than the one before.
}

inline fn Frontier.is_beaten(self, point: Point) -> Bool {
  (point.score(@slopes[0]) <= @bars[0]) & (point.score(@slopes[1]) <= @bars[1])
}

fn Frontier.add(edit self, point: Point) {
  // A point is also beaten by one with no more heat and no less lift, whatever the gain.
  after = @points.partition_point(other => other.heat <= point.heat)
  if after > 0 and @points[after - 1].lift >= point.lift { return }
  start = if after > 0 and @points[after - 1].heat == point.heat { after - 1 } else { after }
  var end = after
  while end < @points.size and @points[end].lift <= point.lift { end += 1 }
  @points.remove_range(start, end)
  @points.insert(start, point)

  bars = [point.score(@slopes[0]) - lead, point.score(@slopes[1]) - lead]
  if Int(bars[0]) + bars[1] > Int(@bars[0]) + @bars[1] {
    @bars = bars
    slopes = @slopes
    @points.retain(other => other.score(slopes[0]) > bars[0] or other.score(slopes[1]) > bars[1])
  }
}

// The vectors repeat the frontiers' slopes and bars, by the bracket's end and then by `paired`'s
// half.
pub type Contenders {
  frontiers: List<Frontier>,
  weights: [[[i16; lanes]; 2]; 2] = [[[0; lanes]; 2]; 2],
  bars: [[[i32; lanes / 2]; 2]; 2] = [[[i32.max_value(); lanes / 2]; 2]; 2],
}

// A rack with no bracket has no contenders.
pub fn Contenders.new(brackets: [Bracket?], sealed: Percent) -> Contenders {
  require brackets.size <= lanes

  var contenders = Contenders {
    frontiers: brackets.map(bracket => Frontier {
      slopes: slopes_of(bracket else Bracket { low: 0, high: 0 }, sealed),
    }),
  }

  for half in 0..2 {
    for pair in 0..lanes / 2 {
      lane = lane_of(half, pair)
      if lane >= brackets.size or brackets[lane] is none { continue }
      for end in 0..2 {
        contenders.weights[end][half][2 * pair] = scale
        contenders.weights[end][half][2 * pair + 1] = -contenders.frontiers[lane].slopes[end]
        contenders.bars[end][half][pair] = i32.min_value()
      }
    }
  }

  contenders
}

pub simd fn Contenders.add(edit self, strips: Strips) {
  simd512.enable()
  var best = [[[i32.min_value(); lanes / 2]; 2]; 2]
  for row in 1..=strips.rows {
    var heat = [i16(0); lanes], lift = [i16(0); lanes]
    for k in 0..lanes { heat[k] = strips.exhaust[row][k] - strips.inlet[row][k] }
    for k in 0..lanes { lift[k] = strips.inlet[row][k] - strips.supply[row][k] }

    // A heat below zero scores too much here, which only costs a closer look.
    for half in 0..2 {
      pairs = paired(lift, heat, half)
      for end in 0..2 {
        weights = @weights[end][half]
        for k in 0..lanes / 2 {
          score = i32(pairs[2 * k]) * i32(weights[2 * k])
            + i32(pairs[2 * k + 1]) * i32(weights[2 * k + 1])
          best[end][half][k] = max(best[end][half][k], score)
        }
      }
    }
  }

  var over = [u16(0); 2]
  for half in 0..2 {
    over[half] = masks.bitmask_x16(k => {
      (best[0][half][k] > @bars[0][half][k]) | (best[1][half][k] > @bars[1][half][k])
    })
  }

  var pending = u64(over[0]) | (u64(over[1]) << 16)
  while pending != 0 {
    bit = masks.first_set_bit(pending)
    @look_closer(strips, bit / 16, bit % 16)
    pending = masks.clear_first_set_bit(pending)
  }
}

fn Contenders.look_closer(edit self, strips: Strips, half: Half, pair: Size) {
  lane = lane_of(half, pair)
  edit frontier = @frontiers[lane]
  for row in 1..=strips.rows {
    inlet = strips.inlet[row][lane]
    point = Point {
      heat: max(strips.exhaust[row][lane] - inlet, 0),
      lift: inlet - strips.supply[row][lane],
    }

    if not frontier.is_beaten(point) { frontier.add(point) }
  }

  for end in 0..2 { @bars[end][half][pair] = frontier.bars[end] }
}

// Adds another part of the log, which had the same brackets.
pub fn Contenders.append(edit self, other: Contenders) {
  for lane, edit frontier in @frontiers {
    for point in other.frontiers[lane].points {
      if not frontier.is_beaten(point) { frontier.add(point) }
    }
  }
}

// The most lift that sealing leaves at any moment, for a gain in the rack's bracket. `peak_lift` is
// the most before sealing, or zero.
pub fn Contenders.peak_left(self, lane: Lane, peak_lift: Int, gain: Gain, sealed: Percent) -> Int {
  // No moment loses more than this share of its lift, however large its leak.
  var peak = peak_lift - peak_lift * sealed / 100
  for point in @frontiers[lane].points { peak = max(peak, point.left(gain, sealed)) }
  peak
}
