// Totals the overheating of 32 racks as the rows go by, and what would be left of it with no leak.
//
// What's left depends on the gain, which isn't known until the log ends. So it's totaled for a gain
// of zero and for both ends of a bracket, which is nearly always enough to name the cause.
part proofs/overheating

import masks
import cpu/simd512
import ./air { Air }
import ./diagnosis { Cause, cause_for, cause_of }
import ./leak { Bracket, Gain }
import ./predict { Remainder, excess_from_supply, excess_without_leak, leaked, normal_lift }
import ./strips { Lane, Strips, lanes }
import ./temperature { Temperature }

type NarrowGain = i32 where 0 <= it <= leak.max_gain

// The remainders if each rack had this gain.
type Trial {
  gains: [NarrowGain; lanes] = [0; lanes],
  excess: [Int; lanes] = [0; lanes],
  from_supply: [Int; lanes] = [0; lanes],
}

// The lane has what it had in `before`, with these moments added.
spec fn Trial.extends(self, before: Trial, lane: Lane, limit: Int, moments: [Air]) -> Bool {
  gain = before.gains[lane]
  @gains[lane] == gain
    and @excess[lane]
      == before.excess[lane] + moments.sum(at => excess_without_leak(at, limit, gain))
    and @from_supply[lane]
      == before.from_supply[lane] + moments.sum(at => excess_from_supply(at, limit, gain))
}

const no_leak = 0
const low_end = 1
const high_end = 2

pub type Overheating {
  limits: [Temperature; lanes] = [temperature.hottest; lanes],
  trials: [Trial; 3] = [Trial {}; 3],
}

pub spec fn Overheating.is_for(self, lane: Lane, limit: Int, bracket: Bracket?) -> Bool {
  @limits[lane] == limit
    and @trials[no_leak].gains[lane] == 0
    and @trials[low_end].gains[lane] == (bracket?.low else 0)
    and @trials[high_end].gains[lane] == (bracket?.high else 0)
}

// The lane has the totals of these moments.
pub spec fn Overheating.covers(self, lane: Lane, moments: [Air]) -> Bool {
  every i in 0..3 {
    @trials[i].extends(Trial { gains: @trials[i].gains }, lane, @limits[lane], moments)
  }
}

pub spec fn Overheating.extends(self, before: Overheating, lane: Lane, moments: [Air]) -> Bool {
  @limits[lane] == before.limits[lane] and every i in 0..3 {
    @trials[i].extends(before.trials[i], lane, @limits[lane], moments)
  }
}

pub fn Overheating.new(limits: [Temperature], brackets: [Bracket?]) -> Overheating {
  require limits.size == brackets.size <= lanes
  claim every lane in 0..limits.size {
    result.is_for(lane, limits[lane], brackets[lane]) and result.covers(lane, [])
  }

  var overheating = Overheating {}
  overheating.limits[..limits.size].copy_from(limits)
  for lane, bracket in brackets {
    invariant every k in 0..lane { overheating.is_for(k, limits[k], brackets[k]) }

    overheating.trials[low_end].gains[lane] = NarrowGain(bracket?.low else 0)
    overheating.trials[high_end].gains[lane] = NarrowGain(bracket?.high else 0)
  }

  overheating
}

// The sum of the hundredths of a degree by which each reading was over the limit.
pub fn Overheating.excess(self, lane: Lane) -> Int { @trials[no_leak].excess[lane] }

pub simd fn Overheating.add(edit self, strips: Strips) {
  claim every lane in 0..lanes { @extends(old self, lane, strips.moments(lane)) }

  simd512.enable()
  var hottest = copy @limits
  for row in 1..strips.rows + 1 {
    invariant every k in 0..lanes {
      every above in 1..row { strips.inlet[above][k] <= hottest[k] }
    }

    for k in 0..lanes { hottest[k] = max(hottest[k], strips.inlet[row][k]) }
  }

  hot = masks.bitmask_x32(k => hottest[k] > @limits[k])
  for half in 0..2 {
    spec first = half * half_lanes

    invariant @limits == old @limits
    invariant every lane in 0..lanes {
      @extends(old self, lane, if lane < first { strips.moments(lane) } else { [] })
    }

    if u16.wrap(hot >> (half * half_lanes)) == 0 {
      prove every lane in first..first + half_lanes { not has_bit(hot, lane) }
      prove every lane in first..first + half_lanes {
        every at in strips.moments(lane) { at.inlet <= @limits[lane] }
      }

      prove every lane in first..first + half_lanes {
        @extends(old self, lane, strips.moments(lane))
      } by {
        cool_moments_add_nothing(strips.moments(lane), @limits[lane], @trials[no_leak].gains[lane])
        cool_moments_add_nothing(strips.moments(lane), @limits[lane], @trials[low_end].gains[lane])
        cool_moments_add_nothing(strips.moments(lane), @limits[lane], @trials[high_end].gains[lane])
      }

      continue
    }

    for edit trial in @trials { trial.add(strips, @limits, half * half_lanes) }
  }
}

// A vector holds this many of the sums.
const half_lanes = lanes / 2

simd fn Trial.add(edit self, strips: Strips, limits: [Temperature; lanes], first: Size) {
  require first <= half_lanes
  claim every lane in 0..lanes {
    @extends(
      old self,
      lane,
      limits[lane],
      if first <= lane < first + half_lanes { strips.moments(lane) } else { [] },
    )
  }

  simd512.enable()
  var excess = [i32(0); half_lanes], from_supply = [i32(0); half_lanes]
  for row in 1..strips.rows + 1 {
    invariant every j in 0..half_lanes {
      are_totals(
        excess[j],
        from_supply[j],
        strips.first(row - 1, first + j),
        limits[first + j],
        @gains[first + j],
      )
    }

    for k in 0..half_lanes {
      lane = first + k
      (supply, inlet) = (strips.supply[row][lane], strips.inlet[row][lane])
      cooled = i32(inlet) - leaked(inlet - supply, strips.exhaust[row][lane] - inlet, @gains[lane])
      prove cooled == inlet - predict.leak_at(strips.at(row, lane), @gains[lane])
      excess[k] += max(cooled - limits[lane], 0)
      from_supply[k] += max(min(cooled, i32(supply) + normal_lift) - limits[lane], 0)
    }
  }

  for k in 0..half_lanes { @excess[first + k] += excess[k] }
  for k in 0..half_lanes { @from_supply[first + k] += from_supply[k] }
}

pub spec fn Overheating.joins(self, a: Overheating, b: Overheating, lane: Lane) -> Bool {
  @limits[lane] == a.limits[lane] and every i in 0..3 {
    @trials[i].gains[lane] == a.trials[i].gains[lane]
      and @trials[i].excess[lane] == a.trials[i].excess[lane] + b.trials[i].excess[lane]
      and @trials[i].from_supply[lane]
        == a.trials[i].from_supply[lane] + b.trials[i].from_supply[lane]
  }
}

// Adds another part of the log, which had the same limits and brackets.
pub fn Overheating.append(edit self, other: Overheating) {
  claim every lane in 0..lanes { @joins(old self, other, lane) }

  for i, edit trial in @trials {
    for k in 0..lanes {
      trial.excess[k] += other.trials[i].excess[k]
      trial.from_supply[k] += other.trials[i].from_supply[k]
    }
  }
}

// These remainders are between those of the trials on either side of the gain.
pub spec fn Overheating.brackets(
  self,
  lane: Lane,
  gain: Gain,
  left: Int,
  from_supply: Int,
) -> Bool {
  (low, high) = if gain == 0 { (no_leak, no_leak) } else { (low_end, high_end) }
  @trials[high].excess[lane] <= left <= @trials[low].excess[lane]
    and @trials[high].from_supply[lane] <= from_supply <= @trials[low].from_supply[lane]
}

// The cause of a rack's overheating, for a gain that's zero or in its bracket. Returns none if that
// depends on where in the bracket it is.
pub fn Overheating.cause(self, lane: Lane, gain: Gain) -> Cause? {
  claim every left: Int {
    every from_supply: Int {
      if result is some(cause) and @brackets(lane, gain, left, from_supply) {
        cause == cause_for(@excess(lane), left, from_supply)
      }
    }
  }

  (low, high) = if gain == 0 { (no_leak, no_leak) } else { (low_end, high_end) }

  // More gain leaves less of both totals. Each test in `cause_of` is hardest to pass with the most
  // excess and the least from the supply, so if these two agree, so does all that's between them.
  hardest = Remainder {
    excess: @trials[low].excess[lane],
    from_supply: @trials[high].from_supply[lane],
  }

  easiest = Remainder {
    excess: @trials[high].excess[lane],
    from_supply: @trials[low].from_supply[lane],
  }

  cause = cause_of(@excess(lane), hardest)
  if cause == cause_of(@excess(lane), easiest) { cause } else { none }
}
