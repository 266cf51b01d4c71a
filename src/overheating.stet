// Totals the overheating of 32 racks as the rows go by, and what would be left of it with no leak.
//
// What's left depends on the gain, which isn't known until the log ends. So it's totaled for a gain
// of zero and for both ends of a bracket, which is nearly always enough to name the cause.
import masks
import cpu/simd512
import ./diagnosis { Cause, cause_of }
import ./leak { Bracket, Gain }
import ./predict { Remainder, leaked, normal_lift }
import ./strips { Lane, Strips, lanes }
import ./temperature { Temperature }

type NarrowGain = i32 where 0 <= it <= leak.max_gain

// The remainders if each rack had this gain.
type Trial {
  gains: [NarrowGain; lanes] = [0; lanes],
  excess: [Int; lanes] = [0; lanes],
  from_supply: [Int; lanes] = [0; lanes],
}

const no_leak = 0
const low_end = 1
const high_end = 2

pub type Overheating {
  limits: [Temperature; lanes] = [temperature.hottest; lanes],
  trials: [Trial; 3] = [Trial {}; 3],
}

pub fn Overheating.new(limits: [Temperature], brackets: [Bracket?]) -> Overheating {
  require limits.size == brackets.size <= lanes

  var overheating = Overheating {}
  overheating.limits[..limits.size].copy_from(limits)
  for lane, bracket in brackets {
    overheating.trials[low_end].gains[lane] = NarrowGain(bracket?.low else 0)
    overheating.trials[high_end].gains[lane] = NarrowGain(bracket?.high else 0)
  }

  overheating
}

// The sum of the hundredths of a degree by which each reading was over the limit.
pub fn Overheating.excess(self, lane: Lane) -> Int { @trials[no_leak].excess[lane] }

pub simd fn Overheating.add(edit self, strips: Strips) {
  simd512.enable()
  var hottest = copy @limits
  for row in 1..=strips.rows {
    for k in 0..lanes { hottest[k] = max(hottest[k], strips.inlet[row][k]) }
  }

  hot = masks.bitmask_x32(k => hottest[k] > @limits[k])
  for half in 0..2 {
    if u16.wrap(hot >> (half * half_lanes)) == 0 { continue }
    for edit trial in @trials { trial.add(strips, @limits, half * half_lanes) }
  }
}

// A vector holds this many of the sums.
const half_lanes = lanes / 2

simd fn Trial.add(edit self, strips: Strips, limits: [Temperature; lanes], first: Size) {
  require first <= half_lanes

  simd512.enable()
  var excess = [i32(0); half_lanes], from_supply = [i32(0); half_lanes]
  for row in 1..=strips.rows {
    for k in 0..half_lanes {
      lane = first + k
      (supply, inlet) = (strips.supply[row][lane], strips.inlet[row][lane])
      cooled = i32(inlet) - leaked(inlet - supply, strips.exhaust[row][lane] - inlet, @gains[lane])
      excess[k] += max(cooled - limits[lane], 0)
      from_supply[k] += max(min(cooled, i32(supply) + normal_lift) - limits[lane], 0)
    }
  }

  for k in 0..half_lanes { @excess[first + k] += excess[k] }
  for k in 0..half_lanes { @from_supply[first + k] += from_supply[k] }
}

// Adds another part of the log, which had the same limits and brackets.
pub fn Overheating.append(edit self, other: Overheating) {
  for i, edit trial in @trials {
    for k in 0..lanes {
      trial.excess[k] += other.trials[i].excess[k]
      trial.from_supply[k] += other.trials[i].from_supply[k]
    }
  }
}

// The cause of a rack's overheating, for a gain that's zero or in its bracket. Returns none if that
// depends on where in the bracket it is.
pub fn Overheating.cause(self, lane: Lane, gain: Gain) -> Cause? {
  (low, high) = if gain == 0 { (no_leak, no_leak) } else { (low_end, high_end) }

  // More gain leaves less of both totals. Each test in `cause_of` is hardest to pass with the most
  // excess and the least from the supply, so if these two agree, so does all that's between them.
  hardest = Remainder {
    excess: @trials[low].excess[lane],
    from_supply: @trials[high].from_supply[lane],
  }

  easiest = Remainder {
    excess: @trials[high].excess[lane],
    from_supply: @trials[low].from_supply[lane],
  }

  cause = cause_of(@excess(lane), hardest)
  if cause == cause_of(@excess(lane), easiest) { cause } else { none }
}
