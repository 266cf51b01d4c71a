// Puts the passes together for one rack, and decides which of their answers can be trusted.
import ./air
import ./dial { Dial }
import ./leak { Gain, Leak }
import ./passes { Readings }
import ./predict { Percent, Remainder }
import ./rules
import ./stuck { Fault, Run }
import ./suspect { Suspicion }
import ./temperature { Temperature }

// Hundredths of a degree to keep between a predicted inlet and its limit.
pub type Margin = Int where 0 <= it <= temperature.hottest

pub data Policy { stuck_run: Run, margin: Margin, sealed: Percent, dial: Dial? = none }

// The warmest supply that a rack can take as it is, and once it's sealed.
pub data Ceilings { now: Int, sealed: Int } where now <= sealed

pub type Cause = exhaust | supply | both | unclear

pub data Diagnosis {
  excess: Int,    // The sum of the hundredths of a degree by which each reading is over the limit.
  cause: Cause?,  // This is none if there's no excess.
  leak: Leak,
  ceilings: Ceilings?,
  worst_row: Size?,  // The row that sets `ceilings.now`.
  stuck_inlet: Fault?,
  stuck_exhaust: Fault?,
  suspect_inlet: Suspicion?,
}

pub spec fn Diagnosis.gain(self) -> Gain {
  if @leak is :measured(gain) { gain } else { 0 }
}

pub fn diagnose(readings: Readings, limit: Temperature, policy: Policy) -> Diagnosis {
  claim rules.is_diagnosis(result, readings.moments(), limit, policy)

  spec moments = readings.moments()
  prove air.supplies(moments) == readings.supply and air.inlets(moments) == readings.inlet
  prove air.exhausts(moments) == readings.exhaust
  stuck_inlet = stuck.find(readings.inlet, policy.stuck_run)
  stuck_exhaust = stuck.find(readings.exhaust, policy.stuck_run)
  can_compare = readings.inlet.size >= policy.stuck_run
    and stuck_inlet is none
    and stuck.find(readings.supply, policy.stuck_run) is none
  sums = passes.regression_sums(readings)
  suspect_inlet = if can_compare { suspect.find(sums) } else { none }
  proof if can_compare { suspect.sums_are_enough(sums, moments, suspect_inlet) }
  can_predict = can_compare and suspect_inlet is none
  can_fit = can_predict and stuck_exhaust is none

  found: Leak = if can_fit { leak.fit(sums) } else { :unknown }
  gain = gain_of(found)
  excess = passes.total_excess(readings.inlet, limit)
  prove excess == moments.sum(at => at.excess(limit))
  prove if can_fit { rules.is_fit(found, moments) }
  cause: Cause? = if excess == 0 {
    none
  } else if can_predict {
    cause_of(excess, predict.without_leak(readings, limit, gain))
  } else {
    :unclear
  }

  ceilings = if can_predict { ceilings_of(readings, limit, gain, policy) } else { none }
  worst_row = if can_predict { predict.worst_row(readings) } else { none }
  Diagnosis {
    excess,
    cause,
    leak: found,
    ceilings,
    worst_row,
    stuck_inlet,
    stuck_exhaust,
    suspect_inlet,
  }
}

pub fn gain_of(found: Leak) -> Gain {
  if found is :measured(gain) { gain } else { 0 }
}

fn ceilings_of(readings: Readings, limit: Temperature, gain: Gain, policy: Policy) -> Ceilings {
  target = limit - policy.margin
  now = predict.ceiling(readings, target, 0, 0)
  sealed = if gain == 0 { now } else { predict.ceiling(readings, target, gain, policy.sealed) }
  Ceilings { now, sealed }
}

// The cause is whatever explains at least two thirds of the excess. With no leak, `left` of it
// would remain, and the supply explains `from_supply` of that.
pub spec fn cause_for(excess: Int, left: Int, from_supply: Int) -> Cause {
  if 3 * left <= excess { return :exhaust }
  if 3 * (excess - from_supply) <= excess { return :supply }
  if 3 * (left - from_supply) <= excess { :both } else { :unclear }
}

pub fn cause_of(excess: Int, remainder: Remainder) -> Cause {
  claim result == cause_for(excess, remainder.excess, remainder.from_supply)

  from_exhaust = excess - remainder.excess
  if 3 * from_exhaust >= 2 * excess { return :exhaust }
  if 3 * remainder.from_supply >= 2 * excess { return :supply }
  if 3 * (from_exhaust + remainder.from_supply) >= 2 * excess { return :both }
  :unclear
}
