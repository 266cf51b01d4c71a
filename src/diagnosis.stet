// Puts the passes together for one rack, and decides which of their answers can be trusted.
import ./leak { Gain, Leak }
import ./passes { Readings }
import ./predict { Percent, Remainder, inlet_at }
import ./stuck { Run, Stretch, is_stuck }
import ./temperature { Temperature }

// Hundredths of a degree to keep between a predicted inlet and its limit.
pub type Margin = Int where 0 <= it <= temperature.hottest

pub data Policy { stuck_run: Run, margin: Margin, sealed: Percent }

// The warmest supply that a rack can take as it is, and once it's sealed.
pub data Ceilings { now: Int, sealed: Int } where now <= sealed

pub type Cause = exhaust | supply | both | unclear

pub data Diagnosis {
  excess: Int,    // The sum of the hundredths of a degree by which each reading is over the limit.
  cause: Cause?,  // This is none if there's no excess.
  leak: Leak,
  ceilings: Ceilings?,
  stuck_inlet: Stretch?,
  stuck_exhaust: Stretch?,
}

// A log that's too short to show a stuck sensor can't show that one works, either.
spec fn is_trusted(sensor: [Temperature], run: Int) -> Bool {
  sensor.size >= run and not is_stuck(sensor, run)
}

pub fn diagnose(readings: Readings, limit: Temperature, policy: Policy) -> Diagnosis {
  claim result.excess == readings.inlet.sum(reading => max(reading - limit, 0))

  // Stuck sensors are found, and earn nothing.
  claim (result.stuck_inlet is not none) == is_stuck(readings.inlet, policy.stuck_run)
  claim (result.stuck_exhaust is not none) == is_stuck(readings.exhaust, policy.stuck_run)
  claim (result.ceilings is not none)
    == (is_trusted(readings.supply, policy.stuck_run)
      and is_trusted(readings.inlet, policy.stuck_run))
  claim if is_stuck(readings.exhaust, policy.stuck_run) { result.leak == :unknown }
  claim if result.ceilings is some(ceilings) and result.leak is not :measured(_) {
    ceilings.sealed == ceilings.now
  }

  // No predicted inlet is over the limit.
  claim if result.ceilings is some(ceilings) {
    every i in 0..readings.inlet.size {
      inlet_at(readings, i, ceilings.now, 0, 0) + policy.margin <= limit
        and inlet_at(readings, i, ceilings.sealed, gain_of(result.leak), policy.sealed)
            + policy.margin
          <= limit
    }
  }

  // Whatever the model says, the supply is never over the limit, and an unsealed rack is never told
  // that it can take a supply at which it really overheated.
  claim if result.ceilings is some(ceilings) {
    ceilings.sealed <= limit and every i in 0..readings.inlet.size {
      if readings.inlet[i] > limit { ceilings.now < readings.supply[i] }
    }
  }

  stuck_inlet = stuck.find(readings.inlet, policy.stuck_run)
  stuck_exhaust = stuck.find(readings.exhaust, policy.stuck_run)
  can_predict = readings.inlet.size >= policy.stuck_run
    and stuck_inlet is none
    and stuck.find(readings.supply, policy.stuck_run) is none
  can_fit = can_predict and stuck_exhaust is none

  found: Leak = if can_fit { leak.fit(passes.regression_sums(readings)) } else { :unknown }
  gain = gain_of(found)
  excess = passes.total_excess(readings.inlet, limit)
  cause: Cause? = if excess == 0 {
    none
  } else if can_predict {
    cause_of(excess, predict.without_leak(readings, limit, gain))
  } else {
    :unclear
  }

  ceilings = if can_predict { ceilings_of(readings, limit, gain, policy) } else { none }
  Diagnosis { excess, cause, leak: found, ceilings, stuck_inlet, stuck_exhaust }
}

pub fn gain_of(found: Leak) -> Gain {
  if found is :measured(gain) { gain } else { 0 }
}

fn ceilings_of(readings: Readings, limit: Temperature, gain: Gain, policy: Policy) -> Ceilings {
  target = limit - policy.margin
  now = predict.ceiling(readings, target, 0, 0)
  sealed = if gain == 0 { now } else { predict.ceiling(readings, target, gain, policy.sealed) }
  Ceilings { now, sealed }
}

// Names whatever explains at least two thirds of the excess.
pub fn cause_of(excess: Int, remainder: Remainder) -> Cause {
  from_exhaust = excess - remainder.excess
  if 3 * from_exhaust >= 2 * excess { return :exhaust }
  if 3 * remainder.from_supply >= 2 * excess { return :supply }
  if 3 * (from_exhaust + remainder.from_supply) >= 2 * excess { return :both }
  :unclear
}
