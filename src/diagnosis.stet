// What's found out about one rack, and how the passes find it from readings that are in memory.
import ./air
import ./dial { Dial }
import ./leak { Gain, Leak }
import ./passes { Readings }
import ./predict { Percent, Remainder }
import ./rules
import ./stuck { Fault, Run }
import ./suspect { Suspicion }
import ./temperature { Temperature }
import ./trust { Doubt, Evidence }

// Hundredths of a degree to keep between a predicted inlet and its limit.
pub type Margin = Int where 0 <= it <= temperature.hottest

pub data Policy { stuck_run: Run, margin: Margin, sealed: Percent, dial: Dial? = none }

// The warmest supply that a rack can take as it is, and once it's sealed.
pub data Ceilings { now: Int, sealed: Int } where now <= sealed

pub type Cause = exhaust | supply | both | unclear

pub data Diagnosis {
  excess: Int,    // The sum of the hundredths of a degree by which each reading is over the limit.
  cause: Cause?,  // This is none if there's no excess.
  leak: Leak,
  ceilings: Ceilings?,
  worst_row: Size?,  // The row that sets `ceilings.now`.
  stuck_inlet: Fault?,
  stuck_exhaust: Fault?,
  suspect_inlet: Suspicion?,
  doubt: Doubt?,  // Why there are no ceilings.
}

pub spec fn Diagnosis.gain(self) -> Gain {
  if @leak is :measured(gain) { gain } else { 0 }
}

// Whether the inlet's own readings are in doubt, and so is the excess that they add up to.
pub fn Diagnosis.has_bad_inlet(self) -> Bool {
  @stuck_inlet is not none or @suspect_inlet is not none
}

pub fn diagnose(readings: Readings, limit: Temperature, policy: Policy) -> Diagnosis {
  claim rules.is_diagnosis(result, readings.moments(), limit, policy)

  spec moments = readings.moments()
  prove air.supplies(moments) == readings.supply and air.inlets(moments) == readings.inlet
  prove air.exhausts(moments) == readings.exhaust
  run = policy.stuck_run
  evidence = Evidence {
    excess: passes.total_excess(readings.inlet, limit),
    sums: passes.regression_sums(readings),
    stuck_supply: stuck.find(readings.supply, run),
    stuck_inlet: stuck.find(readings.inlet, run),
    stuck_exhaust: stuck.find(readings.exhaust, run),
  }

  prove evidence.excess == moments.sum(at => at.excess(limit))
  var found = trust.screen(evidence, run, proof_only(moments))
  if found.doubt is not none { return found }

  gain = gain_of(found.leak)
  if found.excess != 0 {
    found.cause = cause_of(found.excess, predict.without_leak(readings, limit, gain))
  }

  found.ceilings = ceilings_of(readings, limit, gain, policy)
  found.worst_row = predict.worst_row(readings)
  found
}

pub fn gain_of(found: Leak) -> Gain {
  if found is :measured(gain) { gain } else { 0 }
}

fn ceilings_of(readings: Readings, limit: Temperature, gain: Gain, policy: Policy) -> Ceilings {
  target = limit - policy.margin
  now = predict.ceiling(readings, target, 0, 0)
  sealed = if gain == 0 { now } else { predict.ceiling(readings, target, gain, policy.sealed) }
  Ceilings { now, sealed }
}

// The cause is whatever explains at least two thirds of the excess. With no leak, `left` of it
// would remain, and the supply explains `from_supply` of that.
pub spec fn cause_for(excess: Int, left: Int, from_supply: Int) -> Cause {
  if 3 * left <= excess { return :exhaust }
  if 3 * (excess - from_supply) <= excess { return :supply }
  if 3 * (left - from_supply) <= excess { :both } else { :unclear }
}

pub fn cause_of(excess: Int, remainder: Remainder) -> Cause {
  claim result == cause_for(excess, remainder.excess, remainder.from_supply)

  from_exhaust = excess - remainder.excess
  if 3 * from_exhaust >= 2 * excess { return :exhaust }
  if 3 * remainder.from_supply >= 2 * excess { return :supply }
  if 3 * (from_exhaust + remainder.from_supply) >= 2 * excess { return :both }
  :unclear
}
