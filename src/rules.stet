// What a survey has to say of a log, in terms of its readings alone. Both ways of reading a log are
// proved to keep these rules. Nothing here runs.
part proofs/rules

import ./air { Air }
import ./diagnosis { Ceilings, Diagnosis, Policy, cause_for }
import ./dial { Dial }
import ./hall { Choices, Finding, Supply, Survey }
import ./leak { Leak }
import ./passes { Sums }
import ./plan
import ./predict { Percent, excess_from_supply, excess_without_leak, inlet_at, is_ceiling }
import ./racks { Layout, Rack }
import ./stuck { is_stuck, is_verdict }
import ./suspect { suspicion_of }
import ./temperature { Temperature }

// A log's readings, with a column for each name in its header. The proofs start from here, so
// turning text into a table is only tested.
pub spec data Table { names: List<Text>, columns: List<List<Temperature>> }

pub spec fn Table.is_whole(self, rows: Int) -> Bool {
  @columns.size == @names.size and every column in @columns { column.size == rows }
}

pub spec fn Table.series(self, name: [u8]) -> [Temperature] {
  sensor = @names.find_where(each => each == name) else return []
  @columns.get(sensor) else []
}

pub spec fn Table.moments(self, rack: Rack) -> [Air] {
  air.of(@series("supply"), @series(rack.inlet_name()), @series(rack.exhaust_name()))
}

pub spec fn is_survey(given: Survey, log: Table, listed: [Rack], choices: Choices) -> Bool {
  opaque
  is_policy(given.policy, choices, given.extent.schedule.interval)
    and is_supply(given.supply, log.series("supply"), given.policy.stuck_run)
    // Each rack is there once, and is judged by all of its own columns and by its own limit.
    and is_permutation(given.ranked.map(finding => finding.rack), listed)
    and (every finding in given.ranked {
      has_rows(log, finding.rack, given.extent.rows)
        and is_diagnosis(
          finding.diagnosis,
          log.moments(finding.rack),
          finding.rack.limit,
          given.policy,
        )
    })
    and is_ranked(given.ranked)
    and is_advice(given.settings, given.ranked, given.policy.dial)
}

pub spec fn is_policy(policy: Policy, choices: Choices, interval: Duration) -> Bool {
  policy.margin == choices.margin
    and policy.sealed == choices.sealed
    and policy.dial == choices.dial
    and stuck.is_run_for(policy.stuck_run, choices.stuck_after, interval)
}

pub spec fn is_supply(given: Supply, readings: [Temperature], run: Int) -> Bool {
  is_verdict(given.stuck, readings, run)
    and readings.has(given.coldest)
    and readings.has(given.warmest)
    and every reading in readings { given.coldest <= reading <= given.warmest }
}

spec fn has_rows(log: Table, rack: Rack, rows: Int) -> Bool {
  log.series("supply").size == rows
    and log.series(rack.inlet_name()).size == rows
    and log.series(rack.exhaust_name()).size == rows
}

pub spec fn is_ranked(ranked: [Finding]) -> Bool {
  every j in 0..ranked.size {
    every i in 0..j { plan.may_precede(ranked[i].diagnosis, ranked[j].diagnosis) }
  }
}

pub spec fn ceilings_in(ranked: [Finding]) -> [Ceilings] {
  ranked.map(finding => finding.diagnosis.ceilings else Ceilings { now: 0, sealed: 0 })
}

// There's a plan exactly when every rack has a ceiling.
pub spec fn is_advice(settings: List<Int?>?, ranked: [Finding], dial: Dial?) -> Bool {
  (settings is none) == (any finding in ranked { finding.diagnosis.ceilings is none })
    and if settings is some(steps) { plan.is_plan(steps, ceilings_in(ranked), dial) }
}

// A log that's too short to show a stuck sensor can't show that one works, either.
pub spec fn is_trusted(sensor: [Temperature], run: Int) -> Bool {
  sensor.size >= run and not is_stuck(sensor, run)
}

pub spec fn is_diagnosis(given: Diagnosis, moments: [Air], limit: Int, policy: Policy) -> Bool {
  opaque
  run = policy.stuck_run
  can_compare = is_trusted(air.supplies(moments), run) and is_trusted(air.inlets(moments), run)
  can_predict = can_compare and suspicion_of(moments) is none
  can_fit = can_predict and not is_stuck(air.exhausts(moments), run)
  gain = given.gain()

  // The total is the plain sum.
  given.excess == moments.sum(at => at.excess(limit))
    // Stuck sensors and suspect inlets are found, and earn nothing.
    and is_verdict(given.stuck_inlet, air.inlets(moments), run)
    and is_verdict(given.stuck_exhaust, air.exhausts(moments), run)
    and given.suspect_inlet == (if can_compare { suspicion_of(moments) } else { none })
    and (given.doubt is none) == can_predict
    and (given.ceilings is not none) == can_predict
    and (given.worst_row is not none) == can_predict
    and (if can_fit { is_fit(given.leak, moments) } else { given.leak == :unknown })
    // Each maximum supply is the warmest that keeps the margin.
    and (if given.ceilings is some(ceilings) {
      is_ceiling(ceilings.now, moments, limit - policy.margin, 0, 0)
        and is_ceiling(ceilings.sealed, moments, limit - policy.margin, gain, policy.sealed)
    })
    and (if given.worst_row is some(row) { predict.is_worst(row, moments) })
    and (if given.excess == 0 {
      given.cause is none
    } else if can_predict {
      given.cause == cause_for(
        given.excess,
        moments.sum(at => excess_without_leak(at, limit, gain)),
        moments.sum(at => excess_from_supply(at, limit, gain)),
      )
    } else {
      given.cause == :unclear
    })
}

// The leak was fitted to the exact sums.
pub spec fn is_fit(found: Leak, moments: [Air]) -> Bool {
  any sums: Sums {
    sums.are_of(moments) and leak.fit(sums) returns _ and leak.fit(sums) == found
  }
}

// The lemmas below say what those rules mean to someone who follows the advice.

// At each step of the plan, every predicted inlet is under its own limit by the margin.
pub proof fn every_setting_is_safe(
  given: Survey,
  log: Table,
  listed: [Rack],
  choices: Choices,
  count: Int,
  rank: Int,
) {
  require is_survey(given, log, listed, choices), 0 <= rank < given.ranked.size
  claim if given.settings is some(steps)
      and 0 <= count < steps.size
      and steps[count] is some(setting) {
    Finding { rack, diagnosis } = given.ranked[rank]
    sealed: Percent = if rank < count { choices.sealed } else { 0 }
    every at in log.moments(rack) {
      inlet_at(at, setting, diagnosis.gain(), sealed) + choices.margin <= rack.limit
    }
  }
}

// The dial has each setting of the plan, and the last rack to be sealed always raises the setting.
// This doesn't go by the definition of a dial's settings, so a slip in that can't make it say less.
pub proof fn the_plan_suits_the_dial(
  given: Survey,
  log: Table,
  listed: [Rack],
  choices: Choices,
  dial: Dial,
  steps: List<Int?>,
) {
  require is_survey(given, log, listed, choices), choices.dial == dial, given.settings == steps
  claim every step in steps {
    if step is some(setting) {
      setting <= dial.highest
        and any clicks: Int { clicks >= 0 and setting == dial.lowest + clicks * dial.step }
    }
  }

  claim every count in 0..steps.size - 1 {
    steps[steps.size - 1] is some(last) and if steps[count] is some(earlier) { earlier < last }
  }
}

// A stuck supply is reported, and withholds the plan and every maximum. A stuck inlet is reported,
// and withholds the plan.
pub proof fn stuck_sensors_withhold_advice(
  given: Survey,
  log: Table,
  listed: [Rack],
  choices: Choices,
  rank: Int,
) {
  require is_survey(given, log, listed, choices), 0 <= rank < given.ranked.size

  spec (finding, run) = (given.ranked[rank], given.policy.stuck_run)
  claim if is_stuck(log.series("supply"), run) {
    given.supply.stuck is not none and finding.diagnosis.ceilings is none and given.settings is none
  }

  claim if is_stuck(log.series(finding.rack.inlet_name()), run) {
    finding.diagnosis.stuck_inlet is not none and given.settings is none
  }

  moments_have_the_series(log, finding.rack, given.extent.rows)
}

// The log is long enough to judge the sensor, and no two of its readings are over 0.10 apart. This
// doesn't go by the definition of a stuck sensor, so a slip in that can't make it say less.
spec fn stays_within_a_tenth(sensor: [Temperature], run: Int) -> Bool {
  sensor.size >= run and every a in sensor {
    every b in sensor { a - b <= 10 }
  }
}

// Such a sensor is reported, and never leads to warmer air.
pub proof fn flickering_sensors_earn_nothing(
  given: Survey,
  log: Table,
  listed: [Rack],
  choices: Choices,
  rank: Int,
) {
  require is_survey(given, log, listed, choices), 0 <= rank < given.ranked.size

  spec (rack, found) = (given.ranked[rank].rack, given.ranked[rank].diagnosis)
  spec run = given.policy.stuck_run
  claim if stays_within_a_tenth(log.series("supply"), run) {
    given.supply.stuck is not none and found.ceilings is none and given.settings is none
  }

  claim if stays_within_a_tenth(log.series(rack.inlet_name()), run) {
    found.stuck_inlet is not none and found.ceilings is none and given.settings is none
  }

  claim if stays_within_a_tenth(log.series(rack.exhaust_name()), run) {
    found.stuck_exhaust is not none and found.ceilings?.sealed == found.ceilings?.now
  }

  moments_have_the_series(log, rack, given.extent.rows)
}

// The report says why the rack's inlet can't be believed, and gives no advice that relies on it.
spec fn is_disbelieved(given: Survey, found: Diagnosis) -> Bool {
  found.ceilings is none
    and found.leak == :unknown
    and given.settings is none
    and (found.suspect_inlet is not none
      or found.stuck_inlet is not none
      or given.supply.stuck is not none
      or given.extent.rows < given.policy.stuck_run)
}

// An inlet whose mean is more than 2.00 below the supply's never leads to warmer air. This doesn't
// go by how such an inlet is found.
pub proof fn cold_inlets_earn_nothing(
  given: Survey,
  log: Table,
  listed: [Rack],
  choices: Choices,
  rank: Int,
) {
  require is_survey(given, log, listed, choices), 0 <= rank < given.ranked.size

  spec (moments, found) = (log.moments(given.ranked[rank].rack), given.ranked[rank].diagnosis)
  claim if moments.sum(at => at.inlet) < moments.sum(at => at.supply) - 2_00 * moments.size {
    is_disbelieved(given, found)
  }

  moments_have_the_series(log, given.ranked[rank].rack, given.extent.rows)
  lifts_add_up(moments)
}

// Nor does an inlet whose column is the same as the supply's.
pub proof fn copied_inlets_earn_nothing(
  given: Survey,
  log: Table,
  listed: [Rack],
  choices: Choices,
  rank: Int,
) {
  require is_survey(given, log, listed, choices), 0 <= rank < given.ranked.size

  spec (rack, found) = (given.ranked[rank].rack, given.ranked[rank].diagnosis)
  claim if log.series(rack.inlet_name()) == log.series("supply") { is_disbelieved(given, found) }

  moments_have_the_series(log, rack, given.extent.rows)
}

// The log is long enough to show a stuck sensor, and has none. Nor is any inlet suspect.
pub spec fn has_working_sensors(log: Table, listed: [Rack], run: Int) -> Bool {
  every rack in listed {
    is_trusted(log.series("supply"), run)
      and is_trusted(log.series(rack.inlet_name()), run)
      and is_trusted(log.series(rack.exhaust_name()), run)
      and suspicion_of(log.moments(rack)) is none
  }
}

// Every rack could take the dial's lowest setting, at least once it's sealed.
pub spec fn is_within_reach(ranked: [Finding], dial: Dial?) -> Bool {
  if dial is some(Dial { lowest, .. }) {
    every rack in ceilings_in(ranked) { lowest <= rack.sealed }
  }
}

pub spec fn is_all_clear(given: Survey) -> Bool {
  given.settings is some(steps)
    and steps.last() is some(some(_))
    and every finding in given.ranked { finding.diagnosis.stuck_exhaust is none }
}

pub proof fn all_clear_means_working_sensors(
  given: Survey,
  log: Table,
  listed: [Rack],
  choices: Choices,
) {
  require is_survey(given, log, listed, choices)
  claim is_all_clear(given)
    == (has_working_sensors(log, listed, given.policy.stuck_run)
      and is_within_reach(given.ranked, choices.dial))

  run = given.policy.stuck_run
  racks = given.ranked.map(finding => finding.rack)
  permutation_has_same_items(racks, listed)
  if given.settings is some(steps) { last_step_is_within_reach(steps, given.ranked, choices.dial) }
  prove every i, finding in given.ranked {
    racks[i] == finding.rack
      and (finding.diagnosis.ceilings is not none and finding.diagnosis.stuck_exhaust is none)
        == (is_trusted(log.series("supply"), run)
          and is_trusted(log.series(finding.rack.inlet_name()), run)
          and is_trusted(log.series(finding.rack.exhaust_name()), run)
          and suspicion_of(log.moments(finding.rack)) is none)
  } by {
    moments_have_the_series(log, finding.rack, given.extent.rows)
  }
}

// Whatever the model says, the supply is never over the limit, and an unsealed rack is never told
// that it can take a supply at which it really overheated.
pub proof fn ceilings_do_no_harm(given: Diagnosis, moments: [Air], limit: Int, policy: Policy) {
  require is_diagnosis(given, moments, limit, policy)
  claim if given.ceilings is some(ceilings) {
    ceilings.sealed <= limit and every at in moments {
      if at.inlet > limit { ceilings.now < at.supply }
    }
  }
}

// Each maximum supply comes with a moment that really needs it: air that's any warmer would break
// the margin then. No earlier moment needs it. This doesn't go by how that moment is chosen.
pub proof fn the_worst_moment_needs_the_maximum(
  given: Diagnosis,
  moments: [Air],
  limit: Int,
  policy: Policy,
) {
  require is_diagnosis(given, moments, limit, policy)
  claim (given.worst_row is none) == (given.ceilings is none)
  claim if given.ceilings is some(ceilings) and given.worst_row is some(worst) {
    worst < moments.size and every row in 0..worst + 1 {
      (inlet_at(moments[row], ceilings.now + 1, 0, 0) + policy.margin > limit) == (row == worst)
    }
  }
}

// Sealing does nothing for a rack whose leak wasn't measured, as when its exhaust is stuck.
pub proof fn only_a_measured_leak_earns(
  given: Diagnosis,
  moments: [Air],
  limit: Int,
  policy: Policy,
) {
  require is_diagnosis(given, moments, limit, policy)
  claim if is_stuck(air.exhausts(moments), policy.stuck_run) { given.leak == :unknown }
  claim if given.ceilings is some(ceilings) and given.leak is not :measured(_) {
    ceilings.sealed == ceilings.now
  }
}

// Sealing earns nothing for a rack whose heat varies less than the supply does. This doesn't go by
// how a leak is fitted.
pub proof fn a_moving_supply_earns_nothing(
  given: Diagnosis,
  moments: [Air],
  limit: Int,
  policy: Policy,
) {
  require is_diagnosis(given, moments, limit, policy)
  claim if air.variance(moments, at => at.heat()) < air.variance(moments, at => at.supply) {
    given.leak == :unknown and given.ceilings?.sealed == given.ceilings?.now
  }

  only_a_measured_leak_earns(given, moments, limit, policy)
}
