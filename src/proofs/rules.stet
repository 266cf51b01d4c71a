// How a diagnosis of each listed rack adds up to a survey of the hall.
part of rules

pub spec fn findings(listed: [Rack], diagnoses: [Diagnosis]) -> [Finding] {
  require listed.size == diagnoses.size

  range_list(0, listed.size).map(i => Finding { rack: listed[i], diagnosis: diagnoses[i] })
}

pub spec fn are_diagnoses(
  diagnoses: [Diagnosis],
  log: Table,
  listed: [Rack],
  policy: Policy,
) -> Bool {
  diagnoses.size == listed.size and every i, rack in listed {
    is_diagnosis(diagnoses[i], log.moments(rack), rack.limit, policy)
  }
}

pub spec fn has_all_rows(log: Table, listed: [Rack], rows: Int) -> Bool {
  every rack in listed { has_rows(log, rack, rows) }
}

pub proof fn layout_finds_columns(log: Table, rows: Int, layout: Layout, listed: [Rack]) {
  require log.is_whole(rows), log.names == layout.names, layout.is_for(listed)
  claim log.series("supply") == log.columns[layout.supply]
  claim every i, rack in listed {
    log.series(rack.inlet_name()) == log.columns[layout.racks[i].inlet]
      and log.series(rack.exhaust_name()) == log.columns[layout.racks[i].exhaust]
  }

  claim has_all_rows(log, listed, rows)

  name_finds_column(log, layout.supply, "supply")
  prove every i, rack in listed {
    log.series(rack.inlet_name()) == log.columns[layout.racks[i].inlet]
      and log.series(rack.exhaust_name()) == log.columns[layout.racks[i].exhaust]
  } by {
    name_finds_column(log, layout.racks[i].inlet, rack.inlet_name())
    name_finds_column(log, layout.racks[i].exhaust, rack.exhaust_name())
  }
}

proof fn name_finds_column(log: Table, sensor: Int, name: [u8]) {
  require log.columns.size == log.names.size, racks.is_column(log.names, sensor, name)
  claim log.series(name) == log.columns[sensor]
}

proof fn moments_have_the_series(log: Table, rack: Rack, rows: Int) {
  require has_rows(log, rack, rows)
  claim air.supplies(log.moments(rack)) == log.series("supply")
  claim air.inlets(log.moments(rack)) == log.series(rack.inlet_name())
  claim air.exhausts(log.moments(rack)) == log.series(rack.exhaust_name())
}

proof fn lifts_add_up(moments: [Air]) {
  claim moments.sum(at => at.lift()) == moments.sum(at => at.inlet) - moments.sum(at => at.supply)

  if moments.size > 0 { lifts_add_up(moments[..moments.size - 1]) }
}

pub proof fn reordering_is_permutation(reordered: [Finding], items: [Finding], order: [Int]) {
  require is_permutation(order, range_list(0, items.size)), reordered.size == order.size
  require every rank, i in order { 0 <= i < items.size and reordered[rank] == items[i] }
  claim is_permutation(reordered, items)

  if items.first() is some(first) {
    prove order.map(i => items.get(i) else first) == reordered
    prove range_list(0, items.size).map(i => items.get(i) else first) == items
  }
}

pub proof fn parts_make_a_survey(
  given: Survey,
  diagnoses: [Diagnosis],
  log: Table,
  listed: [Rack],
  choices: Choices,
) {
  require is_policy(given.policy, choices, given.extent.schedule.interval)
  require is_supply(given.supply, log.series("supply"), given.policy.stuck_run)
  require has_all_rows(log, listed, given.extent.rows)
  require are_diagnoses(diagnoses, log, listed, given.policy)
  require is_permutation(given.ranked, findings(listed, diagnoses))
  require is_ranked(given.ranked), is_advice(given.settings, given.ranked, given.policy.dial)
  claim is_survey(given, log, listed, choices)

  prove findings(listed, diagnoses).map(finding => finding.rack) == listed
}

proof fn last_step_is_within_reach(steps: [Int?], ranked: [Finding], dial: Dial?) {
  require plan.is_plan(steps, ceilings_in(ranked), dial)
  claim (steps[steps.size - 1] is not none) == is_within_reach(ranked, dial)

  prove every rack in ceilings_in(ranked) { plan.can_set(dial, dial?.lowest else rack.sealed) }
}
