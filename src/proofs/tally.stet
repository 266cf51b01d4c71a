// Why a bank's totals cover the rows that it was given, and add up to each rack's diagnosis.
part of tally

spec fn Setup.moments(self, rack: Int, rows: [Row]) -> [Air] {
  require 0 <= rack < @listed.size

  moments_in(rows, @layout.supply, @layout.racks[rack])
}

// The first `done` banks have had the later rows added, and the rest haven't.
spec fn banks_cover(banks: [Bank], setup: Setup, done: Int, first: [Row], later: [Row]) -> Bool {
  banks.size == setup.listed.size.ceil_div(lanes) and every rack in 0..setup.listed.size {
    rows = if rack / lanes < done { first + later } else { first }
    banks[rack / lanes].covers(setup, rack, setup.moments(rack, rows))
  }
}

// The rack's lane has its limit and its bracket, and the totals of these moments.
spec fn Bank.covers(self, setup: Setup, rack: Int, moments: [Air]) -> Bool {
  opaque

  require 0 <= rack < setup.listed.size

  lane = rack % lanes
  @wiring.connects(lane, setup.layout.racks[rack])
    and @regression.covers(lane, moments)
    and @overheating.is_for(lane, setup.listed[rack].limit, setup.brackets[rack])
    and @overheating.covers(lane, moments)
    and every sealing: Sealing {
      if setup.brackets[rack] is some(bracket)
          and bracket.has(sealing.gain)
          and sealing.sealed == setup.policy.sealed {
        @contenders.watches(lane, sealing)
          and @contenders.worst(lane, sealing) == contenders.peak_of(moments, sealing)
      }
    }
}

// It covers these rows for each rack of the bank at this position.
spec fn Bank.covers_all(self, setup: Setup, bank: Int, rows: [Row]) -> Bool {
  every rack in 0..setup.listed.size {
    if rack / lanes == bank { @covers(setup, rack, setup.moments(rack, rows)) }
  }
}

spec fn Bank.extends(self, before: Bank, lane: Lane, moments: [Air]) -> Bool {
  opaque
  @wiring == before.wiring
    and @regression.sums(lane).count == before.regression.sums(lane).count + moments.size
    and @regression.extends(before.regression, lane, moments)
    and @overheating.extends(before.overheating, lane, moments)
    and @contenders.extends(before.contenders, lane, moments)
}

spec fn Bank.joins(self, a: Bank, b: Bank, lane: Lane) -> Bool {
  opaque
  @wiring == a.wiring
    and @regression.joins(a.regression, b.regression, lane)
    and @overheating.joins(a.overheating, b.overheating, lane)
    and @contenders.joins(a.contenders, b.contenders, lane)
}

proof fn contenders_join(first: [Air], second: [Air]) {
  claim every sealing: Sealing {
    contenders.peak_of(first + second, sealing)
      == max(contenders.peak_of(first, sealing), contenders.peak_of(second, sealing))
  }
}

proof fn adding_covers(
  before: Bank,
  after: Bank,
  setup: Setup,
  rack: Int,
  first: [Row],
  second: [Row],
) {
  require 0 <= rack < setup.listed.size, before.covers(setup, rack, setup.moments(rack, first))
  require after.extends(before, rack % lanes, setup.moments(rack, second))
  claim after.covers(setup, rack, setup.moments(rack, first + second))

  prove setup.moments(rack, first + second)
    == setup.moments(rack, first) + setup.moments(rack, second)

  contenders_join(setup.moments(rack, first), setup.moments(rack, second))
}

proof fn adding_covers_a_bank(
  before: Bank,
  after: Bank,
  setup: Setup,
  bank: Int,
  first: [Row],
  next: Excerpt,
  loaded: Strips,
) {
  require bank_shows(loaded, setup, bank, next)
  require every lane in 0..lanes { after.extends(before, lane, loaded.moments(lane)) }
  require before.covers_all(setup, bank, first)
  claim after.covers_all(setup, bank, first + next.rows)

  prove every rack in 0..setup.listed.size {
    if rack / lanes == bank {
      after.covers(setup, rack, setup.moments(rack, first + next.rows))
    }
  } by {
    adding_covers(before, after, setup, rack, first, next.rows)
  }
}

proof fn merging_covers(
  a: Bank,
  b: Bank,
  after: Bank,
  setup: Setup,
  rack: Int,
  first: [Row],
  second: [Row],
) {
  require 0 <= rack < setup.listed.size, after.joins(a, b, rack % lanes)
  require a.covers(setup, rack, setup.moments(rack, first)),
    b.covers(setup, rack, setup.moments(rack, second))
  claim after.covers(setup, rack, setup.moments(rack, first + second))

  prove setup.moments(rack, first + second)
    == setup.moments(rack, first) + setup.moments(rack, second)

  contenders_join(setup.moments(rack, first), setup.moments(rack, second))
}

proof fn merging_covers_a_bank(
  a: Bank,
  b: Bank,
  after: Bank,
  setup: Setup,
  bank: Int,
  first: [Row],
  second: [Row],
) {
  require every lane in 0..lanes { after.joins(a, b, lane) }
  require a.covers_all(setup, bank, first), b.covers_all(setup, bank, second)
  claim after.covers_all(setup, bank, first + second)

  prove every rack in 0..setup.listed.size {
    if rack / lanes == bank {
      after.covers(setup, rack, setup.moments(rack, first + second))
    }
  } by {
    merging_covers(a, b, after, setup, rack, first, second)
  }
}

proof fn a_bank_ignores_order(bank: Bank, setup: Setup, rack: Int, a: [Air], b: [Air]) {
  require 0 <= rack < setup.listed.size, bank.covers(setup, rack, a), is_permutation(a, b)
  claim bank.covers(setup, rack, b)

  permutation_has_same_items(a, b)
  prove every sealing: Sealing {
    contenders.peak_of(a, sealing) == contenders.peak_of(b, sealing)
  }

  prove bank.overheating.covers(rack % lanes, b)
}

pub proof fn order_is_ignored(totals: Tally, setup: Setup, a: [Row], b: [Row]) {
  require totals.covers(setup, a), is_permutation(a, b)
  claim totals.covers(setup, b)

  prove every rack in 0..setup.listed.size {
    totals.banks[rack / lanes].covers(setup, rack, setup.moments(rack, b))
  } by {
    a_bank_ignores_order(
      totals.banks[rack / lanes],
      setup,
      rack,
      setup.moments(rack, a),
      setup.moments(rack, b),
    )
  }
}

proof fn extremes_join(
  before: Tally,
  low: Temperature,
  high: Temperature,
  later: [Row],
  sensor: Int,
) {
  spec (coldest, warmest) = (before.coldest_supply, before.warmest_supply)

  require are_extremes(coldest, warmest, column(before.seen, sensor))
  require are_extremes(low, high, column(later, sensor))

  claim are_extremes(min(coldest, low), max(warmest, high), column(before.seen + later, sensor))
}

proof fn table_has_the_moments(setup: Setup, rows: [Row], rack: Int) {
  require setup.layout.is_for(setup.listed), 0 <= rack < setup.listed.size
  claim table_of(setup.layout.names, rows).moments(setup.listed[rack]) == setup.moments(rack, rows)

  (log, sensors) = (table_of(setup.layout.names, rows), setup.layout.racks[rack])
  rules.layout_finds_columns(log, rows.size, setup.layout, setup.listed)
}

proof fn evidence_is_right(
  evidence: Evidence,
  bank: Bank,
  history: BankHistory,
  setup: Setup,
  rack: Int,
  seen: Excerpt,
) {
  require 0 <= rack < setup.listed.size

  spec (lane, run, moments) = (rack % lanes, setup.policy.stuck_run, setup.moments(rack, seen.rows))

  require bank.covers(setup, rack, moments), history.tracks(setup, rack, seen)
  require evidence.excess == bank.overheating.excess(lane),
    evidence.sums == bank.regression.sums(lane)
  require is_verdict(evidence.stuck_supply, air.supplies(moments), run)
  require history.inlets.finds(lane, run, evidence.stuck_inlet)
  require history.exhausts.finds(lane, run, evidence.stuck_exhaust)

  claim evidence.is_of(moments, run)
  claim evidence.excess == moments.sum(at => at.excess(setup.listed[rack].limit))

  // The same goes for the inlet and the exhaust.
  sensors = setup.layout.racks[rack]
  prove air.inlets(moments) == column(seen.rows, sensors.inlet)
  prove air.exhausts(moments) == column(seen.rows, sensors.exhaust)
  runs.findings_are_right(history.inlets, lane, air.inlets(moments), run, evidence.stuck_inlet)
  runs.findings_are_right(
    history.exhausts,
    lane,
    air.exhausts(moments),
    run,
    evidence.stuck_exhaust,
  )
  overheating.totals_are_right(
    bank.overheating,
    lane,
    moments,
    setup.listed[rack].limit,
    setup.brackets[rack],
    0,
  )
}
