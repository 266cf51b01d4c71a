// How the lanes' results add up to each rack's diagnosis.
part of tally

spec fn Setup.moments(self, rack: Int, rows: [Row]) -> [Air] {
  require 0 <= rack < @listed.size

  moments_in(rows, @layout.supply, @layout.racks[rack])
}

// The first `done` banks have had the later rows added, and the rest haven't.
spec fn banks_cover(banks: [Bank], setup: Setup, done: Int, first: [Row], later: [Row]) -> Bool {
  banks.size == setup.listed.size.ceil_div(lanes) and every rack in 0..setup.listed.size {
    rows = if rack / lanes < done { first + later } else { first }
    banks[rack / lanes].covers(setup, rack, setup.moments(rack, rows))
  }
}

// The rack's lane has its limit and its bracket, and the totals of these moments.
spec fn Bank.covers(self, setup: Setup, rack: Int, moments: [Air]) -> Bool {
  opaque

  require 0 <= rack < setup.listed.size

  lane = rack % lanes
  @wiring.connects(lane, setup.layout.racks[rack])
    and @regression.covers(lane, moments)
    and @overheating.is_for(lane, setup.listed[rack].limit, setup.brackets[rack])
    and @overheating.covers(lane, moments)
    and every sealing: Sealing {
      if setup.brackets[rack] is some(bracket)
          and bracket.has(sealing.gain)
          and sealing.sealed == setup.policy.sealed {
        @contenders.watches(lane, sealing)
          and @contenders.worst(lane, sealing) == contenders.peak_of(moments, sealing)
      }
    }
}

// It covers these rows for each rack of the bank at this position.
spec fn Bank.covers_all(self, setup: Setup, bank: Int, rows: [Row]) -> Bool {
  every rack in 0..setup.listed.size {
    if rack / lanes == bank { @covers(setup, rack, setup.moments(rack, rows)) }
  }
}

spec fn Bank.extends(self, before: Bank, lane: Lane, moments: [Air]) -> Bool {
  opaque
  @wiring == before.wiring
    and @regression.sums(lane).count == before.regression.sums(lane).count + moments.size
    and @regression.extends(before.regression, lane, moments)
    and @overheating.extends(before.overheating, lane, moments)
    and @contenders.extends(before.contenders, lane, moments)
}

spec fn Bank.joins(self, a: Bank, b: Bank, lane: Lane) -> Bool {
  opaque
  @wiring == a.wiring
    and @regression.joins(a.regression, b.regression, lane)
    and @overheating.joins(a.overheating, b.overheating, lane)
    and @contenders.joins(a.contenders, b.contenders, lane)
}

proof fn contenders_join(first: [Air], second: [Air]) {
  claim every sealing: Sealing {
    contenders.peak_of(first + second, sealing)
      == max(contenders.peak_of(first, sealing), contenders.peak_of(second, sealing))
  }
}

proof fn adding_covers(
  before: Bank,
  after: Bank,
  setup: Setup,
  rack: Int,
  first: [Row],
  second: [Row],
) {
  require 0 <= rack < setup.listed.size, before.covers(setup, rack, setup.moments(rack, first))
  require after.extends(before, rack % lanes, setup.moments(rack, second))
  claim after.covers(setup, rack, setup.moments(rack, first + second))

  prove setup.moments(rack, first + second)
    == setup.moments(rack, first) + setup.moments(rack, second)

  contenders_join(setup.moments(rack, first), setup.moments(rack, second))
}

proof fn adding_covers_a_bank(
  before: Bank,
  after: Bank,
  setup: Setup,
  bank: Int,
  first: [Row],
  next: Excerpt,
  loaded: Strips,
) {
  require bank_shows(loaded, setup, bank, next)
  require every lane in 0..lanes { after.extends(before, lane, loaded.moments(lane)) }
  require before.covers_all(setup, bank, first)
  claim after.covers_all(setup, bank, first + next.rows)

  prove every rack in 0..setup.listed.size {
    if rack / lanes == bank {
      after.covers(setup, rack, setup.moments(rack, first + next.rows))
    }
  } by {
    adding_covers(before, after, setup, rack, first, next.rows)
  }
}

proof fn merging_covers(
  a: Bank,
  b: Bank,
  after: Bank,
  setup: Setup,
  rack: Int,
  first: [Row],
  second: [Row],
) {
  require 0 <= rack < setup.listed.size, after.joins(a, b, rack % lanes)
  require a.covers(setup, rack, setup.moments(rack, first)),
    b.covers(setup, rack, setup.moments(rack, second))
  claim after.covers(setup, rack, setup.moments(rack, first + second))

  prove setup.moments(rack, first + second)
    == setup.moments(rack, first) + setup.moments(rack, second)

  contenders_join(setup.moments(rack, first), setup.moments(rack, second))
}

proof fn merging_covers_a_bank(
  a: Bank,
  b: Bank,
  after: Bank,
  setup: Setup,
  bank: Int,
  first: [Row],
  second: [Row],
) {
  require every lane in 0..lanes { after.joins(a, b, lane) }
  require a.covers_all(setup, bank, first), b.covers_all(setup, bank, second)
  claim after.covers_all(setup, bank, first + second)

  prove every rack in 0..setup.listed.size {
    if rack / lanes == bank {
      after.covers(setup, rack, setup.moments(rack, first + second))
    }
  } by {
    merging_covers(a, b, after, setup, rack, first, second)
  }
}

proof fn a_bank_ignores_order(bank: Bank, setup: Setup, rack: Int, a: [Air], b: [Air]) {
  require 0 <= rack < setup.listed.size, bank.covers(setup, rack, a), is_permutation(a, b)
  claim bank.covers(setup, rack, b)

  permutation_has_same_items(a, b)
  prove every sealing: Sealing {
    contenders.peak_of(a, sealing) == contenders.peak_of(b, sealing)
  }

  prove bank.overheating.covers(rack % lanes, b)
}

pub proof fn order_is_ignored(totals: Tally, setup: Setup, a: [Row], b: [Row]) {
  require totals.covers(setup, a), is_permutation(a, b)
  claim totals.covers(setup, b)

  prove every rack in 0..setup.listed.size {
    totals.banks[rack / lanes].covers(setup, rack, setup.moments(rack, b))
  } by {
    a_bank_ignores_order(
      totals.banks[rack / lanes],
      setup,
      rack,
      setup.moments(rack, a),
      setup.moments(rack, b),
    )
  }
}

proof fn extremes_join(
  before: Tally,
  low: Temperature,
  high: Temperature,
  later: [Row],
  sensor: Int,
) {
  spec (coldest, warmest) = (before.coldest_supply, before.warmest_supply)

  require are_extremes(coldest, warmest, column(before.seen, sensor))
  require are_extremes(low, high, column(later, sensor))

  claim are_extremes(min(coldest, low), max(warmest, high), column(before.seen + later, sensor))
}

// The lane follows this sensor through the excerpt.
spec fn tracks(runs: Runs, lane: Lane, sensor: Int, seen: Excerpt, run: Int) -> Bool {
  opaque
  runs.follows(lane, column(seen.rows, sensor), run)
    and (seen.rows.size == 0 or runs.above(lane) == reading(seen.above, sensor))
}

spec fn BankHistory.tracks(self, setup: Setup, rack: Int, seen: Excerpt) -> Bool {
  require 0 <= rack < setup.listed.size

  (sensors, run) = (setup.layout.racks[rack], setup.policy.stuck_run)
  tracks(@inlets, rack % lanes, sensors.inlet, seen, run)
    and tracks(@exhausts, rack % lanes, sensors.exhaust, seen, run)
    and @peaks.follows(rack % lanes, setup.moments(rack, seen.rows))
}

// It tracks each rack of the bank at this position.
spec fn BankHistory.tracks_all(self, setup: Setup, bank: Int, seen: Excerpt) -> Bool {
  every rack in 0..setup.listed.size {
    if rack / lanes == bank { @tracks(setup, rack, seen) }
  }
}

// The first `done` banks have gone on through the next excerpt, and the rest haven't.
spec fn banks_track(
  banks: [BankHistory],
  setup: Setup,
  done: Int,
  seen: Excerpt,
  next: Excerpt,
) -> Bool {
  banks.size == setup.listed.size.ceil_div(lanes) and every rack in 0..setup.listed.size {
    banks[rack / lanes].tracks(
      setup,
      rack,
      if rack / lanes < done { seen.then(next) } else { seen },
    )
  }
}

spec fn BankHistory.extends(
  self,
  before: BankHistory,
  lane: Lane,
  loaded: Strips,
  run: Int,
) -> Bool {
  opaque
  @inlets.extends(before.inlets, lane, loaded.inlet, loaded.rows, run)
    and @exhausts.extends(before.exhausts, lane, loaded.exhaust, loaded.rows, run)
    and any added: Peaks {
      added.follows(lane, loaded.moments(lane)) and @peaks.joins(before.peaks, added, lane)
    }
}

spec fn BankHistory.joins(
  self,
  before: BankHistory,
  later: BankHistory,
  lane: Lane,
  run: Int,
) -> Bool {
  opaque
  @inlets.joins(before.inlets, later.inlets, lane, run)
    and @exhausts.joins(before.exhausts, later.exhausts, lane, run)
    and @peaks.joins(before.peaks, later.peaks, lane)
}

proof fn peaks_follow(
  before: Peaks,
  after: Peaks,
  setup: Setup,
  rack: Int,
  seen: Excerpt,
  next: Excerpt,
) {
  require 0 <= rack < setup.listed.size

  spec (first, second) = (setup.moments(rack, seen.rows), setup.moments(rack, next.rows))

  require before.follows(rack % lanes, first)
  require any later: Peaks {
    later.follows(rack % lanes, second) and after.joins(before, later, rack % lanes)
  }

  claim after.follows(rack % lanes, setup.moments(rack, seen.then(next).rows))
}

// The lane of the strip holds this sensor's part of the excerpt.
spec fn shows(strip: Strip, rows: RowCount, lane: Lane, sensor: Int, next: Excerpt) -> Bool {
  strip[0][lane] == reading(next.above, sensor)
    and readings_in(strip, lane, rows) == column(next.rows, sensor)
}

proof fn adding_tracks(
  before: Runs,
  after: Runs,
  lane: Lane,
  sensor: Int,
  seen: Excerpt,
  next: Excerpt,
  strip: Strip,
  rows: RowCount,
  run: Int,
) {
  require tracks(before, lane, sensor, seen, run), after.extends(before, lane, strip, rows, run)
  require seen.leads_to(next), shows(strip, rows, lane, sensor, next)
  claim tracks(after, lane, sensor, seen.then(next), run)

  runs.adding_follows(before, after, lane, column(seen.rows, sensor), strip, rows, run)
}

proof fn appending_tracks(
  before: Runs,
  later: Runs,
  after: Runs,
  lane: Lane,
  sensor: Int,
  seen: Excerpt,
  next: Excerpt,
  run: Int,
) {
  require tracks(before, lane, sensor, seen, run), tracks(later, lane, sensor, next, run)
  require after.joins(before, later, lane, run), seen.leads_to(next)
  claim tracks(after, lane, sensor, seen.then(next), run)

  runs.appending_follows(
    before,
    later,
    after,
    lane,
    column(seen.rows, sensor),
    column(next.rows, sensor),
    run,
  )
}

proof fn supply_is_tracked(
  before: Runs,
  after: Runs,
  setup: Setup,
  seen: Excerpt,
  tile: Tile,
  loaded: Strips,
) {
  spec (sensor, run) = (setup.layout.supply, setup.policy.stuck_run)
  spec next = tile.excerpt(setup.layout.names.size)

  require is_loaded(loaded.supply, 0, tile, sensor), loaded.rows == tile.rows, seen.leads_to(next)
  require tracks(before, 0, sensor, seen, run),
    after.extends(before, 0, loaded.supply, loaded.rows, run)

  claim shows(loaded.supply, loaded.rows, 0, sensor, next)
  claim tracks(after, 0, sensor, seen.then(next), run)

  loaded_lane_shows(loaded.supply, loaded.rows, 0, tile, sensor, setup.layout.names.size)
  adding_tracks(before, after, 0, sensor, seen, next, loaded.supply, loaded.rows, run)
}

proof fn adding_tracks_a_bank(
  before: BankHistory,
  after: BankHistory,
  setup: Setup,
  bank: Int,
  seen: Excerpt,
  next: Excerpt,
  loaded: Strips,
) {
  spec run = setup.policy.stuck_run

  require before.tracks_all(setup, bank, seen),
    seen.leads_to(next),
    bank_shows(loaded, setup, bank, next)
  require every lane in 0..lanes { after.extends(before, lane, loaded, run) }

  claim after.tracks_all(setup, bank, seen.then(next))

  prove every rack in 0..setup.listed.size {
    if rack / lanes == bank { after.tracks(setup, rack, seen.then(next)) }
  } by {
    (lane, rows) = (rack % lanes, loaded.rows)
    Sensors { inlet, exhaust } = setup.layout.racks[rack]
    prove after.extends(before, lane, loaded, run)
    adding_tracks(before.inlets, after.inlets, lane, inlet, seen, next, loaded.inlet, rows, run)
    adding_tracks(
      before.exhausts, after.exhausts, lane, exhaust, seen, next, loaded.exhaust, rows, run,
    )
    peaks_follow(before.peaks, after.peaks, setup, rack, seen, next)
  }
}

proof fn appending_tracks_a_bank(
  before: BankHistory,
  later: BankHistory,
  after: BankHistory,
  setup: Setup,
  bank: Int,
  seen: Excerpt,
  next: Excerpt,
) {
  spec run = setup.policy.stuck_run

  require before.tracks_all(setup, bank, seen),
    later.tracks_all(setup, bank, next),
    seen.leads_to(next)
  require every lane in 0..lanes { after.joins(before, later, lane, run) }

  claim after.tracks_all(setup, bank, seen.then(next))

  prove every rack in 0..setup.listed.size {
    if rack / lanes == bank { after.tracks(setup, rack, seen.then(next)) }
  } by {
    lane = rack % lanes
    Sensors { inlet, exhaust } = setup.layout.racks[rack]
    prove after.joins(before, later, lane, run)
    appending_tracks(before.inlets, later.inlets, after.inlets, lane, inlet, seen, next, run)
    appending_tracks(
      before.exhausts, later.exhausts, after.exhausts, lane, exhaust, seen, next, run,
    )
    peaks_follow(before.peaks, after.peaks, setup, rack, seen, next)
  }
}

proof fn loaded_lane_shows(
  strip: Strip,
  rows: RowCount,
  lane: Lane,
  tile: Tile,
  sensor: Size,
  sensors: Size,
) {
  require is_loaded(strip, lane, tile, sensor), rows == tile.rows, sensor < sensors
  claim shows(strip, rows, lane, sensor, tile.excerpt(sensors))
}

spec fn rack_shows(loaded: Strips, setup: Setup, rack: Int, next: Excerpt) -> Bool {
  require 0 <= rack < setup.listed.size

  (lane, sensors) = (rack % lanes, setup.layout.racks[rack])
  shows(loaded.inlet, loaded.rows, lane, sensors.inlet, next)
    and shows(loaded.exhaust, loaded.rows, lane, sensors.exhaust, next)
    and loaded.moments(lane) == setup.moments(rack, next.rows)
}

proof fn loaded_rack_shows(loaded: Strips, setup: Setup, rack: Int, tile: Tile) {
  require 0 <= rack < setup.listed.size, loaded.rows == tile.rows

  spec lane = rack % lanes
  spec sensors = setup.layout.racks[rack]
  spec next = tile.excerpt(setup.layout.names.size)

  require is_loaded(loaded.supply, lane, tile, setup.layout.supply)
  require is_loaded(loaded.inlet, lane, tile, sensors.inlet),
    is_loaded(loaded.exhaust, lane, tile, sensors.exhaust)

  claim rack_shows(loaded, setup, rack, next)

  loaded_lane_shows(loaded.inlet, loaded.rows, lane, tile, sensors.inlet, setup.layout.names.size)
  loaded_lane_shows(
    loaded.exhaust, loaded.rows, lane, tile, sensors.exhaust, setup.layout.names.size,
  )
}

// The strips hold the excerpt's readings for each rack of the bank at this position.
spec fn bank_shows(loaded: Strips, setup: Setup, bank: Int, next: Excerpt) -> Bool {
  every rack in 0..setup.listed.size {
    if rack / lanes == bank { rack_shows(loaded, setup, rack, next) }
  }
}

proof fn loaded_bank_shows(
  loaded: Strips,
  wired: Bank,
  setup: Setup,
  bank: Int,
  seen: [Row],
  tile: Tile,
) {
  spec next = tile.excerpt(setup.layout.names.size)

  require wired.covers_all(setup, bank, seen), loaded.rows == tile.rows
  require every lane in 0..lanes { is_loaded(loaded.supply, lane, tile, setup.layout.supply) }
  require every lane in 0..lanes {
    every rack: Sensors {
      if wired.wiring.connects(lane, rack) {
        is_loaded(loaded.inlet, lane, tile, rack.inlet)
          and is_loaded(loaded.exhaust, lane, tile, rack.exhaust)
      }
    }
  }

  claim bank_shows(loaded, setup, bank, next)

  prove every rack in 0..setup.listed.size {
    if rack / lanes == bank { rack_shows(loaded, setup, rack, next) }
  } by {
    prove wired.wiring.connects(rack % lanes, setup.layout.racks[rack])
    loaded_rack_shows(loaded, setup, rack, tile)
  }
}

proof fn table_has_the_moments(setup: Setup, rows: [Row], rack: Int) {
  require setup.layout.is_for(setup.listed), 0 <= rack < setup.listed.size
  claim table_of(setup.layout.names, rows).moments(setup.listed[rack]) == setup.moments(rack, rows)

  (log, sensors) = (table_of(setup.layout.names, rows), setup.layout.racks[rack])
  rules.layout_finds_columns(log, rows.size, setup.layout, setup.listed)
}

proof fn evidence_is_right(
  evidence: Evidence,
  bank: Bank,
  history: BankHistory,
  setup: Setup,
  rack: Int,
  seen: Excerpt,
) {
  require 0 <= rack < setup.listed.size

  spec (lane, run, moments) = (rack % lanes, setup.policy.stuck_run, setup.moments(rack, seen.rows))

  require bank.covers(setup, rack, moments), history.tracks(setup, rack, seen)
  require evidence.excess == bank.overheating.excess(lane),
    evidence.sums == bank.regression.sums(lane)
  require is_verdict(evidence.stuck_supply, air.supplies(moments), run)
  require history.inlets.finds(lane, run, evidence.stuck_inlet)
  require history.exhausts.finds(lane, run, evidence.stuck_exhaust)

  claim evidence.is_of(moments, run)
  claim evidence.excess == moments.sum(at => at.excess(setup.listed[rack].limit))

  sensors = setup.layout.racks[rack]
  prove air.inlets(moments) == column(seen.rows, sensors.inlet)
  prove air.exhausts(moments) == column(seen.rows, sensors.exhaust)
  runs.findings_are_right(history.inlets, lane, air.inlets(moments), run, evidence.stuck_inlet)
  runs.findings_are_right(
    history.exhausts,
    lane,
    air.exhausts(moments),
    run,
    evidence.stuck_exhaust,
  )
  overheating.totals_are_right(
    bank.overheating,
    lane,
    moments,
    setup.listed[rack].limit,
    setup.brackets[rack],
    0,
  )
}
