// How the lanes' results add up to each rack's diagnosis.
part of tally

spec fn Setup.moments(self, rack: Int, rows: [Row]) -> [Air] {
  require 0 <= rack < @listed.size

  moments_in(rows, @layout.supply, @layout.racks[rack])
}

// The rack's lane has its limit and its bracket, and the totals of these moments.
spec fn Bank.covers(self, setup: Setup, rack: Int, moments: [Air]) -> Bool {
  opaque

  require 0 <= rack < setup.listed.size

  lane = rack % lanes
  @wiring.connects(lane, setup.layout.racks[rack])
    and @regression.covers(lane, moments)
    and @overheating.is_for(lane, setup.listed[rack].limit, setup.brackets[rack])
    and @overheating.covers(lane, moments)
    and every sealing: Sealing {
      if setup.brackets[rack] is some(bracket)
          and bracket.has(sealing.gain)
          and sealing.sealed == setup.policy.sealed {
        @contenders.watches(lane, sealing)
          and @contenders.worst(lane, sealing) == contenders.peak_of(moments, sealing)
      }
    }
}

spec fn Bank.extends(self, before: Bank, lane: Lane, moments: [Air]) -> Bool {
  opaque
  @wiring == before.wiring
    and @regression.sums(lane).count == before.regression.sums(lane).count + moments.size
    and @regression.extends(before.regression, lane, moments)
    and @overheating.extends(before.overheating, lane, moments)
    and @contenders.extends(before.contenders, lane, moments)
}

spec fn Bank.joins(self, a: Bank, b: Bank, lane: Lane) -> Bool {
  opaque
  @wiring == a.wiring
    and @regression.joins(a.regression, b.regression, lane)
    and @overheating.joins(a.overheating, b.overheating, lane)
    and @contenders.joins(a.contenders, b.contenders, lane)
}

proof fn contenders_join(first: [Air], second: [Air]) {
  claim every sealing: Sealing {
    contenders.peak_of(first + second, sealing)
      == max(contenders.peak_of(first, sealing), contenders.peak_of(second, sealing))
  }
}

proof fn adding_covers(
  before: Bank,
  after: Bank,
  setup: Setup,
  rack: Int,
  first: [Row],
  second: [Row],
) {
  require 0 <= rack < setup.listed.size, before.covers(setup, rack, setup.moments(rack, first))
  require after.extends(before, rack % lanes, setup.moments(rack, second))
  claim after.covers(setup, rack, setup.moments(rack, first + second))

  prove setup.moments(rack, first + second)
    == setup.moments(rack, first) + setup.moments(rack, second)

  contenders_join(setup.moments(rack, first), setup.moments(rack, second))
}

proof fn merging_covers(
  a: Bank,
  b: Bank,
  after: Bank,
  setup: Setup,
  rack: Int,
  first: [Row],
  second: [Row],
) {
  require 0 <= rack < setup.listed.size, after.joins(a, b, rack % lanes)
  require a.covers(setup, rack, setup.moments(rack, first)),
    b.covers(setup, rack, setup.moments(rack, second))
  claim after.covers(setup, rack, setup.moments(rack, first + second))

  prove setup.moments(rack, first + second)
    == setup.moments(rack, first) + setup.moments(rack, second)

  contenders_join(setup.moments(rack, first), setup.moments(rack, second))
}

proof fn a_bank_ignores_order(bank: Bank, setup: Setup, rack: Int, a: [Air], b: [Air]) {
  require 0 <= rack < setup.listed.size, bank.covers(setup, rack, a), is_permutation(a, b)
  claim bank.covers(setup, rack, b)

  permutation_has_same_items(a, b)
  prove every sealing: Sealing {
    contenders.peak_of(a, sealing) == contenders.peak_of(b, sealing)
  }

  prove bank.overheating.covers(rack % lanes, b)
}

pub proof fn order_is_ignored(totals: Tally, setup: Setup, a: [Row], b: [Row]) {
  require totals.covers(setup, a), is_permutation(a, b)
  claim totals.covers(setup, b)

  prove every rack in 0..setup.listed.size {
    totals.banks[rack / lanes].covers(setup, rack, setup.moments(rack, b))
  } by {
    a_bank_ignores_order(
      totals.banks[rack / lanes],
      setup,
      rack,
      setup.moments(rack, a),
      setup.moments(rack, b),
    )
  }
}

proof fn extremes_join(
  a: Temperature,
  b: Temperature,
  first: [Row],
  c: Temperature,
  d: Temperature,
  second: [Row],
  sensor: Int,
) {
  require are_extremes(a, b, column(first, sensor)), are_extremes(c, d, column(second, sensor))
  claim are_extremes(min(a, c), max(b, d), column(first + second, sensor))
}

// The lane follows this sensor through the excerpt.
spec fn tracks(runs: Runs, lane: Lane, sensor: Int, seen: Excerpt, run: Int) -> Bool {
  opaque
  runs.follows(lane, column(seen.rows, sensor), run)
    and (seen.rows.size == 0 or runs.above(lane) == reading(seen.above, sensor))
}

spec fn BankHistory.tracks(self, setup: Setup, rack: Int, seen: Excerpt) -> Bool {
  require 0 <= rack < setup.listed.size

  (sensors, run) = (setup.layout.racks[rack], setup.policy.stuck_run)
  tracks(@inlets, rack % lanes, sensors.inlet, seen, run)
    and tracks(@exhausts, rack % lanes, sensors.exhaust, seen, run)
    and @peaks.follows(rack % lanes, setup.moments(rack, seen.rows))
}

proof fn peaks_follow(
  before: Peaks,
  later: Peaks,
  after: Peaks,
  setup: Setup,
  rack: Int,
  seen: Excerpt,
  next: Excerpt,
) {
  require 0 <= rack < setup.listed.size

  spec (first, second) = (setup.moments(rack, seen.rows), setup.moments(rack, next.rows))

  require before.follows(rack % lanes, first), later.follows(rack % lanes, second)
  require after.joins(before, later, rack % lanes)

  claim after.follows(rack % lanes, setup.moments(rack, seen.then(next).rows))
}

// The lane of the strip holds this sensor's part of the excerpt.
spec fn shows(strip: Strip, rows: RowCount, lane: Lane, sensor: Int, next: Excerpt) -> Bool {
  strip[0][lane] == reading(next.above, sensor)
    and readings_in(strip, lane, rows) == column(next.rows, sensor)
}

proof fn adding_tracks(
  before: Runs,
  after: Runs,
  lane: Lane,
  sensor: Int,
  seen: Excerpt,
  next: Excerpt,
  strip: Strip,
  rows: RowCount,
  run: Int,
) {
  require tracks(before, lane, sensor, seen, run), after.extends(before, lane, strip, rows, run)
  require seen.leads_to(next), shows(strip, rows, lane, sensor, next)
  claim tracks(after, lane, sensor, seen.then(next), run)

  runs.adding_follows(before, after, lane, column(seen.rows, sensor), strip, rows, run)
}

proof fn appending_tracks(
  before: Runs,
  later: Runs,
  after: Runs,
  lane: Lane,
  sensor: Int,
  seen: Excerpt,
  next: Excerpt,
  run: Int,
) {
  require tracks(before, lane, sensor, seen, run), tracks(later, lane, sensor, next, run)
  require after.joins(before, later, lane, run), seen.leads_to(next)
  claim tracks(after, lane, sensor, seen.then(next), run)

  runs.appending_follows(
    before,
    later,
    after,
    lane,
    column(seen.rows, sensor),
    column(next.rows, sensor),
    run,
  )
}

proof fn loaded_lane_shows(
  strip: Strip,
  rows: RowCount,
  lane: Lane,
  tile: Tile,
  sensor: Size,
  sensors: Size,
) {
  require is_loaded(strip, lane, tile, sensor), rows == tile.rows, sensor < sensors
  claim shows(strip, rows, lane, sensor, tile.excerpt(sensors))
}

proof fn loaded_rack_shows(loaded: Strips, setup: Setup, rack: Int, tile: Tile) {
  require 0 <= rack < setup.listed.size, loaded.rows == tile.rows

  spec lane = rack % lanes
  spec sensors = setup.layout.racks[rack]
  spec next = tile.excerpt(setup.layout.names.size)

  require is_loaded(loaded.supply, lane, tile, setup.layout.supply)
  require is_loaded(loaded.inlet, lane, tile, sensors.inlet),
    is_loaded(loaded.exhaust, lane, tile, sensors.exhaust)

  claim shows(loaded.inlet, loaded.rows, lane, sensors.inlet, next)
  claim shows(loaded.exhaust, loaded.rows, lane, sensors.exhaust, next)
  claim loaded.moments(lane) == setup.moments(rack, next.rows)

  loaded_lane_shows(loaded.inlet, loaded.rows, lane, tile, sensors.inlet, setup.layout.names.size)
  loaded_lane_shows(
    loaded.exhaust, loaded.rows, lane, tile, sensors.exhaust, setup.layout.names.size,
  )
}

proof fn table_has_the_moments(setup: Setup, rows: [Row], rack: Int) {
  require setup.layout.is_for(setup.listed), 0 <= rack < setup.listed.size
  claim table_of(setup.layout.names, rows).moments(setup.listed[rack]) == setup.moments(rack, rows)

  (log, sensors) = (table_of(setup.layout.names, rows), setup.layout.racks[rack])
  rules.layout_finds_columns(log, rows.size, setup.layout, setup.listed)
}

proof fn evidence_is_right(
  evidence: Evidence,
  bank: Bank,
  history: BankHistory,
  setup: Setup,
  rack: Int,
  seen: Excerpt,
) {
  require 0 <= rack < setup.listed.size

  spec (lane, run, moments) = (rack % lanes, setup.policy.stuck_run, setup.moments(rack, seen.rows))

  require bank.covers(setup, rack, moments), history.tracks(setup, rack, seen)
  require evidence.excess == bank.overheating.excess(lane),
    evidence.sums == bank.regression.sums(lane)
  require is_verdict(evidence.stuck_supply, air.supplies(moments), run)
  require history.inlets.finds(lane, run, evidence.stuck_inlet)
  require history.exhausts.finds(lane, run, evidence.stuck_exhaust)

  claim evidence.is_of(moments, run)
  claim evidence.excess == moments.sum(at => at.excess(setup.listed[rack].limit))

  sensors = setup.layout.racks[rack]
  prove air.inlets(moments) == column(seen.rows, sensors.inlet)
  prove air.exhausts(moments) == column(seen.rows, sensors.exhaust)
  runs.findings_are_right(history.inlets, lane, air.inlets(moments), run, evidence.stuck_inlet)
  runs.findings_are_right(
    history.exhausts,
    lane,
    air.exhausts(moments),
    run,
    evidence.stuck_exhaust,
  )
  overheating.totals_are_right(
    bank.overheating,
    lane,
    moments,
    setup.listed[rack].limit,
    setup.brackets[rack],
    0,
  )
}
