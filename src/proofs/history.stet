// Why a history tracks each sensor and each peak, as tiles are added and parts are appended.
part of tally

// The lane follows this sensor through the excerpt.
spec fn tracks(runs: Runs, lane: Lane, sensor: Int, seen: Excerpt, run: Int) -> Bool {
  opaque
  runs.follows(lane, column(seen.rows, sensor), run)
    and (seen.rows.size == 0 or runs.above(lane) == reading(seen.above, sensor))
}

spec fn BankHistory.tracks(self, setup: Setup, rack: Int, seen: Excerpt) -> Bool {
  require 0 <= rack < setup.listed.size

  (sensors, run) = (setup.layout.racks[rack], setup.policy.stuck_run)
  tracks(@inlets, rack % lanes, sensors.inlet, seen, run)
    and tracks(@exhausts, rack % lanes, sensors.exhaust, seen, run)
    and @peaks.follows(rack % lanes, setup.moments(rack, seen.rows))
}

// It tracks each rack of the bank at this position.
spec fn BankHistory.tracks_all(self, setup: Setup, bank: Int, seen: Excerpt) -> Bool {
  every rack in 0..setup.listed.size {
    if rack / lanes == bank { @tracks(setup, rack, seen) }
  }
}

// The first `done` banks have gone on through the next excerpt, and the rest haven't.
spec fn banks_track(
  banks: [BankHistory],
  setup: Setup,
  done: Int,
  seen: Excerpt,
  next: Excerpt,
) -> Bool {
  banks.size == setup.listed.size.ceil_div(lanes) and every rack in 0..setup.listed.size {
    banks[rack / lanes].tracks(
      setup,
      rack,
      if rack / lanes < done { seen.then(next) } else { seen },
    )
  }
}

spec fn BankHistory.extends(
  self,
  before: BankHistory,
  lane: Lane,
  loaded: Strips,
  run: Int,
) -> Bool {
  opaque
  @inlets.extends(before.inlets, lane, loaded.inlet, loaded.rows, run)
    and @exhausts.extends(before.exhausts, lane, loaded.exhaust, loaded.rows, run)
    and any added: Peaks {
      added.follows(lane, loaded.moments(lane)) and @peaks.joins(before.peaks, added, lane)
    }
}

spec fn BankHistory.joins(
  self,
  before: BankHistory,
  later: BankHistory,
  lane: Lane,
  run: Int,
) -> Bool {
  opaque
  @inlets.joins(before.inlets, later.inlets, lane, run)
    and @exhausts.joins(before.exhausts, later.exhausts, lane, run)
    and @peaks.joins(before.peaks, later.peaks, lane)
}

proof fn peaks_follow(
  before: Peaks,
  after: Peaks,
  setup: Setup,
  rack: Int,
  seen: Excerpt,
  next: Excerpt,
) {
  require 0 <= rack < setup.listed.size

  spec (first, second) = (setup.moments(rack, seen.rows), setup.moments(rack, next.rows))

  require before.follows(rack % lanes, first)
  require any later: Peaks {
    later.follows(rack % lanes, second) and after.joins(before, later, rack % lanes)
  }

  claim after.follows(rack % lanes, setup.moments(rack, seen.then(next).rows))
}

proof fn adding_tracks(
  before: Runs,
  after: Runs,
  lane: Lane,
  sensor: Int,
  seen: Excerpt,
  next: Excerpt,
  strip: Strip,
  rows: RowCount,
  run: Int,
) {
  require tracks(before, lane, sensor, seen, run), after.extends(before, lane, strip, rows, run)
  require seen.leads_to(next), shows(strip, rows, lane, sensor, next)
  claim tracks(after, lane, sensor, seen.then(next), run)

  runs.adding_follows(before, after, lane, column(seen.rows, sensor), strip, rows, run)
}

proof fn appending_tracks(
  before: Runs,
  later: Runs,
  after: Runs,
  lane: Lane,
  sensor: Int,
  seen: Excerpt,
  next: Excerpt,
  run: Int,
) {
  require tracks(before, lane, sensor, seen, run), tracks(later, lane, sensor, next, run)
  require after.joins(before, later, lane, run), seen.leads_to(next)
  claim tracks(after, lane, sensor, seen.then(next), run)

  runs.appending_follows(
    before,
    later,
    after,
    lane,
    column(seen.rows, sensor),
    column(next.rows, sensor),
    run,
  )
}

proof fn supply_is_tracked(
  before: Runs,
  after: Runs,
  setup: Setup,
  seen: Excerpt,
  tile: Tile,
  loaded: Strips,
) {
  spec (sensor, run) = (setup.layout.supply, setup.policy.stuck_run)
  spec next = tile.excerpt(setup.layout.names.size)

  require is_loaded(loaded.supply, 0, tile, sensor), loaded.rows == tile.rows, seen.leads_to(next)
  require tracks(before, 0, sensor, seen, run),
    after.extends(before, 0, loaded.supply, loaded.rows, run)

  claim shows(loaded.supply, loaded.rows, 0, sensor, next)
  claim tracks(after, 0, sensor, seen.then(next), run)

  adding_tracks(before, after, 0, sensor, seen, next, loaded.supply, loaded.rows, run)
}

proof fn adding_tracks_a_bank(
  before: BankHistory,
  after: BankHistory,
  setup: Setup,
  bank: Int,
  seen: Excerpt,
  next: Excerpt,
  loaded: Strips,
) {
  spec run = setup.policy.stuck_run

  require before.tracks_all(setup, bank, seen),
    seen.leads_to(next),
    bank_shows(loaded, setup, bank, next)
  require every lane in 0..lanes { after.extends(before, lane, loaded, run) }

  claim after.tracks_all(setup, bank, seen.then(next))

  prove every rack in 0..setup.listed.size {
    if rack / lanes == bank { after.tracks(setup, rack, seen.then(next)) }
  } by {
    (lane, rows) = (rack % lanes, loaded.rows)
    Sensors { inlet, exhaust } = setup.layout.racks[rack]
    prove after.extends(before, lane, loaded, run)
    adding_tracks(before.inlets, after.inlets, lane, inlet, seen, next, loaded.inlet, rows, run)
    adding_tracks(
      before.exhausts, after.exhausts, lane, exhaust, seen, next, loaded.exhaust, rows, run,
    )
    peaks_follow(before.peaks, after.peaks, setup, rack, seen, next)
  }
}

proof fn appending_tracks_a_bank(
  before: BankHistory,
  later: BankHistory,
  after: BankHistory,
  setup: Setup,
  bank: Int,
  seen: Excerpt,
  next: Excerpt,
) {
  spec run = setup.policy.stuck_run

  require before.tracks_all(setup, bank, seen),
    later.tracks_all(setup, bank, next),
    seen.leads_to(next)
  require every lane in 0..lanes { after.joins(before, later, lane, run) }

  claim after.tracks_all(setup, bank, seen.then(next))

  prove every rack in 0..setup.listed.size {
    if rack / lanes == bank { after.tracks(setup, rack, seen.then(next)) }
  } by {
    lane = rack % lanes
    Sensors { inlet, exhaust } = setup.layout.racks[rack]
    prove after.joins(before, later, lane, run)
    appending_tracks(before.inlets, later.inlets, after.inlets, lane, inlet, seen, next, run)
    appending_tracks(
      before.exhausts, later.exhausts, after.exhausts, lane, exhaust, seen, next, run,
    )
    peaks_follow(before.peaks, after.peaks, setup, rack, seen, next)
  }
}
