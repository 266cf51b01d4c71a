// Why the strips that are loaded for a bank hold its racks' readings from the tile.
part of tally

// The lane of the strip holds this sensor's part of the excerpt.
spec fn shows(strip: Strip, rows: RowCount, lane: Lane, sensor: Int, next: Excerpt) -> Bool {
  strip[0][lane] == reading(next.above, sensor)
    and readings_in(strip, lane, rows) == column(next.rows, sensor)
}

proof fn loaded_lane_shows(
  strip: Strip,
  rows: RowCount,
  lane: Lane,
  tile: Tile,
  sensor: Size,
  sensors: Size,
) {
  require is_loaded(strip, lane, tile, sensor), rows == tile.rows, sensor < sensors
  claim shows(strip, rows, lane, sensor, tile.excerpt(sensors))
}

spec fn rack_shows(loaded: Strips, setup: Setup, rack: Int, next: Excerpt) -> Bool {
  require 0 <= rack < setup.listed.size

  (lane, sensors) = (rack % lanes, setup.layout.racks[rack])
  shows(loaded.inlet, loaded.rows, lane, sensors.inlet, next)
    and shows(loaded.exhaust, loaded.rows, lane, sensors.exhaust, next)
    and loaded.moments(lane) == setup.moments(rack, next.rows)
}

proof fn loaded_rack_shows(loaded: Strips, setup: Setup, rack: Int, tile: Tile) {
  require 0 <= rack < setup.listed.size, loaded.rows == tile.rows

  spec lane = rack % lanes
  spec sensors = setup.layout.racks[rack]
  spec next = tile.excerpt(setup.layout.names.size)

  require is_loaded(loaded.supply, lane, tile, setup.layout.supply)
  require is_loaded(loaded.inlet, lane, tile, sensors.inlet),
    is_loaded(loaded.exhaust, lane, tile, sensors.exhaust)

  claim rack_shows(loaded, setup, rack, next)

  loaded_lane_shows(loaded.inlet, loaded.rows, lane, tile, sensors.inlet, setup.layout.names.size)
  loaded_lane_shows(
    loaded.exhaust, loaded.rows, lane, tile, sensors.exhaust, setup.layout.names.size,
  )
}

// The strips hold the excerpt's readings for each rack of the bank at this position.
spec fn bank_shows(loaded: Strips, setup: Setup, bank: Int, next: Excerpt) -> Bool {
  every rack in 0..setup.listed.size {
    if rack / lanes == bank { rack_shows(loaded, setup, rack, next) }
  }
}

proof fn loaded_bank_shows(
  loaded: Strips,
  wired: Bank,
  setup: Setup,
  bank: Int,
  seen: [Row],
  tile: Tile,
) {
  spec next = tile.excerpt(setup.layout.names.size)

  require wired.covers_all(setup, bank, seen), loaded.rows == tile.rows
  require every lane in 0..lanes { is_loaded(loaded.supply, lane, tile, setup.layout.supply) }
  require every lane in 0..lanes {
    every rack: Sensors {
      if wired.wiring.connects(lane, rack) {
        is_loaded(loaded.inlet, lane, tile, rack.inlet)
          and is_loaded(loaded.exhaust, lane, tile, rack.exhaust)
      }
    }
  }

  claim bank_shows(loaded, setup, bank, next)

  prove every rack in 0..setup.listed.size {
    if rack / lanes == bank { rack_shows(loaded, setup, rack, next) }
  } by {
    loaded_rack_shows(loaded, setup, rack, tile)
  }
}
