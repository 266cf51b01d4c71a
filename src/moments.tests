// Helpers that let a test write a rack's readings one moment at a time.
import ./passes { Readings }
import ./strips { Lane, Strips, lanes }
import ./temperature { Temperature }
import ./tiles

pub data Row { supply: Temperature, inlet: Temperature, exhaust: Temperature }

pub fn with_readings<R: Owned>(rows: [Row], use: fn(Readings) -> R) -> R {
  supply = rows.map(row => row.supply)
  inlet = rows.map(row => row.inlet)
  exhaust = rows.map(row => row.exhaust)
  use(Readings { supply, inlet, exhaust })
}

// Generated lists are short, so this repeats one until it fills a few vectors.
pub fn repeated(rows: [Row], size: Size) -> List<Row> {
  if rows.is_empty() { [] } else { List.filled_by(size, i => rows[i % rows.size]) }
}

// Passes on some rows a tile at a time, as the rack in one lane.
pub fn for_each_tile(rows: [Row], lane: Lane, use: fn(Strips)) {
  for tile in rows.chunks(tiles.tile_rows) {
    var strips = Strips { rows: tile.size }
    for i, row in tile {
      strips.supply[i + 1] = [row.supply; lanes]
      strips.inlet[i + 1] = [20_00; lanes]
      strips.exhaust[i + 1] = [30_00; lanes]
      strips.inlet[i + 1][lane] = row.inlet
      strips.exhaust[i + 1][lane] = row.exhaust
    }

    use(strips)
  }
}
