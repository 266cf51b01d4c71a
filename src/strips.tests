import system { FakeDisk }
import ./sources { with_source }
import ./tiles { Reader }

with Fs, Disk, FileInfo, FileControl = FakeDisk.new()

const sensors = 70

// Each reading says where it came from. Its degrees are its sensor, and its hundredths its row.
fn with_tile(use: fn(Tile)) {
  rows = List.filled_by(3, row => {
    "{row + 1}{List.filled_by(sensors, sensor => ",{sensor}.0{row + 1}").join("")}\n"
  })

  with_source("header\n{rows.join("")}", sensors, source => {
    var reader = Reader.new(sensors, 1000)
    reader.set_last_row(List.filled_by(sensors, sensor => Temperature(100 * sensor)))
    _ = reader.read(source, source.start, source.end, use)
  })
}

test "each rack gets its own sensors, in whatever order the columns are" {
  count = each(1, 3, lanes)
  (first, step, gap) = each((1, 2, 1), (1, 1, 32), (69, -2, -1), (sensors - 2 * count, 2, 1))
  racks =
    List.filled_by(count, k => Sensors { inlet: first + step * k, exhaust: first + step * k + gap })
  with_tile(tile => {
    var strips = Strips {}
    strips.load_supply(tile, 5)
    strips.load_racks(tile, Wiring.new(racks))
    expect strips.rows == 3
    for row in 0..=3 {
      for k, rack in racks {
        expect strips.supply[row][k] == 5_00 + row
        expect strips.inlet[row][k] == 100 * rack.inlet + row
        expect strips.exhaust[row][k] == 100 * rack.exhaust + row
      }
    }
  })
}
