// Puts the readings of 32 racks side by side, so that a vector has a lane for each rack.
import cpu/simd512
import ./air { Air }
import ./racks { Sensors }
import ./temperature { Temperature }
import ./tiles { Tile, tile_rows }

pub const lanes = 32

pub type Lane = Int where 0 <= it < lanes
pub type RowCount = Int where 1 <= it <= tile_rows

// One reading for each lane, in each row of a tile. As there, row 0 is the one above the rest.
pub type Strip = [[Temperature; lanes]; tile_rows + 1]

// A lane's first `count` readings, without the one above them.
pub spec fn readings_in(strip: Strip, lane: Lane, count: Int) -> [Temperature] {
  require count <= tile_rows
  claim result.size == max(count, 0) and every i in 0..count { result[i] == strip[i + 1][lane] }

  range_list(0, count).map(i => strip[i + 1][lane])
}

// Every lane of `supply` is the same. A lane with no rack has any readings at all.
pub data Strips {
  rows: RowCount = 1,
  supply: Strip = [[0; lanes]; tile_rows + 1],
  inlet: Strip = [[0; lanes]; tile_rows + 1],
  exhaust: Strip = [[0; lanes]; tile_rows + 1],
}

pub spec fn Strips.at(self, row: Int, lane: Lane) -> Air {
  require 0 <= row <= tile_rows

  Air { supply: @supply[row][lane], inlet: @inlet[row][lane], exhaust: @exhaust[row][lane] }
}

// A lane's first `count` moments.
pub spec fn Strips.first(self, count: Int, lane: Lane) -> [Air] {
  require count <= tile_rows
  claim result.size == max(count, 0) and every i in 0..count { result[i] == @at(i + 1, lane) }

  if count <= 0 { [] } else { @first(count - 1, lane) + [@at(count, lane)] }
}

pub spec fn Strips.moments(self, lane: Lane) -> [Air] { @first(@rows, lane) }

// Where a sensor of each rack is in a log's row. Most logs list them in a regular way.
type Columns = adjacent(Size) | alternating(Size) | scattered([Size; lanes])

spec fn Columns.sensor(self, lane: Lane) -> Int {
  match self {
    :adjacent(first) => first + lane
    :alternating(first) => first + 2 * lane
    :scattered(sensors) => sensors[lane]
  }
}

pub type Wiring { inlets: Columns, exhausts: Columns }

pub spec fn Wiring.connects(self, lane: Lane, rack: Sensors) -> Bool {
  @inlets.sensor(lane) == rack.inlet and @exhausts.sensor(lane) == rack.exhaust
}

// The lane has this sensor's readings, from the row above the tile to its last.
pub spec fn is_loaded(strip: Strip, lane: Lane, tile: Tile, sensor: Int) -> Bool {
  every number in 0..tile.rows + 1 { strip[number][lane] == tile.at(number, sensor) }
}

pub fn Wiring.new(racks: [Sensors]) -> Wiring {
  require 1 <= racks.size <= lanes
  claim every lane, rack in racks { result.connects(lane, rack) }

  Wiring {
    inlets: columns_of(racks.map(rack => rack.inlet)),
    exhausts: columns_of(racks.map(rack => rack.exhaust)),
  }
}

fn columns_of(sensors: [Size]) -> Columns {
  require sensors.size <= lanes
  claim every lane, sensor in sensors { result.sensor(lane) == sensor }

  first = sensors[0]
  if sensors == List.filled_by(sensors.size, k => Size(first + k)) { return :adjacent(first) }
  if sensors == List.filled_by(sensors.size, k => Size(first + 2 * k)) {
    return :alternating(first)
  }

  var all = [first; lanes]
  all[..sensors.size].copy_from(sensors)
  :scattered(all)
}

// Starts on a tile.
pub simd fn Strips.load_supply(edit self, tile: Tile, sensor: Size) {
  claim @rows == tile.rows and every lane in 0..lanes { is_loaded(@supply, lane, tile, sensor) }

  @rows = tile.rows
  for number in 0..=@rows { @supply[number] = [tile.row(number)[sensor]; lanes] }
}

pub fn Strips.load_racks(edit self, tile: Tile, wiring: Wiring) {
  claim @rows == old @rows and @supply == old @supply
  claim every lane in 0..lanes {
    every rack: Sensors {
      if wiring.connects(lane, rack) {
        is_loaded(@inlet, lane, tile, rack.inlet) and is_loaded(@exhaust, lane, tile, rack.exhaust)
      }
    }
  }

  load(tile, wiring.inlets, edit @inlet)
  load(tile, wiring.exhausts, edit @exhaust)
}

fn load(tile: Tile, columns: Columns, edit strip: Strip) {
  claim every lane in 0..lanes { is_loaded(strip, lane, tile, columns.sensor(lane)) }

  match columns {
    :adjacent(first) => load_adjacent(tile, first, edit strip)
    :alternating(first) => load_alternating(tile, first, edit strip)
    :scattered(sensors) => load_scattered(tile, sensors, edit strip)
  }
}

fn load_scattered(tile: Tile, sensors: [Size; lanes], edit strip: Strip) {
  claim every lane in 0..lanes { is_loaded(strip, lane, tile, sensors[lane]) }

  for number in 0..tile.rows + 1 {
    readings = tile.row(number)
    edit vector = strip[number]
    for k, sensor in sensors { vector[k] = readings[sensor] }
  }
}

simd fn load_adjacent(tile: Tile, first: Size, edit strip: Strip) {
  require first + lanes <= tile.stride
  claim every lane in 0..lanes { is_loaded(strip, lane, tile, first + lane) }

  simd512.enable()
  for number in 0..=tile.rows {
    readings = tile.row(number)[first..first + lanes]
    var vector = [Temperature(0); lanes]
    for k in 0..lanes { vector[k] = readings[k] }
    strip[number] = vector
  }
}

simd fn load_alternating(tile: Tile, first: Size, edit strip: Strip) {
  require first + 2 * lanes <= tile.stride
  claim every lane in 0..lanes { is_loaded(strip, lane, tile, first + 2 * lane) }

  simd512.enable()
  for number in 0..tile.rows + 1 {
    // The rows above are loaded.
    invariant every above in 0..number {
      every lane in 0..lanes { strip[above][lane] == tile.at(above, first + 2 * lane) }
    }

    readings = tile.row(number)[first..first + 2 * lanes]
    var vector = [Temperature(0); lanes]
    for k in 0..lanes { vector[k] = readings[2 * k] }
    strip[number] = vector
  }
}

pub type Half = Int where 0 <= it < 2

// Puts each lane of `a` next to the same lane of `b`, for half of the lanes. As in x86's
// instruction, one half has the first four of every eight lanes, and the other has the rest.
pub inline fn paired(a: [i16; lanes], b: [i16; lanes], half: Half) -> [i16; lanes] {
  claim every pair in 0..lanes / 2 {
    result[2 * pair] == a[lane_of(half, pair)] and result[2 * pair + 1] == b[lane_of(half, pair)]
  }

  var pairs = [i16(0); lanes]
  for k in 0..lanes {
    pairs[k] = if k % 2 == 0 { a[lane_of(half, k / 2)] } else { b[lane_of(half, k / 2)] }
  }

  pairs
}

// The lane that a pair came from.
pub inline fn lane_of(half: Half, pair: Int) -> Lane {
  require 0 <= pair < lanes / 2

  pair / 4 * 8 + half * 4 + pair % 4
}

// These undo `lane_of`.
pub fn half_of(lane: Lane) -> Half { lane / 4 % 2 }

pub fn pair_of(lane: Lane) -> Int {
  claim 0 <= result < lanes / 2 and lane_of(half_of(lane), result) == lane

  lane / 8 * 4 + lane % 4
}
