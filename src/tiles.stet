// Reads any part of a log's file, a few rows at a time, so that the work stays in a core's cache.
// It steps over the rows that are set aside, as it does over blank lines.
import io
import masks
import cpu/simd512
import ./cells { bare, no_reading, parse_cell }
import ./excerpt { Excerpt, Row }
import ./periods { Periods }
import ./schedule { Schedule }
import ./shape { Shape }
import ./temperature { Temperature }
import ./timestamp

pub const tile_rows = 32

// Padding follows each row of a tile. `find_empty` and the strips load 64 readings at a time, from
// any sensor's position, and `Shape.read` writes a little past the last sensor.
const row_padding = max(64, shape.spare_readings)

// The log breaks a rule. This reader doesn't count lines, so it leaves the details to `log.read`.
pub data Damaged {}

// A log's kept rows are in the bytes from `start` up to `end`, and a line ending comes before them.
pub data Source {
  file: read io.File,
  start: Size,
  end: Size,
  skip: read Periods,
  schedule: Schedule,
  shape: Shape,
  row_bytes: Size,  // This is typical, and not a limit.
}

pub fn Source.typical_rows(self) -> Size { (@end - @start) / @row_bytes }

const opening_rows = 8

// Looks at the first kept rows, which `input` is at. Returns none if they're damaged, or too few.
pub fn open(file: io.File, edit input: io.Reader, sensors: Size, skip: Periods) -> Source? {
  start = input.position()
  var times = List<Moment>(), has_hundredths = List.filled(sensors, false), row_bytes: Size = 0
  while times.size < opening_rows and input.read_line() is some(line) {
    if line.is_empty() { continue }
    if skip.sets_aside(line) {
      // Two rows are enough, and the period may be long.
      if times.size >= 2 { break }
      continue
    }

    cells = line.split(',').map(cell => bare(cell))
    if cells.size != sensors + 1 { return none }
    for sensor, cell in cells[1..] {
      // A logger's zero needn't be as wide as the sensor's readings.
      if parse_cell(cell) != no_reading {
        has_hundredths[sensor] |= cell.size > "21.5".size
      } else if times.is_empty() {
        return none
      }
    }

    times.push(try timestamp.parse(cells[0]))
    row_bytes = max(row_bytes, line.size + "\r\n".size)
  }

  [first_time, second_time, ..] = times else return none
  end = file.size()
  if end < input.position() { return none }
  Source {
    file,
    start,
    end,
    skip,
    schedule: Schedule.new(first_time, second_time, skip) catch _ { return none },
    shape: Shape.new(has_hundredths),
    row_bytes,
  }
}

// Consecutive rows of readings. Row 0 is the one above them, and they're numbered from 1.
pub type Tile {
  pub readonly rows: Size = 0,
  pub readonly stride: Size,
  readings: List<Temperature>,
} where rows <= tile_rows and readings.size == (tile_rows + 1) * stride

pub spec fn Tile.at(self, number: Int, sensor: Int) -> Temperature {
  @readings.get(number * @stride + sensor) else 0
}

// A row's first `sensors` readings. The rest of it is padding.
pub spec fn Tile.cells(self, number: Int, sensors: Size) -> Row {
  claim result.size == sensors
    and every sensor in 0..sensors { result[sensor] == @at(number, sensor) }

  range_list(0, sensors).map(sensor => @at(number, sensor))
}

pub spec fn Tile.excerpt(self, sensors: Size) -> Excerpt {
  Excerpt {
    above: @cells(0, sensors),
    rows: range_list(1, @rows + 1).map(number => @cells(number, sensors)),
  }
}

pub inline fn Tile.row(self, number: Size) -> [Temperature] {
  require number <= tile_rows
  claim result.size == @stride
    and every sensor in 0..@stride { result[sensor] == @at(number, sensor) }

  @readings[number * @stride..(number + 1) * @stride]
}

// What a range of the file held. `silent` lists the sensors that had no reading in its rows.
pub data Span {
  first_row: Int? = none,
  rows: Size = 0,
  empty_cells: Size = 0,
  silent: List<Size> = [],
}

// One core's buffers. It remembers the last row that it read, since an empty cell repeats that.
pub type Reader {
  pub readonly sensors: Size,
  pub readonly tile: Tile,
  text: List<u8>,
  empty: List<Size> = [],
}
  claim @sensors <= @tile.stride

// It reads about `read_bytes` at a time, or more if a row needs it.
pub fn Reader.new(sensors: Size, read_bytes: Size) -> Reader {
  claim result.sensors == sensors

  stride = (sensors + row_padding).round_up(32)
  Reader {
    sensors,
    text: List.filled(read_bytes + shape.spare_bytes, u8(0)),
    tile: Tile { stride, readings: List.filled((tile_rows + 1) * stride, Temperature(0)) },
  }
}

pub spec fn Reader.latest(self) -> Row { @tile.cells(@tile.rows, @sensors) }

pub fn Reader.last_row(self) -> [Temperature] {
  claim result == @latest()

  @tile.row(@tile.rows)[..@sensors]
}

pub fn Reader.set_last_row(edit self, row: [Temperature]) {
  claim @sensors == old @sensors

  @tile.readings[..@sensors].copy_from(row)
  @tile.rows = 0
}

// Reads further and further back from `offset`, until it has a reading from each sensor or has
// tried `max_rows`. So `last_row` is nearly always the true row above that offset, but the caller
// has to check.
pub fn Reader.look_back(edit self, source: Source, offset: Size, max_rows: Size) {
  claim @sensors == old @sensors

  var rows = 2
  while rows <= max_rows {
    from = max(offset - rows * source.row_bytes, source.start)
    span = @read(source, from, offset, _ => {})
    if from == source.start or (span.rows > 0 and span.silent.is_empty()) { return }
    rows *= 8
  }
}

// Passes on the rows that begin from `from` up to `to`.
pub fn Reader.read(edit self, source: Source, from: Size, to: Size, use: fn(Tile)) -> Span {
  var cursor = Cursor.new(source, from, to)
  while @next_tile(source, edit cursor) { use(@tile) }
  take cursor.span
}

// How far a reader has got with the rows that begin before `to`. It refers to that reader's buffer.
pub type Cursor { to: Size, lines: Lines, pub readonly span: Span = Span {} }
  claim @span.is_dated()

pub spec fn Span.is_dated(self) -> Bool { (@first_row is none) == (@rows == 0) }

pub fn Cursor.new(source: Source, from: Size, to: Size) -> Cursor {
  require source.start <= from <= to <= source.end
  claim result.span.rows == 0 and result.to == to

  Cursor { to, lines: Lines { offset: from, start: 0, end: 0 } }
}

// Puts the next rows in `tile`, or returns false if there are no more. It fails if one is damaged,
// or isn't the next that's due.
pub fn Reader.next_tile(edit self, source: Source, edit cursor: Cursor) -> Bool {
  claim @sensors == old @sensors

  // Each row that's read is in one tile, and each tile has the row above it.
  claim if succeeds {
    result == (@tile.rows > 0)
      and cursor.span.rows == old cursor.span.rows + @tile.rows
      and @tile.cells(0, @sensors) == (old self).latest()
  }

  // It says that there are no more only once it has got to the end of the range.
  claim cursor.to == old cursor.to
  claim if succeeds and not result { cursor.lines.offset + cursor.lines.start >= cursor.to }

  @tile.readings.copy_items(@tile.rows * @tile.stride, 0, @sensors)
  @tile.rows = 0
  while @tile.rows < tile_rows {
    Lines { offset, start, end } = cursor.lines
    if offset + start >= cursor.to { break }
    if start < end {
      cursor.lines.start = @add_line(source, start, edit cursor.span)
    } else {
      cursor.lines = @fetch(source, offset + start, cursor.to)
    }
  }

  @tile.rows > 0
}

// The buffer has the file from `offset` on, with whole lines from `start` up to `end`.
type Lines { offset: Size, start: Size, end: Size }

// Reads the lines that begin at `at` or later. If it finds none, `start` is how far it has looked.
fn Reader.fetch(edit self, source: Source, at: Size, to: Size) -> Lines {
  claim @sensors == old @sensors and @tile == old @tile

  // The byte before `at` shows whether a line begins there.
  offset = at - 1
  var wanted = min(to - offset + source.row_bytes, @text.size - shape.spare_bytes)
  loop {
    size = min(wanted, source.end - offset)
    @text.grow_to(size + shape.spare_bytes, 0)
    if source.file.read_at(offset, edit @text[..size]) < size { fail Damaged {} }
    first = @text[..size].find('\n') else return Lines { offset, start: size + 1, end: 0 }
    last = @text[..size].find_last('\n') else first
    if last > 0 { return Lines { offset, start: first + 1, end: last + 1 } }

    // A line begins at `at`, and didn't end.
    if offset + size == source.end { fail Damaged {} }
    wanted *= 2
  }
}

// Returns where the next line begins.
fn Reader.add_line(edit self, source: Source, start: Size, edit span: Span) -> Size {
  claim @sensors == old @sensors and if (old span).is_dated() { span.is_dated() }
  claim if succeeds {
    @tile.rows - old @tile.rows == span.rows - old span.rows
      and @tile.cells(0, @sensors) == (old @tile).cells(0, @sensors)
  }

  if @text[start] == '\n' { return start + 1 }
  if @text[start] == '\r' and @text[start + 1] == '\n' { return start + 2 }

  comma = start + @text[start..].find_in_or_end(cell_ends)
  time = timestamp.parse(@text[start..comma]) else fail Damaged {}
  if source.skip.has(time) { return comma + @text[comma..].find_or_end('\n') + 1 }

  if @text[comma] != ',' { fail Damaged {} }
  first_row = span.first_row else source.schedule.row_at(time) else fail Damaged {}
  if time != source.schedule.time_of(first_row + span.rows) { fail Damaged {} }

  row = (@tile.rows + 1) * @tile.stride
  next = source.shape.read(@text, comma + 1, edit @tile.readings[row..]) else fail Damaged {}
  find_empty(@tile.readings[row..], @sensors, edit @empty)
  for sensor in @empty {
    @tile.readings[row + sensor] = @tile.readings[row - @tile.stride + sensor]
  }

  @tile.rows += 1
  span.add_row(first_row, @empty)
  next
}

const cell_ends = ascii_set(",\n")

// Lists the sensors that have no reading in a row, in order. Padding follows the row.
simd fn find_empty(row: [Temperature], sensors: Size, edit empty: List<Size>) {
  require row.size >= sensors + row_padding
  claim every sensor in 0..sensors { empty.has(sensor) == (row[sensor] == no_reading) }

  simd512.enable()
  empty.clear()
  for vector in 0..sensors.ceil_div(64) {
    invariant every sensor in 0..sensors {
      empty.has(sensor) == (sensor < vector * 64 and row[sensor] == no_reading)
    }

    first = vector * 64
    readings = row[first..first + 64]
    var found = masks.bitmask_x64(k => readings[k] == no_reading)
    while found != 0 and first + masks.first_set_bit(found) < sensors {
      invariant every k in 0..64 {
        if has_bit(found, k) { readings[k] == no_reading }
      }

      invariant every sensor in 0..sensors {
        is_done = sensor < first or (sensor < first + 64 and not has_bit(found, sensor - first))
        empty.has(sensor) == (is_done and row[sensor] == no_reading)
      }

      empty.push(first + masks.first_set_bit(found))
      found = masks.clear_first_set_bit(found)
    }
  }
}

// `empty` is in order.
fn Span.add_row(edit self, first_row: Int, empty: [Size]) {
  if @rows == 0 {
    @first_row = first_row
    @silent.extend(empty)
  } else {
    @silent.retain(sensor => empty.get(empty.partition_point(other => other < sensor)) == sensor)
  }

  @rows += 1
  @empty_cells += empty.size
}
