// Parses a batch of a log's lines. Batches don't depend on each other, so each core can take one.
import time
import ./periods { Periods }
import ./refusal { Refusal }
import ./scanner { Scanner }
import ./temperature { Temperature }

// The end of the year 9999. A larger count is probably in milliseconds.
const max_unix_seconds = 253_402_300_799

// No air in a hall is at 0 C, so that's a logger's mark for an outage. An empty cell is read as
// this too, so no later code can treat the two differently. It calls both of them empty.
pub const no_reading: Temperature = 0

// A row's time, and its line in the file.
pub data Stamp { time: Moment, line: Int }

// The readings are stored one sensor after another, which is the order that the passes want.
pub type Block {
  pub readonly stamps: List<Stamp>,
  pub readonly empty_cells: Size,
  readings: List<Temperature>,
  leading_gaps: List<Size>,  // How many empty cells each sensor starts with, until they're filled.
}

// What `column` returns.
pub spec fn Block.readings_of(self, sensor: Int) -> [Temperature] {
  claim result.size == @stamps.size

  range_list(0, @stamps.size).map(row => @readings.get(sensor * @stamps.size + row) else 0)
}

pub fn Block.column(self, sensor: Size) -> [Temperature] {
  claim result == @readings_of(sensor)

  @readings[sensor * @stamps.size..(sensor + 1) * @stamps.size]
}

// An empty cell repeats the reading above it. For those at the top of a block, that's the last one
// in the block before. `before` is none at the start of the log.
pub fn Block.fill_gaps(edit self, before: read Block?, names: [Text]) {
  for sensor, gap in replace(edit @leading_gaps, []) {
    if gap == 0 { continue }
    earlier = before else fail Refusal {
      line: @stamps[0].line,
      message: "{names[sensor]} is empty or zero, and has no earlier reading",
    }

    start = sensor * @stamps.size
    @readings[start..start + gap].fill(earlier.column(sensor)[earlier.stamps.size - 1])
  }
}

// `names` are the log's sensors, and `first_line` is the number of the first line in `text`.
// The block has only the rows that are kept.
pub fn parse(text: [u8], first_line: Int, names: [Text], skip: Periods) -> Block {
  var rows = List<(Int, [u8])>(), line = first_line, start: Size = 0
  while start < text.size {
    size = text[start..].find('\n') else fail Refusal {
      line,
      message: "the last line has no line ending, so it may be cut short",
    }

    row = text[start..start + size].strip_suffix("\r") else text[start..start + size]
    if not row.is_empty() and not skip.sets_aside(row) {
      // This keeps a batch of tiny lines from asking for a huge block.
      if row.size < names.size { fail wrong_width(row, line, names) }
      rows.push((line, row))
    }

    start += size + 1
    line += 1
  }

  var readings = List.filled(rows.size * names.size, Temperature(0))
  var leading_gaps = List.filled(names.size, Size(0)), empty_cells: Size = 0
  var stamps = List<Stamp>(), scanner = Scanner.new(names.size)
  for index, (number, row) in rows {
    if not scanner.scan(row) { fail wrong_width(row, number, names) }
    time = parse_time(scanner.cell(0)) else fail bad_time(number)
    stamps.push(Stamp { time, line: number })
    for sensor, quick in scanner.readings() {
      at = sensor * rows.size + index
      reading = Temperature.of(quick) else parse_cell(scanner.cell(sensor + 1)) else fail Refusal {
        line: number,
        message: "{names[sensor]} isn't a temperature from -50 to 150",
      }

      if reading != no_reading {
        readings[at] = reading
        continue
      }

      empty_cells += 1
      if leading_gaps[sensor] == index {
        leading_gaps[sensor] += 1
      } else {
        readings[at] = readings[at - 1]
      }
    }
  }

  Block { stamps, empty_cells, readings, leading_gaps }
}

fn wrong_width(row: [u8], line: Int, names: [Text]) -> Refusal {
  cells = row.count(byte => byte == ',') + 1
  Refusal { line, message: "expected {names.size + 1} cells, but there are {cells}" }
}

pub fn parse_time(cell: [u8]) -> Moment? {
  text = bare(cell)
  if text.parse_digits(10) is some(seconds) and seconds <= max_unix_seconds {
    return Moment.from_seconds(Int(seconds))
  }

  time.parse(text) else time.parse(concat([text, "Z"]))
}

pub fn bad_time(line: Int) -> Refusal {
  Refusal { line, message: "expected a time such as 2027-01-07T08:30:00Z, or in Unix seconds" }
}

// Returns `no_reading` for an empty cell, and none for one that isn't a temperature.
pub fn parse_cell(cell: [u8]) -> Temperature? {
  text = bare(cell)
  if text.is_empty() { no_reading } else { temperature.parse(text) }
}

// A cell without the spaces or the quotes around it.
pub fn bare(cell: [u8]) -> [u8] {
  text = cell.trim()
  if text.strip_prefix("\"") is some(rest) and rest.strip_suffix("\"") is some(inside) {
    return inside
  }

  text
}
