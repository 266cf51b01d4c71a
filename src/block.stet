// Parses a batch of a log's lines. Batches don't depend on each other, so each core can take one.
import ./cells { no_reading, parse_cell }
import ./periods { Periods }
import ./refusal { Refusal }
import ./scanner { Scanner }
import ./temperature { Temperature }
import ./timestamp

// A row's time, and its line in the file.
pub data Stamp { time: Moment, line: Int }

// The readings are stored one sensor after another, which is the order that the passes want.
pub type Block {
  pub readonly stamps: List<Stamp>,
  pub readonly empty_cells: Size,
  readings: List<Temperature>,
  leading_gaps: List<Size>,  // How many empty cells each sensor starts with, until they're filled.
}

// What `column` returns.
pub spec fn Block.readings_of(self, sensor: Int) -> [Temperature] {
  claim result.size == @stamps.size

  range_list(0, @stamps.size).map(row => @readings.get(sensor * @stamps.size + row) else 0)
}

pub fn Block.column(self, sensor: Size) -> [Temperature] {
  claim result == @readings_of(sensor)

  @readings[sensor * @stamps.size..(sensor + 1) * @stamps.size]
}

// An empty cell repeats the reading above it. For those at the top of a block, that's the last one
// in the block before. `before` is none at the start of the log.
pub fn Block.fill_gaps(edit self, before: read Block?, names: [Text]) {
  for sensor, gap in replace(edit @leading_gaps, []) {
    if gap == 0 { continue }
    earlier = before else fail Refusal {
      line: @stamps[0].line,
      message: "{names[sensor]} is empty or zero, and has no earlier reading",
    }

    start = sensor * @stamps.size
    @readings[start..start + gap].fill(earlier.column(sensor)[earlier.stamps.size - 1])
  }
}

// `names` are the log's sensors, and `first_line` is the number of the first line in `text`.
// The block has only the rows that are kept.
pub fn parse(text: [u8], first_line: Int, names: [Text], skip: Periods) -> Block {
  var rows = List<(Int, [u8])>(), line = first_line, start: Size = 0
  while start < text.size {
    size = text[start..].find('\n') else fail Refusal {
      line,
      message: "the last line has no line ending, so it may be cut short",
    }

    row = text[start..start + size].strip_suffix("\r") else text[start..start + size]
    if not row.is_empty() and not skip.sets_aside(row) {
      // This keeps a batch of tiny lines from asking for a huge block.
      if row.size < names.size { fail wrong_width(row, line, names) }
      rows.push((line, row))
    }

    start += size + 1
    line += 1
  }

  var readings = List.filled(rows.size * names.size, Temperature(0))
  var leading_gaps = List.filled(names.size, Size(0)), empty_cells: Size = 0
  var stamps = List<Stamp>(), scanner = Scanner.new(names.size)
  for index, (number, row) in rows {
    if not scanner.scan(row) { fail wrong_width(row, number, names) }
    time = timestamp.parse(scanner.cell(0)) else fail timestamp.refusal(number)
    stamps.push(Stamp { time, line: number })
    for sensor, quick in scanner.readings() {
      at = sensor * rows.size + index
      reading = Temperature.of(quick) else parse_cell(scanner.cell(sensor + 1)) else fail Refusal {
        line: number,
        message: "{names[sensor]} isn't a temperature from -50 to 150",
      }

      if reading != no_reading {
        readings[at] = reading
        continue
      }

      empty_cells += 1
      if leading_gaps[sensor] == index {
        leading_gaps[sensor] += 1
      } else {
        readings[at] = readings[at - 1]
      }
    }
  }

  Block { stamps, empty_cells, readings, leading_gaps }
}

fn wrong_width(row: [u8], line: Int, names: [Text]) -> Refusal {
  cells = row.count(byte => byte == ',') + 1
  Refusal { line, message: "expected {names.size + 1} cells, but there are {cells}" }
}
