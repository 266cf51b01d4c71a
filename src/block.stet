// Parses a batch of a log's lines. Batches don't depend on each other, so each core can take one.
import time
import ./refusal { Refusal }
import ./scanner { Scanner }
import ./temperature { Temperature }

// The end of the year 9999. A larger count is probably in milliseconds.
const max_unix_seconds = 253_402_300_799

// A row's time, and its line in the file.
pub data Stamp { time: Moment, line: Int }

// The readings are stored one sensor after another, which is the order that the passes want.
pub type Block { pub readonly stamps: List<Stamp>, readings: List<Temperature> }

pub fn Block.column(self, sensor: Size) -> [Temperature] {
  @readings[sensor * @stamps.size..(sensor + 1) * @stamps.size]
}

// `names` are the log's sensors, and `first_line` is the number of the first line in `text`.
pub fn parse(text: [u8], first_line: Int, names: [Text]) -> Block {
  var rows = List<(Int, [u8])>(), line = first_line, start: Size = 0
  while start < text.size {
    size = text[start..].find('\n') else fail Refusal {
      line,
      message: "the last line has no line ending, so it may be cut short",
    }

    row = text[start..start + size].strip_suffix("\r") else text[start..start + size]
    if not row.is_empty() {
      // This keeps a batch of tiny lines from asking for a huge block.
      if row.size < names.size { fail wrong_width(row, line, names) }
      rows.push((line, row))
    }

    start += size + 1
    line += 1
  }

  var readings = List.filled(rows.size * names.size, Temperature(0))
  var stamps = List<Stamp>(), scanner = Scanner.new(names.size)
  for index, (number, row) in rows {
    if not scanner.scan(row) { fail wrong_width(row, number, names) }
    stamps.push(Stamp { time: parse_time(scanner.cell(row, 0), number), line: number })
    for sensor, quick in scanner.readings() {
      readings[sensor * rows.size + index] = Temperature.of(quick)
        else parse_reading(scanner.cell(row, sensor + 1), number, names[sensor])
    }
  }

  Block { stamps, readings }
}

fn wrong_width(row: [u8], line: Int, names: [Text]) -> Refusal {
  cells = row.count(byte => byte == ',') + 1
  Refusal { line, message: "expected {names.size + 1} cells, but there are {cells}" }
}

fn parse_time(cell: [u8], line: Int) -> Moment {
  text = bare(cell)
  if text.parse_digits(10) is some(seconds) and seconds <= max_unix_seconds {
    return Moment.from_seconds(Int(seconds))
  }

  time.parse(text) else time.parse(concat([text, "Z"])) else fail Refusal {
    line,
    message: "expected a time such as 2027-01-07T08:30:00Z, or in Unix seconds",
  }
}

fn parse_reading(cell: [u8], line: Int, name: Str) -> Temperature {
  temperature.parse(bare(cell))
    else fail Refusal { line, message: "{name} isn't a temperature from -50 to 150" }
}

// A cell without the spaces or the quotes around it.
fn bare(cell: [u8]) -> [u8] {
  text = cell.trim()
  if text.strip_prefix("\"") is some(rest) and rest.strip_suffix("\"") is some(inside) {
    return inside
  }

  text
}
