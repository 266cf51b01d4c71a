import ./temperature

fn plain_value(cell: [u8]) -> i16 {
  shape = cell.map(byte => if byte.is_digit() { u8('0') } else { byte })
  if not ["00", "00.0", "00.00"].any(usual => shape == usual.bytes) { return unusual }
  temperature.parse(cell) else panic("it has the form of a temperature")
}

// Scans the cells as the readings of one row, and compares each with the plain version.
fn check_row(edit scanner: Scanner, cells: [List<u8>]) {
  row = concat(["time,", cells.join(",")])
  expect scanner.scan(row)
  expect scanner.cell(0) == "time".bytes
  for i, cell in cells {
    expect scanner.cell(i + 1) == cell and scanner.readings()[i] == plain_value(cell)
  }
}

test "every usual reading is read exactly" {
  var scanner = Scanner.new(111)
  for degrees in 0..100 {
    whole = degrees.zero_pad(2)
    cells = [concat([whole])]
      + List.filled_by(10, i => concat(["{whole}.{i}"]))
      + List.filled_by(100, i => concat(["{whole}.{i.zero_pad(2)}"]))
    check_row(edit scanner, cells)
  }
}

test "any one wrong byte is noticed, in a cell of any length" {
  var scanner = Scanner.new(2)
  for size in 1..=7 {
    for position in 0..size {
      for byte in 0..256 {
        var cell = copy "21.5378".bytes[..size]
        cell[position] = u8(byte)
        if byte != ',' { check_row(edit scanner, [cell, cell]) }
      }
    }
  }
}

table Cell | text: Str {
  empty    | ""
  digit    | "7"
  point    | "."
  whole    | "21"
  tenths   | "21.5"
  full     | "21.53"
  long     | "21.531250"
  negative | "-3.5"
}

test "a cell isn't confused by its neighbors or its place in a block" (
  kinds: List<Cell>,
  size: u8,
) {
  if kinds.is_empty() { return }
  cells = List.filled_by(1 + size, i => concat([kinds[i % kinds.size].text]))
  var scanner = Scanner.new(cells.size)
  check_row(edit scanner, cells)
  check_row(edit scanner, cells.reversed())
}

test "a row has to have exactly the right number of cells" {
  var scanner = Scanner.new(70)
  for commas in 0..300 { expect scanner.scan(",".repeat(commas)) == (commas == 70) }
}
