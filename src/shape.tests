import ./cells { bare }

// A row's readings, with none for an empty cell.
type Cells = List<Temperature?>

fn plain_read(row: [u8], sensors: Size) -> Cells? {
  var cells = Cells()
  for cell in row.cut('\n').0.split(',') {
    text = bare(cell)
    cells.push(if text.is_empty() { none } else { some(try temperature.parse(text)) })
  }

  if cells.size == sensors { cells } else { none }
}

// What follows the row looks like more cells, which mustn't be taken for its own.
fn check_row(shape: Shape, row: [u8]) {
  text = concat(["time,", row, "\n", "21.5,".repeat(spare_bytes / 5 + 1)])
  var readings = List.filled(shape.sensors + spare_readings, Temperature(-1))
  next = shape.read(text, 5, edit readings)
  expected = plain_read(row, shape.sensors) else {
    expect next is none
    return
  }

  expect next == 5 + row.find_or_end('\n') + 1
  for sensor, cell in expected { expect readings[sensor] == (cell else no_reading) }
}

test "every expected reading is read exactly, by the shuffle" {
  has_hundredths = each(true, false)
  group = group_of([has_hundredths; group_cells])
  step = if has_hundredths { 1 } else { 10 }
  for first in 0..100_00 by group_cells * step {
    expected = List.filled_by(group_cells, i => Temperature(first + i * step))
    cells = expected.map(reading => {
      "{temperature.format(reading).pad_start(5, '0').first_bytes(cell_bytes(has_hundredths) - 1)},"
    })

    var readings = [Temperature(0); 16]
    slots = group.shuffle(cells.join("").pad_end(64), 0)
    expect faults(slots) == 0
    convert(slots, edit readings)
    expect readings[..group_cells] == expected
  }
}

const usual_row: Str = "21.53,18.5,30.07,44.9,19.25,20.00,21.1,35.5,27.75,26.0,15.12,16.3,17.4"

test "any one wrong byte is noticed, even beside an empty cell" {
  row = usual_row.replace(each("x", "21.53", "44.9", "26.0", "15.12"), "")
  shape = Shape.new(usual_row.split(',').map(cell => cell.size == 5))
  for position in 0..row.size {
    for byte in "\n\r \"+,-./09:\u{7f}".bytes + [0, 0xac, 0xae, 0xb1] {
      var changed = copy row.bytes
      changed[position] = byte
      check_row(shape, changed)
    }
  }
}

test "any cell of a long row may be empty or damaged" {
  cells = List.filled(7, usual_row).join(",").split(',').list()
  shape = Shape.new(cells.map(cell => cell.size == 5))
  replacement = each("", "2x.5", "21,5")
  for place in 0..cells.size {
    var changed = copy cells
    changed[place] = replacement
    check_row(shape, changed.join(","))
  }
}

table Cell | text: Str {
  empty    | ""
  blank    | " "
  digit    | "7"
  whole    | "21"
  tenths   | "18.5"
  full     | "34.56"
  precise  | "21.531"
  hot      | "121.5"
  long     | "21.53125000000000000000000000000000000000000000000000000000000000000000000"
  negative | "-3.5"
  quoted   | `"19.25"`
}

// Most cells are as expected, so that both ways of reading a group meet in one row.
test "a row matches the plain version, whatever was expected" (
  has_hundredths: [Bool; 200],
  size: u8,
  surprises: List<(u8, Cell)>,
) {
  expected = has_hundredths[..1 + size % 200]
  var cells = List.filled_by(expected.size, i => {
    if expected[i] { "{10 + i % 90}.{99 - i % 90}" } else { "{10 + i % 90}.{i % 10}" }
  })

  for (place, cell) in surprises { cells[place % cells.size] = cell.text }
  check_row(Shape.new(expected), "{cells.join(",")}{each("", "\r")}")
}

test "a cell doesn't run on into the next line" {
  check_row(Shape.new([false; 3]), "21.5,{each("", " ", "21.5")}\n{each("", "21.5")},21.5")
}

test "a row has to have exactly the right number of cells" {
  shape = Shape.new([false; 21])
  cell = each("21.5", "21.53", "")
  for count in 1..40 { check_row(shape, List.filled(count, cell).join(",")) }
}
