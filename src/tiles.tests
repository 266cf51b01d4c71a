import system { FakeDisk }
import ./sources { open_source, with_source }

with Fs, Disk, FileInfo, FileControl = FakeDisk.new()

const header = "time,supply,A.inlet,A.exhaust\n"

fn rows_in(source: Source, edit reader: Reader, from: Size, to: Size) -> List<List<Temperature>> {
  var rows = List<List<Temperature>>()
  span = reader.read(source, from, to, tile => {
    for number in 1..=tile.rows { rows.push(copy tile.row(number)[..3]) }
  })

  expect span.rows == rows.size
  rows
}

test "each row is read once, wherever the file is cut and however little is read at a time" {
  read_bytes = each(2, 7, 30, 1000)
  text = "{header}0,18,21.5,31\n\n60,,22.5,32\r\n\r\n120,19,   23.5   ,\n180,,,\n\n"
  with_source(text, 3, source => {
    for cut in source.start..=source.end {
      var first = Reader.new(3, read_bytes), second = Reader.new(3, read_bytes)
      second.look_back(source, cut, 16)
      rows = rows_in(source, edit first, source.start, cut)
      expect second.last_row() == first.last_row()
      expect rows + rows_in(source, edit second, cut, source.end) == [
        [18_00, 21_50, 31_00],
        [18_00, 22_50, 32_00],
        [19_00, 23_50, 32_00],
        [19_00, 23_50, 32_00],
      ]
    }
  })
}

test "an empty cell repeats the reading in the tile before, and a silent sensor is listed" {
  rows = List.filled_by(100, i => "{i + 1},{i + 1},{if i == 10 { "7" } else { "" }},\n")
  with_source("{header}0,1,2,3\n{rows.join("")}", 3, source => {
    var reader = Reader.new(3, 100)
    reader.set_last_row([1_00, 2_00, 3_00])
    expect reader.read(source, source.start + 1, source.end, _ => {})
      == Span { first_row: 1, rows: 100, empty_cells: 199, silent: [2] }
    expect reader.last_row() == [100_00, 7_00, 3_00]
  })
}

test "zeros in the first rows don't change how wide the cells are expected to be" {
  with_source("{header}0,18.5,21.5,31.25\n1,-0.00,0.000,0\n", 3, source => {
    expect source.shape == Shape.new([false, false, true])
  })
}

test "every sensor with no reading is found, and none of the padding" (places: List<u8>, size: u8) {
  var row = List.filled(256 + row_padding, Temperature(1)), empty: List<Size> = [7]
  for place in places { row[place] = no_reading }
  row[size..].fill(no_reading)
  find_empty(row, size, edit empty)
  expect empty
    == List.filled_by(size, sensor => Size(sensor)).filter(sensor => row[sensor] == no_reading)
}

test "a damaged or uneven row is noticed" {
  last =
    each("9,1,2,3\n", "8,1,2\n", "8,1,2,3,4\n", "8,1,x,3\n", "x,1,2,3\n", "8\n", "8,1,2,3", " \n")
  with_source("{header}{List.filled_by(8, i => "{i},1,2,3\n").join("")}{last}", 3, source => {
    var reader = Reader.new(3, 16)
    expect reader.read(source, source.start, source.end, _ => {}) fails Damaged {}
  })
}

test "a log that starts badly isn't opened" {
  rows = each(
    "",
    "0,1,2,3\n",
    "0,1,,3\n1,1,2,3\n",
    "0,1,2,0.0\n1,1,2,3\n",
    "1,1,2,3\n1,1,2,3\n",
    "0,1,2\n1,1,2\n",
  )
  io.save("log.csv", "{header}{rows}")
  file = io.open("log.csv")
  expect open_source(file, 3) is none
}
