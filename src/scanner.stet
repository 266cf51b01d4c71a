// Splits a row of a log into cells, and reads the usual ones with SIMD.
//
// Nearly every reading in a data hall has two digits and up to two decimal places. The caller reads
// any other cell in the plain way.
import masks

// Stands for a cell that isn't of the form 21, 21.5 or 21.53. It's not a valid temperature.
pub const unusual: i16 = -32_768

// Scratch space, which is reused for each row. Cell 0 is the time, and the rest are readings.
pub type Scanner {
  padded: List<u8>,  // The row, a comma to end its last cell, and zeros for loads past the end.
  ends: List<Size>,  // Where each cell ends.
  words: List<u64>,  // The first eight bytes of each reading.
  values: List<i16>,
}

pub fn Scanner.new(sensors: Size) -> Scanner {
  Scanner {
    padded: [],
    ends: List.filled(sensors + 1 + 64, Size(0)),
    words: List.filled(sensors, u64(0)),
    values: List.filled(sensors, unusual),
  }
}

// Returns false unless the row has a time and a cell for each sensor.
pub fn Scanner.scan(edit self, row: [u8]) -> Bool {
  @padded.clear()
  @padded.extend(row)
  @padded.push(',')
  @padded.grow_by(63, 0)
  if find_commas(@padded, edit @ends) != @values.size + 1 { return false }
  convert(@padded, @ends, edit @words, edit @values)
  true
}

// Each sensor's reading in the row that was scanned, or `unusual`.
pub fn Scanner.readings(self) -> [i16] { @values }

pub fn Scanner.cell(self, index: Size) -> [u8] {
  @padded[if index == 0 { 0 } else { @ends[index - 1] + 1 }..@ends[index]]
}

// Returns the number of commas in whole blocks of 64 bytes, or none if `ends` runs short of room.
simd fn find_commas(text: [u8], edit ends: [Size]) -> Size? {
  var count: Size = 0, at: Size = 0
  while at + 64 <= text.size {
    if count + 64 > ends.size { return none }
    var commas = masks.bitmask_x64(k => text[at + k] == ',')
    found = commas.count_ones()

    // Writing a fixed number of positions avoids a branch that can't be predicted. The next block
    // overwrites the spare ones.
    for k in 0..12 {
      ends[count + k] = at + commas.trailing_zeros()
      commas = masks.clear_first_set_bit(commas)
    }

    for k in 12..found {
      ends[count + k] = at + commas.trailing_zeros()
      commas = masks.clear_first_set_bit(commas)
    }

    count += found
    at += 64
  }

  count
}

simd fn convert(text: [u8], ends: [Size], edit words: [u64], edit values: [i16]) {
  require ends.size > values.size, words.size == values.size

  for i in 0..words.size { words[i] = text.load_le64(ends[i] + 1) }
  for i in 0..values.size { values[i] = usual_value(words[i]) }
}

// Reads the cell at the start of eight bytes, with no branches.
pub inline fn usual_value(word: u64) -> i16 {
  low = u32.wrap(word)
  high = u32.wrap(word >> 32)
  tens = (low & 0xff) -% '0'
  ones = ((low >> 8) & 0xff) -% '0'
  point = (low >> 16) & 0xff
  no_places = point == ','
  one_place = (high & 0xff) == ','
  two_places = ((high >> 8) & 0xff) == ','
  tenths = if no_places { 0 } else { (low >> 24) -% '0' }
  hundredths = if no_places | one_place { 0 } else { (high & 0xff) -% '0' }
  has_shape = no_places | ((point == '.') & (one_place | two_places))
  has_digits = max(max(tens, ones), max(tenths, hundredths)) <= 9
  value = tens *% 1000 +% ones *% 100 +% tenths *% 10 +% hundredths
  if has_shape & has_digits { i16.wrap(value) } else { unusual }
}
