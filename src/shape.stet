// Reads a row's readings ten at a time, by expecting each cell to be as wide as it usually is.
//
// A sensor writes a fixed number of decimal places, so one shuffle can pick the digits of ten cells
// out of 64 bytes. Every byte of those cells is checked, and if one isn't as expected, the group is
// split at its commas instead.
import masks
import cpu/simd512
import ./cells { no_reading, parse_cell }
import ./scanner
import ./temperature { Temperature }

const group_cells = 10

// This many groups in a row share their bounds checks.
const stride = 8

// The kernel leaves the text in the second-level cache.
const prefetch_bytes = 1024

// Vectors may reach this far past the end of the text's last row, and of a row's readings.
pub const spare_bytes = stride * 64
pub const spare_readings = 16

// A shuffled group has four digits for each cell, and then each cell's point and comma.
const digit_slots = 4 * group_cells
const tens_and_ones = place_values()

fn place_values() -> [i8; 64] {
  var values = [i8(1); 64]
  for slot in 0..64 by 2 { values[slot] = 10 }
  values
}

// Each slot takes the byte at `source`, less `lowest`. That has to leave a digit, or past
// `digit_slots`, zero.
type Group { source: [u8; 64], lowest: [u8; 64] }

type GroupBytes = u8 where it <= 6 * group_cells

// The last sensor is in no group, since no comma follows it.
pub type Shape { pub readonly sensors: Size, groups: List<Group>, group_bytes: List<GroupBytes> }
  where sensors > 0 and groups.size == group_bytes.size

// Says, for each sensor, whether to expect 21.53 or 21.5. That only affects the speed.
pub fn Shape.new(has_hundredths: [Bool]) -> Shape {
  require not has_hundredths.is_empty()

  var groups = List<Group>(), group_bytes = List<GroupBytes>()
  for cells in has_hundredths[..has_hundredths.size - 1].chunks(group_cells) {
    groups.push(group_of(cells))
    group_bytes.push(GroupBytes(cells.sum(cell_bytes)))
  }

  Shape { sensors: has_hundredths.size, groups, group_bytes }
}

fn cell_bytes(has_hundredths: Bool) -> Int {
  if has_hundredths { 6 } else { 5 }
}

fn group_of(has_hundredths: [Bool]) -> Group {
  // Slots that aren't needed check the first cell's point again.
  var group = Group { source: [2; 64], lowest: ['.'; 64] }, at = 0
  for cell, is_long in has_hundredths {
    group.expect_byte(4 * cell, at, '0')
    group.expect_byte(4 * cell + 1, at + 1, '0')
    group.expect_byte(4 * cell + 2, at + 3, '0')

    // With no hundredths, the point stands in for a zero.
    if is_long {
      group.expect_byte(4 * cell + 3, at + 4, '0')
    } else {
      group.expect_byte(4 * cell + 3, at + 2, '.')
    }

    group.expect_byte(digit_slots + 2 * cell, at + 2, '.')
    at += cell_bytes(is_long)
    group.expect_byte(digit_slots + 2 * cell + 1, at - 1, ',')
  }

  group
}

fn Group.expect_byte(edit self, slot: Size, source: Int, lowest: u8) {
  @source[slot] = u8(source)
  @lowest[slot] = lowest
}

// Reads the cells that begin at `start`, and returns where the next line does. Returns none unless
// there's a reading or an empty cell for each sensor. An empty cell is read as `no_reading`, which
// the caller has to fill in.
pub simd fn Shape.read(self, text: [u8], start: Size, edit readings: [Temperature]) -> Size? {
  require readings.size >= @sensors + spare_readings

  simd512.enable()
  var at = start, index: Size = 0
  while index < @groups.size {
    if index + stride <= @groups.size {
      (groups, sizes) = (@groups[index..index + stride], @group_bytes[index..index + stride])
      bytes = text[at..at + spare_bytes]
      first = index * group_cells
      edit out = readings[first..first + (stride - 1) * group_cells + 16]
      var done: Size = 0, used: Size = 0
      for i in 0..stride {
        text.prefetch(at + prefetch_bytes + 64 * i)
        slots = groups[i].shuffle(bytes[used..used + 64], 0)
        if faults(slots) != 0 { break }
        convert(slots, edit out[i * group_cells..i * group_cells + 16])
        used += sizes[i]
        done = i + 1
      }

      (at, index) = (at + used, index + done)
      if done == stride { continue }
    }

    at = try @read_group(index, text, at, edit readings)
    index += 1
  }

  read_cell(text, at, '\n', @sensors - 1, edit readings)
}

// Reads a group that may not be as expected, and returns where the next one begins.
inline fn Shape.read_group(
  self,
  index: Size,
  text: [u8],
  start: Size,
  edit readings: [Temperature],
) -> Size? {
  group = @groups[index]
  first = index * group_cells
  end = min(first + group_cells, @sensors - 1)
  bytes = text[start..start + 64]
  var slots = group.shuffle(bytes, 0), size: Size = @group_bytes[index]

  // The likeliest surprise is one empty cell, which moves the cells after it. It gets digits of 0.
  cell = faults(slots).trailing_zeros() / 4
  if cell < end - first {
    (from, comma) = (group.source[4 * cell], group.source[digit_slots + 2 * cell + 1])
    if bytes[from] == ',' {
      moved = group.shuffle(bytes, comma - from)
      for k in 0..64 {
        slots[k] = if group.source[k] < from {
          slots[k]
        } else if group.source[k] > comma {
          moved[k]
        } else {
          0
        }
      }

      size -= comma - from
    }
  }

  if faults(slots) != 0 { return read_cells(text, start, first, end, edit readings) }

  convert(slots, edit readings[first..first + 16])
  start + size
}

// Takes each byte from `earlier` places before the one where it's expected.
inline fn Group.shuffle(self, bytes: [u8], earlier: u8) -> [u8; 64] {
  require bytes.size == 64

  var window = [u8(0); 64], slots = [u8(0); 64]
  for k in 0..64 { window[k] = bytes[k] }
  for k in 0..64 {
    slots[k] = window[Int((@source[k] -% earlier) & 63)] -% @lowest[k]
  }

  slots
}

// Has a bit for each slot that isn't as expected.
inline fn faults(slots: [u8; 64]) -> u64 {
  masks.bitmask_x64(k => slots[k] > if k < digit_slots { 9 } else { 0 })
}

inline fn convert(slots: [u8; 64], edit readings: [Temperature]) {
  require readings.size == 16

  // The clamp never acts. It's what x86's instruction does, and lets the compiler choose that.
  var pairs = [i16(0); 32], values = [i32(0); 16]
  for k in 0..32 {
    tens = i32(slots[2 * k]) * i32(tens_and_ones[2 * k])
    ones = i32(slots[2 * k + 1]) * i32(tens_and_ones[2 * k + 1])
    pairs[k] = i16((tens + ones).clamp(-32_768, 32_767))
  }

  for k in 0..16 { values[k] = i32(pairs[2 * k]) * 100 + i32(pairs[2 * k + 1]) }
  for k in 0..16 { readings[k] = Temperature(values[k]) }
}

// Reads a group whose cells aren't as expected. Most of them are still likely to be usual ones.
simd fn read_cells(
  text: [u8],
  start: Size,
  first: Size,
  end: Size,
  edit readings: [Temperature],
) -> Size? {
  require first < end <= first + group_cells

  simd512.enable()
  bytes = text[start..start + 64 + 16]
  var commas = masks.bitmask_x64(k => bytes[k] == ','), at: Size = 0
  count = min(end - first, commas.count_ones())
  var starts = [Size(0); 16], words = [u64(0); 16], values = [i16(0); 16]
  for k in 0..=group_cells {
    starts[k] = at
    words[k] = bytes.load_le64(at)
    at = commas.trailing_zeros() + 1
    commas = masks.clear_first_set_bit(commas)
  }

  for k in 0..16 { values[k] = scanner.usual_value(words[k]) }
  edit group = readings[first..first + 16]
  for k in 0..16 { group[k] = Temperature.of(values[k]) else 0 }

  // Each zero that stands for an unusual cell is replaced, here or by a later group.
  var others = u64(masks.bitmask_x16(k => values[k] == scanner.unusual))
  while others.trailing_zeros() < count {
    cell = others.trailing_zeros()
    if not store(bytes[starts[cell]..starts[cell + 1] - 1], first + cell, edit readings) {
      return none
    }

    others = masks.clear_first_set_bit(others)
  }

  // Long cells may have pushed the last ones out of the 64 bytes.
  var next = start + starts[count]
  for sensor in first + count..end { next = try read_cell(text, next, ',', sensor, edit readings) }

  next
}

// `ending` has to follow the cell. Returns the position after that.
fn read_cell(
  text: [u8],
  start: Size,
  ending: u8,
  sensor: Size,
  edit readings: [Temperature],
) -> Size? {
  end = start + try text[start..].find_where(byte => byte == ',' or byte == '\n')
  if text[end] != ending or not store(text[start..end], sensor, edit readings) { return none }

  end + 1
}

// Reads a cell of any form. Returns false if it's neither a reading nor empty, or runs past its
// line.
inline fn store(cell: [u8], sensor: Size, edit readings: [Temperature]) -> Bool {
  if cell.is_empty() {
    readings[sensor] = no_reading
  } else if temperature.parse(cell) is some(reading) {
    readings[sensor] = reading
  } else if cell.has('\n') {
    return false
  } else {
    readings[sensor] = parse_cell(cell) else return false
  }

  true
}
