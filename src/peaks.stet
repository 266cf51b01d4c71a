// Finds each rack's highest lift, and the first row that has it, for 32 racks at once.
import cpu/simd512
import ./air { Air, is_peak }
import ./strips { Lane, Strips, lanes }

type Lift = i16 where it >= 0

// Rows are counted from the start of a part of the log. A lift below zero counts as zero.
pub type Peaks {
  rows: Size = 0,
  pub readonly lift: [Lift; lanes] = [0; lanes],
  pub readonly row: [Size; lanes] = [0; lanes],
}

pub spec fn Peaks.follows(self, lane: Lane, moments: [Air]) -> Bool {
  opaque

  claim if result { is_peak(@lift[lane], @row[lane], moments) }

  @rows == moments.size and is_peak(@lift[lane], @row[lane], moments)
}

pub fn Peaks.new() -> Peaks {
  claim every lane in 0..lanes { result.follows(lane, []) }

  Peaks {}
}

// The peaks of one tile.
pub simd fn Peaks.of(strips: Strips) -> Peaks {
  claim every lane in 0..lanes { result.follows(lane, strips.moments(lane)) }

  simd512.enable()
  var highest = [Lift(0); lanes], first = [u16(0); lanes]
  for row in 0..strips.rows {
    invariant every k in 0..lanes { is_peak(highest[k], first[k], strips.first(row, k)) }

    var lift = [i16(0); lanes]
    for k in 0..lanes {
      lift[k] = strips.inlet[row + 1][k] - strips.supply[row + 1][k]
    }

    for k in 0..lanes {
      first[k] = if lift[k] > highest[k] { u16(row) } else { first[k] }
    }

    for k in 0..lanes { highest[k] = max(highest[k], lift[k]) }
  }

  var peaks = Peaks { rows: strips.rows, lift: highest }
  for k in 0..lanes { peaks.row[k] = first[k] }
  peaks
}

// The lane has the higher of the two peaks, and the earlier one of a tie.
pub spec fn Peaks.joins(self, before: Peaks, later: Peaks, lane: Lane) -> Bool {
  is_higher = later.lift[lane] > before.lift[lane]
  @rows == before.rows + later.rows
    and @lift[lane] == max(before.lift[lane], later.lift[lane])
    and @row[lane] == if is_higher { before.rows + later.row[lane] } else { before.row[lane] }
}

// Adds the part of the log that comes next.
pub fn Peaks.append(edit self, later: Peaks) {
  claim every lane in 0..lanes { @joins(old self, later, lane) }

  for k in 0..lanes {
    if later.lift[k] > @lift[k] { (@lift[k], @row[k]) = (later.lift[k], @rows + later.row[k]) }
  }

  @rows += later.rows
}
