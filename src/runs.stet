// Finds stuck sensors as the rows go by, for 32 sensors at once. It agrees with `stuck.find`.
import masks
import cpu/simd512
import ./strips { Lane, RowCount, Strip, lanes }
import ./stuck { Run, Stretch }
import ./temperature { Temperature }

// Stands for a change that hasn't happened.
const no_change = -1

const rows_per_look = 8

// What the sensors did in a part of the log. A change is a row whose reading isn't the one above
// it, and rows are counted from the start of the part.
pub type Runs {
  rows: Size = 0,
  first_reading: [Temperature; lanes] = [0; lanes],  // This is from the row above the part.
  last_reading: [Temperature; lanes] = [0; lanes],
  first_change: [Int; lanes] = [no_change; lanes],
  last_change: [Int; lanes] = [no_change; lanes],
  all_changed_since: Int = no_change,  // No last change is earlier than this.
  found: List<(Lane, Stretch)> = [],   // Each lane's first long stretch between two changes.
}

pub fn Runs.new() -> Runs { Runs {} }

pub simd fn Runs.add(edit self, strip: Strip, rows: RowCount, run: Run) {
  simd512.enable()
  done = @rows
  if @all_changed_since == no_change or done + rows - @all_changed_since >= run {
    @look_for_stretches(strip, rows, run)
  }

  // Go back until each lane has changed, which in a healthy one is only a few rows.
  var latest = [i16(no_change); lanes], end: Int = rows
  while end > 0 {
    for back in 1..=rows_per_look {
      row = max(end - back, 0)
      for k in 0..lanes {
        latest[k] = if strip[row][k] == strip[rows][k] {
          latest[k]
        } else {
          max(latest[k], i16(row))
        }
      }
    }

    end = max(end - rows_per_look, 0)
    if masks.bitmask_x32(k => latest[k] == no_change) == 0 {
      @all_changed_since = done + end
      break
    }
  }

  for k in 0..lanes {
    @last_change[k] = if latest[k] == no_change { @last_change[k] } else { done + latest[k] }
  }

  if done == 0 { @first_reading = strip[0] }
  @last_reading = strip[rows]
  @rows += rows
}

simd fn Runs.look_for_stretches(edit self, strip: Strip, rows: RowCount, run: Run) {
  simd512.enable()
  var repeats = [i16(0); lanes], most_repeats = [i16(0); lanes]
  for number in 1..=rows {
    for k in 0..lanes {
      repeats[k] = if strip[number][k] == strip[number - 1][k] { repeats[k] + 1 } else { 0 }
    }

    for k in 0..lanes { most_repeats[k] = max(most_repeats[k], repeats[k]) }
  }

  // Only a lane's first change, or one that may end a long stretch, needs a closer look.
  done = @rows
  changed = masks.bitmask_x32(k => repeats[k] != rows)
  is_first = masks.bitmask_x32(k => @last_change[k] == no_change)
  may_be_long = masks.bitmask_x32(k => done - @last_change[k] + most_repeats[k] >= run)
  var doubtful = u64(changed & (is_first | may_be_long))
  while doubtful != 0 {
    @follow(masks.first_set_bit(doubtful), strip, rows, run)
    doubtful = masks.clear_first_set_bit(doubtful)
  }
}

fn Runs.follow(edit self, lane: Lane, strip: Strip, rows: RowCount, run: Run) {
  for number in 1..=rows {
    before = strip[number - 1][lane]
    if strip[number][lane] != before { @change(lane, @rows + number - 1, before, run) }
  }
}

fn Runs.change(edit self, lane: Lane, row: Size, before: Temperature, run: Run) {
  start = @last_change[lane]
  if start == no_change {
    @first_change[lane] = row
  } else if row - start >= run {
    @note(lane, Stretch { start, end: row, reading: before })
  }

  @last_change[lane] = row
}

fn Runs.note(edit self, lane: Lane, stretch: Stretch) {
  if not @found.any(entry => entry.0 == lane) { @found.push((lane, stretch)) }
}

// Adds the part of the log that comes next.
pub fn Runs.append(edit self, later: Runs, run: Run) {
  if later.rows == 0 { return }
  if @rows == 0 { @first_reading = later.first_reading }
  for lane in 0..lanes {
    if later.first_change[lane] == no_change { continue }
    @change(lane, @rows + later.first_change[lane], later.first_reading[lane], run)
    @last_change[lane] = @rows + later.last_change[lane]
  }

  for (lane, stretch) in later.found {
    @note(lane, Stretch { ..stretch, start: @rows + stretch.start, end: @rows + stretch.end })
  }

  @last_reading = later.last_reading
  @rows += later.rows
}

// The first stretch of at least `run` equal readings, if this part is the whole log.
pub fn Runs.stuck(self, lane: Lane, run: Run) -> Stretch? {
  head_end = if @first_change[lane] == no_change { @rows } else { @first_change[lane] }
  if head_end >= run {
    return Stretch { start: 0, end: head_end, reading: @first_reading[lane] }
  }

  if @found.first_where(entry => entry.0 == lane) is some((_, stretch)) { return stretch }
  tail_start = max(@last_change[lane], 0)
  if @rows - tail_start < run { return none }
  Stretch { start: tail_start, end: @rows, reading: @last_reading[lane] }
}
