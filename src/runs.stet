// Finds stuck sensors as the rows go by, for 32 sensors at once. It agrees with `stuck.find`.
part proofs/runs

import masks
import cpu/simd512
import ./strips { Lane, RowCount, Strip, lanes, readings_in }
import ./stuck { Fault, Run, Stretch, Summary, is_flat, is_verdict }
import ./temperature { Temperature, are_extremes }
import ./tiles { tile_rows }

// Stands for a change that hasn't happened.
const no_change = -1

const rows_per_look = 8

// What the sensors did in a part of the log. A change is a row whose reading isn't the one above
// it, and rows are counted from the start of the part.
pub type Runs {
  rows: Size = 0,
  first_reading: [Temperature; lanes] = [0; lanes],  // This is from the row above the part.
  last_reading: [Temperature; lanes] = [0; lanes],
  lowest: [Temperature; lanes] = [temperature.hottest; lanes],
  highest: [Temperature; lanes] = [temperature.coldest; lanes],
  first_change: [Int; lanes] = [no_change; lanes],
  last_change: [Int; lanes] = [no_change; lanes],
  all_changed_since: Int = no_change,  // No last change is earlier than this.
  found: List<(Lane, Stretch)> = [],   // Each lane's first long stretch between two changes.
}

pub spec fn Runs.is_valid(self) -> Bool {
  @all_changed_since >= no_change and every lane in 0..lanes {
    @marks(lane).is_valid(@rows) and @all_changed_since <= @last_change[lane]
  }
}

// The reading above the part's first row.
pub spec fn Runs.above(self, lane: Lane) -> Temperature { @first_reading[lane] }

// The lane is as it would be after these readings, taken one at a time.
pub spec fn Runs.follows(self, lane: Lane, readings: [Temperature], run: Int) -> Bool {
  opaque
  @track(lane) == track_below(@above(lane)).after(readings, run)
    and are_extremes(@lowest[lane], @highest[lane], readings)
}

pub fn Runs.new() -> Runs {
  claim result.is_valid()
  claim every lane in 0..lanes {
    every run: Run { result.follows(lane, [], run) }
  }

  Runs {}
}

// The lane has what it had in `before`, with the strip's rows added.
pub spec fn Runs.extends(
  self,
  before: Runs,
  lane: Lane,
  strip: Strip,
  rows: RowCount,
  run: Int,
) -> Bool {
  opaque
  @track(lane) == Track {
    rows: before.rows + rows,
    first_reading: if before.rows == 0 { strip[0][lane] } else { before.first_reading[lane] },
    last_reading: strip[rows][lane],
    marks: before.marks(lane).through(before.rows, strip, lane, rows, run),
  } and @widens(before, lane, readings_in(strip, lane, rows))
}

pub simd fn Runs.add(edit self, strip: Strip, rows: RowCount, run: Run) {
  proved require @is_valid()
  claim @is_valid() and every lane in 0..lanes { @extends(old self, lane, strip, rows, run) }

  simd512.enable()
  done = @rows
  if @all_changed_since == no_change or done + rows - @all_changed_since >= run {
    @look_for_stretches(strip, rows, run)
  } else {
    prove every k in 0..lanes {
      @marks(k).are_nearly(@marks(k).through(done, strip, k, rows, run), @last_change[k])
    } by {
      short_repeats_find_nothing(@marks(k), done, strip, k, rows, run, rows)
    }
  }

  // Go back until each lane has changed, which in a healthy one is only a few rows.
  var latest = [i16(no_change); lanes], end: Int = rows
  while end > 0 {
    for back in 1..rows_per_look + 1 {
      invariant has_changes_from(latest, strip, rows, max(end - back + 1, 0))

      row = max(end - back, 0)
      for k in 0..lanes {
        latest[k] = if strip[row][k] == strip[rows][k] {
          latest[k]
        } else {
          max(latest[k], i16(row))
        }
      }
    }

    end = max(end - rows_per_look, 0)
    if masks.bitmask_x32(k => latest[k] == no_change) == 0 {
      @all_changed_since = done + end
      break
    }
  }

  prove every k in 0..lanes { latest[k] == latest_change(strip, k, rows) }
  for k in 0..lanes {
    @last_change[k] = if latest[k] == no_change { @last_change[k] } else { done + latest[k] }
  }

  @widen_ranges(strip, rows)
  if done == 0 { @first_reading = strip[0] }
  @last_reading = strip[rows]
  @rows += rows
}

inline fn Runs.widen_ranges(edit self, strip: Strip, rows: RowCount) {
  claim self == Runs { ..old self, lowest: @lowest, highest: @highest }
  claim every k in 0..lanes { @widens(old self, k, readings_in(strip, k, rows)) }

  var lowest = copy @lowest, highest = copy @highest
  for row in 1..rows + 1 {
    for k in 0..lanes { lowest[k] = min(lowest[k], strip[row][k]) }
    for k in 0..lanes { highest[k] = max(highest[k], strip[row][k]) }
  }

  (@lowest, @highest) = (lowest, highest)
}

simd fn Runs.look_for_stretches(edit self, strip: Strip, rows: RowCount, run: Run) {
  proved require @is_valid()
  claim @keeps_the_rest(old self)
  claim every k in 0..lanes {
    @marks(k)
      .are_nearly((old self).marks(k).through(@rows, strip, k, rows, run), (old @last_change)[k])
  }

  simd512.enable()
  var repeats = [i16(0); lanes], most_repeats = [i16(0); lanes]
  for number in 1..rows + 1 {
    invariant every k in 0..lanes {
      repeats[k] == number - 2 - latest_change(strip, k, number - 1)
    }

    invariant every k in 0..lanes {
      every row in 0..number { row - 1 - latest_change(strip, k, row) <= most_repeats[k] }
    }

    for k in 0..lanes {
      repeats[k] = if strip[number][k] == strip[number - 1][k] { repeats[k] + 1 } else { 0 }
    }

    for k in 0..lanes { most_repeats[k] = max(most_repeats[k], repeats[k]) }
  }

  // Only a lane's first change, or one that may end a long stretch, needs a closer look.
  done = @rows
  changed = masks.bitmask_x32(k => repeats[k] != rows)
  is_first = masks.bitmask_x32(k => @last_change[k] == no_change)
  may_be_long = masks.bitmask_x32(k => done - @last_change[k] + most_repeats[k] >= run)
  var doubtful = u64(changed & (is_first | may_be_long))

  prove every k in 0..lanes {
    has_bit(doubtful, k)
      or @marks(k).are_nearly(@marks(k).through(done, strip, k, rows, run), @last_change[k])
  } by {
    if repeats[k] != rows and not has_bit(doubtful, k) {
      short_repeats_find_nothing(@marks(k), done, strip, k, rows, run, most_repeats[k])
    }
  }

  while doubtful != 0 {
    invariant every k in 0..lanes {
      was = (old self).marks(k)
      if has_bit(doubtful, k) {
        @marks(k) == was
      } else {
        @marks(k).are_nearly(was.through(done, strip, k, rows, run), was.last_change)
      }
    }

    @follow(masks.first_set_bit(doubtful), strip, rows, run)
    doubtful = masks.clear_first_set_bit(doubtful)
  }
}

fn Runs.follow(edit self, lane: Lane, strip: Strip, rows: RowCount, run: Run) {
  claim @only_marked(old self, lane)
  claim @marks(lane) == (old self).marks(lane).through(@rows, strip, lane, rows, run)

  for number in 1..rows + 1 {
    before = strip[number - 1][lane]
    if strip[number][lane] != before { @change(lane, @rows + number - 1, before, run) }
  }
}

fn Runs.change(edit self, lane: Lane, row: Size, before: Temperature, run: Run) {
  claim @only_marked(old self, lane)
    and @marks(lane) == (old self).marks(lane).changed(row, before, run)

  start = @last_change[lane]
  if start == no_change {
    @first_change[lane] = row
  } else if row - start >= run {
    @note(lane, Stretch { start, end: row, reading: before })
  }

  @last_change[lane] = row
}

fn Runs.note(edit self, lane: Lane, stretch: Stretch) {
  spec was = (old self).marks(lane)
  claim @only_marked(old self, lane)
  claim @marks(lane) == Marks { ..was, found: was.found else as_found(stretch) }

  if not @found.any(entry => entry.0 == lane) { @found.push((lane, stretch)) }
}

// The lane has what it had in `before`, and then what it has in `later`.
pub spec fn Runs.joins(self, before: Runs, later: Runs, lane: Lane, run: Int) -> Bool {
  opaque
  if later.rows == 0 {
    return @track(lane) == before.track(lane) and @widens(before, lane, [])
  }

  first_reading = if before.rows == 0 { later.above(lane) } else { before.above(lane) }
  @track(lane) == Track { ..before.track(lane).joined(later.track(lane), run), first_reading }
    and @lowest[lane] == min(before.lowest[lane], later.lowest[lane])
    and @highest[lane] == max(before.highest[lane], later.highest[lane])
}

// Adds the part of the log that comes next.
pub fn Runs.append(edit self, later: Runs, run: Run) {
  proved require @is_valid() and later.is_valid()
  claim @is_valid() and every lane in 0..lanes { @joins(old self, later, lane, run) }

  if later.rows == 0 { return }
  if @rows == 0 { @first_reading = later.first_reading }
  spec start = self
  for lane in 0..lanes {
    invariant every k in 0..lanes {
      @marks(k)
        == if k < lane { start.track(k).bridged(later.track(k), run) } else { start.marks(k) }
    }

    if later.first_change[lane] == no_change { continue }
    @change(lane, @rows + later.first_change[lane], later.first_reading[lane], run)
    @last_change[lane] = @rows + later.last_change[lane]
  }

  spec bridged = self
  for done, (lane, stretch) in later.found {
    invariant every k in 0..lanes {
      was = bridged.marks(k)
      @marks(k)
        == Marks { ..was, found: was.found else shifted(found_in(later.found[..done], k), @rows) }
    }

    @note(lane, Stretch { ..stretch, start: @rows + stretch.start, end: @rows + stretch.end })
  }

  for k in 0..lanes { @lowest[k] = min(@lowest[k], later.lowest[k]) }
  for k in 0..lanes { @highest[k] = max(@highest[k], later.highest[k]) }
  @last_reading = later.last_reading
  @rows += later.rows
}

pub spec fn Runs.finds(self, lane: Lane, run: Run, found: Fault?) -> Bool {
  opaque
  found == @summary(lane, run).fault(run)
}

// How the sensor is stuck, if this part is the whole log.
pub fn Runs.stuck(self, lane: Lane, run: Run) -> Fault? {
  claim @finds(lane, run, result)

  @summary(lane, run).fault(run)
}

fn Runs.summary(self, lane: Lane, run: Run) -> Summary {
  Summary {
    rows: @rows,
    stretch: @first_stretch(lane, run),
    lowest: @lowest[lane],
    highest: @highest[lane],
  }
}

// The first stretch of at least `run` equal readings.
fn Runs.first_stretch(self, lane: Lane, run: Run) -> Stretch? {
  claim @track(lane).stuck(run) == if result is some(stretch) { as_found(stretch) } else { none }

  head_end = if @first_change[lane] == no_change { @rows } else { @first_change[lane] }
  if head_end >= run {
    return Stretch { start: 0, end: head_end, reading: @first_reading[lane] }
  }

  if @found.find_where(entry => entry.0 == lane) is some(at) { return @found[at].1 }

  tail_start = max(@last_change[lane], 0)
  if @rows - tail_start < run { return none }
  Stretch { start: tail_start, end: @rows, reading: @last_reading[lane] }
}
