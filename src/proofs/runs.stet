// A plain model of one lane, which takes a reading at a time. The vector code is proved to follow
// it, and it's proved to find a sensor stuck exactly when it is.
part of runs

spec data Found { start: Int, end: Int, reading: Temperature }

spec data Marks {
  first_change: Int = no_change,
  last_change: Int = no_change,
  found: Found? = none,
}

spec data Track {
  rows: Int = 0,
  first_reading: Temperature,
  last_reading: Temperature,
  marks: Marks = Marks {},
}

spec fn Marks.is_valid(self, rows: Int) -> Bool {
  no_change <= @first_change <= @last_change < rows
    and (@first_change == no_change) == (@last_change == no_change)
}

spec fn Marks.changed(self, row: Int, before: Temperature, run: Int) -> Marks {
  if @last_change == no_change { return Marks { ..self, first_change: row, last_change: row } }
  if @found is not none or row - @last_change < run { return Marks { ..self, last_change: row } }
  Marks {
    ..self,
    last_change: row,
    found: Found { start: @last_change, end: row, reading: before },
  }
}

spec fn Track.step(self, reading: Temperature, run: Int) -> Track {
  marks = if reading == @last_reading { @marks } else { @marks.changed(@rows, @last_reading, run) }
  Track { ..self, rows: @rows + 1, last_reading: reading, marks }
}

spec fn Track.after(self, readings: [Temperature], run: Int) -> Track {
  claim result.rows == @rows + readings.size and result.first_reading == @first_reading
  claim result.last_reading == (readings.last() else @last_reading)
  claim if @marks.is_valid(@rows) { result.marks.is_valid(result.rows) }

  last = readings.last() else return self
  @after(readings[..readings.size - 1], run).step(last, run)
}

spec fn track_below(above: Temperature) -> Track {
  Track { first_reading: above, last_reading: above }
}

spec fn as_found(stretch: Stretch) -> Found {
  Found { start: stretch.start, end: stretch.end, reading: stretch.reading }
}

spec fn found_in(entries: [(Lane, Stretch)], lane: Int) -> Found? {
  claim (result is none) == every entry in entries { entry.0 != lane }

  (owner, stretch) = entries.last() else return none
  earlier = found_in(entries[..entries.size - 1], lane)
  if earlier is not none or owner != lane { return earlier }
  as_found(stretch)
}

spec fn Runs.marks(self, lane: Lane) -> Marks {
  Marks {
    first_change: @first_change[lane],
    last_change: @last_change[lane],
    found: found_in(@found, lane),
  }
}

spec fn Runs.track(self, lane: Lane) -> Track {
  Track {
    rows: @rows,
    first_reading: @first_reading[lane],
    last_reading: @last_reading[lane],
    marks: @marks(lane),
  }
}

// Only the marks have changed, and only in this lane.
spec fn Runs.only_marked(self, before: Runs, lane: Int) -> Bool {
  @keeps_the_rest(before)
    and every other in 0..lanes { other == lane or @marks(other) == before.marks(other) }
}

spec fn Runs.keeps_the_rest(self, before: Runs) -> Bool {
  @rows == before.rows
    and @first_reading == before.first_reading
    and @last_reading == before.last_reading
    and @lowest == before.lowest
    and @highest == before.highest
    and @all_changed_since == before.all_changed_since
}

// Adding a tile.

// The lane's range is the one in `before`, widened just enough to take in these readings.
spec fn Runs.widens(self, before: Runs, lane: Lane, readings: [Temperature]) -> Bool {
  (lowest, highest) = (@lowest[lane], @highest[lane])
  (lowest <= before.lowest[lane] and before.highest[lane] <= highest)
    and (every each in readings { lowest <= each <= highest })
    and (lowest == before.lowest[lane] or readings.has(lowest))
    and (highest == before.highest[lane] or readings.has(highest))
}

// The last change in a strip's first `count` rows, counted from zero.
spec fn latest_change(strip: Strip, lane: Lane, count: Int) -> Int {
  require 0 <= count <= tile_rows
  claim no_change <= result < count
  claim every row in result + 1..count { strip[row][lane] == strip[count][lane] }
  claim result == no_change or strip[result][lane] != strip[count][lane]

  if count == 0 { return no_change }
  if strip[count][lane] != strip[count - 1][lane] {
    count - 1
  } else {
    latest_change(strip, lane, count - 1)
  }
}

// `latest` has each lane's last change, if that's at `from` or later.
spec fn has_changes_from(latest: [i16; lanes], strip: Strip, rows: RowCount, from: Int) -> Bool {
  every k in 0..lanes {
    latest[k]
      == if latest_change(strip, k, rows) >= from {
        latest_change(strip, k, rows)
      } else {
        no_change
      }
  }
}

// The marks after a strip's first `count` rows, if `done` rows came before it.
spec fn Marks.through(self, done: Size, strip: Strip, lane: Lane, count: Int, run: Int) -> Marks {
  require 0 <= count <= tile_rows

  spec latest = latest_change(strip, lane, count)
  claim if latest == no_change { result == self } else { result.last_change == done + latest }
  claim if @is_valid(done) { result.is_valid(done + count) }

  if count == 0 { return self }
  (earlier, before) = (@through(done, strip, lane, count - 1, run), strip[count - 1][lane])
  if strip[count][lane] == before {
    earlier
  } else {
    earlier.changed(done + count - 1, before, run)
  }
}

// These have all that's in the others, but may be behind with the last change.
spec fn Marks.are_nearly(self, others: Marks, old_change: Int) -> Bool {
  @first_change == others.first_change
    and @found == others.found
    and (@last_change == others.last_change or @last_change == old_change)
}

proof fn short_repeats_find_nothing(
  marks: Marks,
  done: Size,
  strip: Strip,
  lane: Lane,
  count: Int,
  run: Int,
  most: Int,
) {
  require 0 <= count <= tile_rows,
    0 <= marks.last_change < done,
    done - marks.last_change + most < run
  require every row in 0..count { row - 1 - latest_change(strip, lane, row) <= most }
  claim marks.are_nearly(marks.through(done, strip, lane, count, run), marks.last_change)

  if count > 0 {
    short_repeats_find_nothing(marks, done, strip, lane, count - 1, run, most)
  }
}

proof fn a_strip_is_its_readings(
  track: Track,
  done: Size,
  strip: Strip,
  lane: Lane,
  count: Int,
  run: Int,
) {
  require 0 <= count <= tile_rows, track.rows == done, track.last_reading == strip[0][lane]
  claim track.after(readings_in(strip, lane, count), run).marks
    == track.marks.through(done, strip, lane, count, run)

  if count > 0 {
    a_strip_is_its_readings(track, done, strip, lane, count - 1, run)
    prove readings_in(strip, lane, count)[..count - 1] == readings_in(strip, lane, count - 1)
  }
}

proof fn readings_add_up(track: Track, first: [Temperature], second: [Temperature], run: Int) {
  claim track.after(first + second, run) == track.after(first, run).after(second, run)

  if second.size > 0 {
    readings_add_up(track, first, second[..second.size - 1], run)
  }
}

// A lane that took a strip still follows its sensor, if the strip's top row was its last reading.
pub proof fn adding_follows(
  before: Runs,
  after: Runs,
  lane: Lane,
  readings: [Temperature],
  strip: Strip,
  rows: RowCount,
  run: Int,
) {
  require before.follows(lane, readings, run), after.extends(before, lane, strip, rows, run)
  require readings.size == 0 or readings.last() == strip[0][lane]
  claim after.follows(lane, readings + readings_in(strip, lane, rows), run)
  claim after.above(lane) == if readings.size == 0 { strip[0][lane] } else { before.above(lane) }

  start = track_below(after.above(lane))
  a_strip_is_its_readings(start.after(readings, run), before.rows, strip, lane, rows, run)
}

// Joining two parts.

spec fn shifted(found: Found?, rows: Int) -> Found? {
  stretch = found else return none
  Found { ..stretch, start: rows + stretch.start, end: rows + stretch.end }
}

// The marks once a later part's changes are added, but not yet its stretches.
spec fn Track.bridged(self, later: Track, run: Int) -> Marks {
  if later.marks.first_change == no_change { return @marks }
  marks = @marks.changed(@rows + later.marks.first_change, later.first_reading, run)
  Marks { ..marks, last_change: @rows + later.marks.last_change }
}

spec fn Track.joined(self, later: Track, run: Int) -> Track {
  marks = @bridged(later, run)
  Track {
    ..self,
    rows: @rows + later.rows,
    last_reading: later.last_reading,
    marks: Marks { ..marks, found: marks.found else shifted(later.marks.found, @rows) },
  }
}

proof fn joining_is_reading_on(track: Track, readings: [Temperature], run: Int) {
  require track.rows >= 0

  spec later = track_below(track.last_reading).after(readings, run)
  claim track.joined(later, run) == track.after(readings, run)
  claim if later.marks.first_change == no_change {
    later.last_reading == track.last_reading and later.marks.found is none
  }

  if readings.size > 0 {
    joining_is_reading_on(track, readings[..readings.size - 1], run)
  }
}

// A lane follows its sensor through two parts, if the second began below the first one's last row.
pub proof fn appending_follows(
  before: Runs,
  later: Runs,
  after: Runs,
  lane: Lane,
  first: [Temperature],
  second: [Temperature],
  run: Int,
) {
  require before.follows(lane, first, run), later.follows(lane, second, run)
  require after.joins(before, later, lane, run)
  require first.size == 0 or second.size == 0 or first.last() == later.above(lane)
  claim after.follows(lane, first + second, run)
  claim first.size + second.size == 0
    or after.above(lane) == if first.size == 0 { later.above(lane) } else { before.above(lane) }

  start = track_below(after.above(lane))
  joining_is_reading_on(start.after(first, run), second, run)
  readings_add_up(start, first, second, run)
}

// Reading off the answer.

spec fn Track.head_end(self) -> Int {
  if @marks.first_change == no_change { @rows } else { @marks.first_change }
}

spec fn Track.tail_start(self) -> Int { max(@marks.last_change, 0) }

// What `Runs.first_stretch` returns.
spec fn Track.stuck(self, run: Int) -> Found? {
  if @head_end() >= run {
    return Found { start: 0, end: @head_end(), reading: @first_reading }
  }

  if @marks.found is not none or @rows - @tail_start() < run { return @marks.found }
  Found { start: @tail_start(), end: @rows, reading: @last_reading }
}

// The track is right about the first of these readings, as many as it has had.
spec fn Track.describes(self, readings: [Temperature], run: Int) -> Bool {
  opaque
  0 <= @rows <= readings.size
    and @marks.is_valid(@rows)
    and (@marks.last_change != no_change or @last_reading == @first_reading)
    and (every i in 0..@head_end() { readings[i] == @first_reading })
    and (every i in @tail_start()..@rows { readings[i] == @last_reading })
    and if @marks.found is some(found) {
      is_flat(readings, found.start, found.end)
        and found.end - found.start >= run
        and readings[found.start] == found.reading
    } else {
      @head_end() >= run
        or every start in 0..@tail_start() { not is_flat(readings, start, start + run) }
    }
}

proof fn the_model_is_right(above: Temperature, readings: [Temperature], count: Int, run: Int) {
  require 0 <= count <= readings.size, run >= 2
  claim track_below(above).after(readings[..count], run).describes(readings, run)

  if count > 0 { the_model_is_right(above, readings, count - 1, run) }
}

pub proof fn findings_are_right(
  runs: Runs,
  lane: Lane,
  readings: [Temperature],
  run: Run,
  found: Fault?,
) {
  require runs.follows(lane, readings, run), runs.finds(lane, run, found)
  claim is_verdict(found, readings, run)

  the_model_is_right(runs.above(lane), readings, readings.size, run)
  summary = runs.summary(lane, run)
  if summary.stretch is some(stretch) { prove is_flat(readings, stretch.start, stretch.end) }
}
