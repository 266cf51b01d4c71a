// Finds sensors that have stopped changing.
import ./temperature { Temperature }

// In a sparse log, a healthy sensor often repeats itself a few times.
const min_run = 5

// How many equal readings in a row make a sensor stuck.
pub type Run = Int where it >= 2

// The readings from `start` up to `end` are all `reading`.
pub data Stretch { start: Size, end: Size, reading: Temperature }

// The fewest readings whose first and last are `window` apart, but at least `min_run`.
pub spec fn is_run_for(run: Int, window: Duration, interval: Duration) -> Bool {
  run >= min_run
    and (run - 1) * interval.micros() >= window.micros()
    and (run == min_run or (run - 2) * interval.micros() < window.micros())
}

pub fn run_for(window: Duration, interval: Duration) -> Run {
  require interval > 0s
  claim is_run_for(result, window, interval)

  max(window.micros().ceil_div(interval.micros()) + 1, min_run)
}

pub spec fn is_flat(readings: [Temperature], start: Int, end: Int) -> Bool {
  0 <= start < end <= readings.size and every i in start..end { readings[i] == readings[start] }
}

pub spec fn is_stuck(readings: [Temperature], run: Int) -> Bool {
  any start in 0..readings.size { is_flat(readings, start, start + run) }
}

// A stretch is found exactly when the sensor is stuck, and then it's a true one.
pub spec fn is_verdict(found: Stretch?, readings: [Temperature], run: Int) -> Bool {
  stretch = found else return not is_stuck(readings, run)
  is_stuck(readings, run)
    and is_flat(readings, stretch.start, stretch.end)
    and stretch.end - stretch.start >= run
    and stretch.reading == readings[stretch.start]
}

// Returns the first stretch of at least `run` equal readings.
//
// It tries each window from its far end. A change there rules out every window that spans it, so it
// looks at only a few of a healthy sensor's readings.
pub fn find(readings: [Temperature], run: Run) -> Stretch? {
  claim is_verdict(result, readings, run)

  var start: Size = 0
  while start <= readings.size - run {
    // Every window that was skipped has a change in it.
    invariant every earlier in 0..start { not is_flat(readings, earlier, earlier + run) }

    window_end = start + run
    reading = readings[window_end - 1]
    var from = window_end - 1
    while from > start and readings[from - 1] == reading { from -= 1 }

    if from == start {
      size = readings[start..].find_where(later => later != reading) else (readings.size - start)
      return Stretch { start, end: start + size, reading }
    }

    start = from
  }

  none
}
