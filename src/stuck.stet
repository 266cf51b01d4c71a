// Finds sensors that have stopped changing, or that only flicker.
import ./temperature { Temperature, are_extremes }

// In a sparse log, a healthy sensor often repeats itself a few times.
const min_run = 5

// A sensor is stuck if all of its readings are this close, in hundredths of a degree.
const max_flicker = 10

// How many equal readings in a row make a sensor stuck.
pub type Run = Int where it >= 2

// The readings from `start` up to `end` are all `reading`.
pub data Stretch { start: Size, end: Size, reading: Temperature }

// How a sensor is stuck. One that's frozen for a stretch isn't also said to flicker.
pub type Fault =
  | frozen(Stretch)
  | flickering(lowest: Temperature, highest: Temperature)  // This is for the whole log.

// The fewest readings whose first and last are `window` apart, but at least `min_run`.
pub spec fn is_run_for(run: Int, window: Duration, interval: Duration) -> Bool {
  run >= min_run
    and (run - 1) * interval.micros() >= window.micros()
    and (run == min_run or (run - 2) * interval.micros() < window.micros())
}

pub fn run_for(window: Duration, interval: Duration) -> Run {
  require interval > 0s
  claim is_run_for(result, window, interval)

  max(window.micros().ceil_div(interval.micros()) + 1, min_run)
}

pub spec fn is_flat(readings: [Temperature], start: Int, end: Int) -> Bool {
  0 <= start < end <= readings.size and every i in start..end { readings[i] == readings[start] }
}

spec fn is_frozen(readings: [Temperature], run: Int) -> Bool {
  any start in 0..readings.size { is_flat(readings, start, start + run) }
}

// This has its own 0.10, so that a slip in `max_flicker` would be caught.
spec fn only_flickers(readings: [Temperature], run: Int) -> Bool {
  readings.size >= run and every a in readings {
    every b in readings { a - b <= 10 }
  }
}

pub spec fn is_stuck(readings: [Temperature], run: Int) -> Bool {
  is_frozen(readings, run) or only_flickers(readings, run)
}

// A stretch is found exactly when the sensor is frozen, and then it's a true one.
spec fn is_stretch_of(found: Stretch?, readings: [Temperature], run: Int) -> Bool {
  stretch = found else return not is_frozen(readings, run)
  is_frozen(readings, run)
    and is_flat(readings, stretch.start, stretch.end)
    and stretch.end - stretch.start >= run
    and stretch.reading == readings[stretch.start]
}

// A fault is found exactly when the sensor is stuck, and then it's a true one.
pub spec fn is_verdict(found: Fault?, readings: [Temperature], run: Int) -> Bool {
  opaque

  claim if result { (found is not none) == is_stuck(readings, run) }

  fault = found else return not is_stuck(readings, run)
  match fault {
    :frozen(stretch) => is_stretch_of(stretch, readings, run)
    :flickering(lowest, highest) => only_flickers(readings, run)
      and not is_frozen(readings, run)
      and readings.has(lowest)
      and readings.has(highest)
      and every reading in readings { lowest <= reading <= highest }
  }
}

// All that it takes to judge a sensor, however its log was read.
pub data Summary { rows: Size, stretch: Stretch?, lowest: Temperature, highest: Temperature }

pub fn Summary.fault(self, run: Run) -> Fault? {
  if @stretch is some(stretch) { return :frozen(stretch) }
  if @rows >= run and @highest - @lowest <= max_flicker { return :flickering(@lowest, @highest) }
  none
}

pub fn find(readings: [Temperature], run: Run) -> Fault? {
  claim is_verdict(result, readings, run)

  (lowest, highest) = extremes(readings)
  Summary { rows: readings.size, stretch: first_stretch(readings, run), lowest, highest }.fault(run)
}

simd fn extremes(readings: [Temperature]) -> (Temperature, Temperature) {
  claim are_extremes(result.0, result.1, readings)

  var lowest: Temperature = temperature.hottest, highest: Temperature = temperature.coldest
  for reading in readings {
    lowest = min(lowest, reading)
    highest = max(highest, reading)
  }

  (lowest, highest)
}

// Returns the first stretch of at least `run` equal readings.
//
// It tries each window from its far end. A change there rules out every window that spans it, so it
// looks at only a few of a healthy sensor's readings.
fn first_stretch(readings: [Temperature], run: Run) -> Stretch? {
  claim is_stretch_of(result, readings, run)

  var start: Size = 0
  while start <= readings.size - run {
    // Every window that was skipped has a change in it.
    invariant every earlier in 0..start { not is_flat(readings, earlier, earlier + run) }

    window_end = start + run
    reading = readings[window_end - 1]
    var from = window_end - 1
    while from > start and readings[from - 1] == reading { from -= 1 }

    if from == start {
      size = readings[start..].find_where(later => later != reading) else (readings.size - start)
      return Stretch { start, end: start + size, reading }
    }

    start = from
  }

  none
}
