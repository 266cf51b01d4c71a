fn plain_find(readings: [Temperature], run: Int) -> Stretch? {
  for start, reading in readings {
    var end = start
    while end < readings.size and readings[end] == reading { end += 1 }
    if end - start >= run { return Stretch { start, end, reading } }
  }

  none
}

test "every short series of two values matches the plain version" {
  for size in 0..=10 {
    for bits in 0..1 << size {
      readings = List.filled_by(size, i => Temperature(20_00 + (bits >> i) % 2))
      for run in 2..=6 {
        expect first_stretch(readings, run) == plain_find(readings, run)
      }
    }
  }
}

test "the whole of the first stretch is reported" {
  expect find([1, 2, 2, 3, 3, 3, 3, 4, 4, 4], 3)
    == :frozen(Stretch { start: 3, end: 7, reading: 3 })
}

test "a sensor flickers if it stays within 0.10 for enough rows" {
  expect find([-5, 5, -5, 1, 5], 5) == :flickering(-5, 5)
  expect find([-5, 5, -5, 1, 6], 5) is none and find([-5, 5, -5, 1], 5) is none
  expect find([150_00, -50_00, 150_00, -50_00, 150_00], 5) is none and find([], 5) is none
}

test "a run spans the whole window" { expect run_for(1h, 1m) == 61 and run_for(1h, 7m) == 10 }

test "a sparse log still needs five equal readings" { expect run_for(1h, each(15m, 1h, 24h)) == 5 }
