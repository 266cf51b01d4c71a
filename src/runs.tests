import random
import ./stuck
import ./tiles { tile_rows }

// The lanes repeat their readings more and more often, and the last one never changes. Half of them
// may move just far enough not to flicker.
fn any_series(edit rng: random.Rng, size: Size) -> List<List<Temperature>> {
  List.filled_by(lanes, lane => {
    var reading = Temperature(0)
    List.filled_by(size, _ => {
      if lane < lanes - 1 and rng.below(1 + lane * lane / 8) == 0 {
        reading = Temperature(rng.below(3) * 11 / (2 + lane % 2))
      }

      reading
    })
  })
}

fn runs_of(series: [List<Temperature>], from: Size, to: Size, run: Run) -> Runs {
  var runs = Runs {}, strip: Strip = [[0; lanes]; tile_rows + 1]
  for start in from..to by tile_rows {
    rows = min(tile_rows, to - start)
    for lane, readings in series {
      for number in 0..=rows {
        strip[number][lane] = readings.get(start + number - 1) else 1
      }
    }

    runs.add(strip, rows, run)
  }

  runs
}

test "it matches the plain version, wherever the log is cut" (seed: u64, size: u8, cuts: [u8; 3]) {
  var rng = random.new(seed)
  run = 2 + rng.below(1 + rng.below(100))
  series = any_series(edit rng, size)
  var whole = Runs.new(), from: Size = 0
  for to in cuts.map(cut => Int(min(cut, size))).sorted() + [Int(size)] {
    whole.append(runs_of(series, from, to, run), run)
    from = to
  }

  for lane, readings in series { expect whole.stuck(lane, run) == stuck.find(readings, run) }
}

test "so does one sensor that sticks now and then, among healthy ones" (seed: u64, lane: Lane) {
  var rng = random.new(seed)
  run = 30 + rng.below(40)
  var series = List.filled(lanes, List.filled_by(256, row => Temperature(row)))
  for _ in 0..3 {
    start = rng.below(256)
    series[lane][start..min(start + run - 3 + rng.below(5), 256)].fill(Temperature(-start))
  }

  expect runs_of(series, 0, 256, run).stuck(lane, run) == stuck.find(series[lane], run)
}

test "a stretch that's just long enough is found at any place in a tile" {
  run = each(2, 5, 31, 32, 33, 61)
  size = run - each(0, 1)
  series = List.filled_by(lanes, lane => List.filled_by(128, row => {
    Temperature(if 32 + lane <= row < 32 + lane + size { 500 } else { row })
  }))

  var whole = Runs.new()
  whole.append(runs_of(series, 0, 128, run), run)
  for lane in 0..lanes { expect (whole.stuck(lane, run) is not none) == (size == run) }
}
