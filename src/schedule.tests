import ./periods { Period }

fn at(seconds: Int) -> Moment { Moment.from_seconds(seconds) }

fn periods_of(ends: [(Int, Int)]) -> Periods {
  Periods.new(ends.map(((from, to)) => Period { from: at(from), to: at(to) }))
}

test "rows carry on after periods, worked by hand" {
  skip = periods_of([(0, 99), (130, 140), (145, 150), (161, 169), (175, 185)])
  schedule = Schedule.new(at(100), at(110), skip)
  expect List.filled_by(6, row => schedule.time_of(row).seconds()) == [100, 110, 120, 160, 170, 190]
}

test "a period between the first two rows is refused, even if it covers no row" {
  expect Schedule.new(at(0), at(60), periods_of([each((1, 1), (1, 59), (59, 59))])) fails Refusal {
    ..,
  }
}

test "a period may last to the end of time, however short the interval is" {
  schedule = Schedule.new(at(0), at(0) + 1us, periods_of([(1, 253_402_300_799)]))
  expect schedule.time_of(1_000_000) == at(253_402_300_799) + 1us
  expect schedule.row_at(at(253_402_300_799) + 2us) == 1_000_001
}

type Interval = Int where 1 <= it <= 7
type Second = Int where -20 <= it <= 80
type Length = Int where 0 <= it <= 15

test "each row is due at the first tick after the one before that's in no period" (
  interval: Interval,
  spans: List<(Second, Length)>,
) {
  // The first two rows are kept, and have no period between them.
  ends: List<(Int, Int)> = spans
    .map(((from, length)) => (Int(from), from + length))
    .filter(((from, to)) => to < 0 or from > interval)
  schedule = Schedule.new(at(0), at(interval), periods_of(ends))
  var row = 0
  for second in -30..120 {
    if second >= 0
        and second % interval == 0
        and not ends.any(((from, to)) => from <= second <= to) {
      expect schedule.time_of(row) == at(second) and schedule.row_at(at(second)) == row
      row += 1
    } else {
      expect schedule.row_at(at(second)) is none
    }
  }
}
