// Why a schedule's legs have just the ticks that are in no period.
part of schedule

// A Moment can't be later than this, which is long after the year 9999.
const last_micros = 1 << 59

// These are in microseconds.
spec data Ticks { start: Int, interval: Int }

spec fn Ticks.time(self, tick: Int) -> Int { @start + @interval * tick }

spec fn Schedule.ticks(self) -> Ticks {
  Ticks { start: @start.micros(), interval: @interval.micros() }
}

spec fn Schedule.due(self, row: Int) -> Int { @ticks().time(tick_of(@legs, row)) }

spec fn Schedule.avoids(self, periods: [Period]) -> Bool { step_over(@legs, @ticks(), periods) }

// The tick after a leg's last.
spec fn end_of(leg: Leg, next: Leg) -> Int { leg.tick + next.row - leg.row }

spec fn are_in_order(legs: [Leg]) -> Bool {
  legs.first() == Leg { row: 0, tick: 0 } and every j in 0..legs.size {
    every i in 0..j {
      legs[i].row < legs[j].row and end_of(legs[i], legs[j]) < legs[j].tick
    }
  }
}

// The position of the last leg that starts by this row.
spec fn leg_of(legs: [Leg], row: Int) -> Int {
  claim -1 <= result < legs.size and (result == -1 or legs[result].row <= row)
  claim every i in result + 1..legs.size { row < legs[i].row }

  last = legs.last() else return -1
  if last.row <= row { legs.size - 1 } else { leg_of(legs[..legs.size - 1], row) }
}

spec fn tick_of(legs: [Leg], row: Int) -> Int {
  leg = legs.get(leg_of(legs, row)) else return row
  leg.tick + row - leg.row
}

proof fn gaps_are_between_rows(legs: [Leg], row: Int) {
  require are_in_order(legs), row >= 0

  spec (tick, next) = (tick_of(legs, row), tick_of(legs, row + 1))
  claim 0 <= tick < next
    and every later in tick + 1..next + 1 { is_in_gap(legs, later) == (later < next) }
}

// The tick is between two legs.
spec fn is_in_gap(legs: [Leg], tick: Int) -> Bool {
  any i in 1..legs.size { end_of(legs[i - 1], legs[i]) <= tick < legs[i].tick }
}

spec fn step_over(legs: [Leg], ticks: Ticks, periods: [Period]) -> Bool {
  every tick: Int {
    if tick >= 0 { is_in_gap(legs, tick) == is_in(periods, ticks.time(tick)) }
  }
}
