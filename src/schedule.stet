// When each kept row of a log is due.
//
// Ticks are the times that are a whole number of intervals after the first kept row, which is at
// tick 0. A row is due at each tick that's in no period. Both ways of reading a log hold every kept
// row to this, so the report can go from a row's number to its true time.
part proofs/schedule

import ./periods { Period, Periods, is_in }
import ./refusal { Refusal }

// From this row until the next leg's, there's a row at every tick.
data Leg { row: Int, tick: Int }

pub type Schedule { start: Moment, pub readonly interval: Duration, legs: List<Leg> }
  claim @interval > 0s and are_in_order(@legs)

// Takes the times of the first two kept rows. The caller knows which line the second is on.
pub fn Schedule.new(start: Moment, second: Moment, skip: Periods) -> Schedule {
  require not skip.has(start), not skip.has(second)
  claim succeeds
    == (start < second and not any period in skip.merged { start < period.from < second })
  claim if succeeds {
    result.start == start and result.interval == second - start and result.avoids(skip.merged)
  }

  if second <= start {
    fail Refusal { message: "the time isn't after the row before" }
  }

  if skip.merged.any(period => start < period.from < second) {
    fail Refusal {
      message: "a period lies between the first two kept rows, which give the interval",
    }
  }

  interval = second - start
  var legs: List<Leg> = [Leg { row: 0, tick: 0 }]
  spec ticks = Ticks { start: start.micros(), interval: interval.micros() }
  for done, period in skip.merged {
    invariant are_in_order(legs) and step_over(legs, ticks, skip.merged[..done])
    invariant legs[legs.size - 1].tick == 0 or every later in skip.merged[done..] {
      ticks.time(legs[legs.size - 1].tick - 1) < later.from.micros()
    }

    // The period has the ticks from `first` up to `end`.
    first = (period.from - start).micros().ceil_div(interval.micros())
    end = (period.to - start).micros().floor_div(interval.micros()) + 1
    if end <= max(first, 0) { continue }

    leg = legs[legs.size - 1]
    if first == leg.tick { _ = legs.pop() }
    legs.push(Leg { row: leg.row + first - leg.tick, tick: end })
  }

  Schedule { start, interval, legs }
}

// Rows are counted from 0.
pub fn Schedule.time_of(self, row: Int) -> Moment {
  require row >= 0
  claim if @due(row) <= last_micros { result.micros() == @due(row) }

  leg = @legs[@legs.partition_point(each => each.row <= row) - 1]
  @start + @interval * (leg.tick + row - leg.row)
}

// Returns none if no row is due at that time.
pub fn Schedule.row_at(self, time: Moment) -> Int? {
  if time < @start { return none }
  tick = (time - @start) / @interval
  leg = @legs[@legs.partition_point(each => each.tick <= tick) - 1]
  row = leg.row + tick - leg.tick
  if @time_of(row) == time { row } else { none }
}

// The first row is due at the start. Each later one is due a whole number of intervals after the
// one before, at the first such time that's in no period.
pub proof fn rows_are_due_in_turn(schedule: Schedule, periods: [Period], row: Int) {
  require schedule.avoids(periods), row >= 0

  spec (tick, next) = (tick_of(schedule.legs, row), tick_of(schedule.legs, row + 1))
  claim if row == 0 { tick == 0 }
  claim tick < next and every later in tick + 1..next + 1 {
    is_in(periods, schedule.ticks().time(later)) == (later < next)
  }

  gaps_are_between_rows(schedule.legs, row)
}
