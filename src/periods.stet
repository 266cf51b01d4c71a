// The periods whose rows are set aside.
import csv
import ./refusal { Refusal }
import ./timestamp

// A period includes both ends.
pub data Period { from: Moment, to: Moment } where from <= to

pub type Periods {
  pub readonly count: Size? = none,  // How many were listed. This is none if there was no list.
  pub readonly merged: List<Period> = [],
}
  claim are_apart(@merged)

pub const no_list = Periods {}

spec fn are_apart(periods: [Period]) -> Bool {
  every j in 0..periods.size {
    every i in 0..j { periods[i].to < periods[j].from }
  }
}

// The time is in microseconds since 1970.
pub spec fn is_in(periods: [Period], time: Int) -> Bool {
  any period in periods { period.from.micros() <= time <= period.to.micros() }
}

// The periods may come in any order, and overlap.
pub fn Periods.new(listed: [Period]) -> Periods {
  claim result.count == listed.size
  claim every time: Int { is_in(result.merged, time) == is_in(listed, time) }

  in_order = listed.sorted_by(period => period.from)
  var merged = List<Period>()
  for done, period in in_order {
    invariant every time: Int { is_in(merged, time) == is_in(in_order[..done], time) }

    if merged.last() is some(last) and period.from <= last.to {
      spec before = merged
      merged[merged.size - 1] = Period { from: last.from, to: max(last.to, period.to) }
      proof widening_adds_the_period(before, merged, period)
    } else {
      merged.push(period)
    }
  }

  Periods { count: listed.size, merged }
}

proof fn widening_adds_the_period(before: [Period], after: [Period], period: Period) {
  require before.size > 0

  spec (kept, last) = (before[..before.size - 1], before[before.size - 1])

  require last.from <= period.from <= last.to
  require after == kept + [Period { from: last.from, to: max(last.to, period.to) }]

  claim every time: Int {
    is_in(after, time) == (is_in(before, time) or is_in([period], time))
  }
}

pub fn Periods.has(self, time: Moment) -> Bool {
  claim result == is_in(@merged, time.micros())

  @merged.get(@merged.partition_point(period => period.to < time)) is some(next)
    and next.from <= time
}

// Whether a line of a log starts with a time that's in a period, whatever else it holds.
pub fn Periods.sets_aside(self, line: [u8]) -> Bool {
  not @merged.is_empty() and timestamp.parse(line.cut(',').0) is some(time) and @has(time)
}

// Reads a CSV file that has the columns `from` and `to`. The others may have any names at all.
pub fn parse(text: Str) -> Periods {
  var reader = csv.reader(text, ','), listed = List<Period>()
  {
    names: List<Text> = if next_line(edit reader) {
      reader.row.map(name => name.trim())
    } else {
      []
    }

    (some(from), some(to)) = (column(names, "from"), column(names, "to")) else fail Refusal {
      line: reader.line,
      message: "expected the columns from and to, once each",
    }

    while next_line(edit reader) {
      (cells, line) = (reader.row, reader.line)
      if cells.size != names.size {
        fail Refusal { line, message: "expected {names.size} cells, but there are {cells.size}" }
      }

      listed.push(parse_period(cells[from], cells[to], line))
    }
  } catch csv.ParseError(e) {
    fail Refusal { line: e.line, message: "{e.kind.message()}" }
  }

  Periods.new(listed)
}

// Reads the next row, which has to be one line. CSV would take two stray quotes, such as ditto
// marks, and all the lines between them as one cell.
fn next_line(edit reader: csv.Reader) -> Bool {
  if not reader.next() { return false }
  if reader.row.any(cell => cell.has('\n') or cell.has('\r')) {
    fail Refusal {
      line: reader.line,
      message: "a quoted cell has a line break in it, which could hide a period",
    }
  }

  true
}

fn column(names: [Text], name: Str) -> Size? {
  if names.count(each => each == name) == 1 { names.find(name) } else { none }
}

fn parse_period(from_cell: Str, to_cell: Str, line: Int) -> Period {
  from = timestamp.parse(from_cell) else fail timestamp.refusal(line)
  to = timestamp.parse(to_cell) else fail timestamp.refusal(line)
  if to < from { fail Refusal { line, message: "to is before from" } }
  Period { from, to }
}
