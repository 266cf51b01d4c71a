// Finds a kept row in a log's file, past any number of rows that are set aside.
//
// It reads only times. A line with a bad one counts as kept, so that the sweep will notice it.
import cores
import io
import ./periods { Periods }

const steps_per_core = 16
const long_step_bytes = 1 << 20

// Returns where the first kept row begins. A line ending has to come before `start`. Rows can be
// out of place, so every line is looked at, by cores that each take `step_bytes` at a time.
pub fn first(file: io.File, start: Size, skip: Periods, step_bytes: Size) -> Size? {
  require step_bytes > 0

  end = file.size()

  // It's nearly always in the first step.
  var from = start, steps = 1
  while from < end {
    starts = List.filled_by(steps, step => from + step * step_bytes).filter(at => at < end)
    found = cores.map(starts, at => {
      var lines = Lines.new(file, at, min(at + step_bytes, end))
      lines.next_kept(skip)
    })

    if found.filter_map(at => at).first() is some(at) { return at }
    from += steps * step_bytes
    steps = steps_per_core * cores.count()
  }

  none
}

// Returns where the last kept row begins, of those that begin from `from` up to `to`. It goes back
// in steps, which grow from `step_bytes`.
pub fn last(file: io.File, from: Size, to: Size, skip: Periods, step_bytes: Size) -> Size? {
  require step_bytes > 0

  var end = to, step = step_bytes, found: Size? = none
  while found is none and end > from {
    start = max(end - step, from)
    var lines = Lines.new(file, start, end)
    while lines.next_kept(skip) is some(at) { found = at }

    end = start
    if step < long_step_bytes { step *= 2 }
  }

  found
}

// The lines that begin before `to`.
type Lines { input: io.Reader, to: Size }

fn Lines.new(file: io.File, from: Size, to: Size) -> Lines {
  // The byte before `from` shows whether a line begins there.
  var ahead = file.reader(from - 1, to - from + 1)
  _ = ahead.read_until('\n')
  Lines { input: file.reader(ahead.position()), to }
}

// Returns where the next kept row begins.
fn Lines.next_kept(edit self, skip: Periods) -> Size? {
  while @input.position() < @to {
    at = @input.position()
    line = try @input.read_until('\n')
    if not line.is_empty() and line != "\r" and not skip.sets_aside(line) { return at }
  }

  none
}
