// Surveys a log's file on all cores without keeping its readings, nearly always in one pass.
//
// That takes two kinds of guess: where each rack's gain will be, and the readings just above each
// part of the file. Both are checked once the pass is over. If one was wrong, the pass has found
// the right answer, and the file is read again with that.
import cores
import io
import ./hall { Choices, Survey }
import ./log { Extent }
import ./passes
import ./racks { Layout, Rack }
import ./sample
import ./strips { Strips }
import ./tally { Changes, Setup, Tally }
import ./temperature { Temperature }
import ./tiles { Damaged, Reader, Source, Span }

// These only affect the speed and the memory.
pub data Sizes {
  read_bytes: Size where it > 0 = 1 << 18,
  min_part_bytes: Size where it > 0 = 1 << 20,
  min_part_rows: Size = 512,
  max_rows_back: Size = 128,
}

// The second pass has the right readings above each part, so the third has the right gains.
const max_passes = 3

// Returns what `hall.survey` would. Returns none if the log is damaged, or keeps being rewritten.
pub fn survey(file: io.File, listed: [Rack], choices: Choices, sizes: Sizes = Sizes {}) -> Survey? {
  var input = file.reader()
  layout = log.read_header(edit input, listed)
  source = try tiles.open(file, edit input, layout.names.size)
  sweep(source, layout, listed, choices, sizes) catch Damaged(_) { none }
}

fn sweep(
  source: Source,
  layout: Layout,
  listed: [Rack],
  choices: Choices,
  sizes: Sizes,
) -> Survey? {
  policy = choices.policy(source.interval)
  var brackets = sample.brackets(source, layout), parts = parts_of(source, sizes)
  for _ in 0..max_passes {
    setup = Setup { layout, listed, policy, brackets }
    (pass, totals) = read_parts(source, setup, parts, sizes)
    if pass.is_seamless and totals.diagnoses(setup, pass.changes) is some(diagnoses) {
      supply = totals.supply_air(setup, pass.changes)
      return Survey.new(pass.extent, policy, supply, listed, diagnoses)
    }

    brackets = totals.exact_brackets(setup)
    for i, edit part in parts { part.above = pass.rows_above[i] }
  }

  none
}

// The rows that begin from `from` up to `to`, and the row above them if that's known.
type Part { from: Size, to: Size, above: List<Temperature>? = none }

// The parts get smaller, so that there are few of them and yet the cores finish together.
fn parts_of(source: Source, sizes: Sizes) -> List<Part> {
  even_share = (source.end - source.start).ceil_div(cores.count())
  min_bytes = max(sizes.min_part_bytes, min(sizes.min_part_rows * source.row_bytes, even_share))
  var parts = List<Part>(), from = source.start
  while from < source.end {
    to = min(from + max((source.end - from) * 2 / (3 * cores.count()), min_bytes), source.end)
    parts.push(Part { from, to })
    from = to
  }

  parts
}

// A core carries these from part to part.
type Worker { reader: Reader, tally: Tally }

// The workers that no core is using.
type Bench { workers: List<Worker> = [] }

fn Bench.borrow(edit self) -> Worker? { @workers.pop() }

fn Bench.give_back(edit self, take worker: Worker) { @workers.push(worker) }

locked port Idle = Bench { borrow, give_back }

// What a part held, if `above` really was the row above it.
type Findings {
  above: List<Temperature>,
  last_row: List<Temperature>,
  span: Span,
  changes: Changes,
}

fn read_part(source: Source, setup: Setup, part: Part, sizes: Sizes) -> Findings {
  var worker = Idle.borrow() else Worker {
    reader: Reader.new(setup.layout.names.size, sizes.read_bytes),
    tally: Tally.new(setup),
  }

  if part.above is some(row) {
    worker.reader.set_last_row(row)
  } else {
    worker.reader.look_back(source, part.from, sizes.max_rows_back)
  }

  above = copy worker.reader.last_row()
  var changes = Changes.new(setup), strips = Strips {}
  span = worker.reader.read(source, part.from, part.to, tile => {
    worker.tally.add(setup, tile, edit changes, edit strips)
  })

  last_row = copy worker.reader.last_row()
  Idle.give_back(worker)
  Findings { above, last_row, span, changes }
}

// The parts so far. What was tallied only counts if each was seamless with the one before, but the
// rows are the true ones either way.
type Pass {
  extent: Extent,
  changes: Changes,
  is_seamless: Bool = true,
  rows_above: List<List<Temperature>> = [],
  last_row: List<Temperature>,
}

fn read_parts(source: Source, setup: Setup, parts: [Part], sizes: Sizes) -> (Pass, Tally) {
  start = Pass {
    extent: Extent { start: source.first_time, interval: source.interval, rows: 0, empty_cells: 0 },
    changes: Changes.new(setup),
    last_row: List.filled(setup.layout.names.size, Temperature(0)),
  }

  with Idle = Bench {} {
    pass = cores.fold(
      parts,
      :in_order,
      start,
      part => read_part(source, setup, part, sizes),
      (edit so_far, take found) => so_far.append(setup, found),
    )

    var first = Idle.borrow() else panic("a log has a part")
    while Idle.borrow() is some(worker) { first.tally.merge(setup, worker.tally) }
    (pass, first.tally)
  }
}

fn Pass.append(edit self, setup: Setup, take found: Findings) {
  @rows_above.push(@last_row)
  first_time = found.span.first_time else return
  if first_time != @extent.time_of(@extent.rows) { fail Damaged {} }
  if @extent.rows > 0 and found.above != @last_row { @is_seamless = false }
  @extent.rows += found.span.rows
  if @extent.rows > passes.max_readings { fail Damaged {} }
  @extent.empty_cells += found.span.empty_cells

  for sensor in found.span.silent { found.last_row[sensor] = @last_row[sensor] }
  @last_row = found.last_row
  @changes.append(setup, found.changes)
}
