// Surveys a log's file on all cores without keeping its readings, nearly always in one pass.
//
// That takes two kinds of guess: where each rack's gain will be, and the readings just above each
// part of the file. Both are checked once the pass is over. If one was wrong, the pass has found
// the right answer, and the file is read again with that.
part proofs/sweep

import cores
import io
import ./excerpt { Row }
import ./extent { Extent }
import ./hall { Choices, Survey, Surveyed }
import ./kept
import ./log_header
import ./passes
import ./periods { Periods }
import ./racks { Layout, Rack }
import ./rules
import ./sample
import ./strips { Strips }
import ./tally { History, Setup, Tally }
import ./temperature { Temperature }
import ./tiles { Cursor, Damaged, Reader, Source, Span }

// These only affect the speed and the memory.
pub data Sizes {
  read_bytes: Size where it > 0 = 1 << 18,
  min_part_bytes: Size where it > 0 = 1 << 20,
  min_part_rows: Size = 512,
  max_rows_back: Size = 128,
}

// The second pass has the right readings above each part, so the third has the right gains.
const max_passes = 3

// Returns what `hall.survey` would. Returns none if the log is damaged, or keeps being rewritten.
pub fn survey(
  file: io.File,
  listed: [Rack],
  skip: Periods,
  choices: Choices,
  sizes: Sizes = Sizes {},
) -> Surveyed? {
  claim if succeeds and result is some(found) { found.keeps_the_rules(listed, choices) }

  var input = file.reader()
  layout = log_header.read(edit input, listed).layout
  var rows = file.reader(try kept.first(file, input.position(), skip, sizes.min_part_bytes))
  source = try tiles.open(file, edit rows, layout.names.size, skip)
  sweep(source, layout, listed, choices, sizes) catch Damaged(_) { none }
}

fn sweep(
  source: Source,
  layout: Layout,
  listed: [Rack],
  choices: Choices,
  sizes: Sizes,
) -> Surveyed? {
  proved require layout.is_for(listed)
  claim if succeeds and result is some(found) { found.keeps_the_rules(listed, choices) }

  policy = choices.policy(source.schedule.interval)
  var brackets = sample.brackets(source, layout), parts = parts_of(source, sizes)
  for _ in 0..max_passes {
    setup = Setup { layout, listed, policy, brackets }
    (pass, totals) = read_parts(source, setup, parts, sizes)
    if pass.is_seamless and totals.diagnoses(setup, pass.history) is some(diagnoses) {
      supply = totals.supply_air(setup, pass.history)
      surveyed = Survey.new(pass.extent, policy, supply, listed, diagnoses)
      spec readings = pass.history.table(setup)
      proof {
        rules.layout_finds_columns(readings, pass.extent.rows, layout, listed)
        rules.parts_make_a_survey(surveyed, diagnoses, readings, listed, choices)
      }

      return Surveyed { survey: surveyed, log: proof_only(readings) }
    }

    brackets = totals.exact_brackets(setup)
    for i, edit part in parts { part.above = pass.rows_above[i] }
  }

  none
}

// The rows that begin from `from` up to `to`, and the kept row above them if that's known. No kept
// row begins between `look_back_from` and `from`.
type Part { from: Size, to: Size, look_back_from: Size, above: List<Temperature>? = none }

// The parts get smaller, so that there are few of them and yet the cores finish together.
fn parts_of(source: Source, sizes: Sizes) -> List<Part> {
  even_share = (source.end - source.start).ceil_div(cores.count())
  min_bytes = max(sizes.min_part_bytes, min(sizes.min_part_rows * source.row_bytes, even_share))
  var parts = List<Part>(), from = source.start
  while from < source.end {
    to = min(from + max((source.end - from) * 2 / (3 * cores.count()), min_bytes), source.end)
    parts.push(Part { from, to, look_back_from: from })
    from = to
  }

  if not source.skip.merged.is_empty() { look_past_periods(source, edit parts) }
  parts
}

// A period may span many parts, so each core searches just one at a time for its last kept row.
fn look_past_periods(source: Source, edit parts: [Part]) {
  last_rows = cores.map(parts, part => {
    kept.last(source.file, part.from, part.to, source.skip, source.row_bytes)
  })

  var look_back_from = source.start
  for i, edit part in parts {
    part.look_back_from = look_back_from
    if last_rows[i] is some(at) { look_back_from = at + 1 }
  }
}

// Numbers the parts for the cores, each of which takes the next as soon as it's free.
type Counter { next: Size = 0 }

fn Counter.draw(edit self) -> Size {
  @next += 1
  @next - 1
}

locked port Unread = Counter { draw }

// What a part held, if `above` really was the row above it.
type Findings { from: Size, to: Size, above: Row, last_row: Row, span: Span, history: History }

// The parts that a core read, and one tally of them all.
type Share { tally: Tally, parts: List<Findings> = [] }

// A core carries its buffers and its tally from part to part.
fn read_share(source: Source, setup: Setup, parts: [Part], sizes: Sizes) -> Share {
  claim if succeeds { result.is_sound(setup) }

  var reader = Reader.new(setup.layout.names.size, sizes.read_bytes)
  var share = Share { tally: Tally.new(setup) }
  loop {
    part = parts.get(Unread.draw()) else return share
    if part.above is some(row) {
      reader.set_last_row(row)
    } else {
      reader.look_back(source, part.look_back_from, sizes.max_rows_back)
    }

    found = read_part(source, setup, part, edit reader, edit share.tally)
    share.parts.push(found)
  }
}

// `reader` has to have the row that's taken to be above the part.
fn read_part(
  source: Source,
  setup: Setup,
  part: Part,
  edit reader: Reader,
  edit totals: Tally,
) -> Findings {
  proved require reader.sensors == setup.layout.names.size and totals.covers(setup, totals.seen)
  claim reader.sensors == old reader.sensors

  // It reads the range that it reports, until there are no more rows.
  claim if succeeds { Cursor.new(_, result.from, result.to) called }
  claim if succeeds { last Reader.next_tile returned false }
  claim if succeeds {
    result.are_sound(setup)
      and totals.seen == old totals.seen + result.history.seen.rows
      and totals.covers(setup, totals.seen)
  }

  above = copy reader.last_row()
  var cursor = Cursor.new(source, part.from, part.to)
  var history = History.new(setup), strips = Strips {}
  while reader.next_tile(source, edit cursor) {
    invariant reader.latest() == (history.seen.rows.last() else above)

    totals.add(setup, reader.tile, edit history, edit strips)
  }

  last_row = copy reader.last_row()
  Findings { from: part.from, to: part.to, above, last_row, span: cursor.span, history }
}

// The parts so far. What was tallied only counts if each was seamless with the one before, but the
// rows are the true ones either way.
type Pass {
  extent: Extent,
  history: History,
  is_seamless: Bool = true,
  rows_above: List<Row> = [],
  last_row: Row,
}

fn read_parts(source: Source, setup: Setup, parts: [Part], sizes: Sizes) -> (Pass, Tally) {
  claim if succeeds {
    (pass, totals) = result
    pass.extent.schedule == source.schedule
      and pass.extent.rows >= 2
      and if pass.is_seamless {
        pass.has(setup, pass.history.seen.rows) and totals.covers(setup, pass.history.seen.rows)
      }
  }

  busy_cores = List.filled_by(min(cores.count(), parts.size), core => core)
  shares = with Unread = Counter {} {
    cores.map(busy_cores, _ => read_share(source, setup, parts, sizes))
  }

  Share { tally: totals, parts: found } = merged(setup, shares)
  spec unsorted = found
  var in_order = take found
  in_order.sort_by(part => part.from)
  pass = joined(source, setup, in_order)
  proof {
    sorting_keeps_the_rows(unsorted, in_order)
    tally.order_is_ignored(totals, setup, rows_in(unsorted), rows_in(in_order))
  }

  (pass, totals)
}

fn merged(setup: Setup, take shares: List<Share>) -> Share {
  proved require every share in shares { share.is_sound(setup) }
  claim result.is_sound(setup)

  var whole = shares.pop() else panic("a log has a part")
  while shares.pop() is some(share) {
    whole.tally.merge(setup, share.tally)
    whole.parts.append(share.parts)
  }

  whole
}

// Each byte of the file's rows is in just one part. A proof can't see what the lock hands out, so
// this is checked on every run.
fn are_whole(source: Source, parts: [Findings]) -> Bool {
  parts.first()?.from == source.start
    and parts.last()?.to == source.end
    and every i in 1..parts.size { parts[i].from == parts[i - 1].to }
}

fn joined(source: Source, setup: Setup, parts: [Findings]) -> Pass {
  require are_whole(source, parts)
  proved require every found in parts { found.are_sound(setup) }
  claim if succeeds {
    result.has(setup, rows_in(parts))
      and result.extent.schedule == source.schedule
      and result.extent.rows >= 2
  }

  var pass = Pass {
    extent: Extent {
      schedule: source.schedule,
      rows: 0,
      empty_cells: 0,
      periods: source.skip.count,
    },
    history: History.new(setup),
    last_row: List.filled(setup.layout.names.size, Temperature(0)),
  }

  for done, found in parts {
    pass.append(setup, found, proof_only(rows_in(parts[..done])))
  }

  // There were two when the file was opened, but it may have been rewritten since.
  if pass.extent.rows < 2 { fail Damaged {} }
  pass
}

fn Pass.append(edit self, setup: Setup, found: Findings, earlier: ProofOnly<List<Row>>) {
  proved require @has(setup, earlier) and found.are_sound(setup)
  claim @extent.schedule == old @extent.schedule
  claim if succeeds { @has(setup, earlier + found.history.seen.rows) }

  @rows_above.push(@last_row)
  first_row = found.span.first_row else return
  if first_row != @extent.rows { fail Damaged {} }

  var last_row = copy found.last_row
  if @extent.rows > 0 and found.above != @last_row {
    @is_seamless = false
    for sensor in found.span.silent { last_row[sensor] = @last_row[sensor] }
  }

  @last_row = last_row
  @extent.rows += found.span.rows
  if @extent.rows > passes.max_readings { fail Damaged {} }
  @extent.empty_cells += found.span.empty_cells
  if @is_seamless { @history.append(setup, found.history) }
}
