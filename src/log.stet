// All of a log's kept rows in memory, at two bytes a reading.
// A large file is swept instead (sweep.stet), which has to refuse the same logs.
import cores
import io
import streams
import system
import ./block { Block, Stamp }
import ./extent { Extent }
import ./log_header { Header }
import ./passes
import ./periods { Periods }
import ./racks { Layout, Rack }
import ./refusal { Refusal }
import ./rules { Table }
import ./schedule { Schedule }
import ./temperature { Temperature }
import ./timestamp

pub type Log {
  pub readonly layout: Layout,
  pub readonly schedule: Schedule,
  pub readonly rows: Size,
  periods: Size?,
  blocks: List<Block>,
}
  claim @rows == @blocks.sum(part => part.stamps.size)

spec fn readings_in(blocks: [Block], sensor: Int) -> [Temperature] {
  claim result.size == blocks.sum(part => part.stamps.size)

  last = blocks.last() else return []
  readings_in(blocks[..blocks.size - 1], sensor) + last.readings_of(sensor)
}

pub spec fn Log.table(self) -> Table {
  claim result.names == @layout.names and result.is_whole(@rows)

  Table {
    names: @layout.names,
    columns: range_list(0, @layout.names.size).map(sensor => readings_in(@blocks, sensor)),
  }
}

pub fn Log.extent(self) -> Extent {
  empty_cells = @blocks.sum(part => part.empty_cells)
  Extent { schedule: @schedule, rows: @rows, empty_cells, periods: @periods }
}

// All of one sensor's readings.
pub fn Log.series(self, sensor: Size) -> List<Temperature> {
  claim if sensor < @layout.names.size { result == @table().columns[sensor] }

  var readings = List<Temperature>()
  readings.reserve(@rows)
  for done, part in @blocks {
    invariant readings == readings_in(@blocks[..done], sensor)

    readings.extend(part.column(sensor))
  }

  readings
}

// Reads a log of these racks. Each core parses about `batch_bytes` of it at a time.
pub fn read(
  take input: io.Reader,
  listed: [Rack],
  skip: Periods,
  batch_bytes: Size = 1 << 21,
) -> Log {
  claim if succeeds { result.layout.is_for(listed) }

  Header { layout, line: header_line } = log_header.read(edit input, listed)
  lines = streams.LineReader.new_batching(system.no_limit, batch_bytes)
  (gathered, _) = cores.fold_stream(
    Source { input, header_line, lines },
    Source.next,
    :in_order,
    Gathered {},
    batch => block.parse(batch.text, batch.first_line, layout.names, skip),
    (edit so_far, take part) => so_far.add(part, layout.names, skip),
  )

  schedule = gathered.times.schedule else {
    which = if skip.merged.is_empty() { "" } else { " outside the periods" }
    fail Refusal { message: "the log needs at least two rows of readings{which}" }
  }

  Log {
    layout,
    schedule,
    rows: gathered.times.rows,
    periods: skip.count,
    blocks: take gathered.blocks,
  }
}

type Source { input: io.Reader, header_line: Int, lines: streams.LineReader }
type Batch { text: List<u8>, first_line: Int }

fn Source.next(edit self) -> Batch? {
  first_line = @header_line + @lines.number + 1
  has_more = @lines.next(() => @input.next()) catch streams.LineTooLong(_) {
    panic("lines have no limit")
  }

  if has_more { Batch { text: @lines.take_line_with_ending(), first_line } } else { none }
}

// The part of a log that has been read so far.
type Gathered { times: Times = Times {}, blocks: List<Block> = [] }
  claim @times.rows == @blocks.sum(part => part.stamps.size)

type Times { start: Moment? = none, schedule: Schedule? = none, rows: Size = 0 }

fn Gathered.add(edit self, take part: Block, names: [Text], skip: Periods) {
  if part.stamps.is_empty() { return }
  part.fill_gaps(@blocks.last(), names)
  var times = @times
  for stamp in part.stamps { times.add_row(stamp, skip) }
  @times = times
  @blocks.push(part)
}

fn Times.add_row(edit self, stamp: Stamp, skip: Periods) {
  Stamp { time, line } = stamp
  if @rows == passes.max_readings { fail Refusal { line, message: "there are too many rows" } }
  match (@start, @schedule) {
    (none, _) => @start = time
    (some(start), none) => {
      @schedule = Schedule.new(start, time, skip) catch e {
        fail Refusal { line, message: e.message }
      }
    }
    (_, some(schedule)) => {
      (due, interval) = (schedule.time_of(@rows), schedule.interval)
      if time != due {
        fail Refusal {
          line,
          message: "expected {timestamp.format(due)}, as rows are {interval} apart",
        }
      }
    }
  }

  @rows += 1
}
