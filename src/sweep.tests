// These tests compare a sweep with the plain survey, which holds the whole log in memory.
import random
import system { FakeDisk }
import ./halls { Interrupted, Sample, any_sample, interrupted, zeros }
import ./log
import ./refusal { Refusal }
import ./sources { with_source }

const example_racks: Str = embed "../examples/racks.csv"
const example_log: Str = embed "../examples/hall.csv"

with Fs, Disk, FileInfo, FileControl = FakeDisk.new()

// Returns the plain survey, or none if the log is refused.
fn check_log(
  text: [u8],
  listed: [Rack],
  choices: Choices,
  sizes: Sizes,
  skip: Periods = periods.no_list,
) -> Survey? {
  io.save("log.csv", text)
  expected = hall.survey(
    log.read(io.reader("log.csv"), listed, skip),
    listed,
    choices,
  ) catch Refusal(_) {
    none
  }

  found = survey(io.open("log.csv"), listed, skip, choices, sizes)?.survey catch Refusal(_) { none }
  expect found == expected
  expected
}

// These cut even a short log into many parts, and often don't look back far enough.
fn small_sizes(seed: u64) -> Sizes {
  var rng = random.new(seed)
  Sizes {
    read_bytes: 50 + rng.below(5000),
    min_part_bytes: 10 + rng.below(3000),
    min_part_rows: 0,
    max_rows_back: rng.below(20),
  }
}

test "the example hall" {
  listed = racks.parse(example_racks)
  choices = Choices { stuck_after: 1h, margin: 50, sealed: each(0, 80, 100) }
  sizes = each(Sizes {}, small_sizes(1))
  expect check_log(example_log, listed, choices, sizes) is not none
}

test "a small hall" (seed: u64, size: u8) {
  Sample { listed, log: text, choices } = any_sample(seed, 1 + size % 6, 2 + size)
  expect check_log(text, listed, choices, small_sizes(seed)) is not none
}

test "a hall that fills more than one vector" {
  seed = each(u64(1), 2, 3, 4, 5, 6)
  Sample { listed, log: text, choices } = any_sample(seed, 31 + 7 * Int(seed), 100)
  expect check_log(text, listed, choices, small_sizes(seed)) is not none
}

fn check_on_failing_disk(made_up: Sample, skip: Periods, sizes: Sizes) {
  Sample { listed, log: text, choices } = made_up
  expected = check_log(text, listed, choices, sizes, skip)
  expect expected is not none
  simulate(() => {
    found = survey(io.open("log.csv"), listed, skip, choices, sizes) catch io.Error(_) { return }
    expect found?.survey == expected
  })
}

test "cores that take turns in any order, on a failing disk, give that answer or an error" {
  sizes = Sizes { read_bytes: 500, min_part_bytes: 300, min_part_rows: 0 }
  check_on_failing_disk(any_sample(2, 2, 60), periods.no_list, sizes)
}

test "so do cores that search for the kept rows" {
  // These have the first 3 rows, and 4 in the middle.
  skip = periods.parse("from,to\n0,1798761720\n1798761960,1798762140\n")
  sizes = Sizes { read_bytes: 500, min_part_bytes: 110, min_part_rows: 0 }
  check_on_failing_disk(any_sample(2, 1, 12), skip, sizes)
}

table Damage | replacement: Str {
  cut        | ""
  comma      | ","
  line       | "\n"
  digit      | "7"
  letter     | "x"
  space      | " "
  minus      | "-"
}

test "it gives up on just those logs that are refused" (seed: u64, place: u16, damage: Damage) {
  Sample { listed, log: text, choices } = any_sample(seed, 2, 40)
  at = text.size - 1 - place % text.size
  _ = check_log(
    concat([text[..at], damage.replacement, text[at + 1..]]),
    listed,
    choices,
    small_sizes(seed),
  )
}

test "blank lines anywhere leave the survey as it was" (seed: u64, line: u8) {
  Sample { listed, log: text, choices } = any_sample(seed, 2, 20)
  var lines = text.lines()
  lines.insert(line % (lines.size + 1), each("", "\r", "\n\n"))
  expected = check_log(text, listed, choices, Sizes {})
  expect check_log("{lines.join("\n")}\n", listed, choices, small_sizes(seed)) == expected
}

// An outage takes some neighboring sensors for some rows, which may include the first.
data Outage { row: u8, rows: u8, sensor: u8, sensors: u8 }

fn with_outages(text: Str, outages: [Outage], mark: fn() -> Text) -> Text {
  var lines: List<List<Text>> = text.lines()
    .filter(line => not line.is_empty())
    .map(line => line.split(',').map(cell => "{cell}"))
  for outage in outages {
    (row, sensor) = (1 + outage.row % (lines.size - 1), 1 + outage.sensor % (lines[0].size - 1))
    for edit cells in lines[row..min(row + 1 + outage.rows % 20, lines.size)] {
      for edit cell in cells[sensor..min(sensor + 1 + outage.sensors, cells.size)] { cell = mark() }
    }
  }

  lines.map(cells => "{cells.join(",")}\n").join("")
}

test "zeros give what empty cells do, however they're written" (
  seed: u64,
  racks: u8,
  outages: [Outage; 2],
) {
  Sample { listed, log: text, choices } = any_sample(seed, 1 + racks % 20, 40)
  var rng = random.new(seed)
  expected = check_log(with_outages(text, outages, () => ""), listed, choices, Sizes {})
  zeroed = with_outages(text, outages, () => zeros[rng.below(zeros.size)])
  expect check_log(zeroed, listed, choices, small_sizes(seed)) == expected
}

test "the kept rows give what they would if they followed one another" (seed: u64, size: u8) {
  Sample { listed, log: text, choices } = any_sample(seed, 1 + size % 3, 2 + size / 2)
  Interrupted { log: broken, skip, times } = interrupted(text, seed)
  expected = check_log(text, listed, choices, Sizes {}) else panic("the log is sound")
  found = check_log(broken, listed, choices, small_sizes(seed), skip) else panic("so is this one")
  extent = Extent { ..expected.extent, schedule: found.extent.schedule, periods: skip.count }
  expect found == Survey { ..expected, extent }
  expect List.filled_by(extent.rows, row => extent.schedule.time_of(row)) == times
}

test "with periods, it gives up on just those logs that are refused" (
  seed: u64,
  place: u16,
  damage: Damage,
) {
  Sample { listed, log: text, choices } = any_sample(seed, 1, 20)
  Interrupted { log: broken, skip, .. } = interrupted(text, seed)
  at = broken.size - 1 - place % broken.size
  damaged = concat([broken[..at], damage.replacement, broken[at + 1..]])
  _ = check_log(damaged, listed, choices, small_sizes(seed), skip)
}

test "a kept row that's missing or repeated is noticed, even beside a period" (seed: u64, row: u8) {
  Sample { listed, log: text, choices } = any_sample(seed, 1, 20)
  Interrupted { log: broken, skip, times } = interrupted(text, seed)
  var lines = broken.lines()
  at = lines.find_where(line => line.starts_with("{times[1 + row % 18]}")) else panic("it's kept")
  if each(true, false) {
    _ = lines.remove(at)
  } else {
    lines.insert(each(1, at, lines.size), lines[at])
  }

  expect check_log("{lines.join("\n")}\n", listed, choices, small_sizes(seed), skip) is none
}

test "a row that's missing or repeated is noticed, even between two parts" {
  Sample { listed, log: text, choices } = any_sample(1, 1, 20)
  var lines = text.lines().filter(line => not line.is_empty())
  row = each(2..20)
  if each(true, false) { _ = lines.remove(row) } else { lines.insert(row, lines[row]) }
  sizes = Sizes { min_part_bytes: 1, min_part_rows: 0 }
  expect check_log("{lines.join("\n")}\n", listed, choices, sizes) is none
}

test "an ordinary log takes one pass, even with short outages, or long ones that are set aside" {
  listed: List<Rack> = [Rack { name: "A", limit: 27_00 }]
  (has_outages, has_periods) = each((false, false), (true, false), (true, true))
  skip = periods.parse("from,to\n{if has_periods { "6000,17999\n60000,119999\n" } else { "" }}")
  var rng = random.new(1), text = "time,supply,A.inlet,A.exhaust\n"
  for row in 0..3000 {
    heat = 8_00 + (row % 200 - 100).abs() * 5
    inlet = 18_00 + heat * 4 / 5 + rng.below(30)
    cells = [18_00 + row % 13, inlet, inlet + heat].map(reading => temperature.format(reading))
    usual = "{cells[0]},{if row % 3 == 1 { "" } else { cells[1] }},{cells[2]}"
    text.add("{row * 60},{if has_outages and row % 500 >= 460 { "0,0,0" } else { usual }}\n")
  }

  choices = Choices { stuck_after: 1h, margin: 50, sealed: 80 }
  sizes = Sizes { min_part_bytes: 1000, min_part_rows: 0 }
  expect check_log(text, listed, choices, sizes, skip)?.ranked[0].diagnosis.cause == :exhaust

  layout = racks.layout(text.lines()[0], listed)
  with_source(text, 3, skip, source => {
    brackets = sample.brackets(source, layout)
    setup = Setup { layout, listed, policy: choices.policy(1m), brackets }
    (pass, totals) = read_parts(source, setup, parts_of(source, sizes), sizes)
    expect pass.is_seamless and totals.diagnoses(setup, pass.history) is not none
  })
}

test "it gives up on a file that's cut short or blanked once it's open" {
  Sample { listed, log: text, choices } = any_sample(1, 1, 40)
  layout = racks.layout(text.lines()[0], listed)
  with_source(text, 3, source => {
    writer = io.open_to_write("log.csv")
    if each(true, false) {
      writer.resize(text.size - text.lines()[39].size)
    } else {
      writer.write_at(source.start, "\n".repeat(source.end - source.start))
    }

    expect sweep(source, layout, listed, choices, small_sizes(1)) fails Damaged {}
  })
}
