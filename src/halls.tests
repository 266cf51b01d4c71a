// Makes up halls and their logs, with every quirk that a sound log may have.
import random
import ./hall { Choices }
import ./periods { Period, Periods }
import ./racks { Rack }
import ./temperature

pub data Sample { listed: List<Rack>, log: Text, choices: Choices }

// How a sensor writes its readings. It repeats itself or is silent for a stretch of the log.
type Sensor { name: Text, places: Int, from: Int, to: Int, is_silent: Bool, last: Text = "" }

fn any_sensor(edit rng: random.Rng, name: Str, rows: Size, faults: Size) -> Sensor {
  from = 1 + rng.below(rows)
  to = if rng.below(100) < faults { from + rng.below(rows) } else { from }
  Sensor { name, places: 1 + rng.below(2), from, to, is_silent: rng.below(2) == 0 }
}

fn Sensor.cell(edit self, edit rng: random.Rng, row: Int, reading: Int, oddness: Size) -> Text {
  if @from <= row < @to {
    return if @is_silent { "" } else { @last }
  }

  text = temperature.format(reading)
  @last = if @places == 1 { text[..text.size - 1] } else { text }
  if row == 0 or rng.below(1000) >= oddness { return @last }
  match rng.below(8) {
    0 => "\"{text}\""
    1 => " {text}7 "
    2 => "{reading / 100}"
    3 => temperature.format(temperature.coldest + rng.below(200_01))
    else => ""
  }
}

// Some of these are as wide as a usual reading, and so take the quickest way through a parser.
pub const zeros: List<Text> = [
  "0",
  "0.0",
  "0.00",
  "-0",
  "-0.00",
  "0.004",
  "-0.0049",
  "00",
  "00.0",
  "00.00",
  " 0 ",
  `"0.0"`,
]

// The load follows a wave, and half of the racks leak.
pub fn any_sample(seed: u64, racks: Size, rows: Size) -> Sample {
  var rng = random.new(seed)
  listed = List.filled_by(racks, i => Rack {
    name: "R{i}",
    limit: temperature.Temperature(19_00 + rng.below(9_00)),
  })

  percents = List.filled_by(racks, _ => rng.below(2) * rng.below(1 + rng.below(150)))
  (faults, oddness, noise) = (rng.below(2) * 15, rng.below(3) * rng.below(30), 1 + rng.below(60))
  names = ["supply"] + listed.flat_map(rack => ["{rack.name}.inlet", "{rack.name}.exhaust"])
  var sensors = names.map(name => any_sensor(edit rng, name, rows, faults))
  var order = List.filled_by(names.size, i => i)
  match rng.below(3) {
    0 => rng.shuffle(edit order)
    1 => order.sort_by(i => i % 2)
    else => {}
  }

  ending = if rng.below(4) == 0 { "\r\n" } else { "\n" }
  var log = "time,{order.map(i => names[i]).join(",")}{ending}"
  for row in 0..rows {
    supply = 17_00 + rng.below(2_00)
    var readings: List<Int> = [supply]
    for percent in percents {
      heat = 6_00 + (row % 50 - 25).abs() * 20 + rng.below(50)
      inlet = supply + heat * percent / 100 + rng.below(noise)
      readings.extend([inlet, inlet + heat])
    }

    log.add("{Moment.from_seconds(1_798_761_600 + 60 * row)}")
    for i in order {
      log.add(",{sensors[i].cell(edit rng, row, readings[i], oddness)}")
    }

    log.add(ending.repeat(if rng.below(1000) < oddness { 2 } else { 1 }))
  }

  choices = Choices {
    stuck_after: 1m * (1 + rng.below(80)),
    margin: rng.below(1_00),
    sealed: min(rng.below(110), 100),
  }

  Sample { listed, log, choices }
}

// `times` are those of the kept rows.
pub data Interrupted { log: Text, skip: Periods, times: List<Moment> }

// Spreads a sample's rows out in time, with periods between them. The rows in those are missing,
// damaged, repeated or out of place.
pub fn interrupted(text: Str, seed: u64) -> Interrupted {
  var rng = random.new(seed), listed = List<Period>(), times = List<Moment>()
  sound = text.lines().filter(line => not line.is_empty())
  var lines = List<Text>(), next = Moment.from_seconds(1_798_761_600)
  odds = 2 + rng.below(30)
  for row, line in sound[1..] {
    cells = line[line.find_or_end(',')..]
    while row != 1 and rng.below(if row == 0 { 3 } else { odds }) == 0 {
      last = next + 1m * rng.below(1 + rng.below(40))
      listed.push(Period { from: next - 1s * rng.below(60), to: last + 1s * rng.below(60) })
      while next <= last {
        rest = ["", "\r", ",", ",NaN,\"", cells, cells.repeat(3), cells.replace("1", "9")]
        for _ in 0..rng.below(3) {
          at = if rng.below(20) == 0 { rng.below(lines.size + 1) } else { lines.size }
          lines.insert(at, "{next}{rest[rng.below(rest.size)]}")
        }

        next += 1m
      }
    }

    lines.push("{next}{cells}")
    times.push(next)
    next += 1m
  }

  // The logger's clock may be reset at the end.
  listed.push(Period { from: Moment.epoch(), to: Moment.epoch() + 1h })
  for second in 0..rng.below(2) * rng.below(100) { lines.push("{second},0") }

  rng.shuffle(edit listed)
  Interrupted { log: "{sound[0]}\n{lines.join("\n")}\n", skip: Periods.new(listed), times }
}
