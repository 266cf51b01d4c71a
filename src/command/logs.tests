// The logs that the tests in this folder give to the tool. Readings are in hundredths of a degree,
// and rows are counted from 0.
import ../temperature { format }

pub const example_log: Str = embed "../../examples/hall.csv"

// `readings` gives a row's supply, and then each rack's inlet and exhaust. The first row is at
// 2027-01-05T00:00:00Z.
pub fn log_of(
  racks: [Str],
  rows: Size,
  interval: Duration,
  readings: fn(Int) -> List<Int>,
) -> Text {
  var text = "time,supply{racks.map(rack => ",{rack}.inlet,{rack}.exhaust").join("")}\n"
  for row in 0..rows {
    time = Moment.from_seconds(1_799_107_200) + interval * row
    text.add("{time},{readings(row).map(reading => format(reading)).join(",")}\n")
  }

  text
}

// Half of A's inlet air is exhaust, and B has no leak. The rows are a minute apart, so it takes
// `--stuck-after 10m` or so to get a plan.
pub fn two_racks() -> Text {
  log_of(["A", "B"], 40, 1m, row => {
    (supply, heat) = (18_00 + row % 2 * 1_00, 8_00 + row % 4 * 1_00)
    [supply, supply + heat, supply + 2 * heat, supply + 1_00, supply + 1_00 + heat]
  })
}

// Each rack has a name, the percentage of its heat that leaks back, and how much warmer its inlet
// is besides.
pub fn leaking(racks: [(Str, Int, Int)]) -> Text {
  log_of(racks.map(rack => rack.0), 30, 10m, row => {
    (supply, heat) = ([16_00, 16_20, 16_40, 16_20][row % 4], 8_00 + row % 5 * 1_00)
    var readings: List<Int> = [supply]
    for (_, percent, offset) in racks {
      inlet = supply + heat * percent / 100 + offset
      readings.extend([inlet, inlet + heat])
    }

    readings
  })
}

pub fn four_racks() -> Text {
  leaking([("A", 100, 45), ("B", 75, 40), ("C", 50, 35), ("D", 25, 35)])
}

// The log with new cells for one sensor. `rewrite` is given each row's number and its old cell.
pub fn rewritten(log: Str, sensor: Str, rewrite: fn(Int, Str) -> Text) -> Text {
  lines = log.lines()
  column = lines[0].split(',').list().find(sensor) else panic("the log has this sensor")
  var text = "{lines[0]}\n"
  for row, line in lines[1..] {
    var cells: List<Text> = line.split(',').map(cell => "{cell}")
    cells[column] = rewrite(row, cells[column])
    text.add("{cells.join(",")}\n")
  }

  text
}

// The log with a sensor that gives one reading in the rows from `start` up to `end`.
pub fn frozen(log: Str, sensor: Str, reading: Int, start: Size, end: Size) -> Text {
  rewritten(log, sensor, (row, cell) => if start <= row < end { format(reading) } else { cell })
}
