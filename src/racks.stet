// Reads the list of racks, and finds their sensors in a log's header.
import csv
import ./refusal { Refusal }
import ./temperature { Degrees, Temperature }

pub data Rack { name: Text, limit: Temperature }

// Where a rack's sensors are. Sensor 0 is the column after the time.
pub data Sensors { inlet: Size, exhaust: Size }

// A log's columns. `racks` is in the order of the list of racks.
pub data Layout { names: List<Text>, supply: Size, racks: List<Sensors> }
  where supply < names.size
    and every rack in racks { rack.inlet < names.size and rack.exhaust < names.size }

pub spec fn Rack.inlet_name(self) -> [u8] { "{@name}.inlet" }

pub spec fn Rack.exhaust_name(self) -> [u8] { "{@name}.exhaust" }

// This column has the name, and no other does.
pub spec fn is_column(names: [Text], sensor: Int, name: [u8]) -> Bool {
  0 <= sensor < names.size and every i in 0..names.size { (names[i] == name) == (i == sensor) }
}

// Each sensor is the column that has its name.
pub spec fn Layout.is_for(self, listed: [Rack]) -> Bool {
  is_column(@names, @supply, "supply") and @racks.size == listed.size and every i, rack in listed {
    is_column(@names, @racks[i].inlet, rack.inlet_name())
      and is_column(@names, @racks[i].exhaust, rack.exhaust_name())
  }
}

spec fn is_sensor(name: [u8], listed: [Rack]) -> Bool {
  name == "supply"
    or any rack in listed { name == rack.inlet_name() or name == rack.exhaust_name() }
}

// Reads a CSV file that has the columns `rack` and `limit`.
pub fn parse(text: Str) -> List<Rack> {
  var racks = List<Rack>(), seen = Set<Text>()
  {
    var reader = csv.named_reader(text, ',')
    reader.rename_columns(name => name.trim())
    if not reader.names.has("rack") or not reader.names.has("limit") {
      fail Refusal { line: reader.line, message: "expected the columns rack and limit" }
    }

    while reader.next() {
      rack = parse_rack(reader)
      if seen.has(rack.name) {
        fail Refusal { line: reader.line, message: "rack {rack.name} is listed twice" }
      }

      seen.add(rack.name)
      racks.push(rack)
    }
  } catch csv.ParseError(e) {
    fail Refusal { line: e.line, message: "{e.kind.message()}" }
  }

  if racks.is_empty() { fail Refusal { message: "there are no racks" } }
  racks
}

fn parse_rack(reader: csv.Reader) -> Rack {
  name = (reader.get("rack") else panic("the header has this column")).trim()
  limit = (reader.get("limit") else panic("the header has this column")).trim()
  if name.is_empty() or name.chars.any(c => c.is_unsafe_to_print()) {
    fail Refusal { line: reader.line, message: "a rack needs a printable name" }
  }

  if Degrees.read(limit) is some(degrees) and Temperature.of(degrees.units) is some(hundredths) {
    return Rack { name, limit: hundredths }
  }

  fail Refusal {
    line: reader.line,
    message: "{name} needs a limit from -50 to 150, with at most two decimal places",
  }
}

// Matches a log's header with the racks. Every sensor has to be there, and no others, since a rack
// that's left out could be the hottest one.
pub fn layout(header: Str, racks: [Rack]) -> Layout {
  claim if succeeds { result.is_for(racks) }
  claim if succeeds {
    every name in result.names { is_sensor(name, racks) }
  }

  rows = csv.rows(header, ',') catch e { fail bad_header("{e.kind.message()}") }
  if rows.size != 1 or rows[0][0].trim() != "time" {
    fail bad_header("expected a header that starts with time")
  }

  names: List<Text> = rows[0][1..].map(name => name.trim())
  var unclaimed = Map<Text, Size>()
  for sensor, name in names {
    invariant every i in 0..sensor { unclaimed.get(names[i]) == i }
    invariant every key, i in unclaimed { i < sensor and names[i] == key }

    if unclaimed.has(name) { fail bad_header("there are two columns named {name}") }
    unclaimed[name] = sensor
  }

  supply = claim_column(edit unclaimed, "supply")
  var sensors = List<Sensors>()
  for done, rack in racks {
    invariant every key, i in unclaimed { is_column(names, i, key) }
    invariant every name in names { unclaimed.has(name) or is_sensor(name, racks) }
    invariant sensors.size == done and every i in 0..done {
      is_column(names, sensors[i].inlet, racks[i].inlet_name())
        and is_column(names, sensors[i].exhaust, racks[i].exhaust_name())
    }

    inlet = claim_column(edit unclaimed, "{rack.name}.inlet")
    exhaust = claim_column(edit unclaimed, "{rack.name}.exhaust")
    sensors.push(Sensors { inlet, exhaust })
  }

  if names.first_where(name => unclaimed.has(name)) is some(name) {
    fail bad_header("the column \"{name}\" isn't the inlet or exhaust of a listed rack")
  }

  Layout { names, supply, racks: sensors }
}

fn claim_column(edit unclaimed: Map<Text, Size>, name: Str) -> Size {
  unclaimed.swap_remove(name) else fail bad_header("there's no column named {name}")
}

// The caller knows which line the header is on.
fn bad_header(message: Str) -> Refusal { Refusal { message } }
