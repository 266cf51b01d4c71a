// A log's readings row by row, as the claims on a sweep see them. Nothing here runs.
import ./air { Air }
import ./racks { Sensors }
import ./rules { Table }
import ./temperature { Temperature }

// A reading from each sensor.
pub type Row = List<Temperature>

// Some consecutive rows, and the one above them.
pub spec data Excerpt { above: Row = [], rows: List<Row> = [] }

pub spec fn Excerpt.leads_to(self, later: Excerpt) -> Bool {
  @rows.size == 0 or later.rows.size == 0 or @rows.last() == later.above
}

pub spec fn Excerpt.then(self, later: Excerpt) -> Excerpt {
  Excerpt { above: if @rows.size == 0 { later.above } else { @above }, rows: @rows + later.rows }
}

pub spec fn reading(row: [Temperature], sensor: Int) -> Temperature { row.get(sensor) else 0 }

pub spec fn column(rows: [Row], sensor: Int) -> [Temperature] {
  rows.map(row => reading(row, sensor))
}

pub spec fn air_in(row: [Temperature], supply: Int, rack: Sensors) -> Air {
  Air {
    supply: reading(row, supply),
    inlet: reading(row, rack.inlet),
    exhaust: reading(row, rack.exhaust),
  }
}

pub spec fn moments_in(rows: [Row], supply: Int, rack: Sensors) -> [Air] {
  rows.map(row => air_in(row, supply, rack))
}

// The same readings, column by column.
pub spec fn table_of(names: [Text], rows: [Row]) -> Table {
  claim result.names == names and result.is_whole(rows.size)

  Table { names, columns: range_list(0, names.size).map(sensor => column(rows, sensor)) }
}
