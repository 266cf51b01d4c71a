// Helpers that let a test write a rack's readings one moment at a time.
import ./passes { Readings }
import ./temperature { Temperature }

pub data Row { supply: Temperature, inlet: Temperature, exhaust: Temperature }

pub fn with_readings<R: Owned>(rows: [Row], use: fn(Readings) -> R) -> R {
  supply = rows.map(row => row.supply)
  inlet = rows.map(row => row.inlet)
  exhaust = rows.map(row => row.exhaust)
  use(Readings { supply, inlet, exhaust })
}

// Generated lists are short, so this repeats one until it fills a few vectors.
pub fn repeated(rows: [Row], size: Size) -> List<Row> {
  if rows.is_empty() { [] } else { List.filled_by(size, i => rows[i % rows.size]) }
}
