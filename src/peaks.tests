import ./moments { Row, for_each_tile, repeated }

fn peak_of(rows: [Row], cut: Size, lane: Lane) -> (Int, Int) {
  var first = Peaks.new(), second = Peaks.new()
  for_each_tile(rows[..cut], lane, strips => first.append(Peaks.of(strips)))
  for_each_tile(rows[cut..], lane, strips => second.append(Peaks.of(strips)))
  first.append(second)
  (first.lift[lane], first.row[lane])
}

// Repeating a pattern makes ties, and the rows ahead of it move them to any tile.
test "the peak matches the plain version" (pattern: List<Row>, size: u8, cut: u8, lane: Lane) {
  cool = Row { supply: 18_00, inlet: 17_00, exhaust: 30_00 }
  rows = repeated([cool], each(0, 31, 70)) + repeated(pattern, size)
  lifts = rows.map(row => max(row.inlet - row.supply, 0))
  highest = lifts.max() else 0
  expect peak_of(rows, min(cut, rows.size), lane) == (highest, lifts.find(highest) else 0)
}
