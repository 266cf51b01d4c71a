// Guesses each rack's gain from a few rows all through the log, before the whole of it is read.
import cores
import ./leak { Bracket }
import ./passes { Sums }
import ./racks { Layout }
import ./temperature { Temperature }
import ./tiles { Reader, Source }

const max_spots = 1024
const rows_per_spot = 2

// This keeps the sample to a small part of a short log.
const min_rows_between_spots = 32

// A reading that's older than this is taken from another spot, which only makes the guess worse.
const max_rows_back = 16

pub fn brackets(source: Source, layout: Layout) -> List<Bracket?> {
  spots = min(source.typical_rows() / min_rows_between_spots + 1, max_spots)
  shares = List.filled_by(spots, spot => spot).chunks(spots.ceil_div(cores.count())).list()
  totals = cores.fold(
    shares,
    :any_order,
    List.filled(layout.racks.size, Sums {}),
    share => sums_at(source, layout, share, spots),
    (edit so_far, take part) => {
      for i, edit sums in so_far { sums.add(part[i]) }
    },
  )

  totals.map(leak.guess)
}

fn sums_at(source: Source, layout: Layout, share: [Int], spots: Size) -> List<Sums> {
  var reader = Reader.new(layout.names.size, (rows_per_spot + 2) * source.row_bytes)
  var racks = List.filled(layout.racks.size, Sums {})
  gap = (source.end - source.start) / spots
  for spot in share {
    // Even spacing could keep meeting the same time of day.
    from = source.start + spot * gap + gap * (spot * spot * 37 % 101) / 101
    reader.look_back(source, from, max_rows_back)
    _ = reader.read(
      source,
      from,
      min(from + rows_per_spot * source.row_bytes, source.end),
      tile => {
        for number in 1..=tile.rows { add_row(edit racks, layout, tile.row(number)) }
      },
    )
  }

  racks
}

fn add_row(edit racks: [Sums], layout: Layout, row: [Temperature]) {
  supply = row[layout.supply]
  for i, sensors in layout.racks {
    racks[i].add(Sums.of_row(supply, row[sensors.inlet], row[sensors.exhaust]))
  }
}
