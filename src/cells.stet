// Reads one cell of a log in the plain way, for both ways of reading a log.
import ./temperature { Temperature }

// No air in a hall is at 0 C, so that's a logger's mark for an outage. An empty cell is read as
// this too, so no later code can treat the two differently. It calls both of them empty.
pub const no_reading: Temperature = 0

// Returns `no_reading` for an empty cell, and none for one that isn't a temperature.
pub fn parse_cell(cell: [u8]) -> Temperature? {
  text = bare(cell)
  if text.is_empty() { no_reading } else { temperature.parse(text) }
}

// A cell without the spaces or the quotes around it.
pub fn bare(cell: [u8]) -> [u8] {
  text = cell.trim()
  if text.strip_prefix("\"") is some(rest) and rest.strip_suffix("\"") is some(inside) {
    return inside
  }

  text
}
