import ./schedule { Schedule }

// How much a log's kept rows cover. `periods` is how many were listed, if there was a list.
pub data Extent { schedule: Schedule, rows: Size, empty_cells: Size, periods: Size? }
