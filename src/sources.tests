// Helpers that let a test open a log as a sweep would. The test has to provide a disk.
import io
import ./periods { Periods }
import ./tiles { Source }

// The file's first line is its header, which is passed over. Returns none if its rows start badly.
pub fn open_source(file: io.File, sensors: Size, skip: Periods = periods.no_list) -> Source? {
  var input = file.reader()
  _ = input.read_line()
  tiles.open(file, edit input, sensors, skip)
}

// Saves a log that starts well as log.csv, and opens it.
pub fn with_source<R: Owned>(
  log: Str,
  sensors: Size,
  skip: Periods = periods.no_list,
  use: fn(Source) -> R,
) -> R {
  io.save("log.csv", log)
  file = io.open("log.csv")
  use(open_source(file, sensors, skip) else panic("the log's first rows are sound"))
}
