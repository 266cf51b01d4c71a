import system { FakeDisk }

with Fs, Disk, FileInfo, FileControl = FakeDisk.new()

table Line | text: Str       | is_kept: Bool {
  blank    | "\n"            | false
  crlf     | "\r\n"          | false
  bare     | "5\r\n"         | false
  damaged  | "9,NaN,\"10,\n" | false
  sound    | "10,1,2,3\n"    | true
  bad_time | "5x,1,2,3\n"    | true
  marked   | "\u{feff}5\n"   | true
  space    | " \n"           | true
}

const header = "header\n"

fn outage() -> Periods { periods.parse("from,to\n5,9\n") }

// Saves the lines as a log, and returns where those that are kept begin.
fn save_log(lines: [Line]) -> List<Size> {
  var text = "{header}", starts = List<Size>()
  for line in lines {
    if line.is_kept { starts.push(text.size) }
    text.add(line.text)
  }

  io.save("log.csv", text)
  starts
}

type Step = Int where 1 <= it <= 40

test "the first kept row is found, however the search is split" (lines: List<Line>, step: Step) {
  starts = save_log(List.filled(each(0, 30), Line.damaged) + lines)
  expect first(io.open("log.csv"), header.size, outage(), step) == starts.first()
}

test "the last kept row in a range is found" (lines: List<Line>, step: Step, a: u8, b: u8) {
  starts = save_log(lines + List.filled(each(0, 30), Line.damaged))
  file = io.open("log.csv")
  size = file.size() - header.size + 1
  (from, to) = (header.size + a % size, each(header.size + b % size, file.size()))
  expect last(file, from, to, outage(), step) == starts.filter(at => from <= at < to).last()
}
