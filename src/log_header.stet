// Finds a log's header and matches it with the racks, for both ways of reading a log.
import io
import ./racks { Layout, Rack }
import ./refusal { Refusal }

pub data Header { layout: Layout, line: Int }

// The header is the first line that isn't blank.
pub fn read(edit input: io.Reader, listed: [Rack]) -> Header {
  claim if succeeds { result.layout.is_for(listed) }

  var line = 0
  while input.read_line() is some(header) {
    line += 1
    if header.is_empty() { continue }
    header_text = header.utf8() else fail Refusal { line, message: "the header isn't UTF-8" }
    layout = racks.layout(header_text, listed) catch e { fail Refusal { line, message: e.message } }
    return Header { layout, line }
  }

  fail Refusal { message: "the log is empty" }
}
