// Reads the times in a log and in a list of periods, and writes them in reports and messages.
import time
import ./cells
import ./refusal { Refusal }

// The end of the year 9999. A larger count is probably in milliseconds.
const max_unix_seconds = 253_402_300_799

// Reads Unix seconds or RFC 3339. A time with no offset is taken as UTC.
pub fn parse(cell: [u8]) -> Moment? {
  text = cells.bare(cell)
  if text.parse_digits(10) is some(seconds) and seconds <= max_unix_seconds {
    return Moment.from_seconds(Int(seconds))
  }

  time.parse(text) else time.parse(concat([text, "Z"]))
}

// Refuses a line whose time `parse` couldn't read.
pub fn refusal(line: Int) -> Refusal {
  Refusal { line, message: "expected a time such as 2027-01-07T08:30:00Z, or in Unix seconds" }
}

// Leaves out the fraction of a second if there's none.
pub fn format(moment: Moment) -> Text { "{moment}".replace(".000Z", "Z") }
