// Temperatures in fixed point. The unit is a hundredth of a degree Celsius.

pub const coldest = -50_00
pub const hottest = 150_00

// The difference between any two temperatures fits in 16 bits too, so a vector holds 16 of either.
pub type Temperature = i16 where coldest <= it <= hottest

// A limit, a margin or a setting as the user writes it. Unlike a reading, it's never rounded.
pub type Degrees = Decimal(2)

// The lowest and the highest of the readings. With no readings, they're `hottest` and `coldest`.
pub spec fn are_extremes(
  lowest: Temperature,
  highest: Temperature,
  readings: [Temperature],
) -> Bool {
  (every each in readings { lowest <= each <= highest })
    and (lowest == hottest or readings.has(lowest))
    and (highest == coldest or readings.has(highest))
}

// Reads degrees such as 21, 21.5 or -3.25. A third decimal place rounds, with halves going away
// from zero. Returns none for anything else, or for a temperature that's out of range.
pub fn parse(text: [u8]) -> Temperature? {
  (whole, decimals) = (text.strip_prefix("-") else text).cut('.')
  degrees = try whole.parse_digits(10)
  if degrees > hottest / 100 { return none }
  fraction = if decimals is some(digits) { try rounded_hundredths(digits) } else { 0 }
  size = Int(degrees) * 100 + fraction
  Temperature.of(if text.starts_with("-") { -size } else { size })
}

// Rounds the digits that follow a decimal point.
fn rounded_hundredths(digits: [u8]) -> Int? {
  if digits.is_empty() or not digits.all(digit => digit.is_digit()) { return none }
  var thousandths = 0
  for place in 0..3 {
    thousandths = thousandths * 10 + if place < digits.size { Int(digits[place] - '0') } else { 0 }
  }

  (thousandths + 5) / 10
}

// Writes a number of hundredths with two decimal places.
pub fn format(hundredths: Int) -> Text {
  sign = if hundredths < 0 { "-" } else { "" }
  "{sign}{hundredths.abs() / 100}.{(hundredths.abs() % 100).zero_pad(2)}"
}
