// The supply temperatures that a cooling unit can be set to, in hundredths of a degree.
import ./temperature { Degrees, format }

pub type Hundredths = Int where 0 <= it <= temperature.hottest

pub data Dial { lowest: Hundredths, highest: Hundredths, step: Hundredths }
  where step > 0 and lowest <= highest and (highest - lowest) % step == 0

pub spec fn Dial.has(self, setting: Int) -> Bool {
  @lowest <= setting <= @highest and (setting - @lowest) % @step == 0
}

// Returns the warmest setting that isn't above the ceiling, or none if they all are.
pub fn Dial.round_down(self, ceiling: Int) -> Int? {
  claim (result is none) == (ceiling < @lowest)
  claim if result is some(setting) {
    @has(setting) and setting <= ceiling and every warmer: Int {
      if setting < warmer <= ceiling { not @has(warmer) }
    }
  }

  if ceiling < @lowest { return none }
  @lowest + (min(ceiling, @highest) - @lowest) / @step * @step
}

Dial is Shown {
  fn text(self) -> Text { "{format(@lowest)}:{format(@highest)}:{format(@step)}" }
}

pub Dial is FromText {
  misfit = "must be LOWEST:HIGHEST:STEP, each from 0 to 150 with two decimal places at most, where STEP is more than 0 and HIGHEST is LOWEST plus a whole number of steps"

  fn read(text: Str) -> Dial? {
    [first, second, third] = text.split(':').list() else return none
    (lowest, highest, step) = (try hundredths(first), try hundredths(second), try hundredths(third))
    if step == 0 or highest < lowest or (highest - lowest) % step != 0 { return none }
    Dial { lowest, highest, step }
  }
}

fn hundredths(text: Str) -> Hundredths? {
  // A Decimal would allow more places, so long as they're zeros.
  if text.cut('.').1 is some(places) and places.size > 2 { return none }
  degrees = try Degrees.read(text)
  Hundredths.of(degrees.units)
}
