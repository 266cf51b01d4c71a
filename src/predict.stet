// Predicts a rack's inlet temperature with another supply temperature, or with less of a leak.
//
// The prediction replays the log. At each moment the inlet is as far above the supply as it really
// was, less the part of that which sealing removes. So a hot spell that the fit doesn't explain
// stays in the prediction.
import ./leak { Gain, gain_bits, unit_gain }
import ./passes { Readings }
import ./temperature { Temperature }

pub type Percent = Int where 0 <= it <= 100

// Supply air may warm up this much on its way to a rack, and still take the blame for it.
pub const normal_lift = 2_00

// The inlet at moment `i`, if the supply were `setting` and `sealed` percent of the leak were gone.
pub spec fn inlet_at(readings: Readings, i: Int, setting: Int, gain: Gain, sealed: Percent) -> Int {
  require 0 <= i < readings.inlet.size

  lift = max(readings.inlet[i] - readings.supply[i], 0)
  heat = max(readings.exhaust[i] - readings.inlet[i], 0)
  setting + lift - min(heat * gain / unit_gain, lift) * sealed / 100
}

// The part of a lift that's due to the leak.
pub inline fn leaked(lift: i16, heat: i16, gain: Gain) -> i32 {
  min((i32(max(heat, 0)) * i32(gain)) >> gain_bits, i32(max(lift, 0)))
}

// Returns the warmest supply that keeps the predicted inlet within the limit at every moment.
pub simd fn ceiling(readings: Readings, limit: Int, gain: Gain, sealed: Percent) -> Int {
  claim every i in 0..readings.inlet.size { inlet_at(readings, i, result, gain, sealed) <= limit }
  claim result <= limit
  claim result == limit
    or any i in 0..readings.inlet.size { inlet_at(readings, i, result, gain, sealed) == limit }

  Readings { supply, inlet, exhaust } = readings
  var peak: i32 = 0
  for i in 0..inlet.size {
    lift = inlet[i] - supply[i]
    removed = u32(leaked(lift, exhaust[i] - inlet[i], gain)) * u32(sealed) / 100
    peak = max(peak, i32(lift) - i32(removed))
  }

  limit - peak
}

// The excess over a limit that would be left with no leak at all, and the part of that which the
// supply air explains.
pub data Remainder { excess: Int, from_supply: Int }

pub simd fn without_leak(readings: Readings, limit: Temperature, gain: Gain) -> Remainder {
  Readings { supply, inlet, exhaust } = readings
  var excess = 0, from_supply = 0
  for i in 0..inlet.size {
    cooled = i32(inlet[i]) - leaked(inlet[i] - supply[i], exhaust[i] - inlet[i], gain)
    excess += max(cooled - limit, 0)
    from_supply += max(min(cooled, i32(supply[i]) + normal_lift) - limit, 0)
  }

  Remainder { excess, from_supply }
}
