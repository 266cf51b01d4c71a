// Predicts a rack's inlet temperature with another supply temperature, or with less of a leak.
//
// The prediction replays the log. At each moment the inlet is as far above the supply as it really
// was, less the part of that which sealing removes. So a hot spell that the fit doesn't explain
// stays in the prediction.
import ./air { Air }
import ./leak { Gain, gain_bits, unit_gain }
import ./passes { Readings }
import ./temperature { Temperature }

pub type Percent = Int where 0 <= it <= 100

// Supply air may warm up this much on its way to a rack, and still take the blame for it.
pub const normal_lift = 2_00

// The part of a moment's lift that's due to the leak.
pub spec fn leak_at(at: Air, gain: Gain) -> Int {
  claim 0 <= result <= max(at.lift(), 0)

  min(max(at.heat(), 0) * gain / unit_gain, max(at.lift(), 0))
}

// The inlet at a moment, if the supply were `setting` and `sealed` percent of the leak were gone.
pub spec fn inlet_at(at: Air, setting: Int, gain: Gain, sealed: Percent) -> Int {
  // Sealing can't make an inlet colder than the supply air.
  claim result >= setting

  setting + max(at.lift(), 0) - leak_at(at, gain) * sealed / 100
}

// No predicted inlet is over the limit at this setting, and one would be if it were any warmer.
pub spec fn is_ceiling(
  setting: Int,
  moments: [Air],
  limit: Int,
  gain: Gain,
  sealed: Percent,
) -> Bool {
  (every at in moments { inlet_at(at, setting, gain, sealed) <= limit })
    and (any at in moments { inlet_at(at, setting, gain, sealed) == limit })
}

// The part of a lift that's due to the leak.
pub inline fn leaked(lift: i16, heat: i16, gain: Gain) -> i32 {
  min((i32(max(heat, 0)) * i32(gain)) >> gain_bits, i32(max(lift, 0)))
}

// Returns the warmest supply that keeps the predicted inlet within the limit at every moment.
pub simd fn ceiling(readings: Readings, limit: Int, gain: Gain, sealed: Percent) -> Int {
  claim result <= limit
  claim if readings.inlet.size > 0 { is_ceiling(result, readings.moments(), limit, gain, sealed) }

  spec moments = readings.moments()
  Readings { supply, inlet, exhaust } = readings
  var peak: i32 = 0
  for i in 0..inlet.size {
    invariant peak >= 0 and every j in 0..i { inlet_at(moments[j], 0, gain, sealed) <= peak }
    invariant if i == 0 {
      peak == 0
    } else {
      any j in 0..i { inlet_at(moments[j], 0, gain, sealed) == peak }
    }

    lift = inlet[i] - supply[i]
    removed = u32(leaked(lift, exhaust[i] - inlet[i], gain)) * u32(sealed) / 100
    peak = max(peak, i32(lift) - i32(removed))
  }

  limit - peak
}

// The inlet is furthest above the supply in this row, and isn't as far above it in an earlier one.
// An inlet that's below the supply counts as level with it.
pub spec fn is_worst(row: Int, moments: [Air]) -> Bool {
  0 <= row < moments.size
    and (every at in moments { at.lift() <= max(moments[row].lift(), 0) })
    and every earlier in 0..row { max(moments[earlier].lift(), 0) < moments[row].lift() }
}

pub simd fn worst_row(readings: Readings) -> Size {
  require readings.inlet.size > 0
  claim is_worst(result, readings.moments())

  Readings { supply, inlet, .. } = readings
  var peak: i16 = 0
  for i in 0..inlet.size {
    invariant peak >= 0 and every j in 0..i { inlet[j] - supply[j] <= peak }
    invariant peak == 0 or any j in 0..i { inlet[j] - supply[j] == peak }

    peak = max(peak, inlet[i] - supply[i])
  }

  var row: Size = 0
  while max(inlet[row] - supply[row], 0) < peak { row += 1 }

  row
}

// The excess over a limit that would be left with no leak at all, and the part of that which the
// supply air explains.
pub data Remainder { excess: Int, from_supply: Int }

pub spec fn excess_without_leak(at: Air, limit: Int, gain: Gain) -> Int {
  max(at.inlet - leak_at(at, gain) - limit, 0)
}

pub spec fn excess_from_supply(at: Air, limit: Int, gain: Gain) -> Int {
  max(min(at.inlet - leak_at(at, gain), at.supply + normal_lift) - limit, 0)
}

pub simd fn without_leak(readings: Readings, limit: Temperature, gain: Gain) -> Remainder {
  spec moments = readings.moments()
  claim result.excess == moments.sum(at => excess_without_leak(at, limit, gain))
  claim result.from_supply == moments.sum(at => excess_from_supply(at, limit, gain))

  Readings { supply, inlet, exhaust } = readings
  var excess = 0, from_supply = 0
  for i in 0..inlet.size {
    invariant excess == moments[..i].sum(at => excess_without_leak(at, limit, gain))
    invariant from_supply == moments[..i].sum(at => excess_from_supply(at, limit, gain))

    cooled = i32(inlet[i]) - leaked(inlet[i] - supply[i], exhaust[i] - inlet[i], gain)
    excess += max(cooled - limit, 0)
    from_supply += max(min(cooled, i32(supply[i]) + normal_lift) - limit, 0)
  }

  Remainder { excess, from_supply }
}
