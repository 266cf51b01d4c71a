// Estimates how much of a rack's exhaust comes back to its inlet.
//
// If a share r of the inlet air is exhaust, and the rest is supply air, then
//
//   inlet - supply = r / (1 - r) * (exhaust - inlet)
//
// The left side is called the lift, the factor the gain, and exhaust - inlet the heat. The gain is
// fitted by least squares, with an intercept, so that a sensor's offset doesn't count as a leak.
//
// Fitting the lift to exhaust - supply would give r directly, but anything that warms an inlet
// warms its exhaust too, so that would find a leak where there's none.
//
// So would a supply that moves more than the load. The inlet lags behind it, and the exhaust behind
// the inlet, which makes the lift and the heat rise and fall together.
import ./passes { Sums }

pub const gain_bits = 12
pub const unit_gain = 1 << gain_bits

// A steeper fit is taken as this one, a share of 90%, which can only understate what sealing does.
pub const max_gain = 9 * unit_gain

// A share under 2% isn't worth sealing.
const min_gain = unit_gain.ceil_div(49)

// A slope means little with fewer readings, or if the heat's standard deviation is less.
const min_readings = 30
const min_heat_deviation = 50

pub type Gain = Int where 0 <= it <= max_gain

pub type Leak =
  | measured(Gain)
  | negligible
  | unknown  // The load was too steady to tell, or the readings don't follow the model.

pub fn fit(sums: Sums) -> Leak {
  claim if sums.count * sums.heat_squared - sums.heat * sums.heat
      < sums.count * sums.supply_squared - sums.supply * sums.supply {
    result == :unknown
  }

  // These variances and the covariance are all scaled by the square of the count.
  count = i128(sums.count)
  heat_variance = count * sums.heat_squared - i128(sums.heat) * sums.heat
  lift_variance = count * sums.lift_squared - i128(sums.lift) * sums.lift
  supply_variance = count * sums.supply_squared - i128(sums.supply) * sums.supply
  covariance = count * sums.heat_by_lift - i128(sums.heat) * sums.lift

  min_variance = max(count * count * min_heat_deviation * min_heat_deviation, supply_variance)
  if count < min_readings or heat_variance < min_variance { return :unknown }

  gain = covariance * unit_gain / heat_variance
  if gain.abs() < min_gain { return :negligible }

  // The heat has to explain at least a quarter of the lift's variance.
  if gain < 0 or 4 * gain * covariance < lift_variance * unit_gain { return :unknown }
  :measured(Int(min(gain, max_gain)))
}

pub data Bracket { low: Gain, high: Gain } where low <= high

pub fn Bracket.has(self, gain: Gain) -> Bool { @low <= gain <= @high }

// How many standard errors a sample may be off by. It's generous, since one miss among a thousand
// racks means reading the log again.
const errors_allowed = 7.0

// Guesses from a sample of a log's rows where `fit` will put the gain. Returns none if it will
// probably measure no leak. A wrong guess costs time, and changes no answer.
pub fn guess(sample: Sums) -> Bracket? {
  if sample.count == 0 { return none }
  count = F64(sample.count)
  (heat, lift) = (F64(sample.heat) / count, F64(sample.lift) / count)
  heat_variance = F64(sample.heat_squared) / count - heat * heat
  lift_variance = F64(sample.lift_squared) / count - lift * lift
  covariance = F64(sample.heat_by_lift) / count - heat * lift
  if heat_variance < F64(min_heat_deviation * min_heat_deviation) / 2.0 { return none }

  doubt = errors_allowed / count.sqrt()
  if covariance < (0.5 - doubt) * (heat_variance * lift_variance).sqrt() { return none }

  slope = covariance / heat_variance
  error = doubt * max(lift_variance / heat_variance - slope * slope, 0.0).sqrt()
  low = ((slope - error) * F64(unit_gain) - 1.0).to_int_clamped(0, max_gain)
  high = ((slope + error) * F64(unit_gain) + 1.0).to_int_clamped(low, max_gain)
  if high < min_gain { none } else { Bracket { low, high } }
}

// The share of the inlet air that's exhaust, to the nearest percent.
pub fn share_percent(gain: Gain) -> Int { (200 * gain / (unit_gain + gain) + 1) / 2 }
