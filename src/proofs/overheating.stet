// Why the ends of a bracket settle the cause for every gain between them.
part of overheating

proof fn more_gain_leaves_less(moments: [Air], limit: Int, low: Gain, high: Gain) {
  require low <= high
  claim moments.sum(at => excess_without_leak(at, limit, high))
    <= moments.sum(at => excess_without_leak(at, limit, low))
  claim moments.sum(at => excess_from_supply(at, limit, high))
    <= moments.sum(at => excess_from_supply(at, limit, low))
}

proof fn cool_moments_add_nothing(moments: [Air], limit: Int, gain: Gain) {
  require every at in moments { at.inlet <= limit }
  claim moments.sum(at => excess_without_leak(at, limit, gain)) == 0
  claim moments.sum(at => excess_from_supply(at, limit, gain)) == 0
}

// What `excess` and `cause` return is right, for a lane that covers a rack's moments.
pub proof fn totals_are_right(
  totals: Overheating,
  lane: Lane,
  moments: [Air],
  limit: Int,
  bracket: Bracket?,
  gain: Gain,
) {
  require totals.is_for(lane, limit, bracket), totals.covers(lane, moments)
  require gain == 0 or (bracket is some(range) and range.has(gain))
  claim totals.excess(lane) == moments.sum(at => at.excess(limit))
  claim totals.brackets(
    lane,
    gain,
    moments.sum(at => excess_without_leak(at, limit, gain)),
    moments.sum(at => excess_from_supply(at, limit, gain)),
  )

  if gain != 0 and bracket is some(range) {
    more_gain_leaves_less(moments, limit, range.low, gain)
    more_gain_leaves_less(moments, limit, gain, range.high)
  }
}

spec fn are_totals(excess: Int, from_supply: Int, moments: [Air], limit: Int, gain: Gain) -> Bool {
  excess == moments.sum(at => excess_without_leak(at, limit, gain))
    and from_supply == moments.sum(at => excess_from_supply(at, limit, gain))
}
