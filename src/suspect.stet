// Finds inlets whose readings can't be right if the supply's are. Either sensor may be at fault.
import ./air { Air }
import ./passes { Sums }

// An inlet's mean may be this far below the supply's, in hundredths of a degree.
pub const max_shortfall = 2_00

pub type Suspicion = too_cold | copies_supply

// This has its own 2.00, so that a slip in `max_shortfall` would be caught.
pub spec fn suspicion_of(moments: [Air]) -> Suspicion? {
  opaque
  if moments.sum(at => at.lift()) < -2_00 * moments.size { return :too_cold }
  if every at in moments { at.inlet == at.supply } { return :copies_supply }
  none
}

pub fn find(sums: Sums) -> Suspicion? {
  if sums.lift < -max_shortfall * sums.count { return :too_cold }
  if sums.lift_squared == 0 { return :copies_supply }
  none
}

pub proof fn sums_are_enough(sums: Sums, moments: [Air], found: Suspicion?) {
  require sums.are_of(moments), found == find(sums)
  claim found == suspicion_of(moments)

  squares_cannot_cancel(moments)
}

proof fn squares_cannot_cancel(moments: [Air]) {
  spec total = moments.sum(at => at.lift() * at.lift())
  claim total >= 0 and (total == 0) == every at in moments { at.inlet == at.supply }

  if moments.size > 0 { squares_cannot_cancel(moments[..moments.size - 1]) }
}
