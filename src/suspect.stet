// Finds inlets whose readings can't be right if the supply's are. Either sensor may be at fault.
import ./air { Air }
import ./passes { Sums }

// An inlet's mean may be this far below the supply's, in hundredths of a degree.
pub const max_shortfall = 2_00

pub type Suspicion = | too_cold

// This has its own 2.00, so that a slip in `max_shortfall` would be caught.
pub spec fn suspicion_of(moments: [Air]) -> Suspicion? {
  if moments.sum(at => at.lift()) < -2_00 * moments.size { return :too_cold }
  none
}

pub fn find(sums: Sums) -> Suspicion? {
  claim every moments: [Air] {
    if sums.are_of(moments) { result == suspicion_of(moments) }
  }

  if sums.lift < -max_shortfall * sums.count { return :too_cold }
  none
}
