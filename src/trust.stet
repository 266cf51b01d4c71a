// Decides what a rack's sensors can be trusted for, and withholds the rest. Both ways of reading a
// log gather the same evidence for this.
import ./air { Air }
import ./diagnosis { Diagnosis }
import ./leak
import ./passes { Sums }
import ./rules
import ./stuck { Fault, Run, is_verdict }
import ./suspect { suspicion_of }

// Why a rack's inlet can't be predicted. Where several apply, the first is given.
pub type Doubt = short_log | stuck_sensor | suspect_inlet

pub data Evidence {
  excess: Int,
  sums: Sums,
  stuck_supply: Fault?,
  stuck_inlet: Fault?,
  stuck_exhaust: Fault?,
}

pub spec fn Evidence.is_of(self, moments: [Air], run: Int) -> Bool {
  @sums.are_of(moments)
    and is_verdict(@stuck_supply, air.supplies(moments), run)
    and is_verdict(@stuck_inlet, air.inlets(moments), run)
    and is_verdict(@stuck_exhaust, air.exhausts(moments), run)
}

// Returns all that can be said of a rack without predicting its inlet. If that has a doubt, it's
// the whole diagnosis. Otherwise the caller adds the cause, the ceilings and the worst row.
pub fn screen(evidence: Evidence, run: Run, moments: ProofOnly<List<Air>>) -> Diagnosis {
  proved require evidence.is_of(moments, run)
  spec can_compare =
    rules.is_trusted(air.supplies(moments), run) and rules.is_trusted(air.inlets(moments), run)
  claim result.suspect_inlet == if can_compare { suspicion_of(moments) } else { none }
  claim (result.doubt is none) == (can_compare and suspicion_of(moments) is none)
  claim if result.doubt is none and evidence.stuck_exhaust is none {
    rules.is_fit(result.leak, moments)
  }

  Evidence { excess, sums, stuck_supply, stuck_inlet, stuck_exhaust } = evidence
  suspicion = suspect.find(sums)
  proof suspect.sums_are_enough(sums, moments, suspicion)
  doubt: Doubt? = if sums.count < run {
    :short_log
  } else if stuck_supply is not none or stuck_inlet is not none {
    :stuck_sensor
  } else if suspicion is not none {
    :suspect_inlet
  } else {
    none
  }

  Diagnosis {
    excess,
    cause: if excess == 0 { none } else { :unclear },
    leak: if doubt is none and stuck_exhaust is none { leak.fit(sums) } else { :unknown },
    ceilings: none,
    worst_row: none,
    stuck_inlet,
    stuck_exhaust,
    suspect_inlet: if doubt == :suspect_inlet { suspicion } else { none },
    doubt,
  }
}
