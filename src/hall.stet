// Diagnoses every rack in a log, and plans the hall's sealing work.
import parallel
import ./diagnosis { Ceilings, Diagnosis, Margin, Policy }
import ./log { Extent, Log }
import ./passes { Readings }
import ./plan
import ./predict { Percent }
import ./racks { Rack }
import ./stuck { Stretch }
import ./temperature { Temperature }

pub data Choices { stuck_after: Duration, margin: Margin, sealed: Percent }

pub data Finding { rack: Rack, diagnosis: Diagnosis }

pub data Supply { coldest: Temperature, warmest: Temperature, stuck: Stretch? }

pub data Survey {
  extent: Extent,
  policy: Policy,
  supply: Supply,
  ranked: List<Finding>,
  settings: List<Int>?,  // The setting at position n is for when the first n racks are sealed.
}

pub fn Choices.policy(self, interval: Duration) -> Policy {
  Policy { stuck_run: stuck.run_for(@stuck_after, interval), margin: @margin, sealed: @sealed }
}

pub fn survey(source: Log, listed: [Rack], choices: Choices) -> Survey {
  require listed.size == source.layout.racks.size

  policy = choices.policy(source.interval)
  readings = source.series(source.layout.supply)
  diagnoses = parallel.filled_by(listed.size, i => {
    inlet = source.series(source.layout.racks[i].inlet)
    exhaust = source.series(source.layout.racks[i].exhaust)
    diagnosis.diagnose(Readings { supply: readings, inlet, exhaust }, listed[i].limit, policy)
  })

  supply = Supply {
    coldest: readings.min() else panic("a log has rows"),
    warmest: readings.max() else panic("a log has rows"),
    stuck: stuck.find(readings, policy.stuck_run),
  }

  Survey.new(source.extent(), policy, supply, listed, diagnoses)
}

pub fn Survey.new(
  extent: Extent,
  policy: Policy,
  supply: Supply,
  listed: [Rack],
  diagnoses: [Diagnosis],
) -> Survey {
  require listed.size == diagnoses.size
  claim is_ranked(result.ranked) and is_advice(result.settings, result.ranked)

  ranked = plan.ranking(diagnoses).map(i => Finding { rack: listed[i], diagnosis: diagnoses[i] })
  Survey { extent, policy, supply, ranked, settings: settings_for(ranked) }
}

// Returns none unless every rack has a ceiling.
fn settings_for(ranked: [Finding]) -> List<Int>? {
  proved require is_ranked(ranked)
  claim is_advice(result, ranked)

  var racks = List<Ceilings>()
  for rank, finding in ranked {
    invariant racks.size == rank and every i in 0..rank { ranked[i].diagnosis.ceilings == racks[i] }

    racks.push(try finding.diagnosis.ceilings)
  }

  prove racks == ceilings_in(ranked)
  plan.settings(racks)
}

spec fn is_ranked(ranked: [Finding]) -> Bool {
  every j in 0..ranked.size {
    every i in 0..j { plan.may_precede(ranked[i].diagnosis, ranked[j].diagnosis) }
  }
}

spec fn ceilings_in(ranked: [Finding]) -> [Ceilings] {
  ranked.map(finding => finding.diagnosis.ceilings else Ceilings { now: 0, sealed: 0 })
}

// There's a plan exactly when every rack has a ceiling.
spec fn is_advice(settings: List<Int>?, ranked: [Finding]) -> Bool {
  (settings is none) == (any finding in ranked { finding.diagnosis.ceilings is none })
    and if settings is some(steps) { plan.is_plan(steps, ceilings_in(ranked)) }
}

// Whether the log was long enough to check the sensors, and none of them was stuck.
pub fn Survey.is_sound(self) -> Bool {
  @settings is not none and @ranked.all(finding => finding.diagnosis.stuck_exhaust is none)
}
