// Diagnoses every rack in a log, and plans the hall's sealing work.
import parallel
import ./diagnosis { Diagnosis, Margin, Policy }
import ./log { Log }
import ./passes { Readings }
import ./plan
import ./predict { Percent }
import ./racks { Rack }
import ./stuck { Stretch }
import ./temperature { Temperature }

pub data Choices { stuck_after: Duration, margin: Margin, sealed: Percent }

pub data Finding { rack: Rack, diagnosis: Diagnosis }

pub data Survey {
  policy: Policy,
  coldest_supply: Temperature,
  warmest_supply: Temperature,
  stuck_supply: Stretch?,
  ranked: List<Finding>,
  settings: List<Int>?,  // The setting at position n is for when the first n racks are sealed.
}

pub fn survey(source: Log, listed: [Rack], choices: Choices) -> Survey {
  require listed.size == source.layout.racks.size

  stuck_run = stuck.run_for(choices.stuck_after, source.interval)
  policy = Policy { stuck_run, margin: choices.margin, sealed: choices.sealed }
  supply = source.series(source.layout.supply)
  diagnoses = parallel.filled_by(listed.size, i => {
    inlet = source.series(source.layout.racks[i].inlet)
    exhaust = source.series(source.layout.racks[i].exhaust)
    diagnosis.diagnose(Readings { supply, inlet, exhaust }, listed[i].limit, policy)
  })

  ranked = plan.ranking(diagnoses).map(i => Finding { rack: listed[i], diagnosis: diagnoses[i] })
  Survey {
    policy,
    coldest_supply: supply.min() else panic("a log has rows"),
    warmest_supply: supply.max() else panic("a log has rows"),
    stuck_supply: stuck.find(supply, stuck_run),
    settings: plan.settings(ranked.map(finding => finding.diagnosis.ceilings)),
    ranked,
  }
}

// Whether the log was long enough to check the sensors, and none of them was stuck.
pub fn Survey.is_sound(self) -> Bool {
  @settings is not none and @ranked.all(finding => finding.diagnosis.stuck_exhaust is none)
}
