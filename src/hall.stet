// Diagnoses every rack in a log, and plans the hall's sealing work.
import parallel
import ./diagnosis { Ceilings, Diagnosis, Margin, Policy }
import ./dial { Dial }
import ./extent { Extent }
import ./log { Log }
import ./passes { Readings }
import ./plan
import ./predict { Percent }
import ./racks { Rack }
import ./rules { Table, ceilings_in, is_advice, is_ranked }
import ./stuck { Fault }
import ./temperature { Temperature }
import ./trust { Doubt }

pub data Choices { stuck_after: Duration, margin: Margin, sealed: Percent, dial: Dial? = none }

pub data Finding { rack: Rack, diagnosis: Diagnosis }

pub data Supply { coldest: Temperature, warmest: Temperature, stuck: Fault? }

pub data Survey {
  extent: Extent,
  policy: Policy,
  supply: Supply,
  ranked: List<Finding>,
  // The setting at position n is for when the first n racks are sealed. It's none if the dial has
  // none that's cold enough.
  settings: List<Int?>?,
}

// A survey, and for proofs, the readings that it was made from.
pub data Surveyed { survey: Survey, log: ProofOnly<Table> }

pub spec fn Surveyed.keeps_the_rules(self, listed: [Rack], choices: Choices) -> Bool {
  rules.is_survey(@survey, @log, listed, choices)
}

pub fn Choices.policy(self, interval: Duration) -> Policy {
  claim rules.is_policy(result, self, interval)

  Policy {
    stuck_run: stuck.run_for(@stuck_after, interval),
    margin: @margin,
    sealed: @sealed,
    dial: @dial,
  }
}

pub fn survey(source: Log, listed: [Rack], choices: Choices) -> Survey {
  require listed.size == source.layout.racks.size
  proved require source.layout.is_for(listed)
  claim rules.is_survey(result, source.table(), listed, choices)

  spec log = source.table()
  proof rules.layout_finds_columns(log, source.rows, source.layout, listed)
  policy = choices.policy(source.schedule.interval)
  readings = source.series(source.layout.supply)
  diagnoses = parallel.filled_by(listed.size, i => {
    inlet = source.series(source.layout.racks[i].inlet)
    exhaust = source.series(source.layout.racks[i].exhaust)
    diagnosis.diagnose(Readings { supply: readings, inlet, exhaust }, listed[i].limit, policy)
  })

  supply = Supply {
    coldest: readings.min() else panic("a log has rows"),
    warmest: readings.max() else panic("a log has rows"),
    stuck: stuck.find(readings, policy.stuck_run),
  }

  surveyed = Survey.new(source.extent(), policy, supply, listed, diagnoses)
  proof rules.parts_make_a_survey(surveyed, diagnoses, log, listed, choices)
  surveyed
}

pub fn Survey.new(
  extent: Extent,
  policy: Policy,
  supply: Supply,
  listed: [Rack],
  diagnoses: [Diagnosis],
) -> Survey {
  require listed.size == diagnoses.size
  claim result.extent == extent and result.policy == policy and result.supply == supply
  claim is_permutation(result.ranked, rules.findings(listed, diagnoses))
  claim is_ranked(result.ranked) and is_advice(result.settings, result.ranked, policy.dial)

  findings = List.filled_by(listed.size, i => Finding { rack: listed[i], diagnosis: diagnoses[i] })
  order = plan.ranking(diagnoses)
  ranked = order.map(i => findings[i])
  prove findings == rules.findings(listed, diagnoses)
  proof rules.reordering_is_permutation(ranked, findings, order)
  Survey { extent, policy, supply, ranked, settings: settings_for(ranked, policy.dial) }
}

// Returns none unless every rack has a ceiling.
fn settings_for(ranked: [Finding], dial: Dial?) -> List<Int?>? {
  proved require is_ranked(ranked)
  claim is_advice(result, ranked, dial)

  var racks = List<Ceilings>()
  for finding in ranked { racks.push(try finding.diagnosis.ceilings) }

  plan.settings(racks, dial)
}

// Why there are no settings. Of the racks' doubts, it's the one that `Doubt` lists first.
pub fn Survey.doubt(self) -> Doubt? {
  doubts = @ranked.filter_map(finding => finding.diagnosis.doubt)
  doubts.min_by(doubt => Int(doubt))
}

// Whether a setting is suggested, and no sensor was stuck or suspect.
pub fn Survey.is_sound(self) -> Bool {
  claim result == rules.is_all_clear(self)

  @settings is some(steps)
    and steps.last() is some(some(_))
    and @ranked.all(finding => finding.diagnosis.stuck_exhaust is none)
}
