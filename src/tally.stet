// All that a hall's survey needs from its log. Its size doesn't grow with the rows.
//
// A `Tally` takes rows in any order, so a core keeps one for all that it reads. `Changes` needs
// them in order, so each part of the log has its own.
import ./contenders { Contenders }
import ./diagnosis { Cause, Ceilings, Diagnosis, Policy, gain_of }
import ./hall { Supply }
import ./leak { Bracket, Leak }
import ./overheating { Overheating }
import ./racks { Layout, Rack }
import ./regression { Regression }
import ./runs { Runs }
import ./strips { Strips, Wiring, lanes }
import ./temperature { Temperature }
import ./tiles { Tile }

// `brackets` says where each rack's gain is expected to be, or none if it should have no leak.
pub data Setup { layout: read Layout, listed: [Rack], policy: Policy, brackets: [Bracket?] }
  where layout.racks.size == listed.size == brackets.size

// The racks that share a vector.
type Bank {
  wiring: Wiring,
  regression: Regression = Regression.new(),
  contenders: Contenders,
  overheating: Overheating,
}

pub type Tally {
  coldest_supply: Temperature = temperature.hottest,
  warmest_supply: Temperature = temperature.coldest,
  banks: List<Bank>,
}

pub fn Tally.new(setup: Setup) -> Tally {
  banks = List.filled_by(setup.listed.size.ceil_div(lanes), index => {
    (from, to) = (index * lanes, min((index + 1) * lanes, setup.listed.size))
    brackets = setup.brackets[from..to]
    Bank {
      wiring: Wiring.new(setup.layout.racks[from..to]),
      contenders: Contenders.new(brackets, setup.policy.sealed),
      overheating: Overheating.new(setup.listed[from..to].map(rack => rack.limit), brackets),
    }
  })

  Tally { banks }
}

type BankRuns { inlets: Runs = Runs.new(), exhausts: Runs = Runs.new() }
  claim @inlets.is_valid() and @exhausts.is_valid()

pub type Changes { rows: Size = 0, supply: Runs = Runs.new(), banks: List<BankRuns> }
  claim @supply.is_valid()

pub fn Changes.new(setup: Setup) -> Changes {
  Changes { banks: List.filled(setup.listed.size.ceil_div(lanes), BankRuns {}) }
}

// `strips` is scratch space.
pub fn Tally.add(edit self, setup: Setup, tile: Tile, edit changes: Changes, edit strips: Strips) {
  run = setup.policy.stuck_run
  strips.load_supply(tile, setup.layout.supply)
  changes.rows += strips.rows
  changes.supply.add(strips.supply, strips.rows, run)
  for row in 1..=strips.rows {
    @coldest_supply = min(@coldest_supply, strips.supply[row][0])
    @warmest_supply = max(@warmest_supply, strips.supply[row][0])
  }

  for i, edit bank in @banks {
    strips.load_racks(tile, bank.wiring)
    bank.regression.add(strips)
    bank.contenders.add(strips)
    bank.overheating.add(strips)
    changes.banks[i].inlets.add(strips.inlet, strips.rows, run)
    changes.banks[i].exhausts.add(strips.exhaust, strips.rows, run)
  }
}

pub fn Tally.merge(edit self, other: Tally) {
  @coldest_supply = min(@coldest_supply, other.coldest_supply)
  @warmest_supply = max(@warmest_supply, other.warmest_supply)
  for i, edit bank in @banks {
    bank.regression.append(other.banks[i].regression)
    bank.contenders.append(other.banks[i].contenders)
    bank.overheating.append(other.banks[i].overheating)
  }
}

// Adds the part of the log that comes next.
pub fn Changes.append(edit self, setup: Setup, later: Changes) {
  run = setup.policy.stuck_run
  @rows += later.rows
  @supply.append(later.supply, run)
  for i, edit bank in @banks {
    bank.inlets.append(later.banks[i].inlets, run)
    bank.exhausts.append(later.banks[i].exhausts, run)
  }
}

// The rest is for the tally and the changes of a whole log.

pub fn Tally.supply_air(self, setup: Setup, changes: Changes) -> Supply {
  stuck = changes.supply.stuck(0, setup.policy.stuck_run)
  Supply { coldest: @coldest_supply, warmest: @warmest_supply, stuck }
}

// Returns what `diagnosis.diagnose` would for each rack, or none if the brackets don't settle that.
pub fn Tally.diagnoses(self, setup: Setup, changes: Changes) -> List<Diagnosis>? {
  run = setup.policy.stuck_run
  trusts_supply = changes.rows >= run and changes.supply.stuck(0, run) is none
  var diagnoses = List<Diagnosis>()
  diagnoses.reserve(setup.listed.size)
  for rack in 0..setup.listed.size {
    (bank, runs) = (@banks[rack / lanes], changes.banks[rack / lanes])
    diagnoses.push(try bank.diagnose(setup, rack, runs, trusts_supply))
  }

  diagnoses
}

// Brackets that are sure to settle each rack, if the same readings are tallied again.
pub fn Tally.exact_brackets(self, setup: Setup) -> List<Bracket?> {
  List.filled_by(setup.listed.size, i => {
    :measured(gain) = leak.fit(@banks[i / lanes].regression.sums(i % lanes)) else return none
    Bracket { low: gain, high: gain }
  })
}

fn Bank.diagnose(
  self,
  setup: Setup,
  rack: Size,
  runs: BankRuns,
  trusts_supply: Bool,
) -> Diagnosis? {
  // A sensor that's found stuck earns nothing.
  claim if result is some(given) {
    (given.ceilings is not none) == (trusts_supply and given.stuck_inlet is none)
  }

  claim if result is some(given) and given.stuck_exhaust is not none { given.leak == :unknown }
  claim if result is some(given)
      and given.ceilings is some(ceilings)
      and given.leak is not :measured(_) {
    ceilings.sealed == ceilings.now
  }

  (lane, policy) = (rack % lanes, setup.policy)
  stuck_inlet = runs.inlets.stuck(lane, policy.stuck_run)
  stuck_exhaust = runs.exhausts.stuck(lane, policy.stuck_run)
  can_predict = trusts_supply and stuck_inlet is none
  can_fit = can_predict and stuck_exhaust is none

  found: Leak = if can_fit { leak.fit(@regression.sums(lane)) } else { :unknown }
  gain = gain_of(found)
  if gain != 0 and not (try setup.brackets[rack]).has(gain) { return none }

  excess = @overheating.excess(lane)
  cause: Cause? = if excess == 0 {
    none
  } else if can_predict {
    try @overheating.cause(lane, gain)
  } else {
    :unclear
  }

  target = setup.listed[rack].limit - policy.margin
  peak = Int(@regression.peak_lift[lane])
  left = if gain == 0 { peak } else { @contenders.peak_left(lane, peak, gain, policy.sealed) }
  ceilings = if can_predict { Ceilings { now: target - peak, sealed: target - left } } else { none }
  Diagnosis { excess, cause, leak: found, ceilings, stuck_inlet, stuck_exhaust }
}
