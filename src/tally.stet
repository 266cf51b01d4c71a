// All that a hall's survey needs from a part of its log. Its size doesn't grow with the rows.
import ./contenders { Contenders }
import ./diagnosis { Cause, Ceilings, Diagnosis, Policy, gain_of }
import ./hall { Supply }
import ./leak { Bracket, Leak }
import ./overheating { Overheating }
import ./racks { Layout, Rack }
import ./regression { Regression }
import ./runs { Runs }
import ./strips { Lane, Strips, Wiring, lanes }
import ./temperature { Temperature }
import ./tiles { Tile }

// `brackets` says where each rack's gain is expected to be, or none if it should have no leak.
pub data Setup { layout: read Layout, listed: [Rack], policy: Policy, brackets: [Bracket?] }
  where layout.racks.size == listed.size == brackets.size

// The racks that share a vector.
type Bank {
  wiring: Wiring,
  regression: Regression = Regression.new(),
  contenders: Contenders,
  overheating: Overheating,
  inlets: Runs = Runs.new(),
  exhausts: Runs = Runs.new(),
}

pub type Tally {
  rows: Size = 0,
  coldest_supply: Temperature = temperature.hottest,
  warmest_supply: Temperature = temperature.coldest,
  supply: Runs = Runs.new(),
  banks: List<Bank>,
}

pub fn Tally.new(setup: Setup) -> Tally {
  banks = List.filled_by(setup.listed.size.ceil_div(lanes), index => {
    (from, to) = (index * lanes, min((index + 1) * lanes, setup.listed.size))
    brackets = setup.brackets[from..to]
    Bank {
      wiring: Wiring.new(setup.layout.racks[from..to]),
      contenders: Contenders.new(brackets, setup.policy.sealed),
      overheating: Overheating.new(setup.listed[from..to].map(rack => rack.limit), brackets),
    }
  })

  Tally { banks }
}

// `strips` is scratch space.
pub fn Tally.add(edit self, setup: Setup, tile: Tile, edit strips: Strips) {
  run = setup.policy.stuck_run
  strips.load_supply(tile, setup.layout.supply)
  @rows += strips.rows
  @supply.add(strips.supply, strips.rows, run)
  for row in 1..=strips.rows {
    @coldest_supply = min(@coldest_supply, strips.supply[row][0])
    @warmest_supply = max(@warmest_supply, strips.supply[row][0])
  }

  for edit bank in @banks {
    strips.load_racks(tile, bank.wiring)
    bank.regression.add(strips)
    bank.contenders.add(strips)
    bank.overheating.add(strips)
    bank.inlets.add(strips.inlet, strips.rows, run)
    bank.exhausts.add(strips.exhaust, strips.rows, run)
  }
}

// Adds the part of the log that comes next.
pub fn Tally.append(edit self, setup: Setup, later: Tally) {
  run = setup.policy.stuck_run
  @rows += later.rows
  @coldest_supply = min(@coldest_supply, later.coldest_supply)
  @warmest_supply = max(@warmest_supply, later.warmest_supply)
  @supply.append(later.supply, run)
  for i, edit bank in @banks {
    bank.regression.append(later.banks[i].regression)
    bank.contenders.append(later.banks[i].contenders)
    bank.overheating.append(later.banks[i].overheating)
    bank.inlets.append(later.banks[i].inlets, run)
    bank.exhausts.append(later.banks[i].exhausts, run)
  }
}

// The rest is for the tally of a whole log.

pub fn Tally.supply_air(self, setup: Setup) -> Supply {
  stuck = @supply.stuck(0, setup.policy.stuck_run)
  Supply { coldest: @coldest_supply, warmest: @warmest_supply, stuck }
}

// Returns what `diagnosis.diagnose` would for each rack, or none if the brackets don't settle that.
pub fn Tally.diagnoses(self, setup: Setup) -> List<Diagnosis>? {
  trusts_supply = @rows >= setup.policy.stuck_run and @supply_air(setup).stuck is none
  var diagnoses = List<Diagnosis>()
  diagnoses.reserve(setup.listed.size)
  for i, rack in setup.listed {
    bank = @banks[i / lanes]
    diagnoses.push(
      try bank.diagnose(i % lanes, rack.limit, setup.brackets[i], setup.policy, trusts_supply)
    )
  }

  diagnoses
}

// Brackets that are sure to settle each rack, if the same readings are tallied again.
pub fn Tally.exact_brackets(self, setup: Setup) -> List<Bracket?> {
  List.filled_by(setup.listed.size, i => {
    :measured(gain) = leak.fit(@banks[i / lanes].regression.sums(i % lanes)) else return none
    Bracket { low: gain, high: gain }
  })
}

fn Bank.diagnose(
  self,
  lane: Lane,
  limit: Temperature,
  bracket: Bracket?,
  policy: Policy,
  trusts_supply: Bool,
) -> Diagnosis? {
  stuck_inlet = @inlets.stuck(lane, policy.stuck_run)
  stuck_exhaust = @exhausts.stuck(lane, policy.stuck_run)
  can_predict = trusts_supply and stuck_inlet is none
  can_fit = can_predict and stuck_exhaust is none

  found: Leak = if can_fit { leak.fit(@regression.sums(lane)) } else { :unknown }
  gain = gain_of(found)
  if gain != 0 and not (try bracket).has(gain) { return none }

  excess = @overheating.excess(lane)
  cause: Cause? = if excess == 0 {
    none
  } else if can_predict {
    try @overheating.cause(lane, gain)
  } else {
    :unclear
  }

  target = limit - policy.margin
  peak = Int(@regression.peak_lift[lane])
  left = if gain == 0 { peak } else { @contenders.peak_left(lane, peak, gain, policy.sealed) }
  ceilings = if can_predict { Ceilings { now: target - peak, sealed: target - left } } else { none }
  Diagnosis { excess, cause, leak: found, ceilings, stuck_inlet, stuck_exhaust }
}
