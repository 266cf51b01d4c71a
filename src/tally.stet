// All that a hall's survey needs from its log. Its size doesn't grow with the rows.
//
// A `Tally` takes rows in any order, so a core keeps one for all that it reads. A `History` has
// what depends on their order, so each part of the log has its own: the runs of equal readings,
// which show stuck sensors, and each rack's peak lift, with the first row that has it.
part proofs/history, proofs/loading, proofs/tally

import ./air { Air }
import ./contenders { Contenders, Sealing }
import ./diagnosis { Ceilings, Diagnosis, Policy, gain_of }
import ./excerpt { Excerpt, Row, air_in, column, moments_in, reading, table_of }
import ./hall { Supply }
import ./leak { Bracket }
import ./overheating { Overheating }
import ./peaks { Peaks }
import ./racks { Layout, Rack, Sensors }
import ./regression { Regression }
import ./rules { Table }
import ./runs { Runs }
import ./strips { Lane, RowCount, Strip, Strips, Wiring, is_loaded, lanes, readings_in }
import ./stuck { Fault, Run, is_verdict }
import ./temperature { Temperature, are_extremes }
import ./tiles { Tile }
import ./trust { Evidence }

// `brackets` says where each rack's gain is expected to be, or none if it should have no leak.
pub data Setup { layout: read Layout, listed: [Rack], policy: Policy, brackets: [Bracket?] }
  where layout.racks.size == listed.size == brackets.size

// The racks that share a vector.
type Bank {
  wiring: Wiring,
  regression: Regression = Regression.new(),
  contenders: Contenders,
  overheating: Overheating,
}

pub type Tally {
  coldest_supply: Temperature = temperature.hottest,
  warmest_supply: Temperature = temperature.coldest,
  banks: List<Bank>,
  pub readonly seen: ProofOnly<List<Row>> = proof_only([]),
}

// It has the totals of these rows, for each rack.
pub spec fn Tally.covers(self, setup: Setup, rows: [Row]) -> Bool {
  are_extremes(@coldest_supply, @warmest_supply, column(rows, setup.layout.supply))
    and @banks.size == setup.listed.size.ceil_div(lanes)
    and every rack in 0..setup.listed.size {
      @banks[rack / lanes].covers(setup, rack, setup.moments(rack, rows))
    }
}

pub fn Tally.new(setup: Setup) -> Tally {
  claim result.seen.size == 0 and result.covers(setup, [])

  Tally {
    banks: List.filled_by(setup.listed.size.ceil_div(lanes), index => Bank.new(setup, index)),
  }
}

fn Bank.new(setup: Setup, index: Size) -> Bank {
  claim every rack in 0..setup.listed.size {
    if rack / lanes == index { result.covers(setup, rack, []) }
  }

  (from, to) = (index * lanes, min((index + 1) * lanes, setup.listed.size))
  brackets = setup.brackets[from..to]
  Bank {
    wiring: Wiring.new(setup.layout.racks[from..to]),
    contenders: Contenders.new(brackets, setup.policy.sealed),
    overheating: Overheating.new(setup.listed[from..to].map(rack => rack.limit), brackets),
  }
}

// The history of the racks in one bank.
type BankHistory {
  inlets: Runs = Runs.new(),
  exhausts: Runs = Runs.new(),
  peaks: Peaks = Peaks.new(),
}
  claim @inlets.is_valid() and @exhausts.is_valid()

pub type History {
  rows: Size = 0,
  supply: Runs = Runs.new(),
  banks: List<BankHistory>,
  pub readonly seen: ProofOnly<Excerpt> = proof_only(Excerpt {}),
}
  claim @supply.is_valid() and @rows == @seen.rows.size

// It has followed each sensor through all the rows that it has seen.
pub spec fn History.follows(self, setup: Setup) -> Bool {
  tracks(@supply, 0, setup.layout.supply, @seen, setup.policy.stuck_run)
    and @banks.size == setup.listed.size.ceil_div(lanes)
    and every rack in 0..setup.listed.size { @banks[rack / lanes].tracks(setup, rack, @seen) }
}

pub fn History.new(setup: Setup) -> History {
  claim result.seen.rows.size == 0 and result.follows(setup)

  History { banks: List.filled(setup.listed.size.ceil_div(lanes), BankHistory {}) }
}

// `strips` is scratch space.
pub fn Tally.add(edit self, setup: Setup, tile: Tile, edit history: History, edit strips: Strips) {
  spec next = tile.excerpt(setup.layout.names.size)
  proved require @covers(setup, @seen) and history.follows(setup) and history.seen.leads_to(next)
  claim @seen == old @seen + next.rows and @covers(setup, @seen)
  claim history.seen == (old history.seen).then(next) and history.follows(setup)

  run = setup.policy.stuck_run
  strips.load_supply(tile, setup.layout.supply)
  history.supply.add(strips.supply, strips.rows, run)
  proof supply_is_tracked(old history.supply, history.supply, setup, history.seen, tile, strips)

  (coldest, warmest) = supply_extremes(strips)
  @widen_supply(coldest, warmest)
  proof extremes_join(old self, coldest, warmest, next.rows, setup.layout.supply)

  for i in 0..@banks.size {
    invariant banks_cover(@banks, setup, i, @seen, next.rows)
    invariant banks_track(history.banks, setup, i, history.seen, next)

    edit bank = @banks[i]
    edit bank_history = history.banks[i]
    spec (bank_before, history_before) = (bank, bank_history)
    strips.load_racks(tile, bank.wiring)
    bank.add(strips)
    bank_history.add(strips, run)
    proof {
      loaded_bank_shows(strips, bank_before, setup, i, @seen, tile)
      adding_covers_a_bank(bank_before, bank, setup, i, @seen, next, strips)
      adding_tracks_a_bank(history_before, bank_history, setup, i, history.seen, next, strips)
    }
  }

  history.rows += strips.rows
  history.seen = proof_only(history.seen.then(next))
  @seen = proof_only(@seen + next.rows)
}

fn Tally.widen_supply(edit self, coldest: Temperature, warmest: Temperature) {
  @coldest_supply = min(@coldest_supply, coldest)
  @warmest_supply = max(@warmest_supply, warmest)
}

fn supply_extremes(strips: Strips) -> (Temperature, Temperature) {
  claim are_extremes(result.0, result.1, readings_in(strips.supply, 0, strips.rows))

  var coldest: Temperature = temperature.hottest, warmest: Temperature = temperature.coldest
  for row in 1..strips.rows + 1 {
    coldest = min(coldest, strips.supply[row][0])
    warmest = max(warmest, strips.supply[row][0])
  }

  (coldest, warmest)
}

fn Bank.add(edit self, strips: Strips) {
  claim every lane in 0..lanes { @extends(old self, lane, strips.moments(lane)) }

  @regression.add(strips)
  @contenders.add(strips)
  @overheating.add(strips)
}

fn BankHistory.add(edit self, strips: Strips, run: Run) {
  claim every lane in 0..lanes { @extends(old self, lane, strips, run) }

  @inlets.add(strips.inlet, strips.rows, run)
  @exhausts.add(strips.exhaust, strips.rows, run)
  @peaks.append(Peaks.of(strips))
}

pub fn Tally.merge(edit self, setup: Setup, other: Tally) {
  proved require @covers(setup, @seen) and other.covers(setup, other.seen)
  claim @seen == old @seen + other.seen and @covers(setup, @seen)

  (coldest, warmest) = (other.coldest_supply, other.warmest_supply)
  @widen_supply(coldest, warmest)
  for i in 0..setup.listed.size.ceil_div(lanes) {
    spec before = @banks[i]
    @banks[i].merge(other.banks[i])
    proof merging_covers_a_bank(before, other.banks[i], @banks[i], setup, i, @seen, other.seen)
  }

  @seen = proof_only(@seen + other.seen)
}

fn Bank.merge(edit self, other: Bank) {
  claim every lane in 0..lanes { @joins(old self, other, lane) }

  @regression.append(other.regression)
  @contenders.append(other.contenders)
  @overheating.append(other.overheating)
}

// Adds the part of the log that comes next.
pub fn History.append(edit self, setup: Setup, later: History) {
  proved require @follows(setup) and later.follows(setup) and @seen.leads_to(later.seen)
  claim @seen == (old @seen).then(later.seen) and @follows(setup)

  run = setup.policy.stuck_run
  @supply.append(later.supply, run)
  spec sensor = setup.layout.supply
  proof appending_tracks(old @supply, later.supply, @supply, 0, sensor, @seen, later.seen, run)
  for i in 0..@banks.size {
    invariant banks_track(@banks, setup, i, @seen, later.seen)

    spec before = @banks[i]
    @banks[i].append(later.banks[i], run)
    proof appending_tracks_a_bank(before, later.banks[i], @banks[i], setup, i, @seen, later.seen)
  }

  @rows += later.rows
  @seen = proof_only(@seen.then(later.seen))
}

fn BankHistory.append(edit self, later: BankHistory, run: Run) {
  claim every lane in 0..lanes { @joins(old self, later, lane, run) }

  @inlets.append(later.inlets, run)
  @exhausts.append(later.exhausts, run)
  @peaks.append(later.peaks)
}

// The rest is for the tally and the history of a whole log.

pub spec fn History.table(self, setup: Setup) -> Table { table_of(setup.layout.names, @seen.rows) }

// The tally and the history are of the same rows, and the layout is that of the listed racks.
pub spec fn Tally.matches(self, setup: Setup, history: History) -> Bool {
  setup.layout.is_for(setup.listed) and history.follows(setup) and @covers(setup, history.seen.rows)
}

fn History.stuck_supply(self, setup: Setup) -> Fault? {
  spec readings = column(@seen.rows, setup.layout.supply)
  proved require @follows(setup)
  claim is_verdict(result, readings, setup.policy.stuck_run)

  found = @supply.stuck(0, setup.policy.stuck_run)
  proof runs.findings_are_right(@supply, 0, readings, setup.policy.stuck_run, found)
  found
}

pub fn Tally.supply_air(self, setup: Setup, history: History) -> Supply {
  spec log = history.table(setup)
  proved require @matches(setup, history) and history.seen.rows.size > 0
  claim rules.is_supply(result, log.series("supply"), setup.policy.stuck_run)

  proof rules.layout_finds_columns(log, history.seen.rows.size, setup.layout, setup.listed)
  Supply { coldest: @coldest_supply, warmest: @warmest_supply, stuck: history.stuck_supply(setup) }
}

// Returns what `diagnosis.diagnose` would for each rack, or none if the brackets don't settle that.
pub fn Tally.diagnoses(self, setup: Setup, history: History) -> List<Diagnosis>? {
  spec log = history.table(setup)
  proved require @matches(setup, history)
  claim if result is some(all) { rules.are_diagnoses(all, log, setup.listed, setup.policy) }

  stuck_supply = history.stuck_supply(setup)
  var diagnoses = List<Diagnosis>()
  diagnoses.reserve(setup.listed.size)
  for rack in 0..setup.listed.size {
    (bank, bank_history) = (@banks[rack / lanes], history.banks[rack / lanes])
    proof table_has_the_moments(setup, history.seen.rows, rack)
    diagnoses.push(try bank.diagnose(setup, rack, bank_history, stuck_supply, history.seen))
  }

  diagnoses
}

// Brackets that are sure to settle each rack, if the same readings are tallied again.
pub fn Tally.exact_brackets(self, setup: Setup) -> List<Bracket?> {
  List.filled_by(setup.listed.size, i => {
    :measured(gain) = leak.fit(@banks[i / lanes].regression.sums(i % lanes)) else return none
    Bracket { low: gain, high: gain }
  })
}

fn Bank.diagnose(
  self,
  setup: Setup,
  rack: Size,
  history: BankHistory,
  stuck_supply: Fault?,
  seen: ProofOnly<Excerpt>,
) -> Diagnosis? {
  require rack < setup.listed.size
  spec moments = setup.moments(rack, seen.rows)
  proved require @covers(setup, rack, moments) and history.tracks(setup, rack, seen)
  proved require is_verdict(stuck_supply, air.supplies(moments), setup.policy.stuck_run)
  claim if result is some(given) {
    rules.is_diagnosis(given, moments, setup.listed[rack].limit, setup.policy)
  }

  (lane, policy) = (rack % lanes, setup.policy)
  evidence = Evidence {
    excess: @overheating.excess(lane),
    sums: @regression.sums(lane),
    stuck_supply,
    stuck_inlet: history.inlets.stuck(lane, policy.stuck_run),
    stuck_exhaust: history.exhausts.stuck(lane, policy.stuck_run),
  }

  proof evidence_is_right(evidence, self, history, setup, rack, seen)
  var found = trust.screen(evidence, policy.stuck_run, proof_only(moments))
  if found.doubt is not none { return found }

  gain = gain_of(found.leak)
  if gain != 0 and not (try setup.brackets[rack]).has(gain) { return none }

  limit = setup.listed[rack].limit
  proof overheating.totals_are_right(@overheating, lane, moments, limit, setup.brackets[rack], gain)
  if found.excess != 0 { found.cause = try @overheating.cause(lane, gain) }

  target = limit - policy.margin
  peak = Int(history.peaks.lift[lane])
  left = if gain == 0 { peak } else { @contenders.peak_left(lane, peak, gain, policy.sealed) }
  proof contenders.peak_lift_gives_the_ceiling(moments, target, policy.sealed)
  proof contenders.peaks_give_the_ceiling(moments, target, Sealing { gain, sealed: policy.sealed })
  found.ceilings = Ceilings { now: target - peak, sealed: target - left }
  found.worst_row = history.peaks.row[lane]
  found
}
