// All that a hall's survey needs from its log. Its size doesn't grow with the rows.
//
// A `Tally` takes rows in any order, so a core keeps one for all that it reads. `Changes` needs
// them in order, so each part of the log has its own.
part proofs/tally

import ./air { Air }
import ./contenders { Contenders, Sealing }
import ./diagnosis { Ceilings, Diagnosis, Policy, gain_of }
import ./excerpt { Excerpt, Row, air_in, column, moments_in, reading, table_of }
import ./hall { Supply }
import ./leak { Bracket }
import ./overheating { Overheating }
import ./peaks { Peaks }
import ./racks { Layout, Rack }
import ./regression { Regression }
import ./rules { Table }
import ./runs { Runs }
import ./strips { Lane, RowCount, Strip, Strips, Wiring, is_loaded, lanes, readings_in }
import ./stuck { Fault, Run, is_verdict }
import ./temperature { Temperature, are_extremes }
import ./tiles { Tile }
import ./trust { Evidence }

// `brackets` says where each rack's gain is expected to be, or none if it should have no leak.
pub data Setup { layout: read Layout, listed: [Rack], policy: Policy, brackets: [Bracket?] }
  where layout.racks.size == listed.size == brackets.size

// The racks that share a vector.
type Bank {
  wiring: Wiring,
  regression: Regression = Regression.new(),
  contenders: Contenders,
  overheating: Overheating,
}

pub type Tally {
  coldest_supply: Temperature = temperature.hottest,
  warmest_supply: Temperature = temperature.coldest,
  banks: List<Bank>,
  pub readonly seen: ProofOnly<List<Row>> = proof_only([]),
}

// It has the totals of these rows, for each rack.
pub spec fn Tally.covers(self, setup: Setup, rows: [Row]) -> Bool {
  are_extremes(@coldest_supply, @warmest_supply, column(rows, setup.layout.supply))
    and @banks.size == setup.listed.size.ceil_div(lanes)
    and every rack in 0..setup.listed.size {
      @banks[rack / lanes].covers(setup, rack, setup.moments(rack, rows))
    }
}

pub fn Tally.new(setup: Setup) -> Tally {
  claim result.seen.size == 0 and result.covers(setup, [])

  Tally {
    banks: List.filled_by(setup.listed.size.ceil_div(lanes), index => Bank.new(setup, index)),
  }
}

fn Bank.new(setup: Setup, index: Size) -> Bank {
  claim every rack in 0..setup.listed.size {
    if rack / lanes == index { result.covers(setup, rack, []) }
  }

  (from, to) = (index * lanes, min((index + 1) * lanes, setup.listed.size))
  brackets = setup.brackets[from..to]
  Bank {
    wiring: Wiring.new(setup.layout.racks[from..to]),
    contenders: Contenders.new(brackets, setup.policy.sealed),
    overheating: Overheating.new(setup.listed[from..to].map(rack => rack.limit), brackets),
  }
}

type BankChanges {
  inlets: Runs = Runs.new(),
  exhausts: Runs = Runs.new(),
  peaks: Peaks = Peaks.new(),
}
  claim @inlets.is_valid() and @exhausts.is_valid()

pub type Changes {
  rows: Size = 0,
  supply: Runs = Runs.new(),
  banks: List<BankChanges>,
  pub readonly seen: ProofOnly<Excerpt> = proof_only(Excerpt {}),
}
  claim @supply.is_valid() and @rows == @seen.rows.size

// It has followed each sensor through all the rows that it has seen.
pub spec fn Changes.follow(self, setup: Setup) -> Bool {
  tracks(@supply, 0, setup.layout.supply, @seen, setup.policy.stuck_run)
    and @banks.size == setup.listed.size.ceil_div(lanes)
    and every rack in 0..setup.listed.size { @banks[rack / lanes].track(setup, rack, @seen) }
}

pub fn Changes.new(setup: Setup) -> Changes {
  claim result.seen.rows.size == 0 and result.follow(setup)

  Changes { banks: List.filled(setup.listed.size.ceil_div(lanes), BankChanges {}) }
}

// `strips` is scratch space.
pub fn Tally.add(edit self, setup: Setup, tile: Tile, edit changes: Changes, edit strips: Strips) {
  spec next = tile.excerpt(setup.layout.names.size)
  proved require @covers(setup, @seen) and changes.follow(setup) and changes.seen.leads_to(next)
  claim @seen == old @seen + next.rows and @covers(setup, @seen)
  claim changes.seen == (old changes.seen).then(next) and changes.follow(setup)

  run = setup.policy.stuck_run
  strips.load_supply(tile, setup.layout.supply)
  proof loaded_lane_shows(
    strips.supply,
    strips.rows,
    0,
    tile,
    setup.layout.supply,
    setup.layout.names.size,
  )
  changes.supply.add(strips.supply, strips.rows, run)
  proof adding_tracks(
    old changes.supply,
    changes.supply,
    0,
    setup.layout.supply,
    changes.seen,
    next,
    strips.supply,
    strips.rows,
    run,
  )

  (coldest, warmest) = supply_extremes(strips)
  proof extremes_join(
    @coldest_supply, @warmest_supply, @seen, coldest, warmest, next.rows, setup.layout.supply,
  )
  @coldest_supply = min(@coldest_supply, coldest)
  @warmest_supply = max(@warmest_supply, warmest)

  for i in 0..@banks.size {
    invariant every rack in 0..setup.listed.size {
      @banks[rack / lanes].covers(
        setup,
        rack,
        setup.moments(rack, if rack / lanes < i { @seen + next.rows } else { @seen }),
      )
    }

    invariant every rack in 0..setup.listed.size {
      changes.banks[rack / lanes].track(
        setup,
        rack,
        if rack / lanes < i { changes.seen.then(next) } else { changes.seen },
      )
    }

    edit bank = @banks[i]
    edit runs = changes.banks[i]
    spec (bank_before, runs_before) = (bank, runs)
    strips.load_racks(tile, bank.wiring)
    bank.add(strips)
    runs.add(strips, run)
    tile_peaks = Peaks.of(strips)
    runs.peaks.append(tile_peaks)
    prove every rack in 0..setup.listed.size {
      if rack / lanes == i {
        bank.covers(setup, rack, setup.moments(rack, @seen + next.rows))
          and runs.track(setup, rack, changes.seen.then(next))
      }
    } by {
      prove bank_before.wiring.connects(rack % lanes, setup.layout.racks[rack])
      loaded_rack_shows(strips, setup, rack, tile)
      adding_covers(bank_before, bank, setup, rack, @seen, next.rows)
      peaks_follow(runs_before.peaks, tile_peaks, runs.peaks, setup, rack, changes.seen, next)
      adding_tracks(
        runs_before.inlets,
        runs.inlets,
        rack % lanes,
        setup.layout.racks[rack].inlet,
        changes.seen,
        next,
        strips.inlet,
        strips.rows,
        run,
      )
      adding_tracks(
        runs_before.exhausts,
        runs.exhausts,
        rack % lanes,
        setup.layout.racks[rack].exhaust,
        changes.seen,
        next,
        strips.exhaust,
        strips.rows,
        run,
      )
    }
  }

  changes.rows += strips.rows
  changes.seen = proof_only(changes.seen.then(next))
  @seen = proof_only(@seen + next.rows)
}

fn supply_extremes(strips: Strips) -> (Temperature, Temperature) {
  claim are_extremes(result.0, result.1, readings_in(strips.supply, 0, strips.rows))

  var coldest: Temperature = temperature.hottest, warmest: Temperature = temperature.coldest
  for row in 1..strips.rows + 1 {
    coldest = min(coldest, strips.supply[row][0])
    warmest = max(warmest, strips.supply[row][0])
  }

  (coldest, warmest)
}

fn Bank.add(edit self, strips: Strips) {
  claim every lane in 0..lanes { @extends(old self, lane, strips.moments(lane)) }

  @regression.add(strips)
  @contenders.add(strips)
  @overheating.add(strips)
}

fn BankChanges.add(edit self, strips: Strips, run: Run) {
  claim @peaks == old @peaks
  claim every lane in 0..lanes {
    @inlets.extends(old @inlets, lane, strips.inlet, strips.rows, run)
      and @exhausts.extends(old @exhausts, lane, strips.exhaust, strips.rows, run)
  }

  @inlets.add(strips.inlet, strips.rows, run)
  @exhausts.add(strips.exhaust, strips.rows, run)
}

pub fn Tally.merge(edit self, setup: Setup, other: Tally) {
  proved require @covers(setup, @seen) and other.covers(setup, other.seen)
  claim @seen == old @seen + other.seen and @covers(setup, @seen)

  proof extremes_join(
    @coldest_supply, @warmest_supply, @seen, other.coldest_supply, other.warmest_supply, other.seen,
    setup.layout.supply,
  )
  @coldest_supply = min(@coldest_supply, other.coldest_supply)
  @warmest_supply = max(@warmest_supply, other.warmest_supply)
  for i in 0..setup.listed.size.ceil_div(lanes) {
    spec before = @banks[i]
    @banks[i].merge(other.banks[i])
    prove every rack in 0..setup.listed.size {
      if rack / lanes == i {
        @banks[i].covers(setup, rack, setup.moments(rack, @seen + other.seen))
      }
    } by {
      merging_covers(before, other.banks[i], @banks[i], setup, rack, @seen, other.seen)
    }
  }

  @seen = proof_only(@seen + other.seen)
}

fn Bank.merge(edit self, other: Bank) {
  claim every lane in 0..lanes { @joins(old self, other, lane) }

  @regression.append(other.regression)
  @contenders.append(other.contenders)
  @overheating.append(other.overheating)
}

// Adds the part of the log that comes next.
pub fn Changes.append(edit self, setup: Setup, later: Changes) {
  proved require @follow(setup) and later.follow(setup) and @seen.leads_to(later.seen)
  claim @seen == (old @seen).then(later.seen) and @follow(setup)

  run = setup.policy.stuck_run
  @supply.append(later.supply, run)
  proof appending_tracks(
    old @supply,
    later.supply,
    @supply,
    0,
    setup.layout.supply,
    @seen,
    later.seen,
    run,
  )
  for i in 0..@banks.size {
    invariant every rack in 0..setup.listed.size {
      @banks[rack / lanes].track(
        setup,
        rack,
        if rack / lanes < i { @seen.then(later.seen) } else { @seen },
      )
    }

    edit bank = @banks[i]
    spec before = bank
    bank.inlets.append(later.banks[i].inlets, run)
    bank.exhausts.append(later.banks[i].exhausts, run)
    bank.peaks.append(later.banks[i].peaks)
    prove every rack in 0..setup.listed.size {
      if rack / lanes == i { bank.track(setup, rack, @seen.then(later.seen)) }
    } by {
      (lane, sensors) = (rack % lanes, setup.layout.racks[rack])
      peaks_follow(before.peaks, later.banks[i].peaks, bank.peaks, setup, rack, @seen, later.seen)
      appending_tracks(
        before.inlets,
        later.banks[i].inlets,
        bank.inlets,
        lane,
        sensors.inlet,
        @seen,
        later.seen,
        run,
      )
      appending_tracks(
        before.exhausts,
        later.banks[i].exhausts,
        bank.exhausts,
        lane,
        sensors.exhaust,
        @seen,
        later.seen,
        run,
      )
    }
  }

  @rows += later.rows
  @seen = proof_only(@seen.then(later.seen))
}

// The rest is for the tally and the changes of a whole log.

pub spec fn Changes.table(self, setup: Setup) -> Table { table_of(setup.layout.names, @seen.rows) }

// The tally and the changes are of the same rows, and the layout is that of the listed racks.
pub spec fn Tally.matches(self, setup: Setup, changes: Changes) -> Bool {
  setup.layout.is_for(setup.listed) and changes.follow(setup) and @covers(setup, changes.seen.rows)
}

pub fn Tally.supply_air(self, setup: Setup, changes: Changes) -> Supply {
  spec log = changes.table(setup)
  proved require @matches(setup, changes) and changes.seen.rows.size > 0
  claim rules.is_supply(result, log.series("supply"), setup.policy.stuck_run)

  stuck = changes.supply.stuck(0, setup.policy.stuck_run)
  proof {
    readings = column(changes.seen.rows, setup.layout.supply)
    rules.layout_finds_columns(log, changes.seen.rows.size, setup.layout, setup.listed)
    runs.findings_are_right(changes.supply, 0, readings, setup.policy.stuck_run, stuck)
  }

  Supply { coldest: @coldest_supply, warmest: @warmest_supply, stuck }
}

// Returns what `diagnosis.diagnose` would for each rack, or none if the brackets don't settle that.
pub fn Tally.diagnoses(self, setup: Setup, changes: Changes) -> List<Diagnosis>? {
  spec log = changes.table(setup)
  proved require @matches(setup, changes)
  claim if result is some(all) { rules.are_diagnoses(all, log, setup.listed, setup.policy) }

  run = setup.policy.stuck_run
  stuck_supply = changes.supply.stuck(0, run)
  proof runs.findings_are_right(
    changes.supply,
    0,
    column(changes.seen.rows, setup.layout.supply),
    run,
    stuck_supply,
  )
  var diagnoses = List<Diagnosis>()
  diagnoses.reserve(setup.listed.size)
  for rack in 0..setup.listed.size {
    (bank, bank_runs) = (@banks[rack / lanes], changes.banks[rack / lanes])
    proof table_has_the_moments(setup, changes.seen.rows, rack)
    diagnoses.push(try bank.diagnose(setup, rack, bank_runs, stuck_supply, changes.seen))
  }

  diagnoses
}

// Brackets that are sure to settle each rack, if the same readings are tallied again.
pub fn Tally.exact_brackets(self, setup: Setup) -> List<Bracket?> {
  List.filled_by(setup.listed.size, i => {
    :measured(gain) = leak.fit(@banks[i / lanes].regression.sums(i % lanes)) else return none
    Bracket { low: gain, high: gain }
  })
}

fn Bank.diagnose(
  self,
  setup: Setup,
  rack: Size,
  changes: BankChanges,
  stuck_supply: Fault?,
  seen: ProofOnly<Excerpt>,
) -> Diagnosis? {
  require rack < setup.listed.size
  spec moments = setup.moments(rack, seen.rows)
  proved require @covers(setup, rack, moments) and changes.track(setup, rack, seen)
  proved require is_verdict(stuck_supply, air.supplies(moments), setup.policy.stuck_run)
  claim if result is some(given) {
    rules.is_diagnosis(given, moments, setup.listed[rack].limit, setup.policy)
  }

  (lane, policy) = (rack % lanes, setup.policy)
  evidence = Evidence {
    excess: @overheating.excess(lane),
    sums: @regression.sums(lane),
    stuck_supply,
    stuck_inlet: changes.inlets.stuck(lane, policy.stuck_run),
    stuck_exhaust: changes.exhausts.stuck(lane, policy.stuck_run),
  }

  proof evidence_is_right(evidence, self, changes, setup, rack, seen)
  var found = trust.screen(evidence, policy.stuck_run, proof_only(moments))
  if found.doubt is not none { return found }

  gain = gain_of(found.leak)
  if gain != 0 and not (try setup.brackets[rack]).has(gain) { return none }

  limit = setup.listed[rack].limit
  proof overheating.totals_are_right(@overheating, lane, moments, limit, setup.brackets[rack], gain)
  if found.excess != 0 { found.cause = try @overheating.cause(lane, gain) }

  target = limit - policy.margin
  peak = Int(changes.peaks.lift[lane])
  left = if gain == 0 { peak } else { @contenders.peak_left(lane, peak, gain, policy.sealed) }
  proof contenders.peak_lift_gives_the_ceiling(moments, target, policy.sealed)
  proof contenders.peaks_give_the_ceiling(moments, target, Sealing { gain, sealed: policy.sealed })
  found.ceilings = Ceilings { now: target - peak, sealed: target - left }
  found.worst_row = changes.peaks.row[lane]
  found
}
