import ./diagnosis { Policy }
import ./extent { Extent }
import ./hall { Supply, Survey }
import ./periods
import ./racks { Rack }
import ./schedule { Schedule }

fn rack(ceilings: Ceilings?, excess: Int = 0) -> Diagnosis {
  Diagnosis {
    excess,
    cause: none,
    leak: :unknown,
    ceilings,
    worst_row: ceilings.map(_ => Size(0)),
    stuck_inlet: none,
    stuck_exhaust: none,
    suspect_inlet: none,
    doubt: if ceilings is none { :short_log } else { none },
  }
}

fn settings_for(racks: [Diagnosis], dial: Dial? = none) -> List<Int?>? {
  listed = racks.map(_ => Rack { name: "A", limit: 27_00 })
  schedule = Schedule.new(Moment.epoch(), Moment.epoch() + 1m, periods.no_list)
  extent = Extent { schedule, rows: 10, empty_cells: 0, periods: none }
  policy = Policy { stuck_run: 5, margin: 0, sealed: 80, dial }
  supply = Supply { coldest: 0, warmest: 0, stuck: none }
  Survey.new(extent, policy, supply, listed, racks).settings
}

test "three troublesome racks hold a hall down" {
  racks = [(24, 24), (17, 25), (15, 26), (25, 26), (19, 24)].map(((now, sealed)) => rack(Ceilings {
    now,
    sealed,
  }))

  expect ranking(racks) == [2, 1, 4, 0, 3]
  expect settings_for(racks) == [15, 17, 19, 24]
}

test "there's nothing to gain if the worst rack has no leak" {
  racks = [rack(Ceilings { now: 18, sealed: 25 }), rack(Ceilings { now: 17, sealed: 17 })]
  expect settings_for(racks) == [17]
}

test "ties go by overheating and then by position, and a rack with no ceiling is last" {
  same = Ceilings { now: 18, sealed: 25 }
  expect ranking([rack(none, 9), rack(same, 1), rack(same, 2), rack(same, 1)]) == [2, 1, 3, 0]
}

test "one rack with no ceiling leaves the hall with no setting" {
  expect settings_for([rack(Ceilings { now: 18, sealed: 25 }), rack(none)]) is none
}

type Small = Int where 0 <= it <= 4

// Tries every set of racks, and returns the warmest supply for each number of them.
fn best_by_count(ceilings: [Ceilings]) -> List<Int> {
  var best = List.filled(ceilings.size + 1, -1)
  for chosen in 0..1 << ceilings.size {
    var setting = Int.max_value(), count = 0
    for i, each_rack in ceilings {
      is_sealed = (chosen >> i) % 2 == 1
      count += Int(is_sealed)
      setting = min(setting, if is_sealed { each_rack.sealed } else { each_rack.now })
    }

    best[count] = max(best[count], setting)
  }

  best
}

test "no other choice of racks allows a warmer supply" (pairs: [(Small, Small); 5]) {
  ceilings = pairs.map(((now, gained)) => Ceilings { now, sealed: now + gained })
  best = best_by_count(ceilings)
  enough = best.find(best[5]) else panic("the last one is there")
  expect settings_for(ceilings.map(each_rack => rack(each_rack)))
    == best[..enough + 1].map(setting => some(setting))
}

test "nor a warmer setting on a dial" (pairs: [(Small, Small); 5], lowest: Small, steps: Small) {
  step = each(1, 2, 3)
  marks = List.filled_by(steps + 1, i => lowest + i * step)
  dial = Dial { lowest, highest: marks[steps], step }
  ceilings = pairs.map(((now, gained)) => Ceilings { now, sealed: now + gained })
  best = best_by_count(ceilings).map(ceiling => marks.filter(mark => mark <= ceiling).max())
  enough = best.find(best[5]) else panic("the last one is there")
  expect settings_for(ceilings.map(each_rack => rack(each_rack)), dial) == copy best[..enough + 1]
}
