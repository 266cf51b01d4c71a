// Ranks a hall's racks, and works out what sealing them in that order would allow.
import ./diagnosis { Ceilings, Diagnosis }
import ./dial { Dial }

// The racks that need the coldest supply come first. Ties go to the one that overheated more, and
// racks with no ceiling come last.
pub spec fn may_precede(first: Diagnosis, second: Diagnosis) -> Bool {
  (a, b) = (first.ceilings?.now else Int.max_value(), second.ceilings?.now else Int.max_value())
  a < b or (a == b and first.excess >= second.excess)
}

// Returns the racks' positions, in the order to seal them.
pub fn ranking(racks: [Diagnosis]) -> List<Int> {
  claim is_permutation(result, range_list(0, racks.size))
  claim result.size == racks.size and every i in result { 0 <= i < racks.size }
  claim every j in 0..result.size {
    every i in 0..j { may_precede(racks[result[i]], racks[result[j]]) }
  }

  List.filled_by(racks.size, i => i).sorted_by(i => {
    (racks[i].ceilings?.now else Int.max_value(), -racks[i].excess)
  })
}

// The warmest supply that the rack at `rank` can take, once the first `count` racks are sealed.
pub spec fn allowed(ceilings: Ceilings, rank: Int, count: Int) -> Int {
  if rank < count { ceilings.sealed } else { ceilings.now }
}

// With no dial, the supply can be set to any hundredth of a degree.
pub spec fn can_set(dial: Dial?, setting: Int) -> Bool {
  if dial is some(given) { given.has(setting) }
}

// A step has no setting if all of the dial's are too warm, so any setting is warmer than none.
pub spec fn is_warmer(setting: Int, step: Int?) -> Bool {
  if step is some(other) { setting > other }
}

// The step has the warmest setting that isn't above the ceiling, if there's any.
pub spec fn is_warmest(step: Int?, ceiling: Int, dial: Dial?) -> Bool {
  (if step is some(setting) { can_set(dial, setting) and setting <= ceiling })
    and every other: Int {
      if can_set(dial, other) and is_warmer(other, step) { other > ceiling }
    }
}

pub spec fn is_plan(steps: [Int?], racks: [Ceilings], dial: Dial?) -> Bool {
  1 <= steps.size <= racks.size + 1
    // Every rack can take every setting.
    and (every count, step in steps {
      if step is some(setting) {
        every rank in 0..racks.size { setting <= allowed(racks[rank], rank, count) }
      }
    })
    // Each step but the last is as warm as the next rack to seal can take, and the last is warmer,
    // so it's worth going on.
    and (every count in 0..steps.size - 1 {
      is_warmest(steps[count], racks[count].now, dial)
        and steps[steps.size - 1] is some(last)
        and is_warmer(last, steps[count])
    })
    // The last is as warm as one of the racks could take, even if it were sealed.
    and (any rack in racks { is_warmest(steps[steps.size - 1], rack.sealed, dial) })
}

pub spec fn is_in_order(racks: [Ceilings]) -> Bool {
  every j in 0..racks.size {
    every i in 0..j { racks[i].now <= racks[j].now }
  }
}

// Returns the hall's supply setting with no rack sealed, then with the first one, the first two and
// so on, until more sealing wouldn't raise it. A step that needs colder air than the dial can give
// has none.
pub fn settings(racks: [Ceilings], dial: Dial?) -> List<Int?> {
  require not racks.is_empty()
  proved require is_in_order(racks)
  claim is_plan(result, racks, dial)

  ceiling = racks.map(rack => rack.sealed).min() else panic("there's a rack")
  best = setting_under(ceiling, dial) else return [none]
  var steps = List<Int?>()
  for count, rack in racks {
    invariant steps.size == count and every i in 0..count {
      is_warmest(steps[i], racks[i].now, dial) and racks[i].now < best
    }

    if rack.now >= best { break }
    steps.push(setting_under(rack.now, dial))
  }

  steps.push(best)
  steps
}

fn setting_under(ceiling: Int, dial: Dial?) -> Int? {
  claim is_warmest(result, ceiling, dial)

  if dial is some(given) { given.round_down(ceiling) } else { ceiling }
}

// No setting is needlessly cold. Whichever racks are sealed in place of a step's, and no more of
// them, some rack can't take a setting that's any warmer.
pub proof fn no_choice_is_warmer(
  steps: [Int?],
  racks: [Ceilings],
  dial: Dial?,
  count: Int,
  chosen: [Int],
  other: Int,
) {
  require is_in_order(racks), is_plan(steps, racks, dial), chosen.size <= count < steps.size
  require can_set(dial, other), is_warmer(other, steps[count])
  claim any rank in 0..racks.size {
    other > if chosen.has(rank) { racks[rank].sealed } else { racks[rank].now }
  }

  if count < steps.size - 1 and every rank in 0..count + 1 { chosen.has(rank) } {
    pigeonhole(range_list(0, count + 1), rank => rank, chosen)
  }
}
