// Ranks a hall's racks, and works out what sealing them in that order would allow.
import ./diagnosis { Ceilings, Diagnosis }

// The racks that need the coldest supply come first. Ties go to the one that overheated more, and
// racks with no ceiling come last.
pub spec fn may_precede(first: Diagnosis, second: Diagnosis) -> Bool {
  (a, b) = (first.ceilings?.now else Int.max_value(), second.ceilings?.now else Int.max_value())
  a < b or (a == b and first.excess >= second.excess)
}

// Returns the racks' positions, in the order to seal them.
pub fn ranking(racks: [Diagnosis]) -> List<Int> {
  claim is_permutation(result, range_list(0, racks.size))
  claim result.size == racks.size and every i in result { 0 <= i < racks.size }
  claim every j in 0..result.size {
    every i in 0..j { may_precede(racks[result[i]], racks[result[j]]) }
  }

  List.filled_by(racks.size, i => i).sorted_by(i => {
    (racks[i].ceilings?.now else Int.max_value(), -racks[i].excess)
  })
}

// The warmest supply that the rack at `rank` can take, once the first `count` racks are sealed.
pub spec fn allowed(ceilings: Ceilings, rank: Int, count: Int) -> Int {
  if rank < count { ceilings.sealed } else { ceilings.now }
}

pub spec fn is_plan(steps: [Int], racks: [Ceilings]) -> Bool {
  1 <= steps.size <= racks.size + 1
    // Every rack can take every setting.
    and (every count in 0..steps.size {
      every rank in 0..racks.size { steps[count] <= allowed(racks[rank], rank, count) }
    })
    // Each step but the last is as warm as the next rack to seal can take, so it's worth going on.
    and (every count in 0..steps.size - 1 {
      steps[count] == racks[count].now and steps[count] < steps[steps.size - 1]
    })
    // The last is as warm as one of the racks could take, even if it were sealed.
    and (any rack in racks { rack.sealed == steps[steps.size - 1] })
}

pub spec fn is_in_order(racks: [Ceilings]) -> Bool {
  every j in 0..racks.size {
    every i in 0..j { racks[i].now <= racks[j].now }
  }
}

// Returns the hall's supply setting with no rack sealed, then with the first one, the first two and
// so on, until more sealing wouldn't raise it.
pub fn settings(racks: [Ceilings]) -> List<Int> {
  require not racks.is_empty()
  proved require is_in_order(racks)
  claim is_plan(result, racks)

  best = racks.map(rack => rack.sealed).min() else panic("there's a rack")
  var steps = List<Int>()
  for count, rack in racks {
    invariant steps.size == count and every i in 0..count { steps[i] == racks[i].now < best }

    if rack.now >= best { break }
    steps.push(rack.now)
  }

  steps.push(best)
  steps
}

// No setting is needlessly cold. Whichever racks are sealed in place of a step's, and no more of
// them, some rack can't take a supply that's any warmer.
pub proof fn no_choice_is_warmer(steps: [Int], racks: [Ceilings], count: Int, chosen: [Int]) {
  require is_in_order(racks), is_plan(steps, racks), chosen.size <= count < steps.size
  claim any rank in 0..racks.size {
    steps[count] >= if chosen.has(rank) { racks[rank].sealed } else { racks[rank].now }
  }

  if count < steps.size - 1 and every rank in 0..count + 1 { chosen.has(rank) } {
    pigeonhole(range_list(0, count + 1), rank => rank, chosen)
  }
}
