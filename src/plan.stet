// Ranks a hall's racks, and works out what sealing them in that order would allow.
import ./diagnosis { Ceilings, Diagnosis }

// Returns the racks' positions, starting with the one that needs the coldest supply. Ties go to the
// one that overheated more, and racks with no ceiling come last.
pub fn ranking(racks: [Diagnosis]) -> List<Int> {
  List.filled_by(racks.size, i => i).sorted_by(i => {
    (racks[i].ceilings?.now else Int.max_value(), -racks[i].excess)
  })
}

// The warmest supply that the rack at `rank` can take, once the first `count` racks are sealed.
spec fn allowed(ceilings: Ceilings, rank: Int, count: Int) -> Int {
  if rank < count { ceilings.sealed } else { ceilings.now }
}

// Returns the hall's supply setting with no rack sealed, then with the first one, the first two and
// so on, until more sealing wouldn't raise it. Returns none unless every rack has a ceiling.
pub fn settings(ranked: [Ceilings?]) -> List<Int>? {
  require not ranked.is_empty()
  claim (result is none) == ranked.any(rack => rack is none)

  // Every rack can take every setting.
  claim if result is some(steps) {
    every count in 0..steps.size {
      every rank in 0..ranked.size {
        ranked[rank] is some(rack) and steps[count] <= allowed(rack, rank, count)
      }
    }
  }

  var racks = List<Ceilings>()
  for rack in ranked { racks.push(try rack) }

  // allow(slow-guard): checking the order takes one pass over the racks, once in a run.
  settings_of(racks)
}

fn settings_of(racks: [Ceilings]) -> List<Int> {
  require not racks.is_empty()
  require every i in 1..racks.size { racks[i - 1].now <= racks[i].now }
  claim 1 <= result.size <= racks.size + 1
  claim every count in 0..result.size {
    every rank in 0..racks.size { result[count] <= allowed(racks[rank], rank, count) }
  }

  best = racks.map(rack => rack.sealed).min() else panic("there's a rack")
  var steps = List<Int>()
  for count, rack in racks {
    invariant steps.size == count and every i in 0..count { steps[i] == racks[i].now < best }

    if rack.now >= best { break }
    steps.push(rack.now)
  }

  steps.push(best)
  steps
}
