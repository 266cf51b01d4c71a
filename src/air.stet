// A rack's readings, one moment at a time, as the claims see them.
import ./temperature { Temperature }

pub data Air { supply: Temperature, inlet: Temperature, exhaust: Temperature }

pub spec fn Air.lift(self) -> Int { @inlet - @supply }

pub spec fn Air.heat(self) -> Int { @exhaust - @inlet }

// How far the inlet is above the limit.
pub spec fn Air.excess(self, limit: Int) -> Int { max(@inlet - limit, 0) }

// Puts three sensors' readings side by side.
pub spec fn of(supply: [Temperature], inlet: [Temperature], exhaust: [Temperature]) -> [Air] {
  claim result.size == min(supply.size, min(inlet.size, exhaust.size))
  claim every i in 0..result.size {
    result[i] == Air { supply: supply[i], inlet: inlet[i], exhaust: exhaust[i] }
  }

  range_list(0, min(supply.size, min(inlet.size, exhaust.size))).map(i => {
    Air { supply: supply[i], inlet: inlet[i], exhaust: exhaust[i] }
  })
}

pub spec fn supplies(moments: [Air]) -> [Temperature] { moments.map(at => at.supply) }

pub spec fn inlets(moments: [Air]) -> [Temperature] { moments.map(at => at.inlet) }

pub spec fn exhausts(moments: [Air]) -> [Temperature] { moments.map(at => at.exhaust) }

// The variance of `value`, scaled by the square of the number of moments.
pub spec fn variance(moments: [Air], value: fn(Air) -> Int) -> Int {
  moments.size * moments.sum(at => value(at) * value(at)) - moments.sum(value) * moments.sum(value)
}

// The most that `value` is at any moment, or zero if that's more.
pub spec fn peak(moments: [Air], value: fn(Air) -> Int) -> Int {
  claim result >= 0 and every at in moments { value(at) <= result }
  claim result == 0 or any at in moments { value(at) == result }

  last = moments.last() else return 0
  max(peak(moments[..moments.size - 1], value), value(last))
}

pub spec fn peak_lift(moments: [Air]) -> Int { peak(moments, at => at.lift()) }

// `lift` is the highest, and `row` is the first moment that has it. A lift below zero counts as
// zero.
pub spec fn is_peak(lift: Int, row: Int, moments: [Air]) -> Bool {
  (every at in moments { at.lift() <= lift })
    and if lift == 0 {
      row == 0
    } else {
      lift > 0
        and 0 <= row < moments.size
        and moments[row].lift() == lift
        and every earlier in 0..row { moments[earlier].lift() < lift }
    }
}
