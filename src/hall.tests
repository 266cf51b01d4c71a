// These tests follow the advice in a simulated hall, whose air is mixed in floating point by the
// physical rule, and see what its inlets really do.
import io
import random
import system { FakeDisk }
import ./leak
import ./periods

with Fs, Disk, FileInfo, FileControl = FakeDisk.new()

const minutes = 200

// `share` of the inlet air is exhaust. The rest is supply air that has warmed by `offset`.
type TrueRack { share: F64, offset: F64, heat: List<F64> }

// Solves inlet = (1 - share) * (supply + offset) + share * (inlet + heat).
fn TrueRack.inlet(self, supply: F64, minute: Int, share: F64) -> F64 {
  supply + @offset + share * @heat[minute] / (1.0 - share)
}

fn any_hall(edit rng: random.Rng) -> List<TrueRack> {
  List.filled_by(1 + rng.below(5), _ => TrueRack {
    share: if rng.below(3) == 0 { 0.0 } else { 0.1 + 0.5 * rng.float() },
    offset: 2.0 * rng.float(),
    heat: List.filled_by(minutes, _ => 6.0 + 8.0 * rng.float()),
  })
}

// Logs the hall with sensors that are off by up to 0.05, and surveys that log.
fn survey_of(truth: [TrueRack], edit rng: random.Rng) -> Survey {
  listed = List.filled_by(truth.size, i => Rack { name: "{i}", limit: 27_00 })
  var text = "time,supply{listed.map(rack => ",{rack.name}.inlet,{rack.name}.exhaust").join("")}\n"
  for minute in 0..minutes {
    supply = 16.0 + 2.0 * rng.float()
    var readings: List<F64> = [supply]
    for rack in truth {
      inlet = rack.inlet(supply, minute, rack.share)
      readings.extend([inlet, inlet + rack.heat[minute]])
    }

    cells = readings.map(reading => (reading + 0.1 * rng.float() - 0.05).to_fixed(2))
    text.add("{minute * 60},{cells.join(",")}\n")
  }

  survey_of_text(text, listed)
}

fn survey_of_text(text: Str, listed: [Rack]) -> Survey {
  io.save("log.csv", text)
  source = log.read(io.reader("log.csv"), listed, periods.no_list, 2000)
  survey(source, listed, Choices { stuck_after: 1h, margin: 50, sealed: 80 })
}

fn position(finding: Finding) -> Int { finding.rack.name.to_int() else panic("it's a number") }

test "each step keeps every real inlet within its limit, and leaves little to spare" (seed: u64) {
  var rng = random.new(seed)
  truth = any_hall(edit rng)
  found = survey_of(truth, edit rng)
  settings = found.settings else panic("no sensor is stuck")
  for count, step in settings {
    setting = step else panic("there's no dial")
    var hottest = 0.0
    for rank, finding in found.ranked {
      rack = truth[position(finding)]

      // Sealing cuts the ratio of exhaust to fresh air to a fifth.
      ratio = rack.share / (1.0 - rack.share) * if rank < count { 0.2 } else { 1.0 }
      for minute in 0..minutes {
        hottest = max(hottest, rack.inlet(F64(setting) / 100.0, minute, ratio / (1.0 + ratio)))
      }
    }

    expect 26.0 <= hottest <= 27.0
  }
}

test "each rack's share of exhaust is found to within a point" (seed: u64) {
  var rng = random.new(seed)
  truth = any_hall(edit rng)
  for finding in survey_of(truth, edit rng).ranked {
    share = truth[position(finding)].share
    if finding.diagnosis.leak is :measured(gain) {
      expect (F64(leak.share_percent(gain)) - 100.0 * share).abs() <= 1.0
    } else {
      expect share == 0.0 and finding.diagnosis.leak == :negligible
    }
  }
}

test "a rack with no leak that lags behind a cycling supply is never to be sealed" (seed: u64) {
  var rng = random.new(seed)
  (middle, swing, half_cycle) = (14.0 + 12.0 * rng.float(), 4.0 * rng.float(), 5 + rng.below(20))
  (offset, heat) = (10.0 * rng.float(), 6.0 + 8.0 * rng.float())
  (inlet_lag, exhaust_lag) = (1.0 + 5.0 * rng.float(), 1.0 + 9.0 * rng.float())
  var text = "time,supply,A.inlet,A.exhaust\n", inlet = middle + offset, exhaust = inlet + heat
  for minute in 0..minutes {
    supply = middle + if minute / half_cycle % 2 == 0 { swing } else { -swing }
    inlet += (supply + offset - inlet) / inlet_lag
    exhaust += (inlet + heat - exhaust) / exhaust_lag
    cells = [supply, inlet, exhaust].map(reading => reading.to_fixed(2))
    text.add("{minute * 60},{cells.join(",")}\n")
  }

  found = survey_of_text(text, [Rack { name: "A", limit: 27_00 }]).ranked[0].diagnosis
  expect found.leak is not :measured(_) and found.cause is not some(:exhaust | :both)
  expect found.ceilings?.sealed == found.ceilings?.now
}
