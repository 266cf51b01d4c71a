import io
import system { FakeDisk }
import ./hall { Survey }
import ./halls { Sample, any_sample }
import ./log
import ./periods
import ./sources { open_source }
import ./tiles { Reader }

with Fs, Disk, FileInfo, FileControl = FakeDisk.new()

// Tallies the saved log in two parts.
fn tally_of(setup: Setup) -> (Tally, History) {
  file = io.open("log.csv")
  source = open_source(file, setup.layout.names.size) else panic("the log is sound")
  var whole = Tally.new(setup), history = History.new(setup)
  var reader = Reader.new(setup.layout.names.size, 4000)
  var strips = Strips {}
  middle = (source.start + source.end) / 2
  for (from, to) in [(source.start, middle), (middle, source.end)] {
    var part = Tally.new(setup), later = History.new(setup)
    _ = reader.read(source, from, to, tile => part.add(setup, tile, edit later, edit strips))
    whole.merge(setup, part)
    history.append(setup, later)
  }

  (whole, history)
}

test "wrong brackets give the plain answer or none, and exact ones give it" (seed: u64, size: u8) {
  Sample { listed, log: text, choices } = any_sample(seed, 1 + size % 3, 2 + size)
  io.save("log.csv", text)
  source = log.read(io.reader("log.csv"), listed, periods.no_list)
  expected = hall.survey(source, listed, choices)

  guess: Bracket? =
    each(none, Bracket { low: 500, high: 2000 }, Bracket { low: 0, high: leak.max_gain })
  guesses = List.filled(listed.size, guess)
  setup = Setup { layout: source.layout, listed, policy: expected.policy, brackets: guesses }
  (first, history) = tally_of(setup)
  exact = first.exact_brackets(setup)
  again = Setup { ..setup, brackets: exact }
  diagnoses =
    tally_of(again).0.diagnoses(again, history) else panic("exact brackets settle every rack")
  expect Survey.new(
    expected.extent,
    setup.policy,
    first.supply_air(setup, history),
    listed,
    diagnoses,
  ) == expected
  expect (first.diagnoses(setup, history) else diagnoses) == diagnoses
}
