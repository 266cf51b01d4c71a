expect Dial.read("12:22:0.5") == Dial { lowest: 12_00, highest: 22_00, step: 50 }
expect Dial.read("10.2:25.20:0.75") == Dial { lowest: 10_20, highest: 25_20, step: 75 }
expect Dial.read("0:150:0.01") == Dial { lowest: 0, highest: 150_00, step: 1 }
expect Dial.read("18:18:150") == Dial { lowest: 18_00, highest: 18_00, step: 150_00 }

test "a dial has three numbers" {
  text = each("", "12", "12:22", "12:22:", ":22:1", "12:22:1:", "12:22:1:1", "a:b:c", "12: 22:1")
  expect Dial.read(text) is none
}

test "each number is from 0 to 150, with two decimal places at most" {
  text = each("-1:22:1", "0:150.01:0.01", "18:18:151", "12:22:-1", "12:22:0.125", "12:22:0.500")
  expect Dial.read(text) is none
}

test "whole steps lead up from the lowest setting to the highest" {
  expect Dial.read(each("12:22:0", "18:18:0", "22:12:1", "12:22:0.75", "12:22:11")) is none
}

test "a dial reads back from its text" {
  dial = Dial { lowest: 5, highest: 10_05, step: 2_50 }
  expect Dial.read("{dial}") == dial
}

test "rounding down finds the last setting that the ceiling allows" {
  (lowest, step, steps) = (each(0, 7), each(1, 3, 5), each(0, 1, 4))
  dial = Dial { lowest, highest: lowest + steps * step, step }
  settings = List.filled_by(steps + 1, i => lowest + i * step)
  for ceiling in -10..40 {
    expect dial.round_down(ceiling) == settings.filter(setting => setting <= ceiling).max()
  }
}
