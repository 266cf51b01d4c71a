test "every temperature reads back as it was written" {
  for hundredths in coldest..=hottest {
    expect parse(format(hundredths)) == Temperature(hundredths)
  }
}

test "decimal places are optional" {
  expect parse("21") == 21_00 and parse("21.5") == 21_50 and parse("-0.05") == -5
}

test "a third decimal place rounds" {
  expect parse("21.374999") == 21_37 and parse("21.375") == 21_38 and parse("-21.375") == -21_38
  expect parse("21.299999999999999999999999") == 21_30 and parse("21.995") == 22_00
}

test "anything else is refused" {
  expect parse(each("", "-", ".", "21.", ".5", "--1", "2 1", "21.5C", "1e1", "NaN")) is none
  expect parse(each("150.01", "-50.01", "-127", "18446744073709551615")) is none
}
