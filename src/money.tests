test "the usual ways to write an amount are read exactly" {
  expect parse(each("1234.5", "1234.50", "1,234.50", "$1,234.50", "01234.50")) == 123_450
  expect parse("1,234") == 123_400
  expect parse("0.07") == 7
  expect parse("0") == 0
  expect parse(each("-80", "-$80.00")) == -8000
}

test "an amount is never rounded or guessed at" {
  expect parse(each("1.005", "1.500", "12,50", "1.234,50", "0,500", "1234,567", "1,,234")) is none
  expect parse(each("", "-", "$", ".5", "5.", "1.2.3", "1e3", "1.e1", "--1", "+1", "1 000")) is none
}

test "an amount is below ten billion" {
  expect parse("9,999,999,999.99") == max_cents
  expect parse("-9,999,999,999.99") == -max_cents
  expect parse(each("10000000000", "-10000000000", "99999999999999999999999999")) is none
}

test "an amount is printed with commas and cents" {
  expect format(123_456_700) == "1,234,567.00"
  expect format(-5) == "-0.05"
}

test "a printed amount reads back the same" (cents: Cents) { expect parse(format(cents)) == cents }
