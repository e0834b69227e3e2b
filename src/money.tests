test "the usual ways to write an amount are read exactly" {
  expect parse(each("1234.5", "1234.50", "1,234.50", "$1,234.50", "01234.50")) == 123_450
  expect parse("1,234") == 123_400
  expect parse("0.07") == 7
  expect parse("0") == 0
  expect parse(each("-80", "-$80.00")) == -8000
}

test "an amount is never rounded or guessed at" {
  expect parse(each("1.005", "1.500", "12,50", "1.234,50", "0,500", "1234,567", "1,,234")) is none
  expect parse(each("", "-", "$", ".5", "5.", "1.2.3", "1e3", "1.e1", "--1", "+1", "1 000")) is none
}

test "an amount is below ten billion" {
  expect parse("9,999,999,999.99") == max_cents
  expect parse("-9,999,999,999.99") == -max_cents
  expect parse(each("10000000000", "-10000000000", "99999999999999999999999999")) is none
}

test "an amount is printed with commas and cents" {
  expect format(123_456_700) == "1,234,567.00"
  expect format(-5) == "-0.05"
}

test "a printed amount reads back the same" (cents: Cents) { expect parse(format(cents)) == cents }

// Reads an amount by its shape, in which each digit is a 9. It shares no code with `parse`.
fn plain_parse(text: Str) -> Int? {
  shape = text.bytes.map(byte => if byte.is_digit() { '9' } else { byte })
  digits = text.bytes.filter(byte => byte.is_digit())
  var number = 0
  for digit in digits { number = 10 * number + (digit - '0') }

  for (start, sign) in [("", 1), ("$", 1), ("-", -1), ("-$", -1)] {
    for (end, cents) in [("", 100), (".9", 10), (".99", 1)] {
      whole = shape.strip_prefix(start)?.strip_suffix(end) else continue
      is_plain = not whole.is_empty() and whole.all(byte => byte == '9')
      is_grouped = ["9,999", "99,999", "999,999", "9,999,999"].any(it => it.bytes == whole)
        and digits[0] != '0'
      if is_plain or is_grouped { return sign * number * cents }
    }
  }

  none
}

test "every short text is read exactly, or refused" {
  var texts: List<Text> = [each("", "-", "$", "-$", "$-", "7,07")]
  for _ in 0..5 {
    texts = texts.flat_map(text => ["0", "7", ",", ".", "-"].map(next => "{text}{next}"))
    for text in texts {
      expect parse(text).map(cents => Int(cents)) == plain_parse(text)
    }
  }
}
