part of printer

// Adding one turns the nines at the end to zeros, and raises the digit before them.
proof fn carries(number: Int, at: Int) {
  spec digits = decimal(number)
  spec zeros = repeated_byte('0', digits.size - 1 - at)

  require number >= 0, -1 <= at < digits.size, at < 0 or digits[at] != '9'
  require every i in at + 1..digits.size { digits[i] == '9' }

  claim if at < 0 { decimal(number + 1) == "1" + zeros }
  claim if at >= 0 {
    digits[at] < '9' and decimal(number + 1) == digits[..at] + [u8(digits[at] + 1)] + zeros
  }

  if number >= 10 and at < digits.size - 1 { carries(number / 10, at) }
}

// A set that comes to anything has a name to print.
proof fn names_something(names: [Text], amounts: [Int], set: Selection, count: Int) {
  require 0 <= count <= names.size, names.size == amounts.size
  claim total_of(amounts[..count], set) == 0 or listed(names, 0, set, count).size >= separator.size
}
