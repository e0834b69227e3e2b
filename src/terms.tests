test "the check accepts a set that adds up" {
  answer = Terms { amount: 95, max_fee: 5 }.check([60, 7, 40], 0b101) else panic("it adds up")
  expect answer.set == 0b101 and answer.total == 100
}

test "the check refuses a set that's a cent out, or has an invoice that doesn't exist" {
  expect Terms { amount: each(94, 101), max_fee: 5 }.check([60, 7, 40], 0b101) is none
  expect Terms { amount: 100 }.check([60, 7, 40], 0b1101) is none
}

test "the check takes no other fee than an exact one" {
  fee = each(0, 4, 5, 6)
  answer = Terms { amount: 100 - fee, max_fee: 5, is_fee_exact: true }.check([60, 7, 40], 0b101)
  expect (answer is not none) == (fee == 5)
}

test "the check refuses a set that lacks a required invoice" {
  terms = Terms { amount: 100, required: 0b011 }
  expect terms.check([60, 0, 40], 0b101) is none and terms.check([60, 0, 40], 0b111) is not none
}
