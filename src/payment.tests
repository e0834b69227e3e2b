test "the check accepts a set that adds up" {
  answer = Payment { amount: 95, max_fee: 5 }.check([60, 7, 40], 0b101) else panic("it adds up")
  expect answer.set == 0b101 and answer.total == 100
}

test "the check refuses a set that's a cent out, or has an invoice that doesn't exist" {
  expect Payment { amount: each(94, 101), max_fee: 5 }.check([60, 7, 40], 0b101) is none
  expect Payment { amount: 100 }.check([60, 7, 40], 0b1101) is none
}
