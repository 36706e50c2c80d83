test "an amount is read in the ways that people type it" {
  expect read_amount(each("4.50", "4.5", "$4.50", "4,50", "4,5€", " 4.50 ")) == 450
  expect read_amount(each("1200", "1,200", "£1,200.00", "1200.")) == 120_000
  expect read_amount(".05") == 5
  expect read_amount("999,999,999.99") == 99_999_999_999
}

test "anything that isn't clearly an amount is refused" {
  expect read_amount(each("", "$", ".", "4.505", "1,2,3", ",200", "-4", "4x", "1.2.3")) is none
  expect read_amount(each("1000000000", "9223372036854775807", "99999999999999999999")) is none
}

test "a balance can be overdrawn" {
  expect read_balance("-$12.05") == -1205
  expect read_balance("--1") is none
}

test "what's written for a field reads back the same" (balance: Balance) {
  expect read_balance(plain(balance)) == balance
}
