test "the usual ways to write money are read exactly" {
  expect read("1250") == 125_000
  expect read("$1,250.5") == 125_050
  expect read("0.07") == 7
  expect read("-$1,000,000.10") == -100_000_010
  expect read("92233720368547758.07") == Int.max_value()
}

test "anything doubtful is refused" {
  expect read(each("", "$", "-", "1.", ".5", "1.234", "1.230", "1e3", "+5", "--5", "$-5", "$$5"))
    is none
  expect read(each("12,50", "1,2345", "1234,567", ",100", "0,100", "1,000,", "1.000,50")) is none
  expect read("92233720368547758.08") is none
}

test "money is shown with its cents" {
  expect show(0) == "$0.00"
  expect show(123_456_705) == "$1,234,567.05"
  expect show(-5) == "-$0.05"
}

test "what's shown reads back" (cents: i32) { expect read(show(cents)) == Int(cents) }
