test "a number reads back with or without its commas" (number: u32) {
  expect read_whole("{number}") == Int(number)
  expect read_whole(Int(number).with_commas()) == Int(number)
}

test "a fraction or a slip isn't taken for a whole number" {
  text =
    each("", "8.5", "8,5", "0,500", "61.000", "6,1000", "1000,000", ",100", "100,", "-1", "1 0")
  expect read_whole(text) is none
}

expect read_whole("99999999999999999999") is none
expect ["$3,000", " $ 3000 ", "3,000", "+3000", "３０００"].all(text => read_dollars(text) == 3000)
expect read_dollars("$0") == 0 and read_dollars("$1,000,000") == 1_000_000
expect ["$", "$$3", "3$0", "-$3", "12.50", "$1,000,001"].all(text => read_dollars(text) is none)
