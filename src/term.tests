test "a term is large only if it doesn't fit in an Int" {
  expect parse("9223372036854775807") == :small(Int.max_value())
  expect parse("-9223372036854775808") == :small(Int.min_value())
  expect parse("9223372036854775808") is some(:large(_))
  expect parse("-9223372036854775809") is some(:large(_))
  expect parse("12x") is none
}

test "a term is read back from its digits" (term: Term) {
  var digits = List<u8>()
  term.write_decimal(edit digits)
  expect parse(digits) == term
  expect digits == term.text().bytes
}

test "there's no limit on a term's digits" {
  digits = "7".repeat(6000)
  expect parse(digits)?.text() == digits
}

test "arithmetic at the edge of an Int" {
  least = Term.small(Int.min_value())
  past_greatest = parse("9223372036854775808") else panic("it's a number")
  expect least.negated() == past_greatest
  expect past_greatest.minus(:small(1)) == :small(Int.max_value())
  expect least.gcd(:small(0)) == past_greatest and past_greatest.gcd(:small(-12)) == :small(4)
  expect least.divide_exactly(-1) == past_greatest and past_greatest.divide_exactly(3) is none
  expect least.reduce(10) == 2 and past_greatest.reduce(10) == 8
}
