test "a term is large only if it doesn't fit in an Int" {
  expect parse("9223372036854775807") == :small(Int.max_value())
  expect parse("-9223372036854775808") == :small(Int.min_value())
  expect parse("9223372036854775808") is some(:large(_))
  expect parse("-9223372036854775809") is some(:large(_))
  expect parse("12x") is none
}

test "a term is read back from its digits" (term: Term) {
  var digits = List<u8>()
  term.write_decimal(edit digits)
  expect parse(digits) == term
  expect digits == term.text().bytes
}

test "there's no limit on a term's digits" {
  digits = "7".repeat(6000)
  expect parse(digits)?.text() == digits
}
