import ./samples { terms_of, with_n }

test "differences give polynomials" {
  expect Rule { pattern: :differences(1) }.generate(terms_of([7]), 3) == terms_of([7, 7, 7])
  expect Rule { pattern: :differences(3) }.generate(terms_of([0, -1, -4]), 5)
    == terms_of([0, -1, -4, -9, -16])
  expect Rule { pattern: :differences(3), modulus: 7 }.generate(terms_of([0, 1, 4]), 6)
    == terms_of([0, 1, 4, 2, 2, 4])
}

test "differences of every order carry a straight line on" {
  order = each(2..=max_difference_order)
  line = terms_of(List.filled_by(order + 3, i => 5 * i))
  expect Rule { pattern: :differences(order) }.generate(line[..order], line.size) == line
}

test "terms grow past an Int" {
  terms = Rule { pattern: :differences(2) }.generate(terms_of([0, Int.max_value()]), 4)
  expect terms[3].text() == "27670116110564327421"
}

test "a rule with n gives terms until its factor of a(n) is 0, or leaves a remainder" {
  catalan = with_n([[1, 1], [4, -2]])
  expect catalan.try_generate(terms_of([1]), 7) == terms_of([1, 1, 2, 5, 14, 42, 132])

  reduced = Rule { ..catalan, modulus: 1009 }
  expect reduced.try_generate(terms_of([1]), 1008) is not none
  expect reduced.try_generate(terms_of([1]), 1009) is none

  dividing = with_n([[1, 0], [0, 1]])
  expect dividing.try_generate(terms_of([24]), 5) == terms_of([24, 24, 12, 4, 1])
  expect dividing.try_generate(terms_of([24]), 6) is none
}

test "one term is the same as the last of all the terms up to it" (
  rule: Rule,
  seeds: [Term; 5],
  index: u8,
) {
  if rule.order() > 300 { return }
  start = List.filled_by(rule.order(), i => seeds[i % seeds.size])
  terms = rule.try_generate(start, max(Int(index) + 1, start.size))
  expect rule.term_at(start, index) == terms.map(all => all[index])
}

test "a rule with n gives no term after one that it fails to give" {
  catalan = with_n([[1, 1], [4, -2]], 1009)
  expect catalan.term_at(terms_of([1]), 1007) is not none
  expect catalan.term_at(terms_of([1]), each(1008, 1009, 2000)) is none
}

fn formula_of(pairs: [(Int, Int)], modulus: Modulus?) -> (Formula, List<Term>) {
  taps = List.filled_by(pairs.size, i => Tap { lag: i + 1, coefficient: pairs[i].0 })
  (Formula { taps, modulus }, terms_of(pairs.map(pair => pair.1)))
}

test "the quick sum matches the one in big numbers" (pairs: List<(Int, Int)>, modulus: Modulus?) {
  (formula, earlier) = formula_of(pairs, modulus)
  expect formula.next(earlier) == formula.next_of_any_size(earlier)
}

test "the largest products don't overflow" {
  pair = (Int.min_value(), each(Int.min_value(), Int.max_value()))
  (formula, earlier) = formula_of([pair; 9], each(none, some(Int.max_value())))
  expect formula.next(earlier) == formula.next_of_any_size(earlier)
}

test "a rule is read back" (rule: Rule) {
  var out = List<u8>()
  rule.write(edit out)
  var reader = wire.Reader(out)
  expect read(edit reader) == rule and reader.is_at_end()
}

test "an impossible rule is refused" {
  bytes: [u8; 3] =
    each([9, 1, 0], [0, 0, 0], [0, 67, 0], [0, 1, 1], [0, 1, 2], [1, 0, 0], [2, 0, 0])
  var reader = wire.Reader(bytes)
  expect read(edit reader) fails :malformed
}

test "a rule with n is refused if its order or its degree is out of range" {
  bytes: [u8; 3] = each([3, 0, 1], [3, 5, 1], [3, 1, 4])
  var reader = wire.Reader(bytes)
  expect read(edit reader) fails :malformed
}
