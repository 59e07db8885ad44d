import ./samples { catalans, derangements, noise, squares, terms_of, with_n }

fn reach_from(at: Size, rule: Rule, values: [Int]) -> Reach {
  terms = terms_of(values)
  reach(Guess { rule, at, seeds: terms[at..at + rule.order()] }, terms.size, i => terms[i])
}

const quadratic = Rule { pattern: :differences(3) }

test "a rule is followed both ways, to where it changes" {
  values = noise(40, 1 << 30) + squares(100) + noise(40, 1 << 30)
  expect reach_from(each(40, 90, 137), quadratic, values)
    == Reach { rule: quadratic, start: 40, end: 140, seeds: terms_of([0, 1, 4]) }
}

test "a misprint is stepped over wherever it is, and is corrected if it's a starting term" {
  var values = squares(30)
  values[each(0, 1, 2, 9, 20, 28, 29)] = -5
  expect reach_from(10, quadratic, values)
    == Reach { rule: quadratic, start: 0, end: 30, seeds: terms_of([0, 1, 4]) }
}

test "a long run of wrong terms ends a rule, and a short one doesn't" {
  (wrong, end) = each((16, 200), (17, 50))
  var values = squares(200)
  values[50..50 + wrong].fill(-1)
  expect reach_from(0, quadratic, values).end == end
}

test "a rule with a modulus is followed backward too" {
  values = squares(100).map(square => square % 101)
  rule = Rule { ..quadratic, modulus: 101 }
  expect reach_from(60, rule, values)
    == Reach { rule, start: 0, end: 100, seeds: terms_of([0, 1, 4]) }
}

test "a rule with n is followed both ways, and n is counted from where it starts" {
  rule = with_n([[1, 1], [4, -2]], 1_000_000_007)
  var values = noise(40, 1 << 30) + catalans(100) + noise(40, 1 << 30)
  values[each(45, 120)] = 7
  at = each(0, 50, 99)
  expect reach_from(40 + at, rule.counted_from(at), values)
    == Reach { rule, start: 40, end: 140, seeds: terms_of([1]) }
}

test "it's followed to where it gives no term, even past a misprint just before that" {
  rule = with_n([[1, 1], [4, -2]], 1009)
  var values = catalans(1100, 1009)
  values[each(1006, 1009)] = 7
  expect reach_from(0, rule, values).end == 1008
  expect reach_from(1050, rule.counted_from(1050), values).start == 1008
}

test "going back, a term that's only multiplied by 0 is passed, but doesn't begin the stretch" {
  rule = with_n([[0, 1], [1, -1], [1, -1]], 1009)
  values = each(noise(1, 1000), noise(30, 1000)) + derangements(2100, 1009)
  start = values.size - 2100
  expect reach_from(start + 2050, rule.counted_from(2050), values)
    == Reach { rule, start, end: values.size, seeds: terms_of([1, 0]) }
}
