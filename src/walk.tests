import ./samples { noise, squares, terms_of }

fn reach_from(at: Size, rule: Rule, values: [Int]) -> Reach {
  terms = terms_of(values)
  reach(Guess { rule, at, seeds: terms[at..at + rule.order()] }, terms.size, i => terms[i])
}

const quadratic = Rule { pattern: :differences(3) }

test "a rule is followed both ways, to where it changes" {
  values = noise(40, 1 << 30) + squares(100) + noise(40, 1 << 30)
  expect reach_from(each(40, 90, 137), quadratic, values)
    == Reach { start: 40, end: 140, seeds: terms_of([0, 1, 4]) }
}

test "a misprint is stepped over wherever it is, and is corrected if it's a starting term" {
  var values = squares(30)
  values[each(0, 1, 2, 9, 20, 28, 29)] = -5
  expect reach_from(10, quadratic, values)
    == Reach { start: 0, end: 30, seeds: terms_of([0, 1, 4]) }
}

test "a long run of wrong terms ends a rule, and a short one doesn't" {
  (wrong, end) = each((16, 200), (17, 50))
  var values = squares(200)
  values[50..50 + wrong].fill(-1)
  expect reach_from(0, quadratic, values).end == end
}

test "a rule with a modulus is followed backward too" {
  values = squares(100).map(square => square % 101)
  expect reach_from(60, Rule { ..quadratic, modulus: 101 }, values)
    == Reach { start: 0, end: 100, seeds: terms_of([0, 1, 4]) }
}
