import ./samples { catalans, derangements, drawn_rule, noise, terms_of, with_n }

test "a rule is found exactly, or modulo a prime" {
  prime = each(1009, 1_000_000_007, (1 << 63) - 25)
  expect least_rule(terms_of(catalans(30, prime)), prime) == with_n([[1, 1], [4, -2]], prime)
  expect least_rule(terms_of(derangements(30, prime)), prime)
    == with_n([[0, 1], [1, -1], [1, -1]], prime)
  expect least_rule(terms_of([1, 1, 2, 5, 14, 42, 132]), none) == with_n([[1, 1], [4, -2]])
}

test "a rule of any shape is found from the fewest terms" (shape: Shape, seed: u16) {
  modulus = each(none, some(1_000_000_007))
  rule = drawn_rule(shape, modulus, seed)
  seeds = terms_of(noise(shape.order, 1 << 29, seed))
  terms = rule.generate(seeds, shape.order + equations_needed(shape))
  expect least_rule(terms, modulus) == rule
  expect least_rule(terms[..terms.size - 1], modulus) is none
  expect might_be_exact(terms, shape) or modulus is not none
}

test "noise has no rule, and nor have a few terms before a run of zeros" {
  terms = terms_of(each(noise(60, 1000), noise(12, 1000) + [0; 50]))
  expect least_rule(terms, each(none, some(1009))) is none
  expect not might_be_exact(terms_of(noise(26, 1000)), Shape { order: 4, degree: 3 })
}

test "the rule that looks back least is chosen, unless it fails to give some term" {
  // These are n times n!, from n = 0.
  further = with_n([[0, 1], [1, 2], [-1, 1]])
  terms = further.generate(terms_of([0, 1]), 40)
  expect terms[..5] == terms_of([0, 1, 4, 18, 96])
  expect least_rule(terms[1..], none) == with_n([[0, 1, 0], [1, 2, 1]])
  expect least_rule(terms, none) == further
}

test "no rule takes in a heading by multiplying it by 0" {
  expect least_rule(terms_of([2027] + each(catalans(60), derangements(60))), 1_000_000_007) is none
}
