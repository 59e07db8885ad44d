import ./samples { catalans, drawn_rule, noise, terms_of }

const largest_shape = Shape { order: varying.max_order, degree: varying.max_degree }

test "the prime is found for a rule of any shape, among that shape's minors or the largest's" {
  shape = Shape { order: each(1..=4), degree: each(1..=3) }
  prime = each(1009, 65_537, 715_827_883, (1 << 63) - 25)
  seeds = terms_of(noise(shape.order, prime))
  terms = drawn_rule(shape, prime, 1).generate(seeds, terms_needed(largest_shape))
  expect find_modulus(terms, each(shape, largest_shape)) == prime
}

test "a misprint doesn't hide the prime of a much smaller rule" {
  var values = copy catalans(60, 10_007)[30..]
  values[each(0, 9, 25)] = 7
  expect find_modulus(terms_of(values), largest_shape) == 10_007
}

test "noise has no prime, and nor have zeros, negative terms or an exact rule" {
  values = each(
    noise(30, each(2, 1009, 1 << 62)),
    List.filled(30, 0),
    noise(30, 1000).map(value => -value),
    catalans(30, Int.max_value()),
  )

  expect find_modulus(terms_of(values), each(Shape { order: 1, degree: 1 }, largest_shape)) is none
}
