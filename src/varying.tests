import ./samples { factors, terms_of }

const catalan = factors([[1, 1], [4, -2]])

test "a term is the right-hand side, divided by the factor of a(n)" {
  expect catalan.next(5, terms_of([14]), none) == :small(42)
  expect catalan.next(5, terms_of([14]), 11) == :small(9)
  expect factors([[0, 1], [1, -1], [1, -1]]).next(5, terms_of([2, 9]), none) == :small(44)
}

test "there's no term where that factor is 0, or leaves a remainder" {
  expect catalan.next(-1, terms_of([each(0, 5)]), none) is none
  expect catalan.next(1008, terms_of([each(0, 5)]), 1009) is none
  expect catalan.next(3, terms_of([1]), none) is none
}

test "a factor may outgrow an Int" {
  steep = factors([[1, 0, 0, 0], [3, 0, 0, 0]])
  expect steep.next(1 << 40, terms_of([5]), each(none, some(1009))) == :small(15)
}

test "a rule that's counted from later gives the same terms" (
  numbers: [i32; 8],
  start: i32,
  modulus: Bool,
) {
  prime = if modulus { some(1_000_000_007) } else { none }
  rule = factors([[0, 0, 0, 1], numbers[..4].map(i => Int(i)), numbers[4..].map(i => Int(i))])
  earlier = terms_of([17, 4])
  for n in 0..4 {
    expect rule.counted_from(start, prime).next(n, earlier, prime)
      == rule.next(Int(start) + n, earlier, prime)
  }
}

test "an exact rule's numbers have no common factor, and the first is positive" {
  expect factors([[-3, -3], [-12, 6]]).in_lowest_terms(none) == catalan
  expect factors([[0, -2], [4, 0]]).in_lowest_terms(none) == factors([[0, 1], [-2, 0]])
}

test "modulo a prime the first number is 1, unless the prime is large and a multiple is small" {
  halving = factors([[14, 0], [7, 21]])
  expect halving.in_lowest_terms(1009) == factors([[1, 0], [-504, -503]])
  expect halving.in_lowest_terms(9_999_991) == factors([[1, 0], [-4_999_995, -4_999_994]])
  expect halving.in_lowest_terms(10_000_019) == factors([[2, 0], [1, 3]])

  expect factors([[-1000], [999]]).in_lowest_terms(1_000_000_007) == factors([[1000], [-999]])
  expect factors([[3], [-1000]]).in_lowest_terms(1_000_000_007) == factors([[3], [-1000]])
  expect factors([[2], [1001]]).in_lowest_terms(1_000_000_007) == factors([[1], [-499_999_503]])
  expect factors([[1001], [2]]).in_lowest_terms(1_000_000_007).coefficients[0] == :small(1)
}

test "a multiple that shares a factor with the modulus isn't taken, as it would give no terms" {
  rule = factors([[1], [-499_999_999]])
  expect rule.in_lowest_terms(1_000_000_000) == rule
}
