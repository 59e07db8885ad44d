import ./outlines { outlines, roles }
import ./samples { fibonacci, modulo, polynomial, powers, recurrence, terms_of }
import ./search

test "a polynomial's modulus is found, whether it wraps often or just once" {
  (scale, modulus) = each((123_456_789, 1_000_000_007), (1, 900_000_011), (987_654_321, 1 << 32))
  values = List.filled_by(1000, n => scale * n.pow(3) % modulus)
  expect outlines(values) == [:ruled(1000, modulo(modulus, polynomial(3)), [])]
}

test "a recurrence that starts out exact gives its modulus away when it wraps" {
  modulus = each(1_000_000_007, 1_000_000_000, Int.max_value())
  var values: List<Int> = [0, 1]
  for n in 2..500 {
    values.push(Int((i128(values[n - 1]) + values[n - 2]) % modulus))
  }

  expect outlines(values) == [:ruled(500, modulo(modulus, recurrence([1, 1])), [])]
}

test "a table modulo a prime that contests like has no misprint, wherever it stops" {
  prime = each(998_244_353, 1_000_000_007, 1_000_000_009)
  values = each(
    fibonacci(60, prime),
    powers(2, prime, 60),
    powers(3, prime, 60),
    List.filled_by(60, n => n.pow(6) % prime),
  )

  for count in 1..=60 {
    expect not roles(search.plan(terms_of(values[..count]))).has(:misprinted)
  }
}

test "where a reduced polynomial is negative, only a wrong term is a misprint" {
  (prime, dip, wrong) = (each(905_068_309, 1_000_000_007), each(1..=8), each(5, 11, 77))
  (linear, constant) = (2 * dip, dip * dip - each(1, 2))
  var values = List.filled_by(100, n => (n * n - linear * n + constant).floor_mod(prime))
  values[wrong] += 10
  for at, role in roles(search.plan(terms_of(values))) {
    expect role is not :misprinted or at == wrong
  }
}

test "no modulus is made up to explain one term that's mistyped too small" {
  var values = powers(3, Int.max_value(), 30)
  values[29] /= 10
  expect outlines(values) == [:ruled(30, recurrence([3]), [29])]

  // A number that follows a countdown would fit a modulus too.
  expect outlines(List.filled_by(50, n => 49 - n) + [2027]) == [:ruled(51, polynomial(1), [50])]
}
