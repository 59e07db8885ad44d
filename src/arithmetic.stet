// Multiplies and divides terms, either exactly or with a modulus.
import ./modular { Modulus, reduced }
import ./term { Term }

// Returns a * b + c.
pub inline fn multiply_add(a: Term, b: Term, c: Term, modulus: Modulus?) -> Term {
  claim result.value() == reduced(a.value() * b.value() + c.value(), modulus)

  (:small(x), :small(y), :small(z)) =
    (a, b, c) else return multiply_add_of_any_size(a, b, c, modulus)

  sum = i128(x) * y + z
  if modulus is some(divisor) { :small(modular.reduce(sum, divisor)) } else { term.from_wide(sum) }
}

fn multiply_add_of_any_size(a: Term, b: Term, c: Term, modulus: Modulus?) -> Term {
  claim result.value() == reduced(a.value() * b.value() + c.value(), modulus)

  exact = term.from_big(a.to_big().mul(b.to_big()).add(c.to_big()))
  if modulus is some(divisor) { :small(exact.reduce(divisor)) } else { exact }
}

// What division means. With a modulus, it's multiplying by the divisor's inverse, if it has one.
pub spec fn quotient(number: Int, divisor: Int, modulus: Modulus?) -> Int? {
  if modulus is some(m) {
    inverse = try range_list(0, m).find_where(other => (divisor * other).floor_mod(m) == 1)
    (number * inverse).floor_mod(m)
  } else if divisor != 0 and number % divisor == 0 {
    number / divisor
  } else {
    none
  }
}

// Returns none unless there's exactly one answer.
pub fn divide(number: Term, divisor: Term, modulus: Modulus?) -> Term? {
  claim term.value_if_any(result) == quotient(number.value(), divisor.value(), modulus)

  if modulus is some(m) {
    inverse = if divisor is :small(1) { 1 } else { try modular.inverse(divisor.reduce(m), m) }
    return :small(modular.multiply(number.reduce(m), inverse, m))
  }

  if divisor is :small(value) {
    return if value == 0 { none } else { number.divide_exactly(value) }
  }

  division = number.to_big().div_rem_floor(divisor.to_big()) else panic("it isn't 0")
  if division.remainder.is_zero() { term.from_big(division.quotient) } else { none }
}

test "dividing undoes multiplying" (a: Term, b: Term) {
  product = multiply_add(a, b, :small(0), none)
  expect divide(product, b, none) == if b.is_zero() { none } else { some(a) }
  if b is not :small(-1..=1) {
    expect divide(multiply_add(a, b, :small(1), none), b, none) is none
  }
}

test "with a modulus, there's a quotient just where one number will do" {
  modulus = each(2, 7, 12)
  for number in -15..15 {
    for divisor in -15..15 {
      answers = List.filled_by(modulus, i => i).filter(i => (i * divisor - number) % modulus == 0)
      expect divide(:small(number), :small(divisor), modulus)
        == if answers is [only] { some(Term.small(only)) } else { none }
    }
  }
}
