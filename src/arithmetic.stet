// Multiplies and divides terms, either exactly or with a modulus.
import ./modular { Modulus, reduced }
import ./term { Term }

// Returns a * b + c.
pub inline fn multiply_add(a: Term, b: Term, c: Term, modulus: Modulus?) -> Term {
  claim result.value() == reduced(a.value() * b.value() + c.value(), modulus)

  (:small(x), :small(y), :small(z)) =
    (a, b, c) else return multiply_add_of_any_size(a, b, c, modulus)

  sum = i128(x) * y + z
  if modulus is some(divisor) { :small(modular.reduce(sum, divisor)) } else { term.from_wide(sum) }
}

fn multiply_add_of_any_size(a: Term, b: Term, c: Term, modulus: Modulus?) -> Term {
  claim result.value() == reduced(a.value() * b.value() + c.value(), modulus)

  exact = term.from_big(a.to_big().mul(b.to_big()).add(c.to_big()))
  if modulus is some(divisor) { :small(exact.reduce(divisor)) } else { exact }
}

// What division means. With a modulus, it's multiplying by the divisor's inverse, if it has one.
pub spec fn quotient(number: Int, divisor: Int, modulus: Modulus?) -> Int? {
  if modulus is some(m) {
    inverse = try inverse_of(divisor, m)
    (number * inverse).floor_mod(m)
  } else if divisor != 0 and number % divisor == 0 {
    number / divisor
  } else {
    none
  }
}

spec fn inverse_of(number: Int, m: Modulus) -> Int? {
  claim if result is some(found) { 0 <= found < m and (number * found).floor_mod(m) == 1 }
  claim every other in 0..m {
    if (number * other).floor_mod(m) == 1 { result is not none }
  }

  range_list(0, m).find_where(other => (number * other).floor_mod(m) == 1)
}

// A quotient is the one number that gives the dividend back, so it never comes from dividing by 0
// or dropping a remainder.
pub proof fn quotient_is_only_answer(number: Int, divisor: Int, modulus: Modulus?, other: Int) {
  claim if quotient(number, divisor, modulus) is some(found) {
    (reduced(other * divisor, modulus) == reduced(number, modulus))
      == (reduced(other, modulus) == found)
  }

  if modulus is some(m) and inverse_of(divisor, m) is some(inverse) {
    inverse_cancels(other, divisor, inverse, m)
    inverse_cancels(number, inverse, divisor, m)
    modular.reducing_keeps_sum(number, inverse, 0, m)
    modular.reducing_keeps_sum(other, divisor, 0, m)
  }
}

pub proof fn reducing_keeps_quotient(number: Int, divisor: Int, modulus: Modulus?) {
  claim quotient(reduced(number, modulus), reduced(divisor, modulus), modulus)
    == quotient(number, divisor, modulus)

  if modulus is some(m) {
    a = inverse_of(divisor, m) else 0
    b = inverse_of(divisor.floor_mod(m), m) else 0
    modular.reducing_keeps_sum(divisor, a, 0, m)
    modular.reducing_keeps_sum(divisor, b, 0, m)
    modular.reducing_keeps_sum(number, a, 0, m)
  }
}

proof fn inverse_cancels(number: Int, a: Int, b: Int, m: Modulus) {
  require (a * b).floor_mod(m) == 1
  claim ((number * a).floor_mod(m) * b).floor_mod(m) == number.floor_mod(m)
}

proof fn has_one_inverse(number: Int, a: Int, b: Int, m: Modulus) {
  claim if (number * a).floor_mod(m) == 1 and (number * b).floor_mod(m) == 1 {
    a.floor_mod(m) == b.floor_mod(m)
  }

  if (number * a).floor_mod(m) == 1 and (number * b).floor_mod(m) == 1 {
    inverse_cancels(a, number, b, m)
  }
}

// Returns none unless there's exactly one answer.
pub fn divide(number: Term, divisor: Term, modulus: Modulus?) -> Term? {
  claim term.value_if_any(result) == quotient(number.value(), divisor.value(), modulus)

  if modulus is some(m) {
    inverse = try invert(divisor, m)
    proof modular.reducing_keeps_sum(number.value(), inverse, 0, m)
    return :small(modular.multiply(number.reduce(m), inverse, m))
  }

  if divisor is :small(value) {
    return if value == 0 { none } else { number.divide_exactly(value) }
  }

  division = number.to_big().div_rem_floor(divisor.to_big()) else panic("it isn't 0")
  if division.remainder.is_zero() { term.from_big(division.quotient) } else { none }
}

fn invert(number: Term, m: Modulus) -> Int? {
  claim result == inverse_of(number.value(), m)

  found = if number is :small(1) { some(1) } else { modular.inverse(number.reduce(m), m) }
  spec first = inverse_of(number.value(), m) else 0
  proof modular.reducing_keeps_sum(number.value(), first, 0, m)
  proof modular.reducing_keeps_sum(number.value(), found else 0, 0, m)
  proof has_one_inverse(number.value(), first, found else 0, m)
  found
}

test "dividing undoes multiplying" (a: Term, b: Term) {
  product = multiply_add(a, b, :small(0), none)
  expect divide(product, b, none) == if b.is_zero() { none } else { some(a) }
  if b is not :small(-1..=1) {
    expect divide(multiply_add(a, b, :small(1), none), b, none) is none
  }
}

test "with a modulus, there's a quotient just where one number will do" {
  modulus = each(2, 7, 12)
  for number in -15..15 {
    for divisor in -15..15 {
      answers = List.filled_by(modulus, i => i).filter(i => (i * divisor - number) % modulus == 0)
      expect divide(:small(number), :small(divisor), modulus)
        == if answers is [only] { some(Term.small(only)) } else { none }
    }
  }
}
