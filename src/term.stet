// A whole number of any size. Nearly all terms fit in an Int, and those never touch the heap.
import big
import ./modular { Modulus }

// Each number has just one form, so `==` compares values.
pub type Term = small(Int) | large(Frozen<Large>)
pub type Large = big.Integer where it.to_int() is none

pub spec fn Term.value(self) -> Int {
  match self {
    :small(value) => value
    :large(number) => number.value()
  }
}

pub spec fn values(terms: [Term]) -> [Int] { terms.map(term => term.value()) }

pub spec fn value_if_any(found: Term?) -> Int? {
  if found is some(term) { term.value() } else { none }
}

pub proof fn has_one_form(a: Term, b: Term) {
  claim (a == b) == (a.value() == b.value())

  if a is :large(x) and b is :large(y) { x.equals_by_value(y) }
}

pub proof fn lists_have_one_form(a: [Term], b: [Term]) {
  claim if values(a) == values(b) { a == b }

  if values(a) == values(b) {
    prove every i in 0..a.size { a[i] == b[i] } by { has_one_form(a[i], b[i]) }
  }
}

pub fn from_big(take number: big.Integer) -> Term {
  claim result.value() == (old number).value()

  if number.to_int() is some(value) { :small(value) } else { :large(Frozen.of(number)) }
}

pub fn from_wide(number: i128) -> Term {
  claim result.value() == number

  if Int.of(number) is some(value) {
    :small(value)
  } else {
    from_big(big.Integer.from_i128(number))
  }
}

pub fn Term.to_big(self) -> big.Integer {
  claim result.value() == @value()

  match self {
    :small(value) => big.Integer.from_int(value)
    :large(number) => number
  }
}

pub fn Term.is_zero(self) -> Bool { self is :small(0) }

pub fn Term.minus(self, other: Term) -> Term {
  if self is :small(a) and other is :small(b) { return from_wide(i128(a) - b) }
  from_big(@to_big().sub(other.to_big()))
}

pub fn Term.negated(self) -> Term { Term.small(0).minus(self) }

pub fn Term.gcd(self, other: Term) -> Term {
  if self is :small(a) and other is :small(b) {
    return from_wide(u64(i128(a).abs()).gcd(u64(i128(b).abs())))
  }

  from_big(@to_big().magnitude.gcd(other.to_big().magnitude).to_integer())
}

// Returns the remainder, which is never negative.
pub fn Term.reduce(self, modulus: Modulus) -> Int {
  claim result == @value().floor_mod(modulus)

  match self {
    :small(value) => if 0 <= value < modulus { value } else { value.floor_mod(modulus) }
    :large(number) => {
      division = number.div_rem_floor(big.Integer.from_int(modulus)) else panic("it isn't 0")
      division.remainder.to_int() else panic("a remainder is less than its modulus")
    }
  }
}

// Returns none if there would be a remainder.
pub fn Term.divide_exactly(self, divisor: Int) -> Term? {
  require divisor != 0
  claim (result is not none) == (@value() % divisor == 0)
  claim if result is some(quotient) { quotient.value() * divisor == @value() }

  // Many rules with n only divide by 1, and that would be most of the work on a large term.
  if divisor == 1 { return self }

  if self is :small(value) and value != Int.min_value() {
    return if value % divisor == 0 { Term.small(value / divisor) } else { none }
  }

  division = @to_big().div_rem_floor(big.Integer.from_int(divisor)) else panic("it isn't 0")
  if division.remainder.is_zero() { from_big(division.quotient) } else { none }
}

// Whether this is a number written in the usual way, with no plus sign, leading zero or -0.
pub spec fn is_usual(text: [u8]) -> Bool {
  digits = text[Int(text.starts_with("-"))..]
  digits.size > 0 and (digits[0] != '0' or text.size == 1) and every c in digits { '0' <= c <= '9' }
}

// Reads digits, which may follow a minus sign.
pub fn parse(digits: [u8]) -> Term? {
  claim if is_usual(digits) and result is some(found) { signed_decimal(found.value()) == digits }

  proof one_decimal(digits[Int(digits.starts_with("-"))..])
  if digits.to_int() is some(value) { return :small(value) }
  from_big(try big.Integer.parse_decimal(try digits.utf8(), digits.size))
}

pub fn Term.write_decimal(self, edit out: List<u8>) {
  claim out == old out + signed_decimal(@value())

  match self {
    :small(value) => out.extend_number(value, 10)
    :large(number) => out.extend(number.decimal())
  }
}

pub Term is Shown {
  fn text(self) -> Text {
    match self {
      :small(value) => "{value}"
      :large(number) => number.decimal()
    }
  }
}
