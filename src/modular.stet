// Arithmetic on remainders.

pub type Modulus = Int where it >= 2

pub spec fn reduced(number: Int, modulus: Modulus?) -> Int {
  if modulus is some(divisor) { number.floor_mod(divisor) } else { number }
}

pub proof fn multiple_keeps_remainder(number: Int, times: Int, modulus: Modulus) {
  claim (number + times * modulus).floor_mod(modulus) == number.floor_mod(modulus)
}

// Reducing a or c first makes no difference to a * b + c.
pub proof fn reducing_keeps_sum(a: Int, b: Int, c: Int, modulus: Modulus?) {
  claim reduced(reduced(a, modulus) * b + c, modulus) == reduced(a * b + c, modulus)
  claim reduced(reduced(a, modulus) * b + reduced(c, modulus), modulus)
    == reduced(a * b + c, modulus)

  if modulus is some(m) {
    multiple_keeps_remainder(a.floor_mod(m) * b + c, a.floor_div(m) * b, m)
    multiple_keeps_remainder(a.floor_mod(m) * b + c.floor_mod(m), c.floor_div(m), m)
  }
}

// Returns the remainder, which is never negative. This is quicker than an i128's own `floor_mod`.
pub inline fn reduce(number: i128, modulus: Modulus) -> Int {
  require number > i128.min_value()
  claim result == number.floor_mod(modulus)

  magnitude = number.abs()
  var high = u64(magnitude >> 64)
  if high >= u64(modulus) { high %= u64(modulus) }
  remainder = Int(high.div_wide(u64.wrap(magnitude), u64(modulus)).1)
  if number < 0 and remainder != 0 { modulus - remainder } else { remainder }
}

pub inline fn multiply(a: Int, b: Int, modulus: Modulus) -> Int { reduce(i128(a) * b, modulus) }

// Returns the number nearest 0 that leaves this remainder.
pub fn nearest_zero(remainder: Int, modulus: Modulus) -> Int {
  if remainder > modulus / 2 { remainder - modulus } else { remainder }
}

// Uses the extended Euclidean algorithm. Returns none if the number shares a factor with the
// modulus.
pub fn inverse(number: Int, modulus: Modulus) -> Int? {
  claim if result is some(found) {
    0 <= found < modulus and (number * found).floor_mod(modulus) == 1
  }

  claim every other: Int {
    if (number * other).floor_mod(modulus) == 1 { result is not none }
  }

  var remainder: Int = modulus, next_remainder = number.floor_mod(modulus)
  var factor = i128(0), next_factor = i128(1)

  // The remainders are sums of multiples of the number and the modulus, and the other way round.
  spec var times = (1, -number.floor_div(modulus))
  spec var in_number = (number.floor_div(modulus), 1), in_modulus = (1, 0)
  while next_remainder != 0 {
    invariant remainder > 0 and next_remainder >= 0
    invariant remainder == factor * number + times.0 * modulus
    invariant next_remainder == next_factor * number + times.1 * modulus
    invariant number == in_number.0 * remainder + in_number.1 * next_remainder
    invariant modulus == in_modulus.0 * remainder + in_modulus.1 * next_remainder

    quotient = remainder / next_remainder
    (remainder, next_remainder) = (next_remainder, remainder % next_remainder)
    (factor, next_factor) = (next_factor, factor - next_factor * quotient)
    spec times = (times.1, times.0 - times.1 * quotient)
    spec in_number = (in_number.0 * quotient + in_number.1, in_number.0)
    spec in_modulus = (in_modulus.0 * quotient + in_modulus.1, in_modulus.0)
  }

  if remainder != 1 {
    prove every other: Int { (number * other).floor_mod(modulus) != 1 } by {
      shared_factor_stays(remainder, in_number.0 * other, in_modulus.0)
    }

    return none
  }

  proof multiple_keeps_remainder(1, -times.0, modulus)
  proof reducing_keeps_sum(factor, number, 0, modulus)
  reduce(factor, modulus)
}

proof fn shared_factor_stays(shared: Int, a: Int, b: Int) {
  require shared > 1, b * shared >= 2
  claim (a * shared).floor_mod(b * shared) != 1

  // The remainder is a multiple of the shared factor too.
  times = (a * shared).floor_div(b * shared)
  prove (a * shared).floor_mod(b * shared) == (a - times * b) * shared
}

test "an inverse is found whenever there is one" (number: Int, modulus: Modulus) {
  if inverse(number, modulus) is some(found) {
    expect multiply(number, found, modulus) == 1
  } else {
    expect number.floor_mod(modulus).gcd(modulus) != 1
  }
}

test "reduce matches floor_mod" (a: Int, b: Int, c: Int, modulus: Modulus) {
  number = i128(a) * b + c
  expect reduce(number, modulus) == number.floor_mod(modulus)
}
