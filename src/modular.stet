// Arithmetic on remainders.

pub type Modulus = Int where it >= 2

pub spec fn reduced(number: Int, modulus: Modulus?) -> Int {
  if modulus is some(divisor) { number.floor_mod(divisor) } else { number }
}

pub proof fn multiple_keeps_remainder(number: Int, times: Int, modulus: Modulus) {
  claim (number + times * modulus).floor_mod(modulus) == number.floor_mod(modulus)
}

// Returns the remainder, which is never negative. This is quicker than an i128's own `floor_mod`.
pub inline fn reduce(number: i128, modulus: Modulus) -> Int {
  require number > i128.min_value()
  claim result == number.floor_mod(modulus)

  magnitude = number.abs()
  var high = u64(magnitude >> 64)
  if high >= u64(modulus) { high %= u64(modulus) }
  remainder = Int(high.div_wide(u64.wrap(magnitude), u64(modulus)).1)
  if number < 0 and remainder != 0 { modulus - remainder } else { remainder }
}

pub inline fn multiply(a: Int, b: Int, modulus: Modulus) -> Int { reduce(i128(a) * b, modulus) }

// Returns the number nearest 0 that leaves this remainder.
pub fn nearest_zero(remainder: Int, modulus: Modulus) -> Int {
  if remainder > modulus / 2 { remainder - modulus } else { remainder }
}

// Uses the extended Euclidean algorithm. Returns none if the number shares a factor with the
// modulus.
pub fn inverse(number: Int, modulus: Modulus) -> Int? {
  var remainder: Int = modulus, next_remainder = number.floor_mod(modulus)
  var factor = i128(0), next_factor = i128(1)
  while next_remainder != 0 {
    quotient = remainder / next_remainder
    (remainder, next_remainder) = (next_remainder, remainder % next_remainder)
    (factor, next_factor) = (next_factor, factor - next_factor * quotient)
  }

  if remainder == 1 { reduce(factor, modulus) } else { none }
}

test "an inverse is found whenever there is one" (number: Int, modulus: Modulus) {
  if inverse(number, modulus) is some(found) {
    expect multiply(number, found, modulus) == 1
  } else {
    expect number.floor_mod(modulus).gcd(modulus) != 1
  }
}

test "reduce matches floor_mod" (a: Int, b: Int, c: Int, modulus: Modulus) {
  number = i128(a) * b + c
  expect reduce(number, modulus) == number.floor_mod(modulus)
}
