// Arithmetic on remainders.

pub type Modulus = Int where it >= 2

// Returns the remainder, which is never negative. This is quicker than an i128's own `floor_mod`.
pub inline fn reduce(number: i128, modulus: Modulus) -> Int {
  require number > i128.min_value()

  magnitude = number.abs()
  var high = u64(magnitude >> 64)
  if high >= u64(modulus) { high %= u64(modulus) }
  remainder = Int(high.div_wide(u64.wrap(magnitude), u64(modulus)).1)
  if number < 0 and remainder != 0 { modulus - remainder } else { remainder }
}

test "reduce matches floor_mod" (a: Int, b: Int, c: Int, modulus: Modulus) {
  number = i128(a) * b + c
  expect reduce(number, modulus) == number.floor_mod(modulus)
}
