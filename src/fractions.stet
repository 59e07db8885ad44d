// Gets fractions back from their remainders modulo a few large primes.
import big { Integer }
import ./modular { Modulus }
import ./term { Term }

pub const primes: [Modulus; 3] = [(1 << 63) - 25, (1 << 63) - 165, (1 << 63) - 259]

// The primes' product has 189 bits, which have to hold a numerator, a denominator and a sign.
const max_bits = 93

// `remainders[i]` has the fractions modulo `primes[i]`. Returns them times their common
// denominator. If that or any of the results has more than `max_bits`, they're all just noise.
pub fn cleared(remainders: [List<Int>]) -> List<Term> {
  require remainders.size == primes.size

  var product = Integer.from_int(1), combined = remainders[0].map(_ => Integer.from_int(0))
  for i, prime in primes {
    // By the Chinese remainder theorem, some multiple of the earlier primes makes this one right.
    inverse = modular.inverse(reduce(product, prime), prime) else panic("the primes differ")
    for k in 0..combined.size {
      times = modular.multiply(remainders[i][k] - reduce(combined[k], prime), inverse, prime)
      combined[k] = combined[k].add(product.mul_int(times))
    }

    product = product.mul_int(prime)
  }

  var common = Integer.from_int(1)
  for number in combined {
    common = common.mul(denominator(remainder(number.mul(common), product), product))
  }

  half = product.shr(1)
  combined.map(number => term.from_big(remainder(number.mul(common).add(half), product).sub(half)))
}

fn reduce(number: Integer, prime: Modulus) -> Int { term.from_big(copy number).reduce(prime) }

fn remainder(number: Integer, divisor: Integer) -> Integer {
  (number.div_rem_floor(divisor) else panic("it isn't 0")).remainder
}

// Runs the extended Euclidean algorithm, until the remainder is small enough to be a numerator.
fn denominator(fraction: Integer, modulus: Integer) -> Integer {
  var larger = copy modulus, smaller = copy fraction
  var factor_before = Integer.from_int(0), factor = Integer.from_int(1)
  while smaller.magnitude.bit_length() > max_bits {
    division = larger.div_rem_floor(smaller) else panic("it isn't 0")
    (larger, smaller) = (smaller, division.remainder)
    (factor_before, factor) = (factor, factor_before.sub(factor.mul(division.quotient)))
  }

  factor.abs()
}

test "whole numbers come back from their ratios to one of them" (numbers: List<Int>, scale: u32) {
  // This is odd, and the last number is a power of 2, so they have no common factor.
  first = term.from_wide((i128(scale) << 60) + 1)
  whole = [first] + numbers.map(number => term.from_wide(i128(number) << 29)) + [:small(4)]
  ratios = primes.map(prime => {
    inverse = modular.inverse(first.reduce(prime), prime) else panic("it isn't a multiple")
    whole.map(number => modular.multiply(number.reduce(prime), inverse, prime))
  })

  expect cleared(ratios) == whole
}
