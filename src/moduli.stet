// Works out which modulus a table was reduced by. What it returns is only a candidate.
import ./modular { Modulus }
import ./term { Term }
import ./window { Window, max_confirmations }

// A few multiples of a modulus often share a small factor besides. It's looked for up to this.
const max_stray_factor = 64

// Primes are close enough together to guess from the largest term, up to about here.
const max_nearby_prime = 1 << 16
const nearby_primes_tried = 3

const contest_primes: [Modulus; 3] = [998_244_353, 1_000_000_007, 1_000_000_009]

pub fn is_contest_prime(modulus: Modulus) -> Bool { contest_primes.has(modulus) }

// Whether `likely_primes` can come up with this prime, given the right terms.
pub fn might_be_guessed(prime: Modulus) -> Bool {
  prime <= next_prime(max_nearby_prime) or is_contest_prime(prime)
}

// Returns primes that suit the size of the terms: those just above the largest, if it's small, or
// else the ones that contests like.
pub fn likely_primes(window: Window) -> List<Modulus> {
  var primes = List<Modulus>()

  // More terms come nearer to the modulus, but are likelier to have a misprint that's above it.
  for sample in [window.terms.first_items(max_confirmations), window.terms] {
    largest = largest_remainder(sample) else continue
    if largest < max_nearby_prime {
      var prime = largest
      for _ in 0..nearby_primes_tried {
        prime = next_prime(prime)
        primes.push_unique(prime)
      }
    }

    for prime in contest_primes {
      if prime / 2 < largest < prime { primes.push_unique(prime) }
    }
  }

  primes
}

fn next_prime(after: Int) -> Modulus {
  var candidate = max(after + 1, 2)
  while not is_prime(candidate) { candidate += 1 }
  candidate
}

fn is_prime(number: Modulus) -> Bool {
  for divisor in 2..=number.isqrt() {
    if number % divisor == 0 { return false }
  }

  true
}

// Takes numbers that would be 0 if the terms hadn't been reduced, and returns a modulus that
// they're all multiples of. `multiples[i]` was made from the terms up to `terms[lead + i]`.
// Counting from the first that isn't 0, at least `needed` have to agree. One after that may be
// spoiled by a misprint.
pub fn dividing(
  multiples: [Term],
  terms: [Term],
  lead: Size,
  needed: Size,
  max_factor: Size = max_stray_factor,
) -> Modulus? {
  require lead + multiples.size <= terms.size

  var common = Term.small(0), largest = try largest_remainder(terms[..lead]), agreed = 0
  for i, multiple in multiples {
    next_largest = max(largest, largest_remainder(terms[lead + i..lead + i + 1]) else break)
    next_common = common.gcd(multiple)
    if next_common is :small(value) and 0 < value <= next_largest { break }
    (common, largest) = (next_common, next_largest)
    if not common.is_zero() { agreed += 1 }
  }

  if agreed < needed { return none }
  for factor in reverse 1..=max_factor {
    if common.divide_exactly(factor) is some(:small(modulus)) and modulus > largest {
      return Modulus.of(modulus)
    }
  }

  none
}

// Returns none if some term can't be a remainder.
pub fn largest_remainder(terms: [Term]) -> Int? {
  var largest = 0
  for term in terms {
    :small(value) = term else return none
    if value < 0 { return none }
    largest = max(largest, value)
  }

  largest
}
