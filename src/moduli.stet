// Works out which modulus a table was reduced by. What it returns is only a candidate.
import ./modular { Modulus }
import ./term { Term }

// A few multiples of a modulus often share a small factor besides. It's looked for up to this.
const max_stray_factor = 64

// Takes numbers that would be 0 if the terms hadn't been reduced, and returns a modulus that
// they're all multiples of. `multiples[i]` was made from the terms up to `terms[lead + i]`.
// Counting from the first that isn't 0, at least `needed` have to agree. One after that may be
// spoiled by a misprint.
pub fn dividing(multiples: [Term], terms: [Term], lead: Size, needed: Size) -> Modulus? {
  require lead + multiples.size <= terms.size

  var common = Term.small(0), largest = try largest_remainder(terms[..lead]), agreed = 0
  for i, multiple in multiples {
    next_largest = max(largest, largest_remainder(terms[lead + i..lead + i + 1]) else break)
    next_common = common.gcd(multiple)
    if next_common is :small(value) and 0 < value <= next_largest { break }
    (common, largest) = (next_common, next_largest)
    if not common.is_zero() { agreed += 1 }
  }

  if agreed < needed { return none }
  for factor in reverse 1..=max_stray_factor {
    if common.divide_exactly(factor) is some(:small(modulus)) and modulus > largest {
      return Modulus.of(modulus)
    }
  }

  none
}

// Returns none if some term can't be a remainder.
fn largest_remainder(terms: [Term]) -> Int? {
  var largest = 0
  for term in terms {
    :small(value) = term else return none
    if value < 0 { return none }
    largest = max(largest, value)
  }

  largest
}
