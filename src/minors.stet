// Finds the modulus of a rule with n, whose coefficients aren't known either.
//
// Each term gives a linear equation in those coefficients. If the equations have a solution modulo
// a prime, then the determinant of any square of them, a minor, is a multiple of that prime.
import big { Integer, Nat }
import ./elimination
import ./modular { Modulus }
import ./moduli
import ./term { Term }
import ./varying { Shape }

// Minors have many small factors whatever the terms are, so only primes above this can be found.
const least_prime = 1000

// Terms that are all below this are unlikely to have been reduced by such a prime.
const least_reduced = least_prime / 8

const small_factors = least_common_multiple_up_to(least_prime)

fn least_common_multiple_up_to(limit: Int) -> Nat {
  var multiple = Nat.from_u64(1)
  for number in 2..=limit {
    multiple = multiple.mul(unshared_part(Nat.from_u64(u64(number)), multiple))
  }

  multiple
}

// Returns what's left of the number, once it's divided by the factor that it shares with the other.
fn unshared_part(number: Nat, other: Nat) -> Nat {
  (number.div_rem(number.gcd(other)) else panic("it isn't 0")).quotient
}

// Returns how many terms it takes to find a rule of this shape.
pub fn terms_needed(shape: Shape) -> Size { shape.order + elimination.equations_needed(shape) }

// Returns a likely modulus, if the first terms follow a rule of this shape or a smaller one.
pub fn find_modulus(terms: [Term], shape: Shape) -> Modulus? {
  require terms.size >= terms_needed(shape)

  largest = try moduli.largest_remainder(terms[..terms_needed(shape)])
  if largest < least_reduced { return none }
  (pivots, minors) = try eliminate(equations(terms, shape))
  var common = Nat.zero()
  for minor in minors { common = common.gcd(minor.magnitude) }
  if common.compare(Nat.from_u64(u64(max(largest, least_prime)))) <= 0 { return none }
  while common.gcd(small_factors).bit_length() > 1 { common = unshared_part(common, small_factors) }

  // If a smaller rule would do, that's a power of the prime. But the first of the smaller minors
  // that the prime divides is seldom a multiple of its square.
  for pivot in pivots {
    shared = common.gcd(pivot.magnitude)
    if shared.bit_length() > 1 { common = shared }
  }

  modulus = try common.to_integer().to_int()
  if modulus > largest { Modulus.of(modulus) } else { none }
}

// Where n is 0 makes no difference to the minors, and the numbers are least if that's in the
// middle.
fn equations(terms: [Term], shape: Shape) -> List<List<Integer>> {
  count = elimination.equations_needed(shape)
  lags = shape.order + 1
  List.filled_by(count, row => List.filled_by(shape.size(), column => {
    terms[row + column % lags].to_big().mul_int((row - count / 2).pow(column / lags))
  }))
}

// Bareiss's elimination, which never leaves a fraction. Returns the minors in the top left corner,
// of each size but the full one, and then a full one for each row that's left over. Returns none
// if the first columns aren't independent, even without a modulus.
fn eliminate(take rows: List<List<Integer>>) -> (List<Integer>, List<Integer>)? {
  last = rows[0].size - 1
  var pivots: List<Integer> = [Integer.from_int(1)]
  for column in 0..last {
    top = rows.remove(try rows.find_where(row => not row[column].is_zero()))
    for edit row in rows {
      for i in column + 1..=last {
        cross = row[i].mul(top[column]).sub(row[column].mul(top[i]))
        row[i] = (cross.div_rem_truncated(pivots[column]) else panic("it isn't 0")).quotient
      }
    }

    pivots.push(top[column])
  }

  (pivots, rows.map(row => row[last]))
}
