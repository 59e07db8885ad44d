// Finds the modulus of a recurrence whose coefficients aren't known either.
//
// Lay out consecutive terms in a square, with each row one term on from the row above. If they
// follow a recurrence of lower order than the square's size, its last row is a sum of multiples of
// the others. So its determinant, a Hankel determinant, is a multiple of the modulus.
import big
import ./modular { Modulus }
import ./moduli
import ./term { Term }
import ./window { Window }

// The determinants grow with the order, so the time grows with its fourth power.
pub const max_order = 32

const least_agreeing = 3
const spare_terms = 6

pub fn find_modulus(window: Window) -> Modulus? {
  highest = min(window.max_order, max_order)
  terms = window.terms.first_items(2 * highest + spare_terms)
  if moduli.largest_remainder(terms.first_items(spare_terms)) is none { return none }
  var smaller = List.filled(terms.size, big.Integer.from_int(1))
  var determinants = terms.map(term => term.to_big())
  for order in 1..=highest {
    next = next_size(determinants, smaller)
    if next.size < least_agreeing { return none }
    multiples = next.map(determinant => term.from_big(copy determinant))
    if moduli.dividing(multiples, terms, 2 * order, least_agreeing) is some(modulus) {
      return modulus
    }

    smaller = replace(edit determinants, next)
  }

  none
}

// Takes the determinants that start at each term, for squares of two consecutive sizes, and returns
// those of the next size, by Dodgson's condensation. It stops where it would divide by 0.
fn next_size(determinants: [big.Integer], smaller: [big.Integer]) -> List<big.Integer> {
  var next = List<big.Integer>()
  for i in 2..determinants.size {
    cross =
      determinants[i - 2].mul(determinants[i]).sub(determinants[i - 1].mul(determinants[i - 1]))
    next.push((cross.div_rem_truncated(smaller[i]) else break).quotient)
  }

  next
}
