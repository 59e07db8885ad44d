// The terms that one probe looks at, and how much evidence it wants before it proposes a rule.
import ./term { Term }

pub data Window {
  terms: [Term],
  max_order: Size,
  confirmations: Size,  // how many terms a rule has to predict, beyond those that it was made from
}

// Noise passes for a rule about once in 2 to the power of this.
const evidence_bits = 24
const least_confirmations = 3

// This many are needed if each term has only one bit.
pub const max_confirmations = evidence_bits

pub fn Window.new(ahead: [Term], max_order: Size) -> Window {
  bits = spread_bits(ahead.first_items(max_confirmations))
  confirmations = max(evidence_bits.ceil_div(max(bits, 1)), least_confirmations)
  Window {
    terms: ahead.first_items(2 * max_order + max_confirmations + 1),
    max_order,
    confirmations,
  }
}

// Returns how many confirmations to ask of a rule that was made from `used` terms. Near the end of
// a table that's as many as there are. Returns none if too few are left to tell anything.
pub fn Window.confirmations_after(self, used: Size) -> Size? {
  left = @terms.size - used
  if left < least_confirmations - 1 { none } else { min(@confirmations, left) }
}

// Returns about how many bits it takes to tell the terms apart.
fn spread_bits(terms: [Term]) -> Int {
  var least = Int.max_value(), greatest = Int.min_value()
  for term in terms {
    :small(value) = term else return 64
    least = min(least, value)
    greatest = max(greatest, value)
  }

  if terms.is_empty() { 0 } else { u64(i128(greatest) - least).bit_width() }
}
