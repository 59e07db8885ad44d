// Finds a polynomial by taking differences until they vanish, or are all multiples of a modulus.
import ./moduli
import ./rule { Rule }
import ./window { Window, max_confirmations }

pub fn find(window: Window) -> Rule? {
  highest = min(window.max_order, rule.max_difference_order)
  var row = copy window.terms.first_items(highest + max_confirmations)
  for order in 1..=highest {
    for i in 1..row.size { row[i - 1] = row[i].minus(row[i - 1]) }
    _ = row.pop()
    needed = try window.confirmations_after(order)
    if row[..needed].all(difference => difference.is_zero()) {
      return Rule { pattern: :differences(order) }
    }

    if moduli.dividing(row, window.terms, order, needed + 1) is some(modulus) {
      return Rule { pattern: :differences(order), modulus }
    }
  }

  none
}
