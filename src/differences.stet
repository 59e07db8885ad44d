// Finds a polynomial by taking differences until they vanish.
import ./rule { Rule }
import ./window { Window }

pub fn find(window: Window) -> Rule? {
  highest = min(window.max_order, rule.max_difference_order)
  var row = copy window.terms.first_items(highest + window.confirmations)
  for order in 1..=highest {
    for i in 1..row.size { row[i - 1] = row[i].minus(row[i - 1]) }
    _ = row.pop()
    needed = try window.confirmations_after(order)
    if row[..needed].all(difference => difference.is_zero()) {
      return Rule { pattern: :differences(order) }
    }
  }

  none
}
