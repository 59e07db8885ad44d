// An exact column mustn't borrow its neighbor's modulus, even if that's shorter. Its negative terms
// would pass for misprints, and it would be carried on wrongly. It could come about in two ways.
import ./columns { Columns }
import ./hidden_strands
import ./rule { Pattern }
import ./ruled { Ruled }
import ./stretch { Strand, Stretch }

// Whether one rule with a modulus holds an exact column along with others, in any of these
// stretches. Their terms are `step` apart in the table.
pub fn by_shared_rule(stretches: [Stretch], edit own: Columns, step: Size = 1) -> Bool {
  held = own.width / own.width.gcd(step)
  held > 1 and stretches.any(found => match found {
    :plain(_) => false
    :ruled(fitted) => fitted.rule.modulus is not none and hides_exact_column(fitted, held, edit own)
    :interleaved(_, strands) =>
      strands.any(strand => by_shared_rule(strand, edit own, strands.size))
  })
}

// A rule for `held` separate columns only looks back by whole rows, unless a factor of it happens
// to cancel. Then it takes more to tell them from one sequence: their own rules have to be simpler,
// and one has to be a polynomial that grows.
fn hides_exact_column(shared: Ruled, held: Size, edit own: Columns) -> Bool {
  rows = shared.count / held
  if shared.rule.common_lag() % held == 0 {
    has_exact_rule(edit own, rows, pattern => pattern is :differences(_) | :recurrence(_))
  } else {
    hidden_strands.has_own_columns(shared, held)
      and has_exact_rule(edit own, rows, pattern => pattern is :differences(order) and order > 1)
  }
}

// Whether a column has such a rule for at least half this many rows. A reduced column may have
// short ones too, before its terms reach the modulus.
fn has_exact_rule(edit own: Columns, rows: Size, is_wanted: fn(Pattern) -> Bool) -> Bool {
  own.pack_all()
  own.packed.any(strand => strand.any(found => {
    found is :ruled(fitted)
      and fitted.rule.modulus is none
      and is_wanted(fitted.rule.pattern)
      and 2 * fitted.count >= rows
  }))
}

// A heading's number can pass for a remainder in the column below it, as 100 does above 0, 1, 2.
// This is whether an exact column gets another's modulus that way, in a stretch that opens with
// `lead` terms of the heading.
pub fn by_heading(found: Stretch, lead: Size, edit own: Columns) -> Bool {
  :interleaved(_, strands) = found else return false
  if strands.size % own.width != 0 { return false }
  own.pack_all()
  all_moduli = Set.of(own.packed.flat_map(moduli_in))
  for i, strand in strands {
    alone = moduli_in(own.packed[(i - lead).floor_mod(own.width)])
    if alone.has(none)
        and moduli_in(strand).any(one => all_moduli.has(one) and not alone.has(one)) {
      return true
    }
  }

  false
}

// An exact rule's is none.
fn moduli_in(strand: Strand) -> List<Int?> { stretch.rules_in(strand).map(rule => rule.modulus) }
