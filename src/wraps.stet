// A reduced table may follow an exact rule in all but a few terms, such as its last, or those where
// the rule is negative. They'd pass for misprints, so this looks for the modulus that explains
// them.
import ./modular { Modulus }
import ./moduli
import ./rule { Rule }
import ./ruled { Ruled }
import ./term { Term }
import ./walk { Guess }

// Some wraps may be misprints too, so this many of them each propose a modulus.
const max_proposals = 8

// A term that's `distance` from the rule's, which is far enough to be a modulus. It's a dip if the
// rule is negative there, and it isn't the last term.
data Wrap { distance: Modulus, is_dip: Bool }

// Returns the rule with that modulus. `fitted` holds these terms, which begin at `at`.
pub fn explain(fitted: Ruled, terms: [Term], at: Size) -> Guess? {
  if fitted.rule.modulus is not none or fitted.misprints.is_empty() { return none }
  wraps = try wraps_in(fitted, terms)
  best = try wraps.first_items(max_proposals).max_by(wrap => explained_by(wrap.distance, wraps))
  modulus = best.distance

  // Some modulus explains nearly any one term that's mistyped too small, or that follows the table.
  if explained_by(modulus, wraps) < 2 and not best.is_dip and not moduli.is_contest_prime(modulus) {
    return none
  }

  seeds = fitted.seeds.map(seed => Term.small(seed.reduce(modulus)))
  Guess { rule: fitted.rule.modulo(modulus), at, seeds }
}

fn explained_by(modulus: Modulus, wraps: [Wrap]) -> Size {
  wraps.count(wrap => wrap.distance % modulus == 0)
}

// Returns none if the terms that do follow the rule can't be remainders. The first term is left
// out, as it may belong to a heading, and is never called a misprint.
fn wraps_in(fitted: Ruled, terms: [Term]) -> List<Wrap>? {
  var agreeing = copy terms
  for misprint in fitted.misprints { agreeing[misprint.at] = :small(0) }
  largest = try moduli.largest_remainder(agreeing)
  exact = fitted.corrected()
  fitted.misprints.filter_map(misprint => {
    (:small(given), :small(wanted)) = (misprint.given, exact[misprint.at]) else return none
    distance = try Modulus.of(try Int.of((i128(wanted) - given).abs()))
    if misprint.at == 0 or given < 0 or distance <= max(largest, given) { return none }
    Wrap { distance, is_dip: wanted < 0 and misprint.at < terms.size - 1 }
  })
}
