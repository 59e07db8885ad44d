// A reduced table follows an exact rule until its terms first reach the modulus. This looks for the
// modulus that explains an exact rule's errors, in the two places where they can show.
//
// Where the rule breaks off, most terms are wrong, and the modulus divides each one's error. But a
// table may also follow the rule in all but a few terms, such as its last, or those where the rule
// is negative. They'd pass for misprints, and some may really be, so there the errors take a vote.
import ./arithmetic { multiply_add }
import ./elimination
import ./modular { Modulus }
import ./moduli
import ./periods
import ./places { Placed }
import ./rule { Rule }
import ./ruled { Ruled }
import ./term { Term }
import ./walk { Guess, Reach }
import ./window { Window, max_confirmations }

// If a misprint hides where a rule with n wraps, the modulus is looked for this much further on.
const wrap_offsets = [0, 11, 22]

// Some wraps may be misprints too, so this many of them each propose a modulus.
const max_proposals = 8

// If the guess is exact, and broke at `end`, returns it with a modulus that explains its errors
// there.
pub fn at_break(exact: Guess, terms: [Term], end: Size) -> Guess? {
  if exact.rule.modulus is not none { return none }
  if exact.rule.pattern is :varying(_) { return at_break_with_n(exact, terms, end) }
  order = exact.rule.order()
  window = Window(terms[end - order..], order)
  needed = try window.confirmations_after(order + 1)
  modulus = try moduli.dividing(errors(exact.rule, window.terms), window.terms, order, needed + 1)

  // Its starting terms stay as the table has them, or one that's no remainder would be a misprint.
  Guess { ..exact, rule: exact.rule.modulo(modulus) }
}

// Any other guess is only tried beside the exact one, but this one takes its place. So it's sought
// past a misprint too, and is only returned if it does carry the rule further.
fn at_break_with_n(exact: Guess, terms: [Term], end: Size) -> Guess? {
  order = exact.rule.order()
  for offset in wrap_offsets {
    start = min(end + offset, terms.size) - order
    window = terms[start..].first_items(order + max_confirmations)
    multiples = errors(exact.rule, window, first_n: start - exact.at)
    modulus = moduli.dividing(multiples, window, order, elimination.confirmations) else continue
    guess = reduced(exact.rule, exact.at, exact.seeds, modulus)
    if walk.reach(guess, start + window.size, i => terms[i]).end > end { return guess }
  }

  none
}

// Returns how far each term after the first few is from what the rule makes of those before it. In
// a rule with n, the first term has `first_n`.
pub fn errors(exact: Rule, terms: [Term], first_n: Int = 0) -> List<Term> {
  order = exact.order()
  :varying(factors) = exact.pattern else {
    formula = exact.formula()
    return List.filled_by(terms.size - order, i => {
      terms[order + i].minus(formula.next(terms[..order + i]))
    })
  }

  List.filled_by(terms.size - order, i => {
    n = first_n + order + i
    multiply_add(factors.factor_at(0, n, none), terms[order + i], :small(0), none)
      .minus(factors.sum(n, terms[..order + i], none))
  })
}

fn reduced(exact: Rule, at: Size, seeds: [Term], modulus: Modulus) -> Guess {
  Guess {
    rule: exact.modulo(modulus),
    at,
    seeds: seeds.map(seed => Term.small(seed.reduce(modulus))),
  }
}

// A rule either stands as it is, or should be `reduced` by a modulus that explains its misprints.
pub type Fit = stands(Placed) | reduced(Guess)

// Puts the terms that a rule reaches under it.
pub fn fit(reach: Reach, terms: [Term]) -> Fit {
  covered = terms[reach.start..reach.end]

  // The guess may have been made near the end, where a cycle has few repeats to correct it.
  seeds = if reach.rule.pattern is :period(period) {
    periods.vote(covered, period)
  } else {
    reach.seeds
  }

  fitted = ruled.fit(reach.rule, seeds, covered)
  if among_misprints(fitted, covered, reach.start) is some(guess) { return :reduced(guess) }
  :stands(Placed { start: reach.start, stretch: :ruled(fitted) })
}

// A term that's `distance` from the rule's, which is far enough to be a modulus. It's a dip if the
// rule is negative there, and it isn't the last term.
data Wrap { distance: Modulus, is_dip: Bool }

// Returns the rule with a modulus that explains its misprints. `fitted` holds these terms, which
// begin at `at`.
fn among_misprints(fitted: Ruled, terms: [Term], at: Size) -> Guess? {
  if fitted.rule.modulus is not none or fitted.misprints.is_empty() { return none }
  wraps = try wraps_in(fitted, terms)
  best = try wraps.first_items(max_proposals).max_by(wrap => explained_by(wrap.distance, wraps))
  modulus = best.distance

  // Some modulus explains nearly any one term that's mistyped too small, or that follows the table.
  if explained_by(modulus, wraps) < 2 and not best.is_dip and not moduli.is_contest_prime(modulus) {
    return none
  }

  reduced(fitted.rule, at, fitted.seeds, modulus)
}

fn explained_by(modulus: Modulus, wraps: [Wrap]) -> Size {
  wraps.count(wrap => wrap.distance % modulus == 0)
}

// Returns none if the terms that do follow the rule can't be remainders. The first term is left
// out, as it may belong to a heading, and is never called a misprint.
fn wraps_in(fitted: Ruled, terms: [Term]) -> List<Wrap>? {
  var agreeing = copy terms
  for misprint in fitted.misprints { agreeing[misprint.at] = :small(0) }
  largest = try moduli.largest_remainder(agreeing)
  exact = fitted.corrected()
  fitted.misprints.filter_map(misprint => {
    (:small(given), :small(wanted)) = (misprint.given, exact[misprint.at]) else return none
    distance = try Modulus.of(try Int.of((i128(wanted) - given).abs()))
    if misprint.at == 0 or given < 0 or distance <= max(largest, given) { return none }
    Wrap { distance, is_dip: wanted < 0 and misprint.at < terms.size - 1 }
  })
}
