// Proposes rules for the terms at one position. A proposal may be wrong, or not worth using.
import ./berlekamp_massey
import ./differences
import ./hankel
import ./modular { Modulus }
import ./moduli
import ./periods
import ./rule { Rule }
import ./term { Term }
import ./walk { Guess }
import ./window { Window }
import ./wraps

// A recurrence with whole coefficients holds modulo any prime, and modulo one this large, its
// coefficients come out unchanged. This is the largest that fits in an Int.
const large_prime = (1 << 63) - 25

// This is enough for any modulus up to 1,000.
const max_base = 1000

// A long recurrence's modulus is guessed from this many terms, and from this many other rules.
const modulus_sample_size = 4096
const max_known_moduli = 3

// Returns the simplest rules that the terms from `at` on seem to follow.
pub fn simplest(terms: [Term], at: Size, max_order: Size) -> List<Guess> {
  window = Window(terms[at..], max_order)
  var found = List<Guess>()
  if differences.find(window) is some(rule) {
    found.push(guess(rule, terms, at))
    if rule.modulus is none { return found }
  }

  // A polynomial with a modulus may be a coincidence. The differences of n / 2, rounded down,
  // double each time, so they soon look like multiples of one.
  other = any_recurrence(window, terms, at) else return found
  if found.is_empty() or other.rule.pattern is :recurrence(_) { found.push(other) }
  found
}

// Returns whether all these terms follow a rule that `simplest` can find. Their modulus is known,
// which makes this much quicker. A run of zeros doesn't count, as a rule with n may end in one.
pub fn has_rule(terms: [Term], modulus: Modulus?, max_order: Size) -> Bool {
  if terms.all(term => term.is_zero()) { return false }
  window = Window(terms, max_order)
  if differences.find(window) is some(rule) and gives(Rule { ..rule, modulus }, terms) {
    return true
  }

  found = recurrence(window, modulus, terms, 0) else return false
  is_hidden = modulus is some(prime)
    and found.rule.order() > hankel.max_order
    and not moduli.might_be_guessed(prime)
  not is_hidden and gives(Rule { ..found.rule, modulus }, terms)
}

fn gives(rule: Rule, terms: [Term]) -> Bool {
  rule.generate(terms[..rule.order()], terms.size) == terms
}

fn any_recurrence(window: Window, terms: [Term], at: Size) -> Guess? {
  if recurrence(window, none, terms, at) is some(exact) { return exact }
  if hankel.find_modulus(window) is some(modulus)
      and recurrence(window, modulus, terms, at) is some(found) {
    return found
  }

  // The determinants are no help if the order is high, or the prime is so small that some are 0.
  for prime in moduli.likely_primes(window) {
    if recurrence(window, prime, terms, at) is some(found) { return found }
  }

  none
}

fn recurrence(window: Window, modulus: Modulus?, terms: [Term], at: Size) -> Guess? {
  var coefficients = try berlekamp_massey.find(window, modulus else large_prime)
  order = 1 + (try coefficients.find_last_where(coefficient => coefficient != 0))
  start = at + coefficients.size - order

  // Past the terms that the rule doesn't cover, it may turn out to be just a polynomial.
  if start > at and differences.find(Window(terms[start..], order)) is some(rule) {
    return guess(rule, terms, start)
  }

  coefficients.truncate(order)
  guess(Rule { pattern: :recurrence(coefficients), modulus }, terms, start)
}

// Returns every recurrence with this modulus that the terms from `at` on seem to follow, and not
// just the simplest. Its starting terms have to be remainders too.
pub fn recurrences(terms: [Term], at: Size, max_order: Size, modulus: Modulus?) -> List<Guess> {
  window = Window(terms[at..], max_order)
  berlekamp_massey.find_all(window, modulus else large_prime)
    .map(coefficients => guess(Rule { pattern: :recurrence(coefficients), modulus }, terms, at))
    .filter(found => {
      divisor = modulus else return true
      found.seeds.all(seed => seed == :small(seed.reduce(divisor)))
    })
}

// Returns the moduli that a recurrence for the first terms may have, beginning with none. Some come
// from the rules that are `known` in the same table.
pub fn likely_moduli(terms: [Term], max_order: Size, known: [Rule]) -> List<Modulus?> {
  var likely: List<Modulus?> = [none]
  for rule in known {
    if likely.size <= max_known_moduli { likely.push_unique(rule.modulus) }
  }

  window = Window(terms, max_order)
  sample = Window { ..window, terms: terms.first_items(modulus_sample_size) }
  likely.push_unique(hankel.find_modulus(window))
  for prime in moduli.likely_primes(sample) { likely.push_unique(prime) }

  // The largest term may stand for -1. The first is left out, as it may belong to a heading.
  if moduli.largest_remainder(sample.terms[1..])?.checked_add(1) is some(above) {
    likely.push_unique(Modulus.of(above))
  }

  likely
}

fn guess(take rule: Rule, terms: [Term], at: Size) -> Guess {
  Guess { seeds: terms[at..at + rule.order()], rule, at }
}

// Returns the rule of any powers that start from a 1 at `at`. The next term is their base, so this
// needs no division, and works where the base shares a factor with the modulus.
pub fn powers(terms: [Term], at: Size, max_order: Size) -> Guess? {
  [:small(1), :small(base), ..] = terms[at..] else return none
  if not (2 <= base <= max_base) { return none }
  window = Window(terms[at..], max_order)
  needed = try window.confirmations_after(2)
  multiples = wraps.errors(Rule { pattern: :recurrence([base]) }, window.terms)

  // The errors of a short cycle can share a stray factor that's nearly as large as the base.
  modulus = try moduli.dividing(multiples, window.terms, 1, needed + 1, max_factor: base)
  guess(Rule { pattern: :recurrence([modular.nearest_zero(base, modulus)]), modulus }, terms, at)
}

// Returns the periods shorter than `span` that the terms from `at` on seem to have.
pub fn periodic(terms: [Term], at: Size, span: Size) -> List<Guess> {
  periods.find(terms[at..], span).map(cycle => {
    Guess { rule: Rule { pattern: :period(cycle.size) }, at, seeds: cycle }
  })
}
