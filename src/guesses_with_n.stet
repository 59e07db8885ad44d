// Proposes rules with n for the terms at one position. A proposal may not be worth using.
import ./arithmetic { multiply_add }
import ./elimination
import ./guesses
import ./minors
import ./modular { Modulus }
import ./moduli
import ./rule { Rule }
import ./term { Term }
import ./varying { Shape, Varying }
import ./walk { Guess, Reach }
import ./window { max_confirmations }

// How hard a probe may look. Terms that follow a polynomial or a recurrence of up to `max_order`
// are left for guesses.stet.
pub data Depth { work: Size, max_order: Size }

// Each shape finds the smaller rules too, but needs more time, and more terms without a misprint.
const shapes = [
  Shape { order: 1, degree: 1 },
  Shape { order: 2, degree: 1 },
  Shape { order: 2, degree: 3 },
  Shape { order: 4, degree: 3 },
]

// This is about the time that a shape takes, in the units of search.stet.
fn work_for(shape: Shape) -> Size { 4 * shape.size() * shape.size() }

// Small terms, such as digits, often fit some rule by chance. A real one soon passes this.
const least_magnitude = 128

// A new rule is first followed this far each way, or as far as a recurrence would need.
const least_sight = 256

// A large rule can explain away up to this many stray terms, before those of a small one.
const max_stray_terms = 16

// If a misprint hides where an exact rule wraps, the modulus is looked for this much further on.
const wrap_offsets = [0, 11, 22]

// Returns rules for the terms from `at` on, or for the last ones if too few are left.
pub fn near(terms: [Term], at: Size, depth: Depth) -> List<Guess> {
  for shape in shapes {
    count = minors.terms_needed(shape)
    if work_for(shape) > depth.work or count > terms.size { break }
    start = min(at, terms.size - count)
    rule = rule_within(shape, terms[start..]) else continue
    return refined(guesses.guess(rule, terms, start), terms, depth.max_order)
  }

  []
}

fn rule_within(shape: Shape, ahead: [Term]) -> Rule? {
  window = ahead[..minors.terms_needed(shape)]
  if window.all(one => one is :small(value) and -least_magnitude < value < least_magnitude) {
    return none
  }

  if elimination.might_be_exact(window, shape)
      and elimination.least_rule(window, none) is some(rule) {
    return rule
  }

  elimination.least_rule(window, try modulus_for(shape, ahead))
}

// If every other term is 0, so are the minors. But the terms in between have the same modulus.
fn modulus_for(shape: Shape, ahead: [Term]) -> Modulus? {
  count = minors.terms_needed(shape)
  if 3 * ahead[..count].count(one => one.is_zero()) < count {
    return minors.find_modulus(ahead, shape)
  }

  others = ahead.first_items(varying.max_order * count).filter(one => not one.is_zero())
  if others.size < count { none } else { minors.find_modulus(others, shape) }
}

// A rule that was made from a few terms may not be the least. So it's followed a little way, and
// solved for again, both with its first terms and without them.
fn refined(guess: Guess, terms: [Term], max_order: Size) -> List<Guess> {
  sight = max(least_sight, 2 * max_order + max_confirmations + max_stray_terms)
  from = max(guess.at - sight, 0)
  nearby = terms[from..min(guess.at + sight, terms.size)]
  at = guess.at - from
  var reach = walk.reach(Guess { ..guess, at }, nearby.size, i => nearby[i])
  if wrapped(reach, nearby) is some(longer) { reach = longer }

  corrected = reach.corrected()
  var first = reach.start
  while first < at and nearby[first] != corrected[first - reach.start] { first += 1 }
  starts = [first, at + min(max_stray_terms, (reach.end - at) / 2)]

  var found = List<Guess>()
  for start in starts {
    sample = corrected[start - reach.start..]
    if guesses.has_rule(sample, reach.rule.modulus, max_order) { return [] }
    least = guess_for(sample, reach.rule.modulus, from + start) else continue
    if not found.any(other => other.rule.counted_from(least.at - other.at) == least.rule) {
      found.push(least)
    }
  }

  found
}

// If the rule stopped where it multiplies a term by 0, a larger one may give that term too. This
// returns the least that does, for one more term at the end or else at the start.
pub fn wider(reach: Reach, terms: [Term]) -> Guess? {
  :varying(factors) = reach.rule.pattern else return none
  (order, modulus) = (reach.seeds.size, reach.rule.modulus)
  if reach.end < terms.size and factors.factor_at(0, reach.count(), modulus).is_zero() {
    longer = reach.corrected() + [terms[reach.end]]
    if guess_for(longer, modulus, reach.start) is some(guess) { return guess }
  }

  is_stopped = [0, order].any(lag => factors.factor_at(lag, order - 1, modulus).is_zero())
  if reach.start == 0 or not is_stopped { return none }
  guess_for([terms[reach.start - 1]] + reach.corrected(), modulus, reach.start - 1)
}

// Returns the least rule that gives all these terms, which begin at `at`.
fn guess_for(terms: [Term], modulus: Modulus?, at: Size) -> Guess? {
  rule = try elimination.least_rule(terms, modulus)
  Guess { seeds: terms[..rule.order()], rule, at }
}

// A reduced table follows an exact rule until its terms first reach the modulus. So if an exact
// rule broke, this follows it further with the modulus that would explain its errors.
fn wrapped(exact: Reach, terms: [Term]) -> Reach? {
  (:varying(factors), none) = (exact.rule.pattern, exact.rule.modulus) else return none
  order = exact.seeds.size
  for offset in wrap_offsets {
    end = min(exact.end + offset + max_confirmations, terms.size)
    start = min(exact.end + offset, end)
    errors = List.filled_by(end - start, i => {
      error(factors, start + i - exact.start, terms[..start + i], terms[start + i])
    })

    needed = elimination.confirmations
    modulus = moduli.dividing(errors, terms[start - order..end], order, needed) else continue
    seeds = exact.seeds.map(seed => Term.small(seed.reduce(modulus)))
    guess = Guess { rule: exact.rule.modulo(modulus), at: exact.start, seeds }
    reach = walk.reach(guess, terms.size, i => terms[i])
    if reach.end > exact.end { return reach }
  }

  none
}

fn error(factors: Varying, n: Int, earlier: [Term], given: Term) -> Term {
  multiply_add(factors.factor_at(0, n, none), given, :small(0), none)
    .minus(factors.sum(n, earlier, none))
}
