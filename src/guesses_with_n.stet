// Proposes rules with n for the terms at one position. A proposal may not be worth using.
import ./elimination
import ./guesses
import ./minors
import ./modular { Modulus }
import ./rule { Rule }
import ./term { Term }
import ./varying { Shape }
import ./walk { Guess, Reach }
import ./window { max_confirmations }
import ./wraps

// How hard a probe may look. Terms that follow a polynomial or a recurrence of up to `max_order`
// are left for guesses.stet. If it `looks_around`, it tries both sides of a misprint.
pub data Depth { work: Size, max_order: Size, looks_around: Bool = true }

// Each shape finds the smaller rules too, but needs more time, and more terms without a misprint.
const shapes = [
  Shape { order: 1, degree: 1 },
  Shape { order: 2, degree: 1 },
  Shape { order: 2, degree: 3 },
  Shape { order: 4, degree: 3 },
]

// This is about the time that a shape takes, in the units of passes.stet.
fn work_for(shape: Shape) -> Size { 4 * shape.size() * shape.size() }

// Any probe can spare this much, since few of the shallowest ones are ever made in irregular terms.
pub const least_work = work_for(shapes[0])

// A real rule's terms soon pass this, unlike digits.
const least_magnitude = 128

// A new rule is first followed this far each way, or as far as a recurrence would need.
const least_sight = 256

// A large rule can explain away up to this many stray terms, before those of a small one.
const max_stray_terms = 16

// Returns rules for the terms from `at` on, or for the last ones if too few are left.
pub fn near(terms: [Term], at: Size, depth: Depth) -> List<Guess> {
  affordable = shapes.filter(shape => {
    work_for(shape) <= depth.work and minors.terms_needed(shape) <= terms.size
  })

  for i, shape in affordable {
    // The last finds what the others would, so they're only tried if they take next to no time.
    is_last = i == affordable.size - 1
    if not is_last and shape.degree > 1 { continue }
    start = min(at, terms.size - minors.terms_needed(shape))
    guess = guess_within(shape, terms, start, is_last and depth.looks_around) else continue
    return refined(guess, terms, depth.max_order)
  }

  []
}

fn guess_within(shape: Shape, terms: [Term], at: Size, looks_around: Bool) -> Guess? {
  count = minors.terms_needed(shape)
  window = terms[at..at + count]
  if not is_lively(window) { return none }
  if elimination.might_be_exact(window, shape)
      and guess_around(terms, at, count, none, looks_around) is some(exact) {
    return exact
  }

  guess_around(terms, at, count, try modulus_for(shape, terms[at..]), looks_around)
}

// Terms often fit some rule by chance if they're small or sparse, or they or their steps repeat.
fn is_lively(window: [Term]) -> Bool {
  not window.all(one => one is :small(value) and -least_magnitude < value < least_magnitude)
    and (not has_many_zeros(window) or has_regular_zeros(window))
    and mostly_differ(window)
    and mostly_differ(List.filled_by(window.size - 1, i => window[i + 1].minus(window[i])))
}

fn has_many_zeros(window: [Term]) -> Bool { 3 * window.count(one => one.is_zero()) >= window.size }

// A rule that only looks back by multiples of some number may keep a starting 0 in that place.
fn has_regular_zeros(window: [Term]) -> Bool {
  for lag in 2..=varying.max_order {
    if (every i in lag..window.size { window[i].is_zero() == window[i - lag].is_zero() }) {
      return true
    }
  }

  false
}

// Zeros don't count, and terms may come in pairs.
fn mostly_differ(terms: [Term]) -> Bool {
  var lead = 0
  for i, one in terms {
    if not one.is_zero() {
      lead += if terms[..i].has(one) { -1 } else { 1 }
    }
  }

  lead >= 0
}

// The equations of these `count` terms have a solution. If it's no rule, it may be a smaller one
// times a polynomial that's 0 at a misprint, so fewer terms may be tried on each side.
fn guess_around(
  terms: [Term],
  at: Size,
  count: Size,
  modulus: Modulus?,
  looks_around: Bool,
) -> Guess? {
  if guess_for(terms[at..at + count], modulus, at) is some(guess) { return guess }
  if not looks_around { return none }
  fewer = count - (varying.max_order + 1)
  for start in max(at - fewer, 0)..=min(at + count, terms.size - fewer) by varying.max_order {
    if guess_for(terms[start..start + fewer], modulus, start) is some(guess) { return guess }
  }

  none
}

// If every other term is 0, so are the minors. But the terms in between have the same modulus.
fn modulus_for(shape: Shape, ahead: [Term]) -> Modulus? {
  count = minors.terms_needed(shape)
  if not has_many_zeros(ahead[..count]) { return minors.find_modulus(ahead, shape) }

  others = ahead.first_items(varying.max_order * count).filter(one => not one.is_zero())
  if others.size < count { none } else { minors.find_modulus(others, shape) }
}

// A rule that was made from a few terms may not be the least. So it's followed a little way, and
// solved for again, both with its first terms and without them. If it `has_wrapped`, its modulus is
// needed, even if that only shows further on.
fn refined(guess: Guess, terms: [Term], max_order: Size, has_wrapped: Bool = false) -> List<Guess> {
  sight = max(least_sight, 2 * max_order + max_confirmations + max_stray_terms)
  from = max(guess.at - sight, 0)
  nearby = terms[from..min(guess.at + sight, terms.size)]
  at = guess.at - from
  reach = walk.reach(Guess { ..guess, at }, nearby.size, i => nearby[i])
  corrected = reach.corrected()
  var first = reach.start
  while first < at and nearby[first] != corrected[first - reach.start] { first += 1 }
  starts = [first, at + min(max_stray_terms, (reach.end - at) / 2)]

  var found = List<Guess>()
  for start in starts {
    sample = corrected[start - reach.start..]
    if guesses.has_rule(sample, reach.rule.modulus, max_order) { return [] }

    // Terms that haven't wrapped yet follow their rule with any modulus.
    exact = if has_wrapped { none } else { guess_for(sample, none, from + start) }
    least = exact else guess_for(sample, reach.rule.modulus, from + start) else continue
    if is_recurrence(least.rule) { return [] }
    best: List<Guess> = if wraps.at_break(least, terms, from + reach.end) is some(longer) {
      refined(longer, terms, max_order, has_wrapped: true)
    } else {
      [least]
    }

    for one in best {
      if not found.any(other => other.rule.counted_from(one.at - other.at) == one.rule) {
        found.push(one)
      }
    }
  }

  found
}

// A large rule fits nearly any few terms, so it has to cover twice as many as it was made from.
pub fn is_convincing(rule: Rule, count: Size) -> Bool {
  rule.pattern is :varying(factors) and count >= 2 * minors.terms_needed(factors.shape)
}

// An exact rule of degree 0 is only new if it divides.
fn is_recurrence(rule: Rule) -> Bool {
  rule.pattern is :varying(factors)
    and factors.shape.degree == 0
    and (rule.modulus is not none or factors.coefficients[0] is :small(1))
}

// If the rule stopped where it multiplies a term by 0, a larger one may give that term too. This
// returns the least that does, for one more term at the end or else at the start.
pub fn wider(reach: Reach, terms: [Term]) -> Guess? {
  :varying(factors) = reach.rule.pattern else return none
  (order, modulus) = (reach.seeds.size, reach.rule.modulus)
  if reach.end < terms.size and factors.factor_at(0, reach.count(), modulus).is_zero() {
    longer = reach.corrected() + [terms[reach.end]]
    if guess_for(longer, modulus, reach.start) is some(guess) { return guess }
  }

  is_stopped = [0, order].any(lag => factors.factor_at(lag, order - 1, modulus).is_zero())
  if reach.start == 0 or not is_stopped { return none }
  guess_for([terms[reach.start - 1]] + reach.corrected(), modulus, reach.start - 1)
}

// Returns the least rule that gives all these terms, which begin at `at`.
fn guess_for(terms: [Term], modulus: Modulus?, at: Size) -> Guess? {
  rule = try elimination.least_rule(terms, modulus)
  Guess { seeds: terms[..rule.order()], rule, at }
}
