// Follows a guessed rule in both directions, stepping over misprints, to see how far it holds.
import ./modular
import ./rule { Formula, Rule, Tap }
import ./term { Term }
import ./varying { Varying }

// The seeds are the rule's starting terms at position `at`, where any n in it is 0.
pub data Guess { rule: Rule, at: Size, seeds: List<Term> }

// The seeds are the rule's starting terms at position `start`, where any n in it is 0.
pub data Reach { rule: Rule, start: Size, end: Size, seeds: List<Term> }

pub fn Reach.count(self) -> Size { @end - @start }

// Returns the terms that the rule gives, without the misprints.
pub fn Reach.corrected(self) -> List<Term> { @rule.generate(@seeds, @count()) }

// A correct term scores 1, so a rule is followed while fewer than one term in five is a misprint.
const misprint_penalty = 4

pub fn are_isolated(misprints: Size, count: Size) -> Bool {
  misprints * misprint_penalty < count - misprints
}

// The rule has changed once the score is this far below its best, or has been below it for this
// long.
const greatest_fall = 16 * misprint_penalty
const longest_fall = 1024

// `term_at` gives the terms at positions from 0 up to `count`.
pub fn reach(guess: Guess, count: Size, term_at: readonly fn(Int) -> Term) -> Reach {
  if guess.rule.pattern is :varying(factors) { return reach_with_n(guess, factors, count, term_at) }
  formula = guess.rule.formula()
  order = guess.seeds.size
  after_seeds = guess.at + order
  forward = follow(
    guess.seeds,
    count - after_seeds,
    i => term_at(after_seeds + i),
    earlier => formula.next(earlier),
  )

  end = guess.at + forward.size
  back = reverse_of(formula, order)
    else return Reach { rule: guess.rule, start: guess.at, end, seeds: guess.seeds }
  backward = follow(
    guess.seeds.reversed(),
    guess.at,
    i => term_at(guess.at - 1 - i),
    later => back.formula.next(later).divide_exactly(back.divisor),
  )

  seeds = backward.last_items(order).reversed()
  Reach { rule: guess.rule, start: after_seeds - backward.size, end, seeds }
}

fn reach_with_n(
  guess: Guess,
  factors: Varying,
  count: Size,
  term_at: readonly fn(Int) -> Term,
) -> Reach {
  (order, modulus) = (guess.seeds.size, guess.rule.modulus)
  after_seeds = guess.at + order
  forward = follow(
    guess.seeds,
    count - after_seeds,
    i => term_at(after_seeds + i),
    earlier => factors.next(earlier.size, earlier, modulus),
    has_own_end: true,
  )

  var backward = follow(
    guess.seeds.reversed(),
    guess.at,
    i => term_at(guess.at - 1 - i),
    later => {
      earliest = order - 1 - later.size
      factors.previous(earliest + order, later, term_at(guess.at + earliest), modulus)
    },
    has_own_end: true,
  )

  // A term that's only multiplied by 0 belongs to the stretch only if earlier terms give it.
  while backward.size > order
      and factors.factor_at(order, 2 * order - backward.size, modulus).is_zero() {
    _ = backward.pop()
  }

  start = after_seeds - backward.size
  Reach {
    rule: guess.rule.counted_from(start - guess.at),
    start,
    end: guess.at + forward.size,
    seeds: backward.last_items(order).reversed(),
  }
}

// Extends `terms` by the rule, and returns them up to the point where they best matched the given
// ones. If the rule `has_own_end`, the place where it gives no term is like the end of the table.
inline fn follow(
  take terms: List<Term>,
  count: Size,
  given_at: fn(Int) -> Term,
  next: fn([Term]) -> Term?,
  has_own_end: Bool = false,
) -> List<Term> {
  var score = 0, best_score = 0, best_size = terms.size, nearly_best_size = terms.size
  for i in 0..count {
    expected = next(terms) else {
      if has_own_end { best_size = nearly_best_size }
      break
    }

    is_right = expected == given_at(i)
    score += if is_right { 1 } else { -misprint_penalty }
    terms.push(expected)
    is_nearly_best = score > best_score - 2 * misprint_penalty
    if is_right and is_nearly_best { nearly_best_size = terms.size }

    // Misprints near the end have too few terms after them to make up the score, so they're let
    // off.
    if score >= best_score or (i == count - 1 and is_nearly_best) {
      best_score = score
      best_size = terms.size
    } else if score < best_score - greatest_fall or terms.size > best_size + longest_fall {
      break
    }
  }

  terms.truncate(best_size)
  terms
}

// A formula solved for its earliest term. It takes terms in reverse order, and its result still has
// to be divided by the divisor.
data Reverse { formula: Formula, divisor: Int }

// Returns none if later terms don't settle the earlier ones.
fn reverse_of(formula: Formula, order: Size) -> Reverse? {
  earliest = try formula.taps.first_where(tap => tap.lag == order and tap.coefficient != 0)
  var taps: List<Tap> = [Tap { lag: order, coefficient: 1 }]
  for tap in formula.taps {
    if tap.lag < order {
      taps.push(Tap { lag: order - tap.lag, coefficient: -tap.coefficient })
    }
  }

  var divisor = earliest.coefficient
  if formula.modulus is some(modulus) {
    inverse = try modular.inverse(divisor, modulus)
    for edit tap in taps {
      tap.coefficient = modular.multiply(tap.coefficient, inverse, modulus)
    }

    divisor = 1
  }

  Reverse { formula: Formula { taps, modulus: formula.modulus }, divisor }
}
