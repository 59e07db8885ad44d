// A long recurrence may look simpler for a while, as the ways to make change look like a line. Each
// probe stops at the simpler rule, so the search breaks the table into scraps, or leaves it plain.
// This tries every recurrence at a few places, and puts one in wherever it's shorter.
import ./edges { Leeway }
import ./guesses
import ./ruled { Ruled }
import ./search { Scope }
import ./splices
import ./stretch { Stretch }
import ./term { Term }
import ./vetting
import ./walk { Reach }
import ./wraps

// A rule has to cover this many terms. Shorter stretches are left as the search found them.
const least_count = 4096

// A heading or a misprint can hide the rule, so it's tried at this many places.
const tries = 3

data Placed { start: Size, fitted: Ruled }

fn Placed.end(self) -> Size { @start + @fitted.count }

fn Placed.is_clean(self) -> Bool {
  @fitted.count >= least_count and @fitted.misprints.is_empty()
}

fn Placed.is_same_as(self, reach: Reach) -> Bool {
  (@start, @end()) == (reach.start, reach.end) and @fitted.rule == reach.rule
}

fn Placed.saving(self, terms: [Term]) -> Int {
  stretch.plain_size(terms[@start..@end()]) - Stretch.ruled(@fitted).size()
}

// The stretches hold `terms`. Returns others that do, in no more bytes.
pub fn review(
  take stretches: List<Stretch>,
  terms: [Term],
  scope: Scope,
  leeway: Leeway,
) -> List<Stretch> {
  if terms.size < least_count or leeway is :any_edge { return stretches }
  var at = 0
  while terms.size - at >= least_count / tries {
    present = ruled_at(at, stretches)
    rivals = reaches_from(terms, at, stretches, present).map(reach => fit(reach, terms))
    at += terms.size.ceil_div(tries)
    if present is some(own) and own.is_clean() { at = max(at, own.end()) }
    best = rivals.max_by(rival => rival.saving(terms)) else continue
    way = splices.put(:ruled(best.fitted), best.start, stretches, terms, scope)
    if vetting.size_when_cut(way, leeway) < vetting.size_when_cut(stretches, leeway) {
      (stretches, at) = (way, best.end())
    }
  }

  stretches
}

// Returns the stretch that holds the term at `at`, if it has a rule.
fn ruled_at(at: Size, stretches: [Stretch]) -> Placed? {
  (index, start) = splices.holder_of(at, stretches)
  if stretches[index] is :ruled(fitted) { Placed { start, fitted } } else { none }
}

// Follows each recurrence that's seen at `at`. Returns those that reach far enough, and might be
// shorter than the `present` rule there.
fn reaches_from(terms: [Term], at: Size, stretches: [Stretch], present: Placed?) -> List<Reach> {
  // The least recurrence for a stretch with no misprint looks back no further than its rule does.
  var max_order: Size = search.max_order
  if present is some(own) and own.is_clean() { max_order = min(max_order, own.fitted.rule.order()) }

  size = stretch.total_size(stretches)
  var moduli = guesses.likely_moduli(terms[at..], max_order, stretch.rules_in(stretches))
  var reaches = List<Reach>(), tried = 0
  while moduli.get(tried) is some(modulus) {
    tried += 1
    for guess in guesses.recurrences(terms, at, max_order, modulus) {
      if Stretch.ruled(ruled.fit(guess.rule, guess.seeds, guess.seeds)).size() >= size { continue }
      reach = walk.reach(guess, terms.size, i => terms[i])
      if guesses.wrapped(guess, terms, reach.end) is some(reduced) {
        moduli.push_unique(reduced.rule.modulus)
      }

      is_present = present is some(own) and own.is_same_as(reach)
      if reach.count() >= least_count and not is_present { reaches.push(reach) }
    }
  }

  reaches
}

// Terms that a modulus explains aren't taken for misprints.
fn fit(reach: Reach, terms: [Term]) -> Placed {
  covered = terms[reach.start..reach.end]
  var fitted = ruled.fit(reach.rule, reach.seeds, covered)
  if wraps.explain(fitted, covered, reach.start) is some(reduced) {
    fitted = ruled.fit(reduced.rule, reduced.seeds, covered)
  }

  Placed { start: reach.start, fitted }
}
