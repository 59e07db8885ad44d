// A long recurrence may look simpler for a while, as the ways to make change look like a line. Each
// probe stops at the simpler rule, so the search breaks the table into scraps, or leaves it plain.
// This tries every recurrence at a few places, and puts one in wherever it's shorter.
import ./guesses
import ./passes
import ./places { Placed }
import ./rule { Rule }
import ./ruled
import ./splices
import ./stretch { Stretch }
import ./term { Term }
import ./vetting
import ./walk { Guess, Reach }
import ./wraps

// A rule has to cover this many terms. Shorter stretches are left as the search found them.
const least_count = 4096

// A heading or a misprint can hide the rule, so it's tried at this many places.
const tries = 3

// Returns the first place from `at` on where the stretch has a misprint, or else its end.
fn next_break(found: Placed, at: Size) -> Size {
  :ruled(fitted) = found.stretch else return found.end()
  found.start
    + (fitted.misprints.first_where(one => found.start + one.at >= at)?.at else fitted.count)
}

fn is_unbroken(found: Placed) -> Bool { next_break(found, found.start) == found.end() }

// Following a guess is slow. It's only worth it if it's simpler than the `present` rule, or goes on
// where that breaks.
fn might_beat(guess: Guess, present: Placed, terms: [Term]) -> Bool {
  :ruled(fitted) = present.stretch else return true
  end = next_break(present, guess.at + guess.seeds.size)
  bare_size(guess.rule, guess.seeds) < bare_size(fitted.rule, fitted.seeds)
    or (guess.seeds.size <= end < terms.size
      and guess.rule.formula().next(terms[..end]) == terms[end])
}

fn bare_size(rule: Rule, seeds: [Term]) -> Size {
  Stretch.ruled(ruled.fit(rule, seeds, seeds)).size()
}

fn saving(found: Placed, terms: [Term]) -> Int {
  stretch.plain_size(terms[found.start..found.end()]) - found.stretch.size()
}

// The stretches hold `terms`. Returns others that do, in no more bytes. `pack_rest` is for
// what's left of a stretch that a long rule cuts.
pub fn review(
  take stretches: List<Stretch>,
  terms: [Term],
  pack_rest: fn([Term]) -> List<Stretch>,
) -> List<Stretch> {
  if terms.size < least_count { return stretches }
  var at = 0
  while terms.size - at >= least_count / tries {
    present = ruled_at(at, stretches)
    rivals = reaches_from(terms, at, stretches, present).map(reach => fit(reach, terms))
    at += terms.size.ceil_div(tries)
    if present is some(own) and is_unbroken(own) { at = max(at, own.end()) }
    best = rivals.max_by(rival => saving(rival, terms)) else continue
    way = splices.put(best, stretches, terms, pack_rest)
    if vetting.size_when_cut(way, :last_term) < vetting.size_when_cut(stretches, :last_term) {
      (stretches, at) = (way, best.end())
    } else if is_unbroken(best) {
      at = max(at, best.end())
    }
  }

  stretches
}

// Returns the stretch that holds the term at `at`, if it has a rule and is long.
fn ruled_at(at: Size, stretches: [Stretch]) -> Placed? {
  (index, start) = places.holder_of(at, stretches)
  found = stretches[index]
  if found is :ruled(_) and found.count() >= least_count {
    Placed { start, stretch: found }
  } else {
    none
  }
}

// Follows each recurrence that's seen at `at`, unless the `present` rule there is sure to be
// better. Returns those that reach far enough.
fn reaches_from(terms: [Term], at: Size, stretches: [Stretch], present: Placed?) -> List<Reach> {
  // The least recurrence for a stretch with no misprint looks back no further than its rule does.
  var max_order: Size = passes.max_order
  if present is some(own) and is_unbroken(own) and own.stretch is :ruled(fitted) {
    max_order = min(max_order, fitted.rule.order())
  }

  var moduli = guesses.likely_moduli(terms[at..], max_order, stretch.rules_in(stretches))
  var reaches = List<Reach>(), tried = 0
  while moduli.get(tried) is some(modulus) {
    tried += 1
    for guess in guesses.recurrences(terms, at, max_order, modulus) {
      var end = guess.at + guess.seeds.size
      if present is some(own) and not might_beat(guess, own, terms) {
        end = max(end, next_break(own, end))
      } else {
        reach = walk.reach(guess, terms.size, i => terms[i])
        end = reach.end
        if reach.count() >= least_count { reaches.push(reach) }
      }

      if wraps.at_break(guess, terms, end) is some(reduced) {
        moduli.push_unique(reduced.rule.modulus)
      }
    }
  }

  reaches
}

// A rule that gains a modulus isn't followed again, as a probe's is. `reaches_from` has already
// tried the modulus that would carry it past its end.
fn fit(reach: Reach, terms: [Term]) -> Placed {
  match take wraps.fit(reach, terms) {
    :stands(found) => found
    :reduced(guess) => fit(Reach { ..reach, rule: guess.rule, seeds: guess.seeds }, terms)
  }
}
