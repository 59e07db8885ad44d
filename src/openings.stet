// The sequence that opens a table can lose its rule to what follows it, which moves the probes, and
// may pass for its misprints or its remainders. So this looks for its end, and packs it alone.
import ./edges { Leeway }
import ./guesses
import ./moduli
import ./passes
import ./places { Placed }
import ./splices
import ./stretch { Stretch }
import ./term { Term }
import ./vetting
import ./walk { Guess }
import ./wraps

// Fewer terms than this may follow a rule by chance, or fit two neighbors' rules.
const least_count = 24

// A rule is no rival to one whose stretch is more than this many times as long.
const max_shortfall = 3

// The stretches hold `terms`. Returns others that do. `pack_rest` is for what's left of a stretch
// that the opening cuts.
pub fn review(
  take stretches: List<Stretch>,
  terms: [Term],
  pack_opening: fn([Term]) -> List<Stretch>,
  pack_rest: fn([Term]) -> List<Stretch>,
) -> List<Stretch> {
  if stretches is [] | [:ruled(_) | :interleaved(_, _)] { return stretches }
  for end in likely_ends(terms, stretches) {
    if end < least_count or end == terms.size { continue }
    [own] = pack_opening(terms[..end]) else continue
    if own is :plain(_) or is_kept_by(own, stretches[0]) { continue }
    way = splices.put(Placed { start: 0, stretch: own }, stretches, terms, pack_rest)
    if regains_modulus(own, stretches[0]) or returns_modulus(way, stretches, terms) { return way }
    if vetting.size_when_cut(way, :last_term) <= vetting.size_when_cut(stretches, :last_term) {
      stretches = way
    }
  }

  stretches
}

// The sequence may end where a rule for its first terms is first broken, or with its stretch.
fn likely_ends(terms: [Term], stretches: [Stretch]) -> List<Size> {
  max_order = passes.order_for(passes.work_in_vain(terms.size))
  var ends = List<Size>(), opening = guesses.simplest(terms, 0, max_order)
  for modulus in guesses.likely_moduli(terms, max_order, stretch.rules_in(stretches)) {
    opening.append(guesses.recurrences(terms, 0, max_order, modulus))
  }

  for guess in opening {
    if guess.at > 0 { continue }
    end = first_break(guess, terms)
    ends.push_unique(end)
    if wraps.at_break(guess, terms, end) is some(reduced) {
      ends.push_unique(first_break(reduced, terms))
    }
  }

  if stretches[0] is :ruled(fitted) and not stretches[0].is_period() {
    ends.push_unique(fitted.count)
    ends.retain(end => max_shortfall * end >= fitted.count)
  }

  ends
}

fn first_break(guess: Guess, terms: [Term]) -> Size {
  formula = guess.rule.formula()
  var end = guess.seeds.size
  while end < terms.size and formula.next(terms[..end]) == terms[end] { end += 1 }
  end
}

fn is_kept_by(own: Stretch, first: Stretch) -> Bool {
  stretch.rules_in([own]) == stretch.rules_in([first]) and own.count() < first.count() + least_count
}

// A prime that contests like is no accident, however few terms it reduces.
fn regains_modulus(own: Stretch, first: Stretch) -> Bool {
  (:ruled(reduced), :ruled(exact)) = (own, first) else return false
  reduced.rule.modulus is some(prime)
    and moduli.is_contest_prime(prime)
    and reduced.rule == exact.rule.modulo(prime)
    and reduced.count > exact.count
}

// Whether the new way opens with an exact rule, where the present one borrows a modulus from what
// follows. That's so if the terms that it reduces begin the next rule's stretch. It's also so if
// they're all the same, as some modulus explains nearly any one number. Then it's given back, even
// if that costs a few bytes.
fn returns_modulus(way: [Stretch], present: [Stretch], terms: [Term]) -> Bool {
  ([:ruled(own), next, ..], [:ruled(first), ..]) = (way, present) else return false
  if own.rule.modulus is not none or first.rule.modulus is none or first.count <= own.count {
    return false
  }

  reduced = terms[own.count..first.count]
  begin_next = way.size <= present.size
    and next is not :plain(_)
    and next.count() > reduced.size
    and not Leeway.no_edge.might_cut(next)
    and stretch.rules_in([next]).all(rule => rule.modulus != first.rule.modulus)
  begin_next or (reduced.size > 1 and reduced.all(one => one == reduced[0]))
}
