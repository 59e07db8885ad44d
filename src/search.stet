// Finds a sequence's stretches. passes.stet makes a draft, each review improves on it in turn, and
// then vetting.stet decides what's stored.
//
// A review often has to pack some of the terms alone. `Review.apply` tells it how, so this is the
// only module that knows their order.
import ./copies
import ./edges
import ./hidden_strands
import ./long_rules
import ./openings
import ./passes { Scope }
import ./stretch { Stretch }
import ./term { Term }
import ./vetting

// They're made in this order, and each has a module of the same name.
pub type Review =
  | copies          // A long period can hide the rules of the terms that it repeats.
  | long_rules      // Simpler rules can hide a long recurrence.
  | openings        // What follows the first sequence can hide its rule.
  | hidden_strands  // One rule can hide interleaved sequences.

// `width` is how many terms there are on a line.
pub fn plan(terms: [Term], width: Size = 1) -> List<Stretch> {
  claim vetting.is_sound(result, terms, false) and edges.are_right(result, true)

  vetting.vet(propose(terms, :whole(width)), terms)
}

// Packs these terms alone, with the reviews up to the `last`.
pub fn propose(terms: [Term], scope: Scope, last: Review = :hidden_strands) -> List<Stretch> {
  review(passes.split(terms, scope), terms, scope, last)
}

// Packs the choices of separator. Their rules are never printed, so any edge may be a misprint.
// They only get the first review. The others would take time, and only save a few bytes of spacing.
pub fn propose_spacing(choices: [Term], width: Size) -> List<Stretch> {
  scope = Scope.whole(width)
  copies.review(passes.split(choices, scope), scope, :any_edge, finish: none)
}

// Makes each review of a draft of these terms, up to the `last`.
pub fn review(
  take draft: List<Stretch>,
  terms: [Term],
  scope: Scope,
  last: Review = :hidden_strands,
) -> List<Stretch> {
  for next in Review.all[..Int(last) + 1] { draft = next.apply(draft, terms, scope) }
  draft
}

// The terms that a review packs alone get the reviews before it, so that it doesn't start over.
// There are two exceptions:
//
// - copies.stet packs each copy itself, as `Reviewer.alone` explains, and then has it looked at for
//   a long recurrence. By that review's own turn, the copies would have lost to their period.
// - What's left of a stretch that the opening cuts isn't looked at for one. It seldom has one, but
//   looking would change a few answers.
pub fn Review.apply(self, take draft: List<Stretch>, terms: [Term], scope: Scope) -> List<Stretch> {
  match self {
    :copies => copies.review(draft, scope, :last_term, finish: Review.apply(:long_rules, _, _, _))
    :long_rules => long_rules.review(draft, terms, rest => propose(rest, scope, :copies))
    :openings => openings.review(
      draft,
      terms,
      opening => propose(opening, scope, :long_rules),
      rest => propose(rest, scope, :copies),
    )
    :hidden_strands => {
      :whole(width) = scope else return draft
      hidden_strands.separate(draft, width, strand => propose(strand, :strand, :openings))
    }
  }
}
