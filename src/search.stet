// Finds a sequence's stretches. passes.stet makes a draft of them.
//
// A long period can hide the rules of the terms that it repeats, so copies.stet goes over the
// result. So does long_rules.stet, for a recurrence that simpler ones hide, openings.stet, for
// the first sequence's own rule, and hidden_strands.stet, for interleaved sequences that one rule
// hides. Then vetting.stet decides what's stored.
import ./copies
import ./edges { Leeway }
import ./hidden_strands
import ./long_rules
import ./openings
import ./passes { Scope, lasting_size }
import ./stretch { Stretch }
import ./term { Term }
import ./vetting

// `columns` is how many terms there are on a line. It's only a hint.
pub fn plan(terms: [Term], columns: Size = 1) -> List<Stretch> {
  claim vetting.is_sound(result, terms, false) and edges.are_right(result, true)

  vetting.vet(propose(terms, :whole(columns)), terms)
}

pub fn propose(terms: [Term], scope: Scope, leeway: Leeway = :last_term) -> List<Stretch> {
  review(passes.split(terms, scope), terms, scope, leeway)
}

// After each pass, this asks whether it `is_beaten`, with the bytes so far, and gives up if it is.
pub fn propose_unless(terms: [Term], columns: Size, is_beaten: fn(Size) -> Bool) -> List<Stretch>? {
  scope = Scope.whole(columns)
  var stretches = passes.split_until(terms, scope, passes.table_allowance, false, is_beaten)
  if is_beaten(stretches.sum(lasting_size)) {
    // These may only be the scraps of a long recurrence.
    stretches = long_rules.review(stretches, terms, scope, :last_term)
    if is_beaten(stretches.sum(lasting_size)) { return none }
  }

  review(stretches, terms, scope, :last_term)
}

fn review(stretches: [Stretch], terms: [Term], scope: Scope, leeway: Leeway) -> List<Stretch> {
  var reviewed = copies.review(stretches, scope, leeway)
  reviewed = long_rules.review(reviewed, terms, scope, leeway)
  reviewed = openings.review(reviewed, terms, scope, leeway)
  if scope is :whole(columns) and leeway is not :any_edge {
    hidden_strands.separate(reviewed, columns)
  } else {
    reviewed
  }
}
