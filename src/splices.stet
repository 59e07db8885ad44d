// Puts a stretch that was found after the search in place of those that hold its terms.
import ./places { Placed }
import ./stretch { Stretch }
import ./term { Term }

// The stretches hold `terms`. What's left of one that the new one cuts is searched afresh, by
// `pack_rest`, unless it had no rule.
pub fn put(
  new: Placed,
  stretches: [Stretch],
  terms: [Term],
  pack_rest: fn([Term]) -> List<Stretch>,
) -> List<Stretch> {
  (start, end) = (new.start, new.end())
  (first, from) = places.holder_of(start, stretches)
  (last, last_start) = places.holder_of(end - 1, stretches)
  var next = last + 1, to = last_start + stretches[last].count()

  // The terms that are left over from a rule may begin the next sequence.
  if end < to and stretches[last] is not :plain(_) and next < stretches.size {
    to += stretches[next].count()
    next += 1
  }

  stretches[..first]
    + left_of(stretches[first], terms[from..start], pack_rest)
    + [new.stretch]
    + left_of(stretches[last], terms[end..to], pack_rest)
    + stretches[next..]
}

fn left_of(cut: Stretch, terms: [Term], pack_rest: fn([Term]) -> List<Stretch>) -> List<Stretch> {
  if cut is :plain(_) and not terms.is_empty() { [:plain(terms)] } else { pack_rest(terms) }
}
