// Puts a stretch that was found after the search in place of those that hold its terms.
import ./copies
import ./passes { Scope }
import ./stretch { Stretch }
import ./term { Term }

// The stretches hold `terms`, and the new one holds those from `start` on.
pub fn put(
  new: Stretch,
  start: Size,
  stretches: [Stretch],
  terms: [Term],
  scope: Scope,
) -> List<Stretch> {
  end = start + new.count()
  (first, from) = holder_of(start, stretches)
  (last, last_start) = holder_of(end - 1, stretches)
  var next = last + 1, to = last_start + stretches[last].count()

  // The terms that are left over from a rule may begin the next sequence.
  if end < to and stretches[last] is not :plain(_) and next < stretches.size {
    to += stretches[next].count()
    next += 1
  }

  stretches[..first]
    + left_of(stretches[first], terms[from..start], scope)
    + [new]
    + left_of(stretches[last], terms[end..to], scope)
    + stretches[next..]
}

// Returns which of the stretches holds the term at `at`, and where that one starts.
pub fn holder_of(at: Size, stretches: [Stretch]) -> (Size, Size) {
  var index = 0, start = 0
  while start + stretches[index].count() <= at {
    start += stretches[index].count()
    index += 1
  }

  (index, start)
}

// Returns the stretches that hold the terms from `at` on.
pub fn from(at: Size, stretches: [Stretch]) -> [Stretch] {
  if at == 0 { stretches } else { stretches[holder_of(at, stretches).0..] }
}

// What's left of a stretch that was cut is searched afresh, unless it had no rule.
fn left_of(cut: Stretch, terms: [Term], scope: Scope) -> List<Stretch> {
  if cut is :plain(_) and not terms.is_empty() { return [:plain(terms)] }
  copies.review(passes.split(terms, scope), scope)
}
