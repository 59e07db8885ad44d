// Puts a stretch that was found after the search in place of those that hold its terms.
import ./stretch { Stretch }
import ./term { Term }

// The stretches hold `terms`, and the new one holds those from `start` on. What's left of a
// stretch that it cuts is searched afresh, by `pack_rest`, unless it had no rule.
pub fn put(
  new: Stretch,
  start: Size,
  stretches: [Stretch],
  terms: [Term],
  pack_rest: fn([Term]) -> List<Stretch>,
) -> List<Stretch> {
  end = start + new.count()
  (first, from) = holder_of(start, stretches)
  (last, last_start) = holder_of(end - 1, stretches)
  var next = last + 1, to = last_start + stretches[last].count()

  // The terms that are left over from a rule may begin the next sequence.
  if end < to and stretches[last] is not :plain(_) and next < stretches.size {
    to += stretches[next].count()
    next += 1
  }

  stretches[..first]
    + left_of(stretches[first], terms[from..start], pack_rest)
    + [new]
    + left_of(stretches[last], terms[end..to], pack_rest)
    + stretches[next..]
}

// Returns which of the stretches holds the term at `at`, and where that one starts.
pub fn holder_of(at: Size, stretches: [Stretch]) -> (Size, Size) {
  var index = 0, start = 0
  while start + stretches[index].count() <= at {
    start += stretches[index].count()
    index += 1
  }

  (index, start)
}

// Returns the stretches that hold the terms from `at` on.
pub fn from(at: Size, stretches: [Stretch]) -> [Stretch] {
  if at == 0 { stretches } else { stretches[holder_of(at, stretches).0..] }
}

fn left_of(cut: Stretch, terms: [Term], pack_rest: fn([Term]) -> List<Stretch>) -> List<Stretch> {
  if cut is :plain(_) and not terms.is_empty() { [:plain(terms)] } else { pack_rest(terms) }
}
