// Weighs each period against the rules behind the terms that it repeats.
//
// A period stores a whole copy of its cycle as starting terms. The search takes it because it's
// long and beats plain numbers, and so never looks inside. Here each copy is packed alone, and the
// period stays only if it's shorter than they are.
import ./ruled { Ruled }
import ./search { Scope }
import ./stretch { Stretch }
import ./term { Term }
import ./wire

// Copies are mostly equal, and may hold copies of their own, so each plan is kept for the next.
type Known = Map<(Scope, List<Term>), List<Stretch>>

// Returns stretches that hold the same terms, without the periods that don't pay.
pub fn review(stretches: [Stretch], scope: Scope) -> List<Stretch> {
  var known = Known()
  review_with(stretches, scope, edit known)
}

fn review_with(stretches: [Stretch], scope: Scope, edit known: Known) -> List<Stretch> {
  var reviewed = List<Stretch>()
  for found in stretches {
    if found is :interleaved(count, strands) {
      reviewed.push(
        :interleaved(count, strands.map(strand => review_with(strand, :strand, edit known)))
      )
    } else if found is :ruled(fitted)
        and fitted.rule.pattern is :period(_)
        and unroll(fitted, found.size(), scope, edit known) is some(unrolled)
        and stretch.total_size(unrolled) <= found.size() {
      reviewed.append(unrolled)
    } else {
      reviewed.push(found)
    }
  }

  reviewed
}

// Returns a period's terms with each copy packed alone, or none if that's far longer than `size`.
fn unroll(period: Ruled, size: Size, scope: Scope, edit known: Known) -> List<Stretch>? {
  cycle = period.seeds
  once = alone(cycle, scope, edit known)

  // A copy takes what the cycle does, less at most the terms that its misprints replace.
  replaced = period.misprints.sum(misprint => wire.term_size(cycle[misprint.at % cycle.size]))
  if (period.count / cycle.size - 1) * stretch.total_size(once) - replaced > size { return none }

  var unrolled = List<Stretch>()
  for terms in period.expand().chunks(cycle.size) {
    unrolled.append(alone(terms, scope, edit known))
  }

  unrolled
}

// Returns the stretches that these terms would get if they were a table of their own.
fn alone(terms: [Term], scope: Scope, edit known: Known) -> List<Stretch> {
  key = (scope, copy terms)
  if known.get(key) is some(stretches) { return stretches }
  stretches = review_with(search.split(terms, scope), scope, edit known)
  known[key] = stretches
  stretches
}
