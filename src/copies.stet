// Weighs each period against the rules behind the terms that it repeats.
//
// A period stores a whole copy of its cycle as starting terms. The search takes it because it's
// long and beats plain numbers, and so never looks inside. Here each copy is packed alone, and the
// period stays only if it's shorter than they are.
import ./periods
import ./rule { Rule }
import ./ruled { Ruled }
import ./seams
import ./search { Scope }
import ./stretch { Stretch }
import ./strides
import ./term { Term }
import ./walk
import ./wire

// Copies are mostly equal, and may hold copies of their own, so each plan is kept for the next.
type Known = Map<(Scope, List<Term>), List<Stretch>>

// Returns stretches that hold the same terms, without the periods that don't pay.
pub fn review(stretches: [Stretch], scope: Scope) -> List<Stretch> {
  var known = Known()
  review_with(stretches, scope, edit known)
}

fn review_with(stretches: [Stretch], scope: Scope, edit known: Known) -> List<Stretch> {
  var reviewed = List<Stretch>(), at = 0
  while stretches.get(at) is some(found) {
    at += 1
    kept: Stretch = if found is :interleaved(count, strands) {
      :interleaved(count, strands.map(strand => review_with(strand, :strand, edit known)))
    } else {
      found
    }

    if period_in(found) is some(period) {
      // The first or last copy may go on outside the period. A next stretch that has yet to be
      // reviewed is left for its own turn.
      before = reviewed.last_items(1)
      after = stretches[at..].first_items(Int(stretches.get(at) is some(next) and is_final(next)))
      ways =
        unroll(period, kept.size(), scope, edit known).map(way => seams.join(before + way + after))
      if ways.min_by(way => stretch.total_size(way)) is some(best)
          and stretch.total_size(best) <= stretch.total_size(before + [kept] + after) {
        reviewed.truncate(reviewed.size - before.size)
        reviewed.append(best)
        at += after.size
        continue
      }
    }

    reviewed.push(kept)
  }

  reviewed
}

fn is_final(found: Stretch) -> Bool { not found.is_period() and found is not :interleaved(_, _) }

// Returns the stretch as a period, if it is one. Any period can pass for interleaved sequences that
// all have the same, shorter period.
fn period_in(found: Stretch) -> Ruled? {
  if found is :ruled(fitted) and found.is_period() { return fitted }
  :interleaved(count, strands) = found else return none
  lengths = strands.map(main_period)
  length = strands.size * try lengths[0]
  if length >= count or lengths.any(other => other != lengths[0]) { return none }
  terms = stretch.expand([found])
  whole = ruled.fit(Rule { pattern: :period(length) }, periods.vote(terms, length), terms)
  if walk.are_isolated(whole.misprints.size, count) { whole } else { none }
}

// Returns the length of the period that a strand's longest stretch has.
fn main_period(strand: [Stretch]) -> Size? {
  some(:ruled(fitted)) = strand.max_by(found => found.count()) else return none
  if fitted.rule.pattern is :period(length) { length } else { none }
}

// Returns other ways to hold a period's terms, which now take `size` bytes.
fn unroll(period: Ruled, size: Size, scope: Scope, edit known: Known) -> List<List<Stretch>> {
  var ways = by_copies(period, size, scope, edit known)

  // Going by strands takes fewer rules if one of them is best left as a period. Otherwise it only
  // saves a few headers, and the copies are easier to read, if they'll do.
  woven = by_strands(period, scope, edit known) else return ways
  if ways.all(way => stretch.total_size(way) > size or leaf_count(way) > leaf_count(woven)) {
    ways.push(woven)
  }

  ways
}

// Counts the rules and the plain stretches, in strands too.
fn leaf_count(stretches: [Stretch]) -> Int {
  stretches.sum(found => if found is :interleaved(_, strands) {
    strands.sum(leaf_count)
  } else {
    1
  })
}

// If the cycle is mostly interleaved sequences, returns the period with each of those packed alone.
fn by_strands(period: Ruled, scope: Scope, edit known: Known) -> List<Stretch>? {
  once = alone(period.seeds, scope, edit known)
  some(:interleaved(_, strands)) = once.max_by(found => found.count()) else return none
  terms = period.expand()
  woven = List.filled_by(strands.size, first => {
    alone(strides.strand(terms, first, strands.size), :strand, edit known)
  })

  [stretch.or_plain(:interleaved(terms.size, woven), terms)]
}

// Returns ways to pack a period's copies alone, unless they'd be far longer than `size`.
fn by_copies(period: Ruled, size: Size, scope: Scope, edit known: Known) -> List<List<Stretch>> {
  cycle = period.seeds
  once = alone(cycle, scope, edit known)

  // Each copy adds what one more cycle does, less at most the terms that its misprints replace. The
  // first and the last aren't counted, as they may be joined to their neighbors.
  per_copy = stretch.total_size(seams.join(once + once)) - stretch.total_size(seams.join(once))
  replaced = period.misprints.sum(misprint => wire.term_size(cycle[misprint.at % cycle.size]))
  if (period.count / cycle.size - 2) * per_copy - replaced > size { return [] }

  terms = period.expand()
  copies = terms.chunks(cycle.size).list()

  // Where the last copy stops is often where the repeated sequence does, and something else lies
  // between its copies. The rule of a short one could be missed in that company, so each copy is
  // also tried in two parts. That comes first, to win a tie.
  var cuttings: List<List<Size>> = [[terms.size % cycle.size], [0]]

  // A misprint can hide where a rule ends in one copy, and the copy that packs best shows where.
  if not period.misprints.is_empty() {
    plans = copies[..terms.size / cycle.size].map(one => alone(one, scope, edit known))
    best = plans.min_by(plan => stretch.total_size(plan)) else panic("there's a whole copy")
    cuttings.push(starts(best))
  }

  cuttings.dedup()
  cuttings.map(cuts => copies.flat_map(one => in_parts(one, cuts, scope, edit known)))
}

fn starts(stretches: [Stretch]) -> List<Size> {
  var positions = List<Size>(), at = 0
  for found in stretches {
    positions.push(at)
    at += found.count()
  }

  positions
}

// Cuts the terms at these positions, as far as they reach, and packs each part alone.
fn in_parts(terms: [Term], cuts: [Size], scope: Scope, edit known: Known) -> List<Stretch> {
  var stretches = List<Stretch>(), start = 0
  for end in cuts.filter(cut => cut < terms.size) + [terms.size] {
    stretches.append(alone(terms[start..end], scope, edit known))
    start = end
  }

  stretches
}

// Packs these terms as a table of their own. If that has several rules, so is each one's stretch,
// which may have a simpler rule than was found beside its neighbors.
fn alone(terms: [Term], scope: Scope, edit known: Known) -> List<Stretch> {
  key = (scope, copy terms)
  if known.get(key) is some(stretches) { return stretches }
  var stretches = List<Stretch>()
  for found in review_with(search.split(terms, scope), scope, edit known) {
    if found is not :plain(_) and found.count() < terms.size {
      own = alone(stretch.expand([found]), scope, edit known)
      if stretch.total_size(own) < found.size() {
        stretches.append(own)
        continue
      }
    }

    stretches.push(found)
  }

  known[key] = stretches
  stretches
}
