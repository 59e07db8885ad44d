// Weighs each period against the rules behind the terms that it repeats.
//
// A period stores a whole copy of its cycle as starting terms. The search takes it because it's
// long and beats plain numbers, and so never looks inside. Here each copy is packed alone, and the
// period stays only if it's shorter than they are.
import ./edges { Leeway }
import ./passes { Scope }
import ./periods
import ./places
import ./rule { Rule }
import ./ruled { Ruled }
import ./seams
import ./stretch { Stretch }
import ./strides
import ./term { Term }
import ./vetting
import ./walk
import ./wire

// What lies between two copies may hold two more, and so on, hundreds deep. Searching all that in
// full would take minutes, so after this much work, the rest is searched in a hurry.
const patience_per_term = 4
const least_patience = 1 << 22

// Joining copies takes about twenty times as long as the rest of packing. It can save a few bytes
// around a run of misprints, so a table that's shorter than this is always given that time.
const least_terms_to_skip_joining = 1 << 14

// Takes a draft of some terms that were packed alone, and those terms. Returns a better one.
pub type Finish = fn(take List<Stretch>, [Term], Scope) -> List<Stretch>

type Reviewer {
  known: Map<(Scope, List<Term>), List<Stretch>> = Map(),  // Most copies are equal.
  patience: Int,
  skips_joining: Bool = false,
  leeway: Leeway = :last_term,
  finish: Finish? = none,
}

// Returns stretches that hold the same terms, without the periods that don't pay.
pub fn review(
  stretches: [Stretch],
  scope: Scope,
  leeway: Leeway,
  take finish: Finish?,
) -> List<Stretch> {
  count = stretch.total_count(stretches)
  patience = least_patience + patience_per_term * count
  var reviewer = Reviewer {
    patience,
    skips_joining: count >= least_terms_to_skip_joining,
    leeway,
    finish,
  }

  reviewer.review(stretches, scope)
}

fn Reviewer.review(edit self, stretches: [Stretch], scope: Scope) -> List<Stretch> {
  var reviewed = List<Stretch>(), at = 0
  while stretches.get(at) is some(found) {
    at += 1
    kept: Stretch = if found is :interleaved(count, strands) {
      :interleaved(count, strands.map(strand => @review(strand, :strand)))
    } else {
      found
    }

    if period_in(found) is some(period) {
      // The first or last copy may go on outside the period. A next stretch that has yet to be
      // reviewed is left for its own turn.
      before = reviewed.last_items(1)
      after = stretches[at..].first_items(Int(stretches.get(at) is some(next) and is_final(next)))
      ways = @unroll(period, kept.size(), scope).map(way => seams.join(before + way + after))
      if ways.min_by(way => @size(way)) is some(best)
          and @size(best) <= @size(before + [kept] + after) {
        reviewed.truncate(reviewed.size - before.size)
        reviewed.append(best)
        at += after.size
        continue
      }
    }

    reviewed.push(kept)
  }

  reviewed
}

// Edges are only cut by vetting, since copies may yet be joined across a misprint. But what that
// will cost is counted here.
fn Reviewer.size(self, stretches: [Stretch]) -> Size { vetting.size_when_cut(stretches, @leeway) }

fn is_final(found: Stretch) -> Bool { not found.is_period() and found is not :interleaved(_, _) }

// Returns the stretch as a period, if it is one. Any period can pass for interleaved sequences that
// all have the same, shorter period.
fn period_in(found: Stretch) -> Ruled? {
  if found is :ruled(fitted) and found.is_period() { return fitted }
  :interleaved(count, strands) = found else return none
  lengths = strands.map(main_period)
  length = strands.size * try lengths[0]
  if length >= count or lengths.any(other => other != lengths[0]) { return none }
  terms = stretch.expand([found])
  whole = ruled.fit(Rule { pattern: :period(length) }, periods.vote(terms, length), terms)
  if walk.are_isolated(whole.misprints.size, count) { whole } else { none }
}

// Returns the length of the period that a strand's longest stretch has.
fn main_period(strand: [Stretch]) -> Size? {
  some(:ruled(fitted)) = strand.max_by(found => found.count()) else return none
  if fitted.rule.pattern is :period(length) { length } else { none }
}

// Returns other ways to hold a period's terms, which now take `size` bytes.
fn Reviewer.unroll(edit self, period: Ruled, size: Size, scope: Scope) -> List<List<Stretch>> {
  if @under_one_rule(period, scope) is some(whole) and whole.size() <= size { return [[whole]] }
  var ways = List<List<Stretch>>()
  if @might_beat(period, size, scope) { ways = @by_copies(period, scope) }
  if @is_too_costly(period) { return ways }

  // Going by strands takes fewer rules if one of them is best left as a period. Otherwise it only
  // saves a few headers, and the copies are easier to read, if they'll do.
  woven = @by_strands(period, scope) else return ways
  if ways.all(way => stretch.total_size(way) > size or leaves(way).size > leaves(woven).size) {
    ways.push(woven)
  }

  ways
}

// A rule with a small modulus repeats by itself, and then its copies join up into one stretch. This
// returns that stretch, without the work of joining them.
fn Reviewer.under_one_rule(edit self, period: Ruled, scope: Scope) -> Stretch? {
  if not @skips_joining or period.count < 3 * period.seeds.size { return none }
  once = @alone(period.seeds, scope)
  twice = seams.join(once + once)

  // A rule that gives two cycles without a misprint goes on giving them, unless it has n.
  [:ruled(fitted)] = twice else return none
  if twice[0].is_period() or not fitted.misprints.is_empty() { return none }
  if fitted.rule.pattern is :varying(_) {
    _ = try fitted.rule.try_generate(fitted.seeds, period.count)
  }

  seams.under(fitted.rule, fitted.seeds, period.expand())
}

// Returns whether the copies could come to `size` bytes or less. Each adds what one more cycle
// does, less at most the terms that its misprints replace. The first and the last aren't counted,
// as they may be joined to their neighbors.
fn Reviewer.might_beat(edit self, period: Ruled, size: Size, scope: Scope) -> Bool {
  cycle = period.seeds
  inner_copies = period.count / cycle.size - 2
  if inner_copies <= 0 { return true }
  once = @alone(cycle, scope)
  per_copy = stretch.total_size(seams.join(once + once)) - stretch.total_size(seams.join(once))
  replaced = period.misprints.sum(misprint => wire.term_size(cycle[misprint.at % cycle.size]))
  inner_copies * per_copy - replaced <= size
}

// A cycle that isn't repeated in full may be nearly all of the terms, and so in a hurry it's only
// packed one way.
fn Reviewer.is_too_costly(self, period: Ruled) -> Bool {
  @patience <= 0 and period.count < 2 * period.seeds.size
}

// Returns ways to pack a period's copies alone.
fn Reviewer.by_copies(edit self, period: Ruled, scope: Scope) -> List<List<Stretch>> {
  terms = period.expand()
  length = period.seeds.size
  copies = terms.chunks(length).list()

  // Where the last copy stops is often where the repeated sequence does, and something else lies
  // between its copies. The rule of a short one could be missed in that company, so each copy is
  // first tried in two parts.
  var ways: List<List<Stretch>> = [@in_parts(copies, [terms.size % length], scope)]
  if @is_too_costly(period) { return ways }
  if terms.size % length != 0 { ways.push(@in_parts(copies, [], scope)) }

  // A misprint can hide where a rule ends in one copy, and the copy that packs best shows where.
  if not period.misprints.is_empty() {
    plans = copies[..terms.size / length].map(one => @alone(one, scope))
    best = plans.min_by(plan => stretch.total_size(plan)) else panic("there's a whole copy")
    ways.push(@in_parts(copies, places.starts(best), scope))
  }

  ways
}

// Cuts each copy at these positions, as far as it reaches, and packs each part alone.
fn Reviewer.in_parts(edit self, copies: [[Term]], cuts: [Size], scope: Scope) -> List<Stretch> {
  var stretches = List<Stretch>()
  for terms in copies {
    var start = 0
    for end in cuts.filter(cut => cut < terms.size) + [terms.size] {
      stretches.append(@alone(terms[start..end], scope))
      start = end
    }
  }

  stretches
}

// If the cycle is mostly interleaved sequences, returns the period with each of those packed alone.
fn Reviewer.by_strands(edit self, period: Ruled, scope: Scope) -> List<Stretch>? {
  once = @alone(period.seeds, scope)
  some(:interleaved(_, strands)) = once.max_by(found => found.count()) else return none
  terms = period.expand()
  woven = List.filled_by(strands.size, first => {
    @alone(strides.strand(terms, first, strands.size), :strand)
  })

  [stretch.or_plain(:interleaved(terms.size, woven), terms)]
}

// Packs these terms as a table of their own. If that has several rules, so is each one's stretch,
// which may have a simpler rule than was found beside its neighbors.
//
// This can't be left to `search.propose`, which would start afresh each time. Copies within copies
// have to share what's `known` and the `patience`, or they'd take minutes.
fn Reviewer.alone(edit self, terms: [Term], scope: Scope) -> List<Stretch> {
  key = (scope, copy terms)
  if @known.get(key) is some(stretches) { return stretches }
  first_plan = passes.split(terms, scope, is_hurried: @patience <= 0)
  irregular = leaves(first_plan).sum(leaf => if leaf.is_plain { leaf.count } else { 0 })
  @patience -= terms.size + passes.work_in_vain(irregular)

  var stretches = List<Stretch>()
  for found in @review(first_plan, scope) {
    if found is not :plain(_) and not found.is_period() and found.count() < terms.size {
      own = @alone(stretch.expand([found]), scope)
      if stretch.total_size(own) < found.size() {
        stretches.append(own)
        continue
      }
    }

    stretches.push(found)
  }

  if @patience > 0 and @finish is some(finish) { stretches = finish(stretches, terms, scope) }
  @known[key] = stretches
  stretches
}

// A rule's stretch or a plain one, in the table or in a strand.
data Leaf { count: Size, is_plain: Bool }

fn leaves(stretches: [Stretch]) -> List<Leaf> {
  stretches.flat_map(found => match found {
    :interleaved(_, strands) => strands.flat_map(leaves)
    else => List.filled(1, Leaf { count: found.count(), is_plain: found is :plain(_) })
  })
}
