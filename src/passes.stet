// Makes the search's first draft, by splitting a sequence into stretches.
//
// It makes passes over the terms that no rule covers yet, and probes them twice as closely each
// time. So long stretches are found first, and a short coincidence can't cut one in two. The fewer
// probes a pass has, the deeper each one looks, which keeps a pass's time in proportion to the
// number of terms, whatever they are.
part probes

import ./guesses
import ./guesses_with_n { Depth }
import ./places { Placed }
import ./rule { Rule }
import ./stretch { Stretch }
import ./strides { Effort }
import ./term { Term }
import ./vetting
import ./walk { Guess, Reach }
import ./wire
import ./wraps

// A pass over fewer terms than this may work harder on each, by up to `max_boost` times.
const table_allowance = 1 << 18
const max_boost = 64
const hurried_boost = 4

// A probe has a unit of work for each term between it and the next. With less, it finds nothing.
const least_work = 16
pub const max_order = 256

// Strides up to this are tried, and so is the number of columns.
const max_stride = 12

// Looking at one strand takes about this much work.
const work_per_strand = 64

// In noise, probes are spread out by one more spacing after each so many failures, up to a limit.
const failures_per_slowdown = 32
const max_slowdown = 16

// Some tables have long stretches that nearly follow a rule, and every probe would follow it again.
// So after this many times the table's length has been followed in vain, probes only look nearby.
const patience_per_term = 4

// The third pass that reaches some terms has room for at most this many probes in them.
const third_pass_probes = 5

type Piece = open(start: Size, end: Size) | settled(Stretch)
data Pass { spacing: Size, boost: Size, scope: Scope, is_hurried: Bool }

// A whole table has lines of `width` terms, which may be its number of strands. A strand isn't
// split into strands again.
pub type Scope = whole(width: Size) | strand

// A period among these stretches has only been weighed against plain numbers so far. In a hurry,
// only the first pass looks as deeply as usual, and a period has to be repeated in full.
//
// After each pass, this asks whether it `is_beaten`, with the bytes so far. If it is, the terms
// that have no rule yet are left plain.
pub fn split(
  terms: [Term],
  scope: Scope,
  allowance: Size = table_allowance,
  is_hurried: Bool = false,
  is_beaten: fn(Size) -> Bool = has_no_rival,
) -> List<Stretch> {
  if terms.is_empty() { return [] }
  var pieces: List<Piece> = [:open(0, terms.size)], spacing = terms.size
  var patience = patience_per_term * terms.size + allowance, pass_allowance = allowance
  while next_pass(pieces, spacing, scope, pass_allowance, is_hurried) is some(pass) {
    var refined = List<Piece>()
    for piece in take pieces {
      if piece is :open(start, end) {
        pass.search(terms[start..end], start, edit refined, edit patience)
      } else {
        refined.push(piece)
      }
    }

    pieces = refined
    size = pieces.sum(piece => if piece is :settled(found) { lasting_size(found) } else { 0 })
    if is_beaten(size) { break }
    spacing /= 2
    if is_hurried { pass_allowance = min(allowance, hurried_boost * terms.size) }
  }

  var stretches = List<Stretch>()
  for piece in take pieces {
    stretches.push(match take piece {
      :open(start, end) => :plain(terms[start..end])
      :settled(found) => found
    })
  }

  all_or_plain(stretches, terms)
}

pub fn has_no_rival(_size: Size) -> Bool { false }

// A period's cycle isn't counted, as it may yet give way to far shorter rules.
pub fn lasting_size(found: Stretch) -> Size {
  match found {
    :ruled(fitted) if found.is_period() => fitted.misprints.sum(one => wire.term_size(one.given))
    :interleaved(_, strands) => strands.sum(strand => strand.sum(lasting_size))
    else => found.size()
  }
}

// Whether the first terms look like interleaved sequences.
pub fn opens_interleaved(terms: [Term]) -> Bool {
  strides.find(terms, 0, List.filled_by(max_stride - 1, i => Size(i + 2)), none) is not none
}

// Each cut was judged by its surroundings alone, so the whole is checked too.
fn all_or_plain(take stretches: List<Stretch>, terms: [Term]) -> List<Stretch> {
  if stretches.size == 1 or stretch.total_size(stretches) < stretch.plain_size(terms) {
    stretches
  } else {
    [:plain(terms)]
  }
}

fn next_pass(
  pieces: [Piece],
  spacing: Size,
  scope: Scope,
  allowance: Size,
  is_hurried: Bool,
) -> Pass? {
  open_terms = pieces.sum(piece => if piece is :open(start, end) { end - start } else { 0 })
  if open_terms == 0 or spacing < 2 { return none }
  pass = Pass {
    spacing,
    boost: allowance.ceil_div(open_terms).clamp(1, max_boost),
    scope,
    is_hurried,
  }

  if pass.work() >= least_work { pass } else { none }
}

// Returns the work that each pass spends on this many terms, if it finds no rule in them.
pub fn work_in_vain(count: Size) -> Size { max(count, min(count * max_boost, table_allowance)) }

fn Pass.work(self) -> Size { @spacing * @boost }

// Looking for a rule takes time in proportion to the square of its order.
pub fn order_for(work: Size) -> Size { min(work.isqrt() / 2, max_order) }

fn Pass.max_order(self) -> Size { order_for(@work()) }

// A rule with n gives way to any recurrence that a later pass might find. Looking around a misprint
// is only worth it while these `count` terms get few probes.
fn Pass.depth(self, count: Size) -> Depth {
  Depth {
    work: @work(),
    max_order: order_for(@spacing * max_boost),
    looks_around: count / @spacing <= third_pass_probes,
  }
}

fn Pass.period_span(self) -> Size { 4 * @work() }

// Returns the strides that a probe has time for, in ascending order.
fn Pass.affordable_strides(self) -> List<Size> {
  :whole(width) = @scope else return []
  strands = @work() / work_per_strand
  var affordable = List<Size>()
  for stride in 2..=min(strands.isqrt(), max_stride) { affordable.push(stride) }
  if width > 1 and min(width, strides.max_strands_sampled) <= strands {
    affordable.push_unique(width)
  }

  affordable
}

// Shorter stretches are left for a later pass.
fn Pass.least_count(self) -> Size { @spacing / 4 }

// Adds the pieces that these terms come to. `offset` is where they are in the whole sequence.
fn Pass.search(self, terms: [Term], offset: Size, edit pieces: List<Piece>, edit patience: Int) {
  var start = 0, at = 0, failures = 0
  while at < terms.size and terms.size - start >= @least_count() {
    sight = if patience > 0 { terms.size } else { 2 * @period_span() }
    from = max(start, at - sight)
    finds = @probe(
      terms[from..min(at + sight, terms.size)],
      at - from,
      may_untangle: patience > 0,
      is_repeat: failures > 0 and failures % 2 == 0,
    )

    var used = 0
    if finds.max_by(find => find.saving) is some(best) and best.saving > 0 {
      cut = from + best.placed.start
      if start < cut { pieces.push(:open(offset + start, offset + cut)) }
      pieces.push(:settled(best.placed.stretch))
      start = from + best.placed.end()
      at = start
      failures = 0
      used = best.placed.count()
    } else {
      at += @spacing * min(1 + failures / failures_per_slowdown, max_slowdown)
      for find in finds { at = max(at, from + find.placed.end()) }
      failures += 1
    }

    patience -= finds.sum(find => max(find.placed.count() - used, 0))
  }

  if start < terms.size { pieces.push(:open(offset + start, offset + terms.size)) }
}
