// Weighs a table's columns, each packed alone, against what the search makes of all its terms. The
// search only sees columns whose rules are simple, and only where the rows have no rule.
//
// The two take turns, so that neither does much work once it has lost. Columns are only packed
// while they might be the shorter, and the search stops once it's longer than all of them.
//
// A heading is set aside for that, so the rows get the answer that they would without it. Then
// it's searched along with them, since it may only be a short first row.
import parallel
import ./edges { Leeway }
import ./headings { Body }
import ./hidden_strands
import ./passes { Scope, lasting_size }
import ./rule { Pattern }
import ./ruled { Ruled }
import ./search { Review }
import ./splices
import ./stretch { Strand, Stretch }
import ./strides
import ./term { Term }
import ./vetting
import ./wire

// In a table with more terms than this, a column may get a quick search first, and a heading isn't
// always searched with the rows.
pub const long_table = 1 << 15

// `hint` is how many terms there are on a line in the middle, which may be one of a long heading.
pub fn plan(terms: [Term], body: Body, hint: Size) -> List<Stretch> {
  claim vetting.is_sound(result, terms, false) and edges.are_right(result, true)

  heading: List<Stretch> = if body.start == 0 { [] } else { [:plain(terms[..body.start])] }
  rows = terms[body.start..]
  var columns = Columns { terms: rows, width: body.width }
  if race(rows, body.width, size => columns.are_shorter_than(size)) is some(proposals) {
    together = vetting.vet(heading + proposals, terms)
    if columns.would_borrow(together) { return vetting.vet(heading + [columns.woven()], terms) }
    if not columns.are_shorter_than(list_size(together) - stretch.total_size(heading)) {
      return columns.with_heading(terms, body, hint, together) else together
    }
  }

  apart = vetting.vet(heading + [columns.woven()], terms)
  columns.with_heading(terms, body, hint, apart) else apart
}

// Searches all these terms together, against a rival answer. Returns none as soon as the bytes so
// far show that the search `is_beaten`.
fn race(terms: [Term], width: Size, is_beaten: fn(Size) -> Bool) -> List<Stretch>? {
  scope = Scope.whole(width)
  var draft = passes.split(terms, scope, is_beaten: is_beaten)
  if is_beaten(draft.sum(lasting_size)) {
    // These may only be the scraps of a long recurrence.
    draft = Review.long_rules.apply(draft, terms, scope)
    if is_beaten(draft.sum(lasting_size)) { return none }
  }

  search.review(draft, terms, scope)
}

// The first few columns are `packed`, and take `size` bytes.
type Columns { terms: [Term], width: Size, packed: List<Strand> = [], size: Size = 0 }

// Searches a heading along with the rows. Returns that answer if it's shorter than the one that
// sets the heading `aside`, unless an exact column would borrow a modulus in it.
fn Columns.with_heading(
  edit self,
  terms: [Term],
  body: Body,
  hint: Size,
  aside: [Stretch],
) -> List<Stretch>? {
  claim if result is some(whole) {
    vetting.is_sound(whole, terms, false) and edges.are_right(whole, true)
  }

  if body.start == 0 { return none }
  if terms.size > long_table and not body.might_join(terms, aside) { return none }
  limit = list_size(aside)
  whole = vetting.vet(try race(terms, hint, size => size >= limit), terms)
  (first, start) = splices.holder_of(body.start, whole)
  is_worse = list_size(whole) >= limit
    or @would_borrow(whole[first..])
    or @would_borrow_through(whole[first], body.start - start)
  if is_worse { none } else { whole }
}

// They have to have all been packed.
fn Columns.woven(self) -> Stretch { :interleaved(@terms.size, @packed) }

// If this is true, they have all been packed.
fn Columns.are_shorter_than(edit self, size: Int) -> Bool {
  while @least_size() < size and @packed.size < @width {
    // Several are packed at once, if about that many will be needed to tell.
    usual = if @packed.is_empty() {
      stretch.plain_size(strides.strand(@terms, 0, @width))
    } else {
      @size / @packed.size
    }

    @pack(((size - @least_size()) / usual).clamp(1, @width - @packed.size))
  }

  @least_size() < size
}

// Whether these stretches would put an exact column under other columns' modulus. Their terms are
// `step` apart in the table.
fn Columns.would_borrow(edit self, stretches: [Stretch], step: Size = 1) -> Bool {
  held = @width / @width.gcd(step)
  held > 1 and stretches.any(found => match found {
    :plain(_) => false
    :ruled(fitted) => fitted.rule.modulus is not none and @would_borrow_from(fitted, held)
    :interleaved(_, strands) => strands.any(strand => @would_borrow(strand, strands.size))
  })
}

// A rule for `held` separate columns only looks back by whole rows, unless a factor of it happens
// to cancel. Then it takes more to tell them from one sequence: their own rules have to be simpler,
// and one has to be a polynomial that grows.
fn Columns.would_borrow_from(edit self, shared: Ruled, held: Size) -> Bool {
  rows = shared.count / held
  if shared.rule.common_lag() % held == 0 {
    @has_exact(rows, pattern => pattern is :differences(_) | :recurrence(_))
  } else {
    hidden_strands.has_own_columns(shared, held)
      and @has_exact(rows, pattern => pattern is :differences(order) and order > 1)
  }
}

// A heading's number can pass for a remainder in the column below it, as 100 does above 0, 1, 2.
// This is whether an exact column gets another's modulus that way, in a stretch that opens with
// `lead` terms of the heading.
fn Columns.would_borrow_through(edit self, found: Stretch, lead: Size) -> Bool {
  :interleaved(_, strands) = found else return false
  if strands.size % @width != 0 { return false }
  @pack(@width - @packed.size)
  all_moduli = Set.of(@packed.flat_map(moduli_in))
  for i, strand in strands {
    own = moduli_in(@packed[(i - lead).floor_mod(@width)])
    if own.has(none) and moduli_in(strand).any(one => all_moduli.has(one) and not own.has(one)) {
      return true
    }
  }

  false
}

// An exact rule's is none.
fn moduli_in(strand: Strand) -> List<Int?> { stretch.rules_in(strand).map(rule => rule.modulus) }

// Packs them all, and returns whether one has such an exact rule for at least half this many rows.
// A reduced column may have short ones too, before its terms reach the modulus.
fn Columns.has_exact(edit self, rows: Size, is_wanted: fn(Pattern) -> Bool) -> Bool {
  @pack(@width - @packed.size)
  @packed.any(strand => strand.any(found => {
    found is :ruled(own)
      and own.rule.modulus is none
      and is_wanted(own.rule.pattern)
      and 2 * own.count >= rows
  }))
}

// Returns the bytes that the table takes by columns, if those that are left take the least they
// can.
fn Columns.least_size(self) -> Size {
  header = 2 + wire.count_size(@terms.size) + wire.count_size(@width)
  header + @size + (@width - @packed.size) * least_list_size(@terms.size / @width)
}

// No terms take fewer bytes than zeros do, as plain numbers or as a constant.
fn least_list_size(count: Size) -> Size {
  2 + wire.count_size(count) + min(2 * count.ceil_div(128), 6)
}

fn list_size(stretches: [Stretch]) -> Size {
  wire.count_size(stretches.size) + stretch.total_size(stretches)
}

fn Columns.pack(edit self, more: Size) {
  (terms, width, done) = (@terms, @width, @packed.size)
  for strand in take parallel.filled_by(more, i => strand_for(terms, done + i, width)) {
    @size += list_size(strand)
    @packed.push(strand)
  }
}

// Returns the column that begins with term number `first`, as it would be stored.
fn strand_for(terms: [Term], first: Size, width: Size) -> Strand {
  column = strides.strand(terms, first, width)
  leeway = Leeway.last_term.of_part(first == (terms.size - 1) % width)
  vetting.vet(propose_column(column, terms.size > long_table), column, leeway, is_strand: true)
}

// Chooses the scope for a column's search. It can't be stored as interleaved sequences, and looking
// for those is most of the work on irregular terms. But now and then that leads to a rule, or shows
// where to cut.
fn propose_column(column: [Term], is_table_long: Bool) -> Strand {
  if is_table_long {
    quick = search.propose(column, :strand)
    if quick is [:ruled(_)] or (quick is [:plain(_)] and not passes.opens_interleaved(column)) {
      return quick
    }
  }

  own = search.propose(column, :whole(1))
  if own.any(found => found is :interleaved(_, _)) { search.propose(column, :strand) } else { own }
}
