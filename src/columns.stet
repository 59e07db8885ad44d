// Packs each of a table's columns alone. That's slow, so a column is only packed once it's needed.
import parallel
import ./edges { Leeway }
import ./passes
import ./search
import ./stretch { Strand, Stretch }
import ./strides
import ./term { Term }
import ./vetting
import ./wire

// If they have more terms than this between them, each column gets a quick search first.
const most_terms_searched_in_full = 1 << 15

// The first few columns are `packed`, and take `size` bytes.
pub type Columns {
  terms: [Term],
  pub readonly width: Size,
  pub readonly packed: List<Strand> = [],
  size: Size = 0,
}

pub fn Columns.new(terms: [Term], width: Size) -> Columns { Columns { terms, width } }

pub fn Columns.pack_all(edit self) { @pack(@width - @packed.size) }

pub fn Columns.woven(edit self) -> Stretch {
  @pack_all()
  :interleaved(@terms.size, @packed)
}

// Stops packing them as soon as they can't be.
pub fn Columns.are_shorter_than(edit self, size: Int) -> Bool {
  while @least_size() < size and @packed.size < @width {
    // Several are packed at once, if about that many will be needed to tell.
    usual = if @packed.is_empty() {
      stretch.plain_size(strides.strand(@terms, 0, @width))
    } else {
      @size / @packed.size
    }

    @pack(((size - @least_size()) / usual).clamp(1, @width - @packed.size))
  }

  @least_size() < size
}

// Returns the bytes that the table takes by columns, if those that are left take the least they
// can.
fn Columns.least_size(self) -> Size {
  header = 2 + wire.count_size(@terms.size) + wire.count_size(@width)
  header + @size + (@width - @packed.size) * least_list_size(@terms.size / @width)
}

// No terms take fewer bytes than zeros do, as plain numbers or as a constant.
fn least_list_size(count: Size) -> Size {
  2 + wire.count_size(count) + min(2 * count.ceil_div(128), 6)
}

fn Columns.pack(edit self, more: Size) {
  (terms, width, done) = (@terms, @width, @packed.size)
  for strand in take parallel.filled_by(more, i => strand_for(terms, done + i, width)) {
    @size += stretch.list_size(strand)
    @packed.push(strand)
  }
}

// Returns the column that begins with term number `first`, as it would be stored.
fn strand_for(terms: [Term], first: Size, width: Size) -> Strand {
  column = strides.strand(terms, first, width)
  leeway = Leeway.last_term.of_part(first == (terms.size - 1) % width)
  proposals = propose_column(column, starts_quick: terms.size > most_terms_searched_in_full)
  vetting.vet(proposals, column, leeway, is_strand: true)
}

// Chooses the scope for a column's search. It can't be stored as interleaved sequences, and looking
// for those is most of the work on irregular terms. But now and then that leads to a rule, or shows
// where to cut.
fn propose_column(column: [Term], starts_quick: Bool) -> Strand {
  if starts_quick {
    quick = search.propose(column, :strand)
    if quick is [:ruled(_)] or (quick is [:plain(_)] and not passes.opens_interleaved(column)) {
      return quick
    }
  }

  own = search.propose(column, :whole(1))
  if own.any(found => found is :interleaved(_, _)) { search.propose(column, :strand) } else { own }
}
