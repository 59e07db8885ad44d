// How a table's terms lie on its lines. That's the same with any padding, so it's worked out once.
import ./headings { Body }
import ./layout { Layout }

// A heading's odd spacing can mislead the search, which takes a while if the table has more terms
// than this. A shorter one has no time to gain, and its size would shift by a few bytes either way.
const most_terms_spaced_together = 1 << 15

// A search of all the terms, or of their spacing, expects lines of `middle_width` terms, whether or
// not the table has a `body` of even rows. That's the body's width too, unless a heading has half
// of the terms. Its own lines then say more about most of them.
pub data Lines { term_count: Size, middle_width: Size, body: Body? }

pub fn Lines.new(layout: Layout) -> Lines {
  Lines {
    term_count: layout.choices.size,
    middle_width: layout.middle_width(),
    body: headings.body(layout.row_lengths()),
  }
}

// Returns the first term whose spacing is taken for the table's. Those before it are a heading's.
pub fn Lines.spacing_start(self) -> Size {
  if @term_count > most_terms_spaced_together { @body?.start else 0 } else { 0 }
}
