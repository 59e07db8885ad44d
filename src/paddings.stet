// Chooses how a table is padded. Any padding gives back the same text, but only the right one makes
// the separators regular.
import ./layout { Layout, Padding, Table }
import ./lines { Lines }
import ./packed_layout { PackedLayout }
import ./places
import ./stretch
import ./term { Term }
import ./vetting

// If the choice of separators packs into this many bytes, it's not worth trying another
// padding.
const regular_layout_size = 24

// This many bytes are enough to show that most tables aren't padded on the right.
const sample_size = 1 << 14

// A small table that isn't padded on the right may look this much cheaper as if it were.
const chance_saving = 16

// Returns the text's terms and its layout, with the padding that packs best.
pub fn read_cheapest(text: [u8], take unpadded: Table, lines: Lines) -> (List<Term>, PackedLayout) {
  proved require unpadded.is_reading_of(text)
  claim result.1.text(term.values(result.0)) == text and result.1.is_allowed(result.0.size)
  claim vetting.all_pay(result.1.choices)

  start = lines.spacing_start()
  var tables = readings(text, unpadded, start)
  Table { terms, layout: likeliest } = take tables.remove(0)
  var best = packed_layout.of(likeliest, lines), best_terms = terms
  for parsed in take tables {
    invariant best.text(term.values(best_terms)) == text and best.is_allowed(best_terms.size)

    if stretch.total_size(places.from(start, best.choices)) <= regular_layout_size { break }
    other = packed_layout.of(parsed.layout, lines)
    if other.size() < best.size() { (best, best_terms) = (other, parsed.terms) }
  }

  (best_terms, best)
}

// Takes the text apart with each padding that it might have. With a wrong one the separators are
// like noise, which is slow to search, so the reading with the fewest different ones comes first,
// unless the columns are found to be padded on the right. The terms before `start` don't suggest a
// padding.
fn readings(text: [u8], take unpadded: Table, start: Size) -> List<Table> {
  proved require unpadded.is_reading_of(text)
  claim result.size > 0 and every parsed in result { parsed.is_reading_of(text) }

  var tables: List<Table> = [unpadded]
  for padding in [Padding.spaces, Padding.zeros] {
    if tables[0].layout.might_have(padding, start) { tables.push(layout.parse(text, padding)) }
  }

  might_be_right = tables[0].layout.might_have(:right, start)
  fewest = tables.find_min_by(parsed => parsed.layout.separators.size) else panic("there's one")
  tables.swap(0, fewest)
  if might_be_right and right_padded(text, tables[0].layout) is some(parsed) {
    tables.insert(0, parsed)
  }

  tables
}

// Returns the reading with padding on the right, if it looks less than half as costly as its rival.
// It can't be judged by its number of separators, since each column may have its own.
fn right_padded(text: [u8], rival: Layout) -> Table? {
  claim if result is some(parsed) { parsed.is_reading_of(text) }

  limit = (rival.rough_cost() - chance_saving) / 2
  if layout.parse(text.first_items(sample_size), :right).layout.rough_cost() >= limit {
    return none
  }

  parsed = layout.parse(text, :right)
  if parsed.layout.rough_cost() >= limit { none } else { parsed }
}
