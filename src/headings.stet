// A table's even rows may come under a heading, whose numbers are terms too.
import ./passes
import ./stretch { Stretch }
import ./term { Term }
import ./vetting

const least_rows = 100
const max_heading_rows = 10

// Searching a heading with the rows doubles the time, so a longer table needs a reason for it.
const most_terms_searched_twice = 1 << 15

// This many terms after a heading show whether it belongs with them.
const sample_size = 1 << 12

// A rule may cover fewer terms than this by chance.
const least_count = 24

// Rows of `width` terms, which `start` after those of any heading. The last may be short.
pub data Body { start: Size, width: Size }

// Takes how many terms each row has. Returns the even rows that end the table, if there are enough
// of them, and few enough above them.
pub fn body(lengths: [Size]) -> Body? {
  claim every above: Size, width: Size {
    if is_split(lengths, above, width) { result == Body { start: lengths[..above].sum(), width } }
  }

  claim if result is some(found) {
    any above in 0..=10 { is_split(lengths, above, found.width) }
  }

  [.., width, last] = lengths else return none
  if width < 2 or last > width { return none }
  above = 1 + (lengths[..lengths.size - 1].find_last_where(length => length != width) else -1)
  if above > max_heading_rows or lengths.size - above < least_rows { return none }
  Body { start: lengths[..above].sum(), width }
}

// Whether counting back through the rows of `width` terms leaves a heading of this many `above`.
spec fn is_split(lengths: [Size], above: Size, width: Size) -> Bool {
  above <= 10
    and lengths.size - above >= 100
    and width >= 2
    and (above == 0 or lengths[above - 1] != width)
    and lengths[lengths.size - 1] <= width
    and every row in above..lengths.size - 1 { lengths[row] == width }
}

// Whether there's a heading, and it's worth searching along with the rows. The `rival` answer has
// it as plain numbers.
pub fn Body.is_worth_joining(self, terms: [Term], rival: [Stretch]) -> Bool {
  @start > 0 and (terms.size <= most_terms_searched_twice or @might_join(terms, rival))
}

// Whether that might gain more than a chance saving. That's so if the rows have a long rule of
// their own, or one begins in the heading.
fn Body.might_join(self, terms: [Term], rival: [Stretch]) -> Bool {
  if rival.any(found => found is :ruled(fitted) and fitted.count >= sample_size) { return true }
  opening = terms.first_items(@start + sample_size)
  proposals = passes.split(opening, :whole(@width), is_hurried: true)
  has_rule_before(vetting.vet(proposals, opening), @start)
}

fn has_rule_before(stretches: [Stretch], end: Size) -> Bool {
  var left: Int = end
  for found in stretches {
    if left <= 0 { break }
    match found {
      :plain(_) => {}
      :ruled(fitted) => if fitted.count >= least_count { return true }
      :interleaved(_, strands) => for first, strand in strands {
        if has_rule_before(strand, stretch.strand_count(left, first, strands.size)) { return true }
      }
    }

    left -= found.count()
  }

  false
}
