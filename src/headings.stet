// A table's even rows may come under a heading, whose numbers are terms too.

const least_rows = 100
const max_heading_rows = 10

// Rows of `width` terms, which `start` after those of any heading. The last may be short.
pub data Body { start: Size, width: Size }

// Takes how many terms each row has. Returns the even rows that end the table, if there are enough
// of them, and few enough above them.
pub fn body(lengths: [Size]) -> Body? {
  [.., width, last] = lengths else return none
  if width < 2 or last > width { return none }
  above = 1 + (lengths[..lengths.size - 1].find_last_where(length => length != width) else -1)
  if above > max_heading_rows or lengths.size - above < least_rows { return none }
  Body { start: lengths[..above].sum(), width }
}
