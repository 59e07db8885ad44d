// Takes a table's text apart into its terms and the text around them, and puts it back together.
//
// A term is a number written in the usual way. Whatever else there is, such as a comma, a heading,
// a plus sign or a leading zero, is part of a separator. So any bytes at all come back as they
// were.
import ./term { Term }
import ./wire

// In aligned columns, the padding before a term depends on its digits, and would look like noise.
// So a layout can have the columns' widths instead.
pub table Padding | fill: Str {
  unpadded        | ""
  spaces          | " "
  zeros           | "0"
}

// The text after a term, and the width that the next term is padded to.
pub data Separator { text: List<u8>, width: Size = 0 }

pub data Layout {
  opening: List<u8>,  // the text before the first term
  padding: Padding,
  separators: List<Separator>,  // each different one
  choices: List<Size>,          // for each term, which of those follows it
}

pub data Table { terms: List<Term>, layout: Layout }

const digits = ascii_set("0123456789")

// The text that a layout makes of these terms.
pub spec fn Layout.text(self, terms: [Int]) -> [u8] {
  joined(@opening, @padding, terms, chosen(@separators, @choices))
}

pub spec fn chosen(separators: [Separator], choices: [Int]) -> [Separator] {
  choices.map(choice => separators.get(choice) else Separator { text: [] })
}

// Each term is followed by the separator that's at the same position.
pub spec fn joined(opening: [u8], padding: Padding, terms: [Int], following: [Separator]) -> [u8] {
  if terms.size == 0 or terms.size != following.size { return opening }
  last = terms.size - 1
  number = signed_decimal(terms[last])
  joined(opening, padding, terms[..last], following[..last])
    + padding_after(following[..last], padding, number.size)
    + number
    + following[last].text
}

// What goes between these separators' terms and a next one of `size` bytes.
spec fn padding_after(earlier: [Separator], padding: Padding, size: Int) -> [u8] {
  last = earlier.last() else return []
  if padding == :unpadded or last.width <= size { return [] }
  repeated_byte(padding.fill[0], last.width - size)
}

// Whether a file can hold the separator.
pub spec fn Separator.is_allowed(self, padding: Padding) -> Bool {
  @width <= if padding == :unpadded { 0 } else { wire.max_count }
}

pub spec fn Layout.is_allowed(self) -> Bool {
  (every separator in @separators { separator.is_allowed(@padding) })
    and every choice in @choices { choice < @separators.size }
}

pub spec fn Table.is_reading_of(self, text: [u8]) -> Bool {
  @layout.text(term.values(@terms)) == text
    and @layout.is_allowed()
    and @layout.choices.size == @terms.size
}

pub fn parse(text: [u8], padding: Padding = :unpadded) -> Table {
  claim result.is_reading_of(text)

  var found = next_term(text, 0)
  opening = text[..found?.start else text.size]
  var terms = List<Term>(), choices = List<Size>(), positions = Map<Separator, Size>()
  var separator = Separator { text: [] }
  spec var following = List<Separator>()
  while found is some(span) {
    invariant choices.size == terms.size == following.size
    invariant every i, choice in choices { positions.keys().get(choice) == following[i] }
    invariant every key, position in positions {
      positions.keys().get(position) == key and key.is_allowed(padding)
    }

    invariant if found is some(next) { next.is_term_of(text) }
    invariant joined(opening, padding, term.values(terms), following)
        + (if found is some(next) {
          padding_after(following, padding, next.end - next.start)
        } else {
          []
        })
      == text[..found?.start else text.size]

    terms.push(term.parse(text[span.start..span.end]) else panic("a term is made of digits"))
    found = next_term(text, span.end)
    var end = found?.start else text.size
    separator.width = 0
    if padding != :unpadded and found is some(next) {
      while end > span.end and text[end - 1] == padding.fill[0] {
        invariant span.end <= end <= next.start
        invariant text[end..next.start] == repeated_byte(padding.fill[0], next.start - end)

        end -= 1
      }

      separator.width = next.end - end
    }

    separator.text.clear()
    separator.text.extend(text[span.end..end])
    spec following += [separator]
    if positions.get(separator) is some(position) {
      choices.push(position)
    } else {
      choices.push(positions.size)
      positions.put(separator, positions.size)
    }
  }

  Table { terms, layout: Layout { opening, padding, separators: positions.keys(), choices } }
}

pub fn Layout.render(self, terms: [Term]) -> List<u8> {
  require terms.size == @choices.size
  claim result == @text(term.values(terms))

  var text = copy @opening, width = 0
  spec following = chosen(@separators, @choices)
  spec numbers = term.values(terms)
  for i, term in terms {
    invariant text == joined(@opening, @padding, numbers[..i], following[..i])
    invariant width == if i == 0 { 0 } else { following[i - 1].width }

    start = text.size
    term.write_decimal(edit text)
    missing = width - (text.size - start)
    if missing > 0 and @padding != :unpadded {
      text.grow_by(missing, @padding.fill[0])
      text[start..].rotate_right(missing)
    }

    separator = @separators[@choices[i]]
    text.extend(separator.text)
    width = separator.width
  }

  text
}

// Returns a size that the text has to reach, whatever its terms are.
pub fn Layout.least_text_size(self) -> i128 {
  var size = i128(@opening.size), width = 0
  for choice in @choices {
    separator = @separators[choice]
    size += max(width, 1) + separator.text.size
    width = separator.width
  }

  size
}

// Returns whether this unpadded layout shows any sign of that padding.
pub fn Layout.might_have(self, padding: Padding) -> Bool {
  @separators.any(separator => separator.text.size > 1 and separator.text.ends_with(padding.fill))
}

// Returns how many terms there are on a line in the middle, clear of any heading.
pub fn Layout.columns(self) -> Size {
  ends_line = @separators.map(separator => separator.text.has('\n'))
  line_start =
    1 + (@choices[..@choices.size / 2].find_last_where(choice => ends_line[choice]) else -1)
  1 + (@choices[line_start..].find_where(choice => ends_line[choice]) else 0)
}

data Span { start: Size, end: Size }

spec fn Span.is_term_of(self, text: [u8]) -> Bool {
  @start < @end <= text.size and term.is_usual(text[@start..@end])
}

fn next_term(text: [u8], from: Size) -> Span? {
  claim if result is some(span) { span.start >= from and span.is_term_of(text) }

  var start = from + (try text[from..].find_in(digits))
  end = text.skip(start, digits)
  while start + 1 < end and text[start] == '0' { start += 1 }

  // A dash straight after a term, as in 3-4, isn't a minus sign. Nor is the one in -0.
  follows_term = from > 0 and start == from + 1
  if start > from and text[start - 1] == '-' and text[start] != '0' and not follows_term {
    start -= 1
  }

  Span { start, end }
}
