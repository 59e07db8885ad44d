// Takes a table's text apart into its terms and the text around them, and puts it back together.
//
// A term is a run of digits, with any minus sign. Whatever else there is, such as a comma, a
// heading, a plus sign or a positive term's leading zero, is part of a separator. So any bytes at
// all come back as they were.
import ./row { Row }
import ./term { Term }
import ./wire

// In aligned columns, the padding beside a term depends on its digits, and would look like noise.
// So a layout can have the columns' widths instead. On the left, spaces come before a minus sign,
// and zeros after it. Either sign counts as one character.
pub table Padding | fill: Str {
  unpadded        | ""
  spaces          | " "
  zeros           | "0"
  right           | " "
}

fn Padding.is_left(self) -> Bool { self is :spaces | :zeros }

pub table Minus | text: Str {
  hyphen        | "-"
  typeset       | "−"
}

// A term's minus sign, if it needs one, and how many zeros follow that, apart from any padding.
pub data Spelling { minus: Minus = :hyphen, zeros: Size = 0 }

// The text after a term, how that term is spelled, and the width that its padding makes up. That's
// the next term's width, or this one's if the padding is on the right.
pub data Separator { text: List<u8>, spelling: Spelling = Spelling {}, width: Size = 0 }

pub data Layout {
  opening: List<u8>,  // the text before the first term
  padding: Padding,
  separators: List<Separator>,  // each different one
  choices: List<Size>,          // for each term, which of those follows it
}

pub data Table { terms: List<Term>, layout: Layout }

const digits = ascii_set("0123456789")

// The text that a layout makes of these terms.
pub spec fn Layout.text(self, terms: [Int]) -> [u8] {
  joined(@opening, @padding, terms, chosen(@separators, @choices))
}

pub spec fn chosen(separators: [Separator], choices: [Int]) -> [Separator] {
  choices.map(choice => separators.get(choice) else Separator { text: [] })
}

// Each term is followed by the separator that's at the same position.
pub spec fn joined(opening: [u8], padding: Padding, terms: [Int], following: [Separator]) -> [u8] {
  if terms.size == 0 or terms.size != following.size { return opening }
  last = terms.size - 1
  width = if padding == :right { following[last].width } else { next_width(following[..last]) }
  joined(opening, padding, terms[..last], following[..last])
    + cell(signed_decimal(terms[last]), following[last].spelling, padding, width)
    + following[last].text
}

spec fn next_width(earlier: [Separator]) -> Int { earlier.last()?.width else 0 }

// Spells and pads a number that's written in the usual way.
spec fn cell(number: [u8], spelling: Spelling, padding: Padding, width: Int) -> [u8] {
  is_negative = number.starts_with("-")
  missing = width - spelling.zeros - number.size
  repeated_byte(' ', if padding == :spaces { missing } else { 0 })
    + (if is_negative { spelling.minus.text.bytes } else { [] })
    + repeated_byte('0', spelling.zeros + if padding == :zeros { max(missing, 0) } else { 0 })
    + number[Int(is_negative)..]
    + repeated_byte(' ', if padding == :right { missing } else { 0 })
}

// Whether a file can hold the separator.
pub spec fn Separator.is_allowed(self, padding: Padding) -> Bool {
  @spelling.zeros <= wire.max_count
    and @width <= if padding == :unpadded { 0 } else { wire.max_count }
}

pub spec fn Layout.is_allowed(self) -> Bool {
  (every separator in @separators { separator.is_allowed(@padding) })
    and every choice in @choices { choice < @separators.size }
}

pub spec fn Table.is_reading_of(self, text: [u8]) -> Bool {
  @layout.text(term.values(@terms)) == text
    and @layout.is_allowed()
    and @layout.choices.size == @terms.size
}

pub fn parse(text: [u8], padding: Padding = :unpadded) -> Table {
  claim result.is_reading_of(text)

  var found = next_term(text, 0)
  opening = text[..found?.start else text.size]
  var terms = List<Term>(), choices = List<Size>(), positions = Map<Separator, Size>()
  var separator = Separator { text: [], spelling: Spelling { minus: first_minus(text) } }
  var widths = if padding == :right { last_widths(text) } else { Row() }
  spec var following = List<Separator>()
  while found is some(span) {
    invariant choices.size == terms.size == following.size
    invariant every i, choice in choices { positions.keys().get(choice) == following[i] }
    invariant every key, position in positions {
      positions.keys().get(position) == key and key.is_allowed(padding)
    }

    invariant separator.width == next_width(following)
    invariant if found is some(next) {
      next.is_term_of(text) and next.can_have(padding, separator.width)
    }

    invariant joined(opening, padding, term.values(terms), following)
        + (if found is some(next) { next.fill(padding, separator.width) } else { [] })
      == text[..found?.start else text.size]

    terms.push(span.term(text))

    // A term that has no sign keeps the last one, or the spellings would look like noise.
    separator.spelling.minus = span.minus else separator.spelling.minus
    are_zeros_padding = padding == :zeros and separator.width > 0
    separator.spelling.zeros = if are_zeros_padding { 0 } else { span.zeros() }
    found = next_term(text, span.end)
    var start = span.end, end = found?.start else text.size
    separator.width = 0
    if padding == :right {
      separator.width = measure(span.width(), text[start..end], edit widths)
      start += max(separator.width - span.width(), 0)
    } else if padding.is_left() and found is some(next) {
      while end > span.end and text[end - 1] == padding.fill[0] {
        invariant span.end <= end <= next.start
        invariant text[end..next.start] == repeated_byte(padding.fill[0], next.start - end)

        end -= 1
      }

      separator.width = next.start - end + next.width()
    }

    separator.text.clear()
    separator.text.extend(text[start..end])
    spec following += [separator]
    if positions.get(separator) is some(position) {
      choices.push(position)
    } else {
      choices.push(positions.size)
      positions.put(separator, positions.size)
    }
  }

  Table { terms, layout: Layout { opening, padding, separators: positions.keys(), choices } }
}

// Returns the width of a term's column, given the term's own width and the text after it.
fn measure(own_width: Size, after: [u8], edit widths: Row) -> Size {
  claim result <= own_width + after.size
  claim after.starts_with(repeated_byte(' ', result - own_width))

  // A term with no spaces after it may just fill its column, or the column may not be padded. The
  // terms above it show which.
  spaces = after.skip(0, " ")
  above = widths.above()
  width = if spaces > 0 { own_width + spaces } else if above <= own_width { above } else { 0 }
  widths.add(width, ends_line: after.has('\n'))
  width
}

// The first line has no terms above it, so it goes by the widths that the table ends with.
fn last_widths(text: [u8]) -> Row {
  var widths = Row(), found = next_term(text, 0)
  while found is some(span) {
    found = next_term(text, span.end)
    _ = measure(span.width(), text[span.end..found?.start else text.size], edit widths)
  }

  widths.end_line()
  widths
}

pub fn Layout.render(self, terms: [Term]) -> List<u8> {
  require terms.size == @choices.size
  claim result == @text(term.values(terms))

  var text = copy @opening, number = List<u8>(), width = 0
  spec following = chosen(@separators, @choices)
  spec numbers = term.values(terms)
  for i, term in terms {
    invariant text == joined(@opening, @padding, numbers[..i], following[..i])
    invariant width == if i == 0 { 0 } else { following[i - 1].width }

    separator = @separators[@choices[i]]
    if @padding == :right { width = separator.width }
    if width == 0 and separator.spelling == Spelling {} {
      term.write_decimal(edit text)
    } else {
      number.clear()
      term.write_decimal(edit number)
      write_cell(number, separator.spelling, @padding, width, edit text)
    }

    text.extend(separator.text)
    width = separator.width
  }

  text
}

fn write_cell(number: [u8], spelling: Spelling, padding: Padding, width: Size, edit out: List<u8>) {
  claim out == old out + cell(number, spelling, padding, width)

  is_negative = number.starts_with("-")
  missing = max(width - spelling.zeros - number.size, 0)
  if padding == :spaces { out.grow_by(missing, ' ') }
  if is_negative { out.extend(spelling.minus.text) }
  zeros = spelling.zeros + if padding == :zeros { missing } else { 0 }
  if zeros > 0 { out.grow_by(zeros, '0') }
  out.extend(number[Int(is_negative)..])
  if padding == :right { out.grow_by(missing, ' ') }
}

// Returns the term at `index` as it reads in the text, given the one that's stored there. Earlier
// versions stored `−7` and `-007` as 7, and left the sign in the text before the term.
pub fn Layout.as_written(self, index: Size, stored: Term) -> Term {
  if @has_sign_before(index, stored) { stored.negated() } else { stored }
}

fn Layout.has_sign_before(self, index: Size, stored: Term) -> Bool {
  previous = if index == 0 {
    Separator { text: @opening }
  } else {
    @separators[@choices[index - 1]]
  }

  var end = previous.text.size
  while end > 0 and previous.text[end - 1] == '0' { end -= 1 }
  before = previous.text[..end]
  minus = Minus.all.first_where(one => before.ends_with(one.text)) else return false
  follows_term = index > 0 and before.size == minus.text.size
  if follows_term or stored.to_big().sign() <= 0 { return false }
  @padding != :spaces or previous.width <= stored.text().size
}

// Returns a size that the text has to reach, whatever its terms are.
pub fn Layout.least_text_size(self) -> i128 {
  var size = i128(@opening.size), width = 0
  for choice in @choices {
    separator = @separators[choice]
    if @padding == :right { width = separator.width }
    size += max(width, separator.spelling.zeros + 1) + separator.text.size
    width = separator.width
  }

  size
}

// Returns whether this unpadded layout shows any sign of that padding, from this term on.
pub fn Layout.might_have(self, padding: Padding, from: Size) -> Bool {
  is_sign = @separators.map(separator => match padding {
    :unpadded => true
    :spaces => separator.text is [_, .., ' ']
    :zeros => separator.text is [_, .., '0'] or separator.spelling.zeros > 0
    :right => separator.text is [' ', _, ..]
  })

  is_sign.has(true) and @choices[from..].any(choice => is_sign[choice])
}

// Counts the separators' bytes, and the terms whose separator isn't that of the term above them.
pub fn Layout.rough_cost(self) -> Size {
  ends_line = @separators.map(separator => separator.text.has('\n'))
  var row = Row(), cost = @separators.sum(separator => separator.text.size)
  for choice in @choices {
    cost += Int(choice != row.above())
    row.add(choice, ends_line[choice])
  }

  cost
}

// Returns how many terms there are on a line in the middle, clear of most headings.
pub fn Layout.middle_width(self) -> Size {
  ends_line = @separators.map(separator => separator.text.has('\n'))
  line_start =
    1 + (@choices[..@choices.size / 2].find_last_where(choice => ends_line[choice]) else -1)
  1 + (@choices[line_start..].find_where(choice => ends_line[choice]) else 0)
}

// Returns how many terms each line has, if it has any.
pub fn Layout.row_lengths(self) -> List<Size> {
  ends_line = @separators.map(separator => separator.text.has('\n'))
  var lengths = List<Size>(), start = 0
  for i, choice in @choices {
    if ends_line[choice] or i == @choices.size - 1 {
      lengths.push(i + 1 - start)
      start = i + 1
    }
  }

  lengths
}

// Where a term is. Its `digits` begin after any leading zeros, and so does a term with no sign.
data Span { minus: Minus?, start: Size, digits: Size, end: Size }

fn Span.term(self, text: [u8]) -> Term {
  magnitude = term.parse(text[@digits..@end]) else panic("a term is made of digits")
  if @minus is none { magnitude } else { magnitude.negated() }
}

fn Span.zeros(self) -> Size { @digits - @start - (@minus?.text.size else 0) }

fn Span.width(self) -> Size { Int(@minus is not none) + @zeros() + @end - @digits }

spec fn Span.is_term_of(self, text: [u8]) -> Bool {
  @start <= @digits < @end <= text.size
    and text[@digits] != '-'
    and term.is_usual(text[@digits..@end])
    and if @minus is some(minus) {
      @start + minus.text.size <= @digits
        and text[@start..@digits] == minus.text.bytes + repeated_byte('0', @zeros())
        and text[@digits] != '0'
    } else {
      @start == @digits
    }
}

// Zeros can't come before a sign, so a negative term's own zeros have to make up the width.
spec fn Span.can_have(self, padding: Padding, width: Int) -> Bool {
  width == 0 or padding != :zeros or @minus is none or width == @width()
}

// The padding that comes before the term.
spec fn Span.fill(self, padding: Padding, width: Int) -> [u8] {
  if padding.is_left() { repeated_byte(padding.fill[0], width - @width()) } else { [] }
}

fn next_term(text: [u8], from: Size) -> Span? {
  claim if result is some(span) { span.start >= from and span.is_term_of(text) }
  claim if result is some(span) and span.minus is not none and span.start > from {
    text[span.start - 1] != '0'
  }

  first = from + (try text[from..].find_in(digits))
  end = text.skip(first, digits)
  var start = first
  while start + 1 < end and text[start] == '0' { start += 1 }

  // A dash straight after a term, as in 3-4, isn't a minus sign. Nor is the one in -0.
  before = text[from..first]
  for minus in Minus.all {
    follows_term = from > 0 and before.size == minus.text.size
    if before.ends_with(minus.text) and text[start] != '0' and not follows_term {
      return Span { minus, start: first - minus.text.size, digits: start, end }
    }
  }

  Span { minus: none, start, digits: start, end }
}

// Returns the sign of the first negative term, or a hyphen if there's none.
fn first_minus(text: [u8]) -> Minus {
  if not text.contains(Minus.typeset.text) { return :hyphen }
  var from = 0
  while next_term(text, from) is some(span) {
    if span.minus is some(minus) { return minus }
    from = span.end
  }

  :hyphen
}
