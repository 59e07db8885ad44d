// Takes a table's text apart into its terms and the text around them, and puts it back together.
//
// A term is a number written in the usual way. Whatever else there is, such as a comma, a heading,
// a plus sign or a leading zero, is part of a separator. So any bytes at all come back as they
// were.
import ./term { Term }

pub data Layout {
  opening: List<u8>,           // the text before the first term
  separators: List<List<u8>>,  // each different text that follows a term
  choices: List<Size>,         // for each term, which of those follows it
}

pub data Table { terms: List<Term>, layout: Layout }

const digits = ascii_set("0123456789")

pub fn parse(text: [u8]) -> Table {
  var found = next_term(text, 0)
  opening = text[..found?.start else text.size]
  var terms = List<Term>(), choices = List<Size>(), positions = Map<List<u8>, Size>()
  while found is some(span) {
    terms.push(term.parse(text[span.start..span.end]) else panic("a term is made of digits"))
    found = next_term(text, span.end)
    separator = text[span.end..found?.start else text.size]
    if positions.get(separator) is some(position) {
      choices.push(position)
    } else {
      choices.push(positions.size)
      positions.put(separator, positions.size)
    }
  }

  Table { terms, layout: Layout { opening, separators: positions.keys(), choices } }
}

pub fn Layout.render(self, terms: [Term]) -> List<u8> {
  require terms.size == @choices.size

  var text = copy @opening
  for i, term in terms {
    term.write_decimal(edit text)
    text.extend(@separators[@choices[i]])
  }

  text
}

// Returns how many terms there are on a line in the middle, clear of any heading.
pub fn Layout.columns(self) -> Size {
  ends_line = @separators.map(separator => separator.has('\n'))
  line_start =
    1 + (@choices[..@choices.size / 2].find_last_where(choice => ends_line[choice]) else -1)
  1 + (@choices[line_start..].find_where(choice => ends_line[choice]) else 0)
}

data Span { start: Size, end: Size }

fn next_term(text: [u8], from: Size) -> Span? {
  var start = from + (try text[from..].find_in(digits))
  end = text.skip(start, digits)
  while start + 1 < end and text[start] == '0' { start += 1 }

  // A dash straight after a term, as in 3-4, isn't a minus sign. Nor is the one in -0.
  follows_term = from > 0 and start == from + 1
  if start > from and text[start - 1] == '-' and text[start] != '0' and not follows_term {
    start -= 1
  }

  Span { start, end }
}
