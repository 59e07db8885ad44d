import ./samples { terms_of }

fn comes_back(text: [u8]) -> Bool {
  parsed = parse(text, each(Padding.all))
  parsed.layout.render(parsed.terms) == text and parsed.layout.least_text_size() <= text.size
}

test "a table, taken apart by hand" {
  parsed = parse("n: 1, -2, 30\n")
  expect parsed.terms == terms_of([1, -2, 30])
  expect parsed.layout.opening == "n: ".bytes
  expect parsed.layout.separators.map(separator => separator.text).join("|".bytes) == ", |\n".bytes
  expect parsed.layout.choices == [0, 0, 1]
}

test "a minus sign comes straight before digits that aren't all zeros, and not after a term" {
  expect parse("007 000 -0 +4 -05").terms == terms_of([7, 0, 0, 4, -5])
  expect parse("-1 3-4 5--6").terms == terms_of([-1, 3, 4, 5, -6])
  expect parse("−1 3−4 5−−06 −000 –7").terms == terms_of([-1, 3, 4, 5, -6, 0, 7])
  expect parse("no numbers").terms == []
}

test "an aligned column has one separator, however long its terms are" {
  (text, padding) =
    each(("100\n  7\n-12\n999", Padding.spaces), ("100\n007\n012\n999", Padding.zeros))
  layout = parse(text, padding).layout
  expect layout.separators == [Separator { text: ['\n'], width: 3 }, Separator { text: [] }]
  expect layout.choices == [0, 0, 0, 1]
}

test "a column that's padded on the right has one separator, even where a term fills it" {
  layout = parse("100,5 ,1\n7  ,66,22\n−12,77,333\n", :right).layout
  expect layout.separators.map(separator => separator.width) == [3, 2, 0]
  expect layout.choices == [0, 1, 2].repeat(3)
}

test "a term that's too wide for its column, or a stray space, comes back" {
  expect comes_back("1   22  3\n44444 5   6 \n7    8   999\n")
}

test "columns are counted in the middle of the table" {
  expect parse("Table 1\n1,2,3\n4,5,6\n7\n").layout.middle_width() == 3
  expect parse(each("", "1\n2\n3\n", "1 2 3")).layout.middle_width() == 1
}

test "any bytes come back" (text: List<u8>) { expect comes_back(text) }

table Piece | text: Str {
  zero      | "0"
  seven     | "7"
  long      | "9223372036854775808"
  minus     | "-"
  typeset   | "−"
  space     | " "
  line_end  | "\r\n"
}

test "any mix of digits, signs and spaces comes back" (pieces: List<Piece>) {
  expect comes_back(pieces.map(piece => piece.text).join(""))
}

// None of these changes the terms on either side of it.
table Spacing   | text: Str {
  space         | " "
  gap           | "   "
  line_end      | "\n"
  hyphen        | "-"
  typeset       | "−"
  loose_hyphen  | " - "
  loose_typeset | " − "
  plus          | " +"
  en_dash       | " –"
  em_dash       | " —"
}

type Zeros = Int where 0 <= it <= 3

data Printed { term: Term, is_typeset: Bool, zeros: Zeros, is_zero_signed: Bool, after: Spacing }

fn Printed.text(self) -> Text {
  usual = @term.text()
  is_signed = usual.starts_with("-") or (@term.is_zero() and @is_zero_signed)
  sign = if not is_signed { "" } else if @is_typeset { "−" } else { "-" }
  "{sign}{"0".repeat(@zeros)}{usual.trim_prefix("-")}{@after.text}"
}

test "terms are read as they were meant, however each is written" (printed: List<Printed>) {
  text = printed.map(one => one.text()).join("")
  expect parse(text, each(Padding.all)).terms == printed.map(one => one.term)
  expect comes_back(text)
}

fn expect_as_written(parsed: Table, wanted: [Term]) {
  for i, stored in parsed.terms { expect parsed.layout.as_written(i, stored) == wanted[i] }
}

test "a term that was read with its sign is already as it's written" (printed: List<Printed>) {
  parsed = parse(printed.map(one => one.text()).join(""), each(Padding.all))
  expect_as_written(parsed, parsed.terms)
}

test "a sign that was left in a separator belongs to the next term" (printed: List<Printed>) {
  text = printed.map(one => one.text()).join("")

  // With its signs disguised, the text is taken apart as if they weren't signs.
  var parsed = parse(text.replace("-", "h").replace("−", "t"), each(:unpadded, :spaces, :zeros))
  parsed.layout.opening = with_signs(parsed.layout.opening)
  for edit separator in parsed.layout.separators { separator.text = with_signs(separator.text) }
  expect parsed.layout.render(parsed.terms) == text.bytes
  expect_as_written(parsed, printed.map(one => one.term))
}

fn with_signs(disguised: [u8]) -> List<u8> { disguised.replace("h", "-").replace("t", "−") }

test "a row is a line with terms on it, however it ends" {
  expect parse("n x\n1 2\n\n3 4\r\n5").layout.row_lengths() == [2, 2, 1]
  expect parse("2027\n1 2\nand\n3 4 5\n").layout.row_lengths() == [1, 2, 3]
  expect parse("1 2").layout.row_lengths() == [2]
  expect parse("").layout.row_lengths() == []
}
