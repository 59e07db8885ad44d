import random
import ./layout { Padding }
import ./paddings { regular_layout_size }
import ./report
import ./samples { catalans, change, cubes, factorials, fibonacci, noise, powers, recurrent }
import ./samples { rows_of, sealed, side_by_side, squares, terms_of, woven }
import ./sequences { Reduction, Sequence }
import ./term { Term }

test "a file, worked by hand" {
  terms: List<u8> = [1, 0, 2, 255, 28, 2]
  separators: List<u8> = [1, '#', 0, 2, 1, ' ', 1, '\n']
  choices: List<u8> = [1, 0, 2, 255, 0, 4]
  expect pack("#7 -1\n") == sealed(terms + separators + choices)
}

test "a file with typeset signs, worked by hand" {
  terms: List<u8> = [1, 0, 2, 255, 28, 2]
  separators: List<u8> = [1, '#', 64, 2, 1, ' ', 1, '\n']
  choices: List<u8> = [1, 0, 2, 255, 0, 4]
  expect pack("#7 −1\n") == sealed(terms + separators + choices)
}

test "a file with spelled signs, worked by hand" {
  terms: List<u8> = [1, 0, 2, 255, 26, 2]
  separators: List<u8> = [1, '#', 128, 2, 1, ' ', 1, 1, '\n', 4]
  choices: List<u8> = [1, 0, 2, 255, 0, 4]
  expect pack("#−7 -001\n") == sealed(terms + separators + choices)
}

test "a file that's padded on the right, worked by hand" {
  terms: List<u8> = [1, 0, 4, 255, 4, 40, 4, 40]
  separators: List<u8> = [0, 3, 1, 1, '\n', 4]
  choices: List<u8> = [1, 0, 4, 0, 0]
  expect unpack(sealed(terms + separators + choices)) == "1   \n10  \n1   \n10  \n".bytes
}

test "a file that stores a regular sequence as a period opens" {
  packed: List<u8> = [
    241, 1, 1, 1, 60, 1, 30, 0, 15, 0, 0, 128, 0, 0, 2, 96, 3, 0, 4, 232, 3, 96, 3, 174, 2, 0, 130,
    108, 1, 250, 96, 166, 0, 108, 168, 68, 224, 42, 94, 26, 0, 144, 152, 9, 178, 101, 89, 3, 244,
    105, 33, 97, 166, 14, 95, 0, 182, 132, 30, 42, 113, 156, 9, 92, 45, 250, 2, 0, 0, 0, 1, 1, 10,
    1, 0, 60, 0, 0, 87, 147, 226, 150,
  ]
  expect unpack(packed) == cubes(30).repeat(2).map(cube => "{cube}\n").join("").bytes
}

test "any bytes come back" (text: List<u8>) { expect unpack(pack(text)) == text }

test "any terms come back" (terms: List<Term>) {
  text = terms.map(term => term.text()).join(", ")
  expect unpack(pack(text)) == text.bytes
}

test "aligning a table's columns costs only a few bytes" {
  values = recurrent([7, 9], 3000, 1_000_003).map(value => "{value}")
  fill: u8 = each(' ', '0')
  rows = values.chunks(10).map(row => row.map(value => value.pad_start(8, fill)).join(" "))
  expect pack(rows.join("\n")).size <= 70
}

test "columns that are padded on the right cost only a few bytes" {
  rows = fibonacci(3000).chunks(10).map(row => row.map(value => "{value}".pad_end(12)).join(""))
  expect pack(rows.join("\n") + "\n").size < 100
}

test "wide columns are cheap even if all their terms have the same length" {
  cells = List.filled_by(3000, n => "{10_000 + n}".pad_end(12 + n % 10))
  expect pack(cells.chunks(10).map(row => row.join("") + "\n").join("")).size < 100
}

table Divider | text: Str {
  space       | " "
  gap         | "  "
  comma       | ","
  bar         | " | "
}

type Digits = Int where 1 <= it <= 12
type Slack = Int where 0 <= it <= 3
type ColumnCount = Int where 1 <= it <= 10

// A table as a formatter prints it. Each column is at least as wide as its longest term.
data Grid {
  columns: [(Digits, Slack); 10],
  column_count: ColumnCount,
  divider: Divider,
  is_left_aligned: Bool,
  is_trimmed: Bool,
  is_signed: Bool,
  is_typeset: Bool,
  seed: u8,
}

fn Grid.text(self, rows: Size) -> Text {
  var rng = random.new(@seed), text = ""
  for _ in 0..rows {
    cells = @columns[..@column_count].map(((digits, slack)) => {
      value = rng.below(10.pow(digits)) * if @is_signed { rng.below(3) - 1 } else { 1 }
      width = Int(@is_signed) + digits + slack
      if @is_left_aligned { "{value}".pad_end(width) } else { "{value}".pad_start(width) }
    })

    line = cells.join(@divider.text)
    text.add("{if @is_trimmed { line.trim_end() } else { line }}\n")
  }

  if @is_typeset { text.replace("-", "−") } else { text }
}

test "however columns are aligned, their spacing costs nothing for each row" (grid: Grid) {
  text = grid.text(rows: 200)
  stored = describe(text)
  expect stretch.total_size(stored.layout.choices) <= regular_layout_size
  expect stored.layout.size() <= 36 + 6 * grid.column_count
  expect unpack(stored.encode()) == text.bytes
}

test "a typeset minus costs no more than a hyphen, if it's used throughout" (grid: Grid) {
  (plain, typeset) = (Grid { ..grid, is_typeset: false }, Grid { ..grid, is_typeset: true })
  expect pack(typeset.text(rows: 20)).size == pack(plain.text(rows: 20)).size
}

test "signs cost only a few bytes if they're written alike, wherever they fall" {
  (seed, least) = (each(1..4), each(-1_000_000, -2_000_000))
  values = noise(3000, 2_000_000, seed).map(value => least + value)
  (minus, fill, columns) = (each("-", "−"), each("", " ", "0"), each(1, 10))
  cells = values.map(value => match fill {
    " " => "{value}".pad_start(8)
    "0" => value.zero_pad(8)
    else => "{value}"
  })

  text = cells.chunks(columns).map(row => row.join(" ")).join("\n").replace("-", minus)
  stored = decode(pack(text))
  expect stretch.expand(stored.terms) == terms_of(values)
  expect stored.layout.size() <= 45
}

test "a first separator that's unlike the rest is still a misprint, as that's shorter" {
  text = "0: " + squares(200)[1..].map(square => "{square}\n").join("")
  expect decode(pack(text)).layout.choices is [:ruled(fitted)] and fitted.misprints[0].at == 0
}

type Width = Int where 2 <= it <= 8
type RowCount = Int where 100 <= it <= 140

// A table whose last row lacks up to `missing` terms. Any misprint is above that row.
data Sheet { columns: [Sequence; 8], width: Width, rows: RowCount, missing: u8, misprint: u16? }

fn Sheet.values(self) -> List<Int> {
  count = @rows * @width - Int(@missing) % @width
  var values = copy woven(@columns[..@width].map(column => column.values(@rows)))[..count]
  if @misprint is some(at) { values[Int(at) % (count - @width)] += 7 }
  values
}

// Returns what each column gets as a table of its own, unless one is taken for interleaved ones.
fn columns_alone(values: [Int], width: Size) -> List<List<Stretch>>? {
  plans = List.filled_by(width, first => {
    column =
      List.filled_by((values.size - first).ceil_div(width), row => values[row * width + first])
    describe(rows_of(column)).terms
  })

  if plans.any(plan => plan.any(found => found is :interleaved(_, _))) { none } else { plans }
}

// Returns the most bytes that these terms may take in rows, going by their columns.
fn size_by_columns(values: [Int], width: Size) -> Size? {
  own = try columns_alone(values, width)

  // Alone, a column's last term may be taken for a misprint. In the table it's then left outside.
  edges = own.count(plan => {
    plan.last() is some(:ruled(fitted)) and fitted.misprints.last()?.at == fitted.count - 1
  })

  Stretch.interleaved(values.size, own).size() + 3 * edges
}

test "a table is no longer than its columns, each with the rules that it gets alone" (
  sheet: Sheet,
) {
  values = sheet.values()
  limit = size_by_columns(values, sheet.width) else return
  stored = describe(rows_of(values, sheet.width)).terms
  expect stretch.expand(stored) == terms_of(values)
  expect stretch.total_size(stored) <= limit
}

test "an exact column has no misprint and is carried on exactly, beside any reduced one" {
  (rows, by, is_first) = (100, each(Reduction.all), each(true, false))
  exact = each(Sequence.power(1), Sequence.power(3), Sequence.dipping(10)).values(2 * rows)
  reduced =
    each(Sequence.growth(2, by), Sequence.fibonacci_numbers(by), Sequence.reduced_power(5, by))
  var own: List<List<Int>> = [reduced.values(rows)]
  if each(false, true) { own.push(Sequence.power(1).values(rows)) }
  place = if is_first { 0 } else { own.size }
  own.insert(place, exact[..rows])
  packed = pack(side_by_side(own))
  for row in 0..2 * rows by 7 {
    expect look_up(packed, 1 + row * own.size + place) is :in_table(given) | :past_end(given)
      and given == :small(exact[row])
  }
}

test "an exact column is kept apart where the shared rule doesn't look back by whole rows" {
  own = [
    powers(2, 998_244_353),
    squares(100),
    List.filled_by(100, n => n * n - 6 * n - 9),
    List.filled_by(100, n => n),
  ]
  packed = pack(side_by_side(own))
  expect look_up(packed, 19) == :in_table(:small(-17))
}

test "one reduced sequence keeps its rule, though a column of it is exact" {
  values =
    each(List.filled_by(5000, n => n % 10), cubes(200).map(cube => 127 * cube % 1_000_000_007))
  expect describe(rows_of(values, 2)).terms is [:ruled(_)]
}

test "a long reduced recurrence keeps its rule in rows, though its columns open with exact ones" {
  (lag, width) = each((1, 10), (2, 2))
  var values = List.filled(126, 1)
  while values.size < 4096 {
    values.push((values[values.size - lag] + values[values.size - 126]) % 1_000_000_007)
  }

  expect describe(rows_of(values, width)).terms is [:ruled(_)]
}

test "columns that are all reduced may share a rule" {
  own: List<List<Int>> = [fibonacci(300)[100..200], fibonacci(300)[200..]]
  expect describe(side_by_side(own)).terms is [:ruled(_)]
}

test "a long recurrence that's printed in rows gets its rule, though its scraps lose to columns" {
  set_time_limit(120s)
  (values, width) = (change([1, 5, 10, 25], 5000), each(2, 10, 20))
  expect describe(rows_of(values, width)).terms is [:ruled(_)]
  expect describe(rows_of(values + factorials(2000), width)).terms is [:ruled(_), :ruled(_)]
}

test "one sequence that's printed in rows keeps its one rule" {
  values = each(fibonacci(1200), factorials(1200), cubes(1200))
  expect describe(rows_of(values, each(2, 3, 10))).terms is [:ruled(_)]
}

test "cubes are carried on exactly under a heading with numbers in it" {
  own = [List.filled_by(1000, n => n + 1), cubes(1001)[1..], powers(2, 1_000_000_007, 1001)[1..]]
  packed = pack("n n^3 2^n\n" + side_by_side(own))
  expect look_up(packed, 3004) == :past_end(:small(1_003_003_001))
  expect report.describe(stretches(packed)) == """
    terms 1 to 2: plain numbers
    terms 3 to 3002: 3 interleaved sequences
      terms 3 to 3000 by 3: polynomial of degree 1, starting 1, 2
      terms 4 to 3001 by 3: polynomial of degree 3, starting 1, 8, 27, 64
      terms 5 to 3002 by 3: a(n) = 2 a(n-1) (mod 1000000007), starting 2

    """
}

test "under such a heading, a negative term isn't a misprint, and a wrong one is" {
  var own = [Sequence.power(1), Sequence.dipping(10), Sequence.growth(2, :contest)].map(column => {
    column.values(200)
  })

  expect look_up(pack("n n(n-10) 2^n\n" + side_by_side(own)), 19) == :in_table(:small(-25))
  own[1][60] += 9
  expect report.describe(describe("Camp 2027\nn n(n-10) 2^n\n" + side_by_side(own)).terms) == """
    terms 1 to 3: plain numbers
    terms 4 to 603: 3 interleaved sequences
      terms 4 to 601 by 3: polynomial of degree 1, starting 0, 1
      terms 5 to 602 by 3: polynomial of degree 2, starting 0, -9, -16
        misprint: term 185 is 3009, but the rule gives 3000
      terms 6 to 603 by 3: a(n) = 2 a(n-1) (mod 1000000007), starting 1

    """
}

test "labelled rows get their columns under such a heading" {
  values = cubes(2000).map(cube => cube % 1009)
  rows = List.filled_by(100, row => "{20 * row}: " + rows_of(values[20 * row..][..20], 20))
  packed = pack("Cubes modulo 1009\n" + rows.join(""))
  expect look_up(packed, 2102) == :past_end(:small(2000))
  expect not report.describe(stretches(packed)).contains("misprint")
}

type RowLength = Int where 1 <= it <= 9
type HeadingRows = Int where 1 <= it <= 10

data Heading { lines: [(RowLength, [i16; 9]); 10], count: HeadingRows }

// The last is never as long as the rows below, or it would be one of them.
fn Heading.rows(self, width: Size) -> List<List<Int>> {
  var rows = @lines[..@count].map(((length, numbers)) => numbers[..length].map(one => Int(one)))
  if rows[@count - 1].size == width { _ = rows[@count - 1].pop() }
  rows
}

test "under a heading, a table is no longer than that as plain numbers, and then its columns" (
  heading: Heading,
  sheet: Sheet,
) {
  (above, values) = (heading.rows(sheet.width), sheet.values())
  limit = size_by_columns(values, sheet.width) else return
  title = above.map(row => "Part " + rows_of(row, row.size)).join("no numbers\n")
  numbers = above.flat_map(row => row)
  stored = describe(title + rows_of(values, sheet.width)).terms
  expect stretch.expand(stored) == terms_of(numbers + values)
  expect stretch.total_size(stored) <= stretch.plain_size(terms_of(numbers)) + limit
}

// These have fewer terms than a row, or more, or as many above a shorter line, or take ten rows.
fn some_heading() -> Text {
  each("Camp 2027\n", "1 2 3 4 5\n\n", "3, 2\n3, 2, 0\nn^3\n", "Part -1\n".repeat(10))
}

test "under a heading, an exact column has no misprint and is carried on exactly" {
  (heading, by) = (some_heading(), each(Reduction.small, Reduction.contest))
  exact = each(Sequence.power(1), Sequence.power(3), Sequence.dipping(10)).values(200)
  reduced = each(Sequence.growth(2, by), Sequence.fibonacci_numbers(by)).values(100)
  place = each(0, 2)
  var own: List<List<Int>> = if place == 0 { [reduced] } else { [reduced, reduced.reversed()] }
  own.insert(place, exact[..100])
  packed = pack(heading + side_by_side(own))
  first = 1 + layout.parse(heading).terms.size + place
  for row in 0..200 by 7 {
    expect look_up(packed, first + row * own.size) is :in_table(given) | :past_end(given)
      and given == :small(exact[row])
  }
}

test "100 in a heading doesn't put 0, 1, 2 under a neighbor's modulus of 101" {
  rows = side_by_side([powers(2, 101), factorials(100), List.filled_by(100, n => n)])
  expect look_up(pack("n up to 100\n" + rows), 307) == :past_end(:small(101))
}

test "nor does any heading whose numbers are an exact column's earlier terms, reduced" {
  (modulus, step) = each((101, 1), (1009, 7))
  var own: List<List<Int>> = [powers(2, modulus), factorials(100)]
  (place, lead) = (each(0, 1, 2), each(1, 2, 4))
  own.insert(place, List.filled_by(100, n => step * n))
  numbers = List.filled_by(lead, i => modulus - step * (lead - i).ceil_div(3))
  packed = pack(rows_of(numbers, lead) + side_by_side(own))
  expect look_up(packed, lead + 3 * 200 + place + 1) == :past_end(:small(step * 200))
}

test "columns that are kept apart without a heading are the same with it, and it comes first" {
  heading = some_heading()
  own: List<List<Int>> = each(
    [squares(100), fibonacci(100)],
    [Sequence.power(1).values(100), Sequence.dipping(10).values(100), powers(2, 1_000_000_007)],
    [powers(2, 101), Sequence.power(1).values(100)],

    // Under a heading, the search finds a shared rule that doesn't show its columns.
    [powers(7, 7, 1000), powers(5, 1000, 1000)],
  )

  rows = side_by_side(own)
  apart = describe(rows).terms
  expect apart is [:interleaved(_, strands)] and strands.size == own.size
  expect describe(heading + rows).terms == [:plain(layout.parse(heading).terms)] + apart
}

test "one sequence whose first row is short keeps its one rule" {
  values = each(fibonacci(1210), factorials(1210), cubes(1210), powers(3, 1000, 1210))
  (short, width) = each((1, 2), (2, 3), (1, 10), (9, 10))
  stored = describe(rows_of(values[..short], width) + rows_of(values[short..], width)).terms
  expect stored == describe(rows_of(values)).terms and stored is [:ruled(_)]
}

test "a short first row stays in its columns, if that's shorter" {
  rows = side_by_side([cubes(150), factorials(150)])
  expect describe(rows.trim_prefix("0 ")).terms is [:interleaved(299, [[:ruled(_)], [:ruled(_)]])]
}

test "a short first row takes no bytes of its own" {
  values = fibonacci(1010)[1..]
  expect pack(rows_of(values[..9], 10) + rows_of(values[9..], 10)).size == 41
}

test "a file with a flipped bit, or cut short, or with more after it, is refused" {
  packed = pack("3 1 4 1 5 9 2 6\n")
  for at in 0..packed.size {
    expect unpack(packed[..at]) fails _
    for bit in 0..8 {
      var damaged = copy packed
      damaged[at] ^= u8(1) << bit
      expect unpack(damaged) fails _
    }
  }

  expect unpack(packed + [0]) fails :bad_checksum
}

test "a file whose parts disagree is refused, even with the right checksum" {
  one_term: List<u8> = [1, 0, 1, 255, 28, 0, 0, 1, 1, '\n']
  expect unpack(sealed(one_term + [1, 0, 1, 255, 0])) == "7\n".bytes
  expect unpack(sealed(one_term + [1, 0, 1, 255, 4])) fails :malformed  // no such separator
  huge_choice: List<u8> = [1, 0, 1, 255, 19, 1, 0, 0, 0, 0, 0, 0, 0, 0]
  expect unpack(sealed(one_term + huge_choice)) fails :malformed
  expect unpack(sealed(one_term + [0])) fails :malformed  // no separator for the term
  expect unpack(sealed(one_term + [1, 0, 1, 255, 0, 0])) fails :malformed  // a byte left over
}

// Has every kind of stretch and rule, a misprint, a large term, a spelled sign and padding.
fn varied_table() -> Text {
  var values = squares(40) + noise(5, 1000).repeat(8) + noise(9, 1 << 20)
  for n, value in recurrent([7, 9], 40, 1_000_003) { values.extend([value, n * 1000 % 10_007]) }
  values.append(catalans(40, 1_000_003))
  values[20] = 5
  values.map(value => "{value}".pad_start(8)).join("\n") + " −0" + "9".repeat(30)
}

test "no damage crashes the reader, even if the checksum has been made to match" {
  packed = pack(varied_table())
  contents = packed[signature.size..packed.size - checksum_size]
  for at in 0..contents.size {
    expect unpack(sealed(contents[..at])) fails _
    for byte in [u8(0), 1, 2, 3, 64, 127, 128, 255, contents[at] ^ 1] {
      var damaged = copy contents
      damaged[at] = byte
      _ = unpack(sealed(damaged)) catch _ { continue }
    }
  }
}

// This is that table, which is too slow to pack while the tests are being built.
const varied_file: List<u8> = earlier_file("varied.rp")

type Edit =
  | replace(at: u16, byte: u8)
  | insert(at: u16, byte: u8)
  | replace_by_count(at: u16, bits: Bits)

type Bits = Int where 0 <= it <= 48

test "however a file is crafted, it's unpacked, described and looked up, or refused by all" (
  first: Edit,
  second: Edit?,
  index: u8,
) {
  var contents = copy varied_file[signature.size..varied_file.size - checksum_size]
  for change in [some(first), second] {
    match change else continue {
      :replace(at, byte) => contents[Int(at) % contents.size] = byte
      :insert(at, byte) => contents.insert(Int(at) % contents.size, byte)
      :replace_by_count(at, bits) => {
        start = Int(at) % contents.size
        contents = contents[..start] + counted(1 << bits) + contents[start + 1..]
      }
    }
  }

  packed = sealed(contents)
  _ = unpack(packed, memory: 1 << 20) catch _ {
    expect stretches(packed, memory: 1 << 20) fails _
    expect look_up(packed, Int(index) + 1, memory: 1 << 20) fails _
    return
  }

  expect not report.describe(stretches(packed, memory: 1 << 20)).is_empty()
  found = some(look_up(packed, Int(index) + 1, memory: 1 << 20)) catch lookup.Refusal(_) { none }
  is_inside = index < stretch.total_count(decode(packed).terms)
  expect is_inside == (found is some(:in_table(_) | :misprint(_, _)))
}

fn counted(count: Size) -> List<u8> {
  var out = List<u8>()
  wire.put_count(edit out, count)
  out
}

// Holds this many zeros, each on its own line and padded with spaces.
fn zeros(count: Size, width: Size) -> List<u8> {
  constant = concat([[1, 1], counted(count), [0, 1, 0, 255, 0, 0]])
  sealed(concat([constant, [0, 1, 1, 1, '\n'], counted(width), constant]))
}

test "a table that can't fit in memory is refused before it's worked out" {
  packed = each(zeros(wire.max_count, 0), zeros(1 << 20, 0), zeros(3, 1 << 40), zeros(2000, 1000))
  expect unpack(packed, memory: 1 << 20) fails TooLarge {}
  expect stretches(packed, memory: 1 << 20) fails TooLarge {}
}

// Holds `count` terms of (a n + b) a(n) = (c n + d) a(n-1), starting with 1.
fn first_order(count: Size, coefficients: [Int; 4], modulus: Int = 0) -> List<u8> {
  var out = concat([[1, 1], counted(count), [3, 1, 1, 255]])
  for coefficient in coefficients { wire.put_term(edit out, :small(coefficient)) }
  wire.put_signed(edit out, modulus)
  out + [255, 4, 0]
}

fn one_to_a_line(stretches: [u8], count: Size) -> List<u8> {
  sealed(concat([stretches, [0, 0, 1, 1, '\n', 1, 1], counted(count), [0, 1, 0, 255, 0, 0]]))
}

test "a file with a rule with n, worked by hand" {
  packed = one_to_a_line([1, 1, 6, 3, 1, 1, 255, 4, 4, 16, 6, 0, 255, 4, 0], 6)
  expect unpack(packed) == "1\n1\n2\n5\n14\n42\n".bytes
  expect report.describe(stretches(packed))
    == "terms 1 to 6: (n + 1) a(n) = (4 n - 2) a(n-1), starting at n = 0 with 1\n"
}

test "a file is refused if its rule fails to give a term, wherever that rule is" {
  // Each gives just `most` terms.
  (coefficients, modulus, most) = each(
    ([1, -5, 1, -5], 0, 5),
    ([1, 0, 0, 1], 0, 2),
    ([1, 1, 4, -2], 1009, 1008),
    ([1, 0, 0, 1], 35, 5),
  )

  memory = each(none, some(1 << 20))
  expect unpack(one_to_a_line(first_order(most, coefficients, modulus), most), memory).size > 0

  count = most + 1
  failing = first_order(count, coefficients, modulus)
  sound = first_order(count, [0, 1, 0, 1])
  packed = each(
    one_to_a_line(failing, count),
    one_to_a_line(failing[..failing.size - 1] + [1] + counted(most) + [28], count),  // a misprint
    one_to_a_line(concat([[1, 2], counted(2 * count), [2], sound, failing]), 2 * count),
    sealed(concat([sound, [0, 0, 1, 1, '\n'], failing])),
  )

  expect unpack(packed, memory) fails :missing_term
  expect stretches(packed, memory) fails :missing_term
}

test "factorials that would outgrow memory are refused, unless they're reduced" {
  exact = one_to_a_line(first_order(5000, [0, 1, 1, 0]), 5000)
  expect unpack(exact, memory: 1 << 20) fails TooLarge {}
  expect stretches(exact, memory: 1 << 20) fails TooLarge {}
  expect unpack(one_to_a_line(first_order(5000, [0, 1, 1, 0], 10_007), 5000), 1 << 20).size > 0
}

test "the zeros after a sign count toward memory too" {
  minus_one: List<u8> = [1, 0, 1, 255, 2, 0, 128, 1, 0]
  choices: List<u8> = [1, 0, 1, 255, 0]
  expect unpack(sealed(minus_one + counted(2 * 3) + choices), memory: 1 << 20) == "-0001".bytes
  expect unpack(sealed(minus_one + counted(1 << 40) + choices), memory: 1 << 20) fails TooLarge {}
  expect unpack(sealed(minus_one + counted(1 << 50) + choices)) fails :malformed
}

test "a table that can fit in memory isn't refused" {
  expect unpack(zeros(3, 2), memory: 130) == "0\n 0\n 0\n".bytes
  expect unpack(zeros(2, 997), memory: 1080).size == 1000
}

// The proofs would still hold if the writer and the reader changed together. These files were
// packed by an earlier version, so never make them again.
const packed_before = embed "packed_before/"

fn earlier_file(wanted: Str) -> List<u8> {
  found =
    packed_before.first_where(((name, _)) => name == wanted) else panic("there's no such file")
  copy found.1
}

test "files that an earlier version packed still open, whatever they hold" {
  (name, padding) = each(
    ("rules", Padding.unpadded),
    ("plain", Padding.unpadded),
    ("large", Padding.unpadded),
    ("spaces", Padding.spaces),
    ("zeros", Padding.zeros),
    ("varied", Padding.spaces),

    // These read -007 and −7 as 7, and their rules say so.
    ("typeset", Padding.unpadded),
    ("padded_signs", Padding.zeros),
    ("mixed_signs", Padding.unpadded),
  )

  packed = earlier_file("{name}.rp")
  expect unpack(packed) == earlier_file("{name}.txt")
  expect report.describe(stretches(packed)).bytes == earlier_file("{name}.rules")
  expect decode(packed).layout.padding == padding
}

test "in an earlier version's file, each term is looked up as it reads in the unpacked text" {
  for (name, packed) in packed_before {
    if not name.ends_with(".rp") { continue }
    printed = report.describe(stretches(packed))
    for i, unpacked in layout.parse(unpack(packed)).terms {
      if printed.contains("misprint: term {i + 1} is ") {
        expect look_up(packed, i + 1) is :misprint(given, _) and given == unpacked
      } else {
        expect look_up(packed, i + 1) == :in_table(unpacked)
      }
    }
  }
}

test "a file that read its terms without their signs carries on the rule that it holds" {
  packed = earlier_file("typeset.rp")
  expect look_up(packed, 60) == :in_table(:small(-(1 << 59)))
  expect look_up(packed, 62) == :past_end(:small(1 << 61))
}
