import random
import ./archive
import ./samples { fibonacci, noise, recurrent, squares, terms_of }

test "aligning a table's columns costs only a few bytes" {
  values = recurrent([7, 9], 3000, 1_000_003).map(value => "{value}")
  fill: u8 = each(' ', '0')
  rows = values.chunks(10).map(row => row.map(value => value.pad_start(8, fill)).join(" "))
  expect archive.pack(rows.join("\n")).size <= 70
}

test "columns that are padded on the right cost only a few bytes" {
  rows = fibonacci(3000).chunks(10).map(row => row.map(value => "{value}".pad_end(12)).join(""))
  expect archive.pack(rows.join("\n") + "\n").size < 100
}

test "wide columns are cheap even if all their terms have the same length" {
  cells = List.filled_by(3000, n => "{10_000 + n}".pad_end(12 + n % 10))
  expect archive.pack(cells.chunks(10).map(row => row.join("") + "\n").join("")).size < 100
}

table Divider | text: Str {
  space       | " "
  gap         | "  "
  comma       | ","
  bar         | " | "
}

type Digits = Int where 1 <= it <= 12
type Slack = Int where 0 <= it <= 3
type ColumnCount = Int where 1 <= it <= 10

// A table as a formatter prints it. Each column is at least as wide as its longest term.
data Grid {
  columns: [(Digits, Slack); 10],
  column_count: ColumnCount,
  divider: Divider,
  is_left_aligned: Bool,
  is_trimmed: Bool,
  is_signed: Bool,
  is_typeset: Bool,
  seed: u8,
}

fn Grid.text(self, rows: Size) -> Text {
  var rng = random.new(@seed), text = ""
  for _ in 0..rows {
    cells = @columns[..@column_count].map(((digits, slack)) => {
      value = rng.below(10.pow(digits)) * if @is_signed { rng.below(3) - 1 } else { 1 }
      width = Int(@is_signed) + digits + slack
      if @is_left_aligned { "{value}".pad_end(width) } else { "{value}".pad_start(width) }
    })

    line = cells.join(@divider.text)
    text.add("{if @is_trimmed { line.trim_end() } else { line }}\n")
  }

  if @is_typeset { text.replace("-", "−") } else { text }
}

test "however columns are aligned, their spacing costs nothing for each row" (grid: Grid) {
  text = grid.text(rows: 200)
  packed = archive.pack(text)
  stored = archive.decode(packed)
  expect stretch.total_size(stored.layout.choices) <= regular_layout_size
  expect stored.layout.size() <= 36 + 6 * grid.column_count
  expect archive.unpack(packed) == text.bytes
}

test "a typeset minus costs no more than a hyphen, if it's used throughout" (grid: Grid) {
  (plain, typeset) = (Grid { ..grid, is_typeset: false }, Grid { ..grid, is_typeset: true })
  expect archive.pack(typeset.text(rows: 20)).size == archive.pack(plain.text(rows: 20)).size
}

test "signs cost only a few bytes if they're written alike, wherever they fall" {
  (seed, least) = (each(1..4), each(-1_000_000, -2_000_000))
  values = noise(3000, 2_000_000, seed).map(value => least + value)
  (minus, fill, columns) = (each("-", "−"), each("", " ", "0"), each(1, 10))
  cells = values.map(value => match fill {
    " " => "{value}".pad_start(8)
    "0" => value.zero_pad(8)
    else => "{value}"
  })

  text = cells.chunks(columns).map(row => row.join(" ")).join("\n").replace("-", minus)
  stored = archive.decode(archive.pack(text))
  expect stretch.expand(stored.terms) == terms_of(values)
  expect stored.layout.size() <= 45
}

test "a first separator that's unlike the rest is still a misprint, as that's shorter" {
  text = "0: " + squares(200)[1..].map(square => "{square}\n").join("")
  expect archive.decode(archive.pack(text)).layout.choices is [:ruled(fitted)]
    and fitted.misprints[0].at == 0
}
