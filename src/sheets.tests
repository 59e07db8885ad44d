// Helps the tests of columns and headings, which pack a table's whole text.
import ./archive
import ./samples { rows_of, woven }
import ./sequences { Sequence }
import ./stretch { Stretch }

pub fn stretches_of(text: Str) -> List<Stretch> { archive.decode(archive.pack(text)).terms }

pub type Width = Int where 2 <= it <= 8
pub type RowCount = Int where 100 <= it <= 140

// A table whose last row lacks up to `missing` terms. Any misprint is above that row.
pub data Sheet { columns: [Sequence; 8], width: Width, rows: RowCount, missing: u8, misprint: u16? }

pub fn Sheet.values(self) -> List<Int> {
  count = @rows * @width - Int(@missing) % @width
  var values = copy woven(@columns[..@width].map(column => column.values(@rows)))[..count]
  if @misprint is some(at) { values[Int(at) % (count - @width)] += 7 }
  values
}

// Returns what each column gets as a table of its own, unless one is taken for interleaved ones.
fn columns_alone(values: [Int], width: Size) -> List<List<Stretch>>? {
  plans = List.filled_by(width, first => {
    column =
      List.filled_by((values.size - first).ceil_div(width), row => values[row * width + first])
    stretches_of(rows_of(column))
  })

  if plans.any(plan => plan.any(found => found is :interleaved(_, _))) { none } else { plans }
}

// Returns the most bytes that these terms may take in rows, going by their columns.
pub fn size_by_columns(values: [Int], width: Size) -> Size? {
  own = try columns_alone(values, width)

  // Alone, a column's last term may be taken for a misprint. In the table it's then left outside.
  edges = own.count(plan => {
    plan.last() is some(:ruled(fitted)) and fitted.misprints.last()?.at == fitted.count - 1
  })

  Stretch.interleaved(values.size, own).size() + 3 * edges
}

// These have fewer terms than a row, or more, or as many above a shorter line, or take ten rows.
pub fn some_heading() -> Text {
  each("Camp 2027\n", "1 2 3 4 5\n\n", "3, 2\n3, 2, 0\nn^3\n", "Part -1\n".repeat(10))
}
