// Remembers the latest value in each column, while a table is read term by term.
pub type Row { values: List<Size> = [], column: Size = 0 } where column <= values.size

pub fn Row.new() -> Row { Row {} }

// Returns the value above the next term. In a new column, it's the value before, or else 0.
pub fn Row.above(self) -> Size { @values.get(@column) else @values.last() else 0 }

pub fn Row.add(edit self, value: Size, ends_line: Bool) {
  if @column < @values.size { @values[@column] = value } else { @values.push(value) }
  @column = if ends_line { 0 } else { @column + 1 }
}

pub fn Row.end_line(edit self) { @column = 0 }
