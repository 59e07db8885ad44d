import ./archive
import ./report
import ./samples { cubes, factorials, fibonacci, listed, noise, powers, rows_of, side_by_side }
import ./samples { squares, terms_of, woven }
import ./sequences { Sequence }
import ./sheets { Sheet, size_by_columns, stretches_of }

fn rows(count: Size, length: Size) -> List<Size> { List.filled(count, length) }

test "a body has 100 rows or more, of two terms or more" {
  expect body(rows(100, 2)) == Body { start: 0, width: 2 }
  expect body([1] + rows(100, 2)) == Body { start: 1, width: 2 }
  expect body(each(rows(0, 2), rows(1, 2), rows(99, 2), [1] + rows(99, 2), rows(200, 1))) is none
}

test "its last row may be short, and still counts" {
  expect body([4] + rows(99, 3) + [each(1, 2, 3)]) == Body { start: 4, width: 3 }
  expect body(rows(200, 3) + [4]) is none
  expect body(rows(200, 3) + [2, 2]) is none
}

test "a heading has up to ten rows, and ends with the last one that's uneven" {
  expect body(rows(10, 1) + rows(100, 3)) == Body { start: 10, width: 3 }
  expect body(rows(9, 3) + [7] + rows(100, 3)) == Body { start: 34, width: 3 }
  expect body([1, 3] + rows(100, 3)) == Body { start: 1, width: 3 }
  expect body(rows(11, 1) + rows(100, 3)) is none
  expect body(rows(10, 3) + [2] + rows(100, 3)) is none
}

fn might_join(heading: [Int], below: [Int]) -> Bool {
  rival: List<Stretch> = [listed(heading), listed(below)]
  Body { start: heading.size, width: 2 }.might_join(terms_of(heading + below), rival)
}

test "a heading might join the rows if a rule begins in it, even in one column" {
  two_columns = woven([squares(200), factorials(200)])
  values = each(powers(3, 1000, 400), two_columns, squares(50) + noise(400, 1000))
  expect might_join(values[..1], values[1..])
  expect not might_join([2027], values)
}

test "cubes are carried on exactly under a heading with numbers in it" {
  own = [List.filled_by(1000, n => n + 1), cubes(1001)[1..], powers(2, 1_000_000_007, 1001)[1..]]
  packed = archive.pack("n n^3 2^n\n" + side_by_side(own))
  expect archive.look_up(packed, 3004) == :past_end(:small(1_003_003_001))
  expect report.describe(archive.stretches(packed)) == """
    terms 1 to 2: plain numbers
    terms 3 to 3002: 3 interleaved sequences
      terms 3 to 3000 by 3: polynomial of degree 1, starting 1, 2
      terms 4 to 3001 by 3: polynomial of degree 3, starting 1, 8, 27, 64
      terms 5 to 3002 by 3: a(n) = 2 a(n-1) (mod 1000000007), starting 2

    """
}

test "under such a heading, a negative term isn't a misprint, and a wrong one is" {
  var own = [Sequence.power(1), Sequence.dipping(10), Sequence.growth(2, :contest)].map(column => {
    column.values(200)
  })

  expect archive.look_up(archive.pack("n n(n-10) 2^n\n" + side_by_side(own)), 19)
    == :in_table(:small(-25))
  own[1][60] += 9
  expect report.describe(stretches_of("Camp 2027\nn n(n-10) 2^n\n" + side_by_side(own))) == """
    terms 1 to 3: plain numbers
    terms 4 to 603: 3 interleaved sequences
      terms 4 to 601 by 3: polynomial of degree 1, starting 0, 1
      terms 5 to 602 by 3: polynomial of degree 2, starting 0, -9, -16
        misprint: term 185 is 3009, but the rule gives 3000
      terms 6 to 603 by 3: a(n) = 2 a(n-1) (mod 1000000007), starting 1

    """
}

test "labelled rows get their columns under such a heading" {
  values = cubes(2000).map(cube => cube % 1009)
  rows = List.filled_by(100, row => "{20 * row}: " + rows_of(values[20 * row..][..20], 20))
  packed = archive.pack("Cubes modulo 1009\n" + rows.join(""))
  expect archive.look_up(packed, 2102) == :past_end(:small(2000))
  expect not report.describe(archive.stretches(packed)).contains("misprint")
}

type RowLength = Int where 1 <= it <= 9
type HeadingRows = Int where 1 <= it <= 10

data Heading { lines: [(RowLength, [i16; 9]); 10], count: HeadingRows }

// The last is never as long as the rows below, or it would be one of them.
fn Heading.rows(self, width: Size) -> List<List<Int>> {
  var rows = @lines[..@count].map(((length, numbers)) => numbers[..length].map(one => Int(one)))
  if rows[@count - 1].size == width { _ = rows[@count - 1].pop() }
  rows
}

test "under a heading, a table is no longer than that as plain numbers, and then its columns" (
  heading: Heading,
  sheet: Sheet,
) {
  (above, values) = (heading.rows(sheet.width), sheet.values())
  limit = size_by_columns(values, sheet.width) else return
  title = above.map(row => "Part " + rows_of(row, row.size)).join("no numbers\n")
  numbers = above.flat_map(row => row)
  stored = stretches_of(title + rows_of(values, sheet.width))
  expect stretch.expand(stored) == terms_of(numbers + values)
  expect stretch.total_size(stored) <= stretch.plain_size(terms_of(numbers)) + limit
}

test "one sequence whose first row is short keeps its one rule" {
  values = each(fibonacci(1210), factorials(1210), cubes(1210), powers(3, 1000, 1210))
  (short, width) = each((1, 2), (2, 3), (1, 10), (9, 10))
  stored = stretches_of(rows_of(values[..short], width) + rows_of(values[short..], width))
  expect stored == stretches_of(rows_of(values)) and stored is [:ruled(_)]
}

test "a short first row stays in its columns, if that's shorter" {
  rows = side_by_side([cubes(150), factorials(150)])
  expect stretches_of(rows.trim_prefix("0 ")) is [:interleaved(299, [[:ruled(_)], [:ruled(_)]])]
}

test "a short first row takes no bytes of its own" {
  values = fibonacci(1010)[1..]
  expect archive.pack(rows_of(values[..9], 10) + rows_of(values[9..], 10)).size == 41
}
