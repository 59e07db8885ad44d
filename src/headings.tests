import ./samples { factorials, listed, noise, powers, squares, terms_of, woven }

fn rows(count: Size, length: Size) -> List<Size> { List.filled(count, length) }

test "a body has 100 rows or more, of two terms or more" {
  expect body(rows(100, 2)) == Body { start: 0, width: 2 }
  expect body([1] + rows(100, 2)) == Body { start: 1, width: 2 }
  expect body(each(rows(0, 2), rows(1, 2), rows(99, 2), [1] + rows(99, 2), rows(200, 1))) is none
}

test "its last row may be short, and still counts" {
  expect body([4] + rows(99, 3) + [each(1, 2, 3)]) == Body { start: 4, width: 3 }
  expect body(rows(200, 3) + [4]) is none
  expect body(rows(200, 3) + [2, 2]) is none
}

test "a heading has up to ten rows, and ends with the last one that's uneven" {
  expect body(rows(10, 1) + rows(100, 3)) == Body { start: 10, width: 3 }
  expect body(rows(9, 3) + [7] + rows(100, 3)) == Body { start: 34, width: 3 }
  expect body([1, 3] + rows(100, 3)) == Body { start: 1, width: 3 }
  expect body(rows(11, 1) + rows(100, 3)) is none
  expect body(rows(10, 3) + [2] + rows(100, 3)) is none
}

fn might_join(heading: [Int], below: [Int]) -> Bool {
  rival: List<Stretch> = [listed(heading), listed(below)]
  Body { start: heading.size, width: 2 }.might_join(terms_of(heading + below), rival)
}

test "a heading might join the rows if a rule begins in it, even in one column" {
  two_columns = woven([squares(200), factorials(200)])
  values = each(powers(3, 1000, 400), two_columns, squares(50) + noise(400, 1000))
  expect might_join(values[..1], values[1..])
  expect not might_join([2027], values)
}
