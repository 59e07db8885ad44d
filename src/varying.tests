import ./samples { factors, terms_of }

const catalan = factors([[1, 1], [4, -2]])

test "a term is the right-hand side, divided by the factor of a(n)" {
  expect catalan.next(5, terms_of([14]), none) == :small(42)
  expect catalan.next(5, terms_of([14]), 11) == :small(9)
  expect factors([[0, 1], [1, -1], [1, -1]]).next(5, terms_of([2, 9]), none) == :small(44)
}

test "there's no term where that factor is 0, or leaves a remainder" {
  expect catalan.next(-1, terms_of([each(0, 5)]), none) is none
  expect catalan.next(1008, terms_of([each(0, 5)]), 1009) is none
  expect catalan.next(3, terms_of([1]), none) is none
}

test "a factor may outgrow an Int" {
  steep = factors([[1, 0, 0, 0], [3, 0, 0, 0]])
  expect steep.next(1 << 40, terms_of([5]), each(none, some(1009))) == :small(15)
}
