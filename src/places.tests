import ./samples { squares, terms_of }

test "a term is held by the stretch that starts at it, or last before it" {
  stretches = [2, 1, 3].map(count => Stretch.plain(terms_of(squares(count))))
  expect starts(stretches) == [0, 2, 3]
  expect List.filled_by(6, at => holder_of(at, stretches))
    == [(0, 0), (0, 0), (1, 2), (2, 3), (2, 3), (2, 3)]
  expect from(2, stretches) == stretches[1..] and from(0, []) == []
}
