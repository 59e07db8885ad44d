import ./samples { cubes, noise, terms_of }
import ./strides

// Stores a cycle of 100 terms as two interleaved periods, as the search sometimes does.
fn as_two_periods(terms: [Term]) -> Stretch {
  strands = List.filled_by(2, first => {
    strand = strides.strand(terms, first, 2)
    List.filled(1, Stretch.ruled(ruled.fit(Rule { pattern: :period(50) }, strand[..50], strand)))
  })

  :interleaved(terms.size, strands)
}

test "copies that were taken for interleaved periods get their own rule" {
  terms = terms_of(cubes(100))
  expect review([as_two_periods(terms.repeat(4))], :whole(1)) == search.plan(terms).repeat(4)
}

test "interleaved periods stay where they're the shorter" {
  woven = as_two_periods(terms_of(noise(100, 1 << 30).repeat(4)))
  expect review([woven], :whole(1)) == [woven]
}
