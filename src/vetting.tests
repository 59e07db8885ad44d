import ./rule { Rule }
import ./samples { noise, squares, terms_of }

fn listed(values: [Int]) -> Stretch { :plain(terms_of(values)) }

fn under_differences(order: Int, values: [Int]) -> Stretch {
  terms = terms_of(values)
  :ruled(ruled.fit(Rule { pattern: :differences(order) }, terms[..order], terms))
}

test "a rule is checked against the table's own terms" {
  var values = squares(40)
  values[20] = 7
  expect vet([under_differences(3, squares(40))], terms_of(values))
    == [under_differences(3, values)]
}

test "a rule that's no shorter is stored plain, in the table or in a strand" {
  good = under_differences(3, squares(40))
  irregular = noise(40, 1000)
  bad = under_differences(1, irregular)
  expect vet([good, bad], terms_of(squares(40) + irregular)) == [good, listed(irregular)]

  woven = Stretch.interleaved(80, [[good], [bad]])
  expect vet([woven], stretch.expand([woven])) == [:interleaved(80, [[good], [listed(irregular)]])]
}

test "a cut or a weave that's no shorter is undone" {
  halves: List<Strand> = [[listed([1, 3])], [listed([2, 4])]]
  proposals: List<Stretch> =
    each([listed([1, 2]), listed([3, 4])], [Stretch.interleaved(4, halves)])
  expect vet(proposals, terms_of([1, 2, 3, 4])) == [listed([1, 2, 3, 4])]
}
