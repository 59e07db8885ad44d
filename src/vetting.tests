import ./rule { Rule }
import ./samples { listed, noise, squares, terms_of, under, with_n }

fn under_differences(order: Int, values: [Int]) -> Stretch {
  under(Rule { pattern: :differences(order) }, values[..order], terms_of(values))
}

test "a rule is checked against the table's own terms" {
  var values = squares(40)
  values[20] = 7
  expect vet([under_differences(3, squares(40))], terms_of(values))
    == [under_differences(3, values)]
}

test "a rule that's no shorter is stored plain, in the table or in a strand" {
  good = under_differences(3, squares(40))
  irregular = noise(40, 1000)
  bad = under_differences(1, irregular)
  expect vet([good, bad], terms_of(squares(40) + irregular)) == [good, listed(irregular)]

  woven = Stretch.interleaved(80, [[good], [bad]])
  expect vet([woven], stretch.expand([woven])) == [:interleaved(80, [[good], [listed(irregular)]])]
}

test "a cut or a weave that's no shorter is undone" {
  halves: List<Strand> = [[listed([1, 3])], [listed([2, 4])]]
  proposals: List<Stretch> =
    each([listed([1, 2]), listed([3, 4])], [Stretch.interleaved(4, halves)])
  expect vet(proposals, terms_of([1, 2, 3, 4])) == [listed([1, 2, 3, 4])]
}

// The squares from `from` squared on, with wrong terms at these positions.
fn spoiled(from: Size, count: Size, wrong: [Size]) -> List<Int> {
  List.filled_by(count, i => if wrong.has(from + i) { -1 } else { (from + i) * (from + i) })
}

fn as_squares(from: Size, count: Size, wrong: [Size]) -> Stretch {
  under(
    Rule { pattern: :differences(3) },
    spoiled(from, 3, []),
    terms_of(spoiled(from, count, wrong)),
  )
}

fn vetted(proposals: [Stretch], leeway: Leeway = :last_term) -> List<Stretch> {
  vet(proposals, stretch.expand(proposals), leeway)
}

test "a run of wrong terms is cut off an edge, and the misprints next to it stay" {
  wrong: List<Size> = [0, 1, 3, 56, 58, 59]
  whole = as_squares(0, 60, wrong)
  expect vetted([whole], :no_edge) == [listed([-1, -1]), as_squares(2, 56, wrong), listed([-1, -1])]
  expect vetted([whole], :last_term) == [listed([-1, -1]), as_squares(2, 58, wrong)]
  expect vetted([whole], :any_edge) == [whole]
}

test "terms that are cut off join each other, and plain numbers that they're shorter with" {
  expect vetted([as_squares(0, 40, [39]), as_squares(0, 40, [0])])
    == [as_squares(0, 39, []), listed([-1, -1]), as_squares(1, 39, [])]

  both_ends = as_squares(0, 40, [0, 39])
  expect vetted([listed([7]), both_ends, listed([8])])
    == [listed([7, -1]), as_squares(1, 38, []), listed([-1, 8])]

  zeros = listed([0; 100])
  expect vetted([zeros, both_ends, zeros])
    == [zeros, listed([-1]), as_squares(1, 38, []), listed([-1]), zeros]
}

test "a rule that has too few terms left after the cut is stored plain" {
  wrong: List<Size> = each([0], [0, 1, 2])
  short = as_squares(0, each(3, 4, 6), wrong)
  expect vetted([short]) == [:plain(stretch.expand([short]))]
}

test "a strand ends with a misprint only if that's the table's last term" {
  (kept, cut): (Strand, Strand) = ([as_squares(0, 40, [39])], [as_squares(0, 39, []), listed([-1])])
  woven = Stretch.interleaved(80, [kept, kept])
  expect vetted([woven]) == [:interleaved(80, [cut, kept])]
  expect vetted([woven, listed([7])]) == [:interleaved(80, [cut, cut]), listed([7])]

  shorter: Strand = [as_squares(0, 39, [])]
  expect vetted([:interleaved(79, [kept, shorter])]) == [:interleaved(79, [kept, shorter])]
}

test "n is counted afresh when an edge is cut, and a term that's only multiplied by 0 is cut too" {
  derangements = with_n([[0, 1], [1, -1], [1, -1]])
  terms = derangements.generate(terms_of([1, 0]), 40)
  expected = under(derangements, [1, 0], terms)

  // The heading is either the rule's own first term, or a misprint in its place.
  early = with_n([[0, 1], [1, -2], [1, -2]])
  headed = terms_of([2027]) + early.generate(terms_of([0, 1]), 41)[1..]
  expect vetted([under(early, [each(2027, 5), 1], headed)]) == [listed([2027]), expected]

  spoiled = terms_of([7]) + terms[1..]
  expect vetted([under(derangements, [1, 0], spoiled)])
    == [listed([7]), under(with_n([[0, 1], [1, 0], [1, 0]]), [0, 1], terms[1..])]
}
