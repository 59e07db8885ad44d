import ./samples { terms_of }

const straight_line = Rule { pattern: :differences(2) }

fn written(stretch: Ruled) -> List<u8> {
  var out = List<u8>()
  stretch.write(edit out)
  out
}

fn read_back(bytes: [u8], count: Size) -> Ruled {
  var reader = wire.Reader(bytes)
  read(edit reader, count)
}

test "misprints are recorded, even among the starting terms, and spoil nothing after them" {
  stretch = fit(straight_line, terms_of([1, 2]), terms_of([7, 2, 3, 9, 5, 6]))
  expect stretch.misprints
    == [Misprint { at: 0, given: :small(7) }, Misprint { at: 3, given: :small(9) }]
  expect stretch.corrected() == terms_of([1, 2, 3, 4, 5, 6])
  expect written(stretch) == [0, 2, 0, 255, 4, 8, 2, 0, 28, 2, 36]
}

test "any terms come back from under any rule" (any_rule: Rule, seed: Term, terms: List<Term>) {
  if any_rule.order() > terms.size { return }
  seeds = List.filled(any_rule.order(), seed)
  if any_rule.pattern is :varying(_) and any_rule.try_generate(seeds, terms.size) is none { return }
  stretch = fit(any_rule, seeds, terms)
  expect read_back(written(stretch), terms.size).expand() == terms
}

test "a misprint or a starting term that's past the end is refused" {
  bytes = written(fit(straight_line, terms_of([1, 2]), terms_of([1, 2, 3, 9])))
  expect read_back(bytes, each(3, 1)) fails :malformed
}
