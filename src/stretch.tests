import ./samples { listed, terms_of }

fn read_back(stretches: [Stretch]) -> List<Term> {
  var out = List<u8>()
  write_all(stretches, edit out)
  expect out.size == 1 + total_size(stretches)
  var reader = wire.Reader(out)
  expand(read_all(edit reader))
}

test "strands take turns, and the last round may be short" {
  strands: List<Strand> = [[listed([1, 4]), listed([7])], [listed([2, 5])], [listed([3, 6])]]
  expect read_back([listed([0]), :interleaved(7, strands)]) == terms_of([0, 1, 2, 3, 4, 5, 6, 7])
}

test "strands that are too few, the wrong length or interleaved themselves are refused" {
  pair = Stretch.interleaved(2, [[listed([1])], [listed([2])]])
  expect read_back([:interleaved(1, [[listed([1])]])]) fails :malformed
  expect read_back([:interleaved(3, [[listed([1])], [listed([2, 3])]])]) fails :malformed
  expect read_back([:interleaved(3, [[pair], [listed([3])]])]) fails :malformed
}

test "an empty stretch is refused" { expect read_back([listed([])]) fails :malformed }
