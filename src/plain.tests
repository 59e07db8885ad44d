import ./samples { noise, terms_of }

fn written(terms: [Term]) -> List<u8> {
  var out = List<u8>()
  write(terms, edit out)
  out
}

fn read_back(bytes: [u8], count: Size) -> List<Term> {
  var reader = wire.Reader(bytes)
  terms = read(edit reader, count)
  expect reader.is_at_end()
  terms
}

test "both forms, worked by hand" {
  expect written([]) == []
  expect written(terms_of([5, 6, 8, 7, 5])) == [2, 10, 0b10_11_01_00, 0b00]
  expect written(terms_of([0, 1000])) == [255, 0, 0xa0, 0x1f]
}

test "reading undoes writing" (terms: List<Term>) {
  expect read_back(written(terms), terms.size) == terms
  expect size(terms) == written(terms).size
}

test "every width, at the edges of a block" {
  for width in 0..=max_width {
    for count in [2, 127, 128, 129, 256] {
      span = (i128(1) << width) - 1

      // Few of these are near 0, where listing them would be shorter.
      terms = terms_of(List.filled_by(count, i => Int(Int.min_value() + span * (i % 127) / 126)))
      bytes = written(terms)
      if count > 2 { expect bytes[0] == width }
      expect read_back(bytes, count) == terms and size(terms) == bytes.size
    }
  }
}

// A round trip would still pass if the writer and the reader shared a mistake.
test "offsets match a version that goes bit by bit" (narrow: Width) {
  width = min(narrow, 62)
  values = noise(21, 1 << width)
  var expected = List.filled((values.size * width + 7) / 8, u8(0))
  for bit in 0..values.size * width {
    if (values[bit / width] >> (bit % width)) & 1 == 1 { expected[bit / 8] |= u8(1) << (bit % 8) }
  }

  var out = List<u8>()
  write_offsets(terms_of(values), 0, width, edit out)
  expect out == expected
}

test "an impossible block is refused" {
  expect read_back([65, 0], 1) fails :malformed
  expect read_back([8, 0, 1], 2) fails :truncated

  var past_the_largest: List<u8> = [1]
  wire.put_signed(edit past_the_largest, Int.max_value())
  expect read_back(past_the_largest + [1], 1) fails :malformed
}
