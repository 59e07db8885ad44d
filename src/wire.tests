fn written(term: Term) -> List<u8> {
  var out = List<u8>()
  put_term(edit out, term)
  out
}

test "terms, worked by hand" {
  expect written(:small(0)) == [0] and written(:small(-1)) == [2] and written(:small(1)) == [4]
  expect written(:small(32)) == [0x80, 1]
  expect written(:small(1 << 62)) == [17, 0x40, 0, 0, 0, 0, 0, 0, 0]
}

test "what's written is read back" (count: u32, signed: Int, bytes: List<u8>, value: Term) {
  var out = List<u8>()
  put_count(edit out, count)
  put_signed(edit out, signed)
  put_bytes(edit out, bytes)
  put_term(edit out, value)
  var reader = Reader(out)
  expect reader.count() == count
  expect reader.signed() == signed
  expect reader.bytes() == bytes
  expect reader.term() == value
  expect reader.is_at_end()
  expect term_size(value) == written(value).size
}

test "a term that's cut short is refused" {
  bytes = written(:small(each(1 << 40, Int.max_value())))
  for size in 0..bytes.size {
    var reader = Reader(bytes[..size])
    expect reader.term() fails :truncated
  }
}

test "a count that no list could have is refused" {
  var out = List<u8>()
  put_count(edit out, max_count + 1)
  var reader = Reader(out)
  expect reader.count() fails :malformed
}
