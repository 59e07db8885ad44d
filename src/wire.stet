// The smallest parts of a packed file: counts, terms and runs of bytes.
//
//   count   an unsigned LEB128 number
//   signed  a zigzag LEB128 number
//   bytes   a count, and then that many bytes
//   term    a LEB128 number. If it's even, half of it is the term's zigzag code. If it's odd, half
//           of it is how many bytes follow, which hold the term in two's complement.
//
// Here and in the format's other modules, each part has a spec function that gives its bytes. Its
// writer claims to append those. Its reader claims that if they come next, it returns the same
// value and moves past them.
import leb128
import ./term { Term }
import ./twos_complement

pub table Damage | message: LogLine {
  not_packed     | "it isn't a packed table"
  bad_checksum   | "it's damaged: the checksum doesn't match"
  truncated      | "it's damaged: it ends too soon"
  malformed      | "it's damaged: it holds something that the format doesn't allow"
  missing_term   | "it's damaged: a rule fails to give a term that it covers"
}

// No list can be longer than this.
pub const max_count = 1 << 48

pub spec fn count_bytes(count: Int) -> List<u8> { leb128.encoding(max(count, 0)) }

pub spec fn signed_bytes(value: Int) -> List<u8> { count_bytes(zigzag(value)) }

pub spec fn run_bytes(bytes: [u8]) -> List<u8> { count_bytes(bytes.size) + bytes }

pub spec fn term_bytes(term: Term) -> List<u8> {
  code = 2 * zigzag(term.value())
  if code <= u64.max_value() { return count_bytes(code) }
  bytes = twos_complement.encoding(term.value())
  count_bytes(2 * bytes.size + 1) + bytes
}

spec fn zigzag(value: Int) -> Int {
  if value < 0 { -2 * value - 1 } else { 2 * value }
}

pub fn put_count(edit out: List<u8>, count: Size) {
  claim out == old out + count_bytes(count)

  leb128.put(edit out, u64(count))
}

pub fn put_signed(edit out: List<u8>, value: Int) {
  claim out == old out + signed_bytes(value)

  leb128.put(edit out, signed_code(value))
}

pub fn put_bytes(edit out: List<u8>, bytes: [u8]) {
  claim out == old out + run_bytes(bytes)

  put_count(edit out, bytes.size)
  out.extend(bytes)
}

pub fn put_term(edit out: List<u8>, term: Term) {
  claim out == old out + term_bytes(term)

  if short_code(term) is some(code) {
    leb128.put(edit out, code)
  } else {
    bytes = twos_complement.encode(term.to_big())
    leb128.put(edit out, u64(bytes.size) * 2 + 1)
    out.extend(bytes)
  }
}

pub fn count_size(count: Size) -> Size {
  claim result == count_bytes(count).size

  unsigned_size(u64(count))
}

pub fn signed_size(value: Int) -> Size {
  claim result == signed_bytes(value).size

  unsigned_size(signed_code(value))
}

fn unsigned_size(number: u64) -> Size {
  claim result == count_bytes(number).size by { unfold leb128.encoding(number) 10 }

  (number | 1).bit_width().ceil_div(7)
}

pub fn term_size(term: Term) -> Size {
  claim result == term_bytes(term).size

  if short_code(term) is some(code) { return unsigned_size(code) }
  var out = List<u8>()
  put_term(edit out, term)
  out.size
}

fn signed_code(value: Int) -> u64 {
  claim result == zigzag(value)

  leb128.zigzag(value)
}

fn from_signed_code(code: u64) -> Int {
  claim zigzag(result) == code

  leb128.from_zigzag(code)
}

fn short_code(term: Term) -> u64? {
  claim (result is not none) == (2 * zigzag(term.value()) <= u64.max_value())
  claim if result is some(code) { code == 2 * zigzag(term.value()) }

  :small(value) = term else return none
  signed_code(value).checked_mul(2)
}

pub type Reader { input: [u8], at: Size = 0 } where at <= input.size

// The bytes that are still to be read.
pub spec fn Reader.rest(self) -> [u8] { @input[@at..] }

pub fn Reader.new(input: [u8]) -> Reader {
  claim result.rest() == input

  Reader { input }
}

pub fn Reader.is_at_end(self) -> Bool {
  claim result == (@rest().size == 0)

  @at == @input.size
}

pub fn Reader.raw(edit self, size: Size) -> [u8] {
  claim succeeds == (size <= old @rest().size)
  claim if succeeds { result.size == size and old @rest() == result + @rest() }

  bytes = @input.slice(@at, @at + size) else fail Damage.truncated
  @at += size
  bytes
}

pub fn Reader.byte(edit self) -> u8 {
  claim succeeds == (old @rest().size > 0)
  claim if succeeds { old @rest() == [result] + @rest() }

  @raw(1)[0]
}

pub fn Reader.count(edit self) -> Size {
  claim every count: Size {
    if count <= max_count and (old @rest()).starts_with(count_bytes(count)) {
      succeeds and result == count and old @rest() == count_bytes(count) + @rest()
    }
  }

  to_count(@unsigned())
}

pub fn Reader.signed(edit self) -> Int {
  claim every value: Int {
    if (old @rest()).starts_with(signed_bytes(value)) {
      succeeds and result == value and old @rest() == signed_bytes(value) + @rest()
    }
  }

  from_signed_code(@unsigned())
}

pub fn Reader.bytes(edit self) -> [u8] {
  claim every bytes: List<u8> {
    if (old @rest()).starts_with(run_bytes(bytes)) {
      succeeds and result == bytes and old @rest() == run_bytes(bytes) + @rest()
    }
  }

  size = @count()
  @raw(size)
}

pub fn Reader.term(edit self) -> Term {
  claim every written: Term {
    if (old @rest()).starts_with(term_bytes(written)) {
      succeeds and result == written and old @rest() == term_bytes(written) + @rest()
    }
  }

  code = @unsigned()
  if code % 2 == 0 { return :small(from_signed_code(code / 2)) }
  bytes = @raw(to_count(code / 2))
  found = term.from_big(twos_complement.decode(bytes))

  prove every written: Term {
    if bytes == twos_complement.encoding(written.value()) { found == written }
  } by {
    twos_complement.reads_back(written.value())
    term.has_one_form(found, written)
  }

  found
}

fn Reader.unsigned(edit self) -> u64 {
  claim every number: u64 {
    if (old @rest()).starts_with(count_bytes(number)) {
      succeeds and result == number and old @rest() == count_bytes(number) + @rest()
    }
  }

  var at: Int = @at
  number = leb128.read(@input, edit at) else {
    fail if @input.size - @at < leb128.max_size { Damage.truncated } else { Damage.malformed }
  }

  @at = at
  number
}

fn to_count(number: u64) -> Size {
  if number > max_count { fail Damage.malformed }
  Int(number)
}
