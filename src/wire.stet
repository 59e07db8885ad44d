// The smallest parts of a packed file: counts, terms and runs of bytes.
//
//   count   an unsigned LEB128 number
//   signed  a zigzag LEB128 number
//   bytes   a count, and then that many bytes
//   term    a LEB128 number. If it's even, half of it is the term's zigzag code. If it's odd, half
//           of it is how many bytes follow, which hold the term in two's complement.
import big
import leb128
import ./term { Term }

pub table Damage | message: LogLine {
  not_packed     | "it isn't a packed table"
  bad_checksum   | "it's damaged: the checksum doesn't match"
  truncated      | "it's damaged: it ends too soon"
  malformed      | "it's damaged: it holds something that the format doesn't allow"
}

// No list can be longer than this.
pub const max_count = 1 << 48

pub fn put_count(edit out: List<u8>, count: Size) { leb128.put(edit out, u64(count)) }

pub fn put_signed(edit out: List<u8>, value: Int) { leb128.put_zigzag(edit out, value) }

pub fn put_bytes(edit out: List<u8>, bytes: [u8]) {
  put_count(edit out, bytes.size)
  out.extend(bytes)
}

pub fn put_term(edit out: List<u8>, term: Term) {
  if short_code(term) is some(code) {
    leb128.put(edit out, code)
  } else {
    bytes = term.to_big().signed_bytes()
    leb128.put(edit out, u64(bytes.size) * 2 + 1)
    out.extend(bytes)
  }
}

pub fn count_size(count: Size) -> Size { unsigned_size(u64(count)) }

pub fn signed_size(value: Int) -> Size { unsigned_size(leb128.zigzag(value)) }

fn unsigned_size(number: u64) -> Size { (number | 1).bit_width().ceil_div(7) }

// Returns how many bytes `put_term` writes.
pub fn term_size(term: Term) -> Size {
  if short_code(term) is some(code) { return unsigned_size(code) }
  var out = List<u8>()
  put_term(edit out, term)
  out.size
}

fn short_code(term: Term) -> u64? {
  :small(value) = term else return none
  leb128.zigzag(value).checked_mul(2)
}

pub type Reader { input: [u8], at: Size = 0 } where at <= input.size

pub fn Reader.new(input: [u8]) -> Reader { Reader { input } }

pub fn Reader.is_at_end(self) -> Bool { @at == @input.size }

pub fn Reader.raw(edit self, size: Size) -> [u8] {
  bytes = @input.slice(@at, @at + size) else fail Damage.truncated
  @at += size
  bytes
}

pub fn Reader.byte(edit self) -> u8 { @raw(1)[0] }

pub fn Reader.count(edit self) -> Size { to_count(@unsigned()) }

pub fn Reader.signed(edit self) -> Int { leb128.from_zigzag(@unsigned()) }

pub fn Reader.bytes(edit self) -> [u8] {
  size = @count()
  @raw(size)
}

pub fn Reader.term(edit self) -> Term {
  code = @unsigned()
  if code % 2 == 0 { return :small(leb128.from_zigzag(code / 2)) }
  term.from_big(big.Integer.from_signed_bytes(@raw(to_count(code / 2))))
}

fn Reader.unsigned(edit self) -> u64 {
  var at: Int = @at
  number = leb128.read(@input, edit at) else {
    fail if @input.size - @at < leb128.max_size { Damage.truncated } else { Damage.malformed }
  }

  @at = at
  number
}

fn to_count(number: u64) -> Size {
  if number > max_count { fail Damage.malformed }
  Int(number)
}
