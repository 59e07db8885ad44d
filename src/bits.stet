// Describes bytes as a row of bits, lowest first, for the proofs in plain.stet. None of this runs.

// There are zeros past the end.
pub spec fn bit(bytes: [u8], at: Int) -> Bool {
  0 <= at < 8 * bytes.size and has_bit(bytes[at / 8], at % 8)
}

// Whether the word has the `count` bits from `at` on, and nothing above them.
pub spec fn is_field(word: u64, bytes: [u8], at: Int, count: Int) -> Bool {
  every i in 0..64 { has_bit(word, i) == (i < count and bit(bytes, at + i)) }
}

pub spec fn fits(number: u64, width: Int) -> Bool {
  every i in 0..64 { i < width or not has_bit(number, i) }
}

// The numbers in `width` bits each, padded with zeros to a whole byte.
pub spec fn packed(numbers: [u64], width: Int) -> List<u8> {
  require width >= 0
  claim result.size == (numbers.size * width + 7) / 8

  row = bits_of(numbers, width)
  range_list(0, (row.size + 7) / 8).map(at => byte_from(row, 8 * at))
}

spec fn bits_of(numbers: [u64], width: Int) -> List<Bool> {
  require width >= 0
  claim result.size == numbers.size * width

  last = numbers.last() else return []
  bits_of(numbers[..numbers.size - 1], width) + range_list(0, width).map(i => has_bit(last, i))
}

spec fn is_set(row: [Bool], at: Int) -> Bool { 0 <= at < row.size and row[at] }

spec fn byte_from(row: [Bool], at: Int) -> u8 {
  flag(is_set(row, at), 1)
    | flag(is_set(row, at + 1), 2)
    | flag(is_set(row, at + 2), 4)
    | flag(is_set(row, at + 3), 8)
    | flag(is_set(row, at + 4), 16)
    | flag(is_set(row, at + 5), 32)
    | flag(is_set(row, at + 6), 64)
    | flag(is_set(row, at + 7), 128)
}

spec fn flag(is_on: Bool, value: u8) -> u8 {
  if is_on { value } else { 0 }
}

pub proof fn packed_has_fields(numbers: [u64], width: Int, i: Int) {
  require 0 <= width <= 64, 0 <= i < numbers.size, fits(numbers[i], width)
  claim is_field(numbers[i], packed(numbers, width), i * width, width)

  prove every j in 0..width {
    bit(packed(numbers, width), i * width + j) == has_bit(numbers[i], j)
  } by {
    packed_has_row(numbers, width, i * width + j)
    row_has_number(numbers, width, i, j)
  }
}

pub proof fn padding_is_zero(numbers: [u64], width: Int) {
  require width >= 0
  claim every at in numbers.size * width..numbers.size * width + 64 {
    not bit(packed(numbers, width), at)
  }
}

proof fn packed_has_row(numbers: [u64], width: Int, at: Int) {
  require width >= 0, at >= 0
  claim bit(packed(numbers, width), at) == is_set(bits_of(numbers, width), at)

  byte_has_row(bits_of(numbers, width), 8 * (at / 8), at % 8)
}

proof fn byte_has_row(row: [Bool], at: Int, i: Int) {
  require 0 <= i < 8
  claim has_bit(byte_from(row, at), i) == is_set(row, at + i)
}

proof fn row_has_number(numbers: [u64], width: Int, i: Int, j: Int) {
  require 0 <= i < numbers.size, 0 <= j < width
  claim is_set(bits_of(numbers, width), i * width + j) == has_bit(numbers[i], j)

  if i < numbers.size - 1 { row_has_number(numbers[..numbers.size - 1], width, i, j) }
}

pub proof fn field_is_unique(a: u64, b: u64, bytes: [u8], at: Int, count: Int) {
  require is_field(a, bytes, at, count), is_field(b, bytes, at, count)
  claim a == b
}

proof fn same_bits(a: u64, b: u64) {
  claim if every i in 0..64 { has_bit(a, i) == has_bit(b, i) } { a == b } by bits
}

// Two fields in a row make a longer one, as far as a word has room.
pub proof fn fields_join(low: u64, high: u64, bytes: [u8], at: Int, used: Int, count: Int) {
  require 0 <= used < 64, is_field(low, bytes, at, used), is_field(high, bytes, at + used, count)
  require count >= 0
  claim is_field(low | high <<% used, bytes, at, used + count)
}

pub proof fn field_shifts(word: u64, bytes: [u8], at: Int, count: Int, shift: Int) {
  require 0 <= shift < 64, count <= 64, is_field(word, bytes, at, count)
  claim is_field(word >> shift, bytes, at + shift, count - shift)
}

pub proof fn byte_is_field(bytes: [u8], at: Int) {
  require 0 <= at < bytes.size
  claim is_field(bytes[at], bytes, 8 * at, 8)
}

// A field that starts on a byte's edge has those bytes.
pub proof fn field_has_byte(word: u64, bytes: [u8], at: Int, k: Int) {
  require 0 <= at, 0 <= k < 8, at + k < bytes.size, is_field(word, bytes, 8 * at, 64)
  claim u8.wrap(word >> (8 * k)) == bytes[at + k]

  prove every i in 0..64 {
    has_bit(u8.wrap(word >> (8 * k)), i) == has_bit(bytes[at + k], i)
  } by {
    byte_bit(word, k, i)
    byte_is_field(bytes, at + k)
  }

  same_bits(u8.wrap(word >> (8 * k)), bytes[at + k])
}

pub proof fn word_is_bytes(word: u64, bytes: [u8], at: Int) {
  require 0 <= at, at + 8 <= bytes.size, is_field(word, bytes, 8 * at, 64)
  claim bytes.load_le64(at) == word

  load_is_field(bytes, at)
}

proof fn byte_bit(word: u64, k: Int, i: Int) {
  require 0 <= k < 8, 0 <= i < 64
  claim has_bit(u8.wrap(word >> (8 * k)), i) == (i < 8 and has_bit(word, 8 * k + i)) by bits
}

pub proof fn load_is_field(bytes: [u8], at: Int) {
  require 0 <= at, at + 8 <= bytes.size
  claim is_field(bytes.load_le64(at), bytes, 8 * at, 64)
}
