// Plain packed numbers, for terms that follow no rule. The reader has to know how many there are.
//
// They're written in blocks of 128, each in whichever of two forms is shorter:
//
//   a byte from 0 to 64  the block's least term follows as a signed number. Then comes each term's
//                        distance from it, in that many bits, lowest first, padded to a whole byte
//   the byte 255         each term follows by itself
import ./bits
import ./term { Term }
import ./wire { Damage }

const block_size = 128
const max_width = 64
const listed_marker = 255

type Width = Int where 0 <= it <= max_width
type Form = listed | offsets(base: Int, width: Width)

pub spec fn encoding(terms: [Term]) -> List<u8> {
  if terms.size == 0 { return [] }
  end = min(block_size, terms.size)
  block_bytes(terms[..end]) + encoding(terms[end..])
}

spec fn block_bytes(block: [Term]) -> List<u8> {
  match form_of(block) {
    :listed => [u8(listed_marker)] + block.flat_map(wire.term_bytes)
    :offsets(base, width) =>
      [u8(width)] + wire.signed_bytes(base) + bits.packed(offsets_of(block, base), width)
  }
}

spec fn form_of(block: [Term]) -> Form {
  opaque

  if block.any(term => term is :large(_)) { return :listed }
  base = least_of(block)
  width = distance(base, greatest_of(block)).bit_width()
  packed_size = wire.signed_bytes(base).size + (block.size * width + 7) / 8
  if packed_size < block.flat_map(wire.term_bytes).size { :offsets(base, width) } else { :listed }
}

spec fn least_of(block: [Term]) -> Int {
  claim Int.min_value() <= result <= Int.max_value()
  claim every term in block { term is :large(_) or result <= term.value() }

  last = block.last() else return Int.max_value()
  before = least_of(block[..block.size - 1])
  if last is :small(value) { min(before, value) } else { before }
}

spec fn greatest_of(block: [Term]) -> Int {
  claim Int.min_value() <= result <= Int.max_value()
  claim every term in block { term is :large(_) or result >= term.value() }

  last = block.last() else return Int.min_value()
  before = greatest_of(block[..block.size - 1])
  if last is :small(value) { max(before, value) } else { before }
}

spec fn offsets_of(block: [Term], base: Int) -> List<u64> {
  block.map(term => u64.wrap(term.value() - base))
}

// Whether each term's distance from the base can be written in that many bits.
spec fn suits(block: [Term], base: Int, width: Int) -> Bool {
  every term in block {
    term is :small(value) and base <= value and bits.fits(u64.wrap(value - base), width)
  }
}

proof fn form_suits(block: [Term]) {
  claim if form_of(block) is :offsets(base, width) { suits(block, base, width) }
}

pub fn write(terms: [Term], edit out: List<u8>) {
  claim out == old out + encoding(terms)

  var rest = terms
  while not rest.is_empty() {
    block = rest.first_items(block_size)
    write_block(block, edit out)
    rest = rest[block.size..]
  }
}

fn write_block(block: [Term], edit out: List<u8>) {
  claim out == old out + block_bytes(block)

  proof form_suits(block)
  match shorter_form(block).0 {
    :listed => {
      out.push(listed_marker)
      for term in block { wire.put_term(edit out, term) }
    }
    :offsets(base, width) => {
      out.push(u8(width))
      wire.put_signed(edit out, base)
      write_offsets(block, base, width, edit out)
    }
  }
}

pub fn size(terms: [Term]) -> Size {
  claim result == encoding(terms).size

  var total = 0, rest = terms
  while not rest.is_empty() {
    invariant total + encoding(rest).size == encoding(terms).size

    block = rest.first_items(block_size)
    total += 1 + shorter_form(block).1
    rest = rest[block.size..]
  }

  total
}

pub fn read(edit reader: wire.Reader, count: Size) -> List<Term> {
  claim if succeeds { result.size == count }
  claim every written: List<Term> {
    if written.size == count and (old reader.rest()).starts_with(encoding(written)) {
      succeeds and result == written and old reader.rest() == encoding(written) + reader.rest()
    }
  }

  var terms = List<Term>()
  while terms.size < count {
    invariant every written: List<Term> {
      if written.size == count and (old reader.rest()).starts_with(encoding(written)) {
        terms == written[..terms.size]
          and reader.rest()
            == encoding(written[terms.size..]) + (old reader.rest())[encoding(written).size..]
      }
    }

    in_block = min(block_size, count - terms.size)
    read_block(edit reader, in_block, edit terms)
  }

  terms
}

fn read_block(edit reader: wire.Reader, count: Size, edit terms: List<Term>) {
  require count <= block_size
  claim if succeeds { terms.size == old terms.size + count }
  claim every block: List<Term> {
    if block.size == count and (old reader.rest()).starts_with(block_bytes(block)) {
      succeeds
        and terms == old terms + block
        and old reader.rest() == block_bytes(block) + reader.rest()
    }
  } by {
    form_suits(block)
  }

  marker = reader.byte()
  if marker == listed_marker {
    read_listed(edit reader, count, edit terms)
  } else {
    width = Width.of(marker) else fail Damage.malformed
    base = reader.signed()
    read_offsets(reader.raw(offsets_size(count, width)), count, base, width, edit terms)
  }
}

fn read_listed(edit reader: wire.Reader, count: Size, edit terms: List<Term>) {
  claim if succeeds { terms.size == old terms.size + count }
  claim every block: List<Term> {
    if block.size == count and (old reader.rest()).starts_with(block.flat_map(wire.term_bytes)) {
      succeeds
        and terms == old terms + block
        and old reader.rest() == block.flat_map(wire.term_bytes) + reader.rest()
    }
  }

  for i in 0..count {
    invariant terms.size == old terms.size + i
    invariant every block: List<Term> {
      if block.size == count and (old reader.rest()).starts_with(block.flat_map(wire.term_bytes)) {
        terms == old terms + block[..i]
          and old reader.rest() == block[..i].flat_map(wire.term_bytes) + reader.rest()
      }
    }

    terms.push(reader.term())
  }
}

// Returns a block's form, and how many bytes follow its marker in that form.
fn shorter_form(block: [Term]) -> (Form, Int) {
  claim result.0 == form_of(block) and 1 + result.1 == block_bytes(block).size

  var least = Int.max_value(), greatest = Int.min_value(), listed_size = 0, has_large = false
  for i, term in block {
    invariant least == least_of(block[..i]) and greatest == greatest_of(block[..i])
    invariant listed_size == block[..i].flat_map(wire.term_bytes).size
    invariant has_large == block[..i].any(earlier => earlier is :large(_))

    listed_size += wire.term_size(term)
    if term is :small(value) {
      least = min(least, value)
      greatest = max(greatest, value)
    } else {
      has_large = true
    }
  }

  if has_large { return (:listed, listed_size) }
  width = distance(least, greatest).bit_width()
  packed_size = wire.signed_size(least) + offsets_size(block.size, width)
  if packed_size < listed_size {
    (:offsets(least, width), packed_size)
  } else {
    (:listed, listed_size)
  }
}

// The distance between two Ints may not fit in an Int, but it does in a u64.
fn distance(low: Int, high: Int) -> u64 {
  claim if low <= high { result == high - low }

  u64.wrap(high) -% u64.wrap(low)
}

fn offsets_size(count: Size, width: Width) -> Size { (count * width + 7) / 8 }

// Collects bits in a word, and writes it out each time that it's full.
fn write_offsets(block: [Term], base: Int, width: Width, edit out: List<u8>) {
  proved require suits(block, base, width)
  spec packed = bits.packed(offsets_of(block, base), width)
  claim out == old out + packed

  var word = u64(0), used = 0
  spec var done = 0
  for i, term in block {
    invariant 0 <= used < 64 and 0 <= done <= packed.size and 8 * done + used == i * width
    invariant out == old out + packed[..done] and bits.is_field(word, packed, 8 * done, used)

    :small(value) = term else panic("a block with a large term is always listed")
    offset = distance(base, value)
    proof bits.packed_has_fields(offsets_of(block, base), width, i)
    proof bits.fields_join(word, offset, packed, 8 * done, used, width)
    word |= offset <<% used
    if used + width >= 64 {
      proof bits.word_is_bytes(word, packed, done)
      out.put_le64(word)
      word = if used == 0 { 0 } else { offset >> (64 - used) }
      spec done += 8
    }

    used = (used + width) % 64
  }

  proof bits.padding_is_zero(offsets_of(block, base), width)
  for k in 0..used.ceil_div(8) {
    proof bits.field_has_byte(word, packed, done, k)
    out.push(u8.wrap(word >> (8 * k)))
  }
}

fn read_offsets(packed: [u8], count: Size, base: Int, width: Width, edit terms: List<Term>) {
  require count <= block_size, packed.size <= block_size * max_width / 8
  claim if succeeds { terms.size == old terms.size + count }
  claim every block: List<Term> {
    if is_packing(packed, block, count, base, width) { succeeds and terms == old terms + block }
  }

  // An offset can touch nine bytes, and the spare ones let the last be read like any other.
  var padded = [u8(0); block_size * max_width / 8 + 9]
  padded[..packed.size].copy_from(packed)
  prove every at in 0..8 * padded.size + 64 { bits.bit(padded, at) == bits.bit(packed, at) }
  for i in 0..count {
    invariant every block: List<Term> {
      if is_packing(packed, block, count, base, width) { terms == old terms + block[..i] }
    }

    offset = field_at(padded, i * width, width)
    prove every block: List<Term> {
      if is_packing(packed, block, count, base, width) { block[i].value() == base + offset }
    } by {
      bits.packed_has_fields(offsets_of(block, base), width, i)
      bits.field_is_unique(offset, offsets_of(block, base)[i], packed, i * width, width)
    }

    terms.push(:small(Int.of(i128(base) + offset) else fail Damage.malformed))
  }
}

spec fn is_packing(packed: [u8], block: [Term], count: Int, base: Int, width: Width) -> Bool {
  block.size == count
    and suits(block, base, width)
    and packed == bits.packed(offsets_of(block, base), width)
}

// Returns the `width` bits from bit number `start` on.
inline fn field_at(bytes: [u8], start: Size, width: Width) -> u64 {
  require start / 8 + 9 <= bytes.size
  claim bits.is_field(result, bytes, start, width)

  at = start / 8
  shift = start % 8
  proof bits.field_shifts(bytes.load_le64(at), bytes, 8 * at, 64, shift)
  var word = bytes.load_le64(at) >> shift
  if shift > 0 {
    proof bits.fields_join(word, bytes[at + 8], bytes, start, 64 - shift, 8)
    word |= u64(bytes[at + 8]) <<% (64 - shift)
  }

  mask = if width == 64 { u64.max_value() } else { (u64(1) << width) - 1 }
  word & mask
}
