// Plain packed numbers, for terms that follow no rule. The reader has to know how many there are.
//
// They're written in blocks of 128, each in whichever of two forms is shorter:
//
//   a byte from 0 to 64  the block's least term follows as a signed number. Then comes each term's
//                        distance from it, in that many bits, lowest first, padded to a whole byte
//   the byte 255         each term follows by itself
import ./term { Term }
import ./wire { Damage }

const block_size = 128
const max_width = 64
const listed_marker = 255

type Width = Int where 0 <= it <= max_width
type Form = listed | offsets(base: Int, width: Width)

pub fn write(terms: [Term], edit out: List<u8>) {
  for block in terms.chunks(block_size) {
    match shorter_form(block).0 {
      :listed => {
        out.push(listed_marker)
        for term in block { wire.put_term(edit out, term) }
      }
      :offsets(base, width) => {
        out.push(u8(width))
        wire.put_signed(edit out, base)
        write_offsets(block, base, width, edit out)
      }
    }
  }
}

// Returns how many bytes `write` writes.
pub fn size(terms: [Term]) -> Size {
  var total = 0
  for block in terms.chunks(block_size) { total += 1 + shorter_form(block).1 }
  total
}

pub fn read(edit reader: wire.Reader, count: Size) -> List<Term> {
  var terms = List<Term>()
  while terms.size < count {
    in_block = min(block_size, count - terms.size)
    marker = reader.byte()
    if marker == listed_marker {
      for _ in 0..in_block { terms.push(reader.term()) }
    } else {
      width = Width.of(marker) else fail Damage.malformed
      base = reader.signed()
      read_offsets(reader.raw(offsets_size(in_block, width)), in_block, base, width, edit terms)
    }
  }

  terms
}

// Returns a block's form, and how many bytes follow its marker in that form.
fn shorter_form(block: [Term]) -> (Form, Int) {
  var least = Int.max_value(), greatest = Int.min_value(), listed_size = 0, has_large = false
  for term in block {
    listed_size += wire.term_size(term)
    if term is :small(value) {
      least = min(least, value)
      greatest = max(greatest, value)
    } else {
      has_large = true
    }
  }

  if has_large { return (:listed, listed_size) }
  width = distance(least, greatest).bit_width()
  packed_size = wire.signed_size(least) + offsets_size(block.size, width)
  if packed_size < listed_size {
    (:offsets(least, width), packed_size)
  } else {
    (:listed, listed_size)
  }
}

// The distance between two Ints may not fit in an Int, but it does in a u64.
fn distance(low: Int, high: Int) -> u64 {
  claim if low <= high { result == high - low }

  u64.wrap(high) -% u64.wrap(low)
}

fn offsets_size(count: Size, width: Width) -> Size { (count * width + 7) / 8 }

// Collects bits in a word, and writes it out each time that it's full.
fn write_offsets(block: [Term], base: Int, width: Width, edit out: List<u8>) {
  var word = u64(0), used = 0
  for term in block {
    :small(value) = term else panic("a block with a large term is always listed")
    offset = distance(base, value)
    word |= offset <<% used
    if used + width >= 64 {
      out.put_le64(word)
      word = if used == 0 { 0 } else { offset >> (64 - used) }
    }

    used = (used + width) % 64
  }

  for shift in 0..used by 8 { out.push(u8.wrap(word >> shift)) }
}

fn read_offsets(packed: [u8], count: Size, base: Int, width: Width, edit terms: List<Term>) {
  require count <= block_size, packed.size <= block_size * max_width / 8

  // An offset can touch nine bytes, and the spare ones let the last be read like any other.
  var padded = [u8(0); block_size * max_width / 8 + 9]
  padded[..packed.size].copy_from(packed)
  mask = if width == 64 { u64.max_value() } else { (u64(1) << width) - 1 }
  for i in 0..count {
    at = i * width / 8
    shift = i * width % 8
    var bits = padded.load_le64(at) >> shift
    if shift > 0 { bits |= u64(padded[at + 8]) <<% (64 - shift) }
    terms.push(:small(Int.of(i128(base) + (bits & mask)) else fail Damage.malformed))
  }
}
