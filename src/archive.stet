// A packed file, which holds these in order:
//
//   2 bytes     0xf1, and then 1, the format's version
//   stretches   the table's terms
//   bytes       the text before the first term
//   count       how many different separators there are, and then each one's bytes
//   stretches   which separator follows each term. That's a sequence too, and usually a regular one
//   4 bytes     the CRC-32 of all that's above, lowest byte first
import crc
import ./layout { Layout }
import ./search
import ./stretch { Stretch }
import ./term { Term }
import ./wire { Damage }

const signature: [u8; 2] = [0xf1, 1]
const checksum_size = 4

pub data Archive {
  terms: List<Stretch>,
  opening: List<u8>,
  separators: List<List<u8>>,
  choices: List<Stretch>,
}

pub fn pack(text: [u8]) -> List<u8> {
  claim unpacks_to(result, text)

  packed = describe(text).encode()
  if not unpacks_to(packed, text) { panic("the packed table doesn't unpack to the original") }
  packed
}

pub fn unpack(packed: [u8]) -> List<u8> {
  archive = decode(packed)
  var choices = List<Size>()
  for choice in stretch.expand(archive.choices) {
    :small(position) = choice else fail Damage.malformed
    if not (0 <= position < archive.separators.size) { fail Damage.malformed }
    choices.push(position)
  }

  terms = stretch.expand(archive.terms)
  if terms.size != choices.size { fail Damage.malformed }
  Layout { opening: archive.opening, separators: archive.separators, choices }.render(terms)
}

fn unpacks_to(packed: [u8], text: [u8]) -> Bool {
  unpacked = unpack(packed) catch _ { return false }
  unpacked == text
}

fn describe(text: [u8]) -> Archive {
  parsed = layout.parse(text)
  columns = parsed.layout.columns()
  Archive {
    terms: search.plan(parsed.terms, columns),
    opening: parsed.layout.opening,
    separators: parsed.layout.separators,
    choices: search.plan(parsed.layout.choices.map(position => Term.small(position)), columns),
  }
}

fn Archive.encode(self) -> List<u8> {
  var out = List<u8>()
  out.extend(signature)
  stretch.write_all(@terms, edit out)
  wire.put_bytes(edit out, @opening)
  wire.put_count(edit out, @separators.size)
  for separator in @separators { wire.put_bytes(edit out, separator) }
  stretch.write_all(@choices, edit out)
  out.put_le32(crc.crc32(0, out))
  out
}

pub fn decode(packed: [u8]) -> Archive {
  var reader = wire.Reader(checked_contents(packed))
  terms = stretch.read_all(edit reader)
  opening = copy reader.bytes()
  var separators = List<List<u8>>()
  for _ in 0..reader.count() { separators.push(reader.bytes()) }
  choices = stretch.read_all(edit reader)
  if not reader.is_at_end() { fail Damage.malformed }
  Archive { terms, opening, separators, choices }
}

// Returns what lies between the signature and the checksum, if both are right.
fn checked_contents(packed: [u8]) -> [u8] {
  if not packed.starts_with(signature) { fail Damage.not_packed }
  end = packed.size - checksum_size
  if end < signature.size { fail Damage.truncated }
  if crc.crc32(0, packed[..end]) != packed.load_le32(end) { fail Damage.bad_checksum }
  packed[signature.size..end]
}
