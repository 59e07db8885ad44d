// A packed file, which holds these in order:
//
//   2 bytes     0xf1, and then 1, the format's version
//   stretches   the table's terms, as in stretch.stet
//   layout      the text around them, as in packed_layout.stet
//   4 bytes     the CRC-32 of all that's above, lowest byte first
import crc
import ./edges
import ./footprint { Budget, TooLarge }
import ./layout { Layout }
import ./lines { Lines }
import ./lookup { Answer, TermNumber }
import ./packed_layout { PackedLayout }
import ./paddings
import ./race
import ./stretch { Stretch }
import ./vetting
import ./wire { Damage }

pub const signature: [u8; 2] = [0xf1, 1]
const checksum_size = 4

pub data Archive { terms: List<Stretch>, layout: PackedLayout }

spec fn Archive.text(self) -> [u8] { @layout.text(stretch.values(@terms)) }

// Whether the format allows this archive, and these bytes are its file.
spec fn Archive.is_stored_in(self, packed: [u8]) -> Bool {
  @is_allowed() and is_sealed(packed) and contents_of(packed) == @contents()
}

spec fn Archive.is_allowed(self) -> Bool {
  stretch.is_allowed(@terms, false)
    and stretch.are_given(@terms)
    and @layout.is_allowed(stretch.values(@terms).size)
}

spec fn Archive.contents(self) -> [u8] { stretch.encoding(@terms) + @layout.encoding() }

spec fn Archive.pays(self) -> Bool { vetting.all_pay(@terms) and vetting.all_pay(@layout.choices) }

// Unpacking undoes packing, even without the check in `pack`. This is only here to be proved.
pub fn comes_back(text: [u8]) -> Bool {
  claim succeeds and result

  unpack(describe(text).encode()) == text
}

pub fn pack(text: [u8]) -> List<u8> {
  claim unpacks_to(result, text)

  // In the file, a rule is only used where it's shorter than plain numbers.
  claim decode(result).pays()

  // No stretch begins with a misprint, or ends with one before the table's end.
  claim edges.are_right(decode(result).terms, true)

  packed = describe(text).encode()

  // The proofs don't show that unpacking never panics, and don't cover a fault in the machine.
  if not unpacks_to(packed, text) { panic("the packed table doesn't unpack to the original") }
  packed
}

// Refuses a table that would take more than about `memory` bytes.
pub fn unpack(packed: [u8], memory: Int? = none) -> List<u8> {
  claim if succeeds {
    is_sealed(packed) and stretch.are_given(decode(packed).terms)
  }

  claim every written: Archive {
    if written.is_stored_in(packed) {
      if succeeds { result == written.text() } else { memory is not none and fails TooLarge {} }
    }
  }

  (terms, expanded) = open(packed, memory)
  expanded.render(stretch.expand(terms))
}

// Returns a packed table's stretches, without writing out its text.
pub fn stretches(packed: [u8], memory: Int? = none) -> List<Stretch> {
  // It refuses the same files as `unpack`.
  claim if unpack(packed, memory) fails _ { fails }
  claim if unpack(packed, memory) returns _ { succeeds }
  claim if succeeds { result == decode(packed).terms }

  open(packed, memory).0
}

// Returns one term of a packed table, without writing out its text.
pub fn look_up(packed: [u8], number: TermNumber, memory: Int? = none) -> Answer {
  // It refuses the files that `unpack` does, and has every term of the others.
  claim if unpack(packed, memory) fails _ { fails }
  claim if unpack(packed, memory) returns _
      and number <= stretch.values(decode(packed).terms).size {
    succeeds and result is not :past_end(_)
  }

  // Apart from its sign, the term is the stored one. It's a misprint just if one is listed there.
  claim if succeeds and result is :in_table(given) | :misprint(given, _) {
    given.value().abs() == stretch.values(decode(packed).terms)[number - 1].abs()
      and lookup.marks(decode(packed).terms)[number - 1] == Int(result is :misprint(_, _))
  }

  (terms, expanded) = open(packed, memory)
  match lookup.answer(terms, number) {
    :in_table(given) => :in_table(expanded.as_written(number - 1, given))
    :misprint(given, corrected) => :misprint(expanded.as_written(number - 1, given), corrected)
    :past_end(next) => :past_end(next)
  }
}

// Makes every check that a file can fail.
fn open(packed: [u8], memory: Int?) -> (List<Stretch>, Layout) {
  archive = decode(packed)
  room = memory else {
    stretch.check_given(archive.terms)
    return (archive.terms, archive.layout.expand())
  }

  var budget = Budget(room)
  budget.charge_for(archive.terms)
  budget.charge_for(archive.layout.choices)
  stretch.check_given(archive.terms)
  expanded = archive.layout.expand()
  budget.charge(expanded.least_text_size())
  (archive.terms, expanded)
}

fn unpacks_to(packed: [u8], text: [u8]) -> Bool {
  unpacked = unpack(packed) catch _ { return false }
  unpacked == text
}

fn describe(text: [u8]) -> Archive {
  claim result.text() == text and result.is_allowed() and result.pays()
  claim edges.are_right(result.terms, true)

  unpadded = layout.parse(text)
  lines = Lines(unpadded.layout)
  (terms, spacing) = paddings.read_cheapest(text, unpadded, lines)
  Archive { terms: race.plan(terms, lines), layout: spacing }
}

fn Archive.encode(self) -> List<u8> {
  claim is_sealed(result) and contents_of(result) == @contents()

  var out = List<u8>()
  out.extend(signature)
  stretch.write_all(@terms, edit out)
  @layout.write(edit out)
  out.put_le32(crc.crc32(0, out))
  out
}

pub fn decode(packed: [u8]) -> Archive {
  // It only recurses into strands, which hold no strands themselves.
  claim never panics except ["deep recursion"]
  claim if succeeds {
    is_sealed(packed) and stretch.is_allowed(result.terms, false)
  }

  claim every written: Archive {
    if written.is_stored_in(packed) { succeeds and result == written }
  }

  var reader = wire.Reader(checked_contents(packed))
  terms = stretch.read_all(edit reader)
  stored_layout = packed_layout.read(edit reader)
  if not reader.is_at_end() { fail Damage.malformed }
  if stretch.total_count(terms) != stretch.total_count(stored_layout.choices) {
    fail Damage.malformed
  }

  Archive { terms, layout: stored_layout }
}

// Returns what lies between the signature and the checksum, if both are right.
fn checked_contents(packed: [u8]) -> [u8] {
  claim succeeds == is_sealed(packed)
  claim if succeeds { result == contents_of(packed) }

  if not packed.starts_with(signature) { fail Damage.not_packed }
  end = packed.size - checksum_size
  if end < signature.size { fail Damage.truncated }
  if crc.crc32(0, packed[..end]) != packed.load_le32(end) { fail Damage.bad_checksum }
  packed[signature.size..end]
}

spec fn contents_of(packed: [u8]) -> [u8] {
  require is_sealed(packed)

  packed[signature.size..packed.size - checksum_size]
}

spec fn is_sealed(packed: [u8]) -> Bool {
  end = packed.size - checksum_size
  end >= signature.size
    and packed.starts_with(signature)
    and crc.crc32_of(0, packed[..end]) == packed.le32(end)
}

// If any one byte of a good file is changed, the file is no longer sealed, and so it's refused.
pub proof fn changed_byte_is_noticed(packed: [u8], at: Size, byte: u8) {
  require is_sealed(packed), at < packed.size, byte != packed[at]
  claim not is_sealed(packed.with_item_at(at, byte))

  end = packed.size - checksum_size
  if at < end { crc.crc32_shows_change(0, packed[..end], at, byte) }
}
