// A table's layout, as it's stored:
//
//   bytes      the text before the first term
//   1 byte     what terms are padded with: 0 for nothing, 1 for spaces or 2 for zeros
//   count      how many different separators there are. Then each one's bytes, and if there's
//              padding, its width as a count
//   stretches  which separator follows each term. That's a sequence too, and usually a regular one
import ./layout { Layout, Padding, Separator }
import ./search
import ./stretch { Stretch }
import ./term { Term }
import ./vetting
import ./wire { Damage }

pub data PackedLayout {
  opening: List<u8>,
  padding: Padding,
  separators: List<Separator>,
  choices: List<Stretch>,
}

// The text that the layout makes of these terms.
pub spec fn PackedLayout.text(self, terms: [Int]) -> [u8] {
  layout.joined(@opening, @padding, terms, layout.chosen(@separators, stretch.values(@choices)))
}

// Whether a file can hold it, as the layout of `count` terms.
pub spec fn PackedLayout.is_allowed(self, count: Int) -> Bool {
  @is_readable() and stretch.values(@choices).size == count and @has_every_choice()
}

spec fn PackedLayout.is_readable(self) -> Bool {
  stretch.is_allowed(@choices, false) and are_allowed(@separators, @padding)
}

spec fn are_allowed(separators: [Separator], padding: Padding) -> Bool {
  every separator in separators { separator.is_allowed(padding) }
}

spec fn PackedLayout.has_every_choice(self) -> Bool {
  every choice in stretch.values(@choices) { 0 <= choice < @separators.size }
}

pub spec fn PackedLayout.encoding(self) -> List<u8> {
  wire.run_bytes(@opening)
    + [u8(Int(@padding))]
    + list_bytes(@separators, @padding)
    + stretch.encoding(@choices)
}

spec fn list_bytes(separators: [Separator], padding: Padding) -> List<u8> {
  wire.count_bytes(separators.size) + separators.flat_map(one => separator_bytes(one, padding))
}

spec fn separator_bytes(separator: Separator, padding: Padding) -> List<u8> {
  text = wire.run_bytes(separator.text)
  if padding == :unpadded { text } else { text + wire.count_bytes(separator.width) }
}

pub fn of(layout: Layout) -> PackedLayout {
  proved require layout.is_allowed()
  claim result.is_allowed(layout.choices.size) and vetting.all_pay(result.choices)
  claim every terms: List<Term> {
    result.text(term.values(terms)) == layout.text(term.values(terms))
  }

  positions = layout.choices.map(position => Term.small(position))
  choices = search.plan(positions, layout.columns(), :any_edge)
  prove stretch.values(choices) == layout.choices
  PackedLayout {
    opening: layout.opening,
    padding: layout.padding,
    separators: layout.separators,
    choices,
  }
}

pub fn PackedLayout.expand(self) -> Layout {
  claim succeeds == @has_every_choice()
  claim if succeeds {
    result.choices == stretch.values(@choices)
      and result.opening == @opening
      and result.padding == @padding
      and result.separators == @separators
  }

  var choices = List<Size>()
  for choice in stretch.expand(@choices) {
    :small(position) = choice else fail Damage.malformed
    if not (0 <= position < @separators.size) { fail Damage.malformed }
    choices.push(position)
  }

  Layout { opening: @opening, padding: @padding, separators: @separators, choices }
}

pub fn PackedLayout.size(self) -> Size {
  var out = List<u8>()
  @write(edit out)
  out.size
}

pub fn PackedLayout.write(self, edit out: List<u8>) {
  claim out == old out + @encoding()

  wire.put_bytes(edit out, @opening)
  out.push(u8(Int(@padding)))
  wire.put_count(edit out, @separators.size)
  spec header = out
  for i, separator in @separators {
    invariant out == header + @separators[..i].flat_map(one => separator_bytes(one, @padding))

    wire.put_bytes(edit out, separator.text)
    if @padding != :unpadded { wire.put_count(edit out, separator.width) }
  }

  stretch.write_all(@choices, edit out)
}

pub fn read(edit reader: wire.Reader) -> PackedLayout {
  claim if succeeds { stretch.is_allowed(result.choices, false) }
  claim every written: PackedLayout {
    if written.is_readable() and (old reader.rest()).starts_with(written.encoding()) {
      succeeds and result == written and old reader.rest() == written.encoding() + reader.rest()
    }
  }

  opening = copy reader.bytes()
  padding = Padding.all.get(reader.byte()) else fail Damage.malformed
  separators = read_separators(edit reader, padding)
  PackedLayout { opening, padding, separators, choices: stretch.read_all(edit reader) }
}

fn read_separators(edit reader: wire.Reader, padding: Padding) -> List<Separator> {
  claim every written: List<Separator> {
    if are_allowed(written, padding)
        and (old reader.rest()).starts_with(list_bytes(written, padding)) {
      succeeds
        and result == written
        and old reader.rest() == list_bytes(written, padding) + reader.rest()
    }
  }

  var separators = List<Separator>()
  count = reader.count()
  for i in 0..count {
    invariant every written: List<Separator> {
      if are_allowed(written, padding)
          and (old reader.rest()).starts_with(list_bytes(written, padding)) {
        count == written.size
          and separators == written[..i]
          and old reader.rest()
            == wire.count_bytes(count)
              + written[..i].flat_map(one => separator_bytes(one, padding))
              + reader.rest()
      }
    }

    separators.push(read_separator(edit reader, padding))
  }

  separators
}

fn read_separator(edit reader: wire.Reader, padding: Padding) -> Separator {
  claim every written: Separator {
    if written.is_allowed(padding)
        and (old reader.rest()).starts_with(separator_bytes(written, padding)) {
      succeeds
        and result == written
        and old reader.rest() == separator_bytes(written, padding) + reader.rest()
    }
  }

  text = copy reader.bytes()
  Separator { text, width: if padding == :unpadded { 0 } else { reader.count() } }
}
