// A table's layout, as it's stored:
//
//   bytes      the text before the first term
//   1 byte     what terms are padded with: 0 for nothing, 1 for spaces or 2 for zeros
//   count      how many different separators there are. Then each one's bytes, and if there's
//              padding, its width as a count
//   stretches  which separator follows each term. That's a sequence too, and usually a regular one
import ./layout { Layout, Padding, Separator }
import ./search
import ./stretch { Stretch }
import ./term { Term }
import ./wire { Damage }

pub data PackedLayout {
  opening: List<u8>,
  padding: Padding,
  separators: List<Separator>,
  choices: List<Stretch>,
}

pub fn of(layout: Layout) -> PackedLayout {
  choices = search.plan(layout.choices.map(position => Term.small(position)), layout.columns())
  PackedLayout {
    opening: layout.opening,
    padding: layout.padding,
    separators: layout.separators,
    choices,
  }
}

pub fn PackedLayout.expand(self) -> Layout {
  var choices = List<Size>()
  for choice in stretch.expand(@choices) {
    :small(position) = choice else fail Damage.malformed
    if not (0 <= position < @separators.size) { fail Damage.malformed }
    choices.push(position)
  }

  Layout { opening: @opening, padding: @padding, separators: @separators, choices }
}

pub fn PackedLayout.size(self) -> Size {
  var out = List<u8>()
  @write(edit out)
  out.size
}

pub fn PackedLayout.write(self, edit out: List<u8>) {
  wire.put_bytes(edit out, @opening)
  out.push(u8(Int(@padding)))
  wire.put_count(edit out, @separators.size)
  for separator in @separators {
    wire.put_bytes(edit out, separator.text)
    if @padding != :unpadded { wire.put_count(edit out, separator.width) }
  }

  stretch.write_all(@choices, edit out)
}

pub fn read(edit reader: wire.Reader) -> PackedLayout {
  opening = copy reader.bytes()
  padding = Padding.all.get(reader.byte()) else fail Damage.malformed
  var separators = List<Separator>()
  for _ in 0..reader.count() {
    text = copy reader.bytes()
    separators.push(Separator {
      text,
      width: if padding == :unpadded { 0 } else { reader.count() },
    })
  }

  PackedLayout { opening, padding, separators, choices: stretch.read_all(edit reader) }
}
