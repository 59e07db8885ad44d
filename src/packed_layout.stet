// A table's layout, as it's stored:
//
//   bytes      the text before the first term
//   1 byte     what terms are padded with: 0 for nothing, 1 for spaces, 2 for zeros or 3 for spaces
//              on the right. 64 is added if every sign is a typeset minus, or 128 if each separator
//              has its own spelling. Otherwise every sign is a hyphen
//   count      how many different separators there are. Then each one's bytes, its width as a count
//              if there's padding, and any spelling as a signed number. That's its count of zeros,
//              or with a typeset minus, -1 less that count
//   stretches  which separator follows each term. That's a sequence too, and usually a regular one
import ./layout { Layout, Padding, Separator, Spelling }
import ./lines { Lines }
import ./seams
import ./search
import ./stretch { Stretch }
import ./term { Term }
import ./vetting
import ./wire { Damage }

// The spelling that all the separators have, unless each has its own.
table Signs | shared: Spelling? {
  hyphens   | Spelling {}
  typeset   | Spelling { minus: :typeset }
  spelled   | none
}

const signs_step: u8 = 64

// Says which parts each separator has in the file.
data Form { padding: Padding, signs: Signs }

pub data PackedLayout {
  opening: List<u8>,
  padding: Padding,
  separators: List<Separator>,
  choices: List<Stretch>,
}

fn PackedLayout.form(self) -> Form {
  signs = Signs.all.first_where(signs => @separators.all(one => one.spelling == signs.shared))
  Form { padding: @padding, signs: signs else :spelled }
}

fn Form.byte(self) -> u8 { u8(Int(@padding)) + signs_step * u8(Int(@signs)) }

spec fn Form.holds(self, separator: Separator) -> Bool {
  separator.is_allowed(@padding) and (@signs == :spelled or separator.spelling == @signs.shared)
}

// The text that the layout makes of these terms.
pub spec fn PackedLayout.text(self, terms: [Int]) -> [u8] {
  layout.joined(@opening, @padding, terms, layout.chosen(@separators, stretch.values(@choices)))
}

// Whether a file can hold it, as the layout of `count` terms.
pub spec fn PackedLayout.is_allowed(self, count: Int) -> Bool {
  @is_readable() and stretch.values(@choices).size == count and @has_every_choice()
}

spec fn PackedLayout.is_readable(self) -> Bool {
  stretch.is_allowed(@choices, false) and are_allowed(@separators, @form())
}

spec fn are_allowed(separators: [Separator], form: Form) -> Bool {
  every separator in separators { form.holds(separator) }
}

spec fn PackedLayout.has_every_choice(self) -> Bool {
  stretch.are_given(@choices)
    and every choice in stretch.values(@choices) { 0 <= choice < @separators.size }
}

pub spec fn PackedLayout.encoding(self) -> List<u8> {
  wire.run_bytes(@opening)
    + [@form().byte()]
    + list_bytes(@separators, @form())
    + stretch.encoding(@choices)
}

spec fn list_bytes(separators: [Separator], form: Form) -> List<u8> {
  wire.count_bytes(separators.size) + separators.flat_map(one => separator_bytes(one, form))
}

spec fn separator_bytes(separator: Separator, form: Form) -> List<u8> {
  wire.run_bytes(separator.text)
    + (if form.padding != :unpadded { wire.count_bytes(separator.width) } else { [] })
    + (if form.signs == :spelled {
      wire.signed_bytes(spelling_code(separator.spelling))
    } else {
      []
    })
}

fn spelling_code(spelling: Spelling) -> Int {
  if spelling.minus == :hyphen { spelling.zeros } else { -1 - spelling.zeros }
}

// A long table's heading has its separators searched apart from the rest.
pub fn of(layout: Layout, lines: Lines) -> PackedLayout {
  proved require layout.is_allowed()
  claim result.is_allowed(layout.choices.size) and vetting.all_pay(result.choices)
  claim every terms: List<Term> {
    result.text(term.values(terms)) == layout.text(term.values(terms))
  }

  positions = layout.choices.map(position => Term.small(position))
  (start, width) = (lines.spacing_start(), lines.middle_width)
  var proposals = search.propose_spacing(positions[start..], width)
  if start > 0 {
    proposals = seams.append(search.propose_spacing(positions[..start], width), proposals)
  }

  choices = vetting.vet(proposals, positions, :any_edge)
  prove stretch.values(choices) == layout.choices
  PackedLayout {
    opening: layout.opening,
    padding: layout.padding,
    separators: layout.separators,
    choices,
  }
}

pub fn PackedLayout.expand(self) -> Layout {
  claim succeeds == @has_every_choice()
  claim if succeeds {
    result.choices == stretch.values(@choices)
      and result.opening == @opening
      and result.padding == @padding
      and result.separators == @separators
  }

  stretch.check_given(@choices)
  var choices = List<Size>()
  for choice in stretch.expand(@choices) {
    :small(position) = choice else fail Damage.malformed
    if not (0 <= position < @separators.size) { fail Damage.malformed }
    choices.push(position)
  }

  Layout { opening: @opening, padding: @padding, separators: @separators, choices }
}

pub fn PackedLayout.size(self) -> Size {
  var out = List<u8>()
  @write(edit out)
  out.size
}

pub fn PackedLayout.write(self, edit out: List<u8>) {
  claim out == old out + @encoding()

  form = @form()
  wire.put_bytes(edit out, @opening)
  out.push(form.byte())
  wire.put_count(edit out, @separators.size)
  spec header = out
  for i, separator in @separators {
    invariant out == header + @separators[..i].flat_map(one => separator_bytes(one, form))

    wire.put_bytes(edit out, separator.text)
    if @padding != :unpadded { wire.put_count(edit out, separator.width) }
    if form.signs == :spelled { wire.put_signed(edit out, spelling_code(separator.spelling)) }
  }

  stretch.write_all(@choices, edit out)
}

pub fn read(edit reader: wire.Reader) -> PackedLayout {
  claim if succeeds { stretch.is_allowed(result.choices, false) }
  claim every written: PackedLayout {
    if written.is_readable() and (old reader.rest()).starts_with(written.encoding()) {
      succeeds and result == written and old reader.rest() == written.encoding() + reader.rest()
    }
  }

  opening = copy reader.bytes()
  byte = reader.byte()
  padding = Padding.all.get(byte % signs_step) else fail Damage.malformed
  signs = Signs.all.get(byte / signs_step) else fail Damage.malformed
  separators = read_separators(edit reader, Form { padding, signs })
  PackedLayout { opening, padding, separators, choices: stretch.read_all(edit reader) }
}

fn read_separators(edit reader: wire.Reader, form: Form) -> List<Separator> {
  claim every written: List<Separator> {
    if are_allowed(written, form) and (old reader.rest()).starts_with(list_bytes(written, form)) {
      succeeds
        and result == written
        and old reader.rest() == list_bytes(written, form) + reader.rest()
    }
  }

  var separators = List<Separator>()
  count = reader.count()
  for i in 0..count {
    invariant every written: List<Separator> {
      if are_allowed(written, form) and (old reader.rest()).starts_with(list_bytes(written, form)) {
        count == written.size
          and separators == written[..i]
          and old reader.rest()
            == wire.count_bytes(count)
              + written[..i].flat_map(one => separator_bytes(one, form))
              + reader.rest()
      }
    }

    separators.push(read_separator(edit reader, form))
  }

  separators
}

fn read_separator(edit reader: wire.Reader, form: Form) -> Separator {
  claim every written: Separator {
    if form.holds(written) and (old reader.rest()).starts_with(separator_bytes(written, form)) {
      succeeds
        and result == written
        and old reader.rest() == separator_bytes(written, form) + reader.rest()
    }
  }

  text = copy reader.bytes()
  width = if form.padding == :unpadded { 0 } else { reader.count() }
  Separator { text, spelling: form.signs.shared else spelling_of(reader.signed()), width }
}

fn spelling_of(code: Int) -> Spelling {
  zeros = if code >= 0 { code } else { -1 - code }
  if zeros > wire.max_count { fail Damage.malformed }
  Spelling { minus: if code >= 0 { :hyphen } else { :typeset }, zeros }
}
