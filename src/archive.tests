import ./layout { Padding }
import ./report
import ./samples { catalans, cubes, noise, recurrent, sealed, squares }
import ./term { Term }

test "a file, worked by hand" {
  terms: List<u8> = [1, 0, 2, 255, 28, 2]
  separators: List<u8> = [1, '#', 0, 2, 1, ' ', 1, '\n']
  choices: List<u8> = [1, 0, 2, 255, 0, 4]
  expect pack("#7 -1\n") == sealed(terms + separators + choices)
}

test "a file with typeset signs, worked by hand" {
  terms: List<u8> = [1, 0, 2, 255, 28, 2]
  separators: List<u8> = [1, '#', 64, 2, 1, ' ', 1, '\n']
  choices: List<u8> = [1, 0, 2, 255, 0, 4]
  expect pack("#7 −1\n") == sealed(terms + separators + choices)
}

test "a file with spelled signs, worked by hand" {
  terms: List<u8> = [1, 0, 2, 255, 26, 2]
  separators: List<u8> = [1, '#', 128, 2, 1, ' ', 1, 1, '\n', 4]
  choices: List<u8> = [1, 0, 2, 255, 0, 4]
  expect pack("#−7 -001\n") == sealed(terms + separators + choices)
}

test "a file that's padded on the right, worked by hand" {
  terms: List<u8> = [1, 0, 4, 255, 4, 40, 4, 40]
  separators: List<u8> = [0, 3, 1, 1, '\n', 4]
  choices: List<u8> = [1, 0, 4, 0, 0]
  expect unpack(sealed(terms + separators + choices)) == "1   \n10  \n1   \n10  \n".bytes
}

test "a file that stores a regular sequence as a period opens" {
  packed: List<u8> = [
    241, 1, 1, 1, 60, 1, 30, 0, 15, 0, 0, 128, 0, 0, 2, 96, 3, 0, 4, 232, 3, 96, 3, 174, 2, 0, 130,
    108, 1, 250, 96, 166, 0, 108, 168, 68, 224, 42, 94, 26, 0, 144, 152, 9, 178, 101, 89, 3, 244,
    105, 33, 97, 166, 14, 95, 0, 182, 132, 30, 42, 113, 156, 9, 92, 45, 250, 2, 0, 0, 0, 1, 1, 10,
    1, 0, 60, 0, 0, 87, 147, 226, 150,
  ]
  expect unpack(packed) == cubes(30).repeat(2).map(cube => "{cube}\n").join("").bytes
}

test "any bytes come back" (text: List<u8>) { expect unpack(pack(text)) == text }

test "any terms come back" (terms: List<Term>) {
  text = terms.map(term => term.text()).join(", ")
  expect unpack(pack(text)) == text.bytes
}

test "a file with a flipped bit, or cut short, or with more after it, is refused" {
  packed = pack("3 1 4 1 5 9 2 6\n")
  for at in 0..packed.size {
    expect unpack(packed[..at]) fails _
    for bit in 0..8 {
      var damaged = copy packed
      damaged[at] ^= u8(1) << bit
      expect unpack(damaged) fails _
    }
  }

  expect unpack(packed + [0]) fails :bad_checksum
}

test "a file whose parts disagree is refused, even with the right checksum" {
  one_term: List<u8> = [1, 0, 1, 255, 28, 0, 0, 1, 1, '\n']
  expect unpack(sealed(one_term + [1, 0, 1, 255, 0])) == "7\n".bytes
  expect unpack(sealed(one_term + [1, 0, 1, 255, 4])) fails :malformed  // no such separator
  huge_choice: List<u8> = [1, 0, 1, 255, 19, 1, 0, 0, 0, 0, 0, 0, 0, 0]
  expect unpack(sealed(one_term + huge_choice)) fails :malformed
  expect unpack(sealed(one_term + [0])) fails :malformed  // no separator for the term
  expect unpack(sealed(one_term + [1, 0, 1, 255, 0, 0])) fails :malformed  // a byte left over
}

// Has every kind of stretch and rule, a misprint, a large term, a spelled sign and padding.
fn varied_table() -> Text {
  var values = squares(40) + noise(5, 1000).repeat(8) + noise(9, 1 << 20)
  for n, value in recurrent([7, 9], 40, 1_000_003) { values.extend([value, n * 1000 % 10_007]) }
  values.append(catalans(40, 1_000_003))
  values[20] = 5
  values.map(value => "{value}".pad_start(8)).join("\n") + " −0" + "9".repeat(30)
}

test "no damage crashes the reader, even if the checksum has been made to match" {
  packed = pack(varied_table())
  contents = packed[signature.size..packed.size - checksum_size]
  for at in 0..contents.size {
    expect unpack(sealed(contents[..at])) fails _
    for byte in [u8(0), 1, 2, 3, 64, 127, 128, 255, contents[at] ^ 1] {
      var damaged = copy contents
      damaged[at] = byte
      _ = unpack(sealed(damaged)) catch _ { continue }
    }
  }
}

// This is that table, which is too slow to pack while the tests are being built.
const varied_file: List<u8> = earlier_file("varied.rp")

type Edit =
  | replace(at: u16, byte: u8)
  | insert(at: u16, byte: u8)
  | replace_by_count(at: u16, bits: Bits)

type Bits = Int where 0 <= it <= 48

test "however a file is crafted, it's unpacked, described and looked up, or refused by all" (
  first: Edit,
  second: Edit?,
  index: u8,
) {
  var contents = copy varied_file[signature.size..varied_file.size - checksum_size]
  for change in [some(first), second] {
    match change else continue {
      :replace(at, byte) => contents[Int(at) % contents.size] = byte
      :insert(at, byte) => contents.insert(Int(at) % contents.size, byte)
      :replace_by_count(at, bits) => {
        start = Int(at) % contents.size
        contents = contents[..start] + counted(1 << bits) + contents[start + 1..]
      }
    }
  }

  packed = sealed(contents)
  _ = unpack(packed, memory: 1 << 20) catch _ {
    expect stretches(packed, memory: 1 << 20) fails _
    expect look_up(packed, Int(index) + 1, memory: 1 << 20) fails _
    return
  }

  expect not report.describe(stretches(packed, memory: 1 << 20)).is_empty()
  found = some(look_up(packed, Int(index) + 1, memory: 1 << 20)) catch lookup.Refusal(_) { none }
  is_inside = index < stretch.total_count(decode(packed).terms)
  expect is_inside == (found is some(:in_table(_) | :misprint(_, _)))
}

fn counted(count: Size) -> List<u8> {
  var out = List<u8>()
  wire.put_count(edit out, count)
  out
}

// Holds this many zeros, each on its own line and padded with spaces.
fn zeros(count: Size, width: Size) -> List<u8> {
  constant = concat([[1, 1], counted(count), [0, 1, 0, 255, 0, 0]])
  sealed(concat([constant, [0, 1, 1, 1, '\n'], counted(width), constant]))
}

test "a table that can't fit in memory is refused before it's worked out" {
  packed = each(zeros(wire.max_count, 0), zeros(1 << 20, 0), zeros(3, 1 << 40), zeros(2000, 1000))
  expect unpack(packed, memory: 1 << 20) fails TooLarge {}
  expect stretches(packed, memory: 1 << 20) fails TooLarge {}
}

// Holds `count` terms of (a n + b) a(n) = (c n + d) a(n-1), starting with 1.
fn first_order(count: Size, coefficients: [Int; 4], modulus: Int = 0) -> List<u8> {
  var out = concat([[1, 1], counted(count), [3, 1, 1, 255]])
  for coefficient in coefficients { wire.put_term(edit out, :small(coefficient)) }
  wire.put_signed(edit out, modulus)
  out + [255, 4, 0]
}

fn one_to_a_line(stretches: [u8], count: Size) -> List<u8> {
  sealed(concat([stretches, [0, 0, 1, 1, '\n', 1, 1], counted(count), [0, 1, 0, 255, 0, 0]]))
}

test "a file with a rule with n, worked by hand" {
  packed = one_to_a_line([1, 1, 6, 3, 1, 1, 255, 4, 4, 16, 6, 0, 255, 4, 0], 6)
  expect unpack(packed) == "1\n1\n2\n5\n14\n42\n".bytes
  expect report.describe(stretches(packed))
    == "terms 1 to 6: (n + 1) a(n) = (4 n - 2) a(n-1), starting at n = 0 with 1\n"
}

test "a file is refused if its rule fails to give a term, wherever that rule is" {
  // Each gives just `most` terms.
  (coefficients, modulus, most) = each(
    ([1, -5, 1, -5], 0, 5),
    ([1, 0, 0, 1], 0, 2),
    ([1, 1, 4, -2], 1009, 1008),
    ([1, 0, 0, 1], 35, 5),
  )

  memory = each(none, some(1 << 20))
  expect unpack(one_to_a_line(first_order(most, coefficients, modulus), most), memory).size > 0

  count = most + 1
  failing = first_order(count, coefficients, modulus)
  sound = first_order(count, [0, 1, 0, 1])
  packed = each(
    one_to_a_line(failing, count),
    one_to_a_line(failing[..failing.size - 1] + [1] + counted(most) + [28], count),  // a misprint
    one_to_a_line(concat([[1, 2], counted(2 * count), [2], sound, failing]), 2 * count),
    sealed(concat([sound, [0, 0, 1, 1, '\n'], failing])),
  )

  expect unpack(packed, memory) fails :missing_term
  expect stretches(packed, memory) fails :missing_term
}

test "factorials that would outgrow memory are refused, unless they're reduced" {
  exact = one_to_a_line(first_order(5000, [0, 1, 1, 0]), 5000)
  expect unpack(exact, memory: 1 << 20) fails TooLarge {}
  expect stretches(exact, memory: 1 << 20) fails TooLarge {}
  expect unpack(one_to_a_line(first_order(5000, [0, 1, 1, 0], 10_007), 5000), 1 << 20).size > 0
}

test "the zeros after a sign count toward memory too" {
  minus_one: List<u8> = [1, 0, 1, 255, 2, 0, 128, 1, 0]
  choices: List<u8> = [1, 0, 1, 255, 0]
  expect unpack(sealed(minus_one + counted(2 * 3) + choices), memory: 1 << 20) == "-0001".bytes
  expect unpack(sealed(minus_one + counted(1 << 40) + choices), memory: 1 << 20) fails TooLarge {}
  expect unpack(sealed(minus_one + counted(1 << 50) + choices)) fails :malformed
}

test "a table that can fit in memory isn't refused" {
  expect unpack(zeros(3, 2), memory: 130) == "0\n 0\n 0\n".bytes
  expect unpack(zeros(2, 997), memory: 1080).size == 1000
}

// The proofs would still hold if the writer and the reader changed together. These files were
// packed by an earlier version, so never make them again.
const packed_before = embed "packed_before/"

fn earlier_file(wanted: Str) -> List<u8> {
  found =
    packed_before.first_where(((name, _)) => name == wanted) else panic("there's no such file")
  copy found.1
}

test "files that an earlier version packed still open, whatever they hold" {
  (name, padding) = each(
    ("rules", Padding.unpadded),
    ("plain", Padding.unpadded),
    ("large", Padding.unpadded),
    ("spaces", Padding.spaces),
    ("zeros", Padding.zeros),
    ("varied", Padding.spaces),

    // These read -007 and −7 as 7, and their rules say so.
    ("typeset", Padding.unpadded),
    ("padded_signs", Padding.zeros),
    ("mixed_signs", Padding.unpadded),
  )

  packed = earlier_file("{name}.rp")
  expect unpack(packed) == earlier_file("{name}.txt")
  expect report.describe(stretches(packed)).bytes == earlier_file("{name}.rules")
  expect decode(packed).layout.padding == padding
}

test "in an earlier version's file, each term is looked up as it reads in the unpacked text" {
  for (name, packed) in packed_before {
    if not name.ends_with(".rp") { continue }
    printed = report.describe(stretches(packed))
    for i, unpacked in layout.parse(unpack(packed)).terms {
      if printed.contains("misprint: term {i + 1} is ") {
        expect look_up(packed, i + 1) is :misprint(given, _) and given == unpacked
      } else {
        expect look_up(packed, i + 1) == :in_table(unpacked)
      }
    }
  }
}

test "a file that read its terms without their signs carries on the rule that it holds" {
  packed = earlier_file("typeset.rp")
  expect look_up(packed, 60) == :in_table(:small(-(1 << 59)))
  expect look_up(packed, 62) == :past_end(:small(1 << 61))
}
