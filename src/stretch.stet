// A sequence is stored as a list of stretches, each of which holds the next so many terms.
//
// In a file, the list is a count and then each stretch. A stretch begins with a byte for its kind,
// and a count of its terms. What follows depends on the kind:
//
//   0  plain        the terms, as plain packed numbers
//   1  ruled        the rule, the starting terms and the misprints, as in ruled.stet
//   2  interleaved  a count of strands, which take turns to give a term, and each one's list of
//                   stretches. Those can't be interleaved themselves
import ./plain
import ./rule { Rule }
import ./ruled { Ruled }
import ./term { Term }
import ./wire { Damage }

pub type Stretch =
  | plain(List<Term>)
  | ruled(Ruled)
  | interleaved(count: Size, strands: List<Strand>)

pub type Strand = List<Stretch>

const plain_kind = 0
const ruled_kind = 1
const interleaved_kind = 2

pub fn Stretch.count(self) -> Size {
  match self {
    :plain(terms) => terms.size
    :ruled(ruled) => ruled.count
    :interleaved(count, _) => count
  }
}

pub fn Stretch.is_period(self) -> Bool {
  self is :ruled(ruled) and ruled.rule.pattern is :period(_)
}

// Returns the rules of the stretches, and of their strands.
pub fn rules_in(stretches: [Stretch]) -> List<Rule> {
  stretches.flat_map(stretch => match stretch {
    :plain(_) => List<Rule>()
    :ruled(ruled) => [ruled.rule]
    :interleaved(_, strands) => strands.flat_map(rules_in)
  })
}

// The terms that the stretches stand for.
pub spec fn values(stretches: [Stretch]) -> [Int] {
  stretches.flat_map(stretch => stretch.values())
}

pub spec fn Stretch.values(self) -> [Int] {
  claim result.size == @count()

  match self {
    :plain(terms) => term.values(terms)
    :ruled(ruled) => ruled.values()
    :interleaved(count, strands) => woven(count, strands.map(strand => values(strand)))
  }
}

pub spec fn woven(count: Size, strands: [List<Int>]) -> [Int] {
  claim result.size == count

  range_list(0, count).map(at => woven_at(strands, at))
}

spec fn woven_at(strands: [List<Int>], at: Int) -> Int {
  if strands.size == 0 {
    0
  } else {
    strands[at.floor_mod(strands.size)].get(at / strands.size) else 0
  }
}

pub spec fn strand_of(sequence: [Int], first: Int, stride: Int) -> [Int] {
  require 0 <= first < stride
  claim result.size == (sequence.size - first + stride - 1) / stride

  range_list(0, (sequence.size - first + stride - 1) / stride)
    .map(i => sequence.get(first + i * stride) else 0)
}

pub proof fn strands_weave_back(sequence: [Int], strands: [List<Int>]) {
  require strands.size > 0, sequence.size <= wire.max_count
  require every first, strand in strands { strand == strand_of(sequence, first, strands.size) }
  claim woven(sequence.size, strands) == sequence
}

// Whether the format allows these stretches.
pub spec fn is_allowed(stretches: [Stretch], is_strand: Bool) -> Bool {
  values(stretches).size <= wire.max_count
    and every stretch in stretches { stretch.is_allowed(is_strand) }
}

pub spec fn Stretch.is_allowed(self, is_strand: Bool) -> Bool {
  if self is :interleaved(count, strands) and (is_strand or not are_allowed(count, strands)) {
    return false
  }

  0 < @count() <= wire.max_count
}

pub spec fn are_allowed(count: Size, strands: [Strand]) -> Bool {
  strands.size >= 2 and every first, strand in strands {
    is_allowed(strand, true)
      and values(strand).size == (count - first + strands.size - 1) / strands.size
  }
}

// Whether each rule gives every term that it covers.
pub spec fn are_given(stretches: [Stretch]) -> Bool {
  every stretch in stretches { stretch.is_given() }
}

pub spec fn Stretch.is_given(self) -> Bool {
  match self {
    :plain(_) => true
    :ruled(ruled) => ruled.is_given()
    :interleaved(_, strands) => every strand in strands { are_given(strand) }
  }
}

// Only a rule with n can fail this, and its terms have to be worked out to tell.
pub fn check_given(stretches: [Stretch]) {
  claim succeeds == are_given(stretches)

  for stretch in stretches {
    match stretch {
      :plain(_) => {}
      :ruled(ruled) => if ruled.rule.pattern is :varying(_) {
        _ = ruled.rule.try_generate(ruled.seeds, ruled.count) else fail Damage.missing_term
      }
      :interleaved(_, strands) => for strand in strands { check_given(strand) }
    }
  }
}

pub spec fn encoding(stretches: [Stretch]) -> List<u8> {
  wire.count_bytes(stretches.size) + stretches.flat_map(stretch => stretch.encoding())
}

pub spec fn Stretch.encoding(self) -> List<u8> {
  match self {
    :plain(terms) => [u8(plain_kind)] + wire.count_bytes(terms.size) + plain.encoding(terms)
    :ruled(ruled) => [u8(ruled_kind)] + wire.count_bytes(ruled.count) + ruled.encoding()
    :interleaved(count, strands) =>
      [u8(interleaved_kind)] + wire.count_bytes(count) + strand_bytes(strands)
  }
}

spec fn strand_bytes(strands: [Strand]) -> List<u8> {
  wire.count_bytes(strands.size) + strands.flat_map(strand => encoding(strand))
}

pub fn total_count(stretches: [Stretch]) -> Size {
  claim result == values(stretches).size

  var total = 0
  for i, stretch in stretches {
    invariant total + values(stretches[i..]).size == values(stretches).size

    total += stretch.count()
  }

  total
}

// Returns how many bytes the stretch takes in a file.
pub fn Stretch.size(self) -> Size {
  claim result == @encoding().size

  if self is :plain(terms) { return plain_size(terms) }
  var out = List<u8>()
  @write(edit out)
  out.size
}

pub fn plain_size(terms: [Term]) -> Size {
  claim result == Stretch.plain(terms).encoding().size

  1 + wire.count_size(terms.size) + plain.size(terms)
}

pub fn total_size(stretches: [Stretch]) -> Size {
  claim wire.count_bytes(stretches.size).size + result == encoding(stretches).size

  stretches.sum(stretch => stretch.size())
}

// The count of stretches is written too.
pub fn list_size(stretches: [Stretch]) -> Size {
  wire.count_size(stretches.size) + total_size(stretches)
}

// Returns the proposal, which has to hold these terms, unless plain numbers would be no longer.
pub fn or_plain(take proposal: Stretch, terms: [Term]) -> Stretch {
  claim result is :plain(_) or result.encoding().size < Stretch.plain(terms).encoding().size
  claim result == old proposal or (result is :plain(stored) and stored == terms)

  if proposal.size() < plain_size(terms) { proposal } else { :plain(terms) }
}

pub fn expand(stretches: [Stretch]) -> List<Term> {
  claim term.values(result) == values(stretches)

  var terms = List<Term>()
  for stretch in stretches {
    match stretch {
      :plain(stored) => terms.extend(stored)
      :ruled(ruled) => terms.append(ruled.expand())
      :interleaved(count, strands) => terms.append(interleave(count, strands))
    }
  }

  terms
}

fn interleave(count: Size, strands: [Strand]) -> List<Term> {
  spec wanted = strands.map(strand => values(strand))
  claim term.values(result) == woven(count, wanted)

  var terms = List.filled(count, Term.small(0))
  for first, strand in strands {
    invariant terms.size == count and is_woven_up_to(terms, wanted, first, 0)

    for i, term in expand(strand) {
      invariant terms.size == count and is_woven_up_to(terms, wanted, first, i)

      terms[first + i * strands.size] = term
    }
  }

  terms
}

// Whether the strands before `first` are in place, and so are `done` terms of that one.
spec fn is_woven_up_to(terms: [Term], strands: [List<Int>], first: Int, done: Int) -> Bool {
  stride = max(strands.size, 1)
  every at, found in terms {
    is_done = at % stride < first or (at % stride == first and at / stride < done)
    found.value() == if is_done { woven_at(strands, at) } else { 0 }
  }
}

// Returns how many of `count` terms belong to the strand that begins with term number `first`.
pub fn strand_count(count: Size, first: Size, stride: Size) -> Size {
  require first < stride

  (count - first + stride - 1) / stride
}

pub fn write_all(stretches: [Stretch], edit out: List<u8>) {
  claim out == old out + encoding(stretches)

  wire.put_count(edit out, stretches.size)
  for i, stretch in stretches {
    invariant out
      == old out + wire.count_bytes(stretches.size) + stretches[..i].flat_map(one => one.encoding())

    stretch.write(edit out)
  }
}

fn Stretch.write(self, edit out: List<u8>) {
  claim out == old out + @encoding()

  match self {
    :plain(terms) => {
      out.push(plain_kind)
      wire.put_count(edit out, terms.size)
      plain.write(terms, edit out)
    }
    :ruled(ruled) => {
      out.push(ruled_kind)
      wire.put_count(edit out, ruled.count)
      ruled.write(edit out)
    }
    :interleaved(count, strands) => {
      out.push(interleaved_kind)
      wire.put_count(edit out, count)
      wire.put_count(edit out, strands.size)
      spec header = out
      for i, strand in strands {
        invariant out == header + strands[..i].flat_map(one => encoding(one))

        write_all(strand, edit out)
      }
    }
  }
}

pub fn read_all(edit reader: wire.Reader, is_strand: Bool = false) -> List<Stretch> {
  claim if succeeds { is_allowed(result, is_strand) }
  claim every written: List<Stretch> {
    if is_allowed(written, is_strand) and (old reader.rest()).starts_with(encoding(written)) {
      succeeds and result == written and old reader.rest() == encoding(written) + reader.rest()
    }
  }

  var stretches = List<Stretch>(), total = 0
  stretch_count = reader.count()
  for i in 0..stretch_count {
    invariant total == values(stretches).size and is_allowed(stretches, is_strand)
    invariant every written: List<Stretch> {
      if is_allowed(written, is_strand) and (old reader.rest()).starts_with(encoding(written)) {
        stretch_count == written.size
          and stretches == written[..i]
          and old reader.rest()
            == wire.count_bytes(stretch_count)
              + written[..i].flat_map(one => one.encoding())
              + reader.rest()
      }
    }

    found = read(edit reader, is_strand)
    total += found.count()
    if total > wire.max_count { fail Damage.malformed }
    stretches.push(found)
  }

  stretches
}

fn read(edit reader: wire.Reader, is_strand: Bool) -> Stretch {
  claim if succeeds { result.is_allowed(is_strand) }
  claim every written: Stretch {
    if written.is_allowed(is_strand) and (old reader.rest()).starts_with(written.encoding()) {
      succeeds and result == written and old reader.rest() == written.encoding() + reader.rest()
    }
  }

  kind = reader.byte()
  count = reader.count()
  if count == 0 { fail Damage.malformed }
  match kind {
    stretch.plain_kind => :plain(plain.read(edit reader, count))
    stretch.ruled_kind => :ruled(ruled.read(edit reader, count))
    stretch.interleaved_kind if not is_strand =>
      :interleaved(count, read_strands(edit reader, count))
    else => fail Damage.malformed
  }
}

fn read_strands(edit reader: wire.Reader, count: Size) -> List<Strand> {
  claim if succeeds { are_allowed(count, result) }
  claim every written: List<Strand> {
    if are_allowed(count, written) and (old reader.rest()).starts_with(strand_bytes(written)) {
      succeeds and result == written and old reader.rest() == strand_bytes(written) + reader.rest()
    }
  }

  stride = reader.count()
  if stride < 2 { fail Damage.malformed }
  var strands = List<Strand>()
  for first in 0..stride {
    invariant strands.size == first and every i, strand in strands {
      is_allowed(strand, true) and values(strand).size == (count - i + stride - 1) / stride
    }

    invariant every written: List<Strand> {
      if are_allowed(count, written) and (old reader.rest()).starts_with(strand_bytes(written)) {
        stride == written.size
          and strands == written[..first]
          and old reader.rest()
            == wire.count_bytes(stride)
              + written[..first].flat_map(one => encoding(one))
              + reader.rest()
      }
    }

    strand = read_all(edit reader, is_strand: true)
    if total_count(strand) != strand_count(count, first, stride) { fail Damage.malformed }
    strands.push(strand)
  }

  strands
}
