// A sequence is stored as a list of stretches, each of which holds the next so many terms.
//
// In a file, the list is a count and then each stretch. A stretch begins with a byte for its kind,
// and a count of its terms. What follows depends on the kind:
//
//   0  plain        the terms, as plain packed numbers
//   1  ruled        the rule, the starting terms and the misprints, as in ruled.stet
//   2  interleaved  a count of strands, which take turns to give a term, and each one's list of
//                   stretches. Those can't be interleaved themselves
import ./plain
import ./ruled { Ruled }
import ./term { Term }
import ./wire { Damage }

pub type Stretch =
  | plain(List<Term>)
  | ruled(Ruled)
  | interleaved(count: Size, strands: List<Strand>)

pub type Strand = List<Stretch>

const plain_kind = 0
const ruled_kind = 1
const interleaved_kind = 2

pub fn Stretch.count(self) -> Size {
  match self {
    :plain(terms) => terms.size
    :ruled(ruled) => ruled.count
    :interleaved(count, _) => count
  }
}

pub fn Stretch.is_period(self) -> Bool {
  self is :ruled(ruled) and ruled.rule.pattern is :period(_)
}

pub fn total_count(stretches: [Stretch]) -> Size { stretches.sum(stretch => stretch.count()) }

// Returns how many bytes the stretch takes in a file.
pub fn Stretch.size(self) -> Size {
  if self is :plain(terms) { return plain_size(terms) }
  var out = List<u8>()
  @write(edit out)
  out.size
}

pub fn plain_size(terms: [Term]) -> Size { 1 + wire.count_size(terms.size) + plain.size(terms) }

pub fn total_size(stretches: [Stretch]) -> Size { stretches.sum(stretch => stretch.size()) }

// Returns the proposal, which has to hold these terms, unless plain numbers would be no longer.
pub fn or_plain(take proposal: Stretch, terms: [Term]) -> Stretch {
  claim result is :plain(_) or result.size() < plain_size(terms)
  claim result == old proposal or (result is :plain(stored) and stored == terms)

  if proposal.size() < plain_size(terms) { proposal } else { :plain(terms) }
}

pub fn expand(stretches: [Stretch]) -> List<Term> {
  var terms = List<Term>()
  for stretch in stretches {
    match stretch {
      :plain(stored) => terms.extend(stored)
      :ruled(ruled) => terms.append(ruled.expand())
      :interleaved(count, strands) => terms.append(interleave(count, strands))
    }
  }

  terms
}

fn interleave(count: Size, strands: [Strand]) -> List<Term> {
  var terms = List.filled(count, Term.small(0))
  for first, strand in strands {
    for i, term in expand(strand) { terms[first + i * strands.size] = term }
  }

  terms
}

// Returns how many of `count` terms belong to the strand that begins with term number `first`.
pub fn strand_count(count: Size, first: Size, stride: Size) -> Size {
  require first < stride

  (count - first + stride - 1) / stride
}

pub fn write_all(stretches: [Stretch], edit out: List<u8>) {
  wire.put_count(edit out, stretches.size)
  for stretch in stretches { stretch.write(edit out) }
}

fn Stretch.write(self, edit out: List<u8>) {
  match self {
    :plain(terms) => {
      out.push(plain_kind)
      wire.put_count(edit out, terms.size)
      plain.write(terms, edit out)
    }
    :ruled(ruled) => {
      out.push(ruled_kind)
      wire.put_count(edit out, ruled.count)
      ruled.write(edit out)
    }
    :interleaved(count, strands) => {
      out.push(interleaved_kind)
      wire.put_count(edit out, count)
      wire.put_count(edit out, strands.size)
      for strand in strands { write_all(strand, edit out) }
    }
  }
}

pub fn read_all(edit reader: wire.Reader, is_strand: Bool = false) -> List<Stretch> {
  var stretches = List<Stretch>(), total = 0
  for _ in 0..reader.count() {
    kind = reader.byte()
    count = reader.count()
    total += count
    if count == 0 or total > wire.max_count { fail Damage.malformed }
    stretches.push(match kind {
      stretch.plain_kind => :plain(plain.read(edit reader, count))
      stretch.ruled_kind => :ruled(ruled.read(edit reader, count))
      stretch.interleaved_kind if not is_strand =>
        :interleaved(count, read_strands(edit reader, count))
      else => fail Damage.malformed
    })
  }

  stretches
}

fn read_strands(edit reader: wire.Reader, count: Size) -> List<Strand> {
  stride = reader.count()
  if stride < 2 { fail Damage.malformed }
  var strands = List<Strand>()
  for first in 0..stride {
    strand = read_all(edit reader, is_strand: true)
    if total_count(strand) != strand_count(count, first, stride) { fail Damage.malformed }
    strands.push(strand)
  }

  strands
}
