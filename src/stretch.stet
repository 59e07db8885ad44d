// A sequence is stored as a list of stretches, each of which holds the next so many terms.
//
// In a file, the list is a count and then each stretch. A stretch begins with a byte for its kind,
// and a count of its terms. What follows depends on the kind:
//
//   0  plain  the terms, as plain packed numbers
//   1  ruled  the rule, the starting terms and the misprints, as in ruled.stet
import ./plain
import ./ruled { Ruled }
import ./term { Term }
import ./wire { Damage }

pub type Stretch = plain(List<Term>) | ruled(Ruled)

const plain_kind = 0
const ruled_kind = 1

pub fn Stretch.count(self) -> Size {
  match self {
    :plain(terms) => terms.size
    :ruled(ruled) => ruled.count
  }
}

// Returns how many bytes the stretch takes in a file.
pub fn Stretch.size(self) -> Size {
  if self is :plain(terms) { return plain_size(terms) }
  var out = List<u8>()
  @write(edit out)
  out.size
}

pub fn plain_size(terms: [Term]) -> Size { 1 + wire.count_size(terms.size) + plain.size(terms) }

pub fn total_size(stretches: [Stretch]) -> Size { stretches.sum(stretch => stretch.size()) }

// Returns the proposal, which has to hold these terms, unless plain numbers would be no longer.
pub fn or_plain(take proposal: Stretch, terms: [Term]) -> Stretch {
  if proposal.size() < plain_size(terms) { proposal } else { :plain(terms) }
}

pub fn expand(stretches: [Stretch]) -> List<Term> {
  var terms = List<Term>()
  for stretch in stretches {
    match stretch {
      :plain(stored) => terms.extend(stored)
      :ruled(ruled) => terms.append(ruled.expand())
    }
  }

  terms
}

pub fn write_all(stretches: [Stretch], edit out: List<u8>) {
  wire.put_count(edit out, stretches.size)
  for stretch in stretches { stretch.write(edit out) }
}

fn Stretch.write(self, edit out: List<u8>) {
  match self {
    :plain(terms) => {
      out.push(plain_kind)
      wire.put_count(edit out, terms.size)
      plain.write(terms, edit out)
    }
    :ruled(ruled) => {
      out.push(ruled_kind)
      wire.put_count(edit out, ruled.count)
      ruled.write(edit out)
    }
  }
}

pub fn read_all(edit reader: wire.Reader) -> List<Stretch> {
  var stretches = List<Stretch>()
  for _ in 0..reader.count() {
    kind = reader.byte()
    count = reader.count()
    stretches.push(match kind {
      stretch.plain_kind => :plain(plain.read(edit reader, count))
      stretch.ruled_kind => :ruled(ruled.read(edit reader, count))
      else => fail Damage.malformed
    })
  }

  stretches
}
