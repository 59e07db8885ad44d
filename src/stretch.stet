// A sequence is stored as a list of stretches, each of which holds the next so many terms.
//
// In a file, the list is a count and then each stretch. A stretch begins with a byte for its kind,
// and a count of its terms. What follows depends on the kind:
//
//   0  plain  the terms, as plain packed numbers
import ./plain
import ./term { Term }
import ./wire { Damage }

pub type Stretch = plain(List<Term>)

const plain_kind = 0

pub fn Stretch.count(self) -> Size {
  match self {
    :plain(terms) => terms.size
  }
}

pub fn expand(stretches: [Stretch]) -> List<Term> {
  var terms = List<Term>()
  for stretch in stretches {
    match stretch {
      :plain(stored) => terms.extend(stored)
    }
  }

  terms
}

pub fn write_all(stretches: [Stretch], edit out: List<u8>) {
  wire.put_count(edit out, stretches.size)
  for stretch in stretches { stretch.write(edit out) }
}

fn Stretch.write(self, edit out: List<u8>) {
  match self {
    :plain(terms) => {
      out.push(plain_kind)
      wire.put_count(edit out, terms.size)
      plain.write(terms, edit out)
    }
  }
}

pub fn read_all(edit reader: wire.Reader) -> List<Stretch> {
  var stretches = List<Stretch>()
  for _ in 0..reader.count() {
    kind = reader.byte()
    count = reader.count()
    if kind != plain_kind { fail Damage.malformed }
    stretches.push(:plain(plain.read(edit reader, count)))
  }

  stretches
}
