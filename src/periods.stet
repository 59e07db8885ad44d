// Finds cycles, of any length, by comparing the terms with shifted copies of themselves.
import ./term { Term }
import ./window { Window }

// Up to this many repeats of a cycle vote on its terms.
const max_voters = 11

// Returns cycles that the terms seem to repeat, looking at shifts of less than `span`.
pub fn find(terms: [Term], span: Size) -> List<List<Term>> {
  var cycles = List<List<Term>>(), needed: Int = Window(terms, 0).confirmations
  for shift, matched in match_lengths(terms.first_items(span)) {
    if shift == 0 or matched < needed { continue }

    // A short cycle may be just a part of a longer one, so go on, but only for a much better match.
    needed = 2 * matched
    cycle = shortest(vote(terms, shift))
    if cycle.size > 1 { cycles.push_unique(cycle) }
  }

  cycles
}

// Returns, for each shift, how many terms from there on match the first ones. This is the
// Z algorithm, which takes linear time by reusing what it knows about the match that reaches
// furthest.
fn match_lengths(terms: [Term]) -> List<Size> {
  var lengths = List.filled(terms.size, Size(terms.size)), known_start = 0, known_end = 0
  for shift in 1..terms.size {
    var length = if shift < known_end {
      min(known_end - shift, lengths[shift - known_start])
    } else {
      0
    }

    while shift + length < terms.size and terms[length] == terms[shift + length] { length += 1 }
    lengths[shift] = length
    if shift + length > known_end { (known_start, known_end) = (shift, shift + length) }
  }

  lengths
}

// Returns the first `period` terms, corrected by their repeats. A misprint that was left in a cycle
// would have to be patched in every repeat.
pub fn vote(terms: [Term], period: Size) -> List<Term> {
  require 1 <= period <= terms.size

  first = terms[..period]
  var voters = List<[Term]>()
  for repeat in terms.first_items(max_voters * period).chunks(period) {
    if repeat.size == period and not is_mostly_same(repeat, first) { break }
    voters.push(repeat)
  }

  // The last repeat may be cut short, and votes as far as it goes. The first wins a tie.
  List.filled_by(period, i => {
    present = voters[..voters.size - Int(i >= voters[voters.size - 1].size)]
    winner = present.max_by(voter => present.count(other => other[i] == voter[i]))
    (winner else panic("the first repeat is whole"))[i]
  })
}

fn is_mostly_same(a: [Term], b: [Term]) -> Bool {
  var same = 0
  for i in 0..a.size { same += Int(a[i] == b[i]) }
  2 * same >= a.size
}

// A misprint can hide a period, but not its multiples.
fn shortest(take cycle: List<Term>) -> List<Term> {
  lengths = match_lengths(cycle)
  for period in 1..cycle.size {
    if cycle.size % period == 0 and period + lengths[period] == cycle.size {
      cycle.truncate(period)
      break
    }
  }

  cycle
}
