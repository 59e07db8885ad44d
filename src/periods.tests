import ./samples { noise, terms_of }

test "match lengths agree with a comparison at each shift" (bits: List<Bool>) {
  terms = terms_of(bits.map(bit => Int(bit)))
  expect match_lengths(terms)
    == List.filled_by(terms.size, shift => terms.common_prefix(terms[shift..]).size)
}

test "a misprint in the first repeat is outvoted, and one in the second doesn't double the period" {
  cycle = noise(20, 1000)
  var values = cycle.repeat(10)
  values[each(10, 21)] = -1
  expect find(terms_of(values), values.size) == [terms_of(cycle)]
}

test "the commonest term wins a vote, even without a majority" {
  cycle = noise(20, 1000)
  var values = cycle.repeat(5)
  for at in [8, 28, 48] { values[at] = -at }
  expect vote(terms_of(values), 20) == terms_of(cycle)
}

test "what follows a cycle has no vote" {
  cycle = noise(20, 1000)
  values = cycle.repeat(2) + List.filled(200, 0)
  expect find(terms_of(values), values.size) == [terms_of(cycle)]
}

type CycleLength = Int where 2 <= it <= 50

test "an opening term never outvotes the terms in its place, if it's alone and they agree" (
  length: CycleLength,
  opening: Int,
  more: u8,
) {
  cycle = noise(length, 1000)
  var values = copy cycle.repeat(200)[..2 * length + 1 + Int(more)]
  values[0] = opening
  expect vote(terms_of(values), length) == terms_of(cycle)
}

test "no term outvotes the others in its place, if it's alone and they agree" (
  length: CycleLength,
  wrong: (u16, Int),
  more: u8,
) {
  cycle = noise(length, 1000)
  var values = copy cycle.repeat(200)[..2 * length + 1 + Int(more)]
  at = Int(wrong.0) % values.size
  values[at] = wrong.1
  if at % length + 2 * length < values.size {
    expect vote(terms_of(values), length) == terms_of(cycle)
  }
}
