import ./outlines { outlines }
import ./samples { noise, period, terms_of }

test "match lengths agree with a comparison at each shift" (bits: List<Bool>) {
  terms = terms_of(bits.map(bit => Int(bit)))
  expect match_lengths(terms)
    == List.filled_by(terms.size, shift => terms.common_prefix(terms[shift..]).size)
}

test "a misprint in the first repeat is outvoted, and one in the second doesn't double the period" {
  cycle = noise(20, 1000)
  var values = cycle.repeat(10)
  values[each(10, 21)] = -1
  expect find(terms_of(values), values.size) == [terms_of(cycle)]
}

test "the commonest term wins a vote, even without a majority" {
  cycle = noise(20, 1000)
  var values = cycle.repeat(5)
  for at in [8, 28, 48] { values[at] = -at }
  expect vote(terms_of(values), 20) == terms_of(cycle)
}

test "what follows a cycle has no vote" {
  cycle = noise(20, 1000)
  values = cycle.repeat(2) + List.filled(200, 0)
  expect find(terms_of(values), values.size) == [terms_of(cycle)]
}

type CycleLength = Int where 2 <= it <= 50

test "an opening term never outvotes the terms in its place, if it's alone and they agree" (
  length: CycleLength,
  opening: Int,
  more: u8,
) {
  cycle = noise(length, 1000)
  var values = copy cycle.repeat(200)[..2 * length + 1 + Int(more)]
  values[0] = opening
  expect vote(terms_of(values), length) == terms_of(cycle)
}

test "no term outvotes the others in its place, if it's alone and they agree" (
  length: CycleLength,
  wrong: (u16, Int),
  more: u8,
) {
  cycle = noise(length, 1000)
  var values = copy cycle.repeat(200)[..2 * length + 1 + Int(more)]
  at = Int(wrong.0) % values.size
  values[at] = wrong.1
  if at % length + 2 * length < values.size {
    expect vote(terms_of(values), length) == terms_of(cycle)
  }
}

test "a period is found, however long, even if it isn't repeated in full" {
  length = each(2, 7, 1000, 3000)
  values = noise(length, 1 << 30).repeat(4000 / length + 1)[..4000]
  expect outlines(values) == [:ruled(4000, period(length), [])]
}

test "a cycle that's nearly all zeros is a period, and not a constant with misprints" {
  expect outlines(List.filled_by(5000, n => Int(n % 100 == 99))) == [:ruled(5000, period(100), [])]
}

test "a special opening term isn't taken into a cycle whose repeats agree against it" {
  count = each(81, 100, 119, 120, 400)
  var values = copy noise(40, 1 << 20).repeat(10)[..count]
  values[0] = 5
  expect outlines(values) == [:plain(1), :ruled(count - 1, period(40), [])]
}

test "a period is found when no repeat is free of misprints" {
  var values = noise(200, 1000).repeat(20)
  misprints = List.filled_by(57, i => Size(70 * i + 9))
  for at in misprints { values[at] = -at }
  expect outlines(values) == [:ruled(4000, period(200), misprints)]
}

test "a wrong term in a cycle's first round is the misprint, if two later rounds agree" {
  var values = copy noise(40, 1 << 20).repeat(3)[..100]
  values[10] = 5
  expect outlines(values) == [:ruled(100, period(40), [10])]
}
