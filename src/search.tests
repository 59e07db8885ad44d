import big
import ./outlines { Outline, Role, cubic, outlines, planned, roles, with_wrong_term }
import ./rule { Rule }
import ./ruled
import ./samples { catalan_rule, catalans, change, cubes, derangement_rule, derangements }
import ./samples { drawn_rule, factorial_rule, factorials, fibonacci, modulo, noise, period }
import ./samples { polynomial, powers, recurrence, recurrent, squares, terms_of, usual_prime }
import ./samples { with_n, woven }
import ./sequences { Reduction, Sequence }
import ./varying { Shape }

test "any terms have a plan" (terms: List<Term>) { _ = planned(terms) }

test "a polynomial is found, even when its terms outgrow an Int" {
  expect outlines(squares(1000)) == [:ruled(1000, polynomial(2), [])]
  powers = List.filled_by(300, n => term.from_wide(i128(n.pow(7)) * (n - 150).pow(5)))
  expect planned(powers) == [:ruled(300, polynomial(12), [])]
}

test "a table is split where its rule changes" {
  line = List.filled_by(30, n => 5000 - 7 * n)
  expect outlines(squares(500) + line + noise(77, 1 << 20) + squares(60)) == [
    :ruled(500, polynomial(2), []),
    :ruled(30, polynomial(1), []),
    :plain(77),
    :ruled(60, polynomial(2), []),
  ]
}

test "a misprint is patched wherever it is, after the first term" {
  at = each(0..40)
  var values = squares(40)
  values[at] += 1
  expect outlines(values) == with_wrong_term(40, polynomial(2), at)
}

test "noise, and a rule that's no shorter, are stored plain" {
  expect outlines(noise(500, each(2, 10, 1 << 40))) == [:plain(500)]
  expect outlines([1, 2, 3, 4, 5, 6]) == [:plain(6)]
  expect outlines([]) == []
}

test "a run of zeros among large terms is cut out, though it needs no rule" {
  around = noise(50, 1 << 40)
  expect outlines(around + List.filled(40, 0) + around.reversed())
    == [:plain(50), :plain(40), :plain(50)]
}

test "a period is found, however long, even if it isn't repeated in full" {
  length = each(2, 7, 1000, 3000)
  values = noise(length, 1 << 30).repeat(4000 / length + 1)[..4000]
  expect outlines(values) == [:ruled(4000, period(length), [])]
}

test "a cycle that's nearly all zeros is a period, and not a constant with misprints" {
  expect outlines(List.filled_by(5000, n => Int(n % 100 == 99))) == [:ruled(5000, period(100), [])]
}

test "a special opening term isn't taken into a cycle whose repeats agree against it" {
  count = each(81, 100, 119, 120, 400)
  var values = copy noise(40, 1 << 20).repeat(10)[..count]
  values[0] = 5
  expect outlines(values) == [:plain(1), :ruled(count - 1, period(40), [])]
}

test "a period is found when no repeat is free of misprints" {
  var values = noise(200, 1000).repeat(20)
  misprints = List.filled_by(57, i => Size(70 * i + 9))
  for at in misprints { values[at] = -at }
  expect outlines(values) == [:ruled(4000, period(200), misprints)]
}

test "Fibonacci numbers are found at any size, through a misprint" {
  var terms = recurrence([1, 1]).generate(terms_of([0, 1]), 301)
  expect terms[300].text() == "222232244629420445529739893461909967206666939096499764990979600"
  at = each(0, 1, 3, 150, 300)
  terms[at] = :small(77)
  expect planned(terms) == with_wrong_term(301, recurrence([1, 1]), at)
}

test "a rule that has to be divided to run backward still reaches the start" {
  var terms = recurrence([5, -6]).generate(terms_of([2, 5]), 100)
  for at in [1, 6, 11] { terms[at] = :small(0) }
  expect planned(terms) == [:ruled(100, recurrence([5, -6]), [1, 6, 11])]
}

test "a polynomial's modulus is found, whether it wraps often or just once" {
  (scale, modulus) = each((123_456_789, 1_000_000_007), (1, 900_000_011), (987_654_321, 1 << 32))
  values = List.filled_by(1000, n => scale * n.pow(3) % modulus)
  expect outlines(values) == [:ruled(1000, modulo(modulus, polynomial(3)), [])]
}

test "a recurrence that starts out exact gives its modulus away when it wraps" {
  modulus = each(1_000_000_007, 1_000_000_000, Int.max_value())
  var values: List<Int> = [0, 1]
  for n in 2..500 {
    values.push(Int((i128(values[n - 1]) + values[n - 2]) % modulus))
  }

  expect outlines(values) == [:ruled(500, modulo(modulus, recurrence([1, 1])), [])]
}

test "a recurrence is found modulo a prime of any size, through misprints" {
  prime = each(13, 101, 10_007, 715_827_883, (1 << 63) - 25)
  coefficients: List<Int> = [3, -5, 0, 6, 2]
  var values = recurrent(coefficients, 600, prime)
  for at in [2, 300, 301, 599] { values[at] += 1 }
  expect outlines(values)
    == [:ruled(600, modulo(prime, recurrence(coefficients)), [2, 300, 301, 599])]
}

// The table has to get its own rule, or an answer that's as short, and nothing is a misprint.
fn expect_own_rule(base: Int, modulus: Int, count: Size) {
  terms = terms_of(powers(base, modulus, count))
  found = plan(terms)
  expect not roles(found).has(:misprinted)
  if terms[count - 1].is_zero() { return }
  nearest = if 2 * base > modulus { base - modulus } else { base }
  own = ruled.fit(modulo(modulus, recurrence([nearest])), terms[..1], terms)
  expect stretch.total_size(found) <= Stretch.ruled(own).size()
}

type SmallModulus = Int where 2 <= it <= 1000
type PowerCount = Int where 100 <= it <= 2500

test "powers modulo any number up to 1,000 get their own rule" (
  base: u16,
  modulus: SmallModulus,
  count: PowerCount,
) {
  expect_own_rule(Int(base) % modulus, modulus, count)
}

test "the powers of every base get their own rule, modulo numbers with many factors" {
  for modulus in [10, 12, 36, 100, 210, 672, 768, 1000] {
    for base in 0..modulus { expect_own_rule(base, modulus, 100) }
  }
}

test "powers get their rule under a heading, in a column, and through a misprint" {
  own = modulo(10, recurrence([2]))
  expect outlines([1, 2, 10] + powers(2, 10)) == [:plain(3), :ruled(100, own, [])]
  expect outlines([3] + powers(700, 894, 200))
    == [:plain(1), :ruled(200, modulo(894, recurrence([-194])), [])]
  expect outlines([360, 455] + powers(294, 801))
    == [:plain(2), :ruled(100, modulo(801, recurrence([294])), [])]
  expect outlines(woven([cubes(100), powers(2, 10)]))
    == [:interleaved([[cubic(100)], [:ruled(100, own, [])]])]

  var values = powers(2, 10)
  values[50] = 7
  expect outlines(values) == [:ruled(100, own, [50])]
}

test "a 1 that's a misprint isn't taken for the start of powers" {
  var values = List.filled(90, 40)
  values[2] = 1
  expect outlines(values) == [:ruled(90, polynomial(0), [2])]
}

test "a long recurrence is found modulo a small prime, or one that contests like" {
  prime = each(2, 998_244_353)
  coefficients = List.filled_by(89, i => Int(i is 37 | 88))
  expect outlines(recurrent(coefficients, 2000, prime))
    == [:ruled(2000, modulo(prime, recurrence(coefficients)), [])]
}

test "the greatest order is reached in a table of 4,096 terms" {
  prime = each(1009, 1_000_000_009)
  coefficients = List.filled_by(passes.max_order, i => i % 7 + 1 + i / 100)
  expect outlines(recurrent(coefficients, 4096, prime))
    == [:ruled(4096, modulo(prime, recurrence(coefficients)), [])]
}

test "the search reaches as far as README.md says" {
  powers = List.filled_by(4096, n => term.from_big(big.Integer.from_int(n).pow(65)))
  expect planned(powers) == [:ruled(4096, polynomial(65), [])]

  steep = recurrence([(1 << 62) - 20])
  expect planned(steep.generate(terms_of([1]), 50)) == [:ruled(50, steep, [])]

  coefficients = List.filled_by(32, i => i + 1)
  expect outlines(recurrent(coefficients, 4096, 715_827_883))
    == [:ruled(4096, modulo(715_827_883, recurrence(coefficients)), [])]

  strands = List.filled_by(12, i => recurrent([i + 2, 9], 342, 1_000_003))
  expected: List<List<Outline>> =
    List.filled_by(12, i => [:ruled(342, modulo(1_000_003, recurrence([i + 2, 9])), [])])
  expect outlines(woven(strands)) == [:interleaved(expected)]
}

// Starting terms that make a long recurrence look like a simpler one for a while.
type Opening = ones | counting | first_only | last_only

fn Opening.seeds(self, order: Size) -> List<Int> {
  List.filled_by(order, n => match self {
    :ones => 1
    :counting => n
    :first_only => Int(n == 0)
    :last_only => Int(n == order - 1)
  })
}

// Each modulus, and the greatest order that README.md gives for it.
table Remainders | modulus: Int? | max_order: Size {
  exact          | none          | 256
  tiny           | 3             | 256
  small          | 1009          | 256
  contest        | 998_244_353   | 256
  arbitrary      | 715_827_883   | 32
}

test "a table of 4,096 terms that follows one recurrence gets it, or a simpler one" (
  lags: (u8, u8),
  subtracts: Bool,
  opening: Opening,
  remainders: Remainders,
) {
  // The rule is a(n) = a(n-j) + a(n-k), less a(n-j-k) if it subtracts, as for two coins.
  longest = remainders.max_order / if subtracts { 2 } else { 1 }
  (j, k) = (1 + Int(lags.0) % longest, longest - Int(lags.1) % longest)
  var coefficients = List.filled(if subtracts { j + k } else { max(j, k) }, 0)
  coefficients[j - 1] += 1
  coefficients[k - 1] += 1
  if subtracts { coefficients[j + k - 1] = -1 }

  rule = Rule { pattern: :recurrence(coefficients), modulus: remainders.modulus }
  seeds = opening.seeds(rule.order()).map(seed => seed % (remainders.modulus else 1000))
  terms = rule.generate(terms_of(seeds), 4096)
  found = plan(terms)
  own = Stretch.ruled(ruled.fit(rule, terms_of(seeds), terms))
  expect stretch.total_size(found) <= own.size()
    or (found is [:ruled(fitted)]
      and fitted.misprints.is_empty()
      and fitted.rule.order() < rule.order())
}

test "the ways to make change get their rule through a misprint, under a heading, and in copies" {
  set_time_limit(120s)
  modulus = each(none, some(1009), some(usual_prime))
  values = change([1, 5, 10, 25], 5000).map(ways => ways % (modulus else Int.max_value()))
  [:ruled(5000, rule, [])] = outlines(values) else panic("they have one rule")
  expect rule.order() == 41
  own = Outline.ruled(5000, rule, [])
  expect outlines([2027] + values) == [:plain(1), own]
  expect outlines(values.repeat(2)) == [own, own]

  var spoiled = values
  spoiled[30] += 1
  expect outlines(spoiled) == [:ruled(5000, rule, [30])]
}

test "a table is split where only its modulus changes" {
  values = recurrent([7, 9], 400, 1_000_003) + recurrent([7, 9], 90, 999_983)
  expect outlines(values) == [
    :ruled(400, modulo(1_000_003, recurrence([7, 9])), []),
    :ruled(90, modulo(999_983, recurrence([7, 9])), []),
  ]
}

test "interleaved sequences each get their own rule, or none" {
  var reduced = recurrent([7, 9], 300, 1_000_003)
  reduced[2] = 0
  expect outlines(woven([squares(300), noise(300, 1 << 20), reduced])) == [
    :interleaved([
      [:ruled(300, polynomial(2), [])],
      [:plain(300)],
      [:ruled(300, modulo(1_000_003, recurrence([7, 9])), [2])],
    ]),
  ]
}

test "a strand is split where its rule changes" {
  changing = squares(200) + noise(9, 1 << 30).repeat(20)
  expect outlines(woven([List.filled_by(380, n => n), changing])) == [
    :interleaved([
      [:ruled(380, polynomial(1), [])],
      [:ruled(200, polynomial(2), []), :ruled(180, period(9), [])],
    ]),
  ]
}

test "a table is split where the number of strands changes" {
  strands = [1009, 5003, 70_001, 1_000_003, 715_827_883].map(prime => recurrent([7, 9], 200, prime))
  found = outlines(woven(strands[..2]) + squares(100) + woven(strands[2..]))
  expect found is [:interleaved([[_], [_]]), :ruled(100, _, []), :interleaved([[_], [_], [_]])]
}

test "a table with many columns is taken column by column" {
  columns = List.filled_by(23, i => recurrent([i + 2, 9], 60, 1_000_003))
  expected: List<List<Outline>> =
    List.filled_by(23, i => [:ruled(60, modulo(1_000_003, recurrence([i + 2, 9])), [])])
  expect planned(terms_of(woven(columns)), width: 23) == [:interleaved(expected)]
}

test "a rule is still found after a long stretch that nearly has one" {
  nearly_constant = noise(40_000, 10).map(digit => Int(digit == 0))
  found = outlines(nearly_constant + recurrent([7, 9], 100, 1_000_003))
  expect found.last() == :ruled(100, modulo(1_000_003, recurrence([7, 9])), [])
}

test "misprints near the start don't leave a clumsy rule in place of a simple one" {
  misprints: List<Size> = [1, 3, 9, 13, 57, 161, 297, 299]
  var values = each(squares(300), List.filled(300, 5), recurrent([1, 2, 2, 1], 300, 13))
  for at in misprints { values[at] += 900 }
  expect outlines(values) is [:ruled(300, found, patched)]
    and found.order() <= 4
    and patched == misprints
}

test "any mix of rules, strands and misprints has a plan" (
  sections: [(Sequence, Sequence?, u8); 4],
  misprints: List<(u16, i128)>,
) {
  var values = List<Int>()
  for (first, second, count) in sections {
    values.append(
      if second is some(other) {
        woven([first.values(Int(count) / 2 + 2), other.values(Int(count) / 2 + 2)])
      } else {
        first.values(count)
      }
    )
  }

  var terms = terms_of(values)
  for (at, given) in misprints {
    if not terms.is_empty() { terms[Int(at) % terms.size] = term.from_wide(given) }
  }

  _ = planned(terms)
}

// A sequence, and which of its terms are wrong.
data Spoiled { count: SpoiledCount, first: Bool, middle: Bool, last: Bool }
type SpoiledCount = Int where 40 <= it <= 200

test "a wrong term is a misprint inside a sequence or at the table's end, and else is left out" (
  sequences: [Spoiled; 3],
  strand: Bool?,
) {
  var values = List<Int>(), expected = List<Role>()
  for i, spoiled in sequences {
    (start, count) = (values.size, spoiled.count)
    values.append(List.filled_by(count, n => (n + 1000 * i + 7).pow(i + 2)))
    expected.grow_by(count, :follows_rule)
    for (at, is_wrong, role) in [
      (start, spoiled.first, Role.outside),
      (start + count / 2, spoiled.middle, Role.misprinted),
      (start + count - 1, spoiled.last, Role.outside),
    ] {
      if is_wrong { (values[at], expected[at]) = (-1 - at, role) }
    }
  }

  if strand is some(comes_first) {
    other = recurrent([7, 9], values.size, 1_000_003)
    values = woven(if comes_first { [values, other] } else { [other, values] })
    expected = expected.flat_map(role => {
      copy if comes_first { [role, Role.follows_rule] } else { [Role.follows_rule, role] }
    })
  }

  if expected.last() == :outside { expected[expected.size - 1] = :misprinted }
  expect roles(plan(terms_of(values))) == expected
}

// Returns four kinds of sequence. Those of one kind are so alike that, interleaved, they also
// follow one rule. The last are cycles.
fn alike(which: Int) -> [List<Int>; 4] {
  [
    Sequence.scaled_power(i16(1000 * which + 7), 1).values(60, skip: 1),
    Sequence.scaled_power(i16(which * which + 3), 2).values(60, skip: 50 * which + 9),
    Sequence.fibonacci_numbers(:contest).values(60, skip: 100 * which + 50),
    Sequence.cycle(5, 1 << 20, u8(which)).values(60),
  ]
}

test "a wrong term at the edge of any column is left out, and one inside it is a misprint" {
  (kind, stride, row) = (each(0..4), each(2, 3, 6), each(0, 59))
  (at_edge, inside) = (row * stride + each(0..stride), 30 * stride + 1)
  var values = woven(List.filled_by(stride, which => alike(which)[kind])) + cubes(60)
  (values[at_edge], values[inside]) = (-5, -6)

  // One to a line, only cycles don't show that they're several sequences.
  width = if kind == 3 { stride } else { each(stride, 1) }
  for at, role in roles(plan(terms_of(values), width)) {
    if at == at_edge {
      expect role is :outside
    } else if at / stride == row {
      // A rule that the columns share stops short of the rest of that row.
      expect role is not :misprinted
    } else {
      expect role == if at == inside { Role.misprinted } else { Role.follows_rule }
    }
  }
}

test "one sequence keeps the misprints on its first line" {
  var values = each(fibonacci(200), cubes(200), recurrent([7, 9, 4], 200, 1_000_003))
  values[1] = -1
  expect planned(terms_of(values), width: each(2, 10)) is [:ruled(200, _, [1])]

  var cycle = noise(7, 1000).repeat(30)
  cycle[1] = -1
  expect planned(terms_of(cycle), width: each(2, 7)) is [:ruled(210, _, [1])]
}

// Checks each period against the sections that it covers, each packed alone. The sections are
// `counts` terms long, and are how the table was really put together.
fn expect_periods_shorter(stretches: [Stretch], counts: [Size]) {
  terms = stretch.expand(stretches)
  var start = 0
  for found in stretches {
    end = start + found.count()
    if found is :ruled(fitted) and fitted.rule.pattern is :period(length) {
      alone = sections_alone(terms, counts, start, end)

      // A period that's one section's own rule may run on through a few wrong terms, which makes
      // them misprints.
      runs_on = not fitted.misprints.is_empty() and counts.any(count => count > length)

      // If all the terms are irregular, nothing in them shows where a section ends.
      has_rule = alone.any(section => section.any(part => part is not :plain(_)))
      if alone.size > 1 and has_rule and not runs_on {
        expect found.size() < alone.sum(section => stretch.total_size(section))
      }
    }

    start = end
  }
}

// Plans what each section has between `start` and `end`. The search isn't told where a section
// ends, so two neighbors count as one if it can't see that place even though no period is in the
// way.
fn sections_alone(terms: [Term], counts: [Size], start: Size, end: Size) -> List<List<Stretch>> {
  var plans = List<List<Stretch>>(), at = 0
  for count in counts {
    (from, to) = (max(at, start), min(at + count, end))
    at += count
    if from >= to { continue }
    own = plan(terms[from..to])
    if plans.last() is some(last) {
      apart = last + own
      together = plan(stretch.expand(apart))
      is_missed = stretch.total_size(together) > stretch.total_size(apart)
      if is_missed and not together.any(has_period) {
        plans[plans.size - 1] = together
        continue
      }
    }

    plans.push(own)
  }

  plans
}

fn has_period(found: Stretch) -> Bool {
  found.is_period()
    or (found is :interleaved(_, strands) and strands.any(strand => strand.any(has_period)))
}

type Copies = Int where 2 <= it <= 5

test "a period is shorter than the sections that it covers, each packed alone" (
  repeated: (Sequence, u8),
  between: (Sequence, u8)?,
  copies: Copies,
  cut: u8,
  misprints: [(u16, u32)?; 3],
  is_strand: Bool,
) {
  sequence = repeated.0.values(Int(repeated.1) + 1)
  var sections = List<List<Int>>()
  for _ in 1..copies {
    sections.push(sequence)
    if between is some((part, count)) { sections.push(part.values(count)) }
  }

  sections.push(sequence[..sequence.size - Int(cut) % sequence.size])
  var values = sections.flat_map(section => section)
  for misprint in misprints {
    if misprint is some((at, given)) { values[Int(at) % values.size] = given }
  }

  counts: List<Size> = sections.map(section => section.size)
  if is_strand {
    values = woven([values, recurrent([7, 9], values.size, 1_000_003)])
  }

  proposals = propose(terms_of(values), :whole(1))
  expect stretch.expand(proposals) == terms_of(values)
  stretches = vetting.vet(proposals, terms_of(values))
  if not is_strand {
    expect_periods_shorter(stretches, counts)
  } else if stretches is [:interleaved(_, [strand, _])] {
    expect_periods_shorter(strand, counts)
  }
}

test "each copy has its rule, when the last is cut short or irregular terms lie between" {
  expect outlines(cubes(100).repeat(3)[..240]) == [cubic(100), cubic(100), cubic(40)]
  expect outlines(cubes(100) + noise(30, 1 << 20) + cubes(100))
    == [cubic(100), :plain(30), cubic(100)]
}

test "a copy keeps a rule of high order" {
  coefficients = List.filled_by(20, i => i + 1)
  rule = modulo(1_000_000_007, recurrence(coefficients))
  expect outlines(recurrent(coefficients, 200, 1_000_000_007).repeat(3))
    == List.filled(3, Outline.ruled(200, rule, []))
}

test "copies within copies get their rules, and a period within them stays" {
  found = outlines((cubes(100).repeat(2) + noise(5, 1000).repeat(40)).repeat(2))
  expect found == [cubic(100), cubic(100), :ruled(200, period(5), [])].repeat(2)
}

test "a sequence that appears twice in a strand keeps its rule" {
  expect outlines(woven([cubes(200).repeat(2), recurrent([7, 9], 400, 1_000_003)])) == [
    :interleaved([
      [cubic(200), cubic(200)],
      [:ruled(400, modulo(1_000_003, recurrence([7, 9])), [])],
    ]),
  ]
}

test "copies are told apart where the sequence starts again, wherever the period began" {
  (from, to) = each((0, 40), (1, 100), (3, 100), (60, 100))
  expect outlines(cubes(100)[from..to] + cubes(100).repeat(3))
    == [cubic(to - from), cubic(100), cubic(100), cubic(100)]
}

test "a last copy that goes on further is one stretch" {
  count = each(103, 150)
  expect outlines(cubes(100).repeat(2) + cubes(count)) == [cubic(100), cubic(100), cubic(count)]
}

test "a number in a heading doesn't shift the copies" {
  expect outlines([5] + cubes(100).repeat(3)) == [:plain(1), cubic(100), cubic(100), cubic(100)]
}

test "a wrong term anywhere in any copy is patched in that copy, or left outside its edge" {
  (which, at) = (each(0..3), each(0, 1, 20, 38, 39))
  var values = cubes(40).repeat(3), expected = List.filled(3, List.filled(1, cubic(40)))
  values[40 * which + at] += 7
  expected[which] = if at == 39 and which < 2 {
    [cubic(39), :plain(1)]
  } else {
    with_wrong_term(40, polynomial(3), at)
  }

  expect outlines(values) == expected.flat_map(one => one)
}

test "a misprint near the end of a copy is patched, though another sequence follows it" {
  at = each(98, 298)
  var values = (cubes(100) + squares(100)).repeat(2)
  values[at] += 7
  expect outlines(values) is [:ruled(100, _, first), :ruled(100, _, []), :ruled(100, _, second), _]
    and first + second == [98]
}

test "a misprint near the end of a copy is patched, though irregular terms follow it" {
  more = each(1, 2)
  var values = cubes(100) + (noise(30, 1 << 20) + cubes(100)).repeat(more)
  values[98] += 7
  expect outlines(values) == [cubic(100, [98])] + [Outline.plain(30), cubic(100)].repeat(more)
}

test "interleaved sequences that appear twice keep their rules" {
  pair = woven([recurrent([7, 9], 200, 1_000_003), recurrent([3, 5], 200, 999_983)])
  expect outlines(pair.repeat(2)) == outlines(pair).repeat(2)
}

test "where interleaved sequences repeat, only an irregular one is left as a period" {
  pair = woven([cubes(200), noise(200, 1 << 20)])
  expect outlines(pair.repeat(3))
    == [:interleaved([List.filled(3, cubic(200)), [:ruled(600, period(200), [])]])]
}

test "irregular terms aren't a period if they're shorter apart from what lies between them" {
  large = noise(14, 1 << 30)
  expect outlines(large + noise(100, 10) + large) == [:plain(14), :plain(100), :plain(14)]
}

test "a period is still followed through 16 wrong terms in a row" {
  sequence = noise(5, 1000).repeat(32)[..159]
  found = outlines(sequence + recurrent([0, 1], 16, 5) + sequence)
  expect found == [:ruled(334, period(5), List.filled_by(16, i => Size(159 + i)))]
}

test "a stretch within a copy gets the rule that it would get alone" {
  reduced = recurrent([6, 1], 57, 5)
  expected = [Outline.plain(4), :ruled(57, modulo(5, recurrence([1, 1])), [])]
  expect outlines((squares(4) + reduced).repeat(2)) == expected.repeat(2)
}

test "one copy shows where the rule ends in another, whose misprint hides it" {
  var values = copy (cubes(200) + noise(30, 10)).repeat(3)[..500]
  values[198] += 7
  expect outlines(values) == [cubic(200, [198]), :plain(30), cubic(200), :plain(30), cubic(40)]

  between = noise(22, 2)
  var small = copy (squares(11).map(square => 3 * square) + between).repeat(3)[..76]
  small[4] = 0
  expect plan(terms_of(small[..70])).all(found => not found.is_period())

  // Once a third copy outvotes the misprint, the period is the shorter.
  expect outlines(small) == [:ruled(76, period(33), [4])]
  expect_periods_shorter(plan(terms_of(small)), [11, 22, 11, 22, 10])
}

test "a misprint next to irregular terms is patched, even if every copy has it" {
  at = each(2, 198)
  var sequence = copy cubes(202)[2..]
  sequence[at] += 1 << 40
  cycle = if at == 2 { noise(5, 1000) + sequence } else { sequence + noise(5, 1000) }
  expect outlines(cycle.repeat(3)).filter(found => found is not :plain(_))
    == [cubic(200, [at])].repeat(3)
}

test "copies are weighed against a period with their special opening terms left outside" {
  sequence = [1] + List.filled_by(29, n => 4 * (n + 1))
  expect outlines(sequence.repeat(2)) == [Outline.plain(1), :ruled(29, polynomial(1), [])].repeat(2)
  expect outlines(sequence.repeat(3)) == [:ruled(90, period(30), [])]
}

test "a misprint is patched where one rule runs on from one copy into the next" {
  at = each(59, 60, 119, 120)
  var values = fibonacci(300, 10)
  values[at] = 77
  expect outlines(values) == [:ruled(300, modulo(10, recurrence([1, 1])), [at])]
}

test "a power that's divided and rounded down is one stretch, and every term follows its rule" {
  (scale, degree, divisor) = (each(1, 2), each(1..=3), each(2..=12))
  exact = List.filled_by(100, n => scale * (n + 1).pow(degree) / divisor)
  for values in [exact, exact.map(value => value % 10_007)] {
    found = plan(terms_of(values))
    expect found.size == 1 and roles(found).all(role => role is :follows_rule)
  }
}

test "a table modulo a prime that contests like has no misprint, wherever it stops" {
  prime = each(998_244_353, 1_000_000_007, 1_000_000_009)
  values = each(
    fibonacci(60, prime),
    powers(2, prime, 60),
    powers(3, prime, 60),
    List.filled_by(60, n => n.pow(6) % prime),
  )

  for count in 1..=60 {
    expect not roles(plan(terms_of(values[..count]))).has(:misprinted)
  }
}

test "where a reduced polynomial is negative, only a wrong term is a misprint" {
  (prime, dip, wrong) = (each(905_068_309, 1_000_000_007), each(1..=8), each(5, 11, 77))
  (linear, constant) = (2 * dip, dip * dip - each(1, 2))
  var values = List.filled_by(100, n => (n * n - linear * n + constant).floor_mod(prime))
  values[wrong] += 10
  for at, role in roles(plan(terms_of(values))) { expect role is not :misprinted or at == wrong }
}

test "no modulus is made up to explain one term that's mistyped too small" {
  var values = powers(3, Int.max_value(), 30)
  values[29] /= 10
  expect outlines(values) == [:ruled(30, recurrence([3]), [29])]

  // A number that follows a countdown would fit a modulus too.
  expect outlines(List.filled_by(50, n => 49 - n) + [2027]) == [:ruled(51, polynomial(1), [50])]
}

test "a wrong term in a cycle's first round is the misprint, if two later rounds agree" {
  var values = copy noise(40, 1 << 20).repeat(3)[..100]
  values[10] = 5
  expect outlines(values) == [:ruled(100, period(40), [10])]
}

test "the commonest tables get their rules, modulo any prime from 1,000 to 2^63" {
  prime = each(1009, 65_537, 10_000_019, usual_prime, (1 << 61) - 1, (1 << 63) - 25)
  expect outlines(factorials(100, prime)) == [:ruled(100, factorial_rule(prime), [])]
  expect outlines(catalans(100, prime)) == [:ruled(100, catalan_rule(prime), [])]
  expect outlines(derangements(100, prime)) == [:ruled(100, derangement_rule(prime), [])]
}

type Place = Int where 1 <= it < 100

test "a rule with n of any shape is found in 100 terms, through a misprint" (
  shape: Shape,
  seed: u16,
  at: Place,
) {
  if shape.degree == 0 { return }  // That's a recurrence.
  modulus = each(none, some(715_827_883), some((1 << 63) - 25))
  rule = drawn_rule(shape, modulus, seed)
  var terms = rule.generate(terms_of(noise(shape.order, 1 << 29, seed)), 100)
  terms[at] = :small(-7)
  expect planned(terms) == [:ruled(100, rule, [at])]
}

test "a wrong term among Catalan numbers is patched wherever it is, after the first" {
  (at, prime) = (each(0..100), each(1009, usual_prime))
  var values = catalans(100, prime)
  values[at] += 1
  expect outlines(values)
    == with_wrong_term(100, catalan_rule(prime).counted_from(Int(at == 0)), at)
}

test "exact rules are found at any size, and with fractions" {
  huge = term.parse("7".repeat(3000)) else panic("it's a number")
  (rule, seed) = each(
    (factorial_rule(none), huge),
    (with_n([[1, 0], [-1, 201]]), Term.small(1)),
    (with_n([[2], [3]]), term.from_wide(i128(1) << 120)),
  )

  expect planned(rule.generate([seed], 120)) == [:ruled(120, rule, [])]
}

test "a stretch ends where a division would leave a remainder" {
  halving = with_n([[2], [3]])
  terms = halving.generate([term.from_wide(i128(1) << 99)], 100)
  expect planned(terms + terms_of([5])) == [:ruled(100, halving, []), :plain(1)]
}

test "a stretch ends where its factor of a(n) is 0, and what follows is searched afresh" {
  later = catalan_rule(1009).counted_from(1008)
  expected: List<Outline> = [:ruled(1008, catalan_rule(1009), []), :ruled(1009, later, [])]
  expect outlines(catalans(2217, 1009)) == expected + [Outline.ruled(200, later, [])]
  expect outlines([2027] + catalans(2017, 1009)) == [Outline.plain(1)] + expected
}

test "factorials keep the zeros that they end in" {
  before = each(List<Int>(), [2027], squares(300))
  expect outlines(before + factorials(5000, 1009)).last() == :ruled(5000, factorial_rule(1009), [])
}

test "the numbers in a heading stay outside a rule with n" {
  heading = copy [2027, 3, 14, 15, 92, 65][..each(1..=6)]
  (values, rule) = each(
    (derangements(100), derangement_rule()),
    (catalans(100), catalan_rule()),
    (factorials(100), factorial_rule()),
  )

  expect outlines(heading + values) == [:plain(heading.size), :ruled(100, rule, [])]
}

test "a polynomial stays, though a rule with n would be shorter" {
  binomials = with_n([[1, 0], [1, 20]]).generate(terms_of([1]), 200)
  (modulus, at) = (each(none, some(715_827_883)), each(1, 10, 150))
  var terms = binomials.map(one => if modulus is some(m) { Term.small(one.reduce(m)) } else { one })
  terms[at] = :small(7)
  expect planned(terms) == [:ruled(200, Rule { ..polynomial(20), modulus }, [at])]
}

test "a long recurrence stays too, though its strands have rules with n" {
  modulus = each(none, some(10_007))
  terms = terms_of([0; 35]) + with_n([[1, 0], [2, 70]], modulus).generate(terms_of([1]), 965)
  found = planned(terms)
  expect found.last() is some(:ruled(count, rule, [])) and count >= 965 and rule.order() == 36
}

test "binomials of too high a degree for a polynomial get a rule with n" {
  rule = with_n([[1, 0], [1, 80]], each(none, some(usual_prime)))
  expect planned(rule.generate(terms_of([1]), 200)) == [:ruled(200, rule, [])]
}

test "a table is split between rules with n, and each copy gets its rule" {
  values = factorials(120) + catalans(100) + noise(30, 1 << 30) + derangements(150)
  expected = [
    Outline.ruled(120, factorial_rule(), []),
    :ruled(100, catalan_rule(), []),
    :plain(30),
    :ruled(150, derangement_rule(), []),
  ]

  expect outlines(values) == expected
  expect outlines(values.repeat(2)).filter(found => found is not :plain(_)).size == 6
  expect outlines(catalans(100).repeat(3)) == List.filled(3, expected[1])
}

// Sequences from a camp's tables. Many of them open with the same few terms.
fn camp_sequences(by: Reduction) -> List<Sequence> {
  [
    :factorial_numbers(by),
    :catalan_numbers(by),
    :derangement_numbers(by),
    :fibonacci_numbers(by),
    :sums_of_ten(by),
    :growth(2, by),
    :rounded(10),
    :quarter_squares,
  ]
}

test "the sequence that opens a table keeps the rule that it gets alone, whichever follows" {
  set_time_limit(120s)
  (which, by) = (each(0..8), each(Reduction.large, Reduction.contest))
  first = camp_sequences(by)[which]
  (count, more) = each((500, 500), (100, 1170), (1000, 100))
  opening = first.values(count)
  [:ruled(_, own, [])] = outlines(opening) else {
    // So few of these look simpler for too long, and have no one rule even alone.
    expect first is :sums_of_ten(_) and count == 100
    return
  }

  for i, second in camp_sequences(:contest) {
    // The same sequence again may really be the first one's remainders.
    if i == which { continue }
    found = outlines(opening + second.values(more))

    // Its last few terms may fit the next sequence too.
    expect found[0] is :ruled(kept, rule, _) and rule == own and kept >= count - 10
  }
}

test "a constant keeps its rule before terms that nearly follow it" {
  sparse = noise(5000, 10).map(digit => Int(digit == 0))
  expect outlines(List.filled(5000, 0) + [1] + sparse)[0] == :ruled(5000, polynomial(0), [])
}

test "a sequence takes no modulus from the next one's opening terms" {
  tenths = Sequence.rounded(10).values(1000)
  next = each(List.filled_by(1000, n => n / 5), Sequence.sums_of_ten(:contest).values(1000))
  expect outlines(tenths + next) is [:ruled(1000, rule, []), :ruled(1000, _, [])]
    and rule.modulus is none
}

test "a sequence keeps its own modulus, however few of its terms are reduced" {
  (count, between) = (each(31, 33, 40, 60), each(List<Int>(), [2027]))
  next = each(copy cubes(105)[5..], noise(100, 1 << 20), noise(100, 1 << 27))
  expect outlines(powers(2, usual_prime, count) + between + next)[0]
    == :ruled(count, modulo(usual_prime, recurrence([2])), [])
}

test "a later sequence isn't lost to the next one either" {
  expect outlines(cubes(3000) + catalans(500, 10_007) + factorials(500))
    == [cubic(3000), :ruled(500, catalan_rule(10_007), []), :ruled(500, factorial_rule(), [])]
}

test "a small rule with n is found in a short stretch of a long table" {
  set_time_limit(120s)
  at = each(3456, 11_111, 17_000)
  around = noise(20_000, usual_prime)
  expect outlines(around[..at] + catalans(100) + around[at..])
    == [:plain(at), :ruled(100, catalan_rule(), []), :plain(20_000 - at)]
}

test "a rule with n runs through the cycles of a small prime" {
  expect outlines([2027] + derangements(each(5000, 20_000), 1009))
      is [:plain(1), :ruled(_, rule, [])]
    and rule == derangement_rule(1009)
}

test "a table that follows one rule isn't split where a smaller rule gives no term" {
  // These are (n - root) n!. The rule that looks back by one term divides by n - root - 1.
  root = each(0, 1, 50, 97, 98)
  values = factorials(100)
  terms = List.filled_by(100, n => (values[n] * (n - root)).floor_mod(usual_prime))
  expect outlines(terms) is [:ruled(100, rule, [])] and rule.order() == 2
}

test "a rule that looks back less is chosen if it covers the same terms" {
  terms = with_n([[0, 1], [1, 2], [-1, 1]], usual_prime).generate(terms_of([0, 1]), 101)[1..]
  least = Outline.ruled(100, with_n([[0, 1, 0], [1, 2, 1]], usual_prime), [])
  expect planned(terms) == [least]
  expect planned(terms_of([2027]) + terms) == [:plain(1), least]
}

test "interleaved sequences each get their own rule with n, through a misprint in any row" {
  at = each(1, 5, 12, 14, 40, 98)
  var spoiled = catalans(100, 715_827_883)
  spoiled[at] = 7
  (other, rule) = each((squares(100), polynomial(2)), (derangements(100), derangement_rule()))
  expect outlines(woven([other, spoiled]))
    == [:interleaved([[:ruled(100, rule, [])], [:ruled(100, catalan_rule(715_827_883), [at])]])]
}

test "the largest rule with n is found in any one of twelve interleaved sequences" {
  rule = drawn_rule(Shape { order: 4, degree: 3 }, 715_827_883, 1)
  which = each(0, 7)
  var terms = terms_of(noise(1200, 715_827_883))
  for i, one in rule.generate(terms_of([1, 2, 3, 4]), 100) { terms[12 * i + which] = one }
  expect planned(terms) is [:interleaved(strands)] and strands[which] == [:ruled(100, rule, [])]
}

test "sequences that share a rule with n are printed apart if one has a wrong term at its edge" {
  double_factorials = with_n([[0, 1], [0, 0], [1, 0]], usual_prime)
  var terms = double_factorials.generate(terms_of([1, 1]), 200)
  expect planned(terms) == [:ruled(200, double_factorials, [])]

  terms[1] = :small(7)
  expect planned(terms) == [
    :interleaved([
      [:ruled(100, with_n([[0, 1], [2, 0]], usual_prime), [])],
      [:plain(1), :ruled(99, with_n([[0, 1], [2, 3]], usual_prime), [])],
    ]),
  ]
}

test "interleaved sequences keep their own rules, though one rule with n would be shorter" {
  doubling = Outline.ruled(100, modulo(usual_prime, recurrence([2])), [])
  own = Outline.ruled(100, factorial_rule(), [])
  expect outlines(woven([powers(2, usual_prime), factorials(100)]))
    == [:interleaved([[doubling], [own]])]
}

test "a rule is found between misprints that are too close for the largest shape" {
  shape = each(Shape { order: 4, degree: 1 }, Shape { order: 3, degree: 2 })
  rule = drawn_rule(shape, each(none, some(715_827_883)), 1)
  misprints: List<Size> = each([24, 49, 74], [14, 44, 74])
  var terms = rule.generate(terms_of(noise(shape.order, 1000)), 100)
  for at in misprints { terms[at] = :small(7) }
  expect planned(terms) == [:ruled(100, rule, misprints)]
}
