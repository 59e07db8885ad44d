import big
import ./outlines { Outline, Role, cubic, outlines, planned, roles, with_wrong_term }
import ./rule { Rule }
import ./ruled
import ./samples { catalan_rule, catalans, cubes, derangement_rule, derangements, drawn_rule }
import ./samples { factorial_rule, factorials, fibonacci, modulo, noise, period, polynomial }
import ./samples { powers, recurrence, recurrent, squares, terms_of, usual_prime, with_n, woven }
import ./sequences { Sequence }
import ./varying { Shape }

test "any terms have a plan" (terms: List<Term>) { _ = planned(terms) }

test "a polynomial is found, even when its terms outgrow an Int" {
  expect outlines(squares(1000)) == [:ruled(1000, polynomial(2), [])]
  powers = List.filled_by(300, n => term.from_wide(i128(n.pow(7)) * (n - 150).pow(5)))
  expect planned(powers) == [:ruled(300, polynomial(12), [])]
}

test "a table is split where its rule changes" {
  line = List.filled_by(30, n => 5000 - 7 * n)
  expect outlines(squares(500) + line + noise(77, 1 << 20) + squares(60)) == [
    :ruled(500, polynomial(2), []),
    :ruled(30, polynomial(1), []),
    :plain(77),
    :ruled(60, polynomial(2), []),
  ]
}

test "a misprint is patched wherever it is, after the first term" {
  at = each(0..40)
  var values = squares(40)
  values[at] += 1
  expect outlines(values) == with_wrong_term(40, polynomial(2), at)
}

test "noise, and a rule that's no shorter, are stored plain" {
  expect outlines(noise(500, each(2, 10, 1 << 40))) == [:plain(500)]
  expect outlines([1, 2, 3, 4, 5, 6]) == [:plain(6)]
  expect outlines([]) == []
}

test "a run of zeros among large terms is cut out, though it needs no rule" {
  around = noise(50, 1 << 40)
  expect outlines(around + List.filled(40, 0) + around.reversed())
    == [:plain(50), :plain(40), :plain(50)]
}

test "a period is found, however long, even if it isn't repeated in full" {
  length = each(2, 7, 1000, 3000)
  values = noise(length, 1 << 30).repeat(4000 / length + 1)[..4000]
  expect outlines(values) == [:ruled(4000, period(length), [])]
}

test "a cycle that's nearly all zeros is a period, and not a constant with misprints" {
  expect outlines(List.filled_by(5000, n => Int(n % 100 == 99))) == [:ruled(5000, period(100), [])]
}

test "a special opening term isn't taken into a cycle whose repeats agree against it" {
  count = each(81, 100, 119, 120, 400)
  var values = copy noise(40, 1 << 20).repeat(10)[..count]
  values[0] = 5
  expect outlines(values) == [:plain(1), :ruled(count - 1, period(40), [])]
}

test "a period is found when no repeat is free of misprints" {
  var values = noise(200, 1000).repeat(20)
  misprints = List.filled_by(57, i => Size(70 * i + 9))
  for at in misprints { values[at] = -at }
  expect outlines(values) == [:ruled(4000, period(200), misprints)]
}

test "Fibonacci numbers are found at any size, through a misprint" {
  var terms = recurrence([1, 1]).generate(terms_of([0, 1]), 301)
  expect terms[300].text() == "222232244629420445529739893461909967206666939096499764990979600"
  at = each(0, 1, 3, 150, 300)
  terms[at] = :small(77)
  expect planned(terms) == with_wrong_term(301, recurrence([1, 1]), at)
}

test "a rule that has to be divided to run backward still reaches the start" {
  var terms = recurrence([5, -6]).generate(terms_of([2, 5]), 100)
  for at in [1, 6, 11] { terms[at] = :small(0) }
  expect planned(terms) == [:ruled(100, recurrence([5, -6]), [1, 6, 11])]
}

test "a polynomial's modulus is found, whether it wraps often or just once" {
  (scale, modulus) = each((123_456_789, 1_000_000_007), (1, 900_000_011), (987_654_321, 1 << 32))
  values = List.filled_by(1000, n => scale * n.pow(3) % modulus)
  expect outlines(values) == [:ruled(1000, modulo(modulus, polynomial(3)), [])]
}

test "a recurrence that starts out exact gives its modulus away when it wraps" {
  modulus = each(1_000_000_007, 1_000_000_000, Int.max_value())
  var values: List<Int> = [0, 1]
  for n in 2..500 {
    values.push(Int((i128(values[n - 1]) + values[n - 2]) % modulus))
  }

  expect outlines(values) == [:ruled(500, modulo(modulus, recurrence([1, 1])), [])]
}

test "a recurrence is found modulo a prime of any size, through misprints" {
  prime = each(13, 101, 10_007, 715_827_883, (1 << 63) - 25)
  coefficients: List<Int> = [3, -5, 0, 6, 2]
  var values = recurrent(coefficients, 600, prime)
  for at in [2, 300, 301, 599] { values[at] += 1 }
  expect outlines(values)
    == [:ruled(600, modulo(prime, recurrence(coefficients)), [2, 300, 301, 599])]
}

// The table has to get its own rule, or an answer that's as short, and nothing is a misprint.
fn expect_own_rule(base: Int, modulus: Int, count: Size) {
  terms = terms_of(powers(base, modulus, count))
  found = plan(terms)
  expect not roles(found).has(:misprinted)
  if terms[count - 1].is_zero() { return }
  nearest = if 2 * base > modulus { base - modulus } else { base }
  own = ruled.fit(modulo(modulus, recurrence([nearest])), terms[..1], terms)
  expect stretch.total_size(found) <= Stretch.ruled(own).size()
}

type SmallModulus = Int where 2 <= it <= 1000
type PowerCount = Int where 100 <= it <= 2500

test "powers modulo any number up to 1,000 get their own rule" (
  base: u16,
  modulus: SmallModulus,
  count: PowerCount,
) {
  expect_own_rule(Int(base) % modulus, modulus, count)
}

test "the powers of every base get their own rule, modulo numbers with many factors" {
  for modulus in [10, 12, 36, 100, 210, 672, 768, 1000] {
    for base in 0..modulus { expect_own_rule(base, modulus, 100) }
  }
}

test "powers get their rule under a heading, in a column, and through a misprint" {
  own = modulo(10, recurrence([2]))
  expect outlines([1, 2, 10] + powers(2, 10)) == [:plain(3), :ruled(100, own, [])]
  expect outlines([3] + powers(700, 894, 200))
    == [:plain(1), :ruled(200, modulo(894, recurrence([-194])), [])]
  expect outlines([360, 455] + powers(294, 801))
    == [:plain(2), :ruled(100, modulo(801, recurrence([294])), [])]
  expect outlines(woven([cubes(100), powers(2, 10)]))
    == [:interleaved([[cubic(100)], [:ruled(100, own, [])]])]

  var values = powers(2, 10)
  values[50] = 7
  expect outlines(values) == [:ruled(100, own, [50])]
}

test "a 1 that's a misprint isn't taken for the start of powers" {
  var values = List.filled(90, 40)
  values[2] = 1
  expect outlines(values) == [:ruled(90, polynomial(0), [2])]
}

test "a long recurrence is found modulo a small prime, or one that contests like" {
  prime = each(2, 998_244_353)
  coefficients = List.filled_by(89, i => Int(i is 37 | 88))
  expect outlines(recurrent(coefficients, 2000, prime))
    == [:ruled(2000, modulo(prime, recurrence(coefficients)), [])]
}

test "the greatest order is reached in a table of 4,096 terms" {
  prime = each(1009, 1_000_000_009)
  coefficients = List.filled_by(passes.max_order, i => i % 7 + 1 + i / 100)
  expect outlines(recurrent(coefficients, 4096, prime))
    == [:ruled(4096, modulo(prime, recurrence(coefficients)), [])]
}

test "the search reaches as far as README.md says" {
  powers = List.filled_by(4096, n => term.from_big(big.Integer.from_int(n).pow(65)))
  expect planned(powers) == [:ruled(4096, polynomial(65), [])]

  steep = recurrence([(1 << 62) - 20])
  expect planned(steep.generate(terms_of([1]), 50)) == [:ruled(50, steep, [])]

  coefficients = List.filled_by(32, i => i + 1)
  expect outlines(recurrent(coefficients, 4096, 715_827_883))
    == [:ruled(4096, modulo(715_827_883, recurrence(coefficients)), [])]

  strands = List.filled_by(12, i => recurrent([i + 2, 9], 342, 1_000_003))
  expected: List<List<Outline>> =
    List.filled_by(12, i => [:ruled(342, modulo(1_000_003, recurrence([i + 2, 9])), [])])
  expect outlines(woven(strands)) == [:interleaved(expected)]
}

test "a table is split where only its modulus changes" {
  values = recurrent([7, 9], 400, 1_000_003) + recurrent([7, 9], 90, 999_983)
  expect outlines(values) == [
    :ruled(400, modulo(1_000_003, recurrence([7, 9])), []),
    :ruled(90, modulo(999_983, recurrence([7, 9])), []),
  ]
}

test "interleaved sequences each get their own rule, or none" {
  var reduced = recurrent([7, 9], 300, 1_000_003)
  reduced[2] = 0
  expect outlines(woven([squares(300), noise(300, 1 << 20), reduced])) == [
    :interleaved([
      [:ruled(300, polynomial(2), [])],
      [:plain(300)],
      [:ruled(300, modulo(1_000_003, recurrence([7, 9])), [2])],
    ]),
  ]
}

test "a strand is split where its rule changes" {
  changing = squares(200) + noise(9, 1 << 30).repeat(20)
  expect outlines(woven([List.filled_by(380, n => n), changing])) == [
    :interleaved([
      [:ruled(380, polynomial(1), [])],
      [:ruled(200, polynomial(2), []), :ruled(180, period(9), [])],
    ]),
  ]
}

test "a table is split where the number of strands changes" {
  strands = [1009, 5003, 70_001, 1_000_003, 715_827_883].map(prime => recurrent([7, 9], 200, prime))
  found = outlines(woven(strands[..2]) + squares(100) + woven(strands[2..]))
  expect found is [:interleaved([[_], [_]]), :ruled(100, _, []), :interleaved([[_], [_], [_]])]
}

test "a table with many columns is taken column by column" {
  columns = List.filled_by(23, i => recurrent([i + 2, 9], 60, 1_000_003))
  expected: List<List<Outline>> =
    List.filled_by(23, i => [:ruled(60, modulo(1_000_003, recurrence([i + 2, 9])), [])])
  expect planned(terms_of(woven(columns)), width: 23) == [:interleaved(expected)]
}

test "a rule is still found after a long stretch that nearly has one" {
  nearly_constant = noise(40_000, 10).map(digit => Int(digit == 0))
  found = outlines(nearly_constant + recurrent([7, 9], 100, 1_000_003))
  expect found.last() == :ruled(100, modulo(1_000_003, recurrence([7, 9])), [])
}

test "misprints near the start don't leave a clumsy rule in place of a simple one" {
  misprints: List<Size> = [1, 3, 9, 13, 57, 161, 297, 299]
  var values = each(squares(300), List.filled(300, 5), recurrent([1, 2, 2, 1], 300, 13))
  for at in misprints { values[at] += 900 }
  expect outlines(values) is [:ruled(300, found, patched)]
    and found.order() <= 4
    and patched == misprints
}

test "any mix of rules, strands and misprints has a plan" (
  sections: [(Sequence, Sequence?, u8); 4],
  misprints: List<(u16, i128)>,
) {
  var values = List<Int>()
  for (first, second, count) in sections {
    values.append(
      if second is some(other) {
        woven([first.values(Int(count) / 2 + 2), other.values(Int(count) / 2 + 2)])
      } else {
        first.values(count)
      }
    )
  }

  var terms = terms_of(values)
  for (at, given) in misprints {
    if not terms.is_empty() { terms[Int(at) % terms.size] = term.from_wide(given) }
  }

  _ = planned(terms)
}

// A sequence, and which of its terms are wrong.
data Spoiled { count: SpoiledCount, first: Bool, middle: Bool, last: Bool }
type SpoiledCount = Int where 40 <= it <= 200

test "a wrong term is a misprint inside a sequence or at the table's end, and else is left out" (
  sequences: [Spoiled; 3],
  strand: Bool?,
) {
  var values = List<Int>(), expected = List<Role>()
  for i, spoiled in sequences {
    (start, count) = (values.size, spoiled.count)
    values.append(List.filled_by(count, n => (n + 1000 * i + 7).pow(i + 2)))
    expected.grow_by(count, :follows_rule)
    for (at, is_wrong, role) in [
      (start, spoiled.first, Role.outside),
      (start + count / 2, spoiled.middle, Role.misprinted),
      (start + count - 1, spoiled.last, Role.outside),
    ] {
      if is_wrong { (values[at], expected[at]) = (-1 - at, role) }
    }
  }

  if strand is some(comes_first) {
    other = recurrent([7, 9], values.size, 1_000_003)
    values = woven(if comes_first { [values, other] } else { [other, values] })
    expected = expected.flat_map(role => {
      copy if comes_first { [role, Role.follows_rule] } else { [Role.follows_rule, role] }
    })
  }

  if expected.last() == :outside { expected[expected.size - 1] = :misprinted }
  expect roles(plan(terms_of(values))) == expected
}

test "a power that's divided and rounded down is one stretch, and every term follows its rule" {
  (scale, degree, divisor) = (each(1, 2), each(1..=3), each(2..=12))
  exact = List.filled_by(100, n => scale * (n + 1).pow(degree) / divisor)
  for values in [exact, exact.map(value => value % 10_007)] {
    found = plan(terms_of(values))
    expect found.size == 1 and roles(found).all(role => role is :follows_rule)
  }
}

test "a table modulo a prime that contests like has no misprint, wherever it stops" {
  prime = each(998_244_353, 1_000_000_007, 1_000_000_009)
  values = each(
    fibonacci(60, prime),
    powers(2, prime, 60),
    powers(3, prime, 60),
    List.filled_by(60, n => n.pow(6) % prime),
  )

  for count in 1..=60 {
    expect not roles(plan(terms_of(values[..count]))).has(:misprinted)
  }
}

test "where a reduced polynomial is negative, only a wrong term is a misprint" {
  (prime, dip, wrong) = (each(905_068_309, 1_000_000_007), each(1..=8), each(5, 11, 77))
  (linear, constant) = (2 * dip, dip * dip - each(1, 2))
  var values = List.filled_by(100, n => (n * n - linear * n + constant).floor_mod(prime))
  values[wrong] += 10
  for at, role in roles(plan(terms_of(values))) { expect role is not :misprinted or at == wrong }
}

test "no modulus is made up to explain one term that's mistyped too small" {
  var values = powers(3, Int.max_value(), 30)
  values[29] /= 10
  expect outlines(values) == [:ruled(30, recurrence([3]), [29])]

  // A number that follows a countdown would fit a modulus too.
  expect outlines(List.filled_by(50, n => 49 - n) + [2027]) == [:ruled(51, polynomial(1), [50])]
}

test "a wrong term in a cycle's first round is the misprint, if two later rounds agree" {
  var values = copy noise(40, 1 << 20).repeat(3)[..100]
  values[10] = 5
  expect outlines(values) == [:ruled(100, period(40), [10])]
}

test "the commonest tables get their rules, modulo any prime from 1,000 to 2^63" {
  prime = each(1009, 65_537, 10_000_019, usual_prime, (1 << 61) - 1, (1 << 63) - 25)
  expect outlines(factorials(100, prime)) == [:ruled(100, factorial_rule(prime), [])]
  expect outlines(catalans(100, prime)) == [:ruled(100, catalan_rule(prime), [])]
  expect outlines(derangements(100, prime)) == [:ruled(100, derangement_rule(prime), [])]
}

type Place = Int where 1 <= it < 100

test "a rule with n of any shape is found in 100 terms, through a misprint" (
  shape: Shape,
  seed: u16,
  at: Place,
) {
  if shape.degree == 0 { return }  // That's a recurrence.
  modulus = each(none, some(715_827_883), some((1 << 63) - 25))
  rule = drawn_rule(shape, modulus, seed)
  var terms = rule.generate(terms_of(noise(shape.order, 1 << 29, seed)), 100)
  terms[at] = :small(-7)
  expect planned(terms) == [:ruled(100, rule, [at])]
}

test "a wrong term among Catalan numbers is patched wherever it is, after the first" {
  (at, prime) = (each(0..100), each(1009, usual_prime))
  var values = catalans(100, prime)
  values[at] += 1
  expect outlines(values)
    == with_wrong_term(100, catalan_rule(prime).counted_from(Int(at == 0)), at)
}

test "exact rules are found at any size, and with fractions" {
  huge = term.parse("7".repeat(3000)) else panic("it's a number")
  (rule, seed) = each(
    (factorial_rule(none), huge),
    (with_n([[1, 0], [-1, 201]]), Term.small(1)),
    (with_n([[2], [3]]), term.from_wide(i128(1) << 120)),
  )

  expect planned(rule.generate([seed], 120)) == [:ruled(120, rule, [])]
}

test "a stretch ends where a division would leave a remainder" {
  halving = with_n([[2], [3]])
  terms = halving.generate([term.from_wide(i128(1) << 99)], 100)
  expect planned(terms + terms_of([5])) == [:ruled(100, halving, []), :plain(1)]
}

test "a stretch ends where its factor of a(n) is 0, and what follows is searched afresh" {
  later = catalan_rule(1009).counted_from(1008)
  expected: List<Outline> = [:ruled(1008, catalan_rule(1009), []), :ruled(1009, later, [])]
  expect outlines(catalans(2217, 1009)) == expected + [Outline.ruled(200, later, [])]
  expect outlines([2027] + catalans(2017, 1009)) == [Outline.plain(1)] + expected
}

test "factorials keep the zeros that they end in" {
  before = each(List<Int>(), [2027], squares(300))
  expect outlines(before + factorials(5000, 1009)).last() == :ruled(5000, factorial_rule(1009), [])
}

test "the numbers in a heading stay outside a rule with n" {
  heading = copy [2027, 3, 14, 15, 92, 65][..each(1..=6)]
  (values, rule) = each(
    (derangements(100), derangement_rule()),
    (catalans(100), catalan_rule()),
    (factorials(100), factorial_rule()),
  )

  expect outlines(heading + values) == [:plain(heading.size), :ruled(100, rule, [])]
}

test "a polynomial stays, though a rule with n would be shorter" {
  binomials = with_n([[1, 0], [1, 20]]).generate(terms_of([1]), 200)
  (modulus, at) = (each(none, some(715_827_883)), each(1, 10, 150))
  var terms = binomials.map(one => if modulus is some(m) { Term.small(one.reduce(m)) } else { one })
  terms[at] = :small(7)
  expect planned(terms) == [:ruled(200, Rule { ..polynomial(20), modulus }, [at])]
}

test "a long recurrence stays too, though its strands have rules with n" {
  modulus = each(none, some(10_007))
  terms = terms_of([0; 35]) + with_n([[1, 0], [2, 70]], modulus).generate(terms_of([1]), 965)
  found = planned(terms)
  expect found.last() is some(:ruled(count, rule, [])) and count >= 965 and rule.order() == 36
}

test "binomials of too high a degree for a polynomial get a rule with n" {
  rule = with_n([[1, 0], [1, 80]], each(none, some(usual_prime)))
  expect planned(rule.generate(terms_of([1]), 200)) == [:ruled(200, rule, [])]
}

test "a table is split between rules with n, and each copy gets its rule" {
  values = factorials(120) + catalans(100) + noise(30, 1 << 30) + derangements(150)
  expected = [
    Outline.ruled(120, factorial_rule(), []),
    :ruled(100, catalan_rule(), []),
    :plain(30),
    :ruled(150, derangement_rule(), []),
  ]

  expect outlines(values) == expected
  expect outlines(values.repeat(2)).filter(found => found is not :plain(_)).size == 6
  expect outlines(catalans(100).repeat(3)) == List.filled(3, expected[1])
}

test "a later sequence isn't lost to the next one either" {
  expect outlines(cubes(3000) + catalans(500, 10_007) + factorials(500))
    == [cubic(3000), :ruled(500, catalan_rule(10_007), []), :ruled(500, factorial_rule(), [])]
}

test "a small rule with n is found in a short stretch of a long table" {
  set_time_limit(120s)
  at = each(3456, 11_111, 17_000)
  around = noise(20_000, usual_prime)
  expect outlines(around[..at] + catalans(100) + around[at..])
    == [:plain(at), :ruled(100, catalan_rule(), []), :plain(20_000 - at)]
}

test "a rule with n runs through the cycles of a small prime" {
  expect outlines([2027] + derangements(each(5000, 20_000), 1009))
      is [:plain(1), :ruled(_, rule, [])]
    and rule == derangement_rule(1009)
}

test "a table that follows one rule isn't split where a smaller rule gives no term" {
  // These are (n - root) n!. The rule that looks back by one term divides by n - root - 1.
  root = each(0, 1, 50, 97, 98)
  values = factorials(100)
  terms = List.filled_by(100, n => (values[n] * (n - root)).floor_mod(usual_prime))
  expect outlines(terms) is [:ruled(100, rule, [])] and rule.order() == 2
}

test "a rule that looks back less is chosen if it covers the same terms" {
  terms = with_n([[0, 1], [1, 2], [-1, 1]], usual_prime).generate(terms_of([0, 1]), 101)[1..]
  least = Outline.ruled(100, with_n([[0, 1, 0], [1, 2, 1]], usual_prime), [])
  expect planned(terms) == [least]
  expect planned(terms_of([2027]) + terms) == [:plain(1), least]
}

test "interleaved sequences each get their own rule with n, through a misprint in any row" {
  at = each(1, 5, 12, 14, 40, 98)
  var spoiled = catalans(100, 715_827_883)
  spoiled[at] = 7
  (other, rule) = each((squares(100), polynomial(2)), (derangements(100), derangement_rule()))
  expect outlines(woven([other, spoiled]))
    == [:interleaved([[:ruled(100, rule, [])], [:ruled(100, catalan_rule(715_827_883), [at])]])]
}

test "the largest rule with n is found in any one of twelve interleaved sequences" {
  rule = drawn_rule(Shape { order: 4, degree: 3 }, 715_827_883, 1)
  which = each(0, 7)
  var terms = terms_of(noise(1200, 715_827_883))
  for i, one in rule.generate(terms_of([1, 2, 3, 4]), 100) { terms[12 * i + which] = one }
  expect planned(terms) is [:interleaved(strands)] and strands[which] == [:ruled(100, rule, [])]
}

test "interleaved sequences keep their own rules, though one rule with n would be shorter" {
  doubling = Outline.ruled(100, modulo(usual_prime, recurrence([2])), [])
  own = Outline.ruled(100, factorial_rule(), [])
  expect outlines(woven([powers(2, usual_prime), factorials(100)]))
    == [:interleaved([[doubling], [own]])]
}

test "a rule is found between misprints that are too close for the largest shape" {
  shape = each(Shape { order: 4, degree: 1 }, Shape { order: 3, degree: 2 })
  rule = drawn_rule(shape, each(none, some(715_827_883)), 1)
  misprints: List<Size> = each([24, 49, 74], [14, 44, 74])
  var terms = rule.generate(terms_of(noise(shape.order, 1000)), 100)
  for at in misprints { terms[at] = :small(7) }
  expect planned(terms) == [:ruled(100, rule, misprints)]
}
