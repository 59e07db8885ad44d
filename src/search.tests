import big
import ./outlines { Outline, cubic, outlines, planned, roles, with_wrong_term }
import ./ruled
import ./samples { cubes, modulo, noise, polynomial, powers, recurrence, recurrent, squares }
import ./samples { terms_of, woven }
import ./sequences { Sequence }

test "any terms have a plan" (terms: List<Term>) { _ = planned(terms) }

test "any mix of rules, strands and misprints has a plan" (
  sections: [(Sequence, Sequence?, u8); 4],
  misprints: List<(u16, i128)>,
) {
  var values = List<Int>()
  for (first, second, count) in sections {
    values.append(
      if second is some(other) {
        woven([first.values(Int(count) / 2 + 2), other.values(Int(count) / 2 + 2)])
      } else {
        first.values(count)
      }
    )
  }

  var terms = terms_of(values)
  for (at, given) in misprints {
    if not terms.is_empty() { terms[Int(at) % terms.size] = term.from_wide(given) }
  }

  _ = planned(terms)
}

test "a table is split where its rule changes" {
  line = List.filled_by(30, n => 5000 - 7 * n)
  expect outlines(squares(500) + line + noise(77, 1 << 20) + squares(60)) == [
    :ruled(500, polynomial(2), []),
    :ruled(30, polynomial(1), []),
    :plain(77),
    :ruled(60, polynomial(2), []),
  ]
}

test "a table is split where only its modulus changes" {
  values = recurrent([7, 9], 400, 1_000_003) + recurrent([7, 9], 90, 999_983)
  expect outlines(values) == [
    :ruled(400, modulo(1_000_003, recurrence([7, 9])), []),
    :ruled(90, modulo(999_983, recurrence([7, 9])), []),
  ]
}

test "a misprint is patched wherever it is, after the first term" {
  at = each(0..40)
  var values = squares(40)
  values[at] += 1
  expect outlines(values) == with_wrong_term(40, polynomial(2), at)
}

test "noise, and a rule that's no shorter, are stored plain" {
  expect outlines(noise(500, each(2, 10, 1 << 40))) == [:plain(500)]
  expect outlines([1, 2, 3, 4, 5, 6]) == [:plain(6)]
  expect outlines([]) == []
}

test "the search reaches as far as README.md says" {
  powers = List.filled_by(4096, n => term.from_big(big.Integer.from_int(n).pow(65)))
  expect planned(powers) == [:ruled(4096, polynomial(65), [])]

  steep = recurrence([(1 << 62) - 20])
  expect planned(steep.generate(terms_of([1]), 50)) == [:ruled(50, steep, [])]

  coefficients = List.filled_by(32, i => i + 1)
  expect outlines(recurrent(coefficients, 4096, 715_827_883))
    == [:ruled(4096, modulo(715_827_883, recurrence(coefficients)), [])]

  strands = List.filled_by(12, i => recurrent([i + 2, 9], 342, 1_000_003))
  expected: List<List<Outline>> =
    List.filled_by(12, i => [:ruled(342, modulo(1_000_003, recurrence([i + 2, 9])), [])])
  expect outlines(woven(strands)) == [:interleaved(expected)]
}

test "a polynomial is found, even when its terms outgrow an Int" {
  expect outlines(squares(1000)) == [:ruled(1000, polynomial(2), [])]
  powers = List.filled_by(300, n => term.from_wide(i128(n.pow(7)) * (n - 150).pow(5)))
  expect planned(powers) == [:ruled(300, polynomial(12), [])]
}

test "Fibonacci numbers are found at any size, through a misprint" {
  var terms = recurrence([1, 1]).generate(terms_of([0, 1]), 301)
  expect terms[300].text() == "222232244629420445529739893461909967206666939096499764990979600"
  at = each(0, 1, 3, 150, 300)
  terms[at] = :small(77)
  expect planned(terms) == with_wrong_term(301, recurrence([1, 1]), at)
}

test "a rule that has to be divided to run backward still reaches the start" {
  var terms = recurrence([5, -6]).generate(terms_of([2, 5]), 100)
  for at in [1, 6, 11] { terms[at] = :small(0) }
  expect planned(terms) == [:ruled(100, recurrence([5, -6]), [1, 6, 11])]
}

test "a recurrence is found modulo a prime of any size, through misprints" {
  prime = each(13, 101, 10_007, 715_827_883, (1 << 63) - 25)
  coefficients: List<Int> = [3, -5, 0, 6, 2]
  var values = recurrent(coefficients, 600, prime)
  for at in [2, 300, 301, 599] { values[at] += 1 }
  expect outlines(values)
    == [:ruled(600, modulo(prime, recurrence(coefficients)), [2, 300, 301, 599])]
}

test "a long recurrence is found modulo a small prime, or one that contests like" {
  prime = each(2, 998_244_353)
  coefficients = List.filled_by(89, i => Int(i is 37 | 88))
  expect outlines(recurrent(coefficients, 2000, prime))
    == [:ruled(2000, modulo(prime, recurrence(coefficients)), [])]
}

test "the greatest order is reached in a table of 4,096 terms" {
  prime = each(1009, 1_000_000_009)
  coefficients = List.filled_by(passes.max_order, i => i % 7 + 1 + i / 100)
  expect outlines(recurrent(coefficients, 4096, prime))
    == [:ruled(4096, modulo(prime, recurrence(coefficients)), [])]
}

test "a power that's divided and rounded down is one stretch, and every term follows its rule" {
  (scale, degree, divisor) = (each(1, 2), each(1..=3), each(2..=12))
  exact = List.filled_by(100, n => scale * (n + 1).pow(degree) / divisor)
  for values in [exact, exact.map(value => value % 10_007)] {
    found = plan(terms_of(values))
    expect found.size == 1 and roles(found).all(role => role is :follows_rule)
  }
}

// The table has to get its own rule, or an answer that's as short, and nothing is a misprint.
fn expect_own_rule(base: Int, modulus: Int, count: Size) {
  terms = terms_of(powers(base, modulus, count))
  found = plan(terms)
  expect not roles(found).has(:misprinted)
  if terms[count - 1].is_zero() { return }
  nearest = if 2 * base > modulus { base - modulus } else { base }
  own = ruled.fit(modulo(modulus, recurrence([nearest])), terms[..1], terms)
  expect stretch.total_size(found) <= Stretch.ruled(own).size()
}

type SmallModulus = Int where 2 <= it <= 1000
type PowerCount = Int where 100 <= it <= 2500

test "powers modulo any number up to 1,000 get their own rule" (
  base: u16,
  modulus: SmallModulus,
  count: PowerCount,
) {
  expect_own_rule(Int(base) % modulus, modulus, count)
}

test "the powers of every base get their own rule, modulo numbers with many factors" {
  for modulus in [10, 12, 36, 100, 210, 672, 768, 1000] {
    for base in 0..modulus { expect_own_rule(base, modulus, 100) }
  }
}

test "powers get their rule under a heading, in a column, and through a misprint" {
  own = modulo(10, recurrence([2]))
  expect outlines([1, 2, 10] + powers(2, 10)) == [:plain(3), :ruled(100, own, [])]
  expect outlines([3] + powers(700, 894, 200))
    == [:plain(1), :ruled(200, modulo(894, recurrence([-194])), [])]
  expect outlines([360, 455] + powers(294, 801))
    == [:plain(2), :ruled(100, modulo(801, recurrence([294])), [])]
  expect outlines(woven([cubes(100), powers(2, 10)]))
    == [:interleaved([[cubic(100)], [:ruled(100, own, [])]])]

  var values = powers(2, 10)
  values[50] = 7
  expect outlines(values) == [:ruled(100, own, [50])]
}

test "a 1 that's a misprint isn't taken for the start of powers" {
  var values = List.filled(90, 40)
  values[2] = 1
  expect outlines(values) == [:ruled(90, polynomial(0), [2])]
}
