import ./outlines { Outline, outlines, planned, with_wrong_term }
import ./samples {
  catalan_rule, catalans, cubes, derangement_rule, derangements, drawn_rule, polynomial,
}
import ./samples { factorial_rule, factorials, fibonacci, noise, squares, terms_of, usual_prime }
import ./samples { with_n }

const deep = Depth { work: 1 << 20, max_order: 40 }
const catalan = with_n([[1, 1], [4, -2]], 1_000_000_007)

// Returns the rules as they'd be if they began at the first term.
fn rules_near(values: [Int], at: Size, depth: Depth = deep) -> List<Rule> {
  near(terms_of(values), at, depth).map(guess => guess.rule.counted_from(-guess.at))
}

test "a rule and its modulus are found anywhere, even among terms that haven't wrapped yet" {
  expect rules_near(catalans(100), each(0, 10, 50, 99)) == [catalan]
}

test "a misprint where the terms first wrap doesn't hide the modulus" {
  var values = catalans(100)
  values[each(17..24)] = 7
  expect rules_near(values, 0) == [catalan]
}

test "the modulus is found when every other term is 0" {
  values = catalans(100, 715_827_883).flat_map(value => copy [value, 0])
  expect rules_near(values, each(100, 101)) == [with_n([[1, 2], [0, 0], [4, -4]], 715_827_883)]
}

test "a large rule that explains a misprint away is offered with the small one that it hides" {
  var values = copy catalans(150)[50..]
  values[1] = 7
  expect rules_near(values, 0) is [clumsy, simple]
    and clumsy.order() > 1
    and simple == catalan.counted_from(50)
}

test "a polynomial or a recurrence is left alone, unless it's too deep for the search" {
  var values = each(cubes(100), fibonacci(100), cubes(200).map(cube => cube % 10_007))
  if each(false, true) { values[51] = 7 }
  expect rules_near(values, 50) == []
  expect rules_near(cubes(100)[1..], 50, Depth { ..deep, max_order: 3 })
    == [with_n([[1, 0, 0, 0], [1, 3, 3, 1]])]
}

test "noise has no rule, and a shallow probe finds only a small one" {
  expect rules_near(noise(100, each(2, 1009, 1 << 62)), 0) == []
  expect rules_near(catalans(100), 50, Depth { ..deep, work: 64 }) == [catalan]
  expect rules_near(catalans(100), 50, Depth { ..deep, work: 63 }) == []
}

test "terms that first wrap just out of sight get their rule" {
  rule = with_n([[1, 0], [1, 10]], (1 << 63) - 25)
  terms = rule.generate(terms_of([1]), 600)
  found = near(terms, each(60, 70, 80, 90), Depth { ..deep, max_order: 3 })
  expect found
    .map(guess => guess.rule.counted_from(-guess.at))
    .all(one => one.pattern == rule.pattern)
  expect not found.is_empty()
}

test "the commonest tables get their rules, modulo any prime from 1,000 to 2^63" {
  prime = each(1009, 65_537, 10_000_019, usual_prime, (1 << 61) - 1, (1 << 63) - 25)
  expect outlines(factorials(100, prime)) == [:ruled(100, factorial_rule(prime), [])]
  expect outlines(catalans(100, prime)) == [:ruled(100, catalan_rule(prime), [])]
  expect outlines(derangements(100, prime)) == [:ruled(100, derangement_rule(prime), [])]
}

type Place = Int where 1 <= it < 100

test "a rule with n of any shape is found in 100 terms, through a misprint" (
  shape: Shape,
  seed: u16,
  at: Place,
) {
  if shape.degree == 0 { return }  // That's a recurrence.
  modulus = each(none, some(715_827_883), some((1 << 63) - 25))
  rule = drawn_rule(shape, modulus, seed)
  var terms = rule.generate(terms_of(noise(shape.order, 1 << 29, seed)), 100)
  terms[at] = :small(-7)
  expect planned(terms) == [:ruled(100, rule, [at])]
}

test "a wrong term among Catalan numbers is patched wherever it is, after the first" {
  (at, prime) = (each(0..100), each(1009, usual_prime))
  var values = catalans(100, prime)
  values[at] += 1
  expect outlines(values)
    == with_wrong_term(100, catalan_rule(prime).counted_from(Int(at == 0)), at)
}

test "exact rules are found at any size, and with fractions" {
  huge = term.parse("7".repeat(3000)) else panic("it's a number")
  (rule, seed) = each(
    (factorial_rule(none), huge),
    (with_n([[1, 0], [-1, 201]]), Term.small(1)),
    (with_n([[2], [3]]), term.from_wide(i128(1) << 120)),
  )

  expect planned(rule.generate([seed], 120)) == [:ruled(120, rule, [])]
}

test "a stretch ends where a division would leave a remainder" {
  halving = with_n([[2], [3]])
  terms = halving.generate([term.from_wide(i128(1) << 99)], 100)
  expect planned(terms + terms_of([5])) == [:ruled(100, halving, []), :plain(1)]
}

test "a stretch ends where its factor of a(n) is 0, and what follows is searched afresh" {
  later = catalan_rule(1009).counted_from(1008)
  expected: List<Outline> = [:ruled(1008, catalan_rule(1009), []), :ruled(1009, later, [])]
  expect outlines(catalans(2217, 1009)) == expected + [Outline.ruled(200, later, [])]
  expect outlines([2027] + catalans(2017, 1009)) == [Outline.plain(1)] + expected
}

test "factorials keep the zeros that they end in" {
  before = each(List<Int>(), [2027], squares(300))
  expect outlines(before + factorials(5000, 1009)).last() == :ruled(5000, factorial_rule(1009), [])
}

test "the numbers in a heading stay outside a rule with n" {
  heading = copy [2027, 3, 14, 15, 92, 65][..each(1..=6)]
  (values, rule) = each(
    (derangements(100), derangement_rule()),
    (catalans(100), catalan_rule()),
    (factorials(100), factorial_rule()),
  )

  expect outlines(heading + values) == [:plain(heading.size), :ruled(100, rule, [])]
}

test "a polynomial stays, though a rule with n would be shorter" {
  binomials = with_n([[1, 0], [1, 20]]).generate(terms_of([1]), 200)
  (modulus, at) = (each(none, some(715_827_883)), each(1, 10, 150))
  var terms = binomials.map(one => if modulus is some(m) { Term.small(one.reduce(m)) } else { one })
  terms[at] = :small(7)
  expect planned(terms) == [:ruled(200, Rule { ..polynomial(20), modulus }, [at])]
}

test "a long recurrence stays too, though its strands have rules with n" {
  modulus = each(none, some(10_007))
  terms = terms_of([0; 35]) + with_n([[1, 0], [2, 70]], modulus).generate(terms_of([1]), 965)
  found = planned(terms)
  expect found.last() is some(:ruled(count, rule, [])) and count >= 965 and rule.order() == 36
}

test "binomials of too high a degree for a polynomial get a rule with n" {
  rule = with_n([[1, 0], [1, 80]], each(none, some(usual_prime)))
  expect planned(rule.generate(terms_of([1]), 200)) == [:ruled(200, rule, [])]
}

test "a table is split between rules with n, and each copy gets its rule" {
  values = factorials(120) + catalans(100) + noise(30, 1 << 30) + derangements(150)
  expected = [
    Outline.ruled(120, factorial_rule(), []),
    :ruled(100, catalan_rule(), []),
    :plain(30),
    :ruled(150, derangement_rule(), []),
  ]

  expect outlines(values) == expected
  expect outlines(values.repeat(2)).filter(found => found is not :plain(_)).size == 6
  expect outlines(catalans(100).repeat(3)) == List.filled(3, expected[1])
}

test "a rule with n runs through the cycles of a small prime" {
  expect outlines([2027] + derangements(each(5000, 20_000), 1009))
      is [:plain(1), :ruled(_, rule, [])]
    and rule == derangement_rule(1009)
}

test "a table that follows one rule isn't split where a smaller rule gives no term" {
  // These are (n - root) n!. The rule that looks back by one term divides by n - root - 1.
  root = each(0, 1, 50, 97, 98)
  values = factorials(100)
  terms = List.filled_by(100, n => (values[n] * (n - root)).floor_mod(usual_prime))
  expect outlines(terms) is [:ruled(100, rule, [])] and rule.order() == 2
}

test "a rule that looks back less is chosen if it covers the same terms" {
  terms = with_n([[0, 1], [1, 2], [-1, 1]], usual_prime).generate(terms_of([0, 1]), 101)[1..]
  least = Outline.ruled(100, with_n([[0, 1, 0], [1, 2, 1]], usual_prime), [])
  expect planned(terms) == [least]
  expect planned(terms_of([2027]) + terms) == [:plain(1), least]
}

test "a rule is found between misprints that are too close for the largest shape" {
  shape = each(Shape { order: 4, degree: 1 }, Shape { order: 3, degree: 2 })
  rule = drawn_rule(shape, each(none, some(715_827_883)), 1)
  misprints: List<Size> = each([24, 49, 74], [14, 44, 74])
  var terms = rule.generate(terms_of(noise(shape.order, 1000)), 100)
  for at in misprints { terms[at] = :small(7) }
  expect planned(terms) == [:ruled(100, rule, misprints)]
}
