import ./outlines { Outline, outlines, planned }
import ./samples { catalan_rule, catalans, derangement_rule, derangements, drawn_rule }
import ./samples { factorial_rule, factorials, modulo, noise, period, polynomial, powers }
import ./samples { recurrence, recurrent, squares, terms_of, usual_prime, woven }
import ./varying { Shape }

test "interleaved sequences each get their own rule, or none" {
  var reduced = recurrent([7, 9], 300, 1_000_003)
  reduced[2] = 0
  expect outlines(woven([squares(300), noise(300, 1 << 20), reduced])) == [
    :interleaved([
      [:ruled(300, polynomial(2), [])],
      [:plain(300)],
      [:ruled(300, modulo(1_000_003, recurrence([7, 9])), [2])],
    ]),
  ]
}

test "a strand is split where its rule changes" {
  changing = squares(200) + noise(9, 1 << 30).repeat(20)
  expect outlines(woven([List.filled_by(380, n => n), changing])) == [
    :interleaved([
      [:ruled(380, polynomial(1), [])],
      [:ruled(200, polynomial(2), []), :ruled(180, period(9), [])],
    ]),
  ]
}

test "a table is split where the number of strands changes" {
  strands = [1009, 5003, 70_001, 1_000_003, 715_827_883].map(prime => recurrent([7, 9], 200, prime))
  found = outlines(woven(strands[..2]) + squares(100) + woven(strands[2..]))
  expect found is [:interleaved([[_], [_]]), :ruled(100, _, []), :interleaved([[_], [_], [_]])]
}

test "a table with many columns is taken column by column" {
  columns = List.filled_by(23, i => recurrent([i + 2, 9], 60, 1_000_003))
  expected: List<List<Outline>> =
    List.filled_by(23, i => [:ruled(60, modulo(1_000_003, recurrence([i + 2, 9])), [])])
  expect planned(terms_of(woven(columns)), width: 23) == [:interleaved(expected)]
}

test "interleaved sequences each get their own rule with n, through a misprint in any row" {
  at = each(1, 5, 12, 14, 40, 98)
  var spoiled = catalans(100, 715_827_883)
  spoiled[at] = 7
  (other, rule) = each((squares(100), polynomial(2)), (derangements(100), derangement_rule()))
  expect outlines(woven([other, spoiled]))
    == [:interleaved([[:ruled(100, rule, [])], [:ruled(100, catalan_rule(715_827_883), [at])]])]
}

test "the largest rule with n is found in any one of twelve interleaved sequences" {
  rule = drawn_rule(Shape { order: 4, degree: 3 }, 715_827_883, 1)
  which = each(0, 7)
  var terms = terms_of(noise(1200, 715_827_883))
  for i, one in rule.generate(terms_of([1, 2, 3, 4]), 100) { terms[12 * i + which] = one }
  expect planned(terms) is [:interleaved(strands)] and strands[which] == [:ruled(100, rule, [])]
}

test "interleaved sequences keep their own rules, though one rule with n would be shorter" {
  doubling = Outline.ruled(100, modulo(usual_prime, recurrence([2])), [])
  own = Outline.ruled(100, factorial_rule(), [])
  expect outlines(woven([powers(2, usual_prime), factorials(100)]))
    == [:interleaved([[doubling], [own]])]
}
