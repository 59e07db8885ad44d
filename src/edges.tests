import ./outlines { Role, roles }
import ./samples { recurrent, terms_of, woven }
import ./search

// A sequence, and which of its terms are wrong.
data Spoiled { count: SpoiledCount, first: Bool, middle: Bool, last: Bool }
type SpoiledCount = Int where 40 <= it <= 200

test "a wrong term is a misprint inside a sequence or at the table's end, and else is left out" (
  sequences: [Spoiled; 3],
  strand: Bool?,
) {
  var values = List<Int>(), expected = List<Role>()
  for i, spoiled in sequences {
    (start, count) = (values.size, spoiled.count)
    values.append(List.filled_by(count, n => (n + 1000 * i + 7).pow(i + 2)))
    expected.grow_by(count, :follows_rule)
    for (at, is_wrong, role) in [
      (start, spoiled.first, Role.outside),
      (start + count / 2, spoiled.middle, Role.misprinted),
      (start + count - 1, spoiled.last, Role.outside),
    ] {
      if is_wrong { (values[at], expected[at]) = (-1 - at, role) }
    }
  }

  if strand is some(comes_first) {
    other = recurrent([7, 9], values.size, 1_000_003)
    values = woven(if comes_first { [values, other] } else { [other, values] })
    expected = expected.flat_map(role => {
      copy if comes_first { [role, Role.follows_rule] } else { [Role.follows_rule, role] }
    })
  }

  if expected.last() == :outside { expected[expected.size - 1] = :misprinted }
  expect roles(search.plan(terms_of(values))) == expected
}
