import ./outlines { Role, planned, roles }
import ./samples { cubes, fibonacci, noise, recurrent, terms_of, usual_prime, with_n, woven }
import ./search
import ./sequences { Sequence }

// Returns four kinds of sequence. Those of one kind are so alike that, interleaved, they also
// follow one rule. The last are cycles.
fn alike(which: Int) -> [List<Int>; 4] {
  [
    Sequence.scaled_power(i16(1000 * which + 7), 1).values(60, skip: 1),
    Sequence.scaled_power(i16(which * which + 3), 2).values(60, skip: 50 * which + 9),
    Sequence.fibonacci_numbers(:contest).values(60, skip: 100 * which + 50),
    Sequence.cycle(5, 1 << 20, u8(which)).values(60),
  ]
}

test "a wrong term at the edge of any column is left out, and one inside it is a misprint" {
  (kind, stride, row) = (each(0..4), each(2, 3, 6), each(0, 59))
  (at_edge, inside) = (row * stride + each(0..stride), 30 * stride + 1)
  var values = woven(List.filled_by(stride, which => alike(which)[kind])) + cubes(60)
  (values[at_edge], values[inside]) = (-5, -6)

  // One to a line, only cycles don't show that they're several sequences.
  width = if kind == 3 { stride } else { each(stride, 1) }
  for at, role in roles(search.plan(terms_of(values), width)) {
    if at == at_edge {
      expect role is :outside
    } else if at / stride == row {
      // A rule that the columns share stops short of the rest of that row.
      expect role is not :misprinted
    } else {
      expect role == if at == inside { Role.misprinted } else { Role.follows_rule }
    }
  }
}

test "one sequence keeps the misprints on its first line" {
  var values = each(fibonacci(200), cubes(200), recurrent([7, 9, 4], 200, 1_000_003))
  values[1] = -1
  expect planned(terms_of(values), width: each(2, 10)) is [:ruled(200, _, [1])]

  var cycle = noise(7, 1000).repeat(30)
  cycle[1] = -1
  expect planned(terms_of(cycle), width: each(2, 7)) is [:ruled(210, _, [1])]
}

test "sequences that share a rule with n are printed apart if one has a wrong term at its edge" {
  double_factorials = with_n([[0, 1], [0, 0], [1, 0]], usual_prime)
  var terms = double_factorials.generate(terms_of([1, 1]), 200)
  expect planned(terms) == [:ruled(200, double_factorials, [])]

  terms[1] = :small(7)
  expect planned(terms) == [
    :interleaved([
      [:ruled(100, with_n([[0, 1], [2, 0]], usual_prime), [])],
      [:plain(1), :ruled(99, with_n([[0, 1], [2, 3]], usual_prime), [])],
    ]),
  ]
}
