import ./outlines { outlines }
import ./samples { cubes, modulo, noise, polynomial, powers, recurrence, usual_prime }
import ./sequences { Reduction, Sequence }

// Sequences from a camp's tables. Many of them open with the same few terms.
fn camp_sequences(by: Reduction) -> List<Sequence> {
  [
    :factorial_numbers(by),
    :catalan_numbers(by),
    :derangement_numbers(by),
    :fibonacci_numbers(by),
    :sums_of_ten(by),
    :growth(2, by),
    :rounded(10),
    :quarter_squares,
  ]
}

test "the sequence that opens a table keeps the rule that it gets alone, whichever follows" {
  set_time_limit(120s)
  (which, by) = (each(0..8), each(Reduction.large, Reduction.contest))
  first = camp_sequences(by)[which]
  (count, more) = each((500, 500), (100, 1170), (1000, 100))
  opening = first.values(count)
  [:ruled(_, own, [])] = outlines(opening) else {
    // So few of these look simpler for too long, and have no one rule even alone.
    expect first is :sums_of_ten(_) and count == 100
    return
  }

  for i, second in camp_sequences(:contest) {
    // The same sequence again may really be the first one's remainders.
    if i == which { continue }
    found = outlines(opening + second.values(more))

    // Its last few terms may fit the next sequence too.
    expect found[0] is :ruled(kept, rule, _) and rule == own and kept >= count - 10
  }
}

test "a constant keeps its rule before terms that nearly follow it" {
  sparse = noise(5000, 10).map(digit => Int(digit == 0))
  expect outlines(List.filled(5000, 0) + [1] + sparse)[0] == :ruled(5000, polynomial(0), [])
}

test "a sequence takes no modulus from the next one's opening terms" {
  tenths = Sequence.rounded(10).values(1000)
  next = each(List.filled_by(1000, n => n / 5), Sequence.sums_of_ten(:contest).values(1000))
  expect outlines(tenths + next) is [:ruled(1000, rule, []), :ruled(1000, _, [])]
    and rule.modulus is none
}

test "a sequence keeps its own modulus, however few of its terms are reduced" {
  (count, between) = (each(31, 33, 40, 60), each(List<Int>(), [2027]))
  next = each(copy cubes(105)[5..], noise(100, 1 << 20), noise(100, 1 << 27))
  expect outlines(powers(2, usual_prime, count) + between + next)[0]
    == :ruled(count, modulo(usual_prime, recurrence([2])), [])
}
