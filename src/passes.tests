import ./outlines { cubic, outlines }
import ./samples { catalan_rule, catalans, cubes, factorial_rule, factorials, modulo, noise }
import ./samples { recurrence, recurrent, squares, usual_prime }

test "a run of zeros among large terms is cut out, though it needs no rule" {
  around = noise(50, 1 << 40)
  expect outlines(around + List.filled(40, 0) + around.reversed())
    == [:plain(50), :plain(40), :plain(50)]
}

test "a rule is still found after a long stretch that nearly has one" {
  nearly_constant = noise(40_000, 10).map(digit => Int(digit == 0))
  found = outlines(nearly_constant + recurrent([7, 9], 100, 1_000_003))
  expect found.last() == :ruled(100, modulo(1_000_003, recurrence([7, 9])), [])
}

test "misprints near the start don't leave a clumsy rule in place of a simple one" {
  misprints: List<Size> = [1, 3, 9, 13, 57, 161, 297, 299]
  var values = each(squares(300), List.filled(300, 5), recurrent([1, 2, 2, 1], 300, 13))
  for at in misprints { values[at] += 900 }
  expect outlines(values) is [:ruled(300, found, patched)]
    and found.order() <= 4
    and patched == misprints
}

test "a later sequence isn't lost to the next one either" {
  expect outlines(cubes(3000) + catalans(500, 10_007) + factorials(500))
    == [cubic(3000), :ruled(500, catalan_rule(10_007), []), :ruled(500, factorial_rule(), [])]
}

test "a small rule with n is found in a short stretch of a long table" {
  set_time_limit(120s)
  at = each(3456, 11_111, 17_000)
  around = noise(20_000, usual_prime)
  expect outlines(around[..at] + catalans(100) + around[at..])
    == [:plain(at), :ruled(100, catalan_rule(), []), :plain(20_000 - at)]
}
