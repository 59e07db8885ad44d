import ./rule { Pattern, Rule }
import ./samples { terms_of, with_n }

fn estimate(stretches: [Stretch]) -> i128 {
  var budget = Budget(Int.max_value())
  budget.charge_for(stretches)
  Int.max_value() - budget.left
}

test "the estimate for a rule is near that for the terms that it gives" {
  huge = term.parse("9".repeat(400)) else panic("it's a number")
  (rule, seeds) = each(
    (Rule { pattern: :differences(4) }, terms_of([0, 1, 8, 27])),
    (Rule { pattern: :differences(1) }, List.filled(1, huge)),
    (Rule { pattern: :period(3) }, terms_of([1, 2]) + [huge]),
    (Rule { pattern: :recurrence([1, 1]) }, terms_of([0, 1])),
    (Rule { pattern: :recurrence([1, 1]), modulus: 1_000_000_007 }, terms_of([0, 1])),
    (Rule { pattern: :recurrence([1001, -1000]) }, terms_of([5, 5])),
    (Rule { pattern: :recurrence([1001, -1000]) }, terms_of([5, 6])),
    (with_n([[0, 1], [1, 0]]), terms_of([1])),
    (with_n([[0, 1], [1, 0]], 1_000_000_007), terms_of([1])),
    (with_n([[1, 1], [4, -2]]), terms_of([1])),
    (with_n([[0, 0, 0, 1], [1_000_000_000, 0, 0, 0]]), terms_of([1])),
    (with_n([[1, 0], [-1, 201]]), terms_of([1])),
  )

  terms = rule.generate(seeds, 600)
  found = Stretch.ruled(ruled.fit(rule, seeds, terms))
  actual = estimate([:plain(terms)])
  expect actual * 9 / 10 <= estimate([found]) <= actual * 5 / 4
  expect estimate([:interleaved(1200, [[found], [found]])]) == estimate([found, found])
}
