import ./samples { change, cubes, factorials, fibonacci, rows_of, terms_of }
import ./sheets { Sheet, size_by_columns, stretches_of }

test "a table is no longer than its columns, each with the rules that it gets alone" (
  sheet: Sheet,
) {
  values = sheet.values()
  limit = size_by_columns(values, sheet.width) else return
  stored = stretches_of(rows_of(values, sheet.width))
  expect stretch.expand(stored) == terms_of(values)
  expect stretch.total_size(stored) <= limit
}

test "a long recurrence that's printed in rows gets its rule, though its scraps lose to columns" {
  set_time_limit(120s)
  (values, width) = (change([1, 5, 10, 25], 5000), each(2, 10, 20))
  expect stretches_of(rows_of(values, width)) is [:ruled(_)]
  expect stretches_of(rows_of(values + factorials(2000), width)) is [:ruled(_), :ruled(_)]
}

test "one sequence that's printed in rows keeps its one rule" {
  values = each(fibonacci(1200), factorials(1200), cubes(1200))
  expect stretches_of(rows_of(values, each(2, 3, 10))) is [:ruled(_)]
}
