import ./archive
import ./layout
import ./samples { cubes, factorials, fibonacci, powers, rows_of, side_by_side, squares }
import ./sequences { Reduction, Sequence }
import ./sheets { some_heading, stretches_of }

test "an exact column has no misprint and is carried on exactly, beside any reduced one" {
  (rows, by, is_first) = (100, each(Reduction.all), each(true, false))
  exact = each(Sequence.power(1), Sequence.power(3), Sequence.dipping(10)).values(2 * rows)
  reduced =
    each(Sequence.growth(2, by), Sequence.fibonacci_numbers(by), Sequence.reduced_power(5, by))
  var own: List<List<Int>> = [reduced.values(rows)]
  if each(false, true) { own.push(Sequence.power(1).values(rows)) }
  place = if is_first { 0 } else { own.size }
  own.insert(place, exact[..rows])
  packed = archive.pack(side_by_side(own))
  for row in 0..2 * rows by 7 {
    expect archive.look_up(packed, 1 + row * own.size + place) is :in_table(given)
        | :past_end(given)
      and given == :small(exact[row])
  }
}

test "an exact column is kept apart where the shared rule doesn't look back by whole rows" {
  own = [
    powers(2, 998_244_353),
    squares(100),
    List.filled_by(100, n => n * n - 6 * n - 9),
    List.filled_by(100, n => n),
  ]
  packed = archive.pack(side_by_side(own))
  expect archive.look_up(packed, 19) == :in_table(:small(-17))
}

test "one reduced sequence keeps its rule, though a column of it is exact" {
  values =
    each(List.filled_by(5000, n => n % 10), cubes(200).map(cube => 127 * cube % 1_000_000_007))
  expect stretches_of(rows_of(values, 2)) is [:ruled(_)]
}

test "a long reduced recurrence keeps its rule in rows, though its columns open with exact ones" {
  (lag, width) = each((1, 10), (2, 2))
  var values = List.filled(126, 1)
  while values.size < 4096 {
    values.push((values[values.size - lag] + values[values.size - 126]) % 1_000_000_007)
  }

  expect stretches_of(rows_of(values, width)) is [:ruled(_)]
}

test "columns that are all reduced may share a rule" {
  own: List<List<Int>> = [fibonacci(300)[100..200], fibonacci(300)[200..]]
  expect stretches_of(side_by_side(own)) is [:ruled(_)]
}

test "under a heading, an exact column has no misprint and is carried on exactly" {
  (heading, by) = (some_heading(), each(Reduction.small, Reduction.contest))
  exact = each(Sequence.power(1), Sequence.power(3), Sequence.dipping(10)).values(200)
  reduced = each(Sequence.growth(2, by), Sequence.fibonacci_numbers(by)).values(100)
  place = each(0, 2)
  var own: List<List<Int>> = if place == 0 { [reduced] } else { [reduced, reduced.reversed()] }
  own.insert(place, exact[..100])
  packed = archive.pack(heading + side_by_side(own))
  first = 1 + layout.parse(heading).terms.size + place
  for row in 0..200 by 7 {
    expect archive.look_up(packed, first + row * own.size) is :in_table(given) | :past_end(given)
      and given == :small(exact[row])
  }
}

test "100 in a heading doesn't put 0, 1, 2 under a neighbor's modulus of 101" {
  rows = side_by_side([powers(2, 101), factorials(100), List.filled_by(100, n => n)])
  expect archive.look_up(archive.pack("n up to 100\n" + rows), 307) == :past_end(:small(101))
}

test "nor does any heading whose numbers are an exact column's earlier terms, reduced" {
  (modulus, step) = each((101, 1), (1009, 7))
  var own: List<List<Int>> = [powers(2, modulus), factorials(100)]
  (place, lead) = (each(0, 1, 2), each(1, 2, 4))
  own.insert(place, List.filled_by(100, n => step * n))
  numbers = List.filled_by(lead, i => modulus - step * (lead - i).ceil_div(3))
  packed = archive.pack(rows_of(numbers, lead) + side_by_side(own))
  expect archive.look_up(packed, lead + 3 * 200 + place + 1) == :past_end(:small(step * 200))
}

test "columns that are kept apart without a heading are the same with it, and it comes first" {
  heading = some_heading()
  own: List<List<Int>> = each(
    [squares(100), fibonacci(100)],
    [Sequence.power(1).values(100), Sequence.dipping(10).values(100), powers(2, 1_000_000_007)],
    [powers(2, 101), Sequence.power(1).values(100)],

    // Under a heading, the search finds a shared rule that doesn't show its columns.
    [powers(7, 7, 1000), powers(5, 1000, 1000)],
  )

  rows = side_by_side(own)
  apart = stretches_of(rows)
  expect apart is [:interleaved(_, strands)] and strands.size == own.size
  expect stretches_of(heading + rows) == [:plain(layout.parse(heading).terms)] + apart
}
