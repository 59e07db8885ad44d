import ./samples { cubes, fibonacci, noise, recurrent, terms_of, under }
import ./search
import ./strides

fn reviewed(draft: [Stretch]) -> List<Stretch> {
  search.Review.copies.apply(draft, stretch.expand(draft), :whole(1))
}

// Stores a cycle of 100 terms as two interleaved periods, as the search sometimes does.
fn as_two_periods(terms: [Term]) -> Stretch {
  strands = List.filled_by(2, first => {
    strand = strides.strand(terms, first, 2)
    List.filled(1, Stretch.ruled(ruled.fit(Rule { pattern: :period(50) }, strand[..50], strand)))
  })

  :interleaved(terms.size, strands)
}

test "copies that were taken for interleaved periods get their own rule" {
  terms = terms_of(cubes(100))
  expect reviewed([as_two_periods(terms.repeat(4))]) == search.plan(terms).repeat(4)
}

test "interleaved periods stay where they're the shorter" {
  woven = as_two_periods(terms_of(noise(100, 1 << 30).repeat(4)))
  expect reviewed([woven]) == [woven]
}

test "in a hurry, copies still get their rules, even one of high order" {
  deep = recurrent(List.filled_by(20, i => i + 1), 100, 1_000_000_007)
  terms = terms_of(
    each(
      deep.repeat(3),
      fibonacci(100) + cubes(100) + fibonacci(100),
      cubes(100).repeat(2)[..150],
      (cubes(100) + noise(5, 1000).repeat(40)).repeat(2),
    )
  )

  var reviewer = Reviewer { patience: 0 }
  expect reviewer.review(passes.split(terms, :whole(1)), :whole(1)) == search.plan(terms)
}

test "in a hurry, what lies between two copies isn't taken for two more" {
  blocks = List.filled_by(30, i => noise(50, 1 << 30, seed: i))
  terms = terms_of((blocks + blocks.reversed()).flat_map(block => block))
  var reviewer = Reviewer { patience: 0 }
  expect stretch.expand(reviewer.review(passes.split(terms, :whole(1)), :whole(1))) == terms
  expect reviewer.known.size < 10
}

fn as_period(cycle: [Int], terms: [Term]) -> Stretch {
  under(Rule { pattern: :period(cycle.size) }, cycle, terms)
}

test "copies that one rule runs through come out the same whether or not they're joined" {
  (modulus, length) = each((5, 20), (9, 24), (10, 60), (17, 36))
  cycle = fibonacci(length, modulus)
  var terms = terms_of(fibonacci(1000, modulus))
  if each(false, true) { terms[500] = :small(99) }
  var in_long_table = Reviewer { patience: least_patience, skips_joining: true }
  found = in_long_table.review([as_period(cycle, terms)], :whole(1))
  expect found is [:ruled(fitted)] and fitted.rule == Rule { pattern: :recurrence([1, 1]), modulus }
  expect found == reviewed([as_period(cycle, terms)])
}

test "a rule that doesn't come round with the cycle isn't run through a long table" {
  var misprinted = fibonacci(60, 10)
  misprinted[40] = 77
  cycle = each(fibonacci(30), noise(30, 1000), misprinted)
  period = as_period(cycle, terms_of(cycle.repeat(least_terms_to_skip_joining / cycle.size + 1)))
  expect reviewed([period]) == [period]
}
