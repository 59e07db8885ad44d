import ./samples { catalans, cubes, fibonacci, noise, terms_of, with_n }

const deep = Depth { work: 1 << 20, max_order: 40 }
const catalan = with_n([[1, 1], [4, -2]], 1_000_000_007)

// Returns the rules as they'd be if they began at the first term.
fn rules_near(values: [Int], at: Size, depth: Depth = deep) -> List<Rule> {
  near(terms_of(values), at, depth).map(guess => guess.rule.counted_from(-guess.at))
}

test "a rule and its modulus are found anywhere, even among terms that haven't wrapped yet" {
  expect rules_near(catalans(100), each(0, 10, 50, 99)) == [catalan]
}

test "a misprint where the terms first wrap doesn't hide the modulus" {
  var values = catalans(100)
  values[each(17..24)] = 7
  expect rules_near(values, 0) == [catalan]
}

test "the modulus is found when every other term is 0" {
  values = catalans(100, 715_827_883).flat_map(value => copy [value, 0])
  expect rules_near(values, each(100, 101)) == [with_n([[1, 2], [0, 0], [4, -4]], 715_827_883)]
}

test "a large rule that explains a misprint away is offered with the small one that it hides" {
  var values = copy catalans(150)[50..]
  values[1] = 7
  expect rules_near(values, 0) is [clumsy, simple]
    and clumsy.order() > 1
    and simple == catalan.counted_from(50)
}

test "a polynomial or a recurrence is left alone, unless it's too deep for the search" {
  var values = each(cubes(100), fibonacci(100), cubes(200).map(cube => cube % 10_007))
  if each(false, true) { values[51] = 7 }
  expect rules_near(values, 50) == []
  expect rules_near(cubes(100)[1..], 50, Depth { ..deep, max_order: 3 })
    == [with_n([[1, 0, 0, 0], [1, 3, 3, 1]])]
}

test "noise has no rule, and a shallow probe finds only a small one" {
  expect rules_near(noise(100, each(2, 1009, 1 << 62)), 0) == []
  expect rules_near(catalans(100), 50, Depth { ..deep, work: 64 }) == [catalan]
  expect rules_near(catalans(100), 50, Depth { ..deep, work: 63 }) == []
}

test "terms that first wrap just out of sight get their rule" {
  rule = with_n([[1, 0], [1, 10]], (1 << 63) - 25)
  terms = rule.generate(terms_of([1]), 600)
  found = near(terms, each(60, 70, 80, 90), Depth { ..deep, max_order: 3 })
  expect found
    .map(guess => guess.rule.counted_from(-guess.at))
    .all(one => one.pattern == rule.pattern)
  expect not found.is_empty()
}
