import ./outlines { Outline, outlines }
import ./samples { change, terms_of, usual_prime }
import ./search

// Starting terms that make a long recurrence look like a simpler one for a while.
type Opening = ones | counting | first_only | last_only

fn Opening.seeds(self, order: Size) -> List<Int> {
  List.filled_by(order, n => match self {
    :ones => 1
    :counting => n
    :first_only => Int(n == 0)
    :last_only => Int(n == order - 1)
  })
}

// Each modulus, and the greatest order that README.md gives for it.
table Remainders | modulus: Int? | max_order: Size {
  exact          | none          | 256
  tiny           | 3             | 256
  small          | 1009          | 256
  contest        | 998_244_353   | 256
  arbitrary      | 715_827_883   | 32
}

test "a table of 4,096 terms that follows one recurrence gets it, or a simpler one" (
  lags: (u8, u8),
  subtracts: Bool,
  opening: Opening,
  remainders: Remainders,
) {
  // The rule is a(n) = a(n-j) + a(n-k), less a(n-j-k) if it subtracts, as for two coins.
  longest = remainders.max_order / if subtracts { 2 } else { 1 }
  (j, k) = (1 + Int(lags.0) % longest, longest - Int(lags.1) % longest)
  var coefficients = List.filled(if subtracts { j + k } else { max(j, k) }, 0)
  coefficients[j - 1] += 1
  coefficients[k - 1] += 1
  if subtracts { coefficients[j + k - 1] = -1 }

  rule = Rule { pattern: :recurrence(coefficients), modulus: remainders.modulus }
  seeds = opening.seeds(rule.order()).map(seed => seed % (remainders.modulus else 1000))
  terms = rule.generate(terms_of(seeds), 4096)
  found = search.plan(terms)
  own = Stretch.ruled(ruled.fit(rule, terms_of(seeds), terms))
  expect stretch.total_size(found) <= own.size()
    or (found is [:ruled(fitted)]
      and fitted.misprints.is_empty()
      and fitted.rule.order() < rule.order())
}

test "the ways to make change get their rule through a misprint, under a heading, and in copies" {
  set_time_limit(120s)
  modulus = each(none, some(1009), some(usual_prime))
  values = change([1, 5, 10, 25], 5000).map(ways => ways % (modulus else Int.max_value()))
  [:ruled(5000, rule, [])] = outlines(values) else panic("they have one rule")
  expect rule.order() == 41
  own = Outline.ruled(5000, rule, [])
  expect outlines([2027] + values) == [:plain(1), own]
  expect outlines(values.repeat(2)) == [own, own]

  var spoiled = values
  spoiled[30] += 1
  expect outlines(spoiled) == [:ruled(5000, rule, [30])]
}
