import ./outlines { Outline, cubic, outlines, with_wrong_term }
import ./samples { cubes, fibonacci, modulo, noise, period, polynomial, recurrence, recurrent }
import ./samples { squares, terms_of, under, woven }
import ./search
import ./sequences { Sequence }

fn reviewed(draft: [Stretch]) -> List<Stretch> {
  search.Review.copies.apply(draft, stretch.expand(draft), :whole(1))
}

// Stores a cycle of 100 terms as two interleaved periods, as the search sometimes does.
fn as_two_periods(terms: [Term]) -> Stretch {
  strands = List.filled_by(2, first => {
    strand = strides.strand(terms, first, 2)
    List.filled(1, Stretch.ruled(ruled.fit(Rule { pattern: :period(50) }, strand[..50], strand)))
  })

  :interleaved(terms.size, strands)
}

test "copies that were taken for interleaved periods get their own rule" {
  terms = terms_of(cubes(100))
  expect reviewed([as_two_periods(terms.repeat(4))]) == search.plan(terms).repeat(4)
}

test "interleaved periods stay where they're the shorter" {
  woven = as_two_periods(terms_of(noise(100, 1 << 30).repeat(4)))
  expect reviewed([woven]) == [woven]
}

test "in a hurry, copies still get their rules, even one of high order" {
  deep = recurrent(List.filled_by(20, i => i + 1), 100, 1_000_000_007)
  terms = terms_of(
    each(
      deep.repeat(3),
      fibonacci(100) + cubes(100) + fibonacci(100),
      cubes(100).repeat(2)[..150],
      (cubes(100) + noise(5, 1000).repeat(40)).repeat(2),
    )
  )

  var reviewer = Reviewer { patience: 0 }
  expect reviewer.review(passes.split(terms, :whole(1)), :whole(1)) == search.plan(terms)
}

test "in a hurry, what lies between two copies isn't taken for two more" {
  blocks = List.filled_by(30, i => noise(50, 1 << 30, seed: i))
  terms = terms_of((blocks + blocks.reversed()).flat_map(block => block))
  var reviewer = Reviewer { patience: 0 }
  expect stretch.expand(reviewer.review(passes.split(terms, :whole(1)), :whole(1))) == terms
  expect reviewer.known.size < 10
}

fn as_period(cycle: [Int], terms: [Term]) -> Stretch {
  under(Rule { pattern: :period(cycle.size) }, cycle, terms)
}

test "copies that one rule runs through come out the same whether or not they're joined" {
  (modulus, length) = each((5, 20), (9, 24), (10, 60), (17, 36))
  cycle = fibonacci(length, modulus)
  var terms = terms_of(fibonacci(1000, modulus))
  if each(false, true) { terms[500] = :small(99) }
  var in_long_table = Reviewer { patience: least_patience, skips_joining: true }
  found = in_long_table.review([as_period(cycle, terms)], :whole(1))
  expect found is [:ruled(fitted)] and fitted.rule == Rule { pattern: :recurrence([1, 1]), modulus }
  expect found == reviewed([as_period(cycle, terms)])
}

test "a rule that doesn't come round with the cycle isn't run through a long table" {
  var misprinted = fibonacci(60, 10)
  misprinted[40] = 77
  cycle = each(fibonacci(30), noise(30, 1000), misprinted)
  period = as_period(cycle, terms_of(cycle.repeat(least_terms_to_skip_joining / cycle.size + 1)))
  expect reviewed([period]) == [period]
}

// Checks each period against the sections that it covers, each packed alone. The sections are
// `counts` terms long, and are how the table was really put together.
fn expect_periods_shorter(stretches: [Stretch], counts: [Size]) {
  terms = stretch.expand(stretches)
  var start = 0
  for found in stretches {
    end = start + found.count()
    if found is :ruled(fitted) and fitted.rule.pattern is :period(length) {
      alone = sections_alone(terms, counts, start, end)

      // A period that's one section's own rule may run on through a few wrong terms, which makes
      // them misprints.
      runs_on = not fitted.misprints.is_empty() and counts.any(count => count > length)

      // If all the terms are irregular, nothing in them shows where a section ends.
      has_rule = alone.any(section => section.any(part => part is not :plain(_)))
      if alone.size > 1 and has_rule and not runs_on {
        expect found.size() < alone.sum(section => stretch.total_size(section))
      }
    }

    start = end
  }
}

// Plans what each section has between `start` and `end`. The search isn't told where a section
// ends, so two neighbors count as one if it can't see that place even though no period is in the
// way.
fn sections_alone(terms: [Term], counts: [Size], start: Size, end: Size) -> List<List<Stretch>> {
  var plans = List<List<Stretch>>(), at = 0
  for count in counts {
    (from, to) = (max(at, start), min(at + count, end))
    at += count
    if from >= to { continue }
    own = search.plan(terms[from..to])
    if plans.last() is some(last) {
      apart = last + own
      together = search.plan(stretch.expand(apart))
      is_missed = stretch.total_size(together) > stretch.total_size(apart)
      if is_missed and not together.any(has_period) {
        plans[plans.size - 1] = together
        continue
      }
    }

    plans.push(own)
  }

  plans
}

fn has_period(found: Stretch) -> Bool {
  found.is_period()
    or (found is :interleaved(_, strands) and strands.any(strand => strand.any(has_period)))
}

type Copies = Int where 2 <= it <= 5

test "a period is shorter than the sections that it covers, each packed alone" (
  repeated: (Sequence, u8),
  between: (Sequence, u8)?,
  copies: Copies,
  cut: u8,
  misprints: [(u16, u32)?; 3],
  is_strand: Bool,
) {
  sequence = repeated.0.values(Int(repeated.1) + 1)
  var sections = List<List<Int>>()
  for _ in 1..copies {
    sections.push(sequence)
    if between is some((part, count)) { sections.push(part.values(count)) }
  }

  sections.push(sequence[..sequence.size - Int(cut) % sequence.size])
  var values = sections.flat_map(section => section)
  for misprint in misprints {
    if misprint is some((at, given)) { values[Int(at) % values.size] = given }
  }

  counts: List<Size> = sections.map(section => section.size)
  if is_strand {
    values = woven([values, recurrent([7, 9], values.size, 1_000_003)])
  }

  proposals = search.propose(terms_of(values), :whole(1))
  expect stretch.expand(proposals) == terms_of(values)
  stretches = vetting.vet(proposals, terms_of(values))
  if not is_strand {
    expect_periods_shorter(stretches, counts)
  } else if stretches is [:interleaved(_, [strand, _])] {
    expect_periods_shorter(strand, counts)
  }
}

test "each copy has its rule, when the last is cut short or irregular terms lie between" {
  expect outlines(cubes(100).repeat(3)[..240]) == [cubic(100), cubic(100), cubic(40)]
  expect outlines(cubes(100) + noise(30, 1 << 20) + cubes(100))
    == [cubic(100), :plain(30), cubic(100)]
}

test "a copy keeps a rule of high order" {
  coefficients = List.filled_by(20, i => i + 1)
  rule = modulo(1_000_000_007, recurrence(coefficients))
  expect outlines(recurrent(coefficients, 200, 1_000_000_007).repeat(3))
    == List.filled(3, Outline.ruled(200, rule, []))
}

test "copies within copies get their rules, and a period within them stays" {
  found = outlines((cubes(100).repeat(2) + noise(5, 1000).repeat(40)).repeat(2))
  expect found == [cubic(100), cubic(100), :ruled(200, period(5), [])].repeat(2)
}

test "a sequence that appears twice in a strand keeps its rule" {
  expect outlines(woven([cubes(200).repeat(2), recurrent([7, 9], 400, 1_000_003)])) == [
    :interleaved([
      [cubic(200), cubic(200)],
      [:ruled(400, modulo(1_000_003, recurrence([7, 9])), [])],
    ]),
  ]
}

test "copies are told apart where the sequence starts again, wherever the period began" {
  (from, to) = each((0, 40), (1, 100), (3, 100), (60, 100))
  expect outlines(cubes(100)[from..to] + cubes(100).repeat(3))
    == [cubic(to - from), cubic(100), cubic(100), cubic(100)]
}

test "a last copy that goes on further is one stretch" {
  count = each(103, 150)
  expect outlines(cubes(100).repeat(2) + cubes(count)) == [cubic(100), cubic(100), cubic(count)]
}

test "a number in a heading doesn't shift the copies" {
  expect outlines([5] + cubes(100).repeat(3)) == [:plain(1), cubic(100), cubic(100), cubic(100)]
}

test "a wrong term anywhere in any copy is patched in that copy, or left outside its edge" {
  (which, at) = (each(0..3), each(0, 1, 20, 38, 39))
  var values = cubes(40).repeat(3), expected = List.filled(3, List.filled(1, cubic(40)))
  values[40 * which + at] += 7
  expected[which] = if at == 39 and which < 2 {
    [cubic(39), :plain(1)]
  } else {
    with_wrong_term(40, polynomial(3), at)
  }

  expect outlines(values) == expected.flat_map(one => one)
}

test "a misprint near the end of a copy is patched, though another sequence follows it" {
  at = each(98, 298)
  var values = (cubes(100) + squares(100)).repeat(2)
  values[at] += 7
  expect outlines(values) is [:ruled(100, _, first), :ruled(100, _, []), :ruled(100, _, second), _]
    and first + second == [98]
}

test "a misprint near the end of a copy is patched, though irregular terms follow it" {
  more = each(1, 2)
  var values = cubes(100) + (noise(30, 1 << 20) + cubes(100)).repeat(more)
  values[98] += 7
  expect outlines(values) == [cubic(100, [98])] + [Outline.plain(30), cubic(100)].repeat(more)
}

test "interleaved sequences that appear twice keep their rules" {
  pair = woven([recurrent([7, 9], 200, 1_000_003), recurrent([3, 5], 200, 999_983)])
  expect outlines(pair.repeat(2)) == outlines(pair).repeat(2)
}

test "where interleaved sequences repeat, only an irregular one is left as a period" {
  pair = woven([cubes(200), noise(200, 1 << 20)])
  expect outlines(pair.repeat(3))
    == [:interleaved([List.filled(3, cubic(200)), [:ruled(600, period(200), [])]])]
}

test "irregular terms aren't a period if they're shorter apart from what lies between them" {
  large = noise(14, 1 << 30)
  expect outlines(large + noise(100, 10) + large) == [:plain(14), :plain(100), :plain(14)]
}

test "a period is still followed through 16 wrong terms in a row" {
  sequence = noise(5, 1000).repeat(32)[..159]
  found = outlines(sequence + recurrent([0, 1], 16, 5) + sequence)
  expect found == [:ruled(334, period(5), List.filled_by(16, i => Size(159 + i)))]
}

test "a stretch within a copy gets the rule that it would get alone" {
  reduced = recurrent([6, 1], 57, 5)
  expected = [Outline.plain(4), :ruled(57, modulo(5, recurrence([1, 1])), [])]
  expect outlines((squares(4) + reduced).repeat(2)) == expected.repeat(2)
}

test "one copy shows where the rule ends in another, whose misprint hides it" {
  var values = copy (cubes(200) + noise(30, 10)).repeat(3)[..500]
  values[198] += 7
  expect outlines(values) == [cubic(200, [198]), :plain(30), cubic(200), :plain(30), cubic(40)]

  between = noise(22, 2)
  var small = copy (squares(11).map(square => 3 * square) + between).repeat(3)[..76]
  small[4] = 0
  expect search.plan(terms_of(small[..70])).all(found => not found.is_period())

  // Once a third copy outvotes the misprint, the period is the shorter.
  expect outlines(small) == [:ruled(76, period(33), [4])]
  expect_periods_shorter(search.plan(terms_of(small)), [11, 22, 11, 22, 10])
}

test "a misprint next to irregular terms is patched, even if every copy has it" {
  at = each(2, 198)
  var sequence = copy cubes(202)[2..]
  sequence[at] += 1 << 40
  cycle = if at == 2 { noise(5, 1000) + sequence } else { sequence + noise(5, 1000) }
  expect outlines(cycle.repeat(3)).filter(found => found is not :plain(_))
    == [cubic(200, [at])].repeat(3)
}

test "copies are weighed against a period with their special opening terms left outside" {
  sequence = [1] + List.filled_by(29, n => 4 * (n + 1))
  expect outlines(sequence.repeat(2)) == [Outline.plain(1), :ruled(29, polynomial(1), [])].repeat(2)
  expect outlines(sequence.repeat(3)) == [:ruled(90, period(30), [])]
}

test "a misprint is patched where one rule runs on from one copy into the next" {
  at = each(59, 60, 119, 120)
  var values = fibonacci(300, 10)
  values[at] = 77
  expect outlines(values) == [:ruled(300, modulo(10, recurrence([1, 1])), [at])]
}
