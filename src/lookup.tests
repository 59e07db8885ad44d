import ./report
import ./rule { Rule }
import ./samples { listed, terms_of, under, with_n }

const straight_line = Rule { pattern: :differences(2) }

test "terms are numbered through the stretches, and through interleaved sequences" {
  strands: List<stretch.Strand> = [
    [listed([10]), under(straight_line, [1, 2], terms_of([1, 2, 9]))],
    [listed([20, 21, 22])],
  ]
  stretches: List<Stretch> = [listed([5]), :interleaved(7, strands), listed([6])]
  (number, value) = each((1, 5), (2, 10), (3, 20), (4, 1), (5, 21), (6, 2), (7, 22), (9, 6))
  expect answer(stretches, number) == :in_table(:small(value))
  expect answer(stretches, 8) == :misprint(:small(9), :small(3))
}

test "a starting term may be a misprint" {
  stretches: List<Stretch> = [under(straight_line, [1, 2], terms_of([1, 7, 3]))]
  expect answer(stretches, 2) == :misprint(:small(7), :small(2))
  expect answer(stretches, 3) == :in_table(:small(3))
}

type Length = Int where 1 <= it <= 9
type Stride = Int where 2 <= it <= 4
type Kind = plain | line | cycle | recurrence | factorial

data Drawn { kind: Kind, is_reduced: Bool, seeds: [Term; 2], misprints: [(u8, Term)?; 2] }

fn Drawn.rule(self) -> Rule {
  pattern: rule.Pattern = match @kind {
    :plain | :line => :differences(2)
    :cycle => :period(2)
    :recurrence => :recurrence([3, -7])
    :factorial => with_n([[0, 1], [1, 0]]).pattern
  }

  Rule { pattern, modulus: if @is_reduced { some(1009) } else { none } }
}

// Returns the first `count` terms, without the misprints.
fn Drawn.terms(self, count: Size) -> List<Term> {
  @rule().generate(@seeds[..@rule().order()], max(count, 2)).first_items(count)
}

fn Drawn.stretch(self, count: Size) -> Stretch {
  var terms = @terms(count)
  for misprint in @misprints {
    if misprint is some((at, given)) { terms[Int(at) % count] = given }
  }

  order = @rule().order()
  if @kind == :plain or count < order { return :plain(terms) }
  :ruled(ruled.fit(@rule(), @seeds[..order], terms))
}

// Each strand changes its rule after `rows` terms, and then has `extra` terms more than a round.
data Weave { stride: Stride, rows: Length, extra: Length, strands: [(Drawn, Drawn); 4] }

fn Weave.stretch(self) -> Stretch {
  rest = @stride + @extra
  :interleaved(@rows * @stride + rest, List.filled_by(@stride, i => {
    (first, last) = @strands[i]
    [first.stretch(@rows), last.stretch(stretch.strand_count(rest, i, @stride))]
  }))
}

test "each term is the unpacked one, and a misprint just when the report lists it" (
  first: (Drawn, Length),
  weave: Weave,
  last: (Drawn, Length),
) {
  stretches: List<Stretch> = [first.0.stretch(first.1), weave.stretch(), last.0.stretch(last.1)]
  printed = report.describe(stretches)
  for i, unpacked in stretch.expand(stretches) {
    found = answer(stretches, i + 1)
    if printed.contains("misprint: term {i + 1} is ") {
      expect found is :misprint(given, _) and given == unpacked
      expect printed.contains("misprint: {report.answer_line(i + 1, found)}")
    } else {
      expect found == :in_table(unpacked)
    }
  }
}

fn expect_carried_on(stretches: [Stretch], number: Int, last: Drawn, count: Size, index: Size) {
  if last.stretch(count) is :plain(_) {
    expect answer(stretches, number) fails :no_rule
  } else {
    expect answer(stretches, number) == :past_end(last.terms(index + 1)[index])
  }
}

test "past the end, the last rule goes on from its own terms" (
  weave: Weave,
  last: Drawn,
  count: Length,
) {
  stretches: List<Stretch> = [weave.stretch(), last.stretch(count)]
  for index in count..count + 12 {
    expect_carried_on(stretches, stretches[0].count() + index + 1, last, count, index)
  }
}

test "past the end, interleaved sequences go on taking turns, each by its last rule" (
  first: (Drawn, Length),
  weave: Weave,
) {
  stretches: List<Stretch> = [first.0.stretch(first.1), weave.stretch()]

  // This deals out the terms that follow the change of rule, one to each strand in turn.
  var number = first.1 + weave.rows * weave.stride, counts = [0; 4]
  for index in 0..12 {
    for i, (_, last) in weave.strands[..weave.stride] {
      number += 1
      if number <= stretch.total_count(stretches) {
        counts[i] += 1
      } else {
        expect_carried_on(stretches, number, last, counts[i], index)
      }
    }
  }
}

test "a rule is carried on for 100,000 of the table's terms, and no further" {
  line = under(straight_line, [1, 3], terms_of([1, 3, 5]))
  expect answer([line], 100_003) == :past_end(:small(200_005))
  expect answer([line], each(100_004, Int.max_value())) fails :too_far

  woven = Stretch.interleaved(5, [[line], [listed([2, 4])]])
  expect answer([woven], 100_005) == :past_end(:small(100_005))
  expect answer([woven], 100_007) fails :too_far
  expect answer([woven], each(6, 100_006)) fails :no_rule
}

test "a table or a sequence with no terms has no rule" {
  expect answer([], each(1, 2, Int.max_value())) fails :no_rule
  expect answer([:interleaved(1, [[listed([7])], []])], 2) fails :no_rule
}

test "a rule with n stops where it would divide by 0 or leave a remainder" {
  rule = each(with_n([[1, -5], [1, -5]]), with_n([[1, 0], [0, 1]]))
  stretches: List<Stretch> = [under(rule, [24], terms_of([24, 24]))]
  expect answer(stretches, 5) is :past_end(_)
  expect answer(stretches, each(6, 7, 1000)) fails :rule_stops
}
