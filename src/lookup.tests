import ./report
import ./rule { Rule }
import ./samples { terms_of, with_n }

fn listed(values: [Int]) -> Stretch { :plain(terms_of(values)) }

fn under(rule: Rule, seeds: [Int], values: [Int]) -> Stretch {
  :ruled(ruled.fit(rule, terms_of(seeds), terms_of(values)))
}

const straight_line = Rule { pattern: :differences(2) }

test "terms are numbered through the stretches, and through interleaved sequences" {
  strands: List<stretch.Strand> = [
    [listed([10]), under(straight_line, [1, 2], [1, 2, 9])],
    [listed([20, 21, 22])],
  ]
  stretches: List<Stretch> = [listed([5]), :interleaved(7, strands), listed([6])]
  (number, value) = each((1, 5), (2, 10), (3, 20), (4, 1), (5, 21), (6, 2), (7, 22), (9, 6))
  expect answer(stretches, number) == :in_table(:small(value))
  expect answer(stretches, 8) == :misprint(:small(9), :small(3))
}

test "a starting term may be a misprint" {
  stretches: List<Stretch> = [under(straight_line, [1, 2], [1, 7, 3])]
  expect answer(stretches, 2) == :misprint(:small(7), :small(2))
  expect answer(stretches, 3) == :in_table(:small(3))
}

type Length = Int where 1 <= it <= 9
type Stride = Int where 2 <= it <= 4
type Kind = plain | line | cycle | recurrence | factorial

data Drawn { kind: Kind, is_reduced: Bool, seeds: [Term; 2], misprints: [(u8, Term)?; 2] }

fn Drawn.rule(self) -> Rule {
  pattern: rule.Pattern = match @kind {
    :plain | :line => :differences(2)
    :cycle => :period(2)
    :recurrence => :recurrence([3, -7])
    :factorial => with_n([[0, 1], [1, 0]]).pattern
  }

  Rule { pattern, modulus: if @is_reduced { some(1009) } else { none } }
}

// Returns the first `count` terms, without the misprints.
fn Drawn.terms(self, count: Size) -> List<Term> {
  @rule().generate(@seeds[..@rule().order()], max(count, 2)).first_items(count)
}

fn Drawn.stretch(self, count: Size) -> Stretch {
  var terms = @terms(count)
  for misprint in @misprints {
    if misprint is some((at, given)) { terms[Int(at) % count] = given }
  }

  order = @rule().order()
  if @kind == :plain or count < order { return :plain(terms) }
  :ruled(ruled.fit(@rule(), @seeds[..order], terms))
}

// Each strand changes its rule after `rows` terms, and then has `extra` terms more than a round.
data Weave { stride: Stride, rows: Length, extra: Length, strands: [(Drawn, Drawn); 4] }

fn Weave.stretch(self) -> Stretch {
  rest = @stride + @extra
  :interleaved(@rows * @stride + rest, List.filled_by(@stride, i => {
    (first, last) = @strands[i]
    [first.stretch(@rows), last.stretch(stretch.strand_count(rest, i, @stride))]
  }))
}

test "each term is the unpacked one, and a misprint just when the report lists it" (
  first: (Drawn, Length),
  weave: Weave,
  last: (Drawn, Length),
) {
  stretches: List<Stretch> = [first.0.stretch(first.1), weave.stretch(), last.0.stretch(last.1)]
  printed = report.describe(stretches)
  for i, unpacked in stretch.expand(stretches) {
    found = answer(stretches, i + 1)
    if printed.contains("misprint: term {i + 1} is ") {
      expect found is :misprint(given, _) and given == unpacked
      expect printed.contains("misprint: {report.answer_line(i + 1, found)}")
    } else {
      expect found == :in_table(unpacked)
    }
  }
}
