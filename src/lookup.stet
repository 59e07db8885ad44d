// Finds one term of a table, without working out the other stretches. Past the table's end, the
// last rule is carried on.
import ./ruled { Ruled }
import ./stretch { Stretch }
import ./term { Term }

const max_terms_past_end = 100_000

// Terms are numbered from 1, as in a report.
pub type TermNumber = Int where it >= 1, "has to be a whole number from 1 up"

pub type Answer = in_table(Term) | misprint(given: Term, corrected: Term) | past_end(Term)

pub table Refusal | message: LogLine {
  no_rule         | "that term is past the end, and there's no rule to carry on"
  rule_stops      | "that term is past the end, and no rule gives it, as the last one stops short"
  too_far         | "that term is more than 100,000 terms past the end"
}

// Where a term comes from. `at` counts from the start of the rule's stretch, and may be past its
// end.
type Source = plain(Term) | ruled(Ruled, at: Index)

// This may be far beyond any list's size.
type Index = Int where it >= 0

// Whether this is the answer for a term of the table: it has the value that the stretches stand
// for there, and it's a misprint just if they list one there.
pub spec fn Answer.is_for(self, stretches: [Stretch], index: Int) -> Bool {
  self is :in_table(given) | :misprint(given, _)
    and stretch.values(stretches).get(index) == given.value()
    and marks(stretches).get(index) == Int(self is :misprint(_, _))
}

// Has a 1 in the place of each listed misprint, and a 0 for each other term.
pub spec fn marks(stretches: [Stretch]) -> [Int] { stretches.flat_map(one => marks_in(one)) }

spec fn marks_in(found: Stretch) -> [Int] {
  claim result.size == found.count()

  match found {
    :plain(terms) => terms.map(_ => 0)
    :ruled(fitted) => range_list(0, fitted.count).map(at => Int(fitted.has_misprint(at)))
    :interleaved(count, strands) => stretch.woven(count, strands.map(strand => marks(strand)))
  }
}

// Whether the source is right for a sequence with these values and marks.
spec fn is_source(source: Source?, index: Int, values: [Int], marked: [Int]) -> Bool {
  match source {
    none => index >= values.size
    some(:plain(given)) => values.get(index) == given.value() and marked.get(index) == 0
    some(:ruled(fitted, at)) => fitted.is_given()
      and (at < fitted.count) == (index < values.size)
      and fitted.values().get(at) == values.get(index)
      and if at < fitted.count { marked.get(index) == Int(fitted.has_misprint(at)) }
  }
}

pub fn answer(stretches: [Stretch], number: TermNumber) -> Answer {
  proved require stretch.is_allowed(stretches, false) and stretch.are_given(stretches)
  spec beyond = number - stretch.values(stretches).size
  claim if beyond <= 0 { succeeds and result.is_for(stretches, number - 1) }
  claim if beyond > 0 and succeeds { result is :past_end(_) }
  claim if beyond > 100_000 { fails } else { never fails Refusal.too_far }

  source = source_in(stretches, number - 1) else fail Refusal.no_rule
  if number - stretch.total_count(stretches) > max_terms_past_end { fail Refusal.too_far }
  match source {
    :plain(given) => :in_table(given)
    :ruled(fitted, at) => under_rule(fitted, at) else fail Refusal.rule_stops
  }
}

// The last stretch stands for all that comes after it too.
fn source_in(stretches: [Stretch], index: Index) -> Source? {
  claim if stretch.is_allowed(stretches, false) and stretch.are_given(stretches) {
    is_source(result, index, stretch.values(stretches), marks(stretches))
  }

  last = try stretches.last()
  var at: Int = index
  for i, earlier in stretches[..stretches.size - 1] {
    invariant at >= 0 and at + stretch.values(stretches[..i]).size == index
    invariant at + marks(stretches[..i]).size == index

    if at < earlier.count() { return source_in_stretch(earlier, at) }
    at -= earlier.count()
  }

  source_in_stretch(last, at)
}

fn source_in_stretch(found: Stretch, at: Index) -> Source? {
  claim if found.is_allowed(false) and found.is_given() {
    is_source(result, at, found.values(), marks_in(found))
  }

  match found {
    :plain(terms) => Source.plain(try terms.get(at))
    :ruled(fitted) => Source.ruled(fitted, at)
    :interleaved(_, strands) => source_in(strands[at % strands.size], at / strands.size)
  }
}

fn under_rule(fitted: Ruled, at: Size) -> Answer? {
  claim if at < fitted.count and fitted.is_given() {
    result is some(:in_table(given) | :misprint(given, _))
      and given.value() == fitted.values()[at]
      and (result is some(:misprint(_, _))) == fitted.has_misprint(at)
  }

  // What the rule gives comes from its own terms, whatever the misprints are.
  spec seeds = term.values(fitted.seeds)
  claim (result is not none) == fitted.rule.gives(seeds, at + 1)
  claim if result is some(found) { (found is :past_end(_)) == (at >= fitted.count) }
  claim if result is some(:misprint(_, own) | :past_end(own)) {
    own.value() == fitted.rule.sequence(seeds, at + 1)[at]
  }

  proof fitted.value_at(at)
  corrected = try fitted.rule.term_at(fitted.seeds, at)
  if at >= fitted.count { return :past_end(corrected) }
  misprint = fitted.misprints.first_where(one => one.at == at) else return :in_table(corrected)
  :misprint(misprint.given, corrected)
}
