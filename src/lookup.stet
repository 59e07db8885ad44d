// Finds one term of a table, without working out the other stretches. Past the table's end, the
// last rule is carried on.
import ./ruled { Ruled }
import ./stretch { Stretch }
import ./term { Term }

const max_terms_past_end = 100_000

// Terms are numbered from 1, as in a report.
pub type TermNumber = Int where it >= 1, "has to be a whole number from 1 up"

pub type Answer = in_table(Term) | misprint(given: Term, corrected: Term) | past_end(Term)

pub table Refusal | message: LogLine {
  no_rule         | "that term is past the end, and there's no rule to carry on"
  rule_stops      | "that term is past the end, and no rule gives it, as the last one stops short"
  too_far         | "that term is more than 100,000 terms past the end"
}

// Where a term comes from. `at` counts from the start of the rule's stretch, and may be past its
// end.
type Source = plain(Term) | ruled(Ruled, at: Int)

pub fn answer(stretches: [Stretch], number: TermNumber) -> Answer {
  source = source_in(stretches, number - 1) else fail Refusal.no_rule
  if number - stretch.total_count(stretches) > max_terms_past_end { fail Refusal.too_far }
  match source {
    :plain(given) => :in_table(given)
    :ruled(fitted, at) => under_rule(fitted, at) else fail Refusal.rule_stops
  }
}

// The last stretch stands for all that comes after it too.
fn source_in(stretches: [Stretch], index: Int) -> Source? {
  last = try stretches.last()
  var at = index
  for earlier in stretches[..stretches.size - 1] {
    if at < earlier.count() { return source_in_stretch(earlier, at) }
    at -= earlier.count()
  }

  source_in_stretch(last, at)
}

fn source_in_stretch(found: Stretch, at: Int) -> Source? {
  match found {
    :plain(terms) => Source.plain(try terms.get(at))
    :ruled(fitted) => Source.ruled(fitted, at)
    :interleaved(_, strands) => source_in(strands[at % strands.size], at / strands.size)
  }
}

fn under_rule(fitted: Ruled, at: Size) -> Answer? {
  corrected = try fitted.rule.term_at(fitted.seeds, at)
  if at >= fitted.count { return :past_end(corrected) }
  misprint = fitted.misprints.first_where(one => one.at == at) else return :in_table(corrected)
  :misprint(misprint.given, corrected)
}
