// Finds one term of a table, without working out the other stretches.
import ./ruled { Ruled }
import ./stretch { Stretch }
import ./term { Term }

// Terms are numbered from 1, as in a report.
pub type TermNumber = Int where it >= 1, "has to be a whole number from 1 up"

pub type Answer = in_table(Term) | misprint(given: Term, corrected: Term)

pub table Refusal | message: LogLine {
  too_far         | "that term is past the end"
}

pub fn answer(stretches: [Stretch], number: TermNumber) -> Answer {
  if number > stretch.total_count(stretches) { fail Refusal.too_far }
  in_sequence(stretches, number - 1)
}

fn in_sequence(stretches: [Stretch], index: Size) -> Answer {
  var at = index
  for earlier in stretches[..stretches.size - 1] {
    if at < earlier.count() { return in_stretch(earlier, at) }
    at -= earlier.count()
  }

  in_stretch(stretches[stretches.size - 1], at)
}

fn in_stretch(found: Stretch, at: Size) -> Answer {
  match found {
    :plain(terms) => :in_table(terms[at])
    :ruled(fitted) => under_rule(fitted, at)
    :interleaved(_, strands) => in_sequence(strands[at % strands.size], at / strands.size)
  }
}

fn under_rule(fitted: Ruled, at: Size) -> Answer {
  corrected = fitted.rule.term_at(fitted.seeds, at) else panic("a rule gives the terms it covers")
  misprint = fitted.misprints.first_where(one => one.at == at) else return :in_table(corrected)
  :misprint(misprint.given, corrected)
}
