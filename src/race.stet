// Finds the shortest answer for a table of even rows. The search only sees columns whose rules are
// simple, and only where the rows have no rule, so it races against the columns, each packed alone.
//
// The two take turns, so that neither does much work once it has lost. Columns are only packed
// while they might be the shorter, and the search stops once it's longer than all of them.
//
// A heading is set aside for that, so the rows get the answer that they would without it. That
// answer then races against a search of all the terms, since it may only be a short first row.
//
// In both races, an answer loses if borrowing.stet finds an exact column under another's modulus.
import ./borrowing
import ./columns { Columns }
import ./edges
import ./lines { Lines }
import ./passes { Scope, lasting_size }
import ./places
import ./search { Review }
import ./stretch { Stretch }
import ./term { Term }
import ./vetting

// A table without even rows has no columns to race against.
pub fn plan(terms: [Term], lines: Lines) -> List<Stretch> {
  claim vetting.is_sound(result, terms, false) and edges.are_right(result, true)

  body = lines.body else return search.plan(terms, lines.middle_width)
  heading: List<Stretch> = if body.start == 0 { [] } else { [:plain(terms[..body.start])] }
  rows = terms[body.start..]
  var own = Columns(rows, body.width)
  if run(rows, body.width, size => own.are_shorter_than(size)) is some(proposals) {
    together = vetting.vet(heading + proposals, terms)
    if borrowing.by_shared_rule(together, edit own) {
      return vetting.vet(heading + [own.woven()], terms)
    }

    if not own.are_shorter_than(stretch.list_size(together) - stretch.total_size(heading)) {
      return with_heading(terms, lines, together, edit own) else together
    }
  }

  apart = vetting.vet(heading + [own.woven()], terms)
  with_heading(terms, lines, apart, edit own) else apart
}

// Searches a heading along with the rows. Returns that answer if it beats the `rival`, which has
// the heading as plain numbers.
fn with_heading(
  terms: [Term],
  lines: Lines,
  rival: [Stretch],
  edit own: Columns,
) -> List<Stretch>? {
  claim if result is some(whole) {
    vetting.is_sound(whole, terms, false) and edges.are_right(whole, true)
  }

  body = try lines.body
  if not body.is_worth_joining(terms, rival) { return none }
  limit = stretch.list_size(rival)
  whole = vetting.vet(try run(terms, lines.middle_width, size => size >= limit), terms)
  (first, start) = places.holder_of(body.start, whole)
  is_worse = stretch.list_size(whole) >= limit
    or borrowing.by_shared_rule(whole[first..], edit own)
    or borrowing.by_heading(whole[first], body.start - start, edit own)
  if is_worse { none } else { whole }
}

// Searches all these terms together, against a rival answer. Returns none as soon as the bytes so
// far show that the search `is_beaten`.
fn run(terms: [Term], width: Size, is_beaten: fn(Size) -> Bool) -> List<Stretch>? {
  scope = Scope.whole(width)
  var draft = passes.split(terms, scope, is_beaten: is_beaten)
  if is_beaten(draft.sum(lasting_size)) {
    // These may only be the scraps of a long recurrence.
    draft = Review.long_rules.apply(draft, terms, scope)
    if is_beaten(draft.sum(lasting_size)) { return none }
  }

  search.review(draft, terms, scope)
}
