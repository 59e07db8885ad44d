// Describes stretches, or one term, for a person. Terms are numbered from 1.
import ./lookup { Answer, TermNumber }
import ./rule { Rule }
import ./ruled { Ruled }
import ./stretch { Stretch }
import ./term { Term }

const max_seeds_shown = 10

// Where a stretch's terms are in the table. A strand's are `step` apart, and are indented.
data Place { first: Int, step: Int, indent: Str }

fn Place.position(self, index: Int) -> Int { @first + index * @step }

fn Place.range_text(self, count: Size) -> Text {
  if count == 1 { return "term {@first}" }
  range = "terms {@first} to {@position(count - 1)}"
  if @step == 1 { range } else { "{range} by {@step}" }
}

// Has a line for each stretch, and one for each misprint.
pub fn describe(stretches: [Stretch]) -> Text {
  var out = ""
  add_stretches(stretches, Place { first: 1, step: 1, indent: "" }, edit out)
  out
}

pub fn answer_line(number: TermNumber, answer: Answer) -> Text {
  match answer {
    :in_table(given) => "term {number} is {given}\n"
    :misprint(given, corrected) => "term {number} is {given}, but the rule gives {corrected}\n"
    :past_end(next) => "term {number} is past the end, and the rule gives {next}\n"
  }
}

fn add_stretches(stretches: [Stretch], start: Place, edit out: Text) {
  var place = start
  for stretch in stretches {
    out.add("{place.indent}{place.range_text(stretch.count())}: ")
    match stretch {
      :plain(_) => out.add("plain numbers\n")
      :ruled(fitted) => add_ruled(fitted, place, edit out)
      :interleaved(_, strands) => {
        out.add("{strands.size} interleaved sequences\n")
        for i, strand in strands {
          add_stretches(
            strand,
            Place { first: place.position(i), step: strands.size, indent: "  " },
            edit out,
          )
        }
      }
    }

    place.first = place.position(stretch.count())
  }
}

fn add_ruled(fitted: Ruled, place: Place, edit out: Text) {
  starting = if fitted.rule.pattern is :varying(_) { "starting at n = 0 with" } else { "starting" }
  out.add("{rule_text(fitted.rule)}, {starting} {seeds_text(fitted.seeds)}\n")
  if fitted.misprints.is_empty() { return }
  corrected = fitted.corrected()
  for misprint in fitted.misprints {
    out.add("{place.indent}  misprint: term {place.position(misprint.at)} is {misprint.given}, ")
    out.add("but the rule gives {corrected[misprint.at]}\n")
  }
}

fn rule_text(rule: Rule) -> Text {
  pattern = match rule.pattern {
    :differences(1) => "constant"
    :differences(order) => "polynomial of degree {order - 1}"
    :period(period) => "period {period}"
    :recurrence(coefficients) =>
      equation_text(([1] + coefficients).map(constant => List.filled(1, Term.small(constant))))
    :varying(factors) =>
      equation_text(List.filled_by(factors.shape.order + 1, lag => copy factors.factor(lag)))
  }

  if rule.modulus is some(modulus) { "{pattern} (mod {modulus})" } else { pattern }
}

// Takes the polynomial that multiplies a(n), then that of a(n-1) and so on.
fn equation_text(factors: [List<Term>]) -> Text {
  var products = List<Text>()
  for lag, factor in factors {
    products.push(product_text(factor, if lag == 0 { "a(n)" } else { "a(n-{lag})" }))
  }

  "{sum_text(products[..1])} = {sum_text(products[1..])}"
}

// The polynomial's leading sign goes outside it. The text is empty if the polynomial is 0.
fn product_text(polynomial: [Term], name: Str) -> Text {
  leading = polynomial.first_where(number => not number.is_zero()) else return ""
  is_negative = leading.to_big().negative
  var parts = List<Text>()
  for i, number in polynomial {
    if number.is_zero() { continue }
    inside = if is_negative { number.negated() } else { number }
    parts.push(match polynomial.size - 1 - i {
      0 => inside.text()
      1 => multiple_text(inside.text(), "n")
      power => multiple_text(inside.text(), "n^{power}")
    })
  }

  factor = if parts is [only] { copy only } else { "({sum_text(parts)})" }
  multiple_text(if is_negative { "-{factor}" } else { factor }, name)
}

fn multiple_text(factor: Str, name: Str) -> Text {
  match factor {
    "1" => name
    "-1" => "-{name}"
    else => "{factor} {name}"
  }
}

// A part may begin with a minus sign, and is left out if it's empty.
fn sum_text(parts: [Text]) -> Text {
  var text = ""
  for part in parts {
    if text.is_empty() or part.is_empty() {
      text.add(part)
    } else if part.strip_prefix("-") is some(magnitude) {
      text.add(" - {magnitude}")
    } else {
      text.add(" + {part}")
    }
  }

  if text.is_empty() { "0" } else { text }
}

fn seeds_text(seeds: [Term]) -> Text {
  shown = seeds.first_items(max_seeds_shown).map(seed => seed.text()).join(", ")
  if seeds.size > max_seeds_shown { "{shown}, ..." } else { shown }
}
