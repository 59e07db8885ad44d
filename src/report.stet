// Describes stretches for a person. Terms are numbered from 1.
import ./rule { Rule }
import ./ruled { Ruled }
import ./stretch { Stretch }
import ./term { Term }

const max_seeds_shown = 10

// Where a stretch's terms are in the table. A strand's are `step` apart, and are indented.
data Place { first: Int, step: Int, indent: Str }

fn Place.position(self, index: Int) -> Int { @first + index * @step }

fn Place.range_text(self, count: Size) -> Text {
  if count == 1 { return "term {@first}" }
  range = "terms {@first} to {@position(count - 1)}"
  if @step == 1 { range } else { "{range} by {@step}" }
}

// Has a line for each stretch, and one for each misprint.
pub fn describe(stretches: [Stretch]) -> Text {
  var out = ""
  add_stretches(stretches, Place { first: 1, step: 1, indent: "" }, edit out)
  out
}

fn add_stretches(stretches: [Stretch], start: Place, edit out: Text) {
  var place = start
  for stretch in stretches {
    out.add("{place.indent}{place.range_text(stretch.count())}: ")
    match stretch {
      :plain(_) => out.add("plain numbers\n")
      :ruled(fitted) => add_ruled(fitted, place, edit out)
      :interleaved(_, strands) => {
        out.add("{strands.size} interleaved sequences\n")
        for i, strand in strands {
          add_stretches(
            strand,
            Place { first: place.position(i), step: strands.size, indent: "  " },
            edit out,
          )
        }
      }
    }

    place.first = place.position(stretch.count())
  }
}

fn add_ruled(fitted: Ruled, place: Place, edit out: Text) {
  out.add("{rule_text(fitted.rule)}, starting {seeds_text(fitted.seeds)}\n")
  if fitted.misprints.is_empty() { return }
  corrected = fitted.corrected()
  for misprint in fitted.misprints {
    out.add("{place.indent}  misprint: term {place.position(misprint.at)} is {misprint.given}, ")
    out.add("but the rule gives {corrected[misprint.at]}\n")
  }
}

fn rule_text(rule: Rule) -> Text {
  pattern = match rule.pattern {
    :differences(1) => "constant"
    :differences(order) => "polynomial of degree {order - 1}"
    :period(period) => "period {period}"
    :recurrence(coefficients) => "a(n) = {sum_text(coefficients)}"
  }

  if rule.modulus is some(modulus) { "{pattern} (mod {modulus})" } else { pattern }
}

fn sum_text(coefficients: [Int]) -> Text {
  var text = ""
  for i, coefficient in coefficients {
    if coefficient == 0 { continue }
    if not text.is_empty() {
      text.add(if coefficient < 0 { " - " } else { " + " })
    } else if coefficient < 0 {
      text.add("-")
    }

    magnitude = i128(coefficient).abs()
    if magnitude != 1 { text.add("{magnitude} ") }
    text.add("a(n-{i + 1})")
  }

  if text.is_empty() { "0" } else { text }
}

fn seeds_text(seeds: [Term]) -> Text {
  shown = seeds.first_items(max_seeds_shown).map(seed => seed.text()).join(", ")
  if seeds.size > max_seeds_shown { "{shown}, ..." } else { shown }
}
