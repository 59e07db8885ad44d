// Describes stretches for a person. Terms are numbered from 1.
import ./rule { Rule }
import ./ruled { Ruled }
import ./stretch { Stretch }
import ./term { Term }

const max_seeds_shown = 10

// Has a line for each stretch, and one for each misprint.
pub fn describe(stretches: [Stretch]) -> Text {
  var out = "", first = 1
  for stretch in stretches {
    out.add("{positions(first, stretch.count())}: ")
    match stretch {
      :plain(_) => out.add("plain numbers\n")
      :ruled(fitted) => add_ruled(fitted, first, edit out)
    }

    first += stretch.count()
  }

  out
}

fn positions(first: Int, count: Size) -> Text {
  if count == 1 { "term {first}" } else { "terms {first} to {first + count - 1}" }
}

fn add_ruled(fitted: Ruled, first: Int, edit out: Text) {
  out.add("{rule_text(fitted.rule)}, starting {seeds_text(fitted.seeds)}\n")
  if fitted.misprints.is_empty() { return }
  corrected = fitted.corrected()
  for misprint in fitted.misprints {
    out.add("  misprint: term {first + misprint.at} is {misprint.given}, ")
    out.add("but the rule gives {corrected[misprint.at]}\n")
  }
}

fn rule_text(rule: Rule) -> Text {
  pattern = match rule.pattern {
    :differences(1) => "constant"
    :differences(order) => "polynomial of degree {order - 1}"
    :period(period) => "period {period}"
    :recurrence(coefficients) => "a(n) = {sum_text(coefficients)}"
  }

  if rule.modulus is some(modulus) { "{pattern} (mod {modulus})" } else { pattern }
}

fn sum_text(coefficients: [Int]) -> Text {
  var text = ""
  for i, coefficient in coefficients {
    if coefficient == 0 { continue }
    if not text.is_empty() {
      text.add(if coefficient < 0 { " - " } else { " + " })
    } else if coefficient < 0 {
      text.add("-")
    }

    magnitude = i128(coefficient).abs()
    if magnitude != 1 { text.add("{magnitude} ") }
    text.add("a(n-{i + 1})")
  }

  if text.is_empty() { "0" } else { text }
}

fn seeds_text(seeds: [Term]) -> Text {
  shown = seeds.first_items(max_seeds_shown).map(seed => seed.text()).join(", ")
  if seeds.size > max_seeds_shown { "{shown}, ..." } else { shown }
}
