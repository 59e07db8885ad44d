// A stretch of terms that follow a rule, apart from a few misprints.
//
// The rule runs on its own terms, and the misprints are laid over them afterwards, so a misprint
// doesn't spoil the terms after it.
//
// In a file it's the rule, the starting terms as plain packed numbers, and a count of misprints.
// Each of those is a count of the correct terms since the last, and then the term as it was given.
import ./plain
import ./rule { Rule }
import ./term { Term }
import ./wire { Damage }

pub data Misprint { at: Size, given: Term }

// The fields are read-only so that the only way to put terms under a rule is `fit`.
pub type Ruled {
  pub readonly rule: Rule,
  pub readonly seeds: List<Term>,
  pub readonly count: Size,
  pub readonly misprints: List<Misprint>,  // in order of position
} where seeds.size == rule.order() and seeds.size <= count
  claim every misprint in @misprints { misprint.at < @count }

// Checks the rule against every term, and records each one that breaks it.
pub fn fit(take rule: Rule, take seeds: List<Term>, terms: [Term]) -> Ruled {
  require seeds.size == rule.order(), seeds.size <= terms.size

  // The stretch has the rule that it was given, and gives back every term.
  claim result.rule == old rule and result.seeds == old seeds and result.count == terms.size
  claim if result.expand() returns restored { restored == terms }

  // Only a term that breaks the rule is called a misprint.
  claim every misprint in result.misprints {
    misprint.at < terms.size and terms[misprint.at] != result.corrected()[misprint.at]
  }

  misprints = compare(rule.generate(seeds, terms.size), terms)
  Ruled { rule, seeds, count: terms.size, misprints }
}

fn compare(expected: [Term], terms: [Term]) -> List<Misprint> {
  require expected.size == terms.size
  claim overlaid(expected, result) == terms
  claim every misprint in result {
    misprint.at < terms.size and terms[misprint.at] != expected[misprint.at]
  }

  var misprints = List<Misprint>()
  for at, given in terms {
    invariant overlaid(expected, misprints) == terms[..at] + expected[at..]

    if given != expected[at] { misprints.push(Misprint { at, given }) }
  }

  misprints
}

spec fn overlaid(terms: [Term], misprints: [Misprint]) -> [Term] {
  claim result.size == terms.size

  last = misprints.last() else return terms
  before = overlaid(terms, misprints[..misprints.size - 1])
  if last.at < before.size { before.with_item_at(last.at, last.given) } else { before }
}

// Returns the terms that the rule gives, without the misprints.
pub fn Ruled.corrected(self) -> List<Term> { @rule.generate(@seeds, @count) }

pub fn Ruled.expand(self) -> List<Term> {
  claim result == overlaid(@corrected(), @misprints)

  var terms = @corrected()
  for misprint in @misprints { terms[misprint.at] = misprint.given }

  terms
}

pub fn Ruled.write(self, edit out: List<u8>) {
  @rule.write(edit out)
  plain.write(@seeds, edit out)
  wire.put_count(edit out, @misprints.size)
  var next = 0
  for misprint in @misprints {
    wire.put_count(edit out, misprint.at - next)
    wire.put_term(edit out, misprint.given)
    next = misprint.at + 1
  }
}

pub fn read(edit reader: wire.Reader, count: Size) -> Ruled {
  stored_rule = rule.read(edit reader)
  if stored_rule.order() > count { fail Damage.malformed }
  seeds = plain.read(edit reader, stored_rule.order())
  var misprints = List<Misprint>(), next = 0
  for _ in 0..reader.count() {
    at = next + reader.count()
    if at >= count { fail Damage.malformed }
    misprints.push(Misprint { at, given: reader.term() })
    next = at + 1
  }

  Ruled { rule: stored_rule, seeds, count, misprints }
}
