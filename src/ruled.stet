// A stretch of terms that follow a rule, apart from a few misprints.
//
// The rule runs on its own terms, and the misprints are laid over them afterwards, so a misprint
// doesn't spoil the terms after it.
//
// In a file it's the rule, the starting terms as plain packed numbers, and a count of misprints.
// Each of those is a count of the correct terms since the last, and then the term as it was given.
import ./plain
import ./rule { Rule }
import ./term { Term }
import ./wire { Damage }

pub data Misprint { at: Size, given: Term }

// The fields are read-only so that the only way to put terms under a rule is `fit`.
pub type Ruled {
  pub readonly rule: Rule,
  pub readonly seeds: List<Term>,
  pub readonly count: Size,
  pub readonly misprints: List<Misprint>,
} where seeds.size == rule.order() and seeds.size <= count
  claim every misprint in @misprints { misprint.at < @count }
  claim is_in_order(@misprints)

spec fn is_in_order(misprints: [Misprint]) -> Bool {
  every i in 1..misprints.size { misprints[i - 1].at < misprints[i].at }
}

// The terms that the stretch stands for.
pub spec fn Ruled.values(self) -> [Int] {
  claim result.size == @count

  overlaid(@rule.sequence(term.values(@seeds), @count), @misprints)
}

// Whether the rule has a value for every term, even one that's misprinted.
pub spec fn Ruled.is_given(self) -> Bool { @rule.gives(term.values(@seeds), @count) }

pub spec fn Ruled.has_misprint(self, at: Int) -> Bool {
  any misprint in @misprints { misprint.at == at }
}

// One term is its misprint, if it has one, and otherwise the last of the rule's terms up to it.
pub proof fn Ruled.value_at(self, at: Size) {
  claim every misprint in @misprints {
    if misprint.at == at { @values()[at] == misprint.given.value() }
  }

  claim if at < @count and not @has_misprint(at) {
    @values()[at] == @rule.sequence(term.values(@seeds), at + 1)[at]
  }

  overlaid_at(@rule.sequence(term.values(@seeds), @count), @misprints, at)
  @rule.sequence_keeps_terms(term.values(@seeds), @count, at)
}

proof fn overlaid_at(terms: [Int], misprints: [Misprint], at: Size) {
  require is_in_order(misprints)
  claim every misprint in misprints {
    if misprint.at == at < terms.size { overlaid(terms, misprints)[at] == misprint.given.value() }
  }

  claim if at < terms.size and every misprint in misprints { misprint.at != at } {
    overlaid(terms, misprints)[at] == terms[at]
  }

  if misprints.size > 0 { overlaid_at(terms, misprints[..misprints.size - 1], at) }
}

// Checks the rule against every term, and records each one that breaks it. The rule has to give
// that many terms.
pub fn fit(take rule: Rule, take seeds: List<Term>, terms: [Term]) -> Ruled {
  require seeds.size == rule.order(), seeds.size <= terms.size

  // The stretch has the rule that it was given, and gives back every term.
  claim result.rule == old rule and result.seeds == old seeds and result.count == terms.size
  claim result.values() == term.values(terms) and result.is_given()
  claim if result.expand() returns restored { restored == terms } by {
    if result.expand() returns restored { term.lists_have_one_form(restored, terms) }
  }

  // Only a term that breaks the rule is called a misprint.
  claim every misprint in result.misprints {
    misprint.at < terms.size and terms[misprint.at] != result.corrected()[misprint.at]
  }

  misprints = compare(rule.generate(seeds, terms.size), terms)
  Ruled { rule, seeds, count: terms.size, misprints }
}

fn compare(expected: [Term], terms: [Term]) -> List<Misprint> {
  require expected.size == terms.size
  claim overlaid(term.values(expected), result) == term.values(terms) and is_in_order(result)
  claim every misprint in result {
    misprint.at < terms.size and terms[misprint.at] != expected[misprint.at]
  }

  var misprints = List<Misprint>()
  for at, given in terms {
    invariant overlaid(term.values(expected), misprints)
      == term.values(terms[..at] + expected[at..])

    if given != expected[at] { misprints.push(Misprint { at, given }) }
  }

  misprints
}

spec fn overlaid(terms: [Int], misprints: [Misprint]) -> [Int] {
  claim result.size == terms.size

  last = misprints.last() else return terms
  before = overlaid(terms, misprints[..misprints.size - 1])
  if last.at < before.size { before.with_item_at(last.at, last.given.value()) } else { before }
}

// Returns the terms that the rule gives, without the misprints.
pub fn Ruled.corrected(self) -> List<Term> { @rule.generate(@seeds, @count) }

pub fn Ruled.expand(self) -> List<Term> {
  claim term.values(result) == @values()

  var terms = @corrected()
  for misprint in @misprints { terms[misprint.at] = misprint.given }

  terms
}

pub spec fn Ruled.encoding(self) -> List<u8> {
  @rule.encoding() + plain.encoding(@seeds) + counted_misprint_bytes(@misprints)
}

spec fn counted_misprint_bytes(misprints: [Misprint]) -> List<u8> {
  wire.count_bytes(misprints.size) + misprint_bytes(misprints, 0)
}

// `next` is the position after the misprint that came before these.
spec fn misprint_bytes(misprints: [Misprint], next: Int) -> List<u8> {
  first = misprints.first() else return []
  wire.count_bytes(first.at - next)
    + wire.term_bytes(first.given)
    + misprint_bytes(misprints[1..], first.at + 1)
}

pub fn Ruled.write(self, edit out: List<u8>) {
  claim out == old out + @encoding()

  @rule.write(edit out)
  plain.write(@seeds, edit out)
  wire.put_count(edit out, @misprints.size)
  var next = 0
  for i, misprint in @misprints {
    invariant out + misprint_bytes(@misprints[i..], next) == old out + @encoding()

    wire.put_count(edit out, misprint.at - next)
    wire.put_term(edit out, misprint.given)
    next = misprint.at + 1
  }
}

pub fn read(edit reader: wire.Reader, count: Size) -> Ruled {
  claim if succeeds { result.count == count }
  claim every written: Ruled {
    if written.count == count <= wire.max_count
        and (old reader.rest()).starts_with(written.encoding()) {
      succeeds and result == written and old reader.rest() == written.encoding() + reader.rest()
    }
  }

  stored_rule = rule.read(edit reader)
  if stored_rule.order() > count { fail Damage.malformed }
  seeds = plain.read(edit reader, stored_rule.order())
  Ruled { rule: stored_rule, seeds, count, misprints: read_misprints(edit reader, count) }
}

fn read_misprints(edit reader: wire.Reader, count: Size) -> List<Misprint> {
  claim if succeeds {
    is_in_order(result) and every misprint in result { misprint.at < count }
  }

  claim every written: List<Misprint> {
    if come_next(written, count, old reader.rest()) {
      succeeds
        and result == written
        and old reader.rest() == counted_misprint_bytes(written) + reader.rest()
    }
  }

  var misprints = List<Misprint>(), next = 0
  misprint_count = reader.count()
  for i in 0..misprint_count {
    invariant misprints.size == i and next == if i == 0 { 0 } else { misprints[i - 1].at + 1 }
    invariant is_in_order(misprints) and every misprint in misprints { misprint.at < count }
    invariant every written: List<Misprint> {
      if come_next(written, count, old reader.rest()) {
        misprint_count == written.size
          and misprints == written[..i]
          and reader.rest()
            == misprint_bytes(written[i..], next)
              + (old reader.rest())[counted_misprint_bytes(written).size..]
      }
    }

    at = next + reader.count()
    if at >= count { fail Damage.malformed }
    misprints.push(Misprint { at, given: reader.term() })
    next = at + 1
  }

  misprints
}

// Whether the bytes begin with these misprints, of a stretch of `count` terms.
spec fn come_next(misprints: [Misprint], count: Int, bytes: [u8]) -> Bool {
  count <= wire.max_count
    and is_in_order(misprints)
    and (every misprint in misprints { misprint.at < count })
    and bytes.starts_with(counted_misprint_bytes(misprints))
}
