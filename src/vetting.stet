// Has the last word on what's stored. The search only proposes stretches, and so needs no proof:
// here each rule is checked against the table's own terms, cut back where its edges break it,
// and weighed against plain numbers.
import ./edges { Leeway }
import ./rule { Rule }
import ./ruled
import ./stretch { Strand, Stretch }
import ./strides
import ./term { Term }
import ./wire

// Whether the stretches hold these terms, in a form that the format allows, and use a rule or a cut
// only where that's shorter than plain numbers.
pub spec fn is_sound(stretches: [Stretch], terms: [Term], is_strand: Bool) -> Bool {
  stretch.values(stretches) == term.values(terms)
    and stretch.is_allowed(stretches, is_strand)
    and stretch.are_given(stretches)
    and all_pay(stretches)
}

// This goes for the list as a whole, for each stretch, and likewise within each strand.
pub spec fn all_pay(stretches: [Stretch]) -> Bool {
  (stretches.size <= 1 or beats_plain(stretches)) and every found in stretches { pays(found) }
}

spec fn pays(found: Stretch) -> Bool {
  match found {
    :plain(_) => true
    :ruled(_) => beats_plain([found])
    :interleaved(_, strands) => beats_plain([found]) and every strand in strands { all_pay(strand) }
  }
}

// Whether they're written in fewer bytes than one plain stretch of the same terms would be.
spec fn beats_plain(stretches: [Stretch]) -> Bool {
  every terms: List<Term> {
    if term.values(terms) == stretch.values(stretches) {
      stretch.encoding(stretches).size < stretch.encoding([:plain(terms)]).size
    }
  }
}

proof fn shorter_beats_plain(stretches: [Stretch], terms: [Term]) {
  claim if term.values(terms) == stretch.values(stretches)
      and stretch.encoding(stretches).size < stretch.encoding([:plain(terms)]).size {
    beats_plain(stretches)
  }

  prove every other: List<Term> {
    if term.values(other) == term.values(terms) { other == terms }
  } by {
    term.lists_have_one_form(other, terms)
  }
}

// The proposals have to cover the terms, and none may be empty.
pub fn vet(
  proposals: [Stretch],
  terms: [Term],
  leeway: Leeway = :last_term,
  is_strand: Bool = false,
) -> List<Stretch> {
  claim is_sound(result, terms, is_strand) and leeway.admits(result)

  var stretches = List<Stretch>(), start = 0, was_cut = false
  for proposal in proposals {
    invariant 0 <= start <= terms.size and is_each_sound(stretches, terms[..start], is_strand)
    invariant leeway.of_part(start == terms.size).admits(stretches)

    end = start + proposal.count()
    parts = vet_one(proposal, terms[start..end], leeway.of_part(end == terms.size), is_strand)
    is_cut = parts.size > 1
    if is_cut or was_cut { merge(edit stretches, parts) } else { stretches.append(parts) }
    (start, was_cut) = (end, is_cut)
  }

  if start != terms.size { panic("the search covers every term") }

  // The count of stretches is written too, and takes one byte if there's just one.
  if stretches.size > 1
      and wire.count_size(stretches.size) + stretch.total_size(stretches)
        > stretch.plain_size(terms) {
    return [:plain(terms)]
  }

  proof shorter_beats_plain(stretches, terms)
  stretches
}

// Returns how many bytes the proposals take once their edges have been cut.
pub fn size_when_cut(proposals: [Stretch], leeway: Leeway) -> Size {
  if not proposals.any(found => leeway.might_cut(found)) { return stretch.total_size(proposals) }
  stretch.total_size(vet(proposals, stretch.expand(proposals), leeway))
}

spec fn is_each_sound(stretches: [Stretch], terms: [Term], is_strand: Bool) -> Bool {
  stretch.values(stretches) == term.values(terms) and can_be_stored(stretches, is_strand)
}

spec fn can_be_stored(stretches: [Stretch], is_strand: Bool) -> Bool {
  every found in stretches {
    found.is_allowed(is_strand) and found.is_given() and pays(found)
  }
}

// Adds the parts, and joins each plain one to plain numbers before it, unless they're shorter
// apart.
fn merge(edit stretches: List<Stretch>, take parts: List<Stretch>) {
  claim stands_for(stretches, old stretches, old parts)

  for i, part in take parts {
    invariant stands_for(stretches, old stretches, (old parts)[..i])

    merge_one(edit stretches, part)
  }
}

fn merge_one(edit stretches: List<Stretch>, take part: Stretch) {
  claim stands_for(stretches, old stretches, [old part])

  if stretches.last() is some(:plain(before)) and part is :plain(after) {
    both = before + after
    if stretch.plain_size(both) <= stretch.plain_size(before) + stretch.plain_size(after) {
      stretches[stretches.size - 1] = :plain(both)
      return
    }
  }

  stretches.push(part)
}

// Whether the merged stretches hold the terms of both lists, and keep every rule that those do.
spec fn stands_for(merged: [Stretch], first: [Stretch], second: [Stretch]) -> Bool {
  stretch.values(merged) == stretch.values(first) + stretch.values(second)
    and (every is_strand: Bool {
      if can_be_stored(first + second, is_strand) { can_be_stored(merged, is_strand) }
    })
    and every ends_table: Bool {
      if edges.are_right(first + second, ends_table) { edges.are_right(merged, ends_table) }
    }
}

fn vet_one(proposal: Stretch, terms: [Term], leeway: Leeway, is_strand: Bool) -> List<Stretch> {
  require not terms.is_empty()
  claim is_each_sound(result, terms, is_strand) and leeway.admits(result)

  match proposal {
    :plain(_) => [:plain(terms)]
    :ruled(found) => vet_rule(found.rule, found.seeds, terms, leeway)
    :interleaved(_, strands) => {
      if is_strand { panic("the search doesn't split a strand into strands") }
      [paying(:interleaved(terms.size, vet_strands(strands, terms, leeway)), terms)]
    }
  }
}

// Puts the terms under the rule, apart from those that break it at an edge.
fn vet_rule(rule: Rule, seeds: [Term], terms: [Term], leeway: Leeway) -> List<Stretch> {
  claim is_each_sound(result, terms, true) and leeway.admits(result)

  fitted = ruled.fit(copy rule, copy seeds, terms)
  (start, end) = (leeway.cut_at_start(fitted), terms.size - leeway.cut_at_end(fitted))
  if end - start < seeds.size { return [:plain(terms)] }
  if start > 0 {
    later_seeds = rule.generate(seeds, start + seeds.size)[start..]
    [:plain(terms[..start])]
      + vet_rule(rule.counted_from(start), later_seeds, terms[start..], leeway)
  } else if end < terms.size {
    vet_rule(rule, seeds, terms[..end], leeway) + [:plain(terms[end..])]
  } else {
    [paying(:ruled(fitted), terms)]
  }
}

fn paying(take checked: Stretch, terms: [Term]) -> Stretch {
  claim if (old checked).values() == term.values(terms) {
    result is :plain(_) or beats_plain([result])
  }

  claim result == old checked or (result is :plain(stored) and stored == terms)

  proof shorter_beats_plain([checked], terms)
  stretch.or_plain(checked, terms)
}

fn vet_strands(proposals: [Strand], terms: [Term], leeway: Leeway) -> List<Strand> {
  require proposals.size >= 2
  claim stretch.woven(terms.size, result.map(strand => stretch.values(strand)))
    == term.values(terms)
  claim stretch.are_allowed(terms.size, result)
  claim every strand in result { stretch.are_given(strand) and all_pay(strand) }
  claim every first, strand in result {
    leeway.of_part(first == (terms.size - 1) % result.size).admits(strand)
  }

  var strands = List<Strand>()
  for first, proposal in proposals {
    invariant strands.size == first and every i, strand in strands {
      stretch.values(strand) == stretch.strand_of(term.values(terms), i, proposals.size)
        and stretch.is_allowed(strand, true)
        and stretch.are_given(strand)
        and all_pay(strand)
        and leeway.of_part(i == (terms.size - 1) % proposals.size).admits(strand)
    }

    own = leeway.of_part(first == (terms.size - 1) % proposals.size)
    strands.push(vet(proposal, strides.strand(terms, first, proposals.size), own, is_strand: true))
  }

  proof stretch.strands_weave_back(
    term.values(terms),
    strands.map(strand => stretch.values(strand)),
  )
  strands
}
