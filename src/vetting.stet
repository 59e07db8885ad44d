// Has the last word on what's stored. The search only proposes stretches, and so needs no proof:
// here each rule is checked against the table's own terms, and weighed against plain numbers.
import ./ruled
import ./stretch { Strand, Stretch }
import ./strides
import ./term { Term }
import ./wire

// Whether the stretches hold these terms, in a form that the format allows, and use a rule or a cut
// only where that's shorter than plain numbers.
pub spec fn is_sound(stretches: [Stretch], terms: [Term], is_strand: Bool) -> Bool {
  stretch.values(stretches) == term.values(terms)
    and stretch.is_allowed(stretches, is_strand)
    and all_pay(stretches)
}

// This goes for the list as a whole, for each stretch, and likewise within each strand.
pub spec fn all_pay(stretches: [Stretch]) -> Bool {
  (stretches.size <= 1 or beats_plain(stretches)) and every found in stretches { pays(found) }
}

spec fn pays(found: Stretch) -> Bool {
  match found {
    :plain(_) => true
    :ruled(_) => beats_plain([found])
    :interleaved(_, strands) => beats_plain([found]) and every strand in strands { all_pay(strand) }
  }
}

// Whether they're written in fewer bytes than one plain stretch of the same terms would be.
spec fn beats_plain(stretches: [Stretch]) -> Bool {
  every terms: List<Term> {
    if term.values(terms) == stretch.values(stretches) {
      stretch.encoding(stretches).size < stretch.encoding([:plain(terms)]).size
    }
  }
}

proof fn shorter_beats_plain(stretches: [Stretch], terms: [Term]) {
  claim if term.values(terms) == stretch.values(stretches)
      and stretch.encoding(stretches).size < stretch.encoding([:plain(terms)]).size {
    beats_plain(stretches)
  }

  prove every other: List<Term> {
    if term.values(other) == term.values(terms) { other == terms }
  } by {
    term.lists_have_one_form(other, terms)
  }
}

// The proposals have to cover the terms, and none may be empty.
pub fn vet(proposals: [Stretch], terms: [Term], is_strand: Bool = false) -> List<Stretch> {
  claim is_sound(result, terms, is_strand)

  var stretches = List<Stretch>(), start = 0
  for proposal in proposals {
    invariant 0 <= start <= terms.size and is_each_sound(stretches, terms[..start], is_strand)

    end = start + proposal.count()
    stretches.push(vet_one(proposal, terms[start..end], is_strand))
    start = end
  }

  if start != terms.size { panic("the search covers every term") }

  // The count of stretches is written too, and takes one byte if there's just one.
  if stretches.size > 1
      and wire.count_size(stretches.size) + stretch.total_size(stretches)
        > stretch.plain_size(terms) {
    return [:plain(terms)]
  }

  proof shorter_beats_plain(stretches, terms)
  stretches
}

spec fn is_each_sound(stretches: [Stretch], terms: [Term], is_strand: Bool) -> Bool {
  stretch.values(stretches) == term.values(terms)
    and every found in stretches { found.is_allowed(is_strand) and pays(found) }
}

fn vet_one(proposal: Stretch, terms: [Term], is_strand: Bool) -> Stretch {
  require not terms.is_empty()
  claim result.values() == term.values(terms) and result.is_allowed(is_strand) and pays(result)

  checked: Stretch = match proposal {
    :plain(_) => return :plain(terms)
    :ruled(found) => :ruled(ruled.fit(found.rule, found.seeds, terms))
    :interleaved(_, strands) => {
      if is_strand { panic("the search doesn't split a strand into strands") }
      :interleaved(terms.size, vet_strands(strands, terms))
    }
  }

  proof shorter_beats_plain([checked], terms)
  stretch.or_plain(checked, terms)
}

fn vet_strands(proposals: [Strand], terms: [Term]) -> List<Strand> {
  require proposals.size >= 2
  claim stretch.woven(terms.size, result.map(strand => stretch.values(strand)))
    == term.values(terms)
  claim stretch.are_allowed(terms.size, result) and every strand in result { all_pay(strand) }

  var strands = List<Strand>()
  for first, proposal in proposals {
    invariant strands.size == first and every i, strand in strands {
      stretch.values(strand) == stretch.strand_of(term.values(terms), i, proposals.size)
        and stretch.is_allowed(strand, true)
        and all_pay(strand)
    }

    strands.push(vet(proposal, strides.strand(terms, first, proposals.size), is_strand: true))
  }

  proof stretch.strands_weave_back(
    term.values(terms),
    strands.map(strand => stretch.values(strand)),
  )
  strands
}
