// No table can show whether a term that breaks a rule at the edge of its stretch is special or
// mistyped. So it isn't called a misprint, unless it's the last term of the table. Nor does a
// stretch begin with a term that its rule says nothing about.
import ./ruled { Ruled }
import ./stretch { Stretch }

// Whether no stretch begins with a misprint or an ignored term, or ends with a misprint before the
// table's last term, in a strand or not. `ends_table` is whether these stretches' last term is the
// table's.
pub spec fn are_right(stretches: [Stretch], ends_table: Bool) -> Bool {
  every i, found in stretches { is_right(found, ends_table and i == stretches.size - 1) }
}

spec fn is_right(found: Stretch, ends_table: Bool) -> Bool {
  match found {
    :plain(_) => true
    :ruled(fitted) => not fitted.rule.ignores_first_term() and every misprint in fitted.misprints {
      misprint.at != 0 and (misprint.at != fitted.count - 1 or ends_table)
    }
    :interleaved(count, strands) => every first, strand in strands {
      are_right(strand, ends_table and first == (count - 1) % strands.size)
    }
  }
}

// Which edges of some stretches may be misprints. A layout's stretches are never printed, so any of
// theirs may be.
pub type Leeway = no_edge | last_term | any_edge

pub spec fn Leeway.admits(self, stretches: [Stretch]) -> Bool {
  self is :any_edge or are_right(stretches, self is :last_term)
}

// Returns the leeway of a stretch or a strand that holds some of the terms.
pub fn Leeway.of_part(self, has_last_term: Bool) -> Leeway {
  if self is :last_term and not has_last_term { :no_edge } else { self }
}

// Returns how many terms have to be left out at the start of the stretch.
pub fn Leeway.cut_at_start(self, fitted: Ruled) -> Size {
  claim result <= fitted.count
  claim self is :any_edge or result > 0 or every misprint in fitted.misprints { misprint.at != 0 }
  claim self is :any_edge or result > 0 or not fitted.rule.ignores_first_term()

  if self is :any_edge { return 0 }
  var cut = Int(fitted.rule.ignores_first_term())
  for misprint in fitted.misprints {
    if misprint.at == cut { cut += 1 }
  }

  cut
}

// Returns how many terms have to be left out at its end.
pub fn Leeway.cut_at_end(self, fitted: Ruled) -> Size {
  claim result <= fitted.count
  claim self is not :no_edge
    or result > 0
    or every misprint in fitted.misprints { misprint.at != fitted.count - 1 }

  if self is not :no_edge { return 0 }
  var cut = 0
  for misprint in reverse fitted.misprints {
    if misprint.at == fitted.count - 1 - cut { cut += 1 }
  }

  cut
}

// Returns whether terms would be left out of the stretch or its strands, if more terms followed it.
pub fn Leeway.might_cut(self, found: Stretch) -> Bool {
  match found {
    :plain(_) => false
    :ruled(fitted) => @cut_at_start(fitted) + @of_part(false).cut_at_end(fitted) > 0
    :interleaved(_, strands) => strands.any(strand => strand.any(part => @might_cut(part)))
  }
}
