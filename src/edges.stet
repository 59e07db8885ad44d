// No table can show whether a term that breaks a rule at the edge of its stretch is special or
// mistyped. So it isn't called a misprint, unless it's the last term of the table.
import ./stretch { Stretch }

// Whether no stretch begins with a misprint, or ends with one before the table's last term, in a
// strand or not. `ends_table` is whether these stretches' last term is the table's.
pub spec fn are_right(stretches: [Stretch], ends_table: Bool) -> Bool {
  every i, found in stretches { is_right(found, ends_table and i == stretches.size - 1) }
}

pub spec fn is_right(found: Stretch, ends_table: Bool) -> Bool {
  match found {
    :plain(_) => true
    :ruled(fitted) => every misprint in fitted.misprints {
      misprint.at != 0 and (misprint.at != fitted.count - 1 or ends_table)
    }
    :interleaved(count, strands) => every first, strand in strands {
      are_right(strand, ends_table and first == (count - 1) % strands.size)
    }
  }
}
