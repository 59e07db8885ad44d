// Interleaved sequences also follow one longer rule, which often takes fewer bytes than theirs do.
// But their edges are then inside its stretch, where a special opening term passes for a misprint.
import ./edges { Leeway }
import ./guesses
import ./places
import ./ruled { Ruled }
import ./stretch { Stretch }
import ./strides
import ./term { Term }
import ./vetting

// With fewer terms than this in each, sequences can't be told from chance.
const least_rows = 8

// Returns the stretches, with such sequences taken apart wherever one has a misprint at its edge.
// `width` is how many terms there are on a line.
pub fn separate(
  take stretches: List<Stretch>,
  width: Size,
  pack_strand: fn([Term]) -> List<Stretch>,
) -> List<Stretch> {
  for i in 0..stretches.size {
    stride = hidden_stride(stretches[i], width, ends_table: i == stretches.size - 1) else continue
    stretches[i] = by_strands(stretches[i], stride, pack_strand) else continue
  }

  stretches
}

// Returns none if the strands' own rules would blame a term that isn't blamed now.
fn by_strands(found: Stretch, stride: Size, pack_strand: fn([Term]) -> List<Stretch>) -> Stretch? {
  terms = stretch.expand([found])
  strands = List.filled_by(stride, first => pack_strand(strides.strand(terms, first, stride)))
  woven = Stretch.interleaved(terms.size, strands)
  blamed = Set.of(misprinted([found]))
  if misprinted(vetting.vet([woven], terms)).all(at => blamed.has(at)) { woven } else { none }
}

// Returns the positions of the misprints.
fn misprinted(stretches: [Stretch]) -> List<Size> {
  var positions = List<Size>()
  for i, start in places.starts(stretches) {
    match stretches[i] {
      :plain(_) => {}
      :ruled(fitted) => for misprint in fitted.misprints { positions.push(start + misprint.at) }
      :interleaved(_, strands) => for first, strand in strands {
        for at in misprinted(strand) { positions.push(start + first + at * strands.size) }
      }
    }
  }

  positions
}

// Returns how many sequences there really are, if a hidden one has a misprint at its edge.
fn hidden_stride(found: Stretch, width: Size, ends_table: Bool) -> Size? {
  match found {
    :plain(_) => none
    :ruled(fitted) => {
      if has_misprinted_edge(fitted, width, ends_table) and has_own_columns(fitted, width) {
        return width
      }

      stride = sequences_under(fitted)
      if has_misprinted_edge(fitted, stride, ends_table) { stride } else { none }
    }
    :interleaved(_, strands) => {
      // Each strand may hold several sequences in turn.
      own_width = if width % strands.size == 0 { width / strands.size } else { 1 }
      for strand in strands {
        for i, part in strand {
          is_last = ends_table and i == strand.size - 1
          if hidden_stride(part, own_width, is_last) is some(each_holds) {
            return each_holds * strands.size
          }
        }
      }

      none
    }
  }
}

// The stretch's own edges will be cut anyway, so this looks at the first and last row between them.
fn has_misprinted_edge(fitted: Ruled, stride: Size, ends_table: Bool) -> Bool {
  if stride < 2 or fitted.count / stride < least_rows { return false }
  start = Leeway.no_edge.cut_at_start(fitted)
  end = fitted.count - Leeway.no_edge.cut_at_end(fitted)
  fitted.misprints.any(misprint => {
    start <= misprint.at < start + stride or (not ends_table and end - stride <= misprint.at < end)
  })
}

// If a recurrence only looks back by multiples of a number, it has that many separate sequences.
// Any cycle can be written that way, so one that just repeats or negates its terms doesn't count.
fn sequences_under(fitted: Ruled) -> Size {
  just_repeats = fitted.rule.pattern is not :varying(_)
    and fitted.rule.formula().taps is [only]
    and only.coefficient is 1 | -1
  if just_repeats { 1 } else { fitted.rule.common_lag() }
}

// One sequence may be printed several terms to a line too, but then its columns are no simpler than
// it is. Nor does a line that's just repeated count.
pub fn has_own_columns(fitted: Ruled, width: Size) -> Bool {
  order = fitted.rule.order()
  if order <= width { return false }
  if fitted.rule.pattern is :period(length) { return length % width == 0 }
  terms = fitted.corrected()
  for first in 0..width {
    column = strides.strand(terms, first, width)
    if guesses.simplest(column, 0, order - 1).is_empty() { return false }
  }

  true
}
