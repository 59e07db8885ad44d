// Joins stretches that were packed apart. The cut between two of them may have fallen in the middle
// of a rule, and then it's moved to where the rule ends.
import ./ruled
import ./stretch { Stretch }
import ./term { Term }
import ./walk { Guess }

// Goes by halves, so that a rule that runs through every stretch isn't followed again for each.
pub fn join(stretches: [Stretch]) -> List<Stretch> {
  if stretches.size <= 1 { return copy stretches }
  left = join(stretches[..stretches.size / 2])
  right = join(stretches[stretches.size / 2..])
  last = left.size - 1
  left[..last] + mend(left[last], right[0]) + right[1..]
}

// Returns the shortest way that's found to hold two neighbors' terms. A tie leaves them alone.
fn mend(left: Stretch, right: Stretch) -> List<Stretch> {
  var ways: List<List<Stretch>> = [[left, right]]
  terms = stretch.expand(ways[0])
  seam = left.count()
  if left is :plain(_) and right is :plain(_) { ways.push([:plain(terms)]) }

  if left is :ruled(fitted) {
    guess = Guess { rule: fitted.rule, at: 0, seeds: fitted.seeds }
    end = walk.reach(guess, terms.size, i => terms[i]).end
    if end > seam {
      longer = ruled.fit(fitted.rule, fitted.seeds, terms[..end])
      rest = remainder(right, end - seam, terms[end..])
      ways.push([stretch.or_plain(:ruled(longer), terms[..end])] + rest)
    }
  }

  if right is :ruled(fitted) {
    guess = Guess { rule: fitted.rule, at: seam, seeds: fitted.seeds }
    reach = walk.reach(guess, seam + fitted.seeds.size, i => terms[i])
    if reach.start < seam {
      longer = ruled.fit(fitted.rule, reach.seeds, terms[reach.start..])
      rest = remainder(left, 0, terms[..reach.start])
      ways.push(rest + [stretch.or_plain(:ruled(longer), terms[reach.start..])])
    }
  }

  ways.min_by(way => stretch.total_size(way)) else panic("there's always the first way")
}

// Returns what's left of a stretch, which is these terms, from its position `start` on. A period
// isn't kept, since with fewer repeats it might no longer be shorter than its copies.
fn remainder(whole: Stretch, start: Size, terms: [Term]) -> List<Stretch> {
  if terms.is_empty() { return [] }
  if whole is :ruled(fitted) and not whole.is_period() and fitted.seeds.size <= terms.size {
    seeds = fitted.corrected()[start..start + fitted.seeds.size]
    return [stretch.or_plain(:ruled(ruled.fit(fitted.rule, seeds, terms)), terms)]
  }

  [:plain(terms)]
}
