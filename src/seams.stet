// Joins stretches that were packed apart. The cut between two of them may have fallen in the middle
// of a rule, and then it's moved to where the rule ends.
import ./rule { Rule }
import ./ruled
import ./stretch { Stretch }
import ./term { Term }
import ./walk { Guess }

// Goes by halves, so that a rule that runs through every stretch isn't followed again for each.
pub fn join(stretches: [Stretch]) -> List<Stretch> {
  if stretches.size <= 1 { return copy stretches }
  append(join(stretches[..stretches.size / 2]), join(stretches[stretches.size / 2..]))
}

// Only moves the cut between the two lists. Neither may be empty.
pub fn append(left: [Stretch], right: [Stretch]) -> List<Stretch> {
  last = left.size - 1
  left[..last] + mend(left[last], right[0]) + right[1..]
}

// Returns the shortest way that's found to hold two neighbors' terms. A tie leaves them alone.
fn mend(left: Stretch, right: Stretch) -> List<Stretch> {
  var ways: List<List<Stretch>> = [[left, right]]
  terms = stretch.expand(ways[0])
  if left is :plain(_) and right is :plain(_) { ways.push([:plain(terms)]) }

  // A misprint among a rule's last few terms is only let off if the walk can see no further.
  for sight in [terms.size, 2, 3, 4] {
    if forward(left, right, terms, sight) is some(way) { ways.push(way) }
    if backward(left, right, terms, sight) is some(way) { ways.push(way) }
  }

  ways.min_by(way => stretch.total_size(way)) else panic("there's always the first way")
}

// Follows the left stretch's rule into the right one, by up to `sight` terms.
fn forward(left: Stretch, right: Stretch, terms: [Term], sight: Size) -> List<Stretch>? {
  :ruled(fitted) = left else return none
  seam = left.count()
  guess = Guess { rule: fitted.rule, at: 0, seeds: fitted.seeds }
  end = walk.reach(guess, min(seam + sight, terms.size), i => terms[i]).end
  if end <= seam { return none }
  [under(fitted.rule, fitted.seeds, terms[..end])] + remainder(right, end - seam, terms[end..])
}

// Follows the right stretch's rule back into the left one, by up to `sight` terms.
fn backward(left: Stretch, right: Stretch, terms: [Term], sight: Size) -> List<Stretch>? {
  :ruled(fitted) = right else return none
  seam = left.count()
  from = max(seam - sight, 0)
  guess = Guess { rule: fitted.rule, at: seam - from, seeds: fitted.seeds }
  reach = walk.reach(guess, guess.at + fitted.seeds.size, i => terms[from + i])
  start = from + reach.start
  if start == seam { return none }
  remainder(left, 0, terms[..start]) + [under(reach.rule, reach.seeds, terms[start..])]
}

// Returns what's left of a stretch, which is these terms, from its position `start` on. A period
// isn't kept, since with fewer repeats it might no longer be shorter than its copies.
fn remainder(whole: Stretch, start: Size, terms: [Term]) -> List<Stretch> {
  if terms.is_empty() { return [] }
  if whole is :ruled(fitted) and not whole.is_period() and fitted.seeds.size <= terms.size {
    seeds = fitted.corrected()[start..start + fitted.seeds.size]
    return [under(fitted.rule.counted_from(start), seeds, terms)]
  }

  [:plain(terms)]
}

// Puts the terms under a rule, unless plain numbers would be no longer.
pub fn under(rule: Rule, seeds: [Term], terms: [Term]) -> Stretch {
  stretch.or_plain(:ruled(ruled.fit(rule, seeds, terms)), terms)
}
