// Finds where a table interleaves several sequences, which are called strands, and how many.
import ./guesses
import ./guesses_with_n { Depth }
import ./stretch
import ./term { Term }
import ./walk { Guess }

pub data Weave { stride: Size, start: Size, end: Size }

// A stride is judged by the first terms of its first strands, and only simple rules are looked for.
// Once it's chosen, each strand gets a search of its own.
const sample_size = 128
pub const max_strands_sampled = 16
const max_order = 6

// A misprint can hide a rule, so each sample is tried at several places. A short stride has fewer
// strands, so it can afford more of them, and then it doesn't lose to its own multiples.
const tries_per_stride = 6
const terms_between_tries = 11

// A rule with n has to cover this many terms of a sample. It's slow to find, so at first it's only
// sought in one place, which is past any heading. A second look tries all these places.
const least_reach_with_n = 40
const places_with_n = [11, 37, 63, 89, 0]

// How hard to look for rules with n. A stride's strands share the work. The strides share it too,
// unless the look `is_thorough` and their strands are long.
pub data Effort { depth: Depth, is_thorough: Bool }

const long_strand = 96

fn Effort.for_strand(self, stride: Size, count: Size) -> Depth {
  shares = if @is_thorough and count >= long_strand { stride } else { 16 * stride * stride }
  Depth { ..@depth, work: 2 * @depth.work / shares, looks_around: false }
}

// What was seen of one stride. `rules` has the number of each strand that has one, and that rule.
data Sighting { stride: Size, rules: List<(Size, Guess)> }

// Returns the stride that best explains the terms from `at` on, unless no stride at all does as
// well.
pub fn find(terms: [Term], at: Size, strides: [Size], effort: Effort?) -> Weave? {
  if strides.is_empty() { return none }
  var best = sight(terms, at, 1)
  for stride in strides {
    if best.cannot_lose_to(stride) { break }
    sighting = sight(terms, at, stride)
    if sighting.is_better_than(best) { best = sighting }
  }

  if effort is some(allowed) and (best.stride == 1 or best.share() < 1.0) {
    best = best.with_n(terms, at, strides, allowed)
  }

  if best.stride == 1 { none } else { best.weave(terms) }
}

// Returns the strand that begins with term number `first`.
pub fn strand(terms: [Term], first: Size, stride: Size) -> List<Term> {
  require first < stride
  claim term.values(result) == stretch.strand_of(term.values(terms), first, stride)

  List.filled_by(stretch.strand_count(terms.size, first, stride), i => terms[first + i * stride])
}

fn Sighting.share(self) -> F64 { F64(@rules.size) / F64(min(@stride, max_strands_sampled)) }

fn Sighting.seed_count(self) -> Int { @rules.sum(((_, guess)) => guess.seeds.size) }

fn Sighting.is_better_than(self, other: Sighting) -> Bool {
  (@share(), -@seed_count()) > (other.share(), -other.seed_count())
}

// Each strand needs at least one starting term.
fn Sighting.cannot_lose_to(self, stride: Size) -> Bool {
  @share() == 1.0 and @seed_count() <= stride
}

// Returns the best of this stride and its multiples, once rules with n are counted too.
fn Sighting.with_n(self, terms: [Term], at: Size, strides: [Size], effort: Effort) -> Sighting {
  var best = if @stride > 1 { copy self } else { Sighting { stride: 1, rules: [] } }
  var is_changed = false
  for stride in strides {
    if best.cannot_lose_to(stride) { break }
    rows = terms.size / stride
    if stride % @stride != 0 or rows < least_reach_with_n { continue }
    depth = effort.for_strand(stride, rows)
    sighting = sight_with_n(terms, at, stride, depth, places_with_n[..1]) else continue
    if sighting.is_better_than(best) { (best, is_changed) = (sighting, true) }
  }

  if not is_changed { return self }

  // That may be a multiple of the real stride, if a misprint hid a rule with n there. Here one
  // counts even if a recurrence would do, since that has to stay.
  closer = Depth { ..effort.depth, max_order: 0 }
  for stride in 1..best.stride {
    if best.stride % stride != 0 { continue }
    sighting = sight_with_n(terms, at, stride, closer, places_with_n) else continue
    if not best.is_better_than(sighting) { return sighting }
  }

  best
}

fn sight(terms: [Term], at: Size, stride: Size) -> Sighting {
  sight_by(terms, at, stride, sample => rule_in(sample, tries_per_stride.ceil_div(stride)))
}

// Returns none unless some strand has a rule with n.
fn sight_with_n(terms: [Term], at: Size, stride: Size, depth: Depth, places: [Int]) -> Sighting? {
  var found = sight_by(terms, at, stride, sample => rule_with_n_in(sample, depth, places))
  if found.rules.is_empty() { return none }
  for (first, guess) in sight(terms, at, stride).rules {
    if found.rules.all(((other, _)) => other != first) { found.rules.push((first, guess)) }
  }

  found
}

fn sight_by(terms: [Term], at: Size, stride: Size, rule_for: fn([Term]) -> Guess?) -> Sighting {
  var rules = List<(Size, Guess)>()
  ahead = terms[at..].first_items(sample_size * stride)
  for i in 0..min(stride, max_strands_sampled) {
    guess = rule_for(strand(ahead, i, stride)) else continue
    rules.push(((at + i) % stride, Guess { ..guess, at: (at + i) / stride + guess.at }))
  }

  Sighting { stride, rules }
}

fn rule_in(sample: [Term], tries: Size) -> Guess? {
  for at in 0..min(tries * terms_between_tries, sample.size) by terms_between_tries {
    for guess in guesses.simplest(sample, at, max_order) {
      if is_convincing(guess, sample) { return guess }
    }
  }

  guesses.periodic(sample, 0, sample.size).first_where(guess => is_convincing(guess, sample))
}

fn rule_with_n_in(sample: [Term], depth: Depth, places: [Int]) -> Guess? {
  for at in places {
    for guess in guesses_with_n.near(sample, at, depth) {
      if walk.reach(guess, sample.size, i => sample[i]).count() >= least_reach_with_n {
        return guess
      }
    }
  }

  none
}

// A rule may cover just a few terms by chance.
fn is_convincing(guess: Guess, sample: [Term]) -> Bool {
  reach = walk.reach(guess, sample.size, i => sample[i])
  reach.end - reach.start >= 2 * guess.seeds.size + 6
}

// The strands are taken to be interleaved as far as any one of their rules holds.
fn Sighting.weave(self, terms: [Term]) -> Weave {
  var start = terms.size, end = 0
  for (first, guess) in @rules {
    count = stretch.strand_count(terms.size, first, @stride)
    reach = walk.reach(guess, count, i => terms[first + i * @stride])
    start = min(start, if reach.start == 0 { 0 } else { first + reach.start * @stride })
    end = max(
      end,
      if reach.end == count { terms.size } else { first + (reach.end - 1) * @stride + 1 },
    )
  }

  Weave { stride: @stride, start, end }
}
