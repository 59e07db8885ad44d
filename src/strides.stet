// Finds where a table interleaves several sequences, which are called strands, and how many.
import ./guesses
import ./guesses_with_n { Depth }
import ./stretch
import ./term { Term }
import ./walk { Guess }

pub data Weave { stride: Size, start: Size, end: Size }

// A stride is judged by the first terms of its first strands, and only simple rules are looked for.
// Once it's chosen, each strand gets a search of its own.
const sample_size = 128
pub const max_strands_sampled = 16
const max_order = 6

// A misprint can hide a rule, so each sample is tried at several places. A short stride has fewer
// strands, so it can afford more of them, and then it doesn't lose to its own multiples.
const tries_per_stride = 6
const terms_between_tries = 11

// A rule with n is slower to find. It's sought in strands of at least this many terms, and at first
// only in one place, which is past any heading. A second look tries all these places.
const least_rows_with_n = 64
const places_with_n = [11, 37, 63, 89, 0]

// How hard to look for rules with n. A stride's strands share the work, and the strides share it
// too unless it's `for_each_stride`.
pub data Effort { depth: Depth, for_each_stride: Bool }

fn Effort.for_strand(self, stride: Size) -> Depth {
  shares = if @for_each_stride { stride } else { 8 * stride * stride }
  Depth { work: @depth.work / shares, max_order: max(@depth.max_order / stride, max_order) }
}

// What was seen of one stride. `rules` has the number of each strand that has one, and that rule.
data Sighting { stride: Size, rules: List<(Size, Guess)> }

// Returns the stride that best explains the terms from `at` on, unless no stride at all does as
// well.
pub fn find(terms: [Term], at: Size, strides: [Size], effort: Effort?) -> Weave? {
  if strides.is_empty() { return none }
  var best = sight(terms, at, 1, none)
  for stride in strides {
    // Each strand needs at least one starting term.
    if best.share() == 1.0 and best.seed_count() <= stride { break }
    sighting = sight(terms, at, stride, effort)
    if sighting.is_better_than(best) { best = sighting }
  }

  if effort is some(first) and best.has_rule_with_n() { best = best.second_look(terms, at, first) }
  if best.stride == 1 { none } else { best.weave(terms) }
}

// Returns the strand that begins with term number `first`.
pub fn strand(terms: [Term], first: Size, stride: Size) -> List<Term> {
  require first < stride
  claim term.values(result) == stretch.strand_of(term.values(terms), first, stride)

  List.filled_by(stretch.strand_count(terms.size, first, stride), i => terms[first + i * stride])
}

fn Sighting.share(self) -> F64 { F64(@rules.size) / F64(min(@stride, max_strands_sampled)) }

fn Sighting.seed_count(self) -> Int { @rules.sum(((_, guess)) => guess.seeds.size) }

fn Sighting.is_better_than(self, other: Sighting) -> Bool {
  (@share(), -@seed_count()) > (other.share(), -other.seed_count())
}

fn Sighting.has_rule_with_n(self) -> Bool {
  @rules.any(((_, guess)) => guess.rule.pattern is :varying(_))
}

// The stride may be a multiple of the real one, if a misprint hid a rule with n there.
fn Sighting.second_look(self, terms: [Term], at: Size, effort: Effort) -> Sighting {
  for stride in 1..@stride {
    if @stride % stride != 0 { continue }
    sighting =
      sight(terms, at, stride, Effort { ..effort, for_each_stride: true }, places_with_n.size)
    if not @is_better_than(sighting) { return sighting }
  }

  self
}

fn sight(terms: [Term], at: Size, stride: Size, effort: Effort?, places: Size = 1) -> Sighting {
  var rules = List<(Size, Guess)>()
  ahead = terms[at..].first_items(sample_size * stride)
  for i in 0..min(stride, max_strands_sampled) {
    sample = strand(ahead, i, stride)
    var found = rule_in(sample, tries_per_stride.ceil_div(stride))
    if found is none and effort is some(allowed) and terms.size / stride >= least_rows_with_n {
      found = rule_with_n_in(sample, allowed.for_strand(stride), places)
    }

    guess = found else continue
    rules.push(((at + i) % stride, Guess { ..guess, at: (at + i) / stride + guess.at }))
  }

  Sighting { stride, rules }
}

fn rule_in(sample: [Term], tries: Size) -> Guess? {
  for at in 0..min(tries * terms_between_tries, sample.size) by terms_between_tries {
    for guess in guesses.simplest(sample, at, max_order) {
      if is_convincing(guess, sample) { return guess }
    }
  }

  guesses.periodic(sample, 0, sample.size).first_where(guess => is_convincing(guess, sample))
}

fn rule_with_n_in(sample: [Term], depth: Depth, places: Size) -> Guess? {
  for at in places_with_n[..places] {
    for guess in guesses_with_n.near(sample, at, depth) {
      if is_convincing(guess, sample) { return guess }
    }
  }

  none
}

// A rule may cover just a few terms by chance.
fn is_convincing(guess: Guess, sample: [Term]) -> Bool {
  reach = walk.reach(guess, sample.size, i => sample[i])
  reach.end - reach.start >= 2 * guess.seeds.size + 6
}

// The strands are taken to be interleaved as far as any one of their rules holds.
fn Sighting.weave(self, terms: [Term]) -> Weave {
  var start = terms.size, end = 0
  for (first, guess) in @rules {
    count = stretch.strand_count(terms.size, first, @stride)
    reach = walk.reach(guess, count, i => terms[first + i * @stride])
    start = min(start, if reach.start == 0 { 0 } else { first + reach.start * @stride })
    end = max(
      end,
      if reach.end == count { terms.size } else { first + (reach.end - 1) * @stride + 1 },
    )
  }

  Weave { stride: @stride, start, end }
}
