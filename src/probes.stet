// Looks for stretches around one place. It gets its rules from guesses.stet, and those with n from
// guesses_with_n.stet. It's a part of passes.stet because each strand that it finds is split by
// passes of its own.
part of passes

// A stretch that takes more bytes than this is probed at a few more places before it's accepted.
const suspicious_size = 24
const second_opinions = 6

// Powers modulo a number up to 1,000 enter their cycle within this many terms.
const max_lead_in = 9

// A rule with n isn't sought where a polynomial or a recurrence holds this far ahead. It's sought
// this far before a run of zeros.
const sight_with_n = 32

// How many terms on each side of a stretch are weighed, in deciding whether to cut it out.
const margin = 64

// A stretch, and the bytes that are saved by cutting it out.
data Find { placed: Placed, saving: Int }

fn Find.saving_when_cut(self) -> Int {
  @saving + @placed.stretch.size() - vetting.size_when_cut([@placed.stretch], :last_term)
}

fn has_rule_at(found: Placed, rule: Rule, at: Size) -> Bool {
  found.start <= at < found.end() and found.stretch is :ruled(fitted) and fitted.rule == rule
}

// Interleaved sequences may also follow one rule with n, which says much less than theirs do. This
// is whether each strand has a rule, and those need fewer starting terms between them.
fn is_simpler(woven: Stretch, other: Stretch) -> Bool {
  :interleaved(count, strands) = woven else return false
  orders = strands.flat_map(strand => strand.map(order_of))
  count >= other.count()
    and strands.all(strand => strand.any(part => part is :ruled(_)))
    and orders.sum() < order_of(other)
}

fn order_of(found: Stretch) -> Size {
  if found is :ruled(fitted) { fitted.rule.order() } else { 0 }
}

// Returns the stretches that could be cut out around `at`. Every other probe is a repeat, in about
// the same place as one of the pass before. Only the smallest rules with n are worth looking for
// twice.
fn Pass.probe(self, terms: [Term], at: Size, may_untangle: Bool, is_repeat: Bool) -> List<Find> {
  var probe = Probe { pass: self, terms, at, is_repeat }
  probe.try_rules(at)
  probe.try_rules_with_n()
  if may_untangle { probe.try_strands() }
  probe.try_powers()
  probe.take_second_opinions()
  probe.finds + probe.finds_with_n
}

// Each step goes by what the earlier ones have found. The finds with n are kept apart and come
// last, so that they don't steer the last two steps, and lose a tie.
type Probe {
  pass: Pass,
  terms: [Term],
  at: Size,
  is_repeat: Bool,
  tried: List<Rule> = [],
  finds: List<Find> = [],
  finds_with_n: List<Find> = [],
}

fn Probe.best(self) -> read Find? { @finds.max_by(find => find.saving) }

// Whether the find covers the probe's place, and goes on for a while.
fn Probe.is_inside(self, find: Find) -> Bool {
  find.placed.start <= @at and min(@at + sight_with_n, @terms.size) <= find.placed.end()
}

// Follows each polynomial, recurrence or period that's guessed at this place, unless it has been
// tried already.
fn Probe.try_rules(edit self, place: Size) {
  for guess in guesses.simplest(@terms, place, @pass.max_order()) {
    if @tried.has(guess.rule) { continue }
    end = @try_guess(guess).end
    if wraps.at_break(guess, @terms, end) is some(reduced) { _ = @try_guess(reduced) }
  }

  for guess in guesses.periodic(@terms, place, @pass.period_span()) {
    if not @tried.has(guess.rule) { _ = @try_guess(guess) }
  }
}

fn Probe.try_guess(edit self, guess: Guess) -> Reach {
  @tried.push(guess.rule)
  @pass.follow(guess, @terms, edit @finds)
}

// These aren't sought inside a polynomial or a recurrence. But factorials modulo a prime end in
// zeros, which would then be cut off from them, so they're sought just before a run of zeros.
fn Probe.try_rules_with_n(edit self) {
  fixed = @finds.first_where(
    find => @is_inside(find) and not find.placed.stretch.is_period()
  ) else {
    @finds_with_n = @pass.find_with_n(@terms, @at, if @is_repeat { 0 } else { @pass.work() })
    return
  }

  are_zeros = @terms[@at..].first_items(sight_with_n).all(one => one.is_zero())
  if are_zeros and fixed.placed.start > 0 {
    @finds_with_n =
      @pass.find_with_n(@terms, max(fixed.placed.start - sight_with_n, 0), @pass.work())
  }
}

fn Probe.try_strands(edit self) {
  // Two sequences need a starting term each, so only a rule that needs more can be hiding them.
  is_open_to_n = not @is_repeat
    and not @finds.any(find => @is_inside(find))
    and @finds_with_n.all(find => order_of(find.placed.stretch) > 2)
  woven = @pass.untangle(@terms, @at, is_open_to_n) else return
  @finds_with_n.retain(find => not is_simpler(woven.placed.stretch, find.placed.stretch))
  @finds.push(woven)
}

// The rule of powers may not run backward, so it has to be caught at their 1. That's looked for at
// the first term, and near the start of a stretch that could be their cycle.
fn Probe.try_powers(edit self) {
  if @at == 0 { @try_powers_from(0) }
  near = @best()?.placed.start else return
  for start in max(near - max_lead_in, 0)..min(near + max_lead_in + 1, @terms.size) {
    @try_powers_from(start)
  }
}

// A rival may only look better than the powers because it takes their 1 for a misprint, which
// vetting would cut off. Such a rival is dropped.
fn Probe.try_powers_from(edit self, start: Size) {
  guess = guesses.powers(@terms, start, @pass.max_order()) else return
  if @finds.any(find => has_rule_at(find.placed, guess.rule, start)) { return }
  var followed = List<Find>()
  _ = @pass.follow(guess, @terms, edit followed)
  own = followed.pop() else return
  @finds.retain(rival => rival.saving_when_cut() >= own.saving)
  @finds.push(own)
}

// A misprint near the probe can hide a simple rule, and leave a clumsy one that explains it away.
fn Probe.take_second_opinions(edit self) {
  best = @best() else return
  if best.saving <= 0 or best.placed.stretch.size() <= suspicious_size { return }
  (start, count) = (best.placed.start, best.placed.count())
  for i in 1..=second_opinions { @try_rules(start + count * i / (second_opinions + 1)) }
}

// Returns the stretches near `at` that a rule with n would make shorter.
fn Pass.find_with_n(self, terms: [Term], at: Size, work: Size) -> List<Find> {
  var finds = List<Find>()
  depth = Depth { ..@depth(terms.size), work: max(work, guesses_with_n.least_work) }
  for guess in guesses_with_n.near(terms, at, depth) {
    finds.append(@follow_and_widen(guess, terms))
  }

  finds.retain(find => {
    find.saving > 0
      and find.placed.stretch is :ruled(fitted)
      and guesses_with_n.is_convincing(fitted.rule, fitted.count)
  })

  finds
}

// Returns the stretches of a rule with n, and of larger ones that go on where it gives no term. A
// larger one that takes in all the terms is the only one, even if it costs a few bytes.
fn Pass.follow_and_widen(self, guess: Guess, terms: [Term]) -> List<Find> {
  var finds = List<Find>(), reach = @follow(guess, terms, edit finds)
  while guesses_with_n.wider(reach, terms) is some(larger) {
    shorter = replace(edit reach, @follow(larger, terms, edit finds))
    if reach.count() <= shorter.count() { break }
  }

  if finds.first_where(find => find.placed.count() == terms.size) is some(whole) {
    [whole]
  } else {
    finds
  }
}

// Adds the stretch that the guess covers, if it's long enough, and returns how far it reaches.
fn Pass.follow(self, guess: Guess, terms: [Term], edit finds: List<Find>) -> Reach {
  reach = walk.reach(guess, terms.size, i => terms[i])
  repeats = if @is_hurried and guess.rule.pattern is :period(_) { 2 } else { 1 }
  if reach.count() < max(@least_count(), repeats * guess.seeds.size) { return reach }
  find = match take wraps.fit(reach, terms) {
    :stands(found) => weigh(found, terms)
    :reduced(reduced) => return @follow(reduced, terms, edit finds)
  }

  if not @is_in_the_way(find, reach.rule, terms[reach.start..reach.end]) { finds.push(find) }
  reach
}

// Two sequences that open alike pass for a period, with all of the first as its cycle. If that's
// left plain, nothing would look at its terms again. So it's dropped, unless it's worth cutting out
// and a quick look finds no rule in them.
fn Pass.is_in_the_way(self, find: Find, rule: Rule, covered: [Term]) -> Bool {
  (:plain(_), :period(length)) = (find.placed.stretch, rule.pattern) else return false
  if covered.size >= 2 * length { return false }
  find.saving <= 0
    or split(covered, @scope, covered.size, is_hurried: true).any(part => part is not :plain(_))
}

// Returns the interleaved stretch around `at`, with each of its strands split in turn.
fn Pass.untangle(self, terms: [Term], at: Size, is_open_to_n: Bool) -> Find? {
  // One probe of these terms works much harder. It waits for their third pass, as most rules have
  // been found by then.
  effort = Effort {
    depth: @depth(terms.size),
    is_thorough: at == 0 and 2 < terms.size / @spacing <= third_pass_probes,
  }

  weave =
    try strides.find(terms, at, @affordable_strides(), if is_open_to_n { effort } else { none })
  woven = terms[weave.start..weave.end]
  if woven.size < @least_count() { return none }
  strands = List.filled_by(weave.stride, first => {
    strand = strides.strand(woven, first, weave.stride)
    split(strand, :strand, @boost * strand.size, @is_hurried)
  })

  weigh(Placed { start: weave.start, stretch: :interleaved(woven.size, strands) }, terms)
}

// Works out the bytes saved by cutting a stretch out from the plain numbers around it. That can pay
// even if it's left plain itself, as a short run of zeros among large terms is.
fn weigh(take found: Placed, terms: [Term]) -> Find {
  (start, end) = (found.start, found.end())
  (size, plain_size) = (found.stretch.size(), stretch.plain_size(terms[start..end]))
  if size >= plain_size { found.stretch = :plain(terms[start..end]) }
  from = max(start - margin, 0)
  to = min(end + margin, terms.size)
  uncut = if to - from == end - start { plain_size } else { stretch.plain_size(terms[from..to]) }
  var saving = uncut - min(size, plain_size)
  if from < start { saving -= stretch.plain_size(terms[from..start]) }
  if end < to { saving -= stretch.plain_size(terms[end..to]) }
  Find { placed: found, saving }
}
