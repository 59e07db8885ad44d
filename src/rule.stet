// A rule gives each term from the ones before it.
//
// In a file it's a byte for its pattern, that pattern's details, and its modulus as a signed
// number, or 0 if it has none.
//
//   0  differences  a count: the differences of this order are all zero
//   1  period       a count: each term equals the one that many before it
//   2  recurrence   a count, and the coefficients of a(n-1), a(n-2)... as plain packed numbers
//   3  varying      coefficients that depend on n, as in varying.stet
import big
import ./modular { Modulus, multiple_keeps_remainder, reduced }
import ./plain
import ./term { Term }
import ./varying { Varying }
import ./wire { Damage }

// The formula for differences has binomial coefficients, and these are the last that fit in an Int.
pub const max_difference_order = 66

pub type DifferenceOrder = Int where 1 <= it <= max_difference_order
pub type Period = Int where 1 <= it <= wire.max_count
pub type Coefficients = List<Int> where it.size >= 1

pub type Pattern =
  | differences(DifferenceOrder)
  | period(Period)
  | recurrence(Coefficients)
  | varying(Varying)

pub data Rule { pattern: Pattern, modulus: Modulus? = none }

const differences_kind = 0
const period_kind = 1
const recurrence_kind = 2
const varying_kind = 3

// Returns how far back the rule looks, which is how many starting terms it needs.
pub fn Rule.order(self) -> Size {
  match @pattern {
    :differences(order) => order
    :period(period) => period
    :recurrence(coefficients) => coefficients.size
    :varying(factors) => factors.shape.order
  }
}

// Returns the rule for a stretch that begins `start` terms later, or earlier if that's negative.
pub fn Rule.counted_from(self, start: Int) -> Rule {
  claim result.order() == @order()

  :varying(factors) = @pattern else return self
  Rule { pattern: :varying(factors.counted_from(start, @modulus)), modulus: @modulus }
}

pub fn Rule.modulo(self, modulus: Modulus) -> Rule {
  :varying(factors) = @pattern else return Rule { ..self, modulus }
  Rule { pattern: :varying(factors.in_lowest_terms(modulus)), modulus }
}

// Whether the rule only multiplies its first starting term by 0, so that any number would do there.
pub fn Rule.ignores_first_term(self) -> Bool {
  @pattern is :varying(factors) and factors.factor_at(@order(), @order(), @modulus).is_zero()
}

// Returns the greatest number that the rule only looks back by multiples of.
pub fn Rule.common_lag(self) -> Size {
  var common = 0
  if @pattern is :varying(factors) {
    for lag in 1..=factors.shape.order {
      if factors.factor(lag).any(number => not number.is_zero()) { common = common.gcd(lag) }
    }
  } else {
    for tap in @formula().taps { common = common.gcd(tap.lag) }
  }

  common
}

// What a rule means: the first `count` terms of the sequence that begins with `seeds`. That
// only makes sense if it `gives` them.
pub spec fn Rule.sequence(self, seeds: [Int], count: Int) -> [Int] {
  claim result.size == max(count, seeds.size)

  if count <= seeds.size { return seeds }
  earlier = @sequence(seeds, count - 1)
  earlier + [@next(earlier) else 0]
}

pub proof fn Rule.sequence_keeps_terms(self, seeds: [Int], count: Int, at: Size) {
  claim if at < count { @sequence(seeds, count)[at] == @sequence(seeds, at + 1)[at] }

  if at + 1 < count { @sequence_keeps_terms(seeds, count - 1, at) }
}

// Whether the rule has a value for each of those terms.
pub spec fn Rule.gives(self, seeds: [Int], count: Int) -> Bool {
  every n in seeds.size..count { @next(@sequence(seeds, n)) is not none }
}

spec fn Rule.next(self, earlier: [Int]) -> Int? {
  if @pattern is :varying(factors) { return factors.term_at(earlier.size, earlier, @modulus) }
  reduced(@unreduced_next(earlier), @modulus)
}

spec fn Rule.unreduced_next(self, earlier: [Int]) -> Int {
  match @pattern {
    :differences(order) => by_differences(order, order, earlier)
    :period(period) => back(earlier, period)
    :recurrence(coefficients) =>
      range_list(0, coefficients.size).sum(i => coefficients[i] * back(earlier, i + 1))
    :varying(_) => 0
  }
}

// This is a(n - lag).
spec fn back(earlier: [Int], lag: Int) -> Int { earlier.get(earlier.size - lag) else 0 }

// The next term has to cancel what the last `lags` terms add to a difference of this order.
spec fn by_differences(order: Int, lags: Int, earlier: [Int]) -> Int {
  if lags <= 0 { return 0 }
  by_differences(order, lags - 1, earlier) + (-signed_binomial(order, lags)) * back(earlier, lags)
}

// How many times a(n - lag) counts in a difference of this order. Each difference is one of the
// order below, less the one before that.
spec fn signed_binomial(order: Int, lag: Int) -> Int {
  if order <= 0 { return Int(lag == 0) }
  signed_binomial(order - 1, lag) - signed_binomial(order - 1, lag - 1)
}

proof fn binomial_step(order: Int, lag: Int) {
  require order >= 0
  claim signed_binomial(order, lag) * lag == -signed_binomial(order, lag - 1) * (order - lag + 1)

  if order > 0 {
    binomial_step(order - 1, lag)
    binomial_step(order - 1, lag - 1)
  }
}

proof fn binomial_start(order: Int, lag: Int) {
  require lag <= 0
  claim signed_binomial(order, lag) == Int(lag == 0)

  if order > 0 {
    binomial_start(order - 1, lag)
    binomial_start(order - 1, lag - 1)
  }
}

pub fn Rule.formula(self) -> Formula {
  require @pattern is not :varying(_)
  claim result.modulus == @modulus
  claim every earlier: List<Term> {
    weighted(result.taps, term.values(earlier)) == @unreduced_next(term.values(earlier))
  }

  var taps = List<Tap>()
  match @pattern {
    :differences(order) => {
      var coefficient = -1
      proof binomial_start(order, 0)
      for lag in 1..order + 1 {
        invariant every earlier: List<Term> {
          weighted(taps, term.values(earlier))
            == by_differences(order, lag - 1, term.values(earlier))
        }

        proof binomial_step(order, lag)
        coefficient = Int(-i128(coefficient) * (order - lag + 1) / lag)
        prove coefficient == -signed_binomial(order, lag)
        taps.push(Tap { lag, coefficient })
      }
    }
    :period(period) => taps.push(Tap { lag: period, coefficient: 1 })
    :recurrence(coefficients) => for i, coefficient in coefficients {
      invariant every earlier: List<Term> {
        weighted(taps, term.values(earlier))
          == range_list(0, i).sum(k => coefficients[k] * back(term.values(earlier), k + 1))
      }

      if coefficient != 0 { taps.push(Tap { lag: i + 1, coefficient }) }
    }
    :varying(_) => panic("its coefficients aren't fixed")
  }

  Formula { taps, modulus: @modulus }
}

// Returns the first `count` terms of the sequence that begins with `seeds`, or none if the rule
// fails to give one of them.
pub fn Rule.try_generate(self, seeds: [Term], count: Size) -> List<Term>? {
  require seeds.size == @order(), seeds.size <= count
  claim (result is not none) == @gives(term.values(seeds), count)
  claim if result is some(terms) {
    terms.size == count and term.values(terms) == @sequence(term.values(seeds), count)
  }

  var terms = copy seeds
  terms.reserve(count - seeds.size)
  if @pattern is :varying(factors) {
    while terms.size < count {
      invariant seeds.size <= terms.size <= count and @gives(term.values(seeds), terms.size)
      invariant term.values(terms) == @sequence(term.values(seeds), terms.size)

      terms.push(try factors.next(terms.size, terms, @modulus))
    }

    return terms
  }

  formula = @formula()
  while terms.size < count {
    invariant seeds.size <= terms.size <= count

    terms.push(formula.next(terms))
  }

  terms
}

// This is for a rule that has been found to give that many terms.
pub fn Rule.generate(self, seeds: [Term], count: Size) -> List<Term> {
  require seeds.size == @order(), seeds.size <= count
  claim result.size == count and @gives(term.values(seeds), count)
  claim term.values(result) == @sequence(term.values(seeds), count)

  @try_generate(seeds, count) else panic("the rule gives every term that it covers")
}

// Returns the term at `index` in the sequence that begins with `seeds`, or none if the rule fails
// to give it or an earlier one.
pub fn Rule.term_at(self, seeds: [Term], index: Size) -> Term? {
  require seeds.size == @order()
  claim (result is not none) == @gives(term.values(seeds), index + 1)
  claim if result is some(found) {
    found.value() == @sequence(term.values(seeds), index + 1)[index]
  }

  if index < seeds.size { return seeds[index] }
  var recent = copy seeds
  if @pattern is :varying(factors) {
    for n in seeds.size..index + 1 {
      invariant @gives(term.values(seeds), n)
      invariant is_tail(term.values(recent), @sequence(term.values(seeds), n), seeds.size)

      proof factors.looks_back_by_order(
        n,
        term.values(recent),
        @sequence(term.values(seeds), n),
        seeds.size,
      )
      slide(edit recent, try factors.next(n, recent, @modulus), seeds.size)
    }
  } else {
    formula = @formula()
    for n in seeds.size..index + 1 {
      invariant is_tail(term.values(recent), @sequence(term.values(seeds), n), seeds.size)

      proof @looks_back_by_order(term.values(recent), @sequence(term.values(seeds), n))
      slide(edit recent, formula.next(recent), seeds.size)
    }
  }

  recent[recent.size - 1]
}

// Adds a term, and drops those that are no longer needed. Exact ones can grow to gigabytes in all.
fn slide(edit recent: List<Term>, take next: Term, order: Size) {
  recent.push(next)
  if recent.size == 2 * order { recent.remove_range(0, order) }
}

// Whether `recent` has the last terms of `all`, and at least `order` of them.
spec fn is_tail(recent: [Int], all: [Int], order: Int) -> Bool {
  order <= recent.size <= all.size and recent == all[all.size - recent.size..]
}

proof fn Rule.looks_back_by_order(self, recent: [Int], all: [Int]) {
  require is_tail(recent, all, @order())
  claim @unreduced_next(recent) == @unreduced_next(all)

  if @pattern is :differences(order) { differences_look_back(order, order, recent, all) }
}

proof fn differences_look_back(order: Int, lags: Int, recent: [Int], all: [Int]) {
  require is_tail(recent, all, lags)
  claim by_differences(order, lags, recent) == by_differences(order, lags, all)

  if lags > 0 { differences_look_back(order, lags - 1, recent, all) }
}

// A pattern without n comes down to a sum of multiples of earlier terms, with one tap for each.
pub data Formula { taps: List<Tap>, modulus: Modulus? }
pub data Tap { lag: Size, coefficient: Int }

spec fn weighted(taps: [Tap], earlier: [Int]) -> Int {
  taps.sum(tap => tap.coefficient * back(earlier, tap.lag))
}

proof fn adding_keeps_remainder(a: Int, b: Int, more: Int, modulus: Modulus?) {
  require reduced(a, modulus) == reduced(b, modulus)
  claim reduced(a + more, modulus) == reduced(b + more, modulus)
  claim reduced(reduced(a + more, modulus), modulus) == reduced(a + more, modulus)

  if modulus is some(m) {
    multiple_keeps_remainder(a.floor_mod(m) + more, a.floor_div(m), m)
    multiple_keeps_remainder(b.floor_mod(m) + more, b.floor_div(m), m)
  }
}

// One more product can be added to a sum that's within this, without overflow.
const safe_sum = i128(1) << 126

// Returns the term that follows these.
pub fn Formula.next(self, earlier: [Term]) -> Term {
  claim result.value() == reduced(weighted(@taps, term.values(earlier)), @modulus)

  var sum = i128(0)
  for i, tap in @taps {
    invariant reduced(sum, @modulus)
      == reduced(weighted(@taps[..i], term.values(earlier)), @modulus)

    :small(value) = earlier[earlier.size - tap.lag] else return @next_of_any_size(earlier)
    spec so_far = weighted(@taps[..i], term.values(earlier))
    prove weighted(@taps[..i + 1], term.values(earlier)) == so_far + tap.coefficient * value
    proof adding_keeps_remainder(sum, so_far, tap.coefficient * value, @modulus)
    sum += i128(tap.coefficient) * value
    if not (-safe_sum < sum < safe_sum) {
      modulus = @modulus else return @next_of_any_size(earlier)
      sum = modular.reduce(sum, modulus)
    }
  }

  if @modulus is some(modulus) { :small(modular.reduce(sum, modulus)) } else { term.from_wide(sum) }
}

fn Formula.next_of_any_size(self, earlier: [Term]) -> Term {
  claim result.value() == reduced(weighted(@taps, term.values(earlier)), @modulus)

  var sum = big.Integer.from_int(0)
  for i, tap in @taps {
    invariant sum.value() == weighted(@taps[..i], term.values(earlier))

    sum = sum.add(earlier[earlier.size - tap.lag].to_big().mul_int(tap.coefficient))
  }

  exact = term.from_big(sum)
  if @modulus is some(modulus) { :small(exact.reduce(modulus)) } else { exact }
}

pub spec fn Rule.encoding(self) -> List<u8> {
  pattern_bytes(@pattern) + wire.signed_bytes(@modulus else 0)
}

spec fn pattern_bytes(pattern: Pattern) -> List<u8> {
  match pattern {
    :differences(order) => [u8(differences_kind)] + wire.count_bytes(order)
    :period(period) => [u8(period_kind)] + wire.count_bytes(period)
    :recurrence(coefficients) => [u8(recurrence_kind)] + coefficient_bytes(coefficients)
    :varying(factors) => [u8(varying_kind)] + factors.encoding()
  }
}

spec fn coefficient_bytes(coefficients: Coefficients) -> List<u8> {
  wire.count_bytes(coefficients.size)
    + plain.encoding(coefficients.map(coefficient => Term.small(coefficient)))
}

pub fn Rule.write(self, edit out: List<u8>) {
  claim out == old out + @encoding()

  match @pattern {
    :differences(order) => {
      out.push(differences_kind)
      wire.put_count(edit out, order)
    }
    :period(period) => {
      out.push(period_kind)
      wire.put_count(edit out, period)
    }
    :recurrence(coefficients) => {
      out.push(recurrence_kind)
      wire.put_count(edit out, coefficients.size)
      plain.write(coefficients.map(coefficient => Term.small(coefficient)), edit out)
    }
    :varying(factors) => {
      out.push(varying_kind)
      factors.write(edit out)
    }
  }

  wire.put_signed(edit out, @modulus else 0)
}

pub fn read(edit reader: wire.Reader) -> Rule {
  claim every written: Rule {
    if (old reader.rest()).starts_with(written.encoding()) {
      succeeds and result == written and old reader.rest() == written.encoding() + reader.rest()
    }
  }

  pattern = read_pattern(edit reader)
  modulus = reader.signed()
  if modulus == 0 { return Rule { pattern } }
  Rule { pattern, modulus: Modulus.of(modulus) else fail Damage.malformed }
}

fn read_pattern(edit reader: wire.Reader) -> Pattern {
  claim every written: Pattern {
    if (old reader.rest()).starts_with(pattern_bytes(written)) {
      succeeds and result == written and old reader.rest() == pattern_bytes(written) + reader.rest()
    }
  }

  match reader.byte() {
    rule.differences_kind =>
      :differences(DifferenceOrder.of(reader.count()) else fail Damage.malformed)
    rule.period_kind => :period(Period.of(reader.count()) else fail Damage.malformed)
    rule.recurrence_kind => :recurrence(read_coefficients(edit reader))
    rule.varying_kind => :varying(varying.read(edit reader))
    else => fail Damage.malformed
  }
}

fn read_coefficients(edit reader: wire.Reader) -> Coefficients {
  claim every written: Coefficients {
    if (old reader.rest()).starts_with(coefficient_bytes(written)) {
      succeeds
        and result == written
        and old reader.rest() == coefficient_bytes(written) + reader.rest()
    }
  }

  count = reader.count()
  stored = plain.read(edit reader, count)
  var coefficients = List<Int>()
  for found in stored {
    :small(coefficient) = found else fail Damage.malformed
    coefficients.push(coefficient)
  }

  Coefficients.of(coefficients) else fail Damage.malformed
}
