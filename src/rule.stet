// A rule gives each term from the ones before it.
//
// In a file it's a byte for its pattern, that pattern's details, and its modulus as a signed
// number, or 0 if it has none.
//
//   0  differences  a count: the differences of this order are all zero
//   1  period       a count: each term equals the one that many before it
//   2  recurrence   a count, and the coefficients of a(n-1), a(n-2)... as plain packed numbers
import big
import ./modular { Modulus }
import ./plain
import ./term { Term }
import ./wire { Damage }

// The formula for differences has binomial coefficients, and these are the last that fit in an Int.
pub const max_difference_order = 66

pub type DifferenceOrder = Int where 1 <= it <= max_difference_order
pub type Period = Int where 1 <= it <= wire.max_count
pub type Coefficients = List<Int> where it.size >= 1
pub type Pattern = differences(DifferenceOrder) | period(Period) | recurrence(Coefficients)
pub data Rule { pattern: Pattern, modulus: Modulus? = none }

const differences_kind = 0
const period_kind = 1
const recurrence_kind = 2

// Returns how far back the rule looks, which is how many starting terms it needs.
pub fn Rule.order(self) -> Size {
  match @pattern {
    :differences(order) => order
    :period(period) => period
    :recurrence(coefficients) => coefficients.size
  }
}

pub fn Rule.formula(self) -> Formula {
  var taps = List<Tap>()
  match @pattern {
    :differences(order) => {
      var coefficient = -1
      for lag in 1..=order {
        coefficient = Int(-i128(coefficient) * (order - lag + 1) / lag)
        taps.push(Tap { lag, coefficient })
      }
    }
    :period(period) => taps.push(Tap { lag: period, coefficient: 1 })
    :recurrence(coefficients) => for i, coefficient in coefficients {
      if coefficient != 0 { taps.push(Tap { lag: i + 1, coefficient }) }
    }
  }

  Formula { taps, modulus: @modulus }
}

// Returns the first `count` terms of the sequence that begins with `seeds`.
pub fn Rule.generate(self, seeds: [Term], count: Size) -> List<Term> {
  require seeds.size == @order(), seeds.size <= count
  claim result.size == count

  formula = @formula()
  var terms = copy seeds
  terms.reserve(count - seeds.size)
  while terms.size < count { terms.push(formula.next(terms)) }
  terms
}

// Every pattern comes down to a sum of multiples of earlier terms, with one tap for each.
pub data Formula { taps: List<Tap>, modulus: Modulus? }
pub data Tap { lag: Size, coefficient: Int }

// One more product can be added to a sum that's within this, without overflow.
const safe_sum = i128(1) << 126

// Returns the term that follows these.
pub fn Formula.next(self, earlier: [Term]) -> Term {
  var sum = i128(0)
  for tap in @taps {
    :small(value) = earlier[earlier.size - tap.lag] else return @next_of_any_size(earlier)
    sum += i128(tap.coefficient) * value
    if not (-safe_sum < sum < safe_sum) {
      modulus = @modulus else return @next_of_any_size(earlier)
      sum = modular.reduce(sum, modulus)
    }
  }

  if @modulus is some(modulus) { :small(modular.reduce(sum, modulus)) } else { term.from_wide(sum) }
}

fn Formula.next_of_any_size(self, earlier: [Term]) -> Term {
  var sum = big.Integer.from_int(0)
  for tap in @taps {
    sum = sum.add(earlier[earlier.size - tap.lag].to_big().mul_int(tap.coefficient))
  }

  exact = term.from_big(sum)
  if @modulus is some(modulus) { :small(exact.reduce(modulus)) } else { exact }
}

pub fn Rule.write(self, edit out: List<u8>) {
  match @pattern {
    :differences(order) => {
      out.push(differences_kind)
      wire.put_count(edit out, order)
    }
    :period(period) => {
      out.push(period_kind)
      wire.put_count(edit out, period)
    }
    :recurrence(coefficients) => {
      out.push(recurrence_kind)
      wire.put_count(edit out, coefficients.size)
      plain.write(coefficients.map(coefficient => Term.small(coefficient)), edit out)
    }
  }

  wire.put_signed(edit out, @modulus else 0)
}

pub fn read(edit reader: wire.Reader) -> Rule {
  pattern: Pattern = match reader.byte() {
    rule.differences_kind =>
      :differences(DifferenceOrder.of(reader.count()) else fail Damage.malformed)
    rule.period_kind => :period(Period.of(reader.count()) else fail Damage.malformed)
    rule.recurrence_kind => :recurrence(read_coefficients(edit reader))
    else => fail Damage.malformed
  }

  modulus = reader.signed()
  if modulus == 0 { return Rule { pattern } }
  Rule { pattern, modulus: Modulus.of(modulus) else fail Damage.malformed }
}

fn read_coefficients(edit reader: wire.Reader) -> Coefficients {
  count = reader.count()
  var coefficients = List<Int>()
  for stored in plain.read(edit reader, count) {
    :small(coefficient) = stored else fail Damage.malformed
    coefficients.push(coefficient)
  }

  Coefficients.of(coefficients) else fail Damage.malformed
}
