// A rule whose coefficients depend on n, which is 0 at its first starting term:
//
//   factor 0 * a(n) = factor 1 * a(n-1) + factor 2 * a(n-2) + ...
//
// Each factor is a polynomial in n. Unlike the other rules, it may give no term at some n.
//
// In a file it's a count for its order, one for its degree, and then all its coefficients as plain
// packed numbers.
import ./arithmetic { multiply_add }
import ./modular { Modulus, reduced }
import ./plain
import ./term { Term }
import ./wire { Damage }

pub const max_order = 4
pub const max_degree = 3

// Modulo a prime above this, a rule whose numbers are all small is unlikely to be a coincidence.
const least_modulus_for_multiples = 10_000_000
const greatest_small_number = 1000

pub type Order = Int where 1 <= it <= max_order
pub type Degree = Int where 0 <= it <= max_degree
pub data Shape { order: Order, degree: Degree }

// How many coefficients a rule of this shape has.
pub fn Shape.size(self) -> Size { (@order + 1) * (@degree + 1) }

// The coefficients go factor by factor, in falling powers, as they're printed.
pub data Varying { shape: Shape, coefficients: List<Term> } where coefficients.size == shape.size()

// Returns the polynomial that a(n - lag) is multiplied by.
pub fn Varying.factor(self, lag: Size) -> [Term] {
  require lag <= @shape.order

  width = @shape.degree + 1
  @coefficients[lag * width..(lag + 1) * width]
}

// What the rule means: the term at n, if there is one, after these earlier terms.
pub spec fn Varying.term_at(self, n: Int, earlier: [Int], modulus: Modulus?) -> Int? {
  arithmetic.quotient(@right_side(n, earlier, @shape.order), value_at(@factor(0), n), modulus)
}

// Adds up the first `lags` parts of the right-hand side.
spec fn Varying.right_side(self, n: Int, earlier: [Int], lags: Int) -> Int {
  if not (1 <= lags <= @shape.order) { return 0 }
  back = earlier.get(earlier.size - lags) else 0
  value_at(@factor(lags), n) * back + @right_side(n, earlier, lags - 1)
}

// The right-hand side is the same after just the last few of the earlier terms.
pub proof fn Varying.looks_back_by_order(self, n: Int, recent: [Int], all: [Int], lags: Int) {
  require lags <= recent.size <= all.size, recent == all[all.size - recent.size..]
  claim @right_side(n, recent, lags) == @right_side(n, all, lags)

  if lags > 0 { @looks_back_by_order(n, recent, all, lags - 1) }
}

spec fn value_at(polynomial: [Term], n: Int) -> Int {
  constant = polynomial.last() else return 0
  value_at(polynomial[..polynomial.size - 1], n) * n + constant.value()
}

pub fn Varying.factor_at(self, lag: Size, n: Int, modulus: Modulus?) -> Term {
  require lag <= @shape.order
  claim result.value() == reduced(value_at(@factor(lag), n), modulus)

  var value = Term.small(0)
  for coefficient in @factor(lag) { value = multiply_add(value, :small(n), coefficient, modulus) }
  value
}

// Returns the term at n, which follows these.
pub fn Varying.next(self, n: Int, earlier: [Term], modulus: Modulus?) -> Term? {
  claim term.value_if_any(result) == @term_at(n, term.values(earlier), modulus)

  proof arithmetic.reducing_keeps_quotient(
    @right_side(n, term.values(earlier), @shape.order),
    value_at(@factor(0), n),
    modulus,
  )
  arithmetic.divide(@sum(n, earlier, modulus), @factor_at(0, n, modulus), modulus)
}

// Returns the right-hand side at n.
pub fn Varying.sum(self, n: Int, earlier: [Term], modulus: Modulus?) -> Term {
  claim result.value() == reduced(@right_side(n, term.values(earlier), @shape.order), modulus)

  var sum = Term.small(0)
  for lag in 1..@shape.order + 1 {
    invariant sum.value() == reduced(@right_side(n, term.values(earlier), lag - 1), modulus)

    back = earlier[earlier.size - lag]
    proof modular.reducing_keeps_sum(
      value_at(@factor(lag), n),
      back.value(),
      @right_side(n, term.values(earlier), lag - 1),
      modulus,
    )
    sum = multiply_add(@factor_at(lag, n, modulus), back, sum, modulus)
  }

  sum
}

// Solves the rule at n for its earliest term. `later` ends with the others, from a(n) downward. If
// that term is only multiplied by 0, the rule either allows any number there or none, and `given`
// stands in for any.
pub fn Varying.previous(self, n: Int, later: [Term], given: Term, modulus: Modulus?) -> Term? {
  order = @shape.order
  others = later.last_items(order)
  leading = @factor_at(0, n, modulus)
  if leading.is_zero() or (modulus is some(m) and leading.reduce(m).gcd(m) != 1) { return none }
  var rest = multiply_add(leading, others[0], :small(0), modulus)
  for lag in 1..order {
    rest = multiply_add(@factor_at(lag, n, modulus).negated(), others[lag], rest, modulus)
  }

  trailing = @factor_at(order, n, modulus)
  if trailing.is_zero() and rest.is_zero() {
    given
  } else {
    arithmetic.divide(rest, trailing, modulus)
  }
}

// Returns the same rule, with n = 0 where it's now `start`.
pub fn Varying.counted_from(self, start: Int, modulus: Modulus?) -> Varying {
  var shifted = copy @coefficients
  degree = @shape.degree
  for first in 0..shifted.size by degree + 1 {
    // Each round divides the polynomial by n - start, and leaves the remainder in its last place.
    for last in reverse 1..=degree {
      for i in first + 1..=first + last {
        shifted[i] = multiply_add(shifted[i - 1], :small(start), shifted[i], modulus)
      }
    }
  }

  Varying { shape: @shape, coefficients: shifted }.in_lowest_terms(modulus)
}

// Returns the multiple of the rule that's stored and printed.
pub fn Varying.in_lowest_terms(self, modulus: Modulus?) -> Varying {
  coefficients = if modulus is some(divisor) {
    least_multiple(@coefficients.map(number => number.reduce(divisor)), divisor)
      .map(number => Term.small(number))
  } else {
    without_common_factor(@coefficients)
  }

  Varying { shape: @shape, coefficients }
}

fn without_common_factor(numbers: [Term]) -> List<Term> {
  first = numbers.first_where(number => not number.is_zero()) else return numbers
  var common = Term.small(0)
  for number in numbers { common = common.gcd(number) }
  if first.to_big().negative { common = common.negated() }
  numbers.map(number => arithmetic.divide(number, common, none) else panic("it's a factor"))
}

fn least_multiple(remainders: [Int], modulus: Modulus) -> List<Int> {
  first = remainders.first_where(remainder => remainder != 0) else return remainders

  // Only a modulus that isn't prime can leave no way to make the first number 1.
  scale = modular.inverse(first, modulus) else 1
  scaled = remainders.map(remainder => times(remainder, scale, modulus))
  if modulus > least_modulus_for_multiples {
    for multiple in 1..=greatest_small_number {
      is_small =
        scaled.all(number => times(number, multiple, modulus).abs() <= greatest_small_number)
      if is_small and multiple.gcd(modulus) == 1 {
        return scaled.map(number => times(number, multiple, modulus))
      }
    }
  }

  scaled
}

fn times(a: Int, b: Int, modulus: Modulus) -> Int {
  modular.nearest_zero(modular.multiply(a, b, modulus), modulus)
}

pub spec fn Varying.encoding(self) -> List<u8> {
  wire.count_bytes(@shape.order) + wire.count_bytes(@shape.degree) + plain.encoding(@coefficients)
}

pub fn Varying.write(self, edit out: List<u8>) {
  claim out == old out + @encoding()

  wire.put_count(edit out, @shape.order)
  wire.put_count(edit out, @shape.degree)
  plain.write(@coefficients, edit out)
}

pub fn read(edit reader: wire.Reader) -> Varying {
  claim every written: Varying {
    if (old reader.rest()).starts_with(written.encoding()) {
      succeeds and result == written and old reader.rest() == written.encoding() + reader.rest()
    }
  }

  order = Order.of(reader.count()) else fail Damage.malformed
  degree = Degree.of(reader.count()) else fail Damage.malformed
  shape = Shape { order, degree }
  Varying { shape, coefficients: plain.read(edit reader, shape.size()) }
}
