// Finds the rule with n that some terms follow, if their modulus is known or they have none.
//
// Each term gives a linear equation in the rule's coefficients. Those are solved by Gaussian
// elimination, modulo the table's prime. An exact rule is found modulo several large ones.
import ./fractions
import ./modular { Modulus }
import ./rule { Rule }
import ./term { Term }
import ./varying { Shape, Varying }

// A rule has to meet this many equations, beyond those that it was made from.
pub const confirmations = 3

// Only the first and the last few equations are solved, and the answer is tried on the rest.
const first_equations = 32
const last_equations = varying.max_order

// Returns how many equations it takes to find a rule of this shape. Any multiple of it would do, so
// one coefficient is free.
pub fn equations_needed(shape: Shape) -> Size { shape.size() - 1 + confirmations }

// Of the rules that give all these terms, returns the one that looks back least, and then has the
// lowest degree.
pub fn least_rule(terms: [Term], modulus: Modulus?) -> Rule? {
  for order in 1..=varying.max_order {
    places = telling_places(terms, order)
    for degree in 0..=varying.max_degree {
      shape = Shape { order, degree }
      if places.size < equations_needed(shape) { break }
      rule = solve(terms, places, shape, modulus) else continue
      if rule.try_generate(terms[..order], terms.size) is some(given) and given == terms {
        return rule
      }
    }
  }

  none
}

// This is quicker than `least_rule`, and is false for nearly all terms that have no exact rule.
pub fn might_be_exact(terms: [Term], shape: Shape) -> Bool {
  not solutions(terms, telling_places(terms, shape.order), shape, fractions.primes[0]).is_empty()
}

// Returns each n whose equation is to be solved. Among zeros, it says nothing.
fn telling_places(terms: [Term], order: Size) -> List<Size> {
  var places = List<Size>()
  for n in order..terms.size {
    is_wanted = places.size < first_equations or n >= terms.size - last_equations
    if is_wanted and terms[n - order..=n].any(one => not one.is_zero()) { places.push(n) }
  }

  places
}

fn solve(terms: [Term], places: [Size], shape: Shape, modulus: Modulus?) -> Rule? {
  coefficients = if modulus is some(prime) {
    as_terms(try usable_solution(terms, places, shape, prime))
  } else {
    var remainders = List<List<Int>>()
    for prime in fractions.primes {
      remainders.push(try usable_solution(terms, places, shape, prime))
    }

    fractions.cleared(remainders)
  }

  Rule { pattern: :varying(Varying { shape, coefficients }.in_lowest_terms(modulus)), modulus }
}

fn as_terms(numbers: [Int]) -> List<Term> { numbers.map(number => Term.small(number)) }

// There are several solutions if a smaller rule gives no term somewhere. Then the lower the degree
// of a(n)'s factor, the fewer places there are where this one gives none.
fn usable_solution(terms: [Term], places: [Size], shape: Shape, prime: Modulus) -> List<Int>? {
  basis = solutions(terms, places, shape, prime)
  for one in reverse basis {
    if is_usable(one, places, shape, prime) { return one }
  }

  for i, one in reverse basis {
    for other in basis[i + 1..] {
      sum = List.filled_by(one.size, k => modular.reduce(i128(one[k]) + other[k], prime))
      if is_usable(sum, places, shape, prime) { return sum }
    }
  }

  none
}

fn is_usable(solution: [Int], places: [Size], shape: Shape, prime: Modulus) -> Bool {
  factors = Varying { shape, coefficients: as_terms(solution) }
  for n in reverse places {
    if factors.factor_at(0, n, prime).is_zero() { return false }
  }

  not Rule { pattern: :varying(factors), modulus: prime }.ignores_first_term()
}

// Returns a basis of the coefficients that meet the equations. Each begins with more zeros than the
// one before it, and then a 1. It may be empty if the modulus isn't prime.
fn solutions(terms: [Term], places: [Size], shape: Shape, prime: Modulus) -> List<List<Int>> {
  size = shape.size()
  var basis = List.filled_by(size, i => List.filled_by(size, k => Int(k == i)))
  for n in places {
    weights = equation(terms, n, shape, prime)
    errors = basis.map(solution => error(weights, solution, prime))

    // The last solution that fails this equation is used up in mending the others.
    last = errors.find_last_where(one => one != 0) else continue
    spent = basis.remove(last)
    if basis.is_empty() { break }
    scale = modular.inverse(-errors[last], prime) else return []
    for i in 0..last {
      times = modular.multiply(errors[i], scale, prime)
      edit mended = basis[i]
      for k, number in spent {
        if number != 0 {
          mended[k] = modular.reduce(i128(number) * times + mended[k], prime)
        }
      }
    }
  }

  basis
}

// Returns what each coefficient is multiplied by at n, with a(n) moved to the right-hand side.
fn equation(terms: [Term], n: Size, shape: Shape, prime: Modulus) -> List<Int> {
  var weights = List.filled(shape.size(), 0)
  for lag in 0..=shape.order {
    var weight = terms[n - lag].reduce(prime) * if lag == 0 { -1 } else { 1 }
    for i in reverse 0..=shape.degree {
      weights[lag * (shape.degree + 1) + i] = weight
      weight = modular.multiply(weight, n, prime)
    }
  }

  weights
}

fn error(weights: [Int], solution: [Int], prime: Modulus) -> Int {
  var sum = 0
  for k, number in solution {
    if number != 0 { sum = modular.reduce(i128(number) * weights[k] + sum, prime) }
  }

  sum
}
