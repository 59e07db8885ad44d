// Sequences, stretches, tables and files that several modules' tests use.
import crc
import random
import ./rule { Rule }
import ./ruled
import ./stretch { Stretch }
import ./term { Term }
import ./varying { Shape, Varying }

pub const usual_prime = 1_000_000_007

pub fn terms_of(values: [Int]) -> List<Term> { values.map(value => Term.small(value)) }

pub fn noise(count: Size, below: Int, seed: Int = 1) -> List<Int> {
  var rng = random.new(seed)
  List.filled_by(count, _ => rng.below(below))
}

pub fn squares(count: Size) -> List<Int> { List.filled_by(count, n => n * n) }

pub fn cubes(count: Size) -> List<Int> { List.filled_by(count, n => n * n * n) }

pub fn fibonacci(count: Size, modulus: Int = usual_prime) -> List<Int> {
  var values: List<Int> = [0, 1]
  for n in 2..count { values.push((values[n - 1] + values[n - 2]) % modulus) }
  values.first_items(count)
}

pub fn powers(base: Int, modulus: Int, count: Size = 100) -> List<Int> {
  var values: List<Int> = [1]
  for n in 1..count { values.push(values[n - 1] * base % modulus) }
  values
}

// These sequences are made without the rules that they're expected to get.
pub fn factorials(count: Size, modulus: Int = usual_prime) -> List<Int> {
  var values: List<Int> = [1]
  for n in 1..count { values.push(Int(i128(values[n - 1]) * n % modulus)) }
  values
}

pub fn catalans(count: Size, modulus: Int = usual_prime) -> List<Int> {
  var values: List<Int> = [1]
  for n in 1..count {
    var sum = i128(0)
    for i in 0..n { sum = (sum + i128(values[i]) * values[n - 1 - i]) % modulus }
    values.push(Int(sum))
  }

  values
}

pub fn derangements(count: Size, modulus: Int = usual_prime) -> List<Int> {
  var values: List<Int> = [1]
  for n in 1..count {
    values.push(Int((i128(values[n - 1]) * n + 1 - 2 * (n % 2)).floor_mod(modulus)))
  }

  values
}

// The ways to make each amount from 0 up, with any number of each of these coins.
pub fn change(coins: [Int], count: Size) -> List<Int> {
  var ways = List.filled_by(count, amount => Int(amount == 0))
  for coin in coins {
    for amount in coin..count { ways[amount] += ways[amount - coin] }
  }

  ways
}

// Follows a recurrence from random starting terms, using none of the program's code.
pub fn recurrent(coefficients: [Int], count: Size, modulus: Int) -> List<Int> {
  var values = noise(coefficients.size, modulus, seed: 2)
  while values.size < count {
    var sum = i128(0)
    for i, coefficient in coefficients {
      sum = (sum + i128(coefficient) * values[values.size - 1 - i]).floor_mod(modulus)
    }

    values.push(Int(sum))
  }

  values
}

// Takes the polynomial of a(n), then that of a(n-1) and so on, all of one length.
pub fn factors(polynomials: [List<Int>]) -> Varying {
  Varying {
    shape: Shape { order: polynomials.size - 1, degree: polynomials[0].size - 1 },
    coefficients: polynomials.flat_map(polynomial => terms_of(polynomial)),
  }
}

pub fn with_n(polynomials: [List<Int>], modulus: Int? = none) -> Rule {
  Rule { pattern: :varying(factors(polynomials)), modulus }
}

pub fn polynomial(degree: Int) -> Rule { Rule { pattern: :differences(degree + 1) } }

pub fn period(length: Int) -> Rule { Rule { pattern: :period(length) } }

pub fn recurrence(coefficients: [Int]) -> Rule { Rule { pattern: :recurrence(coefficients) } }

pub fn modulo(modulus: Int, exact: Rule) -> Rule { Rule { ..exact, modulus } }

pub fn factorial_rule(modulus: Int? = usual_prime) -> Rule { with_n([[0, 1], [1, 0]], modulus) }

pub fn catalan_rule(modulus: Int? = usual_prime) -> Rule { with_n([[1, 1], [4, -2]], modulus) }

pub fn derangement_rule(modulus: Int? = usual_prime) -> Rule {
  with_n([[0, 1], [1, -1], [1, -1]], modulus)
}

// Has coefficients up to a billion. It's exact only if it never divides.
pub fn drawn_rule(shape: Shape, modulus: Int?, seed: Int) -> Rule {
  var numbers = noise(shape.size(), 2_000_000_001, seed + 7).map(number => number - 1_000_000_000)
  if modulus is none {
    for i in 0..=shape.degree { numbers[i] = Int(i == shape.degree) }
  }

  drawn = Varying { shape, coefficients: terms_of(numbers) }
  Rule { pattern: :varying(drawn.in_lowest_terms(modulus)), modulus }
}

pub fn listed(values: [Int]) -> Stretch { :plain(terms_of(values)) }

pub fn under(rule: Rule, seeds: [Int], terms: [Term]) -> Stretch {
  :ruled(ruled.fit(rule, terms_of(seeds), terms))
}

// The strands take turns, for as many rounds as the first has terms.
pub fn woven(strands: [List<Int>]) -> List<Int> {
  List.filled_by(strands.size * strands[0].size, i => strands[i % strands.size][i / strands.size])
}

pub fn rows_of(values: [Int], width: Size = 1) -> Text {
  values.chunks(width).map(row => row.map(value => "{value}").join(" ") + "\n").join("")
}

pub fn side_by_side(columns: [List<Int>]) -> Text { rows_of(woven(columns), columns.size) }

// Makes a packed file with the right checksum, whatever it holds.
pub fn sealed(contents: [u8]) -> List<u8> {
  var out: List<u8> = [0xf1, 1]
  out.extend(contents)
  out.put_le32(crc.crc32(0, out))
  out
}
