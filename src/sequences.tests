// The one menu of sequences that tests draw from, or choose among.
import ./samples { catalans, derangements, factorials, fibonacci, noise, powers, recurrent }

pub table Reduction | modulus: Int {
  tiny              | 5
  digit             | 10
  small             | 101
  middle            | 1009
  large             | 10_007
  contest           | 1_000_000_007
}

pub type Degree = Int where 1 <= it <= 7
pub type LowDegree = Int where 1 <= it <= 5
pub type Base = Int where 2 <= it <= 8
pub type Divisor = Int where 5 <= it <= 11
pub type CycleLength = Int where 1 <= it <= 5
pub type Bound = Int where 1 <= it <= 1_000_000_007

pub type Sequence =
  | power(Degree)
  | scaled_power(scale: i16, LowDegree)
  | dipping(root: u8)
  | reduced_power(Degree, Reduction)
  | rounded(Divisor)
  | quarter_squares
  | growth(Base, Reduction)
  | fibonacci_numbers(Reduction)
  | second_order(coefficient: u16, Reduction)
  | sums_of_ten(Reduction)
  | factorial_numbers(Reduction)
  | shifted_factorials(root: u8, Reduction)
  | catalan_numbers(Reduction)
  | derangement_numbers(Reduction)
  | cycle(CycleLength, below: Bound, seed: u8)
  | irregular(below: Bound)

// Returns `count` terms, after the first few that are to be skipped.
pub fn Sequence.values(self, count: Size, skip: Size = 0) -> List<Int> {
  end = skip + count
  all: List<Int> = match self {
    :power(degree) => List.filled_by(end, n => n.pow(degree))
    :scaled_power(scale, degree) => List.filled_by(end, n => n.pow(degree) * scale)
    :dipping(root) => List.filled_by(end, n => n * (n - root))
    :reduced_power(degree, by) => List.filled_by(end, n => n.pow(degree) % by.modulus)
    :rounded(divisor) => List.filled_by(end, n => n / divisor)
    :quarter_squares => List.filled_by(end, n => n * n / 4)
    :growth(base, by) => powers(base, by.modulus, end)
    :fibonacci_numbers(by) => fibonacci(end, by.modulus)
    :second_order(coefficient, by) => recurrent([coefficient, 1], end, by.modulus)
    :sums_of_ten(by) => {
      var values = List.filled_by(10, n => Int(n == 9))
      while values.size < end { values.push(values.last_items(10).sum() % by.modulus) }
      values
    }
    :factorial_numbers(by) => factorials(end, by.modulus)
    :shifted_factorials(root, by) => {
      values = factorials(end, by.modulus)
      List.filled_by(end, n => (values[n] * (n - root)).floor_mod(by.modulus))
    }
    :catalan_numbers(by) => catalans(end, by.modulus)
    :derangement_numbers(by) => derangements(end, by.modulus)
    :cycle(length, below, seed) => noise(length, below, seed).repeat(end)
    :irregular(below) => noise(end, below)
  }

  all[skip..end]
}
