// Sequences that several modules' tests use.
import random
import ./term { Term }

pub fn terms_of(values: [Int]) -> List<Term> { values.map(value => Term.small(value)) }

pub fn noise(count: Size, below: Int, seed: Int = 1) -> List<Int> {
  var rng = random.new(seed)
  List.filled_by(count, _ => rng.below(below))
}

pub fn squares(count: Size) -> List<Int> { List.filled_by(count, n => n * n) }
