import ./samples { recurrent, terms_of }

fn found_in(values: [Int], modulus: Modulus) -> List<Int>? {
  find(Window(terms_of(values), 8), modulus)
}

test "well-known recurrences" {
  expect found_in([0, 1, 1, 2, 3, 5, 8, 13, 21, 34], 1009) == [1, 1]
  expect found_in([1, 3, 7, 15, 31, 63, 127, 255], 1009) == [3, -2]
  expect found_in([9, 9, 1, 2, 4, 8, 16, 32, 64, 128], 1009) == [2, 0, 0]
  expect found_in([3, 1, 4, 1, 5, 9, 2, 6], 1009) is none
}

test "a rule is found at the greatest order asked for, and not above it" {
  coefficients: List<Int> = [5, 0, -3, 1, 0, 0, 2, 7]
  expect found_in(recurrent(coefficients, 60, 1009), 1009) == coefficients
  expect found_in(recurrent(coefficients + [1], 60, 1009), 1009) is none
}

test "each rule that the opening terms follow is found, and then the one for them all" {
  steps = terms_of(List.filled_by(100, n => 1 + n / 30))
  longest = List.filled_by(31, i => Int(i is 0 | 29) - Int(i == 30))
  expect find_all(Window(steps, 40), 1009) == [[1], longest]
}

fn holds(coefficients: [Int], values: [Int]) -> Bool {
  for n in coefficients.size..values.size {
    var sum = 0
    for i, coefficient in coefficients { sum += coefficient * values[n - 1 - i] }
    if (sum - values[n]) % 3 != 0 { return false }
  }

  true
}

fn base_3_digits(number: Int, count: Size) -> List<Int> {
  List.filled_by(count, i => number / 3.pow(i) % 3)
}

test "for every sequence of six terms modulo 3, the rule holds and no shorter one does" {
  for code in 0..3.pow(6) {
    values = base_3_digits(code, 6)
    var solver = Solver { modulus: 3 }
    for value in values { solver.add(value) }
    expect solver.coefficients() is some(coefficients) and holds(coefficients, values)
    if solver.order() == 0 { continue }
    shorter = solver.order() - 1
    for rival in 0..3.pow(shorter) { expect not holds(base_3_digits(rival, shorter), values) }
  }
}
