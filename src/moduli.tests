import ./samples { terms_of }

fn modulus_for(multiples: [Int], values: [Int]) -> Int? {
  dividing(terms_of(multiples), terms_of(values), 1, 3)
}

test "a modulus divides the multiples, and is greater than every term" {
  expect modulus_for([0, 101, -202, 0], [5, 99, 3, 7, 0]) == 101
  expect modulus_for([606, -1212, 1818], [5, 99, 3, 7]) == 101
  expect modulus_for([101, -202, 0], [5, 101, 3, 7]) is none
  expect modulus_for([101, -202, 0], [5, -1, 3, 7]) is none
}

test "a misprint does no harm once enough multiples agree" {
  expect modulus_for([101, -202, 0, 5], [5, 99, 3, 7, 8]) == 101
  expect modulus_for([0, 101, -202, 5], [5, 99, 3, 7, 8]) is none
}

fn primes_for(values: [Int]) -> List<Modulus> { likely_primes(Window(terms_of(values), 8)) }

test "likely primes suit the largest term" {
  expect primes_for([0, 1, 1, 0]) == [2, 3, 5]
  expect primes_for([3, 113, 40]) == [127, 131, 137]
  expect primes_for([3, 999_000_000]) == [1_000_000_007, 1_000_000_009]
  expect primes_for([3, 1 << 40]) == [] and primes_for([3, -1]) == []
}
