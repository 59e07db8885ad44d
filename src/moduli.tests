import ./samples { terms_of }

fn modulus_for(multiples: [Int], values: [Int]) -> Int? {
  dividing(terms_of(multiples), terms_of(values), 1, 3)
}

test "a modulus divides the multiples, and is greater than every term" {
  expect modulus_for([0, 101, -202, 0], [5, 99, 3, 7, 0]) == 101
  expect modulus_for([606, -1212, 1818], [5, 99, 3, 7]) == 101
  expect modulus_for([101, -202, 0], [5, 101, 3, 7]) is none
  expect modulus_for([101, -202, 0], [5, -1, 3, 7]) is none
}

test "a misprint does no harm once enough multiples agree" {
  expect modulus_for([101, -202, 0, 5], [5, 99, 3, 7, 8]) == 101
  expect modulus_for([0, 101, -202, 5], [5, 99, 3, 7, 8]) is none
}
