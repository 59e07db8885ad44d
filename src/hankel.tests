import ./samples { noise, recurrent, terms_of }

test "determinants, worked by hand" {
  ones = List.filled(6, big.Integer.from_int(1))
  terms = [3, 1, 4, 1, 5, 9].map(value => big.Integer.from_int(value))
  size_2 = next_size(terms, ones)
  expect size_2.map(determinant => determinant.decimal()) == ["11", "-15", "19", "-16"]
  expect next_size(size_2, terms).map(determinant => determinant.decimal()) == ["-4", "-121"]
}

test "a prime of any size is found, at any order up to the greatest" {
  prime = each(10_007, 715_827_883, (1 << 61) - 1)
  values = recurrent(noise(each(1, 2, 9, max_order), prime), 80, prime)
  expect find_modulus(Window(terms_of(values), max_order)) == prime
}

test "noise and zeros have no modulus" {
  values = each(noise(40, 1 << 30), List.filled(40, 0))
  expect find_modulus(Window(terms_of(values), 8)) is none
}
