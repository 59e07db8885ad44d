import ./samples { terms_of }

test "no column takes fewer bytes than it's assumed to" (count: u16, values: [i8; 3], cut: u8) {
  terms = List.filled_by(1 + Int(count) % 1000, n => Int(values[min(n / (1 + Int(cut)), 2)]))
  expect stretch.list_size(search.plan(terms_of(terms))) >= least_list_size(terms.size)
}

test "zeros take just that many" {
  count = each(100, 128, 129, 257, 385, 20_000)
  expect stretch.list_size(search.plan(terms_of(List.filled(count, 0)))) == least_list_size(count)
}
