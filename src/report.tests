import ./ruled
import ./samples { terms_of }

test "each stretch and each misprint has a line, numbered through the whole table" {
  line = ruled.fit(Rule { pattern: :differences(2) }, terms_of([1, 2]), terms_of([1, 2, 9, 4]))
  expect describe([:plain(terms_of([5])), :ruled(line), :plain(terms_of([5, 6]))]) == """
    term 1: plain numbers
    terms 2 to 5: polynomial of degree 1, starting 1, 2
      misprint: term 4 is 9, but the rule gives 3
    terms 6 to 7: plain numbers

    """
}

test "a strand's terms keep their numbers in the table" {
  line = ruled.fit(Rule { pattern: :differences(2) }, terms_of([1, 2]), terms_of([1, 2, 9]))
  strands: List<stretch.Strand> = [
    [:plain(terms_of([5])), :ruled(line)],
    [:plain(terms_of([5, 6, 7]))],
  ]
  expect describe([:plain(terms_of([5])), :interleaved(7, strands)]) == """
    term 1: plain numbers
    terms 2 to 8: 2 interleaved sequences
      term 2: plain numbers
      terms 4 to 8 by 2: polynomial of degree 1, starting 1, 2
        misprint: term 8 is 9, but the rule gives 3
      terms 3 to 7 by 2: plain numbers

    """
}

test "each kind of rule, in words" {
  expect rule_text(Rule { pattern: :differences(1) }) == "constant"
  expect rule_text(Rule { pattern: :period(12) }) == "period 12"
  expect rule_text(Rule { pattern: :recurrence([-1, 0, 3, -2, 1]) })
    == "a(n) = -a(n-1) + 3 a(n-3) - 2 a(n-4) + a(n-5)"
  expect rule_text(Rule { pattern: :differences(4), modulus: 7 })
    == "polynomial of degree 3 (mod 7)"
}

test "a long list of starting terms is cut short" {
  expect seeds_text(terms_of([0; 10])) == "0, 0, 0, 0, 0, 0, 0, 0, 0, 0"
  expect seeds_text(terms_of([0; 11])) == "0, 0, 0, 0, 0, 0, 0, 0, 0, 0, ..."
}
