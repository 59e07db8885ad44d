import big
import ./modular { Modulus }
import ./ruled
import ./samples { terms_of }
import ./varying { Shape, Varying }

test "each stretch and each misprint has a line, numbered through the whole table" {
  line = ruled.fit(Rule { pattern: :differences(2) }, terms_of([1, 2]), terms_of([1, 2, 9, 4]))
  expect describe([:plain(terms_of([5])), :ruled(line), :plain(terms_of([5, 6]))]) == """
    term 1: plain numbers
    terms 2 to 5: polynomial of degree 1, starting 1, 2
      misprint: term 4 is 9, but the rule gives 3
    terms 6 to 7: plain numbers

    """
}

test "a strand's terms keep their numbers in the table" {
  line = ruled.fit(Rule { pattern: :differences(2) }, terms_of([1, 2]), terms_of([1, 2, 9]))
  strands: List<stretch.Strand> = [
    [:plain(terms_of([5])), :ruled(line)],
    [:plain(terms_of([5, 6, 7]))],
  ]
  expect describe([:plain(terms_of([5])), :interleaved(7, strands)]) == """
    term 1: plain numbers
    terms 2 to 8: 2 interleaved sequences
      term 2: plain numbers
      terms 4 to 8 by 2: polynomial of degree 1, starting 1, 2
        misprint: term 8 is 9, but the rule gives 3
      terms 3 to 7 by 2: plain numbers

    """
}

test "each kind of rule, in words" {
  expect rule_text(Rule { pattern: :differences(1) }) == "constant"
  expect rule_text(Rule { pattern: :period(12) }) == "period 12"
  expect rule_text(Rule { pattern: :recurrence([-1, 0, 3, -2, 1]) })
    == "a(n) = -a(n-1) + 3 a(n-3) - 2 a(n-4) + a(n-5)"
  expect rule_text(Rule { pattern: :differences(4), modulus: 7 })
    == "polynomial of degree 3 (mod 7)"
}

fn equation(polynomials: [List<Int>]) -> Text { equation_text(polynomials.map(terms_of)) }

test "polynomials are multiplied out, with their leading signs outside" {
  expect equation([[1, 1], [4, -2]]) == "(n + 1) a(n) = (4 n - 2) a(n-1)"
  expect equation([[1, 0], [-1, 201]]) == "n a(n) = -(n - 201) a(n-1)"
  expect equation([[0, 2], [0, 3]]) == "2 a(n) = 3 a(n-1)"
  expect equation([[0, 0, 1], [3, -1, 5], [0, 0, 0], [-1, 0, 0], [0, 0, -1]])
    == "a(n) = (3 n^2 - n + 5) a(n-1) - n^2 a(n-3) - a(n-4)"
  expect equation([[2, 0, 0, 0], [0, 0, -7, 0], [-1, -1, 0, 1]])
    == "2 n^3 a(n) = -7 n a(n-1) - (n^3 + n^2 - 1) a(n-2)"
}

test "a long list of starting terms is cut short" {
  expect seeds_text(terms_of([0; 10])) == "0, 0, 0, 0, 0, 0, 0, 0, 0, 0"
  expect seeds_text(terms_of([0; 11])) == "0, 0, 0, 0, 0, 0, 0, 0, 0, 0, ..."
}

// The rest of this file reads a report as a person would, and checks it against the table. It uses
// none of the program's arithmetic.
fn number(text: Str) -> big.Integer { big.Integer.parse_decimal(text) else panic("it's a number") }

fn small(text: Str) -> Int { text.to_int() else panic("it's a small number") }

fn expect_true_of(table_terms: [Term], printed: Str) {
  lines = printed.lines().map(line => line.trim())
  var corrected = table_terms.map(given => number(given.text()))
  for line in lines {
    words = line.replace(",", "")
    ["misprint:", "term", at, "is", given, "but", "the", "rule", "gives", right] =
      words.split(' ').list() else continue
    expect corrected[small(at) - 1] == number(given) and given != right
    corrected[small(at) - 1] = number(right)
  }

  var times_described = List.filled(table_terms.size, 0)
  for line in lines {
    if line.starts_with("misprint") or line.ends_with("interleaved sequences") { continue }
    (range, some(description)) = line.cut_text(": ") else panic("each line has a range")
    positions = positions_in(range)
    for at in positions { times_described[at] += 1 }
    if description != "plain numbers" {
      expect_to_follow(positions.map(at => corrected[at]), description)
    }
  }

  expect times_described.all(times => times == 1)
}

fn positions_in(range: Str) -> List<Int> {
  (first, last, step) = match range.split(' ').list() {
    ["term", only] => (small(only), small(only), 1)
    ["terms", from, "to", to] => (small(from), small(to), 1)
    ["terms", from, "to", to, "by", gap] => (small(from), small(to), small(gap))
    else => panic("it's a range")
  }

  expect (last - first) % step == 0
  List.filled_by((last - first) / step + 1, i => first - 1 + i * step)
}

fn expect_to_follow(sequence: [big.Integer], description: Str) {
  (whole_rule, some(start)) = description.cut_text(", starting ") else panic("it has a start")
  seeds = start.split_text(", ").map(number)
  expect sequence[..seeds.size] == seeds

  (pattern, modulus) = whole_rule.cut_text(" (mod ")
  var found = errors(sequence, pattern, seeds.size)
  if modulus is some(digits) {
    divisor = number(digits.trim_suffix(")"))
    found = found.map(error => (error.div_rem_floor(divisor) else panic("it isn't 0")).remainder)
    expect sequence[seeds.size..].all(one => one.sign() >= 0 and one.compare(divisor) < 0)
  }

  expect found.all(error => error.is_zero())
}

// Returns how far each term after the starting ones is from what the pattern gives.
fn errors(sequence: [big.Integer], pattern: Str, seed_count: Size) -> List<big.Integer> {
  if pattern.strip_prefix("period ") is some(length) {
    expect small(length) == seed_count
    return lagged_differences(sequence, seed_count)
  }

  if pattern.strip_prefix("a(n) = ") is some(sum) {
    return List.filled_by(sequence.size - seed_count, i => {
      sequence[seed_count + i].sub(value_of(sum, sequence[..seed_count + i]))
    })
  }

  degree = if pattern == "constant" {
    0
  } else {
    small(pattern.trim_prefix("polynomial of degree "))
  }

  expect degree + 1 == seed_count
  var row = copy sequence
  for _ in 0..=degree { row = lagged_differences(row, 1) }
  row
}

fn lagged_differences(row: [big.Integer], lag: Size) -> List<big.Integer> {
  List.filled_by(row.size - lag, i => row[i + lag].sub(row[i]))
}

fn value_of(sum: Str, earlier: [big.Integer]) -> big.Integer {
  var total = number("0")
  if sum == "0" { return total }
  summands = sum.replace(" - ", " + -")
  for summand in summands.split_text(" + ") {
    (factor, some(lag)) = summand.trim_suffix(")").cut_text("a(n-") else panic("it's a multiple")
    coefficient = number(if factor is "" | "-" { "{factor}1" } else { "{factor.trim()}" })
    total = total.add(coefficient.mul(earlier[earlier.size - small(lag)]))
  }

  total
}

type Order = Int where 1 <= it <= 4
type DrawnPattern = differences(Order) | period(Order) | recurrence(Order, [Int; 4])

data Drawn {
  pattern: DrawnPattern,
  modulus: Modulus?,
  seeds: [Term; 4],
  misprints: [(u8, Term)?; 2],
}

fn Drawn.stretch(self, count: Size) -> Stretch {
  drawn_rule = Rule {
    pattern: match @pattern {
      :differences(order) => :differences(order)
      :period(length) => :period(length)
      :recurrence(order, coefficients) => :recurrence(copy coefficients[..order])
    },
    modulus: @modulus,
  }

  if count < drawn_rule.order() { return :plain(@seeds[..count]) }
  seeds = @seeds[..drawn_rule.order()]
  var terms = drawn_rule.generate(seeds, count)
  for misprint in @misprints {
    if misprint is some((at, given)) { terms[Int(at) % count] = given }
  }

  :ruled(ruled.fit(drawn_rule, seeds, terms))
}

test "all that's printed is true of the table, and each term is described once" (
  drawn: [Drawn; 5],
  lengths: [Order; 3],
) {
  (cut, count) = (lengths[0], 2 * (lengths[0] + 2 * lengths[1]) - lengths[2] % 2)
  strands: List<stretch.Strand> = [
    [drawn[1].stretch(cut), drawn[2].stretch((count + 1) / 2 - cut)],
    [drawn[3].stretch(count / 2)],
  ]
  stretches: List<Stretch> = [
    drawn[0].stretch(3 * lengths[2] - 2),
    :interleaved(count, strands),
    drawn[4].stretch(9),
  ]
  expect_true_of(stretch.expand(stretches), describe(stretches))
}

// Takes text such as "-(3 n^2 - n + 5)", "- 7 n" or "+".
fn factor_by_hand(text: Str, n: Int) -> big.Integer {
  if text.strip_prefix("-") is some(rest) { return factor_by_hand(rest.trim(), n).neg() }
  parts = text.trim_chars(ascii_set("+() ")).replace(" - ", " + -")
  var total = number("0")
  for part in parts.split_text(" + ") {
    (multiple, power) = part.cut('n')
    coefficient = number(if multiple is "" | "-" { "{multiple}1" } else { "{multiple.trim()}" })
    exponent = match power {
      none => 0
      some("") => 1
      some(raised) => small(raised.trim_prefix("^"))
    }

    total = total.add(coefficient.mul_int(n.pow(exponent)))
  }

  total
}

// Works out one side of a printed equation, where `back(k)` is a(n-k).
fn side_by_hand(side: Str, n: Int, back: fn(Int) -> big.Integer) -> big.Integer {
  var total = number("0"), rest = side
  while rest.cut_text("a(n") is (factor, some(after)) {
    (lag, some(more)) = after.cut(')') else panic("the bracket is closed")
    value = back(if lag.is_empty() { 0 } else { -small(lag) })
    total = total.add(factor_by_hand(factor.trim(), n).mul(value))
    rest = more
  }

  total
}

test "a rule with n, worked by hand as it's printed, gives just one value for each term" (
  shape: Shape,
  numbers: [Term; 20],
  seeds: [Term; 4],
  modulus: Modulus?,
  never_divides: Bool,
) {
  var coefficients = copy numbers[..shape.size()]
  if never_divides {
    for i in 0..=shape.degree { coefficients[i] = :small(Int(i == shape.degree)) }
  }

  rule = Rule { pattern: :varying(Varying { shape, coefficients }), modulus }
  var count = 12
  while rule.try_generate(seeds[..shape.order], count) is none { count -= 1 }
  terms = rule.generate(seeds[..shape.order], count)
  printed = describe([:ruled(ruled.fit(rule, terms[..shape.order], terms))])

  (_, some(description)) = printed.trim().cut_text(": ") else panic("it has a range")
  (whole_rule, some(start)) = description.cut_text(", starting at n = 0 with ") else {
    panic("it has a start")
  }

  sequence = terms.map(one => number(one.text()))
  expect start.split_text(", ").map(number) == sequence[..shape.order]
  (equation, reduced_by) = whole_rule.cut_text(" (mod ")
  (left, some(right)) = equation.cut_text(" = ") else panic("it's an equation")
  for n in shape.order..count {
    factor = side_by_hand(left, n, _ => number("1"))
    error = factor.mul(sequence[n]).sub(side_by_hand(right, n, lag => sequence[n - lag]))
    if reduced_by is some(digits) {
      divisor = number(digits.trim_suffix(")"))
      expect factor.magnitude.gcd(divisor.magnitude).to_u64() == 1
      expect error.div_rem_floor(divisor) is some(division) and division.remainder.is_zero()
      expect sequence[n].sign() >= 0 and sequence[n].compare(divisor) < 0
    } else {
      expect not factor.is_zero() and error.is_zero()
    }
  }
}
