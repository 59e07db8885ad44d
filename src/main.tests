// These tests run the real main on a simulated machine.
import big
import server/scenarios { CommandResult, check_all_or_nothing, read_file, run_command, write_file }
import ./samples { catalans, change, cubes, derangements, factorials, fibonacci, powers, rows_of }
import ./samples { sealed, squares }

const digits_of_pi = "3 1 4 1 5 9 2 6\n"

fn with_tool(scene: fn()) {
  scenarios.run(main, autostart: false, files: [("pi", digits_of_pi)], scene)
}

fn refusal(exit_code: Int, message: Str) -> CommandResult {
  CommandResult { exit_code, stderr: "recpack: {message}\n" }
}

test "a table comes back, through files or standard streams" with scenarios {
  with_tool(() => {
    expect run_command("pack pi packed").exit_code == 0
    expect run_command("unpack packed copy") == CommandResult {}
    expect read_file("copy") == digits_of_pi
    expect run_command("pack - packed", input: "1,2\r\n").exit_code == 0
    expect run_command("unpack packed -") == CommandResult { stdout: "1,2\r\n" }
  })
}

test "pack prints the rules, and `rules` prints them again" with scenarios {
  with_tool(() => {
    write_file("squares", "0 1 4 9 16 25 36 94 64 81 100 121 144 169 196 225 256 289 324 361\n")
    rules = """
      terms 1 to 20: polynomial of degree 2, starting 0, 1, 4
        misprint: term 8 is 94, but the rule gives 49

      """
    expect run_command("pack squares packed")
      == CommandResult { stdout: rules + "66 bytes packed into 35\n" }
    expect run_command("rules packed") == CommandResult { stdout: rules }
    expect run_command("rules squares").exit_code == 1
  })
}

// Packs the text, and checks what's printed and that it comes back. The last line, about sizes, may
// be left out of `printed`.
fn expect_packing(text: Str, printed: Str) {
  write_file("table", text)
  packing = run_command("pack table packed")
  (rules, some(sizes)) = packing.stdout.trim_end().cut_last('\n') else panic("it has two lines")
  expect packing == CommandResult { stdout: "{rules}\n{sizes}\n" }
  expect printed == if printed.contains("packed into") { "{rules}\n{sizes}" } else { "{rules}" }
  expect run_command("rules packed") == CommandResult { stdout: "{rules}\n" }
  expect run_command("unpack packed -") == CommandResult { stdout: text }
}

const cubes_rule = "polynomial of degree 3, starting 0, 1, 8, 27"
const fibonacci_rule = "a(n) = a(n-1) + a(n-2) (mod 1000000007), starting 0, 1"

test "a sequence that appears again keeps its rule" with scenarios {
  with_tool(() => {
    expect_packing(rows_of(cubes(30).repeat(2)), """
      terms 1 to 30: {cubes_rule}
      terms 31 to 60: {cubes_rule}
      280 bytes packed into 39
      """)
    expect_packing(rows_of(fibonacci(100).repeat(3)), """
      terms 1 to 100: {fibonacci_rule}
      terms 101 to 200: {fibonacci_rule}
      terms 201 to 300: {fibonacci_rule}
      2,403 bytes packed into 67
      """)
  })
}

test "a sequence between two copies keeps its rule" with scenarios {
  with_tool(() => {
    expect_packing(rows_of(fibonacci(100) + cubes(100) + fibonacci(100)), """
      terms 1 to 100: {fibonacci_rule}
      terms 101 to 200: {cubes_rule}
      terms 201 to 300: {fibonacci_rule}
      2,215 bytes packed into 63
      """)

    var values = (fibonacci(100) + cubes(100)).repeat(2)
    values[259] += 1000
    expect_packing(rows_of(values), """
      terms 1 to 100: {fibonacci_rule}
      terms 101 to 200: {cubes_rule}
      terms 201 to 300: {fibonacci_rule}
        misprint: term 260 is 722020349, but the rule gives 722019349
      terms 301 to 400: {cubes_rule}
      2,828 bytes packed into 80
      """)
  })
}

test "a period stays where it's the shorter" with scenarios {
  with_tool(() => {
    expect_packing(rows_of(squares(10).repeat(20)), """
      terms 1 to 200: period 10, starting 0, 1, 4, 9, 16, 25, 36, 49, 64, 81
      520 bytes packed into 38
      """)

    irregular: List<Int> = [
      253454709, 325664383, 110773681, 774400755, 425264298, 514191760, 166400214, 96744404,
      71420044, 21278532, 431205069, 589915737,
    ]
    shown = irregular[..10].map(value => "{value}").join(", ")
    expect_packing(rows_of(irregular.repeat(3)), """
      terms 1 to 36: period 12, starting {shown}, ...
      351 bytes packed into 73
      """)
  })
}

test "the last digits of powers get their own rule" with scenarios {
  with_tool(() => {
    expect_packing(rows_of(powers(2, 10)), """
      terms 1 to 100: a(n) = 2 a(n-1) (mod 10), starting 1
      200 bytes packed into 27
      """)
    expect_packing(rows_of(powers(4, 100)), """
      terms 1 to 100: a(n) = 4 a(n-1) (mod 100), starting 1
      289 bytes packed into 28
      """)
  })
}

test "a term that's reduced isn't a misprint, even if no other is" with scenarios {
  with_tool(() => {
    expect_packing(rows_of(powers(2, 1_000_000_007, 31)), """
      terms 1 to 31: a(n) = 2 a(n-1) (mod 1000000007), starting 1
      186 bytes packed into 31
      """)
  })
}

test "quarter-squares get their own rule" with scenarios {
  with_tool(() => {
    expect_packing(rows_of(squares(100).map(square => square / 4)), """
      terms 1 to 100: a(n) = 2 a(n-1) - 2 a(n-3) + a(n-4), starting 0, 0, 1, 2
      409 bytes packed into 30
      """)
  })
}

test "a special opening term is left outside the rule" with scenarios {
  with_tool(() => {
    expect_packing(rows_of([1] + List.filled_by(59, n => 4 * (n + 1))), """
      term 1: plain numbers
      terms 2 to 60: polynomial of degree 1, starting 4, 8
      212 bytes packed into 30
      """)
    expect_packing(rows_of([1] + List.filled_by(60, n => (1 << n) % 1_000_000_007)), """
      term 1: plain numbers
      terms 2 to 61: a(n) = 2 a(n-1) (mod 1000000007), starting 1
      474 bytes packed into 35
      """)
    expect_packing(
      rows_of(cubes(30) + [1] + List.filled_by(29, n => 6 * (n + 1) * (n + 1) + 2)),
      """
        terms 1 to 30: {cubes_rule}
        term 31: plain numbers
        terms 32 to 60: polynomial of degree 2, starting 8, 26, 56
        270 bytes packed into 43
        """,
    )
  })
}

test "powers beside their exponents have no misprint" with scenarios {
  with_tool(() => {
    digits = powers(2, 10)
    expect_packing(List.filled_by(100, n => "{n} {digits[n]}\n").join(""), """
      terms 1 to 200: 2 interleaved sequences
        terms 1 to 199 by 2: polynomial of degree 1, starting 0, 1
        terms 2 to 200 by 2: a(n) = 2 a(n-1) (mod 10), starting 1
      490 bytes packed into 50
      """)
  })
}

test "a wrong last term is left outside the rule, unless it ends the table" with scenarios {
  with_tool(() => {
    expect_packing(rows_of([5] + cubes(29)[1..] + [24398] + fibonacci(70)), """
      term 1: plain numbers
      terms 2 to 29: polynomial of degree 3, starting 1, 8, 27, 64
      term 30: plain numbers
      terms 31 to 100: {fibonacci_rule}
      647 bytes packed into 53
      """)
    expect_packing(rows_of([0, 7] + squares(59)[2..] + [3491]), """
      terms 1 to 60: polynomial of degree 2, starting 0, 1, 4
        misprint: term 2 is 7, but the rule gives 1
        misprint: term 60 is 3491, but the rule gives 3481
      254 bytes packed into 32
      """)
  })
}

test "a term that has lost its typeset minus sign is a misprint" with scenarios {
  with_tool(() => {
    var values = List.filled_by(60, n => (-2).pow(n))
    values[21] = values[21].abs()
    expect_packing(rows_of(values).replace("-", "−"), """
      terms 1 to 60: a(n) = -2 a(n-1), starting 1
        misprint: term 22 is 2097152, but the rule gives -2097152
      """)
  })
}

test "a line that's padded with zeros is one line on both sides of 0" with scenarios {
  with_tool(() => {
    text = List.filled_by(100, n => "{(3 * n - 150).zero_pad(4)}\n").join("")
    expect text.contains("-003\n0000\n0003")
    expect_packing(text, "terms 1 to 100: polynomial of degree 1, starting -150, -147")
  })
}

test "a table may mix signs, zeros and spaces" with scenarios {
  with_tool(() => {
    rows = [
      "−000    -039     −152    −00333    -576\n",
      "-875    -1224    -1617   -2048     -2511\n",
      "-3000   -3509    -4032   -4563     -5096\n",
      "-5625   -6144    -6647   -7128     -7581\n",
      "-8000   -8379    -8712   -8993     -9216 \n",
      "-9375   -9464    -9477   -9408     -9251\n",
      "-9000   -8649    -8192   -7623     -6936\n",
      "-6125   -5184    -4107   -2888     -1521\n",
      "0       1681     3528    5547      000000007744\n",
      "10125   12696    15463   18432     21609\n",
      "25000   28611    32448   36517     40824\n",
      "45375   50176    55233   60552     66139\n",
    ]
    expect_packing(
      rows.join(""),
      "terms 1 to 60: polynomial of degree 3, starting 0, -39, -152, -333",
    )
  })
}

test "a dash straight after a term isn't a sign" with scenarios {
  with_tool(() => {
    expect_packing(List.filled_by(50, n => "{2 * n}−{2 * n + 1}\n").join(""), """
      terms 1 to 100: polynomial of degree 1, starting 0, 1
      390 bytes packed into 35
      """)
    expect_packing(List.filled_by(31, n => "2027-01-{(n + 1).zero_pad(2)}\n").join(""), """
      terms 1 to 93: a(n) = 2 a(n-3) - a(n-6), starting 2027, 1, 1, 2027, 1, 2
      341 bytes packed into 54
      """)
  })
}

test "Catalan numbers get their rule, and show their misprint" with scenarios {
  with_tool(() => {
    var values = catalans(100)
    values[39] = 998_321_628
    expect_packing(rows_of(values), """
      terms 1 to 100: (n + 1) a(n) = (4 n - 2) a(n-1) (mod 1000000007), starting at n = 0 with 1
        misprint: term 40 is 998321628, but the rule gives 998231628
      """)
  })
}

// Returns the binomial coefficient.
fn choose(n: Int, k: Int) -> big.Integer {
  var product = big.Integer.from_int(1)
  for i in 1..=k {
    division = product.mul_int(n - k + i).div_rem_floor(big.Integer.from_int(i))
    product = (division else panic("it isn't 0")).quotient
  }

  product
}

test "a heading stays outside the derangements, and binomials stay a polynomial" with scenarios {
  with_tool(() => {
    binomials = List.filled_by(100, n => "{choose(n + 5, 5)}\n").join("")
    rule = "a(n) = (n - 1) a(n-1) + (n - 1) a(n-2) (mod 1000000007)"
    expect_packing("Camp 2027\n" + rows_of(derangements(100)) + binomials, """
      term 1: plain numbers
      terms 2 to 101: {rule}, starting at n = 0 with 1, 0
      terms 102 to 201: polynomial of degree 5, starting 1, 6, 21, 56, 126, 252
      """)
  })
}

test "a row of binomials gets its rule" with scenarios {
  with_tool(() => {
    expect_packing(
      List.filled_by(201, k => "{choose(200, k)}").join(" "),
      "terms 1 to 201: n a(n) = -(n - 201) a(n-1), starting at n = 0 with 1",
    )
  })
}

fn apery(n: Int) -> big.Integer {
  var sum = big.Integer.from_int(0)
  for k in 0..=n { sum = sum.add(choose(n, k).mul(choose(n + k, k)).pow(2)) }
  sum
}

test "Apéry's numbers get their rule beside their index" with scenarios {
  with_tool(() => {
    right = "(34 n^3 - 51 n^2 + 27 n - 5) a(n-1) - (n^3 - 3 n^2 + 3 n - 1) a(n-2)"
    expect_packing(List.filled_by(100, n => "{n} {apery(n)}\n").join(""), """
      terms 1 to 200: 2 interleaved sequences
        terms 1 to 199 by 2: polynomial of degree 1, starting 0, 1
        terms 2 to 200 by 2: n^3 a(n) = {right}, starting at n = 0 with 1, 5
      """)
  })
}

test "inverses are split at the 0 that has none" with scenarios {
  with_tool(() => {
    inverses = List.filled_by(201, i => {
      List.filled_by(1009, x => (x * (i - 100)).floor_mod(1009)).find(1) else 0
    })

    expect_packing(rows_of(inverses), """
      terms 1 to 100: (n - 100) a(n) = (n - 101) a(n-1) (mod 1009), starting at n = 0 with 898
      term 101: plain numbers
      terms 102 to 201: (n + 1) a(n) = n a(n-1) (mod 1009), starting at n = 0 with 1
      """)
  })
}

test "a thousand exact factorials take a few dozen bytes" with scenarios {
  with_tool(() => {
    var text = "", factorial = big.Integer.from_int(1)
    for n in 1..=1000 {
      text.add("{factorial}\n")
      factorial = factorial.mul_int(n)
    }

    expect_packing(text, "terms 1 to 1000: a(n) = n a(n-1), starting at n = 0 with 1")
    expect archive.pack(text).size < 100
  })
}

test "each command refuses a file whose rule fails to give a term" with scenarios {
  with_tool(() => {
    // This has three terms of n a(n) = a(n-1), starting with 1.
    terms: List<u8> = [1, 1, 3, 3, 1, 1, 255, 4, 0, 0, 4, 0, 255, 4, 0]
    write_file("packed", sealed(terms + [0, 0, 1, 1, '\n', 1, 0, 3, 0, 0]))
    for command in ["unpack packed out", "rules packed", "term packed 1"] {
      expect run_command(command) == refusal(
        1,
        "can't read the input, as it's damaged: a rule fails to give a term that it covers",
      )
    }
  })
}

test "each refusal has its exit code, and writes nothing" with scenarios {
  with_tool(() => {
    expect run_command("unpack pi out")
      == refusal(1, "can't read the input, as it isn't a packed table")
    write_file("cut", archive.pack(digits_of_pi)[..10])
    expect run_command("unpack cut out")
      == refusal(1, "can't read the input, as it's damaged: the checksum doesn't match")
    expect run_command("pack missing out") == refusal(2, "\"missing\": no such file or folder")
    expect run_command("pack pi ./pi") == refusal(2, "the output would overwrite the input")
    expect run_command("pack pi").exit_code == 2
    expect read_file("out") is none and read_file("pi") == digits_of_pi
  })
}

test "`rules` and `term` refuse a file that `unpack` does, even with the right checksum"
    with scenarios {
  with_tool(() => {
    // The term 7 is followed by the second of one separators.
    write_file("packed", sealed([1, 0, 1, 255, 28, 0, 0, 1, 1, '\n', 1, 0, 1, 255, 4]))
    for command in ["unpack packed out", "rules packed", "term packed 1"] {
      expect run_command(command) == refusal(
        1,
        "can't read the input, as it's damaged: it holds something that the format doesn't allow",
      )
    }
  })
}

test "whatever fails, the output is the old file or the new one" with scenarios {
  with_tool(() => {
    write_file("packed", archive.pack("1 2"))
    check_all_or_nothing("pack pi packed", reads: ["unpack packed -"])
  })
}

const no_rule = "that term is past the end, and there's no rule to carry on"
const rule_stops = "that term is past the end, and no rule gives it, as the last one stops short"

fn expect_term(number: Int, rest: Str) {
  expect run_command("term packed {number}") == CommandResult { stdout: "term {number} {rest}\n" }
}

test "a term is looked up beside its index, and shows its misprint" with scenarios {
  with_tool(() => {
    var values = factorials(100)
    values[99] += 100
    expect_packing("n n!\n" + List.filled_by(100, n => "{n} {values[n]}\n").join(""), """
      terms 1 to 200: 2 interleaved sequences
        terms 1 to 199 by 2: polynomial of degree 1, starting 0, 1
        terms 2 to 200 by 2: a(n) = n a(n-1) (mod 1000000007), starting at n = 0 with 1
          misprint: term 200 is 104379282, but the rule gives 104379182
      """)
    expect_term(22, "is 3628800")
    expect_term(200, "is 104379282, but the rule gives 104379182")
    expect_term(201, "is past the end, and the rule gives 100")
    expect_term(100_200, "is past the end, and the rule gives 591305504")
    expect run_command("term packed 100201")
      == refusal(2, "that term is more than 100,000 terms past the end")
  })
}

test "a term is printed with a hyphen and no padding" with scenarios {
  with_tool(() => {
    values = List.filled_by(40, n => (-2).pow(n)) + [73, 5, 911, 46, 280]
    expect_packing(values.map(value => "{value.zero_pad(6)}\n").join("").replace("-", "−"), """
      terms 1 to 40: a(n) = -2 a(n-1), starting 1
      terms 41 to 45: plain numbers
      """)
    expect_term(8, "is -128")
    expect_term(45, "is 280")
    expect run_command("term packed 46") == refusal(2, no_rule)
  })
}

test "a term is looked up in standard input" with scenarios {
  with_tool(() => {
    expect run_command("term - 6", input: archive.pack(digits_of_pi))
      == CommandResult { stdout: "term 6 is 9\n" }
  })
}

test "a term's number has to be a whole number from 1 up" with scenarios {
  with_tool(() => {
    write_file("packed", archive.pack(digits_of_pi))
    for number in ["0", "-1", "1.5", "1e0", "0x1", "one", "''", "", "18446744073709551617"] {
      expect run_command("term packed {number}") is CommandResult { exit_code: 2, stdout: "", .. }
    }
  })
}

test "a table with no terms has no rule to carry on" with scenarios {
  with_tool(() => {
    expect run_command("term - 1", input: archive.pack("no numbers")) == refusal(2, no_rule)
  })
}

test "past the end, a rule with n isn't carried through a division by 0" with scenarios {
  with_tool(() => {
    values = catalans(1008, 1009)
    write_file("packed", archive.pack(rows_of(values[..100])))
    expect_term(1008, "is past the end, and the rule gives {values[1007]}")
    expect run_command("term packed 1009") == refusal(2, rule_stops)
  })
}

test "the ways to make change get their rule, and the right next term" with scenarios {
  with_tool(() => {
    write_file("table", rows_of(change([1, 2, 5, 10, 20, 50], 5000)))
    expect run_command("pack table packed").exit_code == 0
    expect run_command("rules packed").stdout.lines().size == 1
    expect_term(5001, "is past the end, and the rule gives 272052141926")
  })
}

test "Catalan numbers keep their rule before factorials" with scenarios {
  with_tool(() => {
    expect_packing(rows_of(catalans(500, 10_007) + factorials(500)), """
      terms 1 to 500: (n + 1) a(n) = (4 n - 2) a(n-1) (mod 10007), starting at n = 0 with 1
      terms 501 to 1000: a(n) = n a(n-1) (mod 1000000007), starting at n = 0 with 1
      """)
  })
}

test "a table of powers gets a rule for each column" with scenarios {
  with_tool(() => {
    rows = List.filled_by(200, n => List.filled_by(8, k => "{(n + 1).pow(k + 1)}").join(" "))
    write_file("table", rows.join("\n"))
    expect run_command("pack table packed").stdout.lines().size == 10
    expect_term(1601, "is past the end, and the rule gives 201")
  })
}

test "an exact column doesn't take its neighbor's modulus" with scenarios {
  with_tool(() => {
    doubling = powers(2, 1_000_000_007, 200)
    expect_packing(List.filled_by(200, n => "{n} {n * (n - 10)} {doubling[n]}\n").join(""), """
      terms 1 to 600: 3 interleaved sequences
        terms 1 to 598 by 3: polynomial of degree 1, starting 0, 1
        terms 2 to 599 by 3: polynomial of degree 2, starting 0, -9, -16
        terms 3 to 600 by 3: a(n) = 2 a(n-1) (mod 1000000007), starting 1
      """)
    expect_term(17, "is -25")

    reduced = powers(2, 101, 101)
    write_file("table", List.filled_by(100, n => "{n + 1} {reduced[n + 1]}\n").join(""))
    expect run_command("pack table packed").exit_code == 0
    expect_term(201, "is past the end, and the rule gives 101")
  })
}

test "columns are found under ten rows of heading, and above a short last row" with scenarios {
  with_tool(() => {
    notes = [2027, 5, 91, 14, 660, 3, 48, 1009, 27, 302].map(number => "Note {number}\n").join("")
    doubling = powers(2, 1_000_000_007)
    rows = List.filled_by(99, i => "{i + 1} {(i + 1).pow(3)} {doubling[i + 1]}\n").join("")
    expect_packing(notes + rows + "100 1000000\n", """
      terms 1 to 10: plain numbers
      terms 11 to 309: 3 interleaved sequences
        terms 11 to 308 by 3: polynomial of degree 1, starting 1, 2
        terms 12 to 309 by 3: polynomial of degree 3, starting 1, 8, 27, 64
        terms 13 to 307 by 3: a(n) = 2 a(n-1) (mod 1000000007), starting 2
      1,863 bytes packed into 106
      """)

    expect_term(310, "is past the end, and the rule gives 976371285")
  })
}

test "Catalan numbers keep the zeros that they end in, and then their rule stops" with scenarios {
  with_tool(() => {
    expect_packing(rows_of(catalans(1000, 1009)), """
      terms 1 to 1000: (n + 1) a(n) = (4 n - 2) a(n-1) (mod 1009), starting at n = 0 with 1
      2,952 bytes packed into 37
      """)
    expect run_command("term packed 1009") == refusal(2, rule_stops)
  })
}

test "a file with no numbers is packed, and has no rules to print" with scenarios {
  with_tool(() => {
    text = "No numbers here\r\n\t- only words -"
    expect run_command("pack - packed", input: text)
      == CommandResult { stdout: "32 bytes packed into 43\n" }
    expect run_command("unpack packed -") == CommandResult { stdout: text }
  })
}

test "a table has no rules until it's packed, and isn't packed over itself" with scenarios {
  with_tool(() => {
    text = rows_of(List.filled_by(20, n => n + 1))
    write_file("table", text)
    expect run_command("rules table")
      == refusal(1, "can't read the input, as it isn't a packed table")
    expect run_command("pack table table") == refusal(2, "the output would overwrite the input")
    expect read_file("table") == text
  })
}
