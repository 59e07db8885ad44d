# Reviews

Of the bugs below, these still stand: the one-to-a-line table in the first review's bug 4, and the second review's bugs 3 and 4. The others have been fixed, and so have the printed lines that reached the input or the packed file.

## 2027-01-09, at fa12a24

### What was tried
- Over 15,000 tables built from known sequences, exact and reduced, in 1 to 8 columns, with and without misprints. The answers of `term` past the end were compared with the real sequence for about half of them.
- 1,500 tables with odd signs, padding and separators, and the files in src/packed_before/, with their terms looked up one by one. Those tables all came back, and `term` always agreed with the text.
- About 200 large or awkward tables, of up to a million terms or 94 MB, and the time of `term` against `unpack`. It was never slower.
- Odd values of N, the 100,000 limit, files cut short or doubled, links, pipes, redirects, a full output, and the program piped into itself.

Nothing panicked, and no table came back changed. The four bugs are all in which rules are found. Each example writes a table `t`, and then runs `recpack pack t t.rp`.

### Bugs, worst first

**1. The ways to make change get no rule, or wrong answers past the end.**

    coins() { python3 -c "
    a = [1] + [0] * ($1 - 1)
    for c in $2:
        for i in range(c, $1): a[i] += a[i - c]
    print(*a, sep='\n')"; }

Right: one stretch of about a hundred bytes. These tables follow an exact recurrence from their first term, whose order is the sum of the coins and whose coefficients are 0, 1 and -1. README.md promises order 256, and SPEC.md a few dozen bytes for a million regular terms. With random starting terms, the same two rules are found, and 100,000 terms take 82 and 134 bytes.

| Table | Order | What the program did |
|-|-|-|
| `coins 1000000 1,5,10,25 > t` | 41 | `terms 1 to 1000000: plain numbers`, in 4,209,096 bytes. `term t.rp 1000001` says "no rule", and should give 133342333510001 |
| `coins 100000 1,5,10,25 > t` | 41 | About 20,000 stretches, in 173,976 bytes |
| `coins 10000 1,2,5,10,20,50 > t` | 88 | About 1,500 stretches, in 36,332 bytes. `term t.rp 10001` gives 8518079396350 with exit code 0, and should give 8518079396351 |

It's the same modulo 10^9+7. Other recurrences that look simpler for a while fail too. Modulo 10^9+7 and starting from ones, 5,000 terms of a(n) = a(n-1) + a(n-100) are printed as some 50 polynomials, and term 5001 is given as 477695681, not 477695682. 100,000 terms of a(n) = a(n-1) + a(n-200) take 362,095 bytes.

**2. Correct negative terms are called misprints, and "corrected" by another column's modulus.**

    python3 -c "for n in range(1000): print(n, n * (n - 10), pow(2, n, 10**9 + 7))" > t

Right: no misprint, and `term 17 is -25`, since 5 × (5 - 10) is -25. Each column follows a rule that README.md says is found, and the first two get no misprint without the third.

The program puts all three under one recurrence `(mod 1000000007), starting 0, 0, 1, 1, -9, …`, and lists six misprints. `term t.rp 17` prints `term 17 is -25, but the rule gives 999999982`. The two numbers are equal by that very modulus, and a student who wrote -25 would be marked wrong. It happened to 851 tables in a sweep of n² + bn + c that dip below 0, beside Fibonacci numbers, tribonacci numbers or powers.

**3. A column of factorials loses its rule beside the last two digits of powers.**

    python3 -c "
    f = 1
    for n in range(333333): print(n, pow(2, n, 100), f); f = f * (n + 1) % (10**9 + 7)" > t

Right: three interleaved sequences in about a hundred bytes, the last being `a(n) = n a(n-1) (mod 1000000007)`. README.md says that a table's columns are each searched, and any two of these columns take 57 to 112 bytes. Term 1000002 should be 277540578.

The program prints `12 interleaved sequences`, leaves every factorial as plain numbers, and takes 1,262,847 bytes. `term t.rp 1000002` says "no rule". The first 1,000 rows fail in the same way, in 3,924 bytes.

**4. Six columns are taken as three sequences, and correct terms are called misprints.**

    python3 -c "
    a, b = 0, 1
    for n in range(200):
        print(n, pow(2, n, 10**9 + 7), a, pow(2, n, 101), pow(2, n, 1000), pow(2, n, 7))
        a, b = b, (a + b) % 7" > t

Right: six sequences and no misprint. README.md promises as many strands as the table has columns, and each column alone gets its rule, in at most 35 bytes.

The program prints `3 interleaved sequences`, with over 30 stretches and four misprints, in 1,237 bytes. `term t.rp 1169` prints `term 1169 is 584, but the rule gives 84`, though 2^194 does end in 584. Even the column of n has "no rule" past the end. A table with four sequences, one term to a line, was likewise taken as two: n, F(n) mod 1009, n - 1 and F(n) mod 10^9+7, for n from 0 to 999, get misprints and take 4,903 bytes.

### For the owner to decide
README.md or NOTES.md allows each of these, but each was tried, and could hurt a user.

- **An exact column takes on its neighbor's modulus past the end.** For rows of n, n³ and 2^n mod 10^9+7, with n from 1 to 1,000, `term` gives 1001³ as 3002994. For rows of n and 2^n mod 101, up to 100, the next n is 0. A heading does the same: under `2027`, the numbers 0 to 1999 go on to 2027 and then 0. Should columns keep their own rules, now that they're carried on?
- **`term` doesn't show how little a rule rests on.** In `coins 100000 1,2,5,10,20,50`, the last stretch is a line through 7 terms, and its wrong answer is worded like any other. Should it name the stretch?
- **A misprint at an edge gets no warning from `term`.** With 7 for the first Fibonacci number, it prints `term 1 is 7`. One in the last row of a table, in any column but the last, also leaves that column with "no rule" past the end, though the ticket says that a misprint doesn't spoil it.
- **A constant column has "no rule" past the end,** if it has only a few hundred terms, since plain numbers are shorter. So does a table of 200 sevens.
- **Some correct terms are "corrected".** The squares up to 100² modulo 9973 give `term 100 is 27, but the rule gives 10000`, and go on unreduced. gcd(n, 97) gives `term 97 is 97, but the rule gives 1`. In a cycle with two rounds, a misprint in the first is offered as the right value for the second.
- **Old files lose their signs past the end.** src/packed_before/typeset.rp holds the powers of -2. Term 60 is negative, but term 62 is given as positive. This is the open question in NOTES.md.
- **What's printed can be added to the input.** `rules t.rp >> t.rp` exits with 0, and leaves a file that's refused as damaged. So does the refusal's own message in `term t.rp 5 >> t.rp 2>&1`, though with exit code 2. `pack t t.rp >> t` adds the rules to the table.
- **Time.** A crafted file of 203 bytes kept `term` busy for 25 s. Going 100,000 past the end of an exact recurrence of order 100 took 20 s. A million regular terms, the partitions into at most 20 parts, took 35 s to pack on a busy machine, where README.md says about 1 s.

## 2027-01-09, at 89a4a1d
A second review of the same code, which looks where the one above didn't. The bugs above still stand.

### What was tried
- About 7,000 tables of one sequence after another. About 1,600 with row labels or with up to 101 columns, and 800 with a missing term.
- Misprints at each of the first 110 places, near the end, in runs of up to 16, and in up to one term in ten.
- 1,600 drawn rules, up to the limits in README.md's table. They were found, except in some tables that are nearly all zeros.
- 40,000 tables of rules that were joined, interleaved, repeated and misprinted, with terms near 2^63 and moduli that aren't prime. A separate script worked every printed rule by hand, and each was true of its terms.
- Terms of up to 5 million digits, Pascal's triangle, irregular sequences of a million terms, and CRLF, Markdown and UTF-16 layouts.
- Named pipes, /dev/fd, closed streams, dangling links, odd file names, and a write that fails halfway.

Nothing panicked, and no table came back changed. These six bugs are in which rules are found too. Each example writes a table `t`, and then runs `recpack pack t t.rp`.

### Bugs, worst first

**1. Columns aren't found if the rows follow a rule too. Correct tables get thousands of misprints, wrong answers or two minutes of work.**

    rows() { python3 -c "
    for i in range(0, $1, $2): print(f'{i}:', *($3 for n in range(i, i + $2)))"; }

This prints a sequence as a book would, with a label at the start of each row. Right: a sequence for each column, no misprint, and a few hundred bytes. README.md promises as many strands as the table has columns, and each of these columns alone takes at most 40 bytes. The same cubes, ten to a row, take 222 bytes and under a second.

| Table | What the program did |
|-|-|
| `rows 1000000 20 'n**3 % 1009' > t` | 98,004 misprints, in 867,620 bytes. It took 119 s on an idle machine, where README.md's worst case is about 25 s |
| `rows 1000000 20 'n**2 % 1000' > t` | `period 525`, with 49,975 row labels as misprints, in 224,214 bytes. `term t.rp 526` prints `term 526 is 500, but the rule gives 0` |
| `rows 100000 10 'pow(2, n, 10**9 + 7)' > t` | About 20,000 stretches, in 241,970 bytes. `term t.rp 110002` gives 1215447040 with exit code 0, which is above the modulus. It should give 607723520. A million terms take 2.4 MB |

It needs no labels. A plain table of powers takes 158 bytes with seven columns, and 11,894 with eight, as 1,000 stretches. There `term t.rp 8001` gives 10^27, and should give 1001:

    python3 -c "for n in range(1, 1001): print(*(n**k for k in range(1, 9)))" > t

**2. A whole sequence loses its rule because of the one that follows it.**

    python3 -c "
    f = 1
    for n in range(1, 500001): print(f); f = f * n % (10**9 + 7)
    for n in range(1000): print(n // 10)" > t

Right: two stretches, split at term 500000, in under 80 bytes. SPEC.md says that a table is split where its rule changes, and the two parts alone take 41 and 38 bytes.

The program prints `terms 1 to 500021: plain numbers`, and takes 1,894,145 bytes. It depends on the length: with 5,000, 20,000 or 100,000 factorials it fails too, but with 50,000 or a million it doesn't. The same happens to 5,000 factorials before tribonacci numbers, and to 10,000 derangements before the last digits of Fibonacci numbers. Rules without n are lost too. Here the first 2,004 terms are plain numbers, and the file takes 2,932 bytes, where the three parts alone take 106:

    python3 -c "
    for n in range(1000): print(n * n // 4)
    for n in range(1000): print(n)
    a = [0, 0, 0, 1]
    for n in range(5000): print(a[n]); a.append(sum(a[-4:]) % (10**9 + 7))" > t

**3. One missing term makes 4,999 correct ones misprints.**

    python3 -c "for n in range(100000): print(n // 10)" | sed 50001d > t

Right: two stretches and no misprint. NOTES.md says that a missing term "isn't a misprint: it splits the table", and the two halves alone take 40 and 41 bytes.

The program prints one stretch with 4,999 misprints, in 20,039 bytes. `term t.rp 50010` prints `term 50010 is 5001, but the rule gives 5000`, though the 5001 is correct. With 1,000 terms and line 501 missing, there are 49.

**4. A misprint in the middle of a short table isn't reported, if it's near the first term that's reduced.**

    python3 -c "
    a, b = 0, 1
    for n in range(1, 101): print(a + (n == 44)); a, b = b, (a + b) % (10**9 + 7)" > t

Right: one stretch, and `term 44 is 433494438, but the rule gives 433494437`. The misprint is isolated, and the rule doesn't change there. With the misprint at term 41, the program gives that answer, in 38 bytes.

The program prints an exact rule for terms 1 to 43, `term 44: plain numbers`, and the same rule with its modulus for the rest, in 59 bytes. `term t.rp 44` prints `term 44 is 433494438` with no warning, so a student with the right answer would be marked wrong. It happens at each of terms 42 to 46, with up to 300 terms. With 100 terms, it happens to the powers of 2 at terms 27 to 31, and to the powers of 3 at terms 16 to 20.

**5. Two simple columns get no rule at some lengths.**

    python3 -c "for n in range(5000): print(n, n // 10)" > t

Right: about 60 bytes, and 500 for term 10002. With 4,000 or 6,000 rows, the program takes 53 and 57 bytes.

The program prints 500 stretches, such as `polynomial of degree 7 (mod 32)`, and takes 8,821 bytes. `term t.rp 10002` says "no rule". With 9,000 rows it takes 16,423 bytes.

**6. A table of inverses is shown as one rule with n, which stops where its columns don't.**

    python3 -c "for n in range(1, 1001): print(n, pow(n, -1, 1009))" > t

Right: two sequences, a line and `(n + 1) a(n) = n a(n-1)`, and 1010 for term 2019. They need three starting terms between them, and NOTES.md allows one rule with n only if they "need as many starting terms as it does".

The program prints `(n + 1) a(n) = -(360 n^2 + 109 n) a(n-1) - …`, which has four. It prints that twice, with `term 1009: plain numbers` between, though nothing changes there. `term t.rp 2019` is refused with "no rule".

### For the owner to decide
- **Swapping the two files destroys the table.** `pack t.rp t` packs the packed file again, over `t`, and exits with 0. Whatever was added to `t` since it was packed is lost. NOTES.md allows it, as any file is a table and an output is replaced. Should `pack` refuse an input that's already packed?
- **`pack t - > t.rp 2>&1` exits with 0, and leaves a file that's refused as damaged,** since the rules go into it too. Someone who then deletes `t` can't unpack it.
- **Factorials, Catalan numbers and derangements get no rule if their rows have labels,** as in bug 1, since a column of every tenth term has no rule that's looked for. 5,000 derangements modulo 998244353, ten to a row, take 19,005 bytes.
- **Inverses modulo 10^9+7 beside n get a rule that nobody could check by hand:** `(n^2 - 83333355 n - 83333356) a(n) = -(354166664 n^3 - …`. It has three starting terms, so NOTES.md allows it, unlike bug 6.
- **Remainders that are written from -p/2 to p/2 get no rule.** A million Fibonacci numbers modulo 10^9+7 take 3.7 MB that way.
