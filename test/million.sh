#!/bin/sh
# Packs tables of a million regular terms. It starts in an empty folder.
set -eu
. "$(dirname "$0")/check_table"

# Regular terms take 1 to 3 units of time.
units=10

check 36 'terms 1 to 1000000: polynomial of degree 2, starting 0, 1, 4' \
  'printf "%.0f\n", n * n'
check 48 'terms 1 to 1000000: period 7, starting 3, 1, 4, 1, 5, 9, 2' \
  'print substr("3141592", n % 7 + 1, 1)'
check 48 'terms 1 to 1000000: a(n) = a(n-1) + a(n-2) (mod 1000000007), starting 0, 1' \
  "print a; $fibonacci"
check 48 'terms 1 to 1000000: a(n) = 31415 a(n-1) + 92653 a(n-2) (mod 715827883), starting 0, 1' \
  'print a; c = (92653 * a + 31415 * b) % 715827883; a = b; b = c'
check 60 'misprint: term 500001 is 7, but the rule gives 316366708' \
  "print (n == 500000 ? 7 : a); $fibonacci"
check 60 'terms 600001 to 1000000: polynomial of degree 1, starting 600000, 600001' \
  "print (n < 600000 ? a : n); $fibonacci"
check 72 'terms 2 to 1000000 by 2: a(n) = 3 a(n-1) (mod 1000003), starting 1' \
  'if (n % 2) { print b; b = 3 * b % 1000003 } else { printf "%d,", n * n % 99991 }'

# With a small modulus, a rule's terms are also thousands of copies of a cycle.
for modulus in 5 6 9 10 12 13 17; do
  check 36 "terms 1 to 1000000: a(n) = a(n-1) + a(n-2) (mod $modulus), starting 0, 1" \
    "print a; c = (a + b) % $modulus; a = b; b = c"
done
check 3100 'terms 1 to 1000000: a(n) = a(n-1) + a(n-2) (mod 9), starting 0, 1' \
  'print (n % 997 == 500 ? 11 : a); c = (a + b) % 9; a = b; b = c'
check 60 'terms 2 to 1000000 by 2: a(n) = a(n-1) + a(n-2) (mod 10), starting 0, 1' \
  'if (n % 2) { print a; c = (a + b) % 10; a = b; b = c } else { print n }'
check 36 'terms 1 to 1000000: a(n) = a(n-1) + a(n-2) + a(n-3) (mod 10), starting 0, 0, 1' \
  'print z + 0; c = (z + a + b) % 10; z = a; a = b; b = c'

# Powers that never come back to 1.
check 36 'terms 1 to 1000000: a(n) = 2 a(n-1) (mod 10), starting 1' 'print b; b = 2 * b % 10'
check 37 'terms 1 to 1000000: a(n) = -194 a(n-1) (mod 894), starting 1' 'print b; b = 700 * b % 894'

# Terms that are rounded down. Their differences look as if they'd been reduced by a modulus.
check 40 'terms 1 to 1000000: a(n) = 2 a(n-1) - 2 a(n-3) + a(n-4), starting 0, 0, 1, 2' \
  'printf "%.0f\n", int(n * n / 4)'

# The ways to make change with coins of 1, 5, 10 and 25 look simpler for a while, and take 4 units.
units=20
check 149 'terms 1 to 1000000: a(n) = a(n-1) + a(n-5) - a(n-6) + a(n-10) - a(n-11) - a(n-15) +' \
  'x[n] = 1 + x[n - 5]; y[n] = x[n] + y[n - 10]; z[n] = y[n] + z[n - 25]; printf "%.0f\n", z[n]'
units=10

# A special opening term is left outside its rule.
check 48 'terms 2 to 1000000: polynomial of degree 1, starting 4, 8' 'print (n ? 4 * n : 1)'

# A sequence that appears again keeps its rule. awk's numbers are too short for these cubes, so each
# is printed in two parts.
check 49 'terms 500001 to 1000000: polynomial of degree 3, starting 0, 1, 8, 27' \
  'm = n % 500000; low = m * m % 1000000 * m; high = int(m * m / 1000000) * m + int(low / 1000000)
   if (high) { printf "%.0f%06d\n", high, low % 1000000 } else { print low }'
check 91 'terms 750001 to 1000000: a(n) = a(n-1) + a(n-2) (mod 1000000007), starting 0, 1' \
  "if (n % 250000 == 0) { a = 0; b = 1 } print a; $fibonacci"

# Terms that don't fit in 64 bits take about 4 units.
units=20
check 60 'terms 1 to 1000000: polynomial of degree 1, starting 100000000000000000000000,' \
  'printf "%d00000000000000000000000\n", n + 1'
