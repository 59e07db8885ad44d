#!/bin/sh
# Packs a million terms of rules with n. It starts in an empty folder.
set -eu
. "$(dirname "$0")/check_table"

# These take 2 to 5 units of time.
units=20

# awk's numbers are exact up to 2^53, which holds a term times a number up to 4,000,000.
p=1000000007
start="(mod $p), starting at n = 0 with 1"
factorial="b = b * (n + 1) % $p"

# The inverse of k comes from that of the remainder of p / k.
invert="k = n + 2; inverse[1] = 1; inverse[k] = times($p - int($p / k), inverse[$p % k])"
functions="function times(x, y) { return (x * int(y / 32768) % $p * 32768 + x * (y % 32768)) % $p }"

check 99 "terms 1 to 1000000: a(n) = n a(n-1) $start" "print b; $factorial"
check 99 "terms 1 to 1000000: n a(n) = a(n-1) $start" \
  "print b; $invert; b = times(b, inverse[n + 1])"
check 99 "terms 1 to 1000000: (n + 1) a(n) = (4 n - 2) a(n-1) $start" \
  "print b; $invert; b = times(b * (4 * n + 2) % $p, inverse[n + 2])"
check 99 "terms 1 to 1000000: a(n) = (n - 1) a(n-1) + (n - 1) a(n-2) $start, 0" \
  "print b; b = (b * (n + 1) + (n % 2 ? 1 : $p - 1)) % $p"

# A misprint hides the rule from the first probe, and then it's followed backward.
check 99 'misprint: term 3 is 7, but the rule gives 2' "print (n == 2 ? 7 : b); $factorial"
check 99 "terms 2 to 1000000 by 2: a(n) = n a(n-1) $start" \
  "if (n % 2) { print b; b = b * (n + 1) / 2 % $p } else { printf \"%d \", n / 2 }"

# The terms that follow these factorials begin 1, 1, 2 somewhere too.
check 99 "terms 1 to 500000: a(n) = n a(n-1) $start" \
  "if (n < 501000) { print (n < 500000 ? b : int((n - 500000) / 10)); $factorial }"
