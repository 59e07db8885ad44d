#!/bin/sh
# Packs a million terms in rows, whose columns have to be weighed too. It starts in an empty folder.
set -eu
. "$(dirname "$0")/check_table"

# Each row is labelled with its first n. These take up to 5 units of time.
units=25
label='if (n % width == 0) { printf "%d:", n }'
end='((n + 1) % width ? "" : "\n")'

check 420 'terms 1 to 1050000: 21 interleaved sequences' \
  "width = 20; $label; printf \" %d%s\", n * n % 1009 * n % 1009, $end"
check 420 'terms 1 to 1050000: 21 interleaved sequences' \
  "width = 20; $label; printf \" %d%s\", n * n % 1000, $end"
check 260 'terms 1 to 1100000: 11 interleaved sequences' \
  "width = 10; $label; printf \" %d%s\", b, $end; b = 2 * b % 1000000007"

# One sequence keeps its rule, and its columns aren't searched in vain.
units=20
check 48 'terms 1 to 1000000: a(n) = n a(n-1) (mod 1000000007)' \
  "width = 10; printf \"%d %s\", b, $end; b = b * (n + 1) % 1000000007"

# Irregular columns are each searched, which takes about 20 units in all, shared among the cores.
units=120
check 2550000 'terms 1 to 1000000: plain numbers' \
  "width = 10; b = b * 48271 % 2147483647; printf \"%d %s\", int(b / 2048), $end"
