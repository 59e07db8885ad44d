#!/bin/sh
# Packs a million terms in rows, whose columns have to be weighed too. It starts in an empty folder.
set -eu
. "$(dirname "$0")/check_table"

# These take up to 5 units of time.
units=25
check 420 'terms 1 to 1050000: 21 interleaved sequences' "$labelled_cubes"
check 420 'terms 1 to 1050000: 21 interleaved sequences' "$(labelled 20 'n * n % 1000')"
check 260 'terms 1 to 1100000: 11 interleaved sequences' "$labelled_powers"

end='((n + 1) % 10 ? "" : "\n")'

# One sequence keeps its rule, and its columns aren't searched in vain.
units=20
check 48 'terms 1 to 1000000: a(n) = n a(n-1) (mod 1000000007)' \
  "printf \"%d %s\", b, $end; b = b * (n + 1) % 1000000007"

# Irregular columns are each searched, which takes about 20 units in all, shared among the cores.
units=120
check 2550000 'terms 1 to 1000000: plain numbers' \
  "b = b * 48271 % 2147483647; printf \"%d %s\", int(b / 2048), $end"
