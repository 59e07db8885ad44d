#!/bin/sh
# Packs a million terms in rows, whose columns have to be weighed too. It starts in an empty folder.
set -eu
. "$(dirname "$0")/check_table"

# Each row is labelled with its first n. These take up to 10 units of time.
units=40
label='if (n % width == 0) { printf "%d:", n }'
end='((n + 1) % width ? "" : "\n")'

check 420 'terms 1 to 1050000: 21 interleaved sequences' \
  "width = 20; $label; printf \" %d%s\", n * n % 1009 * n % 1009, $end"
check 420 'terms 1 to 1050000: 21 interleaved sequences' \
  "width = 20; $label; printf \" %d%s\", n * n % 1000, $end"
check 260 'terms 1 to 1100000: 11 interleaved sequences' \
  "width = 10; $label; printf \" %d%s\", b, $end; b = 2 * b % 1000000007"
