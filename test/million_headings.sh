#!/bin/sh
# Packs a million terms in rows, under a heading with numbers in it. It starts in an empty folder.
set -eu
. "$(dirname "$0")/check_table"

label='if (n % width == 0) { printf "%d:", n }'
end='((n + 1) % width ? "" : "\n")'
cubes="width = 20; $label; printf \" %d%s\", n * n % 1009 * n % 1009, $end"

units=25
check 420 'terms 2 to 1050001: 21 interleaved sequences' \
  "if (n == 0) { print \"Cubes modulo 1009\" }; $cubes"
