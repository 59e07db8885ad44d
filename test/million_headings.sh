#!/bin/sh
# Packs a million terms in rows, under a heading with numbers in it. It starts in an empty folder.
set -eu
. "$(dirname "$0")/check_table"

# Like check, but takes a heading first. That may at most double the time, and add a unit.
check_under() {
  awk "BEGIN { a = 0; b = 1; for (n = 0; n < 1000000; n++) { $4 } }" > table
  without=$(timed_pack)
  check "$2" "$3" "if (n == 0) { print \"$1\" }; $4"
  if [ "$took" -gt $((2 * without + unit)) ]; then
    echo "without its heading, that took only $without ms"
    exit 1
  fi
}

label='if (n % width == 0) { printf "%d:", n }'
end='((n + 1) % width ? "" : "\n")'
cubes="width = 20; $label; printf \" %d%s\", n * n % 1009 * n % 1009, $end"

units=25
check_under 'Cubes modulo 1009' 420 'terms 2 to 1050001: 21 interleaved sequences' "$cubes"
check_under 'Powers of 2' 260 'terms 2 to 1100001: 11 interleaved sequences' \
  "width = 10; $label; printf \" %d%s\", b, $end; b = 2 * b % 1000000007"

# A first row that's only short stays under the rules that follow it.
units=20
check 44 'terms 1 to 1000000: a(n) = a(n-1) + a(n-2) (mod 1000000007)' \
  "printf \"%d%s\", a, (n % 2 ? \" \" : \"\\n\"); $fibonacci"
check 64 'terms 1 to 1000000: 2 interleaved sequences' \
  'if (n % 2) { printf "%d ", (n + 1) / 2 } else { print b; b = b * (n / 2 + 1) % 1000000007 }'
