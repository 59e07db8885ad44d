#!/bin/sh
# Packs a million terms in rows, under a heading with numbers in it. It starts in an empty folder.
set -eu
. "$(dirname "$0")/check_table"

# Like check, but takes a heading first. That may at most double the time, and add a unit.
check_under() {
  awk "BEGIN { a = 0; b = 1; for (n = 0; n < 1000000; n++) { $4 } }" > table
  without=$(timed_pack)
  check "$2" "$3" "if (n == 0) { print \"$1\" }; $4"
  if [ "$took" -gt $((2 * without + unit)) ]; then
    echo "without its heading, that took only $without ms"
    exit 1
  fi
}

units=25
check_under 'Cubes modulo 1009' 420 'terms 2 to 1050001: 21 interleaved sequences' "$labelled_cubes"
check_under 'Powers of 2' 260 'terms 2 to 1100001: 11 interleaved sequences' "$labelled_powers"

# A heading's spacing isn't taken for the table's, though it has leading zeros and wide gaps.
long='Camp 2027-01-09\n1\n2\n3\n4\n5\n6\n7\n8\nn    n^2  n^3 4 5 6'
check_under "$long" 480 'terms 17 to 1050016: 21 interleaved sequences' "$labelled_cubes"
check_under "$long" 160 'terms 17 to 1000016: 2 interleaved sequences' \
  'if (n % 2) { printf "%12d\n", b; b = 2 * b % 1000000007 } else { printf "%8d ", n / 2 }'

# A hundred columns take up to 20 units, shared among the cores.
units=60
check_under "$long" 2100 'terms 17 to 1010016: 101 interleaved sequences' "$(labelled 100 "$cube")"

# A first row that's only short stays under the rules that follow it. That takes up to 10 units.
units=30
check 44 'terms 1 to 1000000: a(n) = a(n-1) + a(n-2) (mod 1000000007)' \
  "printf \"%d%s\", a, (n % 2 ? \" \" : \"\\n\"); $fibonacci"
check 64 'terms 1 to 1000000: 2 interleaved sequences' \
  'if (n % 2) { printf "%d ", (n + 1) / 2 } else { print b; b = b * (n / 2 + 1) % 1000000007 }'
