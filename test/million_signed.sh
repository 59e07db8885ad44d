#!/bin/sh
# Packs a million regular terms, with each way of writing a minus sign. It starts in an empty folder.
set -eu
. "$(dirname "$0")/check_table"

units=10

# Every other term is negative, or else the second half of them.
for minus in - −; do
  for format in '%d' '%8d' '%08d'; do
    for columns in 1 10; do
      print="sub(/-/, \"$minus\", cell); printf \"%s%s\", cell, ((n + 1) % $columns ? \" \" : \"\\n\")"
      check 99 'terms 1 to 1000000: a(n) = -2 a(n-1) - a(n-2), starting -1, 2' \
        "cell = sprintf(\"$format\", n % 2 ? n + 1 : -n - 1); $print"
      check 99 'terms 1 to 1000000: polynomial of degree 1, starting 1500000, 1499997' \
        "cell = sprintf(\"$format\", 1500000 - 3 * n); $print"
    done
  done
done
