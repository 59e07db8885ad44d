#!/bin/sh
# Packs a million regular terms, laid out in each regular way. It starts in an empty folder.
set -eu
. "$(dirname "$0")/check_table"

# Read with the wrong padding, the separators are irregular, and would take up to 100 units.
units=10

for format in '%10d' '%010d' '%d,'; do
  for columns in 1 3 10; do
    check 64 'terms 1 to 1000000: a(n) = a(n-1) + a(n-2) (mod 1000000007), starting 0, 1' \
      "printf \"$format%s\", a, ((n + 1) % $columns ? \" \" : \"\\n\"); $fibonacci"
  done
done

# Ten columns that are padded on the right: all alike, all but the last, and each to its own width.
for width in '12' 'n % 10 < 9 ? 12 : 1' '12 + n % 10' 'n % 10 < 9 ? 21 - n % 10 : 1'; do
  check 99 'terms 1 to 1000000: a(n) = a(n-1) + a(n-2) (mod 1000000007), starting 0, 1' \
    "printf \"%-\" ($width) \"d%s\", a, (n % 10 < 9 ? \"\" : \"\\n\"); $fibonacci"
done
