#!/bin/sh
# Packs tables of a million irregular terms. It starts in an empty folder.
set -eu
. "$(dirname "$0")/check_table"

# Irregular terms are searched again and again, and take up to 40 units of time.
units=120

# Gives x 20 bits that have no rule. Unlike rand(), they're the same in every run and every awk.
draw='b = b * 48271 % 2147483647; x = int(b / 2048)'

# Two copies of a short sequence keep its rule, however many irregular terms lie between them. With
# other terms between them, the blocks of plain numbers may fall so that a period is the shorter.
check 2550000 'terms 1 to 12: polynomial of degree 3, starting 0, 1000, 8000, 27000' \
  "$draw; m = n % 999988; print (m < 12 ? 1000 * m * m * m : x)"

# 500 irregular sequences, and then the same ones in reverse order, put copies within copies 500 deep.
check 2550000 'terms 1 to ' \
  'k = int(n / 1000); if (n % 1000 == 0) { srand(k < 500 ? k + 1 : 1000 - k) } print int(rand() * 1048576)'

# Terms of 20 random bits take 2,500,000 bytes, and blocks add a little to that.
check 2550000 'terms 1 to 1000000: plain numbers' "$draw; print x"

# Every probe finds a constant with too many misprints to pay.
check 145000 'plain numbers' "$draw; print (x < 104858)"
