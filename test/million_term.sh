#!/bin/sh
# Looks up terms of large tables with the built program, $PROGRAM. It starts in an empty folder.
set -eu

expect_line() {
  line=$("$PROGRAM" term packed "$1")
  if [ "$line" != "term $1 $2" ]; then
    echo "expected 'term $1 $2', but got '$line'"
    exit 1
  fi
}

# This is the table in README.md.
awk 'BEGIN { a = 0; b = 1; for (n = 1; n <= 1000000; n++) {
  print (n == 500 ? 7 : a); c = (a + b) % 1000000007; a = b; b = c } }' > table
"$PROGRAM" pack table packed
expect_line 11 'is 55'
expect_line 500 'is 7, but the rule gives 972411657'
expect_line 1000000 "is $(tail -n 1 table)"
expect_line 1000001 'is past the end, and the rule gives 918091266'

# Prints how many milliseconds of processor time five runs take.
timed() {
  (for run in 1 2 3 4 5; do "$PROGRAM" "$@" > /dev/null; done && times) > took
  awk -F '[ms ]+' 'NR == 2 { printf "%d", 1000 * (60 * ($1 + $3) + $2 + $4) }' took
}

# The last of these terms takes about half as long as unpacking them all.
seq 1000000 | sed 's/$/00000000000000000000000/' > table
"$PROGRAM" pack table packed
looking=$(timed term packed 1000000)
unpacking=$(timed unpack packed -)
echo "$looking ms to look up, and $unpacking ms to unpack"
test "$looking" -le "$unpacking"

# 100,000! has 456,574 digits, and the factorials before it would take 9 GB if they were kept.
awk 'BEGIN { b = 1; for (n = 1; n <= 21; n++) { printf "%.0f\n", b; b *= n } }' > table
"$PROGRAM" pack table packed
STET_MEMORY=100M "$PROGRAM" term packed 100001 > line
grep -q '^term 100001 is past the end, and the rule gives 28242294079603478742' line
test "$(awk '{ print length($NF) }' line)" = 456574
