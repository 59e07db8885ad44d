#!/bin/sh
# Gives the built program, $PROGRAM, tiny files whose tables wouldn't fit in memory.
set -eu

expect_refusal() {
  code=0
  "$PROGRAM" "$@" > output 2> error || code=$?
  if [ "$code" != 2 ] || [ -s output ] || [ -e table ] || ! grep -q 'too large to hold' error; then
    echo "expected '$*' to be refused, but it exited with $code: $(cat error)"
    exit 1
  fi
}

# 2^40 zeros.
printf '\361\1\1\1\200\200\200\200\200\40\0\1\0\377\0\0\0\0\1\1\12\1\1\200\200\200\200\200\40\0\1\0\377\0\0\251\323\363\165' > many
expect_refusal unpack many table
expect_refusal rules many
expect_refusal term many 1

# A million terms, each 10^18 times the last, with a misprint. A low limit is reached sooner.
export STET_MEMORY=200M
printf '\361\1\1\1\300\204\75\2\1\377\200\200\300\354\351\331\266\301\67\0\377\4\1\0\0\0\0\1\1\12\1\1\300\204\75\0\1\0\377\0\0\306\121\366\46' > growing
expect_refusal unpack growing table
expect_refusal rules growing
expect_refusal term growing 1000000

# An ordinary table opens in less memory than it takes to pack.
export STET_MEMORY=60M
seq 1000000 > numbers
"$PROGRAM" pack numbers packed
"$PROGRAM" unpack packed - | cmp numbers -
